// The induction behind ending.stet's rule.
part of ending

proof fn route_survives(
  before: [Contract],
  after: [Contract],
  at: Int,
  day: DayNumber,
  links: [Int],
  owner: PartyId,
  party: PartyId,
  right: Right,
  needs: Terms,
) {
  require is_ended(before, after, at, day)
  claim is_route(after, links, owner, party, right, needs)
    == (is_route(before, links, owner, party, right, needs)
      and (right.day < day or not links.has(at)))

  if links.last() is some(link) and before.get(link) is some(last) {
    earlier = links[..links.size - 1]
    route_survives(before, after, at, day, earlier, owner, last.seller, right, needs.for_seller())
  }
}
