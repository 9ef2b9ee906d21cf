// The inductions behind the claims in ending/ending.stet.
part of work

proof fn ends_for_each(
  element: Element,
  all_before: [Contract],
  all_after: [Contract],
  number: Int,
  day: DayNumber,
) {
  require all_after == ended_alone(all_before, number, day)
  claim is_ended_for(element, all_before, all_after, number, day)

  before = all_before.filter(it => it.covers(element.id))
  after = all_after.filter(it => it.covers(element.id))
  filters_alike(element, all_before, number, day)
  only_rights_with_no_other_route_are_lost(before, after, number, day, element.owner)
}

proof fn filters_alike(element: Element, contracts: [Contract], number: Int, day: DayNumber) {
  claim ended_alone(contracts, number, day).filter(it => it.covers(element.id))
    == ended_alone(contracts.filter(it => it.covers(element.id)), number, day)

  if contracts.size > 0 {
    filters_alike(element, contracts[..contracts.size - 1], number, day)
  }
}

proof fn route_survives(
  before: [Contract],
  after: [Contract],
  number: Int,
  day: DayNumber,
  links: [Int],
  owner: PartyId,
  party: PartyId,
  right: Right,
  needs: Terms,
) {
  require after == ended_alone(before, number, day)
  claim is_route(after, links, owner, party, right, needs)
    == (is_route(before, links, owner, party, right, needs)
      and (right.day < day or goes_round(before, links, number)))

  if links.last() is some(link) and before.get(link) is some(last) {
    earlier = links[..links.size - 1]
    route_survives(
      before,
      after,
      number,
      day,
      earlier,
      owner,
      last.seller,
      right,
      needs.for_seller(),
    )
  }
}
