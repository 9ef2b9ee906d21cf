// Why ending one of a work's contracts ends it among each element's contracts too.
part of work

proof fn ends_for_each(
  element: Element,
  all_before: [Contract],
  all_after: [Contract],
  at: Int,
  day: DayNumber,
) {
  require 0 <= at < all_before.size and has_distinct_numbers(all_before)
  require ending.is_ended(all_before, all_after, at, day)
  claim is_ended_for(element, all_before, all_after, all_before[at].number, day)

  number = all_before[at].number
  before = all_before.filter(it => it.covers(element.id))
  after = all_after.filter(it => it.covers(element.id))
  prove all_after == all_before.map(it => cut_short(it, number, day))
  filters_alike(element, all_before, number, day)
  prove after == before.map(it => cut_short(it, number, day))
  prove has_distinct_numbers(before)
  prove every place, contract in before {
    if contract.number == number {
      ending.is_ended(before, after, place, day)
        and ending.spares_other_routes(before, after, place, day, element.owner)
    }
  } by {
    if contract.number == number { ends_just_one(before, after, place, day, element.owner) }
  }
}

proof fn ends_just_one(
  before: [Contract],
  after: [Contract],
  at: Int,
  day: DayNumber,
  owner: PartyId,
) {
  require 0 <= at < before.size and has_distinct_numbers(before)
  require after == before.map(it => cut_short(it, before[at].number, day))
  claim ending.is_ended(before, after, at, day)
  claim ending.spares_other_routes(before, after, at, day, owner)

  ending.only_rights_with_no_other_route_are_lost(before, after, at, day, owner)
}

spec fn cut_short(contract: Contract, number: Int, day: DayNumber) -> Contract {
  if contract.number != number { return contract }
  Contract { ..contract, ended: min(contract.ended else day, day), replaced: contract.endings() }
}

proof fn filters_alike(element: Element, contracts: [Contract], number: Int, day: DayNumber) {
  claim contracts.map(it => cut_short(it, number, day)).filter(it => it.covers(element.id))
    == contracts.filter(it => it.covers(element.id)).map(it => cut_short(it, number, day))

  if contracts.size > 0 {
    filters_alike(element, contracts[..contracts.size - 1], number, day)
  }
}
