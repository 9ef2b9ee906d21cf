import ./block { Block }
import ./clash
import ./contract { Contract, to_sell, to_sell_exclusively, to_use, to_use_alone }
import ./overreach
import ./small_world { Deal, Seat, SmallBlock, contracts_of, small_rights, span, wired }

fn left(contracts: [Contract], seller: PartyId, is_exclusive: Bool) -> List<Block> {
  for_sale(Survey(contracts, 0), seller, Rights.of(span(:first, 1, 99)), is_exclusive).blocks
}

test "an ordinary licence leaves room for another, but not for an exclusive" {
  contracts = wired([
    (0, 1, span(:first, 1, 30), to_sell_exclusively),
    (1, 2, span(:first, 1, 10), to_use_alone),
    (1, 3, span(:first, 11, 20), to_use),
  ])
  expect left(contracts, 1, true) == [span(:first, 21, 30)]
  expect left(contracts, 1, false) == [span(:first, 11, 30)]
  expect left(contracts, 0, false) == [span(:first, 31, 99)]
  expect left(contracts, 2, false).is_empty()
}

test "a party with no exclusive has none to sell" {
  expect left(wired([(0, 1, span(:first, 1, 30), to_sell)]), 1, true).is_empty()
}

test "a right is listed just when selling it to a newcomer would raise no mark" (
  deals: List<Deal>,
  seller: Seat,
  terms: Terms,
) {
  contracts = contracts_of(deals)
  scope = SmallBlock { territories: :both, languages: :both, formats: :both, days: (0, 4) }.block()
  listed = for_sale(Survey(contracts, 0), seller, Rights.of(scope), terms.is_exclusive)
  sale = Contract { number: 99, seller, buyer: 5, elements: [1], scope, terms }
  after = Survey(contracts + [sale], 0)
  marked = overreach.find(after).filter(it => it.contract == sale).map(it => it.rights)
    + clash.find(after).filter(it => it.second == sale).map(it => it.rights)
  for right in small_rights().filter(it => scope.has(it)) {
    expect listed.has(right) == not marked.any(rights => rights.has(right))
  }
}
