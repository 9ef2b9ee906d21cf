import ./contract { Contract, Terms, to_sell_exclusively }
import ./small_world {
  Deal, Seat, contracts_of, model_holds, model_promises, small_rights, span, wired,
}

fn is_under(
  contracts: [Contract],
  sale: Contract,
  party: PartyId,
  right: Right,
  needs: Terms,
) -> Bool {
  others = contracts.filter(it => it.seller != sale.seller)
  model_promises(sale, right)
    and (party == sale.buyer or model_holds(contracts, 0, sale.buyer, right, to_sell))
    and model_holds(others, sale.buyer, party, right, needs)
}

// The seller had the exclusive to give, or the party is that seller, or has the right only under
// its other grants.
fn binds(contracts: [Contract], sale: Contract, party: PartyId, right: Right) -> Bool {
  sources = contracts.filter(
    it => it.seller == sale.seller and is_under(contracts, it, party, right, to_use)
  )
  model_holds(contracts, 0, sale.seller, right, to_sell_exclusively)
    or party == sale.seller
    or (not sources.is_empty() and not sources.has(sale))
}

// An exclusive that binds the party gets to its buyer, and leave to pass the right on doesn't come
// down from there.
fn has_exclusive_rival(contracts: [Contract], party: PartyId, right: Right) -> Bool {
  contracts.any(sale => {
    sale.terms.is_exclusive
      and model_promises(sale, right)
      and model_holds(contracts, 0, sale.seller, right, to_sell)
      and binds(contracts, sale, party, right)
      and not is_under(contracts, sale, party, right, to_sell)
  })
}

test "each right that reaches a party is in one holding" (deals: List<Deal>, party: Seat) {
  contracts = contracts_of(deals)
  holdings = of(Survey(contracts, 0), party)
  for right in small_rights() {
    found = holdings.filter(holding => holding.rights.has(right))
    expect found.size == if model_holds(contracts, 0, party, right, to_use) { 1 } else { 0 }
    if found.first() is some(holding) and holding.standing is :exclusive | :shared {
      expect holding.can_pass_on
        == (model_holds(contracts, 0, party, right, to_sell)
          and not has_exclusive_rival(contracts, party, right))
      expect (holding.standing is :exclusive)
        == model_holds(contracts, 0, party, right, to_use_alone)
    }
  }
}

test "what a party has sold exclusively is signed away, and what a rival has is disputed" {
  contracts = wired([
    (0, 1, span(:first, 1, 30), to_sell_exclusively),
    (1, 2, span(:first, 1, 10), to_use_alone),
    (0, 3, span(:first, 21, 30), to_use_alone),
  ])
  expect of(Survey(contracts, 0), 1).map(it => (it.standing, it.rights.blocks)) == [
    (:exclusive, [span(:first, 11, 20)]),
    (:disputed, [span(:first, 21, 30)]),
    (:signed_away, [span(:first, 1, 10)]),
  ]
}

test "a right that was sold exclusively and granted back isn't called exclusive" {
  term = span(:first, 1, 30)
  contracts = wired([
    (0, 1, term, to_sell_exclusively),
    (1, 2, term, to_sell_exclusively),
    (2, 1, term, to_use),
  ])
  expect of(Survey(contracts, 0), 1).map(it => (it.standing, it.rights.blocks))
    == [(:granted_back, [term])]
}

test "an exclusive that was promised but never delivered isn't called granted back" {
  term = span(:first, 1, 30)
  contracts = wired([(0, 1, term, to_use_alone), (1, 2, term, to_use_alone)])
  expect of(Survey(contracts, 0), 1).map(it => (it.standing, it.rights.blocks))
    == [(:exclusive, [term])]
}

test "leave to pass a right on doesn't count if it was given against someone's exclusive" {
  term = span(:first, 1, 30)
  contracts =
    wired([(0, 1, term, to_sell_exclusively), (0, 2, term, to_sell), (1, 2, term, to_use)])
  expect of(Survey(contracts, 0), 2) == [Holding { standing: :shared, rights: Rights.of(term) }]
}
