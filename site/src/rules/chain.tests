import ./contract { to_sell, to_sell_exclusively, to_use, to_use_alone }
import ./small_world { Deal, Seat, contracts_of, model_holds, small_rights, span, wired }

const term = span(:both, 1, 30)

test "holdings agree with a plain search" (deals: List<Deal>, origin: Seat, needs: Terms) {
  contracts = contracts_of(deals)
  reach = Reach.from(contracts, origin, needs)
  for party in 0..5 {
    for right in small_rights() {
      expect reach.has(party, right) == model_holds(contracts, origin, party, right, needs)
    }
  }
}

test "a right narrows to what every link has" {
  contracts = wired([(1, 2, span(:both, 10, 50), to_use), (0, 1, span(:first, 1, 30), to_sell)])
  expect Reach.from(contracts, 0, to_use).at(2).blocks == [span(:first, 10, 30)]
}

test "a right stops at a contract that can't be passed on" {
  reach = Reach.from(wired([(0, 1, term, to_use), (1, 2, term, to_sell)]), 0, to_use)
  expect reach.at(1).blocks == [term] and reach.at(2).is_empty()
}

test "a circle of contracts makes nothing" {
  reach = Reach.from(wired([(1, 2, term, to_sell), (2, 1, term, to_sell)]), 0, to_use)
  expect reach.at(1).is_empty() and reach.at(2).is_empty()
}

test "a right is exclusive only if every link is" {
  contracts = wired([
    (0, 1, term, to_sell),
    (0, 1, span(:first, 1, 9), to_sell_exclusively),
    (1, 2, term, to_use_alone),
  ])
  expect Reach.from(contracts, 0, to_use_alone).at(2).blocks == [span(:first, 1, 9)]
}
