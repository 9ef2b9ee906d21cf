import ../small_piece { work_with }
import ../small_world { Few, span, wired }

fn on_ending_the_first(
  contracts: [Contract],
  day: DayNumber,
  party: PartyId,
) -> List<(Change, List<Block>)> {
  var ended = work_with(contracts)
  ended.end_contract(contracts[0].number, day)
  (before, after) = (Survey(contracts, 0), Survey(ended.contracts, 0))
  effects(before, after, contracts[0], day, party).map(it => (it.change, it.rights.blocks))
}

fn term(territories: Few) -> Block { span(territories, 1, 30) }

test "a buyer further down loses what has no other route, from that day on" {
  contracts = wired([
    (0, 1, term(:both), to_sell),
    (1, 2, term(:both), to_use),
    (0, 2, term(:first), to_use),
    (0, 3, term(:both), to_use),
  ])
  expect on_ending_the_first(contracts, 11, 1) == [(:loses, [span(:both, 11, 30)])]
  expect on_ending_the_first(contracts, 11, 2)
    == [(:loses, [span(:second, 11, 30)]), (:keeps, [span(:first, 11, 30)])]
  expect on_ending_the_first(contracts, 11, 3).is_empty()
  expect on_ending_the_first(contracts, 31, 1).is_empty()
}

test "the other route may be on weaker terms" {
  contracts = wired([(0, 1, term(:both), to_sell_exclusively), (0, 1, term(:both), to_use)])
  expect on_ending_the_first(contracts, 0, 1)
    == [(:loses_exclusivity, [term(:both)]), (:loses_passing_on, [term(:both)])]
}

test "a circle doesn't keep a right alive once its source has ended" {
  contracts = wired([
    (0, 1, term(:both), to_sell),
    (1, 2, term(:both), to_sell),
    (2, 1, term(:both), to_sell),
  ])
  expect on_ending_the_first(contracts, 1, 1) == [(:loses, [term(:both)])]
  expect on_ending_the_first(contracts, 1, 2) == [(:loses, [term(:both)])]
}

test "a right that can no longer be passed on isn't also listed as kept" {
  contracts = wired([(0, 1, term(:both), to_sell), (0, 1, term(:both), to_use)])
  expect on_ending_the_first(contracts, 0, 1) == [(:loses_passing_on, [term(:both)])]
}

test "an exclusive by one route, and leave to pass it on by another, make no exclusive to sell" {
  contracts = wired([to_sell_exclusively, to_use_alone, to_sell].map(it => (0, 1, term(:both), it)))
  expect on_ending_the_first(contracts, 0, 1) == [(:loses_exclusive_sale, [term(:both)])]
}

test "ending a grant back shuts out the seller, where it has no other" {
  contracts = wired([
    (1, 0, term(:both), to_use),
    (1, 0, term(:first), to_use),
    (0, 1, term(:both), to_sell_exclusively),
  ])
  expect on_ending_the_first(contracts, 11, 0)
    == [(:is_shut_out, [span(:second, 11, 30)]), (:keeps, [span(:first, 11, 30)])]
}

test "a route that's disputed isn't one to keep a right by" {
  contracts = wired([
    (1, 2, term(:both), to_use),
    (0, 1, term(:both), to_sell_exclusively),
    (0, 2, term(:both), to_use),
  ])
  expect on_ending_the_first(contracts, 0, 2) == [(:is_shut_out, [term(:both)])]
}

test "a right whose other route to pass it on clashes with an exclusive isn't simply kept" {
  contracts = wired([
    (1, 2, term(:both), to_sell),
    (0, 1, term(:both), to_sell_exclusively),
    (1, 2, term(:both), to_use),
    (0, 2, term(:both), to_sell),
  ])
  expect on_ending_the_first(contracts, 0, 2) == [(:loses_passing_on, [term(:both)])]
}

test "nor is one that could be sold exclusively, and then has a rival" {
  contracts = wired([
    (1, 2, term(:both), to_sell),
    (0, 1, term(:both), to_sell),
    (0, 2, term(:both), to_sell_exclusively),
  ])
  expect on_ending_the_first(contracts, 0, 2) == [(:loses_exclusive_sale, [term(:both)])]
}
