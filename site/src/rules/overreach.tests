import ./block { Block }
import ./contract { to_use_alone }
import ./small_world { span, wired }

fn marks(contracts: [Contract]) -> List<(Int, Lack, List<Block>)> {
  find(Survey(contracts, 0)).map(found => (found.contract.number, found.lack, found.rights.blocks))
}

test "a grant that runs one day too long is marked for that day" {
  contracts = wired([(0, 1, span(:both, 1, 30), to_sell), (1, 2, span(:first, 1, 31), to_use)])
  expect marks(contracts) == [(2, :never_acquired, [span(:first, 31, 31)])]
}

test "what the seller may only use is told from what it never had" {
  contracts = wired([(0, 1, span(:first, 1, 30), to_use), (1, 2, span(:both, 1, 30), to_use)])
  expect marks(contracts)
    == [(2, :never_acquired, [span(:second, 1, 30)]), (2, :cannot_pass_on, [span(:first, 1, 30)])]
}

test "an exclusive can't be made from a right that isn't one" {
  term = span(:both, 1, 30)
  expect marks(wired([(0, 1, term, to_sell), (1, 2, term, to_use_alone)]))
    == [(2, :not_exclusive, [term])]
}

test "two contracts may supply one grant between them" {
  contracts = wired([
    (0, 1, span(:both, 1, 10), to_sell),
    (0, 1, span(:both, 11, 30), to_sell),
    (1, 2, span(:both, 5, 25), to_use),
  ])
  expect marks(contracts).is_empty()
}
