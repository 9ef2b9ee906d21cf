import ./block { Block }
import ./contract { to_sell, to_sell_exclusively, to_use_alone }
import ./small_world { Deal, Seat, SmallBlock, contracts_of, small_rights, span, wired }

const term = span(:both, 1, 30)

fn verdict(contracts: [Contract], party: PartyId, asked: Block) -> Verdict {
  ask(Survey(contracts, 0), party, Rights.of(asked)).verdict(party)
}

test "a title may run what it holds, and no more" {
  contracts = wired([(0, 1, term, to_use)])
  expect verdict(contracts, 1, span(:first, 30, 30)) == :yes
  expect verdict(contracts, 1, span(:first, 30, 31)) == :in_part
  expect verdict(contracts, 1, span(:first, 31, 31)) == :no
  expect verdict([], 0, term) == :yes and verdict([], 1, term) == :no
}

test "an exclusive shuts out its own seller, unless it's licensed back" {
  expect verdict(wired([(0, 1, term, to_sell_exclusively)]), 0, term) == :no
  expect verdict(wired([(0, 1, term, to_sell_exclusively), (1, 0, term, to_use)]), 0, term) == :yes
}

test "a right that was sold twice is disputed for whoever the exclusive shuts out" {
  contracts = wired([(0, 1, term, to_use_alone), (0, 2, term, to_use)])
  expect verdict(contracts, 1, term) == :yes and verdict(contracts, 2, term) == :disputed
}

test "it's no mere dispute if some of it isn't held, or was signed away" {
  contracts = wired([
    (0, 1, term, to_use_alone),
    (0, 2, term, to_sell),
    (2, 3, span(:first, 1, 1), to_use_alone),
  ])
  expect verdict(contracts, 2, span(:first, 2, 30)) == :disputed
  expect verdict(contracts, 2, span(:first, 2, 31)) == :no
  expect verdict(contracts, 2, span(:first, 1, 30)) == :no
}

test "the suppliers are the contracts on some route, and no others" {
  contracts = wired([
    (0, 1, term, to_sell),
    (1, 3, term, to_use),
    (0, 2, term, to_use),
    (2, 3, term, to_use),
    (0, 3, span(:first, 5, 5), to_use),
    (1, 4, term, to_use),
  ])
  expect suppliers(Survey(contracts, 0), 3, Rights.of(term)).map(it => it.number) == [1, 2, 5]
}

test "a grant back is among the suppliers of the party that needs it, and of nobody else" {
  survey = Survey(
    wired([
      (0, 1, term, to_sell_exclusively),
      (1, 2, term, to_sell_exclusively),
      (2, 1, term, to_sell),
      (1, 3, term, to_use),
    ]),
    0,
  )
  numbers = [1, 2, 3].map(party => suppliers(survey, party, Rights.of(term)).map(it => it.number))
  expect numbers == [[1, 3], [1, 2], [1, 4]]
}

test "two buyers of one exclusive are never both told yes" (scope: SmallBlock, other: SmallBlock) {
  contracts = wired([(0, 1, scope.block(), to_use_alone), (0, 2, other.block(), to_use_alone)])
  survey = Survey(contracts, 0)
  asked = Rights.of(Block { ..term, first: 0 })
  expect ask(survey, 1, asked).clear.shared_with(ask(survey, 2, asked).clear).is_empty()
}

test "each right that's asked about is accounted for" (
  deals: List<Deal>,
  party: Seat,
  asked: SmallBlock,
) {
  answer = ask(Survey(contracts_of(deals), 0), party, Rights.of(asked.block()))
  for right in small_rights() {
    is_blocked =
      answer.unclear.has(right) or answer.obstacles.any(obstacle => obstacle.rights.has(right))
    places = [answer.clear.has(right), answer.not_held.has(right), is_blocked]
    expect places.count(it => it) == if asked.block().has(right) { 1 } else { 0 }
  }
}
