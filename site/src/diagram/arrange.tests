import ../kit/works { work_between }
import ../rules/sample
import ../rules/small_piece { Piece }
import ../rules/small_world { Deal, contracts_of }
import ./wiring

fn work_with(deals: [Deal]) -> Work {
  var work = Work(1, "A test", :article, Party { id: 0, name: "0", role: :creator, x: 0, y: 0 })
  for id in 1..5 {
    party = Party { id, name: "{id}", role: :title, x: 0, y: 0 }
    work.put_party(geometry.placed(party, free_place(work)))
  }

  for contract in contracts_of(deals) { work.put_contract(contract) }
  work
}

fn are_apart(parties: [Party]) -> Bool {
  parties.all(
    a => parties.all(
      b => a.id == b.id or geometry.card_area(a).overlap(geometry.card_area(b)) == 0.0
    )
  )
}

test "no card covers another, as they're added or once they're tidied" (deals: List<Deal>) {
  work = work_with(deals)
  expect are_apart(work.parties) and are_apart(tidied(work)) and tidied(work)[0].y == 0
}

test "a buyer goes below the lowest of its sellers" {
  expect tidied(sample.library(2027).works[0]).map(it => it.y / 200)
    == [0, 1, 1, 2, 2, 2, 2, 2, 3, 3]
}

fn row_sizes(parties: [Party]) -> List<Int> {
  Set.of(parties.map(it => it.y)).keys().sorted().map(y => parties.count(it => it.y == y))
}

fn expect_tidy(work: Work) {
  parties = tidied(work)
  areas = parties.map(geometry.card_area)
    + wiring.wires(parties, work.contracts).map(wire => geometry.label_area(wire.label))
  for at, area in areas { expect areas[..at].all(other => area.overlap(other) == 0.0) }
  expect parties.all(it => it.y >= 0 and (it.y == 0 or not work.is_owner(it.id)))
  if work.contracts.size <= 25 { expect parties.all(it => 0 <= it.x <= 6 * 195) }
}

test "the owners are at the top and nothing overlaps, even where they buy from each other" (
  piece: Piece,
) {
  expect_tidy(piece.work())
}

test "a large work is wrapped, and nothing overlaps" (pairs: List<(u8, u8)>, owner: u8) {
  var work =
    work_between(24, pairs.map(it => (Int(it.0) % 8, Int(it.1) % 24)).filter(it => it.0 != it.1))
  work.add_element("Photographs", Int(owner) % 24, [])
  expect_tidy(work)
}

test "twenty buyers of one seller are wrapped, and their wires go between the cards" {
  copies = each(1, 2)
  work = work_between(21, List.filled_by(20 * copies, at => (0, at % 20 + 1)))
  expect_tidy(work)
  expected: List<Int> = if copies == 1 { [1, 7, 7, 6] } else { [1, 3, 3, 3, 3, 3, 3, 2] }
  expect row_sizes(tidied(work)) == expected
  cards = tidied(work).map(geometry.card_area)
  for wire in wiring.wires(tidied(work), work.contracts) {
    for step in 1..200 {
      expect not cards.any(card => card.has(wire.curve.at(F64(step) / 200.0)))
    }

    expect wire.leader is none
  }
}

test "three contracts between two parties and a fourth beside them have their labels on their wires" {
  pairs = [(0, 1), each((0, 1), (1, 0)), (0, 1), each((0, 2), (1, 2), (2, 1))]
  work = work_between(3, if each(true, false) { pairs[..] } else { pairs.reversed() })
  expect_tidy(work)
  expect wiring.wires(tidied(work), work.contracts).all(wire => wire.leader is none)
}
