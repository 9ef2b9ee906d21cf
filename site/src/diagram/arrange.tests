import ../rules/sample
import ../rules/small_world { Deal, contracts_of }

fn work_with(deals: [Deal]) -> Work {
  var work = Work(1, "A test", :article, Party { id: 0, name: "0", role: :creator, x: 0, y: 0 })
  for id in 1..5 {
    party = Party { id, name: "{id}", role: :title, x: 0, y: 0 }
    work.put_party(geometry.placed(party, free_place(work)))
  }

  for contract in contracts_of(deals) { work.put_contract(contract) }
  work
}

fn are_apart(parties: [Party]) -> Bool {
  parties.all(
    a => parties.all(
      b => a.id == b.id or geometry.card_area(a).overlap(geometry.card_area(b)) == 0.0
    )
  )
}

test "no card covers another, as they're added or once they're tidied" (deals: List<Deal>) {
  work = work_with(deals)
  expect are_apart(work.parties) and are_apart(tidied(work)) and tidied(work)[0].y == 0
}

test "a buyer goes below the lowest of its sellers" {
  expect tidied(sample.library(2027).works[0]).map(it => it.y / 200)
    == [0, 1, 1, 2, 2, 2, 2, 2, 3, 3]
}
