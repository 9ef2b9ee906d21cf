import ./picks { Picks }
import ./small_world { SmallBlock, small_rights }

fn rights_in(blocks: [SmallBlock]) -> Rights {
  var rights = Rights.empty()
  for small in blocks { rights = rights.union(Rights.of(small.block())) }
  rights
}

fn days(first: Int, last: Int) -> Rights {
  one = Picks.of([0])
  Rights.of(Block { territories: one, languages: one, formats: one, first, last })
}

test "no right is listed twice" (these: List<SmallBlock>, those: List<SmallBlock>) {
  (a, b) = (rights_in(these), rights_in(those))
  for rights in [a.union(b), a.shared_with(b), a.without(b)] {
    for right in small_rights() { expect rights.blocks.count(block => block.has(right)) <= 1 }
  }
}

test "a renewal joins the term before it, unless a day lies between" {
  expect days(1, 10).union(days(11, 20)) == days(1, 20)
  expect days(1, 10).union(days(12, 20)).blocks.size == 2
}

test "terms that meet on their last day share that day" {
  expect days(1, 10).shared_with(days(10, 20)) == days(10, 10)
  expect days(1, 10).shared_with(days(11, 20)).is_empty()
}

test "what's taken out and put back is one block again" {
  expect days(1, 30).without(days(10, 20)).union(days(10, 20)) == days(1, 30)
}
