// Any set of rights. Each operation is proved to give exactly the rights that its name says.
import time { DayNumber }
import ./block { Block, Right, has_right }
import ./picks { Index, Picks }

pub type Rights { pub readonly blocks: List<Block> }

pub fn Rights.has(self, right: Right) -> Bool { has_right(@blocks, right) }

pub fn Rights.empty() -> Rights {
  claim every right: Right { not result.has(right) }

  Rights { blocks: [] }
}

pub fn Rights.of(block: Block) -> Rights {
  claim every right: Right { result.has(right) == block.has(right) }

  Rights { blocks: [block] }
}

pub fn Rights.is_empty(self) -> Bool {
  claim result == every right: Right { not @has(right) }

  prove if @blocks.first() is some(block) { @has(block.example()) }
  @blocks.is_empty()
}

// The same rights may be cut into blocks in different ways.
pub fn Rights.is_same_as(self, other: Rights) -> Bool {
  claim result == every right: Right { @has(right) == other.has(right) }

  @without(other).is_empty() and other.without(self).is_empty()
}

pub fn Rights.union(self, other: Rights) -> Rights {
  claim every right: Right { result.has(right) == (@has(right) or other.has(right)) }

  var all = copy self
  for block in other.without(self).blocks { all.add(block) }
  all
}

pub fn Rights.shared_with(self, other: Rights) -> Rights {
  claim every right: Right { result.has(right) == (@has(right) and other.has(right)) }

  var shared = Rights.empty()
  for mine in @blocks {
    for theirs in other.blocks {
      if mine.shared_with(theirs) is some(block) { shared.add(block) }
    }
  }

  shared
}

// The rights that are in every one of the sets. With no sets, there are none.
pub fn shared_by(sets: [Rights]) -> Rights {
  claim every right: Right {
    result.has(right) == (not sets.is_empty() and every one in sets { one.has(right) })
  }

  var shared = copy (sets.first() else return Rights.empty())
  for one in sets[1..] { shared = shared.shared_with(one) }
  shared
}

pub fn Rights.without(self, other: Rights) -> Rights {
  claim every right: Right { result.has(right) == (@has(right) and not other.has(right)) }

  var rest = copy self
  for cut in other.blocks { rest = rest.without_block(cut) }
  rest
}

// Whether there's any right for `day` or later, in the one territory if that's given.
pub fn Rights.has_any_from(self, day: DayNumber, only: Index? = none) -> Bool {
  claim result == any right: Right {
    (only is none or right.territory == only) and right.day >= day and @has(right)
  }

  prove every block in @blocks {
    example = block.example()
    territory = only else example.territory
    block.territories.has(territory) == block.has(Right { ..example, territory, day: block.last })
  }

  @blocks.any(block => block.last >= day and (only.map(it => block.territories.has(it)) else true))
}

// Every territory in which there's any of these rights.
pub fn Rights.territories(self) -> Picks {
  var all = Picks.empty()
  for block in @blocks { all = all.union(block.territories) }
  all
}

// The widest territories come first, and blocks for the same territories stay together.
pub fn Rights.in_reading_order(self) -> List<Block> {
  claim is_permutation(result, @blocks)

  @blocks.sorted_by(
    it => (-it.territories.size(), it.territories.first(), -it.languages.size(), it.first)
  )
}

fn Rights.without_block(self, cut: Block) -> Rights {
  claim every right: Right { result.has(right) == (@has(right) and not cut.has(right)) }

  var rest = Rights.empty(), pieces = List<Block>()
  for at, block in @blocks {
    invariant every right: Right {
      (rest.has(right) or has_right(pieces, right))
        == (has_right(@blocks[..at], right) and not cut.has(right))
    }

    if block.shared_with(cut) is none {
      rest.blocks.push(block)
    } else {
      pieces.append(block.without(cut))
    }
  }

  // Only the new pieces can line up with something that they didn't before.
  for piece in pieces { rest.add(piece) }
  rest
}

// Joins the block to those that it lines up with, so that a list of rights stays short to read.
fn Rights.add(edit self, block: Block) {
  claim every right: Right { @has(right) == ((old self).has(right) or block.has(right)) }

  var whole = block
  loop {
    decreases @blocks.size
    invariant every right: Right {
      (@has(right) or whole.has(right)) == ((old self).has(right) or block.has(right))
    }

    whole = @take_one_to_join(whole) else break
  }

  @blocks.push(whole)
}

// Takes out the first block that lines up with this one, and returns the two of them joined.
fn Rights.take_one_to_join(edit self, block: Block) -> Block? {
  claim if result is some(joined) {
    @blocks.size < (old @blocks).size and every right: Right {
      (@has(right) or joined.has(right)) == ((old self).has(right) or block.has(right))
    }
  } else {
    identical(self, old self)
  }

  for at, other in @blocks {
    if other.joined_with(block) is some(joined) {
      _ = @blocks.remove(at)
      return joined
    }
  }

  none
}
