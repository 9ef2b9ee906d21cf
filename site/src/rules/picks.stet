// A choice of entries from one of the catalog's lists, such as some of the territories.

// A place in one of those lists.
pub type Index = Int where 0 <= it < 64

// Each entry has a bit, since working out a chain compares these many thousands of times.
pub type Picks { bits: u64 }

pub fn Picks.has(self, index: Index) -> Bool { (@bits >> index) & 1 == 1 }

pub fn Picks.empty() -> Picks {
  claim every index: Index { not result.has(index) }

  Picks { bits: 0 }
}

pub fn Picks.only(chosen: Index) -> Picks {
  claim every index: Index { result.has(index) == (index == chosen) }

  Picks { bits: u64(1) << chosen }
}

pub fn Picks.of(indexes: [Index]) -> Picks {
  var picks = Picks.empty()
  for index in indexes { picks = picks.union(Picks.only(index)) }
  picks
}

pub fn Picks.union(self, other: Picks) -> Picks {
  claim every index: Index { result.has(index) == (@has(index) or other.has(index)) }

  Picks { bits: @bits | other.bits }
}

pub fn Picks.shared_with(self, other: Picks) -> Picks {
  claim every index: Index { result.has(index) == (@has(index) and other.has(index)) }

  Picks { bits: @bits & other.bits }
}

pub fn Picks.without(self, other: Picks) -> Picks {
  claim every index: Index { result.has(index) == (@has(index) and not other.has(index)) }

  Picks { bits: @bits & ~other.bits }
}

pub fn Picks.is_empty(self) -> Bool {
  claim result == every index: Index { not @has(index) }

  @bits == 0
}

pub fn Picks.first(self) -> Index {
  require not @is_empty()
  claim @has(result)

  @bits.trailing_zeros()
}

pub fn Picks.toggled(self, index: Index) -> Picks {
  if @has(index) { @without(Picks.only(index)) } else { @union(Picks.only(index)) }
}

pub fn Picks.includes(self, other: Picks) -> Bool { other.without(self).is_empty() }

pub fn Picks.size(self) -> Int { @bits.count_ones() }

pub fn Picks.indexes(self) -> List<Index> {
  var found = List<Index>()
  for index in 0..64 {
    if @has(index) { found.push(index) }
  }

  found
}
