// A world with so few rights that a test can try every one, and generated blocks often overlap.
import ./block { Block, Right }
import ./picks { Picks }

// Which of the first two entries of a list are picked.
pub type Few = first | second | both
pub type SmallDay = Int where 0 <= it <= 4
pub data SmallBlock { territories: Few, languages: Few, formats: Few, days: (SmallDay, SmallDay) }

pub fn Few.picks(self) -> Picks {
  match self {
    :first => Picks.of([0])
    :second => Picks.of([1])
    :both => Picks.of([0, 1])
  }
}

pub fn SmallBlock.block(self) -> Block {
  Block {
    territories: @territories.picks(),
    languages: @languages.picks(),
    formats: @formats.picks(),
    first: min(@days.0, @days.1),
    last: max(@days.0, @days.1),
  }
}

// This includes the days on each side of those that a small block can have.
pub fn small_rights() -> List<Right> {
  var rights = List<Right>()
  for territory in 0..2 {
    for language in 0..2 {
      for format in 0..2 {
        for day in -1..=5 { rights.push(Right { territory, language, format, day }) }
      }
    }
  }

  rights
}
