// The smallest thing that can be sold, and the shape in which contracts sell many of them.
import time { DayNumber }
import ./picks { Index, Picks }

// The ends of the calendar stand for "always" and "with no end".
pub const calendar_start: DayNumber = -719_528
pub const calendar_end: DayNumber = 2_932_896

// The right to run the work in one territory, language and format, on one day.
pub data Right { territory: Index, language: Index, format: Index, day: DayNumber }

// Every combination of these territories, languages and formats, on each day from `first` to
// `last`. Both of those days count, and a block is never empty.
pub data Block {
  territories: Picks,
  languages: Picks,
  formats: Picks,
  first: DayNumber,
  last: DayNumber,
}
  where first <= last
    and not territories.is_empty()
    and not languages.is_empty()
    and not formats.is_empty()

pub fn Block.has(self, right: Right) -> Bool {
  @territories.has(right.territory)
    and @languages.has(right.language)
    and @formats.has(right.format)
    and @first <= right.day <= @last
}

// Returns none if there would be no right in it.
pub fn Block.of(
  territories: Picks,
  languages: Picks,
  formats: Picks,
  first: Int,
  last: Int,
) -> Block? {
  require first >= calendar_start and last <= calendar_end
  claim every right: Right {
    (result is some(block) and block.has(right))
      == (territories.has(right.territory)
        and languages.has(right.language)
        and formats.has(right.format)
        and first <= right.day <= last)
  }

  if first > last or territories.is_empty() or languages.is_empty() or formats.is_empty() {
    return none
  }

  Block { territories, languages, formats, first, last }
}

// One of the rights in the block.
pub fn Block.example(self) -> Right {
  claim @has(result)

  Right {
    territory: @territories.first(),
    language: @languages.first(),
    format: @formats.first(),
    day: @first,
  }
}

pub fn Block.shared_with(self, other: Block) -> Block? {
  claim every right: Right {
    (result is some(shared) and shared.has(right)) == (@has(right) and other.has(right))
  }

  Block.of(
    @territories.shared_with(other.territories),
    @languages.shared_with(other.languages),
    @formats.shared_with(other.formats),
    max(@first, other.first),
    min(@last, other.last),
  )
}

// Peels off the territories that `other` doesn't touch, and then the languages, the formats, the
// days before it and the days after it. So the pieces don't overlap.
pub fn Block.without(self, other: Block) -> List<Block> {
  claim every right: Right {
    has_right(result, right) == (@has(right) and not other.has(right))
  }

  cut = @shared_with(other) else return [self]
  var pieces = List<Block>()
  (territories, languages, formats) = (cut.territories, cut.languages, cut.formats)
  add(edit pieces, Block.of(@territories.without(territories), @languages, @formats, @first, @last))
  add(edit pieces, Block.of(territories, @languages.without(languages), @formats, @first, @last))
  add(edit pieces, Block.of(territories, languages, @formats.without(formats), @first, @last))
  add(edit pieces, Block.of(territories, languages, formats, @first, cut.first - 1))
  add(edit pieces, Block.of(territories, languages, formats, cut.last + 1, @last))
  pieces
}

// Returns one block in place of two that differ in just one way, if there's no gap between them.
pub fn Block.joined_with(self, other: Block) -> Block? {
  claim if result is some(joined) {
    every right: Right { joined.has(right) == (@has(right) or other.has(right)) }
  }

  differences = [
    @territories != other.territories,
    @languages != other.languages,
    @formats != other.formats,
    @first != other.first or @last != other.last,
  ]
  if differences.count(differs => differs) > 1 { return none }
  if @last + 1 < other.first or other.last + 1 < @first { return none }
  Block.of(
    @territories.union(other.territories),
    @languages.union(other.languages),
    @formats.union(other.formats),
    min(@first, other.first),
    max(@last, other.last),
  )
}

pub fn has_right(blocks: [Block], right: Right) -> Bool { blocks.any(block => block.has(right)) }

fn add(edit pieces: List<Block>, piece: Block?) {
  claim every right: Right {
    has_right(pieces, right)
      == (has_right(old pieces, right) or (piece is some(block) and block.has(right)))
  }

  if piece is some(block) { pieces.push(block) }
}
