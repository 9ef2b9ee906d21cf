// A block of rights as it stands in a form, where it may be unfinished.
import time { Date }
import ../rules/block { Block, Right, first_day, last_day }
import ../rules/picks { Picks }

pub data ScopeDraft {
  territories: Picks,
  languages: Picks,
  formats: Picks,
  first: Date?,
  last: Date?,
}

pub const choose_an_element = "Choose at least one element."

pub table Gap | advice: Str {
  territories | "Choose at least one territory."
  languages   | "Choose at least one language."
  formats     | "Choose at least one format."
  first_day   | "Enter the first day."
  order       | "The last day can't be before the first."
}

pub fn ScopeDraft.of(block: Block) -> ScopeDraft {
  ScopeDraft {
    territories: block.territories,
    languages: block.languages,
    formats: block.formats,
    first: if block.first == first_day { none } else { Date.from_day_number(block.first) },
    last: if block.last == last_day { none } else { Date.from_day_number(block.last) },
  }
}

// A blank last day means that there's no end.
pub fn ScopeDraft.block(self) -> Block? {
  claim every right: Right {
    (result is some(block) and block.has(right))
      == (@territories.has(right.territory)
        and @languages.has(right.language)
        and @formats.has(right.format)
        and @first is some(from)
        and from.day_number() <= right.day
        and not (@last is some(to) and to.day_number() < right.day))
  }

  first = try @first
  Block.of(
    @territories,
    @languages,
    @formats,
    first.day_number(),
    @last?.day_number() else last_day,
  )
}

// The first thing to mend in a draft that has no block.
pub fn ScopeDraft.gap(self) -> Gap {
  if @territories.is_empty() { return :territories }
  if @languages.is_empty() { return :languages }
  if @formats.is_empty() { return :formats }
  if @first is none { :first_day } else { :order }
}
