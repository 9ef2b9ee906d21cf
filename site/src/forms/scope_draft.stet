// A block of rights as it stands in a form, where it may be unfinished.
import time { Date, DayNumber }
import ../rules/block { Block, Right, calendar_end, calendar_start }
import ../rules/catalog { Axis }
import ../rules/picks { Picks }
import ./day_entry { DayEntry }

// `unpicked` has what's been typed in a list and not picked, without the spaces around it.
pub data ScopeDraft {
  territories: Picks,
  languages: Picks,
  formats: Picks,
  first: DayEntry,
  last: DayEntry,
  unpicked: Map<Axis, Text> = Map(),
}

pub const choose_an_element = "Choose at least one element."

pub table Gap | advice: Str {
  territories | "Choose at least one territory."
  languages   | "Choose at least one language."
  formats     | "Choose at least one format."
  first_day   | "Enter the first day."
  order       | "The last day can't be before the first."
}

pub fn ScopeDraft.of(block: Block) -> ScopeDraft {
  ScopeDraft {
    territories: block.territories,
    languages: block.languages,
    formats: block.formats,
    first: entry_for(block.first, calendar_start),
    last: entry_for(block.last, calendar_end),
  }
}

pub fn ScopeDraft.picks(self, axis: Axis) -> edit Picks {
  match axis {
    :territory => @territories
    :language => @languages
    :format => @formats
  }
}

pub fn ScopeDraft.unpicked_in(self, axis: Axis) -> Text { @unpicked.get(axis) else "" }

// A blank last day means that there's no end.
pub fn ScopeDraft.block(self) -> Block? {
  claim every right: Right {
    (result is some(block) and block.has(right))
      == ((every axis: Axis { @unpicked_in(axis) == "" })
        and @territories.has(right.territory)
        and @languages.has(right.language)
        and @formats.has(right.format)
        and @first is :date(from)
        and from.day_number() <= right.day
        and (@last is :blank or (@last is :date(to) and right.day <= to.day_number())))
  }

  :date(first) = @first else return none
  if @last is :mistyped or Axis.all.any(axis => @unpicked_in(axis) != "") { return none }
  last = @last.to_date()?.day_number() else calendar_end
  Block.of(@territories, @languages, @formats, first.day_number(), last)
}

// Names each field that looks filled in, but doesn't count as it stands.
pub fn ScopeDraft.slips(self) -> Text? {
  var found = List<Text>()
  for axis in Axis.all {
    text = @unpicked_in(axis)
    if text != "" {
      found.push("“{text}” in {axis.label} isn't picked. Pick it, or clear it.")
    }
  }

  if @first is :mistyped { found.push("The first day isn't a date. Correct it.") }
  if @last is :mistyped {
    found.push("The last day isn't a date. Correct it, or clear it.")
  }

  if found.is_empty() { none } else { found.join(" ") }
}

// The first thing to mend in a draft that has no block, and no slips.
pub fn ScopeDraft.gap(self) -> Gap {
  if @territories.is_empty() { return :territories }
  if @languages.is_empty() { return :languages }
  if @formats.is_empty() { return :formats }
  if @first is :blank { :first_day } else { :order }
}

// An end of the calendar is shown as a blank.
fn entry_for(day: DayNumber, end: DayNumber) -> DayEntry {
  if day == end { :blank } else { :date(Date.from_day_number(day)) }
}
