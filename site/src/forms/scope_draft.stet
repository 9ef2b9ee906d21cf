// A block of rights as it stands in a form, where it may be unfinished.
import time { Date, DayNumber }
import ../rules/block { Block, Right, calendar_end, calendar_start }
import ../rules/catalog { Axis }
import ../rules/picks { Picks }
import ./day_entry { DayEntry }
import ./flaws { Flaw }

// `unpicked` has what's been typed in a list and not picked, without the spaces around it.
pub data ScopeDraft {
  territories: Picks,
  languages: Picks,
  formats: Picks,
  first: DayEntry,
  last: DayEntry,
  unpicked: Map<Axis, Text> = Map(),
}

pub fn ScopeDraft.of(block: Block) -> ScopeDraft {
  ScopeDraft {
    territories: block.territories,
    languages: block.languages,
    formats: block.formats,
    first: entry_for(block.first, calendar_start),
    last: entry_for(block.last, calendar_end),
  }
}

pub fn ScopeDraft.picks(self, axis: Axis) -> edit Picks {
  match axis {
    :territory => @territories
    :language => @languages
    :format => @formats
  }
}

pub fn ScopeDraft.unpicked_in(self, axis: Axis) -> Text { @unpicked.get(axis) else "" }

// A blank last day means that there's no end.
pub fn ScopeDraft.block(self) -> Block? {
  claim every right: Right {
    (result is some(block) and block.has(right))
      == ((every axis: Axis { @unpicked_in(axis) == "" })
        and @territories.has(right.territory)
        and @languages.has(right.language)
        and @formats.has(right.format)
        and @first is :date(from)
        and from.day_number() <= right.day
        and (@last is :blank or (@last is :date(to) and right.day <= to.day_number())))
  }

  :date(first) = @first else return none
  if @last is :mistyped or Axis.all.any(axis => @unpicked_in(axis) != "") { return none }
  last = @last.to_date()?.day_number() else calendar_end
  Block.of(@territories, @languages, @formats, first.day_number(), last)
}

pub fn ScopeDraft.flaws(self) -> List<Flaw> {
  claim result.is_empty() == (@block() is not none)

  var found = List<Flaw>()
  for axis in Axis.all {
    text = @unpicked_in(axis)
    if text != "" { found.push(:unpicked(axis, text)) }
    if @picks(axis).is_empty() { found.push(:nothing_picked(axis)) }
  }

  if @first is :mistyped { found.push(:mistyped_first_day) }
  if @last is :mistyped { found.push(:mistyped_last_day) }
  if @first is :blank { found.push(:no_first_day) }
  if @first is :date(first) and @last is :date(last) and last.day_number() < first.day_number() {
    found.push(:days_out_of_order)
  }

  found
}

// An end of the calendar is shown as a blank.
fn entry_for(day: DayNumber, end: DayNumber) -> DayEntry {
  if day == end { :blank } else { :date(Date.from_day_number(day)) }
}
