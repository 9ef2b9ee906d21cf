// Puts blocks of rights into words. Nothing is rounded or left out, except in the brief forms.
import time { Date, DayNumber }
import ./block { Block, calendar_end, calendar_start }
import ./catalog { Axis, Group }
import ./contract { Contract, Terms }
import ./element { Element }
import ./picks { Picks }

const months: List<Text> = [
  "Jan", "Feb", "Mar", "Apr", "May", "Jun", "Jul", "Aug", "Sep", "Oct", "Nov", "Dec",
]

// Divides the picks into the whole list, or else whole groups and then single entries.
pub fn grouped(axis: Axis, picks: Picks) -> List<Group> {
  if picks == axis.whole() { return [Group { name: axis.whole_name, picks }] }
  var groups = List<Group>(), rest = picks
  for group in axis.groups() {
    if rest.includes(group.picks) {
      groups.push(group)
      rest = rest.without(group.picks)
    }
  }

  for index in rest.indexes() {
    groups.push(Group { name: axis.entries()[index].name, picks: Picks.only(index) })
  }

  groups
}

// Names the picks, or else what they leave out of the whole list or a group, if that's shorter.
pub fn name(axis: Axis, picks: Picks) -> Text {
  var best = names(axis, picks).join(", "), fewest = grouped(axis, picks).size
  for group in [Group { name: axis.whole_name, picks: axis.whole() }] + axis.groups() {
    left_out = names(axis, group.picks.without(picks))
    if group.picks.includes(picks) and left_out.size + 1 < fewest {
      (best, fewest) = ("{group.name} except {left_out.join(", ")}", left_out.size + 1)
    }
  }

  best
}

pub fn uses(block: Block) -> Text {
  "{name(:language, block.languages)} · {name(:format, block.formats)}"
}

// A few words for a label that has little room.
pub fn brief(axis: Axis, picks: Picks) -> Text {
  full = name(axis, picks)
  room = if axis is :territory { 21 } else { 17 }
  if full.size <= room or picks.size() == 1 { return full }
  if picks.size() <= 5 and axis is :territory { return axis.codes(picks).join(" ") }
  "{picks.size()} {axis.label.lower_ascii()}"
}

pub fn day(number: DayNumber) -> Text {
  date = Date.from_day_number(number)
  "{date.day} {months[date.month - 1]} {date.year}"
}

pub fn days(block: Block) -> Text {
  if block.first == calendar_start and block.last == calendar_end { return "At any time" }
  if block.first == calendar_start { return "Until {day(block.last)}" }
  if block.last == calendar_end { return "From {day(block.first)}" }
  if block.first == block.last { return day(block.first) }
  "{day(block.first)} – {day(block.last)}"
}

// The months in which a contract starts and stops, for a label.
pub fn brief_days(contract: Contract) -> Text {
  if contract.ended is some(ended) { return "Ended from {day(ended)}" }
  if contract.scope.last == calendar_end { return "From {month(contract.scope.first)}" }
  "{month(contract.scope.first)} – {month(contract.scope.last)}"
}

pub fn elements(named: [Element]) -> Text {
  last = named.last() else return ""
  if named.size == 1 { return last.name }
  "{named[..named.size - 1].map(element => element.name).join(", ")} and {last.name}"
}

pub fn terms(given: Terms) -> Text {
  exclusivity = if given.is_exclusive { "Exclusive" } else { "Non-exclusive" }
  "{exclusivity}, {if given.can_pass_on { "may pass on" } else { "own use only" }}"
}

// Counts both the first day and the last. It's none if the block has no start or no end.
pub fn day_count(block: Block) -> Text? {
  if block.first == calendar_start or block.last == calendar_end { return none }
  (block.last - block.first + 1).with_noun("day", "days")
}

fn month(number: DayNumber) -> Text {
  date = Date.from_day_number(number)
  "{months[date.month - 1]} {date.year}"
}

fn names(axis: Axis, picks: Picks) -> List<Text> { grouped(axis, picks).map(group => group.name) }
