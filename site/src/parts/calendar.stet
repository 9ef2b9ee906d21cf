// The run of whole years that a work's timelines share.
import time { Date, DayNumber }
import ../rules/block { calendar_end }
import ../rules/contract { Contract }
import ../rules/rights { Rights }

pub data Calendar { first_year: Int, last_year: Int } where first_year <= last_year

// A stretch of a timeline, in hundredths of its width.
pub data Stretch { left: F64, width: F64 }

// It takes in today and every date that's named, and a year more if a contract has no end.
pub fn Calendar.around(contracts: [Contract], today: Date) -> Calendar {
  named =
    contracts.flat_map(it => [it.scope.first, it.scope.last]).filter(day => day != calendar_end)
  years = named.map(day => Int(Date.from_day_number(day).year)) + [Int(today.year)]
  spare = if contracts.any(it => it.scope.last == calendar_end) { 1 } else { 0 }
  Calendar { first_year: years.min() else 0, last_year: (years.max() else 0) + spare }
}

pub fn Calendar.stretch(self, first: DayNumber, last: DayNumber) -> Stretch {
  left = @position(first)
  Stretch { left, width: @position(last + 1) - left }
}

// The days on which there's any of these rights.
pub fn Calendar.stretches(self, rights: Rights) -> List<Stretch> {
  Set.of(rights.blocks.map(block => (block.first, block.last)))
    .map(days => @stretch(days.0, days.1))
}

// The years to name along a timeline, which are few enough to fit.
pub fn Calendar.marks(self) -> List<(Int, F64)> {
  var found = List<(Int, F64)>()
  for year in @first_year..=@last_year by (@last_year - @first_year + 1).ceil_div(6) {
    found.push((year, @position(start_of(year))))
  }

  found
}

pub fn Calendar.position(self, day: Int) -> F64 {
  (start, end) = (start_of(@first_year), start_of(@last_year + 1))
  (100.0 * F64(day - start) / F64(end - start)).clamp(0.0, 100.0)
}

// A year past the last that a date can have starts where the calendar ends.
fn start_of(year: Int) -> Int {
  if Date.of(year, 1, 1) is some(date) { date.day_number() } else { calendar_end + 1 }
}
