// What a field for a day holds. A blank has a meaning of its own, such as no end, so a slip mustn't
// be taken for one.
import time { Date }

pub type DayEntry = date(Date) | blank | mistyped

pub fn DayEntry.of(date: Date?) -> DayEntry {
  if date is some(given) { :date(given) } else { :blank }
}

pub fn DayEntry.to_date(self) -> Date? {
  if self is :date(date) { date } else { none }
}
