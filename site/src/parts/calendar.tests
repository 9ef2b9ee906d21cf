import ../rules/contract { to_use }
import ../rules/small_world { span, wired }

const today = Date { year: 1970, month: 6, day: 1 }

test "a term takes its share of the years, counting its last day" {
  calendar = Calendar.around(wired([(0, 1, span(:both, 365, 729), to_use)]), today)
  expect calendar.marks() == [(1970, 0.0), (1971, 50.0)]
  expect calendar.stretch(365, 729) == Stretch { left: 50.0, width: 50.0 }
}

test "a term with no end runs off the edge, and centuries get only a few marks" {
  calendar = Calendar.around(wired([(0, 1, span(:both, 0, calendar_end), to_use)]), today)
  expect calendar.last_year == 1971 and calendar.stretch(0, calendar_end).width == 100.0
  expect Calendar.around(wired([(0, 1, span(:both, 0, calendar_end - 1), to_use)]), today)
      .marks().size
    == 6
}
