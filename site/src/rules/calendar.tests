fn day(text: Str) -> Date { Date.parse(text) else panic("that's a date") }

test "a short consultation has a period for each day" {
  calendar = Calendar.covering([day("2026-03-02"), day("2026-02-27")])
  expect calendar.periods == 4 and calendar.days_each == 1
  expect calendar.period_of(day("2026-03-01")) == 2
  expect calendar.period_of(none) == 4
}

expect Calendar.covering([]).periods == 0

test "every date is inside its period, however far apart the dates are" (dates: List<Date>) {
  calendar = Calendar.covering(dates)
  expect calendar.periods <= most_periods
  for date in dates {
    period = calendar.period_of(date)
    expect 0 <= period < calendar.periods
    expect calendar.start_of(period) <= date <= calendar.end_of(period)
  }
}
