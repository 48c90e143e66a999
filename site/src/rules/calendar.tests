fn day(text: Str) -> Date { Date.parse(text) else panic("that's a date") }

test "a short consultation has a period for each day" {
  calendar = Calendar.covering([day("2026-03-02"), day("2026-02-27")])
  expect calendar.periods == 4 and calendar.days_each == 1
  expect calendar.period_of(day("2026-03-01")) == 2
  expect calendar.period_of(none) == 4
}

expect Calendar.covering([]).periods == 0

test "every date is inside its period or is far off, however far apart the dates are" (
  drawn: List<Date>,
  busy_day: Date?,
) {
  // Drawn dates are scattered, so it takes a busy day to make them a tenth.
  dates = drawn + if busy_day is some(busy) { List.filled(drawn.size * 9, busy) } else { [] }
  calendar = Calendar.covering(dates)
  expect calendar.periods <= most_periods
  expected = charted(dates)
  for date in dates {
    period = calendar.period_of(date)
    if not expected.has(date) {
      expect period == calendar.other_dates()
      continue
    }

    expect 0 <= period < calendar.periods
    expect calendar.start_of(period) <= date <= calendar.end_of(period)
  }
}

test "of two middle dates, it's the earlier that the others are measured from" {
  // The last is 181 days from March 1, and 180 from March 2.
  dates = [day("2026-08-29")].list()
    + List.filled(4, day("2026-03-02"))
    + List.filled(5, day("2026-03-01"))
  expect Calendar.covering(dates).periods == 2
}

// These are days from March 1, 2026. Many pairs of them are 180 or 181 days apart.
table Arrival | offset: Int {
  ancient     | -700_000
  too_early   | -181
  early       | -180
  opening     | 0
  next        | 1
  late        | 180
  too_late    | 181
  later       | 361
  mistyped    | 13_149
}

data Batch { arrival: Arrival, letters: Int where 1 <= it <= 20 }

// This is the rule, worked out slowly: the dates that are to have a column.
pub fn charted(dates: [Date]) -> List<Date> {
  middle =
    dates.filter(date => dates.count(it => it <= date) * 2 >= dates.size).min() else return []
  near = dates.filter(date => -180 <= date.day_number() - middle.day_number() <= 180)
  if near.size * 10 >= dates.size * 9 { near } else { dates }
}

test "the columns span just the dates near the middle one, unless over a tenth are far off" (
  batches: List<Batch>,
  strays: List<Arrival>,
) {
  arrivals = strays + batches.flat_map(batch => List.filled(batch.letters, batch.arrival))
  dates = arrivals.map(it => Date.from_day_number(day("2026-03-01").day_number() + it.offset))
  calendar = Calendar.covering(dates)
  expected = charted(dates)
  expect dates.filter(date => 0 <= calendar.period_of(date) < calendar.periods) == expected
  if dates.is_empty() { return }
  expect calendar.start_of(0) == expected.min()
  expect calendar.end_of(calendar.periods - 1) == expected.max()
}
