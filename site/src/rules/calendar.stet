// Divides the consultation into periods, one for each column of the date chart.
import time { Date }

// A longer consultation gets several days to a column.
const most_periods = 70

// The periods are numbered from 0, and the number after the last is for undated submissions.
pub type Calendar {
  first_day: Int,
  last_day: Int,
  pub readonly days_each: Int,
  pub readonly periods: Int,
}

pub fn Calendar.covering(dates: [Date]) -> Calendar {
  days = dates.map(date => Int(date.day_number()))
  (some(first_day), some(last_day)) = (days.min(), days.max())
    else return Calendar { first_day: 0, last_day: 0, days_each: 1, periods: 0 }

  length = last_day - first_day + 1
  days_each = length.ceil_div(most_periods)
  Calendar { first_day, last_day, days_each, periods: length.ceil_div(days_each) }
}

pub fn Calendar.undated(self) -> Int { @periods }

pub fn Calendar.period_of(self, date: Date?) -> Int {
  day = date else return @undated()
  (day.day_number() - @first_day) / @days_each
}

pub fn Calendar.start_of(self, period: Int) -> Date {
  Date.from_day_number(@first_day + period * @days_each)
}

pub fn Calendar.end_of(self, period: Int) -> Date {
  Date.from_day_number(min(@first_day + (period + 1) * @days_each - 1, @last_day))
}
