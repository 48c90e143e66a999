// Divides the consultation into periods, one for each column of the date chart.
import time { Date }

// A longer consultation gets several days to a column.
const most_periods = 70

// A date that's more than this many days from the middle one is far off.
const most_days_from_middle = 180

pub const no_date_label = "No date"

// The periods are numbered from 0. The number after the last is for undated submissions, and the
// next is for dates that no period covers.
pub type Calendar {
  first_day: Int,
  last_day: Int,
  pub readonly days_each: Int,
  pub readonly periods: Int,
}
  // The periods reach the last day.
  claim @days_each > 0 and @periods >= 0 and @last_day < @first_day + @periods * @days_each

pub fn Calendar.covering(dates: [Date]) -> Calendar {
  days = days_to_cover(dates.map(date => Int(date.day_number())))
  (some(first_day), some(last_day)) = (days.min(), days.max())
    else return Calendar { first_day: 0, last_day: -1, days_each: 1, periods: 0 }

  length = last_day - first_day + 1
  days_each = length.ceil_div(most_periods)
  Calendar { first_day, last_day, days_each, periods: length.ceil_div(days_each) }
}

// Leaves out the days that are far off, if they're at most a tenth, so that a mistyped year can't
// squeeze the rest into one column.
fn days_to_cover(days: [Int]) -> List<Int> {
  if days.is_empty() { return [] }
  middle = days.sorted()[(days.size - 1) / 2]
  near = days.filter(day => (day - middle).abs() <= most_days_from_middle)
  if (days.size - near.size) * 10 <= days.size { near } else { days }
}

pub fn Calendar.undated(self) -> Int { @periods }

pub fn Calendar.other_dates(self) -> Int { @periods + 1 }

pub fn Calendar.period_of(self, date: Date?) -> Int {
  claim @is_place_for(date, result)

  day = date?.day_number() else return @undated()
  if @first_day <= day <= @last_day { (day - @first_day) / @days_each } else { @other_dates() }
}

// Whether a date belongs here: in the period that has its day, or else in one of the two others.
pub spec fn Calendar.is_place_for(self, date: Date?, period: Int) -> Bool {
  day = date?.day_number() else return period == @undated()
  if day < @first_day or day > @last_day { return period == @other_dates() }
  0 <= period < @periods and period * @days_each <= day - @first_day < (period + 1) * @days_each
}

pub fn Calendar.start_of(self, period: Int) -> Date {
  Date.from_day_number(@first_day + period * @days_each)
}

pub fn Calendar.end_of(self, period: Int) -> Date {
  Date.from_day_number(min(@first_day + (period + 1) * @days_each - 1, @last_day))
}
