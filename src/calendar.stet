// Days and weeks, all in UTC.
import time

// A date that a caller gave. The range leaves room to add or subtract any notice period.
pub type GivenDate = time.Date where 2000 <= it.year <= 2999, "must be in the years 2000 to 2999"

// Weeks run from Monday to Sunday. Week 0 has January 1, 1970, which was a Thursday.
pub type Week = Int

pub fn week_of(date: time.Date) -> Week {
  claim monday_of(result) == date.day_number() - (date.weekday() - 1)

  (date.day_number() + 3).floor_div(7)
}

// Returns the day number of the week's Monday.
pub fn monday_of(week: Week) -> Int { week * 7 - 3 }

// Returns the date with this day number.
pub fn date_of(day: Int) -> time.Date { time.Date.from_day_number(time.DayNumber(day)) }
