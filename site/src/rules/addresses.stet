// The day or the month that a screen shows, given what its address asks for.
import time { YearMonth }
import ./days { Day, date_of }

// A day that hasn't come yet can't be shown.
pub fn day_shown(asked: time.Date?, today: Day) -> Day {
  if asked is some(date) and is_readable(date.year) { min(date.day_number(), today) } else { today }
}

pub fn month_shown(asked: YearMonth?, today: Day) -> YearMonth {
  if asked is some(month) and is_readable(month.year) { month } else { date_of(today).year_month() }
}

// A browser writes the year 0 as 1, so an address with that year counts as unreadable.
fn is_readable(year: Int) -> Bool { year >= 1 }
