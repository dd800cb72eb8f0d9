// Days and seasons.
import time

// A day is a count from January 1, 1970, so the next one is `day + 1`.
pub type Day = time.DayNumber

pub type Hemisphere = north | south

pub table Season | label: Str {
  spring         | "Spring"
  summer         | "Summer"
  autumn         | "Autumn"
  winter         | "Winter"
}

pub fn date_of(day: Day) -> time.Date { time.Date.from_day_number(day) }

// From 1 for Monday to 7 for Sunday.
pub fn weekday_of(day: Day) -> Int { date_of(day).weekday() }

pub fn season_of(day: Day, hemisphere: Hemisphere) -> Season {
  // Spring starts in March in the north and September in the south, and the others follow in turn.
  spec start_of_spring = if hemisphere == :north { 3 } else { 9 }
  claim Int(result) == (date_of(day).month - start_of_spring).floor_mod(12) / 3

  season_in(date_of(day).month, hemisphere)
}

table season_in(month: Int, hemisphere: Hemisphere) -> Season {
  3..=5  | :north => :spring
  6..=8  | :north => :summer
  9..=11 | :north => :autumn
  _      | :north => :winter
  3..=5  | :south => :autumn
  6..=8  | :south => :winter
  9..=11 | :south => :spring
  _      | :south => :summer
}

// Each season has three months, and the south is half a year ahead of the north.
claim every season: Season {
  range_list(1, 13).count(month => season_in(month, :north) == season) == 3
}

claim every month in 1..=12 {
  season_in(month, :south) == season_in((month + 5) % 12 + 1, :north)
}
