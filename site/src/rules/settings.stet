// What she chooses on the Settings screen.
import ./currency { Currency }
import ./days { Day, Hemisphere, Season, season_of, weekday_of }

pub data Settings {
  currency: Currency = :usd,
  hemisphere: Hemisphere = :north,
  workdays: List<Int> = [1, 2, 3, 4, 5],  // Monday is 1.
}

pub fn Settings.is_workday(self, day: Day) -> Bool { @workdays.has(weekday_of(day)) }

pub fn Settings.season(self, day: Day) -> Season {
  // The claims on passes and suggestions ask this for the season, so they'd share a slip here.
  claim result == season_of(day, @hemisphere)

  season_of(day, @hemisphere)
}
