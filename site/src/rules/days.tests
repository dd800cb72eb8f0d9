import ./examples { day }

test "a season turns on the first of the month" {
  expect season_of(day("2027-02-28"), :north) == :winter
  expect season_of(day("2027-03-01"), :north) == :spring
  expect season_of(day("2027-08-31"), :north) == :summer
  expect season_of(day("2027-11-30"), :north) == :autumn
  expect season_of(day("2027-12-01"), :north) == :winter
  expect season_of(day("2027-12-01"), :south) == :summer
}

expect weekday_of(day("2027-01-10")) == 7
