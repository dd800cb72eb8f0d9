// One garment's trips to the cleaner's.
import json { Json }
import ./days { Day }

// It has no day of return until she says that it's back.
pub data Trip { key sent: Day, back: Day? = none }

pub type Refusal = in_the_future | back_before_sent | not_owned | overlaps(Trip) | not_away

// Whether the day is one of the trip's, counting the day of the return.
pub spec fn is_during(trip: Trip, day: Day) -> Bool {
  trip.sent <= day and not (trip.back is some(back) and back < day)
}

fn Trip.is_over_before(self, day: Day) -> Bool { @back is some(back) and back < day }

fn Trip.overlaps(self, other: Trip) -> Bool {
  not @is_over_before(other.sent) and not other.is_over_before(@sent)
}

fn Trip.is_away(self, day: Day) -> Bool {
  @sent <= day and not (@back is some(back) and back <= day)
}

// No trip is back before it was sent, and no two share a day.
pub type Trips { pub readonly all: List<Trip> = [] }
  claim every trip in @all { not trip.is_over_before(trip.sent) }
  // allow(slow-guard): one garment goes to the cleaner's a few times a year.
  claim every later in 0..@all.size {
    every earlier in 0..later { not @all[earlier].overlaps(@all[later]) }
  }

pub Trips is Json

pub fn Trips.new() -> Trips { Trips {} }

// The trip that keeps the garment away on this day, which the day of its return doesn't.
pub fn Trips.on(self, day: Day) -> Trip? {
  claim if result is some(trip) { @all.has(trip) and is_during(trip, day) and trip.back != day }
  claim every trip in @all {
    if is_during(trip, day) and trip.back != day { result == trip }
  }

  @all.first_where(trip => trip.is_away(day))
}

pub fn Trips.is_away(self, day: Day) -> Bool {
  claim result == any trip in @all { is_during(trip, day) and trip.back != day }

  @all.any(trip => trip.is_away(day))
}

pub fn Trips.came_back_on(self, day: Day) -> Bool { @all.any(trip => trip.back == day) }

// Whether what soiled it on `soiled` was cleaned off by the morning of `day`.
pub fn Trips.cleaned(self, soiled: Day, day: Day) -> Bool {
  // It comes back in the morning, so that day's wear or stain counts.
  claim result == any trip in @all {
    trip.back is some(back) and soiled + 1 <= back and back <= day
  }

  @all.any(trip => trip.back is some(back) and soiled < back <= day)
}

// What a new trip has to meet, besides that the garment was hers.
pub spec fn can_add(trips: Trips, trip: Trip, today: Day) -> Bool {
  trip.sent <= (trip.back else trip.sent) <= today and every other in trips.all {
    not is_during(other, trip.sent) and not is_during(trip, other.sent)
  }
}

pub fn Trips.add(edit self, trip: Trip, today: Day) {
  claim succeeds == can_add(old self, trip, today)
  claim @all == if fails { old @all } else { old @all + [trip] }

  check_dates(trip, today)
  if @all.first_where(other => other.overlaps(trip)) is some(other) { fail Refusal.overlaps(other) }
  @all.push(trip)
}

// Ends the trip that it's on today.
pub fn Trips.finish(edit self, back: Day, today: Day) {
  claim succeeds == (old @on(today) is some(trip) and trip.sent <= back <= today)
  claim if fails { identical(self, old self) } else { not @is_away(today) and @came_back_on(back) }
  claim @all.size == old @all.size
  claim every i, was in old @all {
    @all[i] == if succeeds and old @on(today) == was { Trip { ..was, back } } else { was }
  }

  at = @all.find_where(trip => trip.is_away(today)) else fail Refusal.not_away
  finished = Trip { ..@all[at], back }
  check_dates(finished, today)
  @all[at] = finished
}

pub fn Trips.cancel(edit self, trip: Trip) {
  claim @all == (old @all).filter(other => other != trip)

  @all.retain(other => other != trip)
}

fn check_dates(trip: Trip, today: Day) {
  if trip.sent > today or (trip.back is some(back) and back > today) { fail Refusal.in_the_future }
  if trip.is_over_before(trip.sent) { fail Refusal.back_before_sent }
}

// The garment is never on two trips at once, whatever she has entered.
pub proof fn no_day_is_shared(trips: Trips, one: Trip, other: Trip, day: Day) {
  require trips.all.has(one) and trips.all.has(other)
  claim if is_during(one, day) and is_during(other, day) { one == other }
}
