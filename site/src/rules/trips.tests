test "it's away from the day of the sending until the day before the return" {
  var trips = Trips()
  trips.add(Trip { sent: 3 }, 9)
  expect [2, 3, 9, 99].filter(day => trips.is_away(day)) == [3, 9, 99]
  trips.finish(5, 9)
  expect [2, 3, 4, 5, 9].filter(day => trips.is_away(day)) == [3, 4]
  expect trips.finish(6, 9) fails Refusal.not_away
}

test "a trip can go before or after another, but can't share even its day of return" {
  var trips = Trips()
  first = Trip { sent: 3, back: 6 }
  trips.add(first, 9)
  for trip in [
    Trip { sent: 5 },
    Trip { sent: 6 },
    Trip { sent: 1 },
    Trip { sent: 1, back: 3 },
    Trip { sent: 2, back: 7 },
  ] {
    expect trips.add(trip, 9) fails Refusal.overlaps(Trip { sent: 3, .. })
  }

  for trip in [Trip { sent: 1, back: 2 }, Trip { sent: 7, back: 7 }] { trips.add(trip, 9) }
  trips.cancel(first)
  expect trips.all.map(it => it.sent) == [1, 7]
}

test "no date is in the future, and no return is before its sending" {
  var trips = Trips()
  expect trips.add(Trip { sent: 10 }, 9) fails Refusal.in_the_future
  expect trips.add(Trip { sent: 8, back: 10 }, 9) fails Refusal.in_the_future
  expect trips.add(Trip { sent: 8, back: 7 }, 9) fails Refusal.back_before_sent
  trips.add(Trip { sent: 8 }, 9)
  expect trips.finish(10, 9) fails Refusal.in_the_future
  expect trips.finish(7, 9) fails Refusal.back_before_sent
  expect trips.all == [Trip { sent: 8 }]
}
