import ./examples { anytime, day, wardrobe_of, wearing }

test "a removed garment stays in its outfits, but can't join a later one" {
  var wardrobe = wardrobe_of([:shirt, :jeans])
  wardrobe.record(wearing(5, [0, 1]))
  wardrobe.remove(0, 5)
  expect wardrobe.outfit(wardrobe.entry_on(5)).map(it => it.details.name) == ["Shirt", "Jeans"]
  expect wardrobe.kept().map(it => it.id) == [1]
  expect wardrobe.record(wearing(6, [0])) fails NotOwned { id: 0 }

  // Its last day can still be corrected, and so can an earlier one.
  wardrobe.record(wearing(5, [0], is_laundry_day: true))
  wardrobe.record(wearing(4, [0]))
}

test "a garment that's brought back wasn't owned while it was gone" {
  var wardrobe = wardrobe_of([:shirt])
  wardrobe.remove(0, 5)
  wardrobe.remove(0, 6)
  wardrobe.bring_back(0, 7)
  expect [4, 5, 6, 7].filter(day => wardrobe.garments[0].is_owned(day)) == [4, 7]
}

test "a garment can't have been bought after it was worn" {
  var wardrobe = wardrobe_of([:shirt])
  wardrobe.record(wearing(5, [0]))
  expect wardrobe.describe(
    0,
    Details { ..anytime(:shirt), owned_since: 6 },
    :whole_log,
  ) fails WornEarlier { day: 5 }

  wardrobe.describe(0, Details { ..anytime(:shirt), owned_since: 5 }, :whole_log)
}

test "a new day starts with the last weather, and with work on a workday" {
  var wardrobe = wardrobe_of([])
  (friday, saturday) = (day("2027-01-08"), day("2027-01-09"))
  expect wardrobe.entry_on(friday) == Entry { day: friday, weather: :mild, occasion: :work }
  wardrobe.record(Entry { day: friday, weather: :cold, occasion: :work })
  expect wardrobe.entry_on(saturday) == Entry { day: saturday, weather: :cold, occasion: :casual }
}

test "saved text that breaks the wardrobe's rules isn't loaded" {
  var wardrobe = wardrobe_of([:shirt])
  wardrobe.record(wearing(5, [0]))
  wardrobe.record(Entry { ..wearing(6, []), load: [0] })
  saved = json.encode(wardrobe)
  expect json.try_decode<Wardrobe>(saved) == wardrobe
  for (good, bad) in [
    (`"worn":[0]`, `"worn":[1]`),
    (`"day":6`, `"day":5`),
    (`"id":0`, `"id":3`),
    (`"load":[0]`, `"load":[1]`),
  ] {
    expect json.try_decode<Wardrobe>(saved.replace(good, bad)) is none
  }
}

type Press = remove | bring_back

test "after any removals and returns, a garment is hers on the days that ended with it kept" (
  presses_by_day: List<List<Press>>,
) {
  var wardrobe = wardrobe_of([:shirt]), is_kept = true, kept_by_day = List<Bool>()
  for today, presses in presses_by_day {
    for press in presses {
      if press == :remove { wardrobe.remove(0, today) } else { wardrobe.bring_back(0, today) }
      is_kept = press == :bring_back
    }

    kept_by_day.push(is_kept)
  }

  for today, was_kept in kept_by_day { expect wardrobe.garments[0].is_owned(today) == was_kept }
  expect wardrobe.garments[0].is_owned(presses_by_day.size) == is_kept
}

test "a load takes any piece that could be logged that day, and keeps one that's already in it" {
  var wardrobe = wardrobe_of([:flats, :shirt])
  wardrobe.remove(0, 5)
  wardrobe.record(Entry { ..wearing(5, []), load: [0, 1] })
  expect wardrobe.record(Entry { ..wearing(6, []), load: [0] }) fails NotOwned { id: 0 }
  expect wardrobe.record(Entry { ..wearing(6, []), load: [2] }) fails NotOwned { id: 2 }

  wardrobe.describe(1, Details { ..anytime(:shirt), owned_since: 6 }, :whole_log)
  wardrobe.record(Entry { ..wardrobe.entry_on(5), weather: :cold })
  expect wardrobe.record(Entry { ..wardrobe.entry_on(5), worn: [1] }) fails NotOwned { id: 1 }
}

test "a stain can be marked on any day when the piece could be logged, and always taken back" {
  var wardrobe = wardrobe_of([:shirt])
  wardrobe.remove(0, 5)
  for marked in [5, 3, 5] { wardrobe.mark_stain(0, marked) }
  expect wardrobe.mark_stain(0, 6) fails NotOwned { id: 0 }
  expect wardrobe.mark_stain(1, 5) fails NotOwned { id: 1 }
  wardrobe.describe(0, Details { ..anytime(:shirt), owned_since: 4 }, :whole_log)
  wardrobe.unmark_stain(0, 3)
  expect wardrobe.garments[0].stains == [5] and wardrobe.log.entries.is_empty()
}

test "a piece can only be sent on a day when it was hers, and a removal leaves its trip alone" {
  var wardrobe = Wardrobe()
  id = wardrobe.add(Details { ..anytime(:blazer), owned_since: 3 })
  wardrobe.remove(id, 5)
  wardrobe.bring_back(id, 7)
  for sent in [2, 5, 6] {
    expect wardrobe.send_to_cleaners(id, Trip { sent }, 9) fails Refusal.not_owned
  }

  wardrobe.send_to_cleaners(id, Trip { sent: 3 }, 9)
  wardrobe.remove(id, 8)
  wardrobe.collect(id, 9, 9)
  expect wardrobe.garments[id].trips.all == [Trip { sent: 3, back: 9 }]
}

test "saved trips that overlap, or end before they begin, aren't loaded" {
  var wardrobe = wardrobe_of([:blazer])
  for trip in [Trip { sent: 1, back: 2 }, Trip { sent: 4 }] {
    wardrobe.send_to_cleaners(0, trip, 9)
  }

  saved = json.encode(wardrobe)
  expect json.try_decode<Wardrobe>(saved) == wardrobe
  for bad in [`"back":4`, `"back":0`, `"back":null`] {
    expect json.try_decode<Wardrobe>(saved.replace(`"back":2`, bad)) is none
  }
}
