import ./examples { anytime, day, wardrobe_of, wearing }
import ./garment { Details }
import ./kinds { Kind }

const monday = day("2027-01-04")

test "the weekend is skipped, and the layer that runs out is named" {
  found = forecast(wardrobe_of([:shirt, :shirt, :sweater, :jeans, :boots]), monday + 1, :cool)
  expect found.plan.map(it => it.day - monday) == [1, 2, 3]
  expect found.shortage == Shortage {
    day: monday + 4,
    missing: [:warmth],
    wash_by: monday + 3,
    missing_even_if_washed: [:warmth],  // She has her only sweater on every day until then.
  }

  mild = forecast(wardrobe_of([:shirt, :shirt, :sweater, :jeans, :boots]), monday + 1, :mild)
  expect mild.plan.map(it => it.day - monday) == [1, 2, 3, 4, 7]
  expect mild.shortage?.missing == [:top, :bottom]
}

test "today's outfit is used up, and today's laundry is back tomorrow" {
  var wardrobe = wardrobe_of([:shirt, :shirt, :jeans, :boots])
  wardrobe.record(wearing(monday, [0, 2, 3]))
  wardrobe.record(wearing(monday + 1, [1, 2, 3]))
  expect forecast(wardrobe, monday + 1, :mild).shortage?.day == monday + 2
  wardrobe.record(wearing(monday + 1, [1, 2, 3], is_laundry_day: true))
  expect forecast(wardrobe, monday + 1, :mild).shortage?.day == monday + 3
}

test "laundry is no cure if she has nothing suitable" {
  var wardrobe = wardrobe_of([:shirt, :jeans])
  _ = wardrobe.add(Details { ..anytime(:sneakers), occasions: [:casual] })
  expect forecast(wardrobe, monday, :mild).shortage?.missing_even_if_washed == [:shoes]
}

test "laundry is no cure if her only top is the one that she has on" {
  found = forecast(wardrobe_of([:shirt, :jeans, :boots]), monday, :mild)
  expect found.shortage == Shortage {
    day: monday + 1,
    missing: [:top],
    wash_by: monday,
    missing_even_if_washed: [:top],
  }
}

test "a day off needs no work outfit" {
  var wardrobe = wardrobe_of([:shirt, :shirt, :jeans, :boots])
  wardrobe.record(Entry { day: monday, weather: :mild, occasion: :casual })
  expect forecast(wardrobe, monday, :mild).plan.map(it => it.day - monday) == [1, 2]
}

test "clothes that last four weeks have no shortage" {
  var wardrobe = wardrobe_of([:boots])
  _ = wardrobe.add(Details { ..anytime(:dress), wears_per_wash: 20 })
  found = forecast(wardrobe, monday, :mild)
  expect found.plan.size == 20 and found.shortage is none
}

type Basic = tee | sweater | skirt | dress | cardigan
type SmallLimit = Int where 1 <= it <= 3

// She has boots too, which come first.
fn wardrobe_with(clothes: [(Basic, SmallLimit)]) -> Wardrobe {
  var wardrobe = wardrobe_of([:boots])
  for (basic, limit) in clothes {
    kind = Kind.from_name(basic.name) else panic("each basic is a kind")
    _ = wardrobe.add(Details { ..anytime(kind), wears_per_wash: limit })
  }

  wardrobe
}

test "the plan lasts as long as any could, and wears nothing past its limit" (
  clothes: List<(Basic, SmallLimit)>,
  is_cool: Bool,
) {
  wardrobe = wardrobe_with(clothes)

  // No plan can outlast the wears that are left in any one layer.
  [tees, sweaters, skirts, dresses, cardigans] = Basic.all.map(
    basic => clothes.sum(((it, limit)) => if it == basic { Int(limit) } else { 0 })
  ) else panic("there are five")
  var longest = min(20, min(tees + sweaters + dresses, skirts + dresses))
  if is_cool { longest = min(longest, sweaters + cardigans) }

  plan = forecast(wardrobe, monday, if is_cool { :cool } else { :mild }).plan
  expect plan.size == longest
  for i, (_, limit) in clothes {
    expect plan.count(it => it.pieces.any(piece => piece.id == i + 1)) <= limit
  }
}

type Pick = Int where 0 <= it <= 5
type Weekday = Int where 0 <= it <= 6
data Lived { picks: List<Pick>, is_laundry_day: Bool }

// A log that ends today. A pick counts round the wardrobe, so each one is some piece of hers.
fn wardrobe_after(clothes: [(Basic, SmallLimit)], days: [Lived], today: Day) -> Wardrobe {
  var wardrobe = wardrobe_with(clothes)
  for i, lived in days {
    wardrobe.record(Entry {
      ..wardrobe.entry_on(today + 1 - days.size + i),
      worn: lived.picks.map(pick => pick % wardrobe.garments.size),
      is_laundry_day: lived.is_laundry_day,
    }) catch _ {
      panic("she owns them all")
    }
  }

  wardrobe
}

// A plain model, which lives through the log and the plan a day at a time. It gives the pieces that
// are clean on `morning`, with one more laundry day on `wash`.
fn clean_on(
  morning: Day,
  wardrobe: Wardrobe,
  plan: [PlannedDay],
  wash: Day? = none,
) -> List<Garment> {
  var wears = List.filled(wardrobe.garments.size, 0)
  for today in min(monday, wardrobe.log.entries.first()?.day else monday)..morning {
    logged = wardrobe.entry_on(today)
    planned = plan.filter(it => it.day == today).flat_map(it => it.pieces.map(piece => piece.id))
    for id in 0..wears.size {
      if logged.worn.has(id) or planned.has(id) {
        wears[id] += 1
      } else if logged.is_laundry_day or wash == today {
        wears[id] = 0
      }
    }
  }

  wardrobe.garments.filter(it => wears[it.id] < (it.details.wears_per_wash else Int.max_value()))
}

test "after any log, the plan has only clean pieces, and stops only when there's no outfit" (
  clothes: List<(Basic, SmallLimit)>,
  days: List<Lived>,
  weekday: Weekday,
  is_cool: Bool,
) {
  (today, weather) = (monday + weekday, if is_cool { Weather.cool } else { :mild })
  wardrobe = wardrobe_after(clothes, days, today)
  found = forecast(wardrobe, today, weather)
  for planned in found.plan {
    clean = clean_on(planned.day, wardrobe, found.plan)
    expect planned.pieces.all(piece => clean.has(piece))
  }

  if found.shortage is some(shortage) {
    expect shortage.missing == missing_layers(clean_on(shortage.day, wardrobe, found.plan), weather)
  }
}

test "after any log, the advice is the last day when a wash would leave an outfit, if there is one" (
  clothes: List<(Basic, SmallLimit)>,
  days: List<Lived>,
  weekday: Weekday,
  is_cool: Bool,
) {
  (today, weather) = (monday + weekday, if is_cool { Weather.cool } else { :mild })
  wardrobe = wardrobe_after(clothes, days, today)
  found = forecast(wardrobe, today, weather)
  shortage = found.shortage else return
  if shortage.day == today {
    // No wash is in time, so it's enough that she owns an outfit.
    expect shortage.missing_even_if_washed == missing_layers(wardrobe.garments, weather)
    return
  }

  var last_in_time: Day? = none
  for wash in today..shortage.day {
    missing = missing_layers(clean_on(shortage.day, wardrobe, found.plan, wash: wash), weather)
    if missing.is_empty() { last_in_time = wash }
    if wash == shortage.wash_by { expect shortage.missing_even_if_washed == missing }
    expect shortage.missing_even_if_washed.size <= missing.size
  }

  expect today <= shortage.wash_by < shortage.day
  expect last_in_time == if shortage.is_cured_by_laundry() { some(shortage.wash_by) } else { none }
}

test "if no wash is enough, only what's lacking after the best one is named" {
  // A wash on Tuesday brings back neither, and one on Monday brings back the skirt.
  var wardrobe = wardrobe_with([(:sweater, 2), (:skirt, 2)])
  wardrobe.record(wearing(monday - 1, [2]))
  wardrobe.record(wearing(monday, [0, 1]))
  expect forecast(wardrobe, monday, :mild).shortage == Shortage {
    day: monday + 2,
    missing: [:top, :bottom],
    wash_by: monday,
    missing_even_if_washed: [:top],
  }
}
