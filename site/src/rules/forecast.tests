import ./examples { anytime, day, wardrobe_of, wearing }
import ./garment { Details }
import ./kinds { Kind }

const monday = day("2027-01-04")

test "the weekend is skipped, and the layer that runs out is named" {
  found = forecast(wardrobe_of([:shirt, :shirt, :sweater, :jeans, :boots]), monday + 1, :cool)
  expect found.plan.map(it => it.day - monday) == [1, 2, 3]
  expect found.shortage
    == Shortage { day: monday + 4, missing: [:warmth], missing_even_if_washed: [] }

  mild = forecast(wardrobe_of([:shirt, :shirt, :sweater, :jeans, :boots]), monday + 1, :mild)
  expect mild.plan.map(it => it.day - monday) == [1, 2, 3, 4, 7]
  expect mild.shortage?.missing == [:top, :bottom]
}

test "today's outfit is used up, and today's laundry is back tomorrow" {
  var wardrobe = wardrobe_of([:shirt, :shirt, :jeans, :boots])
  wardrobe.record(wearing(monday, [0, 2, 3]))
  wardrobe.record(wearing(monday + 1, [1, 2, 3]))
  expect forecast(wardrobe, monday + 1, :mild).shortage?.day == monday + 2
  wardrobe.record(wearing(monday + 1, [1, 2, 3], is_laundry_day: true))
  expect forecast(wardrobe, monday + 1, :mild).shortage?.day == monday + 3
}

test "laundry is no cure if she has nothing suitable" {
  var wardrobe = wardrobe_of([:shirt, :jeans])
  _ = wardrobe.add(Details { ..anytime(:sneakers), occasions: [:casual] })
  expect forecast(wardrobe, monday, :mild).shortage?.missing_even_if_washed == [:shoes]
}

test "laundry is no cure if her only top is the one that she has on" {
  found = forecast(wardrobe_of([:shirt, :jeans, :boots]), monday, :mild)
  expect found.shortage
    == Shortage { day: monday + 1, missing: [:top], missing_even_if_washed: [:top] }
}

test "a day off needs no work outfit" {
  var wardrobe = wardrobe_of([:shirt, :shirt, :jeans, :boots])
  wardrobe.record(Entry { day: monday, weather: :mild, occasion: :casual })
  expect forecast(wardrobe, monday, :mild).plan.map(it => it.day - monday) == [1, 2]
}

test "clothes that last four weeks have no shortage" {
  var wardrobe = wardrobe_of([:boots])
  _ = wardrobe.add(Details { ..anytime(:dress), wears_per_wash: 20 })
  found = forecast(wardrobe, monday, :mild)
  expect found.plan.size == 20 and found.shortage is none
}

type Basic = tee | sweater | skirt | dress | cardigan
type SmallLimit = Int where 1 <= it <= 3

test "the plan lasts as long as any could, and wears nothing past its limit" (
  clothes: List<(Basic, SmallLimit)>,
  is_cool: Bool,
) {
  var wardrobe = wardrobe_of([:boots])
  for (basic, limit) in clothes {
    kind = Kind.from_name(basic.name) else panic("each basic is a kind")
    _ = wardrobe.add(Details { ..anytime(kind), wears_per_wash: limit })
  }

  // No plan can outlast the wears that are left in any one layer.
  [tees, sweaters, skirts, dresses, cardigans] = Basic.all.map(
    basic => clothes.sum(((it, limit)) => if it == basic { Int(limit) } else { 0 })
  ) else panic("there are five")
  var longest = min(20, min(tees + sweaters + dresses, skirts + dresses))
  if is_cool { longest = min(longest, sweaters + cardigans) }

  plan = forecast(wardrobe, monday, if is_cool { :cool } else { :mild }).plan
  expect plan.size == longest
  for i, (_, limit) in clothes {
    expect plan.count(it => it.pieces.any(piece => piece.id == i + 1)) <= limit
  }
}
