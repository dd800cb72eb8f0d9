// Small wardrobes for the page tests, whose figures were worked out by hand. The tests' clock
// starts on Monday, March 1, 2027.
import clock { FakeClock }
import ./rules/days { Season }
import ./rules/examples { anytime, day, wardrobe_of, wearing, with_log }
import ./rules/garment { Details, Price }
import ./rules/kinds { Kind }
import ./rules/log { Entry }
import ./rules/wardrobe { Wardrobe }

fn priced(name: Str, kind: Kind, price: Price) -> Details {
  Details { ..anytime(kind), name, price }
}

pub fn february() -> Wardrobe {
  var wardrobe = Wardrobe()
  shirt = wardrobe.add(priced("White shirt", :shirt, 60))
  silk = wardrobe.add(priced("Silk blouse", :blouse, 120))
  sweater = wardrobe.add(priced("Rust sweater", :sweater, 99))
  trousers = wardrobe.add(priced("Black trousers", :trousers, 100))
  skirt = wardrobe.add(priced("Green skirt", :skirt, 45))
  boots = wardrobe.add(priced("Brown boots", :boots, 150))
  _ = wardrobe.add(Details { ..anytime(:tank), name: "Pink tank", seasons: [:summer] })
  _ = wardrobe.add(Details { ..priced("Yellow blouse", :blouse, 80), occasions: [:work] })
  _ = wardrobe.add(Details { ..priced("Teal dress", :dress, 130), owned_since: day("2027-02-25") })
  jeans = wardrobe.add(priced("Blue jeans", :jeans, 70))

  wardrobe = with_log(wardrobe, [
    wearing(day("2027-02-19"), [silk, skirt, boots]),
    wearing(day("2027-02-22"), [shirt, trousers, boots]),
    wearing(day("2027-02-23"), [sweater, trousers, boots], is_laundry_day: true),
    wearing(day("2027-02-24"), [silk, trousers, boots]),
    wearing(day("2027-02-25"), [shirt, trousers, boots]),
    wearing(day("2027-02-26"), [sweater, jeans, boots]),
    Entry { ..wearing(day("2027-02-27"), [sweater, jeans, boots]), occasion: :casual },
  ])

  wardrobe.remove(silk, day("2027-02-26"))
  wardrobe
}

// The shirt and the blouse take one wear per wash, and the trousers three. Their ids are in this
// order, and nothing is logged.
pub fn small_wardrobe() -> Wardrobe { wardrobe_of([:shirt, :blouse, :trousers, :flats]) }

// The trousers take three wears per wash, and the top and the boots skip the laundry.
pub fn one_bottom() -> Wardrobe {
  var wardrobe = Wardrobe()
  _ = wardrobe.add(Details { ..anytime(:shirt), name: "Top", wears_per_wash: none })
  _ = wardrobe.add(anytime(:boots))
  _ = wardrobe.add(Details { ..anytime(:trousers), name: "Black trousers" })
  wardrobe
}

// The skirt takes three wears too.
pub fn two_bottoms() -> Wardrobe {
  var wardrobe = one_bottom()
  _ = wardrobe.add(Details { ..anytime(:skirt), name: "Green skirt" })
  wardrobe
}

// Each dress takes five wears per wash. The first has the id 0, and the flats come last.
pub fn dresses(names_and_seasons: [(Str, List<Season>)]) -> Wardrobe {
  var wardrobe = Wardrobe()
  for (name, seasons) in names_and_seasons {
    _ = wardrobe.add(Details { ..anytime(:dress), name, seasons, wears_per_wash: 5 })
  }

  _ = wardrobe.add(anytime(:flats))
  wardrobe
}

// The flats have the id 0, and the dress, which takes ten wears per wash, has 1. She wore them on
// these dates in February.
pub fn one_dress(dates: [Int], laundry_on: Int? = none) -> Wardrobe {
  var wardrobe = Wardrobe()
  _ = wardrobe.add(anytime(:flats))
  _ = wardrobe.add(Details { ..anytime(:dress), wears_per_wash: 10 })
  with_log(
    wardrobe,
    dates.map(date => wearing(day("2027-02-{date}"), [0, 1], is_laundry_day: laundry_on == date)),
  )
}

// For a test that starts at nine on another morning.
pub fn clock_on(date: Str) -> FakeClock { FakeClock { ms: (day(date) * 24 + 9) * 3_600_000 } }
