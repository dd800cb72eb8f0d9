import random
import ./closets { Closet, Item, Snag, Sort }
import ./examples { anytime, day, march_1, wardrobe_of, wearing, with_log }
import ./garment { Details, Id }
import ./kinds { Kind, Layer }
import ./outfits { missing_layers }
import ./shortage { Cure }

const monday = day("2027-01-04")

test "the weekend is skipped, and the layer that runs out is named" {
  found = forecast(wardrobe_of([:shirt, :shirt, :sweater, :jeans, :boots]), monday + 1, :cool)
  expect found.plan.map(it => it.day - monday) == [1, 2, 3]
  expect found.shortage == Shortage {
    day: monday + 4,
    missing: [:warmth],
    cure: :no_wash([:warmth]),  // She has her only sweater on every day until then.
    is_urgent: false,
  }

  mild = forecast(wardrobe_of([:shirt, :shirt, :sweater, :jeans, :boots]), monday + 1, :mild)
  expect mild.plan.map(it => it.day - monday) == [1, 2, 3, 4, 7]
  expect mild.shortage?.missing == [:top, :bottom]
}

test "today's outfit is used up, and today's laundry is back tomorrow" {
  var wardrobe = wardrobe_of([:shirt, :shirt, :jeans, :boots])
  wardrobe.record(wearing(monday, [0, 2, 3]))
  wardrobe.record(wearing(monday + 1, [1, 2, 3]))
  expect forecast(wardrobe, monday + 1, :mild).shortage?.day == monday + 2
  wardrobe.record(wearing(monday + 1, [1, 2, 3], is_laundry_day: true))
  expect forecast(wardrobe, monday + 1, :mild).shortage?.day == monday + 3
}

test "laundry is no cure if she has nothing suitable" {
  var wardrobe = wardrobe_of([:shirt, :jeans])
  _ = wardrobe.add(Details { ..anytime(:sneakers), occasions: [:casual] })
  expect forecast(wardrobe, monday, :mild).shortage?.cure == :no_wash([:shoes])
}

test "laundry is no cure if her only top is the one that she has on" {
  found = forecast(wardrobe_of([:shirt, :jeans, :boots]), monday, :mild)
  expect found.shortage
    == Shortage { day: monday + 1, missing: [:top], cure: :no_wash([:top]), is_urgent: true }
}

test "a day off needs no work outfit" {
  var wardrobe = wardrobe_of([:shirt, :shirt, :jeans, :boots])
  wardrobe.record(Entry { day: monday, weather: :mild, occasion: :casual })
  expect forecast(wardrobe, monday, :mild).plan.map(it => it.day - monday) == [1, 2]
}

test "clothes that last four weeks have no shortage" {
  var wardrobe = wardrobe_of([:boots])
  _ = wardrobe.add(Details { ..anytime(:dress), wears_per_wash: 20 })
  found = forecast(wardrobe, monday, :mild)
  expect found.plan.size == 20 and found.shortage is none
}

type Basic = tee | sweater | skirt | dress | cardigan
type SmallLimit = Int where 1 <= it <= 3

// She has boots too, which come first.
fn wardrobe_with(clothes: [(Basic, SmallLimit)]) -> Wardrobe {
  var wardrobe = wardrobe_of([:boots])
  for (basic, limit) in clothes {
    kind = Kind.from_name(basic.name) else panic("each basic is a kind")
    _ = wardrobe.add(Details { ..anytime(kind), wears_per_wash: limit })
  }

  wardrobe
}

test "the plan lasts as long as any could, and wears nothing past its limit" (
  clothes: List<(Basic, SmallLimit)>,
  is_cool: Bool,
) {
  wardrobe = wardrobe_with(clothes)

  // No plan can outlast the wears that are left in any one layer.
  [tees, sweaters, skirts, dresses, cardigans] = Basic.all.map(
    basic => clothes.sum(((it, limit)) => if it == basic { Int(limit) } else { 0 })
  ) else panic("there are five")
  var longest = min(20, min(tees + sweaters + dresses, skirts + dresses))
  if is_cool { longest = min(longest, sweaters + cardigans) }

  plan = forecast(wardrobe, monday, if is_cool { :cool } else { :mild }).plan
  expect plan.size == longest
  for i, (_, limit) in clothes {
    expect plan.count(it => it.pieces.any(piece => piece.id == i + 1)) <= limit
  }
}

type Pick = Int where 0 <= it <= 5
type Weekday = Int where 0 <= it <= 6
data Lived { picks: List<Pick>, is_laundry_day: Bool }

// A log that ends today. A pick counts round the wardrobe, so each one is some piece of hers.
fn wardrobe_after(clothes: [(Basic, SmallLimit)], days: [Lived], today: Day) -> Wardrobe {
  var wardrobe = wardrobe_with(clothes)
  for i, lived in days {
    entry = Entry {
      ..wardrobe.entry_on(today + 1 - days.size + i),
      worn: lived.picks.map(pick => pick % wardrobe.garments.size),
      is_laundry_day: lived.is_laundry_day,
    }

    wardrobe = with_log(wardrobe, [entry])
  }

  wardrobe
}

// A plain model, which lives through the log and the plan a day at a time. It gives the pieces that
// are clean on `morning`, with one more laundry day on `wash`.
fn clean_on(
  morning: Day,
  wardrobe: Wardrobe,
  plan: [PlannedDay],
  wash: Day? = none,
) -> List<Garment> {
  var wears = List.filled(wardrobe.garments.size, 0)
  for today in min(monday, wardrobe.log.entries.first()?.day else monday)..morning {
    logged = wardrobe.entry_on(today)
    planned = plan.filter(it => it.day == today).flat_map(it => it.pieces.map(piece => piece.id))
    for id in 0..wears.size {
      if logged.worn.has(id) or planned.has(id) {
        wears[id] += 1
      } else if logged.is_laundry_day or wash == today {
        wears[id] = 0
      }
    }
  }

  wardrobe.garments.filter(it => wears[it.id] < (it.details.wears_per_wash else Int.max_value()))
}

test "after any log, the plan has only clean pieces, and stops only when there's no outfit" (
  clothes: List<(Basic, SmallLimit)>,
  days: List<Lived>,
  weekday: Weekday,
  is_cool: Bool,
) {
  (today, weather) = (monday + weekday, if is_cool { Weather.cool } else { :mild })
  wardrobe = wardrobe_after(clothes, days, today)
  found = forecast(wardrobe, today, weather)
  for planned in found.plan {
    clean = clean_on(planned.day, wardrobe, found.plan)
    expect planned.pieces.all(piece => clean.has(piece))
  }

  if found.shortage is some(shortage) {
    expect shortage.missing == missing_layers(clean_on(shortage.day, wardrobe, found.plan), weather)
  }
}

// What she'd lack after the laundry day that helps most.
fn still_missing(cure: Cure) -> List<Layer> {
  if cure is :no_wash(layers) { layers } else { [] }
}

test "after any log, the advice is the last day when a wash would leave an outfit, if there is one" (
  clothes: List<(Basic, SmallLimit)>,
  days: List<Lived>,
  weekday: Weekday,
  is_cool: Bool,
) {
  (today, weather) = (monday + weekday, if is_cool { Weather.cool } else { :mild })
  wardrobe = wardrobe_after(clothes, days, today)
  found = forecast(wardrobe, today, weather)
  shortage = found.shortage else return
  if shortage.day == today {
    // No wash is in time, so it's enough that she owns an outfit.
    expect still_missing(shortage.cure) == missing_layers(wardrobe.garments, weather)
    return
  }

  var best: Day = today, least: List<Layer> = Layer.all.list()
  for wash in today..shortage.day {
    missing = missing_layers(clean_on(shortage.day, wardrobe, found.plan, wash: wash), weather)
    if missing.size <= least.size { (best, least) = (wash, missing) }
  }

  expect shortage.cure == if least.is_empty() { Cure.wash_by(best) } else { :no_wash(least) }
}

test "if no wash is enough, only what's lacking after the best one is named" {
  // A wash on Tuesday brings back neither, and one on Monday brings back the skirt.
  var wardrobe = wardrobe_with([(:sweater, 2), (:skirt, 2)])
  wardrobe.record(wearing(monday - 1, [2]))
  wardrobe.record(wearing(monday, [0, 1]))
  expect forecast(wardrobe, monday, :mild).shortage == Shortage {
    day: monday + 2,
    missing: [:top, :bottom],
    cure: :no_wash([:top]),
    is_urgent: true,
  }
}

fn names(layers: [Layer]) -> List<Text> { layers.map(it => "{it.name}") }

test "with clothes that are gone, unsuitable or going out of season, the forecast can be lived" (
  seed: u64,
  weather: Weather,
) {
  closet = Closet(seed)
  found = forecast(closet.wardrobe(), closet.today, weather)
  var log = copy closet.log, planned = 0, runs_out: Entry? = none
  for day in closet.today..closet.today + 28 {
    // Only today can have an entry already.
    var morning = Entry {
      day,
      weather,
      occasion: if (day - monday) % 7 < 5 { :work } else { :casual },
    }

    if log.last() is some(last) and last.day == day {
      morning = Entry { ..last, weather }
      _ = log.pop()
    }

    if morning.occasion == :work and morning.worn.is_empty() {
      wearable = closet.wearable(morning, log)
      if not closet.lacks(wearable, weather).is_empty() {
        runs_out = morning
        break
      }

      expect found.plan.get(planned)?.day == day
      morning.worn = found.plan[planned].pieces.map(it => it.id)
      expect morning.worn.all(id => wearable.has(id))
      expect closet.lacks(morning.worn, weather).is_empty()
      planned += 1
    }

    log.push(morning)
  }

  expect found.plan.size == planned and found.shortage?.day == runs_out?.day
  (some(shortage), some(morning)) = (found.shortage, runs_out) else return
  expect names(shortage.missing) == closet.lacks(closet.wearable(morning, log), weather)

  lacking_if_clean = closet.lacks(closet.ids().filter(id => closet.is_right(id, morning)), weather)
  if shortage.day == closet.today {
    laundry_day = Entry { ..morning, is_laundry_day: true }
    washed = closet.wearable(morning, log + [laundry_day], is_night: true)
    expect names(still_missing(shortage.cure)) == closet.lacks(washed, weather)
    if closet.items.all(it => it.stains.is_empty() and it.trips.is_empty()) {
      expect names(still_missing(shortage.cure)) == lacking_if_clean
    }

    expect shortage.is_urgent == lacking_if_clean.is_empty()
    tonight = closet.wearable(morning, log + [morning], is_night: true)
    expect (shortage.cure == :noted_wash) == closet.lacks(tonight, weather).is_empty()
    return
  }

  // The advice is the last of the washes that leave the least lacking.
  var best: Day = closet.today, least: List<Text>? = none
  for wash in closet.today..shortage.day {
    washed = log.map(it => if it.day == wash { Entry { ..it, is_laundry_day: true } } else { it })
    lacking = closet.lacks(closet.wearable(morning, washed), weather)
    if lacking.size <= (least?.size else lacking.size) { (best, least) = (wash, lacking) }
  }

  expect names(still_missing(shortage.cure)) == least
  expect (shortage.cure == :wash_by(best)) == (least?.size == 0)
  expect shortage.is_urgent
    == ((morning.day <= closet.today + 2 and lacking_if_clean.is_empty())
      or (least?.size == 0 and best <= closet.today + 1))
}

test "a piece leaves the plan when its season ends, and joins it when its season begins" {
  var wardrobe = wardrobe_of([:boots])
  winter = wardrobe.add(Details { ..anytime(:dress), wears_per_wash: none, seasons: [:winter] })
  spring = wardrobe.add(Details { ..anytime(:dress), wears_per_wash: 2, seasons: [:spring] })
  found = forecast(wardrobe, day("2027-02-25"), :mild)
  expect found.plan.map(it => it.pieces[0].id) == [winter, winter, spring, spring]
  expect found.shortage?.day == day("2027-03-03")
}

// Each item is partly worn, and may be for winter or for the other seasons. She has flats too, and
// hasn't dressed yet.
fn partly_worn(sorts: [Sort], today: Day, is_laundry_day: Bool, edit rng: random.Rng) -> Closet {
  var items: List<Item> = [Item { sort: :flats, limit: none, snag: none }], wears: List<Int> = [0]
  snags: List<Snag?> = [none, none, :winter_only, :winter_only, :never_in_winter]
  for sort in sorts {
    limit: Int? = if rng.chance(0.9) { 1 + rng.below(4) } else { none }
    items.push(Item { sort, limit, snag: snags[rng.below(snags.size)] })
    wears.push(rng.below(limit else 5))
  }

  var closet = Closet { items, log: [], today, is_south: false }
  for days_ago in reverse 1..=4 {
    closet.log.push(wearing(today - days_ago, closet.ids().filter(id => wears[id] >= days_ago)))
  }

  closet.log.push(wearing(today, [], is_laundry_day: is_laundry_day))
  closet
}

// The day when the outfits run out at the latest, found by trying every plan.
fn latest_possible(closet: Closet, weather: Weather) -> Day? {
  var outfits: List<List<Id>> = [[]]
  for id in closet.ids() { outfits = outfits + outfits.map(it => it + [id]) }
  outfits.retain(it => closet.lacks(it, weather).is_empty())
  outfits.retain(
    it => it.all(id => not closet.lacks(it.filter(other => other != id), weather).is_empty())
  )

  // Each plan so far is known by the wears that it leaves each item with.
  var plans = Set.of([closet.ids().map(id => closet.log.count(it => it.worn.has(id)))])
  for day in closet.today..closet.today + 28 {
    if day > closet.today and (day - monday) % 7 >= 5 { continue }
    is_washing = closet.log.any(it => it.day == day and it.is_laundry_day)
    in_season = closet.wearable(Entry { day, weather, occasion: :work }, [])
    var longer = Set<List<Int>>()
    for wears in plans {
      for outfit in outfits {
        if outfit.all(id => in_season.has(id) and wears[id] < (closet.items[id].limit else 99)) {
          longer.add(closet.ids().map(id => if outfit.has(id) {
            wears[id] + 1
          } else if is_washing {
            0
          } else {
            wears[id]
          }))
        }
      }
    }

    if longer.is_empty() { return day }
    plans = longer
  }

  none
}

test "with only dresses, no plan lasts longer, whatever the wash and the season" (seed: u64) {
  var rng = random.new(seed)
  sorts = List.filled(2 + rng.below(3), Sort.dress)
  closet = partly_worn(sorts, march_1 - rng.between(-2, 10), rng.chance(0.5), edit rng)
  expect forecast(closet.wardrobe(), closet.today, :mild).shortage?.day
    == latest_possible(closet, :mild)
}

test "with separates, no plan lasts longer on a laundry morning, or else before a season" (
  seed: u64,
  is_laundry_day: Bool,
) {
  var rng = random.new(seed)
  today: Day = if is_laundry_day { monday + rng.below(7) } else { march_1 - rng.below(8) }
  sorts: List<Sort> = [:tee, :tee, :skirt, :skirt, :cardigan, :cardigan]
  closet = partly_worn(sorts, today, is_laundry_day, edit rng)
  weather = if rng.chance(0.5) { Weather.cool } else { :mild }
  expect forecast(closet.wardrobe(), today, weather).shortage?.day
    == latest_possible(closet, weather)
}

// What she'd wear on each workday if she always took her favorites, until they run out.
fn plan_by_taste(closet: Closet, weather: Weather) -> List<PlannedDay> {
  wardrobe = closet.wardrobe()
  var log = closet.log.filter(it => it.day < closet.today), plan = List<PlannedDay>()
  for day in closet.today..closet.today + 28 {
    var entry = wardrobe.entry_on(day)
    if entry.occasion == :work and entry.worn.is_empty() {
      entry.weather = weather
      ready = closet.wearable(entry, log).map(id => wardrobe.garments[id])
      pieces = complete([], ready, weather, log.last_items(120)) else break
      entry.worn = pieces.map(it => it.id)
      plan.push(PlannedDay { day, pieces })
    }

    log.push(entry)
  }

  plan
}

test "the plan goes by her taste unless it lasts longer" (seed: u64, weather: Weather) {
  closet = Closet(seed)
  plan = forecast(closet.wardrobe(), closet.today, weather).plan
  by_taste = plan_by_taste(closet, weather)
  expect plan == by_taste or plan.size > by_taste.size
}

test "a rule that gains no day isn't followed, though the other one is" {
  // Either winter dress lasts until spring, so it doesn't matter that this one misses the wash.
  var wardrobe = wardrobe_of([:boots, :flats])
  worn_twice = wardrobe.add(Details { ..anytime(:dress), wears_per_wash: 5, seasons: [:winter] })
  _ = wardrobe.add(Details { ..anytime(:dress), wears_per_wash: 5, seasons: [:winter] })
  all_year = wardrobe.add(Details { ..anytime(:dress), wears_per_wash: 5 })
  for date in 10..=14 {
    wardrobe.record(wearing(day("2027-02-{date}"), [1, all_year]))
  }

  wardrobe.record(wearing(day("2027-02-15"), [1, worn_twice], is_laundry_day: true))
  wardrobe.record(wearing(day("2027-02-16"), [1, worn_twice]))
  wardrobe.record(wearing(day("2027-02-25"), [], is_laundry_day: true))
  found = forecast(wardrobe, day("2027-02-25"), :mild)
  expect found.plan.map(it => it.pieces[0].id)
    == [worn_twice, worn_twice, all_year, all_year, all_year, all_year, all_year]
}

test "shoes that are never washed go by her taste, whatever their wears and their season" {
  var wardrobe = wardrobe_with([(:dress, 3), (:dress, 3)])
  _ = wardrobe.add(Details { ..anytime(:flats), seasons: [:winter] })
  for date in 22..=23 { wardrobe.record(wearing(day("2027-02-{date}"), [0, 1])) }
  wardrobe.record(wearing(day("2027-02-24"), [], is_laundry_day: true))
  plan = forecast(wardrobe, day("2027-02-24"), :mild).plan
  expect plan.size == 6 and plan.all(it => it.pieces[1].id == 0)
}

test "a top or a skirt that's going out of season is used before her favorite dress" {
  var wardrobe = wardrobe_with([(:dress, 2), (:tee, 2), (:skirt, 2)])
  outgoing = each(2, 3)
  wardrobe.describe(
    outgoing,
    Details { ..wardrobe.garments[outgoing].details, seasons: [:winter] },
    :whole_log,
  )
  wardrobe.record(wearing(day("2027-02-23"), [0, 1]))
  wardrobe.record(wearing(day("2027-02-24"), [], is_laundry_day: true))
  expect forecast(wardrobe, day("2027-02-25"), :mild).plan
      .map(it => it.pieces.map(piece => piece.id))
    == [[2, 3, 0], [2, 3, 0], [1, 0], [1, 0]]
}

test "the rules go a layer at a time, so README.md's example lasts three days and not four" {
  var wardrobe = wardrobe_with([(:dress, 3), (:tee, 1), (:skirt, 3)])
  for (days_ago, worn) in [(2, [0, 3]), (1, [1, 3])] {
    wardrobe.record(wearing(monday - days_ago, worn))
  }

  wardrobe.record(wearing(monday, [], is_laundry_day: true))
  expect forecast(wardrobe, monday, :mild).shortage?.day == monday + 3
  wardrobe.record(wearing(monday, [0, 2, 3], is_laundry_day: true))
  expect forecast(wardrobe, monday, :mild).shortage?.day == monday + 4
}

fn is_last_chance(cure: Cure, today: Day) -> Bool {
  cure == :wash_by(today) or cure is :wash_today | :noted_wash
}

test "if she follows each morning's plan, it's red on the eve of her last chance to wash" (
  seed: u64,
  weather: Weather,
) {
  closet = Closet(seed)
  var wardrobe = closet.wardrobe(), was_red = true
  for today in closet.today..closet.today + 14 {
    found = forecast(wardrobe, today, weather)
    if found.shortage is some(shortage) and is_last_chance(shortage.cure, today) {
      expect was_red and shortage.is_urgent
      return
    }

    // There's no plan to follow past a day with no outfit.
    if found.shortage?.day == today { return }
    was_red = found.shortage?.is_urgent else false
    if found.plan.first() is some(planned) and planned.day == today {
      wardrobe.record(Entry {
        ..wardrobe.entry_on(today),
        weather,
        worn: planned.pieces.map(it => it.id),
      })
    }
  }
}

test "once the outfits have run out, today's load is enough only if it brings back every layer" {
  var wardrobe = wardrobe_of([:shirt, :boots])
  skirt = wardrobe.add(Details { ..anytime(:skirt), wears_per_wash: 1 })
  wardrobe.record(wearing(monday - 1, [0, 1, skirt]))
  (load, cure): (List<Id>, Cure) =
    each(([], :wash_today), ([0], :wash_today), ([0, skirt], :noted_wash))
  wardrobe.record(Entry { ..wearing(monday, []), load })
  shortage = forecast(wardrobe, monday, :mild).shortage else panic("nothing is clean yet")
  expect shortage.day == monday and shortage.cure == cure
}
