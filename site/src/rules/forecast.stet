// When the clean work outfits run out, if there's no more laundry.
import ./days { Day, Season }
import ./garment { Garment }
import ./kinds { Layer, Weather, needs }
import ./log { Entry }
import ./outfits { complete, covers_every_layer, is_ready, missing_layers, rail, rail_if_clean }
import ./thrift { Thrift, kept_back, thrifty_ways }
import ./wardrobe { Wardrobe }

pub const days_ahead = 28

// Only the latest entries guide the choice of outfits, which keeps a long log quick.
const entries_for_taste = 120

pub data PlannedDay { key day: Day, pieces: List<Garment> }

// The first workday that has no outfit.
pub data Shortage {
  day: Day,
  missing: List<Layer>,
  wash_by: Day,  // The last of the days on which a wash would help most.
  missing_even_if_washed: List<Layer>,
  is_urgent: Bool,                 // The warning is red.
  is_cured_tonight: Bool = false,  // It's today, and the washing that she's noted is enough.
}

pub fn Shortage.is_cured_by_laundry(self) -> Bool { @missing_even_if_washed.is_empty() }

// Whether all that she'd lack after a wash is a coat or a warm layer. The forecast stops there, and
// so may hide a wash that her other clothes need.
pub fn Shortage.lacks_only_outer_layers(self) -> Bool {
  claim result
    == (not @missing_even_if_washed.is_empty()
      and every layer in @missing_even_if_washed { not needs(:mild, layer) })

  not @is_cured_by_laundry() and @missing_even_if_washed.all(layer => layer is :coat | :warmth)
}

pub data Forecast { plan: List<PlannedDay>, shortage: Shortage? }

// Goes by her taste, unless keeping some clothes back makes the outfits last longer.
pub fn forecast(wardrobe: Wardrobe, today: Day, weather: Weather) -> Forecast {
  spec by_taste = forecast_by([], wardrobe, today, weather)
  claim result == by_taste or result.outlasts(by_taste)

  // It never runs out sooner than her taste alone would.
  claim if result.shortage is some(shortage) {
    by_taste.shortage is some(other) and other.day <= shortage.day
  }

  // All that's claimed of `forecast_by` holds of it too, so each planned outfit can be lived.
  claim result == by_taste
    or any rules in thrifty_ways { result == forecast_by(rules, wardrobe, today, weather) }

  var best = forecast_by([], wardrobe, today, weather)
  for rules in thrifty_ways {
    if best.shortage is none { break }
    if not rules.all(rule => can_matter(rule, wardrobe, today)) { continue }
    thrifty = forecast_by(rules, wardrobe, today, weather)
    if thrifty.outlasts(best) { best = thrifty }
  }

  best
}

fn Forecast.outlasts(self, other: Forecast) -> Bool {
  other.shortage is some(theirs) and not (@shortage is some(ours) and ours.day <= theirs.day)
}

// On most days neither rule can change the plan, so it's only made once.
fn can_matter(rule: Thrift, wardrobe: Wardrobe, today: Day) -> Bool {
  match rule {
    :freshest_first => wardrobe.entry_on(today).is_laundry_day
    :outgoing_first => wardrobe.settings.season(today) != last_season(wardrobe, today)
  }
}

fn last_season(wardrobe: Wardrobe, today: Day) -> Season {
  wardrobe.settings.season(today + days_ahead - 1)
}

// Dresses her for each coming workday in turn, by the rules and then by her taste. It starts
// today, unless she's already dressed or has said that today isn't for work.
fn forecast_by(rules: [Thrift], wardrobe: Wardrobe, today: Day, weather: Weather) -> Forecast {
  claim every planned in result.plan { covers_every_layer(planned.pieces, weather) }
  claim every planned in result.plan {
    planned.day >= today and wardrobe.entry_on(planned.day).occasion == :work
  }

  claim every planned in result.plan {
    every piece in planned.pieces { piece.is_owned(planned.day) and piece.suits(weather, :work) }
  }

  claim if result.shortage is some(shortage) { not shortage.missing.is_empty() }

  // Each piece is clean and in season on its day, once she's worn all that's planned before it.
  claim every planned in result.plan { is_wearable(planned, wardrobe, result.plan, today, weather) }

  // Each workday has one outfit, until they run out or four weeks are up.
  spec end = result.shortage?.day else today + 28
  claim every later in 1..result.plan.size { result.plan[later - 1].day < result.plan[later].day }
  claim every planned in result.plan { planned.day < end and needs_outfit(wardrobe, planned.day) }
  claim every day in today..end {
    not needs_outfit(wardrobe, day) or any planned in result.plan { planned.day == day }
  }

  // They only run out on a workday when no outfit can be made.
  claim if result.shortage is some(shortage) {
    workday = Entry { ..wardrobe.entry_on(shortage.day), weather }
    followed = log_if_followed(wardrobe, result.plan, today, weather, shortage.day)
    today <= shortage.day < today + 28
      and needs_outfit(wardrobe, shortage.day)
      and not can_dress(workday, followed, wardrobe)
      and shortage.missing == missing_on(workday, followed, wardrobe)
  }

  // The advice is the last day when a wash would leave an outfit, if she follows this very plan.
  claim if result.shortage is some(shortage) and today < shortage.day {
    workday = Entry { ..wardrobe.entry_on(shortage.day), weather }
    followed = log_if_followed(wardrobe, result.plan, today, weather, shortage.day)
    is_cured = shortage.missing_even_if_washed.is_empty()
    (if is_cured {
      today <= shortage.wash_by < shortage.day
        and can_dress(workday, with_wash(followed, shortage.wash_by), wardrobe)
    })
      and every day in today..shortage.day {
        if can_dress(workday, with_wash(followed, day), wardrobe) {
          is_cured and day <= shortage.wash_by
        }
      }
  }

  // If they've run out today, she's only asked for a laundry day that would leave her an outfit,
  // and only if the washing that she's already noted wouldn't.
  claim if result.shortage is some(shortage) and shortage.day == today {
    workday = Entry { ..wardrobe.entry_on(today), weather }
    past = wardrobe.log.before(today)
    shortage.is_cured_tonight == can_dress(workday, by_night(past, workday), wardrobe)
      and shortage.missing_even_if_washed.is_empty()
        == can_dress(workday, by_night(past, Entry { ..workday, is_laundry_day: true }), wardrobe)
  }

  // It's urgent when they run out within two days for want of clean clothes, or when the last day
  // for a wash is today or tomorrow.
  claim if result.shortage is some(shortage) {
    workday = Entry { ..wardrobe.entry_on(shortage.day), weather }
    shortage.is_urgent
      == ((shortage.day - today <= 2 and owns_an_outfit(workday, wardrobe))
        or (shortage.missing_even_if_washed.is_empty() and shortage.wash_by - today <= 1))
  }

  // While it isn't urgent she loses nothing by waiting: if any wash would leave her an outfit, so
  // would one after tomorrow.
  claim if result.shortage is some(shortage) and not shortage.is_urgent {
    workday = Entry { ..wardrobe.entry_on(shortage.day), weather }
    followed = log_if_followed(wardrobe, result.plan, today, weather, shortage.day)
    every day in today..shortage.day {
      if can_dress(workday, with_wash(followed, day), wardrobe) {
        shortage.wash_by > today + 1
          and can_dress(workday, with_wash(followed, shortage.wash_by), wardrobe)
      }
    }
  }

  // Nor is she alarmed when she'd lack a layer even with everything clean.
  claim if result.shortage is some(shortage) and shortage.is_urgent {
    owns_an_outfit(Entry { ..wardrobe.entry_on(shortage.day), weather }, wardrobe)
  }

  var history = wardrobe.log.before(today).list(), plan = List<PlannedDay>()
  for day in today..today + days_ahead {
    invariant history == log_if_followed(wardrobe, plan, today, weather, day)
    invariant every planned in plan { planned.day < day }
    invariant every planned in plan { is_wearable(planned, wardrobe, plan, today, weather) }

    logged = wardrobe.entry_on(day)
    if logged.has_outfit() or logged.occasion != :work {
      history.push(logged)
      continue
    }

    workday = Entry { ..logged, weather }
    ready = rail(wardrobe.garments, history, workday, wardrobe.settings)
    spared = kept_back(rules, ready, workday, history, last_season(wardrobe, today))
    pieces = complete([], ready, weather, history.last_items(entries_for_taste), spared: spared)
      else return Forecast { plan, shortage: shortage_on(workday, history, wardrobe, today) }
    next = PlannedDay { day, pieces }

    // Planning this day doesn't change what was clean on it, or on an earlier one.
    prove every morning in today..=day {
      log_if_followed(wardrobe, plan + [next], today, weather, morning)
        == log_if_followed(wardrobe, plan, today, weather, morning)
    } by {
      later_plans_change_nothing(wardrobe, plan, next, today, weather, morning)
    }

    history.push(Entry { ..workday, worn: next.pieces.map(piece => piece.id) })
    plan.push(next)
  }

  Forecast { plan, shortage: none }
}

spec fn needs_outfit(wardrobe: Wardrobe, day: Day) -> Bool {
  wardrobe.entry_on(day).occasion == :work and wardrobe.entry_on(day).worn.is_empty()
}

// The log as it would stand on `morning`, if she wore what's planned and noted no more laundry.
spec fn log_if_followed(
  wardrobe: Wardrobe,
  plan: [PlannedDay],
  today: Day,
  weather: Weather,
  morning: Int,
) -> [Entry] {
  decreases max(morning - today, 0)

  if morning <= today { return wardrobe.log.before(today) }
  day = Day.of(morning - 1) else return []
  log_if_followed(wardrobe, plan, today, weather, day)
    + [day_if_followed(wardrobe, plan, weather, day)]
}

spec fn day_if_followed(
  wardrobe: Wardrobe,
  plan: [PlannedDay],
  weather: Weather,
  day: Day,
) -> Entry {
  planned = plan.first_where(it => it.day == day) else return wardrobe.entry_on(day)
  Entry { ..wardrobe.entry_on(day), weather, worn: planned.pieces.map(piece => piece.id) }
}

proof fn later_plans_change_nothing(
  wardrobe: Wardrobe,
  plan: [PlannedDay],
  later: PlannedDay,
  today: Day,
  weather: Weather,
  morning: Day,
) {
  require morning <= later.day
  decreases max(morning - today, 0)
  claim log_if_followed(wardrobe, plan + [later], today, weather, morning)
    == log_if_followed(wardrobe, plan, today, weather, morning)

  if morning > today {
    later_plans_change_nothing(wardrobe, plan, later, today, weather, morning - 1)
  }
}

spec fn is_wearable(
  planned: PlannedDay,
  wardrobe: Wardrobe,
  plan: [PlannedDay],
  today: Day,
  weather: Weather,
) -> Bool {
  history = log_if_followed(wardrobe, plan, today, weather, planned.day)
  workday = Entry { ..wardrobe.entry_on(planned.day), weather }
  every piece in planned.pieces {
    wardrobe.garments.has(piece) and is_ready(piece, history, workday, wardrobe.settings)
  }
}

// `history` is the log as it will be on the morning of `workday`, if she follows the plan.
fn shortage_on(workday: Entry, history: [Entry], wardrobe: Wardrobe, today: Day) -> Shortage {
  proved require today <= workday.day and not can_dress(workday, history, wardrobe)

  claim result.day == workday.day and result.missing == missing_on(workday, history, wardrobe)

  // The advice is the last day on which a wash leaves her an outfit.
  claim if today < workday.day and result.is_cured_by_laundry() {
    today <= result.wash_by < workday.day
      and can_dress(workday, with_wash(history, result.wash_by), wardrobe)
  }

  // Nor is she told that no wash would help when one would.
  claim every day in today..workday.day {
    if can_dress(workday, with_wash(history, day), wardrobe) {
      result.is_cured_by_laundry() and day <= result.wash_by
    }
  }

  claim if workday.day == today {
    result.is_cured_tonight == can_dress(workday, by_night(history, workday), wardrobe)
      and result.is_cured_by_laundry() == can_dress(
        workday,
        by_night(history, Entry { ..workday, is_laundry_day: true }),
        wardrobe,
      )
  }

  // It's only urgent if she owns an outfit for that day, and then once either day is close.
  claim if result.is_urgent { owns_an_outfit(workday, wardrobe) }
  claim result.is_urgent
    == ((workday.day <= today + 2 and owns_an_outfit(workday, wardrobe))
      or (result.is_cured_by_laundry() and result.wash_by <= today + 1))

  missing = missing_on(workday, history, wardrobe)
  if_clean = rail_if_clean(wardrobe.garments, workday, wardrobe.settings)
  is_near = workday.day <= today + 2 and missing_layers(if_clean, workday.weather).is_empty()
  if workday.day == today {
    // No wash is in time, so this asks whether tonight's would leave her an outfit for such a day.
    laundry_day = Entry { ..workday, is_laundry_day: true }
    return Shortage {
      day: today,
      missing,
      wash_by: today,
      missing_even_if_washed: missing_on(workday, by_night(history, laundry_day), wardrobe),
      is_urgent: is_near,
      is_cured_tonight: missing_on(workday, by_night(history, workday), wardrobe).is_empty(),
    }
  }

  // The day before may not do, since what she has on then isn't washed.
  var wash_by: Day = workday.day - 1, fewest = missing
  for day in reverse today..workday.day {
    left = missing_on(workday, with_wash(history, day), wardrobe)
    if left.size < fewest.size { (wash_by, fewest) = (day, left) }
    if fewest.is_empty() { break }
  }

  is_urgent = is_near or (fewest.is_empty() and wash_by <= today + 1)
  Shortage { day: workday.day, missing, wash_by, missing_even_if_washed: fewest, is_urgent }
}

spec fn can_dress(workday: Entry, history: [Entry], wardrobe: Wardrobe) -> Bool {
  covers_every_layer(rail(wardrobe.garments, history, workday, wardrobe.settings), workday.weather)
}

spec fn owns_an_outfit(workday: Entry, wardrobe: Wardrobe) -> Bool {
  covers_every_layer(rail_if_clean(wardrobe.garments, workday, wardrobe.settings), workday.weather)
}

fn missing_on(workday: Entry, history: [Entry], wardrobe: Wardrobe) -> List<Layer> {
  missing_layers(rail(wardrobe.garments, history, workday, wardrobe.settings), workday.weather)
}

// The log once the entry's day is over, and its washing is done.
fn by_night(history: [Entry], entry: Entry) -> List<Entry> {
  claim result == history + [entry]

  history.list() + [entry]
}

fn with_wash(history: [Entry], day: Day) -> List<Entry> {
  // The advice counts on one more wash, and on nothing else.
  claim result.size == history.size
  claim every i, was in history {
    result[i] == if was.day == day { Entry { ..was, is_laundry_day: true } } else { was }
  }

  history.map(entry => Entry { ..entry, is_laundry_day: entry.is_laundry_day or entry.day == day })
}
