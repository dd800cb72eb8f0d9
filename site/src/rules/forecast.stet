// When the clean work outfits run out, if there's no more laundry.
import ./days { Day }
import ./garment { Garment }
import ./kinds { Layer, Weather }
import ./log { Entry }
import ./outfits { complete, covers_every_layer, missing_layers, rail }
import ./wardrobe { Wardrobe }

pub const days_ahead = 28

// Only the latest entries guide the choice of outfits, which keeps a long log quick.
const entries_for_taste = 120

pub data PlannedDay { key day: Day, pieces: List<Garment> }

// The first workday that has no outfit.
pub data Shortage {
  day: Day,
  missing: List<Layer>,
  wash_by: Day,  // The last of the days on which a wash would help most.
  missing_even_if_washed: List<Layer>,
}

pub fn Shortage.is_cured_by_laundry(self) -> Bool { @missing_even_if_washed.is_empty() }

pub data Forecast { plan: List<PlannedDay>, shortage: Shortage? }

// Dresses her for each coming workday in turn. It starts today, unless she's already dressed or has
// said that today isn't for work.
pub fn forecast(wardrobe: Wardrobe, today: Day, weather: Weather) -> Forecast {
  claim every planned in result.plan { covers_every_layer(planned.pieces, weather) }
  claim every planned in result.plan {
    planned.day >= today and wardrobe.entry_on(planned.day).occasion == :work
  }

  claim every planned in result.plan {
    every piece in planned.pieces { piece.is_owned(planned.day) and piece.suits(weather, :work) }
  }

  claim if result.shortage is some(shortage) { not shortage.missing.is_empty() }

  var history = wardrobe.log.before(today).list(), plan = List<PlannedDay>()
  for day in today..today + days_ahead {
    logged = wardrobe.entry_on(day)
    if logged.has_outfit() or logged.occasion != :work {
      history.push(logged)
      continue
    }

    workday = Entry { ..logged, weather }
    ready = rail(wardrobe.garments, history, workday, wardrobe.settings)
    pieces = complete([], ready, weather, history.last_items(entries_for_taste))
      else return Forecast { plan, shortage: shortage_on(workday, history, wardrobe, today) }
    history.push(Entry { ..workday, worn: pieces.map(piece => piece.id) })
    plan.push(PlannedDay { day, pieces })
  }

  Forecast { plan, shortage: none }
}

// `history` is the log as it will be on the morning of `workday`, if she follows the plan.
fn shortage_on(workday: Entry, history: [Entry], wardrobe: Wardrobe, today: Day) -> Shortage {
  proved require today <= workday.day and not can_dress(workday, history, wardrobe)

  // The advice is the last day on which a wash leaves her an outfit.
  claim if today < workday.day and result.is_cured_by_laundry() {
    today <= result.wash_by < workday.day
      and can_dress(workday, with_wash(history, result.wash_by), wardrobe)
  }

  // Nor is she told that no wash would help when one would.
  claim every day in today..workday.day {
    if can_dress(workday, with_wash(history, day), wardrobe) {
      result.is_cured_by_laundry() and day <= result.wash_by
    }
  }

  missing = missing_on(workday, history, wardrobe)
  if workday.day == today {
    // No wash is in time, so this only asks whether she'd have an outfit if everything were clean.
    lacking = missing_on(workday, [], wardrobe)
    return Shortage { day: today, missing, wash_by: today, missing_even_if_washed: lacking }
  }

  // The day before may not do, since what she has on then isn't washed.
  var wash_by: Day = workday.day - 1, fewest = missing
  for day in reverse today..workday.day {
    left = missing_on(workday, with_wash(history, day), wardrobe)
    if left.size < fewest.size { (wash_by, fewest) = (day, left) }
    if fewest.is_empty() { break }
  }

  Shortage { day: workday.day, missing, wash_by, missing_even_if_washed: fewest }
}

spec fn can_dress(workday: Entry, history: [Entry], wardrobe: Wardrobe) -> Bool {
  covers_every_layer(rail(wardrobe.garments, history, workday, wardrobe.settings), workday.weather)
}

fn missing_on(workday: Entry, history: [Entry], wardrobe: Wardrobe) -> List<Layer> {
  missing_layers(rail(wardrobe.garments, history, workday, wardrobe.settings), workday.weather)
}

fn with_wash(history: [Entry], day: Day) -> List<Entry> {
  history.map(entry => Entry { ..entry, is_laundry_day: entry.is_laundry_day or entry.day == day })
}
