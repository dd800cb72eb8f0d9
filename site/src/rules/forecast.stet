// When the clean work outfits run out, if there's no more laundry.
import ./days { Day }
import ./garment { Garment }
import ./kinds { Layer, Weather }
import ./log { Entry }
import ./outfits { complete, covers_every_layer, missing_layers, rail }
import ./wardrobe { Wardrobe }

pub const days_ahead = 28

// Only the latest entries guide the choice of outfits, which keeps a long log quick.
const entries_for_taste = 120

pub data PlannedDay { key day: Day, pieces: List<Garment> }

// The first workday that has no outfit.
pub data Shortage {
  day: Day,
  missing: List<Layer>,
  wash_by: Day,  // The last of the days on which a wash would help most.
  missing_even_if_washed: List<Layer>,
}

pub fn Shortage.is_cured_by_laundry(self) -> Bool { @missing_even_if_washed.is_empty() }

pub data Forecast { plan: List<PlannedDay>, shortage: Shortage? }

// Dresses her for each coming workday in turn. It starts today, unless she's already dressed or has
// said that today isn't for work.
pub fn forecast(wardrobe: Wardrobe, today: Day, weather: Weather) -> Forecast {
  claim every planned in result.plan { covers_every_layer(planned.pieces, weather) }
  claim every planned in result.plan {
    planned.day >= today and wardrobe.entry_on(planned.day).occasion == :work
  }

  claim every planned in result.plan {
    every piece in planned.pieces { piece.is_owned(planned.day) and piece.suits(weather, :work) }
  }

  claim if result.shortage is some(shortage) { not shortage.missing.is_empty() }

  var history = wardrobe.log.before(today).list(), plan = List<PlannedDay>()
  for day in today..today + days_ahead {
    logged = wardrobe.entry_on(day)
    if logged.has_outfit() or logged.occasion != :work {
      history.push(logged)
      continue
    }

    workday = Entry { ..logged, weather }
    ready = rail(wardrobe.garments, history, workday, wardrobe.settings)

    // A wash on the day before would leave only that day's wear behind.
    washed = history.last_items(if day == today { 0 } else { 1 })
    pieces = complete([], ready, weather, history.last_items(entries_for_taste))
      else return Forecast { plan, shortage: shortage_on(workday, ready, washed, wardrobe, today) }
    history.push(Entry { ..workday, worn: pieces.map(piece => piece.id) })
    plan.push(PlannedDay { day, pieces })
  }

  Forecast { plan, shortage: none }
}

fn shortage_on(
  workday: Entry,
  ready: [Garment],
  washed: [Entry],
  wardrobe: Wardrobe,
  today: Day,
) -> Shortage {
  all_washed = rail(wardrobe.garments, washed, workday, wardrobe.settings)
  Shortage {
    day: workday.day,
    missing: missing_layers(ready, workday.weather),
    wash_by: max(today, workday.day - 1),
    missing_even_if_washed: missing_layers(all_washed, workday.weather),
  }
}
