// When the clean work outfits run out, if there's no more laundry.
import ./days { Day, Season }
import ./garment { Garment }
import ./kinds { Weather }
import ./log { Entry }
import ./outfits { complete, covers_every_layer, is_ready, rail }
import ./shortage { Shortage, is_rightly_told, shortage_on }
import ./thrift { Thrift, kept_back, thrifty_ways }
import ./wardrobe { Wardrobe }

part proofs/forecast

pub const days_ahead = 28

// Only the latest entries guide the choice of outfits, which keeps a long log quick.
const entries_for_taste = 120

pub data PlannedDay { key day: Day, pieces: List<Garment> }

pub data Forecast { plan: List<PlannedDay>, shortage: Shortage? }

// Goes by her taste, unless keeping some clothes back makes the outfits last longer.
pub fn forecast(wardrobe: Wardrobe, today: Day, weather: Weather) -> Forecast {
  spec by_taste = forecast_by([], wardrobe, today, weather)
  claim result == by_taste or result.outlasts(by_taste)

  // It never runs out sooner than her taste alone would.
  claim if result.shortage is some(shortage) {
    by_taste.shortage is some(other) and other.day <= shortage.day
  }

  // All that's claimed of `forecast_by` holds of it too, so each planned outfit can be lived.
  claim result == by_taste
    or any rules in thrifty_ways { result == forecast_by(rules, wardrobe, today, weather) }

  var best = forecast_by([], wardrobe, today, weather)
  for rules in thrifty_ways {
    if best.shortage is none { break }
    if not rules.all(rule => can_matter(rule, wardrobe, today)) { continue }
    thrifty = forecast_by(rules, wardrobe, today, weather)
    if thrifty.outlasts(best) { best = thrifty }
  }

  best
}

fn Forecast.outlasts(self, other: Forecast) -> Bool {
  other.shortage is some(theirs) and not (@shortage is some(ours) and ours.day <= theirs.day)
}

// On most days neither rule can change the plan, so it's only made once.
fn can_matter(rule: Thrift, wardrobe: Wardrobe, today: Day) -> Bool {
  match rule {
    :freshest_first => wardrobe.entry_on(today).is_laundry_day
    :outgoing_first => wardrobe.settings.season(today) != last_season(wardrobe, today)
  }
}

fn last_season(wardrobe: Wardrobe, today: Day) -> Season {
  wardrobe.settings.season(today + days_ahead - 1)
}

// Dresses her for each coming workday in turn, by the rules and then by her taste. It starts
// today, unless she's already dressed or has said that today isn't for work.
fn forecast_by(rules: [Thrift], wardrobe: Wardrobe, today: Day, weather: Weather) -> Forecast {
  claim every planned in result.plan { covers_every_layer(planned.pieces, weather) }
  claim every planned in result.plan { is_wearable(planned, wardrobe, result.plan, today, weather) }
  claim dresses_each_workday(result, wardrobe, today)
  claim warns_rightly(result, wardrobe, today, weather)

  var history = wardrobe.log.before(today).list(), plan = List<PlannedDay>()
  for day in today..today + days_ahead {
    invariant history == log_if_followed(wardrobe, plan, today, weather, day)
    invariant every planned in plan { planned.day < day }
    invariant every planned in plan { is_wearable(planned, wardrobe, plan, today, weather) }

    logged = wardrobe.entry_on(day)
    if logged.has_outfit() or logged.occasion != :work {
      history.push(logged)
      continue
    }

    workday = Entry { ..logged, weather }
    ready = rail(wardrobe.garments, history, workday, wardrobe.settings)
    spared = kept_back(rules, ready, workday, history, last_season(wardrobe, today))
    pieces = complete([], ready, weather, history.last_items(entries_for_taste), spared: spared)
      else return Forecast { plan, shortage: shortage_on(workday, history, wardrobe, today) }
    next = PlannedDay { day, pieces }

    // Planning this day doesn't change what was clean on it, or on an earlier one.
    prove every morning in today..=day {
      log_if_followed(wardrobe, plan + [next], today, weather, morning)
        == log_if_followed(wardrobe, plan, today, weather, morning)
    } by {
      later_plans_change_nothing(wardrobe, plan, next, today, weather, morning)
    }

    history.push(Entry { ..workday, worn: next.pieces.map(piece => piece.id) })
    plan.push(next)
  }

  Forecast { plan, shortage: none }
}
