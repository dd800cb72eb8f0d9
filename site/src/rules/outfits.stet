// Putting an outfit together from what's clean and suitable.
import ./garment { Garment, Id }
import ./kinds { Layer, Weather, needs }
import ./log { Entry, is_dirty }
import ./settings { Settings }
import ./usage { obstacle }

// The needed layers that none of the pieces cover.
pub fn missing_layers(pieces: [Garment], weather: Weather) -> List<Layer> {
  claim result.is_empty() == covers_every_layer(pieces, weather)
  claim every layer: Layer {
    result.has(layer)
      == (needs(weather, layer) and every piece in pieces { not piece.details.kind.covers(layer) })
  }

  Layer.all.filter(layer => needs(weather, layer) and not pieces.any(piece => piece.covers(layer)))
}

pub spec fn covers_every_layer(pieces: [Garment], weather: Weather) -> Bool {
  every layer: Layer {
    not needs(weather, layer) or any piece in pieces { piece.covers(layer) }
  }
}

// Whether the garment is hers, at home, clean and suitable on the morning of `entry`, after
// `history`.
pub spec fn is_ready(garment: Garment, history: [Entry], entry: Entry, settings: Settings) -> Bool {
  not is_dirty(history, garment, entry.day)
    and not garment.trips.is_away(entry.day)
    and is_right(garment, entry, settings)
}

// Whether it would be ready if it were clean and at home.
pub spec fn is_right(garment: Garment, entry: Entry, settings: Settings) -> Bool {
  garment.is_owned(entry.day)
    and garment.details.seasons.has(settings.season(entry.day))
    and garment.details.weathers.has(entry.weather)
    and garment.details.occasions.has(entry.occasion)
}

// The garments that are ready to wear.
pub fn rail(
  garments: [Garment],
  history: [Entry],
  entry: Entry,
  settings: Settings,
) -> List<Garment> {
  claim every garment in result {
    garments.has(garment) and is_ready(garment, history, entry, settings)
  }

  claim every garment in garments {
    if is_ready(garment, history, entry, settings) { result.has(garment) }
  }

  garments.filter(
    garment => obstacle(garment, entry, settings, not is_dirty(history, garment, entry.day)) is none
  )
}

// The garments that would be ready if everything were clean, and back from the cleaner's.
pub fn rail_if_clean(garments: [Garment], entry: Entry, settings: Settings) -> List<Garment> {
  claim every garment in result { garments.has(garment) and is_right(garment, entry, settings) }
  claim every garment in garments {
    if is_right(garment, entry, settings) { result.has(garment) }
  }

  season = settings.season(entry.day)
  garments.filter(
    it => it.is_owned(entry.day)
      and it.is_in_season(season)
      and it.suits(entry.weather, entry.occasion)
  )
}

// Adds pieces from the rail until every needed layer is covered. `history` and `spared` only guide
// the choice. A piece that a later one makes needless drops out, unless it's one of `kept`.
pub fn complete(
  take start: List<Garment>,
  rail: [Garment],
  weather: Weather,
  history: [Entry],
  spared: [(Layer, Id)] = [],
  kept: [Garment] = [],
) -> List<Garment>? {
  claim if result is some(outfit) {
    covers_every_layer(outfit, weather)
      and every piece in outfit { (old start).has(piece) or rail.has(piece) }
  }

  claim if result is some(outfit) {
    every piece in old start { outfit.has(piece) or not kept.has(piece) }
  }

  // It adds a piece only for a needed layer that no kept piece covers.
  claim if result is some(outfit) {
    every piece in outfit {
      (old start).has(piece) or fills_a_gap(piece, old start, kept, weather)
    }
  }

  // It only gives up when no outfit can be made.
  claim if covers_every_layer(rail, weather) { result is not none }

  var outfit = start
  for at, layer in Layer.all {
    invariant every done in Layer.all[..at] {
      not needs(weather, done) or any piece in outfit { piece.covers(done) }
    }

    if not needs(weather, layer) or outfit.any(piece => piece.covers(layer)) { continue }
    best = try rail
      .filter(piece => piece.covers(layer))
      .max_by(piece => (priority(piece, layer, spared), appeal(piece, outfit, history)))
    outfit.retain(piece => kept.has(piece) or not makes_needless(best, piece))
    outfit.push(best)
  }

  outfit
}

pub spec fn fills_a_gap(
  piece: Garment,
  start: [Garment],
  kept: [Garment],
  weather: Weather,
) -> Bool {
  any layer: Layer {
    needs(weather, layer)
      and piece.covers(layer)
      and every other in start { not (kept.has(other) and other.covers(layer)) }
  }
}

// A dress makes a blouse needless, for instance.
fn makes_needless(piece: Garment, other: Garment) -> Bool {
  Layer.all.all(layer => piece.covers(layer) or not other.covers(layer))
}

// A dress that's spared as a bottom gives way as a top too, or the skirt would never get its turn.
fn priority(piece: Garment, layer: Layer, spared: [(Layer, Id)]) -> Int {
  if spared.has((layer, piece.id)) { return 0 }
  if spared.any(((_, id)) => id == piece.id) { 1 } else { 2 }
}

// The best piece doubles no layer, has often gone with the others, and is often worn.
fn appeal(piece: Garment, outfit: [Garment], history: [Entry]) -> (Int, Int, Int) {
  doubled =
    Layer.all.count(layer => piece.covers(layer) and outfit.any(other => other.covers(layer)))
  outings = history.filter(entry => entry.worn.has(piece.id))
  together = outfit.sum(other => outings.count(entry => entry.worn.has(other.id)))
  (-doubled, together, outings.size)
}
