// The outfits that are suggested in the morning.
import ./days { Day }
import ./garment { Garment, Id, Money }
import ./kinds { Layer, Weather, needs }
import ./log { Entry }
import ./outfits { complete, covers_every_layer, fills_a_gap, is_ready, missing_layers, rail }
import ./usage { Usage, usage }
import ./wardrobe { Wardrobe }

pub type Reason =
  | usual
  | overlooked(Garment, passes: Int)
  | costly(Garment, next_cost_per_wear: Money)

pub data Idea { reason: Reason, pieces: List<Garment> }

pub fn rail_on(wardrobe: Wardrobe, day: Day) -> List<Garment> {
  claim every garment in wardrobe.garments {
    result.has(garment)
      == is_ready(garment, wardrobe.log.before(day), wardrobe.entry_on(day), wardrobe.settings)
  }

  rail(wardrobe.garments, wardrobe.log.before(day), wardrobe.entry_on(day), wardrobe.settings)
}

// Up to three outfits for the day's weather and occasion. They don't go by its own outfit, so
// they hold still while she taps.
pub fn ideas(wardrobe: Wardrobe, day: Day) -> List<Idea> {
  spec entry = wardrobe.entry_on(day)
  claim every idea in result { covers_every_layer(idea.pieces, entry.weather) }
  claim every idea in result {
    every piece in idea.pieces {
      wardrobe.garments.has(piece)
        and is_ready(piece, wardrobe.log.before(day), entry, wardrobe.settings)
    }
  }

  // If the clothes that are ready can make an outfit, there's a suggestion.
  claim if covers_every_layer(rail_on(wardrobe, day), entry.weather) { not result.is_empty() }
  claim result.size <= 3

  (ready, weather) = (rail_on(wardrobe, day), wardrobe.entry_on(day).weather)
  past = wardrobe.as_it_was(day)
  usual = complete([], ready, weather, past.log.entries) else return []
  var found: List<Idea> = [Idea { reason: :usual, pieces: usual }]

  usages = ready.map(garment => usage(past, garment))
  for leads in [most_overlooked(usages), most_costly(usages)] {
    unused = leads.filter(lead => not found.any(idea => idea.pieces.any(it => it.id == lead.id)))
    if first_that_works(unused, ready, weather, past.log.entries) is some(idea) { found.push(idea) }
  }

  found
}

spec fn is_made_from(idea: Idea, ready: [Garment], weather: Weather) -> Bool {
  covers_every_layer(idea.pieces, weather) and every piece in idea.pieces { ready.has(piece) }
}

// A garment to build an outfit around.
data Lead { id: Id, reason: Reason }

fn first_that_works(leads: [Lead], ready: [Garment], weather: Weather, history: [Entry]) -> Idea? {
  claim if result is some(idea) { is_made_from(idea, ready, weather) }

  for lead in leads {
    pieces = complete(ready.filter(it => it.id == lead.id), ready, weather, history) else continue

    // The lead can drop out, as a T-shirt does when the only warm layer is a sweater.
    if pieces.any(it => it.id == lead.id) { return Idea { reason: lead.reason, pieces } }
  }

  none
}

fn most_overlooked(usages: [Usage]) -> List<Lead> {
  usages
    .filter(it => it.passes_in_a_row > 0)
    .sorted_by(it => -it.passes_in_a_row)
    .map(it => Lead { id: it.garment.id, reason: :overlooked(it.garment, it.passes_in_a_row) })
}

fn most_costly(usages: [Usage]) -> List<Lead> {
  usages
    .filter_map(it => (it.garment, try it.garment.cost_per_wear(it.wears + 1)))
    .sorted_by(((_, cost)) => -cost.units)
    .map(((garment, cost)) => Lead { id: garment.id, reason: :costly(garment, cost) })
}

// The rest of an outfit that she's begun, or why there's none to suggest.
pub type Finish =
  | look(pieces: List<Garment>, added: List<Garment>)
  | unready(List<Garment>)  // She has these on, and no suggestion may have them.
  | lacking(List<Layer>)

pub fn finish(wardrobe: Wardrobe, day: Day) -> Finish? {
  spec begun = wardrobe.entry_on(day)
  claim (result is none)
    == (begun.worn.is_empty() or every layer: Layer { not is_missing(layer, wardrobe, day) })

  // It never takes out a piece that she tapped, and what it names is just the rest.
  claim if result is some(:look(pieces, added)) {
    every id in begun.worn { pieces.has(wardrobe.garments[id]) }
      and every piece in pieces { added.has(piece) or begun.worn.has(piece.id) }
      and every piece in added { pieces.has(piece) and not begun.worn.has(piece.id) }
  }

  // It's held to the same rule as any suggestion, her own pieces included.
  claim if result is some(:look(pieces, _)) {
    covers_every_layer(pieces, begun.weather) and every piece in pieces {
      wardrobe.garments.has(piece) and can_suggest(piece, wardrobe, day)
    }
  }

  claim if result is some(:look(_, added)) {
    every piece in added {
      any layer: Layer { piece.covers(layer) and is_missing(layer, wardrobe, day) }
    }
  }

  // Each reason is true, so there's a look whenever there could be one.
  claim if result is some(:unready(pieces)) {
    not pieces.is_empty() and every garment in wardrobe.garments {
      pieces.has(garment)
        == (begun.worn.has(garment.id) and not can_suggest(garment, wardrobe, day))
    }
  }

  claim if result is some(:lacking(layers)) {
    not layers.is_empty() and every layer: Layer {
      layers.has(layer)
        == (is_missing(layer, wardrobe, day) and every garment in wardrobe.garments {
          not (garment.covers(layer) and can_suggest(garment, wardrobe, day))
        })
    }
  }

  entry = wardrobe.entry_on(day)
  tapped = wardrobe.outfit(entry)
  if tapped.is_empty() or missing_layers(tapped, entry.weather).is_empty() { return none }

  ready = rail_on(wardrobe, day)
  unready = tapped.filter(piece => not ready.has(piece))
  if not unready.is_empty() { return :unready(unready) }

  pieces = complete(tapped, ready, entry.weather, wardrobe.log.before(day), kept: tapped)
    else return :lacking(missing_layers(ready, entry.weather))
  added = pieces.filter(piece => not tapped.has(piece))
  prove every piece in added {
    any layer: Layer { piece.covers(layer) and is_missing(layer, wardrobe, day) }
  } by {
    gap_is_missing(piece, tapped, wardrobe, day)
  }

  :look(pieces, added)
}

// Whether the day's weather needs the layer, and nothing that she has tapped covers it.
spec fn is_missing(layer: Layer, wardrobe: Wardrobe, day: Day) -> Bool {
  entry = wardrobe.entry_on(day)
  needs(entry.weather, layer) and every garment in wardrobe.garments {
    not (entry.worn.has(garment.id) and garment.covers(layer))
  }
}

spec fn can_suggest(garment: Garment, wardrobe: Wardrobe, day: Day) -> Bool {
  is_ready(garment, wardrobe.log.before(day), wardrobe.entry_on(day), wardrobe.settings)
}

proof fn gap_is_missing(piece: Garment, tapped: [Garment], wardrobe: Wardrobe, day: Day) {
  require fills_a_gap(piece, tapped, tapped, wardrobe.entry_on(day).weather)
  require every garment in wardrobe.garments {
    tapped.has(garment) or not wardrobe.entry_on(day).worn.has(garment.id)
  }

  claim any layer: Layer { piece.covers(layer) and is_missing(layer, wardrobe, day) }
}
