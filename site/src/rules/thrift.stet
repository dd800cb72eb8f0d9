// Two rules that can get more workdays out of the same clothes, by keeping some of them back.
import ./days { Season }
import ./garment { Garment, Id }
import ./kinds { Layer, needs }
import ./log { Entry, wears_since_wash }

pub type Thrift =
  | freshest_first  // What she has on misses the wash, so it should be what needs it least.
  | outgoing_first  // The wears that a piece has left are lost when its season ends.

// The ways to follow them, simplest first. They can disagree, so each gets to have the first say.
pub const thrifty_ways: List<List<Thrift>> = [
  [:freshest_first],
  [:outgoing_first],
  [:freshest_first, :outgoing_first],
  [:outgoing_first, :freshest_first],
]

// For each needed layer, the pieces that cost more than another would on the morning of `workday`,
// after `history`. `last_season` is the one in which the forecast ends.
pub fn kept_back(
  rules: [Thrift],
  ready: [Garment],
  workday: Entry,
  history: [Entry],
  last_season: Season,
) -> List<(Layer, Id)> {
  // Without a rule her taste decides, and so it does for a piece that can't be used up.
  claim if rules.is_empty() { result.is_empty() }
  claim every (_, id) in result {
    any piece in ready { piece.id == id and piece.is_laundered(workday.day) }
  }

  var found = List<(Layer, Id)>()
  for layer in Layer.all.filter(layer => needs(workday.weather, layer)) {
    costs = ready
      .filter(piece => piece.covers(layer))
      .map(piece => (piece, rules.map(rule => rule.cost_of(piece, workday, history, last_season))))
    (_, least) = costs.min_by(((_, cost)) => cost) else continue
    for (piece, cost) in costs {
      if piece.is_laundered(workday.day) and cost != least { found.push((layer, piece.id)) }
    }
  }

  found
}

fn Thrift.cost_of(
  self,
  piece: Garment,
  workday: Entry,
  history: [Entry],
  last_season: Season,
) -> Int {
  match self {
    :freshest_first if workday.is_laundry_day and piece.is_laundered(workday.day) =>
      wears_since_wash(history, piece, workday.day)
    :outgoing_first if piece.is_in_season(last_season) => 1
    else => 0
  }
}
