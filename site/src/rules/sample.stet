// A made-up wardrobe with five months of history, for looking around.
import random
import ./days { Day, Season }
import ./fabric { Color, Pattern }
import ./garment { Details, Garment, Price }
import ./kinds { Kind, Occasion, Weather }
import ./log { Entry }
import ./ideas { rail_on }
import ./loads { pile_of }
import ./outfits { complete }
import ./trips { Trip }
import ./wardrobe { Wardrobe }

const days_of_history = 150
const days_between_washes = 8

table Piece | title: Str | kind: Kind | color: Color | pattern: Pattern | price: Price
    | purpose: Purpose {
  white_shirt   | "White shirt"      | :shirt    | :white   | :plain   | 59  | :work
  oxford        | "Blue oxford"      | :shirt    | :sky     | :plain   | 65  | :everyday
  breton        | "Breton top"       | :tee      | :white   | :striped | 35  | :everyday
  black_tee     | "Black T-shirt"    | :tee      | :black   | :plain   | 18  | :weekend
  flannel       | "Flannel shirt"    | :shirt    | :red     | :checked | 48  | :weekend
  silk_blouse   | "Silk blouse"      | :blouse   | :cream   | :plain   | 120 | :smart
  dotted_blouse | "Dotted blouse"    | :blouse   | :navy    | :dotted  | 54  | :smart
  ruffle_blouse | "Mustard blouse"   | :blouse   | :mustard | :plain   | 85  | :smart
  camisole      | "Pink camisole"    | :tank     | :pink    | :plain   | 24  | :weekend
  merino        | "Rust merino"      | :sweater  | :rust    | :plain   | 89  | :everyday
  trousers      | "Black trousers"   | :trousers | :black   | :plain   | 95  | :smart
  jeans         | "Straight jeans"   | :jeans    | :blue    | :plain   | 79  | :weekend
  chinos        | "Camel chinos"     | :trousers | :camel   | :plain   | 68  | :everyday
  pleats        | "Pleated skirt"    | :skirt    | :green   | :plain   | 110 | :smart
  tweed         | "Checked skirt"    | :skirt    | :gray    | :checked | 72  | :work
  shorts        | "Linen shorts"     | :shorts   | :olive   | :plain   | 39  | :weekend
  wrap_dress    | "Wrap dress"       | :dress    | :teal    | :plain   | 130 | :smart
  jumpsuit      | "Lilac jumpsuit"   | :jumpsuit | :lilac   | :plain   | 165 | :smart
  cardigan      | "Oatmeal cardigan" | :cardigan | :cream   | :plain   | 75  | :everyday
  blazer        | "Navy blazer"      | :blazer   | :navy    | :plain   | 180 | :smart
  coat          | "Camel coat"       | :coat     | :camel   | :plain   | 290 | :any
  raincoat      | "Yellow raincoat"  | :raincoat | :mustard | :plain   | 98  | :any
  sneakers      | "White sneakers"   | :sneakers | :white   | :plain   | 85  | :weekend
  flats         | "Black flats"      | :flats    | :black   | :plain   | 70  | :smart
  boots         | "Chelsea boots"    | :boots    | :brown   | :plain   | 160 | :everyday
  heels         | "Red heels"        | :heels    | :red     | :plain   | 210 | :smart
}

type Purpose = work | weekend | everyday | smart | any

table occasions_for(purpose: Purpose) -> List<Occasion> {
  :work     => [:work]
  :weekend  => [:casual]
  :everyday => [:work, :casual]
  :smart    => [:work, :dressy]
  :any      => [:work, :casual, :dressy]
}

// What she reaches for. The mustard blouse and the jumpsuit are in none of them.
const habits: List<List<Piece>> = [
  [:silk_blouse, :pleats, :flats],
  [:silk_blouse, :trousers, :heels],
  [:white_shirt, :trousers, :flats],
  [:white_shirt, :tweed, :boots],
  [:oxford, :trousers, :boots],
  [:oxford, :chinos, :boots],
  [:breton, :trousers, :flats],
  [:dotted_blouse, :trousers, :flats],
  [:merino, :trousers, :boots],
  [:merino, :chinos, :boots],
  [:wrap_dress, :flats],
  [:breton, :jeans, :sneakers],
  [:black_tee, :jeans, :sneakers],
  [:black_tee, :shorts, :sneakers],
  [:flannel, :jeans, :boots],
  [:merino, :jeans, :sneakers],
  [:camisole, :shorts, :sneakers],
]

table weathers_in(season: Season) -> List<Weather> {
  :summer => [:hot, :hot, :mild, :mild, :rainy]
  :winter => [:cold, :cold, :cool, :cool, :rainy]
  _       => [:mild, :mild, :cool, :cool, :rainy]
}

// The log runs up to yesterday. The silk blouse went three weeks ago, which strands a skirt.
// She runs the odd load of darks, stained a shirt yesterday, and has a blazer at the cleaner's.
pub fn sample(today: Day) -> Wardrobe {
  var wardrobe = Wardrobe(), rng = random.new(7)
  for piece in Piece.all { _ = wardrobe.add(details_of(piece, today)) }
  wardrobe.remove(Int(Piece.silk_blouse), today - 21)
  for (piece, trip) in [
    (Piece.coat, Trip { sent: today - 25, back: today - 19 }),
    (Piece.blazer, Trip { sent: today - 2 }),
  ] {
    wardrobe.send_to_cleaners(Int(piece), trip, today) catch _ { panic("each has one past trip") }
  }

  wardrobe.mark_stain(Int(Piece.white_shirt), today - 1) catch _ { panic("it's hers") }

  for days_ago in reverse 1..=days_of_history {
    var entry = wardrobe.entry_on(today - days_ago)
    entry.weather = rng.choice(weathers_in(wardrobe.settings.season(entry.day))) else :mild
    entry.is_laundry_day = days_ago % days_between_washes == 3
    if entry.occasion == :casual and rng.chance(0.15) { entry.occasion = :dressy }
    wardrobe.record(entry) catch _ { panic("nothing is worn yet") }

    entry.worn = dress(rail_on(wardrobe, entry.day), entry.weather, edit rng).map(piece => piece.id)
    if days_ago % (2 * days_between_washes) == 6 {
      entry.load = pile_of(:darks, wardrobe.kept(), wardrobe.log.before(entry.day), entry)
        .map(piece => piece.id)
    }

    wardrobe.record(entry) catch _ { panic("what's on the rail is hers") }
  }

  wardrobe
}

fn details_of(piece: Piece, today: Day) -> Details {
  Details {
    ..Details.usual(piece.kind, piece.color),
    name: piece.title,
    pattern: piece.pattern,
    price: piece.price,
    owned_since: if piece == :jumpsuit { today - 40 } else { none },
    occasions: occasions_for(piece.purpose),
  }
}

// She picks one of her habits, and adds the layers that the weather calls for.
fn dress(ready: [Garment], weather: Weather, edit rng: random.Rng) -> List<Garment> {
  possible = habits.filter(habit => habit.all(piece => ready.any(it => it.id == Int(piece))))
  habit = rng.choice(possible) else return []
  var extras = ready.filter(it => it.shelf() is :layers | :coats)
  rng.shuffle(edit extras)
  start = ready.filter(it => habit.any(piece => Int(piece) == it.id))
  complete(start, extras, weather, []) else start
}
