// A piece's details as they stand in a form, where they may be unfinished or wrong.
import time
import unicode
import ./days { Day, Season, date_of }
import ./fabric { Color, Pattern }
import ./garment { Details, Price, WearLimit }
import ./kinds { Kind, Occasion, Weather, usual_occasions, usual_seasons, usual_weathers }

pub data Draft {
  name: Text,  // It may be blank.
  kind: Kind,
  color: Color,
  pattern: Pattern,
  price: Price?,
  owned_since: time.Date?,
  wears_per_wash: WearLimit?,
  seasons: List<Season>,
  weathers: List<Weather>,
  occasions: List<Occasion>,
}

pub fn Draft.of(details: Details) -> Draft {
  // A detail that she doesn't touch is saved as it was, apart from the tidying of its name.
  claim Details { ..result.finished(), name: details.name } == details

  Draft {
    name: details.name,
    kind: details.kind,
    color: details.color,
    pattern: details.pattern,
    price: details.price,
    owned_since: details.owned_since.map(date_of),
    wears_per_wash: details.wears_per_wash,
    seasons: details.seasons,
    weathers: details.weathers,
    occasions: details.occasions,
  }
}

pub fn Draft.finished(self) -> Details {
  name = unicode.trim(@name)
  Details {
    name: if name.is_empty() { @usual_name() } else { name },
    kind: @kind,
    color: @color,
    pattern: @pattern,
    price: @price,
    owned_since: @owned_since?.day_number(),
    wears_per_wash: @wears_per_wash,
    seasons: @seasons,
    weathers: @weathers,
    occasions: @occasions,
  }
}

pub fn Draft.usual_name(self) -> Text { Details.usual(@kind, @color).name }

// The first thing that keeps it from being saved.
pub fn Draft.problem(self, today: Day) -> Text? {
  if @seasons.is_empty() { return "Choose at least one season." }
  if @weathers.is_empty() { return "Choose at least one kind of weather." }
  if @occasions.is_empty() { return "Choose at least one occasion." }
  if @owned_since is some(since) and since.day_number() > today {
    return "That date hasn't come yet."
  }

  none
}

// The details that are guessed from a new piece's kind.
pub type Guess = wears_per_wash | seasons | weathers | occasions

// Changes the kind, along with each guess from it that she hasn't corrected.
pub fn Draft.guess_again(edit self, kind: Kind, corrected: [Guess]) {
  if not corrected.has(:wears_per_wash) { @wears_per_wash = kind.usual_wears }
  if not corrected.has(:seasons) { @seasons = usual_seasons(kind) }
  if not corrected.has(:weathers) { @weathers = usual_weathers(kind) }
  if not corrected.has(:occasions) { @occasions = usual_occasions(kind) }
  @kind = kind
}
