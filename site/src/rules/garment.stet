// One piece of clothing, and what can be said about it without looking at the log.
import ./days { Day, Season }
import ./fabric { Color, Pattern }
import ./kinds {
  Kind, Layer, Occasion, Shelf, Weather, usual_occasions, usual_seasons, usual_weathers,
}
import ./trips { Trips }

pub type Id = Int
pub type Money = Decimal(2)

// The upper limit keeps the total of any wardrobe in range.
pub type Price = Money where 0 <= it <= 1_000_000_000, "A price has to be from 0 to a billion."
pub type WearLimit = Int where 1 <= it, "It has to take at least one wear."

// All that the owner says about a garment.
pub data Details {
  name: Text,
  kind: Kind,
  color: Color,
  pattern: Pattern = :plain,
  price: Price? = none,
  owned_since: Day? = none,           // This is none if she had it before the log began.
  wears_per_wash: WearLimit? = none,  // This is none if it never goes in the laundry.
  seasons: List<Season>,
  weathers: List<Weather>,
  occasions: List<Occasion>,
}

// A first guess at the details, so that adding a garment takes only a kind and a color.
pub fn Details.usual(kind: Kind, color: Color) -> Details {
  Details {
    name: "{color.label} {if kind == :tee { kind.label } else { kind.label.lower_ascii() }}",
    kind,
    color,
    wears_per_wash: kind.usual_wears,
    seasons: usual_seasons(kind),
    weathers: usual_weathers(kind),
    occasions: usual_occasions(kind),
  }
}

// The days between a removal and a change of heart. The garment is back on `until`.
pub data Absence { from: Day, until: Day }

// The wears per wash that a garment had before she changed them, on the day `until`.
pub data EarlierLimit { until: Day, wears_per_wash: WearLimit? }

// The days that an edit's wears per wash are for.
pub type Reach = whole_log | from(Day)

pub data Garment {
  key id: Id,
  details: Details,
  removed_on: Day? = none,
  absences: List<Absence> = [],
  stains: List<Day> = [],  // The days that she marked, whether or not they've since washed out.
  trips: Trips = Trips(),
  earlier_limits: List<EarlierLimit> = [],  // The oldest is first, and the details have the latest.
}

pub fn Garment.shelf(self) -> Shelf { @details.kind.shelf }

pub fn Garment.covers(self, layer: Layer) -> Bool { @details.kind.covers(layer) }

pub fn Garment.is_removed(self) -> Bool { @removed_on is not none }

pub fn Garment.is_owned(self, day: Day) -> Bool {
  claim if @details.owned_since is some(since) and day < since { not result }
  claim if @removed_on is some(removed) and day >= removed { not result }
  claim every absence in @absences {
    if absence.from <= day and day < absence.until { not result }
  }

  // It's hers on every other day.
  claim result
    or (@details.owned_since is some(since) and day < since)
    or (@removed_on is some(removed) and day >= removed)
    or any absence in @absences { absence.from <= day and day < absence.until }

  (@details.owned_since else day) <= day
    and not (@removed_on is some(removed) and removed <= day)
    and not @absences.any(absence => absence.from <= day < absence.until)
}

// She still had it on the morning of a removal, so it may be in that day's outfit.
pub fn Garment.can_be_logged(self, day: Day) -> Bool {
  claim if @is_owned(day) { result }
  claim if result and not @is_owned(day) {
    @removed_on == day or any absence in @absences { absence.from == day }
  }

  (@details.owned_since else day) <= day
    and not (@removed_on is some(removed) and removed < day)
    and not @absences.any(absence => absence.from < day < absence.until)
}

// Whether it was bought or brought back on this day.
pub fn Garment.came_on(self, day: Day) -> Bool {
  claim result == (@details.owned_since == day or any absence in @absences { absence.until == day })

  @details.owned_since == day or @absences.any(absence => absence.until == day)
}

pub fn Garment.is_in_season(self, season: Season) -> Bool { @details.seasons.has(season) }

pub fn Garment.suits(self, weather: Weather, occasion: Occasion) -> Bool {
  @details.weathers.has(weather) and @details.occasions.has(occasion)
}

pub fn Garment.wears_per_wash_on(self, day: Day) -> WearLimit? {
  earlier = @earlier_limits.first_where(it => day < it.until) else return @details.wears_per_wash
  earlier.wears_per_wash
}

pub fn Garment.describe(edit self, take details: Details, reach: Reach) {
  claim self == Garment { ..old self, details, earlier_limits: @earlier_limits }
  claim every day: Day {
    @wears_per_wash_on(day) == limit_after_edit(old self, details, reach, day)
  }

  match reach {
    :whole_log => @earlier_limits = []
    :from(today) if details.wears_per_wash != @details.wears_per_wash => {
      // A change can be dated after today, if she has since flown west or set the clock back.
      @earlier_limits =
        @earlier_limits.map(it => EarlierLimit { ..it, until: min(it.until, today) })
      if not @earlier_limits.any(it => it.until == today) {
        @earlier_limits.push(EarlierLimit { until: today, wears_per_wash: @details.wears_per_wash })
      }
    }
    :from(_) => {}
  }

  @details = details
}

// A new number counts from the day of the edit, and any number from the start if it was always so.
pub spec fn limit_after_edit(was: Garment, details: Details, reach: Reach, day: Day) -> WearLimit? {
  is_new = details.wears_per_wash != was.details.wears_per_wash
  if reach is :from(today) and (day < today or not is_new) { return was.wears_per_wash_on(day) }
  details.wears_per_wash
}

pub fn Garment.is_laundered(self, day: Day) -> Bool { @wears_per_wash_on(day) is not none }

// `wears` counts the wears since its last wash.
pub fn Garment.is_dirty_after(self, wears: Int, day: Day) -> Bool {
  @wears_per_wash_on(day) is some(limit) and wears >= limit
}

// Whether it has a stain on `day` that came after its last wash and its last cleaning.
pub fn Garment.is_stained_since(self, last_wash: Day?, day: Day) -> Bool {
  @stains.any(
    stain => stain <= day
      and not (last_wash is some(washed) and stain <= washed)
      and not @trips.cleaned(stain, day)
  )
}

// This is none if the price isn't known, or if the garment hasn't been worn.
pub fn Garment.cost_per_wear(self, wears: Int) -> Money? {
  claim (result is none) == (@details.price is none or wears < 1)

  // It's right to the nearest cent.
  claim if result is some(cost) and @details.price is some(price) {
    -wears <= 2 * (cost.units * wears - price.units) <= wears
  }

  price: Money = try @details.price
  if wears < 1 { return none }
  price.div(wears, :half_up)
}
