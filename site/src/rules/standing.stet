// How a piece stands on a day: whether it's offered, how clean it is, and why it isn't ready.
import ./days { Day }
import ./garment { Garment }
import ./log { Entry, is_dirty, is_stained, wears_since_wash }
import ./outfits { is_ready }
import ./usage { obstacle }
import ./wardrobe { Wardrobe }

// A piece that she removed today is put away at once, unless it's in today's outfit.
pub fn is_offered(garment: Garment, entry: Entry, today: Day) -> Bool {
  is_put_away = garment.removed_on == today and entry.day == today
  entry.worn.has(garment.id) or (garment.can_be_logged(entry.day) and not is_put_away)
}

// A piece is in the first of these that fits. Its wears are those since its last wash.
pub type Condition =
  | at_cleaners
  | stained(last_marked: Day)
  | skips_laundry
  | dirty(wears: Int)
  | clean(wears: Int)

fn Condition.needs_washing(self) -> Bool { self is :stained(_) | :dirty(_) }

// The piece's condition on the morning of `day`, with that day's stains.
pub fn condition_on(wardrobe: Wardrobe, garment: Garment, day: Day) -> Condition {
  condition_after(wardrobe.log.before(day), garment, day)
}

fn condition_after(history: [Entry], garment: Garment, day: Day) -> Condition {
  spec is_home = not garment.trips.is_away(day)
  claim (result == :at_cleaners) == not is_home
  claim (result is :stained(_)) == (is_home and is_stained(history, garment, day))
  claim (result is :stained(_) | :dirty(_)) == (is_home and is_dirty(history, garment, day))

  if garment.trips.is_away(day) { return :at_cleaners }
  if is_stained(history, garment, day)
      and garment.stains.filter(it => it <= day).max() is some(last_marked) {
    return :stained(last_marked)
  }

  if not garment.is_laundered(day) { return :skips_laundry }
  wears = wears_since_wash(history, garment, day)
  if garment.is_dirty_after(wears, day) { :dirty(wears) } else { :clean(wears) }
}

// The kept pieces that are waiting for a wash once `day` is over, and its washing is done.
pub fn basket_by_night(wardrobe: Wardrobe, day: Day) -> List<(Garment, Condition)> {
  history = wardrobe.log.before(day + 1)
  wardrobe.kept()
    .map(garment => (garment, condition_after(history, garment, day)))
    .filter(((_, condition)) => condition.needs_washing())
}

// Why a piece isn't ready to wear. If there are several reasons, the first is given.
pub table Hitch | label: Str {
  removed       | "Removed"
  at_cleaners   | "At the cleaner's"
  stained       | "Stained"
  out_of_season | "Out of season"
  dirty         | "In the laundry"
  unsuited      | "Not for this day"
}

// This is none if the piece is ready on the morning of the entry's day.
pub fn hitch_on(wardrobe: Wardrobe, garment: Garment, entry: Entry) -> Hitch? {
  claim (result is none)
    == is_ready(garment, wardrobe.log.before(entry.day), entry, wardrobe.settings)

  condition = condition_on(wardrobe, garment, entry.day)
  match try obstacle(garment, entry, wardrobe.settings, not condition.needs_washing()) {
    :not_owned => :removed
    :at_cleaners => :at_cleaners
    _ if condition is :stained(_) => :stained
    :out_of_season => :out_of_season
    :dirty => :dirty
    else => :unsuited
  }
}
