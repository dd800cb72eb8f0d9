// What became of a garment on each day of the log, and how often it was worn or passed over.
import ./days { Day }
import ./garment { Details, Garment, Id, Money, WearLimit }
import ./log { Entry, is_dirty, last_wash, wears_since_wash }
import ./settings { Settings }
import ./trips { is_during }
import ./wardrobe { Wardrobe }

part proofs/usage

pub table Fate  | label: Str {
  worn          | "Worn"
  passed_over   | "Passed over"
  dirty         | "In the laundry"
  unsuited      | "Wrong weather or occasion"
  out_of_season | "Out of season"
  not_owned     | "Not yours then"
  at_cleaners   | "At the cleaner's"
  just_back     | "Back from the cleaner's"
  no_outfit     | "No outfit logged"
}

// Why a garment couldn't be chosen on the entry's day, or none if it was clean and suitable.
pub fn obstacle(garment: Garment, entry: Entry, settings: Settings, is_clean: Bool) -> Fate? {
  if not garment.is_owned(entry.day) { return :not_owned }
  if garment.trips.is_away(entry.day) { return :at_cleaners }
  if not garment.is_in_season(settings.season(entry.day)) { return :out_of_season }
  if not is_clean { return :dirty }
  if not garment.suits(entry.weather, entry.occasion) { return :unsuited }
  none
}

fn fate(garment: Garment, entry: Entry, settings: Settings, is_clean: Bool) -> Fate {
  if entry.worn.has(garment.id) { return :worn }
  if not entry.has_outfit() { return :no_outfit }

  // The log has no times, so she may have been dressed before it came.
  if garment.came_on(entry.day) { return :not_owned }
  if obstacle(garment, entry, settings, is_clean) is some(reason) { return reason }
  if garment.trips.came_back_on(entry.day) { :just_back } else { :passed_over }
}

// The brief's rule, for the entry at one place in the log.
spec fn was_passed_over(wardrobe: Wardrobe, garment: Garment, at: Int) -> Bool {
  entry = wardrobe.log.entries[at]
  entry.has_outfit()
    and not entry.worn.has(garment.id)
    and garment.is_owned(entry.day)
    and not garment.came_on(entry.day)
    and every trip in garment.trips.all { not is_during(trip, entry.day) }
    and garment.details.seasons.has(wardrobe.settings.season(entry.day))
    and garment.details.weathers.has(entry.weather)
    and garment.details.occasions.has(entry.occasion)
    and not is_dirty(wardrobe.log.entries[..at], garment, entry.day)
}

spec fn is_true_of(reason: Fate, wardrobe: Wardrobe, garment: Garment, at: Int) -> Bool {
  entry = wardrobe.log.entries[at]
  match reason {
    :no_outfit => entry.worn.is_empty()
    :not_owned => not garment.is_owned(entry.day) or garment.came_on(entry.day)
    :out_of_season => not garment.details.seasons.has(wardrobe.settings.season(entry.day))
    :dirty => is_dirty(wardrobe.log.entries[..at], garment, entry.day)
    :unsuited => not (garment.details.weathers.has(entry.weather)
      and garment.details.occasions.has(entry.occasion))
    :at_cleaners => any trip in garment.trips.all {
      is_during(trip, entry.day) and trip.back != entry.day
    }
    :just_back => any trip in garment.trips.all { trip.back == entry.day }
    :worn | :passed_over => true
  }
}

// There's a fate for each entry in the log.
pub fn fates(wardrobe: Wardrobe, garment: Garment) -> List<Fate> {
  claim result.size == wardrobe.log.entries.size
  claim every i, entry in wardrobe.log.entries {
    (result[i] == :worn) == entry.worn.has(garment.id)
  }

  claim every i in 0..result.size {
    (result[i] == :passed_over) == was_passed_over(wardrobe, garment, i)
  }

  // The reason that's given for not counting a day is true.
  claim every i in 0..result.size { is_true_of(result[i], wardrobe, garment, i) }

  // Its wears per wash only matter through whether it was dirty that morning.
  claim every i, entry in wardrobe.log.entries {
    is_clean = not is_dirty(wardrobe.log.entries[..i], garment, entry.day)
    result[i] == fate(garment, entry, wardrobe.settings, is_clean)
  }

  var found = List<Fate>(), wears = 0, washed: Day? = none
  entries = wardrobe.log.entries
  for at, entry in entries {
    // A running count saves looking back through the log on every day.
    invariant wears
      == if at == 0 {
        0
      } else {
        wears_since_wash(entries[..at], garment, entries[at - 1].day)
      }

    invariant washed == last_wash(entries[..at], garment)
    invariant every i in 0..at { is_true_of(found[i], wardrobe, garment, i) }

    if at > 0 and garment.trips.cleaned(entries[at - 1].day, entry.day) { wears = 0 }
    prove wears == wears_since_wash(entries[..at], garment, entry.day)

    is_clean = not garment.is_dirty_after(wears, entry.day)
      and not garment.is_stained_since(washed, entry.day)
    prove is_clean == not is_dirty(entries[..at], garment, entry.day)

    found.push(fate(garment, entry, wardrobe.settings, is_clean))
    if entry.worn.has(garment.id) { wears += 1 }
    if entry.washes(garment) { (wears, washed) = (0, entry.day) }
  }

  found
}

pub data Usage {
  garment: Garment,
  wears: Int,
  passes: Int,
  passes_in_a_row: Int,  // These are the ones since it was last worn.
  last_worn: Day?,
}

pub fn usage(wardrobe: Wardrobe, garment: Garment) -> Usage {
  claim result.garment == garment
  claim result.wears == wardrobe.log.entries.count(entry => entry.worn.has(garment.id))
  claim result.passes
    == range_list(0, wardrobe.log.entries.size).count(i => was_passed_over(wardrobe, garment, i))
  claim result.passes_in_a_row <= result.passes

  // A run starts after the last wear, and a day that doesn't count neither ends it nor adds to it.
  spec entries = wardrobe.log.entries
  claim if every entry in entries { not entry.worn.has(garment.id) } {
    result.last_worn is none and result.passes_in_a_row == result.passes
  }

  claim every last, entry in entries {
    if entry.worn.has(garment.id)
        and every i in last + 1..entries.size { not entries[i].worn.has(garment.id) } {
      result.last_worn == entry.day
        and result.passes_in_a_row
          == range_list(last + 1, entries.size).count(i => was_passed_over(wardrobe, garment, i))
    }
  }

  history = fates(wardrobe, garment)
  last_wear = history.find_last(:worn)

  // Counting the fates from any day on counts the passes from that day on.
  prove every from in 0..=history.size {
    history[from..].count(it => it == :passed_over)
      == range_list(from, history.size).count(i => was_passed_over(wardrobe, garment, i))
  }

  prove if last_wear is some(at) {
    history[at..].count(it => it == :passed_over)
      == history[at + 1..].count(it => it == :passed_over)
  }

  Usage {
    garment,
    wears: history.count(it => it == :worn),
    passes: history.count(it => it == :passed_over),
    passes_in_a_row: history[(last_wear else 0)..].count(it => it == :passed_over),
    last_worn: last_wear.map(at => wardrobe.log.entries[at].day),
  }
}

// A piece is only called overlooked after this many chances in a row.
pub const patience = 5

// The kept garments that go on being passed over, with the longest run first.
pub fn overlooked(usages: [Usage]) -> List<Usage> {
  claim is_permutation(
    result,
    usages.filter(it => it.garment.removed_on is none and it.passes_in_a_row >= 5),
  )
  claim every later in 1..result.size {
    result[later - 1].passes_in_a_row >= result[later].passes_in_a_row
  }

  usages
    .filter(it => not it.garment.is_removed() and it.passes_in_a_row >= patience)
    .sorted_by(it => -it.passes_in_a_row)
}

// The kept garments that have a cost per wear, with the cheapest first.
pub fn by_cost_per_wear(usages: [Usage]) -> List<(Usage, Money)> {
  claim every row in result {
    usages.has(row.0)
      and row.0.garment.removed_on is none
      and row.0.garment.cost_per_wear(row.0.wears) == row.1
  }

  claim every it in usages {
    if it.garment.removed_on is none and it.garment.cost_per_wear(it.wears) is some(cost) {
      result.has((it, cost))
    }
  }

  claim every later in 1..result.size { result[later - 1].1 <= result[later].1 }

  usages
    .filter(it => not it.garment.is_removed())
    .filter_map(it => (it, try it.garment.cost_per_wear(it.wears)))
    .sorted_by(((_, cost)) => cost)
}
