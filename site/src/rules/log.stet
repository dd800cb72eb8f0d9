// The daily log, and what it says about which clothes are clean.
import json { Json }
import ./days { Day }
import ./garment { Garment, Id }
import ./kinds { Occasion, Weather }

// One day. It may have no outfit, as when only the laundry was noted.
pub data Entry {
  key day: Day,
  weather: Weather,
  occasion: Occasion,
  worn: List<Id> = [],
  is_laundry_day: Bool = false,
  load: List<Id> = [],  // The pieces that she washed that night, besides any laundry day.
}

pub fn Entry.has_outfit(self) -> Bool { not @worn.is_empty() }

pub fn Entry.has_wash(self) -> Bool { @is_laundry_day or not @load.is_empty() }

// A load takes all that's in it. A laundry day leaves what she has on, and what skips the laundry.
pub fn Entry.washes(self, garment: Garment) -> Bool {
  @load.has(garment.id)
    or (@is_laundry_day and garment.is_laundered(@day) and not @worn.has(garment.id))
}

// The claims don't call `washes`, so that a slip there can't be in them too.
pub spec fn is_washed_on(entry: Entry, garment: Garment) -> Bool {
  if entry.load.has(garment.id) { return true }
  if entry.worn.has(garment.id) or garment.wears_per_wash_on(entry.day) is none { return false }
  entry.is_laundry_day
}

// The entries are in order, and no day has two.
pub type Log { pub readonly entries: List<Entry> = [] }
  claim every later in 1..@entries.size { @entries[later - 1].day < @entries[later].day }

pub Log is Json

pub fn Log.new() -> Log { Log {} }

// Where the day's entry is, or would go.
fn Log.place_of(self, day: Day) -> Size {
  claim result <= @entries.size
  claim every i, entry in @entries { (entry.day < day) == (i < result) }

  @entries.partition_point(entry => entry.day < day)
}

// All that had happened by the morning of `day`.
pub fn Log.before(self, day: Day) -> [Entry] {
  claim result == @entries[..result.size]
  claim every i, entry in @entries { (entry.day < day) == (i < result.size) }

  @entries[..@place_of(day)]
}

pub fn Log.on(self, day: Day) -> Entry? {
  claim if result is some(found) { found.day == day and @entries.has(found) }
  claim every entry in @entries {
    if entry.day == day { result == entry }
  }

  entry = try @entries.get(@place_of(day))
  if entry.day == day { entry } else { none }
}

// Forgets `day` and all that came after it.
pub fn Log.rewind(edit self, day: Day) {
  claim @entries == old @before(day)

  @entries.truncate(@place_of(day))
}

// Writes a day's entry, in place of any that it had.
pub fn Log.put(edit self, take entry: Entry) {
  claim @entries.has(entry)
  claim every other in old @entries { other.day == entry.day or @entries.has(other) }
  claim every other in @entries { other == entry or (old @entries).has(other) }

  at = @place_of(entry.day)
  if at < @entries.size and @entries[at].day == entry.day {
    @entries[at] = entry
  } else {
    @entries.insert(at, entry)
  }
}

// How often a garment has been worn since it was last washed or cleaned, on `day` after `history`.
pub fn wears_since_wash(history: [Entry], garment: Garment, day: Day) -> Int {
  washed_at = history.find_last_where(
    entry => entry.washes(garment) or garment.trips.cleaned(entry.day, day)
  ) else -1
  history[washed_at + 1..].count(entry => entry.worn.has(garment.id))
}

pub fn last_wash(history: [Entry], garment: Garment) -> Day? {
  history.last_where(entry => entry.washes(garment))?.day
}

// Whether it's dirty on `day`. `history` ends the night before, or with that day for how it will be
// once the washing is done.
pub fn is_dirty(history: [Entry], garment: Garment, day: Day) -> Bool {
  // A garment that's worn up to its limit stays dirty until it's washed or cleaned.
  claim every from in 0..history.size {
    if every i in from..history.size { not is_reset_after(history[i], garment, day) }
        and has_had_all_its_wears(history[from..], garment, day) {
      result
    }
  }

  // A stain makes it dirty, whatever its wears.
  spec has_stain = is_stained(history, garment, day)
  claim if has_stain { result }

  // Otherwise it's only dirty once it's had all its wears, and a wash gives them all back, even
  // that day's.
  claim if result and not has_stain { has_had_all_its_wears(history, garment, day) }

  claim every at, entry in history {
    if result and not has_stain and is_reset_after(entry, garment, day) {
      has_had_all_its_wears(history[at + 1..], garment, day)
    }
  }

  if is_stained(history, garment, day) { return true }

  // Shoes may never have been washed, so counting their wears would go through the whole log.
  garment.is_laundered(day) and garment.is_dirty_after(wears_since_wash(history, garment, day), day)
}

pub fn is_stained(history: [Entry], garment: Garment, day: Day) -> Bool {
  // A stain is there from its own day until a wash takes the garment, that day or later, or it
  // comes back from the cleaner's.
  spec has_one_left = any stain in garment.stains {
    stain <= day
      and not garment.trips.cleaned(stain, day)
      and every entry in history { entry.day < stain or not is_washed_on(entry, garment) }
  }

  claim if has_one_left { result }
  claim if result and is_in_order(history) { has_one_left }

  not garment.stains.is_empty() and garment.is_stained_since(last_wash(history, garment), day)
}

spec fn is_in_order(history: [Entry]) -> Bool {
  every later in 1..history.size { history[later - 1].day < history[later].day }
}

spec fn is_reset_after(entry: Entry, garment: Garment, day: Day) -> Bool {
  is_washed_on(entry, garment) or garment.trips.cleaned(entry.day, day)
}

// This doesn't call `is_dirty_after`, so that a slip there can't be in the claims too.
spec fn has_had_all_its_wears(days: [Entry], garment: Garment, day: Day) -> Bool {
  garment.wears_per_wash_on(day) is some(limit)
    and days.count(entry => entry.worn.has(garment.id)) >= limit
}
