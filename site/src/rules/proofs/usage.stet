// What must never happen to a garment's passes. The page calls none of these.
part of usage

// The harms that the brief names, stated without the rule above.
pub proof fn no_unfair_blame(wardrobe: Wardrobe, garment: Garment, at: Size) {
  require at < wardrobe.log.entries.size

  spec entries = wardrobe.log.entries
  spec is_blamed = fates(wardrobe, garment)[at] == :passed_over

  // It hadn't been bought yet, or had been removed.
  claim if garment.details.owned_since is some(since) and entries[at].day < since { not is_blamed }
  claim if garment.removed_on is some(removed) and entries[at].day >= removed { not is_blamed }

  // It had been removed then, though it's since been brought back.
  claim every absence in garment.absences {
    if absence.from <= entries[at].day < absence.until { not is_blamed }
  }

  // It wasn't hers the day before, so she may have been dressed by the time that it came.
  claim every eve: Day {
    if eve + 1 == entries[at].day and not garment.is_owned(eve) { not is_blamed }
  }

  // It's for other seasons.
  claim if not garment.details.seasons.has(wardrobe.settings.season(entries[at].day)) {
    not is_blamed
  }

  // It's had all of that day's wears per wash since some day, and since then it's been in no load,
  // hasn't come back from the cleaner's, and she's had it on for every laundry day.
  claim every from in 0..at {
    if garment.wears_per_wash_on(entries[at].day) is some(limit)
        and entries[from..at].count(entry => entry.worn.has(garment.id)) >= limit
        and not garment.trips.cleaned(entries[from].day, entries[at].day)
        and every i in from..at { not entries[i].load.has(garment.id) }
        and every i in from + 1..at {
          not entries[i].is_laundry_day or entries[i].worn.has(garment.id)
        } {
      not is_blamed
    }
  }

  // It was at the cleaner's, or had only come back that day.
  claim every trip in garment.trips.all {
    if trip.sent <= entries[at].day <= (trip.back else entries[at].day) { not is_blamed }
  }

  // It was stained by then, and hasn't since been cleaned or in a load. Nor has a laundry day taken
  // it, since she's had it on for each, or it skips the laundry.
  claim every stain in garment.stains {
    if stain <= entries[at].day
        and not garment.trips.cleaned(stain, entries[at].day)
        and every entry in entries[..at] {
          entry.day < stain
            or (not entry.load.has(garment.id)
              and (not entry.is_laundry_day
                or entry.worn.has(garment.id)
                or garment.wears_per_wash_on(entry.day) is none))
        } {
      not is_blamed
    }
  }

  // The log is in order, so a return after any of those wears is a return after the first.
  prove every from in 0..at {
    every i in from..at {
      if garment.trips.cleaned(entries[i].day, entries[at].day) {
        garment.trips.cleaned(entries[from].day, entries[at].day)
      }
    }
  }

  prove every from in 0..at {
    if garment.wears_per_wash_on(entries[at].day) is some(limit)
        and entries[from..at].count(entry => entry.worn.has(garment.id)) >= limit
        and not garment.trips.cleaned(entries[from].day, entries[at].day)
        and every i in from..at { not entries[i].load.has(garment.id) }
        and every i in from + 1..at {
          not entries[i].is_laundry_day or entries[i].worn.has(garment.id)
        } {
      is_dirty(entries[..at], garment, entries[at].day)
    }
  }
}

// A change of wears per wash leaves the answer for each earlier day as it was.
pub fn a_new_limit_alters_no_earlier_day(
  take wardrobe: Wardrobe,
  id: Id,
  wears_per_wash: WearLimit?,
  today: Day,
  at: Size,
) -> Bool {
  require 0 <= id < wardrobe.garments.size
  require at < wardrobe.log.entries.size and wardrobe.log.entries[at].day < today
  claim result

  spec was = wardrobe.garments[id]
  answer = fates(wardrobe, wardrobe.garments[id])[at]
  details = Details { ..wardrobe.garments[id].details, wears_per_wash }
  wardrobe.describe(id, details, :from(today)) catch _ { return true }

  spec entries = wardrobe.log.entries
  proof same_limits_same_dirt(entries[..at], was, wardrobe.garments[id], entries[at].day)
  fates(wardrobe, wardrobe.garments[id])[at] == answer
}

proof fn same_limits_same_dirt(history: [Entry], was: Garment, now: Garment, day: Day) {
  require now.id == was.id and now.stains == was.stains and now.trips == was.trips
  require now.wears_per_wash_on(day) == was.wears_per_wash_on(day)
  require every entry in history {
    now.wears_per_wash_on(entry.day) == was.wears_per_wash_on(entry.day)
  }

  claim is_dirty(history, now, day) == is_dirty(history, was, day)
}
