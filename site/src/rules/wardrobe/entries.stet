// Reading a day's entry, and saving it.
part of wardrobe

// A copy whose log stops on the morning of `day`.
pub fn Wardrobe.as_it_was(take self, day: Day) -> Wardrobe {
  @log.rewind(day)
  self
}

// The day's entry. If it has none, this guesses that the weather has held.
pub fn Wardrobe.entry_on(self, day: Day) -> Entry {
  claim result.day == day
  claim every entry in @log.entries {
    if entry.day == day { result == entry }
  }

  // A guess never makes up an outfit or a wash.
  claim if every entry in @log.entries { entry.day != day } {
    result.worn.is_empty()
      and not result.is_laundry_day
      and result.load.is_empty()
      and (result.occasion == :work) == @settings.workdays.has(weekday_of(day))
  }

  @log.on(day) else Entry {
    day,
    weather: @log.before(day).last()?.weather else :mild,
    occasion: if @settings.is_workday(day) { :work } else { :casual },
    load: [],
  }
}

// The pieces of a day's outfit, once each, whether or not they've since been removed.
pub fn Wardrobe.outfit(self, entry: Entry) -> List<Garment> {
  claim every piece in result { entry.worn.has(piece.id) }
  claim if @log.entries.has(entry) {
    every id in entry.worn { result.has(@garments[id]) }
  }

  @garments.filter(garment => entry.worn.has(garment.id))
}

// Saves a day. A piece can join its outfit or its load only if she had it then, but one that's
// there can stay, and whatever she had on can be washed.
pub fn Wardrobe.record(edit self, take entry: Entry) {
  claim identical(@garments, old @garments)
  claim if fails { identical(self, old self) } else { @log.entries.has(entry) }
  claim every other in old @log.entries { other.day == entry.day or @log.entries.has(other) }
  claim every other in @log.entries { other == entry or (old @log.entries).has(other) }
  claim succeeds
    == (every id in entry.worn { old @can_log(id, entry.day) } and every id in entry.load {
      old @can_log(id, entry.day) or old @entry_on(entry.day).load.has(id)
    })

  already_loaded = @entry_on(entry.day).load
  for id in entry.worn {
    if not @can_log(id, entry.day) { fail NotOwned { id } }
  }

  for id in entry.load {
    if not (@can_log(id, entry.day) or already_loaded.has(id)) { fail NotOwned { id } }
  }

  @log.put(entry)
}

fn Wardrobe.can_log(self, id: Id, day: Day) -> Bool {
  claim result
    == (0 <= id < @garments.size
      and (@garments[id].can_be_logged(day) or @entry_on(day).worn.has(id)))

  garment = @garments.get(id) else return false
  garment.can_be_logged(day) or @entry_on(day).worn.has(id)
}
