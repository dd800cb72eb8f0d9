// Everything that's saved: the clothes, the log and a few settings.
import json { Json }
import unicode
import ./days { Day, weekday_of }
import ./garment { Absence, Details, Garment, Id, Reach, limit_after_edit }
import ./log { Entry, Log }
import ./settings { Settings }
import ./trips { Refusal, Trip, can_add }
import ./undo { Loss, loss_of }

part proofs/wardrobe

pub type Wardrobe {
  pub readonly garments: List<Garment>,
  pub readonly log: Log,
  pub readonly settings: Settings,
}
  // A garment's id is its place in the list, which it keeps even after it's removed.
  claim every i, garment in @garments { garment.id == i }
  // So every piece of every outfit can always be looked up.
  claim every entry in @log.entries {
    every id in entry.worn { 0 <= id < @garments.size }
  }
  // And so can every piece of every load.
  claim every entry in @log.entries {
    every id in entry.load { 0 <= id < @garments.size }
  }
  // Only saving a day or undoing that changes the log, and no garment is ever deleted.
  claim every method except [record, undo] { identical(@log, old @log) }
  claim every method { @garments.size >= old @garments.size }
  // The seasons and the days of ownership decide the passes, so neither changes in passing.
  claim every method except [configure] { identical(@settings, old @settings) }

pub Wardrobe is Json

pub data NotOwned { id: Id }
pub data WornEarlier { day: Day }

pub fn Wardrobe.new() -> Wardrobe { Wardrobe { garments: [], log: Log(), settings: Settings {} } }

pub fn Wardrobe.configure(edit self, take settings: Settings) {
  claim identical(@garments, old @garments)

  @settings = settings
}

// The garments that haven't been removed.
pub fn Wardrobe.kept(self) -> List<Garment> {
  @garments.filter(garment => not garment.is_removed())
}

// How many kept garments have this name, whatever its capitals.
pub fn Wardrobe.count_named(self, name: Str) -> Int {
  @kept().count(garment => unicode.name_key(garment.details.name) == unicode.name_key(name))
}

// The pieces of a day's outfit, once each, whether or not they've since been removed.
pub fn Wardrobe.outfit(self, entry: Entry) -> List<Garment> {
  claim every piece in result { entry.worn.has(piece.id) }
  claim if @log.entries.has(entry) {
    every id in entry.worn { result.has(@garments[id]) }
  }

  @garments.filter(garment => entry.worn.has(garment.id))
}

pub fn Wardrobe.add(edit self, take details: Details) -> Id {
  claim @garments == old @garments + [Garment { id: result, details }]
  claim identical(@log, old @log)

  id = @garments.size
  @garments.push(Garment { id, details })
  id
}

// Fails if the log has the garment worn before the day that she now says she got it.
pub fn Wardrobe.describe(edit self, id: Id, take details: Details, reach: Reach) {
  claim identical(@log, old @log)
  claim fails
    == (details.owned_since is some(since)
      and any entry in old @log.entries { entry.day < since and entry.worn.has(id) })
  claim if fails { identical(self, old self) } else { @garments[id].details == details }

  claim if succeeds {
    every day: Day {
      @garments[id].wears_per_wash_on(day)
        == limit_after_edit(old @garments[id], details, reach, day)
    }
  }

  // An edit forgets no removal, and touches no other garment.
  claim every i, was in old @garments {
    @garments[i]
      == if i == id {
        Garment {
          ..was,
          details: @garments[id].details,
          earlier_limits: @garments[id].earlier_limits,
        }
      } else {
        was
      }
  }

  if details.owned_since is some(since)
      and @log.before(since).first_where(entry => entry.worn.has(id)) is some(first) {
    fail WornEarlier { day: first.day }
  }

  @garments[id].describe(details, reach)
}

// The garment isn't hers from `today` on. Removing it a second time changes nothing.
pub fn Wardrobe.remove(edit self, id: Id, today: Day) {
  claim @garments[id].is_removed()
  claim @garments[id].removed_on == (old @garments[id].removed_on else today)
  claim if not old @garments[id].is_removed() { not @garments[id].is_owned(today) }

  // Every past outfit has the same pieces, and each of those looks as it did.
  claim identical(@log, old @log)
  claim every i, was in old @garments { @garments[i].details == was.details }
  claim every i, was in old @garments { i == id or @garments[i] == was }

  // Its notes are left alone.
  claim @garments[id] == Garment { ..old @garments[id], removed_on: @garments[id].removed_on }

  // It was hers on just the same earlier days, so its history stands too.
  claim every day: Day {
    day >= today or @garments[id].is_owned(day) == old @garments[id].is_owned(day)
  }

  if not @garments[id].is_removed() { @garments[id].removed_on = today }
}

// The garment is hers again from `today`, and the days while it was gone are remembered.
pub fn Wardrobe.bring_back(edit self, id: Id, today: Day) {
  claim not @garments[id].is_removed()
  claim identical(@log, old @log)
  claim every i, was in old @garments { @garments[i].details == was.details }
  claim every i, was in old @garments { i == id or @garments[i] == was }
  claim @garments[id]
    == Garment { ..old @garments[id], removed_on: none, absences: @garments[id].absences }
  claim every day: Day {
    day >= today or @garments[id].is_owned(day) == old @garments[id].is_owned(day)
  }

  // From today it's as if it had never been removed.
  claim every day: Day {
    day < today
      or @garments[id].is_owned(day)
        == Garment { ..old @garments[id], removed_on: none }.is_owned(day)
  }

  removed = @garments[id].removed_on else return
  if removed < today {
    @garments[id].absences.push(Absence { from: removed, until: today })
  }

  @garments[id].removed_on = none
}

// Marks the garment as stained on a day when she could log it.
pub fn Wardrobe.mark_stain(edit self, id: Id, day: Day) {
  claim succeeds == old @can_log(id, day)
  claim if fails {
    identical(self, old self)
  } else {
    every other: Day {
      @garments[id].stains.has(other) == (other == day or old @garments[id].stains.has(other))
    }
  }

  claim every i, was in old @garments {
    @garments[i] == if i == id { Garment { ..was, stains: @garments[id].stains } } else { was }
  }

  if not @can_log(id, day) { fail NotOwned { id } }
  @garments[id].stains.push_unique(day)
}

// A mark can be taken back even if the garment's dates have since changed.
pub fn Wardrobe.unmark_stain(edit self, id: Id, day: Day) {
  claim fails == not (0 <= id < @garments.size)
  claim every i, was in old @garments {
    @garments[i]
      == if i == id {
        Garment { ..was, stains: was.stains.filter(it => it != day) }
      } else {
        was
      }
  }

  if @garments.get(id) is none { fail NotOwned { id } }
  @garments[id].stains.retain(it => it != day)
}

pub fn Wardrobe.send_to_cleaners(edit self, id: Id, trip: Trip, today: Day) {
  claim succeeds
    == (old @garments.get(id) is some(was)
      and was.is_owned(trip.sent)
      and can_add(was.trips, trip, today))
  claim if fails {
    identical(self, old self)
  } else {
    @garments[id].trips.all == old @garments[id].trips.all + [trip]
  }

  claim only_trips_changed(old @garments, @garments, id)

  if not (@garments.get(id)?.is_owned(trip.sent) else false) { fail Refusal.not_owned }
  @garments[id].trips.add(trip, today)
}

pub fn Wardrobe.collect(edit self, id: Id, back: Day, today: Day) {
  claim succeeds
    == (old @garments.get(id) is some(was)
      and was.trips.on(today) is some(trip)
      and trip.sent <= back <= today)
  claim if fails {
    identical(self, old self)
  } else {
    @garments[id].trips.came_back_on(back) and not @garments[id].trips.is_away(today)
  }

  claim only_trips_changed(old @garments, @garments, id)

  if @garments.get(id) is none { fail Refusal.not_away }
  @garments[id].trips.finish(back, today)
}

// If the garment has no such trip, there's nothing to do.
pub fn Wardrobe.cancel_trip(edit self, id: Id, trip: Trip) {
  claim if old @garments.get(id) is some(was) {
    @garments[id].trips.all == was.trips.all.filter(other => other != trip)
  }

  claim only_trips_changed(old @garments, @garments, id)

  if edit @garments.get(id) is some(garment) { garment.trips.cancel(trip) }
}

// So it's still hers at the same price, and no other garment is touched.
spec fn only_trips_changed(earlier: [Garment], later: [Garment], id: Id) -> Bool {
  later.size == earlier.size and every i, was in earlier {
    later[i] == if i == id { Garment { ..was, trips: later[i].trips } } else { was }
  }
}

// A copy whose log stops on the morning of `day`.
pub fn Wardrobe.as_it_was(take self, day: Day) -> Wardrobe {
  @log.rewind(day)
  self
}

// The day's entry. If it has none, this guesses that the weather has held.
pub fn Wardrobe.entry_on(self, day: Day) -> Entry {
  claim result.day == day
  claim every entry in @log.entries {
    if entry.day == day { result == entry }
  }

  // A guess never makes up an outfit or a wash.
  claim if every entry in @log.entries { entry.day != day } {
    result.worn.is_empty()
      and not result.is_laundry_day
      and result.load.is_empty()
      and (result.occasion == :work) == @settings.workdays.has(weekday_of(day))
  }

  @log.on(day) else Entry {
    day,
    weather: @log.before(day).last()?.weather else :mild,
    occasion: if @settings.is_workday(day) { :work } else { :casual },
    load: [],
  }
}

// Saves a day. A piece can join its outfit or its load only if she had it then, but one that's
// there can stay, and whatever she had on can be washed.
pub fn Wardrobe.record(edit self, take entry: Entry) {
  claim identical(@garments, old @garments)
  claim if fails { identical(self, old self) } else { @log.entries.has(entry) }
  claim every other in old @log.entries { other.day == entry.day or @log.entries.has(other) }
  claim every other in @log.entries { other == entry or (old @log.entries).has(other) }
  claim succeeds
    == (every id in entry.worn { old @can_log(id, entry.day) } and every id in entry.load {
      old @can_log(id, entry.day) or old @entry_on(entry.day).load.has(id)
    })

  already_loaded = @entry_on(entry.day).load
  for id in entry.worn {
    if not @can_log(id, entry.day) { fail NotOwned { id } }
  }

  for id in entry.load {
    if not (@can_log(id, entry.day) or already_loaded.has(id)) { fail NotOwned { id } }
  }

  @log.put(entry)
}

fn Wardrobe.can_log(self, id: Id, day: Day) -> Bool {
  claim result
    == (0 <= id < @garments.size
      and (@garments[id].can_be_logged(day) or @entry_on(day).worn.has(id)))

  garment = @garments.get(id) else return false
  garment.can_be_logged(day) or @entry_on(day).worn.has(id)
}

// Whether the day has just the pieces that the tap left it with, in any order.
pub fn Wardrobe.can_undo(self, loss: Loss) -> Bool {
  entry = @log.on(loss.day) else return false
  entry.worn.all(id => loss.after.has(id))
    and loss.after.all(id => entry.worn.has(id))
    and loss.before.all(id => 0 <= id < @garments.size)
}

// Gives the day its outfit back. The pieces were there, so their dates aren't asked about.
pub fn Wardrobe.undo(edit self, loss: Loss) -> Bool {
  claim result == old @can_undo(loss)
  claim if result {
    @log.entries.has(Entry { ..old @entry_on(loss.day), worn: loss.before })
  } else {
    identical(self, old self)
  }

  // It wipes out no later change, to this outfit, to another day or to a garment.
  claim if result {
    every id: Id { old @entry_on(loss.day).worn.has(id) == loss.after.has(id) }
  }

  claim every other in old @log.entries { other.day == loss.day or @log.entries.has(other) }
  claim every other in @log.entries { other.day == loss.day or (old @log.entries).has(other) }
  claim identical(@garments, old @garments)

  if not @can_undo(loss) { return false }
  @log.put(Entry { ..@entry_on(loss.day), worn: loss.before })
  true
}
