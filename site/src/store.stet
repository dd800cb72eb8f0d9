// The wardrobe that's on show, and the ways to change it. A change that's refused fails, and the
// screen that asked for it says why.
import json
import storage
import ./clock
import ./rules/days { Day }
import ./rules/garment { Details, Garment, Id, Reach }
import ./rules/kinds { Occasion, Weather }
import ./rules/log { Entry }
import ./rules/partners
import ./rules/sample
import ./rules/settings { Settings }
import ./rules/trips { Trip }
import ./rules/undo { Loss, loss_of }
import ./rules/usage { usage }
import ./rules/wardrobe { Wardrobe }

live own = storage.slot("wardrobe", Wardrobe(), area: :unsent, shows_notice: false)

// The sample is kept apart, and by one tab alone, so that playing with it can't touch her own.
live borrowed = storage.slot<Wardrobe?>("sample", none, area: :tab, shows_notice: false)

// How often hers has been erased or replaced. A backup can look just like an edit, and this tells
// the other tabs which it was.
live replacements = storage.slot("replacements", 0, shows_notice: false)

pub live is_sample = @borrowed.value is not none
pub live is_unreadable = @own.is_unreadable

// Whether a reload would lose a change. One to the sample no longer matters once she's left it.
pub live is_unsaved = @own.has_failed or (@is_sample and @borrowed.has_failed)

pub live wardrobe = @borrowed.value else @own.value
live edition: Int? = if @is_sample { none } else { @replacements.value }
pub live usages = @wardrobe.garments.map(garment => usage(@wardrobe, garment))
pub live network = partners.network(@wardrobe)

pub fn open_sample() { @borrowed.set(sample.sample(clock.today)) }

pub fn close_sample() { @borrowed.set(none) }

// Another tab has changed what she was asked about, so her yes no longer applies.
pub data Outdated {}

pub fn replace_own(wardrobe: Wardrobe, asked_about: Wardrobe) {
  @own.change(it => {
    if it != asked_about { fail Outdated {} }
    it = wardrobe
  })

  @replacements.change(count => count += 1)
}

// Saved text that couldn't be read. The slot sets it aside when it next saves.
pub fn unread_text() -> Text? {
  Storage.get(:unsent, if @is_unreadable { "wardrobe" } else { "wardrobe.unread" })
}

// Deletes the text that the slot keeps of a wardrobe that it couldn't read, or read only in part.
pub fn erase_copies() {
  // Unreadable text already counts as an empty wardrobe, so the slot won't save one over it.
  if @is_unreadable {
    _ = Storage.set(:unsent, "wardrobe", json.encode(Wardrobe()))
  }

  for key in ["wardrobe.unread", "wardrobe.replaced"] { _ = Storage.set(:unsent, key, none) }
}

fn change<R: Owned, E>(make_change: pure fn(edit Wardrobe) -> R fails E) -> R fails E {
  if @is_sample {
    @borrowed.change(it => if edit it is some(wardrobe) {
      make_change(edit wardrobe)
    } else {
      panic("only this tab can close its sample")
    })
  } else {
    @own.change(make_change)
  }
}

// Makes a change to the clothes or the settings. Whatever is passed has to be proved to leave the
// log as it was.
fn change_beside_log<E>(make_change: pure fn(edit Wardrobe) fails E) fails E {
  change(it => {
    claim identical(it.log, old it.log)

    make_change(edit it)
  })
}

pub fn configure(make_change: pure fn(edit Settings)) {
  change_beside_log(it => {
    var settings = it.settings
    make_change(edit settings)
    it.configure(settings)
  })
}

pub fn add(details: Details) { change_beside_log(it => _ = it.add(details)) }

pub fn describe(id: Id, details: Details, reach: Reach) {
  change_beside_log(it => it.describe(id, details, reach))
}

pub fn remove(asked_about: Garment) {
  today = clock.today
  change_beside_log(it => {
    if it.garments.get(asked_about.id)?.details != asked_about.details { fail Outdated {} }
    it.remove(asked_about.id, today)
  })
}

pub fn bring_back(id: Id) {
  today = clock.today
  change_beside_log(it => it.bring_back(id, today))
}

pub fn send_to_cleaners(id: Id, trip: Trip) {
  today = clock.today
  change_beside_log(it => it.send_to_cleaners(id, trip, today))
}

pub fn collect(id: Id, back: Day) {
  today = clock.today
  change_beside_log(it => it.collect(id, back, today))
}

pub fn cancel_trip(asked_about: Garment, trip: Trip) {
  change_beside_log(it => {
    found = it.garments.get(asked_about.id) else fail Outdated {}
    if found.details != asked_about.details or not found.trips.all.has(trip) { fail Outdated {} }
    it.cancel_trip(asked_about.id, trip)
  })
}

pub fn set_stain(day: Day, id: Id, is_stained: Bool) {
  // A stain leaves the log alone.
  claim never uses Storage.set except [change_beside_log]

  change_beside_log(it => if is_stained {
    it.mark_stain(id, day)
  } else {
    it.unmark_stain(id, day)
  })
}

// Returns the entry as it was last saved. It fails if a piece joins the day that wasn't hers then.
fn change_day(day: Day, make_change: pure fn(edit Entry)) -> Entry {
  change(it => {
    // A tap changes no other day, and no garment.
    claim every entry in old it.log.entries { entry.day == day or it.log.entries.has(entry) }
    claim every entry in it.log.entries { entry.day == day or (old it.log.entries).has(entry) }
    claim identical(it.garments, old it.garments)

    was = it.entry_on(day)
    var entry = was
    make_change(edit entry)
    it.record(entry)
    was
  })
}

fn change_beside_pieces(day: Day, make_change: pure fn(edit Entry)) {
  _ = change_day(day, make_change) catch _ { panic("only a piece that joins a day is refused") }
}

pub fn set_weather(day: Day, weather: Weather) {
  change_beside_pieces(day, entry => entry.weather = weather)
}

pub fn set_occasion(day: Day, occasion: Occasion) {
  change_beside_pieces(day, entry => entry.occasion = occasion)
}

pub fn set_laundry(day: Day, is_done: Bool) {
  change_beside_pieces(day, entry => entry.is_laundry_day = is_done)
}

fn change_load(day: Day, make_change: pure fn(edit List<Id>)) {
  _ = change_day(day, entry => {
    // A load leaves the day's outfit and its laundry switch alone.
    claim entry == Entry { ..old entry, load: entry.load }

    make_change(edit entry.load)
  })
}

pub fn add_to_load(day: Day, ids: List<Id>) {
  change_load(day, load => for id in ids { load.push_unique(id) })
}

pub fn take_from_load(day: Day, id: Id) {
  change_load(day, load => load.retain(other => other != id)) catch _ {
    panic("only a piece that joins a day is refused")
  }
}

// A loss can only be undone in the wardrobe that it happened to.
pub type Undo { pub readonly loss: Loss, edition: Int? }

// Returns a way back, if that took any piece out of the outfit.
pub fn set_outfit(day: Day, ids: List<Id>) -> Undo? {
  @replacements.read_again()
  was = change_day(day, entry => entry.worn = ids)
  Undo { loss: try loss_of(was, ids), edition: @edition }
}

pub fn can_undo(step: Undo) -> Bool { step.edition == @edition and @wardrobe.can_undo(step.loss) }

// A tab that was asleep may have missed a change, so this goes by what's saved now.
pub fn undo(step: Undo) -> Bool {
  @replacements.read_again()
  step.edition == @edition and change(it => it.undo(step.loss))
}

pub fn add_to_outfit(day: Day, ids: List<Id>) {
  _ = change_day(day, entry => {
    // It takes nothing out, even a piece that another tab has only just put in.
    claim every id: Id {
      entry.worn.has(id) == ((old entry.worn).has(id) or ids.has(id))
    }

    claim entry == Entry { ..old entry, worn: entry.worn }

    for id in ids { entry.worn.push_unique(id) }
  })
}

pub fn set_worn(day: Day, id: Id, is_worn: Bool) {
  _ = change_day(day, entry => if is_worn {
    entry.worn.push_unique(id)
  } else {
    entry.worn.retain(other => other != id)
  })
}
