// The wardrobe that's on show, and the ways to change it.
import storage
import ./clock
import ./rules/garment { Details, Id }
import ./rules/sample
import ./rules/usage { usage }
import ./rules/wardrobe { Wardrobe }

live own = storage.slot("wardrobe", Wardrobe(), area: :unsent)

// The sample is kept apart, and by one tab alone, so that playing with it can't touch her own.
live borrowed = storage.slot<Wardrobe?>("sample", none, area: :tab)

pub live is_sample = @borrowed.value is not none
pub live is_unreadable = @own.is_unreadable
pub live wardrobe = @borrowed.value else @own.value
pub live usages = @wardrobe.garments.map(garment => usage(@wardrobe, garment))

pub fn open_sample() { @borrowed.set(sample.sample(clock.today)) }

pub fn close_sample() { @borrowed.set(none) }

fn change<E>(make_change: pure fn(edit Wardrobe) fails E) fails E {
  if @is_sample {
    @borrowed.change(it => if edit it is some(wardrobe) { make_change(edit wardrobe) })
  } else {
    @own.change(make_change)
  }
}

pub fn add(details: Details) { change(it => _ = it.add(details)) }

pub fn describe(id: Id, details: Details) { change(it => it.describe(id, details)) }
