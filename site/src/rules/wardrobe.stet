// Everything that's saved: the clothes, the log and a few settings. The ways to change it are in
// wardrobe/, and each has to keep the type's claims.
import json { Json }
import unicode
import ./days { Day, weekday_of }
import ./garment { Absence, Details, Garment, Id, Reach, limit_after_edit }
import ./log { Entry, Log }
import ./settings { Settings }
import ./trips { Refusal, Trip, can_add }
import ./undo { Loss, loss_of }

part wardrobe/garments, wardrobe/stains, wardrobe/cleaners, wardrobe/entries, wardrobe/undoing
part proofs/wardrobe

pub type Wardrobe {
  pub readonly garments: List<Garment>,
  pub readonly log: Log,
  pub readonly settings: Settings,
}
  // A garment's id is its place in the list, which it keeps even after it's removed.
  claim every i, garment in @garments { garment.id == i }
  // So every piece of every outfit can always be looked up.
  claim every entry in @log.entries {
    every id in entry.worn { 0 <= id < @garments.size }
  }
  // And so can every piece of every load.
  claim every entry in @log.entries {
    every id in entry.load { 0 <= id < @garments.size }
  }
  // Only saving a day or undoing that changes the log, and no garment is ever deleted.
  claim every method except [record, undo] { identical(@log, old @log) }
  claim every method { @garments.size >= old @garments.size }
  // The seasons and the days of ownership decide the passes, so neither changes in passing.
  claim every method except [configure] { identical(@settings, old @settings) }

pub Wardrobe is Json

pub data NotOwned { id: Id }

pub fn Wardrobe.new() -> Wardrobe { Wardrobe { garments: [], log: Log(), settings: Settings {} } }

pub fn Wardrobe.configure(edit self, take settings: Settings) {
  claim identical(@garments, old @garments)

  @settings = settings
}
