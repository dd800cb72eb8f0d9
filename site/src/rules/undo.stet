// What has to be remembered to undo a tap that takes pieces out of an outfit.
import ./days { Day }
import ./garment { Id }
import ./log { Entry }

// A day's outfit before and after the tap. Other files can't make one up.
pub type Loss { pub readonly day: Day, pub readonly before: List<Id>, pub readonly after: List<Id> }

// What she loses if the entry's outfit becomes `after`. It's none if every piece stays on.
pub fn loss_of(entry: Entry, after: List<Id>) -> Loss? {
  claim (result is none) == every id in entry.worn { after.has(id) }
  claim if result is some(loss) {
    loss.day == entry.day and loss.before == entry.worn and loss.after == after
  }

  if entry.worn.all(id => after.has(id)) { return none }
  Loss { day: entry.day, before: entry.worn, after }
}
