// Giving a day back the outfit that a tap took from it.
part of wardrobe

// Whether the day has just the pieces that the tap left it with, in any order.
pub fn Wardrobe.can_undo(self, loss: Loss) -> Bool {
  entry = @log.on(loss.day) else return false
  entry.worn.all(id => loss.after.has(id))
    and loss.after.all(id => entry.worn.has(id))
    and loss.before.all(id => 0 <= id < @garments.size)
}

// Gives the day its outfit back. The pieces were there, so their dates aren't asked about.
pub fn Wardrobe.undo(edit self, loss: Loss) -> Bool {
  claim result == old @can_undo(loss)
  claim if result {
    @log.entries.has(Entry { ..old @entry_on(loss.day), worn: loss.before })
  } else {
    identical(self, old self)
  }

  // It wipes out no later change, to this outfit, to another day or to a garment.
  claim if result {
    every id: Id { old @entry_on(loss.day).worn.has(id) == loss.after.has(id) }
  }

  claim every other in old @log.entries { other.day == loss.day or @log.entries.has(other) }
  claim every other in @log.entries { other.day == loss.day or (old @log.entries).has(other) }
  claim identical(@garments, old @garments)

  if not @can_undo(loss) { return false }
  @log.put(Entry { ..@entry_on(loss.day), worn: loss.before })
  true
}
