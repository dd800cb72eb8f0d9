// Marking a stain, and taking the mark back.
part of wardrobe

// Marks the garment as stained on a day when she could log it.
pub fn Wardrobe.mark_stain(edit self, id: Id, day: Day) {
  claim succeeds == old @can_log(id, day)
  claim if fails {
    identical(self, old self)
  } else {
    every other: Day {
      @garments[id].stains.has(other) == (other == day or old @garments[id].stains.has(other))
    }
  }

  claim every i, was in old @garments {
    @garments[i] == if i == id { Garment { ..was, stains: @garments[id].stains } } else { was }
  }

  if not @can_log(id, day) { fail NotOwned { id } }
  @garments[id].stains.push_unique(day)
}

// A mark can be taken back even if the garment's dates have since changed.
pub fn Wardrobe.unmark_stain(edit self, id: Id, day: Day) {
  claim fails == not (0 <= id < @garments.size)
  claim every i, was in old @garments {
    @garments[i]
      == if i == id {
        Garment { ..was, stains: was.stains.filter(it => it != day) }
      } else {
        was
      }
  }

  if @garments.get(id) is none { fail NotOwned { id } }
  @garments[id].stains.retain(it => it != day)
}
