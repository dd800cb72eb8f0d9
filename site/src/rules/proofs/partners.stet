part of partners

proof fn only_kept_partner(wardrobe: Wardrobe, ties: Ties) {
  require ties.partners == partners(wardrobe, ties.garment)

  spec kept = ties.kept_partners()
  claim if kept.size == 1 {
    wardrobe.garments.has(kept[0].garment)
      and is_last_partner(wardrobe, ties.garment, kept[0].garment)
  }

  claim every last in wardrobe.garments {
    if is_last_partner(wardrobe, ties.garment, last) { kept.size == 1 and kept[0].garment == last }
  }

  prove are_all_different(kept)
  prove every partner in kept {
    wardrobe.garments.has(partner.garment)
      and is_kept_partner(wardrobe, ties.garment, partner.garment)
  }

  prove every other in wardrobe.garments {
    if is_kept_partner(wardrobe, ties.garment, other) {
      any partner in kept { partner.garment == other }
    }
  }

  prove if kept.size > 1 { kept[0].garment.id != kept[1].garment.id }
}

spec fn holds_the_outfits_before(outfits: [List<Id>], wardrobe: Wardrobe, until: Int) -> Bool {
  entries = wardrobe.log.entries
  until <= entries.size
    and (every at in 0..until {
      if intact_outfit(wardrobe, entries[at]) is some(ids) { outfits.has(ids) }
    })
    and every ids in outfits {
      any at in 0..until { intact_outfit(wardrobe, entries[at]) == ids }
    }
}

proof fn alike_outfits_are_equal(wardrobe: Wardrobe, one: Entry, other: Entry) {
  require is_intact(wardrobe, other)
  claim are_alike(wardrobe, one, other)
    == (intact_outfit(wardrobe, one) == intact_outfit(wardrobe, other))

  if are_alike(wardrobe, one, other) {
    filter_same(
      wardrobe.garments,
      piece => is_part_of(one, piece),
      piece => is_part_of(other, piece),
    )
  }
}

proof fn first_wearing_is_new(outfits: [List<Id>], wardrobe: Wardrobe, at: Size) {
  require at < wardrobe.log.entries.size and holds_the_outfits_before(outfits, wardrobe, at)

  spec entries = wardrobe.log.entries
  claim is_first_wearing(wardrobe, at)
    == (intact_outfit(wardrobe, entries[at]) is some(ids) and not outfits.has(ids))

  if is_intact(wardrobe, entries[at]) {
    prove every earlier in 0..at {
      are_alike(wardrobe, entries[earlier], entries[at])
        == (intact_outfit(wardrobe, entries[earlier]) == intact_outfit(wardrobe, entries[at]))
    } by {
      alike_outfits_are_equal(wardrobe, entries[earlier], entries[at])
    }
  }
}
