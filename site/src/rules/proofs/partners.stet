part of partners

proof fn only_kept_partner(wardrobe: Wardrobe, ties: Ties) {
  require ties.partners == partners(wardrobe, ties.garment)

  spec kept = ties.kept_partners()
  claim if kept.size == 1 {
    wardrobe.garments.has(kept[0].garment)
      and is_last_partner(wardrobe, ties.garment, kept[0].garment)
  }

  claim every last in wardrobe.garments {
    if is_last_partner(wardrobe, ties.garment, last) { kept.size == 1 and kept[0].garment == last }
  }

  prove are_all_different(kept)
  prove every partner in kept {
    wardrobe.garments.has(partner.garment)
      and is_kept_partner(wardrobe, ties.garment, partner.garment)
  }

  prove every other in wardrobe.garments {
    if is_kept_partner(wardrobe, ties.garment, other) {
      any partner in kept { partner.garment == other }
    }
  }

  prove if kept.size > 1 { kept[0].garment.id != kept[1].garment.id }
}
