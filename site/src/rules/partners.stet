// Which pieces are worn together, which hold many outfits up, and which have been left alone.
import ./garment { Garment, Id }
import ./kinds { Shelf }
import ./log { Entry }
import ./wardrobe { Wardrobe }

part proofs/partners

// Whether a piece from the second shelf is a partner to one from the first. A skirt whose only
// blouse has gone is stranded, even though the boots that she wore with both are still there.
table partners_with(own: Shelf, other: Shelf) -> Bool {
  :tops                       | :bottoms or :dresses          => true
  :bottoms                    | :tops or :dresses             => true
  :dresses                    | :shoes                        => true
  :layers or :coats or :shoes | :tops or :bottoms or :dresses => true
  _                           | _                             => false
}

spec fn are_partners(wardrobe: Wardrobe, own: Garment, other: Garment) -> Bool {
  partners_with(own.details.kind.shelf, other.details.kind.shelf)
    and any entry in wardrobe.log.entries { entry.worn.has(own.id) and entry.worn.has(other.id) }
}

pub data Partner { garment: Garment, days_together: Int }

// Every partner that the garment has had, removed or not, with the most frequent first.
pub fn partners(wardrobe: Wardrobe, garment: Garment) -> List<Partner> {
  claim every partner in result {
    wardrobe.garments.has(partner.garment)
      and are_partners(wardrobe, garment, partner.garment)
      and partner.days_together == wardrobe.log.entries.count(
        it => it.worn.has(garment.id) and it.worn.has(partner.garment.id)
      )
  }

  // None is left out, and none is listed twice.
  claim every other in wardrobe.garments {
    if are_partners(wardrobe, garment, other) {
      any partner in result { partner.garment == other }
    }
  }

  claim are_all_different(result)

  claim every later in 1..result.size {
    result[later - 1].days_together >= result[later].days_together
  }

  outings = wardrobe.log.entries.filter(entry => entry.worn.has(garment.id))
  others = wardrobe.garments.filter(other => partners_with(garment.shelf(), other.shelf()))
  prove every later in 0..others.size {
    every earlier in 0..later { others[earlier].id != others[later].id }
  }

  counted = others.map(other => Partner {
    garment: other,
    days_together: outings.count(entry => entry.worn.has(other.id)),
  })

  prove are_all_different(counted)

  found = counted.filter(partner => partner.days_together > 0)
  prove are_all_different(found)

  found.sorted_by(partner => -partner.days_together)
}

spec fn are_all_different(found: [Partner]) -> Bool {
  every i in 0..found.size {
    every j in 0..found.size { i == j or found[i].garment.id != found[j].garment.id }
  }
}

// The different outfits that she has worn and still has every piece of, each as its sorted ids.
pub fn intact_outfits(wardrobe: Wardrobe) -> List<List<Id>> {
  claim result.size == count_outfits(wardrobe, wardrobe.log.entries.size)
  claim every garment in wardrobe.garments {
    result.count(it => it.has(garment.id))
      == count_outfits_with(wardrobe, garment, wardrobe.log.entries.size)
  }

  var outfits = Set<List<Id>>()
  for at, entry in wardrobe.log.entries {
    invariant holds_the_outfits_before(outfits.keys(), wardrobe, at)
    invariant outfits.size == count_outfits(wardrobe, at)
    invariant every garment in wardrobe.garments {
      outfits.keys().count(it => it.has(garment.id)) == count_outfits_with(wardrobe, garment, at)
    }

    proof first_wearing_is_new(outfits.keys(), wardrobe, at)
    spec before = outfits.keys()
    if intact_outfit(wardrobe, entry) is some(ids) {
      outfits.add(ids)
      prove outfits.keys() == if before.has(ids) { before } else { before + [ids] }
      prove outfits.keys().has(ids) and every old_ids in before { outfits.keys().has(old_ids) }
    }
  }

  prove outfits.into_list() == outfits.keys()
  outfits.into_list()
}

// This is none if the day's outfit is only half of one, or if a piece of it has been removed.
fn intact_outfit(wardrobe: Wardrobe, entry: Entry) -> List<Id>? {
  claim (result is not none) == is_intact(wardrobe, entry)
  claim if result is some(ids) {
    every piece in wardrobe.garments { ids.has(piece.id) == is_part_of(entry, piece) }
  }

  pieces = worn_indoors(wardrobe, entry)
  is_dressed =
    pieces.any(piece => piece.covers(:top)) and pieces.any(piece => piece.covers(:bottom))
  if not is_dressed or pieces.any(piece => piece.is_removed()) { return none }
  ids = pieces.map(piece => piece.id)
  prove every piece in wardrobe.garments { ids.has(piece.id) == is_part_of(entry, piece) }
  ids.sorted()
}

// A coat comes off at the door, so it doesn't make another outfit.
fn worn_indoors(wardrobe: Wardrobe, entry: Entry) -> List<Garment> {
  claim identical(result, wardrobe.garments.filter(piece => is_part_of(entry, piece)))

  wardrobe.garments.filter(piece => entry.worn.has(piece.id) and piece.shelf() != :coats)
}

spec fn is_part_of(entry: Entry, garment: Garment) -> Bool {
  entry.worn.has(garment.id) and garment.details.kind.shelf != :coats
}

spec fn is_intact(wardrobe: Wardrobe, entry: Entry) -> Bool {
  (any piece in wardrobe.garments { is_part_of(entry, piece) and piece.details.kind.covers(:top) })
    and (any piece in wardrobe.garments {
      is_part_of(entry, piece) and piece.details.kind.covers(:bottom)
    })
    and every piece in wardrobe.garments {
      not is_part_of(entry, piece) or piece.removed_on is none
    }
}

spec fn are_alike(wardrobe: Wardrobe, one: Entry, other: Entry) -> Bool {
  every piece in wardrobe.garments { is_part_of(one, piece) == is_part_of(other, piece) }
}

// An outfit is counted at the first entry that has it, and so only once.
spec fn is_first_wearing(wardrobe: Wardrobe, at: Int) -> Bool {
  entries = wardrobe.log.entries
  0 <= at < entries.size
    and is_intact(wardrobe, entries[at])
    and every earlier in 0..at { not are_alike(wardrobe, entries[earlier], entries[at]) }
}

spec fn count_outfits(wardrobe: Wardrobe, until: Int) -> Int {
  range_list(0, until).count(at => is_first_wearing(wardrobe, at))
}

spec fn count_outfits_with(wardrobe: Wardrobe, garment: Garment, until: Int) -> Int {
  range_list(0, until)
    .count(at => is_first_wearing(wardrobe, at) and is_part_of(wardrobe.log.entries[at], garment))
}

// How one kept garment is tied to the others.
pub data Ties { garment: Garment, partners: List<Partner>, outfit_count: Int }

pub fn Ties.kept_partners(self) -> List<Partner> {
  @partners.filter(partner => not partner.garment.is_removed())
}

// A piece that has never had a partner hasn't lost any.
pub fn Ties.is_stranded(self) -> Bool {
  claim result
    == (@partners.size > 0 and every partner in @partners { partner.garment.is_removed() })

  not @partners.is_empty() and @kept_partners().is_empty()
}

// There are ties for each kept garment.
pub data Network { ties: List<Ties>, outfit_count: Int }

pub fn network(wardrobe: Wardrobe) -> Network {
  claim result.ties.map(it => it.garment) == wardrobe.garments.filter(it => it.removed_on is none)
  claim every ties in result.ties { ties.partners == partners(wardrobe, ties.garment) }
  claim result.outfit_count == count_outfits(wardrobe, wardrobe.log.entries.size)
  claim every ties in result.ties {
    ties.outfit_count == count_outfits_with(wardrobe, ties.garment, wardrobe.log.entries.size)
  }

  outfits = intact_outfits(wardrobe)
  Network {
    ties: wardrobe.kept().map(garment => Ties {
      garment,
      partners: partners(wardrobe, garment),
      outfit_count: outfits.count(outfit => outfit.has(garment.id)),
    }),
    outfit_count: outfits.size,
  }
}

pub fn Network.ties_of(self, id: Id) -> Ties? { @ties.first_where(it => it.garment.id == id) }

// The pieces that several outfits depend on, with the most needed first.
pub fn Network.linchpins(self) -> List<Ties> {
  claim is_permutation(result, @ties.filter(it => it.outfit_count > 1))
  claim every later in 1..result.size {
    result[later - 1].outfit_count >= result[later].outfit_count
  }

  @ties.filter(it => it.outfit_count >= 2).sorted_by(it => -it.outfit_count)
}

pub fn Network.stranded(self) -> List<Ties> { @ties.filter(it => it.is_stranded()) }

// The pieces that are one removal away from being stranded.
pub fn Network.fragile(self) -> List<Ties> { @ties.filter(it => it.kept_partners().size == 1) }

// The garments whose last partner is this one.
pub fn Network.stranded_without(self, id: Id) -> List<Garment> {
  @fragile().filter(it => it.kept_partners()[0].garment.id == id).map(it => it.garment)
}

// A kept piece is stranded just when it's had a partner, and each one that it had has been removed.
pub proof fn who_is_stranded(wardrobe: Wardrobe, ties: Ties) {
  require network(wardrobe).ties.has(ties)
  claim network(wardrobe).stranded().has(ties)
    == ((any other in wardrobe.garments { are_partners(wardrobe, ties.garment, other) })
      and every other in wardrobe.garments { not is_kept_partner(wardrobe, ties.garment, other) })

  prove ties.partners == partners(wardrobe, ties.garment)
  prove network(wardrobe).stranded().has(ties) == ties.is_stranded()
  prove if ties.partners.size > 0 {
    wardrobe.garments.has(ties.partners[0].garment)
      and are_partners(wardrobe, ties.garment, ties.partners[0].garment)
  }
}

// It's down to one partner just when it has one left, and that's the one that's named.
pub proof fn who_is_fragile(wardrobe: Wardrobe, ties: Ties) {
  require network(wardrobe).ties.has(ties)
  claim network(wardrobe).fragile().has(ties)
    == any last in wardrobe.garments { is_last_partner(wardrobe, ties.garment, last) }
  claim if network(wardrobe).fragile().has(ties) {
    is_last_partner(wardrobe, ties.garment, ties.kept_partners()[0].garment)
  }

  only_kept_partner(wardrobe, ties)
}

// She's warned of just the pieces that would lose their last partner with `going`.
pub proof fn who_would_be_stranded(wardrobe: Wardrobe, ties: Ties, going: Garment) {
  require network(wardrobe).ties.has(ties) and wardrobe.garments.has(going)
  claim network(wardrobe).stranded_without(going.id).has(ties.garment)
    == is_last_partner(wardrobe, ties.garment, going)

  spec found = network(wardrobe)
  prove every other in found.ties {
    if other.garment == ties.garment { other.kept_partners() == ties.kept_partners() }
  }

  prove found.stranded_without(going.id).has(ties.garment)
    == (ties.kept_partners().size == 1 and ties.kept_partners()[0].garment.id == going.id)
  only_kept_partner(wardrobe, ties)
}

spec fn is_kept_partner(wardrobe: Wardrobe, own: Garment, other: Garment) -> Bool {
  are_partners(wardrobe, own, other) and other.removed_on is none
}

spec fn is_last_partner(wardrobe: Wardrobe, own: Garment, last: Garment) -> Bool {
  every other in wardrobe.garments {
    is_kept_partner(wardrobe, own, other) == (other.id == last.id)
  }
}
