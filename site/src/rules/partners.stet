// Which pieces are worn together, which hold many outfits up, and which have been left alone.
import ./garment { Garment, Id }
import ./kinds { Shelf }
import ./log { Entry }
import ./wardrobe { Wardrobe }

// Whether a piece from the second shelf is a partner to one from the first. A skirt whose only
// blouse has gone is stranded, even though the boots that she wore with both are still there.
table partners_with(own: Shelf, other: Shelf) -> Bool {
  :tops                       | :bottoms or :dresses          => true
  :bottoms                    | :tops or :dresses             => true
  :dresses                    | :shoes                        => true
  :layers or :coats or :shoes | :tops or :bottoms or :dresses => true
  _                           | _                             => false
}

pub data Partner { garment: Garment, days_together: Int }

// Every partner that the garment has had, removed or not, with the most frequent first.
pub fn partners(wardrobe: Wardrobe, garment: Garment) -> List<Partner> {
  outings = wardrobe.log.entries.filter(entry => entry.worn.has(garment.id))
  wardrobe.garments
    .filter(other => partners_with(garment.shelf(), other.shelf()))
    .map(other => Partner {
      garment: other,
      days_together: outings.count(entry => entry.worn.has(other.id)),
    })
    .filter(partner => partner.days_together > 0)
    .sorted_by(partner => -partner.days_together)
}

// The different outfits that she has worn and still has every piece of, each as its sorted ids.
pub fn intact_outfits(wardrobe: Wardrobe) -> List<List<Id>> {
  var outfits = Set<List<Id>>()
  for entry in wardrobe.log.entries {
    // A coat comes off at the door, so it doesn't make another outfit.
    pieces = wardrobe.outfit(entry).filter(piece => piece.shelf() != :coats)
    is_dressed =
      pieces.any(piece => piece.covers(:top)) and pieces.any(piece => piece.covers(:bottom))
    if is_dressed and not pieces.any(piece => piece.is_removed()) {
      outfits.add(pieces.map(piece => piece.id).sorted())
    }
  }

  outfits.into_list()
}

// How one kept garment is tied to the others.
pub data Ties { garment: Garment, partners: List<Partner>, outfit_count: Int }

pub fn Ties.kept_partners(self) -> List<Partner> {
  @partners.filter(partner => not partner.garment.is_removed())
}

// A piece that has never had a partner hasn't lost any.
pub fn Ties.is_stranded(self) -> Bool {
  claim result
    == (@partners.size > 0 and every partner in @partners { partner.garment.is_removed() })

  not @partners.is_empty() and @kept_partners().is_empty()
}

// There are ties for each kept garment.
pub data Network { ties: List<Ties>, outfit_count: Int }

pub fn network(wardrobe: Wardrobe) -> Network {
  outfits = intact_outfits(wardrobe)
  Network {
    ties: wardrobe.kept().map(garment => Ties {
      garment,
      partners: partners(wardrobe, garment),
      outfit_count: outfits.count(outfit => outfit.has(garment.id)),
    }),
    outfit_count: outfits.size,
  }
}

pub fn Network.ties_of(self, id: Id) -> Ties? { @ties.first_where(it => it.garment.id == id) }

// The pieces that several outfits depend on, with the most needed first.
pub fn Network.linchpins(self) -> List<Ties> {
  @ties.filter(it => it.outfit_count >= 2).sorted_by(it => -it.outfit_count)
}

pub fn Network.stranded(self) -> List<Ties> { @ties.filter(it => it.is_stranded()) }

// The pieces that are one removal away from being stranded.
pub fn Network.fragile(self) -> List<Ties> { @ties.filter(it => it.kept_partners().size == 1) }

// The garments whose last partner is this one.
pub fn Network.stranded_without(self, id: Id) -> List<Garment> {
  @fragile().filter(it => it.kept_partners()[0].garment.id == id).map(it => it.garment)
}
