// The tops and bottoms in two columns, with a thread between each pair that's been worn together.
import ./garment { Garment }
import ./partners { Network, partners }
import ./wardrobe { Wardrobe }

// `top` and `bottom` are places in the two columns.
pub data Thread { top: Size, bottom: Size, days: Int }

pub data Web { tops: List<Garment>, bottoms: List<Garment>, threads: List<Thread> }

pub fn web(wardrobe: Wardrobe, network: Network) -> Web {
  // A removed piece is only drawn if it explains why a kept one is stranded.
  missed = network.stranded().flat_map(ties => ties.partners.map(it => it.garment.id))
  drawn = wardrobe.garments.filter(it => not it.is_removed() or missed.has(it.id))
  tops = drawn.filter(it => it.shelf() == :tops)
  bottoms = drawn
    .filter(it => it.shelf() == :bottoms and not ends_of(wardrobe, it, tops).is_empty())
    .sorted_by(it => -(network.ties_of(it.id)?.kept_partners().size else 0))

  // Each top goes level with the middle of its threads, so that few of them cross.
  rows = tops
    .map(top => (top, ends_of(wardrobe, top, bottoms)))
    .filter(((_, ends)) => not ends.is_empty())
    .sorted_by(((_, ends)) => 100 * ends.sum(it => Int(it.0)) / ends.size)

  var threads = List<Thread>()
  for top, (_, ends) in rows {
    for (bottom, days) in ends { threads.push(Thread { top, bottom, days }) }
  }

  Web { tops: rows.map(it => it.0), bottoms, threads }
}

// The places of the garment's partners in the other column, each with their days together.
fn ends_of(wardrobe: Wardrobe, garment: Garment, column: [Garment]) -> List<(Size, Int)> {
  partners(wardrobe, garment).filter_map(partner => {
    place: Size = try column.find_where(it => it.id == partner.garment.id)
    (place, partner.days_together)
  })
}
