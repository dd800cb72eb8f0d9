import ./closets { Closet }
import ./examples { wardrobe_of, wearing, with_log }

const shirt = 0
const blouse = 1
const jeans = 2
const skirt = 3
const boots = 4
const coat = 5
const dress = 6

fn worn_as(outfits: [List<Id>]) -> Wardrobe {
  wardrobe = wardrobe_of([:shirt, :blouse, :jeans, :skirt, :boots, :coat, :dress])
  with_log(wardrobe, List.filled_by(outfits.size, day => wearing(day, outfits[day])))
}

fn ids(ties: [Ties]) -> List<Id> { ties.map(it => it.garment.id) }

test "an outfit counts once, in any order and under any coat, and half of one doesn't count" {
  wardrobe = worn_as([[shirt, jeans, boots], [coat, boots, jeans, shirt], [dress], [shirt, boots]])
  expect intact_outfits(wardrobe) == [[shirt, jeans, boots], [dress]]
}

test "linchpins are ranked by different outfits, and not by wears" {
  found = network(worn_as([
    [dress],
    [dress],
    [dress],
    [dress],
    [shirt, jeans],
    [blouse, jeans],
    [blouse, jeans, boots],
  ]))
  expect found.outfit_count == 4
  expect found.linchpins().map(it => (it.garment.id, it.outfit_count)) == [(jeans, 3), (blouse, 2)]
}

test "a skirt is stranded when its only top goes, until it finds another" {
  var wardrobe = worn_as([[blouse, skirt, boots], [blouse, jeans, boots], [shirt, jeans, boots]])
  expect network(wardrobe).stranded().is_empty()
  wardrobe.remove(blouse, 3)
  expect ids(network(wardrobe).stranded()) == [skirt]
  wardrobe.record(wearing(3, [shirt, skirt]))
  expect network(wardrobe).stranded().is_empty()
}

type Piece = Int where 0 <= it <= 6

test "what a removal is said to cost is what it does cost" (
  outfits: List<List<Piece>>,
  earlier: Piece,
  going: Piece,
) {
  var wardrobe = worn_as(outfits.map(outfit => outfit.map(id => Int(id))))
  if earlier != going { wardrobe.remove(earlier, 9999) }
  before = network(wardrobe)
  wardrobe.remove(going, 9999)
  after = network(wardrobe)

  expect before.outfit_count - after.outfit_count == before.ties_of(going)?.outfit_count
  newly_stranded = ids(after.stranded()).filter(id => not ids(before.stranded()).has(id))
  expect before.stranded_without(going).map(it => it.id) == newly_stranded
}

test "in any closet, the partners, the stranded and those down to one agree with a plain model" (
  seed: u64,
) {
  closet = Closet(seed)
  found = network(closet.wardrobe())
  kept = closet.ids().filter(id => closet.is_kept(id))
  expect ids(found.ties) == kept

  var stranded = List<Id>(), last_partners = List<(Id, Id)>()
  for i, id in kept {
    had = closet.partners(id)
    expect found.ties[i].partners.map(it => (it.garment.id, it.days_together)) == had

    left = had.filter(it => closet.is_kept(it.0))
    if left.is_empty() and not had.is_empty() { stranded.push(id) }
    if left is [(last, _)] { last_partners.push((id, last)) }
  }

  expect ids(found.stranded()) == stranded
  expect ids(found.fragile()) == last_partners.map(it => it.0)
  for id in closet.ids() {
    expect found.stranded_without(id).map(it => it.id)
      == last_partners.filter(it => it.1 == id).map(it => it.0)
  }
}

test "in any closet, the outfits that depend on each piece agree with a plain model" (seed: u64) {
  closet = Closet(seed)
  var outfits = List<List<Id>>()
  for entry in closet.log {
    outfit = entry.worn.filter(id => closet.items[id].sort != :raincoat).sorted()
    is_dressed = not closet.lacks(outfit, :mild).any(layer => layer != "shoes")
    if is_dressed and outfit.all(id => closet.is_kept(id)) { outfits.push_unique(outfit) }
  }

  counts = closet.ids()
    .filter(id => closet.is_kept(id))
    .map(id => (id, outfits.count(outfit => outfit.has(id))))

  found = network(closet.wardrobe())
  expect found.outfit_count == outfits.size
  expect found.ties.map(it => (it.garment.id, it.outfit_count)) == counts
  expect found.linchpins().map(it => (it.garment.id, it.outfit_count))
    == counts.filter(it => it.1 > 1).sorted_by(it => (-it.1, it.0))
}
