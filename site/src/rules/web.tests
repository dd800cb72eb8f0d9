import ./closets { Closet }
import ./examples { wardrobe_of, wearing }
import ./partners { network }

test "in any closet, the threads are the tops and bottoms that were worn together" (seed: u64) {
  closet = Closet(seed)
  wardrobe = closet.wardrobe()
  found = web(wardrobe, network(wardrobe))

  // A removed piece is drawn only as a partner of one that has none left.
  var drawn = closet.ids().filter(id => closet.is_kept(id))
  for id in copy drawn {
    had = closet.partners(id).map(it => it.0)
    if not had.any(other => closet.is_kept(other)) { drawn.extend(had) }
  }

  var threads = List<(Int, Int, Int)>()
  for top in closet.ids() {
    if closet.items[top].sort is not :tee | :sweater or not drawn.has(top) { continue }
    for (bottom, days) in closet.partners(top) {
      if closet.items[bottom].sort == :skirt and drawn.has(bottom) {
        threads.push((top, bottom, days))
      }
    }
  }

  expect found.threads
      .map(it => (found.tops[it.top].id, found.bottoms[it.bottom].id, it.days))
      .sorted()
    == threads.sorted()
  expect found.tops.size == Set.of(threads.map(it => it.0)).size
  expect found.bottoms.size == Set.of(threads.map(it => it.1)).size
}

test "of two removed tops, only the one that left a piece stranded is drawn" {
  (shirt, blouse, tee, jeans, skirt) = (0, 1, 2, 3, 4)
  var wardrobe = wardrobe_of([:shirt, :blouse, :tee, :jeans, :skirt])
  for day, (top, bottom) in [(shirt, jeans), (tee, jeans), (blouse, skirt)] {
    wardrobe.record(wearing(day, [top, bottom]))
  }

  for id in [blouse, tee] { wardrobe.remove(id, 3) }
  expect web(wardrobe, network(wardrobe)).tops.map(it => it.id) == [shirt, blouse]
}
