import ./closets { Closet }
import ./examples { piece, wearing }

test "a pile has the worn pieces of its shade, less what she has on or never washes" {
  var garments = [
    piece(0, :shirt), piece(1, :jeans), piece(2, :shirt), piece(3, :flats), piece(4, :tee),
    piece(5, :tee),
  ]
  garments[5].details.color = :mustard
  history = [wearing(1, [0, 1, 3, 4, 5])]

  // A laundry day on the same day makes no difference.
  today = wearing(2, [4], is_laundry_day: each(false, true))
  expect pile_of(:darks, garments, history, today).map(it => it.id) == [0, 1]
  expect pile_of(:lights, garments, history, today).map(it => it.id) == [5]
}

test "a pile has a stained piece that's never been worn, unless it skips the laundry" {
  garments = [piece(0, :shirt), piece(1, :flats)].map(it => Garment { ..it, stains: [2] })
  expect pile_of(:darks, garments, [], wearing(1, [])).is_empty()
  expect pile_of(:darks, garments, [], wearing(2, [])).map(it => it.id) == [0]
}

test "in any closet, the darks agree with a plain model" (seed: u64) {
  closet = Closet(seed)
  wardrobe = closet.wardrobe()
  for entry in closet.log.last_items(20) {
    expected = closet.ids().filter(
      id => closet.soil(id, entry.day, closet.log) != (0, false)
        and closet.limit_on(id, entry.day) is not none
        and not entry.worn.has(id)
        and not closet.is_at_cleaners(id, entry.day)
    )
    expect pile_of(:darks, wardrobe.garments, wardrobe.log.before(entry.day), entry)
        .map(it => it.id)
      == expected
  }
}
