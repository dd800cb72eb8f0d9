import ./examples { piece, wearing }

test "days that are written in any order are kept in order, once each" {
  var log = Log()
  for entry in [wearing(5, [1]), wearing(3, [2]), wearing(9, [3]), wearing(3, [4])] {
    log.put(entry)
  }

  expect log.entries.map(entry => (entry.day, entry.worn[0])) == [(3, 4), (5, 1), (9, 3)]
  expect log.before(5) == [wearing(3, [4])]
  expect log.on(5) == wearing(5, [1]) and log.on(6) is none
}

test "a laundry day washes everything but what she has on" {
  (monday_shirt, tuesday_shirt) = (piece(0, :shirt), piece(1, :shirt))
  history = [wearing(1, [0]), wearing(2, [1], is_laundry_day: true)]
  expect is_dirty(history[..1], monday_shirt)
  expect not is_dirty(history, monday_shirt)
  expect is_dirty(history, tuesday_shirt)
}

test "a wash starts the count again for a piece that was only partly worn" {
  history = [
    wearing(1, [0]),
    wearing(2, [0]),
    wearing(3, [], is_laundry_day: true),
    wearing(4, [0]),
  ]
  expect wears_since_wash(history[..2], piece(0, :jeans)) == 2
  expect wears_since_wash(history, piece(0, :jeans)) == 1
}

test "a load washes just its pieces, even one that she has on" {
  (worn, basket, left_out) = (piece(0, :jeans), piece(1, :shirt), piece(2, :shirt))
  history = [wearing(1, [0, 1, 2]), Entry { ..wearing(2, [0]), load: [0, 1] }]
  expect wears_since_wash(history, worn) == 0
  expect not is_dirty(history, basket) and is_dirty(history, left_out)
}
