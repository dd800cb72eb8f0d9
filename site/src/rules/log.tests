import ./examples { piece, wearing }
import ./kinds { Kind }
import ./trips { Trip }

test "days that are written in any order are kept in order, once each" {
  var log = Log()
  for entry in [wearing(5, [1]), wearing(3, [2]), wearing(9, [3]), wearing(3, [4])] {
    log.put(entry)
  }

  expect log.entries.map(entry => (entry.day, entry.worn[0])) == [(3, 4), (5, 1), (9, 3)]
  expect log.before(5) == [wearing(3, [4])]
  expect log.on(5) == wearing(5, [1]) and log.on(6) is none
}

test "a laundry day washes everything but what she has on" {
  (monday_shirt, tuesday_shirt) = (piece(0, :shirt), piece(1, :shirt))
  history = [wearing(1, [0]), wearing(2, [1], is_laundry_day: true)]
  expect is_dirty(history[..1], monday_shirt, 2)
  expect not is_dirty(history, monday_shirt, 3)
  expect is_dirty(history, tuesday_shirt, 3)
}

test "a wash starts the count again for a piece that was only partly worn" {
  history = [
    wearing(1, [0]),
    wearing(2, [0]),
    wearing(3, [], is_laundry_day: true),
    wearing(4, [0]),
  ]
  expect wears_since_wash(history[..2], piece(0, :jeans), 3) == 2
  expect wears_since_wash(history, piece(0, :jeans), 5) == 1
}

test "a load washes just its pieces, even one that she has on" {
  (worn, basket, left_out) = (piece(0, :jeans), piece(1, :shirt), piece(2, :shirt))
  history = [wearing(1, [0, 1, 2]), Entry { ..wearing(2, [0]), load: [0, 1] }]
  expect wears_since_wash(history, worn, 3) == 0
  expect not is_dirty(history, basket, 3) and is_dirty(history, left_out, 3)
}

test "a stain is there from its own day until the first wash that takes the piece" {
  (kind, day_2, dirty_days): (Kind, Entry, List<Int>) = each(
    (:jeans, wearing(2, []), [2, 3]),
    (:jeans, wearing(2, [], is_laundry_day: true), [2]),
    (:jeans, wearing(2, [0], is_laundry_day: true), [2, 3]),
    (:jeans, Entry { ..wearing(2, [0]), load: [0] }, [2]),
    (:flats, wearing(2, [], is_laundry_day: true), [2, 3, 4]),
    (:flats, Entry { ..wearing(2, []), load: [0] }, [2]),
  )
  garment = Garment { ..piece(0, kind), stains: [2] }
  history = [Entry { ..wearing(1, []), load: [0] }, day_2, wearing(3, [], is_laundry_day: true)]
  expect [1, 2, 3, 4].filter(day => is_dirty(history[..day - 1], garment, day)) == dirty_days
}

test "a piece comes back from the cleaner's clean, and that day's wear or stain counts" {
  var jeans = Garment { ..piece(0, :jeans), stains: [1, 3] }
  jeans.trips.add(Trip { sent: each(2, 4), back: 4 }, 9)
  history = [wearing(1, [0]), wearing(3, [0]), wearing(4, [0])]
  expect is_dirty(history[..1], jeans, 3) and not is_dirty(history[..2], jeans, 4)
  expect wears_since_wash(history[..2], jeans, 4) == 0 and wears_since_wash(history, jeans, 5) == 1
  jeans.stains.push(4)
  expect is_dirty(history[..2], jeans, 4)
}
