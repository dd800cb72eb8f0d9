import ./examples { anytime, wardrobe_of, wearing, with_log }
import ./garment { Details }
import ./wardrobe { Wardrobe }

test "only a tap that takes a piece out is a loss" {
  expect loss_of(wearing(5, []), [0]) is none and loss_of(wearing(5, [1, 0]), [0, 1, 2]) is none
  expect loss_of(wearing(5, [0, 1]), [0, 2])?.before == [0, 1]
}

// Day 5 had a shirt and jeans, and a tap has left it with `ids`.
fn after_a_tap(ids: List<Id>) -> (Wardrobe, Loss) {
  wardrobe = with_log(wardrobe_of([:shirt, :jeans, :dress, :flats]), [wearing(5, ids)])
  (wardrobe, loss_of(wearing(5, [0, 1]), ids) else panic("a piece came off"))
}

test "an undo puts back pieces that couldn't be tapped on, and keeps the rest of the day" {
  var (wardrobe, loss) = after_a_tap([2])
  wardrobe.remove(0, 4)
  wardrobe.describe(1, Details { ..anytime(:jeans), owned_since: 6 }, :whole_log)
  later = Entry { day: 5, weather: :rainy, occasion: :dressy, worn: [2], is_laundry_day: true }
  wardrobe.record(later)
  expect wardrobe.undo(loss) and wardrobe.log.entries == [Entry { ..later, worn: [0, 1] }]
  expect not wardrobe.undo(loss)
}

test "an undo is refused if the outfit has gained or lost a piece, but not for their order" {
  var (wardrobe, loss) = after_a_tap([2, 3])
  (worn, can_undo): (List<Id>, Bool) =
    each(([2], false), ([2, 3, 1], false), ([], false), ([3, 2], true))
  wardrobe.record(wearing(5, worn))
  expect wardrobe.undo(loss) == can_undo
}

test "an undo is refused by a wardrobe that lacks the day or the pieces" {
  (_, loss) = after_a_tap([])
  var smaller = wardrobe_of([:shirt])
  smaller.record(wearing(5, []))
  expect not smaller.can_undo(loss) and not wardrobe_of([:shirt, :jeans]).can_undo(loss)
}
