import ./closets { Closet }
import ./examples { anytime, wardrobe_of, wearing, with_log }
import ./garment { Details }
import ./kinds { Kind }

fn ids(found: [Idea]) -> List<List<Int>> {
  found.map(idea => idea.pieces.map(it => it.id).sorted())
}

test "a dirty shirt is suggested again on the morning after its wash" {
  var wardrobe = wardrobe_of([:shirt, :jeans, :boots])
  wardrobe.record(wearing(1, [0, 1, 2]))
  wardrobe.record(wearing(2, [], is_laundry_day: true))
  expect ids(ideas(wardrobe, 1)) == [[0, 1, 2]]
  expect ideas(wardrobe, 2).is_empty()
  expect ids(ideas(wardrobe, 3)) == [[0, 1, 2]]
}

test "the ideas are the usual, the most overlooked and the costliest" {
  var wardrobe = wardrobe_of([:sweater, :jeans, :boots, :blouse, :tee])
  silk = wardrobe.add(Details { ..anytime(:shirt), price: 90.00, owned_since: 2 })
  _ = wardrobe.add(Details { ..anytime(:shirt), price: 20.00, owned_since: 2 })
  wardrobe.record(wearing(1, [4, 1, 2]))
  wardrobe.record(wearing(2, [0, 1, 2], is_laundry_day: true))
  wardrobe.record(wearing(3, [0, 1, 2]))

  found = ideas(wardrobe, 4)
  expect ids(found) == [[0, 1, 2], [1, 2, 3], [1, 2, silk]]
  expect found[1].reason == :overlooked(wardrobe.garments[3], 3)
  expect found[2].reason == :costly(wardrobe.garments[silk], 90.00)

  // Taking one of them doesn't change the list.
  wardrobe.record(wearing(4, [1, 2, 3]))
  expect ideas(wardrobe, 4) == found
}

test "in any closet, each suggestion can be worn, and there's one whenever there could be" (
  seed: u64,
) {
  closet = Closet(seed)
  (wardrobe, log) = (closet.wardrobe(), closet.log)
  for morning in log {
    wearable = closet.wearable(morning, log)
    found = ids(ideas(wardrobe, morning.day))
    expect found.is_empty() == not closet.lacks(wearable, morning.weather).is_empty()
    for outfit in found {
      expect outfit.all(id => wearable.has(id)) and closet.lacks(outfit, morning.weather).is_empty()
      expect Set.of(outfit).size == outfit.size and found.count(it => it == outfit) == 1
    }
  }
}

test "in any closet, a piece that's given a chance is in its outfit, with its run by that morning" (
  seed: u64,
) {
  closet = Closet(seed)
  for idea in ideas(closet.wardrobe(), closet.today) {
    :overlooked(garment, passes) = idea.reason else continue
    expect idea.pieces.has(garment)
    expect passes > 0 and passes == closet.passes(garment.id, closet.today).1
  }
}

test "the chance goes to the longest run, however short, and not to the most passes" {
  var wardrobe = wardrobe_of([:jumpsuit, :boots, :heels, :flats])
  wardrobe.describe(0, Details { ..anytime(:jumpsuit), wears_per_wash: none }, :whole_log)
  for today, shoes in [1, 1, 1, 3, 3, 2, 1] { wardrobe.record(wearing(today, [0, shoes])) }

  // The heels have six passes and a run of one, and the flats have five and a run of two.
  expect ideas(wardrobe, 7)[1].reason == :overlooked(wardrobe.garments[3], 2)
  wardrobe.remove(3, 7)
  expect ideas(wardrobe, 7)[1].reason == :overlooked(wardrobe.garments[2], 1)
}

// The ids that are added to `tapped`, on the day after `history`.
fn added_to(tapped: List<Id>, kinds: [Kind], weather: Weather, history: [Entry] = []) -> List<Id>? {
  today = Entry { ..wearing(history.size, tapped), weather }
  wardrobe = with_log(wardrobe_of(kinds), history + [today])
  some(:look(pieces, added)) = finish(wardrobe, history.size) else return none
  expect pieces.map(it => it.id).sorted() == (tapped + added.map(it => it.id)).sorted()
  added.map(it => it.id)
}

test "a look is finished over a piece that a safe bet would drop, but only as a last resort" {
  expect added_to([0], [:tee, :sweater, :jeans, :flats], :cool) == [2, 1, 3]
  expect added_to([0], [:tee, :sweater, :jeans, :flats, :cardigan], :cool) == [2, 4, 3]
  expect added_to([0], [:skirt, :dress, :flats], :mild) == [1, 2]
  expect added_to([0], [:skirt, :dress, :flats, :tee], :mild) == [3, 2]
}

test "a piece that she didn't tap still drops out when it's needless" {
  expect added_to([3], [:tee, :sweater, :jeans, :flats], :cool) == [2, 1]
}

test "a piece that's under another still has its say in the shoes" {
  history = [wearing(0, [0, 4]), wearing(1, [3]), wearing(2, [3], is_laundry_day: true)]
  expect added_to([0], [:tee, :sweater, :jeans, :flats, :boots], :cool, history) == [2, 1, 4]
}

test "in any closet, a look that she's begun is finished as the plain model does it" (seed: u64) {
  closet = Closet(seed)
  (wardrobe, log) = (closet.wardrobe(), closet.log)
  for morning in log {
    found = finish(wardrobe, morning.day)
    if morning.worn.is_empty() or closet.lacks(morning.worn, morning.weather).is_empty() {
      expect found is none
      continue
    }

    wearable = closet.wearable(morning, log)
    unwearable = morning.worn.filter(id => not wearable.has(id)).sorted()
    lacking = closet.lacks(wearable, morning.weather)
    match found else panic("she's told something") {
      :unready(pieces) => expect not pieces.is_empty() and pieces.map(it => it.id) == unwearable
      :lacking(layers) => {
        expect unwearable.is_empty() and not layers.is_empty()
        expect layers.map(it => "{it.name}") == lacking
      }
      :look(pieces, added) => {
        expect unwearable.is_empty() and lacking.is_empty()
        expect added.map(it => it.id) == closet.rest_of(morning)
        expect pieces.map(it => it.id).sorted() == (morning.worn + closet.rest_of(morning)).sorted()
      }
    }
  }
}
