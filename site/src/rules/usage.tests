import random
import ./closets { Closet }
import ./examples { anytime, day, wardrobe_of, wearing }
import ./garment { Details }
import ./trips { Trip }

test "each day gets the reason why the garment wasn't worn" {
  var wardrobe = wardrobe_of([:jeans])
  first = day("2027-02-22")
  id = wardrobe.add(Details {
    ..anytime(:shirt),
    owned_since: first,
    seasons: [:winter],
    weathers: [:mild],
  })

  for entry in [
    wearing(first - 1, [0]),
    wearing(first, [0]),
    wearing(first + 1, [0]),
    wearing(first + 2, [0, id]),
    wearing(first + 3, [0], is_laundry_day: true),
    wearing(first + 4, [0]),
    wearing(first + 5, []),
    Entry { ..wearing(first + 6, [0]), weather: :cold },
    wearing(first + 7, [0]),
  ] {
    wardrobe.record(entry)
  }

  shirt = wardrobe.garments[id]
  expect fates(wardrobe, shirt) == [
    :not_owned, :not_owned, :passed_over, :worn, :dirty, :passed_over, :no_outfit, :unsuited,
    :out_of_season,
  ]
  expect usage(wardrobe, shirt)
    == Usage { garment: shirt, wears: 1, passes: 2, passes_in_a_row: 1, last_worn: first + 2 }
}

test "a piece is overlooked from its fifth chance in a row, until it's worn or removed" {
  var wardrobe = wardrobe_of([:boots, :heels, :flats, :sneakers])
  for (i, id) in [(0, 1), (1, 2), (2, 0), (3, 0), (4, 0), (5, 0)] {
    wardrobe.record(wearing(i, [id]))
  }

  expect overlooked(wardrobe.garments.map(it => usage(wardrobe, it))).map(it => it.garment.id)
    == [3, 1]
  wardrobe.remove(3, 6)
  wardrobe.record(wearing(6, [1]))
  expect overlooked(wardrobe.garments.map(it => usage(wardrobe, it))).map(it => it.garment.id)
    == [2]
}

type Morning = wear_it | wear_another | log_nothing
type SmallLimit = Int where 1 <= it <= 3

test "the counts agree with a model that moves the garment to a basket and back" (
  limit: SmallLimit,
  days: List<(Morning, Bool)>,
) {
  var wardrobe = wardrobe_of([:boots])
  id = wardrobe.add(Details { ..anytime(:shirt), wears_per_wash: limit })
  var wears_left: Int = limit, wears = 0, passes = 0
  for today, (morning, is_laundry_day) in days {
    if morning == :wear_another and wears_left > 0 { passes += 1 }
    if is_laundry_day and morning != :wear_it { wears_left = limit }
    if morning == :wear_it { (wears, wears_left) = (wears + 1, wears_left - 1) }

    worn: List<Int> = match morning {
      :wear_it => [0, id]
      :wear_another => [0]
      :log_nothing => []
    }

    wardrobe.record(wearing(today, worn, is_laundry_day: is_laundry_day))
  }

  found = usage(wardrobe, wardrobe.garments[id])
  expect (found.wears, found.passes) == (wears, passes)
}

test "in any closet, the passes, their runs and the overlooked agree with a plain model" (
  seed: u64,
) {
  closet = Closet(seed)
  wardrobe = closet.wardrobe()
  usages = wardrobe.garments.map(it => usage(wardrobe, it))

  var runs = List<(Int, Int)>()
  for id, found in usages {
    (passes, run, last_worn) = closet.passes(id, closet.today + 1)
    expect (found.passes, found.passes_in_a_row, found.last_worn) == (passes, run, last_worn)
    if closet.is_kept(id) and run >= 5 { runs.push((id, run)) }
  }

  expect overlooked(usages).map(it => (it.garment.id, it.passes_in_a_row))
    == runs.sorted_by(it => (-it.1, it.0))
}

test "when several things kept a piece from being worn, the most lasting is named" {
  var wardrobe = wardrobe_of([:boots])
  last_of_winter = day("2027-02-28")
  id = wardrobe.add(Details { ..anytime(:shirt), seasons: [:winter], occasions: [:casual] })
  wardrobe.record(wearing(last_of_winter - 1, [id]))
  for later in 0..3 { wardrobe.record(wearing(last_of_winter + later, [0])) }
  wardrobe.remove(id, last_of_winter + 2)
  expect fates(wardrobe, wardrobe.garments[id]) == [:worn, :dirty, :out_of_season, :not_owned]
}

test "in any closet, one piece's load, stain or trip changes no outfit and no other piece" (
  seed: u64,
) {
  closet = Closet(seed)
  before = closet.wardrobe()
  var after = copy before, rng = random.new(seed)
  id = rng.below(closet.items.size)
  when: Day = closet.today - rng.below(20)
  if not closet.owns(id, when) { return }
  match rng.below(3) {
    0 => after.record(Entry { ..after.entry_on(when), load: after.entry_on(when).load + [id] })
    1 => after.mark_stain(id, when)
    else => after.send_to_cleaners(id, Trip { sent: when }, closet.today) catch :overlaps(_) {
      return
    }
  }

  expect after.entry_on(when).worn == before.entry_on(when).worn
  expect usage(after, after.garments[id]).wears == usage(before, before.garments[id]).wears
  for other in before.garments.filter(it => it.id != id) {
    expect usage(after, after.garments[other.id]) == usage(before, other)
    for morning in when..=closet.today + 1 {
      expect is_dirty(after.log.before(morning), other, morning)
        == is_dirty(before.log.before(morning), other, morning)
    }
  }
}
