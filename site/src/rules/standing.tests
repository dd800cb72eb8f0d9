import ./examples { anytime, wardrobe_of, wearing }
import ./trips { Trip }

test "of several reasons why a piece isn't ready, the first is given" {
  var wardrobe = wardrobe_of([:shirt]), details = anytime(:shirt), found = List<Hitch?>()
  for step in 0..7 {
    match step {
      0 => {}
      1 => details.occasions = [:dressy]
      2 => wardrobe.record(wearing(4, [0]))
      3 => details.seasons = [:summer]
      4 => wardrobe.mark_stain(0, 5)
      5 => wardrobe.send_to_cleaners(0, Trip { sent: 5 }, 5)
      else => wardrobe.remove(0, 5)
    }

    wardrobe.describe(0, details, :whole_log)
    found.push(hitch_on(wardrobe, wardrobe.garments[0], wearing(5, [])))
  }

  expect found == [none, :unsuited, :dirty, :out_of_season, :stained, :at_cleaners, :removed]
}

test "a day's wear and wash count by night, but not that morning" {
  var wardrobe = wardrobe_of([:shirt, :blouse])
  wardrobe.record(wearing(4, [0]))
  wardrobe.record(wearing(5, [1], is_laundry_day: true))
  expect wardrobe.garments.map(it => condition_on(wardrobe, it, 5)) == [:dirty(1), :clean(0)]
  expect basket_by_night(wardrobe, 5) == [(wardrobe.garments[1], :dirty(1))]
}
