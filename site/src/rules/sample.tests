import ./examples { day }
import ./forecast { forecast }
import ./ideas { ideas }
import ./log { is_stained }
import ./partners { network }
import ./usage { overlooked, usage }

test "the sample has something to show in every season" {
  today = day("2027-01-08") + each(0..12) * 30
  wardrobe = sample(today)
  expect wardrobe.log.entries.count(entry => entry.has_outfit()) > 130
  expect network(wardrobe).stranded().any(it => it.garment.details.name == "Pleated skirt")
  expect overlooked(wardrobe.garments.map(it => usage(wardrobe, it))).size >= 2
  expect not ideas(wardrobe, today).is_empty()
  found = forecast(wardrobe, today, wardrobe.entry_on(today).weather)
  expect found.shortage is some(shortage) and shortage.cure is not :no_wash(_)
}

test "the sample has a load, a stain and a piece at the cleaner's, on any day" {
  today = day("2027-01-08") + each(0..36) * 10
  wardrobe = sample(today)
  expect wardrobe.log.entries.any(entry => not entry.load.is_empty())
  expect wardrobe.kept().any(it => is_stained(wardrobe.log.entries, it, today))
  expect wardrobe.kept().any(it => it.trips.is_away(today))
}
