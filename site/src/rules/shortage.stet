// The first workday that has no outfit, and what laundry could do about it.
import ./days { Day }
import ./garment { Garment }
import ./kinds { Layer, needs }
import ./log { Entry, is_dirty }
import ./outfits { covers_every_layer, missing_layers, rail, rail_if_clean }
import ./wardrobe { Wardrobe }

part proofs/shortage

// `wash_today` and `noted_wash` are for when the outfits have run out today, and `wash_by` for when
// they run out later.
pub type Cure =
  | wash_by(Day)                         // The last laundry day that would leave her an outfit.
  | wash_today                           // A laundry day would leave her one for such a day.
  | noted_wash                           // The washing that she's already noted will.
  | no_wash(still_missing: List<Layer>)  // What she'd lack after the laundry day that helps most.

pub data Shortage {
  day: Day,
  missing: List<Layer>,
  cure: Cure,
  is_urgent: Bool,  // The warning is red.
}

// Whether all that she'd lack after a wash is a coat or a warm layer. The forecast stops there, and
// so may hide a wash that her other clothes need.
pub fn Shortage.lacks_only_outer_layers(self) -> Bool {
  claim result
    == (@cure is :no_wash(lacking) and every layer in lacking { not needs(:mild, layer) })

  @cure is :no_wash(lacking) and lacking.all(layer => layer is :coat | :warmth)
}

// `history` is the log as it will be on the morning of `workday`, if she follows the plan.
pub fn shortage_on(workday: Entry, history: [Entry], wardrobe: Wardrobe, today: Day) -> Shortage {
  proved require today <= workday.day and not can_dress(workday, history, wardrobe)
  claim is_rightly_told(result, workday, history, wardrobe, today)

  missing = missing_on(workday, history, wardrobe)
  cure = if workday.day == today {
    cure_tonight(workday, history, wardrobe)
  } else {
    cure_in_time(workday, missing, history, wardrobe, today)
  }

  proof a_washed_outfit_is_owned(workday, history, wardrobe)
  if_clean = rail_if_clean(wardrobe.garments, workday, wardrobe.settings)
  is_near = workday.day <= today + 2 and missing_layers(if_clean, workday.weather).is_empty()
  is_wash_due = cure is :wash_by(last) and last <= today + 1
  Shortage { day: workday.day, missing, cure, is_urgent: is_near or is_wash_due }
}

// No wash is in time, so this asks whether tonight's would leave her an outfit for such a day.
fn cure_tonight(workday: Entry, history: [Entry], wardrobe: Wardrobe) -> Cure {
  claim is_right_for_tonight(result, workday, history, wardrobe)

  proof a_laundry_day_loses_no_outfit(workday, history, wardrobe)
  laundry_day = Entry { ..workday, is_laundry_day: true }
  still_missing = missing_on(workday, by_night(history, laundry_day), wardrobe)
  if not still_missing.is_empty() { return :no_wash(still_missing) }
  is_noted = missing_on(workday, by_night(history, workday), wardrobe).is_empty()
  if is_noted { :noted_wash } else { :wash_today }
}

// The day before may not do, since what she has on then isn't washed.
fn cure_in_time(
  workday: Entry,
  missing: List<Layer>,
  history: [Entry],
  wardrobe: Wardrobe,
  today: Day,
) -> Cure {
  proved require not missing.is_empty()
  claim is_last_wash_in_time(result, workday, history, wardrobe, today)

  var fewest = missing
  for day in reverse today..workday.day {
    left = missing_on(workday, with_wash(history, day), wardrobe)
    if left.is_empty() { return :wash_by(day) }
    if left.size < fewest.size { fewest = left }
  }

  :no_wash(fewest)
}

fn missing_on(workday: Entry, history: [Entry], wardrobe: Wardrobe) -> List<Layer> {
  missing_layers(rail(wardrobe.garments, history, workday, wardrobe.settings), workday.weather)
}

// The log once the entry's day is over, and its washing is done.
fn by_night(history: [Entry], entry: Entry) -> List<Entry> {
  claim result == history + [entry]

  history.list() + [entry]
}

fn with_wash(history: [Entry], day: Day) -> List<Entry> {
  // The advice counts on one more wash, and on nothing else.
  claim result.size == history.size
  claim every i, was in history {
    result[i] == if was.day == day { Entry { ..was, is_laundry_day: true } } else { was }
  }

  history.map(entry => Entry { ..entry, is_laundry_day: entry.is_laundry_day or entry.day == day })
}
