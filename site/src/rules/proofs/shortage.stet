// What's claimed of a shortage. None of this runs.
part of shortage

// `history` is the log on the morning of `workday`.
pub spec fn is_rightly_told(
  shortage: Shortage,
  workday: Entry,
  history: [Entry],
  wardrobe: Wardrobe,
  today: Day,
) -> Bool {
  is_advice_right = if workday.day == today {
    is_right_for_tonight(shortage.cure, workday, history, wardrobe)
  } else {
    is_last_wash_in_time(shortage.cure, workday, history, wardrobe, today)
  }

  shortage.day == workday.day
    and not can_dress(workday, history, wardrobe)
    and shortage.missing == missing_on(workday, history, wardrobe)
    and is_advice_right
    and shortage.is_urgent == calls_for_red(shortage.cure, workday, wardrobe, today)
    and does_no_harm(shortage, workday, history, wardrobe, today)
}

// If they've run out today, she's only asked for a laundry day that would leave her an outfit, and
// only if the washing that she's already noted wouldn't.
spec fn is_right_for_tonight(
  cure: Cure,
  workday: Entry,
  history: [Entry],
  wardrobe: Wardrobe,
) -> Bool {
  laundry_day = Entry { ..workday, is_laundry_day: true }
  is_noted_enough = can_dress(workday, by_night(history, workday), wardrobe)
  is_laundry_day_enough = can_dress(workday, by_night(history, laundry_day), wardrobe)
  match cure {
    :noted_wash => is_noted_enough and is_laundry_day_enough
    :wash_today => not is_noted_enough and is_laundry_day_enough
    :no_wash(lacking) =>
      not is_noted_enough and not is_laundry_day_enough and not lacking.is_empty()
    :wash_by(_) => false
  }
}

// If they run out later, the advice is the last day when a wash would leave her an outfit. She's
// never told that no wash would help when one would.
spec fn is_last_wash_in_time(
  cure: Cure,
  workday: Entry,
  history: [Entry],
  wardrobe: Wardrobe,
  today: Day,
) -> Bool {
  is_in_time = match cure {
    :wash_by(last) =>
      today <= last < workday.day and can_dress(workday, with_wash(history, last), wardrobe)
    :no_wash(lacking) => not lacking.is_empty()
    :wash_today | :noted_wash => false
  }

  is_in_time and every day in today..workday.day {
    if can_dress(workday, with_wash(history, day), wardrobe) {
      cure is :wash_by(last) and day <= last
    }
  }
}

// It's urgent when they run out within two days for want of clean clothes, or when the last day for
// a wash is today or tomorrow.
spec fn calls_for_red(cure: Cure, workday: Entry, wardrobe: Wardrobe, today: Day) -> Bool {
  (workday.day - today <= 2 and owns_an_outfit(workday, wardrobe))
    or cure is :wash_today | :noted_wash
    or (cure is :wash_by(last) and last - today <= 1)
}

// She isn't alarmed when she'd lack a layer even with everything clean. And while it isn't urgent
// she loses nothing by waiting: if any wash would leave her an outfit, so would one after tomorrow.
spec fn does_no_harm(
  shortage: Shortage,
  workday: Entry,
  history: [Entry],
  wardrobe: Wardrobe,
  today: Day,
) -> Bool {
  if shortage.is_urgent { return owns_an_outfit(workday, wardrobe) }
  every day in today..workday.day {
    if can_dress(workday, with_wash(history, day), wardrobe) {
      shortage.cure is :wash_by(last)
        and last > today + 1
        and can_dress(workday, with_wash(history, last), wardrobe)
    }
  }
}

spec fn can_dress(workday: Entry, history: [Entry], wardrobe: Wardrobe) -> Bool {
  covers_every_layer(rail(wardrobe.garments, history, workday, wardrobe.settings), workday.weather)
}

spec fn owns_an_outfit(workday: Entry, wardrobe: Wardrobe) -> Bool {
  covers_every_layer(rail_if_clean(wardrobe.garments, workday, wardrobe.settings), workday.weather)
}

proof fn a_washed_outfit_is_owned(workday: Entry, history: [Entry], wardrobe: Wardrobe) {
  spec washed = by_night(history, Entry { ..workday, is_laundry_day: true })
  claim if can_dress(workday, washed, wardrobe) { owns_an_outfit(workday, wardrobe) }
}

proof fn a_laundry_day_loses_no_outfit(workday: Entry, history: [Entry], wardrobe: Wardrobe) {
  spec noted = by_night(history, workday)
  spec washed = by_night(history, Entry { ..workday, is_laundry_day: true })
  claim if can_dress(workday, noted, wardrobe) { can_dress(workday, washed, wardrobe) }

  prove every garment in wardrobe.garments {
    if is_dirty(washed, garment, workday.day) { is_dirty(noted, garment, workday.day) }
  } by {
    a_laundry_day_soils_nothing(workday, history, garment)
  }
}

proof fn a_laundry_day_soils_nothing(entry: Entry, history: [Entry], garment: Garment) {
  spec washed = by_night(history, Entry { ..entry, is_laundry_day: true })
  claim if is_dirty(washed, garment, entry.day) {
    is_dirty(by_night(history, entry), garment, entry.day)
  }
}
