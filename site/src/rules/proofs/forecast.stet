// What's claimed of a forecast. None of this runs.
part of forecast

// Each piece is clean and right on its day, once she's worn all that's planned before it.
spec fn is_wearable(
  planned: PlannedDay,
  wardrobe: Wardrobe,
  plan: [PlannedDay],
  today: Day,
  weather: Weather,
) -> Bool {
  history = log_if_followed(wardrobe, plan, today, weather, planned.day)
  workday = Entry { ..wardrobe.entry_on(planned.day), weather }
  every piece in planned.pieces {
    wardrobe.garments.has(piece) and is_ready(piece, history, workday, wardrobe.settings)
  }
}

// Each workday from today has one outfit, until they run out or four weeks are up.
spec fn dresses_each_workday(found: Forecast, wardrobe: Wardrobe, today: Day) -> Bool {
  plan = found.plan
  end: Int = found.shortage?.day else today + 28
  (every later in 1..plan.size { plan[later - 1].day < plan[later].day })
    and (every planned in plan {
      today <= planned.day < end and needs_outfit(wardrobe, planned.day)
    })
    and every day in today..end {
      not needs_outfit(wardrobe, day) or any planned in plan { planned.day == day }
    }
}

// They only run out on a workday, and the warning is right if she follows this very plan.
spec fn warns_rightly(found: Forecast, wardrobe: Wardrobe, today: Day, weather: Weather) -> Bool {
  shortage = found.shortage else return true
  workday = Entry { ..wardrobe.entry_on(shortage.day), weather }
  followed = log_if_followed(wardrobe, found.plan, today, weather, shortage.day)
  today <= shortage.day < today + 28
    and needs_outfit(wardrobe, shortage.day)
    and is_rightly_told(shortage, workday, followed, wardrobe, today)
}

spec fn needs_outfit(wardrobe: Wardrobe, day: Day) -> Bool {
  wardrobe.entry_on(day).occasion == :work and wardrobe.entry_on(day).worn.is_empty()
}

// The log as it would stand on `morning`, if she wore what's planned and noted no more laundry.
spec fn log_if_followed(
  wardrobe: Wardrobe,
  plan: [PlannedDay],
  today: Day,
  weather: Weather,
  morning: Int,
) -> [Entry] {
  decreases max(morning - today, 0)

  if morning <= today { return wardrobe.log.before(today) }
  day = Day.of(morning - 1) else return []
  log_if_followed(wardrobe, plan, today, weather, day)
    + [day_if_followed(wardrobe, plan, weather, day)]
}

spec fn day_if_followed(
  wardrobe: Wardrobe,
  plan: [PlannedDay],
  weather: Weather,
  day: Day,
) -> Entry {
  planned = plan.first_where(it => it.day == day) else return wardrobe.entry_on(day)
  Entry { ..wardrobe.entry_on(day), weather, worn: planned.pieces.map(piece => piece.id) }
}

proof fn later_plans_change_nothing(
  wardrobe: Wardrobe,
  plan: [PlannedDay],
  later: PlannedDay,
  today: Day,
  weather: Weather,
  morning: Day,
) {
  require morning <= later.day
  decreases max(morning - today, 0)
  claim log_if_followed(wardrobe, plan + [later], today, weather, morning)
    == log_if_followed(wardrobe, plan, today, weather, morning)

  if morning > today {
    later_plans_change_nothing(wardrobe, plan, later, today, weather, morning - 1)
  }
}
