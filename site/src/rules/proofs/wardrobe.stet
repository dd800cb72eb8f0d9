// What holds of several changes in a row. The page calls none of these.
part of wardrobe

// After a removal and a return, a garment is hers on the days that it was, less those in between.
pub fn only_the_days_away_are_lost(
  take wardrobe: Wardrobe,
  id: Id,
  left: Day,
  back: Day,
  day: Day,
) -> Bool {
  require not wardrobe.garments[id].is_removed()
  claim result

  was_owned = wardrobe.garments[id].is_owned(day)
  wardrobe.remove(id, left)
  wardrobe.bring_back(id, back)
  wardrobe.garments[id].is_owned(day) == (was_owned and not (left <= day < back))
}

// An outfit that she owned on the day of a removal, or before it, can always be logged afterward.
pub fn a_removal_locks_no_outfit(
  take wardrobe: Wardrobe,
  id: Id,
  left: Day,
  back: Day?,
  entry: Entry,
) -> Bool {
  require entry.day <= left and not wardrobe.garments[id].is_removed()
  require entry.worn.all(it => wardrobe.garments.get(it)?.is_owned(entry.day) else false)
  require entry.load.all(it => wardrobe.garments.get(it)?.is_owned(entry.day) else false)
  claim result

  wardrobe.remove(id, left)
  if back is some(day) { wardrobe.bring_back(id, day) }
  wardrobe.record(entry) catch _ { return false }
  true
}

// A day is only refused for a piece that joins it, so new weather or a shorter load can't be.
pub fn a_day_with_no_new_piece_is_saved(take wardrobe: Wardrobe, entry: Entry) -> Bool {
  require entry.worn.all(id => wardrobe.entry_on(entry.day).worn.has(id))
  require entry.load.all(id => wardrobe.entry_on(entry.day).load.has(id))
  claim result

  wardrobe.record(entry) catch _ { return false }
  true
}

// A piece that a tap took off comes back with the rest, even if something has been removed since.
pub fn a_lost_outfit_comes_back(
  take wardrobe: Wardrobe,
  day: Day,
  ids: List<Id>,
  removed: Id,
  left: Day,
) -> Bool {
  claim result

  was = copy wardrobe.entry_on(day)
  loss = loss_of(was, ids) else return true
  wardrobe.record(Entry { ..was, worn: ids }) catch _ { return true }
  wardrobe.remove(removed, left)
  wardrobe.undo(loss) and wardrobe.entry_on(day) == was
}
