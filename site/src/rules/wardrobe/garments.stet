// Adding, editing and removing garments.
part of wardrobe

pub data WornEarlier { day: Day }

// The garments that haven't been removed.
pub fn Wardrobe.kept(self) -> List<Garment> {
  @garments.filter(garment => not garment.is_removed())
}

// How many kept garments have this name, whatever its capitals.
pub fn Wardrobe.count_named(self, name: Str) -> Int {
  @kept().count(garment => unicode.name_key(garment.details.name) == unicode.name_key(name))
}

pub fn Wardrobe.add(edit self, take details: Details) -> Id {
  claim @garments == old @garments + [Garment { id: result, details }]

  id = @garments.size
  @garments.push(Garment { id, details })
  id
}

// Fails if the log has the garment worn before the day that she now says she got it.
pub fn Wardrobe.describe(edit self, id: Id, take details: Details, reach: Reach) {
  claim fails
    == (details.owned_since is some(since)
      and any entry in old @log.entries { entry.day < since and entry.worn.has(id) })
  claim if fails { identical(self, old self) } else { @garments[id].details == details }

  claim if succeeds {
    every day: Day {
      @garments[id].wears_per_wash_on(day)
        == limit_after_edit(old @garments[id], details, reach, day)
    }
  }

  // An edit forgets no removal, and touches no other garment.
  claim every i, was in old @garments {
    @garments[i]
      == if i == id {
        Garment {
          ..was,
          details: @garments[id].details,
          earlier_limits: @garments[id].earlier_limits,
        }
      } else {
        was
      }
  }

  if details.owned_since is some(since)
      and @log.before(since).first_where(entry => entry.worn.has(id)) is some(first) {
    fail WornEarlier { day: first.day }
  }

  @garments[id].describe(details, reach)
}

// The garment isn't hers from `today` on. Removing it a second time changes nothing.
pub fn Wardrobe.remove(edit self, id: Id, today: Day) {
  claim @garments[id].removed_on == (old @garments[id].removed_on else today)
  claim if not old @garments[id].is_removed() { not @garments[id].is_owned(today) }

  // Nothing else changes, of this garment or another, so each past outfit looks as it did.
  claim every i, was in old @garments { i == id or @garments[i] == was }
  claim @garments[id] == Garment { ..old @garments[id], removed_on: @garments[id].removed_on }

  // It was hers on just the same earlier days, so its history stands too.
  claim every day: Day {
    day >= today or @garments[id].is_owned(day) == old @garments[id].is_owned(day)
  }

  if not @garments[id].is_removed() { @garments[id].removed_on = today }
}

// The garment is hers again from `today`, and the days while it was gone are remembered.
pub fn Wardrobe.bring_back(edit self, id: Id, today: Day) {
  claim not @garments[id].is_removed()
  claim every i, was in old @garments { @garments[i].details == was.details }
  claim every i, was in old @garments { i == id or @garments[i] == was }
  claim @garments[id]
    == Garment { ..old @garments[id], removed_on: none, absences: @garments[id].absences }
  claim every day: Day {
    day >= today or @garments[id].is_owned(day) == old @garments[id].is_owned(day)
  }

  // From today it's as if it had never been removed.
  claim every day: Day {
    day < today
      or @garments[id].is_owned(day)
        == Garment { ..old @garments[id], removed_on: none }.is_owned(day)
  }

  removed = @garments[id].removed_on else return
  if removed < today {
    @garments[id].absences.push(Absence { from: removed, until: today })
  }

  @garments[id].removed_on = none
}
