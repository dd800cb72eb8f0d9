// Sending a garment to the cleaner's, and getting it back.
part of wardrobe

pub fn Wardrobe.send_to_cleaners(edit self, id: Id, trip: Trip, today: Day) {
  claim succeeds
    == (old @garments.get(id) is some(was)
      and was.is_owned(trip.sent)
      and can_add(was.trips, trip, today))
  claim if fails {
    identical(self, old self)
  } else {
    @garments[id].trips.all == old @garments[id].trips.all + [trip]
  }

  claim only_trips_changed(old @garments, @garments, id)

  if not (@garments.get(id)?.is_owned(trip.sent) else false) { fail Refusal.not_owned }
  @garments[id].trips.add(trip, today)
}

pub fn Wardrobe.collect(edit self, id: Id, back: Day, today: Day) {
  claim succeeds
    == (old @garments.get(id) is some(was)
      and was.trips.on(today) is some(trip)
      and trip.sent <= back <= today)
  claim if fails {
    identical(self, old self)
  } else {
    @garments[id].trips.came_back_on(back) and not @garments[id].trips.is_away(today)
  }

  claim only_trips_changed(old @garments, @garments, id)

  if @garments.get(id) is none { fail Refusal.not_away }
  @garments[id].trips.finish(back, today)
}

// If the garment has no such trip, there's nothing to do.
pub fn Wardrobe.cancel_trip(edit self, id: Id, trip: Trip) {
  claim if old @garments.get(id) is some(was) {
    @garments[id].trips.all == was.trips.all.filter(other => other != trip)
  }

  claim only_trips_changed(old @garments, @garments, id)

  if edit @garments.get(id) is some(garment) { garment.trips.cancel(trip) }
}

// So it's still hers at the same price, and no other garment is touched.
spec fn only_trips_changed(earlier: [Garment], later: [Garment], id: Id) -> Bool {
  later.size == earlier.size and every i, was in earlier {
    later[i] == if i == id { Garment { ..was, trips: later[i].trips } } else { was }
  }
}
