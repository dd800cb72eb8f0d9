// Small values that the tests are built from.
import time
import ./days { Day, Season }
import ./garment { Details, Garment, Id }
import ./kinds { Kind, Occasion, Weather }
import ./log { Entry }
import ./trips { Trip }
import ./wardrobe { Wardrobe }

// It's a Monday and the first day of spring, and the page tests' clock starts on it.
pub const march_1 = day("2027-03-01")

pub fn day(date: Str) -> Day {
  (time.Date.parse(date) else panic("that's no date")).day_number()
}

// A piece that suits every day, and is washed as often as is usual for its kind.
pub fn anytime(kind: Kind) -> Details {
  Details {
    name: kind.label,
    kind,
    color: :navy,
    wears_per_wash: kind.usual_wears,
    seasons: Season.all.list(),
    weathers: Weather.all.list(),
    occasions: Occasion.all.list(),
  }
}

pub fn piece(id: Id, kind: Kind) -> Garment { Garment { id, details: anytime(kind) } }

pub fn wardrobe_of(kinds: [Kind]) -> Wardrobe {
  var wardrobe = Wardrobe()
  for kind in kinds { _ = wardrobe.add(anytime(kind)) }
  wardrobe
}

// A mild day at work.
pub fn wearing(day: Day, worn: List<Id>, is_laundry_day: Bool = false) -> Entry {
  Entry { day, weather: :mild, occasion: :work, worn, is_laundry_day }
}

pub fn with_log(take wardrobe: Wardrobe, entries: [Entry]) -> Wardrobe {
  for entry in entries {
    wardrobe.record(entry) catch _ { panic("she owns them all") }
  }

  wardrobe
}

// She notes the trip on March 1.
pub fn with_trip(take wardrobe: Wardrobe, id: Id, trip: Trip) -> Wardrobe {
  wardrobe.send_to_cleaners(id, trip, march_1) catch _ {
    panic("the trip is one that she can make")
  }

  wardrobe
}
