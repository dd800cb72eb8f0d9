// Generated wardrobes in which not everything can be worn, and a plain model of them. The model
// goes by README.md and by what was generated, and asks none of the rules.
import random
import time
import ./days { Day }
import ./examples { anytime, march_1, with_log }
import ./garment { Details, Id }
import ./kinds { Kind, Weather }
import ./log { Entry }
import ./settings { Settings }
import ./trips { Trip }
import ./wardrobe { Wardrobe }

pub type Sort = tee | sweater | skirt | dress | cardigan | raincoat | flats

// What keeps an item from being worn on some days.
pub type Snag =
  | winter_only
  | never_in_winter
  | casual_only
  | mild_only
  | bought(Day)
  | removed(Day)
  | away(Day, back: Day)

pub data Item {
  sort: Sort,
  limit: Int?,
  snag: Snag?,
  stains: List<Day> = [],
  trips: List<Trip> = [],
  changes: List<(Day, Int?)> = [],  // Each new limit and its day, in the order that she made them.
}

// An item's id is its place, and the log ends today at the latest.
pub data Closet { items: List<Item>, log: List<Entry>, today: Day, is_south: Bool }

// Closets that Stet generated were too bare to run out of outfits today, so these come from a seed.
pub fn Closet.new(seed: u64) -> Closet {
  var rng = random.new(seed)

  // The seasons turn near every closet's today.
  today: Day = march_1 - rng.between(-3, 12)

  // She always has a few basics, so that most closets can make some outfits.
  var sorts: List<Sort> = [:flats, :raincoat, :sweater, :skirt]
  for _ in 0..rng.below(10) { sorts.push(Sort.all[rng.below(Sort.all.size)]) }

  var closet = Closet { items: [], log: [], today, is_south: rng.chance(0.2) }
  for id, sort in sorts {
    is_washed = sort is not :flats | :raincoat and rng.chance(0.9)
    closet.items.push(Item {
      sort,
      limit: if is_washed { 1 + rng.below(4) } else { none },
      snag: if rng.chance(if id < 4 { 0.1 } else { 0.6 }) {
        any_snag(today, edit rng)
      } else {
        none
      },
    })
  }

  length = rng.below(if rng.chance(0.05) { 200 } else { 20 })
  for days_ago in reverse 0..length {
    if rng.chance(0.85) {
      closet.log.push(closet.any_entry(today - days_ago, edit rng))
    }
  }

  if rng.chance(0.6) { closet.add_notes(edit rng) }
  if rng.chance(0.5) { closet.change_limits(edit rng) }
  closet
}

// She may change one twice in a day, to or from blank, or with the clock set back.
fn Closet.change_limits(edit self, edit rng: random.Rng) {
  for id in rng.sample(@ids(), 1 + rng.below(3)) {
    var when: Day = @today - rng.below(12), latest = @items[id].limit
    for _ in 0..=rng.below(3) {
      limit: Int? = if rng.chance(0.75) { 1 + rng.below(4) } else { none }
      if limit != latest { @items[id].changes.push((when, limit)) }
      (when, latest) = (when + rng.between(-1, 4), limit)
    }
  }
}

pub fn Closet.limit_on(self, id: Id, when: Day) -> Int? {
  var limit = @items[id].limit
  for (made_on, new_limit) in @items[id].changes {
    if made_on <= when { limit = new_limit }
  }

  limit
}

fn Closet.add_notes(edit self, edit rng: random.Rng) {
  for at in 0..@log.size {
    if rng.chance(0.3) {
      @log[at].load = rng.sample(@ids(), 1 + rng.below(4)).filter(id => @owns(id, @log[at].day))
    }
  }

  for _ in 0..rng.below(5) {
    id = rng.below(@items.size)
    when: Day = @today - rng.below(if rng.chance(0.3) { 2 } else { 20 })
    if @owns(id, when) { @items[id].stains.push(when) }
  }

  for id in rng.sample(@ids(), rng.below(3)) {
    var sent: Day = @today - rng.below(20)
    while sent <= @today and @owns(id, sent) {
      back: Day = sent + rng.below(6)
      @items[id].trips.push(Trip { sent, back: if back <= @today { back } else { none } })
      sent = back + 1 + rng.below(10)
    }
  }
}

// A day after today can be reached by setting the clock back.
fn any_snag(today: Day, edit rng: random.Rng) -> Snag {
  when: Day = today + rng.between(-8, 4)
  match rng.below(8) {
    0 => :winter_only
    1 => :never_in_winter
    2 => :casual_only
    3 => :mild_only
    4 => :bought(when)
    5 => :away(when, when + rng.below(5))
    else => :removed(when)
  }
}

// She often repeats an outfit, tapped in another order, and may log half of one or a dirty piece.
fn Closet.any_entry(self, when: Day, edit rng: random.Rng) -> Entry {
  var worn = rng.sample(@ids(), rng.below(5))
  if rng.chance(0.3) and rng.choice(@log) is some(earlier) { worn = earlier.worn }
  if rng.chance(0.3) { worn.push_unique(1) }
  if when == @today and rng.chance(0.5) { worn = [] }
  rng.shuffle(edit worn)
  Entry {
    day: when,
    weather: Weather.all[rng.below(Weather.all.size)],
    occasion: if rng.chance(0.75) { :work } else { :casual },
    worn: worn.filter(id => @owns(id, when)),
    is_laundry_day: rng.chance(0.25),
  }
}

pub fn Closet.ids(self) -> List<Id> { List.filled_by(@items.size, id => id) }

pub fn Closet.wardrobe(self) -> Wardrobe {
  var wardrobe = Wardrobe()
  wardrobe.configure(Settings { hemisphere: if @is_south { :south } else { :north } })
  for item in @items {
    kind = Kind.from_name(item.sort.name) else panic("each sort is a kind")
    var details = Details { ..anytime(kind), wears_per_wash: item.limit }
    match item.snag {
      some(:winter_only) => details.seasons = [:winter]
      some(:never_in_winter) => details.seasons = [:spring, :summer, :autumn]
      some(:casual_only) => details.occasions = [:casual]
      some(:mild_only) => details.weathers = [:mild]
      some(:bought(since)) => details.owned_since = since
      else => {}
    }

    id = wardrobe.add(details)
    for (made_on, wears_per_wash) in item.changes {
      wardrobe.describe(id, Details { ..details, wears_per_wash }, :from(made_on)) catch _ {
        panic("nothing is logged yet")
      }
    }

    for stain in item.stains {
      wardrobe.mark_stain(id, stain) catch _ { panic("she owned it then") }
    }

    for trip in item.trips {
      wardrobe.send_to_cleaners(id, trip, @today) catch _ { panic("the trips are in order") }
    }

    if item.snag is some(:removed(left)) { wardrobe.remove(id, left) }
    if item.snag is some(:away(left, back)) {
      wardrobe.remove(id, left)
      wardrobe.bring_back(id, back)
    }
  }

  with_log(wardrobe, @log)
}

pub fn Closet.is_kept(self, id: Id) -> Bool { @items[id].snag is not some(:removed(_)) }

pub fn Closet.owns(self, id: Id, when: Day) -> Bool {
  match @items[id].snag {
    some(:bought(since)) => when >= since
    some(:removed(left)) => when < left
    some(:away(left, back)) => when < left or when >= back
    else => true
  }
}

// An item's wears, and whether it's stained, on `when`, if `log` is how she lives. With `is_night`,
// that day's washing has been done.
pub fn Closet.soil(self, id: Id, when: Day, log: [Entry], is_night: Bool = false) -> (Int, Bool) {
  item = @items[id]
  var wears = 0, is_stained = false, next = 0
  for today in min(log.first()?.day else when, @today - 20)..=when {
    if @is_just_back(id, today) { (wears, is_stained) = (0, false) }
    if item.stains.has(today) { is_stained = true }
    if today == when and not is_night { break }
    entry = log.get(next) else continue
    if entry.day != today { continue }
    next += 1

    if entry.worn.has(id) { wears += 1 }
    if entry.load.has(id)
        or (entry.is_laundry_day and @limit_on(id, today) is not none and not entry.worn.has(id)) {
      (wears, is_stained) = (0, false)
    }
  }

  (wears, is_stained)
}

fn Closet.is_just_back(self, id: Id, when: Day) -> Bool {
  @items[id].trips.any(trip => trip.back == when)
}

pub fn Closet.is_at_cleaners(self, id: Id, when: Day) -> Bool {
  @items[id].trips.any(trip => trip.sent <= when and when < (trip.back else when + 1))
}

// Whether an item is hers and right for the morning, clean or not.
pub fn Closet.is_right(self, id: Id, morning: Entry) -> Bool {
  item = @items[id]
  month = time.Date.from_day_number(morning.day).month
  is_winter = if @is_south { month is 6 | 7 | 8 } else { month is 12 | 1 | 2 }
  is_right = match item.snag {
    some(:winter_only) => is_winter
    some(:never_in_winter) => not is_winter
    some(:casual_only) => morning.occasion == :casual
    some(:mild_only) => morning.weather == :mild
    else => true
  }

  @owns(id, morning.day) and is_right
}

pub fn Closet.can_wear(self, id: Id, morning: Entry, log: [Entry], is_night: Bool = false) -> Bool {
  (wears, is_stained) = @soil(id, morning.day, log, is_night: is_night)
  is_dirty = is_stained or (@limit_on(id, morning.day) is some(limit) and wears >= limit)
  @is_right(id, morning) and not is_dirty and not @is_at_cleaners(id, morning.day)
}

// Its passes, those since it was last worn, and when that was, by the morning of `until`.
pub fn Closet.passes(self, id: Id, until: Day) -> (Int, Int, Day?) {
  var passes = 0, run = 0, last_worn: Day? = none
  for entry in @log.filter(it => it.day < until) {
    if entry.worn.has(id) {
      (run, last_worn) = (0, entry.day)
    } else if entry.worn.size > 0
        and @owns(id, entry.day - 1)
        and not @is_just_back(id, entry.day)
        and @can_wear(id, entry, @log) {
      (passes, run) = (passes + 1, run + 1)
    }
  }

  (passes, run, last_worn)
}

pub fn Closet.wearable(self, morning: Entry, log: [Entry], is_night: Bool = false) -> List<Id> {
  @ids().filter(id => @can_wear(id, morning, log, is_night: is_night))
}

// The names of the layers that she'd lack in this weather, with only these items.
pub fn Closet.lacks(self, ids: [Id], weather: Weather) -> List<Text> {
  sorts = ids.map(id => @items[id].sort)
  var lacking = List<Text>()
  if not sorts.any(it => it is :tee | :sweater | :dress) { lacking.push("top") }
  if not sorts.any(it => it is :skirt | :dress) { lacking.push("bottom") }
  if weather is :cool | :cold and not sorts.any(it => it is :sweater | :cardigan) {
    lacking.push("warmth")
  }

  if weather is :cold | :rainy and not sorts.has(:raincoat) { lacking.push("coat") }
  if not sorts.has(:flats) { lacking.push("shoes") }
  lacking
}

// What "Finish the look" adds to the morning's outfit, if there's something to wear for each layer.
pub fn Closet.rest_of(self, morning: Entry) -> List<Id> {
  past = @log.filter(it => it.day < morning.day)
  var added = List<Id>()
  while @lacks(morning.worn + added, morning.weather).first() is some(layer) {
    outfit = morning.worn + added
    var best: Id? = none, best_score = (-9, 0, 0)
    for id in @wearable(morning, @log).filter(it => @layers_of(it).has(layer)) {
      doubled = @layers_of(id).count(own => outfit.any(other => @layers_of(other).has(own)))
      outings = past.filter(it => it.worn.has(id))
      score = (-doubled, outings.sum(it => it.worn.count(other => outfit.has(other))), outings.size)
      if score > best_score { (best, best_score) = (id, score) }
    }

    chosen = best else panic("there's something for each layer")
    added.retain(id => @layers_of(id).any(own => not @layers_of(chosen).has(own)))
    added.push(chosen)
  }

  added
}

fn Closet.layers_of(self, id: Id) -> List<Text> {
  @lacks([], :cold).filter(layer => not @lacks([id], :cold).has(layer))
}

// README.md's rule, by sort. The model keeps its own, so that a slip in the table is noticed.
fn partner_sorts(sort: Sort) -> List<Sort> {
  match sort {
    :tee | :sweater => [:skirt, :dress]
    :skirt => [:tee, :sweater, :dress]
    :dress => [:flats]
    :cardigan | :raincoat | :flats => [:tee, :sweater, :skirt, :dress]
  }
}

// Each partner's id and days together, with the most frequent first.
pub fn Closet.partners(self, id: Id) -> List<(Id, Int)> {
  var days = List.filled(@items.size, 0)
  for entry in @log.filter(it => it.worn.has(id)) {
    for other in entry.worn {
      if partner_sorts(@items[id].sort).has(@items[other].sort) { days[other] += 1 }
    }
  }

  @ids().filter(it => days[it] > 0).map(it => (it, days[it])).sorted_by(it => (-it.1, it.0))
}
