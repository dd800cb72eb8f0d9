import test_tabs { BrowserTab, css, open_tab, wait }
import ../browsing {
  click_each, load, mark_stained, open_with, put_in_load, safe_bet, saved, sleep_through, stats,
  suggested, worn,
}
import ../rules/examples { anytime, day, march_1, wardrobe_of, wearing, with_log }
import ../rules/garment { Details }
import ../rules/kinds { Kind }
import ../rules/log { Entry }
import ../rules/trips { Trip }
import ../rules/wardrobe { Wardrobe }

with test_tabs

const wear_this = "Wear this: Finish the look"

// Each piece takes ten wears. She wore the shirt, the trousers and the flats three times, and then
// the blouse, the skirt and the boots twice.
fn two_habits(has_raincoat: Bool = true) -> Wardrobe {
  var wardrobe = Wardrobe()
  for (name, kind) in [
    ("White shirt", Kind.shirt),
    ("Blue blouse", Kind.blouse),
    ("Black trousers", Kind.trousers),
    ("Green skirt", Kind.skirt),
    ("Flats", Kind.flats),
    ("Boots", Kind.boots),
    ("Dress", Kind.dress),
    ("Cardigan", Kind.cardigan),
    ("Raincoat", Kind.raincoat),
  ] {
    if kind == :raincoat and not has_raincoat { continue }
    _ = wardrobe.add(Details { ..anytime(kind), name, wears_per_wash: 10 })
  }

  with_log(wardrobe, [22, 23, 24, 25, 26].map(date => {
    outfit: List<Int> = if date <= 24 { [0, 2, 4] } else { [1, 3, 5] }
    wearing(day("2027-02-{date}"), outfit)
  }))
}

fn after_tapping(steps: [Str], wardrobe: Wardrobe = two_habits()) -> BrowserTab {
  tab = open_with(wardrobe, "/")
  click_each(tab, steps)
  tab
}

// What it adds, or the line in its place.
fn says(tab: BrowserTab) -> List<Text> { tab.texts(css(".finish p, p.finish")) }

fn pictured(tab: BrowserTab) -> Text { tab.name_of(css(".finish [role=img]")) }

fn wears_of_blouse() -> Text { stats(open_tab("/wardrobe/1"))[0] }

test "the skirt gets its usual partners, which aren't logged until she takes them" {
  tab = after_tapping([])
  expect not tab.is_visible("Finish the look") and says(tab).is_empty()
  others = suggested(tab)
  tab.click("Green skirt")
  expect tab.is_visible("Finish the look") and pictured(tab) == "Blue blouse, Green skirt, Boots"
  expect says(tab) == ["Adds Blue blouse and Boots."]
  expect suggested(tab) == others and others[0] == "White shirt, Black trousers, Flats"
  expect saved(tab).entry_on(march_1).worn == [3] and wears_of_blouse() == "2"

  tab.click(wear_this)
  expect worn(tab) == ["Blue blouse", "Green skirt", "Boots"] and wears_of_blouse() == "3"
  expect not tab.is_visible("Finish the look") and says(tab).is_empty()
  expect not tab.is_visible("Undo")
}

test "it goes by all that she has tapped, and follows each tap" {
  tab = after_tapping(["Green skirt", "Flats"])
  expect says(tab) == ["Adds White shirt."]
  tab.click("Flats")
  expect says(tab) == ["Adds Blue blouse and Boots."]
  tab.click("Green skirt")
  expect says(tab).is_empty()
}

test "a dress needs only shoes, until it turns cold" {
  tab = after_tapping(["Dress"])
  expect says(tab) == ["Adds Flats."]
  tab.click("Cold")
  expect says(tab) == ["Adds Cardigan, Raincoat, and Flats."]
}

test "a whole outfit needs nothing until it rains, and then a coat, if she has one" {
  has_raincoat = each(true, false)
  tab = after_tapping(
    ["White shirt", "Black trousers", "Flats"],
    wardrobe: two_habits(has_raincoat: has_raincoat),
  )
  expect says(tab).is_empty()
  tab.click("Rainy")
  if has_raincoat {
    expect says(tab) == ["Adds Raincoat."]
  } else {
    expect says(tab)
      == ["This look can't be finished, since you have no coat clean and right for today."]
  }

  expect tab.is_visible(wear_this) == has_raincoat
}

test "a coat that the weather doesn't need is kept" {
  tab = after_tapping(["Raincoat"])
  expect says(tab) == ["Adds White shirt, Black trousers, and Flats."]
  expect pictured(tab) == "White shirt, Black trousers, Raincoat, Flats"
}

test "a T-shirt stays on under the only sweater" {
  tab = after_tapping(["Cool", "T-shirt"], wardrobe: wardrobe_of([:tee, :sweater, :jeans, :flats]))
  expect says(tab) == ["Adds Jeans, Sweater, and Flats."]
  tab.click(wear_this)
  expect worn(tab) == ["T-shirt", "Sweater", "Jeans", "Flats"] and not tab.is_visible("Undo")
}

test "an earlier day gets no suggestion, and no line" {
  tab = open_with(two_habits(has_raincoat: false), "/?date=2027-02-27")
  for step in ["Green skirt", "Rainy"] {
    tab.click(step)
    expect says(tab).is_empty() and suggested(tab).is_empty()
  }
}

test "it goes when its day ends" {
  tab = open_with(two_habits(), each("/", "/?date=2027-03-01"))
  tab.click("Green skirt")
  expect tab.is_visible(wear_this)
  wait(16h)
  expect says(tab).is_empty()
}

test "it follows the occasion" {
  var wardrobe = two_habits()
  wardrobe.describe(5, Details { ..wardrobe.garments[5].details, occasions: [:work] }, :whole_log)
  tab = after_tapping(["Green skirt", "Dressy"], wardrobe: wardrobe)
  expect says(tab) == ["Adds Blue blouse and Flats."]
}

test "it adds nothing that's stained or at the cleaner's, and leaves today's load alone" {
  var wardrobe = two_habits()
  wardrobe.send_to_cleaners(5, Trip { sent: march_1 }, march_1)
  tab = after_tapping(["Green skirt"], wardrobe: wardrobe)
  expect says(tab) == ["Adds Blue blouse and Flats."]
  mark_stained(tab, "Blue blouse")
  put_in_load(tab, "Blue blouse")
  expect says(tab) == ["Adds White shirt and Flats."]
  tab.click(wear_this)
  expect worn(tab) == ["White shirt", "Green skirt", "Flats"] and load(tab) == ["Blue blouse"]
}

test "a piece that no suggestion may have is named, and stays in her outfit" {
  note = each(
    "in the laundry",
    "stained",
    "at the cleaner's",
    "out of season",
    "not for this day",
    "removed",
  )
  var wardrobe = two_habits(), skirt = wardrobe.garments[3].details
  wardrobe.record(wearing(march_1, [3]))
  match note {
    "in the laundry" => skirt.wears_per_wash = 2
    "stained" => wardrobe.mark_stain(3, march_1)
    "at the cleaner's" => wardrobe.send_to_cleaners(3, Trip { sent: march_1 }, march_1)
    "out of season" => skirt.seasons = [:summer]
    "not for this day" => skirt.occasions = [:dressy]
    else => wardrobe.remove(3, march_1)
  }

  wardrobe.describe(3, skirt, :whole_log)
  tab = open_with(wardrobe, "/")
  expect says(tab) == ["Nothing is suggested to go with Green skirt ({note})."]
  expect not tab.is_visible(wear_this) and saved(tab) == wardrobe

  click_each(tab, ["Blue blouse", "Boots"])
  expect says(tab).is_empty()
}

test "today's own wear doesn't make a tapped piece dirty" {
  tab = after_tapping(["Dress"], wardrobe: wardrobe_of([:dress, :flats]))
  expect says(tab) == ["Adds Flats."]
}

test "it follows another tab's taps, and takes out none that it slept through" {
  (tab, other) = (after_tapping([]), open_tab("/"))
  other.click("Green skirt")
  expect says(tab) == ["Adds Blue blouse and Boots."]

  var changed = saved(tab)
  changed.record(Entry { ..changed.entry_on(march_1), worn: [3, 7, 5] })
  sleep_through(tab, changed)
  tab.click(wear_this)
  expect saved(tab).entry_on(march_1).worn == [3, 7, 5, 1] and not tab.is_visible("Undo")
}

test "taking it is a change to the outfit, which ends an earlier Undo" {
  tab = after_tapping(["Dress", safe_bet, "Rainy"])
  expect tab.is_visible("Undo") and says(tab) == ["Adds Raincoat."]
  tab.click(wear_this)
  expect not tab.is_visible("Undo")
}

test "it's taken by keyboard, and leaves the focus on the mirror" {
  tab = after_tapping([])
  tab.press_in("Green skirt", "space")
  expect tab.is_focused("Green skirt")
  tab.press_in("Clear", "tab")
  expect tab.is_focused(wear_this)
  tab.press(each("enter", "space"))
  expect worn(tab) == ["Blue blouse", "Green skirt", "Boots"] and tab.is_focused(css(".mirror"))
}

fn sample_at(width: Int, height: Int) -> BrowserTab {
  tab = open_tab("/")
  tab.resize(width, height)
  tab.click("Look around a sample")
  tab
}

fn is_in_view(tab: BrowserTab, target: Str, height: Int) -> Bool {
  box = tab.bounding_box(target)
  bars = tab.bounding_boxes(css(".shell > header, .shell > header nav"))
  0.0 <= box.y and box.y + box.height <= F64(height) and not bars.any(bar => bar.overlaps(box))
}

test "on a phone it's seen from the shoes, and no tile moves when it comes or goes" {
  set_time_limit(120s)
  tab = sample_at(390, 800)
  to_the_shoes = tab.bounding_box("Black flats").y - 400.0
  tab.scroll_by(css("h1"), 0.0, each(to_the_shoes, 9000.0))
  tab.hover("Black flats")
  tiles = tab.bounding_boxes(css(".tile"))

  for step in ["Black flats", "Black flats", "Black flats", wear_this] {
    wait(1s)
    was_there = tab.is_visible(wear_this)
    tab.tap(step)
    expect tab.is_visible(wear_this) != was_there and tab.bounding_boxes(css(".tile")) == tiles
    if not was_there { expect is_in_view(tab, css(".finish"), 800) }
  }
}

test "it's in view from the weather to the page's end in any window, and covers no control" {
  set_time_limit(120s)
  (width, height) = each((340, 600), (667, 375), (1280, 600), (1280, 900))
  tab = sample_at(width, height)
  click_each(tab, ["Black flats", "Cold"])
  tab.scroll_by(css(".finish h3"), 0.0, -9000.0)

  // On a phone that's held sideways, even the weather has to be scrolled to.
  to_the_weather = max(0.0, tab.bounding_box(css(".choosing")).y + 200.0 - F64(height))
  for distance in [to_the_weather, 9000.0] {
    tab.scroll_by(css(".finish h3"), 0.0, distance)
    expect is_in_view(tab, css(".finish"), height) and is_in_view(tab, "Clear", height)
    expect not tab.bounding_box(css(".finish")).overlaps(tab.bounding_box("Clear"))
  }

  expect not tab.bounding_box(css(".mirror")).overlaps(tab.bounding_box("Mark as stained"))
  expect not tab.overflows_horizontally(css("html"))

  // The second tap lands on whatever has taken the button's place.
  tiles = tab.bounding_boxes(css(".tile"))
  tab.double_click(wear_this)
  expect worn(tab) == ["Wrap dress", "Oatmeal cardigan", "Camel coat", "Black flats"]
  expect tab.bounding_boxes(css(".tile")) == tiles
}

test "no tile moves at the end of a page that's shorter than the mirror" {
  set_time_limit(120s)
  tab = open_with(wardrobe_of([:dress]), "/")
  tab.resize(1280, 650)
  tab.click("Dress")
  tab.scroll_by(css("h1"), 0.0, 9000.0)
  tiles = tab.bounding_boxes(css(".tile"))
  tab.click("Dress")
  expect says(tab).is_empty() and tab.bounding_boxes(css(".tile")) == tiles
}

test "no tile moves when the same tap changes the forecast above it" {
  set_time_limit(120s)
  tab = open_with(two_habits(), "/")
  for width in [340, 390, 480, 560, 720, 800] {
    tab.resize(width, 1400)
    (tiles, headline) = (tab.bounding_boxes(css(".tile")), tab.texts(css(".forecast")))
    tab.click("Green skirt")
    expect tab.texts(css(".forecast")) != headline and tab.bounding_boxes(css(".tile")) == tiles
  }
}

test "on a phone it doesn't cover the tile that the keyboard is on" {
  set_time_limit(120s)
  tab = sample_at(390, 800)
  tab.press_in("Breton top", "space")
  for _ in 0..22 {
    tab.press("tab")
    expect not tab.bounding_box(css(".tile:focus")).overlaps(tab.bounding_box(css(".mirror")))
  }
}

test "the longest names move no tile and cover no field, even beside Undo" {
  set_time_limit(120s)
  var wardrobe = two_habits()
  for garment in copy wardrobe.garments {
    name = garment.details.name.pad_end(60, fill: 'w')
    wardrobe.describe(garment.id, Details { ..garment.details, name }, :whole_log)
  }

  wardrobe.record(wearing(march_1, [6]))
  tab = open_with(wardrobe, "/")
  tab.resize(each(340, 1280), 800)
  click_each(tab, [safe_bet, "Cold"])
  tab.scroll_by(css(".finish h3"), 0.0, 9000.0)
  expect tab.is_visible("Undo") and is_in_view(tab, wear_this, 800)
  expect not tab.bounding_box(css(".mirror")).overlaps(tab.bounding_box("Mark as stained"))
  expect not tab.overflows_horizontally(css("html"))

  tiles = tab.bounding_boxes(css(".tile"))
  tab.click(wear_this)
  expect says(tab).is_empty() and tab.bounding_boxes(css(".tile")) == tiles
}
