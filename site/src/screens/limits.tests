// Changing a piece's wears per wash.
import test_tabs { BrowserTab, css, open_tab, wait }
import ../browsing { click_each, load, open_sample, open_with, restore, suggested, unready }
import ../rules/examples { anytime, day, wearing, with_log }
import ../rules/garment { Details, WearLimit }
import ../rules/kinds { Kind }
import ../rules/wardrobe { Wardrobe }

with test_tabs

const always = "It was always so"

// She wore the shirt, whose id is 0, on February 22, and the blouse for the next four days.
fn shirt_worn_once(wears_per_wash: WearLimit?) -> Wardrobe {
  var wardrobe = Wardrobe()
  _ = wardrobe.add(Details { ..anytime(:shirt), wears_per_wash })
  for kind in [Kind.blouse, :trousers, :flats] {
    _ = wardrobe.add(Details { ..anytime(kind), wears_per_wash: none })
  }

  with_log(wardrobe, [22, 23, 24, 25, 26].map(date => {
    top = if date == 22 { 0 } else { 1 }
    wearing(day("2027-02-{date}"), [top, 2, 3])
  }))
}

// These two leave the tab on the piece's screen.
fn change_wears(tab: BrowserTab, id: Int, wears: Str, was_always_so: Bool = false) {
  tab.visit("/wardrobe/{id}")
  tab.click("Edit")
  tab.type("Wears per wash", wears)
  if was_always_so { tab.click(always) }
  tab.click("Save")
}

fn figures(tab: BrowserTab, id: Int) -> List<Text> {
  tab.visit("/wardrobe/{id}")
  tab.texts(css(".key li"))[1..3].list()
}

test "a shirt that she now washes less keeps its days in the laundry, unless it was always so" {
  set_time_limit(120s)
  tab = open_with(shirt_worn_once(1), "/")
  expect figures(tab, 0) == ["Passed over 0", "In the laundry 4"]
  change_wears(tab, 0, "2")
  expect figures(tab, 0) == ["Passed over 0", "In the laundry 4"]
  tab.click("Today")
  expect unready(tab).is_empty()
  tab.click("Blouse")
  expect figures(tab, 0) == ["Passed over 1", "In the laundry 4"]

  click_each(tab, ["Settings", "Download a backup", "Erase everything", "Erase it all", "Settings"])

  restore(tab, tab.downloads()[0].body)
  expect figures(tab, 0) == ["Passed over 1", "In the laundry 4"]

  click_each(tab, ["Edit", always, "Save"])
  expect figures(tab, 0) == ["Passed over 5", "In the laundry 0"]
}

test "a shirt that she now washes more keeps its passes, unless it was always so" {
  (was_always_so, passes) = each((false, "Passed over 4"), (true, "Passed over 0"))
  tab = open_with(shirt_worn_once(2), "/")
  expect figures(tab, 0)[0] == "Passed over 4"
  change_wears(tab, 0, "1", was_always_so: was_always_so)
  expect figures(tab, 0)[0] == passes
  tab.click("Today")
  expect unready(tab) == ["Shirt In the laundry"]
  expect suggested(tab) == ["Blouse, Trousers, Flats"]
}

test "the sample's oxford keeps its figures at two wears, unless it was always so" {
  set_time_limit(120s)
  tab = open_sample()
  change_wears(tab, 1, "2")
  expect figures(tab, 1) == ["Passed over 52", "In the laundry 68"]
  change_wears(tab, 1, "2", was_always_so: true)
  expect figures(tab, 1) == ["Passed over 120", "In the laundry 0"]
}

test "a shirt that now skips the laundry was still washed by an earlier laundry day" {
  var wardrobe = shirt_worn_once(1)
  wardrobe.record(wearing(day("2027-02-24"), [1, 2, 3], is_laundry_day: true))
  tab = open_with(wardrobe, "/")
  change_wears(tab, 0, "")
  expect figures(tab, 0) == ["Passed over 2", "In the laundry 2"]
  tab.visit("/?date=2027-02-23")
  tab.click("Darks")
  expect unready(tab) == ["Shirt In the laundry"] and load(tab) == ["Shirt"]
}

test "a shirt that used to skip the laundry has all the wears that no wash has taken" {
  var wardrobe = shirt_worn_once(none)
  wardrobe.record(wearing(day("2027-02-24"), [1, 2, 3], is_laundry_day: true))
  tab = open_with(wardrobe, "/")
  change_wears(tab, 0, "1")
  expect figures(tab, 0) == ["Passed over 4", "In the laundry 0"]
  tab.click("Today")
  expect unready(tab) == ["Shirt In the laundry"]
}

test "each day's last change stands, and counts from the day when it's saved" {
  set_time_limit(120s)
  tab = open_with(shirt_worn_once(1), "/")
  tab.click("Blouse")
  for wears in ["3", "1", "2"] { change_wears(tab, 0, wears) }
  tab.click("Edit")
  tab.type("Wears per wash", "1")
  wait(24h)
  click_each(tab, ["Save", "Today", "Blouse"])
  expect figures(tab, 0) == ["Passed over 1", "In the laundry 5"]
}

test "the box is in every edit, unticked, with a word on what an edit recounts" {
  tab = open_with(shirt_worn_once(1), "/")
  tab.click("Add a piece")
  expect not tab.is_visible(always)
  tab.visit("/wardrobe/{each(0, 3)}")
  click_each(tab, ["Edit", always, each("Save", "Cancel"), "Edit"])
  expect not tab.is_checked(always)
  expect tab.has_text(css("dialog"), "Changing any other detail recounts the whole log.")
}
