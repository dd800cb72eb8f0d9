// Changing a piece's wears per wash.
import test_tabs { BrowserTab, css, open_tab }
import ../rules/examples { anytime, day, wearing }
import ../rules/garment { Details, WearLimit }
import ../rules/kinds { Kind }
import ../rules/wardrobe { Wardrobe }
import ../scenes { choose_file, open_with, suggested, unready }

with test_tabs

const always = "It was always so"

// She wore the shirt, whose id is 0, on February 22, and the blouse for the next four days.
fn shirt_worn_once(wears_per_wash: WearLimit?) -> Wardrobe {
  var wardrobe = Wardrobe()
  _ = wardrobe.add(Details { ..anytime(:shirt), wears_per_wash })
  for kind in [Kind.blouse, :trousers, :flats] {
    _ = wardrobe.add(Details { ..anytime(kind), wears_per_wash: none })
  }

  for date in 22..=26 {
    wardrobe.record(wearing(day("2027-02-{date}"), [
      if date == 22 { 0 } else { 1 },
      2,
      3,
    ])) catch _ {
      panic("she owns them all")
    }
  }

  wardrobe
}

// These two leave the tab on the piece's screen.
fn change_wears(tab: BrowserTab, id: Int, wears: Str, was_always_so: Bool = false) {
  tab.visit("/wardrobe/{id}")
  tab.click("Edit")
  tab.type("Wears per wash", wears)
  if was_always_so { tab.click(always) }
  tab.click("Save")
}

fn figures(tab: BrowserTab, id: Int) -> List<Text> {
  tab.visit("/wardrobe/{id}")
  tab.texts(css(".key li"))[1..3].list()
}

test "a shirt that she now washes less keeps its days in the laundry, unless it was always so" {
  set_time_limit(120s)
  tab = open_with(shirt_worn_once(1), "/")
  expect figures(tab, 0) == ["Passed over 0", "In the laundry 4"]
  change_wears(tab, 0, "2")
  expect figures(tab, 0) == ["Passed over 0", "In the laundry 4"]
  tab.click("Today")
  expect unready(tab).is_empty()
  tab.click("Blouse")
  expect figures(tab, 0) == ["Passed over 1", "In the laundry 4"]

  for step in ["Settings", "Download a backup", "Erase everything", "Erase it all", "Settings"] {
    tab.click(step)
  }

  choose_file(tab, tab.downloads()[0].body)
  tab.click("Restore it")
  expect figures(tab, 0) == ["Passed over 1", "In the laundry 4"]

  for step in ["Edit", always, "Save"] { tab.click(step) }
  expect figures(tab, 0) == ["Passed over 5", "In the laundry 0"]
}

test "a shirt that she now washes more keeps its passes, unless it was always so" {
  (was_always_so, passes) = each((false, "Passed over 4"), (true, "Passed over 0"))
  tab = open_with(shirt_worn_once(2), "/")
  expect figures(tab, 0)[0] == "Passed over 4"
  change_wears(tab, 0, "1", was_always_so: was_always_so)
  expect figures(tab, 0)[0] == passes
  tab.click("Today")
  expect unready(tab) == ["Shirt In the laundry"]
  expect suggested(tab) == ["Blouse, Trousers, Flats"]
}

test "the sample's oxford keeps its figures at two wears, unless it was always so" {
  set_time_limit(120s)
  tab = open_tab("/")
  tab.click("Look around a sample")
  change_wears(tab, 1, "2")
  expect figures(tab, 1) == ["Passed over 52", "In the laundry 68"]
  change_wears(tab, 1, "2", was_always_so: true)
  expect figures(tab, 1) == ["Passed over 120", "In the laundry 0"]
}
