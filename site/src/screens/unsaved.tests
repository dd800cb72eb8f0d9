import json
import random
import test_tabs { BrowserTab, css, open_tab, wait }
import ../browsing {
  caption, click_each, mark_stained, open_with, open_with_text, put_in_load, restore, safe_bet,
  saved,
}
import ../rules/examples { anytime, wardrobe_of }
import ../rules/garment { Details }
import ../rules/wardrobe { Wardrobe }
import ../scenes { february, small_wardrobe }

with test_tabs

fn says_unsaved(tab: BrowserTab) -> Bool {
  tab.texts(css("[role=alert]")).any(it => it.starts_with("Your changes aren't saved."))
}

fn backup_of(tab: BrowserTab) -> Wardrobe {
  // Chromium drops a download that comes in a burst of more than ten.
  wait(2s)
  earlier = tab.downloads().size
  click_each(tab, ["Settings", "Download a backup"])
  file = tab.downloads().get(earlier) else panic("one was just downloaded")
  json.try_decode<Wardrobe>(file.text()) else panic("a backup can be read")
}

test "with storage full, the page says that her taps aren't saved until they are" {
  set_time_limit(120s)
  var wardrobe = wardrobe_of([:shirt, :trousers, :flats])
  _ = wardrobe.add(Details { ..anytime(:shirt), name: "Other shirt" })
  tab = open_with(wardrobe, "/")
  tab.set_storage_full(true)
  tab.click("Shirt")
  expect says_unsaved(tab)
  if tab.is_visible("Dismiss") { tab.click("Dismiss") }
  for step in ["Trousers", "Flats", "Wardrobe", "Settings", "Today"] {
    tab.click(step)
    expect says_unsaved(tab)
  }

  expect tab.texts(css(".caption small")) == ["Not saved. Every layer is covered."]
  wait(24h)
  expect tab.is_visible("Tuesday, March 2, 2027") and says_unsaved(tab)
  expect backup_of(tab).log.entries.map(it => it.worn) == [[0, 1, 2]]

  tab.set_storage_full(false)
  click_each(tab, ["Today", "Other shirt"])
  expect not says_unsaved(tab)
  tab.reload()
  expect caption(tab) == ["Other shirt"]
  tab.click("The day before")
  expect caption(tab) == ["Shirt, Trousers, and Flats"]
}

// Each way in which the page changes a wardrobe.
type Change =
  | tap
  | weather
  | suggestion
  | undo
  | laundry_switch
  | load
  | stain
  | trip
  | addition
  | rename
  | removal
  | setting
  | erase
  | restore

// This leaves the tab on the screen, or in the form, where the change was made.
fn make(tab: BrowserTab, change: Change) {
  steps: List<Str> = match change {
    :tap => ["Today", "Green skirt"]
    :weather => ["Today", "Hot"]
    :suggestion => ["Today", safe_bet]
    :undo => ["Today", "Pink tank", "Clear", "Undo"]
    :laundry_switch => ["Laundry", "I did laundry today"]
    :load | :stain => ["Today"]
    :trip => ["Wardrobe", "Rust sweater", "Send to the cleaner's"]
    :addition => ["Wardrobe", "Add a piece", "Add to wardrobe"]
    :rename => ["Wardrobe", "White shirt", "Edit"]
    :removal => ["Wardrobe", "Black trousers", "Remove", "Remove it"]
    :setting => ["Settings", "Sat"]
    :erase => ["Settings", "Erase everything", "Erase it all"]
    :restore => ["Settings"]
  }

  click_each(tab, steps)
  match change {
    :load => put_in_load(tab, "Blue jeans")
    :stain => mark_stained(tab, "Pink tank")
    :rename => {
      tab.type("Name", "Best shirt")
      tab.click("Save")
    }
    :restore => restore(tab, json.encode(wardrobe_of([:dress])))
    else => {}
  }
}

const claims_of_saving = ["Logged", "It's saved", "Added Sky blue shirt", "Restored", "is kept"]

test "after any change, the page says that it isn't saved just when a reload would lose it" {
  set_time_limit(240s)
  var rng = random.new(each(1, 2, 3))
  var changes = Change.all.filter(it => it is not :erase | :restore)
  rng.shuffle(edit changes)
  tab = open_with(february(), "/")
  for change in changes + [:erase, :restore] {
    tab.set_storage_full(rng.chance(0.7))
    make(tab, change)
    if tab.is_visible("Dismiss") and not tab.is_visible("Close") { tab.click("Dismiss") }
    (is_said, shown) = (says_unsaved(tab), tab.screen())
    if change == :addition {
      expect tab.has_text(css("dialog"), "Your changes aren't saved.") == is_said
      tab.click("Close")
    }

    expect is_said == (backup_of(tab) != saved(tab))
    if is_said {
      expect claims_of_saving.filter(it => shown.contains(it) or tab.screen().contains(it)) == []
    }
  }
}

test "taps that can't be saved over another tab's stay on show, and the warning stays with them" {
  (tab, other) = (open_with(february(), "/"), open_tab("/"))
  tab.set_storage_full(true)
  tab.click("Teal dress")
  tab.set_storage_full(false)
  other.click("Blue jeans")
  tab.click("Brown boots")
  expect says_unsaved(tab) and not says_unsaved(other)
  expect backup_of(tab).log.entries.last()?.worn == [8, 5]
  expect saved(tab).log.entries.last()?.worn == [9]
}

test "the warning follows her into the sample, and the sample's own doesn't follow her out" {
  (tab, is_hers_unsaved) = (open_with(february(), "/settings"), each(false, true))
  tab.set_storage_full(is_hers_unsaved)
  tab.click("Sat")
  tab.set_storage_full(not is_hers_unsaved)
  tab.click("Look around a sample")
  expect says_unsaved(tab)
  tab.click("Leave the sample")
  expect says_unsaved(tab) == is_hers_unsaved
}

test "what she adds over a wardrobe that can't be read can be backed up, though it isn't saved" {
  tab = open_with_text("[1, 2", "/")
  tab.set_storage_full(true)
  click_each(tab, ["Add my first piece", "Add to wardrobe", "Close"])
  expect says_unsaved(tab) and backup_of(tab).garments.size == 1
}

test "in any window the warning stays in view, and covers no control and moves no tile" {
  set_time_limit(120s)
  tab = open_with(february(), "/")
  tab.resize(each(320, 768, 769, 960, 1280), 600)
  tab.hover("Brown boots")
  tiles = tab.bounding_boxes(css(".tile"))
  tab.set_storage_full(true)
  tab.click("Brown boots")
  expect tab.bounding_boxes(css(".tile")) == tiles and not tab.overflows_horizontally(css("html"))

  (line, bar) = (tab.bounding_box(css(".unsaved")), tab.bounding_box(css(".shell > header")))
  expect 0.0 <= bar.y <= line.y and line.y + line.height <= bar.y + bar.height
  links = tab.bounding_boxes(css(".shell > header a:not(.unsaved a)"))
  expect not links.any(link => link.overlaps(line))
  tab.click("Get a backup in Settings.")
  expect tab.is_enabled("Download a backup")
}

test "with storage full, the form says that a new piece is on show but isn't saved" {
  tab = open_with(small_wardrobe(), "/")
  tab.set_storage_full(true)
  tab.click("Add a piece")
  tab.type("Name", "Shirt")
  tab.click("Add to wardrobe")
  expect tab.texts(css("dialog footer p")) == [
    "Your changes aren't saved. Close this, and get a backup in Settings.",
    "Shirt is on show, but isn't saved. You now have 2.",
  ]
}
