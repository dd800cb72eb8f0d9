import json
import random
import test_tabs { BrowserTab, css, open_tab, wait }
import ../browsing { caption, click_each, open_with, restore, safe_bet, saved, sleep_through, worn }
import ../rules/examples { day, march_1, wardrobe_of, wearing }
import ../rules/log { Entry }
import ../scenes { february }

with test_tabs

// She's logged the dress and the boots today, and then tapped `button`.
fn after_losing_the_dress(button: Str) -> BrowserTab {
  tab = open_with(february(), "/")
  click_each(tab, ["Teal dress", "Brown boots", button])
  expect not worn(tab).has("Teal dress") and tab.is_visible("Undo")
  tab
}

test "Undo gives an old day its outfit back, with a removed piece, and keeps the new weather" {
  var wardrobe = wardrobe_of([:shirt, :trousers, :flats])
  wardrobe.record(wearing(day("2027-02-10"), [0, 1, 2]))
  wardrobe.remove(0, day("2027-02-20"))
  tab = open_with(wardrobe, "/?date=2027-02-10")
  click_each(tab, ["Clear", "Rainy", "Dressy", "Laundry day"])
  wait(5m)
  tab.click("Undo")
  expect worn(tab) == ["Shirt", "Trousers", "Flats"] and not tab.is_visible("Undo")

  wardrobe.record(Entry {
    day: day("2027-02-10"),
    weather: :rainy,
    occasion: :dressy,
    worn: [0, 1, 2],
    is_laundry_day: true,
  })

  expect saved(tab) == wardrobe
}

test "Undo is offered when a piece comes off, and goes when she taps another" {
  tab = open_with(wardrobe_of([:shirt, :trousers, :cardigan, :flats]), "/")
  tab.click(safe_bet)
  expect not tab.is_visible("Undo")
  click_each(tab, ["Cardigan", safe_bet])
  expect worn(tab) == ["Shirt", "Trousers", "Flats"]
  tab.click("Undo")
  expect worn(tab) == ["Shirt", "Trousers", "Cardigan", "Flats"]

  click_each(tab, ["Clear", "Shirt"])
  expect not tab.is_visible("Undo")
  tab.click("Shirt")
  expect worn(tab).is_empty() and not tab.is_visible("Undo")
}

test "a second tap on the same suggestion leaves Undo on offer" {
  tab = after_losing_the_dress(safe_bet)
  click_each(tab, [safe_bet, "Undo"])
  expect worn(tab) == ["Teal dress", "Brown boots"]
}

test "Undo goes back one step" {
  tab = after_losing_the_dress(safe_bet)
  click_each(tab, ["Clear", "Undo"])
  expect worn(tab) == ["Yellow blouse", "Blue jeans", "Brown boots"] and not tab.is_visible("Undo")

  click_each(tab, ["Clear", safe_bet])
  expect not tab.is_visible("Undo")
}

test "Undo is gone once she has left the day's screen" {
  tab = after_losing_the_dress("Clear")
  for step in each(["The day before", "The day after"], ["Wardrobe", "Today"]) {
    tab.click(step)
    expect not tab.is_visible("Undo")
  }
}

test "Undo is gone when Today moves on at midnight" {
  tab = after_losing_the_dress("Clear")
  wait(14h)
  expect tab.is_visible("Undo")
  wait(2h)
  expect not tab.is_visible("Undo")
}

test "Undo works when nothing can be saved" {
  tab = open_with(february(), "/?date=2027-02-24")
  tab.set_storage_full(true)
  click_each(tab, ["Clear", "Undo"])
  expect worn(tab) == ["Silk blouse", "Black trousers", "Brown boots"]

  click_each(tab, ["Settings", "Look around a sample", "Breton top", "Clear", "Undo"])

  expect caption(tab) == ["Breton top"]
}

test "Undo leaves an outfit that another tab has logged, and keeps its other changes" {
  (first, second) = (after_losing_the_dress("Clear"), open_tab("/?date=2027-02-28"))
  second.click("Green skirt")
  second.visit("/wardrobe/8")
  click_each(second, ["Remove", "Remove it", "Today"])
  first.click("Undo")
  expect worn(second) == ["Teal dress Removed", "Brown boots"]
  expect saved(first).entry_on(day("2027-02-28")).worn == [4]

  first.click("Clear")
  second.click("Blue jeans")
  expect worn(first) == ["Blue jeans"] and not first.is_visible("Undo")
  second.click("Blue jeans")
  expect not first.is_visible("Undo")
}

test "a tab that slept through another's outfit for the day changes nothing, and says why" {
  tab = after_losing_the_dress("Clear")
  var other = saved(tab)
  other.record(wearing(march_1, [9]))
  sleep_through(tab, other)
  tab.click("Undo")
  expect saved(tab) == other and tab.screen().contains("changed in another tab")
}

test "Undo is gone once another tab erases the wardrobe, or restores one that looks the same" {
  (first, second) = (after_losing_the_dress(each("Clear", safe_bet)), open_tab("/settings"))
  backup = saved(first)
  if each(false, true) {
    click_each(second, ["Erase everything", "Erase it all", "Settings"])
    expect not first.is_visible("Undo")
  }

  restore(second, json.encode(backup))
  expect not first.is_visible("Undo")

  // A later slip can be undone as usual.
  click_each(first, ["Green skirt", "Clear", "Undo"])
  expect worn(first).has("Green skirt")
}

test "a tab that slept through a restore changes nothing, and says why" {
  tab = after_losing_the_dress("Clear")
  backup = saved(tab)
  tab.store(:local, "replacements", "1", is_heard: false)
  tab.click("Undo")
  expect saved(tab) == backup and tab.screen().contains("changed in another tab")
}

test "the sample has its own Undo, which never reaches her wardrobe" {
  // Her own day is empty too, and she has a piece for each of the sample's.
  var own = wardrobe_of(List.filled(30, :dress))
  own.record(wearing(march_1, []))
  tab = open_with(own, "/settings")
  click_each(tab, ["Look around a sample", "Breton top", "Clear"])
  restore(open_tab("/settings"), json.encode(own))
  tab.click("Undo")
  expect caption(tab) == ["Breton top"]

  click_each(tab, ["Clear", "Leave the sample"])
  expect not tab.is_visible("Undo") and saved(tab) == own
}

type Step = clear | suggestion | cardigan | laundry | undo

test "after any taps in two tabs, Undo is offered just when it's due, and gives back what was lost" {
  set_time_limit(120s)
  var rng = random.new(u64(each(0..4)))
  tabs = [open_with(wardrobe_of([:dress, :flats, :cardigan]), "/"), open_tab("/")]
  var outfit = List<Int>(), is_laundry_day = false, offers: List<List<Int>?> = [none, none]
  for _ in 0..50 {
    (at, step, was) = (rng.below(2), Step.all[rng.below(Step.all.size)], copy outfit)
    match step {
      :clear => {
        if was.is_empty() { continue }
        tabs[at].click("Clear")
        outfit = []
      }
      :suggestion => {
        tabs[at].click(safe_bet)
        outfit = [0, 1]
      }
      :cardigan => {
        tabs[at].click("Cardigan")
        outfit = if was.has(2) { was.filter(id => id != 2) } else { was + [2] }
      }
      :laundry => {
        tabs[at].click("Laundry day")
        is_laundry_day = not is_laundry_day
      }
      :undo => {
        outfit = offers[at] else continue
        tabs[at].click("Undo")
      }
    }

    if outfit != was { offers = [none, none] }
    if step is :clear | :suggestion and was.any(id => not outfit.has(id)) { offers[at] = was }
    expect saved(tabs[at]).log.entries == [wearing(march_1, outfit, is_laundry_day: is_laundry_day)]
    for i, tab in tabs { expect tab.is_visible("Undo") == (offers[i] is not none) }
  }
}

test "after Clear the focus is on Undo" {
  tab = open_with(february(), "/?date=2027-02-24")
  tab.press_in("Clear", "enter")
  expect tab.is_focused("Undo")
  tab.press("enter")
  expect worn(tab).size == 3 and tab.is_focused(css(".mirror"))
}

test "after a suggestion the focus stays put, and Ctrl+Z undoes it from anywhere on the day" {
  tab = after_losing_the_dress(safe_bet)
  expect tab.is_focused(safe_bet)
  tab.press_in(each(safe_bet, "Mild", "Laundry day"), each("ctrl+z", "meta+z"))
  expect worn(tab) == ["Teal dress", "Brown boots"]
}

test "Ctrl+Z in the form for a new piece leaves the outfit alone" {
  tab = after_losing_the_dress("Clear")
  tab.click("Add a piece")
  tab.press_in("Name", "ctrl+z")
  tab.click("Close")
  expect worn(tab).is_empty() and tab.is_visible("Undo")
}

test "Undo is in view wherever she has scrolled to, and a double tap doesn't land on it" {
  set_time_limit(120s)
  tab = open_with(february(), "/")
  (width, height) = each((340, 600), (820, 700), (1280, 800))
  tab.resize(width, height)
  tab.click("Teal dress")
  tab.double_click(each("Clear", safe_bet))
  expect not worn(tab).has("Teal dress")

  button = tab.bounding_box("Undo")
  expect 0.0 <= button.y and button.y + button.height <= F64(height)
  expect not tab.overflows_horizontally(css("html"))
  tab.double_click("Undo")
  expect worn(tab) == ["Teal dress"]
}
