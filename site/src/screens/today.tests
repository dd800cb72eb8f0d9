import test_tabs { BrowserTab, css, open_blank_tab, open_tab, wait }
import ../browsing {
  caption, click_each, mark_stained, open_with, put_in_load, safe_bet, saved, sleep_through,
  unready, worn,
}
import ../rules/examples { day, march_1, wearing }
import ../rules/log { Entry }
import ../scenes { february, small_wardrobe }

with test_tabs

test "an outfit is saved as it's tapped, and the mirror says what it lacks" {
  tab = open_with(february(), "/")
  expect tab.is_visible("Monday, March 1, 2027") and tab.is_visible("Nothing logged yet")
  tab.click("Yellow blouse")
  expect tab.is_visible("Logged, with no bottom or shoes so far.")
  click_each(tab, ["Blue jeans", "Green skirt", "Brown boots", "Blue jeans"])
  expect tab.is_visible("Logged. Every layer is covered.")
  tab.click("Rainy")
  tab.click("Dressy")

  tab.reload()
  expect caption(tab) == ["Yellow blouse, Green skirt, and Brown boots"]
  expect tab.is_visible("Logged, with no coat so far.")
  expect tab.is_checked("Rainy") and tab.is_checked("Dressy")
  tab.click("Clear")
  expect worn(tab).is_empty()
}

test "a piece that isn't ready says why, and can still be logged" {
  tab = open_with(february(), "/")
  tab.click("Casual")
  expect unready(tab) == [
    "White shirt In the laundry",
    "Rust sweater In the laundry",
    "Pink tank Out of season",
    "Yellow blouse Not for this day",
    "Black trousers In the laundry",
  ]
  tab.click("White shirt")
  expect worn(tab) == ["White shirt In the laundry"]
}

test "a laundry day that's noted late makes today's clothes clean" {
  tab = open_with(february(), "/")
  tab.click("The day before")
  tab.click("Laundry day")
  tab.click("Back to today")
  expect not tab.is_checked("Laundry day")
  expect unready(tab) == ["Pink tank Out of season"]
}

test "an earlier day offers what she owned then" {
  tab = open_with(february(), "/?date=2027-02-24")
  expect worn(tab) == ["Silk blouse", "Black trousers", "Brown boots"]
  expect not tab.is_visible("Teal dress")
  expect tab.is_visible("This leaves out 1 piece that you didn't own on this day.")
  tab.click("The day after")
  expect tab.is_visible("Teal dress")
}

test "a day that hasn't come can't be logged" {
  tab = open_with(february(), "/?date=2027-03-02")
  expect tab.is_visible("Monday, March 1, 2027") and tab.is_disabled("The day after")
}

test "a page that's left open overnight moves on to the new day" {
  tab = open_with(february(), "/")
  tab.click("Teal dress")
  wait(16h)
  expect tab.is_visible("Tuesday, March 2, 2027") and worn(tab).is_empty()
  expect unready(tab).has("Teal dress In the laundry")
}

test "the day is the one where she is" {
  open_with(february(), "/").close()
  tab = open_blank_tab()
  tab.set_time_zone("Pacific/Honolulu")
  tab.visit("/")
  expect tab.is_visible("Sunday, February 28, 2027")
}

test "two tabs add to the same outfit" {
  (first, second) = (open_with(february(), "/"), open_tab("/"))
  first.click("Teal dress")
  second.click("Brown boots")
  first.click("Cool")
  expect worn(first) == ["Teal dress", "Brown boots"] and worn(second) == worn(first)
}

test "a piece that's removed on a day when she wore it keeps its tile for that day" {
  tab = open_with(february(), "/")
  tab.click("Teal dress")
  tab.visit("/wardrobe/8")
  click_each(tab, ["Remove", "Remove it", "Today"])
  expect worn(tab) == ["Teal dress Removed"]
  tab.click("Brown boots")
  expect worn(tab) == ["Teal dress Removed", "Brown boots"]
}

test "a slip of the finger on that tile can be put right, then or later" {
  tab = open_with(february(), "/")
  tab.click("Teal dress")
  tab.visit("/wardrobe/8")
  click_each(tab, ["Remove", "Remove it"])
  wait(each(0s, 16h))
  tab.visit("/?date=2027-03-01")
  tab.click(each("Teal dress", "Clear"))
  expect worn(tab).is_empty()
  tab.click("Teal dress")
  expect worn(tab) == ["Teal dress Removed"]
}

test "the day of a removal can be filled in afterward, whether or not the piece has come back" {
  var wardrobe = february()
  if each(false, true) { wardrobe.bring_back(1, march_1) }
  tab = open_with(wardrobe, "/?date=2027-02-26")
  tab.click("Silk blouse")
  expect worn(tab).has("Silk blouse Removed") and not tab.has_text(css("main"), "This leaves out")
  tab.click("The day after")
  expect not tab.is_visible("Silk blouse")
}

type Way = tile | stain | suggestion | finished_look | load | darks

test "a piece that was removed while the tab slept isn't logged or marked, and the page says why" {
  set_time_limit(120s)
  way = Way.all[each(0..6)]
  var wardrobe = small_wardrobe()
  if way == :finished_look { wardrobe.record(wearing(march_1, [2])) }
  if way == :darks { wardrobe.mark_stain(0, day("2027-02-19")) }

  // She has only ever worn the shirt, so it's the top that's suggested.
  if way is :suggestion | :finished_look {
    wardrobe.record(Entry { ..wearing(day("2027-02-19"), [0]), load: [0] })
  }

  tab = open_with(wardrobe, "/")
  wardrobe.remove(0, day("2027-02-20"))
  sleep_through(tab, wardrobe)
  match way {
    :tile => tab.click("Shirt")
    :stain => mark_stained(tab, "Shirt")
    :suggestion => tab.click(safe_bet)
    :finished_look => tab.click("Wear this: Finish the look")
    :load => put_in_load(tab, "Shirt")
    :darks => tab.click("Darks")
  }

  expect tab.is_visible("That piece was just removed in another tab.") and saved(tab) == wardrobe
}
