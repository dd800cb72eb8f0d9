import test_tabs { BrowserTab, css, open_tab, role, wait }
import ../browsing {
  basket, click_each, load, mark_stained, news, open_sample, open_with, passes, put_in_load, saved,
  sleep_through, stats, suggested, unready, worn,
}
import ../rules/days { Season }
import ../rules/examples { anytime, day, march_1, wardrobe_of, wearing, with_log, with_trip }
import ../rules/garment { Details }
import ../rules/trips { Trip }
import ../rules/wardrobe { Wardrobe }
import ../scenes { dresses, one_dress }

with test_tabs

const send = "Send to the cleaner's"

fn trips(tab: BrowserTab) -> List<Text> { tab.texts(css(".trips li span")) }

fn away(tab: BrowserTab) -> List<Text> { tab.texts(css(".away a")) }

test "a blazer isn't passed over on its trip, a second can't clash, and the first can be canceled" {
  var wardrobe = one_dress([22, 23, 24, 25, 26, 27], laundry_on: 24)
  blazer = wardrobe.add(anytime(:blazer))
  tab = open_with(wardrobe, "/wardrobe/{blazer}")
  tab.type("Sent on", "2027-02-23")
  tab.click(send)
  tab.type("Back on", "2027-02-26")
  tab.click("It's back")
  expect tab.texts(css(".key li")).filter(it => not it.ends_with(" 0"))
    == ["Passed over 2", "At the cleaner's 3", "Back from the cleaner's 1"]

  clash = "That would share a day with another trip (sent Feb 23, back Feb 26)."
  for (sent, back, why) in [
    ("2027-02-25", "", clash),
    ("2027-02-26", "", clash),
    ("2027-03-02", "", "That date hasn't come yet."),
    ("2027-02-28", "2027-02-27", "It can't be back before it was sent."),
  ] {
    tab.type("Sent on", sent)
    tab.type("Back on, if it's back", back)
    tab.click(send)
    expect tab.texts(role(:alert)) == [why] and trips(tab) == ["Sent Feb 23, back Feb 26"]
  }

  click_each(tab, ["Cancel the trip of Feb 23", "Cancel the trip"])
  expect passes(tab, blazer) == "6" and saved(tab) == wardrobe
}

// She wore the blue dress four times, and sent it on February 26.
fn blue_dress_away() -> Wardrobe {
  wardrobe = dresses([("Blue dress", Season.all.list()), ("Green dress", Season.all.list())])
  entries = [22, 23, 24, 25].map(date => wearing(day("2027-02-{date}"), [0, 2]))
  with_trip(with_log(wardrobe, entries), 0, Trip { sent: day("2027-02-26") })
}

test "the plan does without a dress until it's back, and then has all its wears" {
  tab = open_with(blue_dress_away(), "/insights")
  expect tab.has_text(css("header p"), "with 1 outfit that you can still put together")
  tab.click("Laundry")
  expect news(tab)[0] == "Work outfits run out Monday, Mar 8"
  expect tab.count(css(".plan li:not(.short)")) == 5
  expect tab.count(css(`.plan [aria-label="Green dress, Flats"]`)) == 5
  expect basket(tab).is_empty() and away(tab) == ["Blue dress Sent Feb 26"]

  tab.click("It's back: Blue dress")
  expect news(tab)[0] == "Work outfits run out Monday, Mar 15"
  expect tab.count(css(".plan li:not(.short)")) == 10 and away(tab).is_empty()
  tab.click("Today")
  expect suggested(tab)[0] == "Blue dress, Flats"
  click_each(tab, ["Green dress", "Flats"])
  expect passes(tab, 0) == "0"
}

test "a wear on the day that it's back counts" {
  set_time_limit(120s)
  tab = open_with(blue_dress_away(), "/wardrobe/0")
  tab.click("It's back")
  tab.click("Today")
  for _ in 0..5 {
    expect unready(tab).is_empty()
    tab.click("Blue dress")
    wait(24h)
  }

  expect unready(tab) == ["Blue dress In the laundry"]
}

test "a piece at the cleaner's can be logged, but no wash brings it back" {
  tab = open_with(blue_dress_away(), "/")
  mark_stained(tab, "Blue dress")
  tab.click("Darks")
  expect load(tab).is_empty()
  tab.click("Blue dress")
  expect worn(tab) == ["Blue dress At the cleaner's"]
  tab.click("Laundry")
  expect basket(tab).is_empty()

  put_in_load(tab, "Blue dress")
  tab.click("I did laundry today")
  wait(24h)
  tab.click("Today")
  expect unready(tab) == ["Blue dress At the cleaner's"]
    and suggested(tab) == ["Green dress, Flats"]
}

test "with her only dress at the cleaner's it's red, and no laundry day is asked for" {
  tab = open_with(one_dress([]), "/wardrobe/1")
  click_each(tab, [send, "Laundry"])
  expect tab.count(css("h1.danger")) == 1
  expect news(tab) == [
    "There's no work outfit for today",
    "Even after a wash, you'd have no top or bottom for work in mild weather.",
  ]
}

test "a sending before it was hers and a return before the sending are refused" {
  var wardrobe = Wardrobe()
  _ = wardrobe.add(Details { ..anytime(:coat), owned_since: day("2027-02-28") })
  tab = open_with(wardrobe, "/wardrobe/0")
  tab.type("Sent on", "2027-02-27")
  tab.click(send)
  expect tab.texts(role(:alert)) == ["It wasn't yours on that day."]
  tab.type("Sent on", "2027-02-28")
  tab.click(send)
  tab.type("Back on", "2027-02-27")
  tab.click("It's back")
  expect tab.texts(role(:alert)) == ["It can't be back before it was sent."]
  expect trips(tab) == ["Sent Feb 28, not back yet"]
}

test "an earlier trip can be filled in, and the date moves on overnight" {
  tab = open_with(one_dress([]), "/wardrobe/1")
  tab.press_in(send, "enter")
  wait(24h)
  tab.press_in("It's back", "enter")
  expect tab.is_focused(send)
  tab.type("Sent on", "2027-02-10")
  tab.type("Back on, if it's back", "2027-02-12")
  tab.click(send)
  expect trips(tab) == ["Sent Mar 1, back Mar 2", "Sent Feb 10, back Feb 12"]
}

test "a double tap sends, collects or cancels just once" {
  set_time_limit(120s)
  tab = open_with(blue_dress_away(), "/wardrobe/1")
  tab.resize(each(390, 1280), 800)
  tab.double_click(send)
  expect trips(tab) == ["Sent Mar 1, not back yet"]
  tab.click("Laundry")
  tab.double_click("It's back: Blue dress")
  expect away(tab) == ["Green dress Sent Mar 1"]

  tab.visit("/wardrobe/0")
  tab.type("Sent on", "2027-02-10")
  tab.type("Back on, if it's back", "2027-02-12")
  tab.click(send)
  tab.double_click("Cancel the trip of Feb 26")
  expect trips(tab).size == 2
  tab.double_click("Cancel the trip")
  expect trips(tab) == ["Sent Feb 10, back Feb 12"]
}

test "two tabs take turns with one trip" {
  (first, second) = (open_with(one_dress([]), "/wardrobe/1"), open_tab("/laundry"))
  first.click(send)
  second.click("It's back: Dress")
  expect trips(first) == ["Sent Mar 1, back Mar 1"]
  wait(1s)
  first.click(send)
  expect first.has_text(role(:alert), "would share a day") and away(second).is_empty()
}

// She wore other clothes from February 22 to 26. The blazer, whose id is 2, was away until the
// 25th.
fn blazer_back() -> Wardrobe {
  var wardrobe = one_dress([22, 23, 24, 25, 26])
  blazer = wardrobe.add(anytime(:blazer))
  with_trip(wardrobe, blazer, Trip { sent: day("2027-02-22"), back: day("2027-02-25") })
}

test "canceling a trip asks first, with its dates" {
  (answer, expected) = each(("Keep it", "1"), ("Cancel the trip", "5"))
  tab = open_with(blazer_back(), "/wardrobe/2")
  tab.click("Cancel the trip of Feb 22")
  expect stats(tab)[1] == "1"
  expect tab.has_text(css("dialog"), "sent Feb 22, back Feb 25")
  tab.click(answer)
  expect passes(tab, 2) == expected
}

test "two quick presses of Enter send the sample's merino, and two more bring it back" {
  tab = open_sample()
  tab.visit("/wardrobe/9")
  for (button, trip) in [
    (send, "Sent Mar 1, not back yet"),
    ("It's back", "Sent Mar 1, back Mar 1"),
  ] {
    tab.press_in(button, "enter")
    tab.press("enter")
    expect trips(tab) == [trip] and tab.count(role(:alert)) == 0
    wait(2s)
  }
}

type Way = click | enter | space | enter_in_the_date

fn press(tab: BrowserTab, how: Way) {
  match how {
    :click => tab.click(css(".trips form button"))
    :enter | :space => tab.press_in(css(".trips form button"), how.name)
    :enter_in_the_date => tab.press_in(css(".trips label:first-child input"), "enter")
  }
}

type Job = sending | collecting | filling_in

test "however the form is sent twice, the second counts just if a second has passed" {
  set_time_limit(120s)
  (job, how, pause) = (Job.all[each(0..3)], Way.all[each(0..4)], each(0ms, 990ms, 1s))
  tab = open_with(blue_dress_away(), if job == :collecting { "/wardrobe/0" } else { "/wardrobe/1" })
  if job == :filling_in {
    tab.type("Sent on", "2027-02-10")
    tab.type("Back on, if it's back", "2027-02-12")
  }

  press(tab, how)
  after_one = tab.texts(css(".trips"))
  wait(pause)
  press(tab, how)
  expect (tab.texts(css(".trips")) == after_one) == (pause < 1s)
}

test "on Laundry, a second Enter doesn't bring back the next piece" {
  tab = open_with(blue_dress_away(), "/wardrobe/1")
  click_each(tab, [send, "Laundry"])
  tab.press_in("It's back: Blue dress", "enter")
  tab.press("enter")
  expect away(tab) == ["Green dress Sent Mar 1"]
}

test "a yes doesn't cancel a trip that another tab has ended since the question" {
  (first, second) = (open_with(blue_dress_away(), "/wardrobe/0"), open_tab("/laundry"))
  first.click("Cancel the trip of Feb 26")
  expect first.has_text(css("dialog"), "sent Feb 26, not back yet")
  second.click("It's back: Blue dress")
  first.click("Cancel the trip")
  expect trips(first) == ["Sent Feb 26, back Mar 1"]
  expect first.screen().contains("changed in another tab")
}

test "a tab that slept through a piece's return doesn't bring it back again" {
  var wardrobe = with_trip(wardrobe_of([:blazer]), 0, Trip { sent: day("2027-02-25") })
  tab = open_with(wardrobe, "/laundry")
  wardrobe.collect(0, day("2027-02-27"), march_1)
  sleep_through(tab, wardrobe)
  tab.click("It's back: Blazer")
  expect tab.is_visible("It's no longer at the cleaner's, after a change in another tab.")
  tab.visit("/wardrobe/0")
  expect trips(tab) == ["Sent Feb 25, back Feb 27"]
}
