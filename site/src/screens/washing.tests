import test_tabs { BrowserTab, css, open_tab, wait }
import ../browsing {
  basket, click_each, load, mark_stained, news, open_with, passes, put_in_load, safe_bet, saved,
  stains, stats, suggested, unready, worn,
}
import ../rules/examples { anytime, day, march_1, wardrobe_of, wearing, with_log }
import ../rules/garment { Details }
import ../rules/trips { Trip }
import ../rules/wardrobe { Wardrobe }
import ../scenes { clock_on, february, one_dress, small_wardrobe }

with test_tabs

fn three_shirts() -> Wardrobe {
  var wardrobe = wardrobe_of([:flats])
  white = wardrobe.add(Details.usual(:shirt, :white))
  navy = wardrobe.add(Details.usual(:shirt, :navy))
  red = wardrobe.add(Details.usual(:shirt, :red))
  jeans = wardrobe.add(Details.usual(:jeans, :black))
  with_log(wardrobe, [(22, white), (23, navy), (24, red), (25, red)].map(((date, shirt)) => {
    wearing(day("2027-02-{date}"), [shirt, jeans, 0])
  }))
}

test "a load of darks leaves the white shirt in the basket, and can be corrected later" {
  tab = open_with(three_shirts(), "/?date=2027-02-24")
  tab.click("Darks")
  expect load(tab) == ["Navy shirt"]
  expect [1, 2, 3].map(id => passes(tab, id)) == ["0", "2", "2"]
  tab.click("Laundry")
  expect basket(tab) == ["White shirt Worn once", "Red shirt Worn 2 times"]
  tab.click("Today")
  expect suggested(tab) == ["Navy shirt, Black jeans, Flats"]

  tab.visit("/?date=2027-02-24")
  tab.click("Remove: Navy shirt")
  expect passes(tab, 2) == "1"
  tab.click("Today")
  expect suggested(tab).is_empty()
}

test "a load can take the trousers that she has on, which a laundry day can't"
    with Clock = clock_on("2027-03-03") {
  var wardrobe = wardrobe_of([:trousers, :flats])
  _ = wardrobe.add(Details { ..anytime(:shirt), wears_per_wash: 10 })
  for date in 1..=3 { wardrobe.record(wearing(day("2027-03-0{date}"), [0, 1, 2])) }
  tab = open_with(wardrobe, "/laundry")
  for _ in 0..2 {
    expect tab.texts(css("h1.danger")) == ["There's no work outfit for tomorrow"]
    tab.click("I did laundry today")
  }

  put_in_load(tab, "Trousers")
  expect tab.texts(css(".plan li:not(.short)")) == ["Thu Mar 4", "Fri Mar 5", "Mon Mar 8"]
  expect news(tab) == ["Work outfits run out Tuesday", "Do laundry by Sunday."]
  expect tab.count(css("h1.danger")) == 0
  tab.visit("/wardrobe/0")
  expect stats(tab)[0] == "3"
}

test "a load is ready the next morning, and neither it nor a laundry day changes the other" {
  tab = open_with(three_shirts(), "/")
  click_each(tab, ["Laundry day", "Lights", "Lights", "Laundry day"])
  expect load(tab) == ["White shirt"] and suggested(tab).is_empty()
  tab.click("Laundry")
  expect load(tab) == ["White shirt"] and not tab.is_checked("I did laundry today")
  expect news(tab) == ["You're out of clean work outfits", "Today's wash is ready tomorrow."]

  wait(24h)
  expect load(tab).is_empty()
  tab.click("Today")
  expect suggested(tab) == ["White shirt, Black jeans, Flats"]
}

test "a tap that finds nothing to wash says so, and saves nothing" {
  tab = open_with(february(), "/")
  tab.click("Lights")
  expect tab.is_visible("There were no lights to add.") and saved(tab) == february()
}

test "two tabs add to the same load" {
  (first, second) = (open_with(three_shirts(), "/"), open_tab("/laundry"))
  first.click("Lights")
  second.click("Darks")
  put_in_load(first, "Flats")
  second.click("Remove: Red shirt")
  expect load(first) == ["Flats", "White shirt", "Navy shirt", "Black jeans"]
  expect load(second) == load(first)
}

test "a load can be made and corrected by keyboard" {
  tab = open_with(three_shirts(), "/laundry")
  tab.press_in("Lights", "enter")
  tab.type("Add to the load", "JEA")
  for key in ["down", "enter"] { tab.press(key) }
  expect load(tab) == ["White shirt", "Black jeans"]
  tab.press("backspace")
  expect load(tab) == ["White shirt"]
}

test "a stained blouse isn't passed over until a laundry day takes it" {
  set_time_limit(120s)
  var wardrobe = one_dress([22, 23, 24, 25, 26], laundry_on: 25)
  blouse = wardrobe.add(Details { ..anytime(:blouse), wears_per_wash: 3 })
  tab = open_with(wardrobe, "/?date=2027-02-23")
  mark_stained(tab, "Blouse")
  expect unready(tab) == ["Blouse Stained"]
  tab.visit("/wardrobe/{blouse}")
  expect tab.texts(css(".key li"))[..3] == ["Worn 0", "Passed over 2", "In the laundry 3"]
  tab.click("Insights")
  expect tab.texts(css("#overlooked .name")).is_empty()

  tab.visit("/?date=2027-02-23")
  tab.click("Remove: Blouse")
  expect saved(tab) == wardrobe and passes(tab, blouse) == "5"
  tab.click("Insights")
  expect tab.texts(css("#overlooked .name")) == ["Blouse"]

  // She has it on for the laundry day, so the stain stays.
  tab.visit("/?date=2027-02-23")
  mark_stained(tab, "Blouse")
  tab.visit("/?date=2027-02-25")
  tab.click("Blouse")
  expect passes(tab, blouse) == "1"
  tab.click("Laundry")
  expect basket(tab) == ["Blouse Stained"]
  tab.click("Add to the load")
  expect tab.texts(css("[role=option] small"))
    == ["Stained Feb 23", "Worn 5 times", "Skips the laundry"]
}

test "stained flats need a load, and no laundry day is asked for" {
  set_time_limit(120s)
  tab = open_with(one_dress([]), "/")
  mark_stained(tab, "Flats")
  for _ in 0..2 {
    click_each(tab, ["Lights", "Darks"])
    expect suggested(tab).is_empty() and load(tab).is_empty()
    tab.click("Laundry")
    expect news(tab) == [
      "There's no work outfit for today",
      "Even after a wash, you'd have no shoes for work in mild weather.",
    ]
    expect tab.count(css("h1.danger")) == 1 and basket(tab) == ["Flats Stained"]
    click_each(tab, ["Today", "Laundry day"])
  }

  put_in_load(tab, "Flats")
  expect not tab.is_checked("Laundry day") and suggested(tab).is_empty()
  tab.click("Laundry")
  expect news(tab) == ["You're out of clean work outfits", "Today's wash is ready tomorrow."]
  expect basket(tab).is_empty()
  wait(24h)
  tab.click("Today")
  expect suggested(tab) == ["Dress, Flats"]
}

test "Clear, Wear this and Undo leave a stain and a load alone" {
  tab = open_with(wardrobe_of([:shirt, :blouse, :jeans, :flats]), "/")
  click_each(tab, ["Shirt", "Jeans", "Flats"])
  mark_stained(tab, "Shirt")
  tab.click(each("Clear", safe_bet))
  put_in_load(tab, "Shirt")
  tab.click("Undo")
  expect worn(tab) == ["Shirt Stained", "Jeans", "Flats"]
  expect stains(tab) == ["Shirt"] and load(tab) == ["Shirt"]
  wait(24h)
  expect unready(tab).is_empty()
}

test "a stain shows on a piece that's out of season, and goes in with its shade" {
  tab = open_with(february(), "/")
  mark_stained(tab, "Pink tank")
  expect unready(tab).has("Pink tank Stained")
  tab.click("Darks")
  expect load(tab).has("Pink tank")
}

test "Ctrl+Z in the load's field is about what's typed there, and not the outfit" {
  tab = open_with(february(), "/")
  click_each(tab, ["Teal dress", "Clear"])
  tab.type("Add to the load", "sh")
  tab.press("ctrl+z")
  expect tab.is_visible("Nothing logged yet")
  tab.press_in("Darks", "ctrl+z")
  expect not tab.is_visible("Nothing logged yet")
}

test "the load's list, the tiles and the basket each have their own words for how a piece stands" {
  var wardrobe = small_wardrobe()
  _ = wardrobe.add(Details { ..anytime(:tee), name: "Tee" })
  blazer = wardrobe.add(anytime(:blazer))
  for (id, date) in [(0, 24), (0, 26), (blazer, 24)] {
    wardrobe.mark_stain(id, day("2027-02-{date}"))
  }

  wardrobe.send_to_cleaners(blazer, Trip { sent: day("2027-02-25") }, march_1)
  wardrobe.record(wearing(day("2027-02-26"), [1, 2, 3]))
  tab = open_with(wardrobe, "/")
  click_each(tab, ["Trousers", "Add to the load"])
  expect tab.texts(css("[role=option]")) == [
    "Shirt Stained Feb 26",
    "Blouse Worn once",
    "Tee Clean",
    "Trousers In the outfit",
    "Blazer At the cleaner's",
    "Flats Skips the laundry",
  ]
  tab.press("escape")
  expect unready(tab) == ["Shirt Stained", "Blouse In the laundry", "Blazer At the cleaner's"]
  tab.click("Laundry")
  expect basket(tab) == ["Shirt Stained", "Blouse Worn once"]
}
