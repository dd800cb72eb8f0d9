import test_tabs { BrowserTab, css, open_tab, wait }
import ../rules/examples { anytime, day, wardrobe_of, wearing }
import ../rules/garment { Details }
import ../rules/wardrobe { Wardrobe }
import ../scenes {
  basket, clock_on, february, load, news, open_with, passes, put_in_load, saved, suggested,
}

with test_tabs

fn three_shirts() -> Wardrobe {
  var wardrobe = wardrobe_of([:flats])
  white = wardrobe.add(Details.usual(:shirt, :white))
  navy = wardrobe.add(Details.usual(:shirt, :navy))
  red = wardrobe.add(Details.usual(:shirt, :red))
  jeans = wardrobe.add(Details.usual(:jeans, :black))
  for (date, shirt) in [(22, white), (23, navy), (24, red), (25, red)] {
    wardrobe.record(wearing(day("2027-02-{date}"), [shirt, jeans, 0])) catch _ {
      panic("she owns them all")
    }
  }

  wardrobe
}

test "a load of darks leaves the white shirt in the basket, and can be corrected later" {
  tab = open_with(three_shirts(), "/?date=2027-02-24")
  tab.click("Darks")
  expect load(tab) == ["Navy shirt"]
  expect [1, 2, 3].map(id => passes(tab, id)) == ["0", "2", "2"]
  tab.click("Laundry")
  expect basket(tab) == ["White shirt Worn once", "Red shirt Worn 2 times"]
  tab.click("Today")
  expect suggested(tab) == ["Navy shirt, Black jeans, Flats"]

  tab.visit("/?date=2027-02-24")
  tab.click("Remove: Navy shirt")
  expect passes(tab, 2) == "1"
  tab.click("Today")
  expect suggested(tab).is_empty()
}

test "a load can take the trousers that she has on, which a laundry day can't"
    with Clock = clock_on("2027-03-03") {
  var wardrobe = wardrobe_of([:trousers, :flats])
  _ = wardrobe.add(Details { ..anytime(:shirt), wears_per_wash: 10 })
  for date in 1..=3 { wardrobe.record(wearing(day("2027-03-0{date}"), [0, 1, 2])) }
  tab = open_with(wardrobe, "/laundry")
  for _ in 0..2 {
    expect tab.texts(css("h1.danger")) == ["There's no work outfit for tomorrow"]
    tab.click("I did laundry today")
  }

  put_in_load(tab, "Trousers")
  expect tab.texts(css(".plan li:not(.short)")) == ["Thu Mar 4", "Fri Mar 5", "Mon Mar 8"]
  expect news(tab) == ["Work outfits run out Tuesday", "Do laundry by Sunday."]
  expect tab.count(css("h1.danger")) == 0
  tab.visit("/wardrobe/0")
  expect tab.texts(css(".stats dd"))[0] == "3"
}

test "a load is ready the next morning, and neither it nor a laundry day changes the other" {
  tab = open_with(three_shirts(), "/")
  for step in ["Laundry day", "Lights", "Lights", "Laundry day"] { tab.click(step) }
  expect load(tab) == ["White shirt"] and suggested(tab).is_empty()
  tab.click("Laundry")
  expect load(tab) == ["White shirt"] and not tab.is_checked("I did laundry today")
  expect news(tab) == ["You're out of clean work outfits", "Today's wash is ready tomorrow."]

  wait(24h)
  expect load(tab).is_empty()
  tab.click("Today")
  expect suggested(tab) == ["White shirt, Black jeans, Flats"]
}

test "a tap that finds nothing to wash says so, and saves nothing" {
  tab = open_with(february(), "/")
  tab.click("Lights")
  expect tab.is_visible("There were no lights to add.") and saved(tab) == february()
}

test "two tabs add to the same load" {
  (first, second) = (open_with(three_shirts(), "/"), open_tab("/laundry"))
  first.click("Lights")
  second.click("Darks")
  put_in_load(first, "Flats")
  second.click("Remove: Red shirt")
  expect load(first) == ["Flats", "White shirt", "Navy shirt", "Black jeans"]
  expect load(second) == load(first)
}

test "a load can be made and corrected by keyboard" {
  tab = open_with(three_shirts(), "/laundry")
  tab.press_in("Lights", "enter")
  tab.type("Add to the load", "JEA")
  for key in ["down", "enter"] { tab.press(key) }
  expect load(tab) == ["White shirt", "Black jeans"]
  tab.press("backspace")
  expect load(tab) == ["White shirt"]
}
