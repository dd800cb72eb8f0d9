import test_tabs { BrowserTab, css }
import ../rules/wardrobe { Settings }
import ../scenes { february, open_with }

with test_tabs

fn news(tab: BrowserTab) -> List<Text> { tab.texts(css("main > header h1, main > header p")) }

fn basket(tab: BrowserTab) -> List<Text> { tab.texts(css(".basket li")) }

test "two clean tops last until Wednesday" {
  tab = open_with(february(), "/laundry")
  expect news(tab) == ["Work outfits run out Wednesday", "Do laundry by tomorrow."]
  expect tab.texts(css(".plan li")) == ["Today Mar 1", "Tue Mar 2", "Wed Mar 3 No top"]
  expect [1, 2].map(n => tab.name_of(css(".plan li:nth-child({n}) [role=img]")))
    == ["Yellow blouse, Blue jeans, Brown boots", "Teal dress, Brown boots"]
  expect basket(tab)
    == ["White shirt Worn once", "Rust sweater Worn 3 times", "Black trousers Worn 3 times"]
  expect tab.is_visible("Your last laundry day was Feb 23.")
}

test "today's laundry puts off the shortage, and leaves out what she has on" {
  tab = open_with(february(), "/")
  for name in ["Teal dress", "Brown boots"] { tab.click(name) }
  tab.click(css(".forecast", showing: "Work outfits run out Wednesday"))
  expect basket(tab).size == 4

  // The shirt, the blouse and three wears of the sweater last from Tuesday to next Monday.
  tab.click("I did laundry today")
  expect news(tab) == ["Work outfits run out Tuesday, Mar 9", "Do laundry by Monday, Mar 8."]
  expect basket(tab) == ["Teal dress Worn once"]
  tab.click("I did laundry today")
  expect basket(tab).size == 4
}

test "the forecast tells a need for laundry from a need for clothes" {
  tab = open_with(february(), "/laundry")
  tab.click("Cool")
  expect news(tab) == ["You're out of clean work outfits", "Do laundry today."]
  tab.click("Rainy")
  expect news(tab) == [
    "There's no work outfit for today",
    "Even after a wash, you'd have no coat for work in rainy weather.",
  ]

  // Trying another weather here doesn't log it.
  tab.click("Today")
  expect tab.is_checked("Mild")
}

test "with no workdays there's no forecast" {
  var wardrobe = february()
  wardrobe.configure(Settings { workdays: [] })
  expect news(open_with(wardrobe, "/laundry"))[0] == "You have no workdays"
}

test "today's warning follows the weather, and is urgent within two days" {
  tab = open_with(february(), "/")
  expect tab.texts(css(".forecast.is-urgent")) == ["Work outfits run out Wednesday"]
  tab.click("Casual")
  expect tab.texts(css(".forecast:not(.is-urgent)")) == ["Work outfits run out Thursday"]
  tab.click("Cool")
  expect tab.texts(css(".forecast.is-urgent")) == ["Work outfits run out tomorrow"]
}
