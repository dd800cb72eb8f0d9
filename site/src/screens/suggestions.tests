import test_tabs { BrowserTab, css }
import ../browsing { caption, open_with, suggested }
import ../scenes { february }

with test_tabs

test "the suggestions leave out what's dirty, removed or out of season, and give their reasons" {
  tab = open_with(february(), "/")
  expect suggested(tab) == [
    "Yellow blouse, Blue jeans, Brown boots",
    "Yellow blouse, Green skirt, Brown boots",
    "Teal dress, Brown boots",
  ]
  expect tab.texts(css(".idea p"))[1..]
    == ["Green skirt: passed over 6 times in a row.", "Teal dress: $130.00 a wear after today."]
}

test "the suggestions follow the occasion and the weather" {
  tab = open_with(february(), "/")
  tab.click("Casual")
  expect suggested(tab) == ["Teal dress, Brown boots"]
  tab.click("Cold")
  expect suggested(tab).is_empty()
  expect tab.is_visible(
    "There's no outfit to suggest, since you have no warm layer or coat clean and right for today."
  )
}

test "taking a suggestion replaces the outfit, and the suggestions hold still" {
  tab = open_with(february(), "/")
  before = suggested(tab)
  tab.click("White shirt")
  tab.double_click("Wear this: Give it a chance")
  expect caption(tab) == ["Yellow blouse, Green skirt, and Brown boots"]
  expect tab.texts(css(".idea button")) == ["Wear this", "Wearing it", "Wear this"]
  expect suggested(tab) == before
}
