import test_tabs { css, open_tab, role, wait }
import ../browsing { click_each, open_with }
import ../scenes { february, small_wardrobe }

with test_tabs

test "an edit that's left open overnight keeps its date" {
  (id, date) = each((0, ""), (8, "2027-02-25"))
  tab = open_with(february(), "/wardrobe/{id}")
  tab.click("Edit")
  wait(24h)
  expect tab.value("Owned since") == date
}

test "an edit doesn't overwrite one that another tab made meanwhile" {
  (first, second) = (open_with(february(), "/wardrobe/0"), open_tab("/wardrobe/0"))
  for tab in [first, second] { tab.click("Edit") }
  first.type("Price", "10")
  second.type("Name", "Best shirt")
  for tab in [first, second] { tab.click("Save") }
  expect second.texts(role(:alert))
    == ["This piece has changed in another tab. Cancel, and edit it again."]
  expect first.texts(css("h1, .stats dd"))[..4] == ["White shirt", "2", "2", "$5.00"]
}

test "an edit needs a season and a kind of weather, and asks for them in that order" {
  tab = open_with(small_wardrobe(), "/wardrobe/0")
  tab.click("Edit")
  click_each(tab, ["Spring", "Summer", "Autumn", "Winter"])
  click_each(tab, ["Hot", "Mild", "Cool", "Cold", "Rainy", "Save"])
  expect tab.texts(role(:alert)) == ["Choose at least one season."]
  click_each(tab, ["Spring", "Save"])
  expect tab.texts(role(:alert)) == ["Choose at least one kind of weather."]
  click_each(tab, ["Mild", "Save"])
  expect tab.texts(css("hgroup p")) == ["Work, Casual, Dressy · Mild · Spring · 1 wear per wash"]
}
