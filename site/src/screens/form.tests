import test_tabs
import ../browsing { click_each, open_with }
import ../scenes { small_wardrobe }

with test_tabs

test "a half-filled form outlasts the browser's Back, and the next one starts afresh" {
  (opener, closer, name) = each(("Edit", "Cancel", "Shirt"), ("Add a piece", "Close", ""))
  tab = open_with(small_wardrobe(), "/")
  tab.click("Wardrobe")
  if opener == "Edit" { tab.click("Shirt") }
  tab.click(opener)
  tab.type("Name", "Half")
  tab.back()
  expect tab.value("Name") == "Half"
  tab.forward()
  click_each(tab, [closer, opener])
  expect tab.value("Name") == name
}
