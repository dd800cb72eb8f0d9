import json
import test_tabs { BrowserTab, css, wait }
import ../rules/examples { anytime, wardrobe_of }
import ../rules/garment { Details }
import ../rules/wardrobe { Wardrobe }
import ../scenes { open_with }

with test_tabs

fn says_unsaved(tab: BrowserTab) -> Bool {
  tab.texts(css("[role=alert]")).any(it => it.starts_with("Your changes aren't saved."))
}

fn backup_of(tab: BrowserTab) -> Wardrobe {
  for step in ["Settings", "Download a backup"] { tab.click(step) }
  file = tab.downloads().last() else panic("one was just downloaded")
  json.try_decode<Wardrobe>(file.text()) else panic("a backup can be read")
}

test "with storage full, the page says that her taps aren't saved until they are" {
  set_time_limit(120s)
  var wardrobe = wardrobe_of([:shirt, :trousers, :flats])
  _ = wardrobe.add(Details { ..anytime(:shirt), name: "Other shirt" })
  tab = open_with(wardrobe, "/")
  tab.set_storage_full(true)
  tab.click("Shirt")
  if tab.is_visible("Dismiss") { tab.click("Dismiss") }
  for step in ["Trousers", "Flats", "Wardrobe", "Settings", "Today"] {
    tab.click(step)
    expect says_unsaved(tab)
  }

  expect tab.texts(css(".caption small")) == ["Not saved. Every layer is covered."]
  wait(24h)
  expect tab.is_visible("Tuesday, March 2, 2027") and says_unsaved(tab)
  expect backup_of(tab).log.entries.map(it => it.worn) == [[0, 1, 2]]

  tab.set_storage_full(false)
  for step in ["Today", "Other shirt"] { tab.click(step) }
  expect not says_unsaved(tab)
  tab.reload()
  expect tab.texts(css(".caption strong")) == ["Other shirt"]
  tab.click("The day before")
  expect tab.texts(css(".caption strong")) == ["Shirt, Trousers, and Flats"]
}
