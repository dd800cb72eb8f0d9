import json
import test_tabs { BrowserTab, css, open_tab, role }
import ../browsing {
  choose_file, click_each, open_with, open_with_text, passes, restore, safe_bet, saved, stats,
}
import ../scenes { february }

with test_tabs

test "the settings change the forecast, the seasons and the prices" {
  tab = open_with(february(), "/settings")
  click_each(tab, ["Wed", "June to August"])
  tab.type("Currency", "EUR")
  tab.click("Laundry")
  expect tab.is_visible("Work outfits run out Thursday")

  // February is now summer, so the tank top had seven chances.
  expect passes(tab, 6) == "7"
  tab.visit("/wardrobe/0")
  expect stats(tab)[2] == "€30.00"
}

test "a backup moves the wardrobe to another browser" {
  laptop = open_with(february(), "/settings")
  laptop.click("Download a backup")
  expect laptop.downloads().map(it => it.name) == ["wardrobe-2027-03-01.json"]

  phone = open_tab("/", browser: "phone")
  phone.click("Settings")
  choose_file(phone, laptop.downloads()[0].body)
  expect phone.is_visible(
    "Its 9 pieces and 7 logged days will replace the 0 pieces and 0 logged days here."
  )
  phone.click("Restore it")
  expect phone.stored(:unsent, "wardrobe") == json.encode(february())
}

test "a bad file, a declined restore and a declined erase all change nothing" {
  tab = open_with(february(), "/settings")
  saved = json.encode(february())
  for bad in ["", "\{}", saved.first_bytes(200), saved.replace(`"worn":[1,`, `"worn":[77,`)] {
    choose_file(tab, bad)
    expect tab.texts(role(:alert))
      == ["That file isn't a backup from this page, so nothing has changed."]
  }

  choose_file(tab, json.encode(Wardrobe()))
  tab.click("Cancel")
  tab.click("Erase everything")
  tab.click("Cancel")
  expect tab.stored(:unsent, "wardrobe") == saved

  tab.click("Erase everything")
  tab.click("Erase it all")
  expect tab.is_visible("Add my first piece")
}

test "a restore doesn't replace clothes that another tab added while it was asking" {
  (first, second) = (open_tab("/settings"), open_tab("/"))
  choose_file(first, json.encode(february()))
  expect first.has_text(css("dialog"), "will replace the 0 pieces and 0 logged days here.")
  click_each(second, ["Add my first piece", "Add to wardrobe"])
  first.click("Restore it")
  expect saved(first).garments.map(it => it.details.name) == ["Sky blue shirt"]
}

// This has a color from a later version of the page.
const too_new = json.encode(february()).replace("navy", "mauve")

fn download_everything(tab: BrowserTab) -> List<Text> {
  for label in tab.texts(role(:button)) {
    if label.starts_with("Download") and tab.is_enabled(label) { tab.click(label) }
  }

  tab.downloads().map(it => it.body.utf8_lossy())
}

test "if what's saved can't be read, she can download it, and gets no empty backup in its place" {
  expect download_everything(open_with_text(too_new, "/settings")) == [too_new]
}

test "erasing everything leaves no copy of a wardrobe that couldn't be read" {
  tab = open_with_text(too_new, "/settings")
  click_each(tab, ["Erase everything", "Erase it all"])
  expect tab.stored_keys(:unsent) == ["wardrobe"] and saved(tab) == Wardrobe()
  expect tab.is_visible("Add my first piece") and tab.count(role(:alert)) == 0
}

type Next = nothing | setting | new_piece | restore

test "whatever the damage and whatever she does next, the text is hers until she erases it" {
  set_time_limit(120s)
  good = json.encode(february())
  text = each(too_new, copy good.first_bytes(200), good.replace(`"worn":[1,`, `"worn":[77,`))
  tab = open_with_text(text, "/settings")
  next = each(Next.nothing, :setting, :new_piece, :restore)
  match next {
    :nothing => {}
    :setting => tab.click("Sat")
    :new_piece => {
      tab.visit("/")
      click_each(tab, ["Add my first piece", "Add to wardrobe", "Close"])
    }
    :restore => restore(tab, good)
  }

  tab.visit("/settings")
  backups: List<Text> = if next == :nothing { [] } else { [json.encode(saved(tab))] }
  expect download_everything(tab).sorted() == (backups + [text]).sorted()

  tab.click("Erase everything")
  expect tab.has_text(css("dialog"), "So will the wardrobe that couldn't be read.")
  tab.click("Erase it all")
  expect tab.stored_keys(:unsent) == ["wardrobe"] and saved(tab) == Wardrobe()
}

test "nothing that's done in the sample touches her own wardrobe" {
  tab = open_with(february(), "/settings")
  tab.click("Look around a sample")
  tab.click(safe_bet)
  tab.click("Laundry day")
  tab.reload()
  expect tab.is_checked("Laundry day") and tab.is_visible("Breton top")
  expect not open_tab("/").is_visible("Breton top")

  tab.click("Leave the sample")
  expect tab.is_visible("Nothing logged yet")
  expect tab.stored(:unsent, "wardrobe") == json.encode(february())
}
