import test_tabs { BrowserTab, css, open_tab, role, wait }
import ../browsing { caption, click_each, open_with, safe_bet, save_elsewhere, saved, stats }
import ../rules/examples { day, march_1, wardrobe_of, wearing, with_log }
import ../scenes { february, small_wardrobe }

with test_tabs

fn squares(tab: BrowserTab, fate: Str) -> Int { tab.count(css(".squares [data-fate={fate}]")) }

test "a garment's screen accounts for every logged day" {
  tab = open_with(february(), "/wardrobe/0")
  expect tab.is_visible("Work, Casual, Dressy · Any weather · All year · 1 wear per wash · $60.00")
  expect stats(tab) == ["2", "2", "$30.00", "Feb 25"]
  expect tab.texts(css(".key strong")) == ["2", "2", "3", "0", "0", "0"]
  expect tab.texts(css(".partners li")) == ["Black trousers Together 2 times"]

  // The squares start on a Monday, 25 weeks ago, so the 169th is last Monday's.
  expect [169, 170, 171].map(n => tab.attribute(css(".square:nth-child({n})"), "data-tip") else "")
    == ["Feb 22: Worn", "Feb 23: In the laundry", "Feb 24: Passed over"]
  expect (squares(tab, "worn"), squares(tab, "passed_over"), squares(tab, "dirty")) == (2, 2, 3)
}

test "days out of season or before it was bought aren't held against a garment" {
  tab = open_with(february(), "/wardrobe/6")
  expect tab.texts(css(".key strong")) == ["0", "0", "0", "0", "7", "0"]
  tab.visit("/wardrobe/8")
  expect tab.texts(css(".key strong")) == ["0", "2", "0", "0", "0", "5"]
}

test "removing a garment says what it will cost, and leaves past outfits as they were" {
  tab = open_with(february(), "/wardrobe/3")
  tab.click("Remove")
  expect tab.has_text(
    css("dialog"),
    "Without it you'd lose 2 of your 3 outfits, and White shirt would have no partner left.",
  )
  tab.press("escape")
  tab.click("Remove")
  tab.click("Remove it")
  expect tab.is_visible("Removed on Mar 1.")
  expect stats(tab) == ["4", "1", "$25.00", "Feb 25"]

  tab.click("Today")
  expect not tab.is_visible("Black trousers") and tab.is_visible("Blue jeans")
  tab.visit("/?date=2027-02-22")
  expect caption(tab) == ["White shirt, Black trousers, and Brown boots"]
}

test "a garment that's brought back isn't blamed for the days when it was gone" {
  var wardrobe = february()
  wardrobe.remove(7, wardrobe.log.entries[2].day)
  tab = open_with(wardrobe, "/wardrobe")
  tab.click("Removed (2)")
  tab.click(css(".removed a", showing: "Yellow blouse"))
  tab.click("Bring it back")
  expect tab.texts(css(".key strong")) == ["0", "2", "0", "0", "0", "5"]
  tab.click("Today")
  expect tab.is_visible("Yellow blouse")
}

test "a piece that's bought after she's dressed wasn't passed over that morning" {
  tab = open_with(february(), "/")
  click_each(tab, [safe_bet, "Add a piece", "Add to wardrobe", "Close"])

  tab.visit("/wardrobe/10")
  expect tab.texts(css(".key strong")) == ["0", "0", "0", "0", "0", "8"]

  wait(24h)
  click_each(tab, ["Today", "Brown boots"])
  tab.visit("/wardrobe/10")
  expect tab.texts(css(".key strong")) == ["0", "1", "0", "0", "0", "8"]
}

test "nor was a piece that's brought back after she's dressed" {
  var wardrobe = february()
  wardrobe.remove(7, wardrobe.log.entries[0].day)
  tab = open_with(wardrobe, "/")
  tab.click(safe_bet)
  tab.visit("/wardrobe/7")
  tab.click("Bring it back")
  expect tab.texts(css(".key strong")) == ["0", "0", "0", "0", "0", "8"]
}

test "an edit corrects the counts, and a canceled one changes nothing" {
  tab = open_with(february(), "/wardrobe/0")
  tab.click("Edit")
  tab.type("Price", "1")
  tab.click("Cancel")
  tab.click("Edit")
  expect tab.value("Price") == "60.00"
  tab.type("Owned since", "2027-02-23")
  tab.click("Save")
  expect tab.texts(role(:alert)) == ["You wore it on Feb 22, so it was yours by then."]
  tab.type("Owned since", "2027-02-22")
  tab.type("Price", "45")
  tab.click("Save")
  expect stats(tab) == ["2", "1", "$22.50", "Feb 25"]
}

test "an address that names no garment says so" {
  expect open_with(february(), "/wardrobe/10").is_visible("There's no such piece")
}

test "partners are listed by days together, with the removed ones marked" {
  expect open_with(february(), "/wardrobe/3").texts(css(".partners li")) == [
    "White shirt Together 2 times",
    "Silk blouse Together once, now removed",
    "Rust sweater Together once",
  ]
}

test "her last coat isn't made to look spare" {
  tab = open_with(wardrobe_of([:coat, :raincoat]), "/wardrobe/0")
  expect tab.is_visible("Without it you'd have 1 coat left.")
  click_each(tab, ["Remove", "Remove it"])
  tab.visit("/wardrobe/1")
  expect tab.is_visible("Without it you'd have no coat left.")
}

test "the saved log is the same after a removal, an edit while it's gone, and a return" {
  tab = open_with(february(), "/wardrobe/3")
  click_each(tab, ["Remove", "Remove it"])
  expect saved(tab).log == february().log and saved(tab).garments[3].is_removed()

  click_each(tab, ["Edit", "Skirt", "Save"])
  expect saved(tab).log == february().log and saved(tab).garments[3].details.kind == :skirt

  wait(48h)
  tab.click("Bring it back")
  expect saved(tab).log == february().log
  expect [-1, 0, 1, 2].map(n => saved(tab).garments[3].is_owned(march_1 + n))
    == [true, false, false, true]
}

test "an outfit that another tab logs while she's removing or editing one of its pieces is kept" {
  (first, second) = (open_with(february(), "/wardrobe/8"), open_tab("/"))
  first.click("Remove")
  second.click("Teal dress")
  first.click("Remove it")
  first.click("Edit")
  first.type("Name", "Old dress")
  second.click("Brown boots")
  first.click("Save")

  expect saved(first).log.entries == february().log.entries + [wearing(march_1, [8, 5])]
  expect saved(first).garments[8].is_removed()
  expect caption(second) == ["Old dress and Brown boots"]
}

test "a yes to removing one piece doesn't remove another that a restore has put in its place" {
  tab = open_with(february(), "/wardrobe/0")
  tab.click("Remove")
  save_elsewhere(tab, wardrobe_of([:dress]))
  tab.click("Remove it")
  expect saved(tab) == wardrobe_of([:dress])
}

test "an edit keeps the details that she didn't touch, so no earlier day starts to count" {
  (id, counts) = each((6, "0 0 0 0 7 0"), (8, "0 2 0 0 0 5"))
  tab = open_with(february(), "/wardrobe/{id}")
  tab.click("Edit")
  tab.type("Name", "Renamed")
  tab.click("Save")

  var expected = february().garments
  expected[id].details.name = "Renamed"
  expect saved(tab).garments == expected
  expect tab.texts(css(".key strong")).join(" ") == counts
}

test "a piece's screen says whether her only outfit would go with it" {
  tab = open_with(
    with_log(small_wardrobe(), [wearing(day("2027-02-26"), [0, 2, 3])]),
    "/wardrobe/0",
  )
  expect tab.is_visible(
    "Without it you'd lose your only outfit, and Trousers would have no partner left."
  )
  tab.visit("/wardrobe/1")
  expect tab.is_visible("Without it you'd lose none of your outfits.")
}
