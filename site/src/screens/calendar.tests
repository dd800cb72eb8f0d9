import test_tabs { css }
import ../browsing { caption, open_with, passes, put_in_load }
import ../rules/examples { day, wardrobe_of, wearing }
import ../scenes { february }

with test_tabs

test "a month shows each day's outfit, with the pieces that have since been removed" {
  tab = open_with(february(), "/calendar")
  expect tab.is_visible("March 2027") and tab.is_disabled("The month after")
  expect tab.texts(css("a.day")) == ["1"]

  tab.click("The month before")
  expect tab.is_visible("7 days logged · 7 pieces worn · 1 wash")
  expect tab.texts(css(".is-logged")) == ["19", "22", "23", "24", "25", "26", "27"]
  expect tab.texts(css(".day:has(.wash)")) == ["23"]
  expect tab.name_of(css(`[href="/?date=2027-02-19"] .flat-lay`))
    == "Silk blouse, Green skirt, Brown boots"

  tab.click(css(".day", text: "24"))
  expect caption(tab) == ["Silk blouse, Black trousers, and Brown boots"]
}

test "the first of the month is under its weekday" {
  tab = open_with(february(), "/calendar?month=2027-01")

  // It's a Friday, so it follows seven headings and four blanks.
  expect tab.texts(css(".month > :nth-child(5), .month > :nth-child(12)")) == ["Fri", "1"]
  expect tab.count(css(".day")) == 31
}

test "a month's figures include its first and last days, and no others" {
  var wardrobe = february()
  for date in ["2027-01-31", "2027-02-01", "2027-02-28", "2027-03-01"] {
    wardrobe.record(wearing(day(date), [6]))
  }

  expect open_with(wardrobe, "/calendar?month=2027-02")
    .is_visible("9 days logged · 8 pieces worn · 1 wash")
}

test "a load is marked, and its day is one wash even if it's a laundry day too" {
  tab = open_with(wardrobe_of([:shirt, :jeans]), "/?date=2027-02-20")
  put_in_load(tab, "Shirt")
  for marks in 1..=2 {
    tab.visit("/calendar?month=2027-02")
    expect tab.is_visible("0 days logged · 0 pieces worn · 1 wash")
    expect tab.texts(css(".day:has(.wash)")) == ["20"] and tab.count(css(".wash")) == marks
    expect tab.count(css(`.wash[aria-label="A load of 1 piece"]`)) == 1
    expect [0, 1].map(id => passes(tab, id)) == ["0", "0"]
    tab.visit("/?date=2027-02-20")
    tab.click("Laundry day")
  }
}

test "the year 0 is like any month that can't be read" {
  tab = open_with(february(), "/calendar?month={each("junk", "0000-01", "0000-12")}")
  expect tab.texts(css("h1")) == ["March 2027"] and tab.texts(css("a.day")) == ["1"]
}

test "whatever year an address has, a screen is headed with that year or else with this one" {
  (written, year) =
    each(("0000", "2027"), ("0001", "1"), ("0099", "99"), ("1969", "1969"), ("10000", "2027"))
  address = each("/calendar?month={written}-01", "/?date={written}-01-05")
  expect open_with(february(), address)
    .texts(css("main > header hgroup"))[0]
    .words()
    .list()
    .has(year)
}
