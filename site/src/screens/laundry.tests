import test_tabs { BrowserTab, css, wait }
import ../browsing { basket, click_each, news, open_with, planned, put_in_load, safe_bet, unready }
import ../rules/days { Season }
import ../rules/examples { anytime, day, wardrobe_of, wearing, with_log }
import ../rules/garment { Details }
import ../rules/log { Entry }
import ../rules/settings { Settings }
import ../rules/wardrobe { Wardrobe }
import ../scenes { clock_on, dresses, february, one_bottom, small_wardrobe, two_bottoms }

with test_tabs

test "two clean tops last until Wednesday" {
  tab = open_with(february(), "/laundry")
  expect news(tab) == ["Work outfits run out Wednesday", "Do laundry by tomorrow."]
  expect tab.texts(css(".plan li")) == ["Today Mar 1", "Tue Mar 2", "Wed Mar 3 No top"]
  expect [1, 2].map(n => tab.name_of(css(".plan li:nth-child({n}) [role=img]")))
    == ["Yellow blouse, Blue jeans, Brown boots", "Teal dress, Brown boots"]
  expect basket(tab)
    == ["White shirt Worn once", "Rust sweater Worn 3 times", "Black trousers Worn 4 times"]
  expect tab.is_visible("Your last laundry day was Feb 23.")
}

test "today's laundry puts off the shortage, and leaves out what she has on" {
  tab = open_with(february(), "/")
  click_each(tab, ["Teal dress", "Brown boots"])
  tab.click(css(".forecast", showing: "Work outfits run out Wednesday"))
  expect basket(tab).size == 4

  // The shirt, the blouse and three wears of the sweater last from Tuesday to next Monday.
  tab.click("I did laundry today")
  expect news(tab) == ["Work outfits run out Tuesday, Mar 9", "Do laundry by Monday, Mar 8."]
  expect basket(tab) == ["Teal dress Worn once"]
  tab.click("I did laundry today")
  expect basket(tab).size == 4
}

test "the forecast tells a need for laundry from a need for clothes" {
  tab = open_with(february(), "/laundry")
  tab.click("Cool")
  expect news(tab) == ["You're out of clean work outfits", "Do laundry today."]
  tab.click("Rainy")
  expect news(tab) == [
    "There's no work outfit for today",
    "Even after a wash, you'd have no coat for work in rainy weather.",
  ]

  // Trying another weather here doesn't log it.
  tab.click("Today")
  expect tab.is_checked("Mild")
}

test "with no workdays there's no forecast" {
  var wardrobe = february()
  wardrobe.configure(Settings { workdays: [] })
  expect news(open_with(wardrobe, "/laundry"))[0] == "You have no workdays"
}

test "today's warning follows the weather, and is urgent within two days" {
  tab = open_with(february(), "/")
  expect tab.texts(css(".forecast.is-urgent")) == ["Work outfits run out Wednesday"]
  tab.click("Casual")
  expect tab.texts(css(".forecast:not(.is-urgent)")) == ["Work outfits run out Thursday"]
  tab.click("Cool")
  expect tab.texts(css(".forecast.is-urgent")) == ["Work outfits run out tomorrow"]
}

const trousers = "Black trousers"
const skirt = "Green skirt"

fn dress(tab: BrowserTab, bottom: Str) { click_each(tab, ["Top", "Boots", bottom]) }

// She wears the bottoms on a day each from Monday, March 1, and does laundry on the given dates.
// The tab is left on the last of those days.
fn after_wearing(bottoms: [Str], laundry_on: [Int]) -> BrowserTab {
  tab = open_with(two_bottoms(), "/")
  for i, bottom in bottoms {
    if i > 0 { wait(24h) }
    dress(tab, bottom)
    if laundry_on.has(i + 1) { tab.click("Laundry day") }
  }

  tab
}

test "trousers that have their last wear on a laundry day are dirty that night" {
  tab = after_wearing([trousers, trousers, trousers], [3])
  tab.click("Laundry")
  expect basket(tab) == ["Black trousers Worn 3 times"]

  wait(24h)
  tab.click("Today")
  expect unready(tab) == ["Black trousers In the laundry"]
  expect tab.count(css(".idea")) == 1
  expect tab.name_of(css(".idea [role=img]")) == "Top, Green skirt, Boots"
  expect tab.texts(css(".forecast")) == ["Work outfits run out Tuesday"]

  dress(tab, skirt)
  tab.visit("/wardrobe/2")
  expect tab.texts(css(".key li"))[..3] == ["Worn 3", "Passed over 0", "In the laundry 1"]
}

test "they're washed on the next laundry day when she wears something else" {
  tab = after_wearing([trousers, trousers, trousers, skirt], [3, 4])
  wait(24h)
  expect unready(tab).is_empty()
  expect tab.texts(css(".forecast")) == ["Work outfits run out Friday, Mar 12"]
}

test "partly worn trousers keep their wears through a laundry day" {
  tab = after_wearing([trousers, trousers], [2])
  wait(24h)
  expect unready(tab).is_empty()
  dress(tab, trousers)
  tab.click("Laundry")
  expect basket(tab) == ["Black trousers Worn 3 times"]
}

test "dirty trousers aren't made clean by wearing them on a laundry day" {
  tab = after_wearing([trousers, trousers, trousers, trousers], [4])
  wait(24h)
  tab.click("Laundry")
  expect basket(tab) == ["Black trousers Worn 4 times"]
}

test "partly worn trousers are washed on a laundry day when she wears the skirt" {
  tab = after_wearing([trousers, trousers, skirt], [3])
  wait(24h)
  expect tab.texts(css(".forecast")) == ["Work outfits run out Thursday, Mar 11"]
}

test "her only trousers have to be washed on a day when the plan leaves them off" {
  set_time_limit(120s)
  tab = open_with(one_bottom(), "/laundry")
  wait(3 * 24h)
  expect tab.texts(css(".plan li"))
    == ["Today Mar 4", "Fri Mar 5", "Mon Mar 8", "Tue Mar 9 No bottom"]
  expect news(tab) == ["Work outfits run out Tuesday", "Do laundry by Sunday."]

  // She follows the advice, and on Tuesday there's an outfit.
  for date in 4..=8 {
    tab.click("Today")
    if date is 4 | 5 | 8 { tab.click(safe_bet) }
    if date == 7 { tab.click("Laundry day") }
    wait(24h)
  }

  expect tab.is_visible("Tuesday, March 9, 2027") and tab.is_visible(safe_bet)
}

test "no wash helps if the plan has her only trousers on until they're dirty" {
  expect news(open_with(one_bottom(), "/laundry")) == [
    "There's no work outfit for Thursday",
    "Even after a wash, you'd have no bottom for work in mild weather.",
  ]
}

test "the last day for a wash can be today, though the outfits last for days" {
  set_time_limit(120s)
  tab = open_with(one_bottom(), "/")
  dress(tab, trousers)
  wait(6 * 24h)
  tab.click("Laundry")
  expect news(tab) == ["Work outfits run out Wednesday", "Do laundry today."]
}

test "the forecast starts from today's weather, and knows of today's wash" {
  tab = open_with(february(), "/")
  click_each(tab, ["Cool", "Laundry day", "Laundry"])
  expect tab.is_checked("Cool")
  expect news(tab) == ["You're out of clean work outfits", "Today's wash is ready tomorrow."]
}

test "running out today is red if a wash would help, and not if none would" {
  tab = open_with(february(), "/laundry")
  tab.click("Cool")
  expect tab.texts(css("h1.danger")) == ["You're out of clean work outfits"]
  tab.click("Rainy")
  expect tab.texts(css("h1:not(.danger)")) == ["There's no work outfit for today"]
}

const all_year: List<Season> = Season.all.list()

fn five_days_each(names: [Str]) -> List<Text> {
  names.flat_map(name => List.filled_by(5, _ => "{name}, Flats"))
}

test "on a laundry morning the plan leaves the dress that most needs it for the wash" {
  var wardrobe = dresses([("Blue dress", all_year), ("Green dress", all_year)])
  for date in 23..=26 { wardrobe.record(wearing(day("2027-02-{date}"), [0, 2])) }
  tab = open_with(wardrobe, "/")
  tab.click("Laundry day")
  expect tab.name_of(css(".idea:first-child [role=img]")) == "Blue dress, Flats"

  tab.click("Laundry")
  expect news(tab) == ["Work outfits run out Monday, Mar 15", "Do laundry by Sunday, Mar 14."]
  expect planned(tab).size == 10 and planned(tab)[0] == "Green dress, Flats"
}

// She wore the all-year one on that Friday, and did laundry the next day.
fn all_year_and_spring(friday: Str) -> Wardrobe {
  with_log(dresses([("All-year dress", all_year), ("Spring dress", [:spring])]), [
    wearing(day(friday), [0, 2]),
    Entry { ..wearing(day(friday) + 1, [], is_laundry_day: true), occasion: :casual },
  ])
}

test "before summer the plan uses the spring dress first" with Clock = clock_on("2027-05-24") {
  tab = open_with(all_year_and_spring("2027-05-21"), "/")
  expect tab.name_of(css(".idea:first-child [role=img]")) == "All-year dress, Flats"

  tab.click("Laundry")
  expect news(tab) == ["Work outfits run out Monday, Jun 7", "Do laundry by Sunday, Jun 6."]
  expect planned(tab) == five_days_each(["Spring dress", "All-year dress"])
}

test "with no change of season near, the plan goes by her taste" {
  tab = open_with(all_year_and_spring("2027-02-26"), "/laundry")
  expect planned(tab) == five_days_each(["All-year dress", "Spring dress"])
}

// The Laundry screen's words, and whether they're red. Today's warning has to agree with it.
fn warning(wardrobe: Wardrobe) -> (List<Text>, Bool) {
  tab = open_with(wardrobe, "/")
  (headline, is_red) = (tab.texts(css(".forecast")), tab.count(css(".forecast.is-urgent")) == 1)
  tab.click("Laundry")
  expect news(tab)[..1] == headline and (tab.count(css("h1.danger")) == 1) == is_red
  (news(tab), is_red)
}

const no_bottom = "Even after a wash, you'd have no bottom for work in mild weather."

test "with one pair of trousers it's red from two days before, though no wash fits the plan" {
  var wardrobe = wardrobe_of([:trousers, :flats])
  _ = wardrobe.add(Details { ..anytime(:shirt), wears_per_wash: 10 })
  (date, headline, advice, is_red) = each(
    (1, "There's no work outfit for Thursday", no_bottom, false),
    (2, "There's no work outfit for Thursday", no_bottom, true),
    (3, "There's no work outfit for tomorrow", no_bottom, true),
    (4, "You're out of clean work outfits", "Do laundry today.", true),
  )
  for earlier in 1..date {
    wardrobe.record(wearing(day("2027-03-0{earlier}"), [0, 1, 2]))
  }

  with Clock = clock_on("2027-03-0{date}") {
    expect warning(wardrobe) == ([headline, advice], is_red)
  }
}

test "it isn't red if she'd lack a layer even with everything clean" {
  expect warning(wardrobe_of([:shirt, :trousers]))
    == (
      [
        "There's no work outfit for today",
        "Even after a wash, you'd have no shoes for work in mild weather.",
      ],
      false,
    )
}

test "it's red from the day before the last chance to wash, though the outfits last for days" {
  var wardrobe = dresses([("Dress", all_year)])
  wardrobe.record(wearing(day("2027-03-05"), [0, 1]))
  (date, headline, advice, is_red) = each(
    (5, "Work outfits run out Friday, Mar 12", "Do laundry by Sunday.", false),
    (6, "Work outfits run out Friday", "Do laundry by tomorrow.", true),
    (7, "Work outfits run out Friday", "Do laundry today.", true),
  )
  with Clock = clock_on("2027-03-0{date}") {
    expect warning(wardrobe) == ([headline, advice], is_red)
  }
}

test "the basket says what today's wash leaves out" {
  tab = open_with(small_wardrobe(), "/laundry")
  expect tab.texts(css(".basket p"))
    == ["You haven't noted a laundry day yet.", "The basket is empty."]

  click_each(tab, ["Today", "Shirt", "Trousers", "Flats", "Laundry", "I did laundry today"])
  expect tab.texts(css(".basket p"))
    == ["Today's wash is ready tomorrow. What you have on waits for the next."]
  expect basket(tab) == ["Shirt Worn once"]

  put_in_load(tab, "Shirt")
  expect tab.texts(css(".basket p")) == [
    "Today's wash is ready tomorrow. What you have on waits for the next, unless it's in the load.",
    "The basket is empty.",
  ]
  expect basket(tab).is_empty()
}

test "a dress of twenty wears lasts the four weeks, and one of nineteen doesn't" {
  (wears_per_wash, headline, advice) = each(
    (20, "Work outfits last at least 4 weeks", "Laundry can wait."),
    (19, "Work outfits run out Friday, Mar 26", "Do laundry by Sunday, Mar 21."),
  )
  var wardrobe = wardrobe_of([:flats])
  _ = wardrobe.add(Details { ..anytime(:dress), wears_per_wash })
  expect warning(wardrobe) == ([headline, advice], false)
  expect planned(open_with(wardrobe, "/laundry")).size == wears_per_wash
}
