import json
import test_tabs { BrowserTab, css, open_tab, role }
import ./browsing {
  basket, caption, choose_file, click_each, load, mark_stained, news, open_with, open_with_text,
  passes, restore, safe_bet, save_elsewhere, saved, stains, stats, unready,
}
import ./rules/examples { anytime, march_1, wardrobe_of, wearing }
import ./rules/kinds { Kind }
import ./rules/garment { Details }
import ./rules/log { Entry }
import ./rules/trips { Trip }
import ./rules/wardrobe { Wardrobe }
import ./scenes { clock_on, february, one_bottom }

with test_tabs

const addresses = [
  "/", "/calendar", "/wardrobe", "/wardrobe/0", "/insights", "/laundry", "/settings",
]

test "a newcomer adds three pieces, and is dressed and warned on her first morning" {
  tab = open_tab("/")
  tab.click("Add my first piece")
  for kind in ["Sweater", "Trousers", "Flats"] {
    tab.click(kind)
    tab.click("Add to wardrobe")
  }

  tab.click("Close")
  tab.click("Cool")
  tab.click(safe_bet)
  expect caption(tab) == ["Sky blue sweater, Sky blue trousers, and Sky blue flats"]

  // She has her only clothes on until then, so no wash would help.
  expect tab.texts(css(".forecast")) == ["There's no work outfit for Thursday"]
}

test "README.md's first morning goes as it says, on any day of the week and in any season" {
  set_time_limit(120s)
  (date, runs_out) = each(
    ("2027-01-09", "Monday"),
    ("2027-02-28", "Tuesday"),
    ("2027-05-31", "Wednesday"),
    ("2027-08-31", "Thursday"),
    ("2027-10-13", "Friday"),
    ("2027-12-30", "Saturday"),
    ("2028-07-14", "Sunday"),
  )
  with Clock = clock_on(date) {
    tab = open_tab("/")
    tab.click("Add my first piece")
    tab.type("Price", "40")
    tab.click("Add to wardrobe")
    for kind in ["Blouse", "Trousers", "Flats"] { click_each(tab, [kind, "Add to wardrobe"]) }
    click_each(tab, ["Close", "Settings", "Sat", "Sun"])

    click_each(tab, ["Today", "Sky blue shirt", "Sky blue trousers", "Sky blue flats"])
    expect tab.is_visible("Logged. Every layer is covered.")

    tab.click("Wardrobe")
    [shirt, blouse, ..] = tab.texts(css("tbody tr:has(.named)")) else panic("she has four pieces")
    expect shirt.starts_with("Sky blue shirt Tops 1 0 ") and shirt.ends_with(" $40.00 $40.00")
    expect blouse == "Sky blue blouse Tops 0 1 Never – –"

    tab.click("Laundry")
    expect basket(tab) == ["Sky blue shirt Worn once"] and tab.count(css("h1.danger")) == 1
    expect news(tab) == ["Work outfits run out {runs_out}", "Do laundry by tomorrow."]
  }
}

test "the page says so when what's saved can't be read" {
  tab = open_with_text("[1, 2", "/")
  expect tab.has_text(role(:alert), "can't be read")
}

type Question = remove | erase | restore
type Meanwhile = nothing | new_day | new_piece | new_name | other_wardrobe

test "a yes goes ahead unless another tab has changed what the question was about" {
  set_time_limit(120s)
  (question, meanwhile) = (each(Question.remove, :erase, :restore), Meanwhile.all[each(0..5)])
  tab = open_with(february(), if question == :remove { "/wardrobe/0" } else { "/settings" })
  match question {
    :remove => tab.click("Remove")
    :erase => tab.click("Erase everything")
    :restore => choose_file(tab, json.encode(one_bottom()))
  }

  var expected = february()
  match meanwhile {
    :nothing => {}
    :new_day => expected.record(wearing(march_1, [0]))
    :new_piece => _ = expected.add(anytime(:coat))
    :new_name =>
      expected.describe(0, Details { ..expected.garments[0].details, name: "Best" }, :whole_log)
    :other_wardrobe => expected = wardrobe_of([:dress])
  }

  save_elsewhere(tab, expected)
  tab.click(match question {
    :remove => "Remove it"
    :erase => "Erase it all"
    :restore => "Restore it"
  })

  goes_ahead = meanwhile == :nothing or (question == :remove and meanwhile is :new_day | :new_piece)
  if goes_ahead {
    match question {
      :remove => expected.remove(0, march_1)
      :erase => expected = wardrobe_of([])
      :restore => expected = one_bottom()
    }
  }

  expect saved(tab) == expected
  expect tab.screen().contains("changed in another tab") == not goes_ahead
}

test "a piece that a hand-edited backup lists twice in a day is worn once" {
  var wardrobe = wardrobe_of([:dress])
  wardrobe.record(wearing(0, [0, 0]))
  tab = open_with(wardrobe, "/?date=1970-01-01")
  expect caption(tab) == ["Dress"]
  tab.visit("/wardrobe/0")
  expect stats(tab)[0] == "1"
}

// Each piece's passes, and then the forecast.
fn figures(tab: BrowserTab) -> List<Text> {
  counts = List.filled_by(10, id => passes(tab, id))
  tab.click("Laundry")
  counts + news(tab)
}

test "a load, a stain and a trip reach another tab, and outlast a removal and a restore" {
  set_time_limit(120s)
  (tab, other) = (open_with(february(), "/?date=2027-02-27"), open_tab("/?date=2027-02-27"))
  tab.click("Darks")
  mark_stained(tab, "Yellow blouse")
  tab.visit("/wardrobe/4")
  tab.type("Sent on", "2027-02-26")
  tab.click("Send to the cleaner's")
  expect load(other) == ["White shirt", "Black trousers"] and stains(other) == ["Yellow blouse"]
  expect unready(other).has("Green skirt At the cleaner's")

  noted = saved(tab)
  tab.visit("/wardrobe/7")
  click_each(tab, ["Remove", "Remove it", "Bring it back", "Laundry"])
  expect basket(tab) == ["Rust sweater Worn 3 times", "Yellow blouse Stained"]

  before = figures(tab)
  click_each(tab, ["Settings", "Download a backup", "Erase everything", "Erase it all", "Settings"])

  expect other.is_visible("Add my first piece")
  restore(tab, tab.downloads()[0].body)
  expect saved(tab) == noted and figures(tab) == before
}

const suits_any_day = `"seasons":["spring","summer","autumn","winter"],"weathers":["hot","mild","cool","cold","rainy"],"occasions":["work","casual","dressy"]`

// As it was saved before there were loads, stains or trips. The days are February 22 to 24.
const saved_earlier = concat([
  `{"garments":[{"id":0,"details":{"name":"Flats","kind":"flats","color":"navy","pattern":"plain",`,
  suits_any_day,
  `},"absences":[]},{"id":1,"details":{"name":"Blue dress","kind":"dress","color":"blue","pattern":"plain","price":60.00,"wears_per_wash":1,`,
  suits_any_day,
  `},"absences":[]},{"id":2,"details":{"name":"Red dress","kind":"dress","color":"red","pattern":"plain","wears_per_wash":2,`,
  suits_any_day,
  `},"absences":[]}],"log":{"entries":[{"day":20871,"weather":"mild","occasion":"work","worn":[1,0],"is_laundry_day":false},`,
  `{"day":20872,"weather":"mild","occasion":"work","worn":[2,0],"is_laundry_day":true},`,
  `{"day":20873,"weather":"mild","occasion":"work","worn":[2,0],"is_laundry_day":false}]},`,
  `"settings":{"currency":"usd","hemisphere":"north","workdays":[1,2,3,4,5]}}`,
]).utf8_lossy()

test "a wardrobe or a backup from before these notes opens with the figures that it had" {
  tab = open_tab("/settings")
  if each(false, true) {
    restore(tab, saved_earlier)
  } else {
    tab.store(:unsent, "wardrobe", saved_earlier)
  }

  tab.visit("/wardrobe/1")
  expect stats(tab) == ["1", "1", "$60.00", "Feb 22"]
  tab.click("Laundry")
  expect news(tab) == ["Work outfits run out tomorrow", "Do laundry today."]
  expect basket(tab) == ["Red dress Worn 2 times"]
}

test "every screen fits a small phone" {
  set_time_limit(120s)
  tab = open_tab("/")
  tab.resize(340, 700)
  expect not tab.overflows_horizontally(css("html"))
  tab.click("Look around a sample")
  for address in addresses {
    tab.visit("{address}")
    expect not tab.overflows_horizontally(css("html"))
  }
}

test "random taps never break the page" {
  set_time_limit(120s)
  open_with(february(), each("/", "/wardrobe/3", "/settings")).run_random_steps(60)
}

// It has 160 pieces, eight of each kind.
fn large_wardrobe() -> Wardrobe { wardrobe_of(Kind.all.list().repeat(8)) }

// Each week's outfits come from the next twenty of those pieces.
fn outfit_from(days_ago: Int) -> Entry {
  outfit: List<Int> = [days_ago % 5, 5 + days_ago % 4, 11, 16 + days_ago % 3]
  wearing(march_1 - days_ago, outfit.map(id => id + 20 * (days_ago / 7 % 8)))
}

test "a large wardrobe with five years of log still takes a tap" {
  set_time_limit(120s)
  var wardrobe = large_wardrobe()
  for days_ago in reverse 1..=1825 {
    wardrobe.record(Entry { ..outfit_from(days_ago), is_laundry_day: days_ago % 7 == 0 })
  }

  tab = open_with(wardrobe, "/")
  tab.click(safe_bet)
  expect tab.is_visible("Logged. Every layer is covered.")
  click_each(tab, ["Cold", "Wear this: Finish the look"])
  expect tab.is_visible("Logged. Every layer is covered.")
  tab.click("Insights")
  expect tab.has_text(css("header p"), "From 1,826 logged days")
}

test "a large wardrobe with five years of loads, stains, trips and new limits still takes a tap" {
  set_time_limit(120s)
  var wardrobe = large_wardrobe(), week = List<Int>()
  for days_ago in reverse 1..=1825 {
    entry = outfit_from(days_ago)
    for id in entry.worn { week.push_unique(id) }
    wardrobe.record(Entry {
      ..entry,
      load: if days_ago % 7 == 0 { replace(edit week, []) } else { [] },
    })

    if days_ago % 2 == 0 {
      changed = copy wardrobe.garments[days_ago % 160]
      details = Details { ..changed.details, wears_per_wash: 1 + days_ago % 3 }
      wardrobe.describe(changed.id, details, :from(entry.day))
    }

    if days_ago % 9 == 0 { wardrobe.mark_stain(days_ago % 160, entry.day) }
    if days_ago % 11 == 0 {
      wardrobe.send_to_cleaners(
        days_ago % 160,
        Trip { sent: entry.day, back: entry.day + 3 },
        march_1,
      )
    }
  }

  tab = open_with(wardrobe, "/")
  click_each(tab, [safe_bet, "Darks"])
  expect tab.is_visible("Logged. Every layer is covered.") and not load(tab).is_empty()
}
