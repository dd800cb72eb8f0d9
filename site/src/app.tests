import json
import test_tabs { css, open_tab, role }
import ./rules/kinds { Kind }
import ./rules/examples { anytime, day, wardrobe_of, wearing }
import ./rules/garment { Details }
import ./scenes { choose_file, february, one_bottom, open_with, saved }

with test_tabs

const addresses = [
  "/", "/calendar", "/wardrobe", "/wardrobe/0", "/insights", "/laundry", "/settings",
]

test "a newcomer adds three pieces, and is dressed and warned on her first morning" {
  tab = open_tab("/")
  tab.click("Add my first piece")
  for kind in ["Sweater", "Trousers", "Flats"] {
    tab.click(kind)
    tab.click("Add to wardrobe")
  }

  tab.click("Close")
  tab.click("Cool")
  tab.click("Wear this: A safe bet")
  expect tab.texts(css(".caption strong"))
    == ["Sky blue sweater, Sky blue trousers, and Sky blue flats"]

  // She has her only clothes on until then, so no wash would help.
  expect tab.texts(css(".forecast")) == ["There's no work outfit for Thursday"]
}

test "the page says so when what's saved can't be read" {
  tab = open_tab("/")
  tab.store(:unsent, "wardrobe", "[1, 2")
  tab.reload()
  expect tab.has_text(role(:alert), "can't be read")
}

test "the page says so when it can't save" {
  tab = open_with(february(), "/")
  tab.set_storage_full(true)
  tab.click("Teal dress")
  expect tab.screen().contains("couldn't be saved")
}

type Question = remove | erase | restore
type Meanwhile = nothing | new_day | new_piece | new_name | other_wardrobe

test "a yes goes ahead unless another tab has changed what the question was about" {
  set_time_limit(120s)
  (question, meanwhile) = (each(Question.remove, :erase, :restore), Meanwhile.all[each(0..5)])
  tab = open_with(february(), if question == :remove { "/wardrobe/0" } else { "/settings" })
  match question {
    :remove => tab.click("Remove")
    :erase => tab.click("Erase everything")
    :restore => choose_file(tab, json.encode(one_bottom()))
  }

  var expected = february()
  match meanwhile {
    :nothing => {}
    :new_day => expected.record(wearing(day("2027-03-01"), [0]))
    :new_piece => _ = expected.add(anytime(:coat))
    :new_name => expected.describe(0, Details { ..expected.garments[0].details, name: "Best" })
    :other_wardrobe => expected = wardrobe_of([:dress])
  }

  tab.store(:unsent, "wardrobe", json.encode(expected))
  tab.click(match question {
    :remove => "Remove it"
    :erase => "Erase it all"
    :restore => "Restore it"
  })

  goes_ahead = meanwhile == :nothing or (question == :remove and meanwhile is :new_day | :new_piece)
  if goes_ahead {
    match question {
      :remove => expected.remove(0, day("2027-03-01"))
      :erase => expected = wardrobe_of([])
      :restore => expected = one_bottom()
    }
  }

  expect saved(tab) == expected
  expect tab.screen().contains("changed in another tab") == not goes_ahead
}

test "a piece that a hand-edited backup lists twice in a day is worn once" {
  var wardrobe = wardrobe_of([:dress])
  wardrobe.record(wearing(0, [0, 0]))
  tab = open_with(wardrobe, "/?date=1970-01-01")
  expect tab.texts(css(".caption strong")) == ["Dress"]
  tab.visit("/wardrobe/0")
  expect tab.texts(css(".stats dd"))[0] == "1"
}

test "every screen fits a small phone" {
  set_time_limit(120s)
  tab = open_tab("/")
  tab.resize(340, 700)
  expect not tab.overflows_horizontally(css("html"))
  tab.click("Look around a sample")
  for address in addresses {
    tab.visit("{address}")
    expect not tab.overflows_horizontally(css("html"))
  }
}

test "random taps never break the page" {
  set_time_limit(120s)
  open_with(february(), each("/", "/wardrobe/3", "/settings")).run_random_steps(60)
}

test "a large wardrobe with five years of log still takes a tap" {
  set_time_limit(120s)
  kinds = Kind.all.list().repeat(8)
  var wardrobe = wardrobe_of(kinds)
  for days_ago in reverse 1..=1825 {
    outfit: List<Int> = [days_ago % 5, 5 + days_ago % 4, 11, 16 + days_ago % 3]
    wardrobe.record(
      wearing(
        day("2027-03-01") - days_ago,
        outfit.map(id => id + 20 * (days_ago / 7 % 8)),
        is_laundry_day: days_ago % 7 == 0,
      )
    )
  }

  tab = open_with(wardrobe, "/")
  tab.click("Wear this: A safe bet")
  expect tab.is_visible("Logged. Every layer is covered.")
  tab.click("Insights")
  expect tab.has_text(css("header p"), "From 1,826 logged days")
}
