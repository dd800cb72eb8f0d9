import random
import test_tabs { BrowserTab, css, open_tab, role, wait }
import ../browsing { caption, click_each, open_sample, open_with, passes, saved, stats, worn }
import ../rules/days { Season, date_of }
import ../rules/garment { Details }
import ../rules/kinds { Kind, Occasion, Weather }
import ../scenes { february, one_bottom }

with test_tabs

fn start_adding() -> BrowserTab {
  tab = open_tab("/wardrobe")
  tab.click("Add my first piece")
  tab
}

test "a kind and a color are enough, and the form stays open for the next piece" {
  tab = start_adding()
  tab.click("Blazer")
  tab.click("Navy")
  tab.type("Price", "180")
  tab.double_click("Add to wardrobe")
  expect tab.is_visible("Added Navy blazer. Add another, or close this.")

  tab.click("Jeans")
  tab.type("Name", "  Old faithfuls ")
  tab.click("Add to wardrobe")
  tab.click("Close")
  tab.reload()
  expect tab.texts(css("tbody tr:has(.named)"))
    == ["Old faithfuls Bottoms 0 0 Never – –", "Navy blazer Layers 0 0 Never $180.00 –"]
}

fn choose_white_tee() -> BrowserTab {
  tab = open_tab("/")
  click_each(tab, ["Add my first piece", "T-shirt", "White"])
  tab
}

fn status(tab: BrowserTab) -> Text { tab.texts(css(".editor [role=status]")).join("") }

test "three presses add three T-shirts, each with its own wears" {
  tab = choose_white_tee()
  for _ in 0..3 {
    tab.click("Add to wardrobe")
    wait(2s)
  }

  expect status(tab) == "Added White T-shirt. You now have 3. Add another, or close this."
  tab.click("Close")
  expect tab.texts(css(".tile")) == ["White T-shirt", "White T-shirt", "White T-shirt"]
  tab.click(css(".tile:nth-child(2)"))
  expect worn(tab).size == 1
  for (id, wears) in [(0, "0"), (1, "1"), (2, "0")] {
    tab.visit("/wardrobe/{id}")
    expect stats(tab)[0] == wears
  }
}

test "a double click adds one T-shirt" {
  tab = choose_white_tee()
  tab.double_click("Add to wardrobe")
  expect status(tab) == "Added White T-shirt. Add another, or close this."
  expect tab.count(css(".tile")) == 1
}

test "the second is counted from the addition, and not from a press that added nothing" {
  tab = choose_white_tee()
  for (pause, tiles) in [(0ms, 1), (990ms, 1), (10ms, 2)] {
    wait(pause)
    tab.click("Add to wardrobe")
    expect tab.count(css(".tile")) == tiles
  }
}

test "the count is of her pieces with that name, leaving out the removed ones" {
  tab = open_with(february(), "/wardrobe")
  tab.click("Add a piece")
  for (name, tally) in [
    ("Silk blouse", ""), ("Silk blouse", " You now have 2."), ("white shirt", " You now have 2."),
  ] {
    tab.type("Name", name)
    tab.click("Add to wardrobe")
    expect status(tab) == "Added {name}.{tally} Add another, or close this."
  }
}

test "two tabs that add the same piece at once each add one" {
  tabs = [choose_white_tee(), choose_white_tee()]
  for tab in tabs { tab.click("Add to wardrobe") }
  expect status(tabs[1]) == "Added White T-shirt. You now have 2. Add another, or close this."
  expect tabs[0].count(css(".tile")) == 2
}

test "a press that a bad number stops doesn't leave the form saying that it added a piece" {
  tab = choose_white_tee()
  tab.click("Add to wardrobe")
  tab.type(each("Price", "Wears per wash"), "-5")
  tab.click("Add to wardrobe")
  expect tab.count(css(".tile")) == 1
  expect status(tab) == ""
}

type Step = press | press_soon | press_later | change_color | press_with_bad_price
type Steps = List<Step> where it.size <= 8

test "each press adds a piece and says so, unless it's a quick repeat or is refused" (
  steps: Steps,
) {
  set_time_limit(240s)
  tab = choose_white_tee()
  var color = "White", added = List<Text>(), since_addition = 0s
  for step in steps {
    if step == :change_color {
      color = if color == "White" { "Black" } else { "White" }
      tab.click(color)
      continue
    }

    if step == :press_with_bad_price {
      tab.type("Price", "-5")
      tab.click("Add to wardrobe")
      expect status(tab) == ""
      tab.type("Price", "")
    } else {
      pause = match step {
        :press_soon => 600ms
        :press_later => 5s
        else => 0s
      }

      wait(pause)
      since_addition += pause
      before = status(tab)
      tab.click("Add to wardrobe")
      name = "{color} T-shirt"
      if added.last() == name and since_addition < 1s {
        expect status(tab) == before
      } else {
        added.push(name)
        since_addition = 0s
        expect status(tab) == match added.count(it => it == name) {
          1 => "Added {name}. Add another, or close this."
          count => "Added {name}. You now have {count}. Add another, or close this."
        }
      }
    }

    expect tab.texts(css(".tile")) == added
  }
}

test "another kind brings new guesses, but keeps her own choices" {
  tab = start_adding()
  tab.click("Dressy")
  tab.click("Shorts")
  expect tab.value("Wears per wash") == "2" and not tab.is_checked("Winter")
  expect tab.is_checked("Dressy") and tab.is_checked("Work")
}

test "boots don't take on what she said about the blazer before them" {
  tab = start_adding()
  tab.click("Blazer")
  tab.type("Wears per wash", "2")
  click_each(tab, ["Summer", "Add to wardrobe", "Boots", "Add to wardrobe", "Close"])
  tab.visit("/wardrobe/1")
  expect tab.texts(css("hgroup p")) == ["Work, Casual, Dressy · Mild, Cool, Cold, Rainy · All year"]
}

test "her own choice is kept past a kind for which it's the usual one" {
  tab = start_adding()
  tab.type("Wears per wash", "3")
  click_each(tab, ["Trousers", "Jeans"])
  expect tab.value("Wears per wash") == "3"
}

const seasons = Season.all.map(it => "{it.label}")
const weathers = Weather.all.map(it => "{it.label}")
const occasions = Occasion.all.map(it => "{it.label}")

// The wears per wash, and then the chips that are on in each of the three rows.
fn guesses_shown(tab: BrowserTab) -> List<List<Text>> {
  var rows: List<List<Text>> = [[tab.value("Wears per wash")]]
  for row in [seasons, weathers, occasions] { rows.push(row.filter(it => tab.is_checked(it))) }
  rows
}

fn guesses_for(kind: Kind) -> List<List<Text>> {
  usual = Details.usual(kind, :sky)
  [
    [usual.wears_per_wash.map(it => "{it}") else ""],
    usual.seasons.map(it => "{it.label}"),
    usual.weathers.map(it => "{it.label}"),
    usual.occasions.map(it => "{it.label}"),
  ]
}

test "in any run of steps, a new kind replaces just what she hasn't set since the last addition" {
  set_time_limit(120s)
  tab = start_adding()
  var rng = random.new(each(1, 2)), kind = Kind.shirt, expected = guesses_for(:shirt)
  var hers = Set<Int>()
  for _ in 0..60 {
    match rng.below(6) {
      0 => {
        wears = "{rng.between(1, 5)}"
        tab.type("Wears per wash", wears)
        expected[0] = [wears]
        hers.add(0)
      }
      1 => {
        row = 1 + rng.below(3)
        chips = [seasons, weathers, occasions][row - 1]
        chip = chips[rng.below(chips.size)]
        tab.click(chip)
        expected[row] = chips.filter(it => expected[row].has(it) != (it == chip))
        hers.add(row)
      }
      2 => {
        tab.click("Add to wardrobe")
        if expected.all(row => not row.is_empty()) { hers = Set() }
      }
      else => {
        others = Kind.all.filter(it => it != kind)
        kind = others[rng.below(others.size)]
        tab.click(kind.label)
        for row, guess in guesses_for(kind) {
          if not hers.has(row) { expected[row] = guess }
        }
      }
    }

    expect guesses_shown(tab) == expected
  }
}

test "a piece with a mistake in it isn't added" {
  tab = start_adding()
  for (field, bad, good) in [
    ("Price", "-5", "5"), ("Price", "92233720368547758", "5"), ("Price", "a lot", ""),
    ("Wears per wash", "0", "1"),
  ] {
    tab.type(field, bad)
    tab.click("Add to wardrobe")
    tab.type(field, good)
  }

  tab.type("Owned since", "2027-03-02")
  tab.click("Add to wardrobe")
  expect tab.texts(role(:alert)) == ["That date hasn't come yet."]
  click_each(tab, ["Work", "Casual"])
  tab.click("Add to wardrobe")
  expect tab.texts(role(:alert)) == ["Choose at least one occasion."]
  tab.press("escape")
  expect tab.is_visible("Add my first piece")
}

test "a piece that's added to a running log isn't blamed for earlier days" {
  tab = open_with(february(), "/wardrobe")
  tab.click("Add a piece")
  expect tab.value("Owned since") == "2027-03-01"
  tab.click("Add to wardrobe")
  tab.click("Close")
  expect tab.texts(css("tbody tr")).has("Sky blue shirt Tops 0 0 Never – –")
}

test "a piece that's added from a form left open for days isn't blamed for those days" {
  set_time_limit(120s)
  tab = open_with(february(), "/")
  click_each(tab, ["Add a piece", "Add to wardrobe"])
  wait(48h)
  click_each(tab, ["Add to wardrobe", "Close", "The day before", "Brown boots"])
  expect passes(tab, 10) == "1" and passes(tab, 11) == "0"
}

type Log = empty | begun_today | running

test "however long the form is open, a new piece has the date that she typed, or else a fresh one" {
  set_time_limit(120s)
  (log, typed) = (each(Log.empty, :begun_today, :running), each(none, some(""), some("2027-02-01")))
  tab = open_with(if log == :running { february() } else { one_bottom() }, "/")
  if log == :begun_today { tab.click("Top") }
  tab.click("Add a piece")
  if typed is some(date) {
    for text in ["2027-01-01", date] { tab.type("Owned since", text) }
  }

  // What she typed was about the first piece, so it isn't kept for one that's added a day later.
  for (today, hers) in [("2027-03-02", typed), ("2027-03-03", none)] {
    wait(24h)
    tab.click("Add to wardrobe")
    since = saved(tab).garments.last()?.details.owned_since
    expect (since.map(it => "{date_of(it)}") else "")
      == (hers else if log == :empty { "" } else { today })
  }
}

test "a piece that's added on her first morning has no date, so earlier days can be filled in" {
  tab = open_with(one_bottom(), "/")
  click_each(tab, ["Top", "Add a piece"])
  expect tab.value("Owned since") == ""
  click_each(tab, ["Add to wardrobe", "Close", "The day before", "Sky blue shirt"])
  expect caption(tab) == ["Sky blue shirt"]
}

test "a new piece doesn't take the date of the one before it" {
  set_time_limit(120s)
  (typed, kind) = (each("2027-01-01", ""), each("Blouse", "Shirt"))
  tab = open_sample()
  tab.click("Add a piece")
  tab.type("Name", "Old shirt")
  tab.type("Owned since", typed)
  tab.click("Add to wardrobe")
  expect tab.value("Owned since") == "2027-03-01"

  tab.click(kind)
  tab.type("Name", "New blouse")
  click_each(tab, ["Add to wardrobe", "Close"])
  expect passes(tab, 27) == "0" and tab.texts(css("h1")) == ["New blouse"]
  tab.click("Edit")
  expect tab.value("Owned since") == "2027-03-01"
}

test "with no outfit on an earlier day, the form's date goes back to blank" {
  tab = start_adding()
  tab.type("Owned since", "2027-01-01")
  tab.click("Add to wardrobe")
  expect tab.value("Owned since") == ""
}

fn date_in_a_fresh_form(other: BrowserTab) -> Text {
  other.click("Add a piece")
  date = other.value("Owned since")
  other.click("Close")
  date
}

test "in any run of steps, a piece has the date that she typed for it, or else a fresh form's" {
  set_time_limit(240s)
  var rng = random.new(each(1, 2, 3, 4)), typed: Text? = none
  (tab, other) = (open_with(one_bottom(), "/"), open_tab("/?date=2027-02-26"))
  tab.click("Add a piece")
  for _ in 0..20 {
    match rng.below(6) {
      0 => {
        date = ["2027-01-01", "2027-02-14", ""][rng.below(3)]
        for text in ["2026-01-01", date] { tab.type("Owned since", text) }
        typed = date
      }
      1 => tab.click(Kind.all[rng.below(Kind.all.size)].label)
      2 => other.click("Top")  // This begins the log, or empties it again.
      3 => wait(if rng.chance(0.3) { 24h } else { 1m })
      else => {
        expected = typed.take() else date_in_a_fresh_form(other)
        wait(1s)
        tab.click("Add to wardrobe")
        since = saved(tab).garments.last()?.details.owned_since
        expect (since.map(it => "{date_of(it)}") else "") == expected
      }
    }

    expect tab.value("Owned since") == (typed else date_in_a_fresh_form(other))
  }
}
