// Mild weather's warning, which is added when a missing coat or warm layer would hide it.
import test_tabs { BrowserTab, css }
import ../browsing { click_each, news, open_with }
import ../rules/closets { Closet }
import ../rules/days { date_of }
import ../rules/examples { anytime, wardrobe_of }
import ../rules/garment { Details }
import ../rules/kinds { Weather }
import ../rules/settings { Settings }
import ../rules/wardrobe { Wardrobe }
import ../scenes { clock_on }

with test_tabs

// She has no coat and no warm layer.
fn with_shirts(count: Int) -> Wardrobe {
  var wardrobe = wardrobe_of([:flats])
  _ = wardrobe.add(Details { ..anytime(:trousers), wears_per_wash: 10 })
  for n in 1..=count {
    _ = wardrobe.add(Details { ..anytime(:shirt), name: "Shirt {n}" })
  }

  wardrobe
}

fn dressed(wardrobe: Wardrobe, weather: Str) -> BrowserTab {
  tab = open_with(wardrobe, "/")
  click_each(tab, ["Shirt 1", "Trousers", "Flats", weather])
  tab
}

fn red(tab: BrowserTab) -> List<Text> { tab.texts(css(".is-urgent, h1.danger")) }

const urgent = "In mild weather: Work outfits run out Wednesday. Do laundry by tomorrow."

test "having no coat doesn't hide an urgent wash" {
  tab = dressed(with_shirts(2), "Rainy")
  expect tab.texts(css(".forecast")) == ["There's no work outfit for tomorrow", urgent]
  expect red(tab) == [urgent]
  tab.click("Laundry")
  expect news(tab) == [
    "There's no work outfit for tomorrow",
    "Even after a wash, you'd have no coat for work in rainy weather.",
  ]
  expect red(tab) == [urgent] and tab.texts(css(".plan li")) == ["Tue Mar 2 No coat"]

  tab.click("Mild")
  expect red(tab) == ["Work outfits run out Wednesday"] and tab.count(css(".mild")) == 0
}

test "a wash that isn't urgent is added on Laundry alone, and nothing is red" {
  tab = dressed(with_shirts(5), "Cold")
  expect red(tab).is_empty() and tab.count(css(".mild")) == 0
  tab.click("Laundry")
  expect news(tab)[1]
    == "Even after a wash, you'd have no warm layer or coat for work in cold weather."
  expect tab.texts(css(".mild"))
    == ["In mild weather: Work outfits run out Monday, Mar 8. Do laundry by Sunday."]
  expect red(tab).is_empty()
}

test "with no workdays nothing is added, even on a day that she marks for work" {
  var wardrobe = with_shirts(1)
  wardrobe.configure(Settings { workdays: [] })
  tab = open_with(wardrobe, "/")
  click_each(tab, ["Work", "Rainy", "Laundry"])
  expect news(tab)[0] == "You have no workdays" and tab.count(css(".mild")) == 0
}

test "in any closet, the addition is what Mild would show, just when only outer layers are named" {
  set_time_limit(240s)
  closet = Closet(u64(each(0..16)))
  var wardrobe = closet.wardrobe()
  for id, item in closet.items {
    if item.sort == :raincoat { wardrobe.remove(id, closet.today) }
  }

  with Clock = clock_on("{date_of(closet.today)}") {
    tab = open_with(wardrobe, "/laundry")
    tab.click("Mild")
    (mild, is_red) = ("In mild weather: {news(tab).join(". ")}", not red(tab).is_empty())
    for weather in Weather.all {
      tab.click(weather.label)
      is_added = ["coat", "warm layer", "warm layer or coat"].any(
        it => news(tab)[1].starts_with("Even after a wash, you'd have no {it} for work")
      )
      expect tab.texts(css(".mild")) == if is_added { [mild].list() } else { [] }
      expect tab.is_visible(css(".mild.is-urgent")) == (is_added and is_red)
    }
  }
}

test "on Today it moves no tile when a tap brings it, and covers no control" {
  set_time_limit(120s)
  tab = open_with(with_shirts(4), "/")
  tab.resize(each(340, 560, 800, 1280), 1400)
  click_each(tab, ["Rainy", "Shirt 1", "Shirt 2"])
  tiles = tab.bounding_boxes(css(".tile"))
  expect red(tab).is_empty()
  tab.click("Shirt 3")
  expect red(tab) == [urgent] and tab.bounding_boxes(css(".tile")) == tiles

  others = tab.bounding_boxes(css("hgroup, .laundry-switch, .choosing, button"))
  for link in tab.bounding_boxes(css(".forecast")) {
    expect not others.any(other => other.overlaps(link))
  }
}
