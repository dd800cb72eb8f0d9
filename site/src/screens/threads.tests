import test_tabs { css }
import ../browsing { open_with }
import ../scenes { february }

with test_tabs

test "each thread joins a pair that was worn together, and is thicker for more days" {
  tab = open_with(february(), "/insights")
  expect tab.texts(css(".left button")) == ["White shirt", "Rust sweater", "Silk blouse"]
  expect tab.texts(css(".right button")) == ["Black trousers", "Blue jeans", "Green skirt"]

  threads = List.filled_by(tab.count(css(".loom > svg path")), i => {
    path = css(".loom > svg path:nth-child({i + 1})")
    "{tab.attribute(path, "d") else ""} / {tab.attribute(path, "stroke-width") else ""}"
  })

  expect threads == [
    "M0 16.7C50 16.7 50 16.7 100 16.7 / 10",
    "M0 50C50 50 50 50 100 50 / 10",
    "M0 50C50 50 50 16.7 100 16.7 / 6",
    "M0 83.3C50 83.3 50 16.7 100 16.7 / 6",
    "M0 83.3C50 83.3 50 83.3 100 83.3 / 6",
  ]
  expect tab.count(css("path.is-cut")) == 2
}

test "tapping a piece shows what would go with it, and removes nothing" {
  tab = open_with(february(), "/insights")
  trousers = css(".right button", text: "Black trousers")
  tab.click(trousers)
  expect tab.texts(css(".verdict")) == [
    "Black trousers. Without it you'd lose 2 of your 3 outfits, and White shirt would have no partner left.",
  ]
  expect tab.texts(css(".is-at-risk")) == ["White shirt"] and tab.count(css("path.is-faint")) == 2
  tab.click(trousers)
  expect tab.count(css(".is-at-risk, .is-faint")) == 0
}
