import test_tabs { BrowserTab, css }
import ../browsing { open_with }
import ../rules/examples { wardrobe_of, wearing }
import ../scenes { february }

with test_tabs

fn bars(tab: BrowserTab, list: Str) -> List<Text> {
  List.filled_by(
    tab.count(css("{list} li")),
    i => tab.attribute(css("{list} li:nth-child({i + 1}) .bar"), "style") else "",
  )
}

test "each list has the pieces and the figures that the log gives" {
  tab = open_with(february(), "/insights")
  expect tab.is_visible(
    "From 7 logged days, with 3 different outfits that you can still put together."
  )
  expect tab.texts(css("#linchpins li")) == [
    "Brown boots In 3 of 3 outfits",
    "Rust sweater In 2 of 3 outfits",
    "Black trousers In 2 of 3 outfits",
  ]
  expect bars(tab, "#linchpins") == ["width: 100%;", "width: 67%;", "width: 67%;"]
  expect tab.texts(css("#overlooked li")) == [
    "Green skirt 6 chances in a row · last worn Feb 19",
    "Yellow blouse 6 chances in a row · never worn",
  ]
  expect tab.texts(css("#stranded li")) == ["Green skirt Only ever went with Silk blouse"]
  expect tab.texts(css("#fragile li"))
    == ["White shirt Depends on Black trousers", "Blue jeans Depends on Rust sweater"]
  expect tab.texts(css("#cheapest li")) == [
    "Brown boots $21.43 a wear · worn 7 times",
    "Black trousers $25.00 a wear · worn 4 times",
    "White shirt $30.00 a wear · worn 2 times",
  ]
  expect tab.texts(css("#costliest .name")) == ["Green skirt", "Blue jeans", "Rust sweater"]
  expect bars(tab, "#costliest") == ["width: 100%;", "width: 78%;", "width: 73%;"]
}

test "wearing a stranded piece with something new takes it off both lists" {
  tab = open_with(february(), "/")
  tab.click("Wear this: Give it a chance")
  tab.click("Insights")
  expect tab.is_visible("Nothing has been left on its own.")
  expect tab.is_visible("Nothing has missed 5 chances in a row.")
}

test "with an empty log, each list says what it's waiting for" {
  tab = open_with(wardrobe_of([:shirt]), "/insights")
  expect tab.is_visible("No piece is in two different outfits yet.")
  expect tab.is_visible("Cost per wear shows once you've worn a piece that has a price.")
}

test "a long list shows five until she asks for the rest" {
  var wardrobe = wardrobe_of(List.filled(8, :boots))
  for day in 0..5 { wardrobe.record(wearing(day, [0])) }
  tab = open_with(wardrobe, "/insights")
  expect tab.count(css("#overlooked li")) == 5
  tab.click("Show all 7")
  expect tab.count(css("#overlooked li")) == 7
}

test "a run of chances starts again at each wear" {
  var wardrobe = wardrobe_of([:boots, :heels])
  for day in 0..9 {
    wardrobe.record(wearing(day, [if day == 2 { 1 } else { 0 }]))
  }

  expect open_with(wardrobe, "/insights").texts(css("#overlooked li"))
    == ["Heels 6 chances in a row · last worn Jan 3, 1970"]
}

test "a piece depends on the partner that it has left, and not on a closer one that has gone" {
  var wardrobe = wardrobe_of([:shirt, :blouse, :jeans])
  for day, top in [0, 0, 1] { wardrobe.record(wearing(day, [top, 2])) }
  wardrobe.remove(0, 3)
  expect open_with(wardrobe, "/insights").texts(css("#fragile li"))
    == ["Blouse Depends on Jeans", "Jeans Depends on Blouse"]
}
