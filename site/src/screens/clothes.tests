import test_tabs { css }
import ../browsing { click_each, open_with, stats }
import ../scenes { february }

with test_tabs

test "the table has each kept garment's wears, passes and cost per wear" {
  tab = open_with(february(), "/wardrobe")
  expect tab.texts(css("tbody tr:has(.named)")) == [
    "White shirt Tops 2 2 Feb 25 $60.00 $30.00",
    "Rust sweater Tops 3 4 Feb 27 $99.00 $33.00",
    "Pink tank Tops 0 0 Never – –",
    "Yellow blouse Tops 0 6 Never $80.00 –",
    "Black trousers Bottoms 4 1 Feb 25 $100.00 $25.00",
    "Green skirt Bottoms 1 6 Feb 19 $45.00 $45.00",
    "Blue jeans Bottoms 2 5 Feb 27 $70.00 $35.00",
    "Teal dress Dresses 0 2 Never $130.00 –",
    "Brown boots Shoes 7 0 Feb 27 $150.00 $21.43",
  ]
  expect stats(tab) == ["9", "3", "$734.00", "$38.63"]
}

test "the table sorts by cost per wear, with the unworn last" {
  tab = open_with(february(), "/wardrobe")
  tab.click("Per wear")
  expect tab.texts(css("tbody .named"))[..6]
    == ["Brown boots", "Black trousers", "White shirt", "Rust sweater", "Blue jeans", "Green skirt"]
}

test "a piece with no price doesn't bring the average down" {
  tab = open_with(february(), "/")
  click_each(tab, ["Pink tank", "Blue jeans", "Wardrobe"])
  expect stats(tab) == ["9", "2", "$734.00", "$36.70"]
}
