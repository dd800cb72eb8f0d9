import test_tabs { BrowserTab, css, open_blank_tab, role }
import ../browsing { open_with, save_elsewhere, saved, stats }
import ../rules/currency { Currency }
import ../rules/garment { Money }
import ../rules/settings { Settings }
import ../scenes { february }

with test_tabs

// The shirt's price once she has typed this one and pressed Save. It was 60.
fn price_after(tab: BrowserTab, typed: Str) -> Money? {
  tab.click("Edit")
  tab.type("Price", typed)
  tab.click("Save")
  saved(tab).garments[0].details.price
}

test "a price can have her currency's sign on either side, and no other's" {
  (typed, price): (Str, Money) =
    each(("$40", 40), ("40 $", 40), ("$1,200.50", 1200.50), ("€40", 60), ("$", 60), ("$-5", 60))
  tab = open_with(february(), "/wardrobe/0")
  expect price_after(tab, typed) == price and tab.is_visible("Save") == (price == 60)
}

test "in any currency, a price can be typed as the page writes it" {
  set_time_limit(120s)
  var wardrobe = february()
  wardrobe.configure(Settings { currency: Currency.all[each(0..Currency.all.size)] })
  tab = open_with(wardrobe, "/wardrobe/0")
  per_wear = stats(tab)[2]
  expect price_after(tab, per_wear) == 30
}

test "the number beside a sign is read in her language" {
  var wardrobe = february()
  wardrobe.configure(Settings { currency: :eur })
  tab = open_blank_tab()
  tab.set_language("de")
  tab.visit("/wardrobe/0")
  save_elsewhere(tab, wardrobe)
  expect price_after(tab, "12,50 €") == 12.50 and price_after(tab, "$40") == 12.50
}

type Leaving = enter | add | close | escape

test "in a real browser, a price with a sign is added by the first press, or is left in peace" {
  set_time_limit(120s)
  (tab, leaving) = (open_with(february(), "/"), Leaving.all[each(0..4)])
  tab.click("Add a piece")

  // Measuring moves the test to Chromium, which has its own order of events.
  expect not tab.overflows_horizontally(css("dialog"))
  tab.type("Price", "$40")
  match leaving {
    :enter | :escape => tab.press(leaving.name)
    :add => tab.click("Add to wardrobe")
    :close => tab.click("Close")
  }

  prices = saved(tab).garments[10..].map(it => it.details.price?.units)
  expect prices == if leaving is :enter | :add { [some(4000)].list() } else { [] }
  expect tab.texts(role(:alert)).is_empty()
}
