// What the page tests do in a tab, and what they read back from it.
import json
import test_tabs { BrowserTab, css, open_tab }
import ./rules/wardrobe { Wardrobe }

pub const safe_bet = "Wear this: A safe bet"

pub fn open_with(wardrobe: Wardrobe, address: Str) -> BrowserTab {
  open_with_text(json.encode(wardrobe), address)
}

// The text needn't be a wardrobe that can be read.
pub fn open_with_text(text: Str, address: Str) -> BrowserTab {
  tab = open_tab(address)
  tab.store(:unsent, "wardrobe", text)
  tab.reload()
  tab
}

pub fn open_sample() -> BrowserTab {
  tab = open_tab("/")
  tab.click("Look around a sample")
  tab
}

pub fn click_each(tab: BrowserTab, targets: [Str]) {
  for target in targets { tab.click(target) }
}

// Another tab saves the wardrobe, and this one hears of it.
pub fn save_elsewhere(tab: BrowserTab, wardrobe: Wardrobe) {
  tab.store(:unsent, "wardrobe", json.encode(wardrobe))
}

// Another tab saves the wardrobe, and this one doesn't hear of it.
pub fn sleep_through(tab: BrowserTab, wardrobe: Wardrobe) {
  tab.store(:unsent, "wardrobe", json.encode(wardrobe), is_heard: false)
}

pub fn choose_file(tab: BrowserTab, contents: [u8]) {
  tab.add_file("backup.json", "application/json", contents)
  tab.type(css("input[type=file]"), "backup.json")
}

// The tab has to be on Settings.
pub fn restore(tab: BrowserTab, backup: [u8]) {
  choose_file(tab, backup)
  tab.click("Restore it")
}

pub fn put_in_load(tab: BrowserTab, name: Str) { pick(tab, "Add to the load", name) }

pub fn mark_stained(tab: BrowserTab, name: Str) { pick(tab, "Mark as stained", name) }

fn pick(tab: BrowserTab, field: Str, name: Str) {
  tab.click(field)
  tab.click(css("[role=option]", showing: name))
  tab.press("escape")
}

pub fn saved(tab: BrowserTab) -> Wardrobe {
  json.try_decode<Wardrobe>(tab.stored(:unsent, "wardrobe") else "") else panic("it can be read")
}

// The tiles that are tapped, each with its note.
pub fn worn(tab: BrowserTab) -> List<Text> { tab.texts(css(".tile[aria-pressed=true]")) }

pub fn unready(tab: BrowserTab) -> List<Text> { tab.texts(css(".tile.is-unready")) }

// The outfit as the mirror names it.
pub fn caption(tab: BrowserTab) -> List<Text> { tab.texts(css(".caption strong")) }

pub fn suggested(tab: BrowserTab) -> List<Text> { pictured_in(tab, ".idea") }

pub fn planned(tab: BrowserTab) -> List<Text> { pictured_in(tab, ".plan li:not(.short)") }

fn pictured_in(tab: BrowserTab, cards: Str) -> List<Text> {
  List.filled_by(
    tab.count(css(cards)),
    i => tab.name_of(css("{cards}:nth-child({i + 1}) [role=img]")),
  )
}

pub fn load(tab: BrowserTab) -> List<Text> { chips(tab, ".load") }

pub fn stains(tab: BrowserTab) -> List<Text> { chips(tab, ".stains") }

fn chips(tab: BrowserTab, within: Str) -> List<Text> {
  tab.texts(css("{within} .chip")).map(it => it.replace(" ×", ""))
}

// Laundry's headline and advice.
pub fn news(tab: BrowserTab) -> List<Text> { tab.texts(css("main > header h1, main > header p")) }

pub fn basket(tab: BrowserTab) -> List<Text> { tab.texts(css(".basket li")) }

// The figures at the top of Wardrobe, or of a piece's screen.
pub fn stats(tab: BrowserTab) -> List<Text> { tab.texts(css(".stats dd")) }

// This leaves the tab on the piece's screen.
pub fn passes(tab: BrowserTab, id: Int) -> Text {
  tab.visit("/wardrobe/{id}")
  stats(tab)[1]
}
