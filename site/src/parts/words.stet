// Figures and dates as the page writes them.
import locale
import unicode
import ../clock
import ../rules/days { Day, date_of }
import ../rules/garment { Garment, Id, Money }
import ../rules/kinds { Layer }
import ../store

pub fn money(amount: Money) -> Text {
  locale.money(amount, store.wardrobe.settings.currency.code())
}

// Such as "$" or "CA$".
pub fn currency_sign() -> Text {
  one = locale.money(1, store.wardrobe.settings.currency.code(), decimals: 0)
  unicode.trim(one.replace(locale.number(1), ""))
}

// Such as "Mar 4", with the year if it isn't this one.
pub fn short_date(day: Day) -> Text {
  is_this_year = date_of(day).year == date_of(clock.today).year
  locale.date(date_of(day), if is_this_year { :month_and_day } else { :medium })
}

pub fn names(garments: [Garment]) -> Text { locale.list(garments.map(it => it.details.name)) }

// Such as "top or coat", to follow "no".
pub fn layers(missing: [Layer]) -> Text {
  locale.list(missing.map(it => "{it.label}"), :disjunction)
}

pub fn times(count: Int) -> Text {
  if count == 1 { "once" } else { "{count} times" }
}

pub fn in_a_row(count: Int) -> Text {
  if count == 1 { "last time" } else { "{count} times in a row" }
}

// A sentence on what would go with the garment if it were removed.
pub fn cost_of_removing(id: Id) -> Text {
  // Outfits are counted without their coats, so that count would make any coat look spare.
  if store.wardrobe.garments[id].shelf() == :coats {
    others = store.wardrobe.kept().count(it => it.shelf() == :coats and it.id != id)
    return "Without it you'd have {if others == 0 { "no coat" } else { others.with_noun("coat", "coats") }} left."
  }

  lost = store.network.ties_of(id)?.outfit_count else 0
  stranded = store.network.stranded_without(id)
  outfits = match (lost, store.network.outfit_count) {
    (0, _) => "Without it you'd lose none of your outfits"
    (_, 1) => "Without it you'd lose your only outfit"
    (_, all) => "Without it you'd lose {lost} of your {all} outfits"
  }

  if stranded.is_empty() {
    "{outfits}."
  } else {
    "{outfits}, and {names(stranded)} would have no partner left."
  }
}

pub fn wears(count: Int) -> Text {
  if count == 0 { "Never worn" } else { "Worn {times(count)}" }
}

// Such as "tomorrow" or "Friday", with the date if it's a week or more away.
pub fn coming_day(day: Day) -> Text {
  weekday = locale.date(date_of(day), :weekday)
  match day - clock.today {
    0 => "today"
    1 => "tomorrow"
    2..=6 => weekday
    else => "{weekday}, {short_date(day)}"
  }
}
