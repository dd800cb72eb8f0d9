// Figures and dates as the page writes them.
import locale
import ../clock
import ../rules/days { Day, date_of }
import ../rules/garment { Garment, Money }
import ../rules/kinds { Layer }
import ../store

pub fn money(amount: Money) -> Text { locale.money(amount, store.wardrobe.settings.currency) }

// Such as "Mar 4", with the year if it isn't this one.
pub fn short_date(day: Day) -> Text {
  is_this_year = date_of(day).year == date_of(clock.today).year
  locale.date(date_of(day), if is_this_year { :month_and_day } else { :medium })
}

pub fn names(garments: [Garment]) -> Text { locale.list(garments.map(it => it.details.name)) }

// Such as "top or coat", to follow "no".
pub fn layers(missing: [Layer]) -> Text {
  locale.list(missing.map(it => "{it.label}"), :disjunction)
}
