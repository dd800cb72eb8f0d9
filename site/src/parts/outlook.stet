// The laundry forecast in words.
import ../clock
import ../rules/forecast { Forecast, days_ahead, forecast }
import ../rules/kinds { Weather }
import ../store
import ./words

pub data Outlook { headline: Text, advice: Text, is_urgent: Bool = false }

fn has_no_workdays() -> Bool { store.wardrobe.settings.workdays.is_empty() }

// Mild weather's outlook, if the one for `expected` speaks only of a coat or a warm layer.
pub fn mild_outlook(expected: Forecast) -> Outlook? {
  if has_no_workdays() or not (try expected.shortage).lacks_only_outer_layers() { return none }
  outlook(forecast(store.wardrobe, clock.today, :mild), :mild)
}

pub fn outlook(expected: Forecast, weather: Weather) -> Outlook {
  if has_no_workdays() {
    return Outlook {
      headline: "You have no workdays",
      advice: "Choose some in Settings to get a forecast.",
    }
  }

  shortage = expected.shortage else return Outlook {
    headline: "Work outfits last at least {days_ahead / 7} weeks",
    advice: "Laundry can wait.",
  }

  when = words.coming_day(shortage.day)
  (headline, advice): (Text, Text) = match shortage.cure {
    :wash_by(last) if last == clock.today => ("Work outfits run out {when}", "Do laundry today.")
    :wash_by(last) => ("Work outfits run out {when}", "Do laundry by {words.coming_day(last)}.")
    :wash_today => ("You're out of clean work outfits", "Do laundry today.")
    :noted_wash => ("You're out of clean work outfits", "Today's wash is ready tomorrow.")
    :no_wash(lacking) => (
      "There's no work outfit for {when}",
      "Even after a wash, you'd have no {words.layers(lacking)} for work in {weather.name} weather.",
    )
  }

  Outlook { headline, advice, is_urgent: shortage.is_urgent }
}

pub view MildNews(news: Outlook) {
  <strong>"In mild weather: "</strong>"{news.headline}. {news.advice}"
}
