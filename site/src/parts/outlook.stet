// The laundry forecast in words.
import ../clock
import ../rules/forecast { Forecast, days_ahead, forecast }
import ../rules/kinds { Weather }
import ../store
import ./words

pub data Outlook { headline: Text, advice: Text, is_urgent: Bool = false }

// `mild_news` is mild weather's outlook, if `news` speaks only of a coat or a warm layer.
pub data Report { expected: Forecast, news: Outlook, mild_news: Outlook? }

// The forecast from today on, if this weather holds.
pub fn report_for(weather: Weather) -> Report {
  expected = forecast(store.wardrobe, clock.today, weather)
  Report { news: outlook(expected, weather), mild_news: mild_outlook(expected), expected }
}

fn has_no_workdays() -> Bool { store.wardrobe.settings.workdays.is_empty() }

fn mild_outlook(expected: Forecast) -> Outlook? {
  if has_no_workdays() or not (try expected.shortage).lacks_only_outer_layers() { return none }
  outlook(forecast(store.wardrobe, clock.today, :mild), :mild)
}

fn outlook(expected: Forecast, weather: Weather) -> Outlook {
  if has_no_workdays() {
    return Outlook {
      headline: "You have no workdays",
      advice: "Choose some in Settings to get a forecast.",
    }
  }

  shortage = expected.shortage else return Outlook {
    headline: "Work outfits last at least {days_ahead / 7} weeks",
    advice: "Laundry can wait.",
  }

  when = words.coming_day(shortage.day)
  (headline, advice): (Text, Text) = match shortage.cure {
    :wash_by(last) if last == clock.today => ("Work outfits run out {when}", "Do laundry today.")
    :wash_by(last) => ("Work outfits run out {when}", "Do laundry by {words.coming_day(last)}.")
    :wash_today => ("You're out of clean work outfits", "Do laundry today.")
    :noted_wash => ("You're out of clean work outfits", "Today's wash is ready tomorrow.")
    :no_wash(lacking) => (
      "There's no work outfit for {when}",
      "Even after a wash, you'd have no {words.layers(lacking)} for work in {weather.name} weather.",
    )
  }

  Outlook { headline, advice, is_urgent: shortage.is_urgent }
}

pub view MildNews(news: Outlook) {
  <strong>"In mild weather: "</strong>"{news.headline}. {news.advice}"
}
