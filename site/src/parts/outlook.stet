// The laundry forecast in words.
import ../clock
import ../rules/forecast { Forecast, days_ahead, forecast }
import ../rules/kinds { Weather }
import ../store
import ./words

pub data Outlook { headline: Text, advice: Text, is_urgent: Bool = false }

fn has_no_workdays() -> Bool { store.wardrobe.settings.workdays.is_empty() }

// Mild weather's outlook, if the one for `expected` speaks only of a coat or a warm layer.
pub fn mild_outlook(expected: Forecast) -> Outlook? {
  if has_no_workdays() or not (try expected.shortage).lacks_only_outer_layers() { return none }
  outlook(forecast(store.wardrobe, clock.today, :mild), :mild)
}

pub fn outlook(expected: Forecast, weather: Weather) -> Outlook {
  if has_no_workdays() {
    return Outlook {
      headline: "You have no workdays",
      advice: "Choose some in Settings to get a forecast.",
    }
  }

  shortage = expected.shortage else return Outlook {
    headline: "Work outfits last at least {days_ahead / 7} weeks",
    advice: "Laundry can wait.",
  }

  if not shortage.is_cured_by_laundry() {
    lacking = words.layers(shortage.missing_even_if_washed)
    return Outlook {
      headline: "There's no work outfit for {words.coming_day(shortage.day)}",
      advice: "Even after a wash, you'd have no {lacking} for work in {weather.name} weather.",
      is_urgent: shortage.is_urgent,
    }
  }

  if shortage.day == clock.today {
    return Outlook {
      headline: "You're out of clean work outfits",
      advice: if shortage.is_cured_tonight {
        "Today's wash is ready tomorrow."
      } else {
        "Do laundry today."
      },
      is_urgent: shortage.is_urgent,
    }
  }

  Outlook {
    headline: "Work outfits run out {words.coming_day(shortage.day)}",
    advice: if shortage.wash_by == clock.today {
      "Do laundry today."
    } else {
      "Do laundry by {words.coming_day(shortage.wash_by)}."
    },
    is_urgent: shortage.is_urgent,
  }
}

pub view MildNews(news: Outlook) {
  <strong>"In mild weather: "</strong>"{news.headline}. {news.advice}"
}
