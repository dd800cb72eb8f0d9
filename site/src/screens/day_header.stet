// The top of a day's screen: its date, the forecast, the laundry switch and the way to other days.
import icons { Icon }
import locale
import router
import time
import ../clock
import ../parts/outlook { MildNews, report_for }
import ../rules/days { date_of }
import ../rules/kinds { Weather }
import ../rules/log { Entry }
import ../store

pub view DayHeader(entry: Entry, ...header) {
  live date = date_of(entry.day)

  <header ...>
    <hgroup>
      <h1>
        {if entry.day == clock.today { "Today" } else { locale.date(@date, :weekday) }}
      </h1>
      <p>
        if entry.day == clock.today {
          {locale.date(@date, :full)}
        } else {
          "{locale.date(@date, :long)} · "
          <a href="/">"Back to today"</a>
        }
      </p>
    </hgroup>
    if entry.day == clock.today { <ForecastLink weather={entry.weather}/> }
    <div class="row">
      <label class="laundry-switch">
        <input
          type="checkbox"
          role="switch"
          checked={entry.is_laundry_day}
          on.change={store.set_laundry(entry.day, checked)}
        />
        "Laundry day"
      </label>
      <DayLink label="The day before" icon={icons.chevron_left} date={@date.plus_days(-1)}/>
      <DayLink
        label="The day after"
        icon={icons.chevron_right}
        date={if entry.day < clock.today { @date.plus_days(1) } else { none }}
      />
    </div>
  </header>
}

view ForecastLink(weather: Weather) {
  live report = report_for(weather)

  <div class="news">
    <a class="forecast" class.is-urgent={@report.news.is_urgent} href="/laundry">
      <Icon name={icons.washing_machine}/>
      {@report.news.headline}
    </a>
    if @report.mild_news is some(mild) and mild.is_urgent {
      <a class="forecast mild is-urgent" href="/laundry"><span><MildNews news={mild}/></span></a>
    }
  </div>
}

view DayLink(label: Str, icon: icons.Drawing, date: time.Date?) {
  <button
    class="icon"
    aria-label={label}
    disabled={date is none}
    on.click={if date is some(to) { go_to(to) }}
  >
    <Icon name={icon}/>
  </button>
}

// Today has no date in its address, so that a tab left on it moves on at midnight.
fn go_to(date: time.Date) {
  if date.day_number() == clock.today {
    router.replace("/")
  } else {
    router.replace("/?date={date}")
  }
}
