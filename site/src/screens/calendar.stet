// A month of outfits. Each day is a link to the screen where it can be logged or corrected.
import icons { Icon }
import locale
import time { YearMonth }
import ../clock
import ../parts/conditions { weather_icon }
import ../parts/drawing { FlatLay }
import ../rules/addresses { month_shown }
import ../rules/days { Day, date_of, weekday_of }
import ../store
import ./layout { Layout }

view Calendar(edit month: YearMonth? = none) at "/calendar" in Layout {
  live shown = month_shown(@month, clock.today)
  live first: Day = @shown.first_day().day_number()
  live last: Day = @shown.last_day().day_number()
  live entries = store.wardrobe.log.entries.filter(entry => @first <= entry.day <= @last)
  live outfits = @entries.count(entry => entry.has_outfit())
  live pieces = Set.of(@entries.flat_map(entry => entry.worn)).size
  live washes = @entries.count(entry => entry.has_wash())

  <title>"Calendar · What I Actually Wear"</title>
  <header>
    <hgroup>
      <h1>{locale.date(@shown.first_day(), :month_and_year)}</h1>
      <p>
        "{@outfits.with_noun("day", "days")} logged · {@pieces.with_noun("piece", "pieces")} worn · {@washes.with_noun("wash", "washes")}"
      </p>
    </hgroup>
    <div class="row">
      <button class="icon" aria-label="The month before" on.click={@month = @shown.plus_months(-1)}>
        <Icon name={icons.chevron_left}/>
      </button>
      <button
        class="icon"
        aria-label="The month after"
        disabled={@last >= clock.today}
        on.click={@month = @shown.plus_months(1)}
      >
        <Icon name={icons.chevron_right}/>
      </button>
    </div>
  </header>
  <div class="month">
    for weekday in 1..=7 {
      <span class="weekday">{locale.weekday_name(weekday, short: true)}</span>
    }
    for _ in 1..weekday_of(@first) { <span></span> }
    for day in @first..=@last { <DayCell day={day}/> }
  </div>
}

view DayCell(day: Day) {
  live date = date_of(day)
  live entry = store.wardrobe.entry_on(day)

  if day > clock.today {
    <span class="day is-to-come">{@date.day}</span>
  } else {
    <a
      class="day"
      class.is-logged={@entry.has_outfit()}
      aria-current={if day == clock.today { "date" }}
      href={if day == clock.today { "/" } else { "/?date={@date}" }}
    >
      <span class="heading">
        <time datetime="{@date}">{@date.day}</time>
        if @entry.is_laundry_day {
          <span class="wash" role="img" aria-label="Laundry day">
            <Icon name={icons.washing_machine}/>
          </span>
        }
        if not @entry.load.is_empty() {
          <span
            class="wash"
            role="img"
            aria-label="A load of {@entry.load.size.with_noun("piece", "pieces")}"
          >
            <Icon name={icons.droplets}/>
          </span>
        }
        if @entry.has_outfit() {
          <span class="wide-only" role="img" aria-label={@entry.weather.label}>
            <Icon name={weather_icon(@entry.weather)}/>
          </span>
        }
      </span>
      if @entry.has_outfit() { <FlatLay pieces={store.wardrobe.outfit(@entry)}/> }
    </a>
  }
}
