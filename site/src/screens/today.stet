// The morning's screen, which also corrects earlier days. Each tap is saved at once.
import icons { Icon }
import locale
import time
import ../clock
import ../parts/conditions { OccasionChoice, WeatherChoice }
import ../parts/drawing { FlatLay }
import ../parts/words
import ../rules/days { Day, date_of }
import ../rules/log { Entry }
import ../rules/outfits { missing_layers }
import ../store
import ./layout { Layout }
import ./picker { Picker }

view Today(date: time.Date? = none) at "/" in Layout {
  live day: Day = min(date?.day_number() else clock.today, clock.today)
  live entry = store.wardrobe.entry_on(@day)

  <title>"What I Actually Wear"</title>
  <DayHeader entry={@entry}/>
  <div class="morning">
    <div class="choosing">
      <div class="row">
        <WeatherChoice
          legend="Weather"
          chosen={@entry.weather}
          on.choose={store.set_weather(@day, value)}
        />
        <OccasionChoice chosen={@entry.occasion} on.choose={store.set_occasion(@day, value)}/>
      </div>
      <Picker entry={@entry}/>
    </div>
    <Mirror entry={@entry}/>
  </div>
}

view DayHeader(entry: Entry) {
  live date = date_of(entry.day)

  <header>
    <hgroup>
      <h1>
        {if entry.day == clock.today { "Today" } else { locale.date(@date, :weekday) }}
      </h1>
      <p>
        {locale.date(@date, if entry.day == clock.today { :full } else { :long })}
      </p>
    </hgroup>
    <div class="row">
      <label class="laundry-switch">
        <input
          type="checkbox"
          role="switch"
          checked={entry.is_laundry_day}
          on.change={store.set_laundry(entry.day, checked)}
        />
        "Laundry day"
      </label>
      if @date.plus_days(-1) is some(before) {
        <a class="button icon" href="/?date={before}" aria-label="The day before">
          <Icon name={icons.chevron_left}/>
        </a>
      }
      if entry.day < clock.today {
        <a class="button icon" href="/?date={date_of(entry.day + 1)}" aria-label="The day after">
          <Icon name={icons.chevron_right}/>
        </a>
        <a class="button" href="/">"Back to today"</a>
      }
    </div>
  </header>
}

view Mirror(entry: Entry) {
  live pieces = store.wardrobe.pieces(entry.worn)
  live missing = missing_layers(@pieces, entry.weather)

  <aside class="mirror" class.is-bare={@pieces.is_empty()} aria-label="The outfit">
    <div class="glass">
      if @pieces.is_empty() { <Icon name={icons.shirt}/> } else { <FlatLay pieces={@pieces}/> }
    </div>
    <div class="caption" role="status">
      if @pieces.is_empty() {
        <strong>"Nothing logged yet"</strong>
        <small>"Tap each piece of the outfit. It's saved as you go."</small>
      } else {
        <strong>{words.names(@pieces)}</strong>
        if @missing.is_empty() {
          <small class="success">"Logged. Every layer is covered."</small>
        } else {
          <small>"Logged, with no {words.layers(@missing)} so far."</small>
        }
      }
    </div>
    if not @pieces.is_empty() {
      <button class="ghost small" on.click={store.set_outfit(entry.day, [])}>"Clear"</button>
    }
  </aside>
}
