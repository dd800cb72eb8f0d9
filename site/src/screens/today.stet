// The morning's screen, which also corrects earlier days. Each tap is saved at once.
import icons { Icon }
import locale
import router
import time
import widgets/shortcuts
import widgets/toasts
import ../clock
import ../parts/conditions { OccasionChoice, WeatherChoice }
import ../parts/drawing { FlatLay }
import ../parts/outlook { MildNews, mild_outlook, outlook }
import ../parts/words
import ../rules/days { Day, date_of, first_year }
import ../rules/forecast { forecast }
import ../rules/garment { Id }
import ../rules/log { Entry }
import ../rules/outfits { missing_layers }
import ../store
import ./finish { FinishTheLook }
import ./layout { Layout }
import ./picker { Picker }
import ./suggestions { Suggestions }
import ./washing { Load, Stains }

view Today(date: time.Date? = none) at "/" in Layout {
  live day: Day = if date is some(asked) and asked.year >= first_year {
    min(asked.day_number(), clock.today)
  } else {
    clock.today
  }

  live entry = store.wardrobe.entry_on(@day)
  var listener = shortcuts.Listener()
  var last_step: store.Undo? = none
  live can_undo = @last_step is some(step) and step.loss.day == @day and store.can_undo(step)

  // Once Undo has gone it stays gone, even if she comes back to the same day or the same outfit.
  task forget_last_step {
    run while @last_step is not none and not @can_undo

    @last_step = none
  }

  fn wear(ids: List<Id>) {
    if store.set_outfit(@day, ids) is some(step) { @last_step = step }
  }

  fn undo() {
    step = @last_step.take() else return
    if not store.undo(step) {
      toasts.show(
        "Your log has changed in another tab, so it's been left as it is.",
        kind: :warning,
      )
    }
  }

  fn press(key: KeyEvent) {
    command = shortcuts.Command { id: "undo", label: "Undo", keys: "mod+z" }
    if @can_undo and @listener.press(key, [command]) is not none { undo() }
  }

  <title>"What I Actually Wear"</title>
  <DayHeader entry={@entry} on.keydown={press(event)}/>
  <div class="morning" class.is-today={@day == clock.today} on.keydown={press(event)}>
    <div class="choosing">
      <div class="row">
        <WeatherChoice
          legend="Weather"
          chosen={@entry.weather}
          on.choose={store.set_weather(@day, value)}
        />
        <OccasionChoice chosen={@entry.occasion} on.choose={store.set_occasion(@day, value)}/>
      </div>
      if @day == clock.today { <Suggestions entry={@entry} on.wear={wear(value)}/> }
      <Picker key={@day} entry={@entry}/>
      <div class="columns" key={@day}>
        <Load entry={@entry}/>
        <Stains entry={@entry}/>
      </div>
    </div>
    <div class="stand">
      <Mirror entry={@entry} can_undo={@can_undo} on.clear={wear([])} on.undo={undo()}/>
    </div>
  </div>
}

view DayHeader(entry: Entry, ...header) {
  live date = date_of(entry.day)

  <header ...>
    <hgroup>
      <h1>
        {if entry.day == clock.today { "Today" } else { locale.date(@date, :weekday) }}
      </h1>
      <p>
        if entry.day == clock.today {
          {locale.date(@date, :full)}
        } else {
          "{locale.date(@date, :long)} · "
          <a href="/">"Back to today"</a>
        }
      </p>
    </hgroup>
    if entry.day == clock.today { <ForecastLink entry={entry}/> }
    <div class="row">
      <label class="laundry-switch">
        <input
          type="checkbox"
          role="switch"
          checked={entry.is_laundry_day}
          on.change={store.set_laundry(entry.day, checked)}
        />
        "Laundry day"
      </label>
      <DayLink label="The day before" icon={icons.chevron_left} date={@date.plus_days(-1)}/>
      <DayLink
        label="The day after"
        icon={icons.chevron_right}
        date={if entry.day < clock.today { @date.plus_days(1) } else { none }}
      />
    </div>
  </header>
}

view ForecastLink(entry: Entry) {
  live expected = forecast(store.wardrobe, entry.day, entry.weather)
  live news = outlook(@expected, entry.weather)
  live mild_news = mild_outlook(@expected)

  <div class="news">
    <a class="forecast" class.is-urgent={@news.is_urgent} href="/laundry">
      <Icon name={icons.washing_machine}/>
      {@news.headline}
    </a>
    if @mild_news is some(mild) and mild.is_urgent {
      <a class="forecast mild is-urgent" href="/laundry"><span><MildNews news={mild}/></span></a>
    }
  </div>
}

view DayLink(label: Str, icon: icons.Drawing, date: time.Date?) {
  <button
    class="icon"
    aria-label={label}
    disabled={date is none}
    on.click={if date is some(to) { go_to(to) }}
  >
    <Icon name={icon}/>
  </button>
}

// Today has no date in its address, so that a tab left on it moves on at midnight.
fn go_to(date: time.Date) {
  if date.day_number() == clock.today {
    router.replace("/")
  } else {
    router.replace("/?date={date}")
  }
}

view Mirror(entry: Entry, can_undo: Bool, on.clear, on.undo) {
  live pieces = store.wardrobe.outfit(entry).sorted_by(piece => Int(piece.shelf()))
  live missing = missing_layers(@pieces, entry.weather)

  <aside
    class="mirror"
    class.is-bare={@pieces.is_empty()}
    class.can-undo={can_undo}
    aria-label="The outfit"
    tabindex="-1"
  >
    <div class="glass">
      if @pieces.is_empty() { <Icon name={icons.shirt}/> } else { <FlatLay pieces={@pieces}/> }
    </div>
    <div class="foot">
      // It's kept apart from Clear, so that a double tap on one can't land on the other.
      if can_undo {
        <div class="undo">
          <button
            aria-keyshortcuts="Control+Z Meta+Z"
            autofocus={@pieces.is_empty()}
            on.click={on.undo()}
          >
            <Icon name={icons.undo_2}/>"Undo"
          </button>
          <kbd class="wide-only" aria-hidden="true">"Ctrl+Z"</kbd>
        </div>
      }
      <div class="caption" role="status">
        if @pieces.is_empty() {
          <strong>"Nothing logged yet"</strong>
          <small>
            "Tap each piece." if not store.is_unsaved { " It's saved as you go." }
          </small>
        } else {
          <strong>{words.names(@pieces)}</strong>
          <small
            class.danger={store.is_unsaved}
            class.success={not store.is_unsaved and @missing.is_empty()}
          >
            if store.is_unsaved { "Not saved" } else { "Logged" }
            if @missing.is_empty() {
              ". Every layer is covered."
            } else {
              ", with no {words.layers(@missing)} so far."
            }
          </small>
        }
      </div>
      if not @pieces.is_empty() {
        <button class="ghost small" on.click={on.clear()}>"Clear"</button>
      }
      if entry.day == clock.today { <FinishTheLook entry={entry}/> }
    </div>
  </aside>
}
