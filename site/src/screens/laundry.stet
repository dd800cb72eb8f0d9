// When the work outfits run out, and what's waiting to be washed.
import icons { Icon }
import locale
import ../clock
import ../parts/conditions { WeatherChoice }
import ../parts/drawing { FlatLay }
import ../parts/links { GarmentLink }
import ../parts/outlook { MildNews, report_for }
import ../parts/words
import ../rules/days { Day, date_of }
import ../rules/forecast { Forecast }
import ../rules/kinds { Weather }
import ../rules/standing { basket_by_night }
import ../store
import ./cleaners { AtTheCleaners }
import ./layout { Layout }
import ./washing { Load }

view Laundry(edit weather: Weather? = none) at "/laundry" in Layout {
  live assumed = @weather else store.wardrobe.entry_on(clock.today).weather
  live report = report_for(@assumed)

  <title>"Laundry · What I Actually Wear"</title>
  <header>
    <hgroup>
      <h1 class.danger={@report.news.is_urgent}>{@report.news.headline}</h1>
      <p>{@report.news.advice}</p>
    </hgroup>
  </header>
  <div class="stack">
    <WeatherChoice legend="If the weather stays" chosen={@assumed} on.choose={@weather = value}/>
    if @report.mild_news is some(mild) {
      <p class="mild" class.is-urgent={mild.is_urgent}><MildNews news={mild}/></p>
    }
    <Plan expected={@report.expected}/>
    <small class="muted">
      "This is one way to stretch your clean clothes. It supposes that you save them for workdays, and that you'd wear any that suit."
    </small>
  </div>
  <Load key={clock.today} entry={store.wardrobe.entry_on(clock.today)}/>
  <Basket/>
  <AtTheCleaners/>
}

view Plan(expected: Forecast) {
  <ol class="plan" aria-label="The coming workdays">
    for planned in expected.plan {
      <li><DayLabel day={planned.day}/><FlatLay pieces={planned.pieces}/></li>
    }
    if expected.shortage is some(shortage) {
      <li class="short">
        <DayLabel day={shortage.day}/>
        <span class="gap">
          <Icon name={icons.washing_machine}/>"No {words.layers(shortage.missing)}"
        </span>
      </li>
    }
  </ol>
}

view DayLabel(day: Day) {
  <span class="when">
    <strong>
      {if day == clock.today { "Today" } else { locale.date(date_of(day), :short_weekday) }}
    </strong>
    " {words.short_date(day)}"
  </span>
}

// The basket as it will be tonight, so it has what she's wearing and lacks what's in today's wash.
view Basket() {
  live dirty = basket_by_night(store.wardrobe, clock.today)
  live last_laundry_day =
    store.wardrobe.log.before(clock.today + 1).last_where(entry => entry.is_laundry_day)?.day
  live is_washed_today = @last_laundry_day == clock.today
  live entry = store.wardrobe.entry_on(clock.today)
  live is_washing_outfit = @entry.worn.any(id => @entry.load.has(id))

  <section class="basket">
    <header>
      <hgroup>
        <h2>"In the basket by tonight"</h2>
        <p>
          match @last_laundry_day {
            none => "You haven't noted a laundry day yet."
            some(_)
              if @is_washed_today => "Today's wash is ready tomorrow. What you have on waits for the next{if @is_washing_outfit { ", unless it's in the load" } else { "" }}."
            some(day) => "Your last laundry day was {words.short_date(day)}."
          }
        </p>
      </hgroup>
      <label>
        <input
          type="checkbox"
          role="switch"
          checked={@is_washed_today}
          on.change={store.set_laundry(clock.today, checked)}
        />
        "I did laundry today"
      </label>
    </header>
    if @dirty.is_empty() { <p class="muted">"The basket is empty."</p> }
    <ul class="plain-list in-columns">
      for (garment, condition) in @dirty key garment.id {
        <li>
          <GarmentLink garment={garment}>
            <small>
              if condition is :dirty(wears) { {words.wears(wears)} } else { "Stained" }
            </small>
          </GarmentLink>
        </li>
      }
    </ul>
  </section>
}
