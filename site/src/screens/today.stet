// The morning's screen, which also corrects earlier days. Each tap is saved at once.
import time
import ../clock
import ../parts/conditions { OccasionChoice, WeatherChoice }
import ../rules/addresses { day_shown }
import ../store
import ./day_header { DayHeader }
import ./layout { Layout }
import ./mirror { Mirror }
import ./picker { Picker }
import ./suggestions { Suggestions }
import ./undo { undo_for }
import ./washing { Load, Stains }

view Today(date: time.Date? = none) at "/" in Layout {
  live day = day_shown(date, clock.today)
  live entry = store.wardrobe.entry_on(@day)
  live undo = undo_for(@day)

  <title>"What I Actually Wear"</title>
  <DayHeader entry={@entry} on.keydown={@undo.press(event)}/>
  <div class="morning" class.is-today={@day == clock.today} on.keydown={@undo.press(event)}>
    <div class="choosing">
      <div class="row">
        <WeatherChoice
          legend="Weather"
          chosen={@entry.weather}
          on.choose={store.set_weather(@day, value)}
        />
        <OccasionChoice chosen={@entry.occasion} on.choose={store.set_occasion(@day, value)}/>
      </div>
      if @day == clock.today {
        <Suggestions entry={@entry} on.wear={@undo.replace_outfit(value)}/>
      }
      <Picker key={@day} entry={@entry}/>
      <div class="columns" key={@day}>
        <Load entry={@entry}/>
        <Stains entry={@entry}/>
      </div>
    </div>
    <Mirror
      entry={@entry}
      can_undo={@undo.is_offered}
      on.clear={@undo.replace_outfit([])}
      on.undo={@undo.go_back()}
    />
  </div>
}
