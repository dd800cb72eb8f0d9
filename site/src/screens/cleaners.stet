// Sending a piece to the cleaner's, and getting it back.
import time
import widgets/dialog
import widgets/toasts
import ../clock
import ../parts/links { GarmentLink }
import ../parts/presses { Press }
import ../parts/words
import ../rules/days { date_of }
import ../rules/garment { Garment, Id }
import ../rules/trips { Refusal, Trip }
import ../store

// What's in the form.
data Dates { date: time.Date?, already_back: time.Date? }

// The part of a piece's own screen.
pub view TripLog(garment: Garment) {
  var date: time.Date? = date_of(clock.today)
  var already_back: time.Date? = none
  var problem = ""
  var last_press: Press<Dates>? = none
  live is_away = garment.trips.is_away(clock.today)

  fn save() {
    if presses.is_repeat(@last_press, Dates { date: @date, already_back: @already_back }) { return }
    day = @date?.day_number() else clock.today
    (if @is_away {
      store.collect(garment.id, day)
    } else {
      store.send_to_cleaners(garment.id, Trip { sent: day, back: @already_back?.day_number() })
    }) catch refusal {
      @problem = explain(refusal)
      return
    }

    (@date, @already_back, @problem) = (date_of(clock.today), none, "")
    @last_press = presses.leaving(Dates { date: @date, already_back: @already_back })
  }

  action ask_to_cancel(trip: Trip) {
    skip if running

    shown = copy garment
    if await dialog.confirm(
      "Cancel this trip?",
      detail: "{shown.details.name} was sent {dates_of(trip)}. Those days will count as if it had stayed at home.",
      accept: "Cancel the trip",
      decline: "Keep it",
      is_destructive: true,
    ) {
      @problem = ""
      store.cancel_trip(shown, trip) catch _ {
        toasts.show("This trip has changed in another tab, so nothing was done.", kind: :warning)
      }
    }
  }

  <section class="trips" tabindex="-1">
    <h2>"The cleaner's"</h2>
    <form on.submit={save()}>
      <label>
        if @is_away { "Back on" } else { "Sent on" }
        <input type="date" value={edit @date}/>
      </label>
      // Without this, a trip could never be filled in before one that's already noted.
      if not @is_away {
        <label>"Back on, if it's back" <input type="date" value={edit @already_back}/></label>
      }
      // It's one button, so that it keeps the focus. A double tap mustn't do both of its jobs.
      <button on.click={if event.click_count > 1 { event.prevent_default() }}>
        if @is_away { "It's back" } else { "Send to the cleaner's" }
      </button>
    </form>
    if not @problem.is_empty() { <p class="danger" role="alert">{@problem}</p> }
    <ul class="plain-list" aria-live="polite">
      for trip in garment.trips.all.sorted_by(it => -it.sent) {
        <li>
          <span>"Sent {dates_of(trip)}"</span>
          <button
            class="ghost small"
            aria-label="Cancel the trip of {words.short_date(trip.sent)}"
            on.click={ask_to_cancel(trip)}
          >
            "Cancel"
          </button>
        </li>
      }
    </ul>
  </section>
}

// The part of the Laundry screen.
pub view AtTheCleaners() {
  live away = store.wardrobe.kept().filter_map(it => (it, try it.trips.on(clock.today)))

  fn collect(id: Id) {
    store.collect(id, clock.today) catch refusal { toasts.show(explain(refusal), kind: :warning) }
  }

  <section class="away" tabindex="-1">
    <h2>"At the cleaner's"</h2>
    if @away.is_empty() {
      <p class="muted">"Nothing is there. You can send a piece from its own screen."</p>
    }
    <ul class="plain-list">
      for (garment, trip) in @away key garment.id {
        <li>
          <GarmentLink garment={garment}>
            <small>"Sent {words.short_date(trip.sent)}"</small>
          </GarmentLink>
          <button aria-label="It's back: {garment.details.name}" on.click={collect(garment.id)}>
            "It's back"
          </button>
        </li>
      }
    </ul>
  </section>
}

// Such as "Mar 4, back Mar 6".
fn dates_of(trip: Trip) -> Text {
  back = trip.back.map(day => "back {words.short_date(day)}") else "not back yet"
  "{words.short_date(trip.sent)}, {back}"
}

fn explain(refusal: Refusal) -> Text {
  match refusal {
    :in_the_future => "That date hasn't come yet."
    :back_before_sent => "It can't be back before it was sent."
    :not_owned => "It wasn't yours on that day."
    :overlaps(other) => "That would share a day with another trip (sent {dates_of(other)})."
    :not_away => "It's no longer at the cleaner's, after a change in another tab."
  }
}
