// The dialog for adding a garment or changing its details.
import form_state
import time
import unicode
import widgets/dialog
import ../clock
import ../parts/choices { OneOf, SomeOf }
import ../parts/drawing { Sketch }
import ../parts/presses { Press }
import ../parts/words
import ../rules/days { Season, date_of }
import ../rules/fabric { Color, Pattern }
import ../rules/garment { Details, Guess, Id, Price, Reach, WearLimit }
import ../rules/kinds { Kind, Occasion, Weather }
import ../rules/prices { without_sign }
import ../store

// What's in the form. The name may be blank, and the id is none for a new garment.
data Draft {
  id: Id?,
  details: Details,
  owned_since: time.Date?,
  corrected: List<Guess> = [],  // What she's set by hand since the last addition.
  was_always_so: Bool = false,
}

var draft: Draft? = none
var before_editing: Details? = none
var last_addition: Press<Draft>? = none
var notice = ""
var problem = ""

// Once the log has begun, a new garment mustn't be blamed for the days before it was added.
fn usual_date() -> time.Date? {
  has_begun = store.wardrobe.log.before(clock.today).any(entry => entry.has_outfit())
  if has_begun { date_of(clock.today) } else { none }
}

// The form stays open after an addition, perhaps for days, or while another tab begins the log.
task keep_the_date_fresh {
  restart on usual_date()

  if edit @draft is some(form) and form.id is none and not form.corrected.has(:owned_since) {
    form.owned_since = usual_date()
  }
}

pub fn add_garment() {
  open(Draft {
    id: none,
    details: Details { ..Details.usual(:shirt, :sky), name: "" },
    owned_since: usual_date(),
  })
}

pub fn edit_garment(id: Id) {
  details = store.wardrobe.garments[id].details
  open(Draft { id, details, owned_since: details.owned_since.map(date_of) })
  @before_editing = details
}

fn open(take first: Draft) {
  (@draft, @last_addition, @notice, @problem) = (first, none, "", "")
}

pub fn close() { @draft = none }

fn choose_kind(kind: Kind) {
  if edit @draft is some(form) {
    if form.id is none {
      form.details.guess_again(kind, form.corrected)
    } else {
      form.details.kind = kind
    }
  }
}

fn Draft.usual_name(self) -> Text { Details.usual(@details.kind, @details.color).name }

fn Draft.finished(self) -> Details {
  name = unicode.trim(@details.name)
  Details {
    ..@details,
    name: if name.is_empty() { @usual_name() } else { name },
    owned_since: @owned_since?.day_number(),
  }
}

fn problem_with(details: Details) -> Str {
  if details.seasons.is_empty() { return "Choose at least one season." }
  if details.weathers.is_empty() { return "Choose at least one kind of weather." }
  if details.occasions.is_empty() { return "Choose at least one occasion." }
  if details.owned_since is some(since) and since > clock.today {
    return "That date hasn't come yet."
  }

  ""
}

fn save() {
  // Adding or editing a piece leaves the log alone.
  claim never uses Storage.set except [store.change_beside_log]

  form = copy (@draft else return)
  @problem = problem_with(form.finished())
  if not @problem.is_empty() {
    @notice = ""
  } else if form.id is some(id) {
    save_changes(
      id,
      form.finished(),
      if form.was_always_so { :whole_log } else { :from(clock.today) },
    )
  } else if not presses.is_repeat(@last_addition, form) {
    add_new(form)
  }
}

fn save_changes(id: Id, details: Details, reach: Reach) {
  if store.wardrobe.garments.get(id)?.details != @before_editing {
    @problem = "This piece has changed in another tab. Cancel, and edit it again."
    return
  }

  store.describe(id, details, reach) catch refusal {
    @problem = "You wore it on {words.short_date(refusal.day)}, so it was yours by then."
    return
  }

  close()
}

// Clothes are mostly added several at a time, so the form stays open for the next.
fn add_new(form: Draft) {
  details = form.finished()
  store.add(details)
  owned = store.wardrobe.count_named(details.name)
  tally = if owned > 1 { " You now have {owned}." } else { "" }
  @notice = if store.is_unsaved {
    "{details.name} is on show, but isn't saved.{tally}"
  } else {
    "Added {details.name}.{tally} Add another, or close this."
  }

  form_left = Draft {
    ..form,
    details: Details { ..form.details, name: "", price: none },
    owned_since: usual_date(),
    corrected: [],
  }

  @draft = form_left
  @last_addition = presses.leaving(form_left)
}

// The field reads a number as her language writes it, so it's handed back just the number. That
// happens as she leaves the field or presses Enter, before the form is checked.
action drop_sign(typed: Text) {
  overlap if running

  number = without_sign(typed, store.wardrobe.settings.currency, words.currency_sign()) else return
  await form_state.enter("piece-form", "price", number)
}

// The browser stops a press while a field is invalid, so `save` never hears of it.
fn withdraw_notice() { @notice = "" }

// A stray click outside doesn't close it, which would lose a half-filled form.
pub view Editor() {
  if @draft is some(form) {
    title = if form.id is none { "Add a piece" } else { "Edit this piece" }
    <dialog.AlertDialog class="editor" aria-label={title} on.close={close()}>
      <form id="piece-form" on.submit={save()}>
        <h2>{title}</h2>
        <div class="columns">
          <Looks details={edit form.details}/>
          <Facts form={edit form}/>
        </div>
        <footer>
          if not @problem.is_empty() { <p class="danger" role="alert">{@problem}</p> }
          // The page's own warning is behind the dialog.
          if store.is_unsaved {
            <p class="danger" role="alert">
              "Your changes aren't saved. Close this, and get a backup in Settings."
            </p>
          }
          <p class.success={not store.is_unsaved} role="status">{@notice}</p>
          <button type="button" on.click={close()}>
            if form.id is none { "Close" } else { "Cancel" }
          </button>
          <button class="primary">
            if form.id is none { "Add to wardrobe" } else { "Save" }
          </button>
        </footer>
      </form>
    </dialog.AlertDialog>
  }
}

view Looks(edit details: Details) {
  <div class="stack">
    <OneOf
      class="kinds"
      legend="Kind"
      options={Kind.all}
      chosen={@details.kind}
      on.choose={choose_kind(value)}
    >
      view label(kind) {
        <Sketch kind={kind} color={@details.color} pattern={@details.pattern}/>
        {kind.label}
      }
    </OneOf>
    <OneOf
      class="colors"
      legend="Color"
      options={Color.all}
      chosen={@details.color}
      on.choose={@details.color = value}
    >
      view label(color) {
        <span class="swatch" style.background-color={color.paint}></span>
        <span class="sr-only">{color.label}</span>
      }
    </OneOf>
    <OneOf
      legend="Pattern"
      options={Pattern.all}
      chosen={@details.pattern}
      on.choose={@details.pattern = value}
    >
      view label(pattern) { {pattern.label} }
    </OneOf>
  </div>
}

view Facts(edit form: Draft) {
  <div class="stack">
    <div class="pair">
      <label>
        "Name"
        <input maxlength="60" placeholder={@form.usual_name()} value={edit @form.details.name}/>
      </label>
      <label>
        "Price"
        <input
          name="price"
          autocomplete="off"
          inputmode="decimal"
          placeholder="Optional"
          value={edit @form.details.price}
          on.change={drop_sign(value)}
          on.invalid={withdraw_notice()}
        />
      </label>
    </div>
    <div class="pair">
      <label>
        "Owned since"
        <input
          type="date"
          aria-label="Owned since"
          aria-describedby="since-hint"
          value={edit @form.owned_since}
          on.input={@form.corrected.push_unique(:owned_since)}
          on.invalid={withdraw_notice()}
        />
        <small id="since-hint">"Leave it blank if you had it before your log began."</small>
      </label>
      <label>
        "Wears per wash"
        <input
          inputmode="numeric"
          aria-label="Wears per wash"
          aria-describedby="wash-hint"
          value={edit @form.details.wears_per_wash}
          on.input={@form.corrected.push_unique(:wears_per_wash)}
          on.invalid={withdraw_notice()}
        />
        <small id="wash-hint">"Leave it blank if it skips the laundry."</small>
      </label>
    </div>
    if @form.id is not none {
      <div class="reach">
        <label>
          <input type="checkbox" aria-describedby="reach-hint" checked={edit @form.was_always_so}/>
          "It was always so"
        </label>
        <small id="reach-hint" class="muted">
          "A change of wears per wash counts from today. Tick this to apply the number to your whole log, in place of any earlier ones. Changing any other detail recounts the whole log."
        </small>
      </div>
    }
    <SomeOf
      legend="In season"
      options={Season.all}
      chosen={@form.details.seasons}
      on.choose={
        @form.details.seasons = value
        @form.corrected.push_unique(:seasons)
      }
    >
      view label(season) { {season.label} }
    </SomeOf>
    <SomeOf
      legend="Right for this weather"
      options={Weather.all}
      chosen={@form.details.weathers}
      on.choose={
        @form.details.weathers = value
        @form.corrected.push_unique(:weathers)
      }
    >
      view label(weather) { {weather.label} }
    </SomeOf>
    <SomeOf
      legend="Right for these occasions"
      options={Occasion.all}
      chosen={@form.details.occasions}
      on.choose={
        @form.details.occasions = value
        @form.corrected.push_unique(:occasions)
      }
    >
      view label(occasion) { {occasion.label} }
    </SomeOf>
  </div>
}
