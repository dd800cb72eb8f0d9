// The dialog and the fields that adding a piece and editing one have in common.
import form_state
import widgets/dialog
import ../parts/choices { OneOf, SomeOf }
import ../parts/drawing { Sketch }
import ../parts/words
import ../rules/days { Season }
import ../rules/draft { Draft, Guess }
import ../rules/fabric { Color, Pattern }
import ../rules/kinds { Kind, Occasion, Weather }
import ../rules/prices { without_sign }
import ../store

// A stray click outside doesn't close it, which would lose a half-filled form.
pub view PieceForm(
  title: Str,
  close_label: Str,
  submit_label: Str,
  edit draft: Draft,
  problem: Text?,
  notice: Str = "",
  below_wears: view(),
  on.choose_kind: Kind,  // The caller sets the kind, and anything that follows from it.
  on.correct: Guess,
  on.type_date,
  on.invalid,  // The browser has stopped a press for an invalid field, so there's no `on.submit`.
  on.submit,
  on.close,
) {
  <dialog.AlertDialog class="editor" aria-label={title} on.close={on.close()}>
    <form id="piece-form" on.submit={on.submit()}>
      <h2>{title}</h2>
      <div class="columns">
        <Looks draft={edit @draft} on.choose_kind={on.choose_kind(value)}/>
        <Facts
          draft={edit @draft}
          below_wears={below_wears}
          on.correct={on.correct(value)}
          on.type_date={on.type_date()}
          on.invalid={on.invalid()}
        />
      </div>
      <footer>
        if problem is some(text) { <p class="danger" role="alert">{text}</p> }
        // The page's own warning is behind the dialog.
        if store.is_unsaved {
          <p class="danger" role="alert">
            "Your changes aren't saved. Close this, and get a backup in Settings."
          </p>
        }
        <p class.success={not store.is_unsaved} role="status">{notice}</p>
        <button type="button" on.click={on.close()}>{close_label}</button>
        <button class="primary">{submit_label}</button>
      </footer>
    </form>
  </dialog.AlertDialog>
}

view Looks(edit draft: Draft, on.choose_kind: Kind) {
  <div class="stack">
    <OneOf
      class="kinds"
      legend="Kind"
      options={Kind.all}
      chosen={@draft.kind}
      on.choose={on.choose_kind(value)}
    >
      view label(kind) {
        <Sketch kind={kind} color={@draft.color} pattern={@draft.pattern}/>
        {kind.label}
      }
    </OneOf>
    <OneOf
      class="colors"
      legend="Color"
      options={Color.all}
      chosen={@draft.color}
      on.choose={@draft.color = value}
    >
      view label(color) {
        <span class="swatch" style.background-color={color.paint}></span>
        <span class="sr-only">{color.label}</span>
      }
    </OneOf>
    <OneOf
      legend="Pattern"
      options={Pattern.all}
      chosen={@draft.pattern}
      on.choose={@draft.pattern = value}
    >
      view label(pattern) { {pattern.label} }
    </OneOf>
  </div>
}

view Facts(edit draft: Draft, below_wears: view(), on.correct: Guess, on.type_date, on.invalid) {
  <div class="stack">
    <div class="pair">
      <label>
        "Name"
        <input maxlength="60" placeholder={@draft.usual_name()} value={edit @draft.name}/>
      </label>
      <label>
        "Price"
        <input
          name="price"
          autocomplete="off"
          inputmode="decimal"
          placeholder="Optional"
          value={edit @draft.price}
          on.change={drop_sign(value)}
          on.invalid={on.invalid()}
        />
      </label>
    </div>
    <div class="pair">
      <label>
        "Owned since"
        <input
          type="date"
          aria-label="Owned since"
          aria-describedby="since-hint"
          value={edit @draft.owned_since}
          on.input={on.type_date()}
          on.invalid={on.invalid()}
        />
        <small id="since-hint">"Leave it blank if you had it before your log began."</small>
      </label>
      <label>
        "Wears per wash"
        <input
          inputmode="numeric"
          aria-label="Wears per wash"
          aria-describedby="wash-hint"
          value={edit @draft.wears_per_wash}
          on.input={on.correct(:wears_per_wash)}
          on.invalid={on.invalid()}
        />
        <small id="wash-hint">"Leave it blank if it skips the laundry."</small>
      </label>
    </div>
    below_wears()
    <SomeOf
      legend="In season"
      options={Season.all}
      chosen={@draft.seasons}
      on.choose={
        @draft.seasons = value
        on.correct(:seasons)
      }
    >
      view label(season) { {season.label} }
    </SomeOf>
    <SomeOf
      legend="Right for this weather"
      options={Weather.all}
      chosen={@draft.weathers}
      on.choose={
        @draft.weathers = value
        on.correct(:weathers)
      }
    >
      view label(weather) { {weather.label} }
    </SomeOf>
    <SomeOf
      legend="Right for these occasions"
      options={Occasion.all}
      chosen={@draft.occasions}
      on.choose={
        @draft.occasions = value
        on.correct(:occasions)
      }
    >
      view label(occasion) { {occasion.label} }
    </SomeOf>
  </div>
}

// The field reads a number as her language writes it, so it's handed back just the number. That
// happens as she leaves the field or presses Enter, before the form is checked.
action drop_sign(typed: Text) {
  overlap if running

  number = without_sign(typed, store.wardrobe.settings.currency, words.currency_sign()) else return
  await form_state.enter("piece-form", "price", number)
}
