// A day's load, and its stains.
import ../clock
import ../parts/pieces { PieceField }
import ../parts/warnings { warn_of_removal }
import ../parts/words
import ../rules/days { Day }
import ../rules/garment { Garment, Id }
import ../rules/loads { Shade, pile_of }
import ../rules/log { Entry }
import ../rules/standing { condition_on, is_offered }
import ../store

fn offered_on(entry: Entry) -> List<Garment> {
  store.wardrobe.garments
    .filter(garment => is_offered(garment, entry, clock.today))
    .sorted_by(it => Int(it.shelf()))
}

fn add_to_load(day: Day, ids: List<Id>) {
  store.add_to_load(day, ids) catch _ { warn_of_removal() }
}

fn set_stain(day: Day, id: Id, is_stained: Bool) {
  store.set_stain(day, id, is_stained) catch _ { warn_of_removal() }
}

pub view Load(entry: Entry) {
  var empty_pile: Shade? = none

  fn add(shade: Shade) {
    pile = pile_of(shade, offered_on(entry), store.wardrobe.log.before(entry.day), entry)
    @empty_pile = if pile.is_empty() { shade } else { none }
    if not pile.is_empty() { add_to_load(entry.day, pile.map(it => it.id)) }
  }

  <section class="load">
    <div class="row">
      <h2>
        if entry.day == clock.today { "Today's load" } else { "This day's load" }
      </h2>
      for shade in Shade.all { <button on.click={add(shade)}>{shade.label}</button> }
    </div>
    <PieceField
      label="Add to the load"
      placeholder="Add a piece that you washed"
      chosen={store.wardrobe.garments.filter(it => entry.load.has(it.id))}
      offered={offered_on(entry)}
      on.add={
        @empty_pile = none
        add_to_load(entry.day, [value])
      }
      on.remove={store.take_from_load(entry.day, value)}
    >
      view note(garment) { {state_of(garment, entry)} }
    </PieceField>
    <small class="muted" role="status">
      if @empty_pile is some(shade) {
        "There were no {shade.name} to add."
      } else {
        "A load is clean the next morning, even what you have on."
      }
    </small>
  </section>
}

pub view Stains(entry: Entry) {
  <section class="stains">
    <div class="row">
      <h2>
        if entry.day == clock.today { "Today's stains" } else { "This day's stains" }
      </h2>
    </div>
    <PieceField
      label="Mark as stained"
      placeholder="Mark a piece as stained"
      chosen={store.wardrobe.garments.filter(it => it.stains.has(entry.day))}
      offered={offered_on(entry).sorted_by(it => not entry.worn.has(it.id))}
      on.add={set_stain(entry.day, value, true)}
      on.remove={set_stain(entry.day, value, false)}
    >
      view note(garment) { {state_of(garment, entry)} }
    </PieceField>
    <small class="muted">"A stained piece is dirty until a wash takes it."</small>
  </section>
}

// How the piece stood that morning, which also tells apart two of the same name.
fn state_of(garment: Garment, entry: Entry) -> Text {
  match condition_on(store.wardrobe, garment, entry.day) {
    :at_cleaners => "At the cleaner's"
    :stained(marked) => "Stained {words.short_date(marked)}"
    _ if entry.worn.has(garment.id) => "In the outfit"
    :skips_laundry => "Skips the laundry"
    :clean(0) => "Clean"
    :clean(wears) | :dirty(wears) => words.wears(wears)
  }
}
