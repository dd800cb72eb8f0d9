// The clothes to tap. Those that were dirty or unsuitable come last, but she can still log them.
import icons { Icon }
import ../clock
import ../parts/drawing { Drawing }
import ../rules/garment { Garment, Id }
import ../rules/kinds { Shelf }
import ../rules/log { Entry, is_dirty, is_stained }
import ../rules/usage { Fate, obstacle }
import ../store
import ./editor

data Offer { garment: Garment, obstacle: Fate?, is_stained: Bool }

// A piece that she removed today is put away at once, unless she'd logged it.
pub fn is_offered(garment: Garment, entry: Entry, worn_at_first: [Id]) -> Bool {
  is_put_away = garment.removed_on == clock.today and entry.day == clock.today
  entry.worn.has(garment.id)
    or (garment.can_be_logged(entry.day) and (not is_put_away or worn_at_first.has(garment.id)))
}

fn offer_of(garment: Garment, entry: Entry) -> Offer {
  history = store.wardrobe.log.before(entry.day)
  Offer {
    garment,
    obstacle: obstacle(
      garment,
      entry,
      store.wardrobe.settings,
      not is_dirty(history, garment, entry.day),
    ),
    is_stained: is_stained(history, garment, entry.day),
  }
}

fn offers_for(entry: Entry, worn_at_first: [Id]) -> List<Offer> {
  store.wardrobe.garments
    .filter(garment => is_offered(garment, entry, worn_at_first))
    .map(garment => offer_of(garment, entry))
    .sorted_by(offer => offer.obstacle is not none)
}

table note_for(obstacle: Fate, is_stained: Bool) -> Str {
  :not_owned     | _    => "Removed"
  :at_cleaners   | _    => "At the cleaner's"
  _              | true => "Stained"
  :dirty         | _    => "In the laundry"
  :out_of_season | _    => "Out of season"
  _              | _    => "Not for this day"
}

// What the piece's tile says about it, if it isn't ready to wear.
pub fn note_on(garment: Garment, entry: Entry) -> Text? {
  offer = offer_of(garment, entry)
  note_for(try offer.obstacle, offer.is_stained)
}

pub view Picker(entry: Entry) {
  var worn_at_first = entry.worn
  live offers = offers_for(entry, @worn_at_first)
  live not_owned = store.wardrobe.kept().count(garment => not garment.can_be_logged(entry.day))

  <div class="shelves">
    for shelf in Shelf.all {
      on_shelf = @offers.filter(offer => offer.garment.shelf() == shelf)
      if on_shelf.is_empty() { continue }
      <section aria-label={shelf.label}>
        <h3>{shelf.label}</h3>
        <div class="tiles">
          for offer in on_shelf key offer.garment.id { <Tile offer={offer} entry={entry}/> }
        </div>
      </section>
    }
  </div>
  <div class="row">
    <button on.click={editor.add_garment()}><Icon name={icons.plus}/>"Add a piece"</button>
    if @not_owned > 0 {
      <small class="muted">
        "This leaves out {@not_owned.with_noun("piece", "pieces")} that you didn't own on this day."
      </small>
    }
  </div>
}

view Tile(offer: Offer, entry: Entry) {
  live is_worn = entry.worn.has(offer.garment.id)

  <button
    class="tile plain"
    class.is-unready={offer.obstacle is not none}
    aria-label={offer.garment.details.name}
    aria-describedby="note-{offer.garment.id}"
    aria-pressed={@is_worn}
    on.click={store.set_worn(entry.day, offer.garment.id, not @is_worn)}
  >
    <span class="cloth"><Drawing garment={offer.garment}/></span>
    if @is_worn { <span class="tick"><Icon name={icons.check}/></span> }
    <span>{offer.garment.details.name}</span>
    <small id="note-{offer.garment.id}">
      if offer.obstacle is some(obstacle) { {note_for(obstacle, offer.is_stained)} }
    </small>
  </button>
}
