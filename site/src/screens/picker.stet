// The clothes to tap. Those that were dirty or unsuitable come last, but she can still log them.
import icons { Icon }
import ../parts/drawing { Drawing }
import ../rules/garment { Garment }
import ../rules/kinds { Shelf }
import ../rules/log { Entry, is_dirty }
import ../rules/usage { Fate, obstacle }
import ../store
import ./editor

data Offer { garment: Garment, obstacle: Fate? }

fn offers_for(entry: Entry) -> List<Offer> {
  history = store.wardrobe.log.before(entry.day)
  store.wardrobe.garments
    .filter(garment => garment.is_owned(entry.day) or entry.worn.has(garment.id))
    .map(garment => Offer {
      garment,
      obstacle: obstacle(garment, entry, store.wardrobe.settings, not is_dirty(history, garment)),
    })
    .sorted_by(offer => offer.obstacle is not none)
}

table note_for(obstacle: Fate) -> Str {
  :dirty         => "In the laundry"
  :out_of_season => "Out of season"
  :not_owned     => "Removed"
  _              => "Not for this day"
}

pub view Picker(entry: Entry) {
  live offers = offers_for(entry)
  live not_owned = store.wardrobe.kept().count(garment => not garment.is_owned(entry.day))

  <div class="shelves">
    for shelf in Shelf.all {
      on_shelf = @offers.filter(offer => offer.garment.shelf() == shelf)
      if on_shelf.is_empty() { continue }
      <section aria-label={shelf.label}>
        <h3>{shelf.label}</h3>
        <div class="tiles">
          for offer in on_shelf key offer.garment.id { <Tile offer={offer} entry={entry}/> }
        </div>
      </section>
    }
  </div>
  <div class="row">
    <button on.click={editor.add_garment()}><Icon name={icons.plus}/>"Add a piece"</button>
    if @not_owned > 0 {
      <small class="muted">
        "This leaves out {@not_owned.with_noun("piece", "pieces")} that you didn't own on this day."
      </small>
    }
  </div>
}

view Tile(offer: Offer, entry: Entry) {
  live is_worn = entry.worn.has(offer.garment.id)

  <button
    class="tile plain"
    class.is-unready={offer.obstacle is not none}
    aria-label={offer.garment.details.name}
    aria-describedby="note-{offer.garment.id}"
    aria-pressed={@is_worn}
    on.click={store.set_worn(entry.day, offer.garment.id, not @is_worn)}
  >
    <span class="cloth"><Drawing garment={offer.garment}/></span>
    if @is_worn { <span class="tick"><Icon name={icons.check}/></span> }
    <span>{offer.garment.details.name}</span>
    <small id="note-{offer.garment.id}">
      if offer.obstacle is some(obstacle) { {note_for(obstacle)} }
    </small>
  </button>
}
