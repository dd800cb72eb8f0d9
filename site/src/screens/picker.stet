// The clothes to tap. Those that were dirty or unsuitable come last, but she can still log them.
import icons { Icon }
import ../clock
import ../parts/drawing { Drawing }
import ../parts/warnings { warn_of_removal }
import ../rules/garment { Garment, Id }
import ../rules/kinds { Shelf }
import ../rules/log { Entry }
import ../rules/standing { Hitch, hitch_on, is_offered }
import ../store
import ./adding

data Offer { garment: Garment, hitch: Hitch? }

// A piece that she had on when she came to the screen keeps its tile, even if it's been put away
// since, so that a slip of the finger can be put right.
fn has_tile(garment: Garment, entry: Entry, worn_at_first: [Id]) -> Bool {
  is_offered(garment, entry, clock.today)
    or (worn_at_first.has(garment.id) and garment.can_be_logged(entry.day))
}

fn offers_for(entry: Entry, worn_at_first: [Id]) -> List<Offer> {
  store.wardrobe.garments
    .filter(garment => has_tile(garment, entry, worn_at_first))
    .map(garment => Offer { garment, hitch: hitch_on(store.wardrobe, garment, entry) })
    .sorted_by(offer => offer.hitch is not none)
}

pub view Picker(entry: Entry) {
  var worn_at_first = entry.worn
  live offers = offers_for(entry, @worn_at_first)
  live not_owned = store.wardrobe.kept().count(garment => not garment.can_be_logged(entry.day))

  <div class="shelves">
    for shelf in Shelf.all {
      on_shelf = @offers.filter(offer => offer.garment.shelf() == shelf)
      if on_shelf.is_empty() { continue }
      <section aria-label={shelf.label}>
        <h3>{shelf.label}</h3>
        <div class="tiles">
          for offer in on_shelf key offer.garment.id { <Tile offer={offer} entry={entry}/> }
        </div>
      </section>
    }
  </div>
  <div class="row">
    <button on.click={adding.open()}><Icon name={icons.plus}/>"Add a piece"</button>
    if @not_owned > 0 {
      <small class="muted">
        "This leaves out {@not_owned.with_noun("piece", "pieces")} that you didn't own on this day."
      </small>
    }
  </div>
}

view Tile(offer: Offer, entry: Entry) {
  live is_worn = entry.worn.has(offer.garment.id)

  <button
    class="tile plain"
    class.is-unready={offer.hitch is not none}
    aria-label={offer.garment.details.name}
    aria-describedby="note-{offer.garment.id}"
    aria-pressed={@is_worn}
    on.click={store.set_worn(entry.day, offer.garment.id, not @is_worn) catch _ {
      warn_of_removal()
    }}
  >
    <span class="cloth"><Drawing garment={offer.garment}/></span>
    if @is_worn { <span class="tick"><Icon name={icons.check}/></span> }
    <span>{offer.garment.details.name}</span>
    <small id="note-{offer.garment.id}">
      if offer.hitch is some(hitch) { {hitch.label} }
    </small>
  </button>
}
