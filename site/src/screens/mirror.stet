// The day's outfit, with Clear, Undo and "Finish the look". It stays in view while she scrolls.
import icons { Icon }
import ../clock
import ../parts/drawing { FlatLay }
import ../parts/words
import ../rules/garment { Garment }
import ../rules/kinds { Weather }
import ../rules/log { Entry }
import ../rules/outfits { missing_layers }
import ../store
import ./finish { FinishTheLook }
import ./undo { UndoButton }

pub view Mirror(entry: Entry, can_undo: Bool, on.clear, on.undo) {
  live pieces = store.wardrobe.outfit(entry).sorted_by(piece => Int(piece.shelf()))

  <div class="stand">
    <aside
      class="mirror"
      class.is-bare={@pieces.is_empty()}
      class.can-undo={can_undo}
      aria-label="The outfit"
      tabindex="-1"
    >
      <div class="glass">
        if @pieces.is_empty() { <Icon name={icons.shirt}/> } else { <FlatLay pieces={@pieces}/> }
      </div>
      <div class="foot">
        // It's kept apart from Clear, so that a double tap on one can't land on the other.
        if can_undo {
          <UndoButton takes_focus={@pieces.is_empty()} on.undo={on.undo()}/>
        }
        <Caption pieces={@pieces} weather={entry.weather}/>
        if not @pieces.is_empty() {
          <button class="ghost small" on.click={on.clear()}>"Clear"</button>
        }
        if entry.day == clock.today { <FinishTheLook entry={entry}/> }
      </div>
    </aside>
  </div>
}

view Caption(pieces: [Garment], weather: Weather) {
  live missing = missing_layers(pieces, weather)

  <div class="caption" role="status">
    if pieces.is_empty() {
      <strong>"Nothing logged yet"</strong>
      <small>
        "Tap each piece." if not store.is_unsaved { " It's saved as you go." }
      </small>
    } else {
      <strong>{words.names(pieces)}</strong>
      <small
        class.danger={store.is_unsaved}
        class.success={not store.is_unsaved and @missing.is_empty()}
      >
        if store.is_unsaved { "Not saved" } else { "Logged" }
        if @missing.is_empty() {
          ". Every layer is covered."
        } else {
          ", with no {words.layers(@missing)} so far."
        }
      </small>
    }
  </div>
}
