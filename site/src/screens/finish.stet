// The rest of an outfit that she's begun, or a line on why there's none to suggest.
import locale
import ../parts/drawing { FlatLay }
import ../parts/warnings { warn_of_removal }
import ../parts/words
import ../rules/garment { Garment }
import ../rules/ideas { finish }
import ../rules/log { Entry }
import ../rules/standing { hitch_on }
import ../store

pub view FinishTheLook(entry: Entry) {
  live found = finish(store.wardrobe, entry.day)

  answer = @found else return

  match answer {
    :look(pieces, added) => <article class="finish look">
      <FlatLay pieces={pieces}/>
      <div>
        <h3>"Finish the look"</h3>
        <p>"Adds {words.names(added)}."</p>
      </div>
      <button
        class="small"
        aria-label="Wear this: Finish the look"
        on.click={store.add_to_outfit(entry.day, pieces.map(piece => piece.id)) catch _ {
          warn_of_removal()
        }}
      >
        "Wear this"
      </button>
    </article>
    :unready(pieces) => <p class="finish">
      "Nothing is suggested to go with {with_notes(pieces, entry)}."
    </p>
    :lacking(layers) => <p class="finish">
      "This look can't be finished, since you have no {words.layers(layers)} clean and right for today."
    </p>
  }
}

// Such as "White shirt (stained) or Jeans (in the laundry)".
fn with_notes(unready: [Garment], entry: Entry) -> Text {
  described = unready.map(piece => {
    hitch = hitch_on(store.wardrobe, piece, entry) else panic("the piece isn't ready")
    "{piece.details.name} ({hitch.label.lower_ascii()})"
  })

  locale.list(described, :disjunction)
}
