// The outfits that are suggested for today.
import ../parts/drawing { FlatLay }
import ../parts/words
import ../rules/garment { Id }
import ../rules/ideas { Idea, Reason, ideas, rail_on }
import ../rules/log { Entry }
import ../rules/outfits { missing_layers }
import ../store

table heading(reason: Reason) -> Str {
  :usual            => "A safe bet"
  :overlooked(_, _) => "Give it a chance"
  :costly(_, _)     => "Make it pay"
}

fn explain(idea: Idea) -> Text {
  match idea.reason {
    :usual => "Whatever's clean that you reach for most."
    :overlooked(garment, passes) => "{garment.details.name}: passed over {words.in_a_row(passes)}."
    :costly(garment, cost) => "{garment.details.name}: {words.money(cost)} a wear after today."
  }
}

pub view Suggestions(entry: Entry, on.wear: List<Id>) {
  live found = ideas(store.wardrobe, entry.day)

  if @found.is_empty() {
    missing = missing_layers(rail_on(store.wardrobe, entry.day), entry.weather)
    <p class="no-ideas">
      "There's no outfit to suggest, since you have no {words.layers(missing)} clean and right for today."
    </p>
  } else {
    <div class="ideas" role="group" aria-label="Suggested outfits">
      for i, idea in @found key i {
        <IdeaCard idea={idea} entry={entry} on.wear={on.wear(value)}/>
      }
    </div>
  }
}

view IdeaCard(idea: Idea, entry: Entry, on.wear: List<Id>) {
  live ids = idea.pieces.map(piece => piece.id)
  live is_worn = @ids.sorted() == entry.worn.sorted()

  <article class="idea" class.is-worn={@is_worn}>
    <FlatLay pieces={idea.pieces}/>
    <div>
      <h3>{heading(idea.reason)}</h3>
      <p>{explain(idea)}</p>
      <button
        class="small"
        aria-label="Wear this: {heading(idea.reason)}"
        aria-pressed={@is_worn}
        on.click={on.wear(@ids)}
      >
        if @is_worn { "Wearing it" } else { "Wear this" }
      </button>
    </div>
  </article>
}
