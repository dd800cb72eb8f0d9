// A picture of which tops go with which bottoms. Choosing a piece shows what hangs on it.
import ../parts/drawing { Drawing }
import ../parts/words
import ../rules/garment { Garment, Id }
import ../rules/web { Thread, Web, web }
import ../store

pub view Threads() {
  var chosen: Id? = none
  live woven = web(store.wardrobe, store.network)
  live at_risk = if @chosen is some(id) { store.network.stranded_without(id) } else { [] }

  fn choose(id: Id) {
    @chosen = if @chosen == id { none } else { id }
  }

  if not @woven.threads.is_empty() {
    <section id="threads">
      <h2>"What goes with what"</h2>
      <p class="muted">
        "A thicker thread is a pair that you wear more. A dashed one leads to a piece that's gone."
      </p>
      <p class="verdict" role="status">
        if @chosen is some(id) and store.wardrobe.garments.get(id) is some(garment) {
          <a href="/wardrobe/{id}">{garment.details.name}</a>
          if garment.is_removed() { " has been removed." } else { ". {words.cost_of_removing(id)}" }
        } else {
          "Thinking of letting something go? Tap it to see what would go with it."
        }
      </p>
      <div class="loom">
        <Column
          side={:left}
          garments={@woven.tops}
          chosen={@chosen}
          at_risk={@at_risk}
          on.choose={choose(value)}
        />
        <svg viewBox="0 0 100 100" preserveAspectRatio="none" aria-hidden="true">
          for thread in @woven.threads key (thread.top, thread.bottom) {
            <Strand woven={@woven} thread={thread} chosen={@chosen}/>
          }
        </svg>
        <Column
          side={:right}
          garments={@woven.bottoms}
          chosen={@chosen}
          at_risk={@at_risk}
          on.choose={choose(value)}
        />
      </div>
    </section>
  }
}

type Side = left | right

view Column(
  side: Side,
  garments: List<Garment>,
  chosen: Id?,
  at_risk: List<Garment>,
  on.choose: Id,
) {
  <div class="column {side.name}">
    for garment in garments {
      <button
        class="plain"
        class.is-removed={garment.is_removed()}
        class.is-at-risk={at_risk.has(garment)}
        aria-pressed={chosen == garment.id}
        on.click={on.choose(garment.id)}
      >
        <Drawing garment={garment}/>
        <span>{garment.details.name}</span>
      </button>
    }
  </div>
}

view Strand(woven: Web, thread: Thread, chosen: Id?) {
  (top, bottom) = (woven.tops[thread.top], woven.bottoms[thread.bottom])
  (from, to) = (level(thread.top, woven.tops.size), level(thread.bottom, woven.bottoms.size))
  most_days = woven.threads.map(it => it.days).max() else 1

  <path
    class.is-cut={top.is_removed() or bottom.is_removed()}
    class.is-faint={chosen is some(id) and id != top.id and id != bottom.id}
    d="M0 {from}C50 {from} 50 {to} 100 {to}"
    stroke={top.details.color.paint}
    stroke-width={(1.5 + 8.5 * F64(thread.days) / F64(most_days)).round()}
  />
}

// How far down the picture a piece is, in percent, given that each column shares its height evenly.
fn level(place: Size, count: Size) -> F64 { ((F64(place) + 0.5) * 100.0 / F64(count)).round_to(1) }
