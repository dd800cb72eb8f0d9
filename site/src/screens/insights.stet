// What the log says about what to keep and what to let go.
import ../parts/meters { Ranked, Ranking, rows_shown, share }
import ../parts/words
import ../rules/usage { by_cost_per_wear, overlooked, patience }
import ../store
import ./layout { Layout }
import ./threads { Threads }

view Insights() at "/insights" in Layout {
  live days = store.wardrobe.log.entries.count(entry => entry.has_outfit())

  <title>"Insights · What I Actually Wear"</title>
  <header>
    <hgroup>
      <h1>"What you actually wear"</h1>
      <p>
        "From {@days.with_noun("logged day", "logged days")}, with {store.network.outfit_count.with_noun("outfit", "different outfits")} that you can still put together."
      </p>
    </hgroup>
  </header>
  <div class="columns">
    <Linchpins/>
    <Overlooked/>
    <Stranded/>
  </div>
  <Threads/>
  <Costs/>
}

view Linchpins() {
  live rows = store.network.linchpins().map(ties => Ranked {
    garment: ties.garment,
    note: "In {ties.outfit_count} of {store.network.outfit_count} outfits",
    share: share(ties.outfit_count, store.network.outfit_count),
  })

  <section id="linchpins">
    <h2>"Holding it together"</h2>
    <p class="muted">"Lose one of these, and many outfits go with it."</p>
    <Ranking rows={@rows} empty="No piece is in two different outfits yet."/>
  </section>
}

view Overlooked() {
  live found = overlooked(store.usages)
  live rows = @found.map(usage => Ranked {
    garment: usage.garment,
    note: "{usage.passes_in_a_row} chances in a row · {usage.last_worn.map(day => "last worn {words.short_date(day)}") else "never worn"}",
    share: share(usage.passes_in_a_row, @found[0].passes_in_a_row),
  })

  <section id="overlooked">
    <h2>"Passed over"</h2>
    <p class="muted">"Clean, in season, right for the day, and not chosen."</p>
    <Ranking
      rows={@rows}
      is_warning={true}
      empty="Nothing has missed {patience} chances in a row."
    />
  </section>
}

view Stranded() {
  live stranded = store.network.stranded().map(ties => Ranked {
    garment: ties.garment,
    note: "Only ever went with {words.names(ties.partners.map(it => it.garment))}",
  })

  live fragile = store.network.fragile().map(ties => Ranked {
    garment: ties.garment,
    note: "Depends on {ties.kept_partners()[0].garment.details.name}",
  })

  <section>
    <h2>"Lost every partner"</h2>
    <p class="muted">"All that you paired these with has gone."</p>
    <div id="stranded"><Ranking rows={@stranded} empty="Nothing has been left on its own."/></div>
    if not @fragile.is_empty() {
      <h3>"Down to one partner"</h3>
      <div id="fragile"><Ranking rows={@fragile} empty=""/></div>
    }
  </section>
}

view Costs() {
  live costs = by_cost_per_wear(store.usages)
  live rows = @costs.map(((usage, cost)) => Ranked {
    garment: usage.garment,
    note: "{words.money(cost)} a wear · {words.wears(usage.wears).lower_ascii()}",
    share: share(cost.units, @costs.last()?.1.units else 0),
  })

  // No piece is in both lists.
  live cheap_count = min(rows_shown, @rows.size.ceil_div(2))

  <div class="columns">
    <section id="cheapest">
      <h2>"Earning their keep"</h2>
      <Ranking
        rows={@rows[..@cheap_count].list()}
        empty="Cost per wear shows once you've worn a piece that has a price."
      />
    </section>
    <section id="costliest">
      <h2>"Costliest per wear"</h2>
      <Ranking
        rows={@rows[@cheap_count..].last_items(rows_shown).reversed()}
        is_warning={true}
        empty="There's nothing to compare yet."
      />
    </section>
  </div>
}
