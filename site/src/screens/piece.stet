// One garment's own screen.
import icons { Icon }
import widgets/dialog
import widgets/toasts
import ../clock
import ../parts/drawing { Drawing }
import ../parts/links { GarmentLink }
import ../parts/words
import ../rules/garment { Details, Garment, Id }
import ../rules/partners { partners }
import ../rules/usage { Usage }
import ../store
import ./chances { Chances }
import ./cleaners { TripLog }
import ./editing
import ./layout { Layout }

view Piece(id: Id) at "/wardrobe/{id}" in Layout {
  if store.usages.get(id) is some(usage) {
    <title>"{usage.garment.details.name} · What I Actually Wear"</title>
    <Portrait usage={usage}/>
    <TripLog key={(id, clock.today)} garment={usage.garment}/>
    <div class="columns">
      <Chances garment={usage.garment}/>
      <Partners garment={usage.garment}/>
    </div>
  } else {
    <h1>"There's no such piece"</h1>
    <p><a href="/wardrobe">"Go to your wardrobe"</a></p>
  }
}

view Portrait(usage: Usage) {
  // Removing a piece or bringing it back leaves the log alone.
  claim never uses Storage.set except [store.change_beside_log]

  live garment = usage.garment

  action ask_to_remove() {
    skip if running

    shown = copy @garment
    if await dialog.confirm(
      "Remove {shown.details.name}?",
      detail: "{words.cost_of_removing(shown.id)} It stays in every outfit that you've logged.",
      accept: "Remove it",
      is_destructive: true,
    ) {
      store.remove(shown) catch _ {
        toasts.show("This piece has changed in another tab, so it wasn't removed.", kind: :warning)
      }
    }
  }

  <div class="portrait">
    <div class="picture"><Drawing garment={@garment}/></div>
    <div class="stack">
      <hgroup>
        <h1>{@garment.details.name}</h1>
        <p>{summary(@garment.details)}</p>
      </hgroup>
      <dl class="stats">
        <div><dt>"Worn"</dt><dd>{usage.wears}</dd></div>
        <div><dt>"Passed over"</dt><dd>{usage.passes}</dd></div>
        <div>
          <dt>"Per wear"</dt>
          <dd>"{@garment.cost_per_wear(usage.wears).map(words.money) else "–"}"</dd>
        </div>
        <div>
          <dt>"Last worn"</dt><dd>"{usage.last_worn.map(words.short_date) else "Never"}"</dd>
        </div>
      </dl>
      <div class="row">
        <button on.click={editing.open(@garment)}>
          <Icon name={icons.pencil}/>"Edit"
        </button>
        if @garment.removed_on is some(day) {
          <button on.click={store.bring_back(@garment.id)}>
            <Icon name={icons.undo_2}/>"Bring it back"
          </button>
          <span class="muted">"Removed on {words.short_date(day)}."</span>
        } else {
          <button on.click={ask_to_remove()}><Icon name={icons.package_open}/>"Remove"</button>
          <span class="muted">{words.cost_of_removing(@garment.id)}</span>
        }
      </div>
    </div>
  </div>
}

fn summary(details: Details) -> Text {
  var parts: List<Text> = [
    details.occasions.map(it => "{it.label}").join(", "),
    if details.weathers.size == 5 {
      "Any weather"
    } else {
      details.weathers.map(it => "{it.label}").join(", ")
    },
    if details.seasons.size == 4 {
      "All year"
    } else {
      details.seasons.map(it => "{it.label}").join(", ")
    },
  ]
  if details.wears_per_wash is some(wears) {
    parts.push("{wears.with_noun("wear", "wears")} per wash")
  }

  if details.price is some(price) { parts.push(words.money(price)) }
  parts.join(" · ")
}

view Partners(garment: Garment) {
  live found = partners(store.wardrobe, garment)

  <section class="partners">
    <h2>"Its partners"</h2>
    if @found.is_empty() {
      <p class="muted">"It has none yet. They come from the outfits that you log."</p>
    }
    <ul class="plain-list">
      for partner in @found key partner.garment.id {
        <li>
          <GarmentLink garment={partner.garment}>
            <small>
              "Together {words.times(partner.days_together)}"
              if partner.garment.is_removed() { ", now removed" }
            </small>
          </GarmentLink>
        </li>
      }
    </ul>
  </section>
}
