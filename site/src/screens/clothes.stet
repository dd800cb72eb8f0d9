// The wardrobe as a table, with each garment's wears, passes and cost per wear.
import fields
import icons { Icon }
import extra/data_table { DataTable, FilterOption }
import ../parts/links { GarmentLink }
import ../parts/words
import ../rules/days { Day }
import ../rules/garment { Id, Money }
import ../rules/kinds { Shelf }
import ../rules/usage { Usage }
import ../store
import ./adding
import ./layout { Layout }

data Row {
  id: Id,
  name: Text,
  shelf: Shelf,
  wears: Int,
  passes: Int,
  last_worn: Day?,
  price: Money?,
  cost_per_wear: Money?,
}

Row is fields.Fields

fn row_of(usage: Usage) -> Row {
  Row {
    id: usage.garment.id,
    name: usage.garment.details.name,
    shelf: usage.garment.shelf(),
    wears: usage.wears,
    passes: usage.passes,
    last_worn: usage.last_worn,
    price: usage.garment.details.price,
    cost_per_wear: usage.garment.cost_per_wear(usage.wears),
  }
}

view Clothes() at "/wardrobe" in Layout {
  live kept = store.usages.filter(it => not it.garment.is_removed())

  <title>"Wardrobe · What I Actually Wear"</title>
  <header>
    <h1>"Wardrobe"</h1>
    <button class="primary" on.click={adding.open()}>
      <Icon name={icons.plus}/>"Add a piece"
    </button>
  </header>
  <Totals usages={@kept}/>
  <ClothesTable rows={@kept.map(row_of)}/>
  <Removed usages={store.usages.filter(it => it.garment.is_removed())}/>
}

view Removed(usages: List<Usage>) {
  if not usages.is_empty() {
    <details class="removed">
      <summary>"Removed ({usages.size})"</summary>
      <ul class="plain-list in-columns">
        for usage in usages key usage.garment.id {
          <li>
            <GarmentLink garment={usage.garment}>
              <small>{words.wears(usage.wears)}</small>
            </GarmentLink>
          </li>
        }
      </ul>
    </details>
  }
}

view Totals(usages: List<Usage>) {
  live priced = usages.filter(it => it.garment.details.price is not none)
  live spent = @priced.sum(it => Money.units(it.garment.details.price?.units else 0))
  live priced_wears = @priced.sum(it => it.wears)

  <dl class="stats">
    <div><dt>"Pieces"</dt><dd>{usages.size}</dd></div>
    <div><dt>"Never worn"</dt><dd>{usages.count(it => it.wears == 0)}</dd></div>
    <div><dt>"Paid for them"</dt><dd>{words.money(@spent)}</dd></div>
    <div>
      <dt>"Average per wear"</dt>
      <dd>
        if @priced_wears > 0 { {words.money(@spent.div(@priced_wears, :half_up))} } else { "–" }
      </dd>
    </div>
  </dl>
}

view ClothesTable(rows: List<Row>) {
  live columns = [
    data_table.column("name", "Piece", width: 280, cell_class: "wrap"),
    data_table.column(
      "shelf",
      "Shelf",
      options: Shelf.all.map(it => FilterOption { value: it.name, label: it.label }),
      cell_class: "wide-only",
    ),
    data_table.column("wears", "Worn", searchable: false),
    data_table.column("passes", "Passed over", searchable: false),
    data_table.column("last_worn", "Last worn", searchable: false),
    data_table.column("price", "Price", cell_class: "wide-only", searchable: false),
    data_table.column("cost_per_wear", "Per wear", searchable: false),
  ]
  live table =
    data_table.table(rows, row => "{row.id}", @columns, default_sort: "shelf", is_paged: false)

  <DataTable table={@table} label="Your clothes" empty="Every piece has been removed.">
    view cell(row, field) {
      match field {
        "name" => if store.wardrobe.garments.get(row.id) is some(garment) {
          <GarmentLink class="row-link" garment={garment}/>
        }
        "shelf" => "{row.shelf.label}"
        "last_worn" => "{row.last_worn.map(words.short_date) else "Never"}"
        "price" => "{row.price.map(words.money) else "–"}"
        "cost_per_wear" => "{row.cost_per_wear.map(words.money) else "–"}"
        else => "{@table.cell_text(row, field)}"
      }
    }
  </DataTable>
}
