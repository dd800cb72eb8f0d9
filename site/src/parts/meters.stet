// Lists that rank garments, with a bar for each.
import ../rules/garment { Garment }
import ./links { GarmentLink }

pub const rows_shown = 5

// `share` is the bar's length, from 0 to 1, if the row has one.
pub data Ranked { garment: Garment, note: Text, share: F64? = none }

pub view Ranking(rows: List<Ranked>, empty: Str, is_warning: Bool = false) {
  var shows_all = false

  if rows.is_empty() {
    <p class="muted">{empty}</p>
  } else {
    <ol class="plain-list" class.is-warning={is_warning}>
      for row in rows.first_items(if @shows_all { rows.size } else { rows_shown })
          key row.garment.id {
        <li>
          <GarmentLink garment={row.garment}>
            <small>{row.note}</small>
            if row.share is some(length) {
              <span class="track">
                <span class="bar" style.width="{(length * 100.0).round()}%"></span>
              </span>
            }
          </GarmentLink>
        </li>
      }
    </ol>
    if rows.size > rows_shown {
      <button class="link" on.click={@shows_all = not @shows_all}>
        if @shows_all { "Show fewer" } else { "Show all {rows.size}" }
      </button>
    }
  }
}

pub fn share(part: Int, whole: Int) -> F64 {
  if whole == 0 { 0.0 } else { F64(part) / F64(whole) }
}
