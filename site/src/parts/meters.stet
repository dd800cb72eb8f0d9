// Lists that rank garments, with a bar for each.
import ../rules/garment { Garment }
import ./links { GarmentLink }

// `share` is the bar's length, from 0 to 1.
pub data Ranked { garment: Garment, note: Text, share: F64 }

pub view Ranking(rows: List<Ranked>, empty: Str, is_warning: Bool = false) {
  if rows.is_empty() {
    <p class="muted">{empty}</p>
  } else {
    <ol class="plain-list" class.is-warning={is_warning}>
      for row in rows key row.garment.id {
        <li>
          <GarmentLink garment={row.garment}>
            <small>{row.note}</small>
            <span class="track">
              <span class="bar" style.width="{(row.share * 100.0).round()}%"></span>
            </span>
          </GarmentLink>
        </li>
      }
    </ol>
  }
}

pub fn share(part: Int, whole: Int) -> F64 {
  if whole == 0 { 0.0 } else { F64(part) / F64(whole) }
}
