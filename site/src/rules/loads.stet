// Sorting the washing into lights and darks.
import ./fabric { Color }
import ./garment { Garment }
import ./log { Entry, is_stained, wears_since_wash }

pub table Shade | label: Str {
  lights        | "Lights"
  darks         | "Darks"
}

fn shade_of(color: Color) -> Shade {
  claim (result == :lights)
    == (color is :gray | :white | :cream | :camel | :pink | :lilac | :sky | :mustard)

  if color.is_dark { :darks } else { :lights }
}

// What a load of this shade takes on the entry's day, after `history`.
pub fn pile_of(shade: Shade, garments: [Garment], history: [Entry], entry: Entry) -> List<Garment> {
  claim every garment in result { garments.has(garment) }
  claim every garment in garments {
    result.has(garment)
      == (shade_of(garment.details.color) == shade
        and (wears_since_wash(history, garment, entry.day) > 0
          or is_stained(history, garment, entry.day))
        and not entry.worn.has(garment.id)
        and garment.wears_per_wash_on(entry.day) is not none
        and not garment.trips.is_away(entry.day))
  }

  garments
    .filter(it => shade_of(it.details.color) == shade and it.is_laundered(entry.day))
    .filter(it => not entry.worn.has(it.id) and not it.trips.is_away(entry.day))
    .filter(
      it => wears_since_wash(history, it, entry.day) > 0 or is_stained(history, it, entry.day)
    )
}
