// Pictures of garments and outfits. The names are always given in words nearby.
import ../rules/fabric { Color, Pattern }
import ../rules/garment { Garment }
import ../rules/kinds { Kind }
import ./shapes

pub view Sketch(kind: Kind, color: Color, pattern: Pattern = :plain) {
  <svg class="sketch" class.on-dark={color.is_dark} viewBox="0 0 100 100" aria-hidden="true">
    <path class="cloth" d={shapes.outline(kind)} fill={color.paint}/>
    if pattern != :plain {
      <path d={shapes.outline(kind)} fill={weave(pattern, color.is_dark)}/>
    }
    <path class="seams" d={shapes.seams(kind)}/>
  </svg>
}

pub view Drawing(garment: Garment) {
  <Sketch
    kind={garment.details.kind}
    color={garment.details.color}
    pattern={garment.details.pattern}
  />
}

// An outfit laid out flat, with the clothes down the middle and the rest beside them.
pub view FlatLay(pieces: List<Garment>) {
  live in_order = pieces.sorted_by(piece => Int(piece.shelf()))
  live clothes = @in_order.filter(piece => piece.shelf() is :tops | :bottoms | :dresses)
  live extras = @in_order.filter(piece => piece.shelf() is :layers | :coats | :shoes)

  <span class="flat-lay" role="img" aria-label={@in_order.map(it => it.details.name).join(", ")}>
    <span class="clothes">
      for piece in @clothes { <Drawing garment={piece}/> }
    </span>
    if not @extras.is_empty() {
      <span class="extras">
        for piece in @extras { <Drawing garment={piece}/> }
      </span>
    }
  </span>
}

table weave(pattern: Pattern, is_dark: Bool) -> Literal {
  :plain   | _     => "none"
  :striped | true  => "url(#light-stripes)"
  :striped | false => "url(#dark-stripes)"
  :dotted  | true  => "url(#light-dots)"
  :dotted  | false => "url(#dark-dots)"
  :checked | _     => "url(#checks)"
}

// The patterns that `weave` names, which the page draws once.
pub view Weaves() {
  <svg class="weaves" aria-hidden="true">
    <pattern id="light-stripes" width="8" height="8" patternUnits="userSpaceOnUse">
      <rect width="8" height="2.6" fill="#ffffffb0"/>
    </pattern>
    <pattern id="dark-stripes" width="8" height="8" patternUnits="userSpaceOnUse">
      <rect width="8" height="2.6" fill="#2b3b62d0"/>
    </pattern>
    <pattern id="light-dots" width="10" height="10" patternUnits="userSpaceOnUse">
      <path d="M2.5 2.5v0M7.5 7.5v0" stroke="#ffffffd0" stroke-width="2.4" stroke-linecap="round"/>
    </pattern>
    <pattern id="dark-dots" width="10" height="10" patternUnits="userSpaceOnUse">
      <path d="M2.5 2.5v0M7.5 7.5v0" stroke="#2c2a2ec0" stroke-width="2.4" stroke-linecap="round"/>
    </pattern>
    <pattern id="checks" width="12" height="12" patternUnits="userSpaceOnUse">
      <rect width="12" height="5" fill="#00000038"/>
      <rect width="5" height="12" fill="#00000038"/>
    </pattern>
  </svg>
}
