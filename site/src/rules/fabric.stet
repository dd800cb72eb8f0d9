// What a garment looks like.

pub table Color | label: Str | paint: Literal | is_dark: Bool {
  black         | "Black"    | "#2c2a2e"      | true
  charcoal      | "Charcoal" | "#55565c"      | true
  gray          | "Gray"     | "#a9aab0"      | false
  white         | "White"    | "#fbfaf6"      | false
  cream         | "Cream"    | "#f0e4c9"      | false
  camel         | "Camel"    | "#c59b67"      | false
  brown         | "Brown"    | "#77503a"      | true
  rust          | "Rust"     | "#bd5c35"      | true
  red           | "Red"      | "#c9373b"      | true
  burgundy      | "Burgundy" | "#7c2a3c"      | true
  pink          | "Pink"     | "#eeb1b7"      | false
  lilac         | "Lilac"    | "#b7a3d6"      | false
  navy          | "Navy"     | "#2b3b62"      | true
  blue          | "Blue"     | "#5279ab"      | true
  sky           | "Sky blue" | "#b2cfe9"      | false
  teal          | "Teal"     | "#2c7c80"      | true
  green         | "Green"    | "#3b7750"      | true
  olive         | "Olive"    | "#7d8050"      | true
  mustard       | "Mustard"  | "#dcab3c"      | false
}

pub table Pattern | label: Str {
  plain           | "Plain"
  striped         | "Striped"
  dotted          | "Dotted"
  checked         | "Checked"
}
