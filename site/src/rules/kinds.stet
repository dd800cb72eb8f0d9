// The kinds of clothes, the layers that they cover, and the layers that each weather calls for.
import ./days { Season }

pub table Layer | label: Str {
  top           | "top"
  bottom        | "bottom"
  warmth        | "warm layer"
  coat          | "coat"
  shoes         | "shoes"
}

pub table Weather | label: Str {
  hot             | "Hot"
  mild            | "Mild"
  cool            | "Cool"
  cold            | "Cold"
  rainy           | "Rainy"
}

pub table Occasion | label: Str {
  work             | "Work"
  casual           | "Casual"
  dressy           | "Dressy"
}

pub table needs(weather: Weather, layer: Layer) -> Bool {
  _               | :top or :bottom or :shoes => true
  :cool or :cold  | :warmth                   => true
  :cold or :rainy | :coat                     => true
  _               | _                         => false
}

// Where a garment is kept, which is how the page groups them.
pub table Shelf | label: Str {
  tops          | "Tops"
  bottoms       | "Bottoms"
  dresses       | "Dresses"
  layers        | "Layers"
  coats         | "Coats"
  shoes         | "Shoes"
}

// `usual_wears` is how often one is worn between washes, and is none if it's never laundered.
pub table Kind | label: Str | shelf: Shelf | usual_wears: Int? {
  tee          | "T-shirt"  | :tops        | 1
  shirt        | "Shirt"    | :tops        | 1
  blouse       | "Blouse"   | :tops        | 1
  tank         | "Tank top" | :tops        | 1
  sweater      | "Sweater"  | :tops        | 3
  trousers     | "Trousers" | :bottoms     | 3
  jeans        | "Jeans"    | :bottoms     | 5
  skirt        | "Skirt"    | :bottoms     | 3
  shorts       | "Shorts"   | :bottoms     | 2
  dress        | "Dress"    | :dresses     | 1
  jumpsuit     | "Jumpsuit" | :dresses     | 1
  cardigan     | "Cardigan" | :layers      | 5
  blazer       | "Blazer"   | :layers      | none
  jacket       | "Jacket"   | :coats       | none
  coat         | "Coat"     | :coats       | none
  raincoat     | "Raincoat" | :coats       | none
  sneakers     | "Sneakers" | :shoes       | none
  flats        | "Flats"    | :shoes       | none
  heels        | "Heels"    | :shoes       | none
  boots        | "Boots"    | :shoes       | none
}

// A dress is a top and a bottom at once, and a sweater is a top that's warm enough by itself.
pub fn Kind.covers(self, layer: Layer) -> Bool {
  match layer {
    :top => @shelf is :tops | :dresses
    :bottom => @shelf is :bottoms | :dresses
    :warmth => @shelf == :layers or self == :sweater
    :coat => @shelf == :coats
    :shoes => @shelf == :shoes
  }
}

pub table usual_seasons(kind: Kind) -> List<Season> {
  :tank or :shorts  => [:spring, :summer]
  :sweater or :coat => [:spring, :autumn, :winter]
  _                 => [:spring, :summer, :autumn, :winter]
}

pub table usual_weathers(kind: Kind) -> List<Weather> {
  :tank or :shorts                 => [:hot, :mild]
  :sweater or :cardigan or :blazer => [:cool, :cold]
  :jacket                          => [:cold, :rainy]
  :coat                            => [:cold]
  :raincoat                        => [:rainy]
  :boots                           => [:mild, :cool, :cold, :rainy]
  _                                => [:hot, :mild, :cool, :cold, :rainy]
}

pub table usual_occasions(kind: Kind) -> List<Occasion> {
  :tank or :shorts or :sneakers => [:casual]
  :blazer or :heels             => [:work, :dressy]
  :tee or :shirt or :sweater or :jeans or :cardigan => [:work, :casual]
  _                             => [:work, :casual, :dressy]
}

// Nobody is sent out half dressed, or into the cold or the rain without a coat.
claim every weather: Weather {
  needs(weather, :top) and needs(weather, :bottom) and needs(weather, :shoes)
}

claim needs(:cold, :coat) and needs(:cold, :warmth) and needs(:rainy, :coat)

claim needs(:cool, :warmth)

claim every kind: Kind {
  any layer: Layer { kind.covers(layer) }
}

// Nothing stands in for a layer that it isn't.
claim every kind: Kind {
  kind.covers(:top) == (kind is :tee | :shirt | :blouse | :tank | :sweater | :dress | :jumpsuit)
    and kind.covers(:bottom) == (kind is :trousers | :jeans | :skirt | :shorts | :dress | :jumpsuit)
    and kind.covers(:warmth) == (kind is :sweater | :cardigan | :blazer)
    and kind.covers(:coat) == (kind is :jacket | :coat | :raincoat)
    and kind.covers(:shoes) == (kind is :sneakers | :flats | :heels | :boots)
}
