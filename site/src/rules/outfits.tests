import ./examples { wardrobe_of, wearing }
import ./kinds { Kind }

fn outfit_from(kinds: [Kind], weather: Weather, history: [Entry] = []) -> List<Int>? {
  complete([], wardrobe_of(kinds).garments, weather, history)
    .map(outfit => outfit.map(it => it.id).sorted())
}

test "each weather gets its layers, and no more" {
  kinds = [Kind.shirt, :jeans, :boots, :cardigan, :coat]
  expect outfit_from(kinds, :hot) == [0, 1, 2] and outfit_from(kinds, :mild) == [0, 1, 2]
  expect outfit_from(kinds, :cool) == [0, 1, 2, 3]
  expect outfit_from(kinds, :rainy) == [0, 1, 2, 4]
  expect outfit_from(kinds, :cold) == [0, 1, 2, 3, 4]
  expect outfit_from(kinds[..4], :cold) is none
}

test "a dress isn't worn over a shirt or with trousers" {
  expect outfit_from([:shirt, :dress, :flats], :mild, [wearing(0, [0])]) == [1, 2]
  expect outfit_from([:shirt, :dress, :flats, :trousers], :mild, [wearing(0, [1])]) == [1, 2]
  expect outfit_from([:shirt, :dress, :flats, :trousers], :mild, [
    wearing(0, [0, 1]),
    wearing(1, [0]),
  ]) == [0, 2, 3]
}

test "a top gets its usual partner, and not just the most worn one" {
  history = [wearing(0, [0, 2]), wearing(1, [1]), wearing(2, [1])]
  expect outfit_from([:shirt, :jeans, :skirt, :boots], :mild, history) == [0, 2, 3]
}
