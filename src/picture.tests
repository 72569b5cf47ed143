test "a picture keeps its rows in order" {
  picture = Picture.from_rows([[1, 2, 3], [4, 5, 6]])
  expect picture.width == 3 and picture.height == 2
  expect picture.shades == [1, 2, 3, 4, 5, 6]
  expect picture.shade_at(2, 0) == 3 and picture.shade_at(0, 1) == 4
}

test "a cell past the end of a row isn't in the next one" {
  picture = Picture.from_rows([[1, 2], [3, 4]])
  (x, y) = each((2, 0), (-1, 1), (0, 2), (0, -1))
  expect picture.shade_at(x, y) is none
}

expect Picture.from_rows([[1, 2], [3, 4], [5]]) fails UnevenRow { row: 2 }
expect Picture.from_rows([[1], [2, 3], []]) fails UnevenRow { row: 1 }
expect "{UnevenRow { row: 2 }}" == "row 2 isn't the same length as row 0"
expect Picture.from_rows([]).items_needed() == 0
expect Picture.from_rows([[], []]).height == 2

test "masks add up, and masked cells need no items" {
  var picture = Picture.from_rows([[1, 2, 3], [4, 5, 6]])
  picture.mask((x, _) => x == 0)
  picture.mask((x, y) => x == 2 and y == 1)
  expect picture.shades == [none, 2, 3, none, 5, none]
  expect picture.items_needed() == 3
}

fn Picture.all_pins(self) -> List<(Int, PinKind)?> {
  List.filled_by(@shades.size, cell => @pin_of(cell).map(pin => (pin.swatch, pin.kind)))
}

test "a later pin replaces an earlier one, and a rule leaves the other cells alone" {
  var picture = Picture.from_rows([[1, 2], [3, 4]])
  picture.pin(0, 1, 5)
  picture.pin(1, 0, 6)
  expect picture.all_pins() == [none, (6, :painted), (5, :painted), none]
  picture.pin_each((x, y) => if x == 1 { some(y) } else { none }, :kept)
  expect picture.all_pins() == [none, (0, :kept), (5, :painted), (1, :kept)]
  picture.pin(1, 1, 7)
  expect picture.all_pins() == [none, (0, :kept), (5, :painted), (7, :painted)]
}

test "a mask wins over a pin, whichever came first" {
  var picture = Picture.from_rows([[1, 2, 3]])
  picture.mask((x, _) => x == 0)
  picture.pin_each((_, _) => 5)
  picture.mask((x, _) => x == 2)
  expect picture.all_pins() == [none, (5, :painted), none]
}
