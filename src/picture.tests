test "a picture keeps its rows in order" {
  picture = Picture.from_rows([[1, 2, 3], [4, 5, 6]])
  expect picture.width == 3 and picture.height == 2
  expect picture.shades == [1, 2, 3, 4, 5, 6]
  expect picture.shade_at(2, 0) == 3 and picture.shade_at(0, 1) == 4
}

test "a cell past the end of a row isn't in the next one" {
  picture = Picture.from_rows([[1, 2], [3, 4]])
  (x, y) = each((2, 0), (-1, 1), (0, 2), (0, -1))
  expect picture.shade_at(x, y) is none
}

expect Picture.from_rows([[1, 2], [3, 4], [5]]) fails UnevenRow { row: 2 }
expect Picture.from_rows([[1], [2, 3], []]) fails UnevenRow { row: 1 }
expect "{UnevenRow { row: 2 }}" == "row 2 isn't the same length as row 0"
expect Picture.from_rows([]).items_needed() == 0
expect Picture.from_rows([[], []]).height == 2

test "masks add up, and masked cells need no items" {
  var picture = Picture.from_rows([[1, 2, 3], [4, 5, 6]])
  picture.mask((x, _) => x == 0)
  picture.mask((x, y) => x == 2 and y == 1)
  expect picture.shades == [none, 2, 3, none, 5, none]
  expect picture.items_needed() == 3
}

fn Picture.all_pins(self) -> List<(Int, PinKind)?> {
  List.filled_by(@shades.size, cell => @pin_of(cell).map(pin => (pin.swatch, pin.kind)))
}

test "a later pin replaces an earlier one, and a rule leaves the other cells alone" {
  var picture = Picture.from_rows([[1, 2], [3, 4]])
  picture.pin(0, 1, 5)
  picture.pin(1, 0, 6)
  expect picture.all_pins() == [none, (6, :painted), (5, :painted), none]
  picture.pin_each((x, y) => if x == 1 { some(y) } else { none }, :kept)
  expect picture.all_pins() == [none, (0, :kept), (5, :painted), (1, :kept)]
  picture.pin(1, 1, 7)
  expect picture.all_pins() == [none, (0, :kept), (5, :painted), (7, :painted)]
}

test "a mask wins over a pin, whichever came first" {
  var picture = Picture.from_rows([[1, 2, 3]])
  picture.mask((x, _) => x == 0)
  picture.pin_each((_, _) => 5)
  picture.mask((x, _) => x == 2)
  expect picture.all_pins() == [none, (5, :painted), none]
}

fn Picture.sealed_joins(self) -> List<Int> {
  List.filled_by(@height, y => Int(y)).filter(y => @is_sealed_at_join(y))
}

test "regions seal just the joins that are borders" (regions: [Bool; 12]) {
  var picture = Picture.new(3, 4, (_, _) => 0)
  picture.seal_regions((x, y) => regions[y * 3 + x])
  expect picture.sealed_joins() == [0, 1, 2].filter(y => regions[y * 3 + 2] != regions[y * 3 + 3])
}

test "the join is to the right of a row's last cell, and later regions leave it sealed" {
  var picture = Picture.new(3, 4, (_, _) => 0)
  picture.seal_right_of(1, 0)
  picture.seal_right_of(2, 1)
  picture.seal_regions((_, y) => y == 3)
  picture.seal_regions((_, _) => 0)
  expect picture.sealed_joins() == [1, 2]
}

test "a line goes on across the join once it's under both ends of a row" {
  (one, other) = each((0, 2), (2, 0))
  var picture = Picture.new(3, 4, (_, _) => 0)
  picture.seal_below(one, 1)
  picture.seal_below(1, 1)
  expect picture.sealed_joins() == []
  picture.seal_below(other, 1)
  expect picture.sealed_joins() == [1]
}

test "a region's border can be one end of that line, whichever came first" {
  is_line_first = each(true, false)
  var picture = Picture.new(3, 4, (_, _) => 0)
  if is_line_first { picture.seal_below(2, 0) }
  picture.seal_regions((x, y) => x < 2 and y == 0)
  if not is_line_first { picture.seal_below(2, 0) }
  expect picture.sealed_joins() == [0]
}

expect not Picture.new(0, 1 << 56, (_, _) => 0).is_sealed_at_join(0)
