test "a picture keeps its rows in order" {
  picture = Picture.from_rows([[1, 2, 3], [4, 5, 6]])
  expect picture.width == 3 and picture.height == 2
  expect picture.shades == [1, 2, 3, 4, 5, 6]
  expect picture.shade_at(2, 0) == 3 and picture.shade_at(0, 1) == 4
}

test "a cell past the end of a row isn't in the next one" {
  picture = Picture.from_rows([[1, 2], [3, 4]])
  (x, y) = each((2, 0), (-1, 1), (0, 2), (0, -1))
  expect picture.shade_at(x, y) is none
}

expect Picture.from_rows([[1, 2], [3, 4], [5]]) fails UnevenRow { row: 2 }
expect Picture.from_rows([[1], [2, 3], []]) fails UnevenRow { row: 1 }
expect "{UnevenRow { row: 2 }}" == "row 2 isn't the same length as row 0"
expect Picture.from_rows([]).items_needed() == 0
expect Picture.from_rows([[], []]).height == 2

test "masks add up, and masked cells need no items" {
  var picture = Picture.from_rows([[1, 2, 3], [4, 5, 6]])
  picture.mask((x, _) => x == 0)
  picture.mask((x, y) => x == 2 and y == 1)
  expect picture.shades == [none, 2, 3, none, 5, none]
  expect picture.items_needed() == 3
}
