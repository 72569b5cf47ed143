test "with plenty of stock, shades are only brought into the palette's range" (
  shades: List<Int?>,
  a: Int,
  b: Int,
) {
  expect in_reach(shades, [a, b], [shades.size, shades.size])
    == shades.map(cell => cell.map(shade => shade.clamp(min(a, b), max(a, b))))
  expect in_range(shades, [a, b]) == in_reach(shades, [a, b], [shades.size, shades.size])
}

test "a shortage at one end moves only the shades near it, and keeps their differences" {
  expect in_reach([0, 10, 70, 100], [0, 50, 100], [1, 4, 4]) == [20, 30, 70, 100]
  expect in_reach([0, 30, 90, 100], [0, 50, 100], [4, 4, 1]) == [0, 30, 70, 80]
}

test "a shortage that mixing can make up for moves nothing" {
  expect in_reach([40, 50, none, 60], [0, 50, 100], [3, 0, 3]) == [40, 50, none, 60]
}

test "a rise of less than one shade is shared out" {
  expect in_reach([0, 0, 0, 0], [0, 1], [2, 4]) == [0, 1, 0, 1]
}

test "with just enough stock, the targets add up to its shades" (cells: List<(Int, Int)>) {
  levels = cells.map(cell => cell.1)
  aimed = in_reach(cells.map(cell => some(cell.0)), levels, List.filled(cells.size, Size(1)))
  expect aimed.filter_map(target => target).sum(target => i128(target))
    == levels.sum(level => i128(level))
}

test "rounding a rise doesn't bring on a fall" {
  aimed = in_reach([0, 1, 11, 15, 0, 6], [0, 5, 6, 18], [1, 1, 2, 2])
  expect aimed.filter_map(target => target).sum() == 53
}
