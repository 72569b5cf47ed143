import dither { Picture, Swatch, TooLittleStock, make }
import ./helpers { chart, flat, three_grays }

test "one item too few is refused" {
  expect make(flat(4, 3, 50), three_grays(5, 0, 6)) fails TooLittleStock {
    needed: 12,
    available: 11,
  }
}

expect "{TooLittleStock { needed: 12, available: 11 }}"
  == "the picture needs 12 items, but the stock is only 11"

test "just enough stock is all used, however badly it suits the picture" {
  expect make(flat(4, 3, each(0, 50, 100)), three_grays(5, 1, 6)).counts == [5, 1, 6]
}

test "masked cells need no stock" {
  var picture = flat(4, 3, 50)
  picture.mask((x, _) => x > 0)
  expect make(picture, three_grays(1, 1, 1)).counts == [1, 1, 1]
}

test "other items are mixed to stand in for one that's out of stock" {
  expect chart(make(flat(4, 2, 50), three_grays(none, 0, none))) == ["#.#.", ".#.#"]
}

test "stocks may add up to more than an Int holds" {
  palette = List.filled_by(300, shade => Swatch { item: shade, shade, stock: 1 << 56 })
  expect make(flat(1, 1, 7), palette).item_at(0, 0) == 7
}

test "a scarce item lasts to the bottom of the picture" {
  pattern = make(flat(20, 20, 50), three_grays(none, 100, none))
  for row in chart(pattern) { expect 4 <= row.count("+") <= 6 }
}

test "a scarce item is spread over just the rows that want it" {
  picture = Picture.new(20, 20, (_, y) => if 5 <= y < 10 { 50 } else { 100 })
  for y, row in chart(make(picture, three_grays(none, 50, none))) {
    expect if 5 <= y < 10 { 9 <= row.count("+") <= 11 } else { row.count("+") == 0 }
  }
}

test "an item that's only scarce because it stands in for another is rationed too" {
  pattern = make(flat(20, 20, 0), three_grays(100, 100, none))

  // The grain of this shade repeats every two rows.
  for rows in chart(pattern).chunks(2) {
    both = rows.join("")
    expect 9 <= both.count("#") <= 11 and 9 <= both.count("+") <= 11
  }
}

test "buying just what a pattern takes gives that pattern again" (shades: [i8; 30]) {
  picture = Picture.new(6, 5, (x, y) => shades[y * 6 + x])
  ideal = make(picture, three_grays(none, none, none))
  bought = three_grays(ideal.counts[0], ideal.counts[1], ideal.counts[2])
  expect make(picture, bought).choices == ideal.choices
}

test "a shortage of black doesn't smear into the light area below" {
  picture = Picture.new(20, 20, (_, y) => if y < 10 { 0 } else { 100 })
  rows = chart(make(picture, three_grays(50, none, none)))
  expect rows[..10].all(row => not row.contains("."))
  expect rows[10..].all(row => row == ".".repeat(20))
}
