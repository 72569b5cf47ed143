// When a stock is refused, and what a stock that's enough gives. How a pattern looks when an item
// is short is in short/.

import dither { Kernel, Picture, Swatch, TooLittleStock, make }
import ./helpers { chart, one_shade, three_grays }

test "one item too few is refused" {
  expect make(one_shade(4, 3, 50), three_grays(5, 0, 6)) fails TooLittleStock {
    needed: 12,
    available: 11,
  }
}

expect "{TooLittleStock { needed: 12, available: 11 }}"
  == "the picture needs 12 items, but the stock is only 11"

test "just enough stock is all used, however badly it suits the picture" {
  expect make(one_shade(4, 3, each(0, 50, 100)), three_grays(5, 1, 6)).counts == [5, 1, 6]
}

test "masked cells need no stock" {
  var picture = one_shade(4, 3, 50)
  picture.mask((x, _) => x > 0)
  expect make(picture, three_grays(1, 1, 1)).counts == [1, 1, 1]
}

test "other items are mixed to stand in for one that's out of stock" {
  expect chart(make(one_shade(4, 2, 50), three_grays(none, 0, none))) == ["#.#.", ".#.#"]
}

test "stocks may add up to more than an Int holds" {
  palette = List.filled_by(300, shade => Swatch { item: shade, shade, stock: 1 << 56 })
  expect make(one_shade(1, 1, 7), palette).item_at(0, 0) == 7
}

type Spare = Int where 0 <= it <= 3

test "buying at least what a pattern takes gives that pattern again" (
  shades: [i8; 40],
  spares: [Spare; 3],
) {
  picture = Picture.new(8, 5, (x, y) => shades[y * 8 + x])
  for kernel in [Kernel.floyd_steinberg(), Kernel.atkinson()] {
    for min_run in 1..=4 {
      ideal = make(picture, three_grays(none, none, none), kernel, min_run)
      for extra in [[0, 0, 0], spares] {
        stocks = List.filled_by(3, item => Size(ideal.counts[item] + extra[item]))
        again = make(picture, three_grays(stocks[0], stocks[1], stocks[2]), kernel, min_run)
        expect again.choices == ideal.choices and again.leftovers == ideal.leftovers
      }
    }
  }
}
