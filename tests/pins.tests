import dither { Picture, PinOutsidePalette, Swatch, TooLittleStock, TooManyPins, make }
import ./helpers { black_and_white, flat, three_grays }

fn limited(black: Size?, white: Size?) -> List<Swatch<Char>> {
  [Swatch { item: '#', shade: 0, stock: black }, Swatch { item: '.', shade: 100, stock: white }]
}

test "the first refusal that applies is given, and a masked pin is ignored" {
  is_masked_first = each(true, false)
  var picture = flat(4, 1, 0)
  picture.pin_each((x, _) => if x < 2 { some(0) } else { none })
  if is_masked_first { picture.mask((x, _) => x == 3) }
  picture.pin(3, 0, 2)
  if not is_masked_first {
    expect make(picture, limited(1, 1)) fails PinOutsidePalette { x: 3, y: 0, swatch: 2 }
    picture.mask((x, _) => x == 3)
  }

  expect make(picture, limited(1, 1)) fails TooManyPins { swatch: 0, pins: 2, stock: 1 }
  expect make(picture, limited(2, 0)) fails TooLittleStock { needed: 3, available: 2 }
  expect make(picture, limited(2, 1)) succeeds
}

test "of the pins outside the palette, the first in reading order is given" {
  var picture = flat(3, 2, 0)
  picture.pin(0, 1, Int.max_value())
  picture.pin(2, 0, -1, :kept)
  picture.pin(1, 0, 1)
  expect make(picture, black_and_white()) fails PinOutsidePalette { x: 2, y: 0, swatch: -1 }
  expect make(picture, List<Swatch<Char>>()) fails PinOutsidePalette { x: 1, y: 0, swatch: 1 }
}

test "of the swatches with too many pins, the first in the palette is given" {
  var picture = flat(2, 3, 0)
  picture.pin_each((_, y) => 2 - y)
  expect make(picture, three_grays(2, 1, 0)) fails TooManyPins { swatch: 1, pins: 2, stock: 1 }
}

test "a pin that was replaced is no reason to refuse" {
  var picture = flat(2, 1, 0)
  picture.pin(0, 0, each(0, 9))
  picture.pin(0, 0, 1)
  expect make(picture, limited(0, 2)).counts == [0, 2]
}

expect "{PinOutsidePalette { x: 3, y: 0, swatch: 2 }}"
  == "the pin at (3, 0) names position 2, which isn't in the palette"

expect "{TooManyPins { swatch: 0, pins: 2, stock: 1 }}"
  == "swatch 0 has 2 pins, but its stock is only 1"
