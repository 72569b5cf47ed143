// Works out how much stock has to be set aside for a picture's pins.

import ./picture { Picture }

// The cell at (x, y) is pinned to `swatch`, and the palette has no such position.
pub data PinOutsidePalette { x: Size, y: Size, swatch: Int }

pub PinOutsidePalette is Shown {
  fn text(self) -> Text {
    "the pin at ({@x}, {@y}) names position {@swatch}, which isn't in the palette"
  }
}

// The swatch at this position in the palette has more pins than stock.
pub data TooManyPins { swatch: Size, pins: Size, stock: Size }

pub TooManyPins is Shown {
  fn text(self) -> Text {
    "swatch {@swatch} has {@pins.with_noun("pin", "pins")}, but its stock is only {@stock}"
  }
}

// Returns how many cells are pinned to each swatch. A stock of none has no limit.
pub fn set_aside(picture: Picture, stocks: [Size?]) -> List<Size>
    fails PinOutsidePalette | TooManyPins {
  var pinned = List.filled(stocks.size, Size(0))
  for cell in 0..picture.shades.size {
    swatch = picture.pin_of(cell)?.swatch else continue
    if not (0 <= swatch < stocks.size) {
      fail PinOutsidePalette { x: cell % picture.width, y: cell / picture.width, swatch }
    }

    pinned[swatch] += 1
  }

  for swatch, pins in pinned {
    if stocks[swatch] is some(stock) and pins > stock { fail TooManyPins { swatch, pins, stock } }
  }

  pinned
}
