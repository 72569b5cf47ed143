// Works out how much stock has to be set aside for a picture's pins.

import ./picture { Picture }
import ./rules { free_before, free_count, is_pinned_outside, pin_count, pinned_to, pins_before }

// The cell at (x, y) is pinned to `swatch`, and the palette has no such position.
pub data PinOutsidePalette { x: Size, y: Size, swatch: Int }

pub PinOutsidePalette is Shown {
  fn text(self) -> Text {
    "the pin at ({@x}, {@y}) names position {@swatch}, which isn't in the palette"
  }
}

// The swatch at this position in the palette has more pins than stock.
pub data TooManyPins { swatch: Size, pins: Size, stock: Size }

pub TooManyPins is Shown {
  fn text(self) -> Text {
    "swatch {@swatch} has {@pins.with_noun("pin", "pins")}, but its stock is only {@stock}"
  }
}

// It's a pin outside the palette, and the first in reading order.
pub spec fn PinOutsidePalette.is_first(self, picture: Picture, palette_size: Int) -> Bool {
  cell = @y * picture.width + @x
  @x < picture.width
    and pinned_to(picture, cell) == @swatch
    and is_pinned_outside(picture, cell, palette_size)
    and every earlier in 0..cell { not is_pinned_outside(picture, earlier, palette_size) }
}

// Its numbers are the swatch's own, and no earlier swatch has too many pins.
pub spec fn TooManyPins.is_first(self, picture: Picture, stocks: [Size?]) -> Bool {
  @swatch < stocks.size
    and stocks[@swatch] == @stock
    and @pins == pin_count(picture, @swatch)
    and @pins > @stock
    and pins_fit(picture, stocks[..@swatch])
}

pub spec fn pins_are_in_palette(picture: Picture, palette_size: Int) -> Bool {
  every cell in 0..picture.shades.size { not is_pinned_outside(picture, cell, palette_size) }
}

// No swatch has more pins than stock.
pub spec fn pins_fit(picture: Picture, stocks: [Size?]) -> Bool {
  every item, limit in stocks {
    if limit is some(stock) { pin_count(picture, item) <= stock }
  }
}

// Returns how many cells are pinned to each swatch. A stock of none has no limit.
pub fn set_aside(picture: Picture, stocks: [Size?]) -> List<Size>
    fails PinOutsidePalette | TooManyPins {
  claim (fails PinOutsidePalette(_)) == not pins_are_in_palette(picture, stocks.size)
  claim succeeds == (pins_are_in_palette(picture, stocks.size) and pins_fit(picture, stocks))
  claim if fails PinOutsidePalette(pin) { pin.is_first(picture, stocks.size) }
  claim if fails TooManyPins(excess) { excess.is_first(picture, stocks) }
  claim if succeeds {
    result.size == stocks.size
      and result.sum() + free_count(picture) == picture.items_needed()
      and every item, pins in result { pins == pin_count(picture, item) }
  }

  var pinned = List.filled(stocks.size, Size(0))
  for cell in 0..picture.shades.size {
    invariant every item, pins in pinned { pins == pins_before(picture, cell, item) }
    invariant pinned.sum() + free_before(picture, cell)
      == picture.shades[..cell].count(shade => shade is not none)

    swatch = picture.pin_of(cell)?.swatch else continue
    if not (0 <= swatch < stocks.size) {
      fail PinOutsidePalette { x: cell % picture.width, y: cell / picture.width, swatch }
    }

    pinned[swatch] += 1
  }

  for swatch, pins in pinned {
    if stocks[swatch] is some(stock) and pins > stock { fail TooManyPins { swatch, pins, stock } }
  }

  pinned
}
