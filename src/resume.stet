// Finds the pattern that a picture's kept rows came out of, if this stock gives it.
//
// A short stock is planned over the whole picture, so planning again around kept rows would change
// the rest. Instead, the picture is planned as it was before they were kept.

import ./choose { RunLength }
import ./kernel { Kernel }
import ./picture { Picture }
import ./plan
import ./sweep { Draft }

// Returns the earliest such pattern. The stocks and the counts are those of the unpinned cells.
pub fn as_it_came_out(
  picture: Picture,
  levels: [Int],
  stocks: [Size],
  kernel: Kernel,
  min_run: RunLength,
) -> Draft? {
  // With no limits, kept rows lead on to the same pattern anyway.
  needed = picture.items_needed()
  if stocks.all(stock => stock >= needed) or not picture.has_kept_pins() { return none }

  // The stock may have changed after any batch, so each may be the first that came out of this one.
  batches = picture.kept_row_batches()
  var firsts = batches.filter_map(batch => batch)
  firsts.dedup()
  for first in Set.of(firsts).keys().sorted() {
    earlier = picture.without_pins(batches.map(batch => batch is some(own) and own >= first))
    held = held_since(earlier, picture, levels.size)
    restored = List.filled_by(stocks.size, item => Size(stocks[item] + held[item]))
    draft = plan.within_stock(earlier, levels, restored, kernel, min_run)
    if has_every_pin(draft, picture) {
      counts = List.filled_by(held.size, item => Size(draft.counts[item] - held[item]))
      return Draft { ..draft, counts }
    }
  }

  none
}

// Returns how many of each item the picture's pins take, beyond those of the earlier picture.
fn held_since(earlier: Picture, picture: Picture, palette_size: Size) -> List<Size> {
  var held = List.filled(palette_size, Size(0))
  for cell in 0..picture.shades.size {
    if picture.pin_of(cell) is some(pin) and earlier.pin_of(cell) is none { held[pin.swatch] += 1 }
  }

  held
}

fn has_every_pin(draft: Draft, picture: Picture) -> Bool {
  every cell, choice in draft.choices {
    picture.pin_of(cell) is not some(pin) or choice == pin.swatch
  }
}
