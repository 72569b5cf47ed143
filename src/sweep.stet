// One pass over a picture, which chooses an item for each cell in reading order.

import ./carry
import ./kernel { Kernel }
import ./picture { Picture }
import ./rules {
  are_counts_of, difference_in, error_in, fills, input_total, is_sealed_off, output_total, suits,
}

// A pattern whose items are positions in the palette.
pub data Draft { choices: List<Size?>, counts: List<Size>, leftovers: List<i128> }

// `levels` has the shade of each item.
pub fn sweep(picture: Picture, levels: [Int], kernel: Kernel) -> Draft {
  claim fills(picture, result.choices, levels.size)
  claim result.counts.size == levels.size and are_counts_of(result.counts, result.choices)
  claim result.leftovers.size == picture.shades.size
  claim input_total(picture.shades) == output_total(result.choices, levels) + result.leftovers.sum()
  claim every area: List<Bool> {
    if is_sealed_off(picture, area) {
      difference_in(area, picture.shades, result.choices, levels)
        == error_in(area, result.leftovers)
    }
  }

  var choices = List<Size?>(), counts = List.filled(levels.size, Size(0))

  // A cell holds the error that's carried to it, and after its turn, whatever it didn't pass on.
  var errors = List.filled(picture.shades.size, i128(0))
  for cell, input in picture.shades {
    invariant choices.size == cell and are_counts_of(counts, choices)
    invariant every done, choice in choices { suits(picture.shades[done], choice, levels.size) }
    invariant input_total(picture.shades[..cell]) == output_total(choices, levels) + errors.sum()
    invariant every area: List<Bool> {
      if is_sealed_off(picture, area) {
        difference_in(area, picture.shades, choices, levels) == error_in(area, errors)
      }
    }

    shade = input else {
      choices.push(none)
      continue
    }

    wanted = errors[cell] + shade
    item = levels.find_min_by(level => (wanted - level).abs()) else panic("no item is left")
    choices.push(item)
    counts[item] += 1
    carry.add(edit errors, cell, i128(shade) - levels[item])
    carry.spread(edit errors, picture, kernel, cell, wanted - levels[item])
  }

  Draft { choices, counts, leftovers: errors }
}
