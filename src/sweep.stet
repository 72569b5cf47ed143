// One pass over a picture, which chooses an item for each cell in reading order.

import ./carry
import ./kernel { Kernel }
import ./picture { Picture }
import ./rules {
  are_counts_of, difference_in, error_in, fills, input_total, is_sealed_off, output_total, suits,
}

// A pattern whose items are positions in the palette.
pub data Draft { choices: List<Size?>, counts: List<Size>, leftovers: List<i128> }

// `levels` has the shade of each item.
pub fn sweep(picture: Picture, levels: [Int], stocks: [Size], kernel: Kernel) -> Draft {
  require stocks.size == levels.size
  proved require stocks.sum() >= picture.items_needed()
  claim fills(picture, result.choices, levels.size)
  claim result.counts.size == levels.size and are_counts_of(result.counts, result.choices)
  claim every item, count in result.counts { count <= stocks[item] }
  claim result.leftovers.size == picture.shades.size
  claim input_total(picture.shades) == output_total(result.choices, levels) + result.leftovers.sum()
  claim every area: List<Bool> {
    if is_sealed_off(picture, area) {
      difference_in(area, picture.shades, result.choices, levels)
        == error_in(area, result.leftovers)
    }
  }

  var choices = List<Size?>(), counts = List.filled(levels.size, Size(0))

  // A cell holds the error that's carried to it, and after its turn, whatever it didn't pass on.
  var errors = List.filled(picture.shades.size, i128(0))
  for cell, input in picture.shades {
    invariant choices.size == cell and are_counts_of(counts, choices)
    invariant every item, count in counts { count <= stocks[item] }
    invariant counts.sum() == picture.shades[..cell].count(shade => shade is not none)
    invariant every done, choice in choices { suits(picture.shades[done], choice, levels.size) }
    invariant input_total(picture.shades[..cell]) == output_total(choices, levels) + errors.sum()
    invariant every area: List<Bool> {
      if is_sealed_off(picture, area) {
        difference_in(area, picture.shades, choices, levels) == error_in(area, errors)
      }
    }

    shade = input else {
      choices.push(none)
      continue
    }

    wanted = errors[cell] + shade
    item = nearest(wanted, levels, stocks, counts)
    choices.push(item)
    counts[item] += 1
    carry.add(edit errors, cell, i128(shade) - levels[item])
    carry.spread(edit errors, picture, kernel, cell, wanted - levels[item])
  }

  Draft { choices, counts, leftovers: errors }
}

// Returns the item that's nearest to the wanted shade, of those that haven't run out.
fn nearest(wanted: i128, levels: [Int], stocks: [Size], counts: [Size]) -> Size {
  require stocks.size == levels.size and counts.size == levels.size
  proved require any item, count in counts { count < stocks[item] }
  claim result < levels.size and counts[result] < stocks[result]

  var best: (Size, i128)? = none
  for item, level in levels {
    invariant if best is some((chosen, _)) {
      chosen < levels.size and counts[chosen] < stocks[chosen]
    }

    if counts[item] >= stocks[item] { continue }
    distance = (wanted - level).abs()
    if best is some((_, least)) and least <= distance { continue }
    best = (item, distance)
  }

  (item, _) = best else panic("no item is left")
  item
}
