// One pass over a picture, which chooses an item for each cell in reading order.

import ./carry
import ./kernel { Kernel }
import ./picture { Picture }
import ./ration { Ration }
import ./rules {
  are_counts_of, difference_in, error_in, fills, input_total, is_sealed_off, output_total, suits,
}

// A pattern whose items are positions in the palette.
pub data Draft { choices: List<Size?>, counts: List<Size>, leftovers: List<i128> }

// The draft fills the picture, its counts are right, and it balances, overall and in sealed areas.
pub spec fn Draft.accounts_for(self, picture: Picture, levels: [Int]) -> Bool {
  fills(picture, @choices, levels.size)
    and @counts.size == levels.size
    and are_counts_of(@counts, @choices)
    and @leftovers.size == picture.shades.size
    and input_total(picture.shades) == output_total(@choices, levels) + @leftovers.sum()
    and every area: List<Bool> {
      if is_sealed_off(picture, area) {
        difference_in(area, picture.shades, @choices, levels) == error_in(area, @leftovers)
      }
    }
}

pub fn Draft.cells_with(self, item: Size) -> List<Size> {
  var cells = List<Size>()
  for cell, choice in @choices {
    if choice == item { cells.push(cell) }
  }

  cells
}

// `targets` has the shade that each cell aims for, and `levels` has the shade of each item.
pub fn sweep(
  picture: Picture,
  targets: [Int?],
  levels: [Int],
  rations: [Ration],
  kernel: Kernel,
) -> Draft {
  require rations.size == levels.size
  proved require rations.sum(ration => ration.limit) >= picture.items_needed()
  claim result.accounts_for(picture, levels)
  claim every item, count in result.counts { count <= rations[item].limit }

  var choices = List<Size?>(), counts = List.filled(levels.size, Size(0))

  // A cell holds the error that's carried to it, and after its turn, whatever it didn't pass on.
  var errors = List.filled(picture.shades.size, i128(0))
  for cell, input in picture.shades {
    invariant choices.size == cell and are_counts_of(counts, choices)
    invariant every item, count in counts { count <= rations[item].limit }
    invariant counts.sum() == picture.shades[..cell].count(shade => shade is not none)
    invariant every done, choice in choices { suits(picture.shades[done], choice, levels.size) }
    invariant input_total(picture.shades[..cell]) == output_total(choices, levels) + errors.sum()
    invariant every area: List<Bool> {
      if is_sealed_off(picture, area) {
        difference_in(area, picture.shades, choices, levels) == error_in(area, errors)
      }
    }

    shade = input else {
      choices.push(none)
      continue
    }

    target = targets[cell] else panic("only a masked cell has no target")
    wanted = errors[cell] + target
    item = nearest(wanted, levels, rations, counts, cell)
    choices.push(item)
    counts[item] += 1
    carry.add(edit errors, cell, i128(shade) - levels[item])
    carry.spread(edit errors, picture, kernel, cell, wanted - levels[item])
  }

  Draft { choices, counts, leftovers: errors }
}

// Returns the item that's nearest to the wanted shade, of those that are due. If none is due, it
// takes one early, but never one that has run out.
fn nearest(wanted: i128, levels: [Int], rations: [Ration], counts: [Size], cell: Size) -> Size {
  require rations.size == levels.size and counts.size == levels.size
  proved require any item, count in counts { count < rations[item].limit }
  claim result < levels.size and counts[result] < rations[result].limit

  var best: (Size, (Bool, i128))? = none
  for item, level in levels {
    invariant if best is some((chosen, _)) {
      chosen < levels.size and counts[chosen] < rations[chosen].limit
    }

    if counts[item] >= rations[item].limit { continue }
    rank = (not rations[item].is_due(counts[item], cell), (wanted - level).abs())
    if best is some((_, least)) and least <= rank { continue }
    best = (item, rank)
  }

  (item, _) = best else panic("no item is left")
  item
}
