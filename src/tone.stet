// Fits a picture's shades to what the stock can show.
//
// Carried error only helps if some later cell can make up for it. Where the picture is darker or
// lighter than any mix of the stock, error would pile up and smear over whatever comes next. So
// each cell aims for a shade that's within reach, and the difference is left over in that cell.

import ./choose { RunLength }
import ./diffusion { ideal_targets }
import ./kept
import ./kernel { Kernel }
import ./picture { Picture }
import ./reach
import ./turns { Wish, take_turns }

// What a sweep's cells aim for, and how much of their error they pass on.
pub data Aims {
  // The shade that each cell's item is chosen to match.
  targets: List<Int?>,
  // What's added to each cell's error once it's been chosen. With none listed, nothing is.
  write_offs: List<i128> = [],
  // Any error beyond this is left over in its cell.
  error_limit: i128? = none,
}

// Returns the error that a cell passes on, if it missed its target by this much.
pub fn Aims.passed_on(self, cell: Size, miss: i128) -> i128 {
  error = miss + (@write_offs.get(cell) else 0)
  if @error_limit is some(limit) { error.clamp(-limit, limit) } else { error }
}

// Returns the shade that each cell should aim for when there are no limits. A painted cell aims for
// its swatch, so it only misses by the error that's carried to it.
pub fn own_targets(picture: Picture, levels: [Int]) -> List<Int?> {
  claim result == ideal_targets(picture, levels)

  var targets = reach.in_range(picture.shades, levels)
  for cell, edit target in targets {
    if picture.pin_of(cell) is some(pin) and pin.kind is :painted { target = levels[pin.swatch] }
  }

  targets
}

// Returns the aims for when the spare stock doesn't cover `ideal`, the choices that are made with
// no limits. If any cell is kept, `unkept` has those that are made with no kept pins either.
pub fn fit(
  picture: Picture,
  ideal: [Size?],
  unkept: [Size?]?,
  levels: [Int],
  spare: [Size],
  kernel: Kernel,
  min_run: RunLength,
) -> Aims {
  moves = unpinned_moves(picture, ideal, levels, spare)
  var write_offs = if unkept is some(choices) {
    kept.write_offs(picture, choices, levels, spare)
  } else {
    List.filled(picture.shades.size, i128(0))
  }

  var targets = own_targets(picture, levels)
  wishes = find_wishes(picture, targets, moves, unkept else ideal, levels)
  for cell, entry in wishes {
    if entry is some(wish) { targets[cell] = wish.aim }
  }

  // A cell that takes a turn still measures its error from its aim.
  for (cell, target) in take_turns(picture, wishes, levels, spare, kernel, min_run) {
    aim = replace(edit targets[cell], target) else panic("only a masked cell has no target")
    write_offs[cell] = i128(aim) - target
  }

  Aims { targets, write_offs, error_limit: error_limit(levels, min_run) }
}

// Returns how far each unpinned cell's shade moves, and 0 for every other cell.
fn unpinned_moves(picture: Picture, ideal: [Size?], levels: [Int], spare: [Size]) -> List<i128> {
  shades = reach.only(picture.shades, cell => picture.pin_of(cell) is none)
  var moves = reach.moves(shades, levels, spare)

  // Error that's lost calls for no items, so the shades can overstate a shortage. It's never worse
  // than that of the ideal pattern itself.
  shown = reach.shown(ideal, levels, cell => picture.pin_of(cell) is none)
  reach.cap_total(edit moves, most: reach.moves(shown, levels, spare))
  moves
}

// Returns each cell's wish, or none if it's masked or pinned. `unkept` has the choices that are
// made with no limits and no kept pins.
fn find_wishes(
  picture: Picture,
  targets: [Int?],
  moves: [i128],
  unkept: [Size?],
  levels: [Int],
) -> List<Wish?> {
  List.filled_by(targets.size, cell => {
    if picture.pin_of(cell) is not none { return none }
    own = try targets[cell]
    some(Wish { own, aim: Int(moves[cell] + own), ideal: levels[try unkept[cell]] })
  })
}

// Returns the most error that a cell may pass on. Rationing can give an area fewer of an item than
// its targets need, so they don't rule out a pile-up. This leaves room for a whole run of the
// darkest item in place of the lightest.
fn error_limit(levels: [Int], min_run: RunLength) -> i128? {
  (i128(try levels.max()) - try levels.min()) * min_run
}
