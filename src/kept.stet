// Decides how much of their error kept cells pass on, when stock is short.
//
// Work that was made with short stock is far from its shades. If it passed all of that on, the
// error would pile up and draw a stripe of the scarce item below it.

import ./picture { Picture }
import ./reach

// Returns what's added to each kept cell's error, and 0 for every other cell. `unkept` has the
// choices that are made with no limits and no kept pins.
pub fn write_offs(picture: Picture, unkept: [Size?], levels: [Int], spare: [Size]) -> List<i128> {
  is_whole = picture.whole_rows()
  var write_offs = List.filled(unkept.size, i128(0)), in_part_rows = List<Size>()
  for cell, choice in unkept {
    (some(item), some(pin)) = (choice, picture.pin_of(cell)) else continue
    if pin.kind is not :kept { continue }

    // In a whole row, a cell passes on just the error that it would with no limits, unkept. Moving
    // is only right on average, and what it misses over many rows would spill below them.
    if is_whole[cell / picture.width] {
      write_offs[cell] = i128(levels[pin.swatch]) - levels[item]
    } else {
      in_part_rows.push(cell)
    }
  }

  // In a row that's only kept in part, a cell moves as its unpinned neighbors do.
  if not in_part_rows.is_empty() {
    moves = kept_moves(picture, unkept, levels, spare)
    for cell in in_part_rows { write_offs[cell] = moves[cell] }
  }

  write_offs
}

// Returns how far each kept cell's shade would move if its item were still to be chosen.
fn kept_moves(picture: Picture, unkept: [Size?], levels: [Int], spare: [Size]) -> List<i128> {
  var held = List.filled(levels.size, Size(0))
  for cell in 0..unkept.size {
    if picture.pin_of(cell) is some(pin) and pin.kind is :kept { held[pin.swatch] += 1 }
  }

  // The kept cells give their items back, and share the stock with the unpinned ones.
  restored = List.filled_by(levels.size, item => Size(spare[item] + held[item]))
  shades = reach.only(picture.shades, cell => picture.pin_of(cell)?.kind != :painted)
  var moves = reach.moves(shades, levels, restored)
  for cell, edit move in moves {
    if not picture.is_kept(cell) { move = 0 }
  }

  // They move no further than their items are from those that they'd get with no limits, since work
  // that was made before the shortage has nothing to pile up.
  shown = reach.shown(unkept, levels, cell => picture.is_kept(cell))
  reach.cap_total(edit moves, most: reach.moves(shown, levels, held))
  moves
}
