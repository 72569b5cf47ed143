// Fits a picture's shades to what the stock can show.
//
// Carried error only helps if some later cell can make up for it. Where the picture is darker or
// lighter than any mix of the stock, error would pile up and smear over whatever comes next. So
// each cell aims for a shade that's within reach, and the difference is left over in that cell.

import ./carry
import ./choose { RunLength }
import ./diffusion { ideal_targets }
import ./kernel { Kernel }
import ./picture { Picture, PinKind }
import ./reach
import ./turns { Wish, take_turns }

// What a sweep's cells aim for, and how much of their error they pass on.
pub data Aims {
  // The shade that each cell's item is chosen to match.
  targets: List<Int?>,
  // What's added to each cell's error once it's been chosen. With none listed, nothing is.
  write_offs: List<i128> = [],
  // Any error beyond this is left over in its cell.
  error_limit: i128? = none,
}

// Returns the error that a cell passes on, if it missed its target by this much.
pub fn Aims.passed_on(self, cell: Size, miss: i128) -> i128 {
  error = miss + (@write_offs.get(cell) else 0)
  if @error_limit is some(limit) { error.clamp(-limit, limit) } else { error }
}

// Returns the shade that each cell should aim for when there are no limits. A painted cell aims for
// its swatch, so it only misses by the error that's carried to it.
pub fn own_targets(picture: Picture, levels: [Int]) -> List<Int?> {
  claim result == ideal_targets(picture, levels)

  var targets = reach.in_range(picture.shades, levels)
  for cell, edit target in targets {
    if picture.pin_of(cell) is some(pin) and pin.kind is :painted { target = levels[pin.swatch] }
  }

  targets
}

// Returns the aims for when the stocks don't cover `ideal`, the choices that are made with no
// limits. `unkept` has those that are made with no kept pins either, and `spare` is what the pins
// leave of each stock.
pub fn fit(
  picture: Picture,
  ideal: [Size?],
  unkept: [Size?],
  levels: [Int],
  spare: [Size],
  kernel: Kernel,
  min_run: RunLength,
) -> Aims {
  var amounts = reach.moves(pinned_as(picture, picture.shades, [none]), levels, spare)

  // Error that's lost calls for no items, so the shades can overstate a shortage. It's never worse
  // than that of the ideal pattern itself.
  shortfalls = reach.moves(pinned_as(picture, shown(ideal, levels), [none]), levels, spare)
  reach.cap_total(edit amounts, shortfalls)

  if picture.has_kept_pins() {
    is_whole = picture.whole_rows()
    is_any_kept_in_part = any cell in 0..amounts.size {
      picture.pin_of(cell)?.kind == :kept and not is_whole[cell / picture.width]
    }

    if is_any_kept_in_part { move_kept(edit amounts, picture, unkept, levels, spare) }
    settle_whole_rows(edit amounts, picture, is_whole, unkept, levels)
  }

  var targets = own_targets(picture, levels)
  unhindered = if picture.has_kept_pins() { unkept } else { ideal }
  wishes = List.filled_by(targets.size, cell => {
    if picture.pin_of(cell) is not none { return none }
    own = try targets[cell]
    some(Wish { own, aim: Int(amounts[cell] + own), ideal: levels[try unhindered[cell]] })
  })

  var leaky = List<Size>()
  for cell, entry in wishes {
    wish = entry else continue
    (targets[cell], amounts[cell]) = (wish.aim, 0)
    if carry.loses_error(picture, kernel, cell) { leaky.push(cell) }
  }

  // A cell that takes a turn still measures its error from its aim.
  for (cell, target) in take_turns(picture, leaky, wishes, levels, spare, min_run) {
    aim = replace(edit targets[cell], target) else panic("only a masked cell has no target")
    amounts[cell] = i128(aim) - target
  }

  Aims { targets, write_offs: amounts, error_limit: error_limit(levels, min_run) }
}

// Sets the amounts of the kept cells. Work that was made with short stock is far from its shades,
// and its error would pile up and draw a stripe of the scarce item below it. So these cells move as
// if their items were still to be chosen.
fn move_kept(
  edit amounts: [i128],
  picture: Picture,
  unkept: [Size?],
  levels: [Int],
  spare: [Size],
) {
  var held = List.filled(levels.size, Size(0))
  for cell in 0..amounts.size {
    if picture.pin_of(cell) is some(pin) and pin.kind is :kept { held[pin.swatch] += 1 }
  }

  stocks = List.filled_by(levels.size, item => Size(spare[item] + held[item]))
  var own = reach.moves(pinned_as(picture, picture.shades, [none, :kept]), levels, stocks)
  for cell, edit amount in own {
    if picture.pin_of(cell) is none { amount = 0 }
  }

  // They move no further than their items are from those that they'd get with no limits, since work
  // that was made before the shortage has nothing to pile up.
  shortfalls = reach.moves(pinned_as(picture, shown(unkept, levels), [:kept]), levels, held)
  reach.cap_total(edit own, shortfalls)

  for cell, amount in own { amounts[cell] += amount }
}

// Moving is only right on the whole, and what it misses over many rows would spill below them. So
// in a whole row, a kept cell passes on just the error that it would with no limits, unkept.
fn settle_whole_rows(
  edit amounts: [i128],
  picture: Picture,
  is_whole: [Bool],
  unkept: [Size?],
  levels: [Int],
) {
  for cell, choice in unkept {
    (some(item), some(pin)) = (choice, picture.pin_of(cell)) else continue
    if pin.kind is :kept and is_whole[cell / picture.width] {
      amounts[cell] = i128(levels[pin.swatch]) - levels[item]
    }
  }
}

fn shown(choices: [Size?], levels: [Int]) -> List<Int?> {
  choices.map(choice => choice.map(item => levels[item]))
}

// Returns the shades of just the cells that have these kinds of pin, where none is for no pin.
fn pinned_as(picture: Picture, shades: [Int?], kinds: [PinKind?]) -> List<Int?> {
  List.filled_by(shades.size, cell => {
    if kinds.has(picture.pin_of(cell)?.kind) { shades[cell] } else { none }
  })
}

// Returns the most error that a cell may pass on. Rationing can give an area fewer of an item than
// its targets need, so they don't rule out a pile-up. This leaves room for a whole run of the
// darkest item in place of the lightest.
fn error_limit(levels: [Int], min_run: RunLength) -> i128? {
  (i128(try levels.max()) - try levels.min()) * min_run
}
