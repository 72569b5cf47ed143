// Fits a picture's shades to what the stock can show.
//
// Carried error only helps if some later cell can make up for it. Where the picture is darker or
// lighter than any mix of the stock, error would pile up and smear over whatever comes next. So
// each cell aims for a shade that's within reach, and the difference is left over in that cell.

import ./carry
import ./choose { RunLength }
import ./diffusion { clamped, ideal_targets }
import ./kernel { Kernel }
import ./picture { Picture, PinKind }
import ./turns { Wish, take_turns }

// What a sweep's cells aim for, and how much of their error they pass on.
pub data Aims {
  // The shade that each cell's item is chosen to match.
  targets: List<Int?>,
  // What's added to each cell's error once it's been chosen. With none listed, nothing is.
  write_offs: List<i128> = [],
  // Any error beyond this is left over in its cell.
  error_limit: i128? = none,
}

// Returns the error that a cell passes on, if it missed its target by this much.
pub fn Aims.passed_on(self, cell: Size, miss: i128) -> i128 {
  error = miss + (@write_offs.get(cell) else 0)
  if @error_limit is some(limit) { error.clamp(-limit, limit) } else { error }
}

// The cells whose shades are above the previous band's, up to `lightest`. If they're filled with
// the darkest items that remain, they come out too light by a total of `excess`.
data Band { lightest: Int, cells: Int, excess: i128 }

// Returns the shade that each cell should aim for when there are no limits. A painted cell aims for
// its swatch, so it only misses by the error that's carried to it.
pub fn own_targets(picture: Picture, levels: [Int]) -> List<Int?> {
  claim result == ideal_targets(picture, levels)

  var targets = in_range(picture.shades, levels)
  for cell, edit target in targets {
    if picture.pin_of(cell) is some(pin) and pin.kind is :painted { target = levels[pin.swatch] }
  }

  targets
}

fn in_range(shades: [Int?], levels: [Int]) -> List<Int?> {
  claim result == shades.map(cell => clamped(cell, levels))

  (some(darkest), some(lightest)) = (levels.min(), levels.max()) else return copy shades
  shades.map(cell => cell.map(shade => shade.clamp(darkest, lightest)))
}

// Returns the aims for when the stocks don't cover `ideal`, the choices that are made with no
// limits. `unkept` has those that are made with no kept pins either, and the stocks are those that
// the pins leave.
pub fn fit(
  picture: Picture,
  ideal: [Size?],
  unkept: [Size?],
  levels: [Int],
  stocks: [Size],
  kernel: Kernel,
  min_run: RunLength,
) -> Aims {
  var amounts = moves(pinned_as(picture, picture.shades, [none]), levels, stocks)

  // Error that's lost calls for no items, so the shades can overstate a shortage. It's never worse
  // than that of the ideal pattern itself.
  shortfalls = moves(pinned_as(picture, shown(ideal, levels), [none]), levels, stocks)
  for sign in [1, -1] {
    scale_down(edit amounts, sign, total_toward(shortfalls, sign))
  }

  if picture.has_kept_pins() {
    is_finished = picture.finished_rows()
    is_any_kept_in_part = any cell in 0..amounts.size {
      picture.pin_of(cell)?.kind == :kept and not is_finished[cell / picture.width]
    }

    if is_any_kept_in_part { move_kept(edit amounts, picture, unkept, levels, stocks) }
    settle_finished_rows(edit amounts, picture, is_finished, unkept, levels)
  }

  var targets = own_targets(picture, levels)
  unhindered = if picture.has_kept_pins() { unkept } else { ideal }
  wishes = List.filled_by(targets.size, cell => {
    if picture.pin_of(cell) is not none { return none }
    own = try targets[cell]
    some(Wish { own, aim: Int(amounts[cell] + own), ideal: levels[try unhindered[cell]] })
  })

  var leaky = List<Size>()
  for cell, entry in wishes {
    wish = entry else continue
    (targets[cell], amounts[cell]) = (wish.aim, 0)
    if carry.loses_error(picture, kernel, cell) { leaky.push(cell) }
  }

  // A cell that takes a turn still measures its error from its aim.
  for (cell, target) in take_turns(picture, leaky, wishes, levels, stocks, min_run) {
    aim = replace(edit targets[cell], target) else panic("only a masked cell has no target")
    amounts[cell] = i128(aim) - target
  }

  Aims { targets, write_offs: amounts, error_limit: error_limit(levels, min_run) }
}

// Sets the amounts of the kept cells. Work that was made with short stock is far from its shades,
// and its error would pile up and draw a stripe of the scarce item below it. So these cells move as
// if their items were still to be chosen.
fn move_kept(
  edit amounts: [i128],
  picture: Picture,
  unkept: [Size?],
  levels: [Int],
  spare: [Size],
) {
  var held = List.filled(levels.size, Size(0))
  for cell in 0..amounts.size {
    if picture.pin_of(cell) is some(pin) and pin.kind is :kept { held[pin.swatch] += 1 }
  }

  stocks = List.filled_by(levels.size, item => Size(spare[item] + held[item]))
  var own = moves(pinned_as(picture, picture.shades, [none, :kept]), levels, stocks)
  for cell, edit amount in own {
    if picture.pin_of(cell) is none { amount = 0 }
  }

  // They move no further than their items are from those that they'd get with no limits, since work
  // that was made before the shortage has nothing to pile up.
  shortfalls = moves(pinned_as(picture, shown(unkept, levels), [:kept]), levels, held)
  for sign in [1, -1] { scale_down(edit own, sign, total_toward(shortfalls, sign)) }

  for cell, amount in own { amounts[cell] += amount }
}

// Moving is only right on the whole, and what it misses over many rows would spill below them. So
// in a finished row, a kept cell passes on just the error that it would with no limits, unkept.
fn settle_finished_rows(
  edit amounts: [i128],
  picture: Picture,
  is_finished: [Bool],
  unkept: [Size?],
  levels: [Int],
) {
  for cell, choice in unkept {
    (some(item), some(pin)) = (choice, picture.pin_of(cell)) else continue
    if pin.kind is :kept and is_finished[cell / picture.width] {
      amounts[cell] = i128(levels[pin.swatch]) - levels[item]
    }
  }
}

fn shown(choices: [Size?], levels: [Int]) -> List<Int?> {
  choices.map(choice => choice.map(item => levels[item]))
}

// Returns the shades of just the cells that have these kinds of pin, where none is for no pin.
fn pinned_as(picture: Picture, shades: [Int?], kinds: [PinKind?]) -> List<Int?> {
  List.filled_by(shades.size, cell => {
    if kinds.has(picture.pin_of(cell)?.kind) { shades[cell] } else { none }
  })
}

// Adds up the sizes of the amounts that have this sign.
fn total_toward(amounts: [i128], sign: Int) -> i128 { amounts.sum(amount => max(amount * sign, 0)) }

// Shrinks the amounts that have this sign in proportion, if their sizes add up to more than `most`.
fn scale_down(edit amounts: [i128], sign: Int, most: i128) {
  total = total_toward(amounts, sign)
  if total <= most { return }

  // The running total is rounded, and not each amount, so that small ones don't round away.
  var asked: i128 = 0, given: i128 = 0
  for edit amount in amounts {
    if amount * sign <= 0 { continue }
    asked += amount
    due = asked.mul_div(most, total, :half_up) else panic("a part exceeds the total")
    amount = due - given
    given = due
  }
}

// Returns how far each shade has to move within the palette's range for the stock to show it.
fn moves(shades: [Int?], levels: [Int], stocks: [Size]) -> List<i128> {
  (before, after) = (in_range(shades, levels), in_reach(shades, levels, stocks))
  List.filled_by(shades.size, cell => {
    (some(from), some(to)) = (before[cell], after[cell]) else return 0
    i128(to) - from
  })
}

// Returns the nearest shades that the stocks can show. They must be enough to fill the picture.
// If none is short, this only brings each shade into the palette's range.
fn in_reach(shades: [Int?], levels: [Int], stocks: [Size]) -> List<Int?> {
  up = rises(shades, levels, stocks)

  // A fall is a rise with every shade inverted. Unlike negating, that can't overflow.
  inverted = shades.map(cell => cell.map(shade => ~shade))
  down = rises(inverted, levels.map(level => ~level), stocks)
  List.filled_by(shades.size, cell => shades[cell].map(shade => Int(up[cell] - down[cell] + shade)))
}

// Returns the most error that a cell may pass on. Rationing can give an area fewer of an item than
// its targets need, so they don't rule out a pile-up. This leaves room for a whole run of the
// darkest item in place of the lightest.
fn error_limit(levels: [Int], min_run: RunLength) -> i128? {
  (i128(try levels.max()) - try levels.min()) * min_run
}

// Returns how far each cell's shade has to rise for there to be enough dark items to show them all.
fn rises(shades: [Int?], levels: [Int], stocks: [Size]) -> List<i128> {
  bands = find_bands(shades, levels, stocks)

  // A band's excess seldom divides evenly, so its remainder is carried from cell to cell.
  var remainders = List.filled(bands.size, i128(0))
  shades.map(cell => {
    shade = cell else return 0
    at = bands.partition_point(band => band.lightest < shade)
    if bands[at].excess <= 0 { return 0 }
    due = remainders[at] + bands[at].excess
    remainders[at] = due % bands[at].cells
    due / bands[at].cells
  })
}

// Pairs the cells with the stock, darkest with darkest, and groups them into bands.
fn find_bands(shades: [Int?], levels: [Int], stocks: [Size]) -> List<Band> {
  var darkest_first = shades.filter_map(shade => shade)
  darkest_first.sort_by_int(shade => shade)

  var bands = List<Band>(), paired = 0
  for (level, stock) in List.filled_by(levels.size, item => (levels[item], stocks[item])).sorted() {
    for shade in darkest_first[paired..].first_items(stock) {
      add_band(edit bands, Band { lightest: shade, cells: 1, excess: i128(level) - shade })
      paired += 1
    }
  }

  bands
}

// A band that would rise at least as far as a darker one is merged with it, so that they share
// their dark items and rise together. (This is the "pool adjacent violators" algorithm.)
fn add_band(edit bands: List<Band>, band: Band) {
  var merged = band
  while bands.last() is some(darker)
      and darker.excess * merged.cells <= merged.excess * darker.cells {
    merged.cells += darker.cells
    merged.excess += darker.excess
    _ = bands.pop()
  }

  bands.push(merged)
}
