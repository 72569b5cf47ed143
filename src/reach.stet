// Works out how far shades have to move to be within reach of a stock. A cell whose shade is none
// takes no part.

import ./diffusion { clamped }

// Returns the shades of just the cells that are to take part.
pub fn only(shades: [Int?], takes_part: fn(Size) -> Bool) -> List<Int?> {
  List.filled_by(shades.size, cell => if takes_part(cell) { shades[cell] } else { none })
}

// Returns the shades of the items that those cells were given.
pub fn shown(choices: [Size?], levels: [Int], takes_part: fn(Size) -> Bool) -> List<Int?> {
  List.filled_by(choices.size, cell => {
    if takes_part(cell) { choices[cell].map(item => levels[item]) } else { none }
  })
}

// Brings each shade into the palette's range.
pub fn in_range(shades: [Int?], levels: [Int]) -> List<Int?> {
  claim result == shades.map(cell => clamped(cell, levels))

  (some(darkest), some(lightest)) = (levels.min(), levels.max()) else return copy shades
  shades.map(cell => cell.map(shade => shade.clamp(darkest, lightest)))
}

// Returns how far each shade has to move within the palette's range for the stock to show it.
pub fn moves(shades: [Int?], levels: [Int], stocks: [Size]) -> List<i128> {
  (before, after) = (in_range(shades, levels), in_reach(shades, levels, stocks))
  List.filled_by(shades.size, cell => {
    (some(from), some(to)) = (before[cell], after[cell]) else return 0
    i128(to) - from
  })
}

// Returns the nearest shades that the stocks can show. They must be enough to fill the picture.
// If none is short, this only brings each shade into the palette's range.
fn in_reach(shades: [Int?], levels: [Int], stocks: [Size]) -> List<Int?> {
  up = rises(shades, levels, stocks)

  // A fall is a rise with every shade inverted. Unlike negating, that can't overflow.
  inverted = shades.map(cell => cell.map(shade => ~shade))
  down = rises(inverted, levels.map(level => ~level), stocks)
  List.filled_by(shades.size, cell => shades[cell].map(shade => Int(up[cell] - down[cell] + shade)))
}

// Returns how far each cell's shade has to rise for there to be enough dark items to show them all.
fn rises(shades: [Int?], levels: [Int], stocks: [Size]) -> List<i128> {
  bands = find_bands(shades, levels, stocks)

  // A band's excess seldom divides evenly, so its remainder is carried from cell to cell.
  var remainders = List.filled(bands.size, i128(0))
  shades.map(cell => {
    shade = cell else return 0
    at = bands.partition_point(band => band.lightest < shade)
    if bands[at].excess <= 0 { return 0 }
    due = remainders[at] + bands[at].excess
    remainders[at] = due % bands[at].cells
    due / bands[at].cells
  })
}

// The cells whose shades are above the previous band's, up to `lightest`. If they're filled with
// the darkest items that remain, they come out too light by a total of `excess`.
data Band { lightest: Int, cells: Int, excess: i128 }

// Pairs the cells with the stock, darkest with darkest, and groups them into bands.
fn find_bands(shades: [Int?], levels: [Int], stocks: [Size]) -> List<Band> {
  var darkest_first = shades.filter_map(shade => shade)
  darkest_first.sort_by_int(shade => shade)

  var bands = List<Band>(), paired = 0
  for (level, stock) in List.filled_by(levels.size, item => (levels[item], stocks[item])).sorted() {
    for shade in darkest_first[paired..].first_items(stock) {
      add_band(edit bands, Band { lightest: shade, cells: 1, excess: i128(level) - shade })
      paired += 1
    }
  }

  bands
}

// A band that would rise at least as far as a darker one is merged with it, so that they share
// their dark items and rise together. (This is the "pool adjacent violators" algorithm.)
fn add_band(edit bands: List<Band>, band: Band) {
  var merged = band
  while bands.last() is some(darker)
      and darker.excess * merged.cells <= merged.excess * darker.cells {
    merged.cells += darker.cells
    merged.excess += darker.excess
    _ = bands.pop()
  }

  bands.push(merged)
}

// Shrinks the rises in proportion, if in all they go further than those in `most`, and likewise the
// falls.
pub fn cap_total(edit amounts: [i128], most: [i128]) {
  for sign in [1, -1] { scale_down(edit amounts, sign, total_toward(most, sign)) }
}

// Adds up the sizes of the amounts that have this sign.
fn total_toward(amounts: [i128], sign: Int) -> i128 { amounts.sum(amount => max(amount * sign, 0)) }

// Shrinks the amounts that have this sign in proportion, if their sizes add up to more than `most`.
fn scale_down(edit amounts: [i128], sign: Int, most: i128) {
  total = total_toward(amounts, sign)
  if total <= most { return }

  // The running total is rounded, and not each amount, so that small ones don't round away.
  var asked: i128 = 0, given: i128 = 0
  for edit amount in amounts {
    if amount * sign <= 0 { continue }
    asked += amount
    due = asked.mul_div(most, total, :half_up) else panic("a part exceeds the total")
    amount = due - given
    given = due
  }
}
