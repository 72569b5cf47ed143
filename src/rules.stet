// The terms that the package's claims are written in. Each choice is a position in the palette,
// whose shades are `levels`, or none for a cell that gets no item. Here and everywhere else,
// `spare` is what the pins leave of each stock.

import ./picture { Picture }

// Each cell has one of the palette's items, except that a masked cell has none.
pub spec fn fills(picture: Picture, choices: [Size?], palette_size: Int) -> Bool {
  choices.size == picture.shades.size
    and every cell, choice in choices { suits(picture.shades[cell], choice, palette_size) }
}

pub spec fn suits(shade: Int?, choice: Size?, palette_size: Int) -> Bool {
  if choice is some(item) { shade is not none and item < palette_size } else { shade is none }
}

pub spec fn are_counts_of(counts: [Size], choices: [Size?]) -> Bool {
  every item, count in counts { count == choices.count(choice => choice == item) }
}

// The position that a cell is pinned to, unless it's masked.
pub spec fn pinned_to(picture: Picture, cell: Int) -> Int? {
  if 0 <= cell < picture.shades.size { picture.pin_of(cell)?.swatch } else { none }
}

// Each of these choices that's for a pinned cell is its swatch.
pub spec fn follows_pins(picture: Picture, choices: [Size?]) -> Bool {
  every cell, choice in choices {
    if pinned_to(picture, cell) is some(swatch) { choice is some(item) and item == swatch }
  }
}

pub spec fn is_pinned_outside(picture: Picture, cell: Int, palette_size: Int) -> Bool {
  pinned_to(picture, cell) is some(swatch) and not (0 <= swatch < palette_size)
}

// How many of the cells before `end` are pinned to this item.
pub spec fn pins_before(picture: Picture, end: Int, item: Int) -> Int {
  range_list(0, end).count(cell => pinned_to(picture, cell) == item)
}

pub spec fn pin_count(picture: Picture, item: Int) -> Int {
  pins_before(picture, picture.shades.size, item)
}

// A free cell is one that's neither masked nor pinned.
pub spec fn is_free(picture: Picture, cell: Int) -> Bool {
  0 <= cell < picture.shades.size
    and picture.shades[cell] is not none
    and pinned_to(picture, cell) is none
}

// A row is whole if none of its cells is left to choose.
pub spec fn is_whole_row(picture: Picture, y: Int) -> Bool {
  every cell in y * picture.width..(y + 1) * picture.width { not is_free(picture, cell) }
}

pub spec fn is_in_kept_row(picture: Picture, cell: Int) -> Bool {
  picture.width > 0
    and 0 <= cell < picture.shades.size
    and picture.pin_of(cell)?.kind == :kept
    and is_whole_row(picture, cell / picture.width)
}

// The picture is the earlier one with one or more whole rows kept.
pub spec fn adds_kept_rows(earlier: Picture, picture: Picture) -> Bool {
  earlier.is_repinning_of(picture)
    and (any cell in 0..picture.shades.size { earlier.pin_of(cell) != picture.pin_of(cell) })
    and every cell in 0..picture.shades.size {
      earlier.pin_of(cell) == picture.pin_of(cell)
        or (earlier.pin_of(cell) is none and is_in_kept_row(picture, cell))
    }
}

// `restored` is the earlier picture's spare stock, if this one's is `spare`.
pub spec fn restores(restored: [Int], spare: [Int], earlier: Picture, picture: Picture) -> Bool {
  restored.size == spare.size
    and restored.sum() >= free_count(earlier)
    and every item, stock in spare {
      stock <= restored[item]
        and restored[item] + pin_count(earlier, item) == stock + pin_count(picture, item)
    }
}

pub spec fn free_before(picture: Picture, end: Int) -> Int {
  range_list(0, end).count(cell => is_free(picture, cell))
}

pub spec fn free_count(picture: Picture) -> Int { free_before(picture, picture.shades.size) }

// These are the counts of the choices that aren't pinned.
pub spec fn are_free_counts_of(counts: [Size], picture: Picture, choices: [Size?]) -> Bool {
  every item, count in counts { count == times_chosen(picture, choices, item) }
}

pub spec fn is_within(counts: [Size], spare: [Int]) -> Bool {
  counts.size == spare.size and every item, count in counts { count <= spare[item] }
}

// Each item is assumed to have its real stock, or if that's short, at most as many as are `wanted`.
pub spec fn may_assume(assumed: [Size], spare: [Int], wanted: [Size]) -> Bool {
  assumed.size == spare.size
    and wanted.size == spare.size
    and every item, stock in spare { stock <= assumed[item] <= max(stock, wanted[item]) }
}

pub spec fn input_total(shades: [Int?]) -> Int { shades.sum(shade => shade else 0) }

pub spec fn output_total(choices: [Size?], levels: [Int]) -> Int {
  choices.sum(choice => output_shade(choice, levels))
}

pub spec fn output_shade(choice: Size?, levels: [Int]) -> Int {
  if choice is some(item) { levels.get(item) else 0 } else { 0 }
}

// An area is any set of cells, and has `true` at each of their positions.
pub spec fn is_in(area: [Bool], cell: Int) -> Bool { area.get(cell) == true }

// Every edge between a cell in the area and a cell outside it is sealed. In the round, the joins
// are edges too.
pub spec fn is_sealed_off(picture: Picture, area: [Bool]) -> Bool {
  every y in 0..picture.height {
    every x in 0..picture.width { has_no_leak_at(picture, area, x, y) }
  }
}

pub spec fn has_no_leak_at(picture: Picture, area: [Bool], x: Int, y: Int) -> Bool {
  cell = y * picture.width + x
  is_open_right = x + 1 < picture.width and not picture.is_sealed_right_of(x, y)
  is_open_below = y + 1 < picture.height and not picture.is_sealed_below(x, y)
  is_open_at_join = picture.is_round
    and x + 1 == picture.width
    and y + 1 < picture.height
    and not picture.is_sealed_at_join(y)
  (not (is_open_right or is_open_at_join) or is_in(area, cell) == is_in(area, cell + 1))
    and (not is_open_below or is_in(area, cell) == is_in(area, cell + picture.width))
}

// In the round, the edge between the cell at this position and the next is sealed.
pub spec fn is_sealed_from_next(picture: Picture, cell: Int) -> Bool {
  if not (0 <= cell < picture.shades.size) { return false }
  (x, y) = (cell % picture.width, cell / picture.width)
  if x + 1 == picture.width {
    picture.is_sealed_at_join(y)
  } else {
    picture.is_sealed_right_of(x, y)
  }
}

pub spec fn is_sealed_from_row_below(picture: Picture, cell: Int) -> Bool {
  0 <= cell < picture.shades.size
    and picture.is_sealed_below(cell % picture.width, cell / picture.width)
}

// In the round, no seal stops a share between these cells. Either column may be beyond a side.
pub spec fn has_open_way(picture: Picture, x: Int, y: Int, to_x: Int, to_y: Int) -> Bool {
  (from, to) = (y * picture.width + x, to_y * picture.width + to_x)
  has_open_rectangle(picture, x, y, to_x, to_y)
    and (picture.height > 1 or has_open_right_edges(picture, min(from, to), max(from, to)))
}

// No edge is sealed inside the rectangle, which goes on across the join.
pub spec fn has_open_rectangle(picture: Picture, x: Int, y: Int, to_x: Int, to_y: Int) -> Bool {
  (left, right, top, bottom) = (min(x, to_x), max(x, to_x), min(y, to_y), max(y, to_y))
  every row in top..=bottom {
    (first, last) = (row * picture.width + left, row * picture.width + right)
    has_open_right_edges(picture, first, last)
      and (row == bottom or has_open_lower_edges(picture, first, last))
  }
}

pub spec fn has_open_right_edges(picture: Picture, first: Int, last: Int) -> Bool {
  every cell in first..last { not is_sealed_from_next(picture, cell) }
}

pub spec fn has_open_lower_edges(picture: Picture, first: Int, last: Int) -> Bool {
  every cell in first..=last { not is_sealed_from_row_below(picture, cell) }
}

pub spec fn error_in(area: [Bool], errors: [i128]) -> Int {
  range_list(0, errors.size).sum(cell => if is_in(area, cell) { errors[cell] } else { 0 })
}

// The area's input total minus its output total, over the cells that have been chosen.
pub spec fn difference_in(area: [Bool], shades: [Int?], choices: [Size?], levels: [Int]) -> Int {
  if choices.is_empty() { return 0 }
  cell = choices.size - 1
  input = if cell < shades.size { shades[cell] else 0 } else { 0 }
  difference_in(area, shades, choices[..cell], levels)
    + if is_in(area, cell) { input - output_shade(choices[cell], levels) } else { 0 }
}

// Wherever the item changes within a stretch, the first item has had a whole run and there's room
// for another, unless the spare stock has run out right there.
pub spec fn keeps_runs(picture: Picture, choices: [Size?], spare: [Int], min_run: Int) -> Bool {
  every last in 0..choices.size - 1 {
    if stretch_goes_on(picture, last) and choices[last] != choices[last + 1] {
      (ends_whole_run(picture, choices, last, min_run) and has_room(picture, last + 1, min_run))
        or runs_out(picture, choices[..last + 1], spare, min_run)
    }
  }
}

// The last of these choices uses up its item, and no other item could have done better, because
// each one is limited and has too few left for a run. Near the end of a stretch, a run may have to
// be almost twice as long, to take up the slack.
pub spec fn runs_out(picture: Picture, choices: [Size?], spare: [Int], min_run: Int) -> Bool {
  longest = 2 * min_run - 1
  enough = if has_room(picture, choices.size, longest) { min_run } else { longest }
  choices.size > 0 and every item, stock in spare {
    left = stock - times_chosen(picture, choices, item)
    stock < picture.items_needed()
      and left < enough
      and (choices[choices.size - 1] != item or left <= 0)
  }
}

// How many of these choices are this item, apart from its pins.
pub spec fn times_chosen(picture: Picture, choices: [Size?], item: Int) -> Int {
  choices.count(choice => choice == item) - pins_before(picture, choices.size, item)
}

pub spec fn stretch_goes_on(picture: Picture, cell: Int) -> Bool {
  0 <= cell < picture.shades.size and picture.stretch_goes_on_after(cell)
}

pub spec fn ends_whole_run(picture: Picture, choices: [Size?], last: Int, length: Int) -> Bool {
  first = last + 1 - length
  0 <= first and last < choices.size and every cell in first..last {
    stretch_goes_on(picture, cell) and choices[cell] == choices[last]
  }
}

pub spec fn has_room(picture: Picture, first: Int, length: Int) -> Bool {
  every cell in first..first + length - 1 { stretch_goes_on(picture, cell) }
}
