// Moves error from one cell to others. No other code does.

import ./diffusion { can_reach_around, gain, moved }
import ./kernel { Kernel, Share }
import ./picture { Picture }
import ./rules {
  error_in, has_no_leak_at, has_open_rectangle, has_open_right_edges, is_in, is_sealed_from_next,
  is_sealed_from_row_below, is_sealed_off,
}

// Passes `error` from a cell to its neighbors. A share that can't be delivered stays in the cell.
pub fn spread(edit errors: [i128], picture: Picture, kernel: Kernel, cell: Size, error: i128) {
  require cell < errors.size and errors.size == picture.shades.size
  claim errors.sum() == (old errors).sum()
  claim every area: List<Bool> {
    if is_sealed_off(picture, area) { error_in(area, errors) == error_in(area, old errors) }
  }

  claim every other, held in errors {
    held == (old errors)[other] + moved(picture, kernel, cell, error, kernel.shares.size, other)
  }

  spec var done = 0
  (x, y) = (cell % picture.width, cell / picture.width)
  kernel.split(error, (share, amount) => {
    invariant every other, held in errors {
      held == (old errors)[other] + moved(picture, kernel, cell, error, done, other)
    }

    prove done < kernel.shares.size and share == kernel.shares[done]
    prove amount == kernel.part(error, done + 1) - kernel.part(error, done)
    transfer(edit errors, picture, x, y, x + share.right, y + share.down, amount)
    spec done += 1
  })
}

// Whether the table, a mask or a seal keeps some of this cell's error from being passed on. A share
// that falls off the picture is judged by its mirror image, so that a cell at an edge is treated
// like its neighbors, unless the picture is too thin for that too.
pub fn loses_error(picture: Picture, kernel: Kernel, cell: Size) -> Bool {
  (x, y) = (cell % picture.width, cell / picture.width)
  kernel.shares.sum(share => share.weight) < kernel.divisor or kernel.shares.any(share => {
    if picture.is_round { return is_lost_around(picture, x, y, share) }

    to_x = if 0 <= x + share.right < picture.width { x + share.right } else { x - share.right }
    to_y = if y + share.down < picture.height { y + share.down } else { y - share.down }
    not can_deliver(picture, x, y, to_x, to_y)
  })
}

// In the round, a share can only fall off the end, and its mirror image goes as far back.
fn is_lost_around(picture: Picture, x: Int, y: Int, share: Share) -> Bool {
  step = share.down * picture.width + share.right
  sign = if picture.position(x, y) + step < picture.shades.size { 1 } else { -1 }
  step <= 0 or not is_reachable_around(picture, x, y, x + sign * share.right, y + sign * share.down)
}

// This runs for every share, and as a call it would make flat pictures 3% slower.
inline fn can_deliver(picture: Picture, x: Int, y: Int, to_x: Int, to_y: Int) -> Bool {
  require picture.has_cell(x, y)

  if picture.is_round {
    // In a very narrow piece, a share can come round to a cell that's already been chosen.
    is_ahead = to_y * picture.width + to_x > picture.position(x, y)
    return is_ahead and is_reachable_around(picture, x, y, to_x, to_y)
  }

  picture.shade_at(to_x, to_y) is not none and picture.is_open_between(x, y, to_x, to_y)
}

fn is_reachable_around(picture: Picture, x: Int, y: Int, to_x: Int, to_y: Int) -> Bool {
  target = to_y * picture.width + to_x
  0 <= target < picture.shades.size
    and picture.shades[target] is not none
    and picture.is_open_around(x, y, to_x, to_y)
}

fn transfer(
  edit errors: [i128],
  picture: Picture,
  x: Int,
  y: Int,
  to_x: Int,
  to_y: Int,
  amount: i128,
) {
  require picture.has_cell(x, y) and errors.size == picture.shades.size
  proved require y <= to_y
  claim errors.sum() == (old errors).sum()
  claim every area: List<Bool> {
    if is_sealed_off(picture, area) { error_in(area, errors) == error_in(area, old errors) }
  }

  claim every cell, held in errors {
    held == (old errors)[cell] + gain(picture, x, y, to_x, to_y, amount, cell)
  }

  if not can_deliver(picture, x, y, to_x, to_y) { return }

  // In the round, `to_x` may be beyond either side.
  (source, target) = (picture.position(x, y), Size(to_y * picture.width + to_x))
  prove every area: List<Bool> {
    if is_sealed_off(picture, area) { is_in(area, source) == is_in(area, target) }
  } by {
    if picture.is_round {
      share_stays_on_one_side(picture, area, x, y, to_x, to_y)
    } else {
      open_cells_are_on_one_side(picture, area, x, y, to_x, to_y)
    }
  }

  add(edit errors, source, -amount)
  add(edit errors, target, amount)
}

// Adds to one cell's error.
pub fn add(edit errors: [i128], cell: Size, amount: i128) {
  require cell < errors.size
  claim errors.sum() == (old errors).sum() + amount
  claim every area: List<Bool> {
    error_in(area, errors)
      == error_in(area, old errors) + if is_in(area, cell) { amount } else { 0 }
  }

  errors[cell] += amount
}

// The proof walks from one cell to the other, an open edge at a time.
pub proof fn open_cells_are_on_one_side(
  picture: Picture,
  area: [Bool],
  x: Int,
  y: Int,
  to_x: Int,
  to_y: Int,
) {
  require picture.has_cell(x, y) and picture.has_cell(to_x, to_y)
  require is_sealed_off(picture, area) and picture.is_open_between(x, y, to_x, to_y)
  decreases (to_x - x).abs() + (to_y - y).abs()
  claim is_in(area, y * picture.width + x) == is_in(area, to_y * picture.width + to_x)

  if x != to_x {
    next = if x < to_x { x + 1 } else { x - 1 }
    open_cells_are_on_one_side(picture, area, next, y, to_x, to_y)
  } else if y != to_y {
    next = if y < to_y { y + 1 } else { y - 1 }
    prove has_no_leak_at(picture, area, x, min(y, next))
    open_cells_are_on_one_side(picture, area, x, next, to_x, to_y)
  }
}

// The same goes for a share that's delivered in the round.
pub proof fn share_stays_on_one_side(
  picture: Picture,
  area: [Bool],
  x: Int,
  y: Int,
  to_x: Int,
  to_y: Int,
) {
  require picture.is_round and is_sealed_off(picture, area)
  require y <= to_y and can_reach_around(picture, x, y, to_x, to_y)
  claim is_in(area, y * picture.width + x) == is_in(area, to_y * picture.width + to_x)

  if picture.height > 1 {
    walk_rectangle(picture, area, x, y, to_x, to_y)
  } else {
    walk_row(picture, area, y * picture.width + x, to_y * picture.width + to_x)
  }
}

// A corner of the rectangle may be before the first cell or beyond the last. With two rows or more,
// there's still a way through it: go down if there's a cell below, and otherwise left.
proof fn walk_rectangle(picture: Picture, area: [Bool], x: Int, y: Int, to_x: Int, to_y: Int) {
  spec from = y * picture.width + x
  spec to = to_y * picture.width + to_x

  require picture.is_round and picture.height > 1 and is_sealed_off(picture, area)
  require 0 <= from < picture.shades.size and 0 <= to < picture.shades.size and y <= to_y
  require has_open_rectangle(picture, x, y, to_x, to_y)
  decreases (to_x - x).abs() + to_y - y

  claim is_in(area, from) == is_in(area, to)

  if x < to_x {
    open_edges_dont_leak(picture, area, from)
    walk_rectangle(picture, area, x + 1, y, to_x, to_y)
  } else if y < to_y and from + picture.width < picture.shades.size {
    open_edges_dont_leak(picture, area, from)
    walk_rectangle(picture, area, x, y + 1, to_x, to_y)
  } else if x > to_x {
    open_edges_dont_leak(picture, area, y * picture.width + (x - 1))
    walk_rectangle(picture, area, x - 1, y, to_x, to_y)
  }
}

proof fn walk_row(picture: Picture, area: [Bool], from: Int, to: Int) {
  require picture.is_round and is_sealed_off(picture, area)
  require 0 <= from <= to < picture.shades.size
  require has_open_right_edges(picture, from, to)
  decreases to - from

  claim is_in(area, from) == is_in(area, to)

  if from < to { walk_row(picture, area, from + 1, to) }
}

proof fn open_edges_dont_leak(picture: Picture, area: [Bool], cell: Int) {
  require picture.is_round and is_sealed_off(picture, area) and 0 <= cell < picture.shades.size
  claim if cell + 1 < picture.shades.size and not is_sealed_from_next(picture, cell) {
    is_in(area, cell) == is_in(area, cell + 1)
  }

  claim if cell + picture.width < picture.shades.size
      and not is_sealed_from_row_below(picture, cell) {
    is_in(area, cell) == is_in(area, cell + picture.width)
  }
}
