// Why a share that's delivered never leaves a sealed area, or enters one.

import ./diffusion { can_reach }
import ./picture { Picture }
import ./rules {
  has_no_leak_at, has_open_rectangle, has_open_right_edges, is_in, is_sealed_from_next,
  is_sealed_from_row_below, is_sealed_off,
}

// The proof walks from one cell to the other, an open edge at a time.
pub proof fn share_stays_on_one_side(
  picture: Picture,
  area: [Bool],
  x: Int,
  y: Int,
  to_x: Int,
  to_y: Int,
) {
  require is_sealed_off(picture, area)
  require y <= to_y and can_reach(picture, x, y, to_x, to_y)
  claim is_in(area, y * picture.width + x) == is_in(area, to_y * picture.width + to_x)

  if not picture.is_round {
    walk_flat(picture, area, x, y, to_x, to_y)
  } else if picture.height > 1 {
    walk_rectangle(picture, area, x, y, to_x, to_y)
  } else {
    walk_row(picture, area, y * picture.width + x, to_y * picture.width + to_x)
  }
}

proof fn walk_flat(picture: Picture, area: [Bool], x: Int, y: Int, to_x: Int, to_y: Int) {
  require picture.has_cell(x, y) and picture.has_cell(to_x, to_y)
  require is_sealed_off(picture, area) and picture.is_open_between(x, y, to_x, to_y)
  decreases (to_x - x).abs() + (to_y - y).abs()
  claim is_in(area, y * picture.width + x) == is_in(area, to_y * picture.width + to_x)

  if x != to_x {
    next = if x < to_x { x + 1 } else { x - 1 }
    walk_flat(picture, area, next, y, to_x, to_y)
  } else if y != to_y {
    next = if y < to_y { y + 1 } else { y - 1 }
    prove has_no_leak_at(picture, area, x, min(y, next))
    walk_flat(picture, area, x, next, to_x, to_y)
  }
}

// A corner of the rectangle may be before the first cell or beyond the last. With two rows or more,
// there's still a way through it: go down if there's a cell below, and otherwise left.
proof fn walk_rectangle(picture: Picture, area: [Bool], x: Int, y: Int, to_x: Int, to_y: Int) {
  spec from = y * picture.width + x
  spec to = to_y * picture.width + to_x

  require picture.is_round and picture.height > 1 and is_sealed_off(picture, area)
  require 0 <= from < picture.shades.size and 0 <= to < picture.shades.size and y <= to_y
  require has_open_rectangle(picture, x, y, to_x, to_y)
  decreases (to_x - x).abs() + to_y - y

  claim is_in(area, from) == is_in(area, to)

  if x < to_x {
    open_edges_dont_leak(picture, area, from)
    walk_rectangle(picture, area, x + 1, y, to_x, to_y)
  } else if y < to_y and from + picture.width < picture.shades.size {
    open_edges_dont_leak(picture, area, from)
    walk_rectangle(picture, area, x, y + 1, to_x, to_y)
  } else if x > to_x {
    open_edges_dont_leak(picture, area, y * picture.width + (x - 1))
    walk_rectangle(picture, area, x - 1, y, to_x, to_y)
  }
}

proof fn walk_row(picture: Picture, area: [Bool], from: Int, to: Int) {
  require picture.is_round and is_sealed_off(picture, area)
  require 0 <= from <= to < picture.shades.size
  require has_open_right_edges(picture, from, to)
  decreases to - from

  claim is_in(area, from) == is_in(area, to)

  if from < to { walk_row(picture, area, from + 1, to) }
}

proof fn open_edges_dont_leak(picture: Picture, area: [Bool], cell: Int) {
  require picture.is_round and is_sealed_off(picture, area) and 0 <= cell < picture.shades.size
  claim if cell + 1 < picture.shades.size and not is_sealed_from_next(picture, cell) {
    is_in(area, cell) == is_in(area, cell + 1)
  }

  claim if cell + picture.width < picture.shades.size
      and not is_sealed_from_row_below(picture, cell) {
    is_in(area, cell) == is_in(area, cell + picture.width)
  }
}
