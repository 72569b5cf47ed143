// Decides where a cell's shares can go. Each question has one answer for a flat piece, and one for
// a piece in the round.

import ./kernel { Kernel, Share }
import ./picture { Picture }

// Whether a share from the cell at (x, y) reaches the one at (to_x, to_y). This runs for every
// share, and as a call it would make flat pictures 3% slower.
pub inline fn can_deliver(picture: Picture, x: Int, y: Int, to_x: Int, to_y: Int) -> Bool {
  require picture.has_cell(x, y)

  if picture.is_round {
    can_deliver_around(picture, x, y, to_x, to_y)
  } else {
    can_deliver_flat(picture, x, y, to_x, to_y)
  }
}

// Whether the table, a mask or a seal keeps some of this cell's error from being passed on. A share
// that falls off the picture is judged by its mirror image, so that a cell at an edge is treated
// like its neighbors, unless the picture is too thin for that too.
pub fn loses_error(picture: Picture, kernel: Kernel, cell: Size) -> Bool {
  if kernel.shares.sum(share => share.weight) < kernel.divisor { return true }

  (x, y) = (cell % picture.width, cell / picture.width)
  if picture.is_round {
    kernel.shares.any(share => is_lost_around(picture, x, y, share))
  } else {
    kernel.shares.any(share => is_lost_flat(picture, x, y, share))
  }
}

inline fn can_deliver_flat(picture: Picture, x: Int, y: Int, to_x: Int, to_y: Int) -> Bool {
  picture.shade_at(to_x, to_y) is not none and picture.is_open_between(x, y, to_x, to_y)
}

// In a flat piece, a share is mirrored in each edge that it falls off.
fn is_lost_flat(picture: Picture, x: Int, y: Int, share: Share) -> Bool {
  to_x = if 0 <= x + share.right < picture.width { x + share.right } else { x - share.right }
  to_y = if y + share.down < picture.height { y + share.down } else { y - share.down }
  not can_deliver_flat(picture, x, y, to_x, to_y)
}

// In a very narrow piece, a share can come round to a cell that's already been chosen.
inline fn can_deliver_around(picture: Picture, x: Int, y: Int, to_x: Int, to_y: Int) -> Bool {
  is_ahead = to_y * picture.width + to_x > picture.position(x, y)
  is_ahead and is_reachable_around(picture, x, y, to_x, to_y)
}

// In the round, a share can only fall off the end, and its mirror image goes as far back.
fn is_lost_around(picture: Picture, x: Int, y: Int, share: Share) -> Bool {
  step = share.down * picture.width + share.right
  sign = if picture.position(x, y) + step < picture.shades.size { 1 } else { -1 }
  step <= 0 or not is_reachable_around(picture, x, y, x + sign * share.right, y + sign * share.down)
}

fn is_reachable_around(picture: Picture, x: Int, y: Int, to_x: Int, to_y: Int) -> Bool {
  target = to_y * picture.width + to_x
  0 <= target < picture.shades.size
    and picture.shades[target] is not none
    and picture.is_open_around(x, y, to_x, to_y)
}
