// Error diffusion, defined cell by cell for the claims to use. It calls none of the code that it
// describes.

import ./kernel { Kernel }
import ./picture { Picture }

// What one sweep works from. `targets` has the shade that each cell aims for.
pub spec data Diffusion { picture: Picture, kernel: Kernel, targets: List<Int?>, levels: List<Int> }

// With no limits, each cell aims for its own shade, or the nearest that's in the palette's range.
pub spec fn Diffusion.ideal(picture: Picture, kernel: Kernel, levels: [Int]) -> Diffusion {
  Diffusion { picture, kernel, targets: picture.shades.map(cell => clamped(cell, levels)), levels }
}

pub spec fn clamped(cell: Int?, levels: [Int]) -> Int? {
  shade = try cell
  min(max(shade, levels.min() else shade), levels.max() else shade)
}

// The error that a cell holds after these choices: what's been carried to it, plus its own
// difference once it's been chosen, less what it passed on.
pub spec fn Diffusion.held(self, choices: [Size?], cell: Int) -> Int {
  decreases choices.size

  if choices.is_empty() { return 0 }
  giver = choices.size - 1
  before = @held(choices[..giver], cell)
  item = choices[giver] else return before
  level = @levels.get(item) else 0
  error = shade_of(@targets, giver) + @held(choices[..giver], giver) - level
  own = if cell == giver { shade_of(@picture.shades, cell) - level } else { 0 }
  before + own + moved(@picture, @kernel, giver, error, @kernel.shares.size, cell)
}

// Each cell's leftover is just what it holds at the end.
pub spec fn Diffusion.leaves(self, choices: [Size?], leftovers: [i128]) -> Bool {
  every cell, leftover in leftovers { leftover == @held(choices, cell) }
}

pub spec fn shade_of(shades: [Int?], cell: Int) -> Int {
  if 0 <= cell < shades.size { shades[cell] else 0 } else { 0 }
}

// What a cell gains or loses by the first `count` shares of the giver's error.
pub spec fn moved(
  picture: Picture,
  kernel: Kernel,
  giver: Int,
  error: Int,
  count: Int,
  cell: Int,
) -> Int {
  decreases count

  if not (0 < count <= kernel.shares.size) or picture.width == 0 { return 0 }
  share = kernel.shares[count - 1]
  (x, y) = (giver % picture.width, giver / picture.width)
  amount = kernel.part(error, count) - kernel.part(error, count - 1)
  moved(picture, kernel, giver, error, count - 1, cell)
    + gain(picture, x, y, x + share.right, y + share.down, amount, cell)
}

// What a cell gains or loses by one share. A share that is stopped moves nothing.
pub spec fn gain(
  picture: Picture,
  x: Int,
  y: Int,
  to_x: Int,
  to_y: Int,
  amount: Int,
  cell: Int,
) -> Int {
  if not can_reach(picture, x, y, to_x, to_y) { return 0 }
  gets = if cell == to_y * picture.width + to_x { amount } else { 0 }
  gives = if cell == y * picture.width + x { amount } else { 0 }
  gets - gives
}

// A share is delivered if its cell is there to take it, and no edge is sealed inside the rectangle
// that has the two cells at its corners.
pub spec fn can_reach(picture: Picture, x: Int, y: Int, to_x: Int, to_y: Int) -> Bool {
  (left, right, top, bottom) = (min(x, to_x), max(x, to_x), min(y, to_y), max(y, to_y))
  0 <= left
    and right < picture.width
    and 0 <= top
    and bottom < picture.height
    and picture.shade_at(to_x, to_y) is not none
    and (every row in top..=bottom {
      every column in left..right { not picture.is_sealed_right_of(column, row) }
    })
    and (every row in top..bottom {
      every column in left..=right { not picture.is_sealed_below(column, row) }
    })
}
