// Moves error from one cell to others. No other code does.

import ./kernel { Kernel }
import ./picture { Picture }

// Passes `error` from a cell to its neighbors. A share that can't be delivered stays in the cell.
pub fn spread(edit errors: [i128], picture: Picture, kernel: Kernel, cell: Size, error: i128) {
  require cell < errors.size and errors.size == picture.shades.size
  claim errors.sum() == (old errors).sum()

  (x, y) = (cell % picture.width, cell / picture.width)
  kernel.split(error, (share, amount) => {
    (to_x, to_y) = (x + share.right, y + share.down)
    if picture.shade_at(to_x, to_y) is not none {
      errors[cell] -= amount
      errors[picture.position(to_x, to_y)] += amount
    }
  })
}
