// Moves error from one cell to others. No other code does.

import ./containment { share_stays_on_one_side }
import ./diffusion { gain, moved }
import ./kernel { Kernel }
import ./picture { Picture }
import ./route
import ./rules { error_in, is_in, is_sealed_off }

// Passes `error` from a cell to its neighbors. A share that can't be delivered stays in the cell.
pub fn spread(edit errors: [i128], picture: Picture, kernel: Kernel, cell: Size, error: i128) {
  require cell < errors.size and errors.size == picture.shades.size
  claim errors.sum() == (old errors).sum()
  claim every area: List<Bool> {
    if is_sealed_off(picture, area) { error_in(area, errors) == error_in(area, old errors) }
  }

  claim every other, held in errors {
    held == (old errors)[other] + moved(picture, kernel, cell, error, kernel.shares.size, other)
  }

  spec var done = 0
  (x, y) = (cell % picture.width, cell / picture.width)
  kernel.split(error, (share, amount) => {
    invariant every other, held in errors {
      held == (old errors)[other] + moved(picture, kernel, cell, error, done, other)
    }

    prove done < kernel.shares.size and share == kernel.shares[done]
    prove amount == kernel.part(error, done + 1) - kernel.part(error, done)
    transfer(edit errors, picture, x, y, x + share.right, y + share.down, amount)
    spec done += 1
  })
}

fn transfer(
  edit errors: [i128],
  picture: Picture,
  x: Int,
  y: Int,
  to_x: Int,
  to_y: Int,
  amount: i128,
) {
  require picture.has_cell(x, y) and errors.size == picture.shades.size
  proved require y <= to_y
  claim errors.sum() == (old errors).sum()
  claim every area: List<Bool> {
    if is_sealed_off(picture, area) { error_in(area, errors) == error_in(area, old errors) }
  }

  claim every cell, held in errors {
    held == (old errors)[cell] + gain(picture, x, y, to_x, to_y, amount, cell)
  }

  if not route.can_deliver(picture, x, y, to_x, to_y) { return }

  // In the round, `to_x` may be beyond either side.
  (source, target) = (picture.position(x, y), Size(to_y * picture.width + to_x))
  prove every area: List<Bool> {
    if is_sealed_off(picture, area) { is_in(area, source) == is_in(area, target) }
  } by {
    share_stays_on_one_side(picture, area, x, y, to_x, to_y)
  }

  add(edit errors, source, -amount)
  add(edit errors, target, amount)
}

// Adds to one cell's error.
pub fn add(edit errors: [i128], cell: Size, amount: i128) {
  require cell < errors.size
  claim errors.sum() == (old errors).sum() + amount
  claim every area: List<Bool> {
    error_in(area, errors)
      == error_in(area, old errors) + if is_in(area, cell) { amount } else { 0 }
  }

  errors[cell] += amount
}
