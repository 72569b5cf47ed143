// The table that says how a cell's neighbors share its rounding error.

// One neighbor's part of the error. `right` is negative for a neighbor to the left.
pub data Share { right: Int, down: Size, weight: Int }
  // Error only goes to cells that haven't been chosen yet.
  where (down > 0 or right > 0) and weight > 0

pub type Kernel { pub readonly shares: List<Share>, pub readonly divisor: Int } where divisor > 0
  // No cell passes on more than its whole error.
  claim @shares.sum(share => share.weight) <= @divisor

pub type InvalidKernel =
  | negative_weight
  | uncentered_row(Size)  // This row of `below` has no middle.
  | divisor_too_small

pub InvalidKernel is Shown {
  fn text(self) -> Text {
    match self {
      :negative_weight => "a weight can't be negative"
      :uncentered_row(row) => "row {row} below the cell needs an odd number of weights"
      :divisor_too_small => "the divisor must be at least 1, and at least the sum of the weights"
    }
  }
}

// Makes a kernel in which each neighbor gets `weight / divisor` of a cell's error. `ahead` has the
// weights of the cells to its right, nearest first. `below` has those of the rows under it, each
// centered on the cell. If the weights add up to less than the divisor, the rest is left over.
pub fn Kernel.new(ahead: [Int], below: [List<Int>], divisor: Int) -> Kernel fails InvalidKernel {
  spec total = ahead.sum() + below.sum(row => row.sum())
  claim succeeds
    == (ahead.all(weight => weight >= 0)
      and below.all(row => row.size % 2 == 1 and row.all(weight => weight >= 0))
      and divisor >= max(total, 1))

  // Each share has the table's weight for its place, they're in reading order, and none is missing.
  claim if succeeds {
    result.divisor == divisor
      and result.shares.all(share => is_in_table(share, ahead, below))
      and are_in_order(result.shares)
      and result.shares.sum(share => share.weight) == total
  }

  var shares = row_shares(ahead, first_right: 1, down: 0)
  for row, weights in below {
    invariant below[..row].all(done => done.size % 2 == 1 and done.all(weight => weight >= 0))
    invariant every share in shares { share.down <= row and is_in_table(share, ahead, below) }
    invariant shares.sum(share => share.weight)
      == ahead.sum() + below[..row].sum(done => done.sum())

    if weights.size % 2 == 0 { fail :uncentered_row(row) }
    shares.append(row_shares(weights, first_right: -(weights.size / 2), down: row + 1))
  }

  // Passing on more than the whole error would make it grow without limit.
  if divisor < 1 or shares.sum(share => i128(share.weight)) > divisor { fail :divisor_too_small }
  Kernel { shares, divisor }
}

pub spec fn is_in_table(share: Share, ahead: [Int], below: [List<Int>]) -> Bool {
  if share.down == 0 { return ahead.get(share.right - 1) == share.weight }
  below.get(share.down - 1) is some(row) and row.get(row.size / 2 + share.right) == share.weight
}

pub spec fn are_in_order(shares: [Share]) -> Bool {
  every at in 1..shares.size {
    (shares[at - 1].down, shares[at - 1].right) < (shares[at].down, shares[at].right)
  }
}

fn row_shares(weights: [Int], first_right: Int, down: Size) -> List<Share> fails InvalidKernel {
  claim fails == weights.any(weight => weight < 0)
  claim if succeeds {
    are_in_order(result)
      and result.sum(share => share.weight) == weights.sum()
      and every share in result {
        share.down == down and weights.get(share.right - first_right) == share.weight
      }
  }

  var shares = List<Share>()
  for column, weight in weights {
    if weight < 0 { fail :negative_weight }
    if weight > 0 {
      shares.push(Share { right: first_right + column, down, weight })
    }
  }

  shares
}

// The usual choice, with a fine grain.
pub fn Kernel.floyd_steinberg() -> Kernel { built_in([7], [[3, 5, 1]], 16) }

// Spreads error more widely, for a coarser grain with fewer streaks.
pub fn Kernel.jarvis() -> Kernel { built_in([7, 5], [[3, 5, 7, 5, 3], [1, 3, 5, 3, 1]], 48) }

// Passes on only three quarters of the error, for more contrast.
pub fn Kernel.atkinson() -> Kernel { built_in([1, 1], [[1, 1, 1], [1]], 8) }

fn built_in(ahead: [Int], below: [List<Int>], divisor: Int) -> Kernel {
  Kernel.new(ahead, below, divisor) catch _ { panic("a built-in kernel is invalid") }
}

// What the first `count` shares of an error come to.
pub spec fn Kernel.part(self, error: Int, count: Int) -> Int {
  rounded(error * @shares[..count.clamp(0, @shares.size)].sum(share => share.weight), @divisor)
}

// The whole number that's nearest to a fraction, with a half going away from zero.
pub spec fn rounded(numerator: Int, denominator: Int) -> Int {
  opaque

  if denominator <= 0 { return 0 }
  size = (2 * numerator.abs() + denominator) / (2 * denominator)
  if numerator < 0 { -size } else { size }
}

// Divides an error into whole amounts, and calls `deliver` with each share and its amount.
pub fn Kernel.split(self, error: i128, deliver: fn(Share, i128)) {
  // The running total is rounded, and not each amount, so that a small error doesn't round away.
  var weight = 0, given: i128 = 0
  for at, share in @shares {
    invariant weight == @shares[..at].sum(earlier => earlier.weight) and given == @part(error, at)

    weight += share.weight
    due = @scale(error, weight)
    deliver(share, due - given)
    given = due
  }
}

inline fn Kernel.scale(self, error: i128, weight: Int) -> i128 {
  claim result == rounded(error * weight, @divisor)

  // Nearly all errors and tables are small, and then this is much faster than a wide division.
  if error.abs() < 1 << 15 and 0 <= weight <= @divisor < 1 << 15 {
    size = i128((2 * u32(error.abs()) * u32(weight) + u32(@divisor)) / (2 * u32(@divisor)))
    return if error < 0 { -size } else { size }
  }

  scaled = error.mul_div(weight, @divisor, :half_up) else panic("the weights exceed the divisor")
  proof nearest_is_rounded(error * weight, @divisor, scaled)
  scaled
}

proof fn nearest_is_rounded(numerator: Int, denominator: Int, nearest: Int) {
  spec miss = 2 * (numerator - nearest * denominator)

  require denominator > 0
  require if numerator < 0 {
    -denominator < miss <= denominator
  } else {
    -denominator <= miss < denominator
  }

  claim nearest == rounded(numerator, denominator)
}
