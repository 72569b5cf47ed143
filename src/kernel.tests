fn Kernel.amounts(self, error: i128) -> List<i128> {
  var amounts = List<i128>()
  @split(error, (_, amount) => amounts.push(amount))
  amounts
}

// Draws the table as books print it, with a * for the cell and a - where there's no share.
fn Kernel.diagram(self) -> List<Text> {
  reach = @shares.map(share => share.right.abs()).max() else 0
  depth = @shares.map(share => share.down).max() else 0
  var rows = List.filled(depth + 1, List<Text>.filled(2 * reach + 1, "-"))
  rows[0][reach] = "*"
  for share in @shares { rows[share.down][reach + share.right] = "{share.weight}" }
  rows.map(row => row.join(" "))
}

test "Floyd and Steinberg's table is the published one" {
  expect Kernel.floyd_steinberg().divisor == 16
  expect Kernel.floyd_steinberg().diagram() == ["- * 7", "3 5 1"]
}

test "Jarvis, Judice and Ninke's table is the published one" {
  expect Kernel.jarvis().divisor == 48
  expect Kernel.jarvis().diagram() == ["- - * 7 5", "3 5 7 5 3", "1 3 5 3 1"]
}

test "Atkinson's table is the published one" {
  expect Kernel.atkinson().divisor == 8
  expect Kernel.atkinson().diagram() == ["- - * 1 1", "- 1 1 1 -", "- - 1 - -"]
}

test "rows are centered under the cell, and zeros are left out" {
  kernel = Kernel.new(ahead: [0, 4], below: [[1, 0, 2], [3]], divisor: 10)
  expect kernel.shares.map(share => (share.right, share.down, share.weight))
    == [(2, 0, 4), (-1, 1, 1), (1, 1, 2), (0, 2, 3)]
}

expect Kernel.new([-1], [], 4) fails :negative_weight
expect Kernel.new([2], [[1, -1, 1]], 4) fails :negative_weight
expect Kernel.new([1], [[]], 4) fails :uncentered_row(0)
expect Kernel.new([1], [[1], [1, 1]], 4) fails :uncentered_row(1)
expect Kernel.new([7], [[3, 5, 1]], 15) fails :divisor_too_small
expect Kernel.new([], [], 0) fails :divisor_too_small
expect Kernel.new([Int.max_value(), 1], [], Int.max_value()) fails :divisor_too_small

expect "{InvalidKernel.negative_weight}" == "a weight can't be negative"
expect "{InvalidKernel.uncentered_row(1)}" == "row 1 below the cell needs an odd number of weights"

expect "{InvalidKernel.divisor_too_small}"
  == "the divisor must be at least 1, and at least the sum of the weights"

expect Kernel.floyd_steinberg().amounts(-160) == [-70, -30, -50, -10]
expect Kernel.floyd_steinberg().amounts(1) == [0, 1, 0, 0]
expect Kernel.atkinson().amounts(80) == [10, 10, 10, 10, 10, 10]

test "half of an odd error is rounded away from zero" {
  halves = Kernel.new([1, 1], [], 2)
  expect halves.amounts(5) == [3, 2] and halves.amounts(-5) == [-3, -2]
}

test "the largest weights can share the largest errors" {
  error = i128(Int.max_value()) * (1 << 40)
  expect Kernel.new([Int.max_value() - 1, 1], [], Int.max_value()).amounts(error)
    == [error - (1 << 40), 1 << 40]
}

test "a full table passes on all of an error, and each amount is within 1 of exact" (error: Int) {
  for kernel in [Kernel.floyd_steinberg(), Kernel.jarvis()] {
    amounts = kernel.amounts(error)
    expect amounts.sum() == error
    for at, share in kernel.shares {
      expect (amounts[at] * kernel.divisor - i128(error) * share.weight).abs() < kernel.divisor
    }
  }
}
