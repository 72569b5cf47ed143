fn Kernel.amounts(self, error: i128) -> List<i128> {
  var amounts = List<i128>()
  @split(error, (_, amount) => amounts.push(amount))
  amounts
}

test "rows are centered under the cell, and zeros are left out" {
  kernel = Kernel.new(ahead: [0, 4], below: [[1, 0, 2], [3]], divisor: 10)
  expect kernel.shares.map(share => (share.right, share.down, share.weight))
    == [(2, 0, 4), (-1, 1, 1), (1, 1, 2), (0, 2, 3)]
}

expect Kernel.new([-1], [], 4) fails :negative_weight
expect Kernel.new([1], [[1], [1, 1]], 4) fails :uncentered_row(1)
expect Kernel.new([7], [[3, 5, 1]], 15) fails :divisor_too_small
expect Kernel.new([], [], 0) fails :divisor_too_small
expect Kernel.new([Int.max_value(), 1], [], Int.max_value()) fails :divisor_too_small

expect Kernel.floyd_steinberg().amounts(-160) == [-70, -30, -50, -10]
expect Kernel.floyd_steinberg().amounts(1) == [0, 1, 0, 0]
expect Kernel.atkinson().amounts(80) == [10, 10, 10, 10, 10, 10]

test "a full table passes on all of an error, and each amount is within 1 of exact" (error: Int) {
  for kernel in [Kernel.floyd_steinberg(), Kernel.jarvis()] {
    amounts = kernel.amounts(error)
    expect amounts.sum() == error
    for at, share in kernel.shares {
      expect (amounts[at] * kernel.divisor - i128(error) * share.weight).abs() < kernel.divisor
    }
  }
}
