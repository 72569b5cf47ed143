// Rules that compare two calls.

import ./dither {
  Kernel, Pattern, Picture, RunLength, Swatch, covers, has_no_limits, levels_of, make,
}

// If your stock covers the pattern that you'd get with no limits, you get that pattern.
pub fn a_covering_stock_changes_nothing(
  picture: Picture,
  unlimited: [Swatch<Int>],
  bought: [Swatch<Int>],
  kernel: Kernel,
  min_run: RunLength,
) -> ProofOnly<Bool> {
  proved require has_no_limits(unlimited) and levels_of(bought) == levels_of(unlimited)
  claim result

  ideal = make(picture, unlimited, kernel, min_run) catch _ { return proof_only(true) }
  pattern = make(picture, bought, kernel, min_run) catch _ {
    return proof_only(not covers(bought, ideal.counts))
  }

  proof_only(
    if covers(bought, ideal.counts) {
      pattern.choices == ideal.choices and pattern.leftovers == ideal.leftovers
    }
  )
}

// Reading a row as runs gives the same items as reading it cell by cell.
pub fn runs_agree_with_cells(pattern: Pattern<Int>, y: Int) -> Bool {
  claim result

  pattern.runs(y).all(run => {
    every x in run.x..run.x + run.length { pattern.item_at(x, y) == run.item }
  })
}
