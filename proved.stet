// Rules that compare two calls.

import ./dither {
  Kernel, Pattern, Picture, RunLength, Swatch, covers, has_no_limits, levels_of, make,
}
import ./src/diffusion { Diffusion }
import ./src/isolation { Twins, agree_in, differ_only_outside, sweeps_agree }

// If your stock covers the pattern that you'd get with no limits, you get that pattern.
pub fn a_covering_stock_changes_nothing(
  picture: Picture,
  unlimited: [Swatch<Int>],
  bought: [Swatch<Int>],
  kernel: Kernel,
  min_run: RunLength,
) -> ProofOnly<Bool> {
  proved require has_no_limits(unlimited) and levels_of(bought) == levels_of(unlimited)
  claim result

  ideal = make(picture, unlimited, kernel, min_run) catch _ { return proof_only(true) }
  pattern = make(picture, bought, kernel, min_run) catch _ {
    return proof_only(not covers(bought, ideal.counts))
  }

  proof_only(
    if covers(bought, ideal.counts) {
      pattern.choices == ideal.choices and pattern.leftovers == ideal.leftovers
    }
  )
}

// With no limits, the shades and masks outside a sealed area make no difference inside it.
pub fn a_sealed_area_ignores_the_rest(
  one: Picture,
  other: Picture,
  area: [Bool],
  palette: [Swatch<Int>],
  kernel: Kernel,
  min_run: RunLength,
) -> ProofOnly<Bool> {
  proved require has_no_limits(palette) and differ_only_outside(one, other, area)
  claim if succeeds { result }

  ours = make(one, palette, kernel, min_run)
  theirs = make(other, palette, kernel, min_run)
  spec a = Diffusion.ideal(one, kernel, levels_of(palette))
  spec b = Diffusion.ideal(other, kernel, levels_of(palette))
  proof sweeps_agree(Twins { a, b, area, ours: ours.choices, theirs: theirs.choices }, min_run)
  proof_only(
    agree_in(area, ours.choices, theirs.choices)
      and agree_in(area, ours.leftovers, theirs.leftovers)
  )
}

// Reading a row as runs gives the same items as reading it cell by cell.
pub fn runs_agree_with_cells(pattern: Pattern<Int>, y: Int) -> Bool {
  claim result

  pattern.runs(y).all(run => {
    every x in run.x..run.x + run.length { pattern.item_at(x, y) == run.item }
  })
}
