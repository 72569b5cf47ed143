// Rules that compare two calls.

import ./dither {
  Kernel, Pattern, Picture, RunLength, Swatch, covers, has_no_limits, levels_of, make, spare_stocks,
  stocks_of,
}
import ./src/diffusion { Diffusion }
import ./src/isolation { Twins, agree_in, differ_only_outside, sweeps_agree }
import ./src/plan
import ./src/reserve { pins_fit }
import ./src/rules { adds_kept_rows, is_within, pin_count, restores }

// If your stock covers the pattern that you'd get with the same pins and no limits, you get that
// pattern, unless whole rows are kept as they came out with that stock. Then you get the pattern
// that they came out of.
pub fn a_covering_stock_changes_nothing(
  picture: Picture,
  unlimited: [Swatch<Int>],
  bought: [Swatch<Int>],
  kernel: Kernel,
  min_run: RunLength,
) -> ProofOnly<Bool> {
  proved require has_no_limits(unlimited) and levels_of(bought) == levels_of(unlimited)
  claim result

  ideal = make(picture, unlimited, kernel, min_run) catch _ { return proof_only(true) }
  prove every item, count in ideal.counts { pin_count(picture, item) <= count }

  // A stock that covers the pattern can't be too little for the picture.
  proof a_covering_stock_is_enough(bought, ideal.counts)
  pattern = make(picture, bought, kernel, min_run) catch _ {
    return proof_only(not covers(bought, ideal.counts))
  }

  sweep = plan.without_limits(picture, unlimited.map(swatch => swatch.shade), kernel, min_run)
  prove every item, count in ideal.counts { count == pin_count(picture, item) + sweep.counts[item] }
  prove if covers(bought, ideal.counts) { is_within(sweep.counts, spare_stocks(picture, bought)) }

  // The clause on an earlier picture is `make`'s. It's written out, as it is there and in
  // src/resume.stet, because a caller's release can't use it as a spec function.
  proof_only(
    if covers(bought, ideal.counts) {
      (pattern.choices == ideal.choices and pattern.leftovers == ideal.leftovers)
        or any earlier: Picture {
          any restored: List<Size> {
            adds_kept_rows(earlier, picture)
              and restores(restored, spare_stocks(picture, bought), earlier, picture)
              and if plan.within_stock(
                earlier,
                levels_of(bought),
                restored,
                kernel,
                min_run,
              ) returns first {
                pattern.choices == first.choices and pattern.leftovers == first.leftovers
              }
          }
        }
    }
  )
}

proof fn a_covering_stock_is_enough(palette: [Swatch<Int>], counts: [Size]) {
  claim if covers(palette, counts) and palette.all(swatch => swatch.stock is not none) {
    counts.sum() <= palette.sum(swatch => swatch.stock else 0)
  }
}

// With no limits, the shades, masks and pins outside a sealed area make no difference inside it.
pub fn a_sealed_area_ignores_the_rest(
  one: Picture,
  other: Picture,
  area: [Bool],
  palette: [Swatch<Int>],
  kernel: Kernel,
  min_run: RunLength,
) -> ProofOnly<Bool> {
  proved require has_no_limits(palette) and differ_only_outside(one, other, area)
  claim if succeeds { result }

  ours = make(one, palette, kernel, min_run)
  theirs = make(other, palette, kernel, min_run)
  spec a = Diffusion.ideal(one, kernel, levels_of(palette))
  spec b = Diffusion.ideal(other, kernel, levels_of(palette))
  proof sweeps_agree(Twins { a, b, area, ours: ours.choices, theirs: theirs.choices }, min_run)
  proof_only(
    agree_in(area, ours.choices, theirs.choices)
      and agree_in(area, ours.leftovers, theirs.leftovers)
  )
}

// Reading a row as runs gives the same items as reading it cell by cell.
pub fn runs_agree_with_cells(pattern: Pattern<Int>, y: Int) -> Bool {
  claim result

  pattern.runs(y).all(run => {
    every x in run.x..run.x + run.length { pattern.item_at(x, y) == run.item }
  })
}
