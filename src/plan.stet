// Finds out which items are scarce, and where they're wanted, by sweeping the picture on trial.

import ./choose { RunLength }
import ./diffusion { Diffusion }
import ./kernel { Kernel }
import ./picture { Picture }
import ./ration { Ration }
import ./rules { free_count, is_within, keeps_runs, may_assume }
import ./sweep as sweeps { Draft, sweep }
import ./tone { Aims }

// Returns the ideal pattern if the stock covers it, and otherwise a rationed one. Here and below,
// `spare` is what the pins leave of each stock, and counts are those of the unpinned cells.
pub fn within_stock(
  picture: Picture,
  levels: [Int],
  spare: [Size],
  kernel: Kernel,
  min_run: RunLength,
) -> Draft {
  require spare.size == levels.size
  proved require spare.sum() >= free_count(picture)
  claim result.accounts_for(picture, levels)
  claim every item, count in result.counts { count <= spare[item] }
  claim keeps_runs(picture, result.choices, spare, min_run)

  // A stock that covers the ideal pattern mustn't change it.
  spec unlimited = without_limits(picture, levels, kernel, min_run)
  spec diffusion = Diffusion.ideal(picture, kernel, levels)
  claim if is_within(unlimited.counts, spare) {
    result == unlimited and diffusion.leaves(result.choices, result.leftovers)
  }

  // With a short stock, the sweep that's kept still shared its error by the user's table.
  claim if not is_within(unlimited.counts, spare) {
    unkept = unkept_choices(picture, levels, kernel, min_run)
    any assumed: List<Size> {
      may_assume(assumed, spare, unlimited.counts) and {
        aims = tone.fit(picture, unlimited.choices, unkept, levels, assumed, kernel, min_run)
        Diffusion.aiming(picture, kernel, levels, aims).leaves(result.choices, result.leftovers)
      }
    }
  }

  // With no limits, each cell gets the best item.
  claim if every stock in spare { stock >= picture.items_needed() } {
    result == unlimited
      and diffusion.picks(result.choices, min_run)
      and diffusion.leaves(result.choices, result.leftovers)
  }

  ideal = without_limits(picture, levels, kernel, min_run)
  if is_covered(ideal, spare) { return ideal }
  unkept = unkept_choices(picture, levels, kernel, min_run)

  // Error that falls off the edges can't call for a scarce item, which may then be left unused. If
  // so, the shades are fitted again as if there were more of it, so that they move less.
  var assumed = copy spare
  loop {
    invariant may_assume(assumed, spare, ideal.counts)
    decreases spare.sum() + ideal.counts.sum() - assumed.sum()

    aims = tone.fit(picture, ideal.choices, unkept, levels, assumed, kernel, min_run)
    draft = rationed(picture, aims, levels, spare, kernel, min_run)
    raised = List.filled_by(spare.size, item => {
      next_assumed(assumed[item], spare[item], draft.counts[item], ideal.counts[item], min_run)
    })

    if raised == assumed { return draft }

    // The loop ends because each pass raises a number, and none goes beyond what's wanted.
    proof assumptions_rise(assumed, raised, spare, ideal.counts)
    assumed = raised
  }
}

// Returns the stock to assume for an item in the next fit. If a quarter of it is left, beyond the
// odd ends that runs leave, the extra more than doubles, up to what the ideal pattern `wanted`.
fn next_assumed(assumed: Size, stock: Size, used: Size, wanted: Size, min_run: RunLength) -> Size {
  require used <= stock <= assumed
  claim assumed <= result <= max(assumed, wanted)

  unused = stock - used
  if assumed >= wanted or (unused - stock / 4) / 2 < min_run { return assumed }
  Size(min(2 * assumed - stock + unused, wanted))
}

// Every item starts with no limit. One that a sweep overdraws is rationed from then on. That puts
// more demand on other items, so it may take one more sweep for each item.
fn rationed(
  picture: Picture,
  aims: Aims,
  levels: [Int],
  spare: [Size],
  kernel: Kernel,
  min_run: RunLength,
) -> Draft {
  require spare.size == levels.size
  proved require spare.sum() >= free_count(picture)
  claim result.accounts_for(picture, levels)
  claim every item, count in result.counts { count <= spare[item] }
  claim keeps_runs(picture, result.choices, spare, min_run)
  claim Diffusion.aiming(picture, kernel, levels, aims).leaves(result.choices, result.leftovers)

  needed = picture.items_needed()
  var rations = spare.map(stock => Ration { limit: max(stock, needed) })
  loop {
    decreases rations.sum(ration => ration.limit)

    proof limits_cover_spare(rations, spare)
    draft = sweep(picture, aims, levels, rations, kernel, min_run)
    if is_covered(draft, spare) { return draft }

    // The loop ends because each pass lowers a limit.
    ration_overdrawn(edit rations, picture, spare, draft)
  }
}

// Returns the ideal pattern, which doesn't depend on the stocks.
pub fn without_limits(
  picture: Picture,
  levels: [Int],
  kernel: Kernel,
  min_run: RunLength,
) -> Draft {
  require not levels.is_empty() or picture.items_needed() == 0
  claim result.accounts_for(picture, levels)
  claim every count in result.counts { count <= picture.items_needed() }
  claim keeps_runs(picture, result.choices, levels.map(_ => picture.items_needed()), min_run)
  claim Diffusion.ideal(picture, kernel, levels).leaves(result.choices, result.leftovers)
  claim Diffusion.ideal(picture, kernel, levels).picks(result.choices, min_run)

  rations = List.filled(levels.size, Ration { limit: picture.items_needed() })
  aims = Aims { targets: tone.own_targets(picture, levels) }
  sweep(picture, aims, levels, rations, kernel, min_run)
}

// Returns the ideal choices as they'd be without the kept pins, or none if there are no such pins.
pub fn unkept_choices(
  picture: Picture,
  levels: [Int],
  kernel: Kernel,
  min_run: RunLength,
) -> List<Size?>? {
  if not picture.has_kept_pins() { return none }
  is_kept = List.filled_by(picture.shades.size, cell => picture.is_kept(cell))
  without_limits(picture.without_pins(is_kept), levels, kernel, min_run).choices
}

fn is_covered(draft: Draft, spare: [Size]) -> Bool {
  every item, count in draft.counts { count <= spare[item] }
}

fn ration_overdrawn(edit rations: [Ration], picture: Picture, spare: [Size], draft: Draft) {
  require spare.size == rations.size and draft.counts.size == rations.size
  claim every item, ration in rations {
    ration.limit
      == if draft.counts[item] > spare[item] { spare[item] } else { (old rations)[item].limit }
  }

  for item, stock in spare {
    if draft.counts[item] > stock {
      rations[item] = Ration.paced(stock, draft.cells_with(picture, item))
    }
  }
}

proof fn assumptions_rise(before: [Size], after: [Size], spare: [Size], wanted: [Size]) {
  require before.size == spare.size and after.size == spare.size and wanted.size == spare.size
  require every item, stock in spare { before[item] <= after[item] <= stock + wanted[item] }
  require after != before
  claim before.sum() < after.sum() <= spare.sum() + wanted.sum()
}

proof fn limits_cover_spare(rations: [Ration], spare: [Size]) {
  require rations.size == spare.size
  require every item, ration in rations { ration.limit >= spare[item] }
  claim rations.sum(ration => ration.limit) >= spare.sum()
}
