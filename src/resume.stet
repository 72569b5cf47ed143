// Finds the pattern that a picture's kept rows came out of, if this stock gives it.
//
// A short stock is planned over the whole picture, so planning again around kept rows would change
// the rest. Instead, the picture is planned as it was before they were kept.

import ./choose { RunLength }
import ./kernel { Kernel }
import ./picture { Picture }
import ./plan
import ./rules {
  adds_kept_rows, ends_whole_run, follows_pins, free_before, free_count, has_room, is_free,
  is_in_kept_row, stretch_goes_on, is_sealed_off, is_within, keeps_runs, pin_count, pins_before,
  restores, runs_out,
}
import ./sweep { Draft }

// Returns the earliest such pattern. Its counts, like `spare`, leave out the pinned cells.
pub fn as_it_came_out(
  picture: Picture,
  levels: [Int],
  spare: [Size],
  kernel: Kernel,
  min_run: RunLength,
) -> Draft? {
  require spare.size == levels.size
  proved require spare.sum() >= free_count(picture)
  claim if every stock in spare { stock >= picture.items_needed() } { result is none }
  claim if result is some(draft) {
    draft.accounts_for(picture, levels)
      and is_within(draft.counts, spare)
      and keeps_runs(picture, draft.choices, spare, min_run)
  }

  // It's the pattern of an earlier picture, with this stock. This is written out, as it is on
  // `make` and in proved.stet, because a caller's release can't use a function's claims if one
  // reaches `within_stock` through a spec function.
  claim if result is some(draft) {
    any earlier: Picture {
      any restored: List<Size> {
        adds_kept_rows(earlier, picture) and restores(restored, spare, earlier, picture) and {
          first = plan.within_stock(earlier, levels, restored, kernel, min_run)
          draft.choices == first.choices and draft.leftovers == first.leftovers
        }
      }
    }
  }

  // With no limits, kept rows lead on to the same pattern anyway.
  needed = picture.items_needed()
  if spare.all(stock => stock >= needed) or not picture.has_kept_pins() { return none }

  // The stock may have changed after any batch, so each may be the first that came out of this one.
  batches = picture.kept_row_batches()
  var firsts = batches.filter_map(batch => batch)
  firsts.sort_by_int(batch => batch)
  firsts.dedup()
  for first in firsts {
    earlier = before_batch(picture, batches, first)
    held = held_since(earlier, picture, levels.size)
    restored = List.filled_by(spare.size, item => Size(spare[item] + held[item]))
    draft = plan.within_stock(earlier, levels, restored, kernel, min_run)
    if has_every_pin(draft, picture) {
      proof runs_survive_keeping(earlier, picture, draft.choices, restored, spare, min_run)
      return recounted(draft, held, earlier, picture, levels)
    }
  }

  none
}

// Returns the picture without the kept pins of this batch and the later ones.
fn before_batch(picture: Picture, batches: [Size?], first: Size) -> Picture {
  require batches.size == picture.shades.size and batches.has(first)
  proved require every cell, batch in batches {
    if batch is not none { is_in_kept_row(picture, cell) }
  }

  claim adds_kept_rows(result, picture)

  picture.without_pins(batches.map(batch => batch is some(own) and own >= first))
}

// Returns the earlier picture's draft as one of this picture, whose counts leave out the new pins.
fn recounted(
  take draft: Draft,
  held: [Size],
  earlier: Picture,
  picture: Picture,
  levels: [Int],
) -> Draft {
  proved require adds_kept_rows(earlier, picture)
    and draft.accounts_for(earlier, levels)
    and follows_pins(picture, draft.choices)
  proved require held.size == levels.size
    and held.sum() + free_count(picture) == free_count(earlier)
  proved require every item, count in held {
    count == pin_count(picture, item) - pin_count(earlier, item)
  }

  claim result.accounts_for(picture, levels)
  claim result.choices == draft.choices and result.leftovers == draft.leftovers
  claim every item, count in result.counts { count == draft.counts[item] - held[item] }

  counts = List.filled_by(held.size, item => Size(draft.counts[item] - held[item]))
  prove counts.sum() + held.sum() == draft.counts.sum()
  prove every area: List<Bool> { is_sealed_off(picture, area) == is_sealed_off(earlier, area) }
  Draft { ..draft, counts }
}

// Returns how many of each item the picture's pins take, beyond those of the earlier picture.
fn held_since(earlier: Picture, picture: Picture, palette_size: Size) -> List<Size> {
  proved require adds_kept_rows(earlier, picture)
  claim result.size == palette_size and result.sum() + free_count(picture) == free_count(earlier)
  claim every item, count in result { count == pin_count(picture, item) - pin_count(earlier, item) }

  var held = List.filled(palette_size, Size(0))
  for cell in 0..picture.shades.size {
    invariant held.sum() + free_before(picture, cell) == free_before(earlier, cell)
    invariant every item, count in held {
      count == pins_before(picture, cell, item) - pins_before(earlier, cell, item)
    }

    if picture.pin_of(cell) is some(pin) and earlier.pin_of(cell) is none { held[pin.swatch] += 1 }
  }

  held
}

fn has_every_pin(draft: Draft, picture: Picture) -> Bool {
  claim result == follows_pins(picture, draft.choices)

  every cell, choice in draft.choices {
    picture.pin_of(cell) is not some(pin) or choice == pin.swatch
  }
}

proof fn runs_survive_keeping(
  earlier: Picture,
  picture: Picture,
  choices: [Size?],
  restored: [Size],
  spare: [Size],
  min_run: Int,
) {
  require adds_kept_rows(earlier, picture) and restores(restored, spare, earlier, picture)
  require min_run >= 1
    and choices.size == picture.shades.size
    and keeps_runs(earlier, choices, restored, min_run)
  claim keeps_runs(picture, choices, spare, min_run)

  prove every last in 0..choices.size - 1 {
    if stretch_goes_on(picture, last) and choices[last] != choices[last + 1] {
      (ends_whole_run(picture, choices, last, min_run) and has_room(picture, last + 1, min_run))
        or runs_out(picture, choices[..last + 1], spare, min_run)
    }
  } by {
    if stretch_goes_on(picture, last) {
      prove stretch_goes_on(earlier, last)
      stretch_survives(earlier, picture, last + 1, last + 1, min_run)
      stretch_survives(earlier, picture, last + 1, last + 1, 2 * min_run - 1)
      stretch_survives(earlier, picture, last, last + 1 - min_run, min_run)
      prove every item in 0..spare.size {
        pins_before(picture, last + 1, item) - pins_before(earlier, last + 1, item)
          <= pin_count(picture, item) - pin_count(earlier, item)
      } by {
        added_pins_grow(earlier, picture, last + 1, picture.shades.size, item)
      }
    }
  }
}

// A stretch that has a free cell is in a row that wasn't kept, so it's as it was.
proof fn stretch_survives(earlier: Picture, picture: Picture, free: Int, first: Int, length: Int) {
  require adds_kept_rows(earlier, picture)
    and is_free(picture, free)
    and first <= free < first + length
  decreases length
  claim has_room(earlier, first, length) == has_room(picture, first, length)

  if length > 1 {
    if first < free {
      stretch_survives(earlier, picture, free, first + 1, length - 1)
      prove if has_room(picture, first + 1, length - 1) { is_free(picture, first + 1) }
    } else if stretch_goes_on(picture, first) {
      stretch_survives(earlier, picture, first + 1, first + 1, length - 1)
    }
  }
}

proof fn added_pins_grow(earlier: Picture, picture: Picture, from: Int, to: Int, item: Int) {
  require adds_kept_rows(earlier, picture) and 0 <= from <= to <= picture.shades.size
  decreases to - from
  claim pins_before(picture, from, item) - pins_before(earlier, from, item)
    <= pins_before(picture, to, item) - pins_before(earlier, to, item)

  if from < to { added_pins_grow(earlier, picture, from, to - 1, item) }
}
