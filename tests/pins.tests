// What a pin does in its own cell and to the stock, and when it's refused. Making a pattern again
// with rows kept is in kept.tests.

import dither {
  Kernel, Picture, PinKind, PinOutsidePalette, Swatch, TooLittleStock, TooManyPins, make,
}
import random
import ./helpers { black_and_white, chart, limited, one_shade, three_grays, with_next }
import ./jobs { Job, any_pinned_job }

test "a painted cell's own error stays in it" {
  var picture = one_shade(5, 1, 40)
  expect chart(with_next(picture)) == ["#.#.#"]
  picture.pin(0, 0, 1)
  pattern = with_next(picture)
  expect chart(pattern) == [".#.#."] and pattern.leftovers == [-60, 0, 0, 0, -40]
}

test "a kept cell passes on its error, even if it was painted before" {
  var picture = one_shade(5, 1, 40)
  if each(false, true) { picture.pin(0, 0, 0) }
  picture.pin(0, 0, 1, :kept)
  pattern = with_next(picture)
  expect chart(pattern) == [".##.#"] and pattern.leftovers == [0, 0, 0, 0, 0]
}

test "carried error goes through a painted cell, as far as a seal" {
  var picture = Picture.from_rows([[40, 100, 40]])
  picture.pin(1, 0, 0)
  expect chart(with_next(picture)) == ["##."] and with_next(picture).leftovers == [0, 100, -20]
  picture.seal_right_of(1, 0)
  expect chart(with_next(picture)) == ["###"] and with_next(picture).leftovers == [0, 140, 40]
}

test "the part of a pinned shade that's beyond the palette is left over where it is" {
  var picture = Picture.from_rows([[900, 0]])
  (kind, leftovers) = each((PinKind.painted, [900, 0]), (PinKind.kept, [800, 0]))
  picture.pin(0, 0, 0, kind)
  expect with_next(picture).leftovers == leftovers.map(leftover => i128(leftover))
}

test "a pinned cell is exempt from the minimum run" {
  var picture = one_shade(9, 1, 100)
  picture.pin(4, 0, 0)
  pattern = with_next(picture, min_run: 3)
  expect chart(pattern) == ["....#...."] and pattern.leftover == 100
}

test "a pin ends a run, but is read as part of its neighbors'" {
  var picture = Picture.from_rows([[0, 0, 100, 100, 100, 100, 100]])
  expect chart(with_next(picture, min_run: 3)) == ["###...."]
  picture.pin(2, 0, 1)
  pattern = with_next(picture, min_run: 3)
  expect chart(pattern) == ["##....."]
  expect pattern.runs(0).map(run => (run.length, run.item)) == [(2, '#'), (5, '.')]
}

test "a painted square makes no halo" {
  var picture = one_shade(40, 40, 100)
  picture.pin_each((x, y) => if 10 <= x < 20 and 10 <= y < 20 { some(0) } else { none })
  pattern = make(picture, three_grays(none, none, none))
  expect pattern.counts == [100, 0, 1500] and pattern.leftover == 10_000
}

test "with short stock, a kept cell passes on no more than the limit" {
  // Only gray is short, and mixing makes up for it, so no shade is moved.
  var picture = Picture.from_rows([[0, 0, 0, 0, 50, 50, 50]])
  picture.pin_each((x, _) => if x < 3 { some(2) } else { none }, :kept)
  picture.pin(3, 0, 2)
  picture.seal_right_of(3, 0)
  row = Kernel.new([1], [], 1)
  expect make(picture, three_grays(none, none, none), row).leftovers[..4] == [0, 0, 0, -400]
  expect make(picture, three_grays(none, 0, none), row).leftovers[..4] == [0, -100, -100, -200]
}

test "the last bead is set aside for a pin at the end" {
  var picture = one_shade(4, 1, 0)
  picture.pin(3, 0, 0)
  pattern = make(picture, limited(1, none), Kernel.new([1], [], 1))
  expect chart(pattern) == ["...#"] and pattern.counts == [1, 3] and pattern.leftover == -300
}

test "what isn't set aside is spread evenly" {
  var picture = one_shade(40, 40, 50)
  picture.pin_each((_, y) => if y >= 35 { some(0) } else { none })
  bands = make(picture, limited(550, none)).choices
    .chunks(200)
    .map(band => { band.count(choice => choice == 0) })

  expect bands[7] == 200 and bands[..7].sum() <= 350
  for black in bands[..7] { expect 30 <= black <= 70 }
}

test "stock that's set aside isn't left for a run" {
  var picture = one_shade(9, 1, 0)
  picture.pin_each((x, _) => if x >= 7 { some(0) } else { none })
  expect chart(make(picture, limited(4, none), min_run: 3)) == [".......##"]
}

test "any pins get their swatches, within the stock, and the totals balance" (seed: u64) {
  var rng = random.new(seed)
  job = Job { ..any_pinned_job(edit rng), is_round: each(false, true) }
  pattern = job.pattern()
  for cell, choice in pattern.choices {
    if job.pin(cell) is some(pin) { expect choice == pin.swatch }
  }

  var output = 0
  for item, count in pattern.counts {
    expect count == pattern.choices.count(choice => choice == item)
    expect count <= (job.stocks[item] else count)
    output += count * job.levels[item]
  }

  expect job.shades.sum(shade => shade else 0) == pattern.leftover + output
}

test "the first refusal that applies is given, and a masked pin is ignored" {
  is_masked_first = each(true, false)
  var picture = one_shade(4, 1, 0)
  picture.pin_each((x, _) => if x < 2 { some(0) } else { none })
  if is_masked_first { picture.mask((x, _) => x == 3) }
  picture.pin(3, 0, 2)
  if not is_masked_first {
    expect make(picture, limited(1, 1)) fails PinOutsidePalette { x: 3, y: 0, swatch: 2 }
    picture.mask((x, _) => x == 3)
  }

  expect make(picture, limited(1, 1)) fails TooManyPins { swatch: 0, pins: 2, stock: 1 }
  expect make(picture, limited(2, 0)) fails TooLittleStock { needed: 3, available: 2 }
  expect chart(make(picture, limited(2, 1))) == ["##. "]
}

test "of the pins outside the palette, the first in reading order is given" {
  var picture = one_shade(3, 2, 0)
  picture.pin(0, 1, Int.max_value())
  picture.pin(2, 0, -1, :kept)
  picture.pin(1, 0, 1)
  expect make(picture, black_and_white()) fails PinOutsidePalette { x: 2, y: 0, swatch: -1 }
  expect make(picture, List<Swatch<Char>>()) fails PinOutsidePalette { x: 1, y: 0, swatch: 1 }
}

test "of the swatches with too many pins, the first in the palette is given" {
  var picture = one_shade(2, 3, 0)
  picture.pin_each((_, y) => 2 - y)
  expect make(picture, three_grays(2, 1, 0)) fails TooManyPins { swatch: 1, pins: 2, stock: 1 }
}

test "a caller can catch one refusal alone" {
  var picture = one_shade(2, 1, 0)
  picture.pin_each((_, _) => 0)
  missing = make(picture, limited(1, 1)).counts[0] catch TooManyPins(excess) {
    excess.pins - excess.stock
  }

  expect missing == 1
}

test "a pin that was replaced is no reason to refuse" {
  var picture = one_shade(2, 1, 0)
  picture.pin(0, 0, each(0, 9))
  picture.pin(0, 0, 1)
  expect make(picture, limited(0, 2)).counts == [0, 2]
}

expect "{PinOutsidePalette { x: 3, y: 0, swatch: 2 }}"
  == "the pin at (3, 0) names position 2, which isn't in the palette"

expect "{TooManyPins { swatch: 0, pins: 2, stock: 1 }}"
  == "swatch 0 has 2 pins, but its stock is only 1"
