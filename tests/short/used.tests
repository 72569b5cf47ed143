// How much of a short item is used.

import dither { Kernel, Picture, make }
import random
import ../helpers { in_round, limited, one_shade }
import ./drawn { any_kernel, any_stripe, grays, stripe_width, striped }

test "a motif that's one bead short loses just that bead" {
  picture = Picture.new(30, 12, (x, y) => if 10 <= x < 20 and 3 <= y < 9 { 60 } else { 40 })
  just_round = Kernel.new([], [], 1)
  expect make(picture, limited(none, none), just_round).counts[1] == 60
  expect make(picture, limited(none, 59), just_round).counts[1] == 59
}

test "a faint background takes no beads from a motif, if the table gives it none" {
  picture = Picture.new(30, 12, (x, y) => if 10 <= x < 20 and 3 <= y < 9 { 30 } else { 10 })
  expect make(picture, limited(none, none), Kernel.atkinson()).counts[1] == 16
  expect make(picture, limited(none, 15), Kernel.atkinson()).counts[1] == 15
}

test "a single string that's one bead short loses just that bead" {
  picture = Picture.new(60, 1, (x, _) => if 20 <= x < 40 { 45 } else { 25 })
  expect make(picture, limited(none, none)).counts[1] == 10
  expect make(picture, limited(none, 9)).counts[1] == 9
}

test "a thin bracelet gets most of the few white beads that there are" {
  expect make(one_shade(100, 2, 17), limited(none, 25)).counts[1] >= 18
}

test "a single string uses a scarce item" {
  expect make(one_shade(100, 1, 80), limited(none, 20)).counts[1] >= 14
}

test "an item that's short is nearly all used" {
  var rng = random.new(u64(each(0..100)))
  (kernel, sign) = (any_kernel(edit rng), each(1, -1))
  stripes = [any_stripe(edit rng, lightest: 24), any_stripe(edit rng, lightest: 50)]
  picture = in_round(striped(stripes, sign), when: each(false, true))
  wanted = make(picture, grays(none, sign), kernel).counts[0]
  stock = Size(each(wanted - 1, rng.below(wanted)))

  // Some of the error that would call for it falls off the picture's edges.
  expect make(picture, grays(stock, sign), kernel).counts[0] >= stock - stripe_width
}

test "an item that's short is mostly used, however thin the picture is" {
  var rng = random.new(u64(each(0..300)))
  (kernel, sign) = (any_kernel(edit rng), each(1, -1))
  (shade, thickness, min_run) = (rng.below(50), Size(1 + rng.below(10)), each(1, 3))
  (across, down) = each((Size(100), thickness), (thickness, Size(100)))
  is_round = each(false, true)
  picture = in_round(one_shade(across, down, shade * sign), when: is_round)

  // An item that's only called for by how a share happens to round isn't really wanted.
  fainter = in_round(one_shade(across, down, (shade + 1) * sign), when: is_round)
  wanted = make(fainter, grays(none, sign), kernel, min_run).counts[0]
  stock = Size(rng.below(wanted + 1))
  used = make(picture, grays(stock, sign), kernel, min_run).counts[0]
  expect used >= stock * 3 / 4 - 2 * min_run
}

test "what the pins leave of a short item is mostly used, however they cut up the picture" {
  var rng = random.new(u64(each(0..150)))
  (kernel, sign, min_run) = (any_kernel(edit rng), each(1, -1), each(1, 3))
  (shade, period, is_by_row) = (rng.below(25), 4 + rng.below(12), rng.below(2) == 0)
  (painted, swatch) = (1 + rng.below(period - 3), rng.below(3))
  var picture =
    in_round(one_shade(stripe_width, stripe_width, shade * sign), when: each(false, true))
  picture.pin_each((x, y) => {
    if (if is_by_row { y } else { x }) % period < painted { some(swatch) } else { none }
  })

  pinned = List
    .filled_by(stripe_width * stripe_width, cell => picture.pin_of(cell)?.swatch)
    .count(at => at == 0)
  wanted = make(picture, grays(none, sign), kernel, min_run).counts[0] - pinned
  spare = rng.below(wanted)
  used = make(picture, grays(Size(pinned + spare), sign), kernel, min_run).counts[0] - pinned
  expect used >= spare * 3 / 4 - 2 * min_run
}
