// Where the error goes when stock is short: only as the table says, and never far into a plain
// area.

import dither { Kernel, Picture, make }
import random
import ../helpers { chart, halves, in_round, one_shade, three_grays }
import ./drawn { Stripe, any_kernel, any_stripe, grays, stripe_height, stripe_width, striped }

test "with short stock, an empty table still passes nothing on" {
  pattern = make(
    one_shade(12, 6, 50),
    three_grays(none, 20, none),
    Kernel.new([], [], 1),
    min_run: each(1, 3),
  )
  expect pattern.counts[1] > 0
  for cell, choice in pattern.choices {
    expect pattern.leftovers[cell] == 50 - pattern.palette[try choice].shade
  }
}

test "with short stock, a table that only reaches down keeps error in its column" {
  // With 28 blacks, black only runs short once it has to stand in for gray.
  palette = three_grays(each(400, 28), 20, none)
  pattern = make(one_shade(12, 6, 40), palette, Kernel.new([], [[1]], 1), min_run: each(1, 3))
  for x in 0..12 {
    column = List.filled_by(6, y => y * 12 + x)
    shown = column.filter_map(cell => pattern.choices[cell]).sum(item => palette[item].shade)
    expect column.sum(cell => pattern.leftovers[cell]) == 6 * 40 - shown
  }
}

test "a shortage of black doesn't smear into the light area below" {
  picture = halves(20, 20, 0, 100)
  rows = chart(make(picture, three_grays(50, none, none)))
  expect rows[..10].all(row => not row.contains("."))
  expect rows[10..].all(row => row == ".".repeat(20))
}

test "a shortage of black doesn't smear when lace draws on it too" {
  var picture = Picture.new(20, 100, (_, y) => if y < 40 { 12 } else if y < 80 { 0 } else { 100 })
  picture.mask((x, y) => y < 40 and (x + y) % 2 == 1)
  rows = chart(make(picture, three_grays(960, none, none)))
  for row in rows[82..] { expect row == ".".repeat(20) }
}

test "a shortage never smears more than three rows into a plain area" {
  var rng = random.new(u64(each(0..60)))
  (kernel, sign) = (any_kernel(edit rng), each(1, -1))
  stripes = [
    any_stripe(edit rng, lightest: 40),
    Stripe { shade: rng.below(20), texture: :solid },
    Stripe { shade: 100, texture: :solid },
  ]
  picture = in_round(striped(stripes, sign), when: each(false, true))
  wanted = make(picture, grays(none, sign), kernel).counts[0]
  pattern = make(picture, grays(Size(rng.below(wanted)), sign), kernel)
  expect pattern.choices[(2 * stripe_height + 3) * stripe_width..].count(choice => choice != 2) == 0
}
