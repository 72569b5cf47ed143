// A short item draws no line beside a seal or a mask.

import dither { Kernel, Picture, make }
import random
import ../helpers { chart, in_round, limited, one_shade, three_grays }
import ./drawn { any_kernel, grays }

test "a seal between two rows draws no line of a scarce item" {
  (stock, kernel, least_used, most_in_row) = each(
    (160, Kernel.floyd_steinberg(), 120, 12),
    (800, Kernel.floyd_steinberg(), 600, 24),
    (80, Kernel.jarvis(), 54, 12),
  )
  var picture = one_shade(40, 40, 80)
  picture.seal_regions((_, y) => y / 20)
  if each(false, true) { picture.work_in_round() }
  pattern = make(picture, limited(none, Size(stock)), kernel)
  expect pattern.counts[1] >= least_used
  for row in chart(pattern) { expect row.count(".") <= most_in_row }
}

test "nor does a seal between two columns" {
  var picture = one_shade(40, 40, 80)
  picture.seal_regions((x, _) => x / 20)
  if each(false, true) { picture.work_in_round() }
  pattern = make(picture, limited(none, 160))
  expect pattern.counts[1] >= 120
  for x in 0..40 { expect chart(pattern).count(row => row[x] == '.') <= 12 }
}

test "nor does one that leaves room for part of a run" {
  var picture = one_shade(40, 40, 73)
  picture.seal_regions((x, _) => x / 20)
  pattern = make(picture, limited(none, 480), Kernel.new([], [], 1), min_run: 3)
  for x in 0..40 { expect chart(pattern).count(row => row[x] == '.') <= 18 }
}

test "a masked disc gets no outline of a scarce item" {
  var picture = one_shade(40, 40, 100)
  picture.mask((x, y) => (F64(x) - 19.5).hypot(F64(y) - 19.5) > 20.0)
  pattern = make(picture, limited(none, 200))

  var outline = List<Char>()
  for cell in 0..1600 {
    (x, y) = (cell % 40, cell / 40)
    gives_to_mask = Kernel.floyd_steinberg().shares.any(share => {
      (to_x, to_y) = (x + share.right, y + share.down)
      picture.has_cell(to_x, to_y) and picture.shade_at(to_x, to_y) is none
    })

    if gives_to_mask and pattern.item_at(x, y) is some(item) { outline.push(item) }
  }

  expect pattern.counts[1] >= 150
  expect outline.size == 86 and outline.count(item => item == '.') <= 28
}

test "beside a seal, stand-ins for a scarce item are mixed as they are elsewhere" {
  var picture = one_shade(40, 40, 50)
  picture.seal_regions((_, y) => y / 20)
  kernel = each(Kernel.floyd_steinberg(), Kernel.jarvis(), Kernel.atkinson())
  for row in chart(make(picture, three_grays(none, 400, none), kernel))[18..20] {
    expect 6 <= row.count("+") <= 14 and 11 <= row.count("#") <= 19
  }
}

// Which way some lines run across a square of 40.
type Slant = level | upright | diagonal

// Numbers the lines so that line 19 has 40 cells, and error goes from it toward line 20.
fn Slant.line_at(self, x: Int, y: Int) -> Int {
  match self {
    :level => y
    :upright => x
    :diagonal => x + y - 20
  }
}

test "the cells beside a seal or a mask get about as much of a short item as the rest, or less" {
  var rng = random.new(u64(each(0..100)))
  (kernel, sign, min_run) = (any_kernel(edit rng), [1, -1][rng.below(2)], [1, 1, 3][rng.below(3)])
  (slant, near, far) = (each(Slant.all), rng.below(40), rng.below(60))
  var picture = in_round(
    Picture.new(40, 40, (x, y) => (if slant.line_at(x, y) < 20 { near } else { far }) * sign),
    when: rng.below(2) == 0,
  )
  if each(false, true) {
    picture.mask((x, y) => 20 <= slant.line_at(x, y) < 24)
  } else {
    picture.seal_regions((x, y) => slant.line_at(x, y) < 20)
  }

  wanted = make(picture, grays(none, sign), kernel, min_run).counts[0]
  pattern = make(picture, grays(Size(rng.below(wanted + 1)), sign), kernel, min_run)
  area = List
    .filled_by(1600, cell => (slant.line_at(cell % 40, cell / 40), pattern.choices[cell]))
    .filter(((line, _)) => line < 20)

  // The table's own grain can give one line its neighbor's share, so two are taken together. Even
  // with no seal, they can be some runs over.
  even = 80 * area.count(((_, choice)) => choice == 0) / area.size
  expect area.count(((line, choice)) => line >= 18 and choice == 0) <= even + 10 + 2 * min_run
}
