// Where scarce items go in pictures that lose error to seals, masks and edges.

import dither { Kernel, Pattern, make }
import ./helpers { Texture, chart, halves, limited, one_shade, textured, three_grays }

fn white_by_row(pattern: Pattern<Char>) -> List<Size> { chart(pattern).map(row => row.count(".")) }

test "a seal between two rows draws no line of a scarce item" {
  (stock, kernel, least_used, most_in_row) = each(
    (160, Kernel.floyd_steinberg(), 120, 12),
    (800, Kernel.floyd_steinberg(), 600, 24),
    (80, Kernel.jarvis(), 54, 12),
  )
  var picture = one_shade(40, 40, 80)
  picture.seal_regions((_, y) => y / 20)
  if each(false, true) { picture.work_in_round() }
  pattern = make(picture, limited(none, Size(stock)), kernel)
  expect pattern.counts[1] >= least_used
  for white in white_by_row(pattern) { expect white <= most_in_row }
}

test "nor does a seal between two columns" {
  var picture = one_shade(40, 40, 80)
  picture.seal_regions((x, _) => x / 20)
  if each(false, true) { picture.work_in_round() }
  pattern = make(picture, limited(none, 160))
  expect pattern.counts[1] >= 120
  for x in 0..40 { expect chart(pattern).count(row => row[x] == '.') <= 12 }
}

test "nor does one that leaves room for part of a run" {
  var picture = one_shade(40, 40, 73)
  picture.seal_regions((x, _) => x / 20)
  pattern = make(picture, limited(none, 480), Kernel.new([], [], 1), min_run: 3)
  for x in 0..40 { expect chart(pattern).count(row => row[x] == '.') <= 18 }
}

test "a masked disc gets no outline of a scarce item" {
  var picture = one_shade(40, 40, 100)
  picture.mask((x, y) => (F64(x) - 19.5).hypot(F64(y) - 19.5) > 20.0)
  pattern = make(picture, limited(none, 200))

  var outline = List<Char>()
  for cell in 0..1600 {
    (x, y) = (cell % 40, cell / 40)
    gives_to_mask = Kernel.floyd_steinberg().shares.any(share => {
      (to_x, to_y) = (x + share.right, y + share.down)
      picture.has_cell(to_x, to_y) and picture.shade_at(to_x, to_y) is none
    })

    if gives_to_mask and pattern.item_at(x, y) is some(item) { outline.push(item) }
  }

  expect pattern.counts[1] >= 150
  expect outline.size == 86 and outline.count(item => item == '.') <= 28
}

test "beside a seal, stand-ins for a scarce item are mixed as they are elsewhere" {
  var picture = one_shade(40, 40, 50)
  picture.seal_regions((_, y) => y / 20)
  kernel = each(Kernel.floyd_steinberg(), Kernel.jarvis(), Kernel.atkinson())
  for row in chart(make(picture, three_grays(none, 400, none), kernel))[18..20] {
    expect 6 <= row.count("+") <= 14 and 11 <= row.count("#") <= 19
  }
}

test "lace and sealed rows use a scarce item, from top to bottom" {
  picture = textured(one_shade(40, 40, 80), each(Texture.lace, Texture.sealed_rows))
  rows = white_by_row(make(picture, limited(none, 160)))
  expect rows.sum() >= 120 and rows[..20].sum() >= 50 and rows[20..].sum() >= 50
}

test "the cells of lace take scattered turns at a scarce item" {
  pattern = make(textured(one_shade(12, 4, 80), :lace), limited(none, 6))
  whites = List
    .filled_by(48, cell => (cell % 12, cell / 12))
    .filter(((x, y)) => pattern.item_at(x, y) == '.')

  expect whites == [(2, 0), (5, 1), (0, 2), (6, 2), (1, 3)] and pattern.leftover == 1420
}

test "a single string uses a scarce item" {
  expect make(one_shade(100, 1, 80), limited(none, 20)).counts[1] >= 14
}

// Most of the gray is used, and the lighter half comes out as light, give or take three grays.
fn expect_in_order(pattern: Pattern<Char>, lighter_half: Int) {
  totals = pattern.choices.chunks(pattern.choices.size / 2)
    .map(half => half.filter_map(choice => choice).sum(item => pattern.palette[item].shade))

  expect pattern.palette[1].stock is some(gray) and 3 * pattern.counts[1] >= 2 * gray
  expect totals[lighter_half] >= totals[1 - lighter_half] - 150
}

test "lace that's short of gray and white isn't a negative" {
  (gray, white) = each((Size(80), Size(0)), (Size(99), Size(0)), (Size(80), Size(10)))
  expect_in_order(make(textured(halves(20, 20, 60, 100), :lace), three_grays(none, gray, white)), 1)
}

test "nor is lace that's short of gray and black" {
  expect_in_order(make(textured(halves(20, 20, 40, 0), :lace), three_grays(0, 80, none)), 0)
}

test "nor are sealed rows" {
  picture = textured(halves(40, 40, 60, 100), :sealed_rows)
  expect_in_order(make(picture, three_grays(none, 640, 0)), 1)
}

test "nor is a single string" {
  (kernel, min_run) = each((Kernel.floyd_steinberg(), 3), (Kernel.jarvis(), 1))
  expect_in_order(make(halves(100, 1, 60, 100), three_grays(none, 40, 0), kernel, min_run), 1)
}
