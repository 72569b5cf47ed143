// A short item lasts from the top of the picture to the bottom.

import dither { Pattern, Picture, make }
import ../helpers { Texture, chart, limited, one_shade, textured, three_grays }

test "a scarce item lasts to the bottom of the picture" {
  pattern = make(one_shade(20, 20, 50), three_grays(none, 100, none))
  for row in chart(pattern) { expect 4 <= row.count("+") <= 6 }
}

test "a scarce item is spread over just the rows that want it" {
  picture = Picture.new(20, 20, (_, y) => if 5 <= y < 10 { 50 } else { 100 })
  for y, row in chart(make(picture, three_grays(none, 50, none))) {
    expect if 5 <= y < 10 { 9 <= row.count("+") <= 11 } else { row.count("+") == 0 }
  }
}

test "an item that's only scarce because it stands in for another is rationed too" {
  pattern = make(one_shade(20, 20, 0), three_grays(100, 100, none))

  // The grain of this shade repeats every two rows.
  for rows in chart(pattern).chunks(2) {
    both = rows.join("")
    expect 9 <= both.count("#") <= 11 and 9 <= both.count("+") <= 11
  }
}

// How far an item's use is ahead of an even pace, at the end of each row.
fn leads(pattern: Pattern<Char>, item: Size, per_row: Int) -> List<Int> {
  List.filled_by(pattern.height, y => {
    used = pattern.choices[..(y + 1) * pattern.width].count(choice => choice == item)
    used - (y + 1) * per_row
  })
}

test "with a minimum run, a scarce item keeps within two runs of an even pace" {
  (min_run, per_row) = (each(1..=7), each(2, 5, 10))
  pattern =
    make(one_shade(20, 20, 50), three_grays(none, Size(20 * per_row), none), min_run: min_run)

  // It gets ahead by the rest of a run, and the slack at a row's end. It falls behind while the
  // carried error calls for other items.
  for lead in leads(pattern, 1, per_row) { expect -2 * min_run <= lead <= 2 * (min_run - 1) }
}

test "with a minimum run, a stand-in that's scarce too lasts to the bottom" {
  min_run = each(1..=7)
  pattern = make(one_shade(40, 20, 0), three_grays(200, 200, none), min_run: min_run)

  // These are paced by the grain of a trial pattern, so no rule gives their bounds. Each one is the
  // most that was measured with that run length, and has nothing to spare.
  (item, behind, ahead) = each(
    (0, [4, 7, 10, 10, 10, 10, 18], [0, 1, 0, 3, 5, 7, 3]),
    (1, [0, 1, 2, 1, 5, 1, 2], [4, 5, 6, 7, 8, 10, 12]),
  )
  for lead in leads(pattern, Size(item), 10) {
    expect -behind[min_run - 1] <= lead <= ahead[min_run - 1]
  }
}

test "lace and sealed rows use a scarce item, from top to bottom" {
  picture = textured(one_shade(40, 40, 80), each(Texture.lace, Texture.sealed_rows))
  rows = chart(make(picture, limited(none, 160))).map(row => row.count("."))
  expect rows.sum() >= 120 and rows[..20].sum() >= 50 and rows[20..].sum() >= 50
}

test "the cells of lace take scattered turns at a scarce item" {
  pattern = make(textured(one_shade(12, 4, 80), :lace), limited(none, 6))
  whites = List
    .filled_by(48, cell => (cell % 12, cell / 12))
    .filter(((x, y)) => pattern.item_at(x, y) == '.')

  expect whites == [(2, 0), (5, 1), (0, 2), (6, 2), (1, 3)] and pattern.leftover == 1420
}
