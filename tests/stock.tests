import dither { Kernel, Pattern, Picture, Swatch, TooLittleStock, make }
import ./helpers { chart, halves, limited, one_shade, three_grays }

test "one item too few is refused" {
  expect make(one_shade(4, 3, 50), three_grays(5, 0, 6)) fails TooLittleStock {
    needed: 12,
    available: 11,
  }
}

expect "{TooLittleStock { needed: 12, available: 11 }}"
  == "the picture needs 12 items, but the stock is only 11"

test "just enough stock is all used, however badly it suits the picture" {
  expect make(one_shade(4, 3, each(0, 50, 100)), three_grays(5, 1, 6)).counts == [5, 1, 6]
}

test "masked cells need no stock" {
  var picture = one_shade(4, 3, 50)
  picture.mask((x, _) => x > 0)
  expect make(picture, three_grays(1, 1, 1)).counts == [1, 1, 1]
}

test "other items are mixed to stand in for one that's out of stock" {
  expect chart(make(one_shade(4, 2, 50), three_grays(none, 0, none))) == ["#.#.", ".#.#"]
}

test "stocks may add up to more than an Int holds" {
  palette = List.filled_by(300, shade => Swatch { item: shade, shade, stock: 1 << 56 })
  expect make(one_shade(1, 1, 7), palette).item_at(0, 0) == 7
}

test "a scarce item lasts to the bottom of the picture" {
  pattern = make(one_shade(20, 20, 50), three_grays(none, 100, none))
  for row in chart(pattern) { expect 4 <= row.count("+") <= 6 }
}

test "a scarce item is spread over just the rows that want it" {
  picture = Picture.new(20, 20, (_, y) => if 5 <= y < 10 { 50 } else { 100 })
  for y, row in chart(make(picture, three_grays(none, 50, none))) {
    expect if 5 <= y < 10 { 9 <= row.count("+") <= 11 } else { row.count("+") == 0 }
  }
}

test "an item that's only scarce because it stands in for another is rationed too" {
  pattern = make(one_shade(20, 20, 0), three_grays(100, 100, none))

  // The grain of this shade repeats every two rows.
  for rows in chart(pattern).chunks(2) {
    both = rows.join("")
    expect 9 <= both.count("#") <= 11 and 9 <= both.count("+") <= 11
  }
}

// How far an item's use is ahead of an even pace, at the end of each row.
fn leads(pattern: Pattern<Char>, item: Size, per_row: Int) -> List<Int> {
  List.filled_by(pattern.height, y => {
    used = pattern.choices[..(y + 1) * pattern.width].count(choice => choice == item)
    used - (y + 1) * per_row
  })
}

test "with a minimum run, a scarce item keeps within two runs of an even pace" {
  (min_run, per_row) = (each(1..=7), each(2, 5, 10))
  pattern =
    make(one_shade(20, 20, 50), three_grays(none, Size(20 * per_row), none), min_run: min_run)

  // It gets ahead by the rest of a run, and the slack at a row's end. It falls behind while the
  // carried error calls for other items.
  for lead in leads(pattern, 1, per_row) { expect -2 * min_run <= lead <= 2 * (min_run - 1) }
}

test "with a minimum run, a stand-in that's scarce too lasts to the bottom" {
  min_run = each(1..=7)
  pattern = make(one_shade(40, 20, 0), three_grays(200, 200, none), min_run: min_run)

  // These are paced by the grain of a trial pattern, so no rule gives their bounds. Each one is the
  // most that was measured with that run length, and has nothing to spare.
  (item, behind, ahead) = each(
    (0, [4, 7, 10, 10, 10, 10, 18], [0, 1, 0, 3, 5, 7, 3]),
    (1, [0, 1, 2, 1, 5, 1, 2], [4, 5, 6, 7, 8, 10, 12]),
  )
  for lead in leads(pattern, Size(item), 10) {
    expect -behind[min_run - 1] <= lead <= ahead[min_run - 1]
  }
}

test "with short stock, an empty table still passes nothing on" {
  pattern = make(
    one_shade(12, 6, 50),
    three_grays(none, 20, none),
    Kernel.new([], [], 1),
    min_run: each(1, 3),
  )
  expect pattern.counts[1] > 0
  for cell, choice in pattern.choices {
    expect pattern.leftovers[cell] == 50 - pattern.palette[try choice].shade
  }
}

test "with short stock, a table that only reaches down keeps error in its column" {
  // With 28 blacks, black only runs short once it has to stand in for gray.
  palette = three_grays(each(400, 28), 20, none)
  pattern = make(one_shade(12, 6, 40), palette, Kernel.new([], [[1]], 1), min_run: each(1, 3))
  for x in 0..12 {
    column = List.filled_by(6, y => y * 12 + x)
    shown = column.filter_map(cell => pattern.choices[cell]).sum(item => palette[item].shade)
    expect column.sum(cell => pattern.leftovers[cell]) == 6 * 40 - shown
  }
}

type Spare = Int where 0 <= it <= 3

test "buying at least what a pattern takes gives that pattern again" (
  shades: [i8; 40],
  spares: [Spare; 3],
) {
  picture = Picture.new(8, 5, (x, y) => shades[y * 8 + x])
  for kernel in [Kernel.floyd_steinberg(), Kernel.atkinson()] {
    for min_run in 1..=4 {
      ideal = make(picture, three_grays(none, none, none), kernel, min_run)
      for extra in [[0, 0, 0], spares] {
        stocks = List.filled_by(3, item => Size(ideal.counts[item] + extra[item]))
        again = make(picture, three_grays(stocks[0], stocks[1], stocks[2]), kernel, min_run)
        expect again.choices == ideal.choices and again.leftovers == ideal.leftovers
      }
    }
  }
}

test "a motif that's one bead short loses just that bead" {
  picture = Picture.new(30, 12, (x, y) => if 10 <= x < 20 and 3 <= y < 9 { 60 } else { 40 })
  just_round = Kernel.new([], [], 1)
  expect make(picture, limited(none, none), just_round).counts[1] == 60
  expect make(picture, limited(none, 59), just_round).counts[1] == 59
}

test "a faint background takes no beads from a motif, if the table gives it none" {
  picture = Picture.new(30, 12, (x, y) => if 10 <= x < 20 and 3 <= y < 9 { 30 } else { 10 })
  expect make(picture, limited(none, none), Kernel.atkinson()).counts[1] == 16
  expect make(picture, limited(none, 15), Kernel.atkinson()).counts[1] == 15
}

test "a single string that's one bead short loses just that bead" {
  picture = Picture.new(60, 1, (x, _) => if 20 <= x < 40 { 45 } else { 25 })
  expect make(picture, limited(none, none)).counts[1] == 10
  expect make(picture, limited(none, 9)).counts[1] == 9
}

test "a thin bracelet gets most of the few white beads that there are" {
  expect make(one_shade(100, 2, 17), limited(none, 25)).counts[1] >= 18
}

test "a shortage of black doesn't smear into the light area below" {
  picture = halves(20, 20, 0, 100)
  rows = chart(make(picture, three_grays(50, none, none)))
  expect rows[..10].all(row => not row.contains("."))
  expect rows[10..].all(row => row == ".".repeat(20))
}

test "a shortage of black doesn't smear when lace draws on it too" {
  var picture = Picture.new(20, 100, (_, y) => if y < 40 { 12 } else if y < 80 { 0 } else { 100 })
  picture.mask((x, y) => y < 40 and (x + y) % 2 == 1)
  rows = chart(make(picture, three_grays(960, none, none)))
  for row in rows[82..] { expect row == ".".repeat(20) }
}
