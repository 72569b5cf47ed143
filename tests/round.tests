import dither { Kernel, Pattern, Picture, make }
import ./helpers { black_and_white, chart, in_round, limited, one_shade, with_next }

// Gives all error to one of the three cells in the row below.
fn with_below(picture: Picture, weights: List<Int>) -> Pattern<Char> {
  make(picture, black_and_white(), Kernel.new([], [weights], 1))
}

fn rope(white: Size?) -> Pattern<Char> {
  make(in_round(one_shade(8, 100, 10)), limited(none, white))
}

test "error goes on from the end of a row, once the picture is marked" {
  var picture = one_shade(2, 3, 20)
  expect chart(with_next(picture)) == ["##", "##", "##"] and with_next(picture).leftover == 120
  for _ in 0..2 {
    picture.work_in_round()
    pattern = with_next(picture)
    expect chart(pattern) == ["##", ".#", "##"]
    expect pattern.leftovers == [0, 0, 0, 0, 0, 20] and pattern.leftover == 20
  }
}

test "a share that falls off the left comes in at the right, one row higher" {
  pattern = with_below(in_round(Picture.from_rows([[32, 0, 0], [0, 0, 0]])), [1, 0, 0])
  expect chart(pattern) == ["###", "###"] and pattern.leftovers == [0, 0, 0, 0, 32, 0]
}

test "a share that falls off the right comes in at the left, one row lower" {
  pattern = with_below(in_round(Picture.from_rows([[0, 0, 32], [0, 0, 0], [0, 0, 0]])), [0, 0, 1])
  expect chart(pattern) == ["###", "###", "###"]
  expect pattern.leftovers == [0, 0, 0, 0, 0, 0, 32, 0, 0]
}

test "a share that comes round to a mask is left over" {
  var picture = in_round(one_shade(2, 2, 40))
  picture.mask((x, y) => (x, y) == (0, 1))
  pattern = with_next(picture)
  expect chart(pattern) == ["#.", " #"] and pattern.leftovers == [0, -20, 0, 40]
}

test "error that comes round goes through a painted cell" {
  var picture = in_round(one_shade(2, 3, 20))
  picture.pin(0, 1, 0)
  pattern = with_next(picture)
  expect chart(pattern) == ["##", "#.", "##"] and pattern.leftovers == [0, 0, 20, 0, 0, 0]
}

test "a share that comes round to the giving cell is left over" {
  pattern = make(in_round(one_shade(1, 3, 40)), black_and_white())
  expect chart(pattern) == ["#", ".", "#"] and pattern.leftovers == [7, -7, 20]
}

test "a share that comes round to an earlier cell is left over" {
  expect with_below(in_round(one_shade(1, 3, 40)), [1, 0, 0, 0, 0]).leftovers == [40, 40, 40]
}

test "runs still end with the row" {
  pattern = with_next(in_round(one_shade(3, 2, 40)), min_run: 3)
  expect chart(pattern) == ["###", "..."] and pattern.leftovers == [0, 0, 0, 0, 0, -60]
}

test "rows are still read one at a time" {
  pattern = with_next(in_round(one_shade(3, 2, 0)))
  expect pattern.runs(each(0, 1)).map(run => (run.x, run.length)) == [(0, 3)]
  expect pattern.item_at(3, 0) is none and pattern.item_at(-1, 1) is none
}

test "a rope has no bare stripe" {
  pattern = rope(white: each(none, some(Size(80))))
  columns = List.filled_by(8, x => chart(pattern).count(row => row[x] == '.'))
  expect columns == [11, 9, 11, 10, 10, 9, 11, 9] and pattern.leftover == 0
  expect pattern.choices == rope(white: none).choices
}

test "a rope with half of the white that it wants has some all along it" {
  pattern = rope(white: 40)
  expect 30 <= pattern.counts[1] <= 40
  for half in pattern.choices.chunks(400) { expect half.count(choice => choice == 1) >= 12 }
}

test "a plain 50% is stripes at an even width, and a checkerboard at an odd one" {
  expect chart(make(in_round(one_shade(4, 3, 50)), black_and_white())) == ["#.#.", "#.#.", "#.#."]
  expect chart(make(in_round(one_shade(5, 3, 50)), black_and_white()))
    == ["#.#.#", ".#.#.", "#.#.#"]
}

test "an empty picture can be marked" {
  (width, height) = each((Size(0), Size(3)), (Size(3), Size(0)))
  expect with_next(in_round(one_shade(width, height, 0))).choices == []
}

test "regions are sealed across the join, whether they come before or after the mark" {
  is_marked_first = each(true, false)
  var picture = one_shade(2, 3, 20)
  if is_marked_first { picture.work_in_round() }
  picture.seal_regions((x, _) => x)
  if not is_marked_first { picture.work_in_round() }
  expect with_next(picture).leftovers == [20, 20, 20, 20, 20, 20]
}

test "a region that lies across the join passes its error over it" {
  var picture = in_round(one_shade(2, 3, 20))
  picture.seal_regions((x, y) => (x, y) == (1, 0) or (x, y) == (0, 1))
  expect with_next(picture).leftovers == [20, 0, 40, 0, 0, -40]
}

test "error goes round the back of a line down the chart, unless the join is sealed too" {
  var picture = in_round(one_shade(2, 3, 20))
  for y in 0..3 { picture.seal_right_of(0, y) }
  expect with_next(picture).leftovers == [20, 0, 40, 0, 40, 20]
  picture.seal_right_of(1, 0)
  expect with_next(picture).leftovers == [20, 20, 20, 0, 40, 20]
}

test "no error gets past a line under a whole row" {
  (width, kernel) = (Size(each(1..=6)), each(Kernel.new([1], [], 1), Kernel.jarvis()))
  var picture = in_round(Picture.new(width, 4, (_, y) => if y < 2 { 37 } else { 0 }))
  for x in 0..width { picture.seal_below(x, 1) }
  pattern = make(picture, black_and_white(), kernel)
  expect chart(pattern)[2..].all(row => row == "#".repeat(width))
  expect pattern.leftovers[2 * width..].all(leftover => leftover == 0)
}

test "in a single round, a share only reaches the far end if no seal is between them" {
  var picture = in_round(Picture.from_rows([[32, 0, 0, 0]]))
  expect with_below(picture, [1, 0, 0]).leftovers == [0, 0, 0, 32]
  picture.seal_regions((x, _) => x < 2)
  expect with_below(picture, [1, 0, 0]).leftovers == [32, 0, 0, 0]
}
