import dither { Kernel, Picture, Swatch, TooLittleStock, make }
import ./helpers { black_and_white, chart, one_shade, textured, with_next }

test "a middle gray becomes a checkerboard" {
  pattern = make(one_shade(6, 3, 50), black_and_white())
  expect chart(pattern) == ["#.#.#.", ".#.#.#", "#.#.#."]
  expect pattern.counts == [9, 9]
}

test "each neighbor gets its share, and what falls off the edge is left over" {
  // The first cell passes on 14, 10 and 2, which brings each of the others to exactly 100.
  pattern = make(Picture.from_rows([[32, 86], [90, 98]]), black_and_white())
  expect chart(pattern) == ["#.", ".."]
  expect pattern.leftovers == [6, 0, 0, 0] and pattern.leftover == 6
}

test "a kernel of the user's own carries error along a row" {
  pattern = with_next(one_shade(9, 1, 25))
  expect chart(pattern) == ["##.###.##"] and pattern.leftover == 25
}

test "faint shades vanish in a single row or in lace, with the default table" {
  expect make(one_shade(20, 1, 25), black_and_white()).counts == [20, 0]
  expect make(textured(one_shade(20, 6, 30), :lace), black_and_white()).counts == [60, 0]
}

test "an empty kernel just rounds, and a tie goes to the earlier item" {
  pattern = make(Picture.from_rows([[49, 50, 51]]), black_and_white(), Kernel.new([], [], 1))
  expect chart(pattern) == ["##."] and pattern.leftovers == [49, 50, -49]
}

test "a masked cell gets no item and no error" {
  var picture = one_shade(3, 1, 40)
  picture.mask((x, _) => x == 1)
  pattern = with_next(picture)
  expect chart(pattern) == ["# #"] and pattern.counts == [2, 0]
  expect pattern.leftovers == [40, 0, 40]
}

test "a table that reaches two cells away passes error over a mask" {
  var picture = one_shade(3, 1, 40)
  picture.mask((x, _) => x == 1)
  pattern = make(picture, black_and_white(), Kernel.new([0, 1], [], 1))
  expect chart(pattern) == ["# ."] and pattern.leftovers == [0, 0, -20]
}

test "there are no items outside the pattern" {
  (x, y) = each((2, 0), (-1, 1), (0, 2), (0, -1))
  expect make(one_shade(2, 2, 0), black_and_white()).item_at(x, y) is none
}

test "the leftover is exact for the most extreme shades" {
  pattern = make(one_shade(5, 4, Int.max_value()), [Swatch { item: "ink", shade: Int.min_value() }])
  expect pattern.leftover == (i128(Int.max_value()) - Int.min_value()) * 20
}

test "an empty palette will only do for an empty picture" {
  palette = List<Swatch<Char>>()
  expect make(one_shade(0, 3, 0), palette).choices == []
  expect make(one_shade(2, 1, 0), palette) fails TooLittleStock { needed: 2, available: 0 }
}

test "a picture that's fully masked needs no palette either" {
  var picture = one_shade(3, 2, 0)
  picture.mask((_, _) => true)
  pattern = make(picture, List<Swatch<Char>>())
  expect chart(pattern) == ["   ", "   "] and pattern.counts == [] and pattern.leftover == 0
  expect pattern.runs(each(0, 1)).is_empty()
}

test "the part of a shade that's beyond the palette is left over where it is" {
  pattern = make(Picture.from_rows([[900, 0, 0]]), black_and_white())
  expect chart(pattern) == [".##"] and pattern.leftovers == [800, 0, 0]
}
