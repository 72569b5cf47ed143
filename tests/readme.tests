// README.md's examples give what it says.

import dither { Pattern, Picture, make }
import ./helpers { chart, keep_rows, three_grays }

fn gradient() -> Picture {
  var picture = Picture.new(60, 4, (x, _) => x * 100 / 59)
  picture.mask((x, y) => x < 2 and y < 2)
  picture.seal_regions((x, _) => x < 30)
  picture
}

fn first_pattern() -> Pattern<Char> { make(gradient(), three_grays(none, 100, none), min_run: 2) }

test "the first example gives its chart" {
  pattern = first_pattern()
  expect chart(pattern) == [
    "  ##########++##++++##+++++++++++..++++++..++..++...........",
    "  #####++#####++###++##++##+++++##+++..++++..++...++........",
    "##########++###++##++..##+++++++..+++++..+++...++.....++....",
    "#####++#########++####++++++++++++..+++..++..++.............",
  ]
  expect pattern.counts == [68, 99, 69] and pattern.leftover == 32
}

test "the recount gives its chart" {
  var picture = gradient()
  keep_rows(edit picture, first_pattern(), 2)
  picture.pin_each((x, y) => if x == 57 and y >= 2 { some(0) } else { none })
  picture.pin(2, 3, 2)
  pattern = make(picture, three_grays(none, 80, none), min_run: 2)
  expect chart(pattern) == [
    "  ##########++##++++##+++++++++++..++++++..++..++...........",
    "  #####++#####++###++##++##+++++##+++..++++..++...++........",
    "#########++#######++###..##+++++..++.....++.....++.......#..",
    "##.###++######..##++..##++..++##++..##++...++............#..",
  ]
  expect pattern.counts == [75, 80, 81] and pattern.leftover == -218
}
