# Reviews

## 2027-01-08, at 2d013a6
One bug was found. Sizes are width × height and rows count from 0. Unless a case says otherwise, it's flat, with the default table, a minimum run of 1, and black (`#`, shade 0) and white (`.`, 100) with no limits. Gray is `+`, shade 50.

### Bug: keeping rows draws a stripe below them, though the short stock hasn't changed
**Input.** Make a pattern with a short stock. Pin its top rows as they came out, with `pin_each(…, :kept)`. Make it again with the same palette.

**Right answer.** The new rows carry on much as they did in the first pattern. NOTES.md says that "rows made with the same short stock draw no stripe below them", and README.md only warns of a band if you've bought more.

**What it did.**

| Picture | Palette | Rows kept | The next rows, at first | The same rows, made again |
|-|-|-|-|-|
| 8 × 100, all 90 | black, and 120 white | 0 to 96 | `###.####` `#.######` `#####.##` | `........` `........` `........` |
| 8 × 100, 90 above row 50 and 0 from there | black, gray and 100 white | 0 to 49 | solid black | `+.......` `#++.....` `#####+##` |
| 60 × 60 in the round, 100 above row 30 and 0 from there | black, gray and 40 white | 0 to 29 | solid black | row 30 is 1 white and 59 gray, a ring right round the piece |

So a rope that's mostly black ends in solid white, and an area of pure black gets white or gray rows. Of 5,248 random pictures of two plain bands with the first band kept, 263 gained at least half a row of wrong cells in the second, and the worst gained nearly three rows. Jarvis's table and runs of 3 show it too.

### For the owner to decide
These gaps are named in README.md or NOTES.md, or follow from a rule there. Each was tried, and could hurt a user.
1. **Should sealing a row's end also close the left edge of that row?** In the round it closes the left edge of the *next* row. Take 8 × 8 in the round, with all error going to the next cell, and a box of shade 0 in columns 0 to 3 of rows 2 to 5, on a ground of 45. Seal its top, bottom and right by hand, and its left by `seal_right_of(7, y)` for rows 2 to 5. Error of 20 gets in at the top left corner. Rows 1 to 4 close it, and so would `seal_regions`.
2. **Should buying a little more be able to fill the rest of the piece?** Make 40 × 40 of 50 in the round with no black, and keep 30 rows. With 399 black, the last 400 cells get 221 of it. With 400, they're all black. NOTES.md promises a band of a few rows for stock "that's still short", and a user may well think that 400 is, since the picture without pins takes 800.
3. **Is a third of a scarce item too much to leave unused?** NOTES.md says about a quarter. With runs of 3, 12 × 100 of 21 uses 51 of 73 white, and 4 × 40 of 42 with Jarvis's table uses 20 of 31 black.
4. **Should faint shades vanish in the round too?** A ring of 100 × 1 at 25 gets no white. 40 × 40 at 30 with every other cell masked gets 10 white where its shades call for 240, and none when flat.
5. **Should a dark area take all of a pale one's black across a seal?** 40 × 40, with a half of 0 sealed from a half of 80, has 153 black in the pale half. With a stock of 400 it has none there.
6. **Should a stock that's just enough leave stray cells?** With runs of 3 and two swatches of 60 black, 20 × 6 of pure black gets 3 white cells, and 3 black are left over.

### What was tried
All of it was through a program outside the project that imports the package.
- 16,000 random jobs with no limits and runs of 1, flat and in the round, with masks, both kinds of pin and odd tables. Every choice and leftover matched a separate model of the rules.
- 50,000 more with tight stocks, seals and long runs, half of them with the most extreme shades and weights. None panicked or was wrongly refused.
- Short stock on plain shades, gradients, photo-like pictures, dots and thin lines, with lace, shaped masks, painted grids and sealed tiles. These were checked for pace, unused stock and stray items. So were being one bead short, a stock of 0 against no swatch, and shifting every shade. Nothing stood out beyond the list above.
- Keeping rows with the same, less and more stock, and keeping them twice. That found the bug.
- Size, in the round. 1920 × 1080 with none to spare took 2 s in 2 items, 5 s in 16, and 32 s in 48 with Jarvis's table. A rope of 8 × 250,000 with short stock took 2 s.
- README.md's three examples give the patterns that it shows, and the demo runs.
