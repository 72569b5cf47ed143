# Reviews

## 2027-01-08, at 2d013a6
One bug was found. Sizes are width × height and rows count from 0. Unless a case says otherwise, it's flat, with the default table, a minimum run of 1, and black (`#`, shade 0) and white (`.`, 100) with no limits. Gray is `+`, shade 50.

### Bug: keeping rows draws a stripe below them, though the short stock hasn't changed
**Input.** Make a pattern with a short stock. Pin its top rows as they came out, with `pin_each(…, :kept)`. Make it again with the same palette.

**Right answer.** The new rows carry on much as they did in the first pattern. NOTES.md says that "rows made with the same short stock draw no stripe below them", and README.md only warns of a band if you've bought more.

**What it did.**

| Picture | Palette | Rows kept | The next rows, at first | The same rows, made again |
|-|-|-|-|-|
| 8 × 100, all 90 | black, and 120 white | 0 to 96 | `###.####` `#.######` `#####.##` | `........` `........` `........` |
| 8 × 100, 90 above row 50 and 0 from there | black, gray and 100 white | 0 to 49 | solid black | `+.......` `#++.....` `#####+##` |
| 60 × 60 in the round, 100 above row 30 and 0 from there | black, gray and 40 white | 0 to 29 | solid black | row 30 is 1 white and 59 gray, a ring right round the piece |

So a rope that's mostly black ends in solid white, and an area of pure black gets white or gray rows. Of 5,248 random pictures of two plain bands with the first band kept, 263 gained at least half a row of wrong cells in the second, and the worst gained nearly three rows. Jarvis's table and runs of 3 show it too.

### For the owner to decide
These gaps are named in README.md or NOTES.md, or follow from a rule there. Each was tried, and could hurt a user.
1. **Should sealing a row's end also close the left edge of that row?** In the round it closes the left edge of the *next* row. Take 8 × 8 in the round, with all error going to the next cell, and a box of shade 0 in columns 0 to 3 of rows 2 to 5, on a ground of 45. Seal its top, bottom and right by hand, and its left by `seal_right_of(7, y)` for rows 2 to 5. Error of 20 gets in at the top left corner. Rows 1 to 4 close it, and so would `seal_regions`.
2. **Should buying a little more be able to fill the rest of the piece?** Make 40 × 40 of 50 in the round with no black, and keep 30 rows. With 399 black, the last 400 cells get 221 of it. With 400, they're all black. NOTES.md promises a band of a few rows for stock "that's still short", and a user may well think that 400 is, since the picture without pins takes 800.
3. **Is a third of a scarce item too much to leave unused?** NOTES.md says about a quarter. With runs of 3, 12 × 100 of 21 uses 51 of 73 white, and 4 × 40 of 42 with Jarvis's table uses 20 of 31 black.
4. **Should faint shades vanish in the round too?** A ring of 100 × 1 at 25 gets no white. 40 × 40 at 30 with every other cell masked gets 10 white where its shades call for 240, and none when flat.
5. **Should a dark area take all of a pale one's black across a seal?** 40 × 40, with a half of 0 sealed from a half of 80, has 153 black in the pale half. With a stock of 400 it has none there.
6. **Should a stock that's just enough leave stray cells?** With runs of 3 and two swatches of 60 black, 20 × 6 of pure black gets 3 white cells, and 3 black are left over.

### What was tried
All of it was through a program outside the project that imports the package.
- 16,000 random jobs with no limits and runs of 1, flat and in the round, with masks, both kinds of pin and odd tables. Every choice and leftover matched a separate model of the rules.
- 50,000 more with tight stocks, seals and long runs, half of them with the most extreme shades and weights. None panicked or was wrongly refused.
- Short stock on plain shades, gradients, photo-like pictures, dots and thin lines, with lace, shaped masks, painted grids and sealed tiles. These were checked for pace, unused stock and stray items. So were being one bead short, a stock of 0 against no swatch, and shifting every shade. Nothing stood out beyond the list above.
- Keeping rows with the same, less and more stock, and keeping them twice. That found the bug.
- Size, in the round. 1920 × 1080 with none to spare took 2 s in 2 items, 5 s in 16, and 32 s in 48 with Jarvis's table. A rope of 8 × 250,000 with short stock took 2 s.
- README.md's three examples give the patterns that it shows, and the demo runs.

## 2027-01-08, second review, at 3b04828
Three more bugs were found, and they're given worst first. The defaults are those of the review above, whose bug and questions are still open.

### Bug 1: a program that imports the package can't be released
**Input.** In an empty folder, run `stet new . tool` and `stet add DIR local/dither`. Replace the starter's sources and tests with README.md's first example, as src/main.stet. Run `stet release`.

**Right answer.** A release. SPEC.md asks for "a package that other programs import", and these are README.md's own steps.

**What it did.** `stet run` prints the right pattern, but the release ends with:
```text
deps/local.dither/src/tone.stet:36: not proved: no proof was found. The search got stuck where the function ends at line 43.
  It couldn't prove `result == ideal_targets(picture, levels)`.
  …
release: FAILED: the claim at deps/local.dither/src/tone.stet:36 isn't proved.
```
The caller's `stet prove` fails there too, with or without `--thorough`. All three callers that were tried failed to release, one of them a copy of the demo, and an empty `STET_CACHE` made no difference. The gate doesn't see it: inside this project, `stet prove --thorough` and `stet release demo/main.stet` pass, and so does `stet prove deps` in the caller. So there's no sign that the claim is false, and the toolchain may have a part in it.

### Bug 2: with short stock, a seal or a mask draws a line of the scarce item
**Input.** 40 × 40, all 80, with `seal_regions((_, y) => y < 20)` and 160 white.

**Right answer.** About 4 white in row 19, as in the other rows. README.md says that a scarce item "is spread over the unpinned cells that want it", and here they all want it equally. Row 19 does get 4 with no seal, or if the top half is made alone with 80 white, or with the same seal on a picture of 10 with no limits.

**What it did.** Row 19 gets 27 white, and 24 in the round. With Jarvis's table and 80 white, row 18 is solid, and takes half of the stock:
```text
    160 white, default table                    80 white, Jarvis's table
17  #############.##################.#####.#    ####################################.###
18  #####.##########.###.#####.###.#########    ........................................
19  ....#.#..#...#.#.#..#....#.#..#.#..#..#.    .#######################################
20  ########################################    ########################################
```
- With `x < 20` for the seal, columns 19 and 20 get 32 and 19 of the 160.
- A mask does it too. Take 40 × 40 of 100 with 200 white, masked beyond 20 from (19.5, 19.5). The disc gets a white outline: the 86 cells that would give a share to the mask get 60 white, where an even spread gives them 14.
- It doesn't take a severe shortage. With 800 white, row 19 gets 29 where its neighbors get 20.
- Of 1,000 plain pictures with this seal, 5% to 70% of the white that they want, and the default table or Jarvis's, 802 had a row just above the seal with 10 or more white over the mean. Without the seal, none did.

### Bug 3: with two items short, a pure white area comes out solid black beside a gray one
**Input.** 20 × 20 lace, masked where `x + y` is odd, with shade 60 above row 10 and 100 from there. The palette is black, 80 gray and 0 white.

**Right answer.** The white half is at least as light as the other. Gray is the nearest item left for both, and README.md says that it's spread over the cells that want it. If the white swatch is left out of the palette, each half gets 40 gray.

**What it did.** The darker half gets all 80 gray, and the white half is solid black, so the picture is its own negative. This isn't the known gap of faint shades vanishing, since the gray is all used.

| Change to that input | Gray in the half of 60 | Gray in the half of 100 |
|-|-|-|
| 100 gray | 50 | 50 |
| 99 gray | 99 | 0 |
| 10 white, which go to the white half | 80 | 0 |
| 40 × 40 in the same halves, with no mask, every row sealed and 640 gray | 411 | 229 |
| 100 × 1 in left and right halves, with no mask, 40 gray and runs of 3 | 38 | 2 |
| The same, with Jarvis's table and runs of 1 | 40 | 0 |

It goes the other way too: with no black, a black area can come out solid white. It showed where much error is lost, as in lace, sealed rows and single strings, or with an empty table. It didn't in solid pictures with the default table or Jarvis's.

### What was tried
All of it was through programs outside the project that import the package.
- About 60,000 pictures of plain bands, with 2 to 8 items, several of them short at once, and runs of up to 8. They were solid, thin, lace, sealed or painted, and flat or in the round. They were searched for areas whose order of shades was reversed, and for rows unlike the rest of their area. That found bugs 2 and 3.
- 8,000 pictures built from a known pattern, with just its stock, came back exactly, with no leftover.
- On up to 8,000 random jobs, shades and pins under a mask changed nothing, and a stock of 2^56 was the same as no limit. Keeping or painting a whole pattern, with just its counts for stock, gave it again. Listing each swatch again with no stock changed 10 patterns, which no rule forbids.
- Time. Of 4,000 jobs of 100 × 100 in 16 to 48 scarce items, the slowest took 0.2 s. 200 × 200 in 256 items took up to 8 s, as README.md says. 1920 × 1080 with runs of 500 took 3 s, and 400 × 400 with a table of 112 shares took 2 s.
- Records and text as items, pictures with no rows or no columns, and catching each refusal by name and printing it. Releasing that caller found bug 1.
