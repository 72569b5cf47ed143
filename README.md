# dither
This Stet package turns a picture with many shades into a pattern of a few items, such as beads, yarns or pixels. It gives each cell the item that matches it best, and passes the difference, which is called the error, to the cell's neighbors. From a distance, the mix of items then looks like the original shades.

You can say how many of each item you have, and it never uses more. You can also leave cells out, pin cells to an item, seal boundaries so that no error crosses them, ask for a minimum run of each item, and work in the round.

## Making a pattern
Add the package to your program with `stet add DIR local/dither`, where DIR is this folder. Then describe a picture, list your items in a palette, and call `make`. Each line of the palette is a swatch, which has an item, the shade that it shows and, if it's limited, a stock.

Save this as your src/main.stet, and `stet run` prints the chart below it.
```stet
import local/dither { Picture, Swatch }

fn main() {
  var picture = Picture.new(60, 4, (x, _) => x * 100 / 59)
  picture.mask((x, y) => x < 2 and y < 2)  // These cells get no item.
  picture.seal_regions((x, _) => x < 30)  // No error crosses the middle.

  palette = [
    Swatch { item: '#', shade: 0 },
    Swatch { item: '+', shade: 50, stock: 100 },
    Swatch { item: '.', shade: 100 },
  ]
  pattern = dither.make(picture, palette, min_run: 2)

  for y in 0..pattern.height {
    var line = ""
    for x in 0..pattern.width { line.push_char(pattern.item_at(x, y) else ' ') }
    Console.print(line)
  }

  Console.print("counts {pattern.counts}, leftover {pattern.leftover}")
}
```
```text
  ##########++##++++##+++++++++++..++++++..++..++...........
  #####++#####++###++##++##+++++##+++..++++..++...++........
##########++###++##++..##+++++++..+++++..+++...++.....++....
#####++#########++####++++++++++++..+++..++..++.............
counts [68, 99, 69], leftover 32
```
The counts say how many of each swatch the pattern uses. The leftover is the picture's total shade minus the pattern's. It's the error that wasn't made up for, such as what fell off an edge or stopped at a seal.

For a larger example, run `stet run demo/main.stet` in this folder. It charts a moon with lettering, for beads and for knitting.

## The calls
(0, 0) is the top left. A shade is any Int, and an item is a value of your own type.

| Call | What it does |
|-|-|
| `Picture.new(width, height, shade_at)`, `Picture.from_rows(rows)` | Makes a picture. Rows of different lengths fail with `UnevenRow`. |
| `picture.mask(is_left_out)` | Leaves cells out of the pattern and its totals. |
| `picture.pin(x, y, swatch, kind)` | Pins a cell, which must be in the picture, to a position in the palette. `kind` is `:painted`, the default, or `:kept`. |
| `picture.pin_each(swatch_at, kind)` | Pins each cell for which `swatch_at(x, y)` gives a position, and not `none`. |
| `picture.seal_regions(region_of)` | Seals every border between two regions. |
| `picture.seal_right_of(x, y)`, `picture.seal_below(x, y)` | Seals one edge of a cell, which must be in the picture. |
| `picture.work_in_round()` | Marks the picture as one spiral. It's flat until then. |
| `Kernel.new(ahead: [7], below: [[3, 5, 1]], divisor: 16)` | Makes the table of each neighbor's share, or fails with `InvalidKernel`. Each row of `below` is centered under the cell. |
| `Kernel.floyd_steinberg()`, `Kernel.jarvis()`, `Kernel.atkinson()` | The well-known tables. The first is the default. |
| `make(picture, palette, kernel, min_run)` | Makes a pattern, or fails with one of the refusals below. The last two arguments are optional. |
| `pattern.item_at(x, y)`, `pattern.runs(y)` | Reads a cell, or a row as in "3 navy, 5 cream". |
| `pattern.counts`, `pattern.leftover` | How many of each swatch were used, and the error left over. |
| `pattern.choices`, `pattern.leftovers` | Each cell's position in the palette and its leftover, row by row. |

`make` gives the first of these refusals that applies. Each has a readable message, and you can catch one alone, as in `catch dither.TooManyPins(excess) { … }`.

| Refusal | When |
|-|-|
| `PinOutsidePalette { x, y, swatch }` | A pin names a position that the palette doesn't have. This is the first such cell in reading order. |
| `TooManyPins { swatch, pins, stock }` | A swatch has more pins than stock. This is the first such swatch in the palette. |
| `TooLittleStock { needed, available }` | The whole stock can't fill the picture, counting its pinned cells. |

## Pins
A pinned cell gets the swatch that you name. It uses that swatch's stock, is in the counts and totals, and is exempt from the minimum run. A later pin replaces an earlier one, and a mask wins over any pin, whichever came first. There are two kinds of pin:
- A **painted** pin is for lettering and outlines. The difference between the cell's shade and its swatch's is left over in that cell, so it makes no halo. Error that's carried to it goes on by your table.
- A **kept** pin is for work that you've already made. The cell passes on its error as if the package had chosen that swatch, so the new rows carry on from the old.

## When stock is short
Your stock is short if it doesn't cover the pattern that you'd get with the same pins and no limits. The package then sets aside what the pins need, spreads the rest of each scarce item over the unpinned cells that want it, and mixes other items to stand in for it. If no mix is dark or light enough, it moves those shades about as far as the stock requires, and the difference is in the leftover.

In lace, in thin pieces and beside seals and masks, too much error is lost for it to do the mixing. So those cells take turns at the items, in an evenly scattered order.

## When you've made some rows and your stock has changed
1. Keep the rows that you've made, by one call of `pin_each` with `:kept` on the same picture.
2. If those rows have lettering, paint it again, since the kept pins have replaced the painted ones.
3. Set each stock to what you have left plus what's already in those rows.
4. Call `make` again. If the new rows start with a band of an item that was scarce, see "What to watch for".

These lines go on from the first example:
```stet
// The top two rows are already made, and a recount finds only 80 of '+'.
picture.pin_each((x, y) => if y < 2 { pattern.choices[y * 60 + x] } else { none }, :kept)
var recounted = copy palette
recounted[1].stock = 80

// Paint a thin line in '#', which is at position 0 of the palette, and a dot in '.'.
picture.pin_each((x, y) => if x == 57 and y >= 2 { some(0) } else { none })
picture.pin(2, 3, 2)

revised = dither.make(picture, recounted, min_run: 2)
```
Printed in the same way, `revised` is:
```text
  ##########++##++++##+++++++++++..++++++..++..++...........
  #####++#####++###++##++##+++++##+++..++++..++...++........
#########++#######++###..##+++++..++.....++.....++.......#..
##.###++######..##++..##++..++##++..##++...++............#..
counts [75, 80, 81], leftover -218
```

A kept row is **whole** if each of its cells is kept, painted or masked. If you keep whole rows as they came out and change nothing else, you get the same pattern, whatever the stock. So after a recount you can go on keeping rows as you make them, with a new call of `pin_each` each time.

**A program that saves a piece and loads it again must repeat its calls of `pin_each` in order.** A picture remembers which rows were kept by which call, and it needs that to find the same pattern after a recount. If the rows are all kept at once, or only by `pin`, they stay as you made them, but the rest of the pattern can differ.

## In the round
A hat, a sock or a bead rope is worked as one spiral. The join is where a row's last cell meets the next row's first. A flat chart can have a bare stripe there, because error falls off the sides. So mark the picture, at any time before you make its pattern:
```stet
var rope = Picture.new(8, 100, (_, _) => 10)
beads = [Swatch { item: '#', shade: 0 }, Swatch { item: '.', shade: 100 }]
flat = dither.make(rope, beads)  // This has 60 white beads, and none in three columns.

rope.work_in_round()
round = dither.make(rope, beads)  // This has all 80, with 9 to 11 in each column.
```
Here are the first 40 rows of each, on their sides, so that each line is a column:
```text
flat                                        round
########################################    ###.####.##.###.##########.###########.#
########################################    #####################.#######.##########
###.###.#####.#####.#####.#####.#####.##    ######.##########.######.#########.##.##
##########.#####.#####.#####.#####.#####    ##.#########.#######.#######.###########
##.####################################.    #########.#####.################.#######
########.######.#########.######.#######    ######.############.######.###########.#
#####.######.######.##.######.######.###    ###.#######.###########.###########.####
########################################    #################.###########.##.#######
```
Each row's first cell now follows the last cell of the row before, so a share for the cell `a` to the right and `b` down goes `a + b * width` cells further on in reading order. It's still left over if it would land on a mask or beyond the last cell, or on the giving cell or an earlier one, as it can in a very narrow piece. Runs still end with the row, and masks, pins, stocks and reading work as they do when flat.

Seals work across the join too, whether you add them before or after the mark:
- `seal_regions` seals the join wherever a row's last cell and the next row's first are in different regions.
- `seal_right_of` a row's last cell seals the join there, so the left edge of row `y` is `seal_right_of(width - 1, y - 1)`. A line down the middle of the chart doesn't cut a tube in two, so seal the join as well if you want two sides.
- A line of `seal_below` that's under both ends of a row goes on across the join, with no gap.

## What to watch for
- **A small scale of shades gives a rough grain.** Error is shared in whole numbers, so 0 to 255 works better than 0 to 3.
- **Faint shades can vanish in thin pieces and lace,** flat or in the round. Error that would land on a mask, beyond an edge or across a seal is left over, and doesn't go to the other neighbors. In black and white with the default table, a single row that's 25% white comes out all black, and so does a flat piece of 30% with every other cell masked. For a single row, use `Kernel.new(ahead: [1], below: [], divisor: 1)`, which gives all of the error to the next cell.
- **In the round, an even width turns a plain 50% into lengthwise stripes,** where an odd width gives a checkerboard. That's with the default table, in black and white.
- **Sealed areas draw on one stock.** If a dark area is short of black, a pale one beyond a seal can lose all of its black.
- **Kept cells that are far from their shades can draw a stripe,** because later cells make up for them. That's why lettering should be painted again.
- **Rows that were made with short stock can be followed by a band of the scarce item, which may fill the rest of the piece.** Whole kept rows draw no band while the stock is still short. But once it covers the pattern with those pins and no limits, the new rows make up for all that the kept ones lacked. You needn't have bought more for that to happen. Near the end of a piece, finding one bead less may do it, and so may keeping part of a row. To avoid the band, paint the rows that you've made instead of keeping them.

## How long it takes
With no limits, the package makes one pass over the picture. With short stock, it can take another pass for each scarce item, even one with no stock, and it starts again if a quarter of one is left unused. So it suits a palette of dozens of items better than one of hundreds. These times are from one machine:

| Cells | Palette | Time |
|-|-|-|
| 1920 × 1080 | 2 items with no limits | about half a second |
| 1920 × 1080 | 16 items with none to spare | 4 to 6 seconds |
| 200 × 200 | 256 items with none to spare | up to 10 seconds |

Kept rows add to the time if any stock is limited, because the package also plans the picture without them, to see whether they came out that way. That can take twice as long, or longer if the stock is only short without them. If the stock has changed, it makes one such plan for each call of `pin_each` that kept rows.

## What's proved
The compiler proves the rules below for any picture, flat or in the round, with any shades, pins, stocks, table and run length. They hold whenever a call returns. A rule that begins "with no limits" is for a palette that gives no stocks, and the others hold with short stock too.

**Stock**
- No swatch is used beyond its stock.
- A picture is refused exactly when one of the three refusals applies. You get the first that does, with the details that the table of refusals describes.
- If your stock covers the pattern that you'd get with the same pins and no limits, you get that pattern and its leftovers. There's one exception. If whole kept rows agree with the pattern that this stock gives without them, you may get that one instead.

**Cells and runs**
- Every unmasked cell gets one item, a masked cell gets none, and the counts are those of the pattern.
- Every pinned cell that isn't masked gets its swatch.
- Between masks, pins, seals and the ends of a row, the item only changes after at least `min_run` cells, and with room for `min_run` more. The exception is where an item has just run out and every other nearly has. "Nearly" means that fewer than `min_run` are left for unpinned cells, or near the end of such a stretch, fewer than `2 * min_run - 1`.
- With no limits and a minimum run of 1, each unpinned cell gets the item that's nearest to its shade plus the error that's carried to it.
- With no limits and a longer minimum, a new run gets the item that's nearest to the mean of the cells that it must cover, with their carried error. But the current item stays if it's nearer to the first of those cells, unless that's the last chance to change.
- With no limits, a shade beyond the palette's range counts as that end of the range, and the difference is left over in its cell.

**Error and seals**
- The input total equals the output total plus the leftover, exactly.
- The error that a cell passes on is split exactly as your table says. A share that would cross a seal stays in the cell as leftover, even if the seal has open ends.
- In the round, each share goes as far on as "In the round" says, unless it's left over for one of the reasons there or because of a seal.
- An area that's sealed all round neither gains error nor loses any. A mask doesn't count as a seal. In the round, the joins on the area's outline must be sealed too.
- With no limits, a chosen or kept cell gives its whole error to the table to split. A painted cell gives just the error that's carried to it.
- With no limits, the shades, masks and pins outside a sealed area make no difference to the items or leftovers inside it.

**Building and reading**
- A picture has just the shades, masks, pins and seals that you gave it, with its joins sealed as above. It's flat until you mark it, and marking it changes nothing else.
- `Kernel.new` accepts exactly the valid tables, and keeps each weight in its place.
- `item_at` returns the item that `choices` names. `runs` lists all of a row's runs, in order and each at its full length, and nothing else. Neither can panic.
- `make` never loops forever.

Where a call takes your own type of item or your own function, the proofs are for the ones that this project uses. The code that chooses items only sees their shades and stocks.

The claims are written on the functions themselves, and those that compare two calls are in proved.stet. Their terms are defined in src/rules.stet, src/reserve.stet and src/diffusion.stet.

## What's only tested
- **With short stock, how the pattern looks is only tested.** That includes which item an unpinned cell gets, how much of its error any cell passes on, and how new rows carry on from kept ones. Small jobs that use every feature at once are compared with a slow, plain version. Larger ones are checked for an even pace, smears, lines beside seals and masks, reversed shades, spills below kept rows and scarce items left unused.
- Keeping whole rows as they came out changes nothing, whatever the stock. With no limits and a minimum run of 1, nor does keeping any cells.
- With no limits, a piece in the round with every join sealed comes out as it does flat.
- With no limits, flat patterns match textbook error diffusion. Long runs still show each shade, and a rope has no bare stripe.
- The three well-known tables are the published ones.
- A refused table or an uneven picture reports the right fault, and the messages read as they should.
- The first example prints what's shown above, and it and the demo can be released as programs that add the package.

Outside `item_at` and `runs`, indexes and overflow are checked as the program runs. So sealing or pinning a cell that isn't in the picture panics. Error is kept in 128 bits, and the tests include the most extreme shades and weights.
