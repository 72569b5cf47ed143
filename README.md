# dither
A Stet package that turns a grid of whole-number shades into a pattern of a few items, such as beads, yarns or pixels. Each cell's rounding error is passed to its neighbors, so that a few items suggest many shades. You can mask cells out, pin them to an item, seal boundaries, limit each item's stock, ask for a minimum run length and work in the round.

Add it with `stet add DIR local/dither`, where DIR is this folder.

```stet
import local/dither { Picture, Swatch }

fn main() {
  var picture = Picture.new(60, 4, (x, _) => x * 100 / 59)
  picture.mask((x, y) => x < 2 and y < 2)  // These cells get no item.
  picture.seal_regions((x, _) => x < 30)  // No error crosses the middle.

  palette = [
    Swatch { item: '#', shade: 0 },
    Swatch { item: '+', shade: 50, stock: 100 },
    Swatch { item: '.', shade: 100 },
  ]
  pattern = dither.make(picture, palette, min_run: 2)

  for y in 0..pattern.height {
    var line = ""
    for x in 0..pattern.width { line.push_char(pattern.item_at(x, y) else ' ') }
    Console.print(line)
  }

  Console.print("counts {pattern.counts}, leftover {pattern.leftover}")
}
```
```text
  ##########++##++++##+++++++++++..++++++..++..++...........
  #####++#####++###++##++##+++++##+++..++++..++...++........
##########++###++##++..##+++++++..+++++..+++...++.....++....
#####++#########++####++++++++++++..+++..++..++.............
counts [68, 99, 69], leftover 32
```
demo/main.stet charts a moon with lettering, for beads and for knitting. Build and run it with `stet run demo/main.stet`.

## The calls
(0, 0) is the top left. A shade is any Int, and an item is a value of your own type.

| Call | What it does |
|-|-|
| `Picture.new(width, height, shade_at)`, `Picture.from_rows(rows)` | Makes a picture. Rows of different lengths fail with `UnevenRow`. |
| `picture.mask(is_left_out)` | Leaves cells out of the pattern and its totals. |
| `picture.pin(x, y, swatch, kind)` | Pins a cell, which must be in the picture, to a position in the palette. `kind` is `:painted`, the default, or `:kept`. |
| `picture.pin_each(swatch_at, kind)` | Pins each cell for which `swatch_at(x, y)` gives a position, and not `none`. |
| `picture.seal_regions(region_of)` | Seals every border between two regions. |
| `picture.seal_right_of(x, y)`, `picture.seal_below(x, y)` | Seals one edge of a cell, which must be in the picture. |
| `picture.work_in_round()` | Marks the picture as one spiral. It's flat until then. |
| `Kernel.new(ahead: [7], below: [[3, 5, 1]], divisor: 16)` | Makes the table of each neighbor's share, or fails with `InvalidKernel`. Each row of `below` is centered under the cell. |
| `Kernel.floyd_steinberg()`, `Kernel.jarvis()`, `Kernel.atkinson()` | The well-known tables. The first is the default. |
| `make(picture, palette, kernel, min_run)` | Makes a pattern, or fails with one of the refusals below. The last two arguments are optional. |
| `pattern.item_at(x, y)`, `pattern.runs(y)` | Reads a cell, or a row as in "3 navy, 5 cream". |
| `pattern.counts`, `pattern.leftover` | How many of each swatch were used, and the error left over. |
| `pattern.choices`, `pattern.leftovers` | Each cell's position in the palette and its leftover, row by row. |

Error is shared in whole numbers, so a scale such as 0 to 255 gives a smoother grain than 0 to 3.

Error that would land on a mask, beyond an edge or across a seal is left over, so **faint shades can vanish in thin pieces and lace.** In black and white with the default table, a single row that's 25% white comes out all black, and so does 30% with every other cell masked. For a single row, use `Kernel.new(ahead: [1], below: [], divisor: 1)`, which gives all of the error to the next cell.

`make` gives the first of these refusals that applies. Each has a readable message, and you can catch one alone, as in `catch dither.TooManyPins(excess) { … }`.

| Refusal | When |
|-|-|
| `PinOutsidePalette { x, y, swatch }` | A pin names a position that the palette doesn't have. This is the first such cell in reading order. |
| `TooManyPins { swatch, pins, stock }` | A swatch has more pins than stock. This is the first such swatch in the palette. |
| `TooLittleStock { needed, available }` | The whole stock can't fill the picture, counting its pinned cells. |

## Pins
A pinned cell gets the swatch that you name, uses its stock, and is exempt from the minimum run. A later pin replaces an earlier one, and a mask wins over any pin. There are two kinds:
- **Painted** is for lettering and outlines. The difference between the cell's shade and its swatch's is left over in that cell, so it makes no halo. Error that's carried to it goes on by your table.
- **Kept** is for work that you've already made. The cell passes on its error as if the package had chosen that swatch, so the new rows carry on from the old.

To go on from the example above:
```stet
// The top two rows are already made, and a recount finds only 80 of '+'.
picture.pin_each((x, y) => if y < 2 { pattern.choices[y * 60 + x] } else { none }, :kept)
var recounted = copy palette
recounted[1].stock = 80

// Paint a thin line in '#', which is at position 0 of the palette, and a dot in '.'.
picture.pin_each((x, y) => if x == 57 and y >= 2 { some(0) } else { none })
picture.pin(2, 3, 2)

revised = dither.make(picture, recounted, min_run: 2)
```
```text
  ##########++##++++##+++++++++++..++++++..++..++...........
  #####++#####++###++##++##+++++##+++..++++..++...++........
#########++#######++###..##+++++..++.....++.....++.......#..
##.###++######..##++..##++..++##++..##++...++............#..
counts [75, 80, 81], leftover -218
```
If you keep whole rows as they came out and change nothing else, you get the same pattern, whatever the stock. To keep more rows after a recount, call `pin_each` again on the same picture, which remembers which rows were kept first.

Otherwise, later cells make up for kept ones that are far from their shades, which can show as a stripe. So paint any lettering again after you keep the rows that it's in. Rows that were made with short stock are far from their shades too. Whole ones don't spill below while the stock is still short, which means that it doesn't cover the pattern with those pins and no limits. But once it does, you get that pattern, in which the new rows make up for the kept ones in a band of the item that was scarce. **That band can fill the whole rest of the piece, and you can get it even if you haven't bought more:** near the end of a piece, a recount that finds one bead less may do it, or keeping part of a row. To avoid it, paint the rows that you've made, and don't keep them.

## In the round
A hat, a sock or a bead rope is worked as one spiral. Its flat chart can have a bare stripe at the join, because error falls off the sides. So mark the picture, at any time before you make its pattern:
```stet
var rope = Picture.new(8, 100, (_, _) => 10)
beads = [Swatch { item: '#', shade: 0 }, Swatch { item: '.', shade: 100 }]
flat = dither.make(rope, beads)  // This has 60 white beads, and none in three columns.

rope.work_in_round()
round = dither.make(rope, beads)  // This has all 80, with 9 to 11 in each column.
```
Here are the first 40 rows of each, on their sides, so that each line is a column:
```text
flat                                        round
########################################    ###.####.##.###.##########.###########.#
########################################    #####################.#######.##########
###.###.#####.#####.#####.#####.#####.##    ######.##########.######.#########.##.##
##########.#####.#####.#####.#####.#####    ##.#########.#######.#######.###########
##.####################################.    #########.#####.################.#######
########.######.#########.######.#######    ######.############.######.###########.#
#####.######.######.##.######.######.###    ###.#######.###########.###########.####
########################################    #################.###########.##.#######
```
Each row's first cell now follows the last cell of the row before, so a share for the cell `a` to the right and `b` down goes `a + b * width` cells further on in reading order. It's still left over if it would land on a mask or beyond the last cell, or on the giving cell or an earlier one, as it can in a very narrow piece. Runs still end with the row, and masks, pins, stocks and reading work as they do when flat.

**An even width turns a plain 50% into lengthwise stripes,** where an odd width gives a checkerboard. That's with the default table, in black and white.

Seals work across the join too, whether you add them before or after the mark:
- `seal_regions` seals the join wherever a row's last cell and the next row's first are in different regions.
- `seal_right_of` a row's last cell seals the join there. A line down the middle of the chart doesn't cut a tube in two, so seal the join as well if you want two sides.
- A line of `seal_below` that's under both ends of a row goes on across the join, with no gap.

## When stock is short
If your stock covers the pattern that you'd get with the same pins and no limits, you get that pattern, unless whole rows are kept as they came out with that stock. Otherwise what the pins need is set aside, the rest of a scarce item is spread over the unpinned cells that want it, and other items are mixed to stand in for it. If no mix is dark or light enough, those shades are moved about as far as the stock requires, and the difference is in the leftover. In lace, in thin pieces and beside seals and masks, too much error is lost for it to do the mixing, so those cells take turns at the items in an evenly scattered order.

That can take one more pass for each scarce item, and starts again if a quarter of one is left unused, so it suits a palette of dozens of items better than one of hundreds. On one machine, 1920 × 1080 cells took under half a second in two unlimited items, and 4 seconds in 16 with none to spare. 200 × 200 cells in 256 items with none to spare took up to 10 seconds. With any limits, a picture with kept rows is also planned without them, which can double the time, or more if only that plan is short. If the stock has changed, it's planned again for each earlier call of `pin_each` that kept rows.

## What's proved
These hold for any picture, flat or in the round, and any shades, pins, stocks, table and run length, whenever the call returns. They're checked for the types of item that this project uses, and the code that chooses never sees an item.

**With short stock, how the pattern looks isn't proved.** The rules below still hold unless they say "with no limits". But which item an unpinned cell gets, and how much of its error any cell passes on, are then only tested.

**Stock**
- No swatch is used beyond its stock.
- A picture is refused exactly when one of the three refusals applies. You get the first that does, with the cell or swatch and the numbers that the table above describes.
- If your stock covers the pattern that you'd get with the same pins and no limits, you get that pattern and its leftovers. The one exception is where whole rows are kept, and agree with a pattern that's planned without them for the same stock. You may get that one instead.

**Cells and runs**
- Every unmasked cell gets one item, a masked cell gets none, and the counts are those of the pattern.
- Every pinned cell that isn't masked gets its swatch.
- With no limits and a minimum run of 1, each unpinned cell gets the item that's nearest to its shade plus the error that's carried to it. In all of the rules for no limits, a shade beyond the palette's range counts as that end of the range, and the difference is left over in its cell.
- With no limits and a longer minimum, wherever a new run may start, it gets the item that's nearest to the mean of the cells that it must cover, with their carried error. But the current item stays if it's nearer to the first of those cells, unless that's the last chance to change.
- Between masks, pins, seals and the ends of a row, the item only changes after at least `min_run` cells, and with room for `min_run` more. The exception is where an item has just run out, and every other item has fewer than `min_run` left, not counting what's set aside for pins. Near the end of such a stretch it's fewer than `2 * min_run - 1`, since a run there may have to take up the slack.

**Error and seals**
- The input total equals the output total plus the leftover, exactly.
- The error that a cell passes on is split exactly as your table says. A share that would cross a seal stays in the cell as leftover, even if the seal has open ends.
- With no limits, a chosen or kept cell gives its whole error to the table to split. A painted cell gives just the error that's carried to it.
- In the round, each share goes as far on in reading order as "In the round" says, or is left over for one of the reasons there or because of a seal.
- An area that's sealed all round balances by itself, so it neither gains error nor loses any. A mask doesn't count as a seal. In the round, nor do the chart's sides, so the joins on the area's outline must be sealed too. `seal_regions` does that for you. By hand, the left edge of row `y` is `seal_right_of(width - 1, y - 1)`, on the row above.
- With no limits, the shades, masks and pins outside such an area make no difference to the items or leftovers inside it. With short stock they can, since all areas draw on one stock.

**Building and reading**
- A picture has just the shades, masks, pins and seals that you gave it, with its joins sealed as above. It's flat until you mark it, and marking it changes nothing else. For the calls that take a function, that's checked for the functions that this project passes.
- `Kernel.new` accepts exactly the valid tables, and keeps each weight in its place.
- `item_at` returns the item that `choices` names. `runs` lists all of a row's runs, in order and each at its full length, and nothing else. Neither can panic.
- `make` never loops forever.

The claims are on those functions, and the ones that compare two calls are in proved.stet. Their terms are defined in src/rules.stet, src/reserve.stet and src/diffusion.stet.

## What's only tested
- Which item a cell gets when stock is short, which includes how evenly a scarce item is spread, how far shades are moved, and how new rows carry on from kept ones. Small jobs that use every feature at once are compared with a slow, plain version. Larger ones are checked for an even pace, for smears, for lines beside seals and masks, for reversed shades, for spills below kept rows, and for scarce items left unused.
- That keeping whole rows as they came out changes nothing, whatever the stock. With no limits and a minimum run of 1, nor does keeping any cells.
- That with no limits, a piece in the round with every join sealed comes out as it does flat.
- That the patterns look right. With no limits, flat ones are compared with textbook error diffusion. Long runs are checked to show each shade, and a rope to have no bare stripe.
- That a program which adds the package can be released. Scripts in test/ release the first example above and the demo. A caller's release can need proof steps that this project doesn't, so run them after `stet prove --prune`.
- That the three well-known tables are the published ones.
- Which fault a refused table or an uneven picture reports, and the messages.

Apart from `item_at` and `runs`, indexes and overflow are checked at run time, and so is that a sealed or pinned cell is in the picture. Error is kept in 128 bits, and the tests include the most extreme shades and weights.
