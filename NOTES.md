# Notes

## Rules that must always hold
1. I'm never told to use more of an item than I have, with any pins.
2. I'm refused at the start if a pin names a position outside the palette, a swatch has more pins than stock, or I have too few items to fill the picture. The first of those that applies is given. Otherwise I get a pattern.
3. Every cell gets one item, a masked cell gets none, and the counts are those of the pattern.
4. My shades add up to the pattern's shades plus the reported leftover, exactly, with any pins, flat or in the round.
5. No error crosses a boundary that I've sealed, with any pins, flat or in the round.
6. A run of unpinned cells is only too short where there's no room for a longer one, or where an item has just run out and the others nearly have. Stock that's set aside for pins doesn't count as left.
7. Every pinned cell that isn't masked gets its swatch.
8. Keeping whole rows as they came out, and changing nothing else, gives the same pattern, whatever the stock. After a recount, that holds if the picture got its kept rows by calls of `pin_each`, in the order in which they were made. If they're all kept at once, or only by `pin`, the rest can differ.

## Other rules
- Cells are chosen left to right and top to bottom, and the same input always gives the same pattern.
- When two items match equally well, the one that's earlier in the palette wins.
- An item that's listed twice is two swatches, each with its own stock and count, and `runs` lists them separately.
- A mask is a hole: a masked cell gets no item, uses no stock and counts in no total.
- Runs lie along rows only. A mask, a pin or a seal ends one as far as the minimum goes, but `runs` joins neighbors of one swatch, whether or not they're pinned or have a seal between them.
- A picture is never refused over the minimum run. When every item is limited, we don't search for an arrangement that avoids all short runs. So with runs of 3, and 6 black and 7 white, a row of 4 black and 8 white cells ends in a single black, though 5 and 7 would do.
- A stock that's just enough can leave stray cells, since runs aren't planned so that it comes out even. With runs of 3, two swatches of 60 black leave 3 white cells in a solid black area of 120. A few spare of each avoids that.
- A share that can't be delivered, because of an edge, a mask or a seal, is left over, and isn't divided among the other neighbors. So faint shades can vanish, in the round too.
- A share is stopped by any sealed edge inside the rectangle that has the giving and receiving cells at its corners.
- A mask isn't a seal: a table that reaches two cells away passes error over a masked cell.
- Sealed areas draw on one stock. So if a dark area is short of black, a pale one beyond a seal can lose all of its black.
- Palettes are meant to have a few items, or dozens. Each scarce item can take a pass, even one with no stock.
- About a third of a scarce item may be left unused in small or thin pictures.
- Cells that want a scarce item equally get about as much of it beside a seal or a mask as elsewhere, or less. Past a seal, error starts from nothing, as it does at the picture's top and left, so the first rows or columns there can be uneven.
- Of two plain areas that are worked alike, the lighter comes out at least as light, give or take a few items, or a few runs of them.
- The part of a shade that's beyond the palette's range is left over in its own cell, and isn't passed on.
- When stock is short, a cell passes on no more error than the palette's range times the minimum run. The rest is left over in that cell.
- Shares are rounded as a running total in the table's reading order, with halves going away from zero.
- A table's weights can't be negative or add up to more than its divisor. If they add up to less, the rest is left over.
- An empty or fully masked picture needs no stock, and is accepted even with an empty palette.

## Pins
- A later pin on a cell replaces an earlier one. A mask wins over a pin, whichever came first, and that pin is then ignored, even if it's outside the palette.
- A pinned cell uses stock, is in the counts and totals, and is exempt from the minimum run.
- A painted cell's shade minus its swatch's shade is left over in that cell. Error that's carried into it is passed on by the table.
- A kept cell passes on its error as if the package had chosen its swatch. So with no limits and a minimum run of 1, keeping any cells as they came out changes nothing.
- A row is kept whole if each of its cells is kept, painted or masked. Keeping a cell that was painted is a change, unless it's painted again.
- Kept rows may take more than twice as long to plan, where the same pattern needs it.
- If the kept rows came out alike in several earlier patterns with this stock, I get the earliest.
- Seals, and the limit on error when stock is short, apply to both kinds.
- When stock is still short, whole kept rows don't spill into the rows below. They pass on just the error that they would with no limits and no kept pins, and the rest is left over in them.
- When stock is short, a kept cell in any other row has its shade moved as an unpinned cell's would be. If all the kept cells are as they'd come out with no limits, they aren't moved.
- Below kept rows, stock is "still short" only if it doesn't cover the pattern with those pins and no limits. If it does cover that, the new rows make up for the kept ones, in a band of the item that was scarce. So one more bead can fill the rest of the piece.
- What the pins need is set aside first, and the rest is spread over the unpinned cells that want it. A stock that covers the pattern with the same pins and no limits gets that pattern, unless rule 8 gives another.
- Of several pins outside the palette, the refusal gives the first in reading order. Of several swatches with too many pins, it gives the first in the palette.

## In the round
- A picture is flat unless it's marked. Marking it twice is the same as once, and it makes no difference whether masks, pins and seals come before or after.
- A share for the cell `a` to the right and `b` down goes `a + b × width` cells further on in reading order. It's left over if that's a mask, beyond the last cell, or not after the giving cell.
- Runs still end with the row.
- The join is the edge between a row's last cell and the next row's first. `seal_right_of` that last cell seals it, and so closes the left edge of the next row. So does `seal_regions` if the two are in different regions.
- A line of seals closes the join too, which can't then be left open: it's sealed if both ends of the row are sealed below, at least one of them by `seal_below`. No other seal closes it, so error can go round the back of a line that runs down the chart.
- The rectangle in which a seal stops a share is the one that the table gives, carried on across the join. In a piece with just one row, any seal between the two cells in that row stops it too.
