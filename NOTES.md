# Notes

## Open questions
- **How firm is the minimum run?** SPEC.md speaks both of "a minimum run length" and of "discouraging" short runs. We keep the minimum unless room or an item runs out, and never refuse a picture over it. When every item is limited, we don't search for an arrangement that avoids all short runs. So with runs of 3, and 6 black and 7 white, a row of 4 black and 8 white cells ends in a single black, though 5 and 7 would do.
- **Should runs be planned so that a tight stock comes out even?** We don't plan them. With runs of 3, two swatches of 60 black leave 3 white cells in a solid black area of 120, though they could fill it exactly. A few spare of each avoids that.
- **What becomes of a share that can't be delivered,** because of an edge, a mask or a seal? We report it as leftover, and don't divide it among the other neighbors. So faint shades can vanish: in black and white with the default table, a single row that's 25% white comes out all black, and so does 30% with every other cell masked.
- **Should a sealed area be kept from another's shortage?** We let them draw on one stock. So if a dark area is short of black, a pale one beyond a seal can lose all of its black.
- **Do palettes of hundreds of items matter?** SPEC.md says "a few", so we take a pass for each scarce item, even one with no stock. 200 × 200 cells in 256 items can take 5 seconds, and the time grows with the number of cells.
- **What does a mask mean?** We take it as a hole: a masked cell gets no item, uses no stock and counts in no total.

## Rules that must always hold
1. I'm never told to use more of an item than I have.
2. If I have too few items to fill the picture, I'm told so at the start. If I have enough, I get a pattern.
3. Every cell gets one item, a masked cell gets none, and the counts are those of the pattern.
4. My shades add up to the pattern's shades plus the reported leftover, exactly.
5. No error crosses a boundary that I've sealed.
6. A run is only too short where there's no room for a longer one, or where an item has just run out and the others nearly have.

## Other rules
- Cells are chosen left to right and top to bottom, and the same input always gives the same pattern.
- When two items match equally well, the one that's earlier in the palette wins.
- An item that's listed twice is two swatches, each with its own stock and count, and `runs` lists them separately.
- Runs lie along rows only. A mask or a seal ends one as far as the minimum goes, but `runs` lists equal items on both sides of a seal as one run.
- A share is stopped by any sealed edge inside the rectangle that has the giving and receiving cells at its corners.
- A mask isn't a seal: a table that reaches two cells away passes error over a masked cell.
- About a quarter of a scarce item may be left unused, mostly in small or thin pictures.
- The part of a shade that's beyond the palette's range is left over in its own cell, and isn't passed on.
- When stock is short, a cell passes on no more error than the palette's range times the minimum run. The rest is left over in that cell.
- Shares are rounded as a running total in the table's reading order, with halves going away from zero.
- A table's weights can't be negative or add up to more than its divisor. If they add up to less, the rest is left over.
- An empty or fully masked picture needs no stock, and is accepted even with an empty palette.
