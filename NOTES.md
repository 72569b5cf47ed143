# Notes

## Rules that must always hold
These hold with any pins, flat or in the round.
1. I'm never told to use more of an item than I have.
2. I'm refused at the start if a pin names a position outside the palette, a swatch has more pins than stock, or I have too few items to fill the picture. The first of those that applies is given. Otherwise I get a pattern.
3. Every cell gets one item, which is its swatch if it's pinned, except that a masked cell gets none. The counts are those of the pattern.
4. My shades add up to the pattern's shades plus the reported leftover, exactly.
5. No error crosses a boundary that I've sealed.
6. A run of unpinned cells is only too short where there's no room for a longer one, or where an item has just run out and the others nearly have. Stock that's set aside for pins doesn't count as left.
7. Keeping whole rows as they came out, and changing nothing else, gives the same pattern, whatever the stock, and even if that takes more than twice as long. After a recount, the picture must have got its kept rows by calls of `pin_each`, in the order in which they were made.

## Other rules
**Choosing**
- Cells are chosen left to right and top to bottom, and the same input always gives the same pattern.
- When two items match equally well, the one that's earlier in the palette wins.
- An item that's listed twice is two swatches, each with its own stock and count.
- `runs` lists neighbors of one swatch as one run, even if they're pinned or have a seal between them. Two swatches are always two runs.
- A pin under a mask is ignored, even if it's outside the palette.
- An empty or fully masked picture is accepted, even with an empty palette.

**Sharing error**
- A table's weights can't be negative or add up to more than its divisor. If they add up to less, the rest is left over.
- Shares are rounded as a running total in the table's reading order, with halves going away from zero.
- A table that reaches two cells away passes error over a masked cell.
- A share is stopped by any sealed edge inside the rectangle that has the giving and receiving cells at its corners. In the round, that's the rectangle that the table gives, carried on across the join. In a round piece of just one row, any seal between the two cells in that row stops it too.
- Seals under both ends of a row always seal its join, if at least one of them is from `seal_below`.

**Short stock**
- A cell, pinned or not, passes on no more error than the palette's range times the minimum run. The rest is left over in that cell, and so is any part of its shade that's beyond that range.
- Runs aren't planned so that the stock comes out even, and no search is made for a way to avoid short ones. With runs of 3, and 6 black and 7 white, a row of 4 black and 8 white cells ends in a single black, though 5 and 7 would do. And two swatches of 60 black leave 3 white cells in a solid black area of 120. A few spare of each avoids that.
- About a third of a scarce item may be left unused in small or thin pictures.
- Cells that want a scarce item equally get about as much of it beside a seal or a mask as elsewhere, or less. Past a seal, error starts from nothing, as it does at the picture's top and left, so the first rows or columns there can be uneven.
- Of two plain areas that are worked alike, the lighter comes out at least as light, give or take a few items, or a few runs of them.
- If the kept rows came out alike in several earlier patterns with this stock, I get the earliest.
- If they came out of none, a kept cell in a whole row passes on just the error that it would with no limits and no kept pins, and the rest is left over in it. A kept cell in any other row has its shade moved as an unpinned cell's would be, unless all the kept cells are as they'd come out with no limits.
