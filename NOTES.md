# Notes

## Open questions
- **How firm is the minimum run?** SPEC.md speaks both of "a minimum run length" and of "discouraging" short runs. We keep the minimum wherever there's room and stock for it, and never refuse a picture over it.
- **What becomes of a share that can't be delivered,** because of an edge, a mask or a seal? We report it as leftover, and don't divide it among the other neighbors.
- **What does a mask mean?** We take it as a hole: a masked cell gets no item, uses no stock and counts in no total.

## Rules that must always hold
1. I'm never told to use more of an item than I have.
2. If I have too few items to fill the picture, I'm told so at the start. If I have enough, I get a pattern.
3. Every cell gets one item, a masked cell gets none, and the counts are those of the pattern.
4. My shades add up to the pattern's shades plus the reported leftover, exactly.
5. No error crosses a boundary that I've sealed.
6. A run is only too short where there's no room or no stock for a longer one.
