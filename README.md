# dither
A Stet package that turns a grid of shades into a pattern of a few items, by passing each cell's rounding error to its neighbors.
