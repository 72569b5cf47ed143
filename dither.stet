// Turns a grid of shades into a pattern of a few items, such as beads, yarns or pixels, by passing
// each cell's rounding error to its neighbors.

pub module

import ./src/picture as pictures

pub type Picture = pictures.Picture
pub type UnevenRow = pictures.UnevenRow
