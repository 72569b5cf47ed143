// Turns a grid of shades into a pattern of a few items, such as beads, yarns or pixels, by passing
// each cell's rounding error to its neighbors.

pub module

import ./src/kernel as kernels
import ./src/picture as pictures

pub type Share = kernels.Share

pub type Picture = pictures.Picture
pub type UnevenRow = pictures.UnevenRow
pub type Kernel = kernels.Kernel
pub type InvalidKernel = kernels.InvalidKernel
