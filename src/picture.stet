// The grid of shades that a pattern is made from, and the calls that mask, pin and seal it. The
// parts have what the rest of the package asks about those seals and pins.

part picture/edges, picture/history

import ./rules {
  has_open_lower_edges, has_open_right_edges, has_open_way, is_whole_row, is_in_kept_row,
}

// The cell in column x and row y is at position `y * width + x`, and (0, 0) is the top left.
pub type Picture {
  pub readonly width: Size,
  pub readonly height: Size,
  pub readonly shades: List<Int?>,  // A masked cell has none.
  pub readonly is_round: Bool = false,
  seals: List<Seals>,
  joins: List<Join>,      // One for each row that has cells.
  pins: List<Pin?> = [],  // It only reaches as far as the last pin, so that none cost nothing.
  history: History = History {},
}
  where shades.size == width * height
    and seals.size == shades.size
    and pins.size <= shades.size
    and history.batches.size == pins.size
    and joins.size == min(height, shades.size)

pub type PinKind =
  | painted  // For lettering and outlines. The cell's own error stays in it, and makes no halo.
  | kept  // For work already made. The cell passes on its error as if its swatch had been chosen.

// The swatch that a cell must get, as a position in the palette.
pub data Pin { swatch: Int, kind: PinKind }

// The row at this position isn't as long as the first.
pub data UnevenRow { row: Size }

pub UnevenRow is Shown {
  fn text(self) -> Text { "row {@row} isn't the same length as row 0" }
}

// Makes a picture by calling `shade_at(x, y)` for each cell.
pub fn Picture.new(width: Size, height: Size, shade_at: fn(Int, Int) -> Int) -> Picture {
  claim result.width == width and result.height == height
  claim result.has_no_seals() and result.has_no_pins() and not result.is_round
  claim every y in 0..height {
    every x in 0..width { result.shade_at(x, y) == shade_at(x, y) }
  }

  shades = List.filled_by(width * height, cell => some(shade_at(cell % width, cell / width)))
  joins = List.filled(min(height, shades.size), Join {})
  Picture { width, height, shades, seals: List.filled(width * height, Seals {}), joins }
}

// Makes a picture from its rows, top first.
pub fn Picture.from_rows(rows: [List<Int>]) -> Picture fails UnevenRow {
  claim fails == rows.any(row => row.size != rows[0].size)
  claim if succeeds { result.has_no_pins() and not result.is_round }
  claim if succeeds {
    result.height == rows.size and result.has_no_seals() and every y, row in rows {
      result.width == row.size and every x, shade in row { result.shade_at(x, y) == shade }
    }
  }

  width = rows.first()?.size else 0
  if rows.find_where(row => row.size != width) is some(row) { fail UnevenRow { row } }
  Picture.new(width, rows.size, (x, y) => rows[y][x])
}

pub fn Picture.has_cell(self, x: Int, y: Int) -> Bool { 0 <= x < @width and 0 <= y < @height }

// Returns the cell's position in `shades`, and in a pattern's lists.
pub fn Picture.position(self, x: Int, y: Int) -> Size {
  require @has_cell(x, y)
  claim result == y * @width + x and result < @shades.size

  y * @width + x
}

// Returns none for a cell that's masked or outside the picture.
pub fn Picture.shade_at(self, x: Int, y: Int) -> Int? {
  if @has_cell(x, y) { @shades[@position(x, y)] } else { none }
}

// Leaves out each cell for which `is_left_out(x, y)` is true, as well as any that were masked
// before. A masked cell gets no item and no error.
pub fn Picture.mask(edit self, is_left_out: fn(Int, Int) -> Bool) {
  claim identical(self, Picture { ..old self, shades: @shades })
  claim every y in 0..@height {
    every x in 0..@width {
      @shade_at(x, y) == if is_left_out(x, y) { none } else { (old self).shade_at(x, y) }
    }
  }

  // A masked cell loses its pin, and the others keep theirs.
  claim every cell, shade in @shades {
    @pin_of(cell) == if shade is none { none } else { (old self).pin_of(cell) }
  }

  for cell in 0..@shades.size {
    if is_left_out(cell % @width, cell / @width) { @shades[cell] = none }
  }
}

// Marks the picture as one spiral, in which each row's first cell follows the last cell of the row
// before. Error then goes on across that join, instead of falling off the sides.
pub fn Picture.work_in_round(edit self) {
  claim identical(self, Picture { ..old self, is_round: true })

  @is_round = true
}

// The number of items that a pattern of this picture takes.
pub fn Picture.items_needed(self) -> Size { @shades.count(shade => shade is not none) }

// Pins a cell to the swatch at this position in the palette, in place of any earlier pin.
pub fn Picture.pin(edit self, x: Int, y: Int, swatch: Int, kind: PinKind = :painted) {
  require @has_cell(x, y)
  claim identical(self, Picture { ..old self, pins: @pins, history: @history })
  claim every cell in 0..@shades.size {
    @pin_of(cell)
      == if cell == y * @width + x and @shades[cell] is not none {
        some(Pin { swatch, kind })
      } else {
        (old self).pin_of(cell)
      }
  }

  cell = @position(x, y)
  @pins.grow_to(cell + 1, none)
  @history.batches.grow_to(cell + 1, 0)
  if @pins[cell] != Pin { swatch, kind } { @history.batches[cell] = @history.current }
  @pins[cell] = Pin { swatch, kind }
}

// Pins each cell for which `swatch_at(x, y)` gives a position in the palette. The others keep any
// pins that they had.
pub fn Picture.pin_each(edit self, swatch_at: fn(Int, Int) -> Int?, kind: PinKind = :painted) {
  claim identical(self, Picture { ..old self, pins: @pins, history: @history })
  claim every cell in 0..@shades.size {
    @pin_of(cell)
      == if swatch_at(cell % @width, cell / @width) is some(swatch) and @shades[cell] is not none {
        some(Pin { swatch, kind })
      } else {
        (old self).pin_of(cell)
      }
  }

  // This call is a batch of its own, so it ends that of any calls of `pin` before it.
  @history.current += 1
  for cell in 0..@shades.size {
    invariant every at in 0..@shades.size {
      @pin_of(at)
        == if at < cell
            and swatch_at(at % @width, at / @width) is some(swatch)
            and @shades[at] is not none {
              some(Pin { swatch, kind })
            } else {
              (old self).pin_of(at)
            }
    }

    (x, y) = (cell % @width, cell / @width)
    if swatch_at(x, y) is some(swatch) { @pin(x, y, swatch, kind) }
  }

  // Any calls of `pin` after it mustn't be counted in it either.
  @history.current += 1
}

// Returns the pin on the cell at this position. A masked cell has none, whichever came first.
pub fn Picture.pin_of(self, cell: Int) -> Pin? {
  if 0 <= cell < @pins.size and @shades[cell] is not none { @pins[cell] } else { none }
}

pub spec fn Picture.has_no_pins(self) -> Bool {
  every cell in 0..@shades.size { @pin_of(cell) is none }
}

// Seals the edge between a cell and the one to its right. At the end of a row, that's the join.
pub fn Picture.seal_right_of(edit self, x: Int, y: Int) {
  require @has_cell(x, y)
  claim identical(self, Picture { ..old self, seals: @seals })
  claim every row in 0..@height {
    every column in 0..@width {
      @is_sealed_right_of(column, row)
          == ((old self).is_sealed_right_of(column, row) or (column, row) == (x, y))
        and @is_sealed_below(column, row) == ((old self).is_sealed_below(column, row))
    }
  }

  claim every row in 0..@height {
    @is_sealed_at_join(row) == ((old self).is_sealed_at_join(row) or (@width - 1, row) == (x, y))
  }

  @seals[@position(x, y)].right = true
}

// Seals the edge between a cell and the one below it. A line under both ends of a row goes on
// across the join.
pub fn Picture.seal_below(edit self, x: Int, y: Int) {
  require @has_cell(x, y)
  claim identical(self, Picture { ..old self, seals: @seals, joins: @joins })
  claim every row, join in @joins {
    before = (old @joins)[row]
    join.is_border == before.is_border
      and join.has_end_sealed_by_hand
        == (before.has_end_sealed_by_hand or (row == y and (x == 0 or x == @width - 1)))
  }

  claim every row in 0..@height {
    every column in 0..@width {
      @is_sealed_right_of(column, row) == ((old self).is_sealed_right_of(column, row))
        and @is_sealed_below(column, row)
          == ((old self).is_sealed_below(column, row) or (column, row) == (x, y))
    }
  }

  claim every row in 0..@height {
    ends_line = row == y and (x == 0 or x == @width - 1) and @has_both_ends_sealed_below(y)
    @is_sealed_at_join(row) == ((old self).is_sealed_at_join(row) or ends_line)
  }

  @seals[@position(x, y)].below = true
  if x == 0 or x == @width - 1 { @joins[y].has_end_sealed_by_hand = true }
}

// Seals each edge between two cells for which `region_of(x, y)` differs, including the joins. To
// seal the outline of one shape, return whether the cell is inside it. Earlier seals stay.
pub fn Picture.seal_regions<Region: Equal>(edit self, region_of: fn(Int, Int) -> Region) {
  claim identical(self, Picture { ..old self, seals: @seals, joins: @joins })
  claim every y, join in @joins {
    before = (old @joins)[y]
    join.has_end_sealed_by_hand == before.has_end_sealed_by_hand
      and join.is_border
        == (before.is_border
          or (y + 1 < @height and region_of(@width - 1, y) != region_of(0, y + 1)))
  }

  claim every y in 0..@height {
    every x in 0..@width {
      @is_sealed_right_of(x, y)
          == ((old self).is_sealed_right_of(x, y)
            or (x + 1 < @width and region_of(x + 1, y) != region_of(x, y)))
        and @is_sealed_below(x, y)
          == ((old self).is_sealed_below(x, y)
            or (y + 1 < @height and region_of(x, y + 1) != region_of(x, y)))
    }
  }

  claim every y, join in @joins {
    @is_sealed_at_join(y)
      == ((old self).is_sealed_at_join(y)
        or (y + 1 < @height and region_of(@width - 1, y) != region_of(0, y + 1))
        or (join.has_end_sealed_by_hand and @has_both_ends_sealed_below(y)))
  }

  for cell in 0..@seals.size {
    (x, y) = (cell % @width, cell / @width)
    region = region_of(x, y)
    edit seals = @seals[cell]
    if x + 1 < @width and region_of(x + 1, y) != region { seals.right = true }
    if y + 1 < @height and region_of(x, y + 1) != region { seals.below = true }
  }

  for y, edit join in @joins {
    if y + 1 < @height and region_of(@width - 1, y) != region_of(0, y + 1) { join.is_border = true }
  }
}
