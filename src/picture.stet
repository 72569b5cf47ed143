// The grid of shades that a pattern is made from, with its masks, pins and seals.

import ./rules {
  has_open_lower_edges, has_open_right_edges, has_open_way, is_whole_row, is_in_kept_row,
}

// The cell in column x and row y is at position `y * width + x`, and (0, 0) is the top left.
pub type Picture {
  pub readonly width: Size,
  pub readonly height: Size,
  pub readonly shades: List<Int?>,  // A masked cell has none.
  pub readonly is_round: Bool = false,
  seals: List<Seals>,
  joins: List<Join>,      // One for each row that has cells.
  pins: List<Pin?> = [],  // It only reaches as far as the last pin, so that none cost nothing.
  history: History = History {},
}
  where shades.size == width * height
    and seals.size == shades.size
    and pins.size <= shades.size
    and history.batches.size == pins.size
    and joins.size == min(height, shades.size)

// Which of a cell's edges are sealed. Its other two edges belong to its neighbors.
data Seals { right: Bool = false, below: Bool = false }

// In the round, a row's last cell meets the next row's first. This is what the seals say of that
// edge. It's recorded for every picture, since one may be sealed before it's marked.
data Join {
  // `seal_regions` found the two cells in different regions.
  is_border: Bool = false,
  // `seal_below` was called on the row's first or last cell. A seal from `seal_regions` doesn't
  // count.
  has_end_sealed_by_hand: Bool = false,
}

// The order in which the pins were put in. Each call of `pin_each` is a batch, and so are the calls
// of `pin` between two of those. A pin that's put in again as it was stays in its batch.
data History { batches: List<Size> = [], current: Size = 0 }

pub type PinKind =
  | painted  // For lettering and outlines. The cell's own error stays in it, and makes no halo.
  | kept  // For work already made. The cell passes on its error as if its swatch had been chosen.

// The swatch that a cell must get, as a position in the palette.
pub data Pin { swatch: Int, kind: PinKind }

// The row at this position isn't as long as the first.
pub data UnevenRow { row: Size }

pub UnevenRow is Shown {
  fn text(self) -> Text { "row {@row} isn't the same length as row 0" }
}

// Makes a picture by calling `shade_at(x, y)` for each cell.
pub fn Picture.new(width: Size, height: Size, shade_at: fn(Int, Int) -> Int) -> Picture {
  claim result.width == width and result.height == height
  claim result.has_no_seals() and result.has_no_pins() and not result.is_round
  claim every y in 0..height {
    every x in 0..width { result.shade_at(x, y) == shade_at(x, y) }
  }

  shades = List.filled_by(width * height, cell => some(shade_at(cell % width, cell / width)))
  joins = List.filled(min(height, shades.size), Join {})
  Picture { width, height, shades, seals: List.filled(width * height, Seals {}), joins }
}

// Makes a picture from its rows, top first.
pub fn Picture.from_rows(rows: [List<Int>]) -> Picture fails UnevenRow {
  claim fails == rows.any(row => row.size != rows[0].size)
  claim if succeeds { result.has_no_pins() and not result.is_round }
  claim if succeeds {
    result.height == rows.size and result.has_no_seals() and every y, row in rows {
      result.width == row.size and every x, shade in row { result.shade_at(x, y) == shade }
    }
  }

  width = rows.first()?.size else 0
  if rows.find_where(row => row.size != width) is some(row) { fail UnevenRow { row } }
  Picture.new(width, rows.size, (x, y) => rows[y][x])
}

pub fn Picture.has_cell(self, x: Int, y: Int) -> Bool { 0 <= x < @width and 0 <= y < @height }

// Returns the cell's position in `shades`, and in a pattern's lists.
pub fn Picture.position(self, x: Int, y: Int) -> Size {
  require @has_cell(x, y)
  claim result == y * @width + x and result < @shades.size

  y * @width + x
}

// Returns none for a cell that's masked or outside the picture.
pub fn Picture.shade_at(self, x: Int, y: Int) -> Int? {
  if @has_cell(x, y) { @shades[@position(x, y)] } else { none }
}

// Leaves out each cell for which `is_left_out(x, y)` is true, as well as any that were masked
// before. A masked cell gets no item and no error.
pub fn Picture.mask(edit self, is_left_out: fn(Int, Int) -> Bool) {
  claim identical(self, Picture { ..old self, shades: @shades })
  claim every y in 0..@height {
    every x in 0..@width {
      @shade_at(x, y) == if is_left_out(x, y) { none } else { (old self).shade_at(x, y) }
    }
  }

  // A masked cell loses its pin, and the others keep theirs.
  claim every cell, shade in @shades {
    @pin_of(cell) == if shade is none { none } else { (old self).pin_of(cell) }
  }

  for cell in 0..@shades.size {
    if is_left_out(cell % @width, cell / @width) { @shades[cell] = none }
  }
}

// Marks the picture as one spiral, in which each row's first cell follows the last cell of the row
// before. Error then goes on across that join, instead of falling off the sides.
pub fn Picture.work_in_round(edit self) {
  claim identical(self, Picture { ..old self, is_round: true })

  @is_round = true
}

// The number of items that a pattern of this picture takes.
pub fn Picture.items_needed(self) -> Size { @shades.count(shade => shade is not none) }

// Pins a cell to the swatch at this position in the palette, in place of any earlier pin.
pub fn Picture.pin(edit self, x: Int, y: Int, swatch: Int, kind: PinKind = :painted) {
  require @has_cell(x, y)
  claim identical(self, Picture { ..old self, pins: @pins, history: @history })
  claim every cell in 0..@shades.size {
    @pin_of(cell)
      == if cell == y * @width + x and @shades[cell] is not none {
        some(Pin { swatch, kind })
      } else {
        (old self).pin_of(cell)
      }
  }

  cell = @position(x, y)
  @pins.grow_to(cell + 1, none)
  @history.batches.grow_to(cell + 1, 0)
  if @pins[cell] != Pin { swatch, kind } { @history.batches[cell] = @history.current }
  @pins[cell] = Pin { swatch, kind }
}

// Pins each cell for which `swatch_at(x, y)` gives a position in the palette. The others keep any
// pins that they had.
pub fn Picture.pin_each(edit self, swatch_at: fn(Int, Int) -> Int?, kind: PinKind = :painted) {
  claim identical(self, Picture { ..old self, pins: @pins, history: @history })
  claim every cell in 0..@shades.size {
    @pin_of(cell)
      == if swatch_at(cell % @width, cell / @width) is some(swatch) and @shades[cell] is not none {
        some(Pin { swatch, kind })
      } else {
        (old self).pin_of(cell)
      }
  }

  @history.current += 1
  for cell in 0..@shades.size {
    invariant every at in 0..@shades.size {
      @pin_of(at)
        == if at < cell
            and swatch_at(at % @width, at / @width) is some(swatch)
            and @shades[at] is not none {
              some(Pin { swatch, kind })
            } else {
              (old self).pin_of(at)
            }
    }

    (x, y) = (cell % @width, cell / @width)
    if swatch_at(x, y) is some(swatch) { @pin(x, y, swatch, kind) }
  }

  @history.current += 1
}

// Returns the pin on the cell at this position. A masked cell has none, whichever came first.
pub fn Picture.pin_of(self, cell: Int) -> Pin? {
  if 0 <= cell < @pins.size and @shades[cell] is not none { @pins[cell] } else { none }
}

internal fn Picture.is_kept(self, cell: Int) -> Bool { @pin_of(cell)?.kind == :kept }

internal fn Picture.has_kept_pins(self) -> Bool { @pins.any(pin => pin?.kind == :kept) }

// Says for each row that has cells whether all of them are pinned or masked.
internal fn Picture.whole_rows(self) -> List<Bool> {
  claim every y, is_whole in result { is_whole == is_whole_row(self, y) }

  List.filled_by(@joins.size, y => {
    every cell in y * @width..(y + 1) * @width {
      @shades[cell] is none or @pin_of(cell) is not none
    }
  })
}

internal fn Picture.without_kept_pins(self) -> Picture {
  Picture { ..self, pins: @pins.map(pin => if pin?.kind == :kept { none } else { pin }) }
}

// Returns the batch of each kept pin that's in a whole row, and none for every other cell.
internal fn Picture.kept_row_batches(self) -> List<Size?> {
  claim result.size == @shades.size
  claim every cell, batch in result {
    if batch is not none { is_in_kept_row(self, cell) }
  }

  is_whole = @whole_rows()
  List.filled_by(@shades.size, cell => {
    if @is_kept(cell) and is_whole[cell / @width] { some(@history.batches[cell]) } else { none }
  })
}

internal fn Picture.without_pins(self, is_dropped: [Bool]) -> Picture {
  require is_dropped.size == @shades.size
  claim result.is_repinning_of(self)
  claim every cell, is_gone in is_dropped {
    result.pin_of(cell) == if is_gone { none } else { @pin_of(cell) }
  }

  pins = List.filled_by(@pins.size, cell => if is_dropped[cell] { none } else { @pins[cell] })
  Picture { ..self, pins }
}

// The two pictures differ in nothing but their pins.
pub spec fn Picture.is_repinning_of(self, other: Picture) -> Bool {
  @width == other.width
    and @height == other.height
    and @shades == other.shades
    and @is_round == other.is_round
    and @seals == other.seals
    and @joins == other.joins
}

pub spec fn Picture.has_no_pins(self) -> Bool {
  every cell in 0..@shades.size { @pin_of(cell) is none }
}

// Seals the edge between a cell and the one to its right. At the end of a row, that's the join.
pub fn Picture.seal_right_of(edit self, x: Int, y: Int) {
  require @has_cell(x, y)
  claim identical(self, Picture { ..old self, seals: @seals })
  claim every row in 0..@height {
    every column in 0..@width {
      @is_sealed_right_of(column, row)
          == ((old self).is_sealed_right_of(column, row) or (column, row) == (x, y))
        and @is_sealed_below(column, row) == ((old self).is_sealed_below(column, row))
    }
  }

  claim every row in 0..@height {
    @is_sealed_at_join(row) == ((old self).is_sealed_at_join(row) or (@width - 1, row) == (x, y))
  }

  @seals[@position(x, y)].right = true
}

// Seals the edge between a cell and the one below it. A line under both ends of a row goes on
// across the join.
pub fn Picture.seal_below(edit self, x: Int, y: Int) {
  require @has_cell(x, y)
  claim identical(self, Picture { ..old self, seals: @seals, joins: @joins })
  claim every row, join in @joins {
    before = (old @joins)[row]
    join.is_border == before.is_border
      and join.has_end_sealed_by_hand
        == (before.has_end_sealed_by_hand or (row == y and (x == 0 or x == @width - 1)))
  }

  claim every row in 0..@height {
    every column in 0..@width {
      @is_sealed_right_of(column, row) == ((old self).is_sealed_right_of(column, row))
        and @is_sealed_below(column, row)
          == ((old self).is_sealed_below(column, row) or (column, row) == (x, y))
    }
  }

  claim every row in 0..@height {
    ends_line = row == y and (x == 0 or x == @width - 1) and @has_both_ends_sealed_below(y)
    @is_sealed_at_join(row) == ((old self).is_sealed_at_join(row) or ends_line)
  }

  @seals[@position(x, y)].below = true
  if x == 0 or x == @width - 1 { @joins[y].has_end_sealed_by_hand = true }
}

// Seals each edge between two cells for which `region_of(x, y)` differs, including the joins. To
// seal the outline of one shape, return whether the cell is inside it. Earlier seals stay.
pub fn Picture.seal_regions<Region: Equal>(edit self, region_of: fn(Int, Int) -> Region) {
  claim identical(self, Picture { ..old self, seals: @seals, joins: @joins })
  claim every y, join in @joins {
    before = (old @joins)[y]
    join.has_end_sealed_by_hand == before.has_end_sealed_by_hand
      and join.is_border
        == (before.is_border
          or (y + 1 < @height and region_of(@width - 1, y) != region_of(0, y + 1)))
  }

  claim every y in 0..@height {
    every x in 0..@width {
      @is_sealed_right_of(x, y)
          == ((old self).is_sealed_right_of(x, y)
            or (x + 1 < @width and region_of(x + 1, y) != region_of(x, y)))
        and @is_sealed_below(x, y)
          == ((old self).is_sealed_below(x, y)
            or (y + 1 < @height and region_of(x, y + 1) != region_of(x, y)))
    }
  }

  claim every y, join in @joins {
    @is_sealed_at_join(y)
      == ((old self).is_sealed_at_join(y)
        or (y + 1 < @height and region_of(@width - 1, y) != region_of(0, y + 1))
        or (join.has_end_sealed_by_hand and @has_both_ends_sealed_below(y)))
  }

  for cell in 0..@seals.size {
    (x, y) = (cell % @width, cell / @width)
    region = region_of(x, y)
    edit seals = @seals[cell]
    if x + 1 < @width and region_of(x + 1, y) != region { seals.right = true }
    if y + 1 < @height and region_of(x, y + 1) != region { seals.below = true }
  }

  for y, edit join in @joins {
    if y + 1 < @height and region_of(@width - 1, y) != region_of(0, y + 1) { join.is_border = true }
  }
}

pub fn Picture.is_sealed_right_of(self, x: Int, y: Int) -> Bool {
  @has_cell(x, y) and @seals[@position(x, y)].right
}

pub fn Picture.is_sealed_below(self, x: Int, y: Int) -> Bool {
  @has_cell(x, y) and @seals[@position(x, y)].below
}

// Whether, in the round, the edge between this row's last cell and the next row's first is sealed.
pub fn Picture.is_sealed_at_join(self, y: Int) -> Bool {
  join = @joins.get(y) else return false

  // The spiral steps down a row here, which would leave a gap in a line that's level on the chart.
  // Regions say for themselves which cells belong together, so they need no such help.
  is_in_line =
    join.has_end_sealed_by_hand and @is_sealed_below(0, y) and @is_sealed_below(@width - 1, y)
  join.is_border or is_in_line or @is_sealed_right_of(@width - 1, y)
}

spec fn Picture.has_both_ends_sealed_below(self, y: Int) -> Bool {
  @is_sealed_below(0, y) and @is_sealed_below(@width - 1, y)
}

pub spec fn Picture.has_no_seals(self) -> Bool {
  @joins.all(join => join == Join {}) and every y in 0..@height {
    not @is_sealed_at_join(y)
      and every x in 0..@width { not @is_sealed_right_of(x, y) and not @is_sealed_below(x, y) }
  }
}

// Whether no edge is sealed inside the rectangle that has these two cells at its corners. Looking
// at all of it keeps error from jumping a thin strip, or cutting the corner of a seal.
pub fn Picture.is_open_between(self, x: Int, y: Int, to_x: Int, to_y: Int) -> Bool {
  require @has_cell(x, y) and @has_cell(to_x, to_y)

  (left, right, top, bottom) = (min(x, to_x), max(x, to_x), min(y, to_y), max(y, to_y))
  every row in top..=bottom {
    every column in left..=right {
      (column == right or not @is_sealed_right_of(column, row))
        and (row == bottom or not @is_sealed_below(column, row))
    }
  }
}

// The same for a piece in the round, where the rectangle goes on across the join. A column beyond
// either side stands for the cell that's so far on in reading order.
internal fn Picture.is_open_around(self, x: Int, y: Int, to_x: Int, to_y: Int) -> Bool {
  claim result == has_open_way(self, x, y, to_x, to_y)

  (left, right, top, bottom) = (min(x, to_x), max(x, to_x), min(y, to_y), max(y, to_y))
  for row in top..bottom + 1 {
    (first, last) = (row * @width + left, row * @width + right)
    if not @is_open_along(first, last) { return false }
    if row < bottom and not @is_open_under(first, last) { return false }
  }

  // With just one row, the rest of the rectangle may be missing, and the only way is along the row.
  (from, to) = (y * @width + x, to_y * @width + to_x)
  @height > 1 or @is_open_along(min(from, to), max(from, to))
}

// Whether no edge is sealed along the spiral from one position to a later one.
fn Picture.is_open_along(self, first: Int, last: Int) -> Bool {
  claim result == has_open_right_edges(self, first, last)

  every cell in max(first, 0)..min(last, @seals.size) {
    not if (cell + 1) % @width == 0 {
      @is_sealed_at_join(cell / @width)
    } else {
      @seals[cell].right
    }
  }
}

// Whether no cell from one position to a later one is sealed below.
fn Picture.is_open_under(self, first: Int, last: Int) -> Bool {
  claim result == has_open_lower_edges(self, first, last)

  every cell in max(first, 0)..min(last + 1, @seals.size) { not @seals[cell].below }
}

// A stretch is the part of a row between two masks, pins, seals or ends, and a run lies within one.
// This says whether the cell at this position is in the same stretch as the next.
pub fn Picture.stretch_goes_on_after(self, cell: Int) -> Bool {
  claim every y in 0..@height {
    every x in 0..@width {
      if cell == y * @width + x {
        result
          == (@shade_at(x, y) is not none
            and @shade_at(x + 1, y) is not none
            and @pin_of(cell) is none
            and @pin_of(cell + 1) is none
            and not @is_sealed_right_of(x, y))
      }
    }
  }

  0 <= cell < @shades.size - 1
    and (cell + 1) % @width != 0
    and @shades[cell] is not none
    and @shades[cell + 1] is not none
    and @pin_of(cell) is none
    and @pin_of(cell + 1) is none
    and not @seals[cell].right
}
