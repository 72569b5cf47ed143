// The edges between a picture's cells: which are sealed, and which ways that leaves open.

part of picture

// Which of a cell's edges are sealed. Its other two edges belong to its neighbors.
data Seals { right: Bool = false, below: Bool = false }

// In the round, a row's last cell meets the next row's first. This is what the seals say of that
// edge. It's recorded for every picture, since one may be sealed before it's marked.
data Join {
  // `seal_regions` found the two cells in different regions.
  is_border: Bool = false,
  // `seal_below` was called on the row's first or last cell. A seal from `seal_regions` doesn't
  // count.
  has_end_sealed_by_hand: Bool = false,
}

pub fn Picture.is_sealed_right_of(self, x: Int, y: Int) -> Bool {
  @has_cell(x, y) and @seals[@position(x, y)].right
}

pub fn Picture.is_sealed_below(self, x: Int, y: Int) -> Bool {
  @has_cell(x, y) and @seals[@position(x, y)].below
}

// Whether, in the round, the edge between this row's last cell and the next row's first is sealed.
pub fn Picture.is_sealed_at_join(self, y: Int) -> Bool {
  join = @joins.get(y) else return false

  // The spiral steps down a row here, which would leave a gap in a line that's level on the chart.
  // Regions say for themselves which cells belong together, so they need no such help.
  is_in_line =
    join.has_end_sealed_by_hand and @is_sealed_below(0, y) and @is_sealed_below(@width - 1, y)
  join.is_border or is_in_line or @is_sealed_right_of(@width - 1, y)
}

spec fn Picture.has_both_ends_sealed_below(self, y: Int) -> Bool {
  @is_sealed_below(0, y) and @is_sealed_below(@width - 1, y)
}

pub spec fn Picture.has_no_seals(self) -> Bool {
  @joins.all(join => join == Join {}) and every y in 0..@height {
    not @is_sealed_at_join(y)
      and every x in 0..@width { not @is_sealed_right_of(x, y) and not @is_sealed_below(x, y) }
  }
}

// Whether no edge is sealed inside the rectangle that has these two cells at its corners. Looking
// at all of it keeps error from jumping a thin strip, or cutting the corner of a seal.
pub fn Picture.is_open_between(self, x: Int, y: Int, to_x: Int, to_y: Int) -> Bool {
  require @has_cell(x, y) and @has_cell(to_x, to_y)

  (left, right, top, bottom) = (min(x, to_x), max(x, to_x), min(y, to_y), max(y, to_y))
  every row in top..=bottom {
    every column in left..=right {
      (column == right or not @is_sealed_right_of(column, row))
        and (row == bottom or not @is_sealed_below(column, row))
    }
  }
}

// The same for a piece in the round, where the rectangle goes on across the join. A column beyond
// either side stands for the cell that's so far on in reading order.
internal fn Picture.is_open_around(self, x: Int, y: Int, to_x: Int, to_y: Int) -> Bool {
  claim result == has_open_way(self, x, y, to_x, to_y)

  (left, right, top, bottom) = (min(x, to_x), max(x, to_x), min(y, to_y), max(y, to_y))
  for row in top..bottom + 1 {
    (first, last) = (row * @width + left, row * @width + right)
    if not @is_open_along(first, last) { return false }
    if row < bottom and not @is_open_under(first, last) { return false }
  }

  // With just one row, the rest of the rectangle may be missing, and the only way is along the row.
  (from, to) = (y * @width + x, to_y * @width + to_x)
  @height > 1 or @is_open_along(min(from, to), max(from, to))
}

// Whether no edge is sealed along the spiral from one position to a later one.
fn Picture.is_open_along(self, first: Int, last: Int) -> Bool {
  claim result == has_open_right_edges(self, first, last)

  every cell in max(first, 0)..min(last, @seals.size) {
    not if (cell + 1) % @width == 0 {
      @is_sealed_at_join(cell / @width)
    } else {
      @seals[cell].right
    }
  }
}

// Whether no cell from one position to a later one is sealed below.
fn Picture.is_open_under(self, first: Int, last: Int) -> Bool {
  claim result == has_open_lower_edges(self, first, last)

  every cell in max(first, 0)..min(last + 1, @seals.size) { not @seals[cell].below }
}

// A stretch is the part of a row between two masks, pins, seals or ends, and a run lies within one.
// This says whether the cell at this position is in the same stretch as the next.
pub fn Picture.stretch_goes_on_after(self, cell: Int) -> Bool {
  claim every y in 0..@height {
    every x in 0..@width {
      if cell == y * @width + x {
        result
          == (@shade_at(x, y) is not none
            and @shade_at(x + 1, y) is not none
            and @pin_of(cell) is none
            and @pin_of(cell + 1) is none
            and not @is_sealed_right_of(x, y))
      }
    }
  }

  0 <= cell < @shades.size - 1
    and (cell + 1) % @width != 0
    and @shades[cell] is not none
    and @shades[cell + 1] is not none
    and @pin_of(cell) is none
    and @pin_of(cell + 1) is none
    and not @seals[cell].right
}
