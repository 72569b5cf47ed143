// The grid of shades that a pattern is made from.

// The cell in column x and row y is at position `y * width + x`, and (0, 0) is the top left.
pub type Picture {
  pub readonly width: Size,
  pub readonly height: Size,
  pub readonly shades: List<Int?>,  // A masked cell has none.
} where shades.size == width * height

// The row at this position isn't as long as the first.
pub data UnevenRow { row: Size }

pub UnevenRow is Shown {
  fn text(self) -> Text { "row {@row} isn't the same length as row 0" }
}

// Makes a picture by calling `shade_at(x, y)` for each cell.
pub fn Picture.new(width: Size, height: Size, shade_at: fn(Int, Int) -> Int) -> Picture {
  shades = List.filled_by(width * height, cell => some(shade_at(cell % width, cell / width)))
  Picture { width, height, shades }
}

// Makes a picture from its rows, top first.
pub fn Picture.from_rows(rows: [List<Int>]) -> Picture fails UnevenRow {
  width = rows.first()?.size else 0
  if rows.find_where(row => row.size != width) is some(row) { fail UnevenRow { row } }
  Picture.new(width, rows.size, (x, y) => rows[y][x])
}

pub fn Picture.has_cell(self, x: Int, y: Int) -> Bool { 0 <= x < @width and 0 <= y < @height }

// Returns the cell's position in `shades`, and in a pattern's lists.
pub fn Picture.position(self, x: Int, y: Int) -> Size {
  require @has_cell(x, y)
  claim result == y * @width + x and result < @shades.size

  y * @width + x
}

// Returns none for a cell that's masked or outside the picture.
pub fn Picture.shade_at(self, x: Int, y: Int) -> Int? {
  if @has_cell(x, y) { @shades[@position(x, y)] } else { none }
}

// Leaves out each cell for which `is_left_out(x, y)` is true, as well as any that were masked
// before. A masked cell gets no item and no error.
pub fn Picture.mask(edit self, is_left_out: fn(Int, Int) -> Bool) {
  for cell in 0..@shades.size {
    if is_left_out(cell % @width, cell / @width) { @shades[cell] = none }
  }
}

// The number of items that a pattern of this picture takes.
pub fn Picture.items_needed(self) -> Size { @shades.count(shade => shade is not none) }
