// The palettes and pictures that the tests share.

import dither { Kernel, Pattern, Picture, RunLength, Swatch, make }

pub fn black_and_white() -> List<Swatch<Char>> { limited(none, none) }

pub fn limited(black: Size?, white: Size?) -> List<Swatch<Char>> {
  [Swatch { item: '#', shade: 0, stock: black }, Swatch { item: '.', shade: 100, stock: white }]
}

pub fn three_grays(black: Size?, gray: Size?, white: Size?) -> List<Swatch<Char>> {
  [
    Swatch { item: '#', shade: 0, stock: black },
    Swatch { item: '+', shade: 50, stock: gray },
    Swatch { item: '.', shade: 100, stock: white },
  ]
}

pub fn one_shade(width: Size, height: Size, shade: Int) -> Picture {
  Picture.new(width, height, (_, _) => shade)
}

// The first half of the cells, in reading order, has one shade, and the rest another.
pub fn halves(width: Size, height: Size, first: Int, second: Int) -> Picture {
  Picture.new(width, height, (x, y) => {
    if 2 * (y * width + x) < width * height { first } else { second }
  })
}

pub fn in_round(take picture: Picture, when: Bool = true) -> Picture {
  if when { picture.work_in_round() }
  picture
}

// These lose different amounts of error.
pub type Texture = solid | lace | sealed_rows | sealed_cells

pub fn Texture.masks(self, x: Int, y: Int) -> Bool { self is :lace and (x + y) % 2 == 1 }

pub fn Texture.region_of(self, x: Int, y: Int) -> (Int, Int) {
  match self {
    :solid | :lace => (-1, -1)
    :sealed_rows => (0, y)
    :sealed_cells => (x, y)
  }
}

pub fn textured(take picture: Picture, texture: Texture) -> Picture {
  picture.mask((x, y) => texture.masks(x, y))
  picture.seal_regions((x, y) => texture.region_of(x, y))
  picture
}

// Makes it in black and white, and gives all error to the next cell.
pub fn with_next(picture: Picture, min_run: RunLength = 1) -> Pattern<Char> {
  make(picture, black_and_white(), Kernel.new([1], [], 1), min_run)
}

pub fn keep_rows(edit picture: Picture, made: Pattern<Char>, rows: Int) {
  picture.pin_each((x, y) => if y < rows { made.choices[y * made.width + x] } else { none }, :kept)
}

// Returns a line for each row, with a space for each masked cell.
pub fn chart(pattern: Pattern<Char>) -> List<Text> {
  List.filled_by(pattern.height, y => {
    var line = ""
    for x in 0..pattern.width { line.push_char(pattern.item_at(x, y) else ' ') }
    line
  })
}
