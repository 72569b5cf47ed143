import dither { Pattern, Picture, Swatch }

pub fn black_and_white() -> List<Swatch<Char>> {
  [Swatch { item: '#', shade: 0 }, Swatch { item: '.', shade: 100 }]
}

pub fn limited(black: Size?, white: Size?) -> List<Swatch<Char>> {
  [Swatch { item: '#', shade: 0, stock: black }, Swatch { item: '.', shade: 100, stock: white }]
}

pub fn three_grays(black: Size?, gray: Size?, white: Size?) -> List<Swatch<Char>> {
  [
    Swatch { item: '#', shade: 0, stock: black },
    Swatch { item: '+', shade: 50, stock: gray },
    Swatch { item: '.', shade: 100, stock: white },
  ]
}

pub fn one_shade(width: Size, height: Size, shade: Int) -> Picture {
  Picture.new(width, height, (_, _) => shade)
}

pub fn keep_rows(edit picture: Picture, made: Pattern<Char>, rows: Int) {
  picture.pin_each((x, y) => if y < rows { made.choices[y * made.width + x] } else { none }, :kept)
}

// Returns a line for each row, with a space for each masked cell.
pub fn chart(pattern: Pattern<Char>) -> List<Text> {
  List.filled_by(pattern.height, y => {
    var line = ""
    for x in 0..pattern.width { line.push_char(pattern.item_at(x, y) else ' ') }
    line
  })
}
