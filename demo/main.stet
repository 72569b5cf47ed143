// Charts a captioned moon in a round frame twice: for a box of beads, and for knitting in two
// yarns.

import dither { Pattern, Picture, Swatch }

data Color { name: Text, symbol: Text }

const size = 40

fn distance(x: Int, y: Int, center_x: F64, center_y: F64) -> F64 {
  (F64(x) - center_x).hypot(F64(y) - center_y)
}

fn is_moon(x: Int, y: Int) -> Bool { distance(x, y, 19.5, 15.5) < 10.0 }

// The moon is lit from the top left, and the sky brightens toward the horizon.
fn shade_at(x: Int, y: Int) -> Int {
  if not is_moon(x, y) { return y.pow(3) / 400 }
  (310.0 - 11.0 * distance(x, y, 16.0, 12.0)).to_int_clamped(0, 255)
}

const caption: List<Text> = [
  "                  ",
  " #   # # #  # ### ",
  " #   # # ## # # # ",
  " #   # # # ## ### ",
  " #   # # #  # # # ",
  " ### ### #  # # # ",
  "                  ",
]

// Paints the caption in the swatch at position `light`, on a ground of the palette's first.
fn paint_caption(edit picture: Picture, light: Int) {
  picture.pin_each((x, y) => {
    mark = try caption.get(y - 29)?.get(x - 11)
    if mark == '#' { light } else { 0 }
  })
}

fn swatch(name: Str, symbol: Str, shade: Int, stock: Size? = none) -> Swatch<Color> {
  Swatch { item: Color { name, symbol }, shade, stock }
}

fn print_chart(pattern: Pattern<Color>) {
  for y in 0..pattern.height {
    var line = ""
    for x in 0..pattern.width { line.add(pattern.item_at(x, y)?.symbol else "  ") }
    Console.print(line.trim_end())
  }

  for at, entry in pattern.palette {
    limit = if entry.stock is some(stock) { " of {stock}" } else { "" }
    Console.print("{entry.item.symbol} {entry.item.name}: {pattern.counts[at]}{limit}")
  }

  Console.print("Error left over: {pattern.leftover}")
}

fn main() {
  var picture = Picture.new(size, size, shade_at)
  picture.mask((x, y) => distance(x, y, 19.5, 19.5) > 20.0)
  picture.seal_regions(is_moon)  // This keeps the moon's error from speckling the sky.

  beads = [
    swatch("ink", "..", shade: 0, stock: 600),
    swatch("slate", "░░", shade: 85, stock: 400),
    swatch("silver", "▓▓", shade: 170, stock: 100),
    swatch("pearl", "██", shade: 255, stock: 300),
  ]
  paint_caption(edit picture, light: 3)
  Console.print("In beads:")
  print_chart(dither.make(picture, beads))

  yarns = [swatch("navy", "..", shade: 0), swatch("cream", "██", shade: 255)]
  paint_caption(edit picture, light: 1)  // Its thin strokes are exempt from the minimum run.
  panel = dither.make(picture, yarns, min_run: 3)
  Console.print("\nIn yarn, with at least 3 stitches to a run:")
  print_chart(panel)
  Console.print("Row 20: {panel.runs(20).map(run => "{run.length} {run.item.name}").join(", ")}")
}
