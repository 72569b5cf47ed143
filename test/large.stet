// Makes patterns the size of a full HD screen, and checks their totals, stocks and pins.

import dither { Kernel, Picture, Swatch }

fn grays(count: Int, stock: Size?) -> List<Swatch<Int>> {
  List.filled_by(count, item => Swatch { item, shade: item * 255 / (count - 1), stock })
}

fn check(
  name: Str,
  picture: Picture,
  palette: [Swatch<Int>],
  kernel: Kernel,
  min_run: dither.RunLength,
) {
  start = Clock.monotonic()
  pattern = dither.make(picture, palette, kernel, min_run)
  Console.print("{name}: {(Clock.monotonic() - start).ms()} ms")

  var output = 0
  for item, swatch in palette {
    if swatch.stock is some(stock) and pattern.counts[item] > stock {
      panic("a stock is overdrawn")
    }

    output += swatch.shade * pattern.counts[item]
  }

  if picture.shades.sum(shade => shade else 0) != pattern.leftover + output {
    panic("the totals differ")
  }

  for cell, choice in pattern.choices {
    if picture.pin_of(cell) is some(pin) and choice != pin.swatch { panic("a pin is ignored") }
  }

  var listed = 0
  for y in 0..pattern.height { listed += pattern.runs(y).sum(run => run.length) }
  if listed != picture.items_needed() { panic("the runs don't cover the picture") }
}

fn main() {
  var picture =
    Picture.new(1920, 1080, (x, y) => (x + y) * 255 / 3000 * (1 + (x / 90 + y / 70) % 3) / 3)
  check("2 items", picture, grays(2, none), Kernel.floyd_steinberg(), 1)

  picture.mask((x, y) => (x + y) % 97 == 0)
  picture.seal_regions((x, y) => (x / 90, y / 70))
  check("16 items, sealed", picture, grays(16, none), Kernel.jarvis(), 4)

  just_enough = Size(picture.items_needed().ceil_div(16))
  check("16 scarce items", picture, grays(16, just_enough), Kernel.floyd_steinberg(), 1)

  // The top half was made with the same stock, and lines are painted across the rest.
  made = dither.make(picture, grays(4, Size(4 * just_enough)))
  picture.pin_each((x, y) => if y < 540 { made.choices[y * 1920 + x] } else { none }, :kept)
  picture.pin_each((x, y) => if y >= 540 and x % 100 == 0 { some(3) } else { none })
  check(
    "4 scarce items, pinned",
    picture,
    grays(4, Size(4 * just_enough)),
    Kernel.floyd_steinberg(),
    3,
  )

  picture.work_in_round()
  check("4 items, in the round", picture, grays(4, none), Kernel.floyd_steinberg(), 1)
}
