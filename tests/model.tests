// Compares the package with a textbook version, and tries all of its features at once.

import dither { Kernel, Picture, PinKind, Swatch, TooLittleStock, TooManyPins, make }

type Side = Int where 1 <= it <= 6
type Weight = Int where 0 <= it <= 9

fn rounded(numerator: Int, denominator: Int) -> Int {
  numerator.sign() * ((2 * numerator.abs() + denominator) / (2 * denominator))
}

// Plain error diffusion. `weights` is a table five wide, read from just after its top middle cell.
fn textbook(shades: [Int], width: Int, levels: [u8], weights: [Int], divisor: Int) -> List<Size?> {
  darkest = levels.min() else panic("there are no levels")
  lightest = levels.max() else panic("there are no levels")
  var grid = shades.map(shade => shade.clamp(darkest, lightest)), choices = List<Size?>()
  for cell in 0..grid.size {
    item = levels.find_min_by(level => (grid[cell] - level).abs()) else panic("there are no levels")
    choices.push(item)
    error = grid[cell] - levels[item]
    for at in 0..weights.size {
      (x, y) = (cell % width + (at + 3) % 5 - 2, cell / width + (at + 3) / 5)
      if not (0 <= x < width and y * width < grid.size) { continue }
      grid[y * width + x] += rounded(error * weights[..at + 1].sum(), divisor)
      grid[y * width + x] -= rounded(error * weights[..at].sum(), divisor)
    }
  }

  choices
}

test "with no limits, it's plain error diffusion" (
  width: Side,
  height: Side,
  pixels: [u8; 36],
  levels: [u8; 3],
  table: [Weight; 12],
  dropped: Weight,
) {
  shades = pixels[..width * height].map(pixel => Int(pixel))
  weights = table.map(weight => Int(weight))
  divisor = max(weights.sum() + dropped, 1)
  pattern = make(
    Picture.new(width, height, (x, y) => shades[y * width + x]),
    levels.map(level => Swatch { item: level, shade: level }),
    Kernel.new(weights[..2], [copy weights[2..7], copy weights[7..]], divisor),
  )
  expect pattern.choices == textbook(shades, width, levels, weights, divisor)
}

type Region = sky | land | masked
type Stock = Int where 0 <= it <= 20
type Position = Int where 0 <= it <= 2

data Cell { shade: Int, region: Region }

// The sky is sealed from the land. `entries` has each swatch's shade and stock.
fn expect_rules(
  width: Size,
  grid: [(Cell, (Position, PinKind)?)],
  entries: [(Int, Stock?)],
  min_run: Side,
) {
  var picture = Picture.new(width, grid.size / width, (x, y) => grid[y * width + x].0.shade)
  picture.mask((x, y) => grid[y * width + x].0.region is :masked)
  picture.seal_regions((x, y) => grid[y * width + x].0.region is :sky)
  if each(false, true) { picture.work_in_round() }
  var pins = List.filled(entries.size, 0)
  for at, (cell, pin) in grid {
    (swatch, kind) = pin else continue
    picture.pin(at % width, at / width, swatch, kind)
    if cell.region is not :masked { pins[swatch] += 1 }
  }

  palette =
    entries.map(((shade, stock)) => Swatch { item: shade, shade, stock: stock.map(n => Size(n)) })
  needed = grid.count(((cell, _)) => cell.region is not :masked)
  stocks = palette.map(swatch => swatch.stock else needed)
  if any item, stock in stocks { pins[item] > stock } {
    expect make(picture, palette) fails TooManyPins { .. }
    return
  }

  if stocks.sum() < needed {
    expect make(picture, palette) fails TooLittleStock { .. }
    return
  }

  pattern = make(picture, palette, Kernel.jarvis(), min_run)
  for item, stock in stocks {
    expect pattern.choices.count(choice => choice == item) <= stock
  }

  for region in [Region.sky, Region.land] {
    var balance: i128 = 0
    for at, (cell, pin) in grid {
      if cell.region != region { continue }
      item = pattern.choices[at] else panic("a cell has no item")
      if pin is some((swatch, _)) { expect item == swatch }
      expect pattern.item_at(at % width, at / width) == palette[item].item
      balance += pattern.leftovers[at] + palette[item].shade - cell.shade
    }

    expect balance == 0
  }

  for at, (cell, _) in grid {
    if cell.region is :masked {
      expect pattern.choices[at] is none and pattern.leftovers[at] == 0
    }
  }
}

test "masks, seals, stocks and runs together keep the rules, for any shades" (
  width: Side,
  height: Side,
  grid: [Cell; 36],
  entries: List<(Int, Stock?)>,
  min_run: Side,
) {
  expect_rules(width, grid[..width * height].map(cell => (cell, none)), entries, min_run)
}

test "pins of either kind keep the rules, for any shades" (
  grid: [(Cell, (Position, PinKind)?); 12],
  entries: [(Int, Stock?); 3],
  min_run: Side,
) {
  expect_rules(4, grid, entries, min_run)
}
