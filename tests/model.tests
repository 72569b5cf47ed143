// Compares the package with a textbook version, and tries all of its features at once.

import dither { Kernel, Picture, PinKind, Swatch, TooLittleStock, TooManyPins, make }

type Side = Int where 1 <= it <= 6
type Weight = Int where 0 <= it <= 9

fn rounded(numerator: Int, denominator: Int) -> Int {
  numerator.sign() * ((2 * numerator.abs() + denominator) / (2 * denominator))
}

// Plain error diffusion. `weights` is a table five wide, read from just after its top middle cell.
fn textbook(shades: [Int], width: Int, levels: [u8], weights: [Int], divisor: Int) -> List<Size?> {
  darkest = levels.min() else panic("there are no levels")
  lightest = levels.max() else panic("there are no levels")
  var grid = shades.map(shade => shade.clamp(darkest, lightest)), choices = List<Size?>()
  for cell in 0..grid.size {
    item = levels.find_min_by(level => (grid[cell] - level).abs()) else panic("there are no levels")
    choices.push(item)
    error = grid[cell] - levels[item]
    for at in 0..weights.size {
      (x, y) = (cell % width + (at + 3) % 5 - 2, cell / width + (at + 3) / 5)
      if not (0 <= x < width and y * width < grid.size) { continue }
      grid[y * width + x] += rounded(error * weights[..at + 1].sum(), divisor)
      grid[y * width + x] -= rounded(error * weights[..at].sum(), divisor)
    }
  }

  choices
}

test "with no limits, it's plain error diffusion" (
  width: Side,
  height: Side,
  pixels: [u8; 36],
  levels: [u8; 3],
  table: [Weight; 12],
  dropped: Weight,
) {
  shades = pixels[..width * height].map(pixel => Int(pixel))
  weights = table.map(weight => Int(weight))
  divisor = max(weights.sum() + dropped, 1)
  pattern = make(
    Picture.new(width, height, (x, y) => shades[y * width + x]),
    levels.map(level => Swatch { item: level, shade: level }),
    Kernel.new(weights[..2], [copy weights[2..7], copy weights[7..]], divisor),
  )
  expect pattern.choices == textbook(shades, width, levels, weights, divisor)
}

type Region = sky | land | masked
type Stock = Int where 0 <= it <= 20

data Cell { shade: Int, region: Region }

test "masks, seals, stocks and runs together keep the rules, for any shades" (
  width: Side,
  height: Side,
  grid: [Cell; 36],
  entries: List<(Int, Stock?)>,
  min_run: Side,
) {
  cells = grid[..width * height]
  var picture = Picture.new(width, height, (x, y) => cells[y * width + x].shade)
  picture.mask((x, y) => cells[y * width + x].region is :masked)
  picture.seal_regions((x, y) => cells[y * width + x].region is :sky)
  if each(false, true) { picture.work_in_round() }
  palette =
    entries.map(((shade, stock)) => Swatch { item: shade, shade, stock: stock.map(n => Size(n)) })

  needed = cells.count(cell => cell.region is not :masked)
  available = entries.sum(((_, stock)) => if stock is some(n) { Int(n) } else { 1000 })
  if available < needed {
    expect make(picture, palette) fails TooLittleStock { .. }
    return
  }

  pattern = make(picture, palette, Kernel.jarvis(), min_run)
  for item, swatch in palette {
    expect pattern.choices.count(choice => choice == item) <= (swatch.stock else needed)
  }

  for region in [Region.sky, Region.land] {
    var balance: i128 = 0
    for at, cell in cells {
      if cell.region != region { continue }
      shown = try pattern.item_at(at % width, at / width)
      balance += pattern.leftovers[at] + shown - cell.shade
    }

    expect balance == 0
  }

  for at, cell in cells {
    if cell.region is :masked {
      expect pattern.choices[at] is none and pattern.leftovers[at] == 0
    }
  }
}

type Position = Int where 0 <= it <= 2

test "pins of either kind keep the rules, for any shades" (
  grid: [(Cell, (Position, PinKind)?); 12],
  entries: [(Int, Stock?); 3],
  min_run: Side,
) {
  var picture = Picture.new(4, 3, (x, y) => grid[y * 4 + x].0.shade)
  picture.mask((x, y) => grid[y * 4 + x].0.region is :masked)
  picture.seal_regions((x, y) => grid[y * 4 + x].0.region is :sky)
  if each(false, true) { picture.work_in_round() }
  var pins = [0; 3]
  for at, (cell, pin) in grid {
    (swatch, kind) = pin else continue
    picture.pin(at % 4, at / 4, swatch, kind)
    if cell.region is not :masked { pins[swatch] += 1 }
  }

  stocks = entries.map(((_, stock)) => stock.map(n => Size(n)))
  palette = List.filled_by(3, item => Swatch { item, shade: entries[item].0, stock: stocks[item] })
  if List.filled_by(3, item => pins[item] > (stocks[item] else 12)).has(true) {
    expect make(picture, palette) fails TooManyPins { .. }
    return
  }

  if stocks.sum(stock => stock else 12) < picture.items_needed() {
    expect make(picture, palette) fails TooLittleStock { .. }
    return
  }

  pattern = make(picture, palette, Kernel.jarvis(), min_run)
  for item, stock in stocks {
    expect pattern.choices.count(choice => choice == item) <= (stock else 12)
  }

  for region in [Region.sky, Region.land] {
    var balance: i128 = 0
    for at, (cell, pin) in grid {
      if cell.region != region { continue }
      item = try pattern.choices[at]
      if pin is some((swatch, _)) { expect item == swatch }
      balance += pattern.leftovers[at] + palette[item].shade - cell.shade
    }

    expect balance == 0
  }
}
