// Makes small jobs that use every feature at once.

import dither { Kernel, Pattern, Picture, Pin, PinKind, RunLength, Swatch, make }
import random

// All that a user gives the package, as plain values. The lists of cells are row by row.
pub data Job {
  width: Size,
  height: Size,
  is_round: Bool = false,
  shades: List<Int?>,
  pins: List<Pin?>,
  sealed_right: List<Bool>,
  sealed_below: List<Bool>,
  levels: List<Int>,
  stocks: List<Size?>,
  table: List<List<Int>>,  // The first row is the weights ahead of the cell.
  divisor: Int,
  min_run: RunLength,
}

pub const most_cells = 36

// The stock is always enough to fill the picture, and often only just.
pub fn any_job(edit rng: random.Rng) -> Job {
  height = Size(1 + rng.below(4))
  width = Size(1 + rng.below(most_cells / height))
  cells = width * height

  // A coarse scale makes ties common. Some of the shades are beyond any palette.
  scale = [4, 12, 256][rng.below(3)]
  (mask_rate, seal_rate) = (rng.below(3), rng.below(3))
  shades = List.filled_by(cells, _ => {
    if rng.below(10) < mask_rate { none } else { some(rng.below(scale + 2) - 1) }
  })

  levels = List.filled_by(1 + rng.below(4), _ => Int(rng.below(scale)))
  var stocks = List.filled(levels.size, Size(0))
  for _ in 0..shades.count(shade => shade is not none) + [0, 0, 2, 9][rng.below(4)] {
    stocks[rng.below(levels.size)] += 1
  }

  table = List.filled_by(1 + rng.below(4), row => {
    List.filled_by(
      if row == 0 { rng.below(4) } else { 1 + 2 * rng.below(4) },
      _ => Int(rng.below(4)),
    )
  })

  unlimited_rate = [0, 0, 1, 3][rng.below(4)]
  Job {
    width,
    height,
    shades,
    pins: List.filled(cells, none),
    sealed_right: List.filled_by(cells, _ => rng.below(12) < seal_rate),
    sealed_below: List.filled_by(cells, _ => rng.below(12) < seal_rate),
    levels,
    stocks: stocks.map(stock => if rng.below(3) < unlimited_rate { none } else { some(stock) }),
    table,
    divisor: max(table.sum(row => row.sum()) + rng.below(2), 1),
    min_run: RunLength(1 + rng.below(if rng.below(3) == 0 { width + 1 } else { 4 })),
  }
}

// The stock covers the pins, and often only just. A masked cell's pin may name any position.
pub fn any_pinned_job(edit rng: random.Rng) -> Job {
  var job = any_job(edit rng)
  (pin_rate, kept_rate) = ([1, 2, 5, 10][rng.below(4)], rng.below(3))
  for cell, shade in copy job.shades {
    if rng.below(10) >= pin_rate { continue }
    swatch = if shade is none { rng.below(9) - 2 } else { rng.below(job.levels.size) }
    kind = if rng.below(2) < kept_rate { PinKind.kept } else { PinKind.painted }
    if shade is none or job.spare()[swatch] != 0 { job.pins[cell] = Pin { swatch, kind } }
  }

  job
}

// Half of these have pins. Half are narrow, so that shares come round further than a row.
pub fn any_round_job(edit rng: random.Rng) -> Job {
  var job = if rng.below(2) == 0 { any_job(edit rng) } else { any_pinned_job(edit rng) }
  job.is_round = true
  if rng.below(2) == 0 { swap(edit job.width, edit job.height) }
  job
}

pub fn Job.pin(self, cell: Int) -> Pin? {
  if @shades[cell] is none { none } else { @pins[cell] }
}

// The stocks that the pins leave.
pub fn Job.spare(self) -> List<Size?> {
  var stocks = copy @stocks
  for cell in 0..@shades.size {
    if @pin(cell) is some(pin) and edit stocks[pin.swatch] is some(stock) { stock -= 1 }
  }

  stocks
}

// The number of unpinned cells that these choices give an item.
pub fn Job.uses(self, choices: [Size?], item: Int) -> Int {
  List.filled_by(choices.size, cell => choices[cell] == item and @pin(cell) is none).count(it => it)
}

pub fn Job.picture(self) -> Picture {
  var picture = Picture.new(@width, @height, (x, y) => @shades[y * @width + x] else 0)
  picture.mask((x, y) => @shades[y * @width + x] is none)
  for cell in 0..@shades.size {
    if @pins[cell] is some(pin) {
      picture.pin(cell % @width, cell / @width, pin.swatch, pin.kind)
    }

    if @sealed_right[cell] { picture.seal_right_of(cell % @width, cell / @width) }
    if @sealed_below[cell] { picture.seal_below(cell % @width, cell / @width) }
  }

  if @is_round { picture.work_in_round() }
  picture
}

pub fn Job.pattern(self) -> Pattern<Int> { @pattern_of(@picture()) }

// Each item is its own position in the palette.
pub fn Job.pattern_of(self, picture: Picture) -> Pattern<Int> {
  palette = List.filled_by(@levels.size, item => Swatch {
    item: Int(item),
    shade: @levels[item],
    stock: @stocks[item],
  })

  make(picture, palette, Kernel.new(@table[0], @table[1..], @divisor), @min_run)
}
