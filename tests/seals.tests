import dither { Kernel, Picture, make }
import random
import ./helpers { black_and_white, chart, one_shade }
import ./jobs { any_job, any_pinned_job, any_round_job }

test "a seal stops error along a row" {
  var picture = one_shade(2, 1, 40)
  expect chart(make(picture, black_and_white())) == ["#."]
  picture.seal_right_of(0, 0)
  expect make(picture, black_and_white()).leftovers == [40, 40]
}

test "error doesn't jump a thin sealed strip" {
  var picture = Picture.from_rows([[48], [0], [48]])
  expect chart(make(picture, black_and_white(), Kernel.jarvis())) == ["#", "#", "."]
  picture.seal_regions((_, y) => y == 1)
  expect make(picture, black_and_white(), Kernel.jarvis()).leftovers == [48, 0, 48]
}

test "any one edge between two cells stops a share, and no other edge does" {
  // All of the error goes from (2, 0) to a knight's move away.
  (weights, left) = each(([1, 0, 0, 0, 0], 0), ([0, 0, 0, 0, 1], 2))
  (x, y, is_right_edge) = (each(0..5), each(0..3), each(true, false))
  var picture = Picture.new(5, 3, (column, row) => if (column, row) == (2, 0) { 40 } else { 0 })
  if is_right_edge { picture.seal_right_of(x, y) } else { picture.seal_below(x, y) }

  is_between = if is_right_edge {
    left <= x < left + 2 and y <= 1
  } else {
    left <= x <= left + 2 and y == 0
  }

  pattern = make(picture, black_and_white(), Kernel.new([], [copy weights[..]], 1))
  expect pattern.leftovers[2] == if is_between { 40 } else { 0 }
}

test "the shades outside a sealed shape make no difference inside it" (
  shape: [Bool; 25],
  shades: [i8; 25],
  others: [i8; 25],
) {
  var first = Picture.new(5, 5, (x, y) => shades[y * 5 + x])
  var second = Picture.new(5, 5, (x, y) => if shape[y * 5 + x] {
    shades[y * 5 + x]
  } else {
    others[y * 5 + x]
  })

  first.seal_regions((x, y) => shape[y * 5 + x])
  second.seal_regions((x, y) => shape[y * 5 + x])
  if each(false, true) {
    first.work_in_round()
    second.work_in_round()
  }

  one = make(first, black_and_white(), Kernel.jarvis())
  other = make(second, black_and_white(), Kernel.jarvis())
  for cell, is_inside in shape {
    if is_inside {
      expect one.choices[cell] == other.choices[cell]
      expect one.leftovers[cell] == other.leftovers[cell]
    }
  }
}

test "shades, masks and pins outside make no difference, with any table or run length" (seed: u64) {
  var rng = random.new(seed)
  var job = each(any_job(edit rng), any_pinned_job(edit rng), any_round_job(edit rng))
  job.stocks = job.stocks.map(_ => none)

  // Each row has one span of the shape, which leaves room for runs.
  spans = List.filled_by(job.height, _ => (rng.below(job.width), 1 + rng.below(job.width)))
  shape = List.filled_by(job.shades.size, cell => {
    (first, length) = spans[cell / job.width]
    first <= cell % job.width < first + length
  })

  var other = copy job.shades
  for cell, is_inside in shape {
    if shape.get(cell + 1) != is_inside { job.sealed_right[cell] = true }
    if shape.get(cell + job.width) != is_inside { job.sealed_below[cell] = true }
    if not is_inside {
      other[cell] = if rng.below(4) == 0 { none } else { some(rng.below(256)) }
    }
  }

  before = job.pattern()
  job.shades = other
  for cell, is_inside in shape {
    if not is_inside { job.pins[cell] = none }
  }

  after = job.pattern()
  for cell, is_inside in shape {
    if is_inside {
      expect before.choices[cell] == after.choices[cell]
      expect before.leftovers[cell] == after.leftovers[cell]
    }
  }
}

test "with no limits, a piece in the round with every join sealed comes out flat" (seed: u64) {
  var rng = random.new(seed)
  var job = any_round_job(edit rng)
  job.stocks = job.stocks.map(_ => none)
  for y in 1..=job.height { job.sealed_right[y * job.width - 1] = true }

  sealed = job.pattern()
  job.is_round = false
  expect sealed.choices == job.pattern().choices and sealed.leftovers == job.pattern().leftovers
}

test "sealing regions seals just their borders, and keeps earlier seals" (regions: [u8; 12]) {
  var picture = one_shade(4, 3, 0)
  picture.seal_below(1, 1)
  picture.seal_regions((x, y) => regions[y * 4 + x] % 3)
  for cell, region in regions {
    (x, y) = (cell % 4, cell / 4)
    expect picture.is_sealed_right_of(x, y) == (x < 3 and regions[cell + 1] % 3 != region % 3)
    expect picture.is_sealed_below(x, y)
      == (cell == 5 or (y < 2 and regions[cell + 4] % 3 != region % 3))
  }
}
