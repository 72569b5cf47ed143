import dither { Kernel, Picture, Swatch, make }
import random
import ./helpers { black_and_white, chart, limited, one_shade, three_grays, with_next }
import ./jobs { any_job, any_pinned_job, any_round_job }

test "a middle gray is made of whole runs, and the last takes up the slack" {
  pattern = with_next(one_shade(14, 1, 50), min_run: 3)
  expect chart(pattern) == ["###...###....."]
}

test "an edge stays where it is" {
  picture = Picture.new(14, 1, (x, _) => if x < 7 { 0 } else { 100 })
  expect chart(make(picture, black_and_white(), min_run: each(1..=7))) == ["#######......."]
}

test "a border that's nearly a run wide shows at both ends of a row" {
  picture = Picture.new(24, 4, (x, _) => if 7 <= x < 17 { 100 } else { 0 })
  kernel = each(Kernel.atkinson(), Kernel.floyd_steinberg())
  for row in chart(make(picture, black_and_white(), kernel, min_run: 8)) {
    expect row == "########........########"
  }
}

test "a row with room for only one run gets the item that most of it wants" {
  picture = Picture.from_rows([[100, 100, 0, 0, 0], [0, 0, 0, 100, 100]])
  pattern = make(picture, black_and_white(), Kernel.new([], [], 1), min_run: 3)
  expect chart(pattern) == ["#####", "#####"]
}

test "cells that have to share an item at the end of a row get the best one for them all" (
  shades: [u8; 12],
  grays: List<u8>,
) {
  levels = grays + [0, 255]  // No shade is beyond these, so all of it counts.
  palette = levels.map(level => Swatch { item: Int(level), shade: level })
  for width in 1..=12 {
    for min_run in 1..=6 {
      picture = Picture.new(width, 1, (x, _) => shades[x])
      runs = make(picture, palette, Kernel.new([], [], 1), min_run).runs(0)
      last = runs[runs.size - 1]

      // A run that's long enough for two could have given way for its last `min_run` cells.
      ending = shades[if last.length < 2 * min_run { last.x } else { width - min_run }..width]
      miss = ending.sum(shade => last.item - shade).abs()
      for level in levels { expect miss <= ending.sum(shade => Int(level) - shade).abs() }
    }
  }
}

test "a seal or a mask ends a run" {
  var picture = Picture.from_rows([[0, 100, 100, 0, 0]])
  picture.seal_right_of(0, 0)
  picture.mask((x, _) => x == 3)
  expect chart(make(picture, black_and_white(), min_run: 4)) == ["#.. #"]
}

test "a minimum that's longer than a row gives each row the item nearest its mean" {
  picture = Picture.from_rows([[100, 0, 0], [0, 100, 100]])
  expect chart(make(picture, black_and_white(), min_run: Int.max_value())) == ["###", "..."]
}

test "an item with too few for a run is passed over" {
  expect make(one_shade(12, 4, 50), three_grays(none, 2, none), min_run: 3).counts[1] == 0
}

test "a short run is better than no pattern" {
  expect make(one_shade(6, 1, 50), three_grays(2, 2, 2), min_run: 3).counts == [2, 2, 2]
}

test "when every item is limited, no search is made for a way to avoid a short run" {
  picture = Picture.new(12, 1, (x, _) => if x < 4 { 0 } else { 100 })
  pattern = make(picture, limited(6, 7), min_run: 3)
  expect chart(pattern) == ["####.......#"] and pattern.leftover == 100
}

test "long runs still show each shade, to within 2 in 100" {
  (shade, min_run) = (each(10, 35, 50, 80), each(1, 3, 6))
  var picture = one_shade(60, 40, shade)
  if each(false, true) { picture.work_in_round() }
  pattern = make(picture, black_and_white(), min_run: min_run)
  expect (pattern.counts[1] * 100 - shade * 2400).abs() <= 2 * 2400
  for row in chart(pattern) {
    expect row.bytes.chunks_by(item => item).all(run => run.size >= min_run)
  }
}

test "a row is listed as runs, with gaps for its masked cells" {
  var picture = Picture.from_rows([[0, 0, 0, 0, 0, 0], [0, 0, 100, 100, 100, 100]])
  picture.mask((x, _) => x == 3)
  pattern = make(picture, black_and_white())
  expect pattern.runs(1).map(run => (run.item, run.x, run.length))
    == [('#', 0, 2), ('.', 2, 1), ('.', 4, 2)]
  expect pattern.runs(each(-1, 2)).is_empty()
}

test "while one item is unlimited, scarce ones never leave a short run" {
  for width in 3..=9 {
    for gray in 0..=20 {
      pattern = make(one_shade(width, 3, 40), three_grays(4, gray, none), min_run: 3)
      for y in 0..3 { expect pattern.runs(y).all(run => run.length >= 3) }
    }
  }
}

test "an item that's used up later has whole runs until then" {
  pattern = make(one_shade(9, 4, 50), three_grays(13, 10, 13), min_run: 3)
  expect pattern.counts == [13, 10, 13]
  for y in 0..3 { expect pattern.runs(y).all(run => run.length >= 3) }
}

test "a run is only short where an item has just run out, and the rest nearly have" (seed: u64) {
  var rng = random.new(seed)
  job = each(any_job(edit rng), any_pinned_job(edit rng), any_round_job(edit rng))
  choices = job.pattern().choices
  var start = 0, may_be_short = true
  for cell, choice in choices {
    goes_on = choice is not none
      and (cell + 1) % job.width != 0
      and choices[cell + 1] is not none
      and not job.sealed_right[cell]
      and job.pins[cell..cell + 2].all(pin => pin is none)
    if goes_on and choices[cell + 1] == choice { continue }

    left = List.filled_by(job.stocks.size, item => {
      (job.spare()[item] else 1000) - job.uses(choices[..cell + 1], item)
    })

    // A short run either ends with its item, or fills what's left of a stretch.
    runs_out = choice is some(item) and left[item] == 0 and left.all(n => n < 2 * job.min_run - 1)
    if cell + 1 - start < job.min_run {
      expect if goes_on { runs_out } else { may_be_short }
    }

    (start, may_be_short) = (cell + 1, not goes_on or runs_out)
  }
}
