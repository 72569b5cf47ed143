// Making a pattern again with rows kept: first with nothing else changed, and then after a recount.

import dither { Kernel, Pattern, Picture, Pin, make }
import random
import ./helpers {
  black_and_white, chart, halves, in_round, keep_rows, limited, one_shade, three_grays,
}
import ./jobs { Job, any_job, any_pinned_job, any_round_job }

fn hat() -> Picture { in_round(halves(60, 60, 100, 0)) }

fn expect_same<Item: Owned>(one: Pattern<Item>, other: Pattern<Item>) {
  expect one.choices == other.choices
  expect one.counts == other.counts
  expect one.leftovers == other.leftovers and one.leftover == other.leftover
}

test "keeping rows as they came out gives the same pattern" {
  (picture, palette, rows) = each(
    (one_shade(8, 100, 90), limited(none, 120), 97),
    (halves(8, 100, 90, 0), three_grays(none, none, 100), 50),
    (hat(), three_grays(none, none, 40), 30),
  )
  (kernel, min_run) = (each(Kernel.floyd_steinberg(), Kernel.jarvis()), each(1, 3))
  first = make(picture, palette, kernel, min_run)
  var kept = copy picture
  keep_rows(edit kept, first, rows)
  expect_same(make(kept, palette, kernel, min_run), first)
}

test "so does keeping more of them after a recount" {
  var picture = one_shade(8, 100, 90)
  keep_rows(edit picture, make(picture, limited(none, 200)), 30)
  recounted = make(picture, limited(none, 120))
  for rows in [31, 60, 97] {
    keep_rows(edit picture, recounted, rows)
    expect_same(make(picture, limited(none, 120)), recounted)
  }
}

test "a picture that's built again needs its rows kept in the order in which they were made" {
  var picture = one_shade(8, 100, 90)
  keep_rows(edit picture, make(picture, limited(none, 200)), 30)
  recounted = make(picture, limited(none, 120))
  expect recounted.counts[1] == 104

  var in_order = one_shade(8, 100, 90)
  keep_rows(edit in_order, recounted, 30)
  in_order.pin_each((x, y) => if 30 <= y < 60 { recounted.choices[y * 8 + x] } else { none }, :kept)
  expect_same(make(in_order, limited(none, 120)), recounted)

  var at_once = one_shade(8, 100, 90)
  keep_rows(edit at_once, recounted, 60)
  afresh = make(at_once, limited(none, 120))
  differs = List.filled_by(800, cell => afresh.choices[cell] != recounted.choices[cell])
  expect afresh.counts[1] == 112 and differs.count(it => it) == 58 and not differs[..480].has(true)
}

fn paint_dots(edit picture: Picture) {
  picture.pin_each((x, y) => if y == 10 and x % 2 == 0 { some(0) } else { none })
}

test "keeping rows that have lettering gives the same pattern, once it's painted again" {
  var picture = one_shade(8, 100, 90)
  paint_dots(edit picture)
  first = make(picture, limited(none, 120))
  expect first.counts[1] == 101
  keep_rows(edit picture, first, 50)
  paint_dots(edit picture)
  expect_same(make(picture, limited(none, 120)), first)
}

test "rows may be kept in pieces, or finished after a pattern was made with part of one" {
  var picture = one_shade(8, 100, 90)
  first = make(picture, limited(none, 120))
  picture.pin_each((x, y) => if y * 8 + x < 404 { first.choices[y * 8 + x] } else { none }, :kept)
  followed = each(first, make(picture, limited(none, 120)))
  for cell in 404..776 {
    picture.pin(cell % 8, cell / 8, try followed.choices[cell], :kept)
  }

  expect_same(make(picture, limited(none, 120)), followed)
}

// Moves some of the stock that no pin needs from one item to another, and adds a little.
fn restock(edit job: Job, edit rng: random.Rng) {
  (from, to) = (rng.below(job.levels.size), rng.below(job.levels.size))
  moved = rng.below((job.spare()[from] else 0) + 1)
  if edit job.stocks[from] is some(stock) { stock -= moved }
  if edit job.stocks[to] is some(stock) { stock += moved + rng.below(3) }
}

// Keeps some rows of a job, several times over, with or without a change of stock between.
fn keep_in_stages(edit rng: random.Rng) {
  var job = if rng.below(2) == 0 { any_job(edit rng) } else { any_round_job(edit rng) }
  var picture = job.picture()
  for _ in 0..4 {
    if rng.below(2) == 0 { restock(edit job, edit rng) }
    made = job.pattern_of(picture)

    // A row that's kept in part may have come out alike in two patterns, so it has no one answer.
    is_kept = job.pins.chunks(job.width)
      .map(row => rng.below(3) == 0 and not row.any(pin => pin?.kind == :kept))

    for cell, choice in made.choices {
      if is_kept[cell / job.width] and job.pins[cell] is none and choice is some(swatch) {
        job.pins[cell] = Pin { swatch, kind: :kept }
      }
    }

    picture.pin_each((x, y) => {
      pin = try job.pin(y * job.width + x)
      if pin.kind is :kept { some(pin.swatch) } else { none }
    }, :kept)

    expect_same(job.pattern_of(picture), made)
  }
}

test "keeping any whole rows as they came out changes nothing, whatever the stock" {
  var rng = random.new(u64(each(0..20)))
  for _ in 0..100 { keep_in_stages(edit rng) }
}

test "nor does it for any seed" (seed: u64) {
  var rng = random.new(seed)
  keep_in_stages(edit rng)
}

test "with no limits, keeping whole rows changes nothing, nor any cells with runs of 1" (
  seed: u64,
) {
  var rng = random.new(seed)
  var job = Job { ..any_pinned_job(edit rng), is_round: each(false, true) }
  job.stocks = job.stocks.map(_ => none)
  is_by_row = each(true, false)
  if not is_by_row { job.min_run = 1 }

  first = job.pattern()
  keeps = List.filled_by(job.shades.size, _ => rng.below(2) == 0)
  for cell, choice in first.choices {
    is_kept = keeps[if is_by_row { cell / job.width } else { cell }]
    if is_kept and job.pins[cell] is none and choice is some(swatch) {
      job.pins[cell] = Pin { swatch, kind: :kept }
    }
  }

  again = job.pattern()
  expect again.choices == first.choices and again.leftovers == first.leftovers
}

test "rows that are kept stay as they were, even after a recount" {
  var picture = Picture.new(60, 40, (x, y) => x + y)
  first = make(picture, three_grays(none, none, none), min_run: 3)
  keep_rows(edit picture, first, 20)
  again = make(picture, three_grays(none, none, none), min_run: 3)
  expect again.choices == first.choices and again.leftovers == first.leftovers

  used = first.choices[..1200].count(choice => choice == 2)
  recounted = make(picture, three_grays(none, none, used), min_run: 3)
  expect recounted.choices[..1200] == first.choices[..1200]
  expect recounted.leftovers[..1200] == first.leftovers[..1200]
  expect first.choices[1200..].has(2) and not recounted.choices[1200..].has(2)
}

test "after a recount, the rest carries on from a row that's kept in part" {
  var picture = one_shade(8, 6, 90)
  first = make(picture, limited(none, 16))
  expect chart(first) == ["##.###.#", ".##.#.##", "#.####.#", "##.#.##.", "#.##.#.#", "##.#####"]
  picture.pin_each((x, y) => if y * 8 + x < 20 { first.choices[y * 8 + x] } else { none }, :kept)
  second = make(picture, limited(none, 12))
  expect chart(second) == ["##.###.#", ".##.#.##", "#.######", "####.#.#", "#.#.###.", "##.#####"]
  expect second.leftover == 3120
}

test "rows that were made with short stock draw no stripe of it below them" {
  (shade, gray) = each((50, some(Size(0))), (0, none))
  (min_run, recount) = (each(1, 3), each(400, 300))
  var picture = one_shade(40, 40, shade)
  if each(false, true) { picture.work_in_round() }
  keep_rows(edit picture, make(picture, three_grays(400, gray, none), min_run: min_run), 20)
  pattern = make(picture, three_grays(recount, gray, none), min_run: min_run)

  // Each band of four rows gets its fifth of what's left, give or take a half.
  left = recount - pattern.choices[..800].count(choice => choice == 0)
  for band in pattern.choices[800..].chunks(160) {
    expect left <= 10 * band.count(choice => choice == 0) <= 3 * left
  }
}

test "after a recount that finds less, a hat gets no ring below the kept rows" {
  var picture = hat()
  first = make(picture, three_grays(none, none, 40))
  keep_rows(edit picture, first, 30)
  used = first.choices[..1800].count(choice => choice == 2)
  recounted = make(picture, three_grays(none, none, Size((used + 40).ceil_div(2))))
  expect used < 39 and recounted.choices[1800..].count(choice => choice != 0) <= 6
}

test "with a stock that's still short, kept rows spill nothing into a plain area below" {
  var rng = random.new(u64(each(0..300)))
  kernel = [Kernel.floyd_steinberg(), Kernel.jarvis(), Kernel.atkinson()][rng.below(3)]
  (width, min_run) = (Size(4 + rng.below(40)), [1, 1, 3][rng.below(3)])
  var picture = halves(width, 40, 76 + rng.below(25), 0)
  if each(false, true) { picture.work_in_round() }
  gray = each(none, some(Size(0)))
  unlimited = make(picture, three_grays(none, gray, none), kernel, min_run)
  bought = Size(rng.below(unlimited.counts[2]))
  first = make(picture, three_grays(none, gray, bought), kernel, min_run)
  keep_rows(edit picture, first, 20)

  used = first.choices[..20 * width].count(choice => choice == 2)
  stock = Size(used + rng.below(bought - used + 1))
  covering = make(picture, three_grays(none, none, none), kernel, min_run).counts
  if stock == bought or (covering[2] <= stock and covering[1] <= (gray else covering[1])) { return }

  // The edge of an area may be a little ragged with any stock.
  recounted = make(picture, three_grays(none, gray, stock), kernel, min_run)
  strays = [unlimited, first, recounted].map(pattern => {
    pattern.choices[20 * width..].count(choice => choice != 0)
  })

  expect strays[2] <= max(strays[0], strays[1]) + 2 * min_run
}

test "after a change, a stock that covers the pattern with no limits gets it, band and all" {
  var picture = one_shade(8, 100, 90)
  first = make(picture, limited(none, 120))

  // There's more white, or less, or a row is only kept in part.
  (kept_cells, white) = each((776, 140), (784, 119), (796, 120))
  picture.pin_each(
    (x, y) => if y * 8 + x < kept_cells { first.choices[y * 8 + x] } else { none },
    :kept,
  )
  unlimited = make(picture, limited(none, none))
  expect unlimited.counts[1] <= white and unlimited.choices[kept_cells..].all(choice => choice == 1)
  expect_same(make(picture, limited(none, Size(white))), unlimited)
}

test "with more stock, the band below such rows can fill the rest, unless they're painted" {
  var picture = one_shade(40, 40, 50)
  if each(false, true) { picture.work_in_round() }
  made = make(picture, limited(0, none))
  keep_rows(edit picture, made, 30)

  // In a flat piece it thins out from the left, where error falls off the side.
  for row in chart(make(picture, black_and_white()))[30..] {
    expect row.ends_with("#".repeat(if picture.is_round { 40 } else { 31 }))
  }

  picture.pin_each((x, y) => if y < 30 { made.choices[y * 40 + x] } else { none })
  expect make(picture, black_and_white()).choices[1200..].count(choice => choice == 0) == 200
}
