// Compares the package with a slow, plain version of all of it, which shares none of its code.

import dither { PinKind }
import random
import ./jobs { Job, any_job, any_pinned_job, any_round_job }

data Outcome { choices: List<Size?>, leftovers: List<i128> }

// An item that has no limit, or else the cell at which each unit of its stock is due.
type Schedule = List<Int>?

// If the whole rows come out the same when they aren't kept, that's the pattern. A job's pins
// are all put in at one time.
fn plain_pattern(job: Job) -> Outcome {
  pins = List.filled_by(job.pins.size, cell => {
    if job.pin(cell)?.kind == :kept and is_in_whole_row(job, cell) { none } else { job.pins[cell] }
  })

  before = planned_afresh(Job { ..job, pins })
  is_as_kept = every cell, choice in before.choices {
    if job.pin(cell) is some(pin) { choice == pin.swatch }
  }

  if is_as_kept { before } else { planned_afresh(job) }
}

fn planned_afresh(given: Job) -> Outcome {
  job = Job { ..given, stocks: given.spare() }
  own = aims(job, job.stocks.map(_ => none))
  ideal = plain_sweep(job, own, own, job.stocks.map(_ => none), Int.max_value())
  if overdrawn(job, ideal).is_empty() { return ideal }

  var pretended = copy job
  loop {
    fitted = fit(pretended, own, ideal)
    outcome = plain_rationing(job, by_turns(pretended, own, fitted), fitted)
    before = copy pretended.stocks
    for (item, stock) in overdrawn(job, ideal) {
      unused = stock - job.uses(outcome.choices, item)
      if unused < stock / 4 + 2 * job.min_run { continue }
      extra = (before[item] else panic("an overdrawn item has no limit")) - stock
      wanted = job.uses(ideal.choices, item)
      pretended.stocks[item] = Size(min(stock + 2 * extra + unused, wanted))
    }

    if pretended.stocks == before { return outcome }
  }
}

fn plain_rationing(job: Job, matched: [Int], fitted: [Int]) -> Outcome {
  var schedules = List<Schedule>.filled(job.levels.size, none)
  levels = job.levels.sorted()
  most = (levels[levels.size - 1] - levels[0]) * job.min_run
  loop {
    trial = plain_sweep(job, matched, fitted, schedules, most)
    scarce = overdrawn(job, trial)
    if scarce.is_empty() { return trial }
    for (item, stock) in scarce {
      cells = List.filled_by(job.shades.size, cell => Int(cell))
      wanted_at = cells.filter(cell => trial.choices[cell] == item and job.pin(cell) is none)
      schedules[item] = List.filled_by(stock, nth => wanted_at[nth * wanted_at.size / stock])
    }
  }
}

// Returns each item that's used beyond its stock, with that stock.
fn overdrawn(job: Job, outcome: Outcome) -> List<(Int, Int)> {
  List
    .filled_by(job.stocks.size, item => (item, job.stocks[item] else job.shades.size))
    .filter(((item, stock)) => job.uses(outcome.choices, item) > stock)
}

// Moves each unpinned cell's own shade toward what the stock can show, but in all no further than
// the ideal pattern's items would have to move. A kept cell moves as if it weren't pinned, but in
// all no further than the items that those cells would then get are from the ones that they have.
fn fit(job: Job, own: [Int], ideal: Outcome) -> List<Int> {
  var unkept = copy job, held = List.filled(job.levels.size, some(Size(0)))
  for cell in 0..own.size {
    if job.pin(cell) is some(pin) and pin.kind is :kept {
      unkept.pins[cell] = none
      if edit unkept.stocks[pin.swatch] is some(stock) { stock += 1 }
      if edit held[pin.swatch] is some(count) { count += 1 }
    }
  }

  unlimited = without_keeping(job, own)
  free = steps(job, own, wishes(job), ideal, job.stocks, none)
  kept = steps(job, own, wishes(unkept), unlimited, held, :kept)
  List.filled_by(own.size, cell => {
    // In a whole row, a kept cell misses its aim by as much as its item with no limits did.
    if job.pin(cell) is some(pin) and pin.kind is :kept and is_in_whole_row(job, cell) {
      return own[cell] + job.levels[pin.swatch] - job.levels[unlimited.choices[cell] else 0]
    }

    own[cell] + free[cell] + kept[cell]
  })
}

fn is_in_whole_row(job: Job, cell: Int) -> Bool {
  first = cell - cell % job.width
  every at in first..first + job.width { job.shades[at] is none or job.pins[at] is not none }
}

// Returns the pattern with no limits and no kept pins.
fn without_keeping(job: Job, own: [Int]) -> Outcome {
  unkept = Job { ..job, pins: job.pins.map(pin => if pin?.kind == :kept { none } else { pin }) }
  plain_sweep(unkept, own, own, job.stocks.map(_ => none), Int.max_value())
}

// Returns the aims of the unpinned cells, if they share the stock among them.
fn wishes(job: Job) -> List<Int> {
  shades = List.filled_by(job.shades.size, cell => {
    if job.pins[cell] is none { job.shades[cell] } else { none }
  })

  aims(Job { ..job, shades }, job.stocks)
}

// Returns how far the cells with this kind of pin move toward `wished`. In all it's no further than
// their items in `outcome` would have to move to suit `stocks`.
fn steps(
  job: Job,
  own: [Int],
  wished: [Int],
  outcome: Outcome,
  stocks: [Size?],
  kind: PinKind?,
) -> List<Int> {
  shown = List.filled_by(own.size, cell => {
    if job.pin(cell)?.kind == kind {
      outcome.choices[cell].map(item => job.levels[item])
    } else {
      none
    }
  })

  swapped = aims(Job { ..job, shades: shown }, stocks)
  var moved = List.filled(own.size, 0)
  for sign in [1, -1] {
    asked = List.filled_by(own.size, cell => {
      if shown[cell] is none { 0 } else { max(sign * (wished[cell] - own[cell]), 0) }
    })

    needed = List.filled_by(own.size, cell => max(sign * (swapped[cell] - (shown[cell] else 0)), 0))
    (total, allowed) = (max(asked.sum(), 1), min(asked.sum(), needed.sum()))
    for cell, edit step in moved {
      step += sign * part(asked[..cell + 1].sum(), allowed, total)
      step -= sign * part(asked[..cell].sum(), allowed, total)
    }
  }

  moved
}

// Returns the shades that items are chosen for. Leaky cells whose shades have moved, or whose items
// are gone by their turn, take turns at the items on either side of their aims.
fn by_turns(job: Job, own: [Int], fitted: [Int]) -> List<Int> {
  ideal = without_keeping(job, own).choices.map(choice => job.levels[choice else 0])
  free = List
    .filled_by(own.size, cell => Int(cell))
    .filter(cell => job.shades[cell] is not none and job.pins[cell] is none)

  // Each cell takes an item from the box in its turn. Those that share a turn see the same box.
  var left = job.stocks.map(stock => stock else Size(job.shades.count(shade => shade is not none)))
  var seen = Map<Int, List<Int>>()
  for cell in free.sorted_by(cell => serving(job, cell)) {
    items = List.filled_by(left.size, item => item).filter(item => left[item] > 0)
    box = items.map(item => job.levels[item])
    if not seen.has(serving(job, cell)) { seen[serving(job, cell)] = box }
    (low, mean, high) = blend(box, own[cell], fitted[cell], ideal[cell])
    is_met = fitted[cell] == own[cell] and box.has(ideal[cell])
    taken = if is_met { ideal[cell] } else { one_of(job, cell, low, mean, high) }
    alike = items.filter(item => job.levels[item] == taken)
    left[alike.min_by(item => job.stocks[item] else own.size) else panic("it's gone")] -= 1
  }

  // One shade in the middle that runs out is left to its schedule.
  rest = List.filled_by(left.size, item => item).filter(item => left[item] > 0)
  is_only_rationed = rest.size + 1 == left.size
    and [job.levels.min(), job.levels.max()].all(end => rest.any(item => job.levels[item] == end))

  // A group goes by what was owed when the first of its cells had to mix.
  var matched = copy fitted, owed = List<(Int, Int)>(), debts = Map<Int, Int>()
  for cell in free.filter(cell => is_leaky(job, cell)) {
    offered = if is_only_rationed { job.levels } else { seen[serving(job, cell)] }
    if fitted[cell] == own[cell] and offered.has(ideal[cell]) { continue }

    (low, mean, high) = blend(offered, own[cell], fitted[cell], ideal[cell])
    group = List.filled_by(cell + 1, at => starts_group(job, at)).count(it => it)
    due = owed.sum(((to, amount)) => if to == own[cell] { amount } else { 0 })
    debt = debts.get_or_insert(group, due)
    matched[cell] = one_of(job, cell, low, mean + debt / (2 * job.min_run), high)
    owed.push((own[cell], mean - matched[cell]))
  }

  matched
}

fn serving(job: Job, cell: Int) -> Int { turn(job, cell, 27_157, 51_109) }

// Returns the offered shades on either side of `aim`, and between them the mean to show. If `aim`
// is a third of the way from `own` to one of them, the mean is a third of the way from `ideal`.
fn blend(offered: [Int], own: Int, aim: Int, ideal: Int) -> (Int, Int, Int) {
  low = offered.filter(level => level <= aim).max() else offered.min() else panic("none is left")
  high = offered.filter(level => level >= aim).min() else low
  if low == high { return (low, low, low) }

  end = if aim < own { low } else { high }
  (left, whole) = ((aim - end).abs(), (own.clamp(low, high) - end).abs())
  (low, end + part(ideal.clamp(low, high) - end, left, whole), high)
}

fn one_of(job: Job, cell: Int, low: Int, mean: Int, high: Int) -> Int {
  if (mean - low) * 65_536 > (high - low) * turn(job, cell, 18_367, 26_863) { high } else { low }
}

fn turn(job: Job, cell: Int, across: Int, down: Int) -> Int {
  row = cell / job.width
  earlier = List.filled_by(cell % job.width, x => starts_group(job, row * job.width + x + 1))
  (earlier.count(it => it) * across + row * down + 32_768) % 65_536
}

// Cells take their turns in groups, each of which is a whole run and leaves room for the next.
fn starts_group(job: Job, cell: Int) -> Bool {
  var before = 0, room = 1
  while stretch_goes_on(job, cell - before - 1) { before += 1 }
  while stretch_goes_on(job, cell + room - 1) { room += 1 }
  before == 0 or (before % job.min_run == 0 and room >= job.min_run)
}

// Whether a cell would keep any of its error, if shares bounced back from the picture's edges.
fn is_leaky(job: Job, cell: Int) -> Bool {
  (x, y) = (cell % job.width, cell / job.width)
  var kept = job.divisor
  for down, row in job.table {
    for column, weight in row {
      right = if down == 0 { column + 1 } else { column - row.size / 2 }
      if job.is_round {
        step = right + down * job.width
        sign = if cell + step < job.shades.size { 1 } else { -1 }
        if step > 0 and comes_round(job, cell, sign * right, sign * down) { kept -= weight }
        continue
      }

      to_x = [x + right, x - right].first_where(at => 0 <= at < job.width) else continue
      to_y = [y + down, y - down].first_where(at => 0 <= at < job.height) else continue
      is_sealed = has_seal(job, min(x, to_x), max(x, to_x), min(y, to_y), max(y, to_y))
      if job.shades[to_y * job.width + to_x] is not none and not is_sealed { kept -= weight }
    }
  }

  kept > 0
}

// Returns the nearest shade to each cell's that the stocks can show. A masked cell's means nothing.
fn aims(job: Job, stocks: [Size?]) -> List<Int> {
  var supply = List<Int>()
  for item, level in job.levels { supply.grow_by(stocks[item] else job.shades.size, level) }

  up = rises(job.shades, supply)
  down = rises(job.shades.map(cell => cell.map(shade => -shade)), supply.map(level => -level))
  List.filled_by(job.shades.size, cell => (job.shades[cell] else 0) + up[cell] - down[cell])
}

// Every number up to `jobs.most_cells` divides this, which makes every mean a whole number.
const unit: i128 = 144_403_552_893_600

// Pairs the darkest cells with the darkest items, and smooths the differences by the textbook's
// "min-max" formula, so that no cell rises further than a darker one.
fn rises(shades: [Int?], supply: [Int]) -> List<Int> {
  (cells, items) = (shades.filter_map(shade => shade).sorted(), supply.sorted())
  var totals: List<Int> = [0]
  for at, shade in cells { totals.push(totals[at] + items[at] - shade) }

  var earlier = List<i128>()
  shades.map(cell => {
    at = cells.find(cell else return 0) else panic("a shade is missing")
    var rise = i128.max_value()
    for first in 0..=at {
      var most: i128 = 0
      for end in at + 1..=cells.size {
        most = max(most, unit * (totals[end] - totals[first]) / (end - first))
      }

      rise = min(rise, most)
    }

    // Cells with the same rise take turns to round up.
    turn = earlier.count(other => other == rise)
    earlier.push(rise)
    Int(rise * (turn + 1) / unit - rise * turn / unit)
  })
}

// Items are chosen for `matched`, and errors are measured from `aimed`. No cell passes on more than
// `most`.
fn plain_sweep(
  job: Job,
  matched: [Int],
  aimed: [Int],
  schedules: [Schedule],
  most: Int,
) -> Outcome {
  var choices = List<Size?>(), wanted = copy matched
  var leftovers = List.filled(job.shades.size, i128(0))
  for cell, input in job.shades {
    shade = input else {
      choices.push(none)
      continue
    }

    item =
      job.pin(cell).map(pin => Size(pin.swatch)) else plain_choice(job, choices, wanted, schedules)
    choices.push(item)
    leftovers[cell] += shade - job.levels[item]
    var error = wanted[cell] - matched[cell]
    if job.pin(cell)?.kind != :painted { error += aimed[cell] - job.levels[item] }
    for (to, amount) in shares(job, cell, error.clamp(-most, most)) {
      wanted[to] += amount
      leftovers[to] += amount
      leftovers[cell] -= amount
    }
  }

  Outcome { choices, leftovers }
}

fn stretch_goes_on(job: Job, cell: Int) -> Bool {
  cell >= 0
    and cell % job.width + 1 < job.width
    and not job.sealed_right[cell]
    and job.shades[cell..cell + 2].all(shade => shade is not none)
    and job.pins[cell..cell + 2].all(pin => pin is none)
}

// Chooses for the cell after `choices`.
fn plain_choice(job: Job, choices: [Size?], wanted: [Int], schedules: [Schedule]) -> Size {
  cell = choices.size
  current = if stretch_goes_on(job, cell - 1) { choices[cell - 1] } else { none }
  var room = 1, length = 0
  while stretch_goes_on(job, cell + room - 1) { room += 1 }
  while stretch_goes_on(job, cell - length - 1) and choices[cell - length - 1] == current {
    length += 1
  }

  // Each item that's left is listed with what counts against it, worst first.
  ahead = wanted[cell..cell + if room >= 2 * job.min_run { job.min_run } else { room }]
  var options = List<((Bool, Bool, Int), Size)>()
  for item, level in job.levels {
    used = job.uses(choices, item)
    due_at = if schedules[item] is some(schedule) {
      copy schedule[used..]
    } else {
      List.filled(room, 0)
    }

    if due_at.is_empty() { continue }
    if item == current and (length < job.min_run or room < job.min_run) { return item }

    var needed = if item == current { 1 } else { Int(job.min_run) }
    if needed + job.min_run > room { needed = room }
    miss = ahead.sum(shade => shade - level).abs()
    options.push(((due_at.size < needed, due_at[0] > cell, miss), item))
  }

  (_, best) = options.min() else panic("no item is left")
  if room <= job.min_run { return best }
  for ((is_short, is_early, _), item) in options {
    is_nearer = (ahead[0] - job.levels[item]).abs() < (ahead[0] - job.levels[best]).abs()
    if item == current and is_nearer and not is_short and not is_early { return item }
  }

  best
}

// Returns each cell that gets some of a cell's error, and how much.
fn shares(job: Job, cell: Int, error: Int) -> List<(Int, Int)> {
  (x, y) = (cell % job.width, cell / job.width)
  var shares = List<(Int, Int)>(), total = 0
  for down, row in job.table {
    for column, weight in row {
      before = part(error, total, job.divisor)
      total += weight
      (to_x, to_y) = (x + if down == 0 { column + 1 } else { column - row.size / 2 }, y + down)
      if job.is_round {
        step = to_x - x + down * job.width
        if step > 0 and comes_round(job, cell, to_x - x, down) {
          shares.push((cell + step, part(error, total, job.divisor) - before))
        }

        continue
      }

      if not (0 <= to_x < job.width and to_y < job.height) { continue }

      to = to_y * job.width + to_x
      if job.shades[to] is none or has_seal(job, min(x, to_x), max(x, to_x), y, to_y) { continue }
      shares.push((to, part(error, total, job.divisor) - before))
    }
  }

  shares
}

fn part(error: Int, weight: Int, divisor: Int) -> Int {
  error.sign() * ((2 * error.abs() * weight + divisor) / (2 * divisor))
}

fn has_seal(job: Job, left: Int, right: Int, top: Int, bottom: Int) -> Bool {
  for y in top..=bottom {
    row = y * job.width
    if job.sealed_right[row + left..row + right].has(true) { return true }
    if y < bottom and job.sealed_below[row + left..row + right + 1].has(true) { return true }
  }

  false
}

// Whether there's a cell that far along the spiral, with no seal in the way.
fn comes_round(job: Job, cell: Int, right: Int, down: Int) -> Bool {
  to = cell + right + down * job.width
  if not (0 <= to < job.shades.size) or job.shades[to] is none { return false }
  if job.height == 1 and job.sealed_right[min(cell, to)..max(cell, to)].has(true) { return false }

  corner = cell + min(right, 0) + min(down, 0) * job.width
  for row in 0..=down.abs() {
    for column in 0..=right.abs() {
      at = corner + column + row * job.width
      if not (0 <= at < job.shades.size) { continue }
      is_line_at_join =
        (at + 1) % job.width == 0 and job.sealed_below[at] and job.sealed_below[at + 1 - job.width]
      if column < right.abs() and (job.sealed_right[at] or is_line_at_join) { return false }
      if row < down.abs() and job.sealed_below[at] { return false }
    }
  }

  true
}

fn compare(seed: u64, pairs: Int) {
  var rng = random.new(seed)
  for _ in 0..pairs {
    for job in [any_job(edit rng), any_pinned_job(edit rng)] { expect_plain(job) }
  }
}

fn expect_plain(job: Job) {
  (pattern, plain) = (job.pattern(), plain_pattern(job))
  expect pattern.choices == plain.choices
  expect pattern.leftovers == plain.leftovers
}

test "two thousand jobs come out as they do in the plain version" { compare(u64(each(0..20)), 50) }

test "any job comes out as it does in the plain version" (seed: u64) { compare(seed, 2) }

test "two thousand jobs in the round come out as they do in the plain version" {
  var rng = random.new(u64(each(0..20)))
  for _ in 0..100 { expect_plain(any_round_job(edit rng)) }
}

test "any job in the round comes out as it does in the plain version" (seed: u64) {
  var rng = random.new(seed)
  for _ in 0..4 { expect_plain(any_round_job(edit rng)) }
}
