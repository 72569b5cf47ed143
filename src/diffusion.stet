// Error diffusion, defined cell by cell for the claims to use. It reads the picture and the table,
// but shares no code with the sweep that it describes.

import ./kernel { Kernel }
import ./picture { Picture }
import ./rules { has_open_way, stretch_goes_on, pinned_to }
import ./tone { Aims }

// What one sweep works from. `targets`, `write_offs` and `error_limit` are those of its Aims.
pub spec data Diffusion {
  picture: Picture,
  kernel: Kernel,
  targets: List<Int?>,
  levels: List<Int>,
  write_offs: List<Int>,
  error_limit: Int?,
}

pub spec fn Diffusion.ideal(picture: Picture, kernel: Kernel, levels: [Int]) -> Diffusion {
  Diffusion {
    picture,
    kernel,
    targets: ideal_targets(picture, levels),
    levels,
    write_offs: [],
    error_limit: none,
  }
}

pub spec fn Diffusion.aiming(
  picture: Picture,
  kernel: Kernel,
  levels: [Int],
  aims: Aims,
) -> Diffusion {
  Diffusion {
    picture,
    kernel,
    targets: aims.targets,
    levels,
    write_offs: aims.write_offs,
    error_limit: aims.error_limit,
  }
}

// With no limits, a cell aims for its own shade, or the nearest that's in the palette's range. A
// painted one aims for its swatch, so that all it passes on is the error that was carried to it.
pub spec fn ideal_target(picture: Picture, levels: [Int], cell: Int) -> Int? {
  if not (0 <= cell < picture.shades.size) { return none }
  if picture.pin_of(cell) is some(pin) and pin.kind is :painted { return levels.get(pin.swatch) }
  clamped(picture.shades[cell], levels)
}

pub spec fn ideal_targets(picture: Picture, levels: [Int]) -> [Int?] {
  range_list(0, picture.shades.size).map(cell => ideal_target(picture, levels, cell))
}

pub spec fn clamped(cell: Int?, levels: [Int]) -> Int? {
  shade = try cell
  if levels.size == 0 { return shade }
  min(max(shade, furthest(levels, -1)), furthest(levels, 1))
}

// The lightest of the levels, or with a `sign` of -1 the darkest. A list's own `min` and `max` are
// ordinary code, and a caller's release can't prove that they accept a proof's list.
pub spec fn furthest(levels: [Int], sign: Int) -> Int {
  claim levels.size == 0 or any level in levels { level == result }
  claim every level in levels {
    if sign < 0 { result <= level } else { level <= result }
  }

  if levels.size == 0 { return 0 }
  last = levels[levels.size - 1]
  if levels.size == 1 { return last }
  rival = furthest(levels[..levels.size - 1], sign)
  if sign < 0 { min(rival, last) } else { max(rival, last) }
}

// The error that a cell holds after these choices: what's been carried to it, plus its own
// difference once it's been chosen, less what it passed on.
pub spec fn Diffusion.held(self, choices: [Size?], cell: Int) -> Int {
  decreases choices.size

  if choices.is_empty() { return 0 }
  giver = choices.size - 1
  before = @held(choices[..giver], cell)
  item = choices[giver] else return before
  level = @levels.get(item) else 0
  error = @passed_on(giver, shade_of(@targets, giver) + @held(choices[..giver], giver) - level)
  own = if cell == giver { shade_of(@picture.shades, cell) - level } else { 0 }
  before + own + moved(@picture, @kernel, giver, error, @kernel.shares.size, cell)
}

// The part of a cell's error that's shared by the table.
pub spec fn Diffusion.passed_on(self, cell: Int, missed_by: Int) -> Int {
  error = missed_by + (@write_offs.get(cell) else 0)
  limit = @error_limit else return error
  min(max(error, -limit), limit)
}

// Each cell's leftover is just what it holds at the end.
pub spec fn Diffusion.leaves(self, choices: [Size?], leftovers: [i128]) -> Bool {
  every cell, leftover in leftovers { leftover == @held(choices, cell) }
}

pub spec fn shade_of(shades: [Int?], cell: Int) -> Int {
  if 0 <= cell < shades.size { shades[cell] else 0 } else { 0 }
}

// What a cell gains or loses by the first `count` shares of the giver's error.
pub spec fn moved(
  picture: Picture,
  kernel: Kernel,
  giver: Int,
  error: Int,
  count: Int,
  cell: Int,
) -> Int {
  decreases count

  if not (0 < count <= kernel.shares.size) or picture.width == 0 { return 0 }
  share = kernel.shares[count - 1]
  (x, y) = (giver % picture.width, giver / picture.width)
  amount = kernel.part(error, count) - kernel.part(error, count - 1)
  moved(picture, kernel, giver, error, count - 1, cell)
    + gain(picture, x, y, x + share.right, y + share.down, amount, cell)
}

// What a cell gains or loses by one share. A share that is stopped moves nothing.
pub spec fn gain(
  picture: Picture,
  x: Int,
  y: Int,
  to_x: Int,
  to_y: Int,
  amount: Int,
  cell: Int,
) -> Int {
  if not can_reach(picture, x, y, to_x, to_y) { return 0 }
  gets = if cell == to_y * picture.width + to_x { amount } else { 0 }
  gives = if cell == y * picture.width + x { amount } else { 0 }
  gets - gives
}

// A share is delivered if its cell is there to take it, and no edge is sealed inside the rectangle
// that has the two cells at its corners.
pub spec fn can_reach(picture: Picture, x: Int, y: Int, to_x: Int, to_y: Int) -> Bool {
  if picture.is_round { return can_reach_around(picture, x, y, to_x, to_y) }

  (left, right, top, bottom) = (min(x, to_x), max(x, to_x), min(y, to_y), max(y, to_y))
  0 <= left
    and right < picture.width
    and 0 <= top
    and bottom < picture.height
    and picture.shade_at(to_x, to_y) is not none
    and (every row in top..=bottom {
      every column in left..right { not picture.is_sealed_right_of(column, row) }
    })
    and (every row in top..bottom {
      every column in left..=right { not picture.is_sealed_below(column, row) }
    })
}

// In the round, a share for the cell `a` to the right and `b` down goes `a + b * width` cells on,
// if that's a later cell and isn't masked.
pub spec fn can_reach_around(picture: Picture, x: Int, y: Int, to_x: Int, to_y: Int) -> Bool {
  (from, to) = (y * picture.width + x, to_y * picture.width + to_x)
  0 <= from < to < picture.shades.size
    and picture.shades[to] is not none
    and has_open_way(picture, x, y, to_x, to_y)
}

// Each of these choices is the one that's made when there are no limits.
pub spec fn Diffusion.picks(self, choices: [Size?], min_run: Int) -> Bool {
  if choices.is_empty() { return true }
  earlier = choices[..choices.size - 1]
  @picks(earlier, min_run) and @is_next(earlier, choices[earlier.size], min_run)
}

// A run goes on until it's whole and there's room for another. Then the next item is the best for
// the cells that it would have to cover. A change can only be put off if there'll still be room.
pub spec fn Diffusion.is_next(self, earlier: [Size?], choice: Size?, min_run: Int) -> Bool {
  cell = earlier.size
  if cell >= @picture.shades.size or @picture.shades[cell] is none { return choice is none }
  item = choice else return false
  if pinned_to(@picture, cell) is some(swatch) { return item == swatch }
  current = if stretch_goes_on(@picture, cell - 1) { earlier[cell - 1] } else { none }
  room = room_from(@picture, cell)
  if current is not none and (run_length(@picture, earlier) < min_run or room < min_run) {
    return item == current
  }

  ahead = new_run_length(room, min_run)
  may_stay = if room > min_run { current } else { none }
  item == best_item(@levels, @wanted(earlier, 1), @wanted(earlier, ahead), ahead, may_stay)
}

// Where there's no room for two runs, one has to fill it all.
pub spec fn new_run_length(room: Int, min_run: Int) -> Int {
  if room < 2 * min_run { room } else { min_run }
}

// No cell is overlooked at the end of a stretch. If a choice is free, and leaves no room for a
// later run, then no other item is a better match for all of the cells that are left.
pub proof fn last_choice_suits_the_rest(
  diffusion: Diffusion,
  earlier: [Size?],
  item: Size,
  min_run: Int,
) {
  spec cell = earlier.size
  spec current = if stretch_goes_on(diffusion.picture, cell - 1) { earlier[cell - 1] } else { none }
  spec room = room_from(diffusion.picture, cell)
  spec total = diffusion.wanted(earlier, room)

  require min_run >= 1 and diffusion.is_next(earlier, item, min_run)
  require pinned_to(diffusion.picture, cell) is none
  require current is none or (run_length(diffusion.picture, earlier) >= min_run and room >= min_run)
  require room - (if item == current { 1 } else { min_run }) < min_run

  claim every other in 0..diffusion.levels.size {
    miss(diffusion.levels, item, total, room) <= miss(diffusion.levels, other, total, room)
  }
}

// The total shade that the next `count` cells want, with the error that's been carried to them.
pub spec fn Diffusion.wanted(self, choices: [Size?], count: Int) -> Int {
  decreases count

  if count <= 0 { return 0 }
  cell = choices.size + count - 1
  @wanted(choices, count - 1) + shade_of(@targets, cell) + @held(choices, cell)
}

// This is the item that's nearest to the cells' mean, unless the current one is nearer to the
// first.
pub spec fn best_item(levels: [Int], first: Int, total: Int, cells: Int, current: Size?) -> Int {
  nearest = nearest_item(levels, total, cells)
  item = current else return nearest
  if miss(levels, item, first, 1) < miss(levels, nearest, first, 1) { item } else { nearest }
}

// A tie goes to the earlier item.
pub spec fn nearest_item(levels: [Int], total: Int, cells: Int) -> Int {
  claim 0 <= result < max(levels.size, 1)
  claim every other in 0..levels.size {
    miss(levels, result, total, cells) <= miss(levels, other, total, cells)
  }

  if levels.size <= 1 { return 0 }
  last = levels.size - 1
  rival = nearest_item(levels[..last], total, cells)
  if miss(levels, last, total, cells) < miss(levels, rival, total, cells) { last } else { rival }
}

pub spec fn miss(levels: [Int], item: Int, total: Int, cells: Int) -> Int {
  if 0 <= item < levels.size { (total - levels[item] * cells).abs() } else { 0 }
}

// The length of the run that these choices end with.
pub spec fn run_length(picture: Picture, choices: [Size?]) -> Int {
  last = choices.size - 1
  goes_on = stretch_goes_on(picture, last - 1) and choices[last - 1] == choices[last]
  if goes_on { 1 + run_length(picture, choices[..last]) } else { 1 }
}

// The number of cells from this one to the next mask, pin, seal or end of the row.
pub spec fn room_from(picture: Picture, cell: Int) -> Int {
  decreases picture.shades.size - cell
  claim result >= 1

  if stretch_goes_on(picture, cell) { 1 + room_from(picture, cell + 1) } else { 1 }
}
