// Why nothing outside a sealed area makes a difference inside it, when there are no limits.

import ./containment { share_stays_on_one_side }
import ./diffusion { Diffusion, can_reach, moved, new_run_length, room_from, run_length }
import ./picture { Picture }
import ./rules { has_no_leak_at, is_in, stretch_goes_on, is_sealed_off, output_shade }

// The pictures are both flat or both in the round. They have the same seals, which close off the
// area, and the same shades, masks and pins in it.
pub spec fn differ_only_outside(one: Picture, other: Picture, area: [Bool]) -> Bool {
  one.width == other.width
    and one.height == other.height
    and one.is_round == other.is_round
    and (not one.is_round
      or every y in 0..one.height { one.is_sealed_at_join(y) == other.is_sealed_at_join(y) })
    and is_sealed_off(one, area)
    and agree_in(area, one.shades, other.shades)
    and (every cell in 0..one.shades.size {
      if is_in(area, cell) { one.pin_of(cell) == other.pin_of(cell) }
    })
    and every y in 0..one.height {
      every x in 0..one.width {
        one.is_sealed_right_of(x, y) == other.is_sealed_right_of(x, y)
          and one.is_sealed_below(x, y) == other.is_sealed_below(x, y)
      }
    }
}

pub spec fn agree_in<T: Exact>(area: [Bool], one: [T], other: [T]) -> Bool {
  one.size == other.size and every cell in 0..one.size {
    if is_in(area, cell) { identical(one[cell], other[cell]) }
  }
}

// Two sweeps, and the choices that each has made so far.
pub spec data Twins {
  a: Diffusion,
  b: Diffusion,
  area: List<Bool>,
  ours: List<Size?>,
  theirs: List<Size?>,
}

// They're at the same cell, and were given the same things inside the area.
pub spec fn Twins.start_alike(self) -> Bool {
  differ_only_outside(@a.picture, @b.picture, @area)
    and agree_in(@area, @a.targets, @b.targets)
    and identical(@a.kernel, @b.kernel)
    and @a.levels == @b.levels
    and @a.write_offs.is_empty()
    and @b.write_offs.is_empty()
    and @a.error_limit is none
    and @b.error_limit is none
    and @ours.size == @theirs.size
    and @ours.size <= @a.picture.shades.size
}

// Inside the area, they've chosen the same items and hold the same errors.
pub spec fn Twins.agree(self) -> Bool {
  agree_in(@area, @ours, @theirs) and every cell in 0..@a.picture.shades.size { @hold_alike(cell) }
}

pub spec fn Twins.hold_alike(self, cell: Int) -> Bool {
  not is_in(@area, cell) or @a.held(@ours, cell) == @b.held(@theirs, cell)
}

spec fn Twins.earlier(self) -> Twins {
  Twins {
    ..self,
    ours: @ours[..max(@ours.size - 1, 0)],
    theirs: @theirs[..max(@theirs.size - 1, 0)],
  }
}

// Goes through the cells in order. One in the area sees the same errors in both pictures, so it
// gets the same item and passes on the same error. One outside the area passes nothing into it.
pub proof fn sweeps_agree(twins: Twins, min_run: Int) {
  require twins.start_alike() and min_run >= 1
  require twins.a.picks(twins.ours, min_run) and twins.b.picks(twins.theirs, min_run)
  decreases twins.ours.size
  claim twins.agree()

  if not twins.ours.is_empty() {
    last = twins.ours.size - 1
    sweeps_agree(twins.earlier(), min_run)
    if is_in(twins.area, last) {
      choices_agree(twins.earlier(), twins.ours[last], twins.theirs[last], min_run)
    }

    prove every cell in 0..twins.a.picture.shades.size { twins.hold_alike(cell) } by {
      if is_in(twins.area, cell) { errors_agree(twins, cell) }
    }
  }
}

proof fn choices_agree(twins: Twins, ours: Size?, theirs: Size?, min_run: Int) {
  spec cell = twins.ours.size

  require twins.start_alike() and twins.agree()
  require cell < twins.a.picture.shades.size and is_in(twins.area, cell) and min_run >= 1
  require twins.a.is_next(twins.ours, ours, min_run)
  require twins.b.is_next(twins.theirs, theirs, min_run)

  claim ours == theirs

  (one, other) = (twins.a.picture, twins.b.picture)
  stretches_agree(one, other, twins.area, cell - 1)
  rooms_agree(one, other, twins.area, cell)
  if stretch_goes_on(one, cell - 1) { run_lengths_agree(twins) }

  // A choice looks at the cell itself.
  wants_agree(twins, 1)

  // It also looks ahead, but only within its stretch, which is in the area.
  wants_agree(twins, new_run_length(room_from(one, cell), min_run))
}

proof fn stretches_agree(one: Picture, other: Picture, area: [Bool], cell: Int) {
  require differ_only_outside(one, other, area) and (is_in(area, cell) or is_in(area, cell + 1))
  claim stretch_goes_on(one, cell) == stretch_goes_on(other, cell)
  claim if stretch_goes_on(one, cell) { is_in(area, cell) and is_in(area, cell + 1) }

  if 0 <= cell < one.shades.size {
    (x, y) = (cell % one.width, cell / one.width)
    prove has_no_leak_at(one, area, x, y)
  }
}

proof fn rooms_agree(one: Picture, other: Picture, area: [Bool], cell: Int) {
  spec room = room_from(one, cell)

  require differ_only_outside(one, other, area) and is_in(area, cell) and cell < one.shades.size
  decreases one.shades.size - cell

  claim room == room_from(other, cell) and cell + room <= one.shades.size
  claim every ahead in cell..cell + room { is_in(area, ahead) }

  stretches_agree(one, other, area, cell)
  if stretch_goes_on(one, cell) { rooms_agree(one, other, area, cell + 1) }
}

proof fn run_lengths_agree(twins: Twins) {
  spec last = twins.ours.size - 1

  require twins.start_alike() and agree_in(twins.area, twins.ours, twins.theirs)
  require is_in(twins.area, last)
  decreases twins.ours.size

  claim run_length(twins.a.picture, twins.ours) == run_length(twins.b.picture, twins.theirs)

  stretches_agree(twins.a.picture, twins.b.picture, twins.area, last - 1)
  if stretch_goes_on(twins.a.picture, last - 1) { run_lengths_agree(twins.earlier()) }
}

proof fn wants_agree(twins: Twins, count: Int) {
  spec next = twins.ours.size

  require twins.start_alike() and twins.agree() and next + count <= twins.a.picture.shades.size
  require every cell in next..next + count { is_in(twins.area, cell) }
  decreases count

  claim twins.a.wanted(twins.ours, count) == twins.b.wanted(twins.theirs, count)

  if count > 0 { wants_agree(twins, count - 1) }
}

proof fn errors_agree(twins: Twins, cell: Int) {
  spec giver = twins.ours.size - 1

  require twins.start_alike() and giver >= 0 and twins.earlier().agree()
  require agree_in(twins.area, twins.ours, twins.theirs)
  require is_in(twins.area, cell) and cell < twins.a.picture.shades.size

  claim twins.hold_alike(cell)

  ours = twins.a.wanted(twins.ours[..giver], 1) - output_shade(twins.ours[giver], twins.a.levels)
  theirs =
    twins.b.wanted(twins.theirs[..giver], 1) - output_shade(twins.theirs[giver], twins.b.levels)
  shares_agree(twins, giver, ours, theirs, twins.a.kernel.shares.size, cell)
}

// `ours` and `theirs` are the giver's errors.
proof fn shares_agree(twins: Twins, giver: Int, ours: Int, theirs: Int, count: Int, cell: Int) {
  spec gained = moved(twins.a.picture, twins.a.kernel, giver, ours, count, cell)

  require twins.start_alike() and is_in(twins.area, cell) and 0 <= giver < twins.ours.size
  require if is_in(twins.area, giver) { ours == theirs }
  decreases count

  claim gained == moved(twins.b.picture, twins.b.kernel, giver, theirs, count, cell)
  claim is_in(twins.area, giver) or gained == 0

  if 0 < count <= twins.a.kernel.shares.size {
    shares_agree(twins, giver, ours, theirs, count - 1, cell)
    share = twins.a.kernel.shares[count - 1]
    (x, y) = (giver % twins.a.picture.width, giver / twins.a.picture.width)
    reaches_agree(twins, x, y, x + share.right, y + share.down)
  }
}

proof fn reaches_agree(twins: Twins, x: Int, y: Int, to_x: Int, to_y: Int) {
  spec width = twins.a.picture.width
  spec ours = can_reach(twins.a.picture, x, y, to_x, to_y)
  spec theirs = can_reach(twins.b.picture, x, y, to_x, to_y)

  require differ_only_outside(twins.a.picture, twins.b.picture, twins.area) and y <= to_y

  claim if is_in(twins.area, y * width + x) { ours == theirs }
  claim if ours or theirs {
    is_in(twins.area, to_y * width + to_x) == is_in(twins.area, y * width + x)
  }

  if ours {
    share_stays_on_one_side(twins.a.picture, twins.area, x, y, to_x, to_y)
  }

  if theirs {
    share_stays_on_one_side(twins.b.picture, twins.area, x, y, to_x, to_y)
  }
}
