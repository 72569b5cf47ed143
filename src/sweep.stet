// One pass over a picture, which chooses an item for each cell in reading order.

import ./carry
import ./choose { Place, CurrentRun, RunLength, Shelf }
import ./diffusion { Diffusion, room_from, run_length }
import ./kernel { Kernel }
import ./picture { Picture }
import ./ration { Ration }
import ./rules {
  are_free_counts_of, follows_pins, free_before, free_count, difference_in, ends_whole_run,
  error_in, fills, has_room, input_total, stretch_goes_on, is_sealed_off, keeps_runs, output_total,
  suits,
}
import ./tone { Aims }

// A pattern whose items are positions in the palette. Its counts leave out the pinned cells, whose
// stock has been set aside.
pub data Draft { choices: List<Size?>, counts: List<Size>, leftovers: List<i128> }

// The draft fills the picture, its counts are right, and it balances, overall and in sealed areas.
pub spec fn Draft.accounts_for(self, picture: Picture, levels: [Int]) -> Bool {
  fills(picture, @choices, levels.size)
    and @counts.size == levels.size
    and follows_pins(picture, @choices)
    and are_free_counts_of(@counts, picture, @choices)
    and @counts.sum() == free_count(picture)
    and @leftovers.size == picture.shades.size
    and input_total(picture.shades) == output_total(@choices, levels) + @leftovers.sum()
    and every area: List<Bool> {
      if is_sealed_off(picture, area) {
        difference_in(area, picture.shades, @choices, levels) == error_in(area, @leftovers)
      }
    }
}

// Returns the unpinned cells that have this item.
pub fn Draft.cells_with(self, picture: Picture, item: Size) -> List<Size> {
  var cells = List<Size>()
  for cell, choice in @choices {
    if choice == item and picture.pin_of(cell) is none { cells.push(cell) }
  }

  cells
}

// `levels` has the shade of each item. Only the unpinned cells draw on the rations.
pub fn sweep(
  picture: Picture,
  aims: Aims,
  levels: [Int],
  rations: [Ration],
  kernel: Kernel,
  min_run: RunLength,
) -> Draft {
  require rations.size == levels.size
  proved require rations.sum(ration => ration.limit) >= free_count(picture)
  claim result.accounts_for(picture, levels)
  claim every item, count in result.counts { count <= rations[item].limit }

  spec diffusion = Diffusion.aiming(picture, kernel, levels, aims)
  claim diffusion.leaves(result.choices, result.leftovers)

  spec is_unlimited = every ration in rations {
    ration.limit >= picture.items_needed() and ration.releases.is_empty()
  }

  claim if is_unlimited { diffusion.picks(result.choices, min_run) }

  spec limits = rations.map(ration => ration.limit)
  claim keeps_runs(picture, result.choices, limits, min_run)

  var choices = List<Size?>(), counts = List.filled(levels.size, Size(0))
  var run: CurrentRun? = none, stretch_end: Size = 0, wanted = List<i128>()

  // A cell holds the error that's carried to it, and after its turn, whatever it didn't pass on.
  var errors = List.filled(picture.shades.size, i128(0))
  for cell, input in picture.shades {
    invariant choices.size == cell and are_free_counts_of(counts, picture, choices)
    invariant follows_pins(picture, choices)
    invariant every item, count in counts { count <= rations[item].limit }
    invariant counts.sum() == free_before(picture, cell)
    invariant counts.sum() <= picture.shades[..cell].count(shade => shade is not none)
    invariant every done, choice in choices { suits(picture.shades[done], choice, levels.size) }
    invariant input_total(picture.shades[..cell]) == output_total(choices, levels) + errors.sum()
    invariant every area: List<Bool> {
      if is_sealed_off(picture, area) {
        difference_in(area, picture.shades, choices, levels) == error_in(area, errors)
      }
    }

    invariant diffusion.leaves(choices, errors)
    invariant if is_unlimited { diffusion.picks(choices, min_run) }
    invariant if cell < stretch_end {
      run is some(current) and current.length == run_length(picture, choices)
    }

    // The runs so far keep the minimum, and `run` and `stretch_end` describe the one in progress.
    invariant keeps_runs(picture, choices, limits, min_run)
    invariant stretch_end <= picture.shades.size
      and not stretch_goes_on(picture, max(cell, stretch_end) - 1)
    invariant if cell < stretch_end {
      run is some(current)
        and 1 <= current.length <= cell
        and choices[cell - 1] == current.item
        and ends_whole_run(picture, choices, cell - 1, current.length)
        and has_room(picture, cell - 1, stretch_end - cell + 1)
    }

    // The run in progress can be finished, unless no item had enough for one when it was chosen.
    invariant if cell < stretch_end and run is some(current) {
      room = stretch_end - cell
      enough = if room >= 2 * min_run - 1 { min_run } else { 2 * min_run - 1 }
      limits[current.item] - counts[current.item] >= still_owed(current.length, room, min_run)
        or every item, limit in limits {
          limit < picture.items_needed() and limit - counts[item] < enough
        }
    }

    shade = input else {
      choices.push(none)
      continue
    }

    if cell >= stretch_end { (run, stretch_end) = (none, end_of_stretch(picture, cell)) }
    place = Place { cell, room: stretch_end - cell, run, min_run }
    shelf = Shelf { levels, rations, counts }
    proof room_is_stretch(picture, cell, place.room)
    proof stretch_needs_items(picture, cell, place.room)
    prove every count in counts { count + place.room <= picture.items_needed() }
    pin = picture.pin_of(cell)
    item = if pin?.swatch is some(swatch) {
      Size(swatch)
    } else if place.unfinished_item() is some(unfinished) and shelf.has(unfinished) {
      unfinished
    } else {
      wanted.clear()
      for ahead in cell..cell + place.new_run_length() {
        invariant wanted.size == ahead - cell
          and wanted.sum() == diffusion.wanted(choices, wanted.size)
        invariant if ahead > cell { wanted[0] == diffusion.wanted(choices, 1) }

        wanted.push(wanted_at(aims.targets, errors, ahead))
      }

      prove if is_unlimited { shelf.is_ample(place) }
      shelf.choose(wanted, place)
    }

    prove if is_unlimited { diffusion.is_next(choices, item, min_run) }
    length = if run is some(current) and current.item == item { current.length + 1 } else { 1 }
    run = CurrentRun { item, length }
    choices.push(item)
    if pin is none { counts[item] += 1 }

    // The cell holds its whole difference, but only passes on what it missed its target by.
    error = aims.passed_on(cell, wanted_at(aims.targets, errors, cell) - levels[item])
    carry.add(edit errors, cell, i128(shade) - levels[item])
    carry.spread(edit errors, picture, kernel, cell, error)
  }

  Draft { choices, counts, leftovers: errors }
}

// How many more cells a run of this length has to fill, with `room` cells left in its stretch.
spec fn still_owed(length: Int, room: Int, min_run: Int) -> Int {
  least = max(min_run - length, 0)
  if room - least < min_run { room } else { least }
}

proof fn stretch_needs_items(picture: Picture, first: Size, length: Int) {
  require first < picture.shades.size and picture.shades[first] is not none
  require length >= 1 and has_room(picture, first, length)
  decreases length
  claim picture.shades[..first].count(shade => shade is not none) + length <= picture.items_needed()

  if length > 1 { stretch_needs_items(picture, first + 1, length - 1) }
}

proof fn room_is_stretch(picture: Picture, first: Int, length: Int) {
  require length >= 1
    and has_room(picture, first, length)
    and not stretch_goes_on(picture, first + length - 1)
  decreases length
  claim room_from(picture, first) == length

  if length > 1 { room_is_stretch(picture, first + 1, length - 1) }
}

fn wanted_at(targets: [Int?], errors: [i128], cell: Size) -> i128 {
  errors[cell] + (targets[cell] else panic("only a masked cell has no target"))
}

// Returns the position just past the stretch that `first` is in. A pinned cell is one by itself.
fn end_of_stretch(picture: Picture, first: Size) -> Size {
  require first < picture.shades.size
  claim first < result <= picture.shades.size
  claim has_room(picture, first, result - first) and not stretch_goes_on(picture, result - 1)

  var last = first
  while picture.stretch_goes_on_after(last) {
    decreases picture.shades.size - last

    last += 1
  }

  last + 1
}
