// Decides which item goes in one cell.

import ./diffusion { best_item, nearest_item }
import ./ration { Ration }

pub type RunLength = Int where it >= 1

// The cells just before this one that have the same item, with no seal among them.
pub data CurrentRun { item: Size, length: Size }

// The cell that's being chosen for. `room` counts the cells from it to the next mask, pin, seal or
// end of the row.
pub data Place { cell: Size, room: Int, run: CurrentRun?, min_run: RunLength } where room >= 1

// Returns the item whose run has to go on, because it's too short or there's no room for another.
pub fn Place.unfinished_item(self) -> Size? {
  run = try @run
  if run.length < @min_run or @room < @min_run { run.item } else { none }
}

// The number of cells that a run will have to fill if it starts here.
pub fn Place.new_run_length(self) -> Int { @with_slack(@min_run) }

// The number of cells that an item will have to fill if it's chosen here.
fn Place.commitment(self, item: Size) -> Int {
  @with_slack(if @run?.item == item { 1 } else { @min_run })
}

// A run that would leave no room for another has to take up the rest.
fn Place.with_slack(self, cells: Int) -> Int {
  if @room - cells < @min_run { @room } else { cells }
}

// Each item's shade and ration, and how many of it have been used so far.
pub data Shelf { levels: [Int], rations: [Ration], counts: [Size] }
  where rations.size == levels.size and counts.size == levels.size

pub fn Shelf.has(self, item: Size, quantity: Int = 1) -> Bool {
  item < @levels.size and @rations[item].limit - @counts[item] >= quantity
}

// Whether there's enough of an item for all the cells that choosing it here would commit it to.
pub fn Shelf.can_finish(self, item: Size, place: Place) -> Bool {
  @has(item, place.commitment(item))
}

pub fn Shelf.is_due(self, item: Size, cell: Size) -> Bool {
  @rations[item].is_due(@counts[item], cell)
}

// What counts against an item here, worst first: that it would run out partway, and that it isn't
// due.
pub spec fn Shelf.drawback(self, item: Size, place: Place) -> Int {
  2 * Int(not @can_finish(item, place)) + Int(not @is_due(item, place.cell))
}

// No item has a drawback, as when there are no limits.
pub spec fn Shelf.is_ample(self, place: Place) -> Bool {
  every item in 0..@levels.size { @drawback(item, place) == 0 }
}

// Chooses for a cell where a new run may start. `wanted` has the shades, with their carried error,
// of the cells that such a run would have to cover.
pub fn Shelf.choose(self, wanted: [i128], place: Place) -> Size {
  require not wanted.is_empty()
  proved require any item in 0..@levels.size { @has(item) }
  claim @has(result)
  claim every item in 0..@levels.size {
    if @has(item) { @drawback(result, place) <= @drawback(item, place) }
  }

  claim if @is_ample(place) and ((place.run?.item else 0) < @levels.size) {
    may_stay = if place.room > place.min_run { place.run?.item } else { none }
    result == best_item(@levels, wanted[0], wanted.sum(), wanted.size, may_stay)
  }

  best = @nearest(wanted, place)

  // At the last chance to change, even the current item would have to fill all of these cells.
  if place.room <= place.min_run { return best }

  // Looking ahead would start each run early, and so move the picture's edges to the left. To
  // prevent that, the current item stays for as long as it's the better match for the cell itself.
  current = place.run?.item else return best
  is_nearer = (wanted[0] - @levels[current]).abs() < (wanted[0] - @levels[best]).abs()
  can_stay = @can_finish(current, place) and @is_due(current, place.cell)
  if is_nearer and can_stay { current } else { best }
}

// Returns the item that's nearest to the mean of `wanted`. It takes one that isn't due only if it
// must, and one that would run out partway only as a last resort.
fn Shelf.nearest(self, wanted: [i128], place: Place) -> Size {
  proved require any item in 0..@levels.size { @has(item) }
  claim @has(result)
  claim every item in 0..@levels.size {
    if @has(item) { @drawback(result, place) <= @drawback(item, place) }
  }

  claim if @is_ample(place) { result == nearest_item(@levels, wanted.sum(), wanted.size) }

  total = wanted.sum()
  var best: (Size, (Bool, Bool, i128))? = none
  for item, level in @levels {
    invariant if best is some((chosen, least)) {
      @has(chosen)
        and least.0 == not @can_finish(chosen, place)
        and least.1 == not @is_due(chosen, place.cell)
        and least.2 == (total - @levels[chosen] * wanted.size).abs()
    }

    invariant every earlier in 0..item {
      if @has(earlier) {
        best is some((chosen, _)) and @drawback(chosen, place) <= @drawback(earlier, place)
      }
    }

    invariant if @is_ample(place) and best is some((chosen, _)) {
      chosen == nearest_item(@levels[..item], total, wanted.size)
    }

    if not @has(item) { continue }
    distance = (total - i128(level) * wanted.size).abs()
    rank = (not @can_finish(item, place), not @is_due(item, place.cell), distance)
    if best is some((_, least)) and least <= rank { continue }
    best = (item, rank)
  }

  // The stock was checked at the start, so a sweep is never left without an item.
  prove best is not none
  (item, _) = best else panic("no item is left")
  item
}
