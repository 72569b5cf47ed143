// Mixes items in the cells where carried error can't, when stock is short.
//
// A cell that loses its error can't leave it to a neighbor to make up for its item. So such cells
// take turns, in a fixed and evenly scattered order, at the items on either side of their aim.

import ./choose { RunLength }
import ./kernel { Kernel }
import ./picture { Picture }
import ./route

// What an unpinned cell wants: its own shade, the one that it aims for with this stock, and that of
// the item that it gets with no limits.
pub data Wish { own: Int, aim: Int, ideal: Int }

// Returns each unpinned cell that loses error, with the shade that its item should be matched to.
pub fn take_turns(
  picture: Picture,
  wishes: [Wish?],
  levels: [Int],
  spare: [Size],
  kernel: Kernel,
  min_run: RunLength,
) -> List<(Size, Int)> {
  leaky = find_leaky(picture, wishes, kernel)
  if leaky.is_empty() { return [] }
  slots = find_slots(picture, min_run)
  offers = find_offers(levels, find_stockouts(slots, wishes, levels, spare))

  // Turns only come out roughly even, so what each shade's cells are owed tips the next of them.
  var debts = Map<Int, i128>(), last_slot: Slot? = none, bias: i128 = 0
  leaky.map(cell => {
    wish = wishes[cell] else panic("only an unpinned cell takes a turn")
    slot = slots[cell]
    turn = slot.serving_turn()
    on_offer = offers[offers.partition_point(offer => offer.first_turn <= turn) - 1].levels
    if wish.is_met_by(on_offer) { return (cell, wish.own) }

    mix = wish.mix(on_offer)
    edit debt = debts.get_or_insert(wish.own, 0)

    // A slot's cells share one bias, so that they pick alike. There are fewer than `2 * min_run` of
    // them, so with this part of the debt for each, a slot is never asked to repay more than is
    // owed.
    if last_slot != slot { (last_slot, bias) = (slot, debt / 2 / min_run) }
    level = mix.pick(slot.mixing_turn(), bias)
    debt += mix.mean - level
    (cell, level)
  })
}

fn find_leaky(picture: Picture, wishes: [Wish?], kernel: Kernel) -> List<Size> {
  var leaky = List<Size>()
  for cell, wish in wishes {
    if wish is not none and route.loses_error(picture, kernel, cell) { leaky.push(cell) }
  }

  leaky
}

// The shades that are still in stock from this serving turn on, darkest first.
data Offer { first_turn: Int, levels: List<Int> }

// An item of this shade is out of stock from this serving turn on.
data Stockout { level: Int, turn: Int }

// Returns what's on offer at the start, and after each turn in which something runs out.
fn find_offers(levels: [Int], stockouts: [Stockout]) -> List<Offer> {
  var on_offer = levels.sorted()
  var offers: List<Offer> = [Offer { first_turn: 0, levels: on_offer }]
  if stockouts is [only] and is_left_to_its_ration(only.level, levels) { return offers }

  for together in stockouts.chunks_by(stockout => stockout.turn) {
    for stockout in together {
      _ = on_offer.remove(on_offer.partition_point(level => level < stockout.level))
    }

    offers.push(Offer { first_turn: together[0].turn, levels: on_offer })
  }

  offers
}

// A shortage that leaves the palette's range as it was moves no shades, and is spread by the item's
// ration. If it's the only one, no cell wants that item as a stand-in, so the ration needs no help.
fn is_left_to_its_ration(short: Int, levels: [Int]) -> Bool {
  levels.count(level => level <= short) > 1 and levels.count(level => level >= short) > 1
}

// How many of one item are left.
data Supply { level: Int, left: Int }

// Serves every cell on paper, to find when each item runs out. The turns are scattered, so it runs
// out for all areas alike, whether they want it for itself or to stand in for another.
fn find_stockouts(slots: [Slot], wishes: [Wish?], levels: [Int], spare: [Size]) -> List<Stockout> {
  var supplies = List<Supply>(), stockouts = List<Stockout>()
  for (level, left) in List.filled_by(levels.size, item => (levels[item], spare[item])).sorted() {
    if left > 0 {
      supplies.push(Supply { level, left })
    } else {
      stockouts.push(Stockout { level, turn: 0 })
    }
  }

  var on_offer = supplies.map(supply => supply.level)
  for queue in serving_queues(slots, wishes) {
    for (slot, wish) in queue {
      served = wish.served_from(on_offer, slot)
      at = supplies.partition_point(supply => supply.level < served)
      supplies[at].left -= 1
      if supplies[at].left > 0 { continue }

      stockouts.push(Stockout { level: supplies.remove(at).level, turn: slot.serving_turn() + 1 })
      on_offer = supplies.map(supply => supply.level)
    }
  }

  stockouts
}

// Returns the unpinned cells in the order of their serving turns, as one queue after another.
// Sorting them in parts is several times faster, as each part fits in the cache.
fn serving_queues(slots: [Slot], wishes: [Wish?]) -> List<List<(Slot, Wish)>> {
  var queues = List.filled(turn_count / queue_span, List<(Slot, Wish)>())
  for cell, slot in slots {
    if wishes[cell] is some(wish) { queues[slot.serving_turn() / queue_span].push((slot, wish)) }
  }

  for edit queue in queues { queue.sort_by_int(((slot, _)) => slot.serving_turn()) }
  queues
}

// Returns the shade that a cell in this slot takes on paper.
fn Wish.served_from(self, levels: [Int], slot: Slot) -> Int {
  if @is_met_by(levels) { @ideal } else { @mix(levels).pick(slot.mixing_turn()) }
}

// Whether the shortage leaves this cell alone.
fn Wish.is_met_by(self, levels: [Int]) -> Bool { @aim == @own and levels.has(@ideal) }

// The two shades that a cell is to get by turns, and what they should average.
data Mix { below: Int, above: Int, mean: i128 }

// The table may show more or less of a shade than its number says, or none of it. To keep to that,
// the mean starts from the ideal item, and moves in proportion to the shade. `levels` is sorted.
fn Wish.mix(self, levels: [Int]) -> Mix {
  next = levels.partition_point(level => level < @aim)
  above = levels[min(next, levels.size - 1)]
  if next == 0 or above <= @aim { return Mix { below: above, above, mean: above } }

  below = levels[next - 1]
  end = i128(if @aim < @own { below } else { above })
  (own, ideal) = (@own.clamp(below, above), @ideal.clamp(below, above))
  rest = (ideal - end).mul_div(@aim - end, own - end, :half_up) else panic("an aim is out of range")
  Mix { below, above, mean: end + rest }
}

fn Mix.pick(self, turn: Int, bias: i128 = 0) -> Int {
  is_up = (@mean + bias - @below) * turn_count > (i128(@above) - @below) * turn
  if is_up { @above } else { @below }
}

// Cells in a row that take their turns together, so that there are enough of them for a run. Slots
// are numbered from the left in each row.
data Slot { number: Int, row: Int }

// Returns each cell's slot. Cells that are too few for a run join the slot before, if they can.
fn find_slots(picture: Picture, min_run: RunLength) -> List<Slot> {
  var slots = List<Slot>(), number = 0
  for last in 0..picture.shades.size {
    if picture.stretch_goes_on_after(last) { continue }

    if slots.size % picture.width == 0 { number = 0 }
    (length, row) = (last + 1 - slots.size, last / picture.width)
    count = max(length / min_run, 1)
    for at in 0..length {
      slots.push(Slot { number: number + min(at / min_run, count - 1), row })
    }

    number += count
  }

  slots
}

const turn_count = 65_536
const queue_span = 256

// These steps scatter the early turns evenly along rows, columns and diagonals, and over lace. The
// two orders are unrelated.
fn Slot.mixing_turn(self) -> Int { @turn(across: 18_367, down: 26_863) }
fn Slot.serving_turn(self) -> Int { @turn(across: 27_157, down: 51_109) }

fn Slot.turn(self, across: Int, down: Int) -> Int {
  (@number % turn_count * across + @row % turn_count * down + turn_count / 2) % turn_count
}
