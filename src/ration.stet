// How much of an item a sweep may use, and how soon.

pub data Ration {
  limit: Size,
  // The cell at which each unit becomes due. With none listed, they're all due from the start.
  releases: List<Size> = [],
}

// Spreads a stock evenly over the cells that wanted the item, which are in reading order.
pub fn Ration.paced(stock: Size, wanted_at: [Size]) -> Ration {
  require stock < wanted_at.size
  claim result.limit == stock

  releases = List.filled_by(stock, unit => wanted_at[Int(i128(unit) * wanted_at.size / stock)])
  Ration { limit: stock, releases }
}

// Whether another unit is due at this cell, when `used` of them are gone.
pub fn Ration.is_due(self, used: Size, cell: Size) -> Bool {
  if @releases.get(used) is some(release) { release <= cell } else { true }
}
