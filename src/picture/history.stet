// Which of a picture's pins are kept, in what order they came, and the picture as it was before
// them.

part of picture

// The order in which the pins were put in, which src/resume.stet needs to find the pattern that
// kept rows came out of. Each call of `pin_each` is a batch, and so are the calls of `pin` between
// two of those. A pin that's put in again as it was stays in its batch.
data History { batches: List<Size> = [], current: Size = 0 }

internal fn Picture.is_kept(self, cell: Int) -> Bool { @pin_of(cell)?.kind == :kept }

internal fn Picture.has_kept_pins(self) -> Bool { @pins.any(pin => pin?.kind == :kept) }

// Says for each row that has cells whether all of them are pinned or masked.
internal fn Picture.whole_rows(self) -> List<Bool> {
  claim every y, is_whole in result { is_whole == is_whole_row(self, y) }

  List.filled_by(@joins.size, y => {
    every cell in y * @width..(y + 1) * @width {
      @shades[cell] is none or @pin_of(cell) is not none
    }
  })
}

// Returns the batch of each kept pin that's in a whole row, and none for every other cell.
internal fn Picture.kept_row_batches(self) -> List<Size?> {
  claim result.size == @shades.size
  claim every cell, batch in result {
    if batch is not none { is_in_kept_row(self, cell) }
  }

  is_whole = @whole_rows()
  List.filled_by(@shades.size, cell => {
    if @is_kept(cell) and is_whole[cell / @width] { some(@history.batches[cell]) } else { none }
  })
}

// Returns the picture without the pins of the cells that have `true` in `is_dropped`.
internal fn Picture.without_pins(self, is_dropped: [Bool]) -> Picture {
  require is_dropped.size == @shades.size
  claim result.is_repinning_of(self)
  claim every cell, is_gone in is_dropped {
    result.pin_of(cell) == if is_gone { none } else { @pin_of(cell) }
  }

  pins = List.filled_by(@pins.size, cell => if is_dropped[cell] { none } else { @pins[cell] })
  Picture { ..self, pins }
}

// The two pictures differ in nothing but their pins.
pub spec fn Picture.is_repinning_of(self, other: Picture) -> Bool {
  @width == other.width
    and @height == other.height
    and @shades == other.shades
    and @is_round == other.is_round
    and @seals == other.seals
    and @joins == other.joins
}
