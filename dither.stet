// Turns a grid of shades into a pattern of a few items, such as beads, yarns or pixels, by passing
// each cell's rounding error to its neighbors.

pub module

import ./src/choose
import ./src/diffusion { Diffusion }
import ./src/kernel as kernels
import ./src/picture as pictures
import ./src/plan
import ./src/reserve { pins_are_in_palette, pins_fit }
import ./src/resume
import ./src/rules {
  adds_kept_rows, are_counts_of, difference_in, error_in, fills, follows_pins, input_total,
  is_sealed_off, is_within, keeps_runs, may_assume, pin_count, output_total, restores,
}
import ./src/tone

pub type Share = kernels.Share

pub type Picture = pictures.Picture
pub type Pin = pictures.Pin
pub type PinKind = pictures.PinKind
pub type UnevenRow = pictures.UnevenRow
pub type Kernel = kernels.Kernel
pub type InvalidKernel = kernels.InvalidKernel
pub type PinOutsidePalette = reserve.PinOutsidePalette
pub type TooManyPins = reserve.TooManyPins
pub type RunLength = choose.RunLength

// One line of a palette: an item of your own, the shade that it shows, and how many cells you
// can fill with it. With no stock given, there's no limit.
pub data Swatch<Item: Owned> { item: Item, shade: Int, stock: Size? = none }

pub type Pattern<Item: Owned> {
  pub readonly width: Size,
  pub readonly height: Size,
  pub readonly palette: List<Swatch<Item>>,
  // Each cell's item, row by row, as a position in the palette. A masked cell has none.
  pub readonly choices: List<Size?>,
  // How many of each item the pattern uses, in the palette's order.
  pub readonly counts: List<Size>,
  // The error that each cell didn't pass on, row by row.
  pub readonly leftovers: List<i128>,
  // The picture's total shade minus the pattern's, which may be too large for an Int.
  pub readonly leftover: i128,
} where choices.size == width * height
  claim every choice in @choices {
    if choice is some(item) { item < @palette.size }
  }

// The picture has `needed` cells to fill, and the whole palette has only `available` items.
pub data TooLittleStock { needed: Size, available: Size }

pub TooLittleStock is Shown {
  fn text(self) -> Text {
    "the picture needs {@needed.with_noun("item", "items")}, but the stock is only {@available}"
  }
}

// Gives each pinned cell its swatch, and chooses an item for each other cell that isn't masked.
// Along a row, a chosen item is kept for at least `min_run` cells, wherever there's room and stock
// for that.
pub fn make<Item: Owned + Copy>(
  picture: Picture,
  palette: [Swatch<Item>],
  kernel: Kernel = Kernel.floyd_steinberg(),
  min_run: RunLength = 1,
) -> Pattern<Item> fails PinOutsidePalette | TooManyPins | TooLittleStock {
  claim terminates

  // It's refused exactly when a pin is outside the palette, a swatch has more pins than stock, or
  // the whole stock can't fill the picture, and for the first of those that applies.
  spec is_pinned_inside = pins_are_in_palette(picture, palette.size)
  spec covers_pins = pins_fit(picture, stocks_of(palette))
  spec is_too_little = palette.all(swatch => swatch.stock is not none)
    and palette.sum(swatch => swatch.stock else 0)
      < picture.shades.count(shade => shade is not none)

  claim succeeds == (is_pinned_inside and covers_pins and not is_too_little)
  claim if fails PinOutsidePalette(pin) { pin.is_first(picture, palette.size) }
  claim if fails TooManyPins(excess) {
    is_pinned_inside and excess.is_first(picture, stocks_of(palette))
  }

  claim if fails TooLittleStock(shortage) {
    is_pinned_inside
      and covers_pins
      and is_too_little
      and shortage.needed == picture.items_needed()
      and shortage.available == palette.sum(swatch => swatch.stock else 0)
  }

  // Every cell gets one item, a masked cell gets none, and the counts are those of the pattern.
  claim if succeeds {
    result.width == picture.width
      and result.height == picture.height
      and identical(result.palette, palette)
      and fills(picture, result.choices, palette.size)
      and result.leftovers.size == picture.shades.size
      and result.counts.size == palette.size
      and are_counts_of(result.counts, result.choices)
      and result.counts.sum() == picture.items_needed()
  }

  // Every pinned cell that isn't masked gets its swatch.
  claim if succeeds { follows_pins(picture, result.choices) }

  // No item is used beyond its stock.
  claim if succeeds {
    every item, swatch in palette {
      if swatch.stock is some(stock) { result.counts[item] <= stock }
    }
  }

  // The input total is the output total plus the leftover.
  claim if succeeds {
    input_total(picture.shades)
        == output_total(result.choices, levels_of(palette)) + result.leftover
      and result.leftover == result.leftovers.sum()
  }

  // An area that's sealed all round balances by itself, so it neither gains error nor loses any.
  claim if succeeds {
    every area: List<Bool> {
      if is_sealed_off(picture, area) {
        difference_in(area, picture.shades, result.choices, levels_of(palette))
          == error_in(area, result.leftovers)
      }
    }
  }

  // A run is only cut short by a row's end, a mask, a pin or a seal, or where it uses the last of
  // its item and every other item is nearly gone too. What's set aside for pins counts as gone.
  claim if succeeds {
    keeps_runs(picture, result.choices, spare_stocks(picture, palette), min_run)
  }

  // Whether this is the pattern that some whole kept rows came out of, with this stock. The clause
  // is written out, as it is in src/resume.stet and proved.stet, because a caller's release can't
  // use a function's claims if one of them reaches `within_stock` through a spec function.
  spec is_as_it_came_out = any earlier: Picture {
    any restored: List<Size> {
      adds_kept_rows(earlier, picture)
        and restores(restored, spare_stocks(picture, palette), earlier, picture)
        and {
          first = plan.within_stock(earlier, levels_of(palette), restored, kernel, min_run)
          result.choices == first.choices and result.leftovers == first.leftovers
        }
    }
  }

  // Kept rows either give that pattern, or it's planned afresh. Both come from `within_stock`, so
  // the next two rules also hold for such a pattern, with the earlier picture in place of this one.
  claim if succeeds and not is_as_it_came_out {
    spare = spare_stocks(picture, palette)
    afresh = plan.within_stock(picture, levels_of(palette), spare, kernel, min_run)
    result.choices == afresh.choices and result.leftovers == afresh.leftovers
  }

  // A stock that covers the ideal pattern gets that pattern. Each cell's error is shared as the
  // table says, except that a share stays where it is if it would cross a seal, even one with open
  // ends.
  spec ideal = plan.without_limits(picture, levels_of(palette), kernel, min_run)
  spec is_covered = is_within(ideal.counts, spare_stocks(picture, palette))
  spec diffusion = Diffusion.ideal(picture, kernel, levels_of(palette))
  spec is_ideal = result.choices == ideal.choices
    and result.leftovers == ideal.leftovers
    and every item, count in result.counts {
      count == pin_count(picture, item) + ideal.counts[item]
    }

  claim if succeeds and not is_as_it_came_out and is_covered {
    is_ideal and diffusion.leaves(result.choices, result.leftovers)
  }

  // With a short stock, error is shared in the same way, but cells aim for shades that the stock
  // can show, and there's a limit to what they pass on. The stocks that those shades are fitted to
  // are the real ones, or at most what the ideal pattern wants.
  claim if succeeds and not is_as_it_came_out and not is_covered {
    unkept = plan.unkept_choices(picture, levels_of(palette), kernel, min_run)
    any assumed: List<Size> {
      may_assume(assumed, spare_stocks(picture, palette), ideal.counts) and {
        aims =
          tone.fit(picture, ideal.choices, unkept, levels_of(palette), assumed, kernel, min_run)
        Diffusion.aiming(picture, kernel, levels_of(palette), aims)
          .leaves(result.choices, result.leftovers)
      }
    }
  }

  // With no limits, each unpinned cell gets the best item for its shade and the error that's
  // carried to it.
  claim if succeeds and has_no_limits(palette) {
    diffusion.picks(result.choices, min_run) and diffusion.leaves(result.choices, result.leftovers)
  }

  // With no limits, it's always the ideal pattern.
  claim if succeeds and has_no_limits(palette) { is_ideal }

  pinned = reserve.set_aside(picture, palette.map(swatch => swatch.stock))

  // Having no limit is the same as having enough for every cell.
  needed = picture.items_needed()
  stocks = palette.map(swatch => swatch.stock else needed)
  available = stocks.sum(stock => i128(stock))
  if available < needed { fail TooLittleStock { needed, available: Size(available) } }

  // The unpinned cells share what isn't set aside.
  spare = List.filled_by(palette.size, item => {
    if palette[item].stock is some(stock) { Size(stock - pinned[item]) } else { needed }
  })

  prove spare == spare_stocks(picture, palette)
  levels = palette.map(swatch => swatch.shade)
  draft = resume.as_it_came_out(picture, levels, spare, kernel, min_run)
    else plan.within_stock(picture, levels, spare, kernel, min_run)

  counts = List.filled_by(palette.size, item => Size(pinned[item] + draft.counts[item]))
  prove draft.accounts_for(picture, levels)
  prove counts.sum() == pinned.sum() + draft.counts.sum()
  Pattern {
    width: picture.width,
    height: picture.height,
    palette,
    choices: draft.choices,
    counts,
    leftover: draft.leftovers.sum(),
    leftovers: draft.leftovers,
  }
}

pub spec fn levels_of<Item: Owned>(palette: [Swatch<Item>]) -> [Int] {
  palette.map(swatch => swatch.shade)
}

pub spec fn stocks_of<Item: Owned>(palette: [Swatch<Item>]) -> [Size?] {
  palette.map(swatch => swatch.stock)
}

// What the pins leave of each stock. Having no limit is the same as having enough for every cell.
pub spec fn spare_stocks<Item: Owned>(picture: Picture, palette: [Swatch<Item>]) -> [Int] {
  range_list(0, palette.size).map(item => {
    if palette[item].stock is some(stock) {
      stock - pin_count(picture, item)
    } else {
      picture.items_needed()
    }
  })
}

pub spec fn has_no_limits<Item: Owned>(palette: [Swatch<Item>]) -> Bool {
  every swatch in palette { swatch.stock is none }
}

// The palette has at least this many of each item.
pub spec fn covers<Item: Owned>(palette: [Swatch<Item>], counts: [Size]) -> Bool {
  counts.size == palette.size and every item, swatch in palette {
    if swatch.stock is some(stock) { counts[item] <= stock }
  }
}

pub spec fn Pattern.choice_at(self, x: Int, y: Int) -> Size? {
  if 0 <= x < @width and 0 <= y < @height { @choices[y * @width + x] } else { none }
}

// Returns none for a cell that's masked or outside the pattern.
pub fn Pattern.item_at(self, x: Int, y: Int) -> read Item? {
  claim never panics
  claim if @choice_at(x, y) is some(choice) {
    result is some(item) and identical(item, @palette[choice].item)
  } else {
    result is none
  }

  if not (0 <= x < @width and 0 <= y < @height) { return none }
  @palette[try @choices[y * @width + x]].item
}

// Some cells side by side that all have one item, the first of them in column `x`.
pub data Run<Item: Owned> { item: Item, x: Size, length: Size }

// The run's cells all have one swatch, whose item it names, and the cells at either side don't.
pub spec fn Pattern.has_run(self, run: Run<Item>, y: Int) -> Bool {
  @choice_at(run.x, y) is some(choice)
    and choice < @palette.size
    and identical(run.item, @palette[choice].item)
    and run.length >= 1
    and (every x in run.x..run.x + run.length { @choice_at(x, y) == choice })
    and @choice_at(run.x - 1, y) != choice
    and @choice_at(run.x + run.length, y) != choice
}

// Lists a row from left to right as a knitter would read it, as in "3 navy, 5 cream". A masked cell
// leaves a gap between two runs, and a row that's outside the pattern has no runs.
pub fn Pattern.runs<Item: Owned + Copy>(self, y: Int) -> List<Run<Item>> {
  claim never panics

  // Each run is a whole one of that row, they're in order, and no cell with an item is left out.
  claim every run in result { @has_run(run, y) }
  claim every at in 1..result.size { result[at - 1].x + result[at - 1].length <= result[at].x }
  claim every x in 0..@width {
    if @choice_at(x, y) is not none {
      any run in result { run.x <= x < run.x + run.length }
    }
  }

  if not (0 <= y < @height) { return [] }

  row = @choices[y * @width..(y + 1) * @width]
  var runs = List<Run<Item>>(), x: Size = 0
  while x < row.size {
    invariant every run in runs { @has_run(run, y) and run.x + run.length <= x }
    invariant every done in 0..x {
      if row[done] is not none {
        any run in runs { run.x <= done < run.x + run.length }
      }
    }

    decreases row.size - x

    length = row[x..].find_where(choice => choice != row[x]) else (row.size - x)
    if row[x] is some(choice) { runs.push(Run { item: @palette[choice].item, x, length }) }
    x += length
  }

  runs
}
