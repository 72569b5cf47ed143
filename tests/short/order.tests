// A shortage doesn't make the lighter of two areas the darker.

import dither { Kernel, Pattern, Swatch, make }
import random
import ../helpers { Texture, halves, textured, three_grays }
import ./drawn { any_kernel }

// Most of the gray is used, and the lighter half comes out as light, give or take three grays.
fn expect_in_order(pattern: Pattern<Char>, lighter_half: Int) {
  totals = pattern.choices.chunks(pattern.choices.size / 2)
    .map(half => half.filter_map(choice => choice).sum(item => pattern.palette[item].shade))

  expect pattern.palette[1].stock is some(gray) and 3 * pattern.counts[1] >= 2 * gray
  expect totals[lighter_half] >= totals[1 - lighter_half] - 150
}

test "lace that's short of gray and white isn't a negative" {
  (gray, white) = each((Size(80), Size(0)), (Size(99), Size(0)), (Size(80), Size(10)))
  expect_in_order(make(textured(halves(20, 20, 60, 100), :lace), three_grays(none, gray, white)), 1)
}

test "nor is lace that's short of gray and black" {
  expect_in_order(make(textured(halves(20, 20, 40, 0), :lace), three_grays(0, 80, none)), 0)
}

test "nor are sealed rows" {
  picture = textured(halves(40, 40, 60, 100), :sealed_rows)
  expect_in_order(make(picture, three_grays(none, 640, 0)), 1)
}

test "nor is a single string" {
  (kernel, min_run) = each((Kernel.floyd_steinberg(), 3), (Kernel.jarvis(), 1))
  expect_in_order(make(halves(100, 1, 60, 100), three_grays(none, 40, 0), kernel, min_run), 1)
}

// Some are out of stock, most are short, and one has no limit.
fn any_short_palette(edit rng: random.Rng, cells: Int) -> List<Swatch<Int>> {
  shades = [0, 100] + List.filled_by(1 + rng.below(5), _ => [50, rng.below(100)][rng.below(2)])
  unlimited = rng.below(shades.size)
  List.filled_by(shades.size, item => {
    stock = Size(rng.below([1, cells / 8, cells / 2, cells / 2][rng.below(4)]))
    Swatch { item, shade: shades[item], stock: if item == unlimited { none } else { some(stock) } }
  })
}

test "of two plain areas that are worked alike, the lighter never comes out darker" {
  var rng = random.new(u64(each(0..20)))
  for _ in 0..100 {
    (kernel, min_run) = (any_kernel(edit rng), [1, 1, 3][rng.below(3)])
    (first, second) = (rng.below(101), rng.below(101))
    (across, down) = [(Size(20), Size(20)), (Size(200), Size(1))][rng.below(4) / 3]
    half = across * down / 2
    picture =
      textured(halves(across, down, first, second), Texture.all[rng.below(Texture.all.size)])
    palette = any_short_palette(edit rng, picture.items_needed())
    totals = make(picture, palette, kernel, min_run).choices
      .chunks(half)
      .map(area => area.filter_map(choice => choice).sum(item => palette[item].shade))

    // It may be out by four runs of white in place of black.
    expect (totals[0] - totals[1]) * (second - first).sign() <= 4 * min_run * 100
  }
}
