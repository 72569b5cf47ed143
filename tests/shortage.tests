// What a shortage must never do to a picture, whatever its table, masks and seals.

import dither { Kernel, Picture, Swatch, make }
import random
import ./helpers { Texture, halves, in_round, one_shade, textured }

data Stripe { shade: Int, texture: Texture }

const width = 32
const stripe_height = 60

fn any_stripe(edit rng: random.Rng, lightest: Int) -> Stripe {
  Stripe { shade: rng.below(lightest + 1), texture: Texture.all[rng.below(Texture.all.size)] }
}

// With a `sign` of -1, dark and light change places.
fn striped(stripes: [Stripe], sign: Int) -> Picture {
  var picture = Picture.new(
    width,
    stripes.size * stripe_height,
    (_, y) => stripes[y / stripe_height].shade * sign,
  )
  picture.mask((x, y) => stripes[y / stripe_height].texture.masks(x, y))
  picture.seal_regions((x, y) => stripes[y / stripe_height].texture.region_of(x, y))
  picture
}

// Only the first item is limited.
fn grays(stock: Size?, sign: Int) -> List<Swatch<Int>> {
  [0, 50, 100].map(shade => Swatch {
    item: shade,
    shade: shade * sign,
    stock: if shade == 0 { stock } else { none },
  })
}

fn any_kernel(edit rng: random.Rng) -> Kernel {
  kernels = [
    Kernel.floyd_steinberg(),
    Kernel.jarvis(),
    Kernel.atkinson(),
    Kernel.new([1], [[1]], 4),
    Kernel.new([], [], 1),
  ]
  kernels[rng.below(kernels.size)]
}

test "a shortage never smears more than three rows into a plain area" {
  var rng = random.new(u64(each(0..60)))
  (kernel, sign) = (any_kernel(edit rng), each(1, -1))
  stripes = [
    any_stripe(edit rng, lightest: 40),
    Stripe { shade: rng.below(20), texture: :solid },
    Stripe { shade: 100, texture: :solid },
  ]
  picture = in_round(striped(stripes, sign), when: each(false, true))
  wanted = make(picture, grays(none, sign), kernel).counts[0]
  pattern = make(picture, grays(Size(rng.below(wanted)), sign), kernel)
  expect pattern.choices[(2 * stripe_height + 3) * width..].count(choice => choice != 2) == 0
}

test "an item that's short is nearly all used" {
  var rng = random.new(u64(each(0..100)))
  (kernel, sign) = (any_kernel(edit rng), each(1, -1))
  stripes = [any_stripe(edit rng, lightest: 24), any_stripe(edit rng, lightest: 50)]
  picture = in_round(striped(stripes, sign), when: each(false, true))
  wanted = make(picture, grays(none, sign), kernel).counts[0]
  stock = Size(each(wanted - 1, rng.below(wanted)))

  // Some of the error that would call for it falls off the picture's edges.
  expect make(picture, grays(stock, sign), kernel).counts[0] >= stock - width
}

test "an item that's short is mostly used, however thin the picture is" {
  var rng = random.new(u64(each(0..300)))
  (kernel, sign) = (any_kernel(edit rng), each(1, -1))
  (shade, thickness, min_run) = (rng.below(50), Size(1 + rng.below(10)), each(1, 3))
  (across, down) = each((Size(100), thickness), (thickness, Size(100)))
  is_round = each(false, true)
  picture = in_round(one_shade(across, down, shade * sign), when: is_round)

  // An item that's only called for by how a share happens to round isn't really wanted.
  fainter = in_round(one_shade(across, down, (shade + 1) * sign), when: is_round)
  wanted = make(fainter, grays(none, sign), kernel, min_run).counts[0]
  stock = Size(rng.below(wanted + 1))
  used = make(picture, grays(stock, sign), kernel, min_run).counts[0]
  expect used >= stock * 3 / 4 - 2 * min_run
}

test "what the pins leave of a short item is mostly used, however they cut up the picture" {
  var rng = random.new(u64(each(0..150)))
  (kernel, sign, min_run) = (any_kernel(edit rng), each(1, -1), each(1, 3))
  (shade, period, is_by_row) = (rng.below(25), 4 + rng.below(12), rng.below(2) == 0)
  (painted, swatch) = (1 + rng.below(period - 3), rng.below(3))
  var picture = in_round(one_shade(width, width, shade * sign), when: each(false, true))
  picture.pin_each((x, y) => {
    if (if is_by_row { y } else { x }) % period < painted { some(swatch) } else { none }
  })

  pinned = List.filled_by(width * width, cell => picture.pin_of(cell)?.swatch).count(at => at == 0)
  wanted = make(picture, grays(none, sign), kernel, min_run).counts[0] - pinned
  spare = rng.below(wanted)
  used = make(picture, grays(Size(pinned + spare), sign), kernel, min_run).counts[0] - pinned
  expect used >= spare * 3 / 4 - 2 * min_run
}

// Which way some lines run across a square of 40.
type Slant = level | upright | diagonal

// Numbers the lines so that line 19 has 40 cells, and error goes from it toward line 20.
fn Slant.line_at(self, x: Int, y: Int) -> Int {
  match self {
    :level => y
    :upright => x
    :diagonal => x + y - 20
  }
}

test "the cells beside a seal or a mask get about as much of a short item as the rest, or less" {
  var rng = random.new(u64(each(0..100)))
  (kernel, sign, min_run) = (any_kernel(edit rng), [1, -1][rng.below(2)], [1, 1, 3][rng.below(3)])
  (slant, near, far) = (each(Slant.all), rng.below(40), rng.below(60))
  var picture = in_round(
    Picture.new(40, 40, (x, y) => (if slant.line_at(x, y) < 20 { near } else { far }) * sign),
    when: rng.below(2) == 0,
  )
  if each(false, true) {
    picture.mask((x, y) => 20 <= slant.line_at(x, y) < 24)
  } else {
    picture.seal_regions((x, y) => slant.line_at(x, y) < 20)
  }

  wanted = make(picture, grays(none, sign), kernel, min_run).counts[0]
  pattern = make(picture, grays(Size(rng.below(wanted + 1)), sign), kernel, min_run)
  area = List
    .filled_by(1600, cell => (slant.line_at(cell % 40, cell / 40), pattern.choices[cell]))
    .filter(((line, _)) => line < 20)

  // The table's own grain can give one line its neighbor's share, so two are taken together. Even
  // with no seal, they can be some runs over.
  even = 80 * area.count(((_, choice)) => choice == 0) / area.size
  expect area.count(((line, choice)) => line >= 18 and choice == 0) <= even + 10 + 2 * min_run
}

// Some are out of stock, most are short, and one has no limit.
fn any_short_palette(edit rng: random.Rng, cells: Int) -> List<Swatch<Int>> {
  shades = [0, 100] + List.filled_by(1 + rng.below(5), _ => [50, rng.below(100)][rng.below(2)])
  unlimited = rng.below(shades.size)
  List.filled_by(shades.size, item => {
    stock = Size(rng.below([1, cells / 8, cells / 2, cells / 2][rng.below(4)]))
    Swatch { item, shade: shades[item], stock: if item == unlimited { none } else { some(stock) } }
  })
}

test "of two plain areas that are worked alike, the lighter never comes out darker" {
  var rng = random.new(u64(each(0..20)))
  for _ in 0..100 {
    (kernel, min_run) = (any_kernel(edit rng), [1, 1, 3][rng.below(3)])
    (first, second) = (rng.below(101), rng.below(101))
    (across, down) = [(Size(20), Size(20)), (Size(200), Size(1))][rng.below(4) / 3]
    half = across * down / 2
    picture =
      textured(halves(across, down, first, second), Texture.all[rng.below(Texture.all.size)])
    palette = any_short_palette(edit rng, picture.items_needed())
    totals = make(picture, palette, kernel, min_run).choices
      .chunks(half)
      .map(area => area.filter_map(choice => choice).sum(item => palette[item].shade))

    // It may be out by four runs of white in place of black.
    expect (totals[0] - totals[1]) * (second - first).sign() <= 4 * min_run * 100
  }
}
