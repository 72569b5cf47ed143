// The pictures, palettes and tables that the tests in this folder draw from.

import dither { Kernel, Picture, Swatch }
import random
import ../helpers { Texture }

pub data Stripe { shade: Int, texture: Texture }

pub const stripe_width = 32
pub const stripe_height = 60

pub fn any_stripe(edit rng: random.Rng, lightest: Int) -> Stripe {
  Stripe { shade: rng.below(lightest + 1), texture: Texture.all[rng.below(Texture.all.size)] }
}

// With a `sign` of -1, dark and light change places.
pub fn striped(stripes: [Stripe], sign: Int) -> Picture {
  var picture = Picture.new(
    stripe_width,
    stripes.size * stripe_height,
    (_, y) => stripes[y / stripe_height].shade * sign,
  )
  picture.mask((x, y) => stripes[y / stripe_height].texture.masks(x, y))
  picture.seal_regions((x, y) => stripes[y / stripe_height].texture.region_of(x, y))
  picture
}

// Only the first item is limited.
pub fn grays(stock: Size?, sign: Int) -> List<Swatch<Int>> {
  [0, 50, 100].map(shade => Swatch {
    item: shade,
    shade: shade * sign,
    stock: if shade == 0 { stock } else { none },
  })
}

pub fn any_kernel(edit rng: random.Rng) -> Kernel {
  kernels = [
    Kernel.floyd_steinberg(),
    Kernel.jarvis(),
    Kernel.atkinson(),
    Kernel.new([1], [[1]], 4),
    Kernel.new([], [], 1),
  ]
  kernels[rng.below(kernels.size)]
}
