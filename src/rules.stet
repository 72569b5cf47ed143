// The terms that the package's claims are written in. Each choice is a position in the palette,
// whose shades are `levels`, or none for a cell that gets no item.

import ./picture { Picture }

// Each cell has one of the palette's items, except that a masked cell has none.
pub spec fn fills(picture: Picture, choices: [Size?], palette_size: Int) -> Bool {
  choices.size == picture.shades.size
    and every cell, choice in choices { suits(picture.shades[cell], choice, palette_size) }
}

pub spec fn suits(shade: Int?, choice: Size?, palette_size: Int) -> Bool {
  if choice is some(item) { shade is not none and item < palette_size } else { shade is none }
}

pub spec fn are_counts_of(counts: [Size], choices: [Size?]) -> Bool {
  every item, count in counts { count == choices.count(choice => choice == item) }
}

pub spec fn input_total(shades: [Int?]) -> Int { shades.sum(shade => shade else 0) }

pub spec fn output_total(choices: [Size?], levels: [Int]) -> Int {
  choices.sum(choice => output_shade(choice, levels))
}

pub spec fn output_shade(choice: Size?, levels: [Int]) -> Int {
  if choice is some(item) { levels.get(item) else 0 } else { 0 }
}
