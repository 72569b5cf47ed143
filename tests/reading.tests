import dither { Picture, Swatch, make }
import random
import ./jobs { any_job }

test "each cell's item, and each row's runs, spell out the choices" (seed: u64) {
  var rng = random.new(seed)
  pattern = any_job(edit rng).pattern()
  for y in 0..pattern.height {
    runs = pattern.runs(y)
    var spelled = List<Int?>()
    for run in runs {
      // A run comes after the last one, and is as long as it can be.
      expect run.x >= spelled.size and run.length >= 1
      spelled.grow_to(run.x, none)
      expect spelled.is_empty() or spelled[run.x - 1] != run.item
      spelled.grow_by(run.length, run.item)
    }

    spelled.grow_to(pattern.width, none)
    expect spelled.size == pattern.width
    for x, item in spelled {
      expect item == pattern.choices[y * pattern.width + x].map(choice => Int(choice))
      expect item == pattern.item_at(x, y).map(shown => shown)
    }
  }
}

test "two swatches are two runs, even if they have the same shade or the same item" {
  (second, shade) = each(('w', 0), ('s', 0), ('w', 1))
  palette = [Swatch { item: 'w', shade: 0, stock: 2 }, Swatch { item: second, shade }]
  pattern = make(Picture.from_rows([[0, 0, 9, 9]]), palette, min_run: 2)
  expect pattern.runs(0).map(run => (run.item, run.x, run.length)) == [('w', 0, 2), (second, 2, 2)]
}

test "a row with no cells, or only masked ones, has no runs" {
  var picture = Picture.new(each(0, 3), 2, (_, _) => 0)
  picture.mask((_, y) => y == 1)
  expect make(picture, [Swatch { item: 'x', shade: 0 }]).runs(1).is_empty()
}
