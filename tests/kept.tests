// Making a pattern again with whole rows kept, when stock is short.

import dither { Kernel, Pattern, Picture, make }
import ./helpers { flat, keep_rows, limited, three_grays }

// The lower half is black.
fn over_black(width: Size, height: Size, shade: Int) -> Picture {
  Picture.new(width, height, (_, y) => if y < height / 2 { shade } else { 0 })
}

fn hat() -> Picture {
  var picture = over_black(60, 60, 100)
  picture.work_in_round()
  picture
}

fn expect_same<Item: Owned>(one: Pattern<Item>, other: Pattern<Item>) {
  expect one.choices == other.choices
  expect one.counts == other.counts
  expect one.leftovers == other.leftovers and one.leftover == other.leftover
}

test "keeping rows as they came out gives the same pattern" {
  (picture, palette, rows) = each(
    (flat(8, 100, 90), limited(none, 120), 97),
    (over_black(8, 100, 90), three_grays(none, none, 100), 50),
    (hat(), three_grays(none, none, 40), 30),
  )
  (kernel, min_run) = (each(Kernel.floyd_steinberg(), Kernel.jarvis()), each(1, 3))
  first = make(picture, palette, kernel, min_run)
  var kept = copy picture
  keep_rows(edit kept, first, rows)
  expect_same(make(kept, palette, kernel, min_run), first)
}

test "after a recount that finds less, a hat gets no ring below the kept rows" {
  var picture = hat()
  first = make(picture, three_grays(none, none, 40))
  keep_rows(edit picture, first, 30)
  used = first.choices[..1800].count(choice => choice == 2)
  recounted = make(picture, three_grays(none, none, Size((used + 40).ceil_div(2))))
  expect used < 39 and recounted.choices[1800..].count(choice => choice != 0) <= 6
}
