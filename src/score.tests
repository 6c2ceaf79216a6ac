import ./geometry { Placement }
import ./paint { Color }
import ./seam { Contact }
import ./slabs { Shard, broken_slab, ochre }

// Rates 30 mm of a rim against itself in another color. The break is at 10, and a cut side at 160.
fn rating(start: Int, gap: F64, color: Color) -> Rating {
  outline = broken_slab(1).0.outline
  first = Shard { outline, colors: List.filled(outline.size, ochre) }.rim()
  second = Shard { outline, colors: List.filled(outline.size, color) }.rim()
  contacts = List.filled_by(30, k => Contact { first: start + k, second: start + k, gap })
  placement = Placement { rotation: 0.0, shift: Point.zero() }
  rate(Pair { first, second, settings: Settings {} }, Seam { placement, contacts })
}

test "a gap, a change of color and a straight seam each lower the score" {
  perfect = rating(10, 0.0, ochre)
  expect 25.0 < perfect.score < 30.0 and perfect.color_difference < 1e-9

  gapped = rating(10, each(0.25, -0.25), ochre)
  expect gapped.score.is_near(perfect.score / 4.0, 1e-9)

  faded = Color { ..ochre, blue: 80 }
  difference = color_difference(ochre.lab(), faded.lab())
  expect rating(10, 0.0, faded).color_difference.is_near(difference, 1e-9)
  expect rating(10, 0.0, faded).score.is_near(perfect.score * (1.0 - difference / 20.0), 1e-9)

  expect rating(160, 0.0, ochre).score.is_near(15.0, 1e-9)
}
