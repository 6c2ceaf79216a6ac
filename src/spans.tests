import ./paint { Color }
import ./pieces { piece }
import ./slabs { Shard, blue, broken_slab, ochre, somewhere_on_a_tray }

fn spans_of(shard: Shard) -> Spans { Spans(shard.rim().samples, Settings {}) }

test "a strip's height is its mean, and an overhang's is the same from either end" {
  path = [(0.0, 0.0), (8.5, 0.0), (7.0, 3.0), (16.0, 3.0)].map(((x, y)) => point(x, y))
  heights = mean_heights(path)
  expect heights[..7].all(height => height == 0.0) and heights[9..].all(height => height == 3.0)
  expect heights[7].is_near(1.0, 1e-9) and heights[8].is_near(2.75, 1e-9)

  backward = mean_heights(path.reversed().map(spot => point(16.0 - spot.x, spot.y)))
  for strip, height in heights { expect backward[strips - 1 - strip].is_near(height, 1e-9) }
}

test "a nick only changes the strips that it covers" {
  nicked = piece([(0, 0), (10, 0), (12, 3), (14, 0), (60, 0), (60, 40), (0, 40)])
  span = spans_of(nicked).probes[0]
  expect (span.chord.end - point(25.0, 0.0)).length() < 1e-9
  for strip, height in span.traits[..strips] { expect (height.abs() > 0.05) == (6 <= strip <= 8) }
}

test "the best seed puts a chipped half back, wherever it lies and its outline begins" (
  seed: u32,
  start: u8,
) {
  (half, whole) = broken_slab(seed)
  lower = half.starting_at(Int(start) % half.outline.size)
  upper = whole.notched(20, 24, 3.0).notched(55, 59, 3.0)
  (first, second) = (lower.rim(), upper.moved(somewhere_on_a_tray(seed)).rim())
  best = Spans(first.samples, Settings {}).seeds(Spans(second.samples, Settings {}))[0]

  :spans(placement) = best.kind else panic("no placement")
  here = first.at(best.first).position
  expect (placement.place(second.at(best.second).position) - here).length() < 1.5
  there = upper.rim().at(best.second).position + upper.outline[0]
  expect (there - here - first.origin).length() < 2.5
}

test "fading changes no seed from spans, and another color leaves none" {
  (lower, upper) = broken_slab(each(0..5))
  first = spans_of(lower.sawn(40.0))
  seeds = [ochre, Color { ..ochre, red: 195, green: 138 }, blue].map(color => {
    first.seeds(spans_of(Shard { ..upper, colors: upper.colors.map(_ => color) }))
  })

  expect not seeds[0].is_empty() and seeds[1] == seeds[0] and seeds[2].is_empty()
}

test "a piece that's smaller than a span has no seeds" {
  (small, whole) = (piece([(0, 0), (15, 0), (9, 4), (0, 15)]), broken_slab(1).0)
  expect spans_of(small).seeds(spans_of(whole)).is_empty()
  expect spans_of(whole).seeds(spans_of(small)).is_empty()
}
