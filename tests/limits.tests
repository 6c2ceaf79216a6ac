// Tests what the limits on thickness and overlap let through.

import ../src/geometry { point, unmoved }
import ../src/pieces { a_b_c, b_on_a, decided, halves_and_plug }
import ../src/settings { Settings }
import ../src/slabs { Shard, ochre }
import ./call_helpers { first_call, round_of, rows_putting }

test "thickness changes no score" {
  (a, b) = (a_b_c()[0], a_b_c()[1])
  (thin, thick, settings) =
    each((12.0, 15.0, Settings {}), (13.1, 16.1, Settings { max_thickness_difference: 3.05 }))

  rows = first_call([Shard { ..a, thickness: thin }, Shard { ..b, thickness: thick }], settings)
  expect rows.size == 4 and rows == first_call([a, b])
}

test "the allowance is an area, so a thin spike may reach far into its neighbor" {
  (a, b) = (a_b_c()[0], a_b_c()[1])
  spike = [point(145.0, 24.8), point(145.25, 6.0), point(145.5, 24.64)]
  outline = b.outline[..3] + spike + b.outline[3..]
  shards = [a, Shard { ..b, outline, colors: outline.map(_ => ochre) }]

  best = first_call(shards)[0]
  expect best.placement.distance_to(b_on_a.placement, outline) < 0.5
  expect best.overlap.is_near(4.87, 0.05)

  strict = first_call(shards, Settings { overlap_allowance: 4.0 })
  expect strict.all(row => row.placement.distance_to(b_on_a.placement, outline) > 3.0)
}

test "an allowance of 0.5 fills a perfect hole, and one of 0 doesn't" {
  (shards, confirmed) = (halves_and_plug(), [decided(0, 1, unmoved)])
  best = round_of(shards, confirmed, [], Settings { overlap_allowance: 0.5 }).rows[0]
  expect best.moved.fragment == 2 and best.placement.distance_to(unmoved, shards[2].outline) < 0.5
  expect best.contact_length > 100.0

  strict = round_of(shards, confirmed, [], Settings { overlap_allowance: 0.0 })
  expect rows_putting(strict, 2, unmoved, shards).is_empty()
}
