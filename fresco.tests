import math { pi }
import ./src/decisions { FlawedRow }
import ./src/fragments { FlawedFragment }
import ./src/geometry { point }
import ./src/join { Stretch }
import ./src/rubble { Pile, Rubble, Shape, any_contact }
import ./src/shapes { clipped_area, distance_to, rectangle }
import ./src/slabs { Shard, broken_slab, ochre, pack, somewhere_on_a_tray }

const nowhere = Stretch { fragment: -1, first_edge: 0, last_edge: 0 }

const blank = Join {
  fixed: nowhere,
  moved: nowhere,
  placement: Placement { rotation: 0.0, shift: Point.zero() },
  score: 0.0,
  contact_length: 0.0,
  mean_gap: 0.0,
  color_difference: 0.0,
  overlap: 0.0,
}

// Fragments 0 and 1 belong together, as do 2 and 3, and 4 and 5.
fn three_slabs() -> List<Shard> {
  var shards = List<Shard>()
  for seed in 0..3 {
    (lower, upper) = broken_slab(seed)
    for half in [lower, upper] { shards.push(half.moved(somewhere_on_a_tray(shards.size))) }
  }

  shards
}

fn pairs_of(joins: [Join]) -> List<(Int, Int)> {
  joins.map(join => (join.fixed.fragment, join.moved.fragment))
}

test "the true joins head the table, and a short table keeps the best" {
  packed = pack(three_slabs())
  lenient = Settings { min_score: 0.0, min_contact_length: 10.0 }
  all = ranked_joins(packed.fragments(), lenient)
  expect all.size > 3 and pairs_of(all[..3]).sorted() == [(0, 1), (2, 3), (4, 5)]

  var rows = List.filled(each(0, 2, all.size, all.size + 2), blank)
  written = min(rows.size, all.size)
  expect find_joins(packed.fragments(), lenient, edit rows) == Counts { written, found: all.size }
  expect rows[..written] == all[..written] and rows[written..].all(row => row == blank)
}

test "joins that tie are in order of the moved fragment, and then the fixed one" {
  (lower, upper) = broken_slab(1)
  packed = pack([lower, lower, upper, upper])
  joins = ranked_joins(packed.fragments(), Settings { min_score: 55.0 })
  expect pairs_of(joins) == [(0, 2), (1, 2), (0, 3), (1, 3)]
  expect joins.all(join => join.score == joins[0].score)
}

test "a piece that would fit itself is joined only to its twin" {
  // This break is the same when it's turned half round about its middle.
  var piece = broken_slab(1).1
  for x in 0..=80 { piece.outline[x].y = 4.0 * (F64(x - 40) / 5.0).sin() }

  (alone, twins) = (pack([piece]), pack([piece, piece]))
  expect ranked_joins(alone.fragments(), Settings {}).is_empty()
  pairs = pairs_of(ranked_joins(twins.fragments(), Settings {}))
  expect not pairs.is_empty() and pairs.all(pair => pair == (0, 1))
}

test "a refusal names the fragment, and leaves the table alone" {
  var shards = three_slabs(), rows = [blank; 4]
  shards[4].thickness = 0.0
  packed = pack(shards)
  expect find_joins(packed.fragments(), Settings {}, edit rows) fails :bad_fragment(_)
  expect rows == [blank; 4]
  expect packed.fragments().problem(Settings {}).map(describe)
    == "fragment 4 has a thickness that isn't a finite number over 0"
}

test describe {
  :sizes_differ          => "there must be a color for each point, and a thickness for each start"
  :bad_starts            => "the starts must rise from 0, and stay within the points"
  :bad_setting(:max_gap) => "the setting max_gap is out of range"
  :bad_row(FlawedRow { list: :rejected, row: 3, flaw: :same_fragment }) => "rejected row 3 names one fragment twice"
}

test "the defaults are the ones in README.md" {
  expect default_settings() == Settings {
    sample_spacing: 1.0,
    overlap_allowance: 5.0,
    max_gap: 1.0,
    max_chip_length: 15.0,
    min_contact_length: 25.0,
    max_color_difference: 20.0,
    max_thickness_difference: 3.0,
    min_score: 12.0,
    max_samples: 20_000,
    same_placement_distance: 5.0,
    seam_width: 0.0,
  }
}

test "the first call doesn't read the setting that's for decisions" {
  packed = pack(three_slabs())
  unset = Settings { same_placement_distance: each(0.0, F64.nan()) }
  expect ranked_joins(packed.fragments(), unset) == ranked_joins(packed.fragments(), Settings {})
}

test "an outline whose samples would fill the memory is refused, whatever max_samples is" {
  packed = pack(three_slabs())
  settings = Settings { sample_spacing: each(2e-5, 1e-9, 1e-300), max_samples: Int.max_value() }
  var rows = [blank; 4]
  expect find_joins(packed.fragments(), settings, edit rows) fails :bad_fragment(FlawedFragment {
    fragment: 0,
    flaw: :too_long,
  })
}

test "any settings give an answer or a refusal" (numbers: [F64; 7], seed: u8) {
  [spacing, overlap_allowance, max_gap, max_chip_length, min_contact_length, color, min_score] =
    numbers
  (lower, upper) = broken_slab(seed)
  packed = pack([lower, upper])
  settings = each(
    Settings { sample_spacing: spacing.abs(), max_samples: 600 },
    Settings { max_gap: max_gap.abs(), min_score: 0.0 },
    Settings { max_color_difference: color.abs(), min_score: min_score.abs() },
    Settings { overlap_allowance, max_gap, max_chip_length, min_contact_length, min_score: 0.0 },
  )

  var rows = [blank; 4]
  counts = find_joins(packed.fragments(), settings, edit rows) catch _ { return }
  expect rows[..counts.written].all(
    join => join.score.is_finite()
      and join.mean_gap.is_finite()
      and join.placement.shift.is_finite()
  )
}

test "any triangles give an answer or a refusal" (triangles: [[(i8, i8); 3]; 2], offset: F64) {
  scale = each(1e-200, 0.01, 0.3, 1e100, 1e152)
  packed = pack(triangles.map(corners => Shard {
    outline: corners.map(((x, y)) => point(F64(x) * scale + offset, F64(y) * scale)),
    colors: [ochre, ochre, ochre],
  }))

  settings = Settings {
    sample_spacing: max(1.0, 3.0 * scale),
    min_contact_length: 1.0,
    min_score: 0.0,
  }

  var rows = [blank; 4]
  counts = find_joins(packed.fragments(), settings, edit rows) catch _ { return }
  expect rows[..counts.written].all(
    join => join.score.is_finite()
      and join.mean_gap.is_finite()
      and join.placement.shift.is_finite()
  )
}

// Returns a stretch's points, out and back again, so that closing them adds no edge.
fn points_along(stretch: Stretch, outline: [Point]) -> List<Point> {
  edges = (stretch.last_edge - stretch.first_edge).floor_mod(outline.size) + 1
  points = List.filled_by(edges + 1, k => outline[(stretch.first_edge + k) % outline.size])
  points + points.reversed()
}

// Finds the joins, and checks in each row what the proofs leave out.
fn checked_joins(shards: [Shard], settings: Settings) -> List<Join> {
  packed = pack(shards)
  var rows = List.filled(100, blank)
  rows.truncate(find_joins(packed.fragments(), settings, edit rows).written)
  for join in rows {
    expect -pi <= join.placement.rotation <= pi and join.placement.shift.is_finite()
    expect 0.0 <= join.color_difference and join.score <= join.contact_length

    fixed = shards[join.fixed.fragment].outline
    moved = shards[join.moved.fragment].outline.map(each => place(join.placement, each))
    expect join.overlap.is_near(clipped_area(fixed, moved), 1e-6)

    // Edges in contact may be max_gap apart, and then drawn apart by half as much again.
    expect 0.0 <= join.mean_gap / settings.max_gap <= 1.5

    // Their samples may also be out of step, and aslant.
    reach = 2.0 * (settings.max_gap + settings.sample_spacing)
    expect ends_near(join.fixed, fixed, points_along(join.moved, moved), reach)
    expect ends_near(join.moved, moved, points_along(join.fixed, fixed), reach)
  }

  rows
}

fn ends_near(stretch: Stretch, outline: [Point], other: [Point], reach: F64) -> Bool {
  is_whole_outline = stretch.first_edge == 0 and stretch.last_edge == outline.size - 1
  is_whole_outline or [stretch.first_edge, stretch.last_edge].all(edge => {
    (start, end) = (outline[edge], outline[(edge + 1) % outline.size])
    any step in 0..=50 {
      distance_to(other, start.mix(end, F64(step) / 50.0)) <= reach
    }
  })
}

test "any rubble is accepted, and its rows are true to its outlines" (pile: Pile) {
  settings = each(
    any_contact,
    Settings { ..any_contact, overlap_allowance: 0.0, max_chip_length: 0.0 },
    Settings { ..any_contact, sample_spacing: 3.0, overlap_allowance: 1e6, max_chip_length: 1e6 },
    Settings { ..any_contact, max_gap: 20.0, max_color_difference: 6.0 },
  )

  _ = checked_joins(pile.map(rubble => rubble.shard()), settings)
}

test "every shape of rubble gets some rows to check" {
  shards = Shape.all.map(shape => Rubble { shape, seed: 1 }.shard())
  joins = checked_joins(shards, Settings {
    ..any_contact,
    sample_spacing: 0.25,
    max_thickness_difference: 9.0,
  })

  for fragment in 0..shards.size {
    expect joins.any(join => join.fixed.fragment == fragment or join.moved.fragment == fragment)
  }
}

test "a row's gap is finite under the widest max_gap" {
  (lower, upper) = broken_slab(1)
  settings = Settings { max_gap: F64.max_value(), overlap_allowance: 0.0 }
  expect not checked_joins([lower, upper], settings).is_empty()
}

test "a crumb is accepted, and joins nothing" {
  crumb = Shard { outline: rectangle(0.0, 0.0, 2.0, 1.0), colors: List.filled(4, ochre) }
  (lower, upper) = broken_slab(1)
  pairs = pairs_of(checked_joins([crumb, lower, crumb, upper, crumb], any_contact))
  expect not pairs.is_empty() and pairs.all(pair => pair == (1, 3))
}

test "a spur that's traced again and again doesn't make a seam longer than itself" {
  var spurred = rectangle(0.0, 0.0, 10.0, 10.0)
  for _ in 0..10 {
    spurred.insert(2, point(10.0, 0.0))
    spurred.insert(2, point(22.0, 0.0))
  }

  shards = [rectangle(0.0, 0.0, 40.0, 40.0), spurred].map(outline => {
    Shard { outline, colors: outline.map(_ => ochre) }
  })

  // The side and its spur are 22 mm long.
  joins = checked_joins(shards, any_contact)
  expect not joins.is_empty() and joins.all(join => join.contact_length <= 23.0)
}

test "a stretch that's only a repeated point is beside its partner" {
  sliver = Rubble { shape: :sliver, seed: 0, spur_tracings: 2, is_clockwise: true }
  round = Rubble { ..sliver, shape: :round, spur_tracings: 4, repeats_a_point: true }
  settings = Settings { ..any_contact, sample_spacing: 3.0, max_chip_length: 1e6 }
  joins = checked_joins([sliver.shard(), round.shard()], settings)
  expect joins is [join] and join.moved == Stretch { fragment: 1, first_edge: 0, last_edge: 0 }
}
