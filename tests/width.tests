// Tests the seam width, through both calls.

import random
import ../fresco { describe, find_joins }
import ../src/geometry { point, unmoved }
import ../src/join { Join }
import ../src/pieces {
  a_b_c, b_on_a, decided, halves_and_plug, in_notch, p_q_r, piece, q_on_p, shift,
}
import ../src/rubble { Pile, any_contact, polygon, ring }
import ../src/settings { Settings }
import ../src/shapes { clipped_area, distance_to }
import ../src/slabs { Shard, broken_slab, ochre, pack, slab_width, somewhere_on_a_tray }
import ./call_helpers { assemble_into, blank_round, first_call, round_of, rows_putting }

const wide = Settings { seam_width: 0.8 }

// Says whether two rows differ only in their shift, their gap and their overlap.
fn is_only_shifted(row: Join, closest: Join) -> Bool {
  row.placement.rotation == closest.placement.rotation
    and row
      == Join { ..closest, placement: row.placement, mean_gap: row.mean_gap, overlap: row.overlap }
}

fn distance_between(row: Join, other: Join) -> F64 {
  (row.placement.shift - other.placement.shift).length()
}

test "both calls refuse a width that's out of range, and leave every output alone" {
  a_b = a_b_c()[..2]
  packed = pack(a_b)
  settings = Settings { seam_width: each(-0.1, 1.01, F64.infinity(), F64.nan()) }
  var round = blank_round(2, 1, 4)
  expect find_joins(packed.fragments(), settings, edit round.rows) fails :bad_setting(:seam_width)
  expect assemble_into(edit round, a_b, [b_on_a], [], settings) fails :bad_setting(:seam_width)

  expect round == blank_round(2, 1, 4)
  expect describe(:bad_setting(:seam_width)) == "the setting seam_width is out of range"
}

test "both calls accept a width up to max_gap" {
  a_b = a_b_c()[..2]
  settings = each(Settings { seam_width: 1.0 }, Settings { seam_width: 1.5, max_gap: 2.0 })
  expect not first_call(a_b, settings).is_empty()
  expect not round_of(a_b, settings: settings).rows.is_empty()
}

test "with the default width, a row is the closest fit" {
  row = first_call(a_b_c()[..2])[0]
  expect (row.placement.place(point(135.0, 28.0)) - point(35.0, 28.0)).length() <= 0.4
  expect row.mean_gap < 0.1
}

test "a row stands back by the width in both calls, and keeps the closest fit's figures" {
  a_b = a_b_c()[..2]
  rows = first_call(a_b, wide)
  expect (rows[0].placement.place(point(135.0, 28.0)) - point(35.0, 28.8)).length() <= 0.4
  expect 0.55 <= rows[0].mean_gap <= 0.85 and is_only_shifted(rows[0], first_call(a_b)[0])
  expect round_of(a_b, settings: wide).rows == rows
}

test "the moved piece stands back from the fixed one, whichever way the outlines run" {
  var b_a = a_b_c()[..2].reversed()
  for edit shard in b_a {
    if each(false, true) { shard.outline.reverse() }
  }

  row = first_call(b_a, wide)[0]
  expect (row.placement.place(point(35.0, 28.0)) - point(135.0, 27.2)).length() <= 0.4
}

test "a confirmed row is laid out as it's given" {
  a_b = a_b_c()[..2]
  row = each(b_on_a, first_call(a_b, wide)[0])
  round = round_of(a_b, [row], [], wide)
  expect round.layout[1].placement.distance_to(row.placement, a_b[1].outline) < 1e-12
  expect round.misfits is [misfit] and misfit < 1e-12 and round.rows.is_empty()
}

test "a worn break opens by about the width, and its gap is measured there" (seed: u32) {
  (half, whole) = broken_slab(seed)
  lower = half.moved(somewhere_on_a_tray(seed))
  upper = whole.worn().moved(somewhere_on_a_tray(Int(seed) + 1))
  usual = Settings { overlap_allowance: 50.0, max_gap: 1.5, min_contact_length: 60.0 }
  seam_width = each(0.3, 0.8, 1.5)
  [closest] = first_call([lower, upper], usual) else panic("not one row")
  [row] = first_call([lower, upper], Settings { ..usual, seam_width }) else panic("not one row")
  expect is_only_shifted(row, closest)
  expect 0.95 * seam_width < distance_between(row, closest) < seam_width + 1e-9

  placed = row.placement.apply(upper.outline)
  gaps =
    List.filled_by(slab_width, x => distance_to(lower.outline, placed[x].mix(placed[x + 1], 0.5)))
  expect row.mean_gap.is_near(gaps.sum() / F64(slab_width), 0.08)
}

test "a row that's drawn further apart than the width stays as it is, and any other stands back by the width" {
  (lower, whole) = broken_slab(each(0..5))
  shards = [lower, whole.worn()]
  generous = Settings { overlap_allowance: 50.0, min_contact_length: 60.0 }
  strict = Settings { ..generous, overlap_allowance: 0.0 }
  drawn = distance_between(first_call(shards, strict)[0], first_call(shards, generous)[0])
  expect 0.25 < drawn < 0.55
  expect first_call(shards, Settings { ..strict, seam_width: drawn - 0.01 })
    == first_call(shards, strict)

  // The width is measured from the closest fit, and isn't added to the drawing apart.
  expect first_call(shards, Settings { ..strict, seam_width: 0.8 })
    == first_call(shards, Settings { ..generous, seam_width: 0.8 })
}

// Returns A, and a B whose arm reaches round it, and runs under 40 mm of it at this distance.
fn hooked(room: F64) -> List<Shard> {
  arm = [(170, 20), (170, -4), (150, -4), (150, 0), (110, 0), (110, -9), (180, -9), (180, 45)]
  var b = piece([(100, 20), (120, 15), (135, 28), (160, 20)] + arm + [(120, 45)])
  for corner in [7, 8] { b.outline[corner].y = -room }
  [copy a_b_c()[0], b]
}

test "a piece that would run into its partner stands back only as far as it can" {
  (room, wanted) = each((1.0, 0.8), (0.7, 0.6), (0.45, 0.4), (0.25, 0.2), (0.1, 0.0))
  shards = hooked(room)
  usual = Settings { overlap_allowance: 2.0, max_chip_length: 3.0, min_score: 55.0 }
  [closest] = first_call(shards, usual) else panic("not one row")
  [row] = first_call(shards, Settings { ..usual, seam_width: 0.8 }) else panic("not one row")
  expect is_only_shifted(row, closest) and distance_between(row, closest).is_near(wanted, 0.01)
  expect clipped_area(shards[0].outline, row.placement.apply(shards[1].outline)) <= 2.0
}

test "a loose piece that fills another's hole hardly moves, even where overlap is allowed" {
  shards =
    [ring(24), polygon(24, 12.0)].map(outline => Shard { outline, colors: outline.map(_ => ochre) })
  generous = Settings { overlap_allowance: 50.0 }
  closest = first_call(shards, generous)[0]
  row = first_call(shards, Settings { ..generous, seam_width: 0.8 })[0]
  expect closest.contact_length > 65.0 and distance_between(row, closest) < 0.1
}

test "on any rubble, a width only shifts the first call's rows, and by no more" (pile: Pile) {
  shards = pile.map(rubble => rubble.shard())
  usual = Settings { ..any_contact, overlap_allowance: each(0.0, 5.0) }
  settings = Settings { ..usual, seam_width: 0.8 }
  (tight, rows) = (first_call(shards, usual), first_call(shards, settings))
  closest = first_call(shards, Settings { ..usual, overlap_allowance: 1e9 })
  expect rows.size == tight.size and round_of(shards, settings: settings).rows == rows
  for at, row in rows {
    expect is_only_shifted(row, tight[at])
    if closest.first_where(other => is_only_shifted(row, other)) is some(fit) {
      expect distance_between(tight[at], fit) <= distance_between(row, fit) + 1e-9 <= 0.8 + 2e-9
    }

    moved = row.placement.apply(shards[row.moved.fragment].outline)
    expect row.overlap.is_near(clipped_area(shards[row.fixed.fragment].outline, moved), 1e-6)
    expect row.overlap <= settings.overlap_allowance
  }
}

test "a row is finite under the widest width" {
  widest = Settings { max_gap: F64.max_value(), seam_width: F64.max_value() }
  rows = first_call(a_b_c(), widest)
  expect not rows.is_empty() and rows.all(row => row.is_finite())
}

test "a piece stands back from both seams of a notch" {
  (tight, round) = (round_of(p_q_r(), [q_on_p]), round_of(p_q_r(), [q_on_p], [], wide))
  [closest] = rows_putting(tight, 2, in_notch, p_q_r()) else panic("not one row")
  [row] = rows_putting(round, 2, in_notch, p_q_r()) else panic("not one row")
  laid = row.placement.then(round.layout[row.fixed.fragment].placement)
  expect (laid.place(point(240.0, 40.0)) - point(40.0, 40.8)).length() <= 0.4
  expect is_only_shifted(row, closest)

  // R's first two edges face Q, and its last two face P.
  (p, q) = (p_q_r()[0].outline, q_on_p.placement.apply(p_q_r()[1].outline))
  r = laid.apply(p_q_r()[2].outline)
  gaps = [(0, q), (1, q), (4, p), (5, p)].map(((edge, facing)) => {
    distance_to(facing, r[edge].mix(r[(edge + 1) % 6], 0.5))
  })

  expect gaps.all(gap => gap > 0.15) and row.mean_gap.is_near(gaps.sum() / 4.0, 0.08)
}

test "a width opens a notch however the pieces are numbered and lie, even in a widened group" (
  seed: u32,
) {
  var rng = random.new(seed), order = [0, 1, 2]
  rng.shuffle(edit order)
  trays = List.filled_by(3, at => somewhere_on_a_tray(3 * Int(seed) + at))
  shards = order.map(at => p_q_r()[at].moved(trays[at]))
  [p, q, r] = [0, 1, 2].map(at => order.find(at) else never) else never

  beside = shift(each(-100.0, -99.2), 0.0)
  confirmed = [decided(p, q, trays[1].inverse().then(beside).then(trays[0]))]
  rounds = [Settings {}, wide].map(settings => round_of(shards, confirmed, [], settings))
  wanted = trays[2].inverse().then(in_notch).then(trays[0]).then(rounds[0].layout[p].placement)
  [[closest], [row]] =
    rounds.map(round => rows_putting(round, r, wanted, shards)) else panic("not one row each")
  expect is_only_shifted(row, closest) and 0.75 < distance_between(row, closest) < 0.8 + 1e-9
  expect row.mean_gap > closest.mean_gap + 0.3 and row.overlap == 0.0
}

test "a widened row that's rejected doesn't come back, however near placements have to be" {
  (shards, confirmed) = each((p_q_r(), [q_on_p][..]), (a_b_c(), [q_on_p][..0]))
  settings = Settings { ..wide, same_placement_distance: 0.3 }
  best = copy round_of(shards, confirmed, [], settings).rows[0]
  expect round_of(shards, confirmed, [best], settings).rows.all(row => {
    (row.fixed.fragment, row.moved.fragment) != (best.fixed.fragment, best.moved.fragment)
      or row.placement.distance_to(best.placement, shards[row.moved.fragment].outline) > 0.3
  })
}

// Each half of a slab holds a tile off to its side, and joining the halves drives the tip of the
// upper one's this far into the other, from below. Returns that row.
fn row_with_tiles(upper: Shard, depth: F64, settings: Settings) -> Join {
  tile = Shard { ..piece([(200, 0), (240, 0), (240, 10), (200, 10)]), thickness: 30.0 }
  spike = Shard { ..piece([(215, -20), (225, -20), (220, 0)]), thickness: 40.0 }
  confirmed = [decided(0, 2, unmoved), decided(1, 3, shift(0.0, depth))]
  shards = [broken_slab(1).0, upper, tile, spike]
  [row] = round_of(shards, confirmed, [], Settings { ..settings, min_score: 40.0 }).rows
    else panic("not one row")
  row
}

test "a group stands back only as far as its other fragments can" {
  upper = broken_slab(1).1

  // The tip keeps the allowance until it's 4.47 mm in.
  (depth, wanted) = each((-9.0, 0.8), (3.95, 0.4), (4.35, 0.0))
  closest = row_with_tiles(upper, depth, Settings {})
  row = row_with_tiles(upper, depth, wide)
  expect is_only_shifted(row, closest) and distance_between(row, closest).is_near(wanted, 0.02)
}

test "a group that's drawn further apart than the width stays as it is" {
  upper = broken_slab(1).1.worn()
  strict = Settings { overlap_allowance: 0.0 }
  drawn = row_with_tiles(upper, -9.0, strict)
  expect row_with_tiles(upper, -9.0, Settings { ..strict, seam_width: 0.2 }) == drawn

  closest = row_with_tiles(upper, -9.0, Settings { overlap_allowance: 50.0 })
  row = row_with_tiles(upper, -9.0, Settings { ..strict, seam_width: 0.8 })
  expect is_only_shifted(row, closest) and distance_between(row, closest).is_near(0.8, 0.02)
}

test "a piece in a group's hole hardly moves, even where overlap is allowed" {
  shards = halves_and_plug()
  [[closest], [row]] = [0.0, 0.8].map(seam_width => {
    settings = Settings { seam_width, overlap_allowance: 50.0, min_contact_length: 95.0 }
    rows_putting(round_of(shards, [decided(0, 1, unmoved)], [], settings), 2, unmoved, shards)
  }) else panic("not one row each")

  expect is_only_shifted(row, closest) and distance_between(row, closest) < 0.1
}

test "a width never changes the layout or the misfits" (errors: [(i8, i8); 3]) {
  [first, second, third] =
    errors.map(((x, y)) => shift(F64(x) / 64.0 - 100.0, F64(y) / 64.0)) else never
  ring = [decided(0, 1, first), decided(1, 2, second), decided(0, 2, third.then(q_on_p.placement))]
  confirmed = ring[..each(1, 3)]
  (tight, round) = (round_of(p_q_r(), confirmed), round_of(p_q_r(), confirmed, [], wide))
  expect round.layout == tight.layout and round.misfits == tight.misfits
}

test "a group's row is finite under a huge width" {
  width = each(1e6, 1e17, 1e300, F64.max_value())
  rows = round_of(p_q_r(), [q_on_p], [], Settings { max_gap: width, seam_width: width }).rows
  expect not rows.is_empty() and rows.all(row => row.is_finite() and row.overlap <= 5.0)
}

test "a new width brings a rejected row back only if it moves it to a new placement" {
  a_b = a_b_c()[..2]
  rejected = [copy first_call(a_b)[0]]
  (settings, distance) = each((Settings { same_placement_distance: 0.5 }, 2.0), (wide, 5.0))
  expect round_of(a_b, [], rejected, settings).rows.all(row => {
    row.placement.distance_to(rejected[0].placement, a_b[1].outline) > distance
  })

  round = round_of(a_b, [], rejected, Settings { ..wide, same_placement_distance: 0.5 })
  expect round.rows[0] == first_call(a_b, wide)[0] and is_only_shifted(round.rows[0], rejected[0])
}

test "a hooked break turns much of the width into a slide" {
  edge = [(0, 0), (50, 0), (42, 5), (100, 5)]
  shards = [piece(edge[..] + [(93, -40), (13, -54)]), piece(edge[..] + [(83, 65), (4, 55)])]
  (closest, row) = (first_call(shards)[0], first_call(shards, wide)[0])
  expect closest.placement.distance_to(unmoved, shards[1].outline) < 0.5
  expect is_only_shifted(row, closest)
  expect (row.placement.shift - closest.placement.shift - point(-0.71, 0.37)).length() <= 0.02
}
