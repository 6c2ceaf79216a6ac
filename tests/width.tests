// Tests the seam width, through both calls.

import ../fresco { assemble, describe, find_joins }
import ../src/decisions { Decisions }
import ../src/geometry { point }
import ../src/join { Join }
import ../src/pieces { a_b_c, decided, piece, shift }
import ../src/rubble { Rubble, polygon, ring }
import ../src/settings { Settings }
import ../src/shapes { clipped_area, distance_to }
import ../src/slabs { Shard, broken_slab, ochre, pack, slab_width, somewhere_on_a_tray }
import ./rounds { blank_round, first_call, round_of }

const b_on_a = decided(0, 1, shift(-100.0, 0.0))
const wide = Settings { seam_width: 0.8 }

// Says whether two rows differ only in their shift, their gap and their overlap.
fn is_only_shifted(row: Join, closest: Join) -> Bool {
  row.placement.rotation == closest.placement.rotation
    and row
      == Join { ..closest, placement: row.placement, mean_gap: row.mean_gap, overlap: row.overlap }
}

fn distance_between(row: Join, other: Join) -> F64 {
  (row.placement.shift - other.placement.shift).length()
}

test "both calls refuse a width that's out of range, and leave every output alone" {
  packed = pack(a_b_c()[..2])
  settings = Settings { seam_width: each(-0.1, 1.01, F64.infinity(), F64.nan()) }
  var round = blank_round(2, 1, 4)
  expect find_joins(packed.fragments(), settings, edit round.rows) fails :bad_setting(:seam_width)

  confirmed = [b_on_a]
  expect assemble(
    packed.fragments(),
    settings,
    Decisions { confirmed, rejected: [] },
    edit round.layout,
    edit round.misfits,
    edit round.rows,
  ) fails :bad_setting(:seam_width)

  expect round == blank_round(2, 1, 4)
  expect describe(:bad_setting(:seam_width)) == "the setting seam_width is out of range"
}

test "both calls accept a width up to max_gap" {
  a_b = a_b_c()[..2]
  settings = each(Settings { seam_width: 1.0 }, Settings { seam_width: 1.5, max_gap: 2.0 })
  expect not first_call(a_b, settings).is_empty()
  expect not round_of(a_b, settings: settings).rows.is_empty()
}

test "with the default width, a row is the closest fit" {
  row = first_call(a_b_c()[..2])[0]
  expect (row.placement.place(point(135.0, 28.0)) - point(35.0, 28.0)).length() <= 0.4
  expect row.mean_gap < 0.1
}

test "a row stands back by the width in both calls, and keeps the closest fit's figures" {
  a_b = a_b_c()[..2]
  rows = first_call(a_b, wide)
  expect (rows[0].placement.place(point(135.0, 28.0)) - point(35.0, 28.8)).length() <= 0.4
  expect 0.55 <= rows[0].mean_gap <= 0.85 and is_only_shifted(rows[0], first_call(a_b)[0])
  expect round_of(a_b, settings: wide).rows == rows
}

test "it's the moved piece that stands back, whichever way the outlines run" {
  var b_a = a_b_c()[..2].reversed()
  for edit shard in b_a {
    if each(false, true) { shard.outline.reverse() }
  }

  row = first_call(b_a, wide)[0]
  expect (row.placement.place(point(35.0, 28.0)) - point(135.0, 27.2)).length() <= 0.4
}

test "a confirmed row is laid out as it's given" {
  a_b = a_b_c()[..2]
  row = each(b_on_a, first_call(a_b, wide)[0])
  round = round_of(a_b, [row], [], wide)
  expect round.layout[1].placement.distance_to(row.placement, a_b[1].outline) < 1e-12
  expect round.misfits is [misfit] and misfit < 1e-12 and round.rows.is_empty()
}

test "a worn break opens by about the width, and its gap is measured there" (seed: u32) {
  (half, whole) = broken_slab(seed)
  lower = half.moved(somewhere_on_a_tray(seed))
  upper = whole.worn().moved(somewhere_on_a_tray(Int(seed) + 1))
  usual = Settings { overlap_allowance: 50.0, max_gap: 1.5, min_contact_length: 60.0 }
  seam_width = each(0.3, 0.8, 1.5)
  [closest] = first_call([lower, upper], usual) else panic("not one row")
  [row] = first_call([lower, upper], Settings { ..usual, seam_width }) else panic("not one row")
  expect is_only_shifted(row, closest)
  expect 0.95 * seam_width < distance_between(row, closest) < seam_width + 1e-9

  placed = row.placement.apply(upper.outline)
  gaps =
    List.filled_by(slab_width, x => distance_to(lower.outline, placed[x].mix(placed[x + 1], 0.5)))
  expect row.mean_gap.is_near(gaps.sum() / F64(slab_width), 0.08)
}

test "a row that's drawn further apart than the width stays as it is, and others go on to it" {
  (lower, whole) = broken_slab(each(0..5))
  shards = [lower, whole.worn()]
  generous = Settings { overlap_allowance: 50.0, min_contact_length: 60.0 }
  strict = Settings { ..generous, overlap_allowance: 0.0 }
  drawn = distance_between(first_call(shards, strict)[0], first_call(shards, generous)[0])
  expect 0.25 < drawn < 0.55
  expect first_call(shards, Settings { ..strict, seam_width: drawn - 0.01 })
    == first_call(shards, strict)

  // The width is measured from the closest fit, and isn't added to the drawing apart.
  expect first_call(shards, Settings { ..strict, seam_width: 0.8 })
    == first_call(shards, Settings { ..generous, seam_width: 0.8 })
}

// Returns A, and a B whose arm reaches round it, and runs under 40 mm of it at this distance.
fn hooked(room: F64) -> List<Shard> {
  arm = [(170, 20), (170, -4), (150, -4), (150, 0), (110, 0), (110, -9), (180, -9), (180, 45)]
  var b = piece([(100, 20), (120, 15), (135, 28), (160, 20)] + arm + [(120, 45)])
  for corner in [7, 8] { b.outline[corner].y = -room }
  [copy a_b_c()[0], b]
}

test "a piece that would run into its partner stands back only as far as it can" {
  (room, wanted) = each((1.0, 0.8), (0.7, 0.6), (0.45, 0.4), (0.25, 0.2), (0.1, 0.0))
  shards = hooked(room)
  usual = Settings { overlap_allowance: 2.0, max_chip_length: 3.0, min_score: 55.0 }
  [closest] = first_call(shards, usual) else panic("not one row")
  [row] = first_call(shards, Settings { ..usual, seam_width: 0.8 }) else panic("not one row")
  expect is_only_shifted(row, closest) and distance_between(row, closest).is_near(wanted, 0.01)
  expect clipped_area(shards[0].outline, row.placement.apply(shards[1].outline)) <= 2.0
}

test "a loose piece that fills another's hole hardly moves, even where overlap is allowed" {
  shards =
    [ring(24), polygon(24, 12.0)].map(outline => Shard { outline, colors: outline.map(_ => ochre) })
  generous = Settings { overlap_allowance: 50.0 }
  closest = first_call(shards, generous)[0]
  row = first_call(shards, Settings { ..generous, seam_width: 0.8 })[0]
  expect closest.contact_length > 65.0 and distance_between(row, closest) < 0.1
}

type Pile = List<Rubble> where it.size <= 4

const any_contact = Settings { min_score: 0.0, min_contact_length: 1.0 }

test "on any rubble, a width only shifts the first call's rows, and by no more" (pile: Pile) {
  shards = pile.map(rubble => rubble.shard())
  usual = Settings { ..any_contact, overlap_allowance: each(0.0, 5.0) }
  settings = Settings { ..usual, seam_width: 0.8 }
  (tight, rows) = (first_call(shards, usual), first_call(shards, settings))
  closest = first_call(shards, Settings { ..usual, overlap_allowance: 1e9 })
  expect rows.size == tight.size and round_of(shards, settings: settings).rows == rows
  for at, row in rows {
    expect is_only_shifted(row, tight[at])
    if closest.first_where(other => is_only_shifted(row, other)) is some(fit) {
      expect distance_between(tight[at], fit) <= distance_between(row, fit) + 1e-9 <= 0.8 + 2e-9
    }

    moved = row.placement.apply(shards[row.moved.fragment].outline)
    expect row.overlap.is_near(clipped_area(shards[row.fixed.fragment].outline, moved), 1e-6)
    expect row.overlap <= settings.overlap_allowance
  }
}

test "a row is finite under the widest width" {
  widest = Settings { max_gap: F64.max_value(), seam_width: F64.max_value() }
  rows = first_call(a_b_c(), widest)
  expect not rows.is_empty() and rows.all(row => row.is_finite())
}
