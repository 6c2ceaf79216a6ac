import math { pi }
import random
import ../fresco { Counts, describe }
import ../src/geometry { Placement, unmoved }
import ../src/join { Join, Stretch }
import ../src/layout { LaidFragment }
import ../src/pieces { a_b_c, b_on_a, decided, in_notch, p_q_r, q_on_p, shift, squares }
import ../src/rubble { Pile, any_contact }
import ../src/settings { Settings }
import ../src/slabs { Shard, broken_slab, somewhere_on_a_tray }
import ./call_helpers { assemble_into, blank_round, first_call, round_of, rows_putting }

fn is_about(placement: Placement, wanted: Placement) -> Bool {
  (placement.shift - wanted.shift).length() <= 0.5
    and placement.rotation.is_near(wanted.rotation, 0.02)
}

test "with no decisions, nothing moves, and the table is the first call's" {
  a_b = a_b_c()[..2]
  round = round_of(a_b)
  expect round.rows == first_call(a_b) and is_about(round.rows[0].placement, shift(-100.0, 0.0))
  expect round.layout
    == [0, 1].map(group => LaidFragment { group, placement: unmoved, overlap: 0.0 })
}

test "with no decisions, any rubble gets the first call's table" (pile: Pile) {
  shards = pile.map(rubble => rubble.shard())
  expect round_of(shards, settings: any_contact).rows == first_call(shards, any_contact)
}

test "two loose fragments keep a row for each stretch where they meet" {
  (lower, whole) = broken_slab(1)
  (shards, settings) = ([lower, whole.chipped(37, 43)], Settings { max_chip_length: 3.0 })
  rows = round_of(shards, settings: settings).rows
  expect rows == first_call(shards, settings)
  expect rows.count(row => is_about(row.placement, unmoved)) == 2
}

test "a confirmed row makes a group, and isn't proposed again" {
  a_b = a_b_c()[..2]
  row = first_call(a_b)[0]
  round = round_of(a_b, [row])
  expect round.layout.all(each => each.group == 0) and round.layout[0].placement == unmoved
  expect round.layout[1].placement.distance_to(row.placement, a_b[1].outline) < 1e-12
  expect round.misfits is [misfit] and misfit < 1e-12 and round.rows.is_empty()
}

fn is_within_rounding(placement: Placement, wanted: Placement) -> Bool {
  (placement.shift - wanted.shift).length() <= 1e-6
    and placement.rotation.is_near(wanted.rotation, 1e-6)
}

test "a row that's confirmed twice counts twice" {
  round = round_of(squares(2), [40.0, 40.0, 43.0].map(x => decided(0, 1, shift(x, 0.0))))
  expect is_within_rounding(round.layout[1].placement, shift(41.0, 0.0))
  for at, misfit in [1.0, 1.0, 2.0] { expect round.misfits[at].is_near(misfit, 1e-6) }
}

test "a confirmed row may hold the higher fragment still, and turn more than once" {
  round =
    round_of(squares(2), [decided(1, 0, Placement { ..shift(80.0, 0.0), rotation: 4.5 * pi })])
  expect round.layout[0].placement == unmoved and round.misfits[0].is_near(0.0, 1e-6)
  expect is_within_rounding(round.layout[1].placement, Placement {
    ..shift(0.0, 80.0),
    rotation: -pi / 2.0,
  })
}

test "confirmed rows may add up to a rejected placement" {
  confirmed = [decided(0, 1, shift(40.0, 0.0)), decided(1, 2, shift(40.0, 0.0))]
  round = round_of(squares(3), confirmed, [decided(0, 2, shift(80.0, 0.0))])
  expect round.layout.all(each => each.group == 0) and round.layout[2].placement == shift(80.0, 0.0)
  expect round.misfits == [0.0, 0.0] and round.rows.is_empty()
}

test "a rejected row doesn't come back, whichever way round it's written" {
  a_b = a_b_c()[..2]
  all = first_call(a_b)
  rows = round_of(a_b, rejected: [each(all[0], decided(1, 0, shift(100.0, 0.0)))]).rows
  expect rows.all(row => row.placement.distance_to(all[0].placement, a_b[1].outline) > 5.0)
  expect all[1..].all(row => rows.has(row))
}

test "a rejected row no longer displaces its repeats" {
  (lower, upper) = broken_slab(1)
  shards = [lower.sawn(100.0), upper.sawn(60.0)]
  all = first_call(shards, any_contact)
  expect all.any(best => {
    round_of(shards, [], [best], any_contact).rows
      .any(row => row.repeats(best) and not all.has(row))
  })
}

test "a refusal says why, and leaves every output alone" {
  wild = decided(0, 1, Placement { ..b_on_a.placement, rotation: F64.nan() })
  cases: List<(List<Join>, List<Join>, Text)> = [
    ([b_on_a, decided(0, 2, unmoved)], [], "confirmed row 1 names a fragment that isn't there"),
    ([], [decided(1, 1, unmoved)], "rejected row 0 names one fragment twice"),
    ([wild], [], "confirmed row 0 has a placement that isn't finite"),
    (
      [b_on_a],
      [decided(0, 1, shift(-97.0, 0.0))],
      "confirmed row 0 has the same placement as rejected row 0",
    ),
  ]

  (confirmed, rejected, reason) = cases[each(0..4)]
  var round = blank_round(2, 2, 4), said = ""
  _ = assemble_into(edit round, a_b_c()[..2], confirmed, rejected) catch problem {
    said = describe(problem)
  }

  expect said == reason and round == blank_round(2, 2, 4)
  expect round_of(a_b_c()[..2], [b_on_a], [decided(0, 1, shift(-94.0, 0.0))]).misfits == [0.0]
}

test "the layout and the misfits need room, and what's spare is left alone" {
  blank = blank_round(each(1, 2, 3), each(0, 1, 2), 2)
  var round = copy blank
  counts = assemble_into(edit round, a_b_c()[..2], [b_on_a]) catch problem {
    expect problem == :no_room and round == blank
    expect blank.layout.size < 2 or blank.misfits.is_empty()
    return
  }

  expect counts == Counts { written: 0, found: 0 } and round.rows == blank.rows
  expect round.layout[2..] == blank.layout[2..] and round.misfits[1..] == blank.misfits[1..]
}

test "a filled edge isn't offered again, unless the conservator says so" {
  c_on_a = decided(0, 2, shift(-200.0, 0.0))
  expect first_call(a_b_c()).any(row => is_about(row.placement, c_on_a.placement))
  expect rows_putting(round_of(a_b_c(), [b_on_a]), 2, c_on_a.placement, a_b_c()).is_empty()

  both = round_of(a_b_c(), [b_on_a, c_on_a])
  expect both.layout.map(each => (each.group, each.overlap)) == [(0, 0.0), (0, 927.5), (0, 927.5)]
}

test "two seams that are too short alone make one join" {
  expect rows_putting(round_of(p_q_r()), 2, in_notch, p_q_r()).is_empty()

  round = round_of(p_q_r(), [q_on_p])
  [row] = rows_putting(round, 2, in_notch, p_q_r()) else panic("not one row")
  expect is_about(row.placement.then(round.layout[row.fixed.fragment].placement), in_notch)
  expect 32.0 <= row.contact_length <= 38.0

  last = round_of(p_q_r(), [q_on_p, row])
  expect last.layout.all(each => each.group == 0) and last.rows.is_empty()
}

test "a rejected placement is ruled out, whichever fragments a row would name" {
  rejected = each(
    decided(0, 2, in_notch),
    decided(1, 2, shift(-100.0, 0.0)),
    decided(2, 0, shift(200.0, 0.0)),
  )
  expect rows_putting(round_of(p_q_r(), [q_on_p], [rejected]), 2, in_notch, p_q_r()).is_empty()
}

test "a rejected placement that's further off rules nothing out" {
  rejected = decided(each(0, 1), 2, shift(-206.0, 0.0))
  expect rows_putting(round_of(p_q_r(), [q_on_p], [rejected]), 2, in_notch, p_q_r()).size == 1
}

test "a group's notch is filled however the pieces are numbered and traced, and wherever they lie" (
  seed: u32,
) {
  var rng = random.new(seed), order = [0, 1, 2]
  rng.shuffle(edit order)
  trays = List.filled_by(3, at => somewhere_on_a_tray(3 * Int(seed) + at))
  shards = order.map(at => {
    var shard = p_q_r()[at].moved(trays[at]).starting_at(rng.below(6))
    if rng.below(2) == 0 { shard.outline.reverse() }
    shard
  })

  [p, q, r] = [0, 1, 2].map(at => order.find(at) else never) else never
  round =
    round_of(shards, [decided(p, q, trays[1].inverse().then(q_on_p.placement).then(trays[0]))])
  wanted = trays[2].inverse().then(in_notch).then(trays[0]).then(round.layout[p].placement)
  [row] = rows_putting(round, r, wanted, shards) else panic("not one row")
  expect 32.0 <= row.contact_length <= 38.0 and row.fixed.fragment < row.moved.fragment
}

test "a row names the fragments and the edges of the longest seam" {
  // Cutting off either end of R leaves its other seam the longer.
  (corner, inward, fixed, first_edge) = each((4, 5, 1, 3), (2, 1, 0, 4))
  var shards = p_q_r()
  edit outline = shards[2].outline
  outline[corner] = outline[corner].mix(outline[inward], 0.6)

  round = round_of(shards, [q_on_p])
  [row] = rows_putting(round, 2, in_notch, shards) else panic("not one row")
  expect row.fixed == Stretch { fragment: fixed, first_edge, last_edge: first_edge + 1 }
}
