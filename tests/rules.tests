// Checks the rules of assemble with geometry that shares nothing with the library's.

import math { pi }
import ../fresco { place }
import ../src/geometry { Placement, Point, point, signed_area }
import ../src/join { Join }
import ../src/pieces { decided, p_q_r, piece, shift }
import ../src/rubble { Rubble, Shape, any_contact }
import ../src/settings { Settings }
import ../src/shapes { clipped_area }
import ../src/slabs { Shard, broken_slab }
import ./call_helpers { Round, round_of }

fn placed(placement: Placement, outline: [Point]) -> List<Point> {
  outline.map(spot => place(placement, spot))
}

fn unplaced(placement: Placement, outline: [Point]) -> List<Point> {
  back = Placement { rotation: -placement.rotation, shift: Point.zero() }
  outline.map(spot => place(back, spot - placement.shift))
}

fn group_of(round: Round, fragment: Int) -> Int { round.layout[fragment].group }

fn has_fragment(round: Round, row: Join, fragment: Int) -> Bool {
  [row.fixed, row.moved].any(end => group_of(round, end.fragment) == group_of(round, fragment))
}

// Takes points from a fragment's tray to their place beside a row's fixed fragment, or back again.
fn carried(round: Round, row: Join, fragment: Int, points: [Point], is_back: Bool) -> List<Point> {
  is_moved = group_of(round, fragment) == group_of(round, row.moved.fragment)
  named = if is_moved { row.moved.fragment } else { row.fixed.fragment }
  (own, partner) = (round.layout[fragment].placement, round.layout[named].placement)
  if is_back {
    beside = if is_moved { unplaced(row.placement, points) } else { copy points }
    return unplaced(own, placed(partner, beside))
  }

  beside = unplaced(partner, placed(own, points))
  if is_moved { placed(row.placement, beside) } else { beside }
}

// Returns how far a row puts a decision's two fragments from where the decision does, or none if it
// doesn't bring those two together.
fn miss(round: Round, shards: [Shard], row: Join, decision: Join) -> F64? {
  (one, other) = (decision.fixed.fragment, decision.moved.fragment)
  if not (has_fragment(round, row, one) and has_fragment(round, row, other)) { return none }
  if group_of(round, one) == group_of(round, other) { return none }

  (lower, higher) = (min(one, other), max(one, other))
  outline = shards[higher].outline
  given = carried(round, row, lower, carried(round, row, higher, outline, false), true)
  wanted = if one < other {
    placed(decision.placement, outline)
  } else {
    unplaced(decision.placement, outline)
  }

  List.filled_by(outline.size, k => (given[k] - wanted[k]).length()).max()
}

fn checked_round(
  shards: [Shard],
  confirmed: [Join],
  rejected: [Join],
  settings: Settings,
) -> Round {
  round = round_of(shards, confirmed, rejected, settings)
  for at, row in round.rows {
    (fixed, moved) = (row.fixed.fragment, row.moved.fragment)
    expect fixed < moved and group_of(round, fixed) != group_of(round, moved)
    expect -pi <= row.placement.rotation <= pi and row.score <= row.contact_length
    expect 0.0
      <= row.mean_gap
      <= settings.max_gap + max(0.5 * settings.max_gap, settings.seam_width)

    members = [fixed, moved].map(named => {
      List.filled_by(shards.size, k => k).filter(k => group_of(round, k) == group_of(round, named))
    })

    var overlap = 0.0
    for other in members[1] {
      outline = carried(round, row, other, shards[other].outline, false)
      expect signed_area(outline).is_near(signed_area(shards[other].outline), 1e-6)
      for one in members[0] {
        overlap =
          max(overlap, clipped_area(carried(round, row, one, shards[one].outline, false), outline))
      }
    }

    expect row.overlap.is_near(overlap, 1e-5) and row.overlap <= settings.overlap_allowance

    are_loose = members.all(each => each.size == 1)
    for other in rejected + if are_loose { round.rows[..0] } else { round.rows[..at] } {
      if miss(round, shards, row, other) is some(distance) {
        expect distance > settings.same_placement_distance - 1e-9
      }
    }
  }

  round
}

// Picks a row of the table by its number, and says whether it's confirmed.
type Choices = List<(u8, Bool)> where it.size <= 4

// Returns how many rows were checked once something had been confirmed.
fn play(shards: [Shard], choices: Choices, settings: Settings) -> Int {
  var confirmed = List<Join>(), rejected = List<Join>(), checked = 0
  var round = round_of(shards, settings: settings)
  for (number, is_confirmed) in choices {
    if round.rows.is_empty() { break }
    row = copy round.rows[Int(number) % round.rows.size]
    if is_confirmed { confirmed.push(row) } else { rejected.push(row) }
    round = checked_round(shards, confirmed, rejected, settings)
    if not confirmed.is_empty() { checked += round.rows.size }

    // A row that's confirmed as it stands gives the overlap that it promised.
    expect round.misfits.all(misfit => misfit < 1e-9)
    expect round.layout.all(each => each.overlap <= settings.overlap_allowance + 1e-5)
  }

  checked
}

test "any rounds on any rubble keep the rules" (pile: [Rubble; 4], choices: Choices) {
  set_time_limit(120s)
  settings = each(
    any_contact,
    Settings { ..any_contact, overlap_allowance: 0.0, same_placement_distance: 0.01 },
    Settings {
      ..any_contact,
      overlap_allowance: 40.0,
      max_gap: 3.0,
      same_placement_distance: 20.0,
    },
  )

  _ = play(pile.map(rubble => rubble.shard()), choices, settings)
}

test "any rounds with a seam width keep the rules" (pile: [Rubble; 4], choices: Choices) {
  set_time_limit(120s)
  settings = Settings { ..any_contact, seam_width: 0.8, overlap_allowance: 1.0 }
  _ = play(pile.map(rubble => rubble.shard()), choices, settings)
}

test "rounds on every shape of rubble get some rows to check" {
  shards = Shape.all.map(shape => Rubble { shape, seed: 1, is_scattered: true }.shard())
  seam_width = each(0.0, 1.0)
  settings = Settings {
    ..any_contact,
    sample_spacing: 0.25,
    max_thickness_difference: 9.0,
    seam_width,
  }

  expect play(shards, [(0, true), (0, false), (3, true), (1, false)], settings) > 20
}

test "any finite placements are accepted, and give finite rows" (numbers: [[F64; 3]; 3]) {
  scale = each(1.0, 1e14, 1e300)
  rows = numbers.map(each => {
    [rotation, x, y] = each
        .map(number => number * scale)
        .map(number => if number.is_finite() { number } else { F64.max_value() })
      else never
    Placement { rotation, shift: point(x, y) }
  })

  confirmed = [decided(0, 1, rows[0]), decided(1, 0, rows[1])]
  round = round_of(p_q_r(), confirmed[..each(1, 2)], [decided(2, 1, rows[2])], any_contact)
  expect round.layout.map(each => each.group) == [0, 0, 2]
  expect round.rows.all(row => {
    [row.score, row.mean_gap, row.placement.rotation].all(number => number.is_finite())
      and row.placement.shift.is_finite()
  })
}

test "a fragment that's confirmed absurdly far away gets no row that isn't finite" {
  far = Placement { rotation: 1.08e16, shift: point(1.08e16, 1.08e16) }
  round = round_of(p_q_r(), [decided(0, 1, far)], [], any_contact)
  expect round.rows.all(row => row.placement.is_finite() and row.mean_gap.is_finite())
}

test "a perfect seam is refused if two other fragments of its groups collide" {
  (lower, upper) = broken_slab(1)

  // Each half holds a tile off to its side. Joining the halves lays 2 by 10 mm of one on the other.
  tile = Shard { ..piece([(200, 0), (210, 0), (210, 10), (200, 10)]), thickness: 30.0 }
  confirmed = [decided(0, 2, shift(0.0, 0.0)), decided(1, 3, shift(8.0, 0.0))]
  (overlap_allowance, count) = each((25.0, 1), (10.0, 0))
  settings = Settings { overlap_allowance, min_score: 55.0 }
  rows = checked_round([lower, upper, tile, tile], confirmed, [], settings).rows
  expect rows.size == count and rows.all(row => row.overlap.is_near(20.0, 2.0))
}

test "short seams are added up even where they're far apart" {
  // A bar rests on two posts, and meets each for 19 mm.
  left = piece([(0, 0), (16, 0), (16, 40), (11, 44), (6, 39), (0, 42)])
  right = piece([(70, 0), (86, 0), (86, 41), (81, 37), (75, 43), (70, 40)])
  bar = piece([
    (0, 42),
    (6, 39),
    (11, 44),
    (16, 40),
    (30, 50),
    (60, 52),
    (70, 40),
    (75, 43),
    (81, 37),
    (86, 41),
    (95, 70),
    (-9, 65),
  ])
  (shards, home) = ([left, right, bar], decided(0, 2, shift(0.0, 0.0)))
  settings = Settings { min_contact_length: 32.0 }
  round = checked_round(shards, [decided(0, 1, home.placement)], [], settings)
  found =
    round.rows.filter(row => miss(round, shards, row, home) is some(distance) and distance < 0.5)
  expect found is [row] and 36.0 <= row.contact_length <= 44.0
}

test "rows that tie are in order of the fragments that they name, and not of their groups" {
  (lower, upper) = broken_slab(1)
  tile = Shard { ..piece([(200, 0), (210, 0), (210, 10), (200, 10)]), thickness: 30.0 }
  confirmed = [decided(1, 5, shift(0.0, 0.0)), decided(2, 4, shift(0.0, 0.0))]
  shards = [lower, tile, tile, lower, upper, upper]
  rows = checked_round(shards, confirmed, [], Settings { min_score: 55.0 }).rows
  pairs = rows.map(row => (row.fixed.fragment, row.moved.fragment))
  expect pairs.sorted() == [(0, 4), (0, 5), (3, 4), (3, 5)]
  expect rows.map(row => (-row.score, row.moved.fragment, row.fixed.fragment)).is_sorted()
}
