// Hand-drawn breaks that are hard to find, however they're traced and numbered.

import ../src/geometry { unmoved }
import ../src/join { Join }
import ../src/paint { Color }
import ../src/pieces { decided, piece }
import ../src/slabs { Shard }
import ./call_helpers { first_call, round_of }

// Chooses each corner to start at, and each way round.
fn each_tracing(shard: Shard) -> Shard {
  var traced = shard.starting_at(each(0..shard.outline.size))
  if each(false, true) {
    traced.outline.reverse()
    traced.colors.reverse()
  }

  traced
}

fn each_way(one: Shard, other: Shard) -> List<Shard> {
  var shards: List<Shard> = [each_tracing(one), each_tracing(other)]
  if each(false, true) { shards.reverse() }
  shards
}

// The first two shards are given as they fit, so their true row hardly moves them.
fn is_true(row: Join, shards: [Shard], min_contact: F64) -> Bool {
  row.moved.fragment == 1
    and row.placement.distance_to(unmoved, shards[1].outline) <= 3.0
    and row.contact_length >= min_contact
}

test "two small nicks don't hide a long break" {
  set_time_limit(120s)
  edge = [(0, 0), (20, 4), (22, 1), (24, 4), (40, 4), (42, 1), (44, 4), (64, 0)]
  shards = each_way(
    piece(edge[..] + [(53, -40), (13, -54)]),
    piece([(0, 0), (20, 4), (44, 4), (64, 0), (43, 65), (4, 55)]),
  )

  expect first_call(shards).any(row => is_true(row, shards, 50.0))
}

test "a nick at a break's only bend doesn't hide it" {
  set_time_limit(120s)
  shards = each_way(
    piece([(0, 0), (28, 7), (30, 5), (32, 7), (60, 0), (53, -40), (13, -54)]),
    piece([(0, 0), (28, 7), (32, 7), (60, 0), (43, 65), (4, 55)]),
  )

  expect first_call(shards).any(row => is_true(row, shards, 50.0))
}

fn stepped_halves() -> (Shard, Shard) {
  edge = [(0, 0), (25, 0), (23, 3), (50, 3)]
  (piece(edge[..] + [(43, -28), (13, -44)]), piece(edge[..] + [(33, 55), (4, 35)]))
}

test "a break with a small step comes first" {
  set_time_limit(120s)
  (lower, upper) = stepped_halves()
  shards = each_way(lower, upper)
  expect is_true(first_call(shards)[0], shards, 50.0)
}

test "a break with a small step comes first when a piece is glued to the far side" {
  set_time_limit(120s)
  (lower, upper) = stepped_halves()
  shards = [lower, upper, piece([(43, -28), (13, -44), (16, -69), (48, -48)])].map(each_tracing)
  expect is_true(round_of(shards, [decided(0, 2, unmoved)]).rows[0], shards, 50.0)
}

test "slightly faded paint doesn't hide a clean break, and is marked down" {
  set_time_limit(120s)
  (color, difference) = each(
    (Color { red: 195, green: 138, blue: 60 }, 6.9),
    (Color { red: 176, green: 128, blue: 38 }, 8.4),
  )

  upper = piece([(0, 0), (100, 0), (83, 65), (4, 55)])
  shards = each_way(piece([(0, 0), (100, 0), (93, -40), (13, -54)]), Shard {
    ..upper,
    colors: upper.colors.map(_ => color),
  })

  for rows in [first_call(shards), round_of(shards).rows] {
    row = rows.first_where(row => is_true(row, shards, 95.0)) else panic("no true row")
    expect row.color_difference.is_near(difference, 0.05)

    // A straight seam in matching paint earns at least half of its length.
    expect 0.25 < row.score / row.contact_length < 0.45
  }
}
