import math { pi, tau }
import ./geometry { Placement, point }
import ./pieces { a_b_c, decided, shift }
import ./slabs { pack }

fn problem_of(confirmed: [Join], rejected: [Join], settings: Settings = Settings {}) -> Problem? {
  packed = pack(a_b_c())
  Decisions { confirmed, rejected }.problem(packed.fragments(), settings)
}

test "a flawed row is named, with its list and its flaw" {
  good = decided(0, 1, shift(-100.0, 0.0))
  (missing, wild) = (each(-1, 3, Int.min_value()), each(F64.nan(), F64.infinity()))
  (bad, flaw) = each(
    (decided(0, missing, good.placement), RowFlaw.missing_fragment),
    (decided(missing, 0, good.placement), RowFlaw.missing_fragment),
    (decided(1, 1, good.placement), RowFlaw.same_fragment),
    (decided(0, 1, Placement { ..good.placement, rotation: wild }), RowFlaw.not_finite),
    (decided(0, 1, shift(wild, 0.0)), RowFlaw.not_finite),
    (decided(0, 1, shift(0.0, -wild)), RowFlaw.not_finite),
  )

  expect problem_of([good, bad], []) == :bad_row(FlawedRow { list: :confirmed, row: 1, flaw })
  expect problem_of([], [good, good, bad]) == :bad_row(FlawedRow { list: :rejected, row: 2, flaw })
}

test "a confirmed row can't be within the setting of a rejected one, written either way round" {
  (miss, is_same) = each((0.0, true), (3.0, true), (5.0, true), (5.001, false), (6.0, false))
  confirmed = each(decided(0, 1, shift(-100.0, 0.0)), decided(1, 0, shift(100.0, 0.0)))
  rejected = each(decided(0, 1, shift(miss - 100.0, 0.0)), decided(1, 0, shift(100.0, miss)))
  other_pair = decided(0, 2, shift(-100.0, 0.0))

  problem = problem_of([confirmed], [other_pair, rejected])
  expect problem
    == if is_same { :contradiction(Contradiction { confirmed: 0, rejected: 1 }) } else { none }
  expect problem_of([confirmed], [rejected], Settings { same_placement_distance: 6.0 }) is not none
}

test "two placements are compared with the lower-numbered fragment held still" {
  // Turning about B's middle moves no point of B by 4 mm, but moves A's by up to 13.
  middle = point(130.0, 25.0)
  turned = Placement.taking(middle, middle, 0.1)
  rejected = each(decided(0, 1, turned), decided(1, 0, turned.inverse()))
  expect problem_of([decided(1, 0, shift(0.0, 0.0))], [rejected]) is some(:contradiction(_))
}

test "whole turns make no difference to a placement" {
  (one, other) = each((0.5, 0.5 - 3.0 * tau), (pi, -pi), (1e300, 1e300))
  rows = [one, other].map(rotation => decided(0, 1, Placement { ..shift(0.0, 0.0), rotation }))
  expect problem_of(rows[..1], rows[1..]) is some(:contradiction(_))
}

test "same_placement_distance has to be finite and over 0" {
  settings = Settings { same_placement_distance: each(0.0, -1.0, F64.nan(), F64.infinity()) }
  expect problem_of([], [], settings) == :bad_setting(:same_placement_distance)
  expect problem_of([], [], Settings { same_placement_distance: 1e-300 }) is none
  expect problem_of([], [], Settings { max_gap: 0.0 }) == :bad_setting(:max_gap)
}
