import ./geometry { point }
import ./shapes { rectangle }

const gray = Color { red: 99, green: 99, blue: 99 }
const triangle = [point(0.0, 0.0), point(9.0, 0.0), point(0.0, 9.0)]

fn problem_of(points: [Point], starts: [u32], thicknesses: [F64]) -> Problem? {
  colors = List.filled(points.size, gray)
  Fragments { points, colors, starts, thicknesses }.problem(Settings {})
}

// Returns the flaw that's reported when this fragment follows a sound one.
fn flaw_of(outline: [Point], thickness: F64 = 10.0) -> Flaw? {
  problem = try problem_of(rectangle(0.0, 0.0, 5.0, 5.0) + outline, [0, 4], [10.0, thickness])
  :bad_fragment(FlawedFragment { fragment: 1, flaw }) = problem else panic("another problem")
  flaw
}

test "each fragment gets its own part of the arrays" {
  points = rectangle(0.0, 0.0, 5.0, 5.0) + triangle
  colors = List.filled_by(7, k => Color { ..gray, red: u8(k) })
  fragments = Fragments { points, colors, starts: [0, 4], thicknesses: [9.0, 9.0] }
  expect fragments.problem(Settings {}) is none
  expect fragments.outline(0) == points[..4] and fragments.outline(1) == triangle
  expect fragments.edge_colors(1) == colors[4..]
}

test "arrays that don't belong together are refused" {
  expect problem_of([], [], []) is none
  expect problem_of(triangle, [0], []) == :sizes_differ
  expect problem_of(triangle, [], []) == :bad_starts
  expect problem_of(triangle, [1], [9.0]) == :bad_starts
  expect problem_of(triangle, [0, 4], [9.0, 9.0]) == :bad_starts
  expect problem_of(triangle, [0, 9, 2], [9.0, 9.0, 9.0]) == :bad_starts

  colorless = Fragments { points: triangle, colors: [], starts: [0], thicknesses: [9.0] }
  expect colorless.problem(Settings {}) == :sizes_differ
}

test "a flawed fragment is named, with its flaw" {
  expect flaw_of(triangle) is none and flaw_of(triangle.reversed()) is none
  expect flaw_of(triangle[..each(0..3)]) == :too_few_points
  expect flaw_of(rectangle(0.0, 0.0, 1.0, each(F64.nan(), F64.infinity()))) == :not_finite
  expect flaw_of(triangle, each(0.0, -1.0, F64.nan(), F64.infinity())) == :bad_thickness
  expect flaw_of(rectangle(0.0, 0.0, 5000.0, 5000.0)) is none
  expect flaw_of(rectangle(0.0, 0.0, 5000.0, each(5001.0, 1e308))) == :too_long
  expect flaw_of(triangle + [point(9.0, 9.0)]) == :crosses_itself
  expect flaw_of(rectangle(0.0, 0.0, 5.0, each(0.0, 1e-8))) == :no_area
  expect flaw_of(rectangle(0.0, 0.0, 0.001, 0.001)) is none
}

test "a setting that's out of range is named" {
  bad = each(-1.0, F64.nan(), -F64.infinity())
  (settings, setting) = each(
    (Settings { sample_spacing: bad }, Setting.sample_spacing),
    (Settings { sample_spacing: 0.0 }, Setting.sample_spacing),
    (Settings { overlap_allowance: bad }, Setting.overlap_allowance),
    (Settings { max_gap: bad }, Setting.max_gap),
    (Settings { max_chip_length: bad }, Setting.max_chip_length),
    (Settings { min_contact_length: bad }, Setting.min_contact_length),
    (Settings { max_color_difference: bad }, Setting.max_color_difference),
    (Settings { max_thickness_difference: bad }, Setting.max_thickness_difference),
    (Settings { min_score: bad }, Setting.min_score),
    (Settings { max_samples: 0 }, Setting.max_samples),
    (Settings { seam_width: bad }, Setting.seam_width),
  )

  empty = Fragments { points: [], colors: [], starts: [], thicknesses: [] }
  expect empty.problem(settings) == :bad_setting(setting)
}

test "a setting may be 0 or infinity just where its comment says so" {
  value = each(0.0, F64.infinity())
  (settings, may_be_zero, may_be_infinite) = each(
    (Settings { sample_spacing: value }, false, false),
    (Settings { overlap_allowance: value }, true, false),
    (Settings { max_gap: value }, false, false),
    (Settings { max_chip_length: value }, true, false),
    (Settings { min_contact_length: value }, false, false),
    (Settings { max_color_difference: value }, false, true),
    (Settings { max_thickness_difference: value }, true, true),
    (Settings { min_score: value }, true, false),
  )

  empty = Fragments { points: [], colors: [], starts: [], thicknesses: [] }
  expect (empty.problem(settings) is none)
    == if value == 0.0 { may_be_zero } else { may_be_infinite }
}
