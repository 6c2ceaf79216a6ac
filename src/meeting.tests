import ./geometry { point }
import ./join { Join }
import ./link { Link }
import ./paint { Color, color_difference }
import ./pieces { p_q_r, shift }
import ./room { Clearance }
import ./slabs { Shard, broken_slab, ochre, pack, somewhere_on_a_tray }

// Returns a fit's row, with the groups drawn apart. No test here reads its overlap.
fn row_of(meeting: Meeting, fit: Fit, clearance: Clearance) -> Join {
  figures = meeting.figures(fit) else panic("no row")
  step = fit.retreat(clearance * meeting.matcher.settings.max_gap)
  figures.row(meeting.pose(fit, figures.fixed.fragment, figures.moved.fragment, step), 0.0)
}

// Fits R to the notch between P and Q, from a start that's a little off.
fn notch_row(shards: [Shard], clearance: Clearance = 0.0, is_r_first: Bool = false) -> Join {
  packed = pack(shards)
  matcher = Matcher(packed.fragments(), Settings {})
  layout = Layout(packed.fragments(), [Link { fixed: 0, moved: 1, placement: shift(-100.0, 0.0) }])
  (p_q, r) = ([0, 1], [2])
  start = Placement.taking(point(240.0, 40.0), point(40.4, 40.8), 0.06)
  meeting = if is_r_first {
    Meeting { matcher, layout, first: r, second: p_q }
  } else {
    Meeting { matcher, layout, first: p_q, second: r }
  }

  fit = meeting.fit(if is_r_first { start.inverse() } else { start }) else panic("no fit")
  row_of(meeting, fit, clearance)
}

fn miss(row: Join) -> F64 {
  wanted = shift(if row.fixed.fragment == 0 { -200.0 } else { -100.0 }, 0.0)
  row.placement.distance_to(wanted, p_q_r()[2].outline)
}

test "two seams are fitted together and added up, whichever group moves" {
  row = notch_row(p_q_r(), 0.0, each(false, true))
  expect row.fixed.fragment < 2 and row.moved.fragment == 2 and miss(row) < 0.2
  expect 32.0 <= row.contact_length <= 38.0 and row.mean_gap < 0.1 and 28.0 < row.score < 38.0
}

test "the color difference is the mean over both seams" {
  var shards = p_q_r()
  faded = Color { ..ochre, blue: 80 }
  shards[each(0, 1)].colors.fill(faded)
  difference = color_difference(ochre.lab(), faded.lab())
  expect notch_row(shards).color_difference.is_near(difference / 2.0, 0.05 * difference)
}

test "a seam between unlike thicknesses is in no total, and isn't named" {
  var shards = p_q_r()
  unlike = each(0, 1)
  shards[unlike].thickness = 15.1
  shards[unlike].colors.fill(Color { ..ochre, blue: 200 })
  row = notch_row(shards)
  expect row.fixed.fragment == 1 - unlike and 15.0 <= row.contact_length <= 20.0
  expect row.color_difference < 1e-9 and row.score < row.contact_length and miss(row) < 0.2
}

test "drawing apart opens both seams, and moves no contact further than the clearance" {
  close = notch_row(p_q_r())
  apart = notch_row(p_q_r(), 0.4, each(false, true))
  in_notch = p_q_r()[2].outline.filter(corner => corner.y < 55.0)
  expect 0.3 < apart.placement.distance_to(close.placement, in_notch) < 0.42
  expect 0.15 < apart.mean_gap < 0.4 and apart.score.is_near(close.score, 0.5)
}

test "one seam alone gets the figures that the first call gives it" (seed: u32) {
  (lower, whole) = broken_slab(seed)
  packed = pack([lower.moved(somewhere_on_a_tray(seed)), whole.worn()])
  settings = Settings { overlap_allowance: 50.0, min_contact_length: 60.0 }
  matcher = Matcher(packed.fragments(), settings)
  layout = Layout(packed.fragments(), [])
  usual = matcher.proposals(0, 1)[0]
  (first, second) = ([0], [1])
  meeting = Meeting { matcher, layout, first, second }
  row = row_of(meeting, meeting.fit_at(usual.placement, settings), 0.0)
  expect row.fixed == usual.fixed and row.moved == usual.moved
  expect row.contact_length == usual.contact_length and row.score.is_near(usual.score, 1e-6)
  expect row.mean_gap.is_near(usual.mean_gap, 1e-6)
}
