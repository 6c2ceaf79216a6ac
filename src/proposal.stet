// Turns a closest fit into a row, by the same steps for two loose fragments as for two groups. It
// checks the limits, draws the two apart until their overlap is allowed, and then stands them back.

import ./geometry { Placement, Point }
import ./join { Join, Stretch }
import ./room { Clearance, clearances, max_clearance, shifts_back }
import ./settings { Settings }

// What a row keeps from its closest fit, wherever it then lies. Otherwise a strict allowance would
// mark down every true join.
pub data Figures {
  fixed: Stretch,
  moved: Stretch,
  score: F64,
  contact_length: F64,
  color_difference: F64,
}

// Somewhere that a row may lie, and its gap there.
pub data Pose { placement: Placement, mean_gap: F64 }

// A closest fit that may become a row. These are all that differs between fragments and groups.
pub trait Candidate {
  drawn_apart(self, clearance: Clearance) -> Pose uses nothing

  // Returns the furthest that drawing apart moves any contact.
  distance_drawn(self, clearance: Clearance) -> F64 uses nothing

  // Returns the most overlap that drawing apart by max_clearance could mend, if that's known.
  most_relief(self) -> F64? uses nothing

  // Returns each contact's normal, in the axes that `shifted` takes.
  normals(self) -> List<Point> uses nothing

  shifted(self, shift: Point) -> Pose uses nothing

  // Measuring may stop early, once the overlap is over the allowance.
  overlap(self, placement: Placement) -> F64 uses nothing
}

pub spec fn keeps_limits(join: Join, settings: Settings) -> Bool {
  join.overlap <= settings.overlap_allowance
    and join.score >= settings.min_score
    and join.contact_length >= settings.min_contact_length
    and join.color_difference <= settings.max_color_difference
}

pub fn Figures.row(self, pose: Pose, overlap: F64) -> Join {
  Figures { fixed, moved, score, contact_length, color_difference } = self
  Pose { placement, mean_gap } = pose
  Join { fixed, moved, placement, score, contact_length, mean_gap, color_difference, overlap }
}

fn Figures.are_good_enough(self, settings: Settings) -> Bool {
  // A score is negative beyond the color limit, but the rule mustn't depend on how scores are
  // tuned.
  @score >= settings.min_score
    and @contact_length >= settings.min_contact_length
    and @color_difference <= settings.max_color_difference
}

// Returns a candidate's tightest row that's allowed, if there is one, stood back by the width.
pub fn propose(figures: Figures, candidate: any Candidate, settings: Settings) -> Join? {
  claim if result is some(join) {
    join.fixed == figures.fixed
      and join.moved == figures.moved
      and keeps_limits(join, settings)
      and identical(join.overlap, candidate.overlap(join.placement))
  }

  if not figures.are_good_enough(settings) { return none }

  most_relief = candidate.most_relief()
  var least_clearance = 0.0
  for clearance in clearances {
    if clearance < least_clearance { continue }
    pose = candidate.drawn_apart(clearance)
    join = figures.row(pose, candidate.overlap(pose.placement))

    // A confirmed row may put a fragment so far away that rounding leaves nothing to fit.
    if not join.is_finite() { return none }
    if join.overlap <= settings.overlap_allowance {
      return stand_back(join, candidate, clearance, settings)
    }

    // Drawing apart by less than this couldn't mend the overlap, so it needn't be measured.
    if most_relief is some(relief) {
      excess = join.overlap - settings.overlap_allowance
      least_clearance = clearance + max_clearance * excess / relief
    }
  }

  none
}

// Stands a join back from its closest fit by as much of the seam width as is allowed. It has been
// drawn apart by this clearance.
fn stand_back(
  join: Join,
  candidate: any Candidate,
  clearance: Clearance,
  settings: Settings,
) -> Join {
  proved require keeps_limits(join, settings)
  proved require identical(join.overlap, candidate.overlap(join.placement))

  claim keeps_limits(result, settings) and result.is_moved_from(join)
  claim identical(result.overlap, candidate.overlap(result.placement))
  claim if settings.seam_width == 0.0 { identical(result, join) }

  drawn = candidate.distance_drawn(clearance)
  for shift in shifts_back(candidate.normals(), settings.seam_width, drawn) {
    Pose { placement, mean_gap } = candidate.shifted(shift)
    wider = Join { ..join, placement, mean_gap, overlap: candidate.overlap(placement) }
    if wider.is_finite() and wider.overlap <= settings.overlap_allowance { return wider }
  }

  join
}
