// The conservator's answers to earlier rows, and why they may be refused.

import math { pi }
import ./fragments { Fragments, Problem }
import ./geometry { Placement }
import ./join { Join }
import ./overlap { shared_area }
import ./settings { Settings }

// The rows that the conservator has tried. Only a row's two fragments, which may be in either
// order, and its placement are read. Rows are numbered from 0 in each list.
pub data Decisions { confirmed: [Join], rejected: [Join] }

pub type Verdict = confirmed | rejected

pub table RowFlaw  | description: Str {
  missing_fragment | "names a fragment that isn't there"
  same_fragment    | "names one fragment twice"
  not_finite       | "has a placement that isn't finite"
}

pub data FlawedRow { list: Verdict, row: Int, flaw: RowFlaw }

// A row of each list, which put two fragments in the same placement.
pub data Contradiction { confirmed: Int, rejected: Int }

// Two fragments, and the placement that takes the moved one's points to the fixed one's side.
pub data Link { fixed: Int, moved: Int, placement: Placement }

pub fn Link.of(row: Join) -> Link {
  // Rotations get added up, and a huge one would swallow the others.
  angle = row.placement.rotation
  rotation = if angle.abs() <= pi {
    angle
  } else {
    angle.sin_full_range().atan2(angle.cos_full_range())
  }

  Link {
    fixed: row.fixed.fragment,
    moved: row.moved.fragment,
    placement: Placement { ..row.placement, rotation },
  }
}

pub spec fn Link.is_within(self, count: Int) -> Bool {
  0 <= @fixed < count and 0 <= @moved < count and @fixed != @moved
}

pub fn Link.reversed(self) -> Link {
  Link { fixed: @moved, moved: @fixed, placement: @placement.inverse() }
}

// Returns the same link, with the lower-numbered fragment held still.
pub fn Link.in_order(self) -> Link {
  if @fixed < @moved { self } else { @reversed() }
}

pub fn Link.overlap(self, fragments: Fragments) -> F64 {
  proved require fragments.is_packed() and @is_within(fragments.count())

  shared_area(fragments.outline(@fixed), @placement.apply(fragments.outline(@moved)))
}

// Says whether two links put the same two fragments in the same placement.
pub fn Link.is_same_as(self, other: Link, fragments: Fragments, settings: Settings) -> Bool {
  proved require fragments.is_packed() and @is_within(fragments.count())

  is_same_pair = (@fixed == other.fixed and @moved == other.moved)
    or (@fixed == other.moved and @moved == other.fixed)
  if not is_same_pair { return false }

  outline = fragments.outline(max(@fixed, @moved))
  @in_order().placement.distance_to(other.in_order().placement, outline)
    <= settings.same_placement_distance
}

// Returns the first reason that a call with these decisions is refused.
pub fn Decisions.problem(self, fragments: Fragments, settings: Settings) -> Problem? {
  if fragments.problem(settings) is some(problem) { return problem }
  if not settings.is_in_range(:same_placement_distance) {
    return :bad_setting(:same_placement_distance)
  }

  if first_flawed(@confirmed, :confirmed, fragments) is some(flawed) { return :bad_row(flawed) }
  if first_flawed(@rejected, :rejected, fragments) is some(flawed) { return :bad_row(flawed) }

  for confirmed, row in @confirmed {
    link = Link.of(row)
    for rejected, other in @rejected {
      if link.is_same_as(Link.of(other), fragments, settings) {
        return :contradiction(Contradiction { confirmed, rejected })
      }
    }
  }

  none
}

fn first_flawed(rows: [Join], list: Verdict, fragments: Fragments) -> FlawedRow? {
  for row, join in rows {
    if find_flaw(join, fragments.count()) is some(flaw) { return FlawedRow { list, row, flaw } }
  }

  none
}

fn find_flaw(row: Join, count: Size) -> RowFlaw? {
  (fixed, moved) = (row.fixed.fragment, row.moved.fragment)
  if not (0 <= fixed < count and 0 <= moved < count) { return :missing_fragment }
  if fixed == moved { return :same_fragment }
  if not row.placement.is_finite() { return :not_finite }
  none
}
