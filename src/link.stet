// How two fragments lie against each other, without the rest of a row.

import math { pi }
import ./fragments { Fragments }
import ./geometry { Placement }
import ./join { Join }
import ./overlap { shared_area }
import ./settings { Settings }

// Two fragments, and the placement that takes the moved one's points to the fixed one's side.
pub data Link { fixed: Int, moved: Int, placement: Placement }

pub fn Link.of(row: Join) -> Link {
  Link { fixed: row.fixed.fragment, moved: row.moved.fragment, placement: row.placement }
}

// Returns a decided row's link, with its rotation from -pi to pi. Rotations get added up, and a
// huge one would swallow the others.
pub fn Link.decided(row: Join) -> Link {
  claim result.fixed == row.fixed.fragment and result.moved == row.moved.fragment

  angle = row.placement.rotation
  if angle.abs() <= pi { return Link.of(row) }
  rotation = angle.sin_full_range().atan2(angle.cos_full_range())
  Link { ..Link.of(row), placement: Placement { ..row.placement, rotation } }
}

pub spec fn Link.is_within(self, count: Int) -> Bool {
  0 <= @fixed < count and 0 <= @moved < count and @fixed != @moved
}

pub fn Link.reversed(self) -> Link {
  Link { fixed: @moved, moved: @fixed, placement: @placement.inverse() }
}

// Returns the same link, with the lower-numbered fragment held still.
pub fn Link.in_order(self) -> Link {
  if @fixed < @moved { self } else { @reversed() }
}

pub fn Link.overlap(self, fragments: Fragments) -> F64 {
  proved require fragments.is_packed() and @is_within(fragments.count())

  shared_area(fragments.outline(@fixed), @placement.apply(fragments.outline(@moved)))
}

// Says whether two links put the same two fragments in the same placement.
pub fn Link.is_same_as(self, other: Link, fragments: Fragments, settings: Settings) -> Bool {
  proved require fragments.is_packed() and @is_within(fragments.count())

  is_same_pair = (@fixed == other.fixed and @moved == other.moved)
    or (@fixed == other.moved and @moved == other.fixed)
  if not is_same_pair { return false }

  outline = fragments.outline(max(@fixed, @moved))
  @in_order().placement.distance_to(other.in_order().placement, outline)
    <= settings.same_placement_distance
}
