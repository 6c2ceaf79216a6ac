// A row of the table, and when two rows say the same thing.

import ./geometry { Placement }

// Some edges of a fragment's outline, where edge k runs from its point k to the next. Both ends are
// included. If last_edge is less than first_edge, the stretch goes on past the outline's end.
pub data Stretch { fragment: Int, first_edge: Int, last_edge: Int }

// A possible join. Lengths are in millimeters.
pub data Join {
  // The fragment that stays where it is. It has the lower number.
  fixed: Stretch,
  moved: Stretch,
  // Takes the moved fragment's points, as they were given, to their place beside the fixed one's.
  placement: Placement,
  // Higher is better. It's the contact length, marked down for gaps, for a change of color and for
  // a seam so straight that it could slide.
  score: F64,
  // The length of the seam, without its chips.
  contact_length: F64,
  // The mean distance between the edges along the contact, at this placement.
  mean_gap: F64,
  // The mean CIE 1976 delta E across the contact.
  color_difference: F64,
  // The area in mm² that the two whole outlines share.
  overlap: F64,
}

// Says whether the numbers that moving a row changes have stayed finite.
pub fn Join.is_finite(self) -> Bool { @placement.is_finite() and @mean_gap.is_finite() }

// The two rows differ at most in their placement, their gap and their overlap.
pub spec fn Join.is_moved_from(self, other: Join) -> Bool {
  identical(self, Join { ..other, placement: @placement, mean_gap: @mean_gap, overlap: @overlap })
}

// Both ends are edges of an outline that has this many, so the workstation can index by them.
pub spec fn Stretch.is_within(self, edge_count: Int) -> Bool {
  0 <= @first_edge < edge_count and 0 <= @last_edge < edge_count
}

pub fn Stretch.has_edge(self, edge: Int) -> Bool {
  if @first_edge <= @last_edge {
    @first_edge <= edge <= @last_edge
  } else {
    edge >= @first_edge or edge <= @last_edge
  }
}

pub fn Stretch.shares_edge(self, other: Stretch) -> Bool {
  claim result
    == (@fragment == other.fragment and any edge: Int { @has_edge(edge) and other.has_edge(edge) })

  @fragment == other.fragment and (@has_edge(other.first_edge) or other.has_edge(@first_edge))
}

// Stretches that are on an outline never count as sharing an edge that it doesn't have.
pub proof fn shared_edge_is_real(one: Stretch, other: Stretch, edge_count: Size) {
  require one.is_within(edge_count), other.is_within(edge_count), one.shares_edge(other)

  claim any edge in 0..edge_count { one.has_edge(edge) and other.has_edge(edge) }
}

// Says whether two joins bring together any part of the same two stretches, in either order.
pub fn Join.repeats(self, other: Join) -> Bool {
  (@fixed.shares_edge(other.fixed) and @moved.shares_edge(other.moved))
    or (@fixed.shares_edge(other.moved) and @moved.shares_edge(other.fixed))
}

pub spec fn has_no_repeats(joins: [Join]) -> Bool {
  every i in 0..joins.size {
    every j in 0..joins.size { i == j or not joins[i].repeats(joins[j]) }
  }
}

pub spec fn is_ranked(joins: [Join]) -> Bool {
  every below in 0..joins.size {
    every above in 0..below { joins[above].score >= joins[below].score }
  }
}

// In order of the moved fragment's number, and then the fixed one's.
spec fn is_in_order(one: Join, next: Join) -> Bool {
  one.moved.fragment < next.moved.fragment
    or (one.moved.fragment == next.moved.fragment and one.fixed.fragment <= next.fixed.fragment)
}

pub spec fn is_in_fragment_order(joins: [Join]) -> Bool {
  every below in 0..joins.size {
    every above in 0..below { is_in_order(joins[above], joins[below]) }
  }
}

pub spec fn has_ties_in_order(joins: [Join]) -> Bool {
  every below in 0..joins.size {
    every above in 0..below {
      joins[above].score != joins[below].score or is_in_order(joins[above], joins[below])
    }
  }
}

spec fn has_no_nan_score(joins: [Join]) -> Bool {
  every join in joins { not join.score.is_nan() }
}

// Sorts joins from the highest score down. Those that tie keep their order.
pub fn rank(edit joins: [Join]) {
  claim is_permutation(joins, old joins)
  claim if has_no_repeats(old joins) { has_no_repeats(joins) }
  claim if has_no_nan_score(old joins) { is_ranked(joins) }
  claim if has_no_nan_score(old joins) and is_in_fragment_order(old joins) {
    has_ties_in_order(joins)
  }

  joins.sort_with((a, b) => a.score > b.score)
}

// Drops each join that repeats a better one.
pub fn without_repeats(take joins: List<Join>) -> List<Join> {
  claim has_no_repeats(result)
  claim every row in result {
    any join in old joins { identical(join, row) }
  }

  // No pair of stretches is lost, and none is left with a worse join than it had.
  claim if has_no_nan_score(old joins) {
    every join in old joins {
      any row in result { row.repeats(join) and row.score >= join.score }
    }
  }

  rank(edit joins)
  var kept = List<Join>()
  for at, join in joins {
    invariant if has_no_nan_score(old joins) {
      every row in kept {
        every later in at..joins.size { row.score >= joins[later].score }
      }
    }

    invariant if has_no_nan_score(old joins) {
      every done in joins[..at] {
        any row in kept { row.repeats(done) and row.score >= done.score }
      }
    }

    if not kept.any(better => better.repeats(join)) { kept.push(join) }
  }

  kept
}
