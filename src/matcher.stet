// Decides which joins are proposed. The seeds and seams only suggest placements, and each one is
// checked here against the outlines as the caller gave them.

import parallel
import ./fragments { Fragments }
import ./geometry { Placement, Point }
import ./join { Join, Stretch, has_no_repeats, is_in_fragment_order, without_repeats }
import ./link { Link }
import ./overlap { swept_area }
import ./proposal { Candidate, Figures, Pose, keeps_limits, propose }
import ./rim { Rim, max_index }
import ./room { Clearance, draw_apart, max_clearance }
import ./score { Tally }
import ./seam { Pair, Seam, min_contacts }
import ./settings { Settings }
import ./signature { Signature, find_seeds }

pub type Matcher {
  pub readonly fragments: Fragments,
  pub readonly settings: Settings,
  pub readonly rims: List<Rim>,
  signatures: List<Signature>,
}
  claim @fragments.is_packed() and @rims.size == @signatures.size == @fragments.count()
  claim every fragment, rim in @rims { rim.edge_count == @fragments.edge_count(fragment) }
  claim every fragment, rim in @rims { @signatures[fragment].size() == rim.size() }

// The rules that each proposed join keeps.
pub spec fn is_allowed(join: Join, fragments: Fragments, settings: Settings) -> Bool {
  could_meet(join.fixed, join.moved, fragments, settings)
    and join.overlap == Link.of(join).overlap(fragments)
    and keeps_limits(join, settings)
}

// The stretches name edges that two different fragments have, and those are alike in thickness.
pub spec fn could_meet(
  fixed: Stretch,
  moved: Stretch,
  fragments: Fragments,
  settings: Settings,
) -> Bool {
  fragments.is_packed()
    and 0 <= fixed.fragment < moved.fragment < fragments.count()
    and fixed.is_within(fragments.edge_count(fixed.fragment))
    and moved.is_within(fragments.edge_count(moved.fragment))
    and is_as_thick(fragments, fixed.fragment, moved.fragment, settings)
}

pub spec fn is_as_thick(fragments: Fragments, fixed: Int, moved: Int, settings: Settings) -> Bool {
  fragments.thicknesses.get(fixed) is some(one)
    and fragments.thicknesses.get(moved) is some(other)
    and (one - other).abs() <= settings.max_thickness_difference
}

pub fn Matcher.new(fragments: Fragments, settings: Settings) -> Matcher {
  if fragments.problem(settings) is some(problem) { fail problem }

  rims = parallel.filled_by(fragments.count(), fragment => {
    Rim(fragments.outline(fragment), fragments.edge_colors(fragment), settings.sample_spacing)
  })

  signatures = parallel.map(rims, rim => Signature(rim.samples, settings))
  Matcher { fragments, settings, rims, signatures }
}

pub fn Matcher.all_joins(self) -> List<Join> {
  claim every join in result { is_allowed(join, @fragments, @settings) }
  claim has_no_repeats(result) and is_in_fragment_order(result)

  // Every two fragments are compared, and none of their joins is lost.
  claim every moved in 0..@fragments.count() {
    every fixed in 0..moved { @are_all_in(result, fixed, moved) }
  }

  var joins = List<Join>()
  for moved in 0..@fragments.count() {
    invariant every join in joins {
      join.moved.fragment < moved and is_allowed(join, @fragments, @settings)
    }

    joins.extend(@joins_to_earlier(moved))
  }

  joins
}

spec fn Matcher.are_all_in(self, rows: [Join], fixed: Int, moved: Int) -> Bool {
  require 0 <= fixed < moved < @fragments.count()

  if @joins_between(fixed, moved) returns joins {
    every join in joins {
      any row in rows { identical(row, join) }
    }
  }
}

fn Matcher.joins_to_earlier(self, moved: Int) -> List<Join> {
  proved require 0 <= moved < @fragments.count()

  claim every join in result {
    join.moved.fragment == moved and is_allowed(join, @fragments, @settings)
  }

  claim has_no_repeats(result) and is_in_fragment_order(result)
  claim every fixed in 0..moved { @are_all_in(result, fixed, moved) }

  found = parallel.filled_by(moved, fixed => @joins_between(fixed, moved))
  var joins = List<Join>()
  for fixed in 0..moved {
    invariant every join in joins {
      join.fixed.fragment < fixed
        and join.moved.fragment == moved
        and is_allowed(join, @fragments, @settings)
    }

    joins.extend(found[fixed])
  }

  joins
}

fn Matcher.joins_between(self, fixed: Int, moved: Int) -> List<Join> {
  proved require 0 <= fixed < moved < @fragments.count()

  claim every join in result {
    join.fixed.fragment == fixed
      and join.moved.fragment == moved
      and is_allowed(join, @fragments, @settings)
  }

  claim has_no_repeats(result)

  // Every seed is tried, and its join is only left out for a repeat that scores at least as much.
  claim if is_as_thick(@fragments, fixed, moved, @settings) {
    every seed in find_seeds(@signatures[fixed], @signatures[moved]) {
      if @pair(fixed, moved).fit(seed) is some(seam)
          and @join_along(fixed, moved, seam) is some(join) {
        any row in result { row.repeats(join) and row.score >= join.score }
      }
    }
  }

  without_repeats(@proposals(fixed, moved))
}

// Returns the join of each seed that's allowed, repeats and all.
pub fn Matcher.proposals(self, fixed: Int, moved: Int) -> List<Join> {
  proved require 0 <= fixed < moved < @fragments.count()

  claim every join in result {
    join.fixed.fragment == fixed
      and join.moved.fragment == moved
      and is_allowed(join, @fragments, @settings)
  }

  claim if is_as_thick(@fragments, fixed, moved, @settings) {
    every seed in find_seeds(@signatures[fixed], @signatures[moved]) {
      if @pair(fixed, moved).fit(seed) is some(seam)
          and @join_along(fixed, moved, seam) is some(join) {
        any row in result { identical(row, join) }
      }
    }
  }

  if not @are_as_thick(fixed, moved) { return [] }

  seeds = find_seeds(@signatures[fixed], @signatures[moved])
  var joins = List<Join>()
  for at, seed in seeds {
    invariant every done in seeds[..at] {
      if @pair(fixed, moved).fit(done) is some(seam)
          and @join_along(fixed, moved, seam) is some(join) {
        any row in joins { identical(row, join) }
      }
    }

    seam = @pair(fixed, moved).fit(seed) else continue
    if @join_along(fixed, moved, seam) is some(join) { joins.push(join) }
  }

  joins
}

pub fn Matcher.are_as_thick(self, one: Int, other: Int) -> Bool {
  proved require 0 <= one < @fragments.count() and 0 <= other < @fragments.count()

  (@fragments.thicknesses[one] - @fragments.thicknesses[other]).abs()
    <= @settings.max_thickness_difference
}

pub fn Matcher.has_samples(self, fragment: Int) -> Bool {
  0 <= fragment < @rims.size and @rims[fragment].size() > 0
}

fn Matcher.pair(self, fixed: Int, moved: Int) -> Pair {
  proved require @has_samples(fixed) and @has_samples(moved)

  Pair { first: @rims[fixed], second: @rims[moved], settings: @settings }
}

// Returns the join that's proposed for a seam, if there is one.
fn Matcher.join_along(self, fixed: Int, moved: Int, closest: Seam) -> Join? {
  proved require fixed < moved and @has_samples(fixed) and @has_samples(moved)
  proved require is_as_thick(@fragments, fixed, moved, @settings)
  proved require @pair(fixed, moved).is_long_enough(closest) and closest.is_within(max_index)

  claim if result is some(join) {
    join.fixed.fragment == fixed
      and join.moved.fragment == moved
      and is_allowed(join, @fragments, @settings)
  }

  pair = @pair(fixed, moved)
  figures = @figures(fixed, moved, closest, Tally.of(pair, closest))
  propose(figures, LooseCandidate { fragments: @fragments, fixed, moved, pair, closest }, @settings)
}

// Returns the figures of a row that names this seam. The tally may cover other seams too.
pub fn Matcher.figures(self, fixed: Int, moved: Int, seam: Seam, tally: Tally) -> Figures {
  proved require fixed < moved and @has_samples(fixed) and @has_samples(moved)
  proved require is_as_thick(@fragments, fixed, moved, @settings)
  proved require seam.contacts.size >= min_contacts and seam.is_within(max_index)

  claim result.fixed.fragment == fixed and result.moved.fragment == moved
  claim could_meet(result.fixed, result.moved, @fragments, @settings)

  rating = tally.rating(@settings)
  Figures {
    fixed: @stretch(fixed, seam.contacts.map(contact => contact.first)),
    moved: @stretch(moved, seam.contacts.map(contact => contact.second)),
    score: rating.score,
    contact_length: tally.contact_length(@settings),
    color_difference: rating.color_difference,
  }
}

fn Matcher.stretch(self, fragment: Int, samples: [Int]) -> Stretch {
  proved require @has_samples(fragment) and samples.size >= 3
  proved require every index in samples { -max_index <= index <= max_index }

  // An end sample may be just round a corner. With its edge, the join on that side of the corner
  // would count as a repeat of this one.
  (first_edge, last_edge) = @rims[fragment].edges_under(samples[1..samples.size - 1])
  Stretch { fragment, first_edge, last_edge }
}

// Two loose fragments have one seam, so the moved one is drawn straight back from it, without a
// turn.
type LooseCandidate { fragments: Fragments, fixed: Int, moved: Int, pair: Pair, closest: read Seam }
  claim @fragments.is_packed() and 0 <= @fixed < @moved < @fragments.count()

LooseCandidate is Candidate {
  fn drawn_apart(self, clearance: Clearance) -> Pose {
    @pose_of(draw_apart(@pair, @closest, clearance))
  }

  fn distance_drawn(self, clearance: Clearance) -> F64 { clearance * @pair.settings.max_gap }

  fn most_relief(self) -> F64? {
    furthest = draw_apart(@pair, @closest, max_clearance)
    swept_area(@fragments.outline(@fixed), furthest.placement.shift - @closest.placement.shift)
  }

  fn normals(self) -> List<Point> {
    @closest.contacts.map(contact => @pair.first.at(contact.first).normal)
  }

  fn shifted(self, shift: Point) -> Pose { @pose_of(@pair.shifted(@closest, shift)) }

  fn overlap(self, placement: Placement) -> F64 {
    Link { fixed: @fixed, moved: @moved, placement }.overlap(@fragments)
  }
}

fn LooseCandidate.pose_of(self, seam: Seam) -> Pose {
  Pose { placement: @pair.placement(seam), mean_gap: seam.mean_gap() }
}
