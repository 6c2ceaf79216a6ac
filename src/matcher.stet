// Decides which joins are proposed. The seeds and seams only suggest placements, and each one is
// checked here against the outlines as the caller gave them.

import parallel
import ./fragments { Fragments }
import ./join { Join, Stretch, has_no_repeats, is_in_fragment_order, without_repeats }
import ./link { Link }
import ./overlap { swept_area }
import ./rim { Rim, max_index }
import ./room { Clearance, clearances, draw_apart, max_clearance, shifts_back }
import ./score { rate }
import ./seam { Pair, Seam }
import ./settings { Settings }
import ./signature { Signature, find_seeds }

pub type Matcher {
  pub readonly fragments: Fragments,
  pub readonly settings: Settings,
  pub readonly rims: List<Rim>,
  signatures: List<Signature>,
}
  claim @fragments.is_packed() and @rims.size == @signatures.size == @fragments.count()
  claim every fragment, rim in @rims { rim.edge_count == @fragments.edge_count(fragment) }
  claim every fragment, rim in @rims { @signatures[fragment].size() == rim.size() }

// The rules that each proposed join keeps.
pub spec fn is_allowed(join: Join, fragments: Fragments, settings: Settings) -> Bool {
  could_meet(join, fragments, settings)
    and join.overlap == Link.of(join).overlap(fragments)
    and keeps_limits(join, settings)
}

// The row names edges that two different fragments have, and those are alike in thickness.
pub spec fn could_meet(join: Join, fragments: Fragments, settings: Settings) -> Bool {
  fragments.is_packed()
    and 0 <= join.fixed.fragment < join.moved.fragment < fragments.count()
    and join.fixed.is_within(fragments.edge_count(join.fixed.fragment))
    and join.moved.is_within(fragments.edge_count(join.moved.fragment))
    and is_as_thick(fragments, join.fixed.fragment, join.moved.fragment, settings)
}

pub spec fn keeps_limits(join: Join, settings: Settings) -> Bool {
  join.overlap <= settings.overlap_allowance
    and join.score >= settings.min_score
    and join.contact_length >= settings.min_contact_length
    and join.color_difference <= settings.max_color_difference
}

pub spec fn is_as_thick(fragments: Fragments, fixed: Int, moved: Int, settings: Settings) -> Bool {
  fragments.thicknesses.get(fixed) is some(one)
    and fragments.thicknesses.get(moved) is some(other)
    and (one - other).abs() <= settings.max_thickness_difference
}

pub fn Matcher.new(fragments: Fragments, settings: Settings) -> Matcher {
  if fragments.problem(settings) is some(problem) { fail problem }

  rims = parallel.filled_by(fragments.count(), fragment => {
    Rim(fragments.outline(fragment), fragments.edge_colors(fragment), settings.sample_spacing)
  })

  signatures = parallel.map(rims, rim => Signature(rim.samples, settings))
  Matcher { fragments, settings, rims, signatures }
}

pub fn Matcher.all_joins(self) -> List<Join> {
  claim every join in result { is_allowed(join, @fragments, @settings) }
  claim has_no_repeats(result) and is_in_fragment_order(result)

  // Every two fragments are compared, and none of their joins is lost.
  claim every moved in 0..@fragments.count() {
    every fixed in 0..moved { @are_all_in(result, fixed, moved) }
  }

  var joins = List<Join>()
  for moved in 0..@fragments.count() {
    invariant every join in joins {
      join.moved.fragment < moved and is_allowed(join, @fragments, @settings)
    }

    joins.extend(@joins_to_earlier(moved))
  }

  joins
}

spec fn Matcher.are_all_in(self, rows: [Join], fixed: Int, moved: Int) -> Bool {
  require 0 <= fixed < moved < @fragments.count()

  if @joins_between(fixed, moved) returns joins {
    every join in joins {
      any row in rows { identical(row, join) }
    }
  }
}

fn Matcher.joins_to_earlier(self, moved: Int) -> List<Join> {
  proved require 0 <= moved < @fragments.count()

  claim every join in result {
    join.moved.fragment == moved and is_allowed(join, @fragments, @settings)
  }

  claim has_no_repeats(result) and is_in_fragment_order(result)
  claim every fixed in 0..moved { @are_all_in(result, fixed, moved) }

  found = parallel.filled_by(moved, fixed => @joins_between(fixed, moved))
  var joins = List<Join>()
  for fixed in 0..moved {
    invariant every join in joins {
      join.fixed.fragment < fixed
        and join.moved.fragment == moved
        and is_allowed(join, @fragments, @settings)
    }

    joins.extend(found[fixed])
  }

  joins
}

fn Matcher.joins_between(self, fixed: Int, moved: Int) -> List<Join> {
  proved require 0 <= fixed < moved < @fragments.count()

  claim every join in result {
    join.fixed.fragment == fixed
      and join.moved.fragment == moved
      and is_allowed(join, @fragments, @settings)
  }

  claim has_no_repeats(result)

  // Every seed is tried, and its join is only left out for a repeat that scores at least as much.
  claim if is_as_thick(@fragments, fixed, moved, @settings) {
    every seed in find_seeds(@signatures[fixed], @signatures[moved]) {
      if @pair(fixed, moved).fit(seed) is some(seam)
          and @propose(fixed, moved, seam) is some(join) {
        any row in result { row.repeats(join) and row.score >= join.score }
      }
    }
  }

  without_repeats(@proposals(fixed, moved))
}

// Returns the join of each seed that's allowed, repeats and all.
pub fn Matcher.proposals(self, fixed: Int, moved: Int) -> List<Join> {
  proved require 0 <= fixed < moved < @fragments.count()

  claim every join in result {
    join.fixed.fragment == fixed
      and join.moved.fragment == moved
      and is_allowed(join, @fragments, @settings)
  }

  claim if is_as_thick(@fragments, fixed, moved, @settings) {
    every seed in find_seeds(@signatures[fixed], @signatures[moved]) {
      if @pair(fixed, moved).fit(seed) is some(seam)
          and @propose(fixed, moved, seam) is some(join) {
        any row in result { identical(row, join) }
      }
    }
  }

  if not @are_as_thick(fixed, moved) { return [] }

  seeds = find_seeds(@signatures[fixed], @signatures[moved])
  var joins = List<Join>()
  for at, seed in seeds {
    invariant every done in seeds[..at] {
      if @pair(fixed, moved).fit(done) is some(seam)
          and @propose(fixed, moved, seam) is some(join) {
        any row in joins { identical(row, join) }
      }
    }

    seam = @pair(fixed, moved).fit(seed) else continue
    if @propose(fixed, moved, seam) is some(join) { joins.push(join) }
  }

  joins
}

pub fn Matcher.are_as_thick(self, one: Int, other: Int) -> Bool {
  proved require 0 <= one < @fragments.count() and 0 <= other < @fragments.count()

  (@fragments.thicknesses[one] - @fragments.thicknesses[other]).abs()
    <= @settings.max_thickness_difference
}

pub fn Matcher.has_samples(self, fragment: Int) -> Bool {
  0 <= fragment < @rims.size and @rims[fragment].size() > 0
}

fn Matcher.pair(self, fixed: Int, moved: Int) -> Pair {
  proved require @has_samples(fixed) and @has_samples(moved)

  Pair { first: @rims[fixed], second: @rims[moved], settings: @settings }
}

// Returns the tightest join along a seam that's allowed, if there is one, stood back by the width.
fn Matcher.propose(self, fixed: Int, moved: Int, closest: Seam) -> Join? {
  proved require fixed < moved and @has_samples(fixed) and @has_samples(moved)
  proved require is_as_thick(@fragments, fixed, moved, @settings)
  proved require @pair(fixed, moved).is_long_enough(closest) and closest.is_within(max_index)

  claim if result is some(join) {
    join.fixed.fragment == fixed
      and join.moved.fragment == moved
      and is_allowed(join, @fragments, @settings)
  }

  pair = @pair(fixed, moved)

  // It's the closest fit that's rated, or a strict allowance would mark down every true join.
  rating = rate(pair, closest)
  if not rating.score >= @settings.min_score { return none }

  // A score is negative beyond this limit, but the rule mustn't depend on how scores are tuned.
  if not rating.color_difference <= @settings.max_color_difference { return none }

  furthest = draw_apart(pair, closest, max_clearance).placement.shift - closest.placement.shift
  most_relief = swept_area(@fragments.outline(fixed), furthest)
  var least_clearance = 0.0
  for clearance in clearances {
    if clearance < least_clearance { continue }
    seam = draw_apart(pair, closest, clearance)
    placement = pair.placement(seam)
    overlap = Link { fixed, moved, placement }.overlap(@fragments)
    if overlap <= @settings.overlap_allowance {
      tightest = Join {
        fixed: @stretch(fixed, seam.contacts.map(contact => contact.first)),
        moved: @stretch(moved, seam.contacts.map(contact => contact.second)),
        placement,
        score: rating.score,
        contact_length: pair.contact_length(seam),
        mean_gap: seam.mean_gap(),
        color_difference: rating.color_difference,
        overlap,
      }

      return @stand_back(tightest, closest, clearance)
    }

    // Drawing apart by less than this couldn't mend the overlap, so it needn't be measured.
    least_clearance =
      clearance + max_clearance * (overlap - @settings.overlap_allowance) / most_relief
  }

  none
}

// Stands a join back from its closest fit by as much of the seam width as is allowed.
fn Matcher.stand_back(self, join: Join, closest: Seam, clearance: Clearance) -> Join {
  proved require @has_samples(join.fixed.fragment) and @has_samples(join.moved.fragment)
  proved require is_allowed(join, @fragments, @settings)

  claim is_allowed(result, @fragments, @settings) and result.is_moved_from(join)
  claim if @settings.seam_width == 0.0 { identical(result, join) }

  (fixed, moved) = (join.fixed.fragment, join.moved.fragment)
  pair = @pair(fixed, moved)
  normals = closest.contacts.map(contact => pair.first.at(contact.first).normal)
  for shift in shifts_back(normals, @settings.seam_width, clearance * @settings.max_gap) {
    seam = pair.shifted(closest, shift)
    placement = pair.placement(seam)
    overlap = Link { fixed, moved, placement }.overlap(@fragments)
    wider = Join { ..join, placement, mean_gap: seam.mean_gap(), overlap }
    if wider.is_finite() and overlap <= @settings.overlap_allowance { return wider }
  }

  join
}

pub fn Matcher.stretch(self, fragment: Int, samples: [Int]) -> Stretch {
  proved require @has_samples(fragment) and samples.size >= 3
  proved require every index in samples { -max_index <= index <= max_index }

  // An end sample may be just round a corner. With its edge, the join on that side of the corner
  // would count as a repeat of this one.
  (first_edge, last_edge) = @rims[fragment].edges_under(samples[1..samples.size - 1])
  Stretch { fragment, first_edge, last_edge }
}
