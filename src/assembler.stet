// Decides which joins between groups are proposed. The shores and meetings only suggest rows, and
// each one is checked here as the workstation would read it: by its placement and the layout.

import parallel
import ./decisions { Decisions }
import ./fragments { Fragments }
import ./geometry { Placement, Point, unmoved }
import ./join { Join, has_no_repeats, has_ties_in_order, is_ranked, rank, without_repeats }
import ./labels { are_those_labeled, items_labeled }
import ./layout { Layout }
import ./link { Link }
import ./matcher { Matcher, could_meet }
import ./meeting { Fit, Meeting }
import ./proposal { Candidate, Pose, keeps_limits, propose }
import ./room { Clearance }
import ./score { rate }
import ./seam { Pair }
import ./settings { Settings }
import ./shores { Shore, shores_of }

// A seam along two shores is only worth adding to others if it has this share of min_score.
const promising_share = 0.25

type Group { members: List<Int>, shores: List<Shore> }

pub type Assembler {
  pub readonly matcher: Matcher,
  pub readonly layout: Layout,
  pub readonly rejected: List<Link>,
  // For each fragment, the group that it names, which is empty if it's in a lower one's.
  groups: List<Group>,
}
  claim identical(@matcher.fragments, @layout.fragments) and @groups.size == @layout.groups.size
  claim every name, group in @groups { are_those_labeled(group.members, name, @layout.groups) }
  claim @matcher.settings.is_in_range(:overlap_allowance)
  claim every link in @rejected { link.is_within(@groups.size) }

// The rules that each proposed join between groups keeps.
pub spec fn is_allowed_in(
  layout: Layout,
  join: Join,
  rejected: [Link],
  settings: Settings,
) -> Bool {
  is_sound(layout, join, settings) and every link in rejected {
    link.is_within(layout.groups.size) and not layout.implies(Link.of(join), link, settings)
  }
}

spec fn is_sound(layout: Layout, join: Join, settings: Settings) -> Bool {
  could_meet(join.fixed, join.moved, layout.fragments, settings)
    and keeps_limits(join, settings)
    and layout.is_bridged_by(Link.of(join))
    and overlaps_at_most(layout, Link.of(join), join.overlap)
}

spec fn overlaps_at_most(layout: Layout, link: Link, area: F64) -> Bool {
  layout.is_bridged_by(link) and every one, first in layout.groups {
    every other, second in layout.groups {
      if first == layout.groups[link.fixed] and second == layout.groups[link.moved] {
        pair_overlaps_at_most(layout, link, one, other, area)
      }
    }
  }
}

// Only fragments that the link doesn't name may go unmeasured, and only if their discs are apart.
spec fn pair_overlaps_at_most(layout: Layout, link: Link, one: Int, other: Int, area: F64) -> Bool {
  require layout.is_bridged_by(link), layout.has(one), layout.has(other), one != other

  layout.implied(link, one, other).overlap(layout.fragments) <= area
    or ((one != link.fixed or other != link.moved)
      and layout.discs[one].is_clear_of(layout.discs[other].placed(layout.motion(link)), 0.0))
}

spec fn Assembler.allows(self, join: Join) -> Bool {
  is_allowed_in(@layout, join, @rejected, @matcher.settings)
}

// Unless both of its groups are loose fragments, no row puts another's two fragments as that does.
pub spec fn Assembler.has_each_way_once(self, joins: [Join]) -> Bool {
  every one in joins {
    every other in joins { identical(one, other) or not @says_again(one, other) }
  }
}

spec fn Assembler.says_again(self, one: Join, other: Join) -> Bool {
  Link.of(one).is_within(@groups.size)
    and Link.of(other).is_within(@groups.size)
    and not @are_loose(@groups_of(one).1, @groups_of(one).0)
    and @layout.implies(Link.of(one), Link.of(other), @matcher.settings)
}

// The higher and the lower of the two groups that a row joins.
spec fn Assembler.groups_of(self, join: Join) -> (Int, Int) {
  one = @layout.groups.get(join.fixed.fragment) else -1
  other = @layout.groups.get(join.moved.fragment) else -1
  (max(one, other), min(one, other))
}

pub fn Assembler.new(fragments: Fragments, settings: Settings, decisions: Decisions) -> Assembler {
  proved require decisions.are_sound(fragments.count())

  claim fails == (fragments.problem(settings) is not none)
  claim if succeeds {
    identical(result.layout.fragments, fragments)
      and identical(result.layout, Layout(fragments, decisions.confirmed.map(Link.decided)))
      and identical(result.matcher.settings, settings)
      and identical(result.rejected, decisions.rejected.map(Link.decided))
  }

  matcher = Matcher(fragments, settings)
  layout = Layout(fragments, decisions.confirmed.map(Link.decided))
  groups = parallel.filled_by(fragments.count(), group => {
    members = items_labeled(group, layout.groups)
    Group { shores: shores_of(members, matcher, layout), members }
  })

  Assembler { matcher, layout, rejected: decisions.rejected.map(Link.decided), groups }
}

pub fn Assembler.ranked_joins(self) -> List<Join> {
  claim every join in result { @allows(join) }
  claim has_no_repeats(result) and is_ranked(result) and has_ties_in_order(result)
  claim @has_each_way_once(result)

  found = parallel.filled_by(@groups.size, second => @joins_to_earlier(second))
  var joins = List<Join>()
  for second in 0..@groups.size {
    invariant every join in joins { @allows(join) and @groups_of(join).0 < second }

    joins.extend(found[second])
  }

  joins.sort_by(join => (join.moved.fragment, join.fixed.fragment))
  rank(edit joins)
  joins
}

fn Assembler.joins_to_earlier(self, second: Int) -> List<Join> {
  proved require 0 <= second < @groups.size

  claim every join in result { @allows(join) and @groups_of(join).0 == second }
  claim has_no_repeats(result) and @has_each_way_once(result)

  found = parallel.filled_by(second, first => @joins_between(first, second))
  var joins = List<Join>()
  for first in 0..second {
    invariant every join in joins {
      @allows(join) and @groups_of(join).0 == second and @groups_of(join).1 < first
    }

    joins.extend(found[first])
  }

  joins
}

fn Assembler.joins_between(self, first: Int, second: Int) -> List<Join> {
  proved require 0 <= first < second < @groups.size

  claim every join in result { @allows(join) and @groups_of(join) == (second, first) }
  claim has_no_repeats(result) and @has_each_way_once(result)

  are_loose = @are_loose(first, second)
  proposals = if are_loose { @loose_proposals(first, second) } else { @proposals(first, second) }

  // Rejected joins go first, or they'd displace others as repeats.
  joins = @without_rejected(proposals)
  without_repeats(if are_loose { joins } else { @each_way_once(joins) })
}

fn Assembler.are_loose(self, first: Int, second: Int) -> Bool {
  proved require @layout.has(first) and @layout.has(second)

  @groups[first].members.size == 1 and @groups[second].members.size == 1
}

// Two loose fragments are compared just as they are in the first call.
fn Assembler.loose_proposals(self, first: Int, second: Int) -> List<Join> {
  proved require 0 <= first < second < @groups.size
  proved require @are_loose(first, second)

  claim every join in result {
    is_sound(@layout, join, @matcher.settings) and @groups_of(join) == (second, first)
  }

  prove @layout.groups[@groups[first].members[0]] == first and @layout.groups[first] == first
  prove every fragment, group in @layout.groups {
    (group != first and group != second) or fragment == group
  }

  @matcher.proposals(first, second)
}

fn Assembler.without_rejected(self, joins: [Join]) -> List<Join> {
  proved require every join in joins { is_sound(@layout, join, @matcher.settings) }

  claim every row in result {
    @allows(row) and any join in joins { identical(join, row) }
  }

  joins.filter(join => not @is_rejected(join))
}

fn Assembler.is_rejected(self, join: Join) -> Bool {
  proved require Link.of(join).is_within(@groups.size)

  claim result
    == any rejected in @rejected { @layout.implies(Link.of(join), rejected, @matcher.settings) }

  link = Link.of(join)
  @rejected.any(rejected => @layout.implies(link, rejected, @matcher.settings))
}

// Drops each join that fits its groups together as a better one does.
fn Assembler.each_way_once(self, take joins: List<Join>) -> List<Join> {
  proved require every join in joins { Link.of(join).is_within(@groups.size) }

  claim every row in result {
    any join in old joins { identical(join, row) }
  }

  claim @has_each_way_once(result)

  rank(edit joins)
  var kept = List<Join>()
  for join in joins {
    if not kept.any(better => @is_same_way(better, join)) { kept.push(join) }
  }

  kept
}

fn Assembler.is_same_way(self, one: Join, other: Join) -> Bool {
  proved require Link.of(one).is_within(@groups.size) and Link.of(other).is_within(@groups.size)

  @layout.implies(Link.of(one), Link.of(other), @matcher.settings)
    or @layout.implies(Link.of(other), Link.of(one), @matcher.settings)
}

fn Assembler.proposals(self, first: Int, second: Int) -> List<Join> {
  proved require 0 <= first < second < @groups.size

  claim every join in result {
    is_sound(@layout, join, @matcher.settings) and @groups_of(join) == (second, first)
  }

  (one, other) = (@groups[first], @groups[second])
  if not one.members.any(a => other.members.any(b => @matcher.are_as_thick(a, b))) { return [] }

  var motions = List<Placement>()
  for shore in one.shores {
    for facing in other.shores { motions.extend(@motions(shore, facing)) }
  }

  meeting = Meeting {
    matcher: @matcher,
    layout: @layout,
    first: one.members,
    second: other.members,
  }

  parallel.map(motions, motion => @join_near(meeting, motion)).filter_map(join => join)
}

// Returns the motions that bring the second shore into promising contact with the first.
fn Assembler.motions(self, first: Shore, second: Shore) -> List<Placement> {
  // The limits are for the totals, and there may be more seams than this one.
  settings = Settings {
    ..@matcher.settings,
    min_contact_length: 0.0,
    min_score: @matcher.settings.min_score * promising_share,
  }

  pair = Pair { first: first.rim, second: second.rim, settings }
  parallel
    .map(first.seeds(second), seed => {
      seam = try pair.fit(seed)
      if rate(pair, seam).score >= settings.min_score { pair.placement(seam) } else { none }
    })
    .filter_map(motion => motion)
}

// Returns the join that's proposed for the closest fit near a motion, if there is one.
fn Assembler.join_near(self, meeting: Meeting, motion: Placement) -> Join? {
  proved require meeting.is_valid() and identical(meeting.matcher, @matcher)
  proved require every one in meeting.first {
    every other in meeting.second { @layout.groups[one] != @layout.groups[other] }
  }

  claim if result is some(join) {
    is_sound(@layout, join, @matcher.settings)
      and meeting.has_pair(join.fixed.fragment, join.moved.fragment)
  }

  fit = try meeting.fit(motion)
  figures = try meeting.figures(fit)
  (fixed, moved) = (figures.fixed.fragment, figures.moved.fragment)
  candidate = GroupCandidate { assembler: self, meeting, fit, fixed, moved }
  propose(figures, candidate, @matcher.settings)
}

// Two groups may have several seams, and are drawn apart along all of them at once, which may take
// a turn. Their row names these two fragments.
type GroupCandidate {
  assembler: read Assembler,
  meeting: Meeting,
  fit: read Fit,
  fixed: Int,
  moved: Int,
}
  claim @meeting.layout.has(@fixed) and @meeting.layout.has(@moved)
  claim @assembler.layout.is_bridged_by(Link { fixed: @fixed, moved: @moved, placement: unmoved })

GroupCandidate is Candidate {
  fn drawn_apart(self, clearance: Clearance) -> Pose {
    @meeting.pose(@fit, @fixed, @moved, @retreat(clearance))
  }

  fn distance_drawn(self, clearance: Clearance) -> F64 { @fit.distance_moved(@retreat(clearance)) }

  // Each clearance takes a step in its own direction, so one overlap says little about the next.
  fn most_relief(self) -> F64? { none }

  fn normals(self) -> List<Point> { @fit.normals() }

  fn shifted(self, shift: Point) -> Pose {
    @meeting.pose(@fit, @fixed, @moved, Placement { ..unmoved, shift })
  }

  fn overlap(self, placement: Placement) -> F64 {
    @assembler.largest_overlap(Link { fixed: @fixed, moved: @moved, placement })
  }
}

fn GroupCandidate.retreat(self, clearance: Clearance) -> Placement {
  @fit.retreat(clearance * @assembler.matcher.settings.max_gap)
}

// Returns the largest overlap that a link makes between its groups, or the first that's too much.
fn Assembler.largest_overlap(self, link: Link) -> F64 {
  proved require @layout.is_bridged_by(link) and 0.0 <= @matcher.settings.overlap_allowance

  claim if result <= @matcher.settings.overlap_allowance { overlaps_at_most(@layout, link, result) }

  motion = @layout.motion(link)
  (first, second) = (@layout.groups[link.fixed], @layout.groups[link.moved])
  var largest = 0.0
  for other in @groups[second].members {
    invariant largest <= @matcher.settings.overlap_allowance

    overlap = @overlap_with_group(link, motion, other)
    if not overlap <= @matcher.settings.overlap_allowance { return overlap }
    if overlap > largest { largest = overlap }
  }

  prove every one in @groups[first].members {
    every other in @groups[second].members {
      pair_overlaps_at_most(@layout, link, one, other, largest)
    }
  }

  prove every one, group in @layout.groups { group != first or @groups[first].members.has(one) }
  prove every other, group in @layout.groups {
    group != second or @groups[second].members.has(other)
  }

  largest
}

// Returns the largest overlap between one fragment of a link's moved group and its fixed group.
fn Assembler.overlap_with_group(self, link: Link, motion: Placement, other: Int) -> F64 {
  proved require @layout.is_bridged_by(link) and identical(motion, @layout.motion(link))
  proved require @layout.has(other) and @layout.groups[other] == @layout.groups[link.moved]

  claim result.is_nan() or every one in @groups[@layout.groups[link.fixed]].members {
    pair_overlaps_at_most(@layout, link, one, other, result)
  }

  disc = @layout.discs[other].placed(motion)
  members = @groups[@layout.groups[link.fixed]].members
  var largest = 0.0
  for at, one in members {
    invariant largest.is_nan()
      or every done in members[..at] { pair_overlaps_at_most(@layout, link, done, other, largest) }

    is_named = one == link.fixed and other == link.moved
    if not is_named and @layout.discs[one].is_clear_of(disc, 0.0) { continue }
    largest = max(largest, @layout.implied(link, one, other).overlap(@layout.fragments))
  }

  largest
}
