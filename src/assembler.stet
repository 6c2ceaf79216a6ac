// Decides which joins between groups are proposed. The shores and meetings only suggest rows, and
// each one is checked here as the workstation would read it: by its placement and the layout.

import parallel
import ./decisions { Decisions, Link }
import ./fragments { Fragments }
import ./geometry { Placement }
import ./join { Join, rank, without_repeats }
import ./layout { Layout, members_of }
import ./matcher { Matcher, clearances }
import ./meeting { Meeting }
import ./score { rate }
import ./seam { Pair }
import ./settings { Settings }
import ./shores { Shore, shores_of }

// A seam along two shores is only worth adding to others if it has this share of min_score.
const promising_share = 0.25

type Group { members: List<Int>, shores: List<Shore> }

pub type Assembler {
  matcher: Matcher,
  pub readonly layout: Layout,
  rejected: List<Link>,
  // For each fragment, the group that it names, which is empty if it's in a lower one's.
  groups: List<Group>,
}

pub fn Assembler.new(fragments: Fragments, settings: Settings, decisions: Decisions) -> Assembler {
  matcher = Matcher(fragments, settings)
  layout = Layout(fragments, decisions.confirmed.map(Link.of))
  groups = parallel.filled_by(fragments.count(), group => {
    members = members_of(group, layout.groups)
    Group { shores: shores_of(members, matcher, layout), members }
  })

  Assembler { matcher, layout, rejected: decisions.rejected.map(Link.of), groups }
}

pub fn Assembler.ranked_joins(self) -> List<Join> {
  found = parallel.filled_by(@groups.size, second => @joins_to_earlier(second))
  var joins = List<Join>()
  for second in 0..@groups.size { joins.extend(found[second]) }
  joins.sort_by(join => (join.moved.fragment, join.fixed.fragment))
  rank(edit joins)
  joins
}

fn Assembler.joins_to_earlier(self, second: Int) -> List<Join> {
  found = parallel.filled_by(second, first => @joins_between(first, second))
  var joins = List<Join>()
  for first in 0..second { joins.extend(found[first]) }
  joins
}

fn Assembler.joins_between(self, first: Int, second: Int) -> List<Join> {
  are_loose = @groups[first].members.size == 1 and @groups[second].members.size == 1
  proposals = if are_loose { @matcher.proposals(first, second) } else { @proposals(first, second) }

  // Rejected joins go first, or they'd displace others as repeats.
  joins = proposals.filter(join => not @is_rejected(join))
  without_repeats(if are_loose { joins } else { @each_way_once(joins) })
}

fn Assembler.is_rejected(self, join: Join) -> Bool {
  link = Link.of(join)
  @rejected.any(rejected => @layout.implies(link, rejected, @matcher.settings))
}

// Drops each join that fits its groups together as a better one does.
fn Assembler.each_way_once(self, take joins: List<Join>) -> List<Join> {
  rank(edit joins)
  var kept = List<Join>()
  for join in joins {
    if not kept.any(better => @is_same_way(better, join)) { kept.push(join) }
  }

  kept
}

fn Assembler.is_same_way(self, one: Join, other: Join) -> Bool {
  @layout.implies(Link.of(one), Link.of(other), @matcher.settings)
    or @layout.implies(Link.of(other), Link.of(one), @matcher.settings)
}

fn Assembler.proposals(self, first: Int, second: Int) -> List<Join> {
  (one, other) = (@groups[first], @groups[second])
  if not one.members.any(a => other.members.any(b => @matcher.are_as_thick(a, b))) { return [] }

  var motions = List<Placement>()
  for shore in one.shores {
    for facing in other.shores { motions.extend(@motions(shore, facing)) }
  }

  meeting = Meeting {
    matcher: @matcher,
    layout: @layout,
    first: one.members,
    second: other.members,
  }

  parallel.map(motions, motion => @propose(meeting, motion)).filter_map(join => join)
}

// Returns the motions that bring the second shore into promising contact with the first.
fn Assembler.motions(self, first: Shore, second: Shore) -> List<Placement> {
  // The limits are for the totals, and there may be more seams than this one.
  settings = Settings { ..@matcher.settings, min_contact_length: 0.0 }
  pair = Pair { first: first.rim, second: second.rim, settings }
  parallel
    .map(first.seeds(second), seed => {
      seam = try pair.fit(seed)
      if rate(pair, seam).score >= promising_share * settings.min_score {
        pair.placement(seam)
      } else {
        none
      }
    })
    .filter_map(motion => motion)
}

// Returns the tightest join near a motion that's allowed, if there is one.
fn Assembler.propose(self, meeting: Meeting, motion: Placement) -> Join? {
  settings = @matcher.settings
  fit = try meeting.fit(motion)
  for clearance in clearances {
    join = try meeting.row(fit, clearance)
    is_good = join.score >= settings.min_score
      and join.contact_length >= settings.min_contact_length
      and join.color_difference <= settings.max_color_difference
    if not is_good { return none }

    // A confirmed row may put a fragment so far away that rounding leaves nothing to fit.
    if not (join.placement.is_finite() and join.mean_gap.is_finite()) { return none }
    if @allowed_overlap(Link.of(join)) is some(overlap) { return Join { ..join, overlap } }
  }

  none
}

// Returns the largest overlap that a link makes between its groups, or none if that's too much.
fn Assembler.allowed_overlap(self, link: Link) -> F64? {
  motion = @layout.motion(link)
  var largest = 0.0
  for other in @groups[@layout.groups[link.moved]].members {
    disc = @layout.discs[other].placed(motion)
    for one in @groups[@layout.groups[link.fixed]].members {
      is_named = one == link.fixed and other == link.moved
      if not is_named and @layout.discs[one].is_clear_of(disc, 0.0) { continue }
      overlap = @layout.implied(link, one, other).overlap(@layout.fragments)
      if not overlap <= @matcher.settings.overlap_allowance { return none }
      largest = max(largest, overlap)
    }
  }

  largest
}
