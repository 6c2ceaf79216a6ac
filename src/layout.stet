// Links fragments into groups by the confirmed rows, and lays each group out.

import ./chain { are_named_by_lowest, chained, keep_names_still, motion_of }
import ./fragments { Fragments }
import ./geometry { Disc, Placement, unmoved }
import ./knots { reconciled }
import ./link { Link }
import ./settings { Settings }

// Where a fragment lies.
pub data LaidFragment {
  // The lowest fragment of its group, which stays where it is. A loose fragment is a group of one.
  group: Int,
  // Takes the fragment's points, as they were given, to their place in the group.
  placement: Placement,
  // The largest area in mm² that it shares with another fragment of the group.
  overlap: F64,
}

// Each list has an item for each fragment.
pub type Layout {
  pub readonly fragments: Fragments,
  pub readonly groups: List<Int>,
  pub readonly placements: List<Placement>,
  // Where each fragment lies in its group.
  pub readonly discs: List<Disc>,
}
  claim @fragments.is_packed()
  claim @groups.size == @placements.size == @discs.size == @fragments.count()
  claim are_named_by_lowest(@groups)

pub spec fn Layout.has(self, fragment: Int) -> Bool { 0 <= fragment < @groups.size }

// The link is between two different groups.
pub spec fn Layout.is_bridged_by(self, link: Link) -> Bool {
  link.is_within(@groups.size) and @groups[link.fixed] != @groups[link.moved]
}

pub fn Layout.new(fragments: Fragments, confirmed: [Link]) -> Layout {
  from fragments
  proved require fragments.is_packed()
  proved require every link in confirmed { link.is_within(fragments.count()) }

  claim identical(result.fragments, fragments)
  claim every link in confirmed { result.groups[link.fixed] == result.groups[link.moved] }
  claim keep_names_still(result.groups, result.placements)

  count = fragments.count()
  discs = List.filled_by(count, fragment => Disc.around(fragments.outline(fragment)))

  // Once the links agree, it doesn't matter which of a ring's the chain passes over.
  links = reconciled(sorted_links(confirmed), discs)
  (groups, placements) = chained(count, links)
  laid_discs = List.filled_by(count, fragment => discs[fragment].placed(placements[fragment]))
  Layout { fragments, groups, placements, discs: laid_discs }
}

// The order in which the rows were confirmed changes nothing.
pub proof fn order_is_ignored(fragments: Fragments, one: [Link], other: [Link]) {
  require fragments.is_packed(), is_permutation(one, other)
  require every link in one { link.is_within(fragments.count()) }

  claim if Layout(fragments, one) returns first and Layout(fragments, other) returns second {
    identical(first, second)
  }
}

// Where a group settles depends on where it starts, and so on the order of its links. Sorting them
// keeps the caller's order out of it.
fn sorted_links(links: [Link]) -> List<Link> {
  claim is_permutation(result, links) and result.sorted(comes_before)

  var sorted = copy links
  sorted.sort_with(comes_before)
  sorted
}

// Only links that are identical tie.
fn comes_before(one: Link, other: Link) -> Bool { sort_key(one) < sort_key(other) }

fn sort_key(link: Link) -> (Int, Int, u64, u64, u64) {
  Placement { rotation, shift } = link.placement
  (link.fixed, link.moved, rotation.bits(), shift.x.bits(), shift.y.bits())
}

// Returns how two fragments lie when the moved one's group has made a motion.
pub fn Layout.link(self, fixed: Int, moved: Int, motion: Placement) -> Link {
  proved require @has(fixed) and @has(moved)

  placement = @placements[moved].then(motion).then(@placements[fixed].inverse())
  Link { fixed, moved, placement }
}

pub fn Layout.motion(self, link: Link) -> Placement {
  proved require link.is_within(@groups.size)

  motion_of(link, @placements)
}

// Returns how a link between two groups puts a member of the fixed one's and a member of the moved
// one's, with the lower-numbered of those held still.
pub fn Layout.implied(self, link: Link, one: Int, other: Int) -> Link {
  proved require link.is_within(@groups.size) and @has(one) and @has(other)

  is_named = one == link.fixed and other == link.moved
  (if is_named { link } else { @link(one, other, @motion(link)) }).in_order()
}

// Says whether a link between two groups puts another link's fragments as that one does.
pub fn Layout.implies(self, link: Link, other: Link, settings: Settings) -> Bool {
  proved require link.is_within(@groups.size) and other.is_within(@groups.size)

  claim if result {
    (@groups[link.fixed] == @groups[other.fixed] and @groups[link.moved] == @groups[other.moved])
      or (@groups[link.fixed] == @groups[other.moved]
        and @groups[link.moved] == @groups[other.fixed])
  }

  groups = (@groups[link.fixed], @groups[link.moved])
  (one, two) = (other.fixed, other.moved)
  implied = if groups == (@groups[one], @groups[two]) {
    @implied(link, one, two)
  } else if groups == (@groups[two], @groups[one]) {
    @implied(link, two, one)
  } else {
    return false
  }

  other.is_same_as(implied, @fragments, settings)
}

// Returns the furthest that any point of a link's moved fragment lies from where the link puts it.
pub fn Layout.misfit(self, link: Link) -> F64 {
  proved require link.is_within(@groups.size)

  laid = @link(link.fixed, link.moved, unmoved)
  laid.placement.distance_to(link.placement, @fragments.outline(link.moved))
}

pub fn Layout.laid_fragment(self, fragment: Int) -> LaidFragment {
  proved require @has(fragment)

  claim result.group == @groups[fragment] and identical(result.placement, @placements[fragment])

  var overlap = 0.0
  for other, group in @groups {
    if other == fragment or group != @groups[fragment] { continue }
    if @discs[fragment].is_clear_of(@discs[other], 0.0) { continue }
    link = @link(min(fragment, other), max(fragment, other), unmoved)
    overlap = max(overlap, link.overlap(@fragments))
  }

  LaidFragment { group: @groups[fragment], placement: @placements[fragment], overlap }
}
