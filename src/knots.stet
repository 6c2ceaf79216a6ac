// Makes links agree, one knot at a time. Two links are in one knot if some ring has them both.
//
// Knots meet only at single fragments, so no strain passes from one to another. A link that's in no
// ring is a knot by itself.

import ./geometry { Disc, Placement }
import ./labels { items_labeled }
import ./link { Link }
import ./rings { spread_errors }

// Returns the same links, with each ring's error spread over its placements so that it closes. A
// link that's in no ring is left as it is.
pub fn reconciled(links: [Link], discs: [Disc]) -> List<Link> {
  proved require every link in links { link.is_within(discs.size) }

  claim result.size == links.size
  claim every at, link in links {
    result[at].fixed == link.fixed and result[at].moved == link.moved
  }

  knots = knots_of(links, discs.size)
  var placements = links.map(link => link.placement)
  for at, knot in knots {
    if at != knot { continue }
    members = items_labeled(knot, knots)
    if members.size == 1 { continue }
    spread = spread_in_knot(members.map(member => links[member]), discs)
    for k, member in members { placements[member] = spread[k] }
  }

  List.filled_by(links.size, at => Link { ..links[at], placement: placements[at] })
}

// Returns a placement for each of a knot's links.
fn spread_in_knot(links: [Link], discs: [Disc]) -> List<Placement> {
  proved require every link in links { link.is_within(discs.size) }

  claim result.size == links.size

  var fragments = List<Int>()
  for at, link in links {
    invariant every done in links[..at] { fragments.has(done.fixed) and fragments.has(done.moved) }
    invariant every fragment in fragments { 0 <= fragment < discs.size }

    fragments.push_unique(link.fixed)
    fragments.push_unique(link.moved)
  }

  renumbered = links.map(link => {
    (some(fixed), some(moved)) = (fragments.find(link.fixed), fragments.find(link.moved)) else never
    Link { ..link, fixed, moved }
  })

  laid = spread_errors(renumbered, fragments.map(fragment => discs[fragment]))
  renumbered.map(link => laid[link.moved].then(laid[link.fixed].inverse()))
}

// Returns, for each link, the first link of its knot.
fn knots_of(links: [Link], count: Size) -> List<Int> {
  proved require every link in links { link.is_within(count) }

  claim result.size == links.size

  // Two of a fragment's links are in a ring if their far ends are still connected without it.
  var together = List<(Int, Int)>()
  for fragment in 0..count {
    invariant are_under(together, links.size)

    others = links.filter(link => link.fixed != fragment and link.moved != fragment)
    parts = lowest_connected(count, others.map(link => (link.fixed, link.moved)))
    var first_into = List<Int?>.filled(count, none)
    for at, link in links {
      invariant every first in first_into {
        if first is some(earlier) { 0 <= earlier < links.size }
      }

      if link.fixed != fragment and link.moved != fragment { continue }
      far_end = if link.fixed == fragment { link.moved } else { link.fixed }
      part = parts[far_end]
      if first_into[part] is some(first) {
        together.push((first, at))
      } else {
        first_into[part] = at
      }
    }
  }

  lowest_connected(links.size, together)
}

spec fn are_under(pairs: [(Int, Int)], count: Int) -> Bool {
  every pair in pairs { 0 <= pair.0 < count and 0 <= pair.1 < count }
}

// Returns, for each number under `count`, the lowest one that the pairs connect it to.
fn lowest_connected(count: Size, pairs: [(Int, Int)]) -> List<Int> {
  proved require are_under(pairs, count)

  claim result.size == count and every lowest in result { 0 <= lowest < count }

  var lower = List.filled_by(count, at => at)
  for (one, other) in pairs {
    ends = (lowest_from(one, lower), lowest_from(other, lower))
    lower[max(ends.0, ends.1)] = min(ends.0, ends.1)
  }

  List.filled_by(count, at => lowest_from(at, lower))
}

fn lowest_from(start: Int, lower: [Int]) -> Int {
  proved require 0 <= start < lower.size and every each in lower { each >= 0 }

  claim 0 <= result <= start

  var at = start
  while lower[at] < at {
    decreases at

    at = lower[at]
  }

  at
}
