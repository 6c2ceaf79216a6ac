// Puts fragments into groups one link at a time, passing over each link that would close a ring.

import ./geometry { Placement, unmoved }
import ./link { Link }

pub spec fn are_named_by_lowest(groups: [Int]) -> Bool {
  every fragment, group in groups { 0 <= group <= fragment and groups[group] == group }
}

pub spec fn keep_names_still(groups: [Int], placements: [Placement]) -> Bool {
  groups.size == placements.size and every fragment, group in groups {
    group != fragment or identical(placements[fragment], unmoved)
  }
}

// Returns each fragment's group and placement, by the links that don't close a ring.
pub fn chained(count: Size, links: [Link]) -> (List<Int>, List<Placement>) {
  proved require every link in links { link.is_within(count) }

  claim result.0.size == count and are_named_by_lowest(result.0)
  claim keep_names_still(result.0, result.1)
  claim every link in links { result.0[link.fixed] == result.0[link.moved] }

  var groups = List.filled_by(count, fragment => fragment)
  var placements = List.filled(count, unmoved)
  for written in links {
    if groups[written.fixed] == groups[written.moved] { continue }
    link = if groups[written.fixed] < groups[written.moved] { written } else { written.reversed() }
    (kept, absorbed) = (groups[link.fixed], groups[link.moved])
    motion = motion_of(link, placements)
    for fragment in 0..count {
      if groups[fragment] == absorbed {
        groups[fragment] = kept
        placements[fragment] = placements[fragment].then(motion)
      }
    }
  }

  (groups, placements)
}

// Returns how the moved fragment's whole group has to move to make a link.
pub fn motion_of(link: Link, placements: [Placement]) -> Placement {
  proved require link.is_within(placements.size)

  placements[link.moved].inverse().then(link.placement).then(placements[link.fixed])
}
