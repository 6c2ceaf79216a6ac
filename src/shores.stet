// Traces the edges of a group that are still free: its outside, and its holes.
//
// A shore runs on from one fragment to the next, so the search sees a break that two of them share
// as one stretch, and spends no seeds on edges that are filled. Shores only suggest motions. The
// seams are then measured on the fragments themselves.

import parallel
import ./geometry { Point, perimeter, signed_area, unmoved }
import ./layout { Layout }
import ./matcher { Matcher }
import ./paint { Lab }
import ./rim { Rim, fits_in_rim, max_rim_size }
import ./seam { Pair }
import ./seed { Seed }
import ./settings { Settings }
import ./signature { Signature, find_seeds }
import ./survey { mark_contacts }

// An edge is filled if another faces it within this many times max_gap, which allows for misfit.
const filled_widening = 2.0

// Finding seeds takes the square of a rim's samples, so a long shore is searched in sections of up
// to this many. Each also runs on into the next, so that a run that spans two is found.
const section_size = 800
const section_overlap = 40

// A seam that's too short alone makes a weak seed, so even small shores get this many.
const min_seeds = 16

// The rim's positions are in the group's layout, measured from its origin.
pub type Shore { pub readonly rim: Rim, sections: List<Section> }
  claim @rim.size() > 0

type Section { start: Int, signature: Signature } where 0 <= start <= max_rim_size

// Free samples that follow each other, where they lie in the layout.
type Arc { positions: List<Point>, paints: List<Lab> }

spec fn Arc.is_valid(self) -> Bool { @positions.size == @paints.size > 0 }

pub fn shores_of(members: [Int], matcher: Matcher, layout: Layout) -> List<Shore> {
  proved require identical(matcher.fragments, layout.fragments)
  proved require every each in members { layout.has(each) }

  settings = matcher.settings
  by_member = parallel.map(members, member => free_arcs(member, members, matcher, layout))
  var arcs = by_member.flat_map(each => each), shores = List<Shore>()
  while arcs.pop() is some(first) {
    ring = closed(first, edit arcs)

    // Chips leave little holes along every seam, which no join could fill.
    is_hole = signed_area(ring.positions) <= 0.0
    if is_hole and perimeter(ring.positions) < settings.min_contact_length { continue }
    if not fits_in_rim(ring.positions, settings.sample_spacing) { continue }

    rim = Rim.traced(ring.positions, ring.paints, settings.sample_spacing, false)
    if rim.size() > 0 { shores.push(Shore(rim, settings)) }
  }

  shores
}

fn free_arcs(member: Int, members: [Int], matcher: Matcher, layout: Layout) -> List<Arc> {
  proved require identical(matcher.fragments, layout.fragments)
  proved require every each in members { layout.has(each) }

  claim every arc in result { arc.is_valid() }

  if not matcher.has_samples(member) { return [] }

  rim = matcher.rims[member]
  settings = Settings { ..matcher.settings, max_gap: matcher.settings.max_gap * filled_widening }
  var is_filled = List.filled(rim.size(), false)
  for other in members {
    if other == member or not matcher.has_samples(other) { continue }
    if layout.discs[other].is_clear_of(layout.discs[member], settings.max_gap) { continue }
    pair = Pair { first: matcher.rims[other], second: rim, settings }
    placement = layout.link(other, member, unmoved).placement
    mark_contacts(pair, pair.rim_placement(placement), edit is_filled)
  }

  // Starting at a filled sample keeps an arc that spans the rim's start in one piece.
  start = is_filled.find(true) else 0
  positions = layout.placements[member].apply(rim.samples.map(each => each.position + rim.origin))
  var arcs = List<Arc>(), arc = Arc { positions: [], paints: [] }
  for step in 0..rim.size() {
    at = (start + step) % rim.size()
    if not is_filled[at] {
      arc.positions.push(positions[at])
      arc.paints.push(rim.samples[at].paint)
    } else if not arc.positions.is_empty() {
      arcs.push(replace(edit arc, Arc { positions: [], paints: [] }))
    }
  }

  if not arc.positions.is_empty() { arcs.push(arc) }
  arcs
}

// Goes on from an arc to the one that starts nearest to its end, until that's its own start. The
// arcs that it takes are removed.
fn closed(take ring: Arc, edit arcs: List<Arc>) -> Arc {
  proved require ring.is_valid() and every arc in arcs { arc.is_valid() }

  claim result.is_valid() and every arc in arcs { arc.is_valid() }
  claim arcs.size <= old arcs.size

  for _ in 0..arcs.size {
    invariant ring.is_valid() and every arc in arcs { arc.is_valid() }

    end = ring.positions[ring.positions.size - 1]
    nearest = arcs.map(arc => (arc.positions[0] - end).length()).find_min_by(gap => gap) else break
    if not (arcs[nearest].positions[0] - end).length() < (ring.positions[0] - end).length() {
      break
    }

    next = arcs.swap_remove(nearest)
    ring.positions.extend(next.positions)
    ring.paints.extend(next.paints)
  }

  ring
}

fn Shore.new(take rim: Rim, settings: Settings) -> Shore {
  proved require rim.size() > 0

  stride = rim.size().ceil_div(rim.size().ceil_div(section_size))
  length = min(stride + section_overlap, rim.size())
  var sections = List<Section>()
  for start in 0..rim.size() by stride {
    samples = List.filled_by(length, k => copy rim.at(start + k))
    sections.push(Section { start, signature: Signature(samples, settings) })
  }

  Shore { rim, sections }
}

// Returns the stretches of two shores that may be two sides of one break.
pub fn Shore.seeds(self, other: Shore) -> List<Seed> {
  var seeds = List<Seed>()
  for first in @sections {
    for second in other.sections {
      for seed in find_seeds(first.signature, second.signature, min_seeds) {
        seeds.push(Seed {
          ..seed,
          first: first.start + seed.first.floor_mod(first.signature.size()),
          second: second.start + seed.second.floor_mod(second.signature.size()),
        })
      }
    }
  }

  seeds
}
