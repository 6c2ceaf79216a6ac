// Fits one group to another along all the seams that they make, and adds those seams up.
//
// The first group stays as it's laid out. The second makes a motion, and everything here is
// measured in the first one's layout.

import ./balance { Balance }
import ./geometry { Placement, Point, unmoved }
import ./layout { Layout }
import ./matcher { Matcher, is_as_thick, could_meet }
import ./proposal { Figures, Pose }
import ./rim { max_index }
import ./score { Tally }
import ./seam { Pair, Seam, min_contacts }
import ./settings { Settings }
import ./survey { seams_at }

// A motion that came from one short seam may miss the others by more than max_gap. So the rounds of
// fitting take contact to be this many times as wide.
const widenings = [3.0, 1.5, 1.0]

// In drawing apart, a contact that's open enough already weighs only this much.
const open_weight = 0.1

// Two groups that are being tried against each other, by their members.
pub data Meeting { matcher: read Matcher, layout: read Layout, first: [Int], second: [Int] }

// The groups have no member in common.
pub spec fn Meeting.is_valid(self) -> Bool {
  identical(@matcher.fragments, @layout.fragments)
    and (every one in @first { @layout.has(one) })
    and (every other in @second { @layout.has(other) })
    and every one in @first {
      every other in @second { one != other }
    }
}

// These are a member of each group, the lower-numbered first.
pub spec fn Meeting.has_pair(self, fixed: Int, moved: Int) -> Bool {
  fixed < moved
    and ((@first.has(fixed) and @second.has(moved)) or (@first.has(moved) and @second.has(fixed)))
}

pub spec fn Meeting.has_fit(self, fit: Fit) -> Bool {
  every each in fit.seams { @has_seam(each) }
}

spec fn Meeting.has_seam(self, each: GroupSeam) -> Bool {
  @has_pair(each.fixed, each.moved)
    and @matcher.has_samples(each.fixed)
    and @matcher.has_samples(each.moved)
    and each.seam.contacts.size >= min_contacts
    and each.seam.is_within(max_index)
    and (not each.counts
      or is_as_thick(@matcher.fragments, each.fixed, each.moved, @matcher.settings))
}

// A seam between a fragment of each group. As in a row, the fixed one has the lower number.
data GroupSeam {
  fixed: Int,
  moved: Int,
  pair: Pair,
  seam: Seam,
  // Takes the fixed rim's positions to the first group's layout.
  frame: Placement,
  is_fixed_first: Bool,
  // A seam between unlike thicknesses keeps its fragments apart, but isn't in any total.
  counts: Bool,
}

// A contact, whose normal points from the first group to the second.
data Touch { position: Point, normal: Point, gap: F64, closeness: F64 }

// The seams that a motion makes.
pub data Fit { motion: Placement, seams: List<GroupSeam> }

// Returns the closest fit near a motion, or none if there's too little contact there.
pub fn Meeting.fit(self, start: Placement) -> Fit? {
  proved require @is_valid()

  claim if result is some(fit) { @has_fit(fit) }

  settings = @matcher.settings
  if @collides(start) { return none }

  var motion = start
  for widening in widenings {
    fit = @fit_at(motion, Settings { ..settings, max_gap: settings.max_gap * widening })
    if fit.tally().contact_length(settings) < settings.min_contact_length / 2.0 { return none }
    touches = fit.touches()
    var balance = Balance { pivot: middle_of(touches) }
    for touch in touches {
      balance.add(touch.position, touch.normal, touch.gap, touch.closeness)
    }

    motion = motion.then(balance.step(1.0))
  }

  @fit_at(motion, settings)
}

// Most motions drive one group through the other, far deeper than any fitting could mend. This
// tells many of those at a glance.
fn Meeting.collides(self, motion: Placement) -> Bool {
  proved require @is_valid()

  settings = @matcher.settings
  limit = 2.0 * (settings.overlap_allowance.sqrt() + widenings[0] * settings.max_gap)
  @second.any(other => {
    disc = @layout.discs[other].placed(motion)
    @first.any(one => @layout.discs[one].shared_width(disc) > limit)
  })
}

fn Meeting.fit_at(self, motion: Placement, settings: Settings) -> Fit {
  proved require @is_valid()

  claim @has_fit(result)

  var seams = List<GroupSeam>()
  for other in @second {
    invariant every each in seams { @has_seam(each) }

    disc = @layout.discs[other].placed(motion)
    for one in @first {
      if not @layout.discs[one].is_clear_of(disc, settings.max_gap) {
        seams.append(@seams_between(one, other, motion, settings))
      }
    }
  }

  Fit { motion, seams }
}

fn Meeting.seams_between(
  self,
  one: Int,
  other: Int,
  motion: Placement,
  settings: Settings,
) -> List<GroupSeam> {
  proved require @is_valid() and @first.has(one) and @second.has(other)

  claim every each in result { @has_seam(each) }

  if not (@matcher.has_samples(one) and @matcher.has_samples(other)) { return [] }

  link = @layout.link(one, other, motion).in_order()
  (fixed, moved) = (link.fixed, link.moved)
  pair = Pair { first: @matcher.rims[fixed], second: @matcher.rims[moved], settings }
  is_fixed_first = fixed == one
  laid = Placement { ..unmoved, shift: pair.first.origin }.then(@layout.placements[fixed])
  frame = if is_fixed_first { laid } else { laid.then(motion) }
  counts = @matcher.are_as_thick(fixed, moved)
  seams_at(pair, pair.rim_placement(link.placement)).map(seam => {
    GroupSeam { fixed, moved, pair, seam, frame, is_fixed_first, counts }
  })
}

// Returns the cosine and sine that turn the fixed rim's normals to point at the second group.
fn GroupSeam.normal_turn(self) -> Point {
  if @is_fixed_first { @frame.cos_sin() } else { -@frame.cos_sin() }
}

fn GroupSeam.touches(self) -> List<Touch> {
  (cos_sin, normal_turn) = (@frame.cos_sin(), @normal_turn())
  @seam.contacts.map(contact => {
    sample = @pair.first.at(contact.first)
    Touch {
      position: sample.position.rotate(cos_sin) + @frame.shift,
      normal: sample.normal.rotate(normal_turn),
      gap: contact.gap,
      closeness: @pair.closeness(contact),
    }
  })
}

fn Fit.touches(self) -> List<Touch> { @seams.flat_map(each => each.touches()) }

fn middle_of(touches: [Touch]) -> Point {
  var middle = Point.zero()
  for touch in touches { middle += touch.position / F64(touches.size) }
  middle
}

pub fn Fit.tally(self) -> Tally {
  var tally = Tally {}
  for each in @seams {
    if each.counts {
      tally.add(Tally.of(each.pair, each.seam), each.normal_turn())
    }
  }

  tally
}

// Returns the step that draws the second group back from a fit. A piece in a notch or a hole can't
// go straight back, so it's the step that comes closest to opening every contact by this much.
pub fn Fit.retreat(self, distance: F64) -> Placement {
  if distance == 0.0 { return unmoved }
  touches = @touches()
  var balance = Balance { pivot: middle_of(touches) }
  for touch in touches {
    weight = if touch.gap < distance { 1.0 } else { open_weight }
    balance.add(touch.position, touch.normal, touch.gap - distance, weight)
  }

  // Leaving a narrow notch takes a longer step than that, but no contact may move any further.
  furthest = balance.step(1.0).distance_to(unmoved, touches.map(touch => touch.position))
  balance.step(min(1.0, distance / furthest))
}

// Returns the furthest that a step of the second group moves any contact.
pub fn Fit.distance_moved(self, step: Placement) -> F64 {
  step.distance_to(unmoved, @touches().map(touch => touch.position))
}

pub fn Fit.normals(self) -> List<Point> { @touches().map(touch => touch.normal) }

// Returns a fit's figures, which name its longest seam, or none if no seam counts.
pub fn Meeting.figures(self, fit: Fit) -> Figures? {
  proved require @is_valid() and @has_fit(fit)

  claim if result is some(figures) {
    @has_pair(figures.fixed.fragment, figures.moved.fragment)
      and could_meet(figures.fixed, figures.moved, @matcher.fragments, @matcher.settings)
  }

  counted = fit.seams.filter(each => each.counts)
  longest = try counted.max_by(each => each.seam.contacts.size)
  @matcher.figures(longest.fixed, longest.moved, longest.seam, fit.tally())
}

// Returns the pose of a row that names these two fragments, once the second group has taken a step
// from a fit.
pub fn Meeting.pose(self, fit: Fit, fixed: Int, moved: Int, step: Placement) -> Pose {
  proved require @layout.has(fixed) and @layout.has(moved)

  motion = fit.motion.then(step)
  link = @layout.link(fixed, moved, if @first.has(fixed) { motion } else { motion.inverse() })

  touches = fit.seams.filter(each => each.counts).flat_map(each => each.touches())
  var mean_gap = 0.0
  for touch in touches {
    gap = touch.gap + (step.place(touch.position) - touch.position).dot(touch.normal)
    mean_gap += gap.abs() / F64(touches.size)
  }

  Pose { placement: link.placement, mean_gap }
}
