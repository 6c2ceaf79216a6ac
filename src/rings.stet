// Spreads the error of a knot's rings over its joins, by least squares.
//
// Each link is a spring, whose energy is about the mean square of how far its two fragments lie
// from where it wants them. A step is a shift in x, a shift in y and a small rotation about a
// fragment's center. Each round finds every fragment's step at once, since moving one at a time
// would take thousands of rounds to pass an error along a long ring.

import vectors { Vec3, vec3 }
import ./chain { chained }
import ./geometry { Disc, Placement, Point }
import ./link { Link }

// Links that nearly agree settle in three or four rounds. A wrong one takes more.
const max_rounds = 30

// One fresh start undoes a tangle. Another may be needed if several links are wrong.
const max_restarts = 3

// A step that overshoots, as one may for a wrong link, is tried again at these shares.
const step_shares = [1.0, 0.5, 0.25, 0.1, 0.01]

// Nothing else keeps all the fragments from drifting.
const damping = 1e-12

// Solving stops when the squared forces have fallen to this share of what they were.
const tolerance = 1e-12

type Step = Vec3<F64>

type Spring {
  link: Link,
  // From each fragment's center to the spring's end, which is halfway to the other's center.
  fixed_arm: Point,
  moved_arm: Point,
  // Turns a rotation into a length. It's about how far the fragments' points are from the spring.
  radius: F64,
  // How far the link is from being kept, in x, in y and in rotation times the radius.
  strain: Vec3<F64>,
}

// Returns placements that come closest to keeping all the links, which must connect all the
// fragments. The discs are around the outlines as they were given.
pub fn spread_errors(take links: List<Link>, discs: [Disc]) -> List<Placement> {
  proved require every link in links { link.is_within(discs.size) }

  claim result.size == discs.size

  // If a wrong link is in the chain, the group may settle in a tangle. That link is then among the
  // most strained, so a chain of the least strained leaves it out.
  var best = settled(links, discs)
  for _ in 0..max_restarts {
    links.sort_by(link => Spring(link, discs, best).energy())
    next = settled(links, discs)
    if not energy_of(links, discs, next) < energy_of(links, discs, best) { break }
    best = next
  }

  best
}

// Chains the fragments by the earliest links, and lets them settle from there.
fn settled(links: [Link], discs: [Disc]) -> List<Placement> {
  proved require every link in links { link.is_within(discs.size) }

  claim result.size == discs.size

  var placements = chained(discs.size, links).1
  for _ in 0..max_rounds { placements = improved(links, discs, placements) else break }
  placements
}

fn energy_of(links: [Link], discs: [Disc], placements: [Placement]) -> F64 {
  proved require placements.size == discs.size
  proved require every link in links { link.is_within(discs.size) }

  links.sum(link => Spring(link, discs, placements).energy())
}

// Returns placements that strain the links less, by a step of Gauss and Newton's method.
fn improved(links: [Link], discs: [Disc], placements: [Placement]) -> List<Placement>? {
  proved require placements.size == discs.size
  proved require every link in links { link.is_within(discs.size) }

  claim if result is some(next) { next.size == discs.size }

  springs = links.map(link => Spring(link, discs, placements))
  energy = springs.sum(spring => spring.energy())
  steps = relaxing_steps(springs, placements.size)
  for share in step_shares {
    next = List.filled_by(placements.size, at => {
      (center, step) = (discs[at].placed(placements[at]).center, steps[at] * share)
      placements[at].then(Placement.taking(center, center + step.xy(), step.z))
    })

    if energy_of(links, discs, next) < energy { return next }
  }

  none
}

fn Spring.new(link: Link, discs: [Disc], placements: [Placement]) -> Spring {
  proved require placements.size == discs.size and link.is_within(discs.size)

  claim identical(result.link, link)

  (fixed, moved) = (discs[link.fixed], discs[link.moved])
  (to_fixed, to_moved) = (placements[link.fixed], placements[link.moved])
  half_way = (moved.placed(link.placement).center - fixed.center) / 2.0
  radius = (half_way.length_squared() + (fixed.radius.powi(2) + moved.radius.powi(2)) / 4.0).sqrt()

  // This takes the fixed fragment's side of the link to where the moved one would have it.
  from_moved = link.placement.inverse().then(to_moved)
  end = fixed.center + half_way
  (fixed_end, moved_end) = (to_fixed.place(end), from_moved.place(end))
  Spring {
    link,
    fixed_arm: fixed_end - to_fixed.place(fixed.center),
    moved_arm: moved_end - to_moved.place(moved.center),
    radius,
    strain: Vec3.of(moved_end - fixed_end, radius * from_moved.then(to_fixed.inverse()).rotation),
  }
}

fn Spring.energy(self) -> F64 { @strain.length_squared() }

// Returns the strain that these steps would add.
fn Spring.stretch(self, steps: [Step]) -> Vec3<F64> {
  proved require @link.is_within(steps.size)

  (fixed, moved) = (steps[@link.fixed], steps[@link.moved])
  turning = @moved_arm.perpendicular() * moved.z - @fixed_arm.perpendicular() * fixed.z
  Vec3.of(moved.xy() - fixed.xy() + turning, @radius * (moved.z - fixed.z))
}

// Adds the force and the torque with which a strain pulls on each of the two fragments.
fn Spring.pull(self, strain: Vec3<F64>, edit forces: [Step]) {
  proved require @link.is_within(forces.size)

  forces[@link.fixed] += Vec3.of(strain.xy(), @fixed_arm.cross(strain.xy()) + @radius * strain.z)
  forces[@link.moved] -= Vec3.of(strain.xy(), @moved_arm.cross(strain.xy()) + @radius * strain.z)
}

// Returns the steps that would balance all the forces, by conjugate gradients.
fn relaxing_steps(springs: [Spring], count: Size) -> List<Step> {
  proved require every spring in springs { spring.link.is_within(count) }

  claim result.size == count

  var steps = List.filled(count, Step.zero()), forces = copy steps, stiffness = copy steps
  for spring in springs {
    spring.pull(spring.strain, edit forces)
    twist = spring.radius * spring.radius
    stiffness[spring.link.fixed] += vec3(1.0, 1.0, twist + spring.fixed_arm.length_squared())
    stiffness[spring.link.moved] += vec3(1.0, 1.0, twist + spring.moved_arm.length_squared())
  }

  var direction = List.filled_by(count, at => forces[at].over(stiffness[at]))
  var imbalance = dot(forces, direction)
  enough = imbalance * tolerance

  // Without rounding, it would take at most a pass for each of the three unknowns of a fragment.
  for _ in 0..10 * count {
    if not imbalance > enough { break }
    var change = List.filled_by(count, at => direction[at].times(stiffness[at]) * -damping)

    // Turning all the fragments together seems to ease the strains, but only turns them too. So the
    // first one is held against that.
    change[0].z -= direction[0].z * stiffness[0].z
    for spring in springs { spring.pull(spring.stretch(direction), edit change) }

    distance = -imbalance / dot(direction, change)
    for at in 0..count {
      steps[at] += direction[at] * distance
      forces[at] += change[at] * distance
    }

    downhill = List.filled_by(count, at => forces[at].over(stiffness[at]))
    left = dot(forces, downhill)
    for at in 0..count {
      direction[at] = downhill[at] + direction[at] * (left / imbalance)
    }

    imbalance = left
  }

  steps
}

fn dot(first: [Step], second: [Step]) -> F64 {
  proved require first.size == second.size

  var total = 0.0
  for at, each in first { total += each.dot(second[at]) }
  total
}
