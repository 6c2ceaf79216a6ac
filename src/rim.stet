// Resamples an outline at even steps, so that two sides of a break can be compared sample by
// sample.

import ./geometry { Point, angle_between, edge_end, signed_area }
import ./paint { Color, Lab }

// A turn is measured between the chords that reach this many samples back and ahead.
const turn_reach = 3

// No setting allows more samples than this. A rim of this size already takes gigabytes, and running
// out of memory would abort the workstation.
pub const max_rim_size = 10_000_000

// Indexes run on past a rim's ends. Within this limit, they can be subtracted without overflow.
pub const max_index = 1 << 60

// Where the dividers land, which is this share of the way along an edge.
type Step { position: Point, edge: Int, share: F64 }

pub data Sample {
  position: Point,
  // The unit vector that points out of the piece.
  normal: Point = Point.zero(),
  // In radians. It's positive where the piece is convex.
  turn: F64 = 0.0,
  paint: Lab,
  // The edge of the caller's outline that the sample lies on.
  edge: Int,
}

pub type Rim {
  // These run with the plaster on their left, so counterclockwise unless they go round a hole. A
  // crumb that's too small to measure a turn on has none.
  pub readonly samples: List<Sample>,
  // Positions are measured from here, so that they're as precise anywhere on a tray.
  pub readonly origin: Point,
  // Whether the samples run against the order of the caller's points.
  pub readonly is_reversed: Bool,
  pub readonly edge_count: Size,
}
  claim @samples.size <= max_rim_size
  claim every sample in @samples { 0 <= sample.edge < @edge_count }

pub fn fits_in_rim(outline: [Point], spacing: F64) -> Bool {
  proved require outline.size > 0

  steps_around(outline, spacing, max_rim_size) is not none
}

pub fn Rim.new(outline: [Point], colors: [Color], spacing: F64) -> Rim {
  proved require colors.size == outline.size > 0 and fits_in_rim(outline, spacing)

  claim result.edge_count == outline.size

  Rim.traced(outline, colors.map(color => color.lab()), spacing, signed_area(outline) < 0.0)
}

// An outline is reversed if the plaster is on its right.
pub fn Rim.traced(outline: [Point], paints: [Lab], spacing: F64, is_reversed: Bool) -> Rim {
  proved require paints.size == outline.size > 0 and fits_in_rim(outline, spacing)

  claim result.edge_count == outline.size

  steps = steps_around(outline, spacing, max_rim_size) else never
  var samples = painted(steps, paints)
  if samples.size <= 2 * turn_reach { samples.clear() }

  // Only the order changes. Flipping an axis would also make it counterclockwise, but mirrored.
  if is_reversed { samples.reverse() }

  positions = samples.map(sample => sample.position)
  smooth = smoothed(positions)
  for at, edit sample in samples {
    sample.normal = -chord(positions, at - 1, at + 1).normalize_or_zero().perpendicular()
    behind = chord(smooth, at - turn_reach, at)
    sample.turn = angle_between(behind, chord(smooth, at, at + turn_reach))
  }

  Rim { samples, origin: outline[0], is_reversed, edge_count: outline.size }
}

pub fn Rim.size(self) -> Size { @samples.size }

// Returns a sample by an index that may have gone round the rim, in either direction.
pub fn Rim.at(self, index: Int) -> read Sample {
  proved require @size() > 0

  @samples[if 0 <= index < @size() { index } else { index.floor_mod(@size()) }]
}

// Returns the first and last of the caller's edges that lie under these samples and those between.
pub fn Rim.edges_under(self, indexes: [Int]) -> (Int, Int) {
  proved require @size() > 0 and indexes.size > 0
  proved require every index in indexes { -max_index <= index <= max_index }

  claim 0 <= result.0 < @edge_count and 0 <= result.1 < @edge_count

  (some(low), some(high)) = (indexes.min(), indexes.max()) else never
  (first, last) = (@at(low).edge, @at(high).edge)
  comes_back = first == last and indexes.any(index => @at(index).edge != first)
  if comes_back or high - low >= @size() { return (0, @edge_count - 1) }
  if @is_reversed { (last, first) } else { (first, last) }
}

// Turns are measured on a smoothed outline, since the camera's noise would swamp a gentle
// turn.
fn smoothed(positions: [Point]) -> List<Point> {
  List.filled_by(positions.size, at => {
    positions[at] + (chord(positions, at, at - 1) + chord(positions, at, at + 1)) / 3.0
  })
}

fn chord(positions: [Point], from: Int, to: Int) -> Point {
  proved require positions.size > 0

  positions[to.floor_mod(positions.size)] - positions[from.floor_mod(positions.size)]
}

// Walks the outline as a pair of dividers would. Measuring along the outline instead would count
// each pixel's staircase and each grain of sand, and the two sides of a break would drift apart.
// Positions are measured from the first point. Returns none if it takes more than `limit` steps.
fn steps_around(outline: [Point], spacing: F64, limit: Size) -> List<Step>? {
  proved require outline.size > 0 and 0 < limit <= max_rim_size

  claim if result is some(steps) {
    steps.size <= limit and every step in steps { 0 <= step.edge < outline.size }
  }

  corners = outline.map(each => each - outline[0])
  var last = corners[0]
  var steps: List<Step> = [Step { position: last, edge: 0, share: 0.0 }]
  for edge, start in corners {
    end = edge_end(corners, edge)
    while (end - last).length() >= spacing {
      if steps.size >= limit { return none }
      share = share_to_leave_circle(start - last, end - last, spacing)
      last = start.mix(end, share)
      steps.push(Step { position: last, edge, share })
    }
  }

  if (last - corners[0]).length() < spacing / 2.0 { _ = steps.pop() }
  steps
}

fn painted(steps: [Step], paints: [Lab]) -> List<Sample> {
  proved require every step in steps { 0 <= step.edge < paints.size }

  steps.map(step => {
    paint = paints[step.edge].mix(paints[(step.edge + 1) % paints.size], step.share)
    Sample { position: step.position, paint, edge: step.edge }
  })
}

// Returns how far from start to end, as a share of the way, a line leaves a circle about the
// origin.
pub fn share_to_leave_circle(start: Point, end: Point, radius: F64) -> F64 {
  length = (end - start).length()
  direction = (end - start) / length
  aside = direction.cross(start)

  // Where the line only grazes the circle, rounding can take this just below 0.
  half_chord = max(radius * radius - aside * aside, 0.0).sqrt()
  (half_chord - direction.dot(start)) / length
}
