// Measures the area that two outlines share.
//
// A vertical line crosses each outline as often rightward as leftward. The length of the line
// that's inside both is half of a sum over each crossing of one and each of the other: the distance
// between the two, signed by whether their edges run the same way. Integrating that over x gives
// the area. It never has to decide where two edges cross, so edges that touch or coincide, as they
// do all along a good join, aren't a special case.

import ./geometry { Point, edge_end, point, signed_area }

// Each two edges that one vertical line crosses are compared, so a finely traced side that's
// vertical takes the square of its points. Sides are often laid square to a tray, so both outlines
// are first turned by an angle that nobody would choose, about 37 degrees.
const askew = point(0.8, 0.6)

// An edge that isn't vertical. Its direction is 1 if it runs rightward, and otherwise -1.
type Edge { left: Point, right: Point, direction: F64 }

// Returns the area in mm² that's inside both outlines, whichever way they run. Neither may cross
// itself. It's rounded to a square micrometer, so that pieces which only touch share exactly 0.
pub fn shared_area(first: [Point], second: [Point]) -> F64 {
  // Turning about a nearby point keeps the precision of a piece that's far from the origin.
  pivot = first.first() else return 0.0
  one = first.map(each => (each - pivot).rotate(askew))
  other = second.map(each => (each - pivot).rotate(askew))
  (first_edges, second_edges) = (edges_from_left(one, other), edges_from_left(other, one))

  // Each pair of edges is counted when the sweep reaches the one that starts first.
  var doubled = 0.0, i = 0, j = 0
  while i < first_edges.size and j < second_edges.size {
    if first_edges[i].left.x <= second_edges[j].left.x {
      doubled += first_edges[i].signed_area_to(second_edges[j..])
      i += 1
    } else {
      doubled += second_edges[j].signed_area_to(first_edges[i..])
      j += 1
    }
  }

  (doubled.abs() / 2.0).round_to(6)
}

// Returns the most by which shifting either of two outlines this far can change what they share.
// It's the area that this one's leading edges sweep.
pub fn swept_area(outline: [Point], shift: Point) -> F64 {
  var doubled = 0.0
  for edge, start in outline {
    doubled += (edge_end(outline, edge) - start).cross(shift).abs()
  }

  doubled / 2.0
}

// Says whether an outline goes round some area backward or more than once. Such a loop would cancel
// or double an overlap. An outline that only touches itself has none.
pub fn crosses_itself(outline: [Point]) -> Bool {
  // A spot that the outline goes round n times counts n times in its area, and n² times in what it
  // shares with itself. Those agree only where n is 0 or 1.
  area = signed_area(outline).abs()
  rounding_error = 1e-6 + 1e-9 * area
  shared_area(outline, outline) > area + rounding_error
}

// Leaves out the edges that are to the left or right of the whole other outline, since no vertical
// line crosses both.
fn edges_from_left(outline: [Point], other: [Point]) -> List<Edge> {
  var edges = List<Edge>(), left = F64.infinity(), right = -F64.infinity()
  for each in other { (left, right) = (min(left, each.x), max(right, each.x)) }
  for index, start in outline {
    end = edge_end(outline, index)
    if (start.x < left and end.x < left) or (start.x > right and end.x > right) { continue }
    if start.x < end.x { edges.push(Edge { left: start, right: end, direction: 1.0 }) }
    if end.x < start.x {
      edges.push(Edge { left: end, right: start, direction: -1.0 })
    }
  }

  edges.sort_by(edge => edge.left.x)
  edges
}

// Adds up the areas between this edge and the others, which start no further left, and are in
// order.
fn Edge.signed_area_to(self, others: [Edge]) -> F64 {
  var total = 0.0
  for other in others {
    if other.left.x >= @right.x { break }
    end = min(@right.x, other.right.x)
    start_offset = other.left.y - @y_at(other.left.x)
    end_offset = other.y_at(end) - @y_at(end)
    total += other.direction * mean_distance(start_offset, end_offset) * (end - other.left.x)
  }

  total * @direction
}

fn Edge.y_at(self, x: F64) -> F64 {
  @left.y + (@right.y - @left.y) * ((x - @left.x) / (@right.x - @left.x))
}

// Returns the mean absolute value of an offset that changes steadily from `start` to `end`.
fn mean_distance(start: F64, end: F64) -> F64 {
  sum = start.abs() + end.abs()
  if start * end >= 0.0 { sum / 2.0 } else { (start * start + end * end) / (2.0 * sum) }
}
