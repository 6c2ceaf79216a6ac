// Outlines for the other tests to use.

import math { tau }
import random
import ./geometry { Point, point }

// Runs counterclockwise from the lower left corner.
pub fn rectangle(left: F64, bottom: F64, width: F64, height: F64) -> List<Point> {
  (right, top) = (left + width, bottom + height)
  [point(left, bottom), point(right, bottom), point(right, top), point(left, top)]
}

// A jagged outline around the origin, whose corners are from 10 to 40 mm away from it.
pub fn star(edit rng: random.Rng, corners: Size) -> List<Point> {
  List.filled_by(corners, corner => {
    angle = tau * F64(corner) / F64(corners)
    point(angle.cos(), angle.sin()) * (10.0 + 30.0 * rng.float())
  })
}

// Returns how far a spot is from the nearest part of an outline.
pub fn distance_to(outline: [Point], spot: Point) -> F64 {
  var least = F64.infinity()
  for k, start in outline {
    along = outline[(k + 1) % outline.size] - start
    least = min(least, (start - spot).length())
    if along == Point.zero() { continue }
    share = ((spot - start).dot(along) / along.length_squared()).clamp(0.0, 1.0)
    least = min(least, (start + along * share - spot).length())
  }

  least
}

// Returns the area that two outlines share, in a way that has nothing in common with the library's.
// The second is split into a fan of signed triangles, and the first is clipped to each of them.
pub fn clipped_area(first: [Point], second: [Point]) -> F64 {
  var doubled = 0.0
  for k in 2..second.size {
    (a, b, c) = (second[0], second[k - 1], second[k])
    turn = (b - a).cross(c - a)
    if turn == 0.0 { continue }
    (right, left) = if turn > 0.0 { (b, c) } else { (c, b) }
    part = left_of(left_of(left_of(first, a, right), right, left), left, a)
    for at, corner in part {
      doubled += turn.sign() * (corner - a).cross(part[(at + 1) % part.size] - a)
    }
  }

  doubled.abs() / 2.0
}

// Returns the part of an outline that's to the left of the line through two points.
fn left_of(outline: [Point], from: Point, to: Point) -> List<Point> {
  var part = List<Point>()
  for k, start in outline {
    end = outline[(k + 1) % outline.size]
    (start_side, end_side) = ((to - from).cross(start - from), (to - from).cross(end - from))
    if start_side >= 0.0 { part.push(start) }
    if (start_side >= 0.0) != (end_side >= 0.0) {
      part.push(start.mix(end, start_side / (start_side - end_side)))
    }
  }

  part
}
