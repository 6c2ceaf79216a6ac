// Outlines for the other tests to use.

import math { tau }
import random
import ./geometry { Point, point }

// Runs counterclockwise from the lower left corner.
pub fn rectangle(left: F64, bottom: F64, width: F64, height: F64) -> List<Point> {
  (right, top) = (left + width, bottom + height)
  [point(left, bottom), point(right, bottom), point(right, top), point(left, top)]
}

// A jagged outline around the origin, whose corners are from 10 to 40 mm away from it.
pub fn star(edit rng: random.Rng, corners: Size) -> List<Point> {
  List.filled_by(corners, corner => {
    angle = tau * F64(corner) / F64(corners)
    point(angle.cos(), angle.sin()) * (10.0 + 30.0 * rng.float())
  })
}

// Returns how far a spot is from the nearest part of an outline.
pub fn distance_to(outline: [Point], spot: Point) -> F64 {
  var least = F64.infinity()
  for k, start in outline {
    along = outline[(k + 1) % outline.size] - start
    if along == Point.zero() { continue }
    share = ((spot - start).dot(along) / along.length_squared()).clamp(0.0, 1.0)
    least = min(least, (start + along * share - spot).length())
  }

  least
}
