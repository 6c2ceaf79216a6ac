// Outlines for the other tests to use.

import math { tau }
import random
import ./geometry { Point, point }

// Runs counterclockwise from the lower left corner.
pub fn rectangle(left: F64, bottom: F64, width: F64, height: F64) -> List<Point> {
  (right, top) = (left + width, bottom + height)
  [point(left, bottom), point(right, bottom), point(right, top), point(left, top)]
}

// A jagged outline around the origin, whose corners are from 10 to 40 mm away from it.
pub fn star(edit rng: random.Rng, corners: Size) -> List<Point> {
  List.filled_by(corners, corner => {
    angle = tau * F64(corner) / F64(corners)
    point(angle.cos(), angle.sin()) * (10.0 + 30.0 * rng.float())
  })
}
