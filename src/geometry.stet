// Points, outlines and placements in the plane of the painting. Lengths are in millimeters.
//
// An outline is a list of points that's closed from the last back to the first. Its edge k runs
// from point k to the next.

import math { pi, tau }
import vectors

pub type Point = vectors.Vec2<F64>

pub fn point(x: F64, y: F64) -> Point { vectors.vec2(x, y) }

// A rotation about the origin, in radians from the x axis toward the y axis, and then a shift.
// Unlike a matrix, it has no way to mirror or scale a piece.
pub data Placement { rotation: F64, shift: Point }

// The placement that moves nothing.
pub const unmoved = Placement { rotation: 0.0, shift: point(0.0, 0.0) }

// Returns the rotation's cosine and sine, as `rotate` takes them.
pub fn Placement.cos_sin(self) -> Point { point(@rotation.cos(), @rotation.sin()) }

pub fn Placement.is_finite(self) -> Bool { @rotation.is_finite() and @shift.is_finite() }

pub fn Placement.place(self, spot: Point) -> Point { spot.rotate(@cos_sin()) + @shift }

pub fn Placement.apply(self, points: [Point]) -> List<Point> {
  cos_sin = @cos_sin()
  points.map(each => each.rotate(cos_sin) + @shift)
}

// Returns the placement with this rotation that takes one point to another.
pub fn Placement.taking(from: Point, to: Point, rotation: F64) -> Placement {
  Placement { rotation, shift: to - from.rotate(point(rotation.cos(), rotation.sin())) }
}

// Returns the placement that does this one and then the next. Its rotation is from -pi to pi.
pub fn Placement.then(self, next: Placement) -> Placement {
  Placement {
    rotation: (@rotation + next.rotation + pi).floor_mod(tau) - pi,
    shift: @shift.rotate(next.cos_sin()) + next.shift,
  }
}

// Returns the placement that undoes this one.
pub fn Placement.inverse(self) -> Placement { Placement.taking(@shift, Point.zero(), -@rotation) }

// Returns the furthest that any point lies from where the other placement puts it.
pub fn Placement.distance_to(self, other: Placement, points: [Point]) -> F64 {
  (turn, shift) = (@cos_sin() - other.cos_sin(), @shift - other.shift)
  var furthest = 0.0
  for each in points {
    furthest = max(furthest, (each.rotate(turn) + shift).length())
  }

  furthest
}

// Returns the angle through which one direction turns to become another, from -pi to pi.
pub fn angle_between(from: Point, to: Point) -> F64 { from.cross(to).atan2(from.dot(to)) }

// Returns the point at which an outline's edge ends.
pub fn edge_end(outline: [Point], edge: Int) -> Point {
  require 0 <= edge < outline.size

  outline[(edge + 1) % outline.size]
}

pub fn perimeter(outline: [Point]) -> F64 {
  var total = 0.0
  for edge, start in outline { total += (edge_end(outline, edge) - start).length() }
  total
}

// Returns the area inside an outline, which is negative if the outline runs clockwise.
pub fn signed_area(outline: [Point]) -> F64 {
  // Measuring from the first point keeps the precision of a piece that's far from the origin.
  var doubled = 0.0
  for edge, start in outline {
    doubled += (start - outline[0]).cross(edge_end(outline, edge) - outline[0])
  }

  doubled / 2.0
}

// A circle that holds a whole outline.
pub data Disc {
  center: Point,
  radius: F64,
  // The radius of a circle about the same center that's inside the outline. It may be 0.
  core: F64,
}

// Its center is the outline's own, however finely each part is traced.
pub fn Disc.around(outline: [Point]) -> Disc {
  var center = Point.zero(), radius = 0.0
  length = perimeter(outline)
  for edge, start in outline {
    end = edge_end(outline, edge)
    center += start.mix(end, 0.5) * ((end - start).length() / length)
  }

  var nearest = F64.infinity(), is_inside = false
  for edge, start in outline {
    (from, to) = (start - center, edge_end(outline, edge) - center)
    radius = max(radius, from.length())

    along = to - from
    share = if from == to { 0.0 } else { -from.dot(along) / along.length_squared() }
    nearest = min(nearest, from.mix(to, share.clamp(0.0, 1.0)).length())
    if (from.y > 0.0) != (to.y > 0.0) and from.cross(to) * along.y > 0.0 {
      is_inside = not is_inside
    }
  }

  Disc { center, radius, core: if is_inside { nearest } else { 0.0 } }
}

pub fn Disc.placed(self, placement: Placement) -> Disc {
  Disc { ..self, center: placement.place(@center) }
}

// Says whether there's more than this gap between two discs.
pub fn Disc.is_clear_of(self, other: Disc, gap: F64) -> Bool {
  (@center - other.center).length() > @radius + other.radius + gap
}

// Returns the width of a circle that's inside both cores, which isn't over 0 if there is none.
pub fn Disc.shared_width(self, other: Disc) -> F64 {
  min(@core + other.core - (@center - other.center).length(), 2.0 * min(@core, other.core))
}
