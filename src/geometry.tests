import random
import ./rubble { Rubble }
import ./shapes { clipped_area, distance_to, rectangle, star }

expect perimeter(rectangle(1.0, 2.0, 3.0, 4.0)) == 14.0
expect signed_area(rectangle(1e9, 1e9, 3.0, 4.0)) == 12.0
expect signed_area(rectangle(1.0, 2.0, 3.0, 4.0).reversed()) == -12.0
expect angle_between(point(2.0, 0.0), point(0.0, -1.0)).is_near(-pi / 2.0, 1e-12)

test "a placement rotates first, and then shifts" {
  placed = Placement { rotation: pi / 2.0, shift: point(10.0, 20.0) }.apply([point(3.0, 1.0)])
  expect (placed[0] - point(9.0, 23.0)).length() < 1e-12
}

test "no placement mirrors or stretches an outline" (seed: u32, degrees: i16, x: i16, y: i16) {
  var rng = random.new(seed)
  outline = star(edit rng, 9)
  placement = Placement { rotation: F64(degrees).to_radians(), shift: point(F64(x), F64(y)) }
  placed = placement.apply(outline)
  expect signed_area(placed).is_near(signed_area(outline), 1e-6)
  expect perimeter(placed).is_near(perimeter(outline), 1e-6)
}

test "two placements make one" (first: i16, second: i16) {
  one = Placement { rotation: F64(first).to_radians(), shift: point(3.0, 4.0) }
  other = Placement.taking(point(1.0, 2.0), point(-5.0, 9.0), F64(second).to_radians())
  expect (other.apply([point(1.0, 2.0)])[0] - point(-5.0, 9.0)).length() < 1e-9

  both = one.then(other)
  spots = [point(7.0, -2.0)]
  expect (both.apply(spots)[0] - other.apply(one.apply(spots))[0]).length() < 1e-9
  expect -pi <= both.rotation <= pi
}

test "a placement and its inverse move nothing" (degrees: i16, x: i16, y: i16) {
  placement = Placement { rotation: F64(degrees).to_radians(), shift: point(F64(x), F64(y)) }
  spot = point(7.0, -2.0)
  expect (placement.inverse().apply(placement.apply([spot]))[0] - spot).length() < 1e-9
}

test "two placements are as far apart as the point that differs most" {
  shifted = Placement { rotation: 0.0, shift: point(1.0, 0.0) }
  turned = Placement { rotation: pi, shift: point(1.0, 0.0) }
  expect shifted.distance_to(turned, rectangle(0.0, 0.0, 3.0, 4.0)).is_near(10.0, 1e-12)
  expect turned.distance_to(turned, rectangle(0.0, 0.0, 3.0, 4.0)) == 0.0
}

test "a disc holds its outline, and lies the same however that's placed" (seed: u32, degrees: i16) {
  var rng = random.new(seed)
  outline = star(edit rng, 9)
  disc = Disc.around(outline)
  expect outline.all(each => (each - disc.center).length() <= disc.radius)

  placement = Placement { rotation: F64(degrees).to_radians(), shift: point(300.0, -40.0) }
  expect (Disc.around(placement.apply(outline)).center - disc.placed(placement).center).length()
    < 1e-9
}

test "a disc's core is inside its outline" (rubble: Rubble) {
  outline = rubble.shard().outline
  disc = Disc.around(outline)
  side = disc.core * 2.0.sqrt()
  square = rectangle(disc.center.x - side / 2.0, disc.center.y - side / 2.0, side, side)
  expect clipped_area(outline, square).is_near(side * side, 1e-6)
  expect disc.core <= distance_to(outline, disc.center) + 1e-9
}

test "two cores share a circle no wider than the smaller" {
  large = Disc.around(rectangle(0.0, 0.0, 40.0, 40.0))
  (left, width) = each((15.0, 10.0), (33.0, 7.0), (45.0, -5.0))
  expect large.shared_width(Disc.around(rectangle(left, 15.0, 10.0, 10.0))).is_near(width, 1e-9)
}
