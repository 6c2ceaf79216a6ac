import random
import ./geometry { Placement, point }
import ./shapes { clipped_area, rectangle, star }

// With so few values, rectangles often share an edge or a corner.
type Small = Int where 1 <= it <= 5
data Span { start: Small, length: Small }

fn common_length(a: Span, b: Span) -> Int {
  max(0, min(a.start + a.length, b.start + b.length) - max(a.start, b.start))
}

test "two rectangles share what their sides do, however the pair is turned" (
  xs: [Span; 2],
  ys: [Span; 2],
  degrees: u8,
) {
  turn = Placement { rotation: F64(degrees).to_radians(), shift: point(500.0, -900.0) }
  outlines = [0, 1].map(k => {
    turn.apply(rectangle(F64(xs[k].start), F64(ys[k].start), F64(xs[k].length), F64(ys[k].length)))
  })

  expected = F64(common_length(xs[0], xs[1]) * common_length(ys[0], ys[1]))
  expect shared_area(outlines[0], outlines[1]) == expected
  expect shared_area(outlines[1].reversed(), outlines[0]) == expected
}

fn is_inside(outline: [Point], spot: Point) -> Bool {
  var crossings = 0
  for k, a in outline {
    b = outline[(k + 1) % outline.size]
    if (a.y > spot.y) == (b.y > spot.y) { continue }
    if spot.x < a.x + (b.x - a.x) * (spot.y - a.y) / (b.y - a.y) { crossings += 1 }
  }

  crossings % 2 == 1
}

test "jagged outlines share about as many square millimeters as can be counted" (seed: u32) {
  var rng = random.new(seed)
  first = star(edit rng, 14)
  shift = point(60.0 * rng.float(), 20.0 * rng.float())
  second = Placement { rotation: rng.float(), shift }.apply(star(edit rng, 11))

  var counted = 0
  for x in -40..40 {
    for y in -40..40 {
      spot = point(F64(x) + 0.5, F64(y) + 0.5)
      if is_inside(first, spot) and is_inside(second, spot) { counted += 1 }
    }
  }

  expect shared_area(first, second).is_near(F64(counted), 20.0)
  expect shared_area(first, second).is_near(clipped_area(first, second), 1e-6)
  expect not crosses_itself(first) and not crosses_itself(second.reversed())
}

fn outline_of(corners: [(Int, Int)]) -> List<Point> {
  corners.map(((x, y)) => point(F64(x), F64(y)))
}

test "an outline crosses itself between its points, at a point, or by going round twice" {
  expect crosses_itself(outline_of([(0, 0), (9, 9), (9, 0), (0, 1)]))
  expect crosses_itself(outline_of([(0, 0), (1, 1), (9, 9), (9, -7), (1, 1), (0, 2)]))
  expect crosses_itself(outline_of([(0, 0), (9, 0), (0, 9), (0, 0), (9, 0), (0, 9)]))
}

test "a repeated point or a spur with no width isn't a crossing" {
  expect not crosses_itself(outline_of([(0, 0), (9, 0), (9, 0), (0, 9), (0, 0)]))
  expect not crosses_itself(outline_of([(0, 0), (9, 0), (12, 1), (9, 0), (0, 9)]))
}

test "a tiny loop in a large outline is a crossing" {
  expect crosses_itself(outline_of([(0, 0), (901, 0), (900, -1), (900, 900), (0, 900)]))
}

// A sawn side as a camera traces it. It's 200 mm long, and wobbles by 0.04 mm.
fn finely_traced(point_count: Size) -> List<Point> {
  var rng = random.new(1), outline = List<Point>()
  for k in 0..point_count {
    outline.push(point(0.04 * rng.float(), 200.0 * F64(k) / F64(point_count)))
  }

  outline + [point(0.0, 200.0), point(-50.0, 200.0), point(-50.0, 0.0)]
}

test "a finely traced side is measured quickly, at each angle that it's likely to be laid at" {
  turn = Placement { rotation: F64(15 * each(0..12)).to_radians(), shift: point(500.0, -900.0) }
  outline = turn.apply(finely_traced(50_000))
  expect shared_area(outline, outline).is_near(10_004.0, 0.1)
}

test "a shift changes an overlap by no more than the area that it sweeps" (
  seed: u32,
  x: i8,
  y: i8,
) {
  var rng = random.new(seed)
  (first, second) = (star(edit rng, 9), star(edit rng, 7))
  shift = point(F64(x), F64(y)) / 20.0
  change = shared_area(first, second.map(each => each + shift)) - shared_area(first, second)
  expect change.abs() <= swept_area(first, shift) + 1e-5
}

expect swept_area(rectangle(0.0, 0.0, 40.0, 10.0), point(0.0, 0.5)) == 20.0
