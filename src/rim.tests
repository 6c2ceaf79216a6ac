import math { pi }
import random
import ./geometry { perimeter, point }
import ./shapes { rectangle, star }

const black = Color { red: 0, green: 0, blue: 0 }
const white = Color { red: 255, green: 255, blue: 255 }

fn black_rim(outline: [Point], spacing: F64) -> Rim {
  require outline.size > 0 and spacing >= 0.5 and perimeter(outline) <= 1000.0

  Rim(outline, List.filled(outline.size, black), spacing)
}

test "samples are evenly spaced, all the way round, on the edges that they name" (seed: u32) {
  var rng = random.new(seed)
  outline = star(edit rng, 12)
  spacing = 0.5 + 2.0 * rng.float()
  rim = black_rim(outline, spacing)
  for at, sample in rim.samples {
    step = (rim.at(at + 1).position - sample.position).length()
    expect step.is_near(spacing, if at + 1 < rim.size() { 1e-9 } else { spacing })

    (start, end) = (outline[sample.edge], edge_end(outline, sample.edge))
    spot = sample.position + rim.origin
    expect ((spot - start).length() + (end - spot).length()).is_near((end - start).length(), 1e-9)
  }
}

test "corners turn left and normals point out, whichever way the outline runs" {
  corners = rectangle(100.0, 100.0, 30.0, 20.0)
  rim = black_rim(each(corners, corners.reversed()), 1.0)
  expect rim.size() == 100

  // Smoothing moves a corner in by a third of a step, which tilts each of its chords by 1 in 8.
  corner_turn = pi / 2.0 - 2.0 * F64(0.125).atan()
  expect rim.samples.count(sample => sample.turn.is_near(corner_turn, 1e-6)) == 4
  for sample in rim.samples {
    expect sample.turn > -1e-6
    expect sample.normal.dot(sample.position + rim.origin - point(115.0, 110.0)) > 9.0
  }
}

test "paint is blended between an edge's two points" {
  rim = Rim(rectangle(0.0, 0.0, 20.0, 20.0), [black, white, white, white], 1.0)
  expect rim.at(5).paint.x.is_near(25.0, 0.01) and rim.at(-5).paint.x.is_near(25.0, 0.01)
}

test "a staircase of pixels is as long as the slope that it stands for" {
  var outline: List<Point> = [point(0.0, 0.0)]
  for step in 0..300 {
    outline.push(point(F64(300 - step), F64(step)) / 10.0)
    outline.push(point(F64(300 - step), F64(step + 1)) / 10.0)
  }

  expect black_rim(outline, 1.0).size() == 102
}

test "samples are traced back to the caller's edges, in the caller's order" {
  corners = rectangle(0.0, 0.0, 30.0, 20.0)
  rim = black_rim(corners, 1.0)
  expect rim.edges_under([5, 25]) == (0, 0) and rim.edges_under([60, 25]) == (0, 2)
  expect rim.edges_under([-5, 5]) == (3, 0) and rim.edges_under([95, 105]) == (3, 0)
  expect black_rim(corners.reversed(), 1.0).edges_under([5, 25]) == (2, 3)

  // These go all the way round.
  expect rim.edges_under([45, 90, 135]) == (0, 3) and rim.edges_under([45, 155]) == (0, 3)
}

expect black_rim(rectangle(0.0, 0.0, 2.0, 1.0), 1.0).size() == 0

test "the dividers give up at their limit, even if the steps are too small to move them" {
  corners = rectangle(0.0, 0.0, 30.0, 20.0)
  expect steps_around(corners, 1.0, 101) is some(steps) and steps.size == 100
  expect steps_around(corners, each(1.0, 1e-300), 99) is none
}

expect black_rim(rectangle(0.0, 0.0, 2.0, 2.0), 1.0).size() == 8
