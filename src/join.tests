import ./geometry { Point }

fn stretch(fragment: Int, first_edge: Int, last_edge: Int) -> Stretch {
  Stretch { fragment, first_edge, last_edge }
}

fn join_of(fixed: Stretch, moved: Stretch, score: F64) -> Join {
  placement = Placement { rotation: 0.0, shift: Point.zero() }
  Join {
    fixed,
    moved,
    placement,
    score,
    contact_length: 30.0,
    mean_gap: 0.0,
    color_difference: 0.0,
    overlap: 0.0,
  }
}

// Lists a stretch of an outline with five edges, by walking it.
fn edges_of(part: Stretch) -> List<Int> {
  var edge = part.first_edge, edges: List<Int> = [edge]
  while edge != part.last_edge {
    edge = (edge + 1) % 5
    edges.push(edge)
  }

  edges
}

test "two stretches share an edge just when walking them finds one" {
  (a, b) = (stretch(0, each(0..5), each(0..5)), stretch(0, each(0..5), each(0..5)))
  expect a.shares_edge(b) == edges_of(a).any(edge => edges_of(b).has(edge))
}

test "the best of each pair of stretches is kept, and so are its rivals" {
  best = join_of(stretch(0, 90, 10), stretch(1, 20, 40), 9.0)
  slid = join_of(stretch(0, 10, 30), stretch(1, 5, 20), 8.0)
  swapped = join_of(best.moved, best.fixed, 7.0)
  other_side = join_of(best.fixed, stretch(1, 41, 60), 6.0)
  other_piece = join_of(best.fixed, stretch(2, 20, 40), 6.0)
  expect without_repeats([slid, other_side, best, swapped, best, other_piece])
    == [best, other_side, other_piece]
}
