import ./geometry { unmoved }

test "links are in one knot just if a ring has them both" {
  // Two triangles that share a corner, a bridge, a link that's there twice, and one by itself.
  pairs = [(0, 1), (2, 3), (1, 2), (4, 2), (0, 2), (3, 4), (4, 5), (5, 6), (6, 5), (8, 7)]
  links = pairs.map(((fixed, moved)) => Link { fixed, moved, placement: unmoved })
  expect knots_of(links, 10) == [0, 1, 0, 1, 0, 1, 6, 7, 7, 9]
}
