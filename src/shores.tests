import ./geometry { point }
import ./link { Link }
import ./pieces { p_q_r, piece, shift, squares }
import ./shapes { distance_to, rectangle }
import ./slabs { Shard, broken_slab, pack, somewhere_on_a_tray }

// Returns the shores of the group that some links make of all these shards, as outlines.
fn outlines_of(shards: [Shard], links: [Link]) -> List<List<Point>> {
  packed = pack(shards)
  members = List.filled_by(shards.size, at => at)
  matcher = Matcher(packed.fragments(), Settings {})
  shores = shores_of(members, matcher, Layout(packed.fragments(), links))
  outlines = shores.map(shore => shore.rim.samples.map(each => each.position + shore.rim.origin))
  outlines.sorted_by(outline => -signed_area(outline))
}

test "a shore runs on from one fragment to the next, and leaves out the edge between them" {
  var shards = p_q_r()[..2].map(shard => shard.starting_at(each(0, 3, 5)))
  if each(false, true) { shards[1].outline.reverse() }
  tray = somewhere_on_a_tray(1)
  shards[1] = shards[1].moved(tray)
  link = Link { fixed: 0, moved: 1, placement: tray.inverse().then(shift(-100.0, 0.0)) }

  [shore] = outlines_of(shards, [link]) else panic("not one shore")
  whole =
    piece([(0, 0), (85, 0), (85, 55), (53, 51), (45, 48), (40, 40), (33, 43), (30, 52), (0, 60)])
  expect shore.all(spot => distance_to(whole.outline, spot) < 1.5)
  expect signed_area(shore).is_near(signed_area(whole.outline), 10.0)
}

test "a hole has a shore of its own, which runs clockwise" {
  cells = [(0, 0), (1, 0), (2, 0), (2, 1), (2, 2), (1, 2), (0, 2), (0, 1)]
  links = List.filled_by(7, at => {
    (x, y) = cells[at + 1]
    Link { fixed: 0, moved: at + 1, placement: shift(40.0 * F64(x), 40.0 * F64(y)) }
  })

  [outside, hole] = outlines_of(squares(8), links) else panic("not two shores")
  expect signed_area(outside).is_near(120.0 * 120.0, 20.0)
  expect signed_area(hole).is_near(-40.0 * 40.0, 20.0)
  expect hole.all(spot => distance_to(rectangle(40.0, 40.0, 40.0, 40.0), spot) < 1.5)
}

test "members that don't touch have a shore each, however far apart they are" {
  link = Link { fixed: 0, moved: 1, placement: shift(each(0.0, 1e9), 0.0) }
  expect outlines_of(p_q_r()[..2], [link]).size == 2
}

test "a seed is found anywhere along a long shore" {
  // Each break is 80 mm wide, and the lower halves lie side by side.
  halves = List.filled_by(8, broken_slab)
  packed = pack(halves.map(half => half.0) + halves.map(half => half.1))
  links = List.filled_by(7, at => Link { fixed: at, moved: at + 1, placement: shift(80.0, 0.0) })
  (matcher, layout) = (Matcher(packed.fragments(), Settings {}), Layout(packed.fragments(), links))
  at = each(0..8)
  [long] = shores_of([0, 1, 2, 3, 4, 5, 6, 7], matcher, layout) else panic("not one shore")
  [short] = shores_of([8 + at], matcher, layout) else panic("not one shore")
  expect long.sections.size == 2 and long.seeds(short).any(seed => {
    :run(length) = seed.kind else return false
    middle = length / 2
    spot = long.rim.at(seed.first + middle).position + long.rim.origin
    facing = short.rim.at(seed.second - middle).position + short.rim.origin
    length > 30 and (spot - facing - point(80.0 * F64(at), 0.0)).length() < 1.5
  })
}
