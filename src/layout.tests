import random
import ./geometry { point, signed_area }
import ./pieces { a_b_c, beside, grid_links, shift, squares }
import ./rubble { Rubble }
import ./shapes { clipped_area }
import ./slabs { Shard, pack, somewhere_on_a_tray }

fn lay_out(shards: [Shard], links: [Link]) -> (List<LaidFragment>, List<F64>) {
  packed = pack(shards)
  layout = Layout(packed.fragments(), links)
  laid = List.filled_by(shards.size, fragment => layout.laid_fragment(fragment))
  (laid, links.map(link => layout.misfit(link)))
}

test "loose fragments stay where they are, even on top of each other" {
  a = a_b_c()[0]
  expect lay_out([a, a], []).0
    == [0, 1].map(group => LaidFragment { group, placement: unmoved, overlap: 0.0 })
}

test "twins that are confirmed in one place report their overlap" {
  links = [1, 2].map(moved => Link { fixed: 0, moved, placement: shift(-100.0 * F64(moved), 0.0) })
  (laid, misfits) = lay_out(a_b_c(), links)
  expect laid == [
    LaidFragment { group: 0, placement: unmoved, overlap: 0.0 },
    LaidFragment { group: 0, placement: links[0].placement, overlap: 927.5 },
    LaidFragment { group: 0, placement: links[1].placement, overlap: 927.5 },
  ]

  expect misfits == [0.0, 0.0]
}

// Follows the links outward from a fragment, and returns the lowest one that's reached.
fn lowest_reached(start: Int, links: [Link]) -> Int {
  var reached = Set.of([start])
  for _ in links {
    for link in links {
      ends = [link.fixed, link.moved]
      if ends.any(end => reached.has(end)) { reached.extend(ends) }
    }
  }

  reached.keys().min() else never
}

type Number = Int where 0 <= it < 6
type Pairs = List<(Number, Number)> where it.size <= 9

test "links that agree are laid out as they say, in any order" (pile: [Rubble; 6], pairs: Pairs) {
  // The pieces overlap in a heap, from which each is taken to its tray.
  heap = pile.map(rubble => Rubble { ..rubble, is_scattered: false }.shard())
  trays = List.filled_by(6, somewhere_on_a_tray)
  shards = List.filled_by(6, at => heap[at].moved(trays[at]))
  links = pairs.filter(((fixed, moved)) => fixed != moved).map(((fixed, moved)) => {
    Link { fixed, moved, placement: trays[moved].inverse().then(trays[fixed]) }
  })

  (laid, misfits) = lay_out(shards, links)
  expect misfits.all(misfit => 0.0 <= misfit < 1e-9)
  for at, each in laid {
    expect each.group == lowest_reached(at, links) and laid[each.group].placement == unmoved

    outline = each.placement.apply(shards[at].outline)
    for k, spot in trays[each.group].apply(heap[at].outline) {
      expect (spot - outline[k]).length() < 1e-9
    }

    expect signed_area(outline).is_near(signed_area(shards[at].outline), 1e-6)
    var overlap = 0.0
    for other in 0..6 {
      if other != at and laid[other].group == each.group {
        overlap = max(overlap, clipped_area(heap[at].outline, heap[other].outline))
      }
    }

    expect each.overlap.is_near(overlap, 1e-5)
  }
}

const open_ring = [
  beside(0, 1, 40.0, 0.0),
  beside(1, 2, 0.0, 40.0),
  beside(2, 3, -42.0, 0.0),
  beside(0, 3, 0.0, 40.0),
]

test "a ring's error is spread over its joins, and no others" {
  (laid, misfits) = lay_out(squares(5), open_ring[..] + [beside(2, 4, 40.0, 0.0)])
  expect laid.all(each => each.group == 0) and laid[0].placement == unmoved
  expect misfits[..4].all(misfit => 0.4 < misfit < 0.8) and misfits[4] < 1e-6

  // This measures a misfit as the workstation would.
  corners = squares(1)[0].outline
  for at, link in open_ring {
    wanted = laid[link.fixed].placement.apply(link.placement.apply(corners))
    given = laid[link.moved].placement.apply(corners)
    misses = List.filled_by(4, k => (wanted[k] - given[k]).length())
    expect misses.max() is some(furthest) and furthest.is_near(misfits[at], 1e-9)
  }
}

test "a ring is laid out the same, whichever way round and in whatever order it's written" {
  (start, turned) = (each(0..4), each(0..4))
  var links = open_ring[start..] + open_ring[..start]
  links[turned] = links[turned].reversed()
  (usual, laid) = (lay_out(squares(4), open_ring).0, lay_out(squares(4), links).0)
  for at in 0..4 {
    expect laid[at].placement.distance_to(usual[at].placement, squares(1)[0].outline) < 1e-6
  }
}

test "two rows for one pair meet halfway" {
  (laid, misfits) = lay_out(squares(2), [beside(0, 1, 40.0, 0.0), beside(1, 0, -43.0, 0.0)])
  expect (laid[1].placement.shift - point(41.5, 0.0)).length() < 1e-6
  expect misfits.all(misfit => misfit.is_near(1.5, 1e-6))
}

test "a long ring's error reaches all of its joins" {
  sides = [point(40.0, 0.0), point(0.0, 40.0), point(-40.0, 0.0), point(0.0, -40.0)]
  var links =
    List.filled_by(200, at => beside(at, (at + 1) % 200, sides[at / 50].x, sides[at / 50].y))
  links[17].placement.shift.y += 10.0
  expect lay_out(squares(200), links).1.all(misfit => misfit < 0.06)
}

// Links a 10 by 10 grid of squares. Each link is off by up to this much in x, in y and in degrees.
fn rough_grid(seed: Int, error: F64) -> List<Link> {
  var rng = random.new(seed), links = grid_links(10)
  for edit link in links {
    off = List.filled_by(3, _ => error * (2.0 * rng.float() - 1.0))
    link.placement = Placement {
      rotation: off[2].to_radians(),
      shift: link.placement.shift + point(off[0], off[1]),
    }
  }

  rng.shuffle(edit links)
  links
}

test "small errors don't add up across a large group" {
  links = rough_grid(each(0..5), 0.3)
  expect lay_out(squares(100), links).1.all(misfit => misfit < 0.7)
}

test "the greatest misfit shows where a wrong row is, even if the group was chained by it" {
  (x, do_touch) = each((60.0, true), (320.0, false))
  placement = Placement.taking(point(20.0, 20.0), point(x, 30.0), each(0.0, 1.5, 3.0))
  wrong = Link { fixed: each(0, 44, 77), moved: 45, placement }
  links = [wrong][..] + rough_grid(each(0..2), 0.1)
  worst = lay_out(squares(100), links).1.find_max_by(misfit => misfit) else never

  // A row that holds its pieces far apart is a lever, and may strain the next row more than itself.
  ends = [links[worst].fixed, links[worst].moved]
  expect if do_touch { worst == 0 } else { ends.has(wrong.fixed) or ends.has(wrong.moved) }
}

// Joins any two of six fragments in any placement.
data WildLink { fixed: Number, moved: Number, x: i16, y: i16, turn: i8 }

fn links_of(rows: [WildLink]) -> List<Link> {
  rows.filter(row => row.fixed != row.moved).map(row => {
    placement = Placement { ..shift(F64(row.x), F64(row.y)), rotation: F64(row.turn) / 41.0 }
    Link { fixed: row.fixed, moved: row.moved, placement }
  })
}

test "links that disagree wildly still give a rigid layout" (rows: [WildLink]) {
  links = links_of(rows)
  (laid, misfits) = lay_out(squares(6), links)
  expect misfits.all(misfit => misfit.is_finite())
  for at, each in laid {
    expect each.group == lowest_reached(at, links) and laid[each.group].placement == unmoved
    expect signed_area(each.placement.apply(squares(1)[0].outline)).is_near(1600.0, 1e-6)
  }
}

// Two rows of eight squares, and one more that only the last link names.
fn ladder() -> List<Link> {
  rails = List.filled_by(15, at => beside(at, at + 1, 40.0, 0.0)).filter(link => link.fixed != 7)
  rails + List.filled_by(8, at => beside(at, at + 8, 0.0, 40.0)) + [beside(10, 16, 0.0, 40.0)]
}

const wrong_for_ladder = [
  Link { fixed: 8, moved: 13, placement: Placement { rotation: -2.0, shift: point(10.0, 92.0) } },
  Link { fixed: 3, moved: 7, placement: Placement { rotation: 2.5, shift: point(48.0, -21.0) } },
]

test "a ladder is laid out the same, whether its wrong row comes first or last" {
  wrong = [wrong_for_ladder[each(0, 1)]]
  (first, _) = lay_out(squares(17), wrong[..] + ladder())
  (last, _) = lay_out(squares(17), ladder() + wrong)
  for at in 0..17 {
    expect first[at].placement.distance_to(last[at].placement, squares(1)[0].outline) < 0.01
  }
}

test "a wrong row in a ladder doesn't move the square that hangs from it" {
  misfits = lay_out(squares(17), ladder() + [wrong_for_ladder[each(0, 1)]]).1
  expect misfits[ladder().size - 1] < 1e-6
}

// The same to the last digit, since links that disagree can make much of a little rounding.
test "any links give the same layout and misfits in any order" (rows: [WildLink], seed: u32) {
  links = links_of(rows)
  var order = List.filled_by(links.size, at => at), rng = random.new(seed)
  rng.shuffle(edit order)
  (laid, misfits) = lay_out(squares(6), links)
  expect lay_out(squares(6), order.map(at => links[at])) == (laid, order.map(at => misfits[at]))
}

test "a link that's in no ring has no misfit, whatever the others are" (rows: [WildLink]) {
  links = links_of(rows) + [beside(each(0, 5), 6, 40.0, 0.0)]
  for at, misfit in lay_out(squares(7), links).1 {
    others = links[..at] + links[at + 1..]
    if lowest_reached(links[at].fixed, others) != lowest_reached(links[at].moved, others) {
      expect misfit < 1e-9
    }
  }
}

test "a good ring and a row that's confirmed twice have no misfit, beside any others" (
  rows: [WildLink],
) {
  ring = [beside(5, 6, 40.0, 0.0), beside(6, 7, 0.0, 40.0), beside(5, 7, 40.0, 40.0)]
  good = ring[..] + [beside(0, 8, 0.0, 40.0); 2]
  expect lay_out(squares(9), good + links_of(rows)).1[..good.size].all(misfit => misfit < 1e-9)
}
