// Small pieces with known joins, and rows that decide them, for the other tests to use.

import ./geometry { Placement, point }
import ./join { Join, Stretch }
import ./link { Link }
import ./slabs { Shard, ochre }

pub fn piece(corners: [(Int, Int)]) -> Shard {
  Shard {
    outline: corners.map(((x, y)) => point(F64(x), F64(y))),
    colors: corners.map(_ => ochre),
    thickness: 12.0,
  }
}

pub fn shift(x: F64, y: F64) -> Placement { Placement { rotation: 0.0, shift: point(x, y) } }

// B fits A when it's shifted by (-100, 0), and its twin C does by (-200, 0).
pub fn a_b_c() -> List<Shard> {
  a = piece([(0, 0), (60, 0), (60, 20), (35, 28), (20, 15), (0, 20)])
  b = piece([(100, 20), (120, 15), (135, 28), (160, 20), (140, 45), (120, 45)])
  [a, b, b.moved(shift(100.0, 0.0))]
}

pub const b_on_a = decided(0, 1, shift(-100.0, 0.0))

// Q fits P when it's shifted by (-100, 0), and R then fits the notch between them by (-200, 0). R
// meets P for 17 mm and Q for 18.
pub fn p_q_r() -> List<Shard> {
  [
    piece([(0, 0), (40, 0), (44, 12), (36, 25), (40, 40), (33, 43), (30, 52), (0, 60)]),
    piece([(140, 0), (185, 0), (185, 55), (153, 51), (145, 48), (140, 40), (136, 25), (144, 12)]),
    piece([(240, 40), (245, 48), (253, 51), (244, 70), (230, 52), (233, 43)]),
  ]
}

pub const q_on_p = decided(0, 1, shift(-100.0, 0.0))
pub const in_notch = shift(-200.0, 0.0)

// All three fit as they lie. The last fills the hole that the first two leave between them.
pub fn halves_and_plug() -> List<Shard> {
  [
    piece([(0, 0), (30, 0), (30, 12), (17, 16), (12, 30), (19, 43), (30, 47), (30, 60), (0, 60)]),
    piece([(30, 0), (60, 0), (60, 60), (30, 60), (30, 47), (45, 40), (47, 22), (30, 12)]),
    piece([(30, 12), (47, 22), (45, 40), (30, 47), (19, 43), (12, 30), (17, 16)]),
  ]
}

pub fn squares(count: Size) -> List<Shard> {
  List.filled(count, piece([(0, 0), (40, 0), (40, 40), (0, 40)]))
}

pub fn beside(fixed: Int, moved: Int, x: F64, y: F64) -> Link {
  Link { fixed, moved, placement: shift(x, y) }
}

// Links squares into a grid with this many to a side. They're numbered row by row.
pub fn grid_links(side: Size) -> List<Link> {
  var links = List<Link>()
  for at in 0..side * side {
    if at % side < side - 1 { links.push(beside(at, at + 1, 40.0, 0.0)) }
    if at / side < side - 1 { links.push(beside(at, at + side, 0.0, 40.0)) }
  }

  links
}

// Only its fragments and its placement make sense, since nothing else may be read.
pub fn decided(fixed: Int, moved: Int, placement: Placement) -> Join {
  Join {
    fixed: Stretch { fragment: fixed, first_edge: -7, last_edge: 999 },
    moved: Stretch { fragment: moved, first_edge: 999, last_edge: -7 },
    placement,
    score: F64.infinity(),
    contact_length: F64.infinity(),
    mean_gap: F64.infinity(),
    color_difference: F64.infinity(),
    overlap: F64.infinity(),
  }
}
