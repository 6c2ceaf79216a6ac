// Small pieces with known joins, and rows that decide them, for the other tests to use.

import ./geometry { Placement, point }
import ./join { Join, Stretch }
import ./slabs { Shard, ochre }

pub fn piece(corners: [(Int, Int)]) -> Shard {
  Shard {
    outline: corners.map(((x, y)) => point(F64(x), F64(y))),
    colors: corners.map(_ => ochre),
    thickness: 12.0,
  }
}

pub fn shift(x: F64, y: F64) -> Placement { Placement { rotation: 0.0, shift: point(x, y) } }

// B fits A when it's shifted by (-100, 0), and its twin C does by (-200, 0).
pub fn a_b_c() -> List<Shard> {
  a = piece([(0, 0), (60, 0), (60, 20), (35, 28), (20, 15), (0, 20)])
  b = piece([(100, 20), (120, 15), (135, 28), (160, 20), (140, 45), (120, 45)])
  [a, b, b.moved(shift(100.0, 0.0))]
}

// Only its fragments and its placement make sense, since nothing else may be read.
pub fn decided(fixed: Int, moved: Int, placement: Placement) -> Join {
  Join {
    fixed: Stretch { fragment: fixed, first_edge: -7, last_edge: 999 },
    moved: Stretch { fragment: moved, first_edge: 999, last_edge: -7 },
    placement,
    score: F64.infinity(),
    contact_length: F64.infinity(),
    mean_gap: F64.infinity(),
    color_difference: F64.infinity(),
    overlap: F64.infinity(),
  }
}
