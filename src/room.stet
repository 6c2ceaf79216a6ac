// Suggests how a row may move back from its closest fit. It's drawn apart to mend an overlap, and
// stands back to leave room for what wore away.

import ./geometry { Point, point }
import ./seam { Pair, Seam }

// How far two pieces are drawn apart from their closest fit, as a share of max_gap.
pub type Clearance = F64 where 0.0 <= it <= max_clearance
pub const max_clearance = 0.5

// The closest fit of two worn edges has as much overlap as gap. So the pieces are drawn apart by
// each of these shares of max_gap in turn, until the overlap is allowed.
pub const clearances: List<Clearance> = [0.0, 0.03, 0.06, 0.12, 0.2, 0.3, max_clearance]

// How strongly a shift resists sliding along a straight seam, which would open nothing.
const damping = 0.005

// The whole shift may run into something, so each of these shares of it is tried in turn.
const shares = [1.0, 0.75, 0.5, 0.25]

// Draws the second rim straight back from a seam.
pub fn draw_apart(pair: Pair, seam: Seam, clearance: Clearance) -> Seam {
  var outward = Point.zero()
  for contact in seam.contacts { outward += pair.first.at(contact.first).normal }
  pair.shifted(seam, outward.normalize_or_zero() * (clearance * pair.settings.max_gap))
}

// Returns the shifts to try from a closest fit, longest first, given its contacts' normals. None is
// longer than the width, or as short as the distance that the row is already drawn apart.
//
// Standing back only shifts. Even a slight turn about one seam would swing the far end of a large
// piece or a group by more than the width.
pub fn shifts_back(normals: [Point], width: F64, drawn: F64) -> List<Point> {
  if width == 0.0 { return [] }

  // Opening a notch by the whole width would take a longer shift than that.
  even = even_shift(normals)
  reach = min(even.length(), 1.0) * width
  lengths = shares.map(share => share * reach).filter(length => length > drawn)
  lengths.map(length => even.normalize_or_zero() * length)
}

// Returns the shift that comes closest to opening every contact by 1, by least squares. Contacts
// that face each other cancel, so it's short for a piece that has them all round it.
fn even_shift(normals: [Point]) -> Point {
  var x_row = Point.zero(), y_row = Point.zero(), pull = Point.zero()
  for normal in normals {
    x_row += normal * normal.x + point(damping, 0.0)
    y_row += normal * normal.y + point(0.0, damping)
    pull += normal
  }

  point(pull.cross(y_row), x_row.cross(pull)) / x_row.cross(y_row)
}
