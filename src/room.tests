import ./rubble { polygon }

const up = point(0.0, 1.0)
const right = point(1.0, 0.0)

test "a straight seam opens by about the width, and then by each share of it" {
  shifts = shifts_back([up; 40], 0.8, 0.0)
  expect shifts.size == 4
  for at, length in [0.8, 0.6, 0.4, 0.2] { expect (shifts[at] - up * length).length() < 0.01 }
}

test "a corner's long side and its short side open alike, by a shift of the width" {
  shift = shifts_back(List.filled(80, up) + List.filled(20, right), 0.8, 0.0)[0]
  expect shift.x.is_near(shift.y, 0.02) and shift.length().is_near(0.8, 1e-12)
}

test "a piece slides out of a socket, even if one of its walls has more contact" {
  normals = List.filled(20, up) + List.filled(30, right) + List.filled(30, -right)
  expect (shifts_back(normals, 0.8, 0.0)[0] - up * 0.8).length() < 0.02

  shift = shifts_back(normals[..75], 0.8, 0.0)[0]
  expect shift.y > 0.75 and shift.x.abs() < 0.1
}

test "a piece with contact nearly all round it hardly moves" {
  expect shifts_back(polygon(60, 1.0)[each(0, 2)..], 0.8, 0.0).all(shift => shift.length() < 0.06)
}

test "only shifts that go further than a row is drawn apart are tried" {
  (width, drawn, count) = each((0.0, 0.0, 0), (0.2, 0.3, 0), (0.3, 0.3, 0), (0.8, 0.5, 2))
  expect shifts_back([up; 40], width, drawn).size == count
}

test "no shift is longer than the width, or closes its contacts on the whole" (turns: List<u8>) {
  normals = turns.map(turn => polygon(256, 1.0)[turn])
  for shift in shifts_back(normals, 0.8, 0.1) {
    expect 0.1 - 1e-12 < shift.length() < 0.8 + 1e-12
    expect normals.sum(normal => normal.dot(shift)) > 0.0
  }
}
