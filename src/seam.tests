import ./geometry { point }
import ./room { draw_apart }
import ./rubble { Rubble, polygon, ring }
import ./shapes { rectangle }
import ./signature { Signature, find_seeds }
import ./slabs { Shard, broken_slab, ochre, somewhere_on_a_tray }

fn best_seam(lower: Shard, upper: Shard, settings: Settings = Settings {}) -> Seam? {
  (first, second) = (lower.rim(), upper.rim())
  seeds = find_seeds(Signature(first.samples, settings), Signature(second.samples, settings))
  Pair { first, second, settings }.fit(seeds[0])
}

test "a half goes back where it lay, with or without a chip" (seed: u32, is_chipped: Bool) {
  (lower, whole) = broken_slab(seed)
  upper = if is_chipped { whole.chipped(37, 43) } else { whole }
  on_tray = upper.moved(somewhere_on_a_tray(seed))
  seam = best_seam(lower, on_tray) else panic("no seam")
  expect seam.contacts.size >= 70

  placed = seam.placement.apply(on_tray.outline.map(each => each - on_tray.outline[0]))
  for at, spot in placed {
    expect (spot + lower.outline[0] - upper.outline[at]).length() < 0.2
  }
}

test "a seam ends at a chip that's too long, and is dropped if it's then too short" {
  (lower, whole) = broken_slab(1)
  upper = whole.chipped(37, 43)
  short_chips = Settings { max_chip_length: 3.0 }
  expect best_seam(lower, upper, short_chips) is some(seam) and 30 < seam.contacts.size < 50
  expect best_seam(lower, upper, Settings { ..short_chips, min_contact_length: 50.0 }) is none
}

test "a seam is given up if it's far short of min_score" {
  (lower, upper) = broken_slab(1)
  best = best_seam(lower, upper) else panic("no seam")
  score = rate(Pair { first: lower.rim(), second: upper.rim(), settings: Settings {} }, best).score
  expect best_seam(lower, upper, Settings { min_score: score }) == best
  expect best_seam(lower, upper, Settings { min_score: 2.0 * score }) is none
}

test "drawing a seam apart widens each gap by as far as its edge moved outward" {
  (lower, upper) = broken_slab(each(0..5))
  on_tray = upper.worn().moved(somewhere_on_a_tray(1))
  (first, second) = (lower.rim(), on_tray.rim())
  close = best_seam(lower, on_tray) else panic("no seam")
  apart = draw_apart(Pair { first, second, settings: Settings {} }, close, 0.3)
  expect apart.contacts.size == close.contacts.size
  for at, contact in close.contacts {
    spots = [second.at(contact.second).position]
    motion = apart.placement.apply(spots)[0] - close.placement.apply(spots)[0]
    expect motion.length().is_near(0.3, 1e-9)
    widening = apart.contacts[at].gap - contact.gap
    expect widening.is_near(motion.dot(first.at(contact.first).normal), 1e-9)
  }
}

test "a gap and an overlap don't cancel in the mean gap" {
  contacts = [0.25, -0.25].map(gap => Contact { first: 0, second: 0, gap })
  placement = Placement { rotation: 0.0, shift: Point.zero() }
  expect Seam { placement, contacts }.mean_gap() == 0.25
}

fn ochre_rim(outline: [Point]) -> Rim { Rim(outline, List.filled(outline.size, ochre), 1.0) }

// Follows the contact between two straight edges, 100 mm long, that are this far apart. The upper
// one has a deep chip between each of these pairs of x.
fn straight_seam(gap: F64, chips: [(F64, F64)], settings: Settings = Settings {}) -> Seam {
  var upper: List<Point> = [point(0.0, 0.0)]
  for (from, to) in chips {
    upper.extend([point(from, 0.0), point(from, 2.0), point(to, 2.0), point(to, 0.0)])
  }

  upper.extend(rectangle(0.0, 0.0, 100.0, 30.0)[1..])
  (first, second) = (ochre_rim(rectangle(0.0, 0.0, 100.0, -30.0)), ochre_rim(upper))
  placement = Placement { rotation: 0.0, shift: point(0.0, gap) }
  Pair { first, second, settings }.follow(placement, Contact { first: -5, second: 5, gap })
}

test "edges are in contact up to max_gap, whether they're apart or overlap" {
  side = each(1.0, -1.0)
  settings = Settings { max_gap: 0.75 }
  seam = straight_seam(side * 0.75, [], settings)
  expect seam.contacts.map(contact => contact.second) == List.filled_by(99, k => 99 - k)
  expect seam.contacts.all(contact => contact.gap.is_near(side * 0.75, 1e-9))
  expect straight_seam(side * 0.76, [], settings).contacts.is_empty()
}

test "max_chip_length limits each chip, and not their total" {
  // From a lip to the far corner of its floor, each of these is 4.47 mm across.
  chips = [(20.0, 24.0), (45.0, 49.0), (70.0, 74.0)]
  expect straight_seam(0.0, chips, Settings { max_chip_length: 4.5 }).contacts.size == 90
  expect straight_seam(0.0, chips, Settings { max_chip_length: 4.4 }).contacts.size == 20
}

test "a brief touch beyond a chip isn't part of the seam" {
  expect straight_seam(0.0, [(88.0, 97.0)]).contacts.size == 88
}

test "a plug's contact goes round its hole just once" {
  (first, second) = (ochre_rim(ring(60)), ochre_rim(polygon(60, 12.0)))
  in_the_hole = Placement { rotation: 0.0, shift: second.origin - first.origin }
  spot = second.at(20).position + in_the_hole.shift
  opposite =
    first.samples.find_min_by(sample => (sample.position - spot).length()) else panic("no samples")
  pair = Pair { first, second, settings: Settings { max_chip_length: 1e6 } }
  seam = pair.follow(in_the_hole, Contact { first: opposite, second: 20, gap: 0.0 })
  touched = Set.of(seam.contacts.map(contact => contact.second.floor_mod(second.size())))
  expect touched.size == seam.contacts.size and touched.size > second.size() / 2
}

type Tenths = Int where 0 <= it <= 60

// A chip near the middle of a straight edge. Its walls may slope, or be undercut.
data Chip { start: Tenths, mouth: Tenths, depth: Tenths, lean: Tenths, floor: Tenths }

fn Chip.corners(self) -> List<Point> {
  (lip, floor_start) = (450 + @start, 420 + @start + @lean)
  [(lip, 0), (floor_start, @depth), (floor_start + @floor, @depth), (lip + 2 * @mouth, 0)].map(
    ((x, y)) => point(F64(x), F64(y)) / 10.0
  )
}

// Which rim has the chip, and from which end the contact is followed.
data Approach { is_in_first: Bool, is_from_left: Bool }

// Lays a chipped edge against a whole one, both 100 mm long. Returns the x of each of the second
// rim's samples that has contact, and then of each that lies along the two edges but has none.
fn follow_past(chip: [Point], approach: Approach, settings: Settings) -> (List<F64>, List<F64>) {
  chipped = ochre_rim([point(0.0, 0.0)] + chip + rectangle(0.0, 0.0, 100.0, 30.0)[1..])
  whole = ochre_rim(rectangle(0.0, 0.0, 100.0, -30.0))
  (first, second) = if approach.is_in_first { (chipped, whole) } else { (whole, chipped) }
  spot = point(if approach.is_from_left { 5.0 } else { 95.0 }, 0.0)
  from = Contact { first: sample_near(first, spot), second: sample_near(second, spot), gap: 0.0 }
  in_place = Placement { rotation: 0.0, shift: Point.zero() }
  seam = Pair { first, second, settings }.follow(in_place, from)

  touching = seam.contacts.map(contact => second.at(contact.second).position.x)
  along = second.samples.map(sample => sample.position).filter(each => each.y == 0.0)
  missed = along.map(each => each.x).filter(x => {
    // A shallow undercut's floor may have touched the same spot first, and it only counts once.
    2.0 < x < 98.0 and not touching.any(other => (other - x).abs() < 0.999)
  })

  (touching, missed)
}

fn sample_near(rim: Rim, spot: Point) -> Int {
  rim.samples.find_min_by(sample => (sample.position - spot).length()) else panic("no samples")
}

test "a chip of any shape, in either rim, costs only the contact at its mouth" (
  chip: Chip,
  approach: Approach,
) {
  corners = chip.corners()
  (_, missed) = follow_past(corners, approach, Settings { max_chip_length: 40.0 })
  expect missed.all(x => corners[0].x - 2.0 < x < corners[3].x + 2.0)
}

test "a chip is passed if it's no more than max_chip_length across, whatever its shape" (
  chip: Chip,
  approach: Approach,
) {
  corners = chip.corners()
  spans = corners.flat_map(one => corners.map(other => (one - other).length()))

  // The contact may be lost two samples early.
  max_chip_length = (spans.max() else panic("no corners")) + 2.0
  (_, missed) = follow_past(corners, approach, Settings { max_chip_length })
  expect missed.all(x => corners[0].x - 2.0 < x < corners[3].x + 2.0)
}

test "a chip that's longer than max_chip_length ends the seam, in either rim" (
  start: Tenths,
  approach: Approach,
) {
  [a, b, c, d] = rectangle(45.0 + F64(start) / 10.0, 0.0, 12.0, 2.0) else panic("no corners")
  (touching, _) = follow_past([a, d, c, b], approach, Settings { max_chip_length: 10.0 })
  expect touching.size > 35
  expect touching.all(x => if approach.is_from_left { x < a.x + 2.0 } else { x > b.x - 2.0 })
}

fn expect_no_second_visits(one: Rubble, other: Rubble) {
  (first, second) = (one.shard().rim(), other.shard().rim())
  settings = Settings { min_score: 0.0, min_contact_length: 1.0, max_chip_length: each(15.0, 1e6) }
  for seed in find_seeds(Signature(first.samples, settings), Signature(second.samples, settings)) {
    seam = Pair { first, second, settings }.fit(seed) else continue

    // Where the samples are out of step, two neighbors may touch the same one.
    touched = Set.of(seam.contacts.map(contact => contact.first.floor_mod(first.size())))
    expect seam.contacts.size <= 2 * touched.size + 2
  }
}

test "a seam doesn't go over the same part of the first rim again" (one: Rubble, other: Rubble) {
  expect_no_second_visits(one, other)
}

test "a spur doesn't lap a crumb, or step back along a rim" {
  spurred = Rubble { shape: :crumb, seed: 51, spur_tracings: 1, is_clockwise: true }
  expect_no_second_visits(spurred, Rubble { shape: :ring, seed: 0, spur_tracings: 3 })

  scattered = Rubble { ..spurred, is_scattered: true }
  expect_no_second_visits(
    Rubble { ..scattered, shape: :jagged, seed: 12, spur_tracings: 2 },
    Rubble { ..scattered, shape: :comb, seed: 8, spur_tracings: 4, repeats_a_point: true },
  )
}
