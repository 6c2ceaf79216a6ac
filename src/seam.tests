import ./seeds { Signature, find_seeds }
import ./slabs { Shard, broken_slab, somewhere_on_a_tray }

fn best_seam(lower: Shard, upper: Shard, settings: Settings = Settings {}) -> Seam? {
  (first, second) = (lower.rim(), upper.rim())
  seeds = find_seeds(Signature(first, settings), Signature(second, settings))
  Pair { first, second, settings }.fit(seeds[0])
}

test "a half goes back where it lay, with or without a chip" (seed: u32, is_chipped: Bool) {
  (lower, whole) = broken_slab(seed)
  upper = if is_chipped { whole.chipped(37, 43) } else { whole }
  on_tray = upper.moved(somewhere_on_a_tray(seed))
  seam = best_seam(lower, on_tray) else panic("no seam")
  expect seam.contacts.size >= 70

  placed = seam.placement.apply(on_tray.outline.map(each => each - on_tray.outline[0]))
  for at, spot in placed {
    expect (spot + lower.outline[0] - upper.outline[at]).length() < 0.2
  }
}

test "a seam ends at a chip that's too long, and is dropped if it's then too short" {
  (lower, whole) = broken_slab(1)
  upper = whole.chipped(37, 43)
  short_chips = Settings { max_chip_length: 3.0 }
  expect best_seam(lower, upper, short_chips) is some(seam) and 30 < seam.contacts.size < 50
  expect best_seam(lower, upper, Settings { ..short_chips, min_contact_length: 50.0 }) is none
}

test "drawing a seam apart widens each gap by as far as its edge moved outward" {
  (lower, upper) = broken_slab(each(0..5))
  on_tray = upper.worn().moved(somewhere_on_a_tray(1))
  (first, second) = (lower.rim(), on_tray.rim())
  close = best_seam(lower, on_tray) else panic("no seam")
  apart = Pair { first, second, settings: Settings {} }.draw_apart(close, 0.3)
  expect apart.contacts.size == close.contacts.size
  for at, contact in close.contacts {
    spots = [second.at(contact.second).position]
    motion = apart.placement.apply(spots)[0] - close.placement.apply(spots)[0]
    expect motion.length().is_near(0.3, 1e-9)
    widening = apart.contacts[at].gap - contact.gap
    expect widening.is_near(motion.dot(first.at(contact.first).normal), 1e-9)
  }
}

test "a gap and an overlap don't cancel in the mean gap" {
  contacts = [0.25, -0.25].map(gap => Contact { first: 0, second: 0, gap })
  placement = Placement { rotation: 0.0, shift: Point.zero() }
  expect Seam { placement, contacts }.mean_gap() == 0.25
}
