import random
import ./geometry { Placement, point }
import ./paint { Color, color_difference }
import ./shapes { distance_to }
import ./slabs { Shard, blue, broken_slab, ochre, pack, slab_width, somewhere_on_a_tray }

fn joins_of(lower: Shard, upper: Shard, settings: Settings = Settings {}) -> List<Join> {
  packed = pack([lower, upper])
  Matcher(packed.fragments(), settings).joins_between(0, 1)
}

test "two halves are joined once, along their break, where they lay" (
  seed: u32,
  is_clockwise: Bool,
) {
  (lower, half) = broken_slab(seed)
  upper = if is_clockwise {
    Shard { outline: half.outline.reversed(), colors: half.colors.reversed() }
  } else {
    half
  }

  on_tray = upper.moved(somewhere_on_a_tray(seed))
  [join] = joins_of(lower, on_tray) else panic("not one join")

  for at, spot in join.placement.apply(on_tray.outline) {
    expect (spot - upper.outline[at]).length() < 0.2
  }

  expect join.contact_length >= 78.0 and join.mean_gap < 0.07 and join.color_difference < 2.0
  for (stretch, start) in [(join.fixed, 0), (join.moved, if is_clockwise { 4 } else { 0 })] {
    expect stretch.has_edge(start + 3) and stretch.has_edge(start + slab_width - 4)
    expect not stretch.has_edge((start + slab_width + 2) % upper.outline.size)
  }
}

test "a mirror image isn't joined along the break" {
  (lower, upper) = broken_slab(each(0..20))
  mirrored = Shard { ..upper, outline: upper.outline.map(each => point(-each.x, each.y)) }
  whole_break = Settings { min_score: 55.0 }
  expect joins_of(lower, upper, whole_break).size == 1
  expect joins_of(lower, mirrored, whole_break).is_empty()
}

test "a perfect seam is refused if the pieces collide somewhere else" {
  (lower, upper) = broken_slab(1)

  // An arm reaches round the lower half's right side, and 5 mm by 4 mm into it.
  arm = [(90, 20), (90, -26), (75, -26), (75, -30), (95, -30), (95, 40), (0, 40)]
  hooked = Shard {
    outline: upper.outline[..=slab_width] + arm.map(((x, y)) => point(F64(x), F64(y))),
    colors: upper.colors[..=slab_width] + arm.map(_ => blue),
  }

  generous = Settings { overlap_allowance: 22.0, min_score: 55.0 }
  expect joins_of(lower, hooked, generous) is [join] and 19.5 < join.overlap < 22.0
  expect joins_of(lower, hooked, Settings { ..generous, overlap_allowance: 19.0 }).is_empty()
}

test "worn edges are drawn apart until they keep the allowance" {
  (lower, whole) = broken_slab(each(0..5))
  var rng = random.new(7), upper = whole.chipped(20, 26)
  for x in 0..=slab_width { upper.outline[x].y += 0.4 * rng.float() }

  [close] = joins_of(lower, upper, Settings { min_contact_length: 60.0 }) else panic("not one join")
  strict = Settings { overlap_allowance: 0.0, min_contact_length: 60.0 }
  [apart] = joins_of(lower, upper, strict) else panic("not one join")
  expect close.overlap > 1.0 and apart.overlap == 0.0 and apart.mean_gap > close.mean_gap
  expect apart.score == close.score
}

test "a different thickness or color rules out a join, unless its limit is infinity" {
  (lower, upper) = broken_slab(1)
  expect joins_of(lower, Shard { ..upper, thickness: each(7.0, 13.0) }).size == 1

  unlike = Shard { ..upper, thickness: each(6.9, 13.1) }
  expect joins_of(lower, unlike).is_empty()
  expect joins_of(lower, unlike, Settings { max_thickness_difference: F64.infinity() }).size == 1

  repainted = Shard { ..upper, colors: upper.colors.map(_ => blue) }
  whole_break = Settings { min_score: 55.0 }
  expect joins_of(lower, repainted, whole_break).is_empty()
  color_blind = Settings { ..whole_break, max_color_difference: F64.infinity() }
  expect joins_of(lower, repainted, color_blind).size == 1
}

test "the gap that's reported for a clean break comes from the sampling, and shrinks with it" {
  // A long search found this break, whose kinks fall badly between the samples.
  (lower, upper) = broken_slab(4_058_633_977)
  (sample_spacing, limit) = each((1.0, 0.051), (0.5, 0.02), (0.25, 0.005))
  expect joins_of(lower, upper, Settings { sample_spacing }) is [join] and join.mean_gap < limit
}

test "a row's gap is the one that's measured at the placement that it gives" (seed: u32) {
  (half, whole) = broken_slab(seed)
  lower = half.moved(somewhere_on_a_tray(seed))
  upper = whole.worn().moved(somewhere_on_a_tray(Int(seed) + 1))

  // The first allowance keeps the closest fit, and the others draw the halves apart.
  overlap_allowance = each(50.0, 2.0, 0.0)
  settings = Settings { overlap_allowance, max_gap: 1.5, min_contact_length: 60.0 }
  [join] = joins_of(lower, upper, settings) else panic("not one join")

  placed = join.placement.apply(upper.outline)
  gaps =
    List.filled_by(slab_width, x => distance_to(lower.outline, placed[x].mix(placed[x + 1], 0.5)))
  expect join.mean_gap.is_near(gaps.sum() / F64(slab_width), settings.sample_spacing / 20.0)
}

test "pieces are drawn apart by up to half of max_gap, and no further" {
  (lower, whole) = broken_slab(1)
  max_gap = each(0.6, 1.0, 2.0)
  (share, join_count) = each((0.47, 1), (0.53, 0), (0.75, 0))

  // A thin spike reaches this share of max_gap into the lower half, square to the whole break.
  var upper = copy whole
  (start, end) = (whole.outline[40], whole.outline[41])
  inward = (whole.outline[0] - whole.outline[slab_width]).normalize_or_zero().perpendicular()
  tip = start.mix(end, 0.5) + inward * (share * max_gap)
  for corner in [start.mix(end, 0.55), tip, start.mix(end, 0.45)] {
    upper.outline.insert(41, corner)
    upper.colors.insert(41, ochre)
  }

  settings = Settings { max_gap, min_contact_length: 60.0 }
  expect joins_of(lower, upper, settings).size == 1
  expect joins_of(lower, upper, Settings { ..settings, overlap_allowance: 0.0 }).size == join_count
}

test "drawing apart changes only a join's shift, gap and overlap" (seed: u32) {
  (lower, whole) = broken_slab(seed)
  upper = whole.worn().moved(somewhere_on_a_tray(seed))
  generous = Settings { overlap_allowance: 50.0, max_gap: 1.5, min_contact_length: 60.0 }
  strict = Settings { ..generous, overlap_allowance: each(2.0, 0.0) }
  [close] = joins_of(lower, upper, generous) else panic("not one join")
  [apart] = joins_of(lower, upper, strict) else panic("not one join")

  expect 0.0 < (apart.placement.shift - close.placement.shift).length() <= 0.75 + 1e-9
  placement = Placement { ..close.placement, shift: apart.placement.shift }
  expect apart == Join { ..close, placement, mean_gap: apart.mean_gap, overlap: apart.overlap }
}

test "a join that just meets a limit is kept, and one that just misses it isn't" {
  (lower, whole) = broken_slab(1)
  upper = Shard { ..whole, colors: whole.colors.map(color => Color { ..color, blue: 70 }) }
  whole_break = Settings { min_score: 0.0, min_contact_length: 70.0 }
  [join] = joins_of(lower, upper, whole_break) else panic("not one join")

  excess = each(0.0, 1e-9)
  settings = each(
    Settings { ..whole_break, min_contact_length: join.contact_length + excess },
    Settings { ..whole_break, min_score: join.score + excess },
    Settings { ..whole_break, max_color_difference: join.color_difference - excess },
  )

  // The color limit also steers the seeds, so this fits the same one under each limit.
  packed = pack([lower, upper])
  usual = Matcher(packed.fragments(), whole_break)
  seed = find_seeds(usual.signatures[0], usual.signatures[1])[0]
  matcher = Matcher(packed.fragments(), settings)
  is_kept =
    matcher.pair(0, 1).fit(seed) is some(seam) and matcher.join_along(0, 1, seam) is not none
  expect is_kept == (excess == 0.0)
}

test "scaling the pieces and the settings scales the join" {
  (lower, whole) = broken_slab(each(0..5))
  upper = whole.worn().chipped(37, 43).moved(somewhere_on_a_tray(1))
  usual = Settings { overlap_allowance: 2.0, max_gap: 1.5, min_contact_length: 60.0 }
  [join] = joins_of(lower, upper, usual) else panic("not one join")

  // A power of two changes no rounding.
  scale = each(0.25, 4.0)
  settings = Settings {
    sample_spacing: usual.sample_spacing * scale,
    overlap_allowance: usual.overlap_allowance * scale * scale,
    max_gap: usual.max_gap * scale,
    max_chip_length: usual.max_chip_length * scale,
    min_contact_length: usual.min_contact_length * scale,
    min_score: usual.min_score * scale,
  }

  halves =
    [lower, upper].map(half => Shard { ..half, outline: half.outline.map(spot => spot * scale) })
  [scaled] = joins_of(halves[0], halves[1], settings) else panic("not one join")
  expect scaled.overlap.is_near(join.overlap * scale * scale, 1e-5)
  expect scaled == Join {
    ..join,
    placement: Placement { ..join.placement, shift: join.placement.shift * scale },
    score: join.score * scale,
    contact_length: join.contact_length * scale,
    mean_gap: join.mean_gap * scale,
    overlap: scaled.overlap,
  }
}

test "pieces that barely overlap too much are barely drawn apart" {
  (lower, whole) = broken_slab(each(0..5))
  generous = Settings { overlap_allowance: 50.0, min_contact_length: 60.0 }
  [close] = joins_of(lower, whole.worn(), generous) else panic("not one join")
  strict = Settings { ..generous, overlap_allowance: close.overlap - 0.01 }
  [apart] = joins_of(lower, whole.worn(), strict) else panic("not one join")
  expect 0.0 < (apart.placement.shift - close.placement.shift).length() < 0.05
}

test "two fragments are joined along each stretch where they meet" {
  (lower, whole) = broken_slab(1)
  joins = joins_of(lower, whole.chipped(37, 43), Settings { max_chip_length: 3.0 })
  for edge in [15, 65] {
    expect joins.count(join => join.moved.has_edge(edge) and join.placement.shift.length() < 0.2)
      == 1
  }

  expect not joins.any(join => join.moved.has_edge(15) and join.moved.has_edge(65))
}

test "a row's color difference is between the spots that face each other" {
  var (lower, upper) = broken_slab(each(0..5))
  var total = 0.0
  for x in 0..=slab_width {
    (below, above) =
      (Color { ..ochre, blue: u8(2 * x) }, Color { ..ochre, green: 145, blue: u8(2 * x) })
    (lower.colors[slab_width - x], upper.colors[x]) = (below, above)
    total += color_difference(below.lab(), above.lab())
  }

  [join] = joins_of(lower, upper, Settings { min_contact_length: 60.0 }) else panic("not one join")
  expect join.color_difference.is_near(total / F64(slab_width + 1), 0.5)
}

test "a narrow chip doesn't cost a join, whichever piece has the lower number" {
  (lower, whole) = broken_slab(each(0..10))
  upper = whole.notched(39, 42, 4.0)
  (fixed, moved) = each((lower, upper), (upper, lower))
  joins = joins_of(fixed, moved, Settings { min_contact_length: 60.0 })
  expect joins is [join] and join.placement.shift.length() < 0.2
}

test "a chip that's shorter than max_chip_length doesn't cost a join, in either piece" {
  (lower, whole) = broken_slab(each(0..10))
  upper = whole.notched(35, 45, 4.0)
  (fixed, moved) = each((lower, upper), (upper, lower))
  joins = joins_of(fixed, moved, Settings { max_chip_length: 15.0, min_contact_length: 60.0 })
  expect joins is [join] and join.placement.shift.length() < 0.2
}

fn has_whole_break(joins: [Join]) -> Bool {
  joins.any(join => join.placement.shift.length() < 0.2 and join.contact_length >= 78.0)
}

test "a break between two long straight sides is found" {
  (lower, upper) = broken_slab(each(0..5))
  expect has_whole_break(joins_of(lower.sawn(300.0), upper.sawn(300.0)))
}

type SideLength = Int where 40 <= it <= 400

test "straight sides of any length don't hide a break" (
  seed: u32,
  lengths: [SideLength; 2],
  starts: [u8; 2],
) {
  (lower, upper) = broken_slab(seed)
  fixed = lower.sawn(F64(lengths[0])).starting_at(Int(starts[0]) % lower.outline.size)
  moved = upper.sawn(F64(lengths[1])).starting_at(Int(starts[1]) % upper.outline.size)
  expect has_whole_break(joins_of(fixed, moved))
}

test "straight sides don't use up the seeds, by sliding or by their number" {
  (seed, lengths, start) = each((0, [167.0, 154.0], 0), (13, [69.0, 143.0], 25))
  (lower, upper) = broken_slab(seed)
  expect has_whole_break(
    joins_of(lower.sawn(lengths[0]).starting_at(start), upper.sawn(lengths[1]))
  )
}

test "a false join that only meets a break at a corner doesn't displace it" {
  (lower, upper) = broken_slab(2)
  expect has_whole_break(joins_of(lower.sawn(178.0), upper.sawn(131.0)))
}
