// Finds stretches of two rims that have the same shape, even if their samples aren't in step.
//
// A nick makes one rim longer than the other, and a sharp step is sampled differently from each
// side. Either one ends a run of turns, but neither changes a straight line. So a span goes from a
// sample to where the rim is a fixed distance away, and gives the rim's height over each strip of
// that line. A nick only spoils the strips that it covers.

import ./geometry { Placement, Point, angle_between, point }
import ./paint { Lab, max_fading }
import ./rim { Sample, max_rim_size, share_to_leave_circle }
import ./seed { Seed }
import ./settings { Settings }

// A span is as long as the least contact that a join needs, but at least this many samples.
const min_span_samples = 20.0

const strips = 16

// A span's traits are its heights, and then three for how its paint changes along it, which fading
// leaves alone. The heights are in units of max_gap, and so are all the gains and losses.
const trait_count = strips + 3

// A change of paint by max_color_difference counts as this.
const trend_weight = 5.0

// Two traits that differ lose at most this, however deep the nick.
const max_loss: F32 = 0.5

// Straight edges agree with all others, so a flat strip gains little. A higher one gains more, up
// to a limit.
const flat_gain = 0.03
const height_gain = 1.4
const max_gain = 0.38

// Paint that differs by more than fading loses this much, for each square of max_color_difference.
const paint_weight: F32 = 32.0

// Only one in this many of the first rim's spans is compared, since its neighbors are much alike.
const stride = 3

// Two spans also get this share of what the two before them gained, so a long break comes first.
const carried_share: F32 = 0.8

// Two rims get this many seeds.
const quota = 5

// Spans that are out of step with a seed by up to this many samples count as that seed again.
const max_slip = 12

const lanes = 16

// The straight line under a span, and how many samples it passes.
type Chord { start: Point, end: Point, count: Int } where 0 <= count <= max_rim_size

type Span {
  chord: Chord,
  traits: [F32; trait_count],
  // The mean, in units of max_color_difference.
  paint: [F32; 3],
  // What it gains with a span that agrees with it exactly.
  gain: F32,
}

// Stands for the span from a sample that the rim never gets far enough from.
const no_span = Span {
  chord: Chord { start: Point.zero(), end: Point.zero(), count: 0 },
  traits: [0.0; trait_count],
  paint: [0.0; 3],
  gain: -F32.infinity(),
}

// Some spans side by side, so that they can be compared at once.
type Block { traits: [[F32; lanes]; trait_count], paint: [[F32; lanes]; 3], gains: [F32; lanes] }

pub type Spans {
  // One for each sample.
  chords: List<Chord>,
  // The spans that are compared when this is the first rim.
  probes: List<Span>,
  // Every sample's span, as it looks from across a break.
  blocks: List<Block>,
}
  claim @chords.size <= max_rim_size
  claim @probes.size == @chords.size.ceil_div(stride)
  claim @blocks.size == @chords.size.ceil_div(lanes)

// For each of the second rim's spans, its best total, and the probe that it had that with.
type Partners { totals: List<F32>, probes: List<u32> }

pub fn Spans.new(samples: [Sample], settings: Settings) -> Spans {
  proved require samples.size <= max_rim_size

  size = samples.size
  twice = samples + samples
  spans = List.filled_by(size, at => span_along(twice[at..at + size / 2], settings) else no_span)
  var probes = List<Span>(), blocks = List<Block>()
  for at, span in spans {
    if at % stride == 0 { probes.push(span) }
    if at % lanes == 0 { blocks.push(block_of(spans[at..])) }
  }

  Spans { chords: spans.map(span => span.chord), probes, blocks }
}

// Returns the span from the first sample, or none if the others never get far enough from it.
fn span_along(samples: [Sample], settings: Settings) -> Span? {
  proved require samples.size <= max_rim_size

  length = max(settings.min_contact_length, min_span_samples * settings.sample_spacing)
  start = (try samples.first()).position
  count = try samples.find_where(sample => (sample.position - start).length() >= length)
  if count < 2 { return none }

  (inside, outside) = (samples[count - 1].position - start, samples[count].position - start)
  line = inside.mix(outside, share_to_leave_circle(inside, outside, length))
  along = line * (F64(strips) / (length * length))
  across = line.perpendicular() / (length * settings.max_gap)
  heights = mean_heights(List.filled_by(count + 1, at => {
    spot = if at < count { samples[at].position - start } else { line }
    point(spot.dot(along), spot.dot(across))
  }))

  near = mean_paint(samples[..count / 2]) / settings.max_color_difference
  far = mean_paint(samples[count / 2..count]) / settings.max_color_difference
  var traits = no_span.traits
  for strip, height in heights { traits[strip] = F32(height) }
  traits[strips..].copy_from(channels((far - near) * trend_weight))
  Span {
    chord: Chord { start, end: start + line, count },
    traits,
    paint: channels(near.mix(far, 0.5)),
    gain: F32(heights.sum(height => min(flat_gain + height_gain * height.abs(), max_gain))),
  }
}

// Returns the area under a path, between each whole x and the next. Unlike its height at one spot,
// that's the same from either end of an overhang, and changes smoothly as a step slides along.
fn mean_heights(path: [Point]) -> [F64; strips] {
  var heights = [0.0; strips]
  for at in 1..path.size {
    (from, to) = (path[at - 1], path[at])
    (low, high) = (min(from.x, to.x), max(from.x, to.x))
    for strip in low.to_int_clamped(0, strips - 1)..=high.to_int_clamped(0, strips - 1) {
      (left, right) = (max(low, F64(strip)), min(high, F64(strip + 1)))
      if not left < right { continue }
      middle = from.mix(to, ((left + right) / 2.0 - from.x) / (to.x - from.x))
      heights[strip] += middle.y * if from.x < to.x { right - left } else { left - right }
    }
  }

  heights
}

fn mean_paint(samples: [Sample]) -> Lab {
  var total = Lab.zero()
  for sample in samples { total += sample.paint }
  total / F64(samples.size)
}

fn channels(paint: Lab) -> [F32; 3] { [F32(paint.x), F32(paint.y), F32(paint.z)] }

// The other side of a break runs the other way, and is hollow where this side stands out.
fn block_of(spans: [Span]) -> Block {
  blank = [F32(0); lanes]
  var block = Block { traits: [blank; trait_count], paint: [blank; 3], gains: blank }
  for lane in 0..lanes {
    span = spans.get(lane) else no_span
    block.gains[lane] = span.gain
    for k in 0..3 { block.paint[k][lane] = span.paint[k] }
    for k in 0..trait_count {
      block.traits[k][lane] = -span.traits[if k < strips { strips - 1 - k } else { k }]
    }
  }

  block
}

// Returns the most promising pairs of spans, best first.
pub fn Spans.seeds(self, other: Spans) -> List<Seed> {
  if @chords.is_empty() { return [] }

  var best = @partners(other), seeds = List<Seed>()
  for _ in 0..quota {
    second = best.totals.find_max_by(total => total) else break
    if best.totals[second] == 0.0 { break }
    first = Int(best.probes[second]) * stride
    (chord, facing) = (@chords[first], other.chords[second])
    rotation = angle_between(facing.start - facing.end, chord.end - chord.start)
    placement = Placement.taking(facing.end, chord.start, rotation)

    // The two sides of a break run opposite ways, so it's the sample at the end of the first chord
    // that faces the one at the start of the second.
    seeds.push(Seed { first: first + chord.count, second, kind: :spans(placement) })

    // The spans that overlap these two would give the same placement again.
    for step in -facing.count..facing.count {
      at = (second + step).floor_mod(best.totals.size)
      slip = Int(best.probes[at]) * stride + step - first
      if (slip + max_slip).floor_mod(@chords.size) <= 2 * max_slip { best.totals[at] = 0.0 }
    }
  }

  seeds
}

fn Spans.partners(self, other: Spans) -> Partners {
  claim result.totals.size == result.probes.size == other.chords.size
  claim every probe in result.probes { probe == 0 or probe < @probes.size }

  size = other.chords.size
  var best = Partners { totals: List.filled(size, F32(0)), probes: List.filled(size, u32(0)) }
  if size == 0 { return best }

  // Going back along the first rim goes forward along the second. So a span carries on from the
  // total that the last probe had with the span `stride` samples after it.
  var totals = List.filled(other.blocks.size * lanes + stride, F32(0)), before = copy totals
  for at, probe in @probes {
    compare(probe, other.blocks, before[stride..], edit totals)
    keep_best(u32(at), totals[..size], edit best.totals, edit best.probes)

    // The rim is closed, so its last spans carry on from its first ones.
    for k in 0..stride { totals[size + k] = totals[k] }
    swap(edit totals, edit before)
  }

  best
}

// Works out a probe's total with each of the second rim's spans.
simd fn compare(probe: Span, blocks: [Block], before: [F32], edit totals: [F32]) {
  require before.size >= blocks.size * lanes, totals.size >= blocks.size * lanes

  for at, block in blocks {
    earlier = before[at * lanes..][..lanes]
    var row = [F32(-max_fading * max_fading); lanes]
    for k in 0..3 {
      for lane in 0..lanes {
        apart = probe.paint[k] - block.paint[k][lane]
        row[lane] += apart * apart
      }
    }

    for lane in 0..lanes {
      carried = carried_share * greater(earlier[lane], 0.0)
      row[lane] =
        carried + lesser(probe.gain, block.gains[lane]) - paint_weight * greater(row[lane], 0.0)
    }

    for k in 0..trait_count {
      for lane in 0..lanes {
        row[lane] -= lesser((probe.traits[k] - block.traits[k][lane]).abs(), max_loss)
      }
    }

    totals[at * lanes..][..lanes].copy_from(row)
  }
}

// These give the second number if the first is a NaN, so each is one instruction, unlike min and
// max.
inline fn lesser(one: F32, other: F32) -> F32 {
  if one < other { one } else { other }
}

inline fn greater(one: F32, other: F32) -> F32 {
  if one > other { one } else { other }
}

simd fn keep_best(probe: u32, totals: [F32], edit best: [F32], edit probes: [u32]) {
  require best.size == totals.size, probes.size == totals.size

  claim every k, each in probes { each == probe or each == (old probes)[k] }

  for k in 0..totals.size {
    probes[k] = if totals[k] > best[k] { probe } else { probes[k] }
    best[k] = greater(totals[k], best[k])
  }
}
