// Finds stretches of two rims that turn in opposite ways, and so may be two sides of one break.
//
// Along a break, one rim's index rises as the other's falls, so their sum stays the same. Each
// possible sum is an alignment. Each alignment is searched for its best run of samples, which is
// the one with the greatest total gain. When a long run has become a seed, the alignments that it
// led are searched again without it.

import ./paint { max_fading }
import ./rim { Sample, max_rim_size }
import ./seed { Seed, SeedIndex }
import ./settings { Settings }

// Gains are in radians of turn. Two samples gain this much if they agree exactly.
const agreement_gain: F32 = 0.11

// Straight edges agree with all others, so they gain only this, or they'd crowd out the true runs.
const straight_gain: F32 = 0.05

// Sharp turns are measured less exactly, and agree less often by chance, so they gain more.
const sharpness_gain: F32 = 0.05

// Turns that disagree by more than this end a run, however good. The rims part company there, so
// what agrees beyond it needs another placement.
const max_disagreement: F32 = 0.8

// The search goes this many samples past the first rim's end, to find a run that spans its start.
const wrap_around = 32

// Two rims get one short seed for this many of their samples, as longer rims agree in more places.
const samples_per_seed = 100

// Any two straight sides make a long seed, so those don't count, up to this many quotas in all.
const max_quotas = 3

// Runs that end up to this many samples past a seed count as that seed again.
const overshoot = 2

// A shorter run seldom gains enough to hide a break, so searching behind it isn't worth the time.
const min_hiding_length = 40

// A rim's turns and paint in columns, so that many alignments can be compared at once. Each column
// goes round twice, so that a whole lap from any sample is one slice.
pub type Marks { turn: List<F32>, l: List<F32>, a: List<F32>, b: List<F32> }
  claim @turn.size == @l.size == @a.size == @b.size and @turn.size <= 2 * max_rim_size

// The paint is in units of max_color_difference.
type Mark { turn: F32, l: F32, a: F32, b: F32 }

// For each alignment, the gain of its best run, and the first rim's index at that run's last
// sample.
type BestRuns { gains: List<F32>, ends: List<u32> }

// The first rim's sample `first + k` faces the second's `second - k`, for each k in `0..length`.
type Run { first: SeedIndex, second: SeedIndex, length: Size }

pub fn Marks.new(samples: [Sample], settings: Settings) -> Marks {
  proved require samples.size <= max_rim_size

  claim result.size() == samples.size

  paint_weight = 1.0 / settings.max_color_difference
  twice = samples + samples
  Marks {
    turn: twice.map(sample => F32(sample.turn)),
    l: twice.map(sample => F32(sample.paint.x * paint_weight)),
    a: twice.map(sample => F32(sample.paint.y * paint_weight)),
    b: twice.map(sample => F32(sample.paint.z * paint_weight)),
  }
}

pub fn Marks.size(self) -> Size { @turn.size / 2 }

fn Marks.mark(self, index: Int) -> Mark {
  proved require @size() > 0

  at = index.floor_mod(@size())
  Mark { turn: @turn[at], l: @l[at], a: @a[at], b: @b[at] }
}

inline fn gain(first: Mark, second: Mark) -> F32 {
  sharpness = (first.turn - second.turn).abs()
  disagreement = (first.turn + second.turn).abs()
  agreement = min(agreement_gain, straight_gain + sharpness / 2.0)
  total = agreement + sharpness_gain * sharpness - disagreement - paint_loss(first, second)
  if disagreement > max_disagreement { -F32.infinity() } else { total }
}

// Fading loses nothing, and the greatest color difference that's allowed cancels an agreement.
inline fn paint_loss(first: Mark, second: Mark) -> F32 {
  (l, a, b) = (first.l - second.l, first.a - second.a, first.b - second.b)
  loss = agreement_gain * (l.abs() + a.abs() + b.abs())
  if l * l + a * a + b * b <= F32(max_fading * max_fading) { 0.0 } else { loss }
}

// Returns the most promising runs, best first.
pub fn Marks.seeds(self, other: Marks, min_quota: u8) -> List<Seed> {
  proved require @size() > 0 and other.size() > 0

  quota = max((@size() + other.size()) / samples_per_seed + 1, Int(min_quota))
  var search = Search(self, other), seeds = List<Seed>(), short_count = 0
  for _ in 0..max_quotas * quota {
    run = search.best_run() else break
    seeds.push(Seed { first: run.first, second: run.second, kind: :run(run.length) })
    if run.is_short() { short_count += 1 }
    if short_count == quota { break }
    search.rule_out(run)
  }

  seeds
}

fn Run.is_short(self) -> Bool { @length < min_hiding_length }

// Counts the samples from its start that it rules out once it's a seed.
fn Run.reach(self) -> Int { @length + overshoot }

// The runs of two rims that may still become seeds.
type Search {
  first: read Marks,
  second: read Marks,
  // For each of the first rim's samples, whether it's already in a seed.
  is_seeded: List<Bool>,
  runs: BestRuns,
}
  claim @is_seeded.size == @first.size() > 0
  claim @runs.gains.size == @runs.ends.size == @second.size() and @second.size() > 0

fn Search.new(first: Marks, second: Marks) -> Search {
  proved require first.size() > 0 and second.size() > 0

  is_seeded = List.filled(first.size(), false)
  runs = best_runs(first, second, 0, second.size(), is_seeded)
  Search { first, second, is_seeded, runs }
}

// Returns none if no run that's left gains anything.
fn Search.best_run(self) -> Run? {
  claim if result is some(run) { @has_room_for(run) }

  best = @runs.gains.find_max_by(each => each) else never
  if @runs.gains[best] == 0.0 { return none }
  run_ending_at(@first, @second, best, @runs.ends[best], @runs.gains[best])
}

spec fn Search.has_room_for(self, run: Run) -> Bool {
  0 <= run.first + run.second < @second.size() and run.length <= @second.size()
}

// Drops a run that has become a seed, and the others that only slide along it.
fn Search.rule_out(edit self, run: Run) {
  proved require @has_room_for(run)

  for k in 0..run.reach() { @is_seeded[(run.first + k).floor_mod(@first.size())] = true }

  // Two straight sides that start at one end of a break have the same alignment as the break, and
  // may gain more. So each alignment that passes through a long run gets its next best run.
  lowest = run.first + run.second - run.reach()
  count = if run.is_short() { 0 } else { min(2 * run.reach(), @second.size()) }
  next = best_runs(@first, @second, lowest, count, @is_seeded)

  for alignment in 0..@second.size() {
    if not @slides_along(run, alignment) { continue }
    at = (alignment - lowest).floor_mod(@second.size())
    @runs.gains[alignment] = if at < count { next.gains[at] } else { 0.0 }
    if at < count { @runs.ends[alignment] = next.ends[at] }
  }
}

// Says whether an alignment's best run slides this run's two stretches along each other, until one
// of them ends. If those were kept, one pair of straight edges would use up all the seeds.
inline fn Search.slides_along(self, run: Run, alignment: Int) -> Bool {
  proved require 0 <= alignment < @second.size()

  end: Int = @runs.ends[alignment]
  along_first = (end - run.first).floor_mod(@first.size())
  along_second = (run.second - (alignment - end)).floor_mod(@second.size())
  min(along_first, along_second) < run.reach() and (along_first - along_second).abs() < run.reach()
}

// Searches `count` alignments, from `lowest` up, for runs that have none of the first rim's samples
// that are already in a seed.
fn best_runs(
  first: Marks,
  second: Marks,
  lowest: SeedIndex,
  count: Size,
  is_seeded: [Bool],
) -> BestRuns {
  proved require is_seeded.size == first.size() > 0 and count <= second.size()

  claim result.gains.size == result.ends.size == count

  var current = List.filled(count, F32(0))
  var best = BestRuns { gains: current, ends: List.filled(count, u32(0)) }
  if count == 0 { return best }
  for index in 0..first.size() + wrap_around {
    if is_seeded[index % first.size()] {
      current.fill(0.0)
      continue
    }

    extend_runs(
      first.mark(index),
      u32(index),
      second,
      lowest,
      edit current,
      edit best.gains,
      edit best.ends,
    )
  }

  best
}

// Adds one sample of the first rim to the current run of each alignment from `lowest` up.
simd fn extend_runs(
  mark: Mark,
  index: u32,
  second: Marks,
  lowest: SeedIndex,
  edit current: [F32],
  edit gains: [F32],
  edit ends: [u32],
) {
  require gains.size == current.size, ends.size == current.size
  proved require 0 < current.size <= second.size()

  from = (lowest - Int(index)).floor_mod(second.size())
  to = from + current.size
  turn = second.turn[from..to]
  (l, a, b) = (second.l[from..to], second.a[from..to], second.b[from..to])
  for k in 0..current.size {
    total = current[k] + gain(mark, Mark { turn: turn[k], l: l[k], a: a[k], b: b[k] })
    current[k] = if total > 0.0 { total } else { 0.0 }
    ends[k] = if total > gains[k] { index } else { ends[k] }
    gains[k] = if total > gains[k] { total } else { gains[k] }
  }
}

// Walks back from a run's end until its gain is accounted for, apart from rounding.
fn run_ending_at(first: Marks, second: Marks, alignment: Int, end: Int, run_gain: F32) -> Run {
  proved require 0 <= alignment < second.size() and 0 <= end <= u32.max_value()

  claim result.length <= second.size()

  var length = 0, total = F32(0)
  while total < 0.999 * run_gain and length < min(first.size(), second.size()) {
    total += gain(first.mark(end - length), second.mark(alignment - end + length))
    length += 1
  }

  start = end + 1 - length
  Run { first: start, second: alignment - start, length }
}
