// Finds the seeds of two rims, by two searches. Runs of turns end at a nick or a sharp step, and
// spans find the breaks that have those.

import ./rim { Sample, max_rim_size }
import ./runs { Marks }
import ./seed { Seed }
import ./settings { Settings }
import ./spans { Spans }

// What each search needs to know of a rim. It's worked out once, for all the rim's pairs.
pub type Signature { marks: Marks, spans: Spans }

pub fn Signature.new(samples: [Sample], settings: Settings) -> Signature {
  proved require samples.size <= max_rim_size

  claim result.size() == samples.size

  Signature { marks: Marks(samples, settings), spans: Spans(samples, settings) }
}

pub fn Signature.size(self) -> Size { @marks.size() }

// Returns the most promising runs, best first, and then the most promising spans. However small the
// rims are, their quota of runs is at least `min_quota`.
pub fn find_seeds(first: Signature, second: Signature, min_quota: u8 = 0) -> List<Seed> {
  claim result.is_empty() or (first.size() > 0 and second.size() > 0)

  if first.size() == 0 or second.size() == 0 { return [] }

  first.marks.seeds(second.marks, min_quota) + first.spans.seeds(second.spans)
}
