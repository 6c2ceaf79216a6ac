// A place where two rims may meet, from which a seam is grown.

import ./geometry { Placement }

// A seed's indexes may be past a rim's ends, but a run's end is a u32, so they're well within this.
const max_seed_index = 1 << 33

pub type SeedIndex = Int where -max_seed_index <= it <= max_seed_index

// The first rim's sample `first` faces the second rim's sample `second`.
pub data Seed { first: SeedIndex, second: SeedIndex, kind: SeedKind }

pub type SeedKind =
  // They start a run of this many samples, in which `first + k` faces `second - k`.
  | run(Size)
  // They're at one end of two spans, which this placement brings together. The other samples
  // needn't be in step.
  | spans(Placement)
