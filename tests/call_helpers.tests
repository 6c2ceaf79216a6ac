// Makes both calls as the workstation would, for the other tests to use.

import ../fresco { Counts, assemble, find_joins }
import ../src/decisions { Decisions }
import ../src/geometry { Placement, unmoved }
import ../src/join { Join }
import ../src/layout { LaidFragment }
import ../src/pieces { decided }
import ../src/settings { Settings }
import ../src/slabs { Shard, pack }

pub data Round { layout: List<LaidFragment>, misfits: List<F64>, rows: List<Join> }

pub fn blank_round(fragments: Size, confirmed: Size, rows: Size) -> Round {
  Round {
    layout: List.filled(fragments, LaidFragment { group: -1, placement: unmoved, overlap: -1.0 }),
    misfits: List.filled(confirmed, -1.0),
    rows: List.filled(rows, decided(-1, -1, unmoved)),
  }
}

pub fn first_call(shards: [Shard], settings: Settings = Settings {}) -> List<Join> {
  packed = pack(shards)
  var rows = blank_round(0, 0, 1000).rows
  rows.truncate(find_joins(packed.fragments(), settings, edit rows).written)
  rows
}

// Makes the second call, with a round's lists as its outputs.
pub fn assemble_into(
  edit round: Round,
  shards: [Shard],
  confirmed: [Join],
  rejected: [Join] = [],
  settings: Settings = Settings {},
) -> Counts {
  packed = pack(shards)
  assemble(
    packed.fragments(),
    settings,
    Decisions { confirmed, rejected },
    edit round.layout,
    edit round.misfits,
    edit round.rows,
  )
}

pub fn round_of(
  shards: [Shard],
  confirmed: [Join] = [],
  rejected: [Join] = [],
  settings: Settings = Settings {},
) -> Round {
  var round = blank_round(shards.size, confirmed.size, 1000)
  counts = assemble_into(edit round, shards, confirmed, rejected, settings)
  round.rows.truncate(counts.written)
  round
}

// Returns the rows that put a fragment near a placement in its partner's group.
pub fn rows_putting(round: Round, fragment: Int, wanted: Placement, shards: [Shard]) -> List<Join> {
  round.rows.filter(row => {
    (partner, placement) = if row.moved.fragment == fragment {
      (row.fixed.fragment, row.placement)
    } else if row.fixed.fragment == fragment {
      (row.moved.fragment, row.placement.inverse())
    } else {
      return false
    }

    laid = placement.then(round.layout[partner].placement)
    laid.distance_to(wanted, shards[fragment].outline) <= 5.0
  })
}
