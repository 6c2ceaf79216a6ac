// Tests the seam width, through both calls.

import ../fresco { assemble, describe, find_joins }
import ../src/decisions { Decisions }
import ../src/pieces { a_b_c, decided, shift }
import ../src/settings { Settings }
import ../src/slabs { pack }
import ./rounds { blank_round, first_call, round_of }

const b_on_a = decided(0, 1, shift(-100.0, 0.0))

test "both calls refuse a width that's out of range, and leave every output alone" {
  packed = pack(a_b_c()[..2])
  settings = Settings { seam_width: each(-0.1, 1.01, F64.infinity(), F64.nan()) }
  var round = blank_round(2, 1, 4)
  expect find_joins(packed.fragments(), settings, edit round.rows) fails :bad_setting(:seam_width)

  confirmed = [b_on_a]
  expect assemble(
    packed.fragments(),
    settings,
    Decisions { confirmed, rejected: [] },
    edit round.layout,
    edit round.misfits,
    edit round.rows,
  ) fails :bad_setting(:seam_width)

  expect round == blank_round(2, 1, 4)
  expect describe(:bad_setting(:seam_width)) == "the setting seam_width is out of range"
}

test "both calls accept a width up to max_gap" {
  a_b = a_b_c()[..2]
  settings = each(Settings { seam_width: 1.0 }, Settings { seam_width: 1.5, max_gap: 2.0 })
  expect not first_call(a_b, settings).is_empty()
  expect not round_of(a_b, settings: settings).rows.is_empty()
}
