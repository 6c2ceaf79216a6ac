// The conservator's answers to earlier rows, and why they may be refused.

import ./fragments { Fragments, Problem }
import ./join { Join }
import ./link { Link }
import ./settings { Settings }

// The rows that the conservator has tried. Only a row's two fragments, which may be in either
// order, and its placement are read. Rows are numbered from 0 in each list.
pub data Decisions { confirmed: [Join], rejected: [Join] }

pub type Verdict = confirmed | rejected

pub table RowFlaw  | description: Str {
  missing_fragment | "names a fragment that isn't there"
  same_fragment    | "names one fragment twice"
  not_finite       | "has a placement that isn't finite"
}

pub data FlawedRow { list: Verdict, row: Int, flaw: RowFlaw }

// A row of each list, which put two fragments in the same placement.
pub data Contradiction { confirmed: Int, rejected: Int }

spec fn is_sound(row: Join, count: Int) -> Bool {
  Link.of(row).is_within(count) and row.placement.is_finite()
}

pub spec fn Decisions.are_sound(self, count: Int) -> Bool {
  (every row in @confirmed { is_sound(row, count) })
    and every row in @rejected { is_sound(row, count) }
}

spec fn contradict(one: Join, other: Join, fragments: Fragments, settings: Settings) -> Bool {
  fragments.is_packed()
    and is_sound(one, fragments.count())
    and Link.decided(one).is_same_as(Link.decided(other), fragments, settings)
}

// Returns the first reason that a call with these decisions is refused.
pub fn Decisions.problem(self, fragments: Fragments, settings: Settings) -> Problem? {
  claim (result is none)
    == (fragments.problem(settings) is none
      and settings.is_in_range(:same_placement_distance)
      and @are_sound(fragments.count())
      and every one in @confirmed {
        every other in @rejected { not contradict(one, other, fragments, settings) }
      })

  // The rows that are blamed are at fault.
  claim if result is some(:bad_row(FlawedRow { list, row, .. })) {
    (if list is :confirmed { @confirmed } else { @rejected }).get(row) is some(blamed)
      and not is_sound(blamed, fragments.count())
  }

  claim if result is some(:contradiction(rows)) {
    @confirmed.get(rows.confirmed) is some(one)
      and @rejected.get(rows.rejected) is some(other)
      and contradict(one, other, fragments, settings)
  }

  if fragments.problem(settings) is some(problem) { return problem }
  if not settings.is_in_range(:same_placement_distance) {
    return :bad_setting(:same_placement_distance)
  }

  if first_flawed(@confirmed, :confirmed, fragments) is some(flawed) { return :bad_row(flawed) }
  if first_flawed(@rejected, :rejected, fragments) is some(flawed) { return :bad_row(flawed) }

  if @first_contradiction(fragments, settings) is some(rows) { return :contradiction(rows) }
  none
}

fn Decisions.first_contradiction(self, fragments: Fragments, settings: Settings) -> Contradiction? {
  proved require fragments.is_packed() and @are_sound(fragments.count())

  claim (result is none) == every one in @confirmed {
    every other in @rejected { not contradict(one, other, fragments, settings) }
  }

  claim if result is some(rows) {
    0 <= rows.confirmed < @confirmed.size
      and 0 <= rows.rejected < @rejected.size
      and contradict(@confirmed[rows.confirmed], @rejected[rows.rejected], fragments, settings)
  }

  for confirmed, one in @confirmed {
    for rejected, other in @rejected {
      if Link.decided(one).is_same_as(Link.decided(other), fragments, settings) {
        return Contradiction { confirmed, rejected }
      }
    }
  }

  none
}

fn first_flawed(rows: [Join], list: Verdict, fragments: Fragments) -> FlawedRow? {
  claim (result is none) == every join in rows { is_sound(join, fragments.count()) }
  claim if result is some(flawed) {
    flawed.list == list
      and 0 <= flawed.row < rows.size
      and not is_sound(rows[flawed.row], fragments.count())
  }

  for row, join in rows {
    if find_flaw(join, fragments.count()) is some(flaw) { return FlawedRow { list, row, flaw } }
  }

  none
}

fn find_flaw(row: Join, count: Size) -> RowFlaw? {
  (fixed, moved) = (row.fixed.fragment, row.moved.fragment)
  if not (0 <= fixed < count and 0 <= moved < count) { return :missing_fragment }
  if fixed == moved { return :same_fragment }
  if not row.placement.is_finite() { return :not_finite }
  none
}
