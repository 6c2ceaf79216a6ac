// Proposes joins between the fragments of a broken fresco, from their outlines, edge colors and
// thicknesses.

// A panic would abort the workstation.
must not panic

import parallel
import ./src/assembler { Assembler, is_allowed_in }
import ./src/decisions { Decisions }
import ./src/fragments { Fragments, Problem }
import ./src/geometry { Placement, Point, unmoved }
import ./src/join { Join, has_no_repeats, has_ties_in_order, is_ranked, rank }
import ./src/layout { LaidFragment, Layout }
import ./src/link { Link }
import ./src/matcher { Matcher, is_allowed }
import ./src/settings { Settings }

pub data Counts {
  // The rows of the table that were filled.
  written: Size,
  // The joins that were found. If there are more than were written, the table has the best.
  found: Size,
}

export fn default_settings() -> Settings { Settings {} }

// Compares every two fragments, and fills the start of `rows` with possible joins, best first. The
// other rows are left as they were, and so are all of them if the call fails.
export fn find_joins(fragments: Fragments, settings: Settings, edit rows: [Join]) -> Counts
    fails Problem {
  claim terminates
  claim fails == (fragments.problem(settings) is not none)
  claim if fails { identical(rows, old rows) }
  claim if succeeds { result.written == min(result.found, rows.size) }
  claim if succeeds {
    identical(rows[result.written..], (old rows)[result.written..])
  }

  claim if succeeds {
    every join in rows[..result.written] { is_allowed(join, fragments, settings) }
  }

  claim if succeeds { has_no_repeats(rows[..result.written]) }
  claim if succeeds { is_ranked(rows[..result.written]) }
  claim if succeeds { has_ties_in_order(rows[..result.written]) }

  // A short table loses only the worst.
  claim if succeeds {
    ranked_joins(fragments, settings) returns all
      and result.found == all.size
      and identical(rows[..result.written], all[..result.written])
  }

  fill_table(ranked_joins(fragments, settings), edit rows)
}

// Carries on from the conservator's decisions. It lays out the groups that the confirmed rows make,
// and fills the start of `rows` with possible joins between the groups, best first.
//
// `layout` gets an entry for each fragment. `misfits` gets one for each confirmed row, which is the
// furthest that any point of its moved fragment lies, in the layout, from where the row puts it.
// Spare entries and rows are left as they were, and so are all of them if the call fails. No output
// may share memory with another argument, so copy the rows that are decided out of the table.
export fn assemble(
  fragments: Fragments,
  settings: Settings,
  decisions: Decisions,
  edit layout: [LaidFragment],
  edit misfits: [F64],
  edit rows: [Join],
) -> Counts fails Problem {
  spec count = fragments.count()

  claim terminates
  claim fails
    == (decisions.problem(fragments, settings) is not none
      or layout.size < count
      or misfits.size < decisions.confirmed.size)
  claim if fails {
    identical(layout, old layout) and identical(misfits, old misfits) and identical(rows, old rows)
  }

  claim if succeeds {
    result.written == min(result.found, rows.size)
      and identical(rows[result.written..], (old rows)[result.written..])
      and identical(layout[count..], (old layout)[count..])
      and identical(misfits[decisions.confirmed.size..], (old misfits)[decisions.confirmed.size..])
  }

  // A group is named by its lowest fragment, which stays where it is.
  claim if succeeds {
    every fragment, laid in layout[..count] {
      0 <= laid.group <= fragment
        and layout[laid.group].group == laid.group
        and identical(layout[laid.group].placement, unmoved)
    }
  }

  // The conservator's word stands, and no proposal joins a group to itself.
  claim if succeeds {
    every row in decisions.confirmed {
      layout[row.fixed.fragment].group == layout[row.moved.fragment].group
    }
  }

  claim if succeeds {
    every row in rows[..result.written] {
      layout[row.fixed.fragment].group != layout[row.moved.fragment].group
    }
  }

  // The layout and the misfits come from the fragments and the confirmed rows alone, so no setting,
  // such as the seam width, changes them.
  claim if succeeds {
    alone = Layout(fragments, decisions.confirmed.map(Link.decided))
    (every fragment, laid in layout[..count] { identical(laid, alone.laid_fragment(fragment)) })
      and every at, row in decisions.confirmed {
        identical(misfits[at], alone.misfit(Link.decided(row)))
      }
  }

  // The rows are checked against the layout that's given out, and a short table loses only the
  // worst.
  claim if succeeds {
    Assembler(fragments, settings, decisions) returns made
      and (every fragment, laid in layout[..count] {
        laid.group == made.layout.groups[fragment]
          and identical(laid.placement, made.layout.placements[fragment])
      })
      and (every row in rows[..result.written] {
        is_allowed_in(made.layout, row, made.rejected, settings)
      })
      and made.has_each_way_once(rows[..result.written])
      and result.found == made.ranked_joins().size
      and identical(rows[..result.written], made.ranked_joins()[..result.written])
  }

  claim if succeeds { has_no_repeats(rows[..result.written]) }
  claim if succeeds { is_ranked(rows[..result.written]) }
  claim if succeeds { has_ties_in_order(rows[..result.written]) }

  if decisions.problem(fragments, settings) is some(problem) { fail problem }
  if layout.size < fragments.count() or misfits.size < decisions.confirmed.size { fail :no_room }

  assembler = Assembler(fragments, settings, decisions)
  laid = parallel.filled_by(fragments.count(), at => assembler.layout.laid_fragment(at))
  layout[..laid.size].copy_from(laid)
  for at, row in decisions.confirmed { misfits[at] = assembler.layout.misfit(Link.decided(row)) }
  fill_table(assembler.ranked_joins(), edit rows)
}

// Returns where a placement puts one of the moved fragment's points.
export fn place(placement: Placement, point: Point) -> Point {
  // It's a rotation's matrix, whose determinant is a sum of two squares. A mirror's is negative.
  spec cos = placement.rotation.cos()
  spec sin = placement.rotation.sin()

  claim identical(result.x, point.x * cos - point.y * sin + placement.shift.x)
  claim identical(result.y, point.x * sin + point.y * cos + placement.shift.y)

  placement.apply([point])[0]
}

// Says in English why a call was refused.
export fn describe(problem: Problem) -> Text { "{problem}" }

fn fill_table(joins: [Join], edit rows: [Join]) -> Counts {
  written = min(joins.size, rows.size)
  rows[..written].copy_from(joins[..written])
  Counts { written, found: joins.size }
}

fn ranked_joins(fragments: Fragments, settings: Settings) -> List<Join> {
  claim fails == (fragments.problem(settings) is not none)
  claim if succeeds {
    every join in result { is_allowed(join, fragments, settings) }
  }

  claim if succeeds {
    has_no_repeats(result) and is_ranked(result) and has_ties_in_order(result)
  }

  claim if succeeds {
    Matcher(fragments, settings) returns matcher and is_permutation(result, matcher.all_joins())
  }

  var joins = Matcher(fragments, settings).all_joins()
  rank(edit joins)
  joins
}
