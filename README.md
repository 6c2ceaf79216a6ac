# fresco
This library proposes joins between the fragments of a broken fresco, for a program in C++ to call. You give it each fragment's outline, edge colors and thickness. It looks for edges that fit each other, even if they have crumbled a little, and fills your table with the best joins first. Each row of the table names two fragments, and gives the rotation and the shift that bring one to the other.

Once the conservator has tried some rows, a second call lays out the groups that the confirmed ones make, and proposes joins between those. A row is only a suggestion, and the search has [limits](#limits).

## Build it
You need `stet` and a compiler for C++20. These commands build the library and a small caller, and run it:

    stet build --lib c fresco.stet -o dist/c
    c++ -std=c++20 -O2 -fvisibility=hidden -iquote dist/c hosts/cpp/workstation.cpp dist/c/libfresco.a -pthread -o dist/workstation
    dist/workstation

That caller breaks a simulated ceiling into nine pieces, and prints their best joins, each marked true or false by where its pieces really lay. It confirms or rejects them, goes on until none is left, and prints the layout.

## Find joins
`fresco_find_joins` takes packed arrays, settings and a table that you own. dist/c/fresco.h explains every field, and hosts/cpp/trays.hpp is a small wrapper that does the packing. This program asks for the best join between two pieces:
```cpp
#include <cstdio>
#include "trays.hpp"

int main() {
  const std::vector<fresco_Color> ochre(6, {200, 150, 60});  // One for each point.
  Trays trays;
  trays.add({{0, 0}, {60, 0}, {60, 20}, {35, 28}, {20, 15}, {0, 20}}, ochre, 12.0);
  trays.add({{100, 20}, {120, 15}, {135, 28}, {160, 20}, {140, 45}, {120, 45}}, ochre, 12.5);

  for (const fresco_Join &join : trays.find_joins(fresco_default_settings(), 1)) {
    std::printf("Move fragment %d by %.0f mm\n", int(join.moved.fragment), join.placement.shift.x);
  }
}
```
Save it as example.cpp, and once the library is built, run:

    c++ -std=c++20 -O2 -fvisibility=hidden -iquote dist/c -iquote hosts/cpp example.cpp dist/c/libfresco.a -pthread -o dist/example
    dist/example

It prints `Move fragment 1 by -100 mm`.

- Lengths are in millimeters.
- Every outline is seen from the painted side, with the same axes, and may run either way round.
- A join rotates the moved fragment's points about the origin, and then shifts them. `fresco_place` does that to one point.
- Bad input, such as a NaN or an outline that crosses itself, fails the whole call. `fresco_describe` says which fragment or setting it was, and why.
- A call keeps no state, and uses every core. Several threads may call at once, each with its own table.

### Settings
Start from `fresco_default_settings()`, and change what you need.

| Setting | Default | Meaning |
|-|-|-|
| `sample_spacing` | 1 | The step between samples. Halving it takes up to four times as long, and 0.5 suits worn edges best |
| `overlap_allowance` | 5 | The most area that two joined pieces may share, in mm² |
| `max_gap` | 1 | The widest gap that counts as contact. Raise it for badly worn edges |
| `max_chip_length` | 15 | The longest chip that a seam may pass over, in either piece, measured in a straight line |
| `min_contact_length` | 25 | The least contact that a join needs |
| `max_color_difference` | 20 | The most that the paint may differ on average, as a CIE 1976 ΔE |
| `max_thickness_difference` | 3 | The most that two thicknesses may differ |
| `min_score` | 12 | The lowest score that's proposed. A score is the contact length, marked down for gaps, color and straightness |
| `max_samples` | 20,000 | The most samples that an outline may need, which catches units that make the pieces too large. Anything over ten million counts as ten million |
| `same_placement_distance` | 5 | Two placements of a pair are the same if, with the lower-numbered fragment held still, no point of the other differs by more than this. Only `fresco_assemble` reads it |
| `seam_width` | 0 | How far a row stands its moved piece back from the closest fit, to leave room for the plaster that wore away. It's from 0 to `max_gap` |

### Choosing a seam width
The closest fit pushes two worn edges together, so a group that's glued that way has holes that are too small. Set `seam_width` to what a seam's two edges have lost between them, on average and leaving out chips. Edges that have each lost from 0 to 0.4 mm need 0.4, and clean breaks need 0. If you can't measure that, start at 0.3, and raise it while pieces aren't offered for their holes. Raise `max_gap` with it if need be.

A rough width will do for holes, but too much puts a piece as far from where it lay as too little does.

- Choose it before you confirm rows. A confirmed row is laid out as it's given, and isn't widened again.
- A row is shifted, without turning, in the direction that opens its seams most evenly. An ordinary break opens by about the whole width, the sides of a notch by less, and a piece with seams all round it hardly moves. A group moves as one.
- A row goes only part of the way, or stays, if it would otherwise overlap too much somewhere. One that had to be drawn further apart than the width, to keep the allowance, stays as it is.
- A row's score, contact, color and stretches are the closest fit's. Its gap and overlap are for where it now lies.

## Carry on from the conservator's decisions
`fresco_assemble` also takes every row that has been confirmed or rejected so far. Here, the third piece touches each of the others too briefly to be found, until they're glued:
```cpp
#include <cstdio>
#include "trays.hpp"

int main() {
  Trays trays;
  for (const Outline &outline : {
           Outline{{0, 0}, {40, 0}, {44, 12}, {36, 25}, {40, 40}, {33, 43}, {30, 52}, {0, 60}},
           Outline{{140, 0}, {185, 0}, {185, 55}, {153, 51}, {145, 48}, {140, 40}, {136, 25}, {144, 12}},
           Outline{{240, 40}, {245, 48}, {253, 51}, {244, 70}, {230, 52}, {233, 43}},
       }) {
    trays.add(outline, std::vector<fresco_Color>(outline.size(), {200, 150, 60}), 12.0);
  }

  Decisions decisions;
  Round round = trays.assemble(fresco_default_settings(), decisions, 1);
  while (!round.joins.empty()) {
    const fresco_Join &best = round.joins[0];
    std::printf("Glue %d to %d along %.0f mm\n", int(best.moved.fragment), int(best.fixed.fragment),
                best.contact_length);
    decisions.confirmed.push_back(best);  // One that doesn't fit goes in decisions.rejected.
    round = trays.assemble(fresco_default_settings(), decisions, 1);
  }
  std::printf("Fragment 2 is in group %d\n", int(round.layout[2].group));
}
```
It prints `Glue 1 to 0 along 43 mm`, `Glue 2 to 1 along 35 mm` and `Fragment 2 is in group 0`.

- **The layout** gives each fragment its group, its placement there, and the largest area that it shares with another member. A group is named by its lowest fragment, which stays where it is.
- **A misfit,** for each confirmed row, is the furthest that any point of its moved fragment lies from where the row puts it. It's 0, but for rounding, unless the row is in a ring, which is a closed loop of confirmed rows. A ring's error is spread over its joins. No confirmed row is refused for its misfit or its overlap, so look where those are greatest.
- The confirmed rows may be in any order.
- **A row** moves one whole group against another. Its contact, gap, color and score cover all the seams that this makes, and its overlap is the largest between any two of their fragments. It names the two with the longest seam, and can be confirmed as it stands. Two loose fragments get the first call's rows, less the rejected ones.
- Only a decided row's two fragments, in either order, and its placement are read. The call is refused if those are missing, the same or not finite, or if a confirmed row has a rejected one's placement. `fresco_describe` names the list and the row.
- Copy decided rows out of the table. A call whose outputs share memory with its inputs is stopped, which aborts the process outside `fresco_TRY`.

## What's proved
These hold for any input, as long as its pointers and sizes are true, and no output shares memory with another argument. They assume the claims of Stet's own library, and that a parallel loop gives a plain loop's result.

No proof says that a row is a true join, or that a true join gets a row. The search is [only tested](#whats-only-tested), and it [misses some](#limits). Where a rule is "checked on every call", the library tests each row, and the proof is that no row escapes the test.

### Both calls
| Proved | Where the proof stops |
|-|-|
| No call panics, and `fresco_find_joins` and `fresco_assemble` always end | Time and memory have no proved limit. Running out of memory, or giving `fresco_describe` a problem that you made up and that isn't valid, still aborts the process unless the call is inside `fresco_TRY` |
| No fragment is matched with itself | |
| A row's fragments and edges exist, so you can index your arrays by them | That they're the edges which meet is only tested |
| No two rows have stretches that share an edge on both fragments | |
| A row's score, contact length and color difference, and the thicknesses of the two fragments that it names, keep the limits that you set | These are checked on every call. Working out the first three is only tested, and so is adding up a group's seams and naming the longest |
| Nothing is mirrored. Every placement is a rotation and a shift, and `fresco_place` uses the formula for those | Its rounding is only tested, and so is that a mirrored piece loses its joins |
| The rows are in order of score, ties are in order of the fragments' numbers, and a short table is the start of a longer one | |
| Standing a row back by `seam_width` changes only its placement, gap and overlap. A width of 0 stands no row back | How far it moves, which way, and its new gap are only tested. The proof is of that one step, so it doesn't say that two widths give the same list of joins |
| A refused call leaves every output as it was. Any other leaves the spare rows and entries as they were | |

### `fresco_find_joins`
| Proved | Where the proof stops |
|-|-|
| A row's overlap, measured on the whole outlines that you gave and with the placement that you get, is within the allowance | That's checked on every call. The measuring is only tested |
| Every two fragments of like thickness are searched. A join that's found and passes the checks is only dropped for a repeat that scores at least as much, or for lack of rows | That good joins pass the checks is only tested |
| A call is refused just when its arrays don't belong together, a setting that it reads is out of range or a fragment is flawed, and a good setting or fragment is never blamed | Each setting's range, which flaw is named, and whether an outline is too long, crosses itself or has no area are only tested |

### `fresco_assemble`
| Proved | Where the proof stops |
|-|-|
| A confirmed row's fragments are in one group. A group is named by its lowest fragment, which doesn't move | That nothing else is in the group is only tested, and so are the other placements, the layout's overlaps and the misfits |
| The layout and the misfits depend only on the fragments and the confirmed rows, so `seam_width` never changes them, and nor does the order of the rows | That a row in no ring has no misfit is only tested, and so is that one wrong row doesn't tangle the rest |
| No row joins a group to itself | |
| A row's overlap is within the allowance, and no fragment of one group overlaps a fragment of the other by more than that figure | That's checked on every call. Working out where the row puts each pair, skipping pairs that are far apart, and the measuring are only tested. So is that some pair overlaps by as much as the row says |
| No row puts two fragments in a rejected row's placement, even if it names other fragments of their groups | That's checked on every call. Working out where the row puts those two, and whether that's the same placement, are only tested |
| Each way of fitting two groups together appears once, unless both groups are loose fragments | That's checked on every call. Whether two ways are the same is only tested, and so is that the better row is kept, and that a rejected join displaces no other |
| A call is refused just when the first call would be, `same_placement_distance` is out of range, a row is flawed, a confirmed row has a rejected row's fragments and placement, or the layout or the misfits are too short. A good row is never blamed | The setting's range, which flaw is named, and whether two placements are the same are only tested |

It's only tested that this call searches every two groups, and that with no decisions it gives the first call's table.

## What's only tested
- **Whole rounds** on generated rubble and on simulated ceilings are checked with separate geometry, for each row's overlap and for rejected placements. On the rubble, so are the layout's overlaps, and that each way of fitting appears once.
- **A row's overlap and edges** are compared with geometry that shares nothing with the library's, on simulated ceilings and on generated rubble, which has slivers, rings, spurs and repeated points.
- **A row's gap** is compared with the distance between the outlines at the placement that it gives, on worn breaks with no chips. At the default spacing, they agree to within 0.08 mm, with no seam width and with one of 0.8.
- **A row's contact length, color difference and score** are tested on seams with known answers, and by scaling the pieces and the settings together.
- **Passing over chips** is tested with generated chips in either piece, whose walls slope, stand upright or are undercut.
- **Drawing apart by at most half of `max_gap`.** A type rules out any larger share, and tests check how far the piece really moves.
- **Standing back by up to `seam_width`** is tested on worn breaks, notches, holes, and pieces and groups that would run into each other. On generated rubble, the first call gives the same rows in the same order with a width as without, and none moves further than it.
- **The layout with wrong rows** is tested with generated rows that disagree wildly, and with each of a ceiling's false rows among its true ones.
- **Finding the true joins** is tested on simulated ceilings, on drawn breaks with nicks, steps and faded paint, and on slabs with long straight sides. [MEASUREMENTS.md](MEASUREMENTS.md) has the figures, and the times.

## Limits
The library hasn't been tried on real fragments. On simulated ceilings with varied paint and a little wear, it finds about 98 in 100 true joins, and 500 pieces take seconds.

### Joins that it may miss
- The search tries only each pair's most promising stretches. It misses more when the pieces are badly worn or all of one color.
- It starts to miss once nicks take about a third of a break. It mostly misses a nicked break that's dead straight, which has no shape to show where along it the pieces meet.
- Paint that differs by up to half of `max_color_difference` is searched as readily as matching paint, but its score is marked down, which may take a short break under `min_score`. A gentle break whose paint differs by more can be missed, so raise the limit for faded or sooty pieces.
- `min_score` also cuts the search short, so raising it now and then loses a join that would have scored a little more than it.
- Thicknesses that differ by just the limit may be refused by rounding, as 13.1 and 16.1 are. Set the limit a little higher.
- Coarse tracing loses most joins, so trace outlines to within about a quarter of a millimeter. Outlines in meters would pass for crumbs, and give an empty table.

### Rows that may mislead
- Pieces of one color give many false rows, most of them weak.
- A straight seam still earns half of its score, so two long sawn edges of one color may outrank a short true break.
- Each join is judged alone, so a stretch may appear with several rival partners, and two rows may contradict each other.
- The overlap allowance is an area, so a thin spike may reach much further into its neighbor than a broad edge may.
- A hooked break turns much of the seam width into a slide. Standing back from a dovetail can even make an overlap, though only within the allowance.

### Groups and holes
- Two well-glued worn halves may overlap by more than the allowance, and get no row. That happens on 2 of 24 simulated ceilings of 10 by 6, and an allowance of 10 finds both.
- An allowance of 0 may fill no hole, even a perfect one, where 0.5 does.
- With no seam width, each confirmed row closes the gap that wear left, so a worn group's holes come out a little too small. If such rows are already confirmed, raise the allowance to fill them.
- A long strip with no rings bends, and may then not fit its neighbor, so confirm the rows that close rings too.

### Decisions
- Confirmed rows may add up to a rejected placement, with no warning.
- Changing `seam_width` by more than `same_placement_distance` may bring a rejected pair back, in what counts as a new placement.
- The greatest misfit isn't always the wrong row's, so check the rows around it too.
