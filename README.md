# fresco
A library, called from C++, that proposes joins between the fragments of a broken fresco. You give it each fragment's outline, edge colors and thickness. It resamples the outlines, finds stretches that turn in opposite ways, fits a rotation and a shift across any chips, and fills your table with the best joins first. Once the conservator has tried some, a second call lays out the groups that they make, and proposes joins between those.

## Build it
    stet build --lib c fresco.stet -o dist/c
    c++ -std=c++20 -O2 -fvisibility=hidden -iquote dist/c hosts/cpp/workstation.cpp dist/c/libfresco.a -pthread -o dist/workstation
    dist/workstation

That caller breaks a simulated ceiling into nine pieces, and prints their best joins, each marked true or false by where its pieces really lay. It confirms or rejects them, goes on until none is left, and prints the layout.

## Call it
`fresco_find_joins` takes packed arrays, settings and a table that you own. dist/c/fresco.h explains every field, and hosts/cpp/trays.hpp is a small wrapper that does the packing. Build this as above, adding `-iquote hosts/cpp`:
```cpp
#include <cstdio>
#include "trays.hpp"

int main() {
  const std::vector<fresco_Color> ochre(6, {200, 150, 60});  // One for each point.
  Trays trays;
  trays.add({{0, 0}, {60, 0}, {60, 20}, {35, 28}, {20, 15}, {0, 20}}, ochre, 12.0);
  trays.add({{100, 20}, {120, 15}, {135, 28}, {160, 20}, {140, 45}, {120, 45}}, ochre, 12.5);

  for (const fresco_Join &join : trays.find_joins(fresco_default_settings(), 1)) {
    std::printf("Move fragment %d by %.0f mm\n", int(join.moved.fragment), join.placement.shift.x);
  }
}
```
It prints `Move fragment 1 by -100 mm`.

- Lengths are in millimeters. Outlines in meters would pass for crumbs, and give an empty table.
- Trace outlines to within about a quarter of a millimeter. With pixels of 1 mm, most joins were missed.
- Every outline is seen from the painted side, with the same axes, and may run either way round.
- A join rotates the moved fragment's points about the origin, and then shifts them. `fresco_place` does that to one point.
- Bad input, such as a NaN or an outline that crosses itself, fails the whole call. `fresco_describe` says which fragment or setting it was, and why.
- A call keeps no state, and uses every core. Several threads may call at once, each with its own table.

| Setting | Default | Meaning |
|-|-|-|
| `sample_spacing` | 1 | The step between samples. Halving it takes up to four times as long. On worn edges, 0.5 found the most joins, and 0.25 or less found fewer, as the turns drown in the camera's noise |
| `overlap_allowance` | 5 | The most area that two joined pieces may share, in mm² |
| `max_gap` | 1 | The widest gap that counts as contact. Raise it for badly worn edges |
| `max_chip_length` | 15 | The longest chip that a seam may pass over, in either piece, measured in a straight line |
| `min_contact_length` | 25 | The least contact that a join needs |
| `max_color_difference` | 20 | The most that the paint may differ on average, as a CIE 1976 ΔE. Up to half of this, the search finds a break as readily as in matching paint, though its score is marked down. It can miss a gentle break whose paint differs by more, so raise it for faded or sooty pieces |
| `max_thickness_difference` | 3 | The most that two thicknesses may differ |
| `min_score` | 12 | The lowest score that's proposed. A score is the contact length, marked down for gaps, color and straightness |
| `max_samples` | 20,000 | The most samples that an outline may need, which catches units that make the pieces too large. Anything over ten million counts as ten million |
| `same_placement_distance` | 5 | Two placements of a pair are the same if, with the lower-numbered fragment held still, no point of the other differs by more than this. Only `fresco_assemble` reads it |
| `seam_width` | 0 | How far a row stands its moved piece back from the closest fit, to leave room for the plaster that wore away. It's from 0 to `max_gap` |

### Choosing a seam width
The closest fit pushes two worn edges together, so a group that's glued that way has holes that are too small. Set `seam_width` to what a seam's two edges have lost between them, on average and leaving out chips. Edges that have each lost from 0 to 0.4 mm need 0.4, and clean breaks need 0. If you can't measure that, start at 0.3, and raise it while pieces aren't offered for their holes. Raise `max_gap` with it if need be.

A rough width will do for holes: on the worn ceiling below, each that was tried from 0.2 to 1 filled all 48. But too much is as untrue as too little. On such a ceiling, rows missed where their pieces really lay by 0.6 mm on average with a width of 0, by 0.3 with 0.4, and by 0.6 with 0.8.

- Choose it before you confirm rows. A confirmed row is laid out as it's given, and isn't widened again.
- A row is shifted, without turning, in the direction that opens its seams most evenly. An ordinary break opens by about the whole width, the sides of a notch by less, and a piece with seams all round it hardly moves. A group moves as one.
- A row goes only part of the way, or stays, if it would otherwise overlap too much somewhere. One that had to be drawn further apart than the width, to keep the allowance, stays as it is.
- A row's score, contact, color and stretches are the closest fit's. Its gap and overlap are for where it now lies.

## Carry on from the conservator's decisions
`fresco_assemble` also takes every row that has been confirmed or rejected so far. Here, the third piece touches each of the others too briefly to be found, until they're glued:
```cpp
#include <cstdio>
#include "trays.hpp"

int main() {
  Trays trays;
  for (const Outline &outline : {
           Outline{{0, 0}, {40, 0}, {44, 12}, {36, 25}, {40, 40}, {33, 43}, {30, 52}, {0, 60}},
           Outline{{140, 0}, {185, 0}, {185, 55}, {153, 51}, {145, 48}, {140, 40}, {136, 25}, {144, 12}},
           Outline{{240, 40}, {245, 48}, {253, 51}, {244, 70}, {230, 52}, {233, 43}},
       }) {
    trays.add(outline, std::vector<fresco_Color>(outline.size(), {200, 150, 60}), 12.0);
  }

  Decisions decisions;
  Round round = trays.assemble(fresco_default_settings(), decisions, 1);
  while (!round.joins.empty()) {
    const fresco_Join &best = round.joins[0];
    std::printf("Glue %d to %d along %.0f mm\n", int(best.moved.fragment), int(best.fixed.fragment),
                best.contact_length);
    decisions.confirmed.push_back(best);  // One that doesn't fit goes in decisions.rejected.
    round = trays.assemble(fresco_default_settings(), decisions, 1);
  }
  std::printf("Fragment 2 is in group %d\n", int(round.layout[2].group));
}
```
It prints `Glue 1 to 0 along 43 mm`, `Glue 2 to 1 along 35 mm` and `Fragment 2 is in group 0`.

- **The layout** gives each fragment its group, its placement there, and the largest area that it shares with another member. A group is named by its lowest fragment, which stays where it is.
- **A misfit,** for each confirmed row, is the furthest that any point of its moved fragment lies from where the row puts it. It's 0, but for rounding, unless the row is in a ring, whose error is spread over its joins. No confirmed row is refused for its misfit or its overlap, so look where those are greatest. The greatest misfit isn't always the wrong row's, so check the rows around it too. On a ceiling of 64 with one false row confirmed, it was a true row's for 26 of 542 false rows.
- The confirmed rows may be in any order.
- **A row** moves one whole group against another. Its contact, gap, color and score cover all the seams that this makes, and its overlap is the largest between any two of their fragments. It names the two with the longest seam, and can be confirmed as it stands. Two loose fragments get the first call's rows, less the rejected ones.
- Only a decided row's two fragments, in either order, and its placement are read. The call is refused if those are missing, the same or not finite, or if a confirmed row has a rejected one's placement. `fresco_describe` names the list and the row.
- Copy decided rows out of the table. A call whose outputs share memory with its inputs is stopped, which aborts the process outside `fresco_TRY`.

## What's proved
These hold for any input, as long as its pointers and sizes are true, and no output shares memory with another argument. They assume the claims of Stet's own library, and that a parallel loop gives a plain loop's result.

No proof says that a row is a true join, or that a true join gets a row. The search is [only tested](#whats-only-tested), and it misses some. Where a rule is "checked on every call", the library tests each row, and the proof is that no row escapes the test.

### Both calls
| Proved | Where the proof stops |
|-|-|
| No call panics, and `fresco_find_joins` and `fresco_assemble` always end | Time and memory have no proved limit. Running out of memory, or giving `fresco_describe` a problem that you made up and that isn't valid, still aborts the process unless the call is inside `fresco_TRY` |
| No fragment is matched with itself | |
| A row's fragments and edges exist, so you can index your arrays by them | That they're the edges which meet is only tested |
| No two rows have stretches that share an edge on both fragments | |
| A row's score, contact length and color difference, and the thicknesses of the two fragments that it names, keep the limits that you set | These are checked on every call. Working out the first three is only tested, and so is adding up a group's seams and naming the longest |
| Nothing is mirrored. Every placement is a rotation and a shift, and `fresco_place` uses the formula for those | Its rounding is only tested, and so is that a mirrored piece loses its joins |
| The rows are in order of score, ties are in order of the fragments' numbers, and a short table is the start of a longer one | |
| Standing a row back by `seam_width` changes only its placement, gap and overlap. A width of 0 stands no row back | How far it moves, which way, and its new gap are only tested. The proof is of that one step, so it doesn't say that two widths give the same list of joins |
| A refused call leaves every output as it was. Any other leaves the spare rows and entries as they were | |

### `fresco_find_joins`
| Proved | Where the proof stops |
|-|-|
| A row's overlap, measured on the whole outlines that you gave and with the placement that you get, is within the allowance | That's checked on every call. The measuring is only tested |
| Every two fragments of like thickness are searched. A join that's found and passes the checks is only dropped for a repeat that scores at least as much, or for lack of rows | That good joins pass the checks is only tested |
| A call is refused just when its arrays don't belong together, a setting that it reads is out of range or a fragment is flawed, and a good setting or fragment is never blamed | Each setting's range, which flaw is named, and whether an outline is too long, crosses itself or has no area are only tested |

### `fresco_assemble`
| Proved | Where the proof stops |
|-|-|
| A confirmed row's fragments are in one group. A group is named by its lowest fragment, which doesn't move | That nothing else is in the group is only tested, and so are the other placements, the layout's overlaps and the misfits |
| The layout and the misfits depend only on the fragments and the confirmed rows, so `seam_width` never changes them, and nor does the order of the rows | That a row in no ring has no misfit is only tested, and so is that one wrong row doesn't tangle the rest |
| No row joins a group to itself | |
| A row's overlap is within the allowance, and no fragment of one group overlaps a fragment of the other by more than that figure | That's checked on every call. Working out where the row puts each pair, skipping pairs that are far apart, and the measuring are only tested. So is that some pair overlaps by as much as the row says |
| No row puts two fragments in a rejected row's placement, even if it names other fragments of their groups | That's checked on every call. Working out where the row puts those two, and whether that's the same placement, are only tested |
| Each way of fitting two groups together appears once, unless both groups are loose fragments | That's checked on every call. Whether two ways are the same is only tested, and so is that the better row is kept, and that a rejected join displaces no other |
| A call is refused just when the first call would be, `same_placement_distance` is out of range, a row is flawed, a confirmed row has a rejected row's fragments and placement, or the layout or the misfits are too short. A good row is never blamed | The setting's range, which flaw is named, and whether two placements are the same are only tested |

It's only tested that this call searches every two groups, and that with no decisions it gives the first call's table.

## What's only tested
- **Whole rounds** on generated rubble and on simulated ceilings are checked with separate geometry, for each row's overlap and for rejected placements. On the rubble, so are the layout's overlaps, and that each way of fitting appears once.
- **A row's overlap and edges** are compared with geometry that shares nothing with the library's, on simulated ceilings and on generated rubble, which has slivers, rings, spurs and repeated points.
- **A row's gap** is compared with the distance between the outlines at the placement that it gives, on worn breaks with no chips. At the default spacing, they agree to within 0.08 mm, with no seam width and with one of 0.8.
- **A row's contact length, color difference and score** are tested on seams with known answers, and by scaling the pieces and the settings together.
- **Passing over chips** is tested with generated chips in either piece, whose walls slope, stand upright or are undercut.
- **Drawing apart by at most half of `max_gap`.** A type rules out any larger share, and tests check how far the piece really moves.
- **Standing back by up to `seam_width`** is tested on worn breaks, notches, holes, and pieces and groups that would run into each other. On generated rubble, the first call gives the same rows in the same order with a width as without, and none moves further than it.
- **The layout with wrong rows** is tested with generated rows that disagree wildly, and with each of a ceiling's false rows among its true ones.
- **Finding the true joins.** The search tries only each pair's most promising stretches, so it can miss some. It has been tried on simulated ceilings and on slabs with long straight sides, and not on real fragments. This is how many of a ceiling's n true joins were in the first n rows:

| Ceiling | Pieces | Found |
|-|-|-|
| Clean breaks | 100 | 261 of 261 |
| Wear up to 0.4 mm, and chips up to 3 mm deep | 500 | 1,384 of 1,411 |
| The same, with no overlap allowed | 100 | 257 of 261 |
| The same wear, all in one color | 100 | 222 of 261 |
| Wear up to 1 mm and chips up to 4 mm, with a `max_gap` of 2 | 100 | 216 of 261 |

On four cores, 500 pieces of about 90 by 60 mm take 6 seconds, and 900 take 19 seconds and under 150 MB. Pieces of one color give many false rows, most of them weak: the table for that ceiling of 100 has 3,900 rows.

### Nicks, steps and faded paint
hosts/cpp/breaks.cpp draws breaks between two pieces of one color, whose other sides are long and straight, and traces them from any corner and either way round. Its nicks are pointed or square, 1.5 to 3 mm deep, and in either piece. This is how many of 200 breaks got their true row at the default settings:

| Break | Width of the nicks | One nick | Two | Three |
|-|-|-|-|-|
| Irregular, 60 mm | 4 mm | 200 | 200 | 200 |
| The same, with one piece in a group | 4 mm | 200 | 200 | 200 |
| Irregular, 60 mm | 8 mm | 200 | 198 | 172 |
| Irregular, 40 mm | 4 mm | 200 | 198 | 191 |
| Dead straight, 60 mm | 4 mm | 43 | 0 | 0 |

So the search starts to miss once nicks take about a third of a break. It also misses a nicked break that's dead straight, which has no shape to show where along it the pieces meet.

- Straight breaks of 50 mm with one step of 2 to 6 mm all got their rows, 1,000 loose and 1,000 in a group. With a step of 1 to 2 mm, one was missed. Such a break scores little more than a straight one, so a false row between longer straight sides may outrank it.
- Fading one piece by up to half of `max_color_difference` lost none of the drawn breaks of 70 to 120 mm. A clean ceiling of 100 keeps all 261 joins with every other piece faded by a ΔE of about 7. A short break can still be marked down below `min_score`.

### Later rounds
Here every row of every table was tried, on ceilings of 100 pieces with 261 true joins and the default settings. A join is made once its two pieces are in one group, within 3 mm of how they lay. hosts/cpp/rounds.cpp prints these figures.

| Ceiling | Joins made by the first round | By later rounds | Rounds | Groups after the first, and the last |
|-|-|-|-|-|
| Wear up to 0.4 mm | 261, from 256 rows | 0 | 1 | 1, 1 |
| The same, all in one color | 261, from 246 rows | 0 | 1 | 1, 1 |
| Wear up to 1 mm | 259, from 191 rows | 0 | 1 | 1, 1 |
| Worn pieces of 45 by 30 mm | 78, from 56 rows | 183 more, from 57 rows | 4 | 47, 1 |
| Worn pieces of 36 by 24 mm | 13, from 13 rows | 237 more, from 87 rows | 6 | 87, 3 |

So with large pieces, the layout alone supplies the joins that the first table missed. Later rounds matter where seams are near `min_contact_length` or under it.

To measure holes, pieces were left out of a ceiling of 196, and the first call's true rows were confirmed for the rest. This is how often a piece's best row put it in its hole:

| Ceiling | `overlap_allowance` | `seam_width` | Found |
|-|-|-|-|
| Clean breaks | 5 | 0 | 48 of 48 |
| Wear up to 0.4 mm | 5 | 0 | 38 of 48 |
| The same | 10 | 0 | 46 of 48 |
| The same | 5 | 0.4 | 48 of 48 |
| Wear up to 1 mm, with a `max_gap` of 2 | 5 | 0 | 15 of 48 |
| The same | 30 | 0 | 48 of 48 |
| The same | 5 | 1 | 48 of 48 |

With no seam width, each confirmed row closes the gap that wear left, so a worn group's holes come out a little too small. If such rows are already confirmed, raise the allowance to fill them. A long strip with no rings also bends, and may then not fit its neighbor, so confirm the rows that close rings too.

On four cores, 500 worn pieces take 9 seconds in 260 groups, 1.5 in five, and 0.3 in one, where the worst misfit is 1.2 mm. All in one color, they take 35 seconds in pairs, against 19 for the first call. The slowest case that was tried, at about 40 seconds, was two groups of 250 that interlock across the whole ceiling.
