# fresco
A library, called from C++, that proposes joins between the fragments of a broken fresco. You give it each fragment's outline, edge colors and thickness. It resamples the outlines, finds stretches that turn in opposite ways, fits a rotation and a shift across any chips, and fills your table with the best joins first.

## Build it
    stet build --lib c fresco.stet -o dist/c
    c++ -std=c++20 -O2 -fvisibility=hidden -iquote dist/c hosts/cpp/workstation.cpp dist/c/libfresco.a -pthread -o dist/workstation
    dist/workstation

That caller breaks a simulated ceiling into six pieces and prints their joins, each marked true or false by where its pieces really lay.

## Call it
`fresco_find_joins` takes packed arrays, settings and a table that you own. dist/c/fresco.h explains every field, and hosts/cpp/trays.hpp is a small wrapper that does the packing. Build this as above, adding `-iquote hosts/cpp`:
```cpp
#include <cstdio>
#include "trays.hpp"

int main() {
  const std::vector<fresco_Color> ochre(6, {200, 150, 60});  // One for each point.
  Trays trays;
  trays.add({{0, 0}, {60, 0}, {60, 20}, {35, 28}, {20, 15}, {0, 20}}, ochre, 12.0);
  trays.add({{100, 20}, {120, 15}, {135, 28}, {160, 20}, {140, 45}, {120, 45}}, ochre, 12.5);

  for (const fresco_Join &join : trays.find_joins(fresco_default_settings(), 1)) {
    std::printf("Move fragment %d by %.0f mm\n", int(join.moved.fragment), join.placement.shift.x);
  }
}
```
It prints `Move fragment 1 by -100 mm`.

- Lengths are in millimeters. Outlines in meters would pass for crumbs, and give an empty table.
- Trace outlines to within about a quarter of a millimeter. With pixels of 1 mm, most joins were missed.
- Every outline is seen from the painted side, with the same axes, and may run either way round.
- A join rotates the moved fragment's points about the origin, and then shifts them. `fresco_place` does that to one point.
- Bad input, such as a NaN or an outline that crosses itself, fails the whole call. `fresco_describe` says which fragment or setting it was, and why.
- A call keeps no state, and uses every core. Several threads may call at once, each with its own table.

| Setting | Default | Meaning |
|-|-|-|
| `sample_spacing` | 1 | The step between samples. Halving it takes up to four times as long. On worn edges, 0.5 found the most joins, and 0.25 or less found fewer, as the turns drown in the camera's noise |
| `overlap_allowance` | 5 | The most area that two joined pieces may share, in mm² |
| `max_gap` | 1 | The widest gap that counts as contact. Raise it for badly worn edges |
| `max_chip_length` | 15 | The longest chip that a seam may pass over, in either piece, measured in a straight line |
| `min_contact_length` | 25 | The least contact that a join needs |
| `max_color_difference` | 20 | The most that the paint may differ on average, as a CIE 1976 ΔE. The search can miss a gentle break whose paint differs by over half of this, so raise it for faded or sooty pieces |
| `max_thickness_difference` | 3 | The most that two thicknesses may differ |
| `min_score` | 12 | The lowest score that's proposed. A score is the contact length, marked down for gaps, color and straightness |
| `max_samples` | 20,000 | The most samples that an outline may need, which catches units that make the pieces too large. Anything over ten million counts as ten million |

## What's proved
These hold for any input, as long as its pointers and sizes are true. They assume the claims of Stet's own library, and that a parallel loop gives a plain loop's result.

| Proved | Where the proof stops |
|-|-|
| No call panics, and `fresco_find_joins` always ends | Time and memory have no proved limit. Running out of memory, or giving `fresco_describe` a problem that you made up and that isn't valid, still aborts the process unless the call is inside `fresco_TRY` |
| No fragment is matched with itself | |
| A row's fragments and edges exist, so you can index your arrays by them | That they're the edges which meet is only tested |
| No two rows have stretches that share an edge on both fragments | |
| A row's overlap, measured on the whole outlines that you gave and with the placement that you get, is within the allowance | That's checked on every call, and the proof is that no row escapes the check. The measuring is only tested |
| A row's score, contact length and color difference, and its fragments' thicknesses, keep the limits that you set | These are checked on every call too. Working out the first three is only tested |
| `fresco_place` uses the formula for a rotation and a shift, which can't mirror | Its rounding is only tested, and so is that a mirrored piece loses its joins |
| The rows are in order of score, ties are in order of the fragments' numbers, and a short table is the start of a longer one | |
| Every two fragments of like thickness are searched. A join that passes the checks is only dropped for a repeat that scores at least as much, or for lack of rows | What the search finds, and that good joins pass the checks, are only tested |
| A call is refused just when its arrays don't belong together, a setting is out of range or a fragment is flawed, and a good setting or fragment is never blamed | Each setting's range, which flaw is named, and whether an outline is too long, crosses itself or has no area are only tested |
| A refused call leaves the table as it was, and any other changes only the rows that it counts | |

## What's only tested
- **A row's overlap and edges** are compared with geometry that shares nothing with the library's, on simulated ceilings and on generated rubble, which has slivers, rings, spurs and repeated points.
- **A row's gap** is compared with the distance between the outlines at the placement that it gives, on worn breaks with no chips. At the default spacing, they agree to within 0.08 mm.
- **A row's contact length, color difference and score** are tested on seams with known answers, and by scaling the pieces and the settings together.
- **Passing over chips** is tested with generated chips in either piece, whose walls slope, stand upright or are undercut.
- **Drawing apart by at most half of `max_gap`.** A type rules out any larger share, and tests check how far the piece really moves.
- **Finding the true joins.** The search tries only each pair's most promising stretches, so it can miss some. It has been tried on simulated ceilings and on slabs with long straight sides, and not on real fragments. This is how many of a ceiling's n true joins were in the first n rows:

| Ceiling | Pieces | Found |
|-|-|-|
| Clean breaks | 100 | 261 of 261 |
| Wear up to 0.4 mm, and chips up to 3 mm deep | 500 | 1,379 of 1,411 |
| The same, with no overlap allowed | 100 | 257 of 261 |
| The same wear, all in one color | 100 | 215 of 261 |
| Wear up to 1 mm and chips up to 4 mm, with a `max_gap` of 2 | 100 | 222 of 261 |

On four cores, 500 pieces of about 90 by 60 mm take 6 seconds, and 900 take 18 seconds and under 100 MB.
