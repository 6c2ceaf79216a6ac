# Reviews

## 2027-01-08, at 57b3c1d
I called the built library from C++. Settings are the defaults unless they're given. Hand-drawn pieces are 12 mm thick and of one color, (200, 150, 60). `Ceiling` is the one in hosts/cpp/ceiling.hpp, and rows are numbered from 0.

### Bugs, worst first
**1. A perfect break with a small step is missed, depending on where its tracing starts. Confirming a join on another side can lose it too.**
- A is (0,0) (25,0) (23,3) (50,3) (43,-28) (13,-44).
- B is (0,0) (25,0) (23,3) (50,3) (33,55) (4,35).
- C is (43,-28) (13,-44) (16,-69) (48,-48). It fits A's far side, and is nowhere near B.

A and B fit exactly as they lie, and the first call's best row says so: 53 mm of contact, no gap, no overlap, and a score of 48.7.
- Give `find_joins` A, and the same B traced as (25,0) (0,0) (4,35) (33,55) (50,3) (23,3). That row should still come first, since an outline may run either way round (README.md, and NOTES.md's rule 7). The table has four false rows, and not the true one. Rejecting every row doesn't bring it out, nor does a `min_score` of 0 with an allowance of 100. A spacing of 0.5 does. Of the 144 ways to trace the two from a corner, 36 miss it.
- Give `assemble` A, B and C as listed above, and confirm fixed 0, moved 2, with no rotation or shift. The A–B row should still come first, as C neither touches nor blocks B. It's gone, and there are 13 false rows. This loses it in 44 of the 108 tracings where the first call finds it.

With the break (0,0) (20,0) (20,3) (40,3), which has a square step, the first call always found it, and the second lost it in 6 of 144. NOTES.md allows for some misses, but README.md counts none on clean breaks.

**2. With one wrong row confirmed, a true row that's in no ring gets a large misfit.** Take the first call's table for `Ceiling(6, 6, 14, {.is_plain = true})`. Confirm its first 45 true rows, and then its row 160, a false one for fragments 13 and 34. Confirmed row 41 joins 32 to 33, and is the only one that names 32. So its misfit should be 0: README.md says "It's 0, but for rounding, unless the row is in a ring". It's 13.4 mm, so the layout moves a piece off a good join, and the conservator is sent to check it. Each of nine ceilings had such a case, with the worst from 1 to 13 mm. With true rows chosen at random and one false one, about 1 in 100 calls had such a misfit over 0.1 mm.

**3. With one wrong row confirmed, the order of the list can wreck the layout.** Take the first call's table for `Ceiling(8, 8, 14, {.is_plain = true})`. Confirm its 146 true rows, and its row 485, a false one for fragments 25 and 50. NOTES.md says that the error is spread by least squares, so the same rows should give the same fit in any order. With the false row last, 13 misfits are over 20 mm, and their squares add up to 54,000 over all the rows. With it first, 99 are, and the sum is 349,000. With row 693 (4 and 23) in its place, the false row has the greatest misfit when it's last, but only the ninth greatest when it's first, so README.md's "look where those are greatest" leads to eight true rows. For 7 of the table's 576 false rows, coming first made the sum over half as large again.

### For the owner to decide
- **A wide seam rescues no join** (NOTES.md's open question). On README.md's badly worn ceiling of 100, with a `max_gap` of 1, a width of 1 and an allowance of 0, 88 true joins are listed. Another 97 are dropped, though they overlap nothing once they're stood back. At the default allowance, none is lost this way.
- **A small hook turns most of the width into a slide.** On the break (0,0) (50,0) (42,5) (100,5), a width of 0.8 shifts the piece by (-0.71, 0.37). So the seam opens by under half of the width. The ticket allows "up to" the width, but also says that an ordinary break opens by about the whole width.
- **Standing back can make an overlap.** On the clean dovetail (0,0) (30,0) (26,10) (49,10) (45,0) (80,0), the overlap goes from 0 to 2.8 mm² at a width of 0.4, and to 4.1 at 0.8. That's within the allowance.
- **Changing the width can bring a rejected join back,** as NOTES.md says. With the ticket's A and B and a `same_placement_distance` of 0.5, a row that's rejected at a width of 0 heads the table at 0.8.
- **Confirmed rows may add up to a rejected placement, with no warning.** Confirming 0–1 and 1–2 so that 0 and 2 lie just as a rejected row has them is accepted, with misfits of 0.
- **The greatest misfit isn't always the wrong row's,** in any order. It wasn't in about 8 in 100 trials, on ceilings of 64 with every true row that was found and one false one.

### What else I tried
- 1,680 clean breaks with known answers, from 40 to 1,200 mm long, both loose and in a group. Besides bug 1, the misses were mostly among regular waves, nearly straight arcs of over a meter, and rough breaks of 40 mm.
- Ceilings traced in pixels of 0.05 to 0.5 mm, with the first point repeated, far from the origin, and scaled up, and 17 changes of one setting each. Nothing was wrongly refused, and nothing panicked.
- Widths of 0.3 and 1 against 0, on four ceilings at four stages of gluing. The same rows came out with the same scores and stretches, no gap shrank, and separate geometry agreed with the overlaps.
- A width of 0 against the build from before the ticket, and one core against four. Both calls gave the same bytes on three ceilings.
- Size and ties: 200 identical tiles took 4 and 6 seconds in the two calls, and a break of 6.5 m took 0.4 and 9. 500 pieces of one color with 26,000 rejected rows took 53.

## 2027-01-08, at e456f6a
I looked where the review above didn't: chips, faded paint, thickness, holes, large groups and threads. Its conventions apply here too. The code hasn't changed since, so its three bugs are still open.

### Bugs, worst first
**4. One or two small nicks hide a long break that otherwise fits exactly.**
- A is (0,0) (20,4) (22,1) (24,4) (40,4) (42,1) (44,4) (64,0) (53,-40) (13,-54).
- B is (0,0) (20,4) (44,4) (64,0) (43,65) (4,55).

They fit as they lie, but for two nicks in A that are 4 mm wide and 3 deep. That row should come first: SPEC.md allows for crumbled edges, the nicks are far under `max_chip_length`, and over 55 mm of contact is left. Without the nicks it does come first, with a score of 45.3, and so it does with them at a spacing of 0.5, with 44.5. At the default spacing, `find_joins` gives five false rows and not the true one. Unlike bug 1, it's missed in all 480 ways of numbering the two and tracing them from a corner. Rejecting every row doesn't bring it out, nor does a `min_score` of 0 with an allowance of 100.

One nick can be enough. (0,0) (28,7) (30,5) (32,7) (60,0) (53,-40) (13,-54) never meets (0,0) (28,7) (32,7) (60,0) (43,65) (4,55), in 336 ways.

NOTES.md allows for some misses, but README.md's counts are for at most one chip in each edge of a seam. I drew 200 irregular breaks of 60 mm for each count of nicks below, all 4 mm wide and 1.5 to 3 deep. These were missed:

| Pieces | No nick | One | Two | Three |
|-|-|-|-|-|
| One color, with straight other sides | 0 | 11 | 198 | 200 |
| One color, with irregular other sides | 0 | 0 | 16 | 189 |
| Paint that varies quickly | 0 | 0 | 0 | 0 |

A spacing of 0.5 missed none. With up to three nicks to a seam, a clean ceiling of 100 got rows for 247 of its 261 joins, and for 200 in one color.

**5. Paint that differs by well under half of `max_color_difference` hides a clean break.** README.md warns only of paint that differs "by over half" of it, which is 10.
- A is (0,0) (100,0) (93,-40) (13,-54), in the usual color.
- B is (0,0) (100,0) (83,65) (4,55), in (195, 138, 60), which is a ΔE of 6.9 away.

They fit as they lie, so there should be a row with 99 mm of contact and a score of about 33. The table is empty. With B in (176, 128, 38), which is further away at 8.4, that row comes first, and scores 28.9. Misses began at a ΔE of 5.4.

It isn't only straight breaks. `Ceiling(10, 10, 3, {0, 0, 0})` gets rows for all 261 joins. Take 5 from the red and 12 from the green of each odd-numbered piece, and it loses 20. With a limit of 100 they're found, and 14 of them differ by under 10. One is fragments 77 and 78, with 66 mm of contact and a ΔE of 7.7.

**6. Thicknesses that differ by just the limit are compared or not, by luck of rounding.** Give the ticket's A and B thicknesses of 13.1 and 16.1. They differ by 3, which is "the most that two thicknesses may differ", so they should get their four rows, as 12.1 and 15.1 do, and 13 and 16. Both calls give an empty table. It happens to 14 of the 251 such pairs from 5.0 to 30.0, in tenths of a millimeter. It's slight, but calipers give just such numbers.

### For the owner to decide
- **Two well-glued halves may get no row at all.** On `Ceiling(10, 6, 11)`, confirm the first call's 127 true rows within fragments 0 to 29 and within 30 to 59. The halves meet along 820 mm, and the first call had 19 true rows across, but the table is empty. A seam width of 0.4 doesn't help, and an allowance of 10 does. Of 24 such ceilings, it happened on one with no width and on two with 0.4. README.md warns only of holes, and of strips with no rings.
- **An allowance of 0 fills no hole, even a perfect one.** With 16 pieces left out of `Ceiling(9, 9, 2, {0, 0, 0})` and the rest confirmed just as they lay, none was offered for its hole, though each fits with no overlap. An allowance of 0.5 offered all 16. README.md shows only that 0 costs the first call little.
- **A thin spike may go 19 mm into its neighbor,** since the allowance is an area, as NOTES.md says. Add (145,24.8) (145.25,6) (145.5,24.64) after the point (135,28) of the ticket's B, and its join with A still comes first, with an overlap of 4.9 mm².
- **One tiny loop in one outline refuses the whole call,** as README.md says, and the message names the fragment but not the place. (0,0) (30,0) (30.1,0.1) (30.1,-0.1) (30,0.05) (60,0) (30,40) does it, with a loop 0.2 mm across. That would be hard to find in a camera's tracing.

### What else I tried
- 2,172 clean breaks of 30 to 120 mm, in both orders, with a partner of like size or eight times as wide. The 28 misses were all at 40 mm or under, and every contact that was found was at least 85% of its break.
- 339 clean plugs from 12 to 400 mm across, in a group's hole and in one piece's bay. One of the smallest didn't head the table for its hole.
- Partly glued ceilings, clean and worn, under nine choices of settings. The second call lost at most one in about 200 of the first call's true joins, but for 11 or 12 at an allowance of 0. Rejecting every false row on six ceilings cost none of 893 true joins.
- Sixteen threads making both calls at once, and a call after a `fork`, gave the same bytes as one caller. Memory didn't grow over 3,000 calls. No fragments, and a table of no rows, are accepted.
- Tracing 32 times as finely took 7 times as long. Two slabs 2 m across took 1 and 5 seconds in the two calls, and two near `max_samples` took 3 and 31.
