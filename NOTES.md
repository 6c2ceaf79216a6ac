# Notes

## Open questions
None.

## Rules that must always hold
1. No proposed join makes any fragment of one group overlap any fragment of the other by more than the allowance, at the seam or anywhere else. A loose fragment is a group of one.
2. Nothing is mirrored, in the table or the layout.
3. Each pair of edge stretches appears at most once, in either order. So does each way of fitting two groups together, unless both are loose fragments.
4. No fragment is matched with itself, and no group is joined to itself.
5. The best joins come first, and a short table loses only the worst.
6. Bad measurements and bad decisions are refused with a reason, and every output is left as it was.
7. Pieces that broke apart are found again, however they lie on the tray, and even if their edges have crumbled a little or have small nicks or steps. The search misses some, and README.md says how many.
8. A row names edges that its outlines have, and keeps the limits on thickness, contact length, color and score. Between groups, the last three apply to the totals of the seams whose fragments are alike in thickness.
9. No input makes a call panic or go on forever.
10. A rejected join never comes back: no row puts any two fragments, named or not, in the same placement as a rejected row does.
11. The conservator's word stands. A confirmed row's fragments are in one group, whatever its overlap or misfit, and a group's lowest fragment names it and doesn't move.
12. With no decisions, the second call's table is exactly the first call's.
13. With a seam width of 0, no row is stood back.
14. The seam width never changes the layout or the misfits of the same confirmed rows.
15. The order of the confirmed rows never changes the layout or any row's misfit.
16. A confirmed row that's in no ring has a misfit of 0, but for rounding, whatever else is confirmed.

## Other rules
- The search finds a break as readily in paint that differs by up to half of `max_color_difference` as in matching paint. Only its score is marked down, which may take it under `min_score`.
- The overlap allowance is an area, so a thin spike may reach further into its neighbor than a broad edge may.
- Two joins are repeats if they share an edge on both fragments. So a stretch may appear with several rival partners, and a false join that scores more can displace a true one that it barely overlaps, until it's rejected.
- Thickness only filters, and doesn't change a score.
- In a join, the fragment with the lower number stays fixed, and the rotation is from -pi to pi.
- Two loose fragments keep the first call's rows, less the rejected ones, whatever else has been decided. So they may be listed twice in one placement, once for each stretch where they meet. Their seams are only added up once either is in a larger group.
- A row's stretches leave out the last sample at each end of the seam, so joins on the two sides of a corner aren't taken for repeats.
- Of two joins for the same pair of stretches, the one with the higher score is kept.
- Joins that tie are in order of the moved fragment's number, and then the fixed one's. The table is the same on any number of cores.
- If the closest fit overlaps too much, the pieces are drawn apart by up to half of `max_gap`, and the join is dropped if that isn't enough, even if a wider `seam_width` would have cleared it. Its score, contact and stretches are the closest fit's, while its placement, gap and overlap are the final ones.
- A row then stands back from its closest fit by up to `seam_width`, which is from 0 to `max_gap`. It's the shift that opens every contact most evenly, with no turn, so no point of a piece or a group moves further than the width. Its score, contact, color and stretches are still the closest fit's.
- If standing back would overlap too much somewhere, a row goes three quarters, a half or a quarter of the way, or else stays as it was. So the overlap rule outranks the width, and costs no row. A row that's already drawn apart as far as it would stand back also stays as it was.
- Rejections and repeats are judged where a row finally lies. So changing the width by more than `same_placement_distance` may bring a rejected pair back, in what counts as a new placement.
- An overlap is rounded to a square micrometer, so pieces that only touch keep an allowance of 0.
- A chip's length is the straight line from where contact was lost to the chip's furthest point, whichever piece it's in. So a narrow crack that's deeper than `max_chip_length` may end a seam too.
- A straight seam earns half of its score. So two long sawn edges of one color may still outrank a short true break.
- Each join is judged alone, and two rows may contradict each other.
- An outline may repeat a point or touch itself. One with fewer than three points or no area is refused, as is a thickness that isn't over 0.
- Contact is counted along the moved fragment's outline. A spur that's traced several times counts once.
- A crumb with six samples or fewer is accepted, and joins nothing.
- Gaps are measured between samples, so even a clean break shows one of up to about a twentieth of `sample_spacing`.
- The first call doesn't read `same_placement_distance`, even to check it, so a caller that leaves it at 0 still works.
- A ring's error is spread by least squares over its joins. So one wrong row also gives a misfit to the rows that share a ring with it, but to no others, and a row that's confirmed twice counts twice.
- The second call is refused if the layout has fewer entries than there are fragments, or the misfits fewer than there are confirmed rows. Spare entries are left as they were.
- Groups that overlap too much are drawn apart along all their seams at once, and no contact moves by more than half of `max_gap`. A seam between unlike thicknesses still steers the fit and the standing back, though it's in no total.
- A seam needs three samples to count toward a total. One sample at a junction may be counted in both of its seams.
- Of two rows that fit two groups together in the same way, the one with the higher score is kept. They're the same way if either puts the other's two fragments in the same placement.
- A confirmed shift may be any finite number. One so large that the layout's sums overflow gives placements and misfits that aren't finite, but never such a row.
