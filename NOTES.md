# Notes

## Rules that must always hold
1. No proposed join makes any fragment of one group overlap any fragment of the other by more than the allowance, at the seam or anywhere else. A loose fragment is a group of one.
2. Nothing is mirrored, in the table or the layout.
3. Each pair of edge stretches appears at most once, in either order. So does each way of fitting two groups together, unless both are loose fragments.
4. No fragment is matched with itself, and no group is joined to itself.
5. The best joins come first, and a short table loses only the worst.
6. Bad measurements and bad decisions are refused with a reason, and every output is left as it was.
7. Pieces that broke apart are found again, however they lie on the tray, and even if their edges have crumbled a little or have small nicks or steps. The search misses some, and README.md says which.
8. A row names edges that its outlines have, and keeps the limits on thickness, contact length, color and score. Between groups, the last three apply to the totals of the seams whose fragments are alike in thickness.
9. No input makes a call panic or go on forever.
10. A rejected join never comes back: no row puts any two fragments, named or not, in the same placement as a rejected row does.
11. The conservator's word stands. A confirmed row's fragments are in one group, whatever its overlap or misfit, and a group's lowest fragment names it and doesn't move.
12. Two loose fragments are compared just as in the first call, apart from their rejected joins, whatever else has been decided. So with no decisions, the second call's table is exactly the first call's.
13. The layout and the misfits depend only on the fragments and the confirmed rows. Neither the seam width nor the order of those rows changes them.
14. A confirmed row that's in no ring has a misfit of 0, but for rounding, whatever else is confirmed.

## Other rules
### Fragments
- An outline may repeat a point or touch itself. One with fewer than three points or no area is refused, as is a thickness that isn't over 0.
- A crumb with six samples or fewer is accepted, and joins nothing.
- Thickness only filters, and doesn't change a score. Between groups, a seam between unlike thicknesses still steers the fit and the standing back, though it's in no total.

### A row's figures
- The fragment with the lower number stays fixed, and the rotation is from -pi to pi.
- Contact is counted along the moved fragment's outline, and a spur that's traced several times counts once. A seam needs three samples to count toward a total, and one sample at a junction may be counted in both of its seams.
- A chip's length is the straight line from where contact was lost to the chip's furthest point. So a narrow crack that's deeper than `max_chip_length` may end a seam too.
- Gaps are measured between samples, so even a clean break shows one of up to about a twentieth of `sample_spacing`.
- An overlap is rounded to a square micrometer, so pieces that only touch keep an allowance of 0.

### Where a row lies
A row starts at its closest fit, and may move back from it in two steps. Its score, contact, color and stretches are the closest fit's. Its gap and overlap, and whether it's rejected or a repeat, are judged where it finally lies.
1. If it overlaps too much, it's drawn apart along all its seams at once, and no contact moves by more than half of `max_gap`. If that isn't enough, it's dropped, even if a wider `seam_width` would have cleared it.
2. It then stands back from the closest fit by up to `seam_width`, if that takes it further. No point moves by more than the width, so a width of 0 changes nothing. Where it would overlap too much, it goes three quarters, a half or a quarter of the way, or else stays. So the width costs no row.

### The table
- Two joins are repeats if they share an edge on both fragments. Two rows fit their groups together in the same way if either puts the other's two fragments in the same placement. In both cases, the one with the higher score is kept. So a false join can displace a true one that it barely overlaps, until it's rejected.
- A row's stretches leave out the last sample at each end of the seam, so joins on the two sides of a corner aren't taken for repeats.
- Two loose fragments may be listed twice in one placement, once for each stretch where they meet. Their seams are only added up once either is in a larger group.
- The table is the same on any number of cores.

### The layout
- A ring's error is spread by least squares over its joins. So one wrong row also gives a misfit to the rows that share a ring with it, but to no others, and a row that's confirmed twice counts twice.
- A confirmed shift may be any finite number. One so large that the layout's sums overflow gives placements and misfits that aren't finite, but never such a row.
