# Notes

## Open questions
- **Are many pieces unevenly faded or sooty?** The search favors close colors, and can miss a join that keeps every limit: a perfect but gentle 150 mm break with a ΔE of 16.5 is missed at a `max_color_difference` of 20, and found at 30. Weighing color less in the search found a fifth more joins on faded ceilings, but 1 to 6% fewer on other worn ones, and was slower. So it's tuned for pieces that have faded alike.
- **Is the overlap allowance an area or a depth?** It's taken as an area, in mm², that the two whole outlines share. So a thin spike may reach further into its neighbor than a broad edge may.
- **When are two pairs of stretches the same pair?** Here, when they share an edge on both fragments. So one stretch may still appear with several rival partners, and two fragments may appear again along other stretches. One shared edge is enough, so a false join that scores more can displace a true one that it barely overlaps. The alternative is to ask for most of both stretches, and list more near repeats.
- **What is thickness for?** It's taken as one number for each fragment, and pieces that differ by more than a setting aren't compared. If backs have flaked off, set that to infinity.

## Rules that must always hold
1. No proposed join makes two pieces overlap by more than the allowance, at the seam or anywhere else.
2. No proposed join needs a piece to be mirrored.
3. Each pair of edge stretches appears at most once, in either order.
4. No fragment is matched with itself.
5. The best joins come first, and a short table loses only the worst.
6. Bad measurements are refused with a reason, and the table is left as it was.
7. Pieces that broke apart are found again, however they lie on the tray, and even if their edges have crumbled a little. The search misses some, and README.md says how many.
8. A row names edges that its outlines have, and keeps the limits on thickness, contact length, color and score.
9. No input makes a call panic or go on forever.

## Other rules
- In a join, the fragment with the lower number stays fixed, and the rotation is from -pi to pi.
- A row's stretches leave out the last sample at each end of the seam, so joins on the two sides of a corner aren't taken for repeats.
- Of two joins for the same pair of stretches, the one with the higher score is kept.
- Joins that tie are in order of the moved fragment's number, and then the fixed one's. The table is the same on any number of cores.
- If the closest fit overlaps too much, the pieces are drawn apart by up to half of `max_gap`, and the join is dropped if that isn't enough. Its score, contact and stretches are the closest fit's, while its placement, gap and overlap are the final ones.
- An overlap is rounded to a square micrometer, so pieces that only touch keep an allowance of 0.
- A chip's length is the straight line from where contact was lost to the chip's furthest point, whichever piece it's in. So a narrow crack that's deeper than `max_chip_length` may end a seam too.
- A straight seam earns half of its score. So two long sawn edges of one color may still outrank a short true break.
- Each join is judged alone, and two rows may contradict each other.
- An outline may repeat a point or touch itself. One with fewer than three points or no area is refused, as is a thickness that isn't over 0.
- Contact is counted along the moved fragment's outline. A spur that's traced several times counts once.
- A crumb with six samples or fewer is accepted, and joins nothing.
- Gaps are measured between samples, so even a clean break shows one of up to about a twentieth of `sample_spacing`.
