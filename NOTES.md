# Notes

## Open questions
- **Is the overlap allowance an area or a depth?** It's taken as an area, in mm², that the two whole outlines share. So a thin spike may reach further into its neighbor than a broad edge may.
- **When are two pairs of stretches the same pair?** Here, when they share an edge on both fragments. So one stretch may still appear with several rival partners, and two fragments may appear again along other stretches.
- **What is thickness for?** It's taken as one number for each fragment, and pieces that differ by more than a setting aren't compared. If backs have flaked off, set that to infinity.

## Rules that must always hold
1. No proposed join makes two pieces overlap by more than the allowance, at the seam or anywhere else.
2. No proposed join needs a piece to be mirrored.
3. Each pair of edge stretches appears at most once, in either order.
4. No fragment is matched with itself.
5. The best joins come first, and a short table loses only the worst.
6. Bad measurements are refused with a reason, and the table is left as it was.
7. Pieces that broke apart are found again, however they lie on the tray, and even if their edges have crumbled a little.
