# Measurements
These figures say how well the search does, and how long it takes. They come from simulated ceilings and drawn breaks, and not from real fragments. `stet test --scripts -v` prints most of them. [README.md](README.md#limits) says what they mean for a user.

## The first call
hosts/cpp/tests.cpp counts how many of a ceiling's n true joins are in the first n rows:

| Ceiling | Pieces | Found |
|-|-|-|
| Clean breaks | 100 | 261 of 261 |
| Wear up to 0.4 mm, and chips up to 3 mm deep | 500 | 1,384 of 1,411 |
| The same, with no overlap allowed | 100 | 257 of 261 |
| The same wear, all in one color | 100 | 222 of 261 |
| Wear up to 1 mm and chips up to 4 mm, with a `max_gap` of 2 | 100 | 216 of 261 |

On four cores, 500 pieces of about 90 by 60 mm take 6 seconds, and 900 take 19 seconds and under 150 MB. Pieces of one color give many false rows, most of them weak: the table for that ceiling of 100 has 3,900 rows.

## Nicks, steps and faded paint
hosts/cpp/breaks.cpp draws breaks between two pieces of one color, whose other sides are long and straight, and traces them from any corner and either way round. Its nicks are pointed or square, 1.5 to 3 mm deep, and in either piece. This is how many of 200 breaks got their true row at the default settings:

| Break | Width of the nicks | One nick | Two | Three |
|-|-|-|-|-|
| Irregular, 60 mm | 4 mm | 200 | 200 | 200 |
| The same, with one piece in a group | 4 mm | 200 | 200 | 200 |
| Irregular, 60 mm | 8 mm | 200 | 198 | 172 |
| Irregular, 40 mm | 4 mm | 200 | 198 | 191 |
| Dead straight, 60 mm | 4 mm | 43 | 0 | 0 |

- Straight breaks of 50 mm with one step of 2 to 6 mm all got their rows, 1,000 loose and 1,000 in a group. With a step of 1 to 2 mm, one was missed. Such a break scores little more than a straight one, so a false row between longer straight sides may outrank it.
- Fading one piece by up to half of `max_color_difference` lost none of the drawn breaks of 70 to 120 mm. A clean ceiling of 100 keeps all 261 joins with every other piece faded by a ΔE of about 7. A short break can still be marked down below `min_score`.

## Later rounds
Here every row of every table was tried, on ceilings of 100 pieces with 261 true joins and the default settings. A join is made once its two pieces are in one group, within 3 mm of how they lay. hosts/cpp/rounds.cpp prints these figures.

| Ceiling | Joins made by the first round | By later rounds | Rounds | Groups after the first, and the last |
|-|-|-|-|-|
| Wear up to 0.4 mm | 261, from 256 rows | 0 | 1 | 1, 1 |
| The same, all in one color | 261, from 246 rows | 0 | 1 | 1, 1 |
| Wear up to 1 mm | 259, from 191 rows | 0 | 1 | 1, 1 |
| Worn pieces of 45 by 30 mm | 78, from 56 rows | 183 more, from 57 rows | 4 | 47, 1 |
| Worn pieces of 36 by 24 mm | 13, from 13 rows | 237 more, from 87 rows | 6 | 87, 3 |

So with large pieces, the layout alone supplies the joins that the first table missed. Later rounds matter where seams are near `min_contact_length` or under it.

To measure holes, pieces were left out of a ceiling of 196, and the first call's true rows were confirmed for the rest. This is how often a piece's best row put it in its hole:

| Ceiling | `overlap_allowance` | `seam_width` | Found |
|-|-|-|-|
| Clean breaks | 5 | 0 | 48 of 48 |
| Wear up to 0.4 mm | 5 | 0 | 38 of 48 |
| The same | 10 | 0 | 46 of 48 |
| The same | 5 | 0.4 | 48 of 48 |
| Wear up to 1 mm, with a `max_gap` of 2 | 5 | 0 | 15 of 48 |
| The same | 30 | 0 | 48 of 48 |
| The same | 5 | 1 | 48 of 48 |

On four cores, 500 worn pieces take 9 seconds in 260 groups, 1.5 in five, and 0.3 in one, where the worst misfit is 1.2 mm. All in one color, they take 35 seconds in pairs, against 19 for the first call. The slowest case that was tried, at about 40 seconds, was two groups of 250 that interlock across the whole ceiling.

## Seam widths
On the worn ceiling above, each width that was tried from 0.2 to 1 filled all 48 holes. On such a ceiling, rows missed where their pieces really lay by 0.6 mm on average with a width of 0, by 0.3 with 0.4, and by 0.6 with 0.8. hosts/cpp/width.cpp prints those three.

## Wrong rows
On a ceiling of 64 with one false row confirmed, the greatest misfit was a true row's for 26 of 542 false rows. hosts/cpp/wrong_rows.cpp counts them.

## Tracing and sampling
With outlines traced in pixels of 1 mm, most joins were missed. On worn edges, a `sample_spacing` of 0.5 found the most joins, and 0.25 or less found fewer, as the turns drown in the camera's noise.
