# Reviews

## 2027-01-07, after marks
I called the release build from C++. Tolerances are the defaults unless they're given.

**Tried:**
- About 50,000 exact lattice patterns, on plain and notched sheets, with fixed, open and leaning
  creases and 200,000 marks. A separate solver judged the verdict, the reversals, the order and the
  mark, and found nothing wrong. About 60,000 more had their points nudged.
- Sheets that were really folded at random angles, also cut to jagged outlines, drawn in pieces,
  rounded, and checked again with their listed stretches fixed or with a finer `join`.
- Every face and side of the ticket's Miura fold, which took 0.03 s at most. Marks on maps, strips,
  fans, Yoshimura folds and box-pleating grids, and marks that are huge, infinite or just by `join`.

### Bugs
**1. A sheet that folds in two simple steps is called impossible.**
- Input: the sheet (146, 90), (44, 114), (50, 79), (27, 26), (126, 28). From (126, 30), mountains go to
  (126, -170), (126, 230) and (296, 140), and a valley goes to (-44, 140).
- Right answer: it folds. Fold it along x = 126, and then fold both layers along the slanted line. The
  library says that these creases fold on the square from (0, 0) to (150, 150), which contains this
  sheet, and on this sheet with `join` at 1e-6. Calling it impossible breaks rules 3 and 6 in NOTES.md.
- It said: impossible, with `layers_collide` on all four faces. The only notices are `off_sheet`. With
  the same creases as leanings it reverses two, where none is needed (rule 12).
- Another: the sheet (115, 120), (78, 101), (13, 75), (78, 49), (115, 22). From (114, 118), mountains go
  to (314, 118), (-86, 118) and (-76, 208), and a valley goes to (-76, 28).
- I only saw it on sheets that aren't convex. Among jagged ones that were folded two to five times, it's
  about 1 in 14,000, and 1 in 1,700 with the `join` of 1e-4 that README.md suggests.

**2. An exact crease that's drawn in two pieces is refused, or called impossible.**
- Input: the square from (0, 0) to (150, 150). From (75, 75), a valley goes to (150, 75), and mountains
  go to (0, 75), (150, 71.25) and (150, 78.75). Split the last at (75.02, 75.001), which is on it.
- Right answer: it folds, as it does when that crease is whole. NOTES.md says that lines that meet at
  an angle don't lie on each other, and that a stub this short has its ends joined.
- It said: `BadPattern`, "mountain 2 lies on valley 1 at (75.01, 75.0005)". They're 2.9° apart.
- With `join` at 1e-4, every crease open and the split at (75.2, 75.01), it said impossible, with
  `odd_creases` at (75, 75), where four creases meet.

**3. A mark takes minutes on a box-pleating grid, where its mirror image takes seconds.**
- Input: the square from (0, 0) to (200, 200), with an open crease wherever x or y is a multiple of 10,
  and wherever x + y or x - y is a multiple of 20. That's 800 faces. Mark the front at (103, 105).
- Right answer: it shows, in seconds. The pattern is symmetric about x = 100, and a mark on the front at
  (97, 105) shows in 2.5 s. With no mark, it takes 0.3 s.
- It did: I canceled it after 300 s. The front at (97, 95) took 109 s. On the same grid at 160 × 160,
  the back at (87, 75) took 34 s, and at (73, 75) 0.6 s. README.md only warns of marks on patterns
  with 4,096 faces or more.

### Known gaps, for the owner to decide
- **Leanings outrank the mark,** which is the first question in NOTES.md. With one crease at x = 60 that
  leans valley, a mark on the front at (20, 75) doesn't show, though a mountain would show it. She
  isn't told that a leaning is all that's in the way.
- **A rough drawing of a good pattern can be impossible, though its errors are far below `flag`.** That
  happened to 56 of about 40,000 nudged patterns, whose points moved by a tenth of `flag` at most. In
  those that I looked at, a row's rounded bends were listed as certain, as README.md says they are if
  the row has a real corner. It didn't happen in 18,000 more that had no very short pieces.

## 2027-01-07, a second look
I called the release build through the C++ header. The sheet is the square from (0, 0) to (150, 150),
and the tolerances are the defaults, unless they're given. The code hasn't changed since the review above.

**Tried, and found nothing wrong:**
- The host's side: checks inside a callback, reports that outlive their threads, 3,000 memory limits,
  other floating-point modes, and canceling at each of about 20,000 callbacks.
- Twist, waterbomb, Kresling and rabbit-ear tessellations and the bird base, open and then fixed,
  shuffled, turned and saved as floats. Rosettes, and curved outlines with up to 3,000 corners.
- 230,000 strips with a deep collision among grazes and thin panels. Each was impossible.

**Also tried:** 41,000 sheets that were really folded, at extreme scales and tolerances, and 55,000
patterns on stars, flowers and perforated stamps, judged by a convex sheet inside or around each. No
call panicked, and none that should collide was said to fold. What look like bugs 1 and 2 above came up
again: 26 of 43,700 exact patterns on those outlines were wrongly impossible, or 179 with `join` at
1e-4, and 21 of the really folded sheets were refused as a mountain on a valley.

### Bugs
**4. A small map whose lines lean like an accordion takes minutes.**
- Input: the square from (0, 0) to (120, 120), with 22 creases from edge to edge, wherever x or y is
  10, 20, … 110. Those at 10, 30, … lean valley, and those at 20, 40, … lean mountain.
- Right answer: it folds with 61 reversals, in seconds. It has only 144 faces, and that's the natural
  guess for a map. The Miura fold of that size with the same leanings takes 0.05 s, and its folds are
  a best choice for the map too, which the library confirms in 0.01 s when they're fixed. README.md
  warns of arbitrary leanings and of large grids, and this is neither.
- It did: 99 s. At 160 × 160, where the answer is 113 and the Miura fold takes 0.3 s, I canceled it
  after 400 s. At 80 × 80 it takes 0.06 s, and at 100 × 100 1.8 s.
- Another, with only two reversals: 56 creases of length 200 from (75, 75), with crease i at
  360i / 56 degrees. The odd ones and 0, 14 and 28 lean valley, and the rest mountain. It took 74 s,
  though README.md only warns of 60 creases or more.

**5. A plain fan is refused because of where its lines cross off the sheet.**
- Input: for i from 0 to 13, let u be the unit vector at 72.5 + 2.5i degrees, and c be (75, -40).
  Crease i goes from c - 20u to c + 300u, rounded to 0.01. It's a mountain if i is even, or else a valley.
- Right answer: it folds, with `off_sheet` notices, as it does when the same lines are cut off at y = 0.
  NOTES.md says that the parts off the sheet are left out. On the sheet no two creases come within
  1.7 mm of each other.
- It said: `BadPattern`, "too many lines almost meet at (74.999, -39.993) to tell how they join", which
  is 40 mm from the paper. So were 12 of 100 such fans of 24 creases. None was with `join` at 1e-4.

**6. A stretch whose first crease is fixed is listed out of order, and backward.** This is minor.
- Input: a valley from (60, 0) to (60, 75), an open crease from (120, 0) to (120, 150), and an open
  crease from (60, 150) to (60, 75).
- Right answer: first the stretch with creases 0 and 2, from (60, 0) to (60, 150). NOTES.md says that
  stretches are listed in the order of their first creases, and run the way that those were drawn.
- It did: it listed that stretch second, from (60, 150) to (60, 0).

### Known gaps, for the owner to decide
- **Rounding alone reverses a correct leaning, with no notice.** Two creases lean mountain, from
  (150, 75) to (75, 150) and to (118.93, 150). The second is reversed. With its exact end, 118.93398…,
  neither is, and as fixed mountains they're only `grazing`. README.md does say that a choice mustn't
  graze, but she can't tell this from a real mistake. It happened to 5% of 213,000 good 22.5° designs
  that were saved to 0.01 mm, and to 0.1% with `join` at 1e-4.
- **Errors of half of `flag` can make a good pattern impossible, with no short pieces.** Valleys from
  the corner (150, 0) to (87.87, 150) and to (0, 150) fold. Start them at (149.93, 0) and (150, 0.07),
  and it's impossible, with `unbalanced_folds` where they cross, 0.29 mm from the corner. The misses are
  flagged, but more than `flag` from there. README.md only warns of errors that come to more than
  `flag`. With each end off by up to 0.05 mm in x and y, 0.5% of those designs were impossible.
- **Overshooting by 0.01 mm is refused, where falling short is flagged.** Take a valley at x = 75, a
  mountain from (0, 75) to (75, 75), and a valley from (74.99, 75) to (150, 75). That's refused as a
  mountain on a valley, with no report. From (75.01, 75), it's doubtful, with near misses.
- **A curved crease can pass at every bend.** A half circle of radius 50 around (75, 0), as 300 valleys,
  is `imprecise`, and raising `flag` doesn't settle it. In 250 pieces or 600, it's impossible.
