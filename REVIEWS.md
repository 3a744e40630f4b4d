# Reviews

## 2027-01-07, after marks
I called the release build from C++. Tolerances are the defaults unless they're given.

**Tried:**
- About 50,000 exact lattice patterns, on plain and notched sheets, with fixed, open and leaning
  creases and 200,000 marks. A separate solver judged the verdict, the reversals, the order and the
  mark, and found nothing wrong. About 60,000 more had their points nudged.
- Sheets that were really folded at random angles, also cut to jagged outlines, drawn in pieces,
  rounded, and checked again with their listed stretches fixed or with a finer `join`.
- Every face and side of the ticket's Miura fold, which took 0.03 s at most. Marks on maps, strips,
  fans, Yoshimura folds and box-pleating grids, and marks that are huge, infinite or just by `join`.

### Bugs
**1. A sheet that folds in two simple steps is called impossible.**
- Input: the sheet (146, 90), (44, 114), (50, 79), (27, 26), (126, 28). From (126, 30), mountains go to
  (126, -170), (126, 230) and (296, 140), and a valley goes to (-44, 140).
- Right answer: it folds. Fold it along x = 126, and then fold both layers along the slanted line. The
  library says that these creases fold on the square from (0, 0) to (150, 150), which contains this
  sheet, and on this sheet with `join` at 1e-6. Calling it impossible breaks rules 3 and 6 in NOTES.md.
- It said: impossible, with `layers_collide` on all four faces. The only notices are `off_sheet`. With
  the same creases as leanings it reverses two, where none is needed (rule 12).
- Another: the sheet (115, 120), (78, 101), (13, 75), (78, 49), (115, 22). From (114, 118), mountains go
  to (314, 118), (-86, 118) and (-76, 208), and a valley goes to (-76, 28).
- I only saw it on sheets that aren't convex. Among jagged ones that were folded two to five times, it's
  about 1 in 14,000, and 1 in 1,700 with the `join` of 1e-4 that README.md suggests.

**2. An exact crease that's drawn in two pieces is refused, or called impossible.**
- Input: the square from (0, 0) to (150, 150). From (75, 75), a valley goes to (150, 75), and mountains
  go to (0, 75), (150, 71.25) and (150, 78.75). Split the last at (75.02, 75.001), which is on it.
- Right answer: it folds, as it does when that crease is whole. NOTES.md says that lines that meet at
  an angle don't lie on each other, and that a stub this short has its ends joined.
- It said: `BadPattern`, "mountain 2 lies on valley 1 at (75.01, 75.0005)". They're 2.9° apart.
- With `join` at 1e-4, every crease open and the split at (75.2, 75.01), it said impossible, with
  `odd_creases` at (75, 75), where four creases meet.

**3. A mark takes minutes on a box-pleating grid, where its mirror image takes seconds.**
- Input: the square from (0, 0) to (200, 200), with an open crease wherever x or y is a multiple of 10,
  and wherever x + y or x - y is a multiple of 20. That's 800 faces. Mark the front at (103, 105).
- Right answer: it shows, in seconds. The pattern is symmetric about x = 100, and a mark on the front at
  (97, 105) shows in 2.5 s. With no mark, it takes 0.3 s.
- It did: I canceled it after 300 s. The front at (97, 95) took 109 s. On the same grid at 160 × 160,
  the back at (87, 75) took 34 s, and at (73, 75) 0.6 s. README.md only warns of marks on patterns
  with 4,096 faces or more.

### Known gaps, for the owner to decide
- **Leanings outrank the mark,** which is the first question in NOTES.md. With one crease at x = 60 that
  leans valley, a mark on the front at (20, 75) doesn't show, though a mountain would show it. She
  isn't told that a leaning is all that's in the way.
- **A rough drawing of a good pattern can be impossible, though its errors are far below `flag`.** That
  happened to 56 of about 40,000 nudged patterns, whose points moved by a tenth of `flag` at most. In
  those that I looked at, a row's rounded bends were listed as certain, as README.md says they are if
  the row has a real corner. It didn't happen in 18,000 more that had no very short pieces.
