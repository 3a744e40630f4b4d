# Notes

## Rules that must always hold
1. A stacking that I'm given folds each of my fixed creases as I drew it, and each stretch as it's
   listed. Those folds pass at every vertex.
2. A stacking that I'm given never passes paper through paper, and was checked at least as finely as
   my `flag` tolerance.
3. My pattern is only called impossible when every order of its layers has been ruled out, for every
   choice of its open creases.
4. When my pattern is impossible, I'm shown creases and faces that really are in conflict. Its layers
   are only said to collide if real paper would after joining, whatever the shape of my sheet.
5. A pattern with a failing vertex is never said to fold. A vertex only makes it impossible if it's
   certain, and I'm shown every certain one.
6. If I cancel before the answer is known, I'm told "undecided", and never a guess.
7. Lines that almost meet are joined or flagged, and I'm told where.
8. No choice that folds reverses fewer stretches than the one that I'm given.
9. I'm told that my mark shows just if no paper lies over that side of its face in the stacking that
   I'm given.
10. A pattern that folds without a mark still folds with any mark that's accepted.
11. A pattern that folds is never refused or called impossible because I split a crease at a point
    that's exactly on it.
12. How my creases meet each other more than `flag` from the sheet never changes my verdict.

## Other rules
These are the ones that neither SPEC.md nor README.md gives.

### Refusals
- An outline that touches or crosses itself is refused.
- A crease that ends more than 1,000 sheet sizes away is refused, since it can't be placed precisely.
- Lines are refused as `tangled` if they're so crowded that joining them never settles, leaves a
  fixed mountain on a fixed valley that was drawn at an angle to it, or pinches an outline that's sound
  by itself. They aren't joined more than `flag` from the sheet, so they can't be `tangled` there.
- A drawing that isn't a pattern is refused for that, whatever its mark is.

### Joining
- Parts of creases that are off the sheet or along its outline are left out, with a notice.
- Creases that lie on each other count as one.
- No line is drawn to a point where a crease is only split, though one that's within `flag` of it is
  flagged. If joining moves the crease, its splits move with it, and each has a notice.
- Lines that meet at an angle don't lie on each other. If joining leaves them sharing a stub, its ends
  are joined too, with a notice, if it's at most 32 times `join` and no line moves more than `flag`.
- Sides of the outline aren't flagged as almost meeting if they're within twice `flag` along it.

### Rows and stretches
- Creases that lie end to end, straight to within `join`, are folded as one. A row that bends or
  curves by more than that is checked at its bends, and fails there as any vertex would.
- When asking how far a row strays, a vertex by a near miss only ends it if that vertex would fail even
  with `flag`. The row goes on past any other corner.
- A row strays by its farthest bend's distance from the line between its ends, or for a ring, from
  its first vertex. A bend that's only certain because of that has `unbalanced_angles`.
- Where a fixed crease decides a stretch, the whole stretch counts as fixed at the vertices at its ends.
- A stretch with both a fixed mountain and a fixed valley can't fold. If an open piece parts them, its
  two ends want opposite things of it, which is a collision.
- Where an open crease lies on an earlier fixed one, its stretch takes that one's place in the list,
  and its direction.

### Layers
- "Folds flat" means that a flat state exists, for paper with no thickness, whether or not fingers can
  reach it.
- The largest face stays where it is, and "above" means toward someone who faces its front.
- The layers aren't searched until every vertex passes.
- An error in the folded shape is a gap between faces, or a dent of up to `join` that's left in one.
  It calls for a resolution of four times its size.
- The layers aren't searched if a gap is wider than `flag`, which is `imprecise`, or else if a panel
  is less than 32 times as thick as the largest error, which is `too_fine` whatever the resolution.
- Among very thin panels, a graze is at most an eighth of the thinnest one's width.
- If the layers have an order, but only with folds that fail at some vertex, that's a graze.
- Only one collision of layers is reported, though there may be more. None of its panels can be left
  out, unless narrowing it down would take more than a few seconds.
- Only one stacking is returned, and the same input always gives the same one. If a mark shows in the
  one that's given with no mark, that's the one.

### Progress
- Progress is `folding` while a vertex's choices are tried, and `searching` while the whole pattern's
  are.
- A check that's canceled is undecided at any stage, even while a known conflict is being narrowed.
