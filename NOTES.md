# Notes

## Open questions about the spec
- **Where does a stretch go in the list if its open crease lies on an earlier fixed one?** The rule is
  that stretches go by their first open creases, with no change of behavior. But where the two lie on
  each other, the program goes by the earlier one, for both the order and the direction. That's kept.
- **Is rule 15 about the pattern after joining?** It's taken to be, as every verdict is. Joining can
  bend paper that's about as narrow as `join` until it does collide, and that's still `impossible`.

## Rules that must always hold
1. A stacking that I'm given folds every mountain as a mountain, and every valley as a valley.
2. A stacking that I'm given never passes paper through paper.
3. My pattern is only called impossible when every order of its layers has been ruled out.
4. If I cancel before the answer is known, I'm told "undecided", and never a guess.
5. Lines that almost meet are joined or flagged, and I'm told where.
6. When my pattern is impossible, I'm shown creases and faces that really are in conflict.
7. A stacking that I'm given was always checked at least as finely as my `flag` tolerance.
8. A vertex only makes my pattern impossible if it's certain, and I'm shown every certain one.
9. A pattern with a failing vertex, doubtful or certain, is never said to fold.
10. The folds that are chosen for me keep my fixed creases and pass at every vertex, and my stacking
    folds each stretch as it's listed.
11. My pattern is only called impossible when every choice for its open creases has been ruled out.
12. No choice that folds reverses fewer stretches than the one that I'm given.
13. I'm told that my mark shows just if no paper lies over that side of its face in the stacking that
    I'm given.
14. A pattern that folds without a mark still folds with any mark that's accepted.
15. My layers are only said to collide if real paper would, whatever the shape of my sheet.
16. A pattern that folds is never refused or called impossible because I split a crease at a point
    that's exactly on it.
17. How my creases meet each other more than `flag` from the sheet never changes my verdict.

## Other rules
- A sheet has no holes or slits. It's one simple polygon, which needn't be convex, and an outline that
  touches or crosses itself is refused.
- "Folds flat" means that a flat state exists, for paper with no thickness, whether or not fingers can
  reach it.
- A collision that needs paper narrower than about `flag` may stay hidden behind a graze.
- A shallow collision among very thin panels may be impossible. There, a graze is at most an eighth of
  the thinnest one's width.
- The largest face stays where it is, front up, and "above" means toward someone who faces it.
- Parts of creases that are off the sheet or along its outline are left out, with a notice. Lines
  aren't joined more than `flag` from the sheet, so they can't be `tangled` there.
- Creases that lie on each other count as one, but a fixed mountain on a fixed valley is refused.
- Creases with one fold that lie end to end, exactly in line, are joined to other lines as one crease.
  No line is drawn to a point where it's split, though one that's within `flag` of it is flagged. If
  joining moves the crease, its splits move with it, and each has a notice.
- Creases that lie end to end, straight to within `join`, are folded as one. A row that bends or
  curves by more than that is checked at its bends, and fails there as any vertex would.
- When asking how far a row of pieces strays, it ends where another line meets it, or at a vertex by
  a near miss that would fail even with `flag`. It goes on past any other corner.
- A row strays by its farthest bend's distance from the line between its ends, or for a ring, from
  its first vertex. A bend that's only certain because of that has `unbalanced_angles`.
- A stretch is straight to within `join`, so it also ends at a bend of more than that, even one that's
  slight enough to pass. The stretches on either side get the same fold, and each counts if it's
  reversed.
- Where a fixed crease decides a stretch, the whole stretch counts as fixed at the vertices at its ends.
- A stretch with both a fixed mountain and a fixed valley can't fold. If an open piece parts them, its
  two ends want opposite things of it, which is a collision.
- Stretches are listed in the order of their first open creases, and run the way that those were
  drawn. Where an open crease lies on an earlier fixed one, it takes that one's place and direction.
- If the layers have an order, but only with folds that fail at some vertex, that's a graze.
- Choosing folds has no stage of its own. Progress is `folding` while a vertex's choices are tried,
  and `searching` while the whole pattern's are.
- Leanings outrank the mark. It shows if it can in any stacking that reverses the fewest stretches. If
  it can't, or if it shows already, the stacking is the one that's given with no mark.
- A bad mark is refused even if the pattern is impossible or undecided.
- A drawing that isn't a pattern is refused for that, whatever its mark is.
- A crease that ends more than 1,000 sheet sizes away is refused, since it can't be placed precisely.
- Sides of the outline aren't flagged as almost meeting if they're within twice `flag` along it.
- Lines that meet at an angle don't lie on each other. If joining leaves them sharing a stub, its ends
  are joined too, with a notice, if it's at most 32 times `join` and no line moves more than `flag`.
- Lines are refused as `tangled` if they're so crowded that joining them never settles, leaves a
  fixed mountain on a fixed valley that was drawn at an angle to it, or pinches an outline that's sound
  by itself.
- The layers aren't searched until every vertex passes.
- Only one collision of layers is reported, though there may be more. None of its panels can be left
  out, unless narrowing it down would take more than a few seconds.
- An error in the folded shape is a gap between faces, or a dent of up to `join` that's left in one.
  It calls for a resolution of four times its size.
- The layers aren't searched if a gap is wider than `flag`, which is `imprecise`, or else if a panel
  is less than 32 times as thick as the largest error, which is `too_fine` whatever the resolution.
- A check that's canceled is undecided at any stage, even while a known conflict is being narrowed.
- Only one stacking is returned, and the same input always gives the same one.
