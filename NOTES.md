# Notes

## Open questions about the spec
- **Can a sheet have holes or slits?** The spec speaks of one outline, so a sheet is one simple
  polygon, which needn't be convex. An outline that touches or crosses itself is refused.
- **Does "folds flat" include getting there?** It's taken to mean that a flat folded state exists,
  for paper with no thickness. Whether fingers can reach that state isn't asked.

## Rules that must always hold
1. A stacking that I'm given folds every mountain as a mountain, and every valley as a valley.
2. A stacking that I'm given never passes paper through paper.
3. My pattern is only called impossible when every order of its layers has been ruled out.
4. If I cancel before the answer is known, I'm told "undecided", and never a guess.
5. Lines that almost meet are joined or flagged, and I'm told where.
6. When my pattern is impossible, I'm shown creases and faces that really are in conflict.
