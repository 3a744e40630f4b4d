// What a check tells the application. Places are in its own coordinates. A crease is an index into
// the list that it passed, and a face or a panel is an index into the report's own lists.

import /layers/puzzle { Above }
import /paper/drawing { Fold }
import /paper/notices { Notice }
import /paper/plane { Point }
import /paper/vertices { Flaw }

pub data Report {
  verdict: Verdict,
  // Where lines were joined, almost meet or were left out. Show these whatever the verdict is.
  notices: List<Notice>,
  // This and `notices` are empty if the check was canceled while it was joining lines.
  faces: List<Face>,
  // The folded shape. It's empty if the check ended before the faces were folded.
  panels: List<Panel>,
  // Folded edges within about this distance count as lying on each other. It's 0 with no panels.
  resolution: F64,
}

pub type Verdict = folds(Stacking) | impossible(List<Conflict>) | undecided(Doubt)

pub data Face { corners: List<Point> }

// A convex part of a face. A face that's convex is one panel.
pub data Panel {
  face: Int,
  // Its corners on the sheet, and the same corners in the folded shape.
  corners: List<Point>,
  folded: List<Point>,
  is_face_up: Bool,
}

pub data Stacking {
  // Each pair of panels that overlap, once.
  order: List<Above>,
  // All the panels, in an order to paint them in. It's empty if some lie in a ring, as in a twist.
  bottom_up: List<Int>,
  // Each stretch that has an open crease in it, once. Draw these in place of the open creases.
  stretches: List<Stretch> = [],
  // Whether there's a mark, and no paper lies over any part of its face on its side.
  shows_mark: Bool = false,
}

// It runs straight from one place where other lines meet it to the next.
pub data Stretch {
  from: Point,
  to: Point,
  // All the creases that it was drawn in, including any that are fixed.
  creases: List<Int>,
  // A mountain or a valley.
  fold: Fold,
  // Whether some crease in it leans against this fold, and none leans toward it.
  is_reversed: Bool,
}

// A place on the sheet, with the creases and the faces that are involved there.
pub data Spot { at: Point, creases: List<Int>, faces: List<Int> }

pub data Conflict { flaw: Flaw, spot: Spot }

pub type Doubt =
  // The callback asked to stop.
  | canceled
  // Each vertex passes, but the drawing's errors blur the folded shape too much to check a stacking
  // as finely as `flag`. The spot is the vertex whose angles are the furthest off, or a shallow
  // dent in a face if that's the larger error. Raising `flag` may settle it.
  | imprecise(Spot)
  // The paper here is too narrow to be told from the errors in the drawing.
  | too_fine(Spot)
  // These faces collide, but only by about the `flag` tolerance or less, which may be an error in
  // the drawing and not in the design. No deeper collision was found.
  | grazing(Spot)
  // These are all the vertices that fail, and a rough drawing could explain each: a near miss is
  // within `flag` of it, or its angles are off by no more than `flag` allows. The layers weren't
  // searched. Raising `join` may settle it.
  | doubtful_vertices(List<Spot>)
