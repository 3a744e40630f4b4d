// Crease patterns for the tests to share.

import /paper/drawing { Crease, Drawing, Fold, Tolerances }
import /paper/joining { join_lines }
import /paper/mesh { Mesh }
import /paper/plane { Point, point }

pub data Pattern { outline: List<Point>, creases: List<Crease> }

pub fn Pattern.drawing(self) -> Drawing { Drawing(@outline, @creases, Tolerances {}) }

pub fn Pattern.mesh(self) -> Mesh {
  Mesh(@drawing(), join_lines(@drawing(), _ => {}))
}

pub fn polygon(corners: [(F64, F64)]) -> List<Point> { corners.map(((x, y)) => point(x, y)) }

pub fn rectangle(width: F64, height: F64) -> List<Point> {
  [point(0, 0), point(width, 0), point(width, height), point(0, height)]
}

pub fn on_square(creases: [Crease]) -> Pattern { Pattern { outline: rectangle(1, 1), creases } }

pub fn mountain(x0: F64, y0: F64, x1: F64, y1: F64) -> Crease {
  Crease { from: point(x0, y0), to: point(x1, y1), fold: :mountain }
}

pub fn valley(x0: F64, y0: F64, x1: F64, y1: F64) -> Crease {
  Crease { from: point(x0, y0), to: point(x1, y1), fold: :valley }
}
