// Crease patterns for the tests to share.

import random
import /layers/layout { Layout }
import /paper/drawing { Crease, Drawing, Fold, Mark, Tolerances }
import /paper/faces { Faces }
import /paper/joining { join_lines }
import /paper/mesh { Mesh, check_outline }
import /paper/plane { Bounds, Point, Segment, point, side_of }

pub data Pattern { outline: List<Point>, creases: List<Crease> }

pub fn Pattern.drawing(self) -> Drawing { Drawing(@outline, @creases, Tolerances {}) }

pub fn Pattern.mesh(self) -> Mesh {
  check_outline(@drawing(), _ => {})
  Mesh(@drawing(), join_lines(@drawing(), _ => {}))
}

pub fn Pattern.layout(self) -> Layout {
  mesh = @mesh()
  Layout(mesh, Faces(mesh), Tolerances {}, _ => {})
}

// The length that the tolerances are fractions of.
pub fn Pattern.size(self) -> F64 {
  bounds = Bounds.around(@outline, 0.0)
  max(bounds.high.x - bounds.low.x, bounds.high.y - bounds.low.y)
}

pub fn Pattern.sides(self) -> List<Segment> {
  List.filled_by(@outline.size, side => side_of(@outline, side))
}

pub fn Pattern.lines(self) -> List<Segment> { @sides() + @creases.map(crease => crease.segment()) }

pub fn polygon(corners: [(F64, F64)]) -> List<Point> { corners.map(((x, y)) => point(x, y)) }

pub fn rectangle(width: F64, height: F64) -> List<Point> {
  [point(0, 0), point(width, 0), point(width, height), point(0, height)]
}

pub fn on_square(creases: [Crease]) -> Pattern { Pattern { outline: rectangle(1, 1), creases } }

pub fn on_150_mm(creases: [Crease]) -> Pattern { Pattern { outline: rectangle(150, 150), creases } }

pub fn mountain(x0: F64, y0: F64, x1: F64, y1: F64) -> Crease {
  Crease { from: point(x0, y0), to: point(x1, y1), fold: :mountain }
}

pub fn valley(x0: F64, y0: F64, x1: F64, y1: F64) -> Crease {
  Crease { from: point(x0, y0), to: point(x1, y1), fold: :valley }
}

pub fn open(x0: F64, y0: F64, x1: F64, y1: F64) -> Crease { drawn_as(:open, x0, y0, x1, y1) }

pub fn drawn_as(fold: Fold, x0: F64, y0: F64, x1: F64, y1: F64) -> Crease {
  Crease { from: point(x0, y0), to: point(x1, y1), fold }
}

pub fn opposite(fold: Fold) -> Fold {
  match fold {
    :mountain => :valley
    :valley => :mountain
    else => panic("only a fixed fold has an opposite")
  }
}

pub fn front(x: F64, y: F64) -> Mark { Mark { at: point(x, y), side: :front } }
pub fn back(x: F64, y: F64) -> Mark { Mark { at: point(x, y), side: :back } }

// Open creases that run up a 150 mm square.
pub fn upright(places: [F64]) -> Pattern { on_150_mm(places.map(x => open(x, 0, x, 150))) }

// Gives a pattern the folds that the bits of `choice` stand for.
pub fn Pattern.assigned(self, choice: Int) -> Pattern {
  @with_folds(index => Fold.all[(choice >> index) & 1])
}

// Reads folds that are written as M and V, or ? if they're open, or m and v if they lean.
pub fn Pattern.spelled(self, folds: Str) -> Pattern {
  @with_folds(index => Fold.all["MV?mv".find(folds[index]) else panic("that isn't a fold")])
}

pub fn Pattern.with_folds(self, fold_of: fn(Int) -> Fold) -> Pattern {
  creases = List.filled_by(@creases.size, at => Crease { ..@creases[at], fold: fold_of(at) })
  Pattern { outline: @outline, creases }
}

pub fn Pattern.choices(self) -> List<Pattern> {
  at = @creases.find_where(crease => not crease.fold.is_fixed()) else return [self]
  [Fold.mountain, Fold.valley].flat_map(fold => {
    @with_folds(index => if index == at { fold } else { @creases[index].fold }).choices()
  })
}

pub fn Pattern.with_random_folds(self, edit rng: random.Rng) -> Pattern {
  @with_folds(_ => Fold.all[rng.below(5)])
}

pub fn Pattern.reversals(self, choice: Pattern) -> Int {
  List.filled_by(@creases.size, at => (@creases[at].fold, choice.creases[at].fold)).count(pair => {
    pair is (:leans_mountain, :valley) | (:leans_valley, :mountain)
  })
}

pub fn Pattern.moved(self, move: fn(Point) -> Point) -> Pattern {
  creases = @creases.map(each => Crease { ..each, from: move(each.from), to: move(each.to) })
  Pattern { outline: @outline.map(corner => move(corner)), creases }
}

pub fn turned_and_rounded(place: Point, angle: F64, steps: F64) -> Point {
  turned = point(angle.cos(), angle.sin()) * place.x + point(-angle.sin(), angle.cos()) * place.y
  point((turned.x * steps).round(), (turned.y * steps).round()) / steps
}

// The same pattern, with each crease drawn as several that lie end to end.
pub fn Pattern.in_pieces(self, count: Int) -> Pattern {
  creases = @creases.flat_map(crease => {
    stops = List.filled_by(count + 1, at => crease.segment().at(F64(at) / F64(count)))
    List.filled_by(count, at => Crease { ..crease, from: stops[at], to: stops[at + 1] })
  })

  Pattern { outline: @outline, creases }
}

// The creases come in any order, and run either way.
pub fn Pattern.jumbled(self, edit rng: random.Rng) -> Pattern {
  var creases = copy @creases
  for edit crease in creases {
    if rng.chance(0.5) {
      crease = Crease { ..crease, from: crease.to, to: crease.from }
    }
  }

  rng.shuffle(edit creases)
  Pattern { outline: @outline, creases }
}

// Creases that run from (0, 0) to the edge of a square around it, in directions given in degrees.
pub fn star(directions: [Int]) -> Pattern {
  creases = directions.map(degrees => {
    (x, y) = (F64(degrees).to_radians().cos(), F64(degrees).to_radians().sin())
    reach = max(x.abs(), y.abs())
    mountain(0, 0, x / reach, y / reach)
  })

  Pattern { outline: polygon([(-1, -1), (1, -1), (1, 1), (-1, 1)]), creases }
}

// The same on the upper half of the square, which puts the vertex on the outline.
pub fn half_star(directions: [Int]) -> Pattern {
  Pattern { ..star(directions), outline: polygon([(-1, 0), (1, 0), (1, 1), (-1, 1)]) }
}

// Four creases with any folds, whose right angles are a little off. That blurs the folded shape, so
// the layers may not show a wedge that's trapped.
pub fn rough_vertex(edit rng: random.Rng) -> Pattern {
  var pattern = star([0, 90, 180, 270]).with_random_folds(edit rng)
  slip = 6e-4 * rng.float()
  pattern.creases[1].to += point(slip, 0)
  pattern.creases[2].to += point(0, slip + 2e-4 * rng.float())
  pattern
}

// A row of panels with the given widths.
pub fn strip(widths: [F64]) -> Pattern {
  creases = List.filled_by(widths.size - 1, at => {
    x = widths[..at + 1].sum()
    mountain(x, 0, x, 1)
  })

  Pattern { outline: rectangle(widths.sum(), 1), creases }
}

// A grid of unit squares, with a crease for each side. The upright creases come first, row by row.
pub fn map(columns: Int, rows: Int) -> Pattern {
  var creases = List<Crease>()
  for y in 0..rows {
    for x in 1..columns { creases.push(mountain(F64(x), F64(y), F64(x), F64(y + 1))) }
  }

  for y in 1..rows {
    for x in 0..columns { creases.push(mountain(F64(x), F64(y), F64(x + 1), F64(y))) }
  }

  Pattern { outline: rectangle(F64(columns), F64(rows)), creases }
}

// A Miura fold of 420 creases, which folds as it's drawn. The upright creases come first, by
// column.
pub fn miura() -> Pattern {
  var creases = List<Crease>()
  for i in 1..15 {
    for j in 0..15 {
      creases.push(Crease { from: zigzag(i, j), to: zigzag(i, j + 1), fold: Fold.all[i % 2] })
    }
  }

  for j in 1..15 {
    for i in 0..15 {
      fold = Fold.all[(i + j + 1) % 2]
      creases.push(Crease { from: zigzag(i, j), to: zigzag(i + 1, j), fold })
    }
  }

  on_150_mm(creases)
}

pub fn zigzag(i: Int, j: Int) -> Point {
  point(F64(10 * i + if 0 < i < 15 { 4 * (j % 2) } else { 0 }), F64(10 * j))
}
