// Patterns that are made by really folding a sheet, again and again through all its layers, so that
// they're known to fold flat.

import random
import /paper/drawing { Crease, Fold }
import /paper/plane { Point, Segment, area, point, segment }
import ./judge { folds, report_on }
import ./paper_model { Model }
import ./patterns { Pattern, polygon, rectangle, turned_and_rounded }
import ./puzzles { permutations }

// A corner of a convex piece of paper: where it is on the sheet, and where it is now.
data Corner { flat: Point, now: Point }

data Paper { pieces: List<List<Corner>>, pattern: Pattern }

pub type Blank = square | ell | fork | cross

fn Paper.new(blank: Blank) -> Paper {
  (outline, parts) = blank.cut_out()
  pieces = parts.map(part => part.map(corner => Corner { flat: corner, now: corner }))
  Paper { pieces, pattern: Pattern { outline, creases: [] } }
}

pub fn Blank.outline(self) -> List<Point> { @cut_out().0 }

// The outline, and rectangles that cover it.
fn Blank.cut_out(self) -> (List<Point>, List<List<Point>>) {
  match self {
    :square => (rectangle(6, 6), [block(0, 0, 6, 6)])
    :ell => (
      polygon([(0, 0), (6, 0), (6, 2), (2, 2), (2, 6), (0, 6)]),
      [block(0, 0, 6, 2), block(0, 2, 2, 4)],
    )
    :fork => (
      polygon([(0, 0), (6, 0), (6, 6), (4, 6), (4, 2), (2, 2), (2, 6), (0, 6)]),
      [block(0, 0, 6, 2), block(0, 2, 2, 4), block(4, 2, 2, 4)],
    )
    :cross => (
      polygon([(2, 0), (4, 0), (4, 2), (6, 2), (6, 4), (4, 4)])
        + polygon([(4, 6), (2, 6), (2, 4), (0, 4), (0, 2), (2, 2)]),
      [block(2, 0, 2, 2), block(0, 2, 6, 2), block(2, 4, 2, 2)],
    )
  }
}

fn block(x: F64, y: F64, width: F64, height: F64) -> List<Point> {
  rectangle(width, height).map(corner => corner + point(x, y))
}

// Folds all that's right of a line over or under the rest. A line that runs along a side of a piece
// isn't used, since the crease there would be missed.
fn Paper.fold(edit self, line: Segment, is_over: Bool) {
  if @pieces.any(piece => piece.count(corner => offset(line, corner) == 0.0) > 1) { return }

  var pieces = List<List<Corner>>()
  for piece in @pieces {
    cut = with_crossings(piece, line)
    (left, right) =
      (cut.filter(at => offset(line, at) >= 0.0), cut.filter(at => offset(line, at) <= 0.0))
    if left.size > 2 { pieces.push(left) }
    if right.size > 2 {
      pieces.push(right.map(at => Corner { ..at, now: mirrored(at.now, line) }))
    }

    if left.size > 2 and right.size > 2 {
      [from, to] = left.filter(at => offset(line, at) == 0.0) else panic("a piece is convex")
      is_valley = (area(piece.map(at => at.now)) > 0.0) == is_over
      fold = if is_valley { Fold.valley } else { Fold.mountain }
      @pattern.creases.push(Crease { from: from.flat, to: to.flat, fold })
    }
  }

  @pieces = pieces
}

fn offset(line: Segment, corner: Corner) -> F64 {
  distance = line.side(corner.now) / line.length()
  if distance.abs() < 1e-10 { 0.0 } else { distance }
}

fn with_crossings(piece: [Corner], line: Segment) -> List<Corner> {
  var corners = List<Corner>()
  for at, corner in piece {
    next = piece[(at + 1) % piece.size]
    (here, there) = (offset(line, corner), offset(line, next))
    corners.push(corner)
    if here * there < 0.0 {
      fraction = here / (here - there)
      corners.push(Corner {
        flat: segment(corner.flat, next.flat).at(fraction),
        now: segment(corner.now, next.now).at(fraction),
      })
    }
  }

  corners
}

fn mirrored(place: Point, line: Segment) -> Point { line.at(line.fraction(place)) * 2.0 - place }

// On a lattice, many folded edges fall exactly on each other. Off it, few do.
pub fn folded_at_random(blank: Blank, seed: Int, times: Int, is_on_lattice: Bool) -> Pattern {
  var rng = random.new(seed), paper = Paper(blank)
  for _ in 0..times {
    piece = paper.pieces[rng.below(paper.pieces.size)]
    middle = segment(piece[0].now, piece[2].now).at(0.2 + 0.6 * rng.float())
    line = if is_on_lattice {
      start = point(middle.x.round(), middle.y.round())
      segment(start, start + [point(1, 0), point(1, 1), point(0, 1), point(-1, 1)][rng.below(4)])
    } else {
      segment(middle, middle + point(rng.normal(), rng.normal()))
    }

    paper.fold(line, rng.chance(0.5))
  }

  paper.pattern
}

test "what was folded on a lattice folds" (seed: u32, blank: Blank) {
  expect folds(folded_at_random(blank, seed, 5, true))
}

test "what was folded at any angle folds" {
  expect folds(folded_at_random(each(Blank.all), each(0..10), 4, false))
}

// That puts each point off by up to a tenth of the tolerance.
test "it still folds when it's turned, and saved with six digits" (
  seed: u32,
  blank: Blank,
  turn: u8,
) {
  pattern =
    folded_at_random(blank, seed, 5, true).moved(at => turned_and_rounded(at, F64(turn), 1e5))
  expect report_on(pattern).verdict is :folds(_)
}

// No point is off by even half the tolerance.
fn coarsely_rounded(seed: Int) -> Pattern {
  exact = folded_at_random(Blank.all[seed % 4], seed, 7, true)
  exact.moved(at => turned_and_rounded(at, F64(seed), 2e4))
}

test "coarser rounding that makes layers graze leaves it undecided" {
  expect report_on(coarsely_rounded(each(95, 442, 1347))).verdict is :undecided(:grazing(_))
}

test "a rounded crease that's in two pieces is reflected as one, so its layers don't graze" {
  expect report_on(coarsely_rounded(141)).verdict is :folds(_)
}

test "it still folds at any scale, and far from the origin" {
  (scale, shift) = each((1e-200, 0.0), (1e200, 0.0), (-25.4, 1e6))
  pattern =
    folded_at_random(:square, each(0..3), 5, true).moved(at => at * scale + point(shift, shift))
  expect report_on(pattern).verdict is :folds(_)
}

test "a vertex that fails has faces and creases that are in conflict on their own" (
  seed: u32,
  blank: Blank,
) {
  shape = folded_at_random(blank, seed, 4, true)
  var rng = random.new(seed)
  creases = shape.creases.map(crease => Crease { ..crease, fold: Fold.all[rng.below(2)] })
  pattern = Pattern { ..shape, creases }
  :impossible(conflicts) = report_on(pattern).verdict else return

  // The folded shape doesn't depend on which creases are mountains.
  model = Model(pattern, report_on(shape).panels)
  expect conflicts.all(conflict => not model.can_stack(conflict.spot))
}

// `folds` tries each stacking on the model, and a pattern with no stacking is tried in every pile.
test "with any other mountains and valleys, the answer is right" (seed: u32, blank: Blank) {
  shape = folded_at_random(blank, seed, 3, true)
  panels = report_on(shape).panels
  for choice in 0..min(1 << shape.creases.size, 32) {
    pattern = shape.assigned((Int(seed) + choice) * 37)
    if folds(pattern) or panels.size > 6 { continue }

    model = Model(pattern, panels)
    expect not permutations(panels.size)
      .any(height => model.allows((a, b) => height[a] > height[b]))
  }
}
