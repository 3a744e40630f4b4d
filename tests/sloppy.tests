// Drawings whose lines crowd within a few tolerances of each other. What's said about them is
// judged by the lines as they were drawn.

import random
import /paper/drawing { BadPattern, Clash, Crease, Fold, Tolerances }
import /paper/plane { Point, Segment, area, point }
import ./judge { report_on }
import ./patterns { Pattern, on_square, rectangle }

// The points are on a coarse grid, and each is off it by up to `slip`. If `is_mixed`, the creases
// don't all fold the same way, and some start just where the one before did.
fn sloppy(seed: Int, slip: F64, is_mixed: Bool) -> Pattern {
  var rng = random.new(seed)
  outline = if rng.chance(0.7) {
    rectangle(1, 1)
  } else {
    List.filled_by(rng.between(3, 6), _ => near_grid(edit rng, slip))
  }

  fold = Fold.all[rng.below(2)]
  var creases = List.filled_by(rng.below(10), _ => {
    (from, to) = (near_grid(edit rng, slip), near_grid(edit rng, slip))
    beyond = if rng.chance(0.7) { (to - from) * 4.0 } else { point(0, 0) }
    Crease { from: from - beyond, to: to + beyond, fold }
  })

  if is_mixed {
    for edit crease in creases { crease.fold = Fold.all[rng.below(2)] }
    for at in 1..creases.size by 3 {
      creases[at].from = near_grid(edit rng, slip)
      creases[at - 1].from = creases[at].from
    }
  }

  Pattern { outline, creases }
}

fn near_grid(edit rng: random.Rng, slip: F64) -> Point {
  spot = point(F64(rng.below(3)), F64(rng.below(3))) / 2.0
  spot + (point(rng.float(), rng.float()) - 0.5) * (2.0 * slip)
}

type Power = Int where 1 <= it <= 10
type Slip = Int where 0 <= it <= 8

pub data Sketch { seed: u32, power: Power, slip: Slip, is_mixed: Bool }

// A fault often needs several lines to fall just so, so each run of a test tries many sketches.
pub fn Sketch.batch(self) -> List<Sketch> {
  List.filled_by(30, more => Sketch { ..self, seed: @seed +% u32(more) })
}

pub fn Sketch.tolerances(self) -> Tolerances {
  join = 0.1.powi(@power)
  Tolerances { join, flag: min(100.0 * join, 1.0) }
}

pub fn Sketch.pattern(self) -> Pattern {
  sloppy(@seed, @tolerances().join * F64(@slip * @slip) / 4.0, @is_mixed)
}

test "any drawing is reported on, or refused for a reason that's true" (sketch: Sketch) {
  for drawn in sketch.batch() {
    report = report_on(drawn.pattern(), drawn.tolerances()) catch reason {
      expect is_true(reason, drawn.pattern(), drawn.tolerances())
      continue
    }

    expect not report.faces.is_empty() and report.faces.all(face => area(face.corners) > -1e-12)
    if report.verdict is :impossible(conflicts) {
      expect conflicts.all(conflict => {
        not conflict.spot.creases.is_empty() and not conflict.spot.faces.is_empty()
      })
    }

    if report.verdict is :undecided(:doubtful_vertices(spots)) {
      expect spots.all(spot => not spot.creases.is_empty() and not spot.faces.is_empty())
    }
  }
}

// A place that's named may be where joining moved the lines to, so it's only within `flag` of them.
fn is_true(reason: BadPattern, pattern: Pattern, tolerances: Tolerances) -> Bool {
  size = pattern.size()
  (join, flag) = (tolerances.join * size, tolerances.flag * size)
  match reason {
    :bad_tolerances | :bad_corner(_) | :bad_mark => false
    :no_sheet => size == 0.0 or (is_refused_bare(pattern, tolerances) and is_thin(pattern, join))
    :bad_crease(index) => {
      crease = pattern.creases[index]
      [crease.from, crease.to].any(end => end.distance(pattern.outline[0]) > 998.0 * size)
    }
    :outline_touches_itself(at) => is_refused_bare(pattern, tolerances)
      and pattern.sides().count(side => side.distance(at) <= flag) >= 2
      and is_thin(pattern, join)
    :mountain_on_valley(Clash { mountain, valley, at }) => {
      (one, other) = (pattern.creases[mountain], pattern.creases[valley])
      (one.fold, other.fold) == (:mountain, :valley)
        and max(one.segment().distance(at), other.segment().distance(at)) <= flag
        and parting(one.segment(), other.segment()) <= 4.001 * join
    }
    :tangled(at) => pattern.lines().count(line => line.distance(at) <= flag) >= 2
  }
}

// A fault of the outline has to be there with no creases too.
fn is_refused_bare(pattern: Pattern, tolerances: Tolerances) -> Bool {
  _ = report_on(Pattern { ..pattern, creases: [] }, tolerances) catch _ { return true }
  false
}

// Whether two sides cross, or a corner is within a few tolerances of a side that isn't its own.
fn is_thin(pattern: Pattern, join: F64) -> Bool {
  sides = pattern.sides()
  any a in 0..sides.size, b in 0..sides.size {
    is_own = b == a or (b + 1) % sides.size == a
    not is_own
      and (sides[b].distance(sides[a].from) <= 3.0 * join
        or sides[a].crossing(sides[b]) is not none)
  }
}

// How much farther from the longer one's line the shorter one gets, from one end to the other.
fn parting(one: Segment, other: Segment) -> F64 {
  (long, short) = if one.length() > other.length() { (one, other) } else { (other, one) }
  (long.side(short.from) - long.side(short.to)).abs() / long.length()
}

// Its lines meet exactly or stay far apart, so there's no doubt about how they join.
test "a square with creases on a grid is refused just if a mountain lies on a valley" (seed: u32) {
  creases = sloppy(seed, 0.0, true).creases
  has_clash = creases.any(one => {
    creases.any(
      other => one.fold != other.fold and overlap_inside_square(one.segment(), other.segment())
    )
  })

  _ = report_on(on_square(creases)) catch reason {
    expect has_clash and reason is :mountain_on_valley(_)
    return
  }

  expect not has_clash
}

// Whether two lines on the grid lie on each other somewhere inside the square.
fn overlap_inside_square(one: Segment, other: Segment) -> Bool {
  one.length() > 0.0 and parting(one, other) == 0.0 and any step in 0..72 {
    place = one.at((F64(step) + 0.5) / 72.0)
    other.length() > 0.0
      and other.distance(place) < 1e-9
      and one.side(other.from) == 0.0
      and 0.0 < min(place.x, place.y)
      and max(place.x, place.y) < 1.0
  }
}
