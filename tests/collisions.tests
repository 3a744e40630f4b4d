// Sheets whose creases run from edge to edge and never cross, so that few vertices fail and many
// layers collide. The creases are on a lattice, which puts many folds just along seams and edges.

import random
import /paper/drawing { Crease, Fold }
import /paper/plane { Point, distance_to_rim, encloses, point }
import ./folded { Blank }
import ./judge { folds, report_on }
import ./paper_model { Model }
import ./patterns { Pattern, strip }

pub fn with_chords(blank: Blank, seed: Int) -> Pattern {
  var rng = random.new(seed), creases = List<Crease>(), taken = List<Point>()
  outline = blank.outline()
  for _ in 0..12 {
    start = point(F64(rng.below(13)), F64(rng.below(13))) / 2.0
    step = [point(1, 0), point(1, 1), point(0, 1), point(-1, 1)][rng.below(4)] / 4.0
    if not is_inside(outline, start) { continue }

    path = walk(outline, start, -step).reversed() + walk(outline, start, step)[1..]
    inner = path[1..path.size - 1]
    if inner.any(place => taken.has(place)) { continue }

    taken.extend(inner)
    creases.push(Crease { from: path[0], to: path[path.size - 1], fold: Fold.all[rng.below(2)] })
  }

  Pattern { outline, creases }
}

fn is_inside(outline: [Point], place: Point) -> Bool {
  encloses(outline, place) and distance_to_rim(outline, place) > 1e-9
}

// The places that even steps lead through, up to the first one on the outline.
fn walk(outline: [Point], start: Point, step: Point) -> List<Point> {
  if is_inside(outline, start) { [start] + walk(outline, start + step, step) } else { [start] }
}

// Nothing on a lattice collides by a hair, so the judge takes no `grazing` for an answer.
test "a sheet with chords folds, or has faces that really collide" (seed: u32, blank: Blank) {
  for more in 0..10 { expect folds(with_chords(blank, 10 * seed + more)) succeeds }
}

// Moves each crease sideways by up to `slip`, unless it ends at a corner or at another crease. It's
// lengthened, so that it still reaches the outline.
fn Pattern.nudged(self, seed: Int, slip: F64) -> Pattern {
  var rng = random.new(seed), creases = copy @creases
  ends = @outline + @creases.flat_map(crease => [crease.from, crease.to])
  for edit crease in creases {
    if ends.count(end => end == crease.from or end == crease.to) > 2 { continue }

    along = crease.segment().direction()
    aside = point(-along.y, along.x) * (slip * (2.0 * rng.float() - 1.0))
    (crease.from, crease.to) = (crease.from + aside - along * 0.1, crease.to + aside + along * 0.1)
  }

  Pattern { outline: @outline, creases }
}

// A nudge is up to five times `join`, and a twentieth of `flag`. It leaves the faces' numbers
// alone.
test "a collision is grazing just if it's gone when the creases are put back" (
  seed: u32,
  blank: Blank,
) {
  for more in 0..10 {
    exact = with_chords(blank, 10 * seed + more)
    panels = report_on(exact).panels
    if panels.is_empty() { continue }

    match report_on(exact.nudged(seed, 3e-4)).verdict {
      :folds(_) => expect report_on(exact).verdict is :folds(_)
      :impossible(conflicts) => {
        expect conflicts.all(conflict => not Model(exact, panels).can_stack(conflict.spot))
      }
      :undecided(doubt) => {
        expect doubt is :grazing(spot) and Model(exact, panels).can_stack(spot)
        expect report_on(exact).verdict is :folds(_)
      }
    }
  }
}

// Few widths make many flaps that just reach a fold, and a nudge turns half of those into grazes.
// The narrowest is about three times `flag`, so it's compared more finely than the others.
test "a nudged strip is impossible just if it is with its creases put back" (seed: u32) {
  var rng = random.new(seed)
  for _ in 0..10 {
    widths = List.filled_by(10, _ => [1.0, 1.0, 1.0, 1.0, 2.0, 0.04][rng.below(6)])
    exact = strip(widths).assigned(rng.below(512))
    verdict = report_on(exact.nudged(rng.below(1000), 3e-4)).verdict
    expect (verdict is :impossible(_)) == (report_on(exact).verdict is :impossible(_))
  }
}

// The sheet is about 3 long, so `join` is 3e-5 and `flag` is 3e-3.
test "two flaps touch, graze or collide, by how far they reach past each other's folds" (step: u8) {
  depth = 1e-6 * 1.05.powi(Int(step))  // This goes up to 0.25.
  verdict = report_on(strip([1.0 + depth, 1, 1.0 + depth])).verdict
  if depth < 2.9e-5 { expect verdict is :folds(_) }
  if 3.1e-5 < depth < 2.9e-3 { expect verdict is :undecided(:grazing(_)) }
  if depth > 3.1e-3 { expect verdict is :impossible(_) }
}
