// Vertices that fail. One that a rough drawing could explain is doubtful, and any other is certain.

import math { pi }
import /paper/drawing { Crease, Fold, Tolerances }
import /paper/plane { Point, point }
import /paper/vertices { Flaw }
import /report { Conflict, Spot }
import ./folded { Blank, folded_at_random }
import ./judge { report_on }
import ./patterns { Pattern, mountain, on_150_mm, opposite, rectangle, turned_and_rounded, valley }

fn Pattern.only_fails_for(self, flaw: Flaw, at: Point) -> Bool {
  report_on(self).verdict is :impossible([conflict])
    and conflict.flaw == flaw
    and conflict.spot.at.distance(at) < 1e-9
}

// A sheet that's folded in quarters, except that its top crease ends at `x` and not at 75.
fn quarters(x: F64) -> Pattern {
  mountains = [mountain(75, 75, 150, 75), mountain(75, 75, x, 150), mountain(75, 75, 0, 75)]
  on_150_mm(mountains + [valley(75, 75, 75, 0)])
}

fn row_through(stops: [Point]) -> Pattern {
  on_150_mm(List.filled_by(stops.size - 1, at => Crease {
    from: stops[at],
    to: stops[at + 1],
    fold: :mountain,
  }))
}

// A mountain up the middle in 100 pieces, which bows sideways by `bulge`.
fn bow(bulge: F64) -> Pattern {
  row_through(
    List.filled_by(101, at => point(75.0 + bulge * (pi * F64(at) / 100.0).sin(), 1.5 * F64(at)))
  )
}

test "a good pattern that's saved to 0.01 mm is undecided, until `join` is raised" {
  mountains = [mountain(0, 0, 62.13, 150), mountain(31.07, 75, 150, 124.26)]
  pattern = on_150_mm(mountains + [valley(31.07, 75, 0, 150)])
  report = report_on(pattern)
  expect report.notices.map(notice => (notice.kind, notice.creases))
    == [(:near_miss, [0, 1, 2]), (:near_miss, [0, 1, 2])]
  :undecided(:doubtful_vertices(spots)) = report.verdict else panic("it should be doubtful")
  expect spots.map(spot => (spot.creases, spot.faces.size)) == [([1, 2], 2), ([0, 2], 4)]
  expect spots.all(spot => spot.at.distance(point(31.07, 75)) < 0.01)
  expect report.panels.is_empty()
  expect report_on(pattern, Tolerances { join: 1e-4 }).verdict is :folds(_)
}

test "a vertex passes, is doubtful or is certain, by how far its angles are off" {
  expect report_on(quarters(75.01)).verdict is :folds(_)
  expect report_on(quarters(75.5)).verdict is :undecided(:doubtful_vertices([spot]))
    and spot == Spot { at: point(75, 75), creases: [0, 1, 2, 3], faces: [0, 1, 2, 3] }
  expect quarters(77).only_fails_for(:unbalanced_angles, point(75, 75))
}

test "a certain vertex is named for the flaw that rounding can't explain" {
  expect quarters(75.5).spelled("MMMM").only_fails_for(:unbalanced_folds, point(75, 75))
}

test "a doubtful vertex doesn't bury a certain one" {
  var pattern = quarters(75.5)
  pattern.creases.push(mountain(20, 0, 20, 30))
  expect pattern.only_fails_for(:odd_creases, point(20, 30))
}

test "a crease that stops short is only doubtful if that's flagged" {
  report = report_on(on_150_mm([mountain(75, 0, 75, 149.9)]))
  [notice] = report.notices else panic("there should be one notice")
  expect notice.kind == :near_miss and notice.at.distance(point(75, 149.9)) < 1e-9
  expect report.verdict is :undecided(:doubtful_vertices([spot])) and spot.at == notice.at
  expect on_150_mm([mountain(75, 0, 75, 149.8)]).only_fails_for(:odd_creases, point(75, 149.8))
}

test "a curved crease is impossible, though each of its bends is slight" {
  expect report_on(bow(5)).verdict is :impossible(conflicts)
    and conflicts.all(conflict => conflict.flaw == :unbalanced_angles)
}

test "a ring is impossible at every bend" {
  stops = List.filled_by(101, at => {
    angle = pi * F64(at) / 50.0
    point(75, 75) + point(angle.cos(), angle.sin()) * 30.0
  })

  expect report_on(row_through(stops)).verdict is :impossible(conflicts) and conflicts.size == 100
}

// Two of its creases meet just short of the outline, and one of them is in two rounded pieces.
test "creases that only meet each other because of a near miss aren't a crooked row" {
  design = folded_at_random(:fork, 2758933221, 4, true)
  saved = design.moved(at => turned_and_rounded(at * 25.0, 128, 100))
  expect report_on(saved).verdict is :undecided(:doubtful_vertices(_))
}

test "a crease may end at the largest number that there is" {
  size = 1e308 + 1e306 * F64(each(0..30))
  crease = mountain(size / 2.0, 0, size / 2.0, F64.max_value())
  expect report_on(Pattern { outline: rectangle(size, size), creases: [crease] }).verdict
    is :folds(_)
}

fn vertex_conflicts(pattern: Pattern) -> List<Conflict> {
  :impossible(conflicts) = report_on(pattern).verdict else return []
  conflicts.filter(conflict => conflict.flaw != :layers_collide)
}

// The sheet was really folded, so it has no conflict unless one of its creases is then reversed.
test "saving to 0.01 mm makes no vertex a conflict that wasn't one" (
  seed: u32,
  blank: Blank,
  turn: u8,
  has_mistake: Bool,
) {
  var design = folded_at_random(blank, seed, 4, true)
  if has_mistake and edit design.creases.last() is some(crease) {
    crease.fold = opposite(crease.fold)
  }

  real = vertex_conflicts(design.moved(at => turned_and_rounded(at * 25.0, F64(turn), 1e9)))
  saved = design.moved(at => turned_and_rounded(at * 25.0, F64(turn), 100))
  shown = vertex_conflicts(saved)
  expect shown.all(one => real.any(other => one.spot.at.distance(other.spot.at) < 0.05))

  // Nor does it hide her mistake, except at a near miss.
  misses = report_on(saved).notices.filter(notice => notice.kind == :near_miss)
  places = shown.map(conflict => conflict.spot.at) + misses.map(miss => miss.at)
  expect real.all(conflict => places.any(at => at.distance(conflict.spot.at) < 0.05))
}

// Each crease is about half a sheet long, so moving its ends by a tolerance turns it by 4 times
// that.
test "angles are doubtful between what `join` explains and what `flag` does" (step: u8) {
  tolerances = each(Tolerances {}, Tolerances { join: 1e-6, flag: 1e-2 }, Tolerances { flag: 1e-5 })
  angle = 1e-5 * 1.04.powi(Int(step))  // This goes up to 0.22.
  pattern = quarters(75.0 + 75.0 * angle.tan())
  verdict = report_on(pattern, tolerances).verdict
  turn = 4.0 * (3.0 + angle.cos())
  expect (verdict is :impossible(_)) == (angle > turn * tolerances.flag)
  expect (verdict is :undecided(:doubtful_vertices([_])))
    == (turn * tolerances.join < angle <= turn * tolerances.flag)
}

// A ripple of 0.01 mm makes each bend fail. It's 0 in the middle, where the row strays the
// farthest.
test "slight bends are certain just if their row strays by more than twice `flag`" (step: u8) {
  bulge = 0.011 + F64(step) / 400.0
  stops = bow(bulge).creases.map(crease => crease.from) + [point(75, 150)]
  rippled = List.filled_by(stops.size, at => stops[at] - point(0.01 * F64(at % 2), 0))
  verdict = report_on(row_through(rippled)).verdict
  if bulge > 0.3 {
    expect verdict is :impossible(conflicts) and conflicts.size == 99
  } else {
    expect verdict is :undecided(:doubtful_vertices(spots)) and spots.size == 99
  }
}

// Two mountains trap a wedge on the top side. A third crease stops 0.02 mm short of that side,
// `gap` from the wedge's tip, which is a near miss.
test "a vertex is doubtful just if a near miss is within `flag` of it, in any units" (
  step: u8,
  shift: u8,
) {
  (gap, x) = (0.0505 + F64(step) / 1000.0, 75.0 + F64(shift) / 100.0)
  end = x + each(1.0, -1.0) * (gap * gap - 0.02 * 0.02).sqrt()
  wedge = [mountain(x, 150, x - 10.0, 0), mountain(x, 150, x + 10.0, 0)]
  pattern = on_150_mm(wedge + [valley(end, 149.98, if end > x { 150.0 } else { 0.0 }, 100)])
  (scale, origin) = each((1.0, 0.0), (1e-200, 0.0), (1e200, 0.0), (-25.4, 1e6))
  flaws = vertex_conflicts(pattern.moved(at => at * scale + point(origin, origin)))
    .map(conflict => conflict.flaw)
  expect flaws == if gap > 0.15 { [:trapped_wedge] } else { [] }
}
