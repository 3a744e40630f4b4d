// Finds where folded panels and hinges touch, and writes down the rule for each such place.

import ./layout { FoldedHinge, Layout, FoldedPanel }
import ./puzzle { Above, Puzzle, Rule, above }
import ./relation { Relation }
import ./shapes { Shape }
import ./sweep { huddles_of, sweep_of }
import /paper/drawing { Fold }
import /paper/panels { TooFine }
import /paper/plane {
  Point, Segment, distance_to_rim, each_touching_pair, encloses, point, rounding, segment,
}
import /progress { Canceled, Progress }

// Whether each hinge with a fixed fold has a rule that makes it fold the way it was drawn.
pub spec fn rules_each_fold(rules: [Rule], hinges: [FoldedHinge], panels: [FoldedPanel]) -> Bool {
  every hinge in hinges {
    if hinge.fold is some(fold) and fold.is_fixed() {
      any rule in rules {
        rule is :crease(upper, lower) and makes_fold(above(upper, lower), fold, hinge, panels)
      }
    }
  }
}

// A mountain ends up with its two panels back to back, and a valley with them front to front.
pub spec fn makes_fold(pair: Above, fold: Fold, hinge: FoldedHinge, panels: [FoldedPanel]) -> Bool {
  (upper, lower) = (pair.upper, pair.lower)
  ((upper, lower) == (hinge.left, hinge.right) or (lower, upper) == (hinge.left, hinge.right))
    and 0 <= upper < panels.size
    and 0 <= lower < panels.size
    and panels[upper].is_face_up == (fold == :mountain)
    and panels[lower].is_face_up == (fold == :valley)
}

pub fn puzzle_of(layout: Layout, tell: fn(Progress) fails Canceled) -> Puzzle {
  claim if succeeds { rules_each_fold(result.rules, layout.hinges, layout.panels) }
  claim if succeeds {
    identical(result.shapes, layout.panels.map(panel => Shape(panel.corners, layout.resolution)))
  }

  shapes = layout.panels.map(panel => Shape(panel.corners, layout.resolution))
  total = shapes.size + layout.hinges.size
  var overlaps = Relation(shapes.size)
  each_touching_pair(
    shapes.map(shape => shape.bounds),
    done => tell(Progress { stage: :overlapping, done, total }),
    (a, b) => {
      if shapes[a].overlaps(shapes[b]) {
        overlaps.add(a, b)
        overlaps.add(b, a)
      }
    },
  )

  contacts = Contacts { layout, shapes, overlaps, hinges_of: hinges_by_panel(layout) }
  var rules = List<Rule>()
  for index, hinge in layout.hinges {
    invariant rules_each_fold(rules, layout.hinges[..index], layout.panels)

    tell(Progress { stage: :overlapping, done: shapes.size + index, total })
    if hinge.fold is some(fold) {
      // If the two sides of a crease don't overlap, no order could say which way it folds.
      if not overlaps.has(hinge.left, hinge.right) { fail TooFine { vertex: hinge.vertex } }
      pair = folded_as(fold, hinge, layout)
      if fold.is_fixed() { rules.push(:crease(pair.upper, pair.lower)) }
    }

    for panel in overlaps.partners(hinge.left) {
      invariant rules_each_fold(rules, layout.hinges[..=index], layout.panels)

      contacts.add_rules(index, panel, edit rules)
    }
  }

  sweep = sweep_of(layout)
  Puzzle { shapes, overlaps, rules, huddles: huddles_of(layout, sweep), sweep }
}

// A valley lays the other panel on the front of this one, and a mountain lays it on the back.
pub fn folded_as(fold: Fold, hinge: FoldedHinge, layout: Layout) -> Above {
  claim if fold.is_fixed() { makes_fold(result, fold, hinge, layout.panels) }

  is_face_up = layout.panels[hinge.left].is_face_up
  if layout.panels[hinge.right].is_face_up == is_face_up { panic("a crease turns the paper over") }

  is_right_above = (fold == :valley) == is_face_up
  if is_right_above { above(hinge.right, hinge.left) } else { above(hinge.left, hinge.right) }
}

fn hinges_by_panel(layout: Layout) -> List<List<Int>> {
  var hinges_of = List.filled(layout.panels.size, List<Int>())
  for index, hinge in layout.hinges {
    hinges_of[hinge.left].push(index)
    hinges_of[hinge.right].push(index)
  }

  hinges_of
}

type Contacts {
  layout: read Layout,
  shapes: [Shape],
  overlaps: read Relation,
  hinges_of: List<List<Int>>,
}

// Adds the rules between a hinge, whose panels are a and b, and a panel c that overlaps a. Whether
// two hinges on one line have their panels on the same side of it is told by which panels overlap.
fn Contacts.add_rules(self, index: Int, c: Int, edit rules: List<Rule>) {
  claim rules.size >= (old rules).size and rules[..(old rules).size] == old rules

  hinge = @layout.hinges[index]
  (a, b) = (hinge.left, hinge.right)
  if c == b { return }

  // A panel is only in a fold's way if it overlaps both of its sides.
  is_on_both = @overlaps.has(b, c)
  if hinge.fold is not none and not is_on_both { return }

  var is_closed = is_on_both and @shapes[c].is_entered_by(hinge.line, @layout.resolution)
  for other_index in @hinges_of[c] {
    other = @layout.hinges[other_index]
    is_first_visit = index < other_index
    match (hinge.fold, other.fold) {
      (some(_), some(_)) => if is_first_visit and c == other.left and @folds_meet(hinge, other) {
        d = other.right
        if @overlaps.has(a, d) and @overlaps.has(b, d) { rules.push(:nested(a, b, c, d)) }
      }
      (none, none) => {
        d = if other.left == c { other.right } else { other.left }
        if is_first_visit and @overlaps.has(b, d) and @seams_meet(hinge, other) {
          rules.push(:parallel(a, b, c, d))
        }
      }
      // To a fold, a sheet with a seam in it is as solid as any other.
      (some(_), none) => is_closed = is_closed or @fold_meets_seam(fold: hinge, seam: other)
      (none, some(_)) => {}
    }
  }

  if is_closed { rules.push(:closed(a, b, c)) }
}

fn Contacts.folds_meet(self, one: FoldedHinge, other: FoldedHinge) -> Bool {
  @any_gap(one, other, gap => is_shut(gap) or @has_paper_past(gap, fold: one, other: other))
}

fn Contacts.seams_meet(self, one: FoldedHinge, other: FoldedHinge) -> Bool {
  @any_gap(one, other, gap => is_shut(gap) or (@covers(one, gap.to) and @covers(other, gap.from)))
}

// The seam's face has to go on past the fold, since one that only reaches that far fits inside it.
fn Contacts.fold_meets_seam(self, fold: FoldedHinge, seam: FoldedHinge) -> Bool {
  face = @layout.corners_of_face(seam.left)
  @any_gap(fold, seam, gap => {
    encloses(face, gap.from)
      and distance_to_rim(face, gap.from) >= @layout.resolution
      and (is_shut(gap) or @has_paper_past(gap, fold: fold, other: seam))
  })
}

// Where to look along the part that two hinges share. A face can taper, so its paper may only cross
// the gap near one end. The middle comes first, since it settles hinges that meet all along. The
// very ends are left out, since they may be a face's corners, which are neither in it nor out.
// These are only samples: paper that crosses at none of them overlaps by two resolutions at most,
// and counts as touching.
const sample_fractions = [0.5, 0.25, 0.75, 0.05, 0.95]

// Two hinges that are a hair apart needn't be in each other's way, since a face may end within that
// hair. So this looks for a gap that paper crosses. Each runs from the first hinge to the second.
fn Contacts.any_gap(
  self,
  one: FoldedHinge,
  other: FoldedHinge,
  is_crossed: fn(Segment) -> Bool,
) -> Bool {
  shared = shared_part(one.line, other.line, @layout.resolution) else return false
  sample_fractions.any(fraction => {
    place = shared.at(fraction)
    is_crossed(segment(place, other.line.at(other.line.fraction(place))))
  })
}

fn is_shut(gap: Segment) -> Bool { gap.length() <= rounding }

// A fold's paper is all on one side of it. This asks whether both hinges have paper on that side,
// just past the gap that runs from the fold to the other hinge.
fn Contacts.has_paper_past(self, gap: Segment, fold: FoldedHinge, other: FoldedHinge) -> Bool {
  along = fold.line.direction()
  inward = point(-along.y, along.x) * if @layout.panels[fold.left].is_face_up { 1.0 } else { -1.0 }
  depth = max((gap.to - gap.from).dot(inward), 0.0) + 0.5 * @layout.resolution
  inside = gap.from + inward * depth
  @covers(fold, inside) and @covers(other, inside)
}

// Whether the faces on both sides of a hinge have paper at a place.
fn Contacts.covers(self, hinge: FoldedHinge, place: Point) -> Bool {
  encloses(@layout.corners_of_face(hinge.left), place)
    and encloses(@layout.corners_of_face(hinge.right), place)
}

// The part of one hinge that lies on another, if any does. They may be two resolutions apart, and a
// hinge that's one resolution inside a panel has entered it, so no distance escapes both tests.
// Where both apply, the rules for entering imply the ones for running together.
inline fn shared_part(one: Segment, other: Segment, resolution: F64) -> Segment? {
  (from, to) = (one.fraction(other.from), one.fraction(other.to))
  (start, end) = (max(min(from, to), 0.0), min(max(from, to), 1.0))
  length = one.length()
  if (end - start) * length <= 4.0 * resolution { return none }

  is_near = [start, end].all(fraction => {
    beside = other.at((fraction - from) / (to - from))
    one.side(beside).abs() <= 2.0 * resolution * length
  })

  if is_near { segment(one.at(start), one.at(end)) } else { none }
}
