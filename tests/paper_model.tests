// A plain model of real paper, to judge the library's answers by. It knows nothing of the library's
// rules. It looks at cross-sections of a folded shape, and asks whether the paper's lines would
// cross.

import /paper/drawing { Crease, Fold, Mark, Side }
import /paper/plane { Point, Segment, area, distance_to_rim, encloses, point, side_of }
import /report { Panel, Spot }
import ./patterns { Pattern }

// How far to either side of a line the layers are sampled, for a sheet whose size is about 1 to 10.
const reach = 1e-6

// Two panels that are attached along a side, which is `line` in the folded shape.
data Bond { one: Int, other: Int, line: Segment, crease: Int? }

// A layer's end at a line: its panel, and whether it's on the left.
type End = (Int, Bool)

// Paper that joins two ends. It has a crease if it turns back.
data Link { one: End, other: End, crease: Int? }

// The paper at a point of a line: the panels on each side, and which of them are attached there.
data Section { left: List<Int>, right: List<Int>, links: List<Link> }

pub type Model {
  creases: List<Crease>,
  panels: List<Panel>,
  bonds: List<Bond>,
  sections: List<Section>,
}

// What should have been true of a report, and wasn't.
pub data Untrue { what: Text }

pub fn require_that(holds: Bool, what: Str) {
  if not holds { fail Untrue { what } }
}

// Fails if the panels aren't the whole sheet, moved rigidly, and folded at just the creases.
pub fn Model.new(pattern: Pattern, panels: [Panel]) -> Model {
  covered = panels.map(panel => area(panel.corners)).sum()
  require_that((covered - area(pattern.outline).abs()).abs() < reach, "panels cover the sheet")

  var bonds = List<Bond>(), lines = List<Segment>()
  for one, panel in panels {
    require_that(is_rigid(panel), "a panel keeps its shape")
    require_that(not pattern.creases.any(each => cuts_through(each, panel)), "no crease is lost")
    for side in 0..panel.corners.size {
      lines.push(side_of(panel.folded, side))
      for other in 0..one {
        if bond_at(pattern, panels, one, side, other) is some(bond) { bonds.push(bond) }
      }
    }
  }

  var sections = List<Section>()
  for line in lines {
    for place in samples(line, lines) { sections.push_unique(section(panels, bonds, line, place)) }
  }

  Model { creases: pattern.creases, panels, bonds, sections }
}

// Whether a crease passes through a panel, and so isn't folded there.
fn cuts_through(crease: Crease, panel: Panel) -> Bool {
  sides = List.filled_by(panel.corners.size, side => side_of(panel.corners, side))
  samples(crease.segment(), sides).any(place => {
    encloses(panel.corners, place) and distance_to_rim(panel.corners, place) > reach
  })
}

fn is_rigid(panel: Panel) -> Bool {
  (area(panel.folded) > 0.0) == panel.is_face_up and every a in 0..panel.corners.size, b in 0..a {
    flat = panel.corners[a].distance(panel.corners[b])
    (flat - panel.folded[a].distance(panel.folded[b])).abs() < reach
  }
}

fn bond_at(pattern: Pattern, panels: [Panel], one: Int, side: Int, other: Int) -> Bond? {
  (flat, line) = (side_of(panels[one].corners, side), side_of(panels[one].folded, side))
  from = try panels[other].corners.find(flat.from)
  to = try panels[other].corners.find(flat.to)
  tear = panels[other].folded[from].distance(line.from) + panels[other].folded[to].distance(line.to)
  require_that(tear < reach, "the paper isn't torn")

  crease = pattern.creases.find_where(each => each.segment().distance(flat.at(0.5)) < reach)
  is_folded = panels[one].is_face_up != panels[other].is_face_up
  require_that(is_folded == (crease is not none), "the paper folds at just the creases")
  Bond { one, other, line, crease }
}

// A point in each part of a line between the places where other lines meet it.
fn samples(line: Segment, lines: [Segment]) -> List<Point> {
  var stops: List<F64> = [0.0, 1.0]
  for other in lines {
    meetings = [other.from, other.to] + [line.crossing(other)].filter_map(place => place)
    for place in meetings {
      if line.distance(place) < reach { stops.push(line.fraction(place)) }
    }
  }

  stops.sort_by(stop => stop)
  List
    .filled_by(stops.size - 1, at => at)
    .filter(at => (stops[at + 1] - stops[at]) * line.length() > 1000.0 * reach)
    .map(at => line.at((stops[at] + stops[at + 1]) / 2.0))
}

fn section(panels: [Panel], bonds: [Bond], line: Segment, place: Point) -> Section {
  aside = point(-line.direction().y, line.direction().x) * reach
  all = List.filled_by(panels.size, panel => panel)
  left = all.filter(panel => encloses(panels[panel].folded, place + aside))
  right = all.filter(panel => encloses(panels[panel].folded, place - aside))
  through = left
    .filter(panel => right.has(panel))
    .map(panel => Link { one: (panel, true), other: (panel, false), crease: none })
  joined = bonds.filter(bond => bond.line.distance(place) < reach).map(bond => Link {
    one: (bond.one, left.has(bond.one)),
    other: (bond.other, left.has(bond.other)),
    crease: bond.crease,
  })

  Section { left, right, links: through + joined }
}

// The same folded shape, with other mountains and valleys.
pub fn Model.redrawn(self, pattern: Pattern) -> Model { Model { ..self, creases: pattern.creases } }

// Two convex panels overlap unless a side of one of them has all of the other beyond it.
pub fn Model.overlap(self, a: Int, b: Int) -> Bool {
  a != b and not is_beyond(@panels[a], @panels[b]) and not is_beyond(@panels[b], @panels[a])
}

fn is_beyond(panel: Panel, other: Panel) -> Bool {
  inward = if other.is_face_up { 1.0 } else { -1.0 }
  any at in 0..other.folded.size {
    side = side_of(other.folded, at)
    panel.folded.all(corner => side.side(corner) * inward < reach * side.length())
  }
}

// Whether someone who looks at the marked side of a face sees all of it. The face is all the paper
// that can be reached from the mark without crossing a crease.
pub fn Model.shows(self, mark: Mark, is_above: fn(Int, Int) -> Bool) -> Bool {
  start = @panels.find_where(panel => {
    encloses(panel.corners, mark.at) or distance_to_rim(panel.corners, mark.at) < reach
  }) else panic("a mark is on the sheet")

  var face = Set.of([start])
  for _ in @panels {
    for bond in @bonds.filter(it => it.crease is none) {
      if face.has(bond.one) or face.has(bond.other) { face.extend([bond.one, bond.other]) }
    }
  }

  side_on_top = if @panels[start].is_face_up { Side.front } else { Side.back }
  every part in face.keys(), other in 0..@panels.size {
    not @overlap(part, other) or is_above(part, other) == (mark.side == side_on_top)
  }
}

// Whether real paper could lie this way.
pub fn Model.allows(self, is_above: fn(Int, Int) -> Bool) -> Bool {
  @bonds.all(bond => @folds_as_drawn(bond, is_above))
    and @sections.all(section => section.is_untangled(is_above))
}

// A valley has the fronts of its two panels facing each other, so the upper one is face down. An
// open crease may be either.
fn Model.folds_as_drawn(self, bond: Bond, is_above: fn(Int, Int) -> Bool) -> Bool {
  crease = @creases[bond.crease else return true]
  upper = if is_above(bond.one, bond.other) { bond.one } else { bond.other }
  crease.fold != if @panels[upper].is_face_up { Fold.valley } else { Fold.mountain }
}

// Put the layers' ends around a circle, down the left side and up the right. Each link is then a
// chord, and no two may cross.
fn Section.is_untangled(self, is_above: fn(Int, Int) -> Bool) -> Bool {
  left = top_down(@left, is_above) else return false
  right = top_down(@right, is_above) else return false
  circle = left.map(panel => (panel, true)) + right.reversed().map(panel => (panel, false))
  chords = @links.map(link => {
    start = circle.find(link.one) else panic("a link starts at a layer")
    end = circle.find(link.other) else panic("a link ends at a layer")
    (min(start, end), max(start, end))
  })

  not chords.any(((a, b)) => chords.any(((c, d)) => a < c < b < d))
}

// Returns none unless the panels are in one order, with no gap and no loop.
fn top_down(panels: [Int], is_above: fn(Int, Int) -> Bool) -> List<Int>? {
  pile = panels.sorted_by(panel => panels.count(other => is_above(other, panel)))
  is_sorted = every low in 0..pile.size, high in 0..low {
    is_above(pile[high], pile[low]) and not is_above(pile[low], pile[high])
  }

  if is_sorted { pile } else { none }
}

// Whether a spot's faces could be stacked on their own, with the paper cut along every crease that
// the spot doesn't name. This tries every order, including those with rings.
pub fn Model.can_stack(self, spot: Spot) -> Bool {
  all = List.filled_by(@panels.size, panel => panel)
  panels = all.filter(panel => spot.faces.has(@panels[panel].face))
  var stages = List<Stage>()
  for late, b in panels {
    for early, a in panels[..late] {
      stages.push(Stage { a, b, part: @part(panels[..early + 1] + [b], spot.creases) })
    }
  }

  var order = Set<(Int, Int)>()
  can_finish(stages, edit order)
}

// A pair to put in order, and a part of the model whose other pairs are all in earlier stages.
data Stage { a: Int, b: Int, part: Model }

fn can_finish(stages: [Stage], edit order: Set<(Int, Int)>) -> Bool {
  stage = stages.first() else return true
  (a, b) = (stage.a, stage.b)
  choices: List<(Int, Int)> = if stage.part.overlap(a, b) { [(a, b), (b, a)] } else { [(a, b)] }
  for choice in choices {
    order.add(choice)
    is_allowed = stage.part.allows((upper, lower) => order.has((upper, lower)))
    if is_allowed and can_finish(stages[1..], edit order) { return true }
    _ = order.swap_remove(choice)
  }

  false
}

fn Model.part(self, panels: [Int], creases: [Int]) -> Model {
  var sections = List<Section>()
  for whole in @sections {
    sections.push_unique(Section {
      left: whole.left.filter(panel => panels.has(panel)),
      right: whole.right.filter(panel => panels.has(panel)),
      links: whole.links.filter(link => {
        panels.has(link.one.0) and panels.has(link.other.0) and is_uncut(link.crease, creases)
      }),
    })
  }

  bonds = @bonds.filter(bond => {
    panels.has(bond.one) and panels.has(bond.other) and is_uncut(bond.crease, creases)
  })

  Model { creases: @creases, panels: @panels, bonds, sections }
}

fn is_uncut(crease: Int?, kept: [Int]) -> Bool { kept.has(crease else return true) }
