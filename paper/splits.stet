// A point where a crease was only split says nothing about where lines meet, though it may be
// within `join` of another line. So creases are joined whole, and split again afterward.

import ./drawing { Drawing, Fold }
import ./network { Line, Network, lists_each_crease, unordered }
import ./plane { Point, Segment, rounding, segment }
import ./point_index { PointIndex }

// A crease, turned if need be to run the same way as the whole crease that it's part of.
pub data Part { crease: Int, along: Segment }

// Creases with one fold, that lie end to end and exactly in line. Most are a single crease.
pub data WholeCrease { parts: List<Part> }

pub fn WholeCrease.segment(self) -> Segment {
  segment(@parts[0].along.from, @parts[@parts.size - 1].along.to)
}

fn WholeCrease.turned(self) -> WholeCrease {
  WholeCrease { parts: @parts.reversed().map(part => Part { ..part, along: part.along.turned() }) }
}

// Each drawn crease is part of one whole crease, and those are in the order of their first parts.
pub fn wholes_of(drawing: Drawing) -> List<WholeCrease> {
  (creases, blur) = (drawing.creases[..], drawing.blur())
  var tips = PointIndex(blur), leaving = Map<(Int, Fold), List<Part>>()
  for index, crease in creases {
    for along in [crease.segment(), crease.segment().turned()] {
      leaving.get_or_insert((tips.at(along.from), crease.fold), [])
        .push(Part { crease: index, along })
    }
  }

  var wholes = List<WholeCrease>(), is_taken = List.filled(creases.size, false)
  for index, crease in creases {
    if replace(edit is_taken[index], true) { continue }

    var whole = WholeCrease { parts: [Part { crease: index, along: crease.segment() }] }
    for _ in 0..2 {
      loop {
        line = whole.segment()
        parts = leaving.get((tips.at(line.to), crease.fold)) else break
        onward = parts.filter(part => {
          not is_taken[part.crease] and segment(line.from, part.along.to).distance(line.to) <= blur
        })

        // The shortest goes first, so that one with no length isn't passed over.
        next = onward.min_by(part => part.along.length()) else break
        is_taken[next.crease] = true
        whole.parts.push(next)
      }

      whole = whole.turned()
    }

    wholes.push(whole)
  }

  wholes
}

// The vertices where whole creases are split, between each pair of others that are next to each
// other. They're in order from the lower-numbered of those two.
type Splits {
  points: List<Point>,
  is_split: List<Bool>,
  between: Map<(Int, Int), List<Int>> = Map(),
}

// Takes a network with a line for each whole crease, and gives each part a line of its own. No line
// moves, and none comes to meet another.
pub fn split_again(take network: Network, wholes: [WholeCrease], drawing: Drawing) -> Network {
  claim lists_each_crease(result.lines, drawing.outline.size, drawing.creases.size)

  (sides, join) = (drawing.outline.size, drawing.tolerances.join)
  var splits = Splits { points: take network.points, is_split: take network.is_split }
  stops = List.filled_by(wholes.size, at => splits.add(wholes[at], network.lines[sides + at], join))

  var paths = List.filled(drawing.creases.size, List<Int>())
  for at, whole in wholes {
    path = splits.refined(network.lines[sides + at].path)
    steps = Map.of_pairs(List.filled_by(path.size, step => (path[step], step)))
    ends = stops[at].map(vertex => steps.get(vertex) else panic("a line is split on its path"))
    for index, part in whole.parts {
      (first, last) = unordered(ends[index], ends[index + 1])
      edit own = paths[part.crease]
      own.extend(path[first..=last])
      if part.along != drawing.creases[part.crease].segment() { own.reverse() }
    }
  }

  var lines = network.lines[..sides].map(side => Line { ..side, path: splits.refined(side.path) })
  for crease in 0..drawing.creases.size {
    invariant lists_each_crease(lines, sides, crease)

    if paths[crease].is_empty() { panic("a crease is part of a whole") }
    lines.push(Line { drawn: drawing.creases[crease].segment(), crease, path: paths[crease] })
  }

  Network { points: splits.points, is_split: splits.is_split, lines }
}

// Returns the vertices before, between and after a whole crease's parts.
fn Splits.add(edit self, whole: WholeCrease, line: Line, join: F64) -> List<Int> {
  path = line.path[..]
  if path.size == 1 { return List.filled(whole.parts.size + 1, path[0]) }

  var stops: List<Int> = [path[0]], step = 1
  for part in whole.parts[1..] {
    place = part.along.from
    while step < path.size - 1
        and line.drawn.fraction(@points[path[step]]) < line.drawn.fraction(place) {
      step += 1
    }

    stops.push(@vertex_at(place, path[step - 1], path[step], join))
  }

  stops + [path[path.size - 1]]
}

// Finds or adds the vertex for a split that's between two others. If joining has moved the line
// there, the split moves with it.
fn Splits.vertex_at(edit self, drawn: Point, from: Int, to: Int, join: F64) -> Int {
  span = segment(@points[from], @points[to])
  is_moved = span.distance(drawn) > rounding
  place = if is_moved { span.at(span.fraction(drawn).clamp(0.0, 1.0)) } else { drawn }
  start = @points[min(from, to)]
  edit inner = @between.get_or_insert(unordered(from, to), [])
  at = inner.partition_point(vertex => start.distance(@points[vertex]) < start.distance(place))
  for vertex in [from, to] + inner[max(at - 1, 0)..min(at + 1, inner.size)] {
    // Her own point is more exact than a crossing that was worked out.
    if @points[vertex].distance(drawn) <= rounding { @points[vertex] = drawn }
    if @points[vertex].distance(place) <= join { return vertex }
  }

  inner.insert(at, @points.size)
  @points.push(place)
  @is_split.push(true)
  @points.size - 1
}

// The same path, with each split that's on it. That includes those of any line that it lies on.
fn Splits.refined(self, path: [Int]) -> List<Int> {
  var refined: List<Int> = [path[0]]
  for step in 1..path.size {
    (from, to) = (path[step - 1], path[step])
    if @between.get(unordered(from, to)) is some(inner) {
      refined.append(if from < to { copy inner } else { inner.reversed() })
    }

    refined.push(to)
  }

  refined
}
