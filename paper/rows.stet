// Follows rows of edges that lie end to end, and finds the stretches, which are their straight
// parts. A short edge says little about which way its crease runs, so angles and reflections go by
// its whole stretch.

import ./mesh { Edge, Mesh }
import ./plane { Point, segment }

// Edges that lie end to end, and the vertices before, between and after them.
pub data Row { vertices: List<Int>, edges: List<Int> }

// The vertices at the ends of a stretch.
pub data StretchEnds { from: Int, to: Int }

// Returns the ends of the stretch that each edge is part of, in the edge's own direction. An edge
// of the outline is a stretch by itself, and so is one in a ring that nothing else meets.
pub fn stretch_ends_of(
  points: [Point],
  edges: [Edge],
  fans: [List<Int>],
  tolerance: F64,
) -> List<StretchEnds> {
  var ends = edges.map(edge => StretchEnds { from: edge.from, to: edge.to })
  for start, fan in fans {
    if is_break(fan, edges) { continue }

    for first in fan {
      row = row_from(start, first, edges, fans, _ => false)
      for (low, high) in straight_parts(row.vertices.map(vertex => points[vertex]), tolerance) {
        for at in low..high {
          // A row is followed from both ends, and each edge is set on the way that it points.
          if edges[row.edges[at]].from == row.vertices[at] {
            ends[row.edges[at]] = StretchEnds { from: row.vertices[low], to: row.vertices[high] }
          }
        }
      }
    }
  }

  ends
}

// Returns, for each vertex inside a row of edges, how far the whole row strays from the straight
// line between its ends. It's 0 for any other vertex. A row goes on until something else meets it,
// or `is_end` says so. A ring starts and ends at its first vertex.
pub fn strays_of(mesh: Mesh, is_end: fn(Int) -> Bool) -> List<F64> {
  points = mesh.points
  var strays = List.filled(points.size, 0.0), is_done = List.filled(points.size, false)
  for start, fan in mesh.fans {
    if is_done[start] or not is_break(fan, mesh.edges) or is_end(start) { continue }

    // The row is followed to one of its ends, and then all the way back.
    ahead = row_from(start, fan[0], mesh.edges, mesh.fans, is_end)
    (end, last) = (ahead.vertices[ahead.edges.size], ahead.edges[ahead.edges.size - 1])
    row = row_from(end, last, mesh.edges, mesh.fans, is_end).vertices
    (chord, breaks) = (segment(points[end], points[row[row.size - 1]]), row[1..row.size - 1])
    var stray = 0.0
    for vertex in breaks { stray = max(stray, chord.distance(points[vertex])) }
    for vertex in breaks + [start] { (strays[vertex], is_done[vertex]) = (stray, true) }
  }

  strays
}

// The whole stretch that an edge is part of, in that edge's own direction.
pub fn stretch_through(edge: Int, edges: [Edge], fans: [List<Int>], ends: [StretchEnds]) -> Row {
  back = row_from(edges[edge].to, edge, edges, fans, vertex => ends_a_stretch(vertex, fans, ends))
  (start, first) = (back.vertices[back.edges.size], back.edges[back.edges.size - 1])
  row_from(start, first, edges, fans, vertex => ends_a_stretch(vertex, fans, ends))
}

fn ends_a_stretch(vertex: Int, fans: [List<Int>], ends: [StretchEnds]) -> Bool {
  fans[vertex].any(edge => ends[edge].from == vertex or ends[edge].to == vertex)
}

// Whether all that happens at a vertex is that one crease takes over from another.
fn is_break(fan: [Int], edges: [Edge]) -> Bool {
  fan.size == 2 and fan.all(edge => edges[edge].fold is not none)
}

fn row_from(
  start: Int,
  first: Int,
  edges: [Edge],
  fans: [List<Int>],
  is_end: fn(Int) -> Bool,
) -> Row {
  var row = Row { vertices: [start], edges: [] }, vertex = start, edge = first
  loop {
    vertex = edges[edge].other_end(vertex)
    row.vertices.push(vertex)
    row.edges.push(edge)
    if vertex == start or not is_break(fans[vertex], edges) or is_end(vertex) { return row }

    edge = if fans[vertex][0] == edge { fans[vertex][1] } else { fans[vertex][0] }
  }
}

// Cuts a path at its bends until each part is straight to within the tolerance, as Douglas and
// Peucker do. Each part is the positions of its first place and its last.
fn straight_parts(path: [Point], tolerance: F64) -> List<(Int, Int)> {
  var parts = List<(Int, Int)>(), waiting: List<(Int, Int)> = [(0, path.size - 1)]
  while waiting.pop() is some((low, high)) {
    (chord, inner) = (segment(path[low], path[high]), path[low + 1..high])
    if inner.find_max_by(place => chord.distance(place)) is some(at)
        and chord.distance(inner[at]) > tolerance {
      waiting.extend([(low, low + 1 + at), (low + 1 + at, high)])
    } else {
      parts.push((low, high))
    }
  }

  parts
}
