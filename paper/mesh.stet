// The crease pattern as a graph: the edges that lie on the sheet, once each, between its vertices.

import ./drawing { BadPattern, Clash, Crease, Drawing, Fold }
import ./joining { are_parallel, join_lines }
import ./network { Line, Network, unordered }
import ./plane { Point, Segment, area, encloses, point, segment }
import ./rows { StretchEnds, stretch_ends_of }
import ./stretches { OpenStretch, follow_fixed, open_stretches }
import /progress { Canceled, Progress }

// An edge of the outline has no fold and no creases, and has the sheet on its left. Any other lists
// the drawn creases that it's part of, and is a mountain, a valley or `open`. Only stretches lean.
pub data Edge { from: Int, to: Int, fold: Fold?, creases: List<Int> }

pub fn Edge.other_end(self, vertex: Int) -> Int {
  if vertex == @from { @to } else { @from }
}

// A part of a drawn crease that was left out. It ends at the vertex `step` along the crease's line.
pub data Scrap { crease: Int, step: Int, at: Point, is_on_outline: Bool }

pub data Mesh {
  points: List<Point>,
  // Whether all that happens at each vertex is that a straight crease was split there.
  is_split: List<Bool>,
  // The outline's come first, in order.
  edges: List<Edge>,
  // The edges at each vertex, counterclockwise. A vertex that's off the sheet has none.
  fans: List<List<Int>>,
  // The ends of the stretch that each edge is part of.
  stretch_ends: List<StretchEnds>,
  // Just the stretches that have an open crease in them.
  stretches: List<OpenStretch>,
  scraps: List<Scrap>,
}

pub spec fn fold_as_drawn(edges: [Edge], creases: [Crease]) -> Bool {
  every edge in edges, crease in edge.creases {
    0 <= crease < creases.size
      and edge.fold is not none
      and (edge.fold == creases[crease].fold or not creases[crease].fold.is_fixed())
  }
}

// Whether the pieces of a crease's line, up to its vertex at `end`, are each an edge or a scrap.
pub spec fn has_pieces(edges: [Edge], scraps: [Scrap], line: Line, end: Int) -> Bool {
  crease = line.crease else return true
  every step in 1..min(end, line.path.size) { has_piece(edges, scraps, crease, line.path, step) }
}

pub spec fn has_piece(edges: [Edge], scraps: [Scrap], crease: Int, path: [Int], step: Int) -> Bool {
  if not (0 < step < path.size) { return false }

  ends = unordered(path[step - 1], path[step])
  is_edge = any edge in edges {
    edge.creases.has(crease) and unordered(edge.from, edge.to) == ends
  }

  is_edge or any scrap in scraps { scrap.crease == crease and scrap.step == step }
}

spec fn finds_each_edge(edge_between: Map<(Int, Int), Int>, edges: [Edge]) -> Bool {
  every ends, index in edge_between {
    0 <= index < edges.size and unordered(edges[index].from, edges[index].to) == ends
  }
}

// Refuses an outline that isn't a simple polygon. It's joined by itself for this, since a crease
// can draw two of its sides together that weren't touching.
pub fn check_outline(drawing: Drawing, tell: fn(Progress) fails Canceled) {
  _ = border_of(drawing, join_lines(drawing.without_creases(), tell))
}

// The outline has to have passed `check_outline`, so any fault in it now is put down to the
// creases.
pub fn Mesh.new(drawing: Drawing, network: Network) -> Mesh {
  claim if succeeds { fold_as_drawn(result.edges, drawing.creases) }
  claim if succeeds {
    every line in network.lines {
      has_pieces(result.edges, result.scraps, line, line.path.size)
    }
  }

  border = border_of(drawing, network) catch fault {
    corner = drawing.frame.outward(drawing.outline[0])
    fail BadPattern.tangled(if fault is :outline_touches_itself(at) { at } else { corner })
  }

  corners = border.map(vertex => network.points[vertex])
  var edges = List<Edge>(), edge_between = Map<(Int, Int), Int>(), scraps = List<Scrap>()
  for at, from in border {
    to = border[(at + 1) % border.size]
    edge_between[unordered(from, to)] = edges.size
    edges.push(Edge { from, to, fold: none, creases: [] })
  }

  for done, line in network.lines {
    crease = line.crease else continue
    drawn = drawing.creases[crease].fold
    fold: Fold = if drawn.is_fixed() { drawn } else { :open }
    for step in 1..line.path.size {
      invariant fold_as_drawn(edges, drawing.creases) and finds_each_edge(edge_between, edges)
      invariant every each in network.lines[..done] {
        has_pieces(edges, scraps, each, each.path.size)
      }

      invariant has_pieces(edges, scraps, line, step)

      (from, to) = (line.path[step - 1], line.path[step])
      at = segment(network.points[from], network.points[to]).at(0.5)
      if edge_between.get(unordered(from, to)) is some(known) {
        edit edge = edges[known]
        if edge.fold is none {
          scraps.push(Scrap { crease, step, at, is_on_outline: true })
        } else if edge.fold == fold or fold == :open {
          edge.creases.push(crease)
        } else if edge.fold == :open {
          edge.fold = fold
          edge.creases.push(crease)
        } else {
          fail clash(drawing, edge.creases, crease, drawing.frame.outward(at))
        }
      } else if encloses(corners, at) {
        edge_between[unordered(from, to)] = edges.size
        edges.push(Edge { from, to, fold, creases: [crease] })
      } else {
        scraps.push(Scrap { crease, step, at, is_on_outline: false })
      }
    }
  }

  fans = fans_of(network.points, edges)
  stretch_ends = stretch_ends_of(network.points, edges, fans, drawing.tolerances.join)
  stretches = open_stretches(edges, fans, stretch_ends, drawing.creases)
  follow_fixed(edit edges, stretches, drawing.creases)
  Mesh {
    points: network.points,
    is_split: network.is_split,
    edges,
    fans,
    stretch_ends,
    stretches,
    scraps,
  }
}

// Says why a crease can't share an edge with others that fold the opposite way. If it isn't
// parallel to any of them, then it was only joining that put it there.
fn clash(drawing: Drawing, others: [Int], later: Int, at: Point) -> BadPattern {
  crease = drawing.creases[later]
  fixed = others.filter(other => drawing.creases[other].fold.is_fixed())
  earlier = fixed.first_where(other => {
    are_parallel(drawing.creases[other].segment(), crease.segment(), drawing.tolerances.join)
  }) else return :tangled(at)

  (mountain, valley) = if crease.fold == :mountain { (later, earlier) } else { (earlier, later) }
  :mountain_on_valley(Clash { mountain, valley, at })
}

// Returns the vertices of the outline, counterclockwise.
fn border_of(drawing: Drawing, network: Network) -> List<Int> fails BadPattern {
  var border = Set<Int>()
  for line in network.lines[..drawing.outline.size] {
    for vertex in line.path[..line.path.size - 1] {
      if not border.add(vertex) {
        fail :outline_touches_itself(drawing.frame.outward(network.points[vertex]))
      }
    }
  }

  if border.size < 3 { fail :no_sheet }
  cycle = border.keys()
  if area(cycle.map(vertex => network.points[vertex])) > 0.0 { cycle } else { cycle.reversed() }
}

fn fans_of(points: [Point], edges: [Edge]) -> List<List<Int>> {
  var fans = List.filled(points.size, List<Int>())
  for index, edge in edges {
    fans[edge.from].push(index)
    fans[edge.to].push(index)
  }

  for vertex in 0..points.size {
    fans[vertex].sort_by(edge => {
      heading = points[edges[edge].other_end(vertex)] - points[vertex]
      heading.y.atan2(heading.x)
    })
  }

  fans
}

pub fn Mesh.segment(self, edge: Int) -> Segment {
  segment(@points[@edges[edge].from], @points[@edges[edge].to])
}

// The line of the whole stretch that an edge is part of.
pub fn Mesh.stretch_line(self, edge: Int) -> Segment {
  segment(@points[@stretch_ends[edge].from], @points[@stretch_ends[edge].to])
}

// The way from one end of an edge, along it, to the end of its stretch.
pub fn Mesh.arm(self, edge: Int, vertex: Int) -> Point {
  line = @stretch_line(edge)
  (if vertex == @edges[edge].from { line.to } else { line.from }) - @points[vertex]
}

pub fn Mesh.middle_of(self, vertices: [Int]) -> Point {
  var middle = point(0, 0)
  for vertex in vertices { middle += @points[vertex] / F64(vertices.size) }
  middle
}

pub fn Mesh.folds_at(self, vertex: Int) -> List<Fold?> {
  @fans[vertex].map(edge => @edges[edge].fold)
}

// The drawn creases that some edges are part of, in order.
pub fn Mesh.creases_of(self, edges: [Int]) -> List<Int> {
  claim every edge in edges, crease in @edges[edge].creases { result.has(crease) }

  Set.of(edges.flat_map(edge => @edges[edge].creases)).keys().sorted()
}
