// Tells the designer where her drawing was changed, or may not be what she meant.

import ./drawing { Drawing }
import ./mesh { Mesh, Scrap }
import ./network { Line, Network }
import ./plane { Bounds, Point, each_touching_pair, rounding }
import /progress { Canceled, Progress }

pub type NoticeKind =
  // Lines that missed each other by up to `join` were made to meet. Where several crowd together,
  // that can move one farther, and `gap` says how far.
  | joined
  // Lines miss each other by at most `flag`, and weren't joined.
  | near_miss
  // Part of a crease is off the sheet, and was left out.
  | off_sheet
  // Part of a crease runs along the outline, and was left out.
  | on_outline
  // A crease's ends were joined to each other, so it was left out.
  | too_short
  // Creases lie on top of each other, and count as one.
  | doubled

pub data Notice {
  kind: NoticeKind,
  at: Point,
  // For `joined` and `near_miss`, by how much the lines miss. It's 0 for the others.
  gap: F64,
  creases: List<Int>,
}

pub spec fn says_left_out(notices: [Notice], crease: Int) -> Bool {
  any notice in notices { is_loss(notice.kind) and notice.creases == [crease] }
}

pub spec fn is_loss(kind: NoticeKind) -> Bool { kind is :off_sheet | :on_outline | :too_short }

pub spec fn tells_each_loss(notices: [Notice], network: Network, mesh: Mesh) -> Bool {
  (every scrap in mesh.scraps { says_left_out(notices, scrap.crease) })
    and every line in network.lines {
      if line.crease is some(crease) and line.path.size == 1 { says_left_out(notices, crease) }
    }
}

// Returns the notices, in the designer's coordinates.
pub fn find_notices(
  drawing: Drawing,
  network: Network,
  mesh: Mesh,
  tell: fn(Progress) fails Canceled,
) -> List<Notice> {
  claim if succeeds { tells_each_loss(result, network, mesh) }

  all = joins(network, mesh)
    + near_misses(mesh, drawing.tolerances.flag, tell)
    + left_out(network, mesh)
  frame = drawing.frame
  all.map(notice => Notice { ..notice, at: frame.outward(notice.at), gap: notice.gap * frame.size })
}

// Gives a notice for each vertex on the sheet that some line had to be moved to.
fn joins(network: Network, mesh: Mesh) -> List<Notice> {
  var notices = network.points.map(at => Notice { kind: :joined, at, gap: 0.0, creases: [] })
  for line in network.lines {
    for vertex in line.path {
      if mesh.fans[vertex].is_empty() { continue }

      edit notice = notices[vertex]
      notice.gap = max(notice.gap, line.displacement(vertex, notice.at))
      if line.crease is some(crease) { notice.creases.push(crease) }
    }
  }

  notices.filter(notice => notice.gap > rounding)
}

data Miss { gap: F64, edges: List<Int> }

// Gives a notice for each vertex that's close to an edge that doesn't end there.
fn near_misses(mesh: Mesh, limit: F64, tell: fn(Progress) fails Canceled) -> List<Notice> {
  bounds = mesh.edges.map(edge => {
    Bounds.around([mesh.points[edge.from], mesh.points[edge.to]], limit)
  })

  mileposts = Mileposts(mesh)
  var misses = Map<Int, Miss>()
  each_touching_pair(
    bounds,
    done => tell(Progress { stage: :joining, done, total: bounds.size }),
    (a, b) => {
      (one, other) = (mesh.edges[a], mesh.edges[b])
      for (vertex, edge) in [(one.from, b), (one.to, b), (other.from, a), (other.to, a)] {
        gap = mesh.segment(edge).distance(mesh.points[vertex])
        if gap > limit or mesh.fans[vertex].has(edge) { continue }

        // A curved outline has many short sides, which are near each other and don't miss anything.
        is_outline = one.fold is none and other.fold is none
        if is_outline and mileposts.between(mesh, vertex, edge) <= 2.0 * limit { continue }

        edit miss = misses.get_or_insert(vertex, Miss { gap, edges: mesh.fans[vertex] })
        miss.gap = min(miss.gap, gap)
        miss.edges.push_unique(edge)
      }
    },
  )

  misses.map((vertex, miss) => {
    Notice {
      kind: :near_miss,
      at: mesh.points[vertex],
      gap: miss.gap,
      creases: mesh.creases_of(miss.edges),
    }
  })
}

// How far along the outline each of its vertices is.
data Mileposts { at: Map<Int, F64>, perimeter: F64 }

fn Mileposts.new(mesh: Mesh) -> Mileposts {
  var at = Map<Int, F64>(), perimeter = 0.0
  for index, edge in mesh.edges {
    if edge.fold is not none { break }
    at[edge.from] = perimeter
    perimeter += mesh.segment(index).length()
  }

  Mileposts { at, perimeter }
}

// The shorter way along the outline from one of its vertices to the nearest point of one of its
// edges.
fn Mileposts.between(self, mesh: Mesh, vertex: Int, edge: Int) -> F64 {
  side = mesh.segment(edge)
  start = @at.get(vertex) else panic("the vertex is on the outline")
  corner = @at.get(mesh.edges[edge].from) else panic("the edge is on the outline")
  end = corner + side.fraction(mesh.points[vertex]).clamp(0.0, 1.0) * side.length()
  min((end - start).abs(), @perimeter - (end - start).abs())
}

type Places = Map<(NoticeKind, List<Int>), Point>

// Gives a notice for each way that a crease lost some of its length, at the first place that it
// did.
fn left_out(network: Network, mesh: Mesh) -> List<Notice> {
  claim tells_each_loss(result, network, mesh)

  var places = Places()
  for done, line in network.lines {
    invariant has_each_short_line(places, network.lines[..done])

    if line.crease is some(crease) and line.path.size == 1 {
      places[(:too_short, [crease])] = line.drawn.from
    }
  }

  for done, scrap in mesh.scraps {
    invariant has_each_short_line(places, network.lines)
      and has_each_scrap(places, mesh.scraps[..done])

    kind: NoticeKind = if scrap.is_on_outline { :on_outline } else { :off_sheet }
    _ = places.get_or_insert((kind, [scrap.crease]), scrap.at)
  }

  for index, edge in mesh.edges {
    invariant has_each_short_line(places, network.lines) and has_each_scrap(places, mesh.scraps)

    if edge.creases.size > 1 {
      _ = places.get_or_insert((:doubled, edge.creases), mesh.segment(index).at(0.5))
    }
  }

  places.map(((kind, creases), at) => Notice { kind, at, gap: 0.0, creases })
}

spec fn has_each_short_line(places: Places, lines: [Line]) -> Bool {
  every line in lines {
    if line.crease is some(crease) and line.path.size == 1 { places.has((:too_short, [crease])) }
  }
}

spec fn has_each_scrap(places: Places, scraps: [Scrap]) -> Bool {
  every scrap in scraps {
    places.has((:on_outline, [scrap.crease])) or places.has((:off_sheet, [scrap.crease]))
  }
}
