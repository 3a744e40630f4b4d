// Reflects each face into its folded position.

import ./faces { Faces }
import ./mesh { Mesh }
import ./plane { Point, Segment, area, point }

// A rigid motion, as where it takes the origin and the two axes.
pub data Placement { origin: Point, x_axis: Point, y_axis: Point }

pub fn Placement.move(self, place: Point) -> Point { @origin + @turn(place) }
pub fn Placement.is_face_up(self) -> Bool { @x_axis.cross(@y_axis) > 0.0 }

fn Placement.turn(self, heading: Point) -> Point { @x_axis * heading.x + @y_axis * heading.y }

// The placement of the face on the other side of a crease.
fn Placement.across(self, crease: Segment) -> Placement {
  direction = crease.direction()
  Placement {
    origin: @move(crease.from + mirrored(-crease.from, direction)),
    x_axis: @turn(mirrored(point(1, 0), direction)),
    y_axis: @turn(mirrored(point(0, 1), direction)),
  }
}

fn mirrored(heading: Point, direction: Point) -> Point {
  direction * (2.0 * heading.dot(direction)) - heading
}

// A way to reach a face, and how much error may have built up along it.
data Route { face: Int, placement: Placement, doubt: F64 }

fn is_surer(a: Route, b: Route) -> Bool { a.doubt < b.doubt }

// The largest face stays where it is. A short crease has a less certain direction than a long one,
// so each other face is reached across the longest creases that will do.
pub fn place_faces(mesh: Mesh, faces: Faces) -> List<Placement> {
  var crossings = List.filled(faces.rims.size, List<(Int, Int)>())
  for edge, left in faces.left {
    right = faces.right[edge] else continue
    crossings[left].push((edge, right))
    crossings[right].push((edge, left))
  }

  largest = faces.rims.find_max_by(rim => area(rim.map(vertex => mesh.points[vertex])))
    else panic("a sheet has a face")
  unmoved = Placement { origin: point(0, 0), x_axis: point(1, 0), y_axis: point(0, 1) }
  var placements = List<Placement?>.filled(faces.rims.size, none), routes = Heap<Route>()
  routes.push(Route { face: largest, placement: unmoved, doubt: 0.0 }, is_surer)
  while routes.pop(is_surer) is some(route) {
    if placements[route.face] is not none { continue }

    placements[route.face] = route.placement
    for (edge, face) in crossings[route.face] {
      if placements[face] is not none { continue }

      crease = mesh.stretch_line(edge)
      doubt = route.doubt + 1.0 / crease.length()
      routes.push(Route { face, placement: route.placement.across(crease), doubt }, is_surer)
    }
  }

  placements.map(placement => placement else panic("a sheet is in one piece"))
}

// The widest gap that opens along a crease, because its two faces were reached by different routes.
pub fn widest_tear(mesh: Mesh, faces: Faces, placements: [Placement]) -> F64 {
  var widest = 0.0
  for edge, left in faces.left {
    right = faces.right[edge] else continue
    crease = mesh.segment(edge)
    for end in [crease.from, crease.to] {
      widest = max(widest, placements[left].move(end).distance(placements[right].move(end)))
    }
  }

  widest
}
