// Finds the faces that a mesh's edges divide the sheet into.

import graph { UnionFind }
import ./mesh { Mesh }
import ./plane { Point, area, encloses }

pub data Faces {
  // The vertices around each face, counterclockwise.
  rims: List<List<Int>>,
  // The face to the left of each edge, and to its right. The outline has none on its right.
  left: List<Int>,
  right: List<Int?>,
}

// A closed walk along the edges, which keeps one region on its left.
data Walk { vertices: List<Int>, corners: List<Point>, area: F64 }

pub fn Faces.new(mesh: Mesh) -> Faces {
  var walks = List<Walk>(), walk_along = Map<(Int, Int), Int>()
  for index, edge in mesh.edges {
    for start in [edge.from, edge.to] {
      is_outside = edge.fold is none and start == edge.to
      if is_outside or walk_along.has((index, start)) { continue }
      walks.push(walk(mesh, index, start, (along, from) => walk_along[(along, from)] = walks.size))
    }
  }

  (rims, face_of) = faces_of_walks(mesh, walks)
  var left = List<Int>(), right = List<Int?>()
  for index, edge in mesh.edges {
    left.push(face_of[walk_along.get((index, edge.from)) else panic("every edge was walked")])
    right.push(walk_along.get((index, edge.to)).map(walk => face_of[walk]))
  }

  Faces { rims, left, right }
}

// The faces on either side of some edges, in order.
pub fn Faces.beside(self, edges: [Int]) -> List<Int> {
  all = edges.map(edge => @left[edge]) + edges.filter_map(edge => @right[edge])
  Set.of(all).keys().sorted()
}

fn walk(mesh: Mesh, first_edge: Int, start: Int, visit: fn(Int, Int)) -> Walk {
  var vertices = List<Int>(), edge = first_edge, vertex = start
  while vertices.is_empty() or edge != first_edge or vertex != start {
    visit(edge, vertex)
    vertices.push(vertex)
    vertex = mesh.edges[edge].other_end(vertex)

    // The sharpest left turn is the next edge clockwise from the one that we came by.
    fan = mesh.fans[vertex]
    at = fan.find(edge) else panic("an edge is in the fans of its ends")
    edge = fan[(at + fan.size - 1) % fan.size]
  }

  corners = vertices.map(each => mesh.points[each])
  Walk { vertices, area: area(corners), corners }
}

// Returns each face's rim, and the face of each walk. Creases that aren't connected to the outline
// form an island. The walk around an island isn't a face, and belongs to the one that surrounds it.
fn faces_of_walks(mesh: Mesh, walks: [Walk]) -> (List<List<Int>>, List<Int>) {
  var connected = UnionFind()
  for edge in mesh.edges { _ = connected.union(edge.from, edge.to) }

  part_of = walks.map(walk => connected.find(walk.vertices[0]))
  mainland = connected.find(mesh.edges[0].from)
  var shores = Map<Int, Int>()
  for index, walk in walks {
    if part_of[index] == mainland { continue }

    // Of an island's walks, only its shore runs clockwise or encloses nothing.
    edit shore = shores.get_or_insert(part_of[index], index)
    if walk.area < walks[shore].area { shore = index }
  }

  rims =
    List.filled_by(walks.size, index => index).filter(index => shores.get(part_of[index]) != index)
  var face_of = List.filled(walks.size, 0)
  for face, index in rims { face_of[index] = face }
  for island, shore in shores {
    surrounding = rims.filter(index => {
      part_of[index] != island and encloses(walks[index].corners, walks[shore].corners[0])
    })

    nearest = surrounding.min_by(index => walks[index].area) else panic("an island is on the sheet")
    face_of[shore] = face_of[nearest]
  }

  (rims.map(index => walks[index].vertices), face_of)
}
