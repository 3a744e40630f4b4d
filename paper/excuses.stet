// Tells a vertex that's certain to fail from one that a rough drawing could explain.

import ./drawing { Drawing, Tolerances }
import ./mesh { Mesh }
import ./notices { Notice }
import ./plane { Point }
import ./rows { strays_of }
import ./vertices { Flaw, flaw_with, is_flaw_at, vertex_flaw }
import /progress { Canceled, Progress }

// What can be put down to the drawing, if a vertex fails.
pub type Excuse =
  // A near miss is flagged within `flag` of it, so it may not be the vertex that she meant.
  | any_flaw
  // Its angles may be off by as much as `flag` explains.
  | rough_angles
  // It's a bend in a row of pieces that isn't straight. With rough angles, short enough pieces
  // would let any curve through.
  | nothing

// A failing vertex's flaw with `join` allowed, and any that's left with `flag` allowed.
pub data Fault { flaw: Flaw, rough_flaw: Flaw? } where rough_flaw != :layers_collide

pub spec fn is_fault_at(fault: Fault?, mesh: Mesh, vertex: Int, tolerances: Tolerances) -> Bool {
  found = fault else return is_flaw_at(none, mesh, vertex, tolerances.join)
  is_flaw_at(found.flaw, mesh, vertex, tolerances.join)
    and is_flaw_at(found.rough_flaw, mesh, vertex, tolerances.flag)
}

pub spec fn checks_each_vertex(faults: [Fault?], mesh: Mesh, tolerances: Tolerances) -> Bool {
  opaque
  faults.size == mesh.points.size
    and every vertex, fault in faults { is_fault_at(fault, mesh, vertex, tolerances) }
}

// Returns each vertex's fault, or none if it passes.
pub fn faults_of(
  mesh: Mesh,
  tolerances: Tolerances,
  tell: fn(Progress) fails Canceled,
) -> List<Fault?> {
  claim if succeeds { checks_each_vertex(result, mesh, tolerances) }

  var faults = List<Fault?>()
  for vertex in 0..mesh.points.size {
    if vertex_flaw(mesh, vertex, tolerances.join, tell) is some(flaw) {
      faults.push(Fault { flaw, rough_flaw: vertex_flaw(mesh, vertex, tolerances.flag, tell) })
    } else {
      faults.push(none)
    }
  }

  faults
}

// Returns the flaw that makes a failing vertex certain, or none if it's only doubtful.
pub fn unexcused_flaw(fault: Fault, excuse: Excuse) -> Flaw? {
  match excuse {
    :any_flaw => none
    :rough_angles => fault.rough_flaw
    :nothing => fault.rough_flaw else :unbalanced_angles
  }
}

// Returns each vertex's excuse.
pub fn excuses_of(drawing: Drawing, mesh: Mesh, notices: [Notice]) -> List<Excuse> {
  flag = drawing.tolerances.flag
  is_flagged = near_a_miss(drawing, mesh, notices)

  // Two creases that just miss a line are left meeting only each other. That corner doesn't make
  // them one crooked row.
  strays = strays_of(mesh, vertex => {
    is_flagged[vertex] and flaw_with(mesh, vertex, mesh.folds_at(vertex), flag) is not none
  })

  List.filled_by(mesh.points.size, vertex => {
    if is_flagged[vertex] { return Excuse.any_flaw }
    if strays[vertex] > 2.0 * flag { :nothing } else { :rough_angles }
  })
}

// Whether a near miss is flagged within `flag` of each vertex. A large drawing that's rounded can
// have one at every vertex, so they're looked up in a grid.
fn near_a_miss(drawing: Drawing, mesh: Mesh, notices: [Notice]) -> List<Bool> {
  (frame, flag) = (drawing.frame, drawing.tolerances.flag)

  // A notice is matched to its vertex, since converting its place back could round it or overflow.
  flagged = Set.of(notices.filter(notice => notice.kind == :near_miss).map(miss => key(miss.at)))
  misses = mesh.points.filter(place => flagged.has(key(frame.outward(place))))
  grid = misses.group_by(miss => miss.cell(flag))
  mesh.points.map(place => {
    (column, row) = place.cell(flag)
    any x in column - 1..=column + 1, y in row - 1..=row + 1 {
      grid.get((x, y)) is some(near) and near.any(miss => miss.distance(place) <= flag)
    }
  })
}

fn key(place: Point) -> (u64, u64) { (place.x.bits(), place.y.bits()) }
