// Checks whether the paper just around one vertex can fold flat.

import math { pi }
import ./drawing { Fold }
import ./mesh { Mesh }

// Why a pattern can't fold flat. All but the last are about a single vertex.
pub type Flaw =
  // An odd number of creases meet inside the sheet. This includes a crease that just stops.
  | odd_creases
  // Every other angle has to add up to half a turn (Kawasaki's theorem).
  | unbalanced_angles
  // The numbers of mountains and valleys have to differ by two (Maekawa's theorem).
  | unbalanced_folds
  // A narrow wedge lies between two creases that fold the same way, so its neighbors collide.
  | trapped_wedge
  // Every vertex passes, but the layers can't be put in any order.
  | layers_collide

// An edge at a vertex, and the angle from it to the next one counterclockwise.
data Wedge { fold: Fold?, angle: F64 }

// An angle is given the benefit of any doubt that moving each point by `tolerance` could cause.
pub fn vertex_flaw(mesh: Mesh, vertex: Int, tolerance: F64) -> Flaw? {
  fan = mesh.fans[vertex]
  if fan.is_empty() { return none }

  wedges = wedges_at(mesh, vertex)
  var play = 0.0  // How far the edges could turn, in all.
  for edge in fan { play += 2.0 * tolerance / mesh.arm(edge, vertex).length() }

  // Turning an edge widens one wedge and narrows the next, so it counts twice in a difference.
  slack = 2.0 * play
  if fan.find_where(edge => leaves_along_outline(mesh, edge, vertex)) is some(first) {
    on_paper = (wedges[first..] + wedges[..first])[..wedges.size - 1]
    return if can_fold(on_paper, false, slack) { none } else { :trapped_wedge }
  }

  if fan.size % 2 == 1 { return :odd_creases }
  if imbalance(wedges) > play { return :unbalanced_angles }

  mountains = wedges.count(wedge => wedge.fold == :mountain)
  if (2 * mountains - fan.size).abs() != 2 { return :unbalanced_folds }
  if can_fold(wedges, true, slack) { none } else { :trapped_wedge }
}

// Returns the vertex inside the sheet whose angles are the furthest off. There has to be one.
pub fn least_balanced(mesh: Mesh) -> Int {
  inner = List.filled_by(mesh.points.size, vertex => vertex).filter(vertex => {
    fan = mesh.fans[vertex]
    not fan.is_empty() and fan.all(edge => mesh.edges[edge].fold is not none)
  })

  inner.max_by(vertex => imbalance(wedges_at(mesh, vertex))) else panic("no vertex is inside")
}

fn leaves_along_outline(mesh: Mesh, edge: Int, vertex: Int) -> Bool {
  mesh.edges[edge].fold is none and mesh.edges[edge].from == vertex
}

fn wedges_at(mesh: Mesh, vertex: Int) -> List<Wedge> {
  fan = mesh.fans[vertex]
  headings = fan.map(edge => mesh.arm(edge, vertex))
  List.filled_by(fan.size, at => {
    angle = headings[at].angle_to(headings[(at + 1) % fan.size])
    Wedge { fold: mesh.edges[fan[at]].fold, angle }
  })
}

// By how much every other angle misses half a turn.
fn imbalance(wedges: [Wedge]) -> F64 {
  var sum = 0.0
  for at in 0..wedges.size by 2 { sum += wedges[at].angle }
  (sum - pi).abs()
}

// A wedge that's no wider than its neighbors can be tucked away between a mountain and a valley, or
// folded under if it's at an end. That doesn't change whether the rest can fold, and wedges that
// can fold always have such a move (Arkin et al., "When can you fold a map?").
fn can_fold(wedges: [Wedge], is_ring: Bool, slack: F64) -> Bool {
  var left = copy wedges
  while left.size > 2 {
    // Taking the best fit first means that the slack is only used when there's no exact move.
    excesses = List.filled_by(left.size, at => excess(left, at, is_ring))
    at = excesses.find_min_by(each => each) else panic("there are wedges left")
    if excesses[at] > slack { return false }

    if not is_ring and (at == 0 or at == left.size - 1) {
      _ = left.remove(at)
    } else {
      (before, after) = neighbors(at, left.size)
      left[before].angle += left[after].angle - left[at].angle
      _ = left.remove(max(at, after))
      _ = left.remove(min(at, after))
    }
  }

  true
}

// By how much a wedge is too wide to be folded away.
fn excess(wedges: [Wedge], at: Int, is_ring: Bool) -> F64 {
  (before, after) = neighbors(at, wedges.size)
  angle = wedges[at].angle
  if not is_ring and at == 0 { return angle - wedges[after].angle }
  if not is_ring and after == 0 { return angle - wedges[before].angle }
  if wedges[at].fold == wedges[after].fold { return F64.infinity() }
  angle - min(wedges[before].angle, wedges[after].angle)
}

fn neighbors(at: Int, size: Int) -> (Int, Int) { ((at + size - 1) % size, (at + 1) % size) }
