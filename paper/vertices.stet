// Checks whether the paper just around one vertex can fold flat.

import math { pi }
import ./drawing { Fold }
import ./mesh { Mesh }
import ./tucks { might_fold }
import /progress { Canceled, Progress }

// Why a pattern can't fold flat. All but the last are about a single vertex.
pub type Flaw =
  // An odd number of creases meet inside the sheet. This includes a crease that just stops.
  | odd_creases
  // Every other angle has to add up to half a turn (Kawasaki's theorem).
  | unbalanced_angles
  // The numbers of mountains and valleys have to differ by two (Maekawa's theorem).
  | unbalanced_folds
  // A narrow wedge lies between two creases that fold the same way, so its neighbors collide.
  | trapped_wedge
  // Every vertex passes, but the layers can't be put in any order.
  | layers_collide

// An edge at a vertex, and the angle from it to the next one counterclockwise.
pub data Wedge { fold: Fold?, angle: F64 }

pub fn can_differ(one: Wedge, other: Wedge) -> Bool { one.fold != other.fold or one.fold == :open }

pub fn can_match(one: Wedge, other: Wedge) -> Bool {
  one.fold == other.fold or one.fold == :open or other.fold == :open
}

// The wedges of paper around a vertex. They're a ring unless it's on the outline.
data Cone {
  wedges: List<Wedge>,
  is_ring: Bool,
  // How far the edges could turn, in all.
  play: F64,
}

// An angle is given the benefit of any doubt that moving each point by `tolerance` could cause.
fn Cone.new(mesh: Mesh, vertex: Int, folds: [Fold?], tolerance: F64) -> Cone {
  (fan, angles) = (mesh.fans[vertex], angles_at(mesh, vertex))
  wedges = List.filled_by(fan.size, at => Wedge { fold: folds[at], angle: angles[at] })
  var play = 0.0
  for edge in fan { play += 2.0 * tolerance / mesh.arm(edge, vertex).length() }

  first = fan.find_where(edge => leaves_along_outline(mesh, edge, vertex))
    else return Cone { wedges, is_ring: true, play }
  Cone { wedges: (wedges[first..] + wedges[..first])[..wedges.size - 1], is_ring: false, play }
}

// Turning an edge widens one wedge and narrows the next, so it counts twice in a difference.
fn Cone.slack(self) -> F64 { 2.0 * @play }

// Checks a vertex as if the edges of its fan had these folds. Only one choice is tried for any that
// are open, so another may free a wedge that's trapped.
pub fn flaw_with(mesh: Mesh, vertex: Int, folds: [Fold?], tolerance: F64) -> Flaw? {
  if folds.is_empty() { return none }

  cone = Cone(mesh, vertex, folds, tolerance)
  if cone.is_ring {
    if folds.size % 2 == 1 { return :odd_creases }
    if imbalance(cone.wedges.map(wedge => wedge.angle)) > cone.play { return :unbalanced_angles }
    if not can_balance(folds) { return :unbalanced_folds }
  }

  if can_fold(cone.wedges, cone.is_ring, cone.slack()) { none } else { :trapped_wedge }
}

// Whether this is the vertex's flaw as it was drawn, or else its open creases freed a wedge.
pub spec fn is_flaw_at(flaw: Flaw?, mesh: Mesh, vertex: Int, tolerance: F64) -> Bool {
  folds = mesh.folds_at(vertex)
  as_drawn = flaw_with(mesh, vertex, folds, tolerance)
  flaw == as_drawn or (flaw is none and as_drawn == :trapped_wedge and folds.has(:open))
}

// Returns none if some choice for the vertex's open creases passes every check.
pub fn vertex_flaw(
  mesh: Mesh,
  vertex: Int,
  tolerance: F64,
  tell: fn(Progress) fails Canceled,
) -> Flaw? {
  claim if succeeds { is_flaw_at(result, mesh, vertex, tolerance) }

  folds = mesh.folds_at(vertex)
  flaw = flaw_with(mesh, vertex, folds, tolerance)
  if flaw != :trapped_wedge or not folds.has(:open) { return flaw }
  if Cone(mesh, vertex, folds, tolerance).has_a_choice(tell) { none } else { flaw }
}

// Follows `can_fold` for every choice at once. Either the creases beside its next move differ, and
// it makes that move, or they're open enough to fold the same way, and it has to find another.
fn Cone.has_a_choice(self, tell: fn(Progress) fails Canceled) -> Bool {
  var waiting: List<List<Wedge>> = [@wedges]
  while waiting.pop() is some(wedges) {
    if can_fold(wedges, @is_ring, @slack()) { return true }
    if not might_fold(wedges, @is_ring, @slack(), tell) { continue }

    at = best_move(wedges, @is_ring, @slack()) else continue
    sides = [at, (at + 1) % wedges.size]
    for fold in [Fold.mountain, Fold.valley] {
      if is_end(at, wedges.size, @is_ring) { break }
      if sides.any(side => wedges[side].fold != fold and wedges[side].fold != :open) { continue }

      var blocked = copy wedges
      for side in sides { blocked[side].fold = fold }
      waiting.push(blocked)
    }

    waiting.push(folded_away(wedges, at, @is_ring))
  }

  false
}

fn can_balance(folds: [Fold?]) -> Bool {
  (fewest, most) = (folds.count(fold => fold == :mountain), folds.count(fold => fold != :valley))
  [folds.size / 2 - 1, folds.size / 2 + 1].any(mountains => fewest <= mountains <= most)
}

// Returns the vertex inside the sheet whose angles are the furthest off. There has to be one.
pub fn least_balanced(mesh: Mesh) -> Int {
  inner = List.filled_by(mesh.points.size, vertex => vertex).filter(vertex => {
    fan = mesh.fans[vertex]
    not fan.is_empty() and fan.all(edge => mesh.edges[edge].fold is not none)
  })

  inner.max_by(vertex => imbalance(angles_at(mesh, vertex))) else panic("no vertex is inside")
}

fn leaves_along_outline(mesh: Mesh, edge: Int, vertex: Int) -> Bool {
  mesh.edges[edge].fold is none and mesh.edges[edge].from == vertex
}

fn angles_at(mesh: Mesh, vertex: Int) -> List<F64> {
  headings = mesh.fans[vertex].map(edge => mesh.arm(edge, vertex))
  List.filled_by(headings.size, at => headings[at].angle_to(headings[(at + 1) % headings.size]))
}

// By how much every other angle misses half a turn.
fn imbalance(angles: [F64]) -> F64 {
  var sum = 0.0
  for at in 0..angles.size by 2 { sum += angles[at] }
  (sum - pi).abs()
}

// A wedge that's no wider than its neighbors can be tucked away between a mountain and a valley, or
// folded under if it's at an end. That doesn't change whether the rest can fold, and wedges that
// can fold always have such a move (Arkin et al., "When can you fold a map?").
fn can_fold(wedges: [Wedge], is_ring: Bool, slack: F64) -> Bool {
  var left = copy wedges
  while left.size > 2 {
    at = best_move(left, is_ring, slack) else return false
    left = folded_away(left, at, is_ring)
  }

  not is_ring or can_match(left[0], left[1])
}

// Taking the best fit first means that the slack is only used when there's no exact move.
fn best_move(wedges: [Wedge], is_ring: Bool, slack: F64) -> Int? {
  excesses = List.filled_by(wedges.size, at => excess(wedges, at, is_ring))
  at = excesses.find_min_by(each => each) else panic("there are wedges left")
  if excesses[at] > slack { none } else { at }
}

fn folded_away(take wedges: List<Wedge>, at: Int, is_ring: Bool) -> List<Wedge> {
  if is_end(at, wedges.size, is_ring) {
    _ = wedges.remove(at)
  } else {
    (before, after) = neighbors(at, wedges.size)
    wedges[before].angle += wedges[after].angle - wedges[at].angle
    _ = wedges.remove(max(at, after))
    _ = wedges.remove(min(at, after))
  }

  wedges
}

fn is_end(at: Int, size: Int, is_ring: Bool) -> Bool { not is_ring and (at == 0 or at == size - 1) }

// By how much a wedge is too wide to be folded away.
fn excess(wedges: [Wedge], at: Int, is_ring: Bool) -> F64 {
  (before, after) = neighbors(at, wedges.size)
  angle = wedges[at].angle
  if not is_ring and at == 0 { return angle - wedges[after].angle }
  if not is_ring and after == 0 { return angle - wedges[before].angle }
  if not can_differ(wedges[at], wedges[after]) { return F64.infinity() }
  angle - min(wedges[before].angle, wedges[after].angle)
}

fn neighbors(at: Int, size: Int) -> (Int, Int) { ((at + size - 1) % size, (at + 1) % size) }
