// Rules out all the choices for a vertex's open creases at once, since there can be far too many to
// try. It makes the moves that `can_fold` does, but in any order, so it never rules out one that
// passes. With a lot of slack, it may leave some in that don't.

import ./plane { rounding }
import ./vertices { Wedge, can_differ, can_match }
import /progress { Canceled, Progress }

pub fn might_fold(
  wedges: [Wedge],
  is_ring: Bool,
  slack: F64,
  tell: fn(Progress) fails Canceled,
) -> Bool {
  // Angles are added up in another order here, so they round differently.
  size = wedges.size
  allowed = slack + rounding * F64(size)
  if not is_ring {
    return Tucks(wedges, size, allowed, tell).can_leave_one_wedge()
  }

  // A ring comes down to two creases that fold the same way.
  reach = Tucks(wedges + wedges, size, allowed, tell).reach
  any one in 0..size {
    reach[one].any(other => {
      can_match(wedges[one], wedges[other % size]) and reach[other].has(one + size)
    })
  }
}

// A row of wedges. Each starts at the edge with its own number, and there's one more at the end.
type Tucks {
  // The direction of each edge, once the row is folded.
  headings: List<F64>,
  // For each edge, the later ones that it can be next to, with all between them tucked away.
  reach: List<List<Int>>,
  slack: F64,
}

// An edge is followed for up to `span` wedges.
fn Tucks.new(wedges: [Wedge], span: Int, slack: F64, tell: fn(Progress) fails Canceled) -> Tucks {
  var headings: List<F64> = [0.0]
  for at, wedge in wedges {
    headings.push(headings[at] + if at % 2 == 0 { wedge.angle } else { -wedge.angle })
  }

  var tucks = Tucks { reach: List.filled(headings.size, List<Int>()), headings, slack }
  for start in reverse 0..wedges.size {
    tell(Progress { stage: :folding, done: wedges.size - start, total: wedges.size })
    tucks.reach[start] = tucks.reach_from(start, min(start + span, wedges.size), wedges)
  }

  tucks
}

// The one wedge that's left between two edges, when all else between them is tucked away.
fn Tucks.angle(self, from: Int, to: Int) -> F64 {
  if from % 2 == 0 { @headings[to] - @headings[from] } else { @headings[from] - @headings[to] }
}

// The last tuck between two edges has to fit the wedge before it and the one after. Of the tucks
// that end at one edge and fit the first, only the narrowest matters for the second.
fn Tucks.reach_from(self, start: Int, last: Int, wedges: [Wedge]) -> List<Int> {
  var reached = List<Int>(), is_reached = List.filled(@headings.size, false)
  var narrowest = List.filled(@headings.size, F64.infinity())
  is_reached[start + 1] = true
  for edge in start + 1..=last {
    if is_reached[edge] { reached.push(edge) }
    for next in @reach[edge] {
      if next > last { break }

      angle = @angle(edge, next)
      if narrowest[edge] <= angle + @slack { is_reached[next] = true }
      is_tuck = is_reached[edge]
        and next < last
        and can_differ(wedges[edge], wedges[next])
        and angle <= @angle(start, edge) + @slack
      if is_tuck { narrowest[next] = min(narrowest[next], angle) }
    }
  }

  reached
}

// A row that isn't a ring can also have the wedges at its ends folded under.
fn Tucks.can_leave_one_wedge(self) -> Bool {
  size = @headings.size
  var behind = List.filled(size, List<Int>())
  for edge, later in @reach {
    for next in later { behind[next].push(edge) }
  }

  var can_start = List.filled_by(size, edge => edge == 0)
  var can_end = List.filled_by(size, edge => edge == size - 1)
  for edge in 1..size - 1 {
    ends = behind[edge].filter(start => can_start[start]).map(start => @angle(start, edge))
    can_start[edge] = @can_fold_under(ends, @reach[edge].map(next => @angle(edge, next)))
  }

  for edge in reverse 1..size - 1 {
    ends = @reach[edge].filter(end => can_end[end]).map(end => @angle(edge, end))
    can_end[edge] = @can_fold_under(ends, behind[edge].map(before => @angle(before, edge)))
  }

  any start in 0..size { can_start[start] and @reach[start].any(end => can_end[end]) }
}

fn Tucks.can_fold_under(self, ends: [F64], neighbors: [F64]) -> Bool {
  ends.min() is some(end) and neighbors.any(neighbor => end <= neighbor + @slack)
}
