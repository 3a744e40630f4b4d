// Plans where the search looks first. That changes how long it takes, and which of several equally
// good orders it finds, but never whether there is one.

import ./layout { Layout }
import /paper/plane { Point, point }

// A sweep works up the sheet at this slight slant, to take each row from left to right.
const slant = 0.001

fn height(place: Point) -> F64 { place.y + slant * place.x }

// Open creases leave so much free that guesses about distant panels clash, and only show it much
// later. So the search takes the panels in order, from the bottom of the sheet.
pub fn sweep_of(layout: Layout) -> List<Int> {
  if not layout.hinges.any(hinge => hinge.fold == :open) { return [] }

  heights = layout.panels.map(panel => height(panel.middle))
  List.filled_by(heights.size, panel => panel).sorted_by(panel => heights[panel])
}

// A marked face has to be outermost, and a search that only reaches it halfway up the sheet finds
// that its earlier guesses clash with that. So this reorders a sweep to work outward from the face,
// row by row.
pub fn sweep_from(face: Int, layout: Layout, sweep: [Int]) -> List<Int> {
  start = layout.panels.first_where(panel => panel.face == face) else panic("a face has a panel")
  sweep.sorted_by(panel => {
    offset = layout.panels[panel].middle - start.middle
    height(point(offset.x.abs(), offset.y.abs()))
  })
}

// A vertex with more panels than this is a hard puzzle by itself, and is left to the whole search.
const largest_huddle = 8

// The panels around each vertex, in the order that the sweep reaches the vertices.
pub fn huddles_of(layout: Layout, sweep: [Int]) -> List<List<Int>> {
  var around = Map<Int, List<Int>>()
  for panel in sweep {
    for vertex in layout.panels[panel].rim { around.get_or_insert(vertex, []).push(panel) }
  }

  around.values().filter(panels => 2 < panels.size <= largest_huddle)
}
