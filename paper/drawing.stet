// What the designer drew. It's checked here, and scaled to a sheet of size 1, so that the rest of
// the library needn't know her units.

import ./plane { Bounds, Point, Segment, rounding, segment }

// Seen from the front, a valley brings the fronts of its two faces together.
pub type Fold =
  | mountain
  | valley
  // It has to fold one way or the other, and the check chooses which.
  | open
  // These are open too, with a guess that the check reverses as seldom as it can.
  | leans_mountain
  | leans_valley

pub fn Fold.is_fixed(self) -> Bool { self is :mountain | :valley }

pub data Crease { from: Point, to: Point, fold: Fold }

pub type Side = front | back

// One side of the whole face that a point of the unfolded sheet is in.
pub data Mark { at: Point, side: Side }

// Both are fractions of the sheet's size, which is its width or its height, whichever is larger.
// They have to satisfy 1e-10 <= join <= flag <= 1.
pub data Tolerances {
  // Lines that come this close are joined.
  join: F64 = 1e-5,
  // Lines that come this close, and aren't joined, are flagged.
  flag: F64 = 1e-3,
}

// Two creases, by their indexes, and a place where they lie on top of each other.
pub data Clash { mountain: Int, valley: Int, at: Point }

// Why a drawing isn't a crease pattern.
pub type BadPattern =
  | bad_tolerances
  | no_sheet
  | bad_corner(Int)
  | bad_crease(Int)
  | outline_touches_itself(Point)
  | mountain_on_valley(Clash)
  | tangled(Point)
  | bad_mark

BadPattern is Shown {
  fn text(self) -> Text {
    match self {
      :bad_tolerances => "the tolerances have to satisfy 1e-10 <= join <= flag <= 1"
      :no_sheet => "the outline needs three separate corners, and a finite size"
      :bad_corner(index) => "corner {index} isn't finite"
      :bad_crease(index) => "crease {index} isn't finite, or ends very far from the sheet"
      :outline_touches_itself(at) => "the outline touches itself at ({at.x}, {at.y})"
      :mountain_on_valley(Clash { mountain, valley, at }) =>
        "mountain {mountain} lies on valley {valley} at ({at.x}, {at.y})"
      :tangled(at) => "too many lines almost meet at ({at.x}, {at.y}) to tell how they join"
      :bad_mark => "the mark isn't finite, is off the sheet, or is on a crease or the outline"
    }
  }
}

// A finer tolerance would be lost in rounding.
const finest_tolerance = 1e-10

// A crease that ends more than this many sheets away can't be placed on the sheet to within
// rounding.
const farthest_end = 1000.0

// Converts between the designer's coordinates and the library's.
pub data Frame { origin: Point, size: F64 }

pub fn Frame.inward(self, place: Point) -> Point { (place - @origin) / @size }
pub fn Frame.outward(self, place: Point) -> Point { place * @size + @origin }

pub type Drawing {
  pub readonly frame: Frame,
  pub readonly outline: List<Point>,
  pub readonly creases: List<Crease>,
  pub readonly tolerances: Tolerances,
  pub readonly mark: Mark?,
}

pub fn Drawing.new(
  outline: [Point],
  creases: [Crease],
  tolerances: Tolerances,
  mark: Mark? = none,
) -> Drawing fails BadPattern {
  claim if succeeds {
    result.creases.size == creases.size
      and every index, crease in creases { result.creases[index].fold == crease.fold }
  }

  if not (finest_tolerance <= tolerances.join <= tolerances.flag <= 1.0) { fail :bad_tolerances }

  frame = frame_around(outline)
  scaled = creases.map(crease => {
    Crease { ..crease, from: frame.inward(crease.from), to: frame.inward(crease.to) }
  })

  if scaled.find_where(crease => not is_placeable(crease)) is some(index) {
    fail :bad_crease(index)
  }

  Drawing {
    frame,
    outline: outline.map(corner => frame.inward(corner)),
    creases: scaled,
    tolerances,
    mark: mark.map(it => Mark { ..it, at: frame.inward(it.at) }),
  }
}

pub fn Drawing.without_creases(self) -> Drawing { Drawing { ..self, creases: [] } }

// How far the arithmetic alone may have put one of her points from where she meant it. That's more
// on a sheet that's far from her origin.
pub fn Drawing.blur(self) -> F64 {
  sheets_away = (@frame.origin / @frame.size).length()
  min(rounding + 4.0 * F64.epsilon() * sheets_away, @tolerances.join)
}

fn frame_around(outline: [Point]) -> Frame fails BadPattern {
  if outline.find_where(corner => not corner.is_finite()) is some(index) { fail :bad_corner(index) }
  if outline.size < 3 { fail :no_sheet }

  bounds = Bounds.around(outline, 0.0)
  size = max(bounds.high.x - bounds.low.x, bounds.high.y - bounds.low.y)
  if size == 0.0 or not size.is_finite() { fail :no_sheet }
  Frame { origin: bounds.low, size }
}

fn is_placeable(crease: Crease) -> Bool {
  crease.from.length() <= farthest_end and crease.to.length() <= farthest_end
}

pub fn Crease.segment(self) -> Segment { segment(@from, @to) }
