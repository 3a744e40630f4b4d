// Judges the notices on sloppy drawings, by looking at every pair of lines as they were drawn.

import /paper/drawing { Tolerances }
import /paper/notices { Notice }
import /paper/plane { Point, Segment, distance_to_rim, encloses, side_of }
import /report { Report }
import ./judge { report_on }
import ./patterns { Pattern }
import ./sloppy { Sketch }

// The tolerances here are lengths. `blur` is as far as the arithmetic may move a point, and `moved`
// is the farthest that the report says any line was moved.
data Checked { pattern: Pattern, report: Report, join: F64, flag: F64, blur: F64, moved: F64 }

// The sketches' points are off by up to 16 times `join`, so they fall on both sides of this `flag`.
fn checked_batch(first: Sketch) -> List<Checked> {
  first.batch().filter_map(sketch => {
    (pattern, join) = (sketch.pattern(), sketch.tolerances().join)
    tolerances = Tolerances { join, flag: min(12.0 * join, 1.0) }
    report = report_on(pattern, tolerances) catch _ { return none }
    size = pattern.size()
    blur = 2e-12 * size
    gaps = report.notices.filter(notice => notice.kind == :joined).map(notice => notice.gap)
    moved = (gaps.max() else 0.0) + blur
    Checked { pattern, report, join: join * size, flag: tolerances.flag * size, blur, moved }
  })
}

// The end of a line, or where two cross.
data Site { at: Point, lines: List<Segment> }

fn sites_of(lines: [Segment]) -> List<Site> {
  var sites = List<Site>()
  for index, line in lines {
    for at in [line.from, line.to] { sites.push(Site { at, lines: [line] }) }
    for other in lines[..index] {
      if line.crossing(other) is some(at) { sites.push(Site { at, lines: [line, other] }) }
    }
  }

  sites
}

fn Checked.is_on_sheet(self, place: Point) -> Bool {
  encloses(@pattern.outline, place) or distance_to_rim(@pattern.outline, place) <= @blur
}

// How far the lines were moved at a place, by the report's own account.
fn Checked.moved_at(self, place: Point) -> F64 {
  notice = @report.notices.first_where(each => each.kind == :joined and each.at == place)
  (notice?.gap else 0.0) + @blur
}

fn nearest_on(line: Segment, place: Point) -> Point {
  if line.length() == 0.0 { line.from } else { line.at(line.fraction(place).clamp(0.0, 1.0)) }
}

// Whether a line passes near a site without meeting it. If joining could have moved it out beyond
// `flag`, it doesn't count.
fn Checked.almost_meets(self, line: Segment, site: Site) -> Bool {
  nearest = nearest_on(line, site.at)
  2.0 * @blur < nearest.distance(site.at) < @flag - 2.0 * @moved
    and @is_on_sheet(site.at)
    and @is_on_sheet(nearest)
    and not @is_along_a_curve(line, site)
}

// The short sides of a finely drawn outline are near each other, and don't miss anything.
fn Checked.is_along_a_curve(self, line: Segment, site: Site) -> Bool {
  sides = @pattern.sides()
  (site.lines + [line]).all(each => sides.has(each))
    and sides.any(side => side.length() <= 2.0 * @flag and side.distance(site.at) <= @flag)
}

// A notice may be at either side of the gap. A crossing can slide a long way along its lines when
// they're moved a little, and an end can't.
fn Checked.points_at(self, notice: Notice, site: Site, line: Segment) -> Bool {
  if site.lines.size > 1 {
    return site.lines.all(each => each.distance(notice.at) <= @moved)
  }

  [site.at, nearest_on(line, site.at)].any(at => notice.at.distance(at) <= @moved_at(notice.at))
}

// Whether a crease has nothing left to meet, and a notice says so. It may be too short, or all of
// it may be off the sheet or so near the outline that joining could have put it there.
fn Checked.is_left_out(self, crease: Int) -> Bool {
  kinds = @report.notices.filter(notice => notice.creases == [crease]).map(notice => notice.kind)
  if kinds.has(:too_short) { return true }

  line = @pattern.creases[crease].segment()
  stops = [line.from, line.to] + @pattern.sides().filter_map(side => line.crossing(side))
  middles = stops.flat_map(one => stops.map(other => (one + other) / 2.0))
  (kinds.has(:off_sheet) or kinds.has(:on_outline)) and middles.all(place => {
    not @is_on_sheet(place) or distance_to_rim(@pattern.outline, place) <= max(@moved, @join)
  })
}

fn Checked.unreported(self) -> List<Site> {
  var lines = @pattern.sides()
  for index, crease in @pattern.creases {
    if not @is_left_out(index) { lines.push(crease.segment()) }
  }

  told = @report.notices.filter(notice => notice.kind is :joined | :near_miss)
  sites_of(lines).filter(site => {
    lines.any(
      line => @almost_meets(line, site) and not told.any(each => @points_at(each, site, line))
    )
  })
}

test "wherever lines almost meet, there's a notice" (sketch: Sketch) {
  for checked in checked_batch(sketch) { expect checked.unreported() == [] }
}

test "a face's side is where it was drawn, unless a notice says how far it moved" (sketch: Sketch) {
  for checked in checked_batch(sketch) {
    for face in checked.report.faces {
      for at in 0..face.corners.size {
        side = side_of(face.corners, at)
        expect checked.pattern.lines().any(line => {
          [side.from, side.to].all(end => line.distance(end) <= checked.moved_at(end))
        })
      }
    }
  }
}

fn Checked.is_true(self, notice: Notice) -> Bool {
  named = notice.creases.map(crease => @pattern.creases[crease].segment())
  (at, moved) = (notice.at, @moved)

  // Joins that are off the sheet have no notice, so `moved` doesn't cover what's left out there.
  is_within = named.all(line => line.distance(at) <= max(moved, @flag))
  match notice.kind {
    :joined => named.all(line => line.distance(at) <= notice.gap + @blur)
      and notice.gap <= @flag + @blur
      and has_gap(named + @pattern.sides(), at, notice.gap, @blur)
    :near_miss => named.all(line => line.distance(at) <= @flag + moved)
      and @join - moved < notice.gap <= @flag + @blur
      and (has_gap(@pattern.lines(), at, notice.gap, moved) or @has_vertex_at(at, notice.gap))
    :off_sheet => is_within
      and (not encloses(@pattern.outline, at) or distance_to_rim(@pattern.outline, at) <= moved)
    :on_outline => is_within and distance_to_rim(@pattern.outline, at) <= moved
    :too_short => is_within and named.all(line => line.length() <= 2.0 * @flag)
    :doubled => is_within and named.size > 1
  }
}

// Whether one of the lines, or one of their sites, is that far from a place.
fn has_gap(lines: [Segment], at: Point, gap: F64, slack: F64) -> Bool {
  distances =
    lines.map(line => line.distance(at)) + sites_of(lines).map(site => site.at.distance(at))
  distances.any(distance => (distance - gap).abs() <= slack)
}

// A crossing that was moved may be far from where it was drawn, so its own notice stands for it.
fn Checked.has_vertex_at(self, at: Point, gap: F64) -> Bool {
  @report.notices.any(
    other => other.kind == :joined and (other.at.distance(at) - gap).abs() <= @blur
  )
}

fn Checked.untrue(self) -> List<Notice> { @report.notices.filter(notice => not @is_true(notice)) }

test "what each notice says is true" (sketch: Sketch) {
  for checked in checked_batch(sketch) { expect checked.untrue() == [] }
}

test "no vertex within `flag` of a near miss is a conflict" (sketch: Sketch) {
  for checked in checked_batch(sketch) {
    :impossible(conflicts) = checked.report.verdict else continue
    misses = checked.report.notices.filter(notice => notice.kind == :near_miss)
    for conflict in conflicts.filter(each => each.flaw != :layers_collide) {
      expect misses.all(miss => miss.at.distance(conflict.spot.at) > checked.flag - checked.blur)
    }
  }
}
