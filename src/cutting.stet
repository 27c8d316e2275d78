// Cutting a polygon along a line.
//
// A crossing is seldom at whole numbers, and the nearest point is often outside the polygon, where
// it would add ground. So each crossing is rounded to a point of the polygon. That can leave a dent
// beside a corner, so the result is the smallest convex shape around the points.
part of geometry

// It runs on past both points. A cut keeps what's on it or to its left.
pub data Line is Json { from: Point, to: Point } where from != to, "needs two different points"

fn Line.keeps(self, point: Point) -> Bool { side(@from, @to, point) >= 0 }

pub type BadCut = nothing_left | too_many_corners

// How far a crossing may move, in x and in y.
const max_rounding = 2

// What it means to be a cut of `whole`. The terms are in proofs/cutting.stet.
pub spec fn Polygon.is_cut_from(self, whole: Polygon, line: Line) -> Bool {
  opaque

  has_fair_ground = every place: Place {
    if @has(place) {
      whole.has(place) and not place.is_well_left_of(line.to, line.from)
    } else {
      not whole.must_keep(line, place)
    }
  }

  has_kept_corners = every corner in whole.corners {
    if side(line.from, line.to, corner) >= 0 { @corners.has(corner) }
  }

  has_fair_ground
    and has_kept_corners
    and every corner in @corners { whole.may_leave(line, corner) }
}

// A cut may say that nothing is left if it has nothing to keep, or a crossing can't be rounded.
pub spec fn Polygon.may_refuse(self, line: Line) -> Bool {
  @is_too_thin_for(line) or every place: Place { not @must_keep(line, place) }
}

pub fn Polygon.cut(self, line: Line) -> Polygon {
  claim if succeeds { result.is_cut_from(self, line) }
  claim if every corner in @corners { side(line.from, line.to, corner) >= 0 } {
    succeeds and result == self
  } else if every corner in @corners { side(line.from, line.to, corner) <= 0 } {
    fails BadCut.nothing_left
  }

  claim if fails BadCut.nothing_left { @may_refuse(line) }

  if @corners.all(corner => line.keeps(corner)) {
    proof uncrossed_is_cut(self, line)
    return self
  }

  prove every place: Place {
    if @must_keep(line, place) {
      any corner in @corners { side(line.from, line.to, corner) > 0 }
    }
  } by {
    some_corner_is_left(self, line, place)
  }

  if @corners.all(corner => side(line.from, line.to, corner) <= 0) { fail BadCut.nothing_left }
  points = @points_left_by(line) else fail BadCut.nothing_left
  prove every place: Place {
    if @must_keep(line, place) { not is_flat(points) }
  } by {
    points_span_area(self, line, points, place)
  }

  corners = corners_around(points) else fail BadCut.nothing_left
  if corners.size > max_corners { fail BadCut.too_many_corners }
  left = Polygon { corners }
  prove every edge in 0..left.corners.size {
    every point in points { side_of_edge(left.corners, edge, point) >= 0 }
  } by {
    prove are_left_of(points, left.corners[edge], left.corners[next(edge, left.corners.size)])
  }

  proof shape_around_points_is_cut(self, line, points, left)
  left
}

// Returns the corners that are kept and the rounded crossings, or none if one can't be rounded.
fn Polygon.points_left_by(self, line: Line) -> List<Point>? {
  claim if result is some(found) {
    @is_traced_by(found, line) and every point in found { @may_leave(line, point) }
  } else {
    @is_too_thin_for(line)
  }

  var points = List<Point>()
  for edge, start in @corners {
    invariant every done in 0..edge { @is_edge_traced_by(points, line, done) }
    invariant every point in points { @may_leave(line, point) }

    end = @corners[next(edge, @corners.size)]
    prove end == @edge_end(edge)
    if line.keeps(start) { points.push(start) }
    if straddles(line.from, line.to, start, end) {
      prove @crossing_on(edge, line) == line.crossing(start, end).place()
      points.push(try @round(line.crossing(start, end), line))
    }
  }

  points
}

fn Line.crossing(self, start: Point, end: Point) -> Probe {
  require straddles(@from, @to, start, end)
  claim result.place() == crossing(start, end, @from, @to)

  (start_weight, end_weight) = (side(@from, @to, end).abs(), side(@from, @to, start).abs())
  Probe {
    x: i128(start_weight) * start.x + i128(end_weight) * end.x,
    y: i128(start_weight) * start.y + i128(end_weight) * end.y,
    scale: start_weight + end_weight,
  }
}

// Returns a point of this polygon that's near the crossing. It prefers the kept side, so that a cut
// along a zone's border doesn't leave a sliver for that zone's office to answer.
fn Polygon.round(self, exact: Probe, line: Line) -> Point? {
  claim if result is some(point) {
    point.is_near(exact.place()) and @covers(point)
  } else {
    every point: Point { not (point.is_near(exact.place()) and @covers(point)) }
  }

  allowed = exact.points_nearby().filter(point => @covers(point))
  allowed.min_by(point => (not line.keeps(point), exact.squared_gap(point)))
}

fn Probe.points_nearby(self) -> List<Point> {
  claim every point: Point { result.has(point) == point.is_near(@place()) }

  ys = coordinates_near(@y, @scale)
  coordinates_near(@x, @scale).flat_map(x => ys.map(y => Point { x, y }))
}

// Returns those that `scaled / scale` may be rounded to.
fn coordinates_near(scaled: Scaled, scale: Weight) -> List<Coordinate> {
  require scale > 0
  claim every number: Coordinate {
    result.has(number) == ((number * scale - scaled).abs() <= 2 * scale)
  }

  whole = Int(scaled / scale)
  var near = List<Coordinate>()
  for number in whole - max_rounding..whole + max_rounding + 1 {
    coordinate = Coordinate.of(number) else continue
    if (i128(number) * scale - scaled).abs() <= max_rounding * scale { near.push(coordinate) }
  }

  near
}

// The square of the distance to the point, times that of the scale.
fn Probe.squared_gap(self, point: Point) -> i128 {
  (across, up) = (i128(point.x) * @scale - @x, i128(point.y) * @scale - @y)
  across * across + up * up
}
