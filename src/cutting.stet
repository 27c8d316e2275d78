// Cutting a polygon along a line.
//
// A crossing is seldom at whole numbers, and the nearest point is often outside the polygon, where
// it would add ground. So each crossing is rounded to a point of the polygon. That can leave a dent
// beside a corner, so the result is the smallest convex shape around the points.
part of geometry

// It runs on past both points. A cut keeps what's on it or to its left.
pub data Line is Json { from: Point, to: Point } where from != to, "needs two different points"

fn Line.keeps(self, point: Point) -> Bool { side(@from, @to, point) >= 0 }

pub type BadCut = nothing_left | too_many_corners

// How far a crossing may move, in x and in y.
const max_rounding = 2

pub fn Polygon.cut(self, line: Line) -> Polygon {
  if @corners.all(corner => line.keeps(corner)) { return self }
  if @corners.all(corner => side(line.from, line.to, corner) <= 0) { fail BadCut.nothing_left }
  points = @points_left_by(line) else fail BadCut.nothing_left
  corners = corners_around(points) else fail BadCut.nothing_left
  if corners.size > max_corners { fail BadCut.too_many_corners }
  Polygon { corners }
}

// Returns the corners that are kept and the rounded crossings, or none if one can't be rounded.
fn Polygon.points_left_by(self, line: Line) -> List<Point>? {
  var points = List<Point>()
  for edge, start in @corners {
    end = @corners[next(edge, @corners.size)]
    if line.keeps(start) { points.push(start) }
    if straddles(line.from, line.to, start, end) {
      points.push(try @round(line.crossing(start, end), line))
    }
  }

  points
}

fn Line.crossing(self, start: Point, end: Point) -> Probe {
  require straddles(@from, @to, start, end)

  (start_weight, end_weight) = (side(@from, @to, end).abs(), side(@from, @to, start).abs())
  Probe {
    x: i128(start_weight) * start.x + i128(end_weight) * end.x,
    y: i128(start_weight) * start.y + i128(end_weight) * end.y,
    scale: start_weight + end_weight,
  }
}

// Returns a point of this polygon that's near the crossing. It prefers the kept side, so that a cut
// along a zone's border doesn't leave a sliver for that zone's office to answer.
fn Polygon.round(self, exact: Probe, line: Line) -> Point? {
  allowed = exact.points_nearby().filter(point => @covers(point))
  allowed.min_by(point => (not line.keeps(point), exact.squared_gap(point)))
}

fn Probe.points_nearby(self) -> List<Point> {
  ys = coordinates_near(@y, @scale)
  coordinates_near(@x, @scale).flat_map(x => ys.map(y => Point { x, y }))
}

// Returns those that `scaled / scale` may be rounded to.
fn coordinates_near(scaled: Scaled, scale: Weight) -> List<Coordinate> {
  require scale > 0

  whole = Int(scaled / scale)
  var near = List<Coordinate>()
  for number in whole - max_rounding..whole + max_rounding + 1 {
    coordinate = Coordinate.of(number) else continue
    if (i128(number) * scale - scaled).abs() <= max_rounding * scale { near.push(coordinate) }
  }

  near
}

// The square of the distance to the point, times that of the scale.
fn Probe.squared_gap(self, point: Point) -> i128 {
  (across, up) = (i128(point.x) * @scale - @x, i128(point.y) * @scale - @y)
  across * across + up * up
}
