// Cuts polygons, and measures what's left in floating point, with none of the server's geometry.
import math { tau }
import random
import ./geometry { Line, Point, Polygon }
import ./plain_geometry { has, random_shape }
import ./shapes { box, line, polygon }

data Position { x: F64, y: F64 }

fn position(point: Point) -> Position { Position { x: F64(point.x), y: F64(point.y) } }

// Floating point is off by less than this, anywhere on the map.
const noise = 0.000_001

fn Position.is_within(self, reach: F64, point: Point) -> Bool {
  (@x - F64(point.x)).abs() <= reach and (@y - F64(point.y)).abs() <= reach
}

// How far the point is to the left of a line.
fn distance(from: Point, to: Point, point: Point) -> F64 {
  (dx, dy) = (to.x - from.x, to.y - from.y)
  F64(dx * (point.y - from.y) - dy * (point.x - from.x)) / F64(dx * dx + dy * dy).sqrt()
}

fn edges(shape: Polygon) -> List<(Point, Point)> {
  corners = shape.corners
  List.filled_by(corners.size, i => (corners[i], corners[(i + 1) % corners.size]))
}

fn crossings(shape: Polygon, cut: Line) -> List<Position> {
  edges(shape).filter_map(((start, end)) => {
    (here, there) = (distance(cut.from, cut.to, start), distance(cut.from, cut.to, end))
    if here * there >= 0.0 { return none }
    (a, b, share) = (position(start), position(end), here / (here - there))
    Position { x: a.x + (b.x - a.x) * share, y: a.y + (b.y - a.y) * share }
  })
}

fn must_stay(shape: Polygon, cut: Line, point: Point) -> Bool {
  distance(cut.from, cut.to, point) > 3.0
    and edges(shape).all(((start, end)) => distance(start, end, point) > 3.0)
}

fn expect_fair_corners(shape: Polygon, cut: Line, left: Polygon) {
  kept = shape.corners.filter(corner => distance(cut.from, cut.to, corner) >= 0.0)
  crossed = crossings(shape, cut)
  expect kept.all(corner => left.corners.has(corner))
  for corner in left.corners {
    expect has(shape, corner.x, corner.y) and distance(cut.from, cut.to, corner) >= -3.0
    expect kept.has(corner) or crossed.any(exact => exact.is_within(2.0 + noise, corner))
  }
}

test "a crossing at whole numbers becomes a corner" {
  triangle = polygon([(0, 0), (200, 0), (0, 100)])
  expect triangle.cut(line((100, 7), (100, 8))) == polygon([(0, 0), (100, 0), (100, 50), (0, 100)])
  expect triangle.cut(line((100, 8), (100, 7))) == polygon([(100, 0), (200, 0), (100, 50)])
}

test "a crossing isn't rounded to the nearest point if that would add ground" {
  triangle = polygon([(0, 0), (100, 0), (0, 10)])  // At x 51, it's 4.9 high.
  expect triangle.cut(line((51, 0), (51, 1))) == polygon([(0, 0), (51, 0), (51, 4), (0, 10)])
}

test "a line that only touches takes off nothing, or everything" {
  square = box(0, 0, 9, 9)
  (from, to) = each(((0, 0), (1, 0)), ((-1, 1), (1, -1)), ((0, -5), (1, -5)))
  expect square.cut(line(from, to)) == square
  expect square.cut(line(to, from)) fails :nothing_left
}

test "a rounded crossing that would make a dent isn't a corner" {
  roof = polygon([(0, -50), (1000, -50), (1000, 0), (500, 2), (0, 1)])
  left = roof.cut(line((1200, 0), (0, 2)))  // One crossing is rounded to (857, 0).
  expect left == polygon([(0, -50), (1000, -50), (1000, 0), (273, 1), (0, 1)])
}

test "a cut is refused if it's too thin to draw" {
  needle = polygon([(0, 0), (1000, 1), (1000, 2)])  // At x 300, it runs from y 0.3 to 0.6.
  expect needle.cut(line((300, 1), (300, 0))) fails :nothing_left
  expect needle.cut(line((700, 1), (700, 0))) == polygon([(700, 1), (1000, 1), (1000, 2)])

  // This strip is half a unit high.
  expect box(0, 0, 9, 9).cut(line((1000, 1), (-1000, 0))) fails :nothing_left
}

test "a cut may leave 64 corners, but not 65" {
  bowl = polygon(List.filled_by(64, n => (10 * n, 10 * n * n)))
  expect bowl.cut(line((5, 1), (5, 0))) fails :too_many_corners
  expect bowl.cut(line((15, 1), (15, 0))).corners.size == 64
}

test "a cut along a zone's border leaves no sliver in it, and a second one changes nothing" {
  (zone, border) = (polygon([(0, 0), (900, 0), (900, 701)]), line((0, 0), (900, 701)))
  left = box(100 + each(0..9), 50, 500, 600).cut(border)
  expect not plain_geometry.overlap(left, zone) and left.cut(border) == left
}

test "a cut is exact at the far ends of the map" {
  far = 100_000_000
  cut = line((-far, 1 - far), (far - 1, far))
  expect box(-far, -far, far, far).cut(cut)
    == polygon([(far - 1, far), (-far, far), (-far, 1 - far)])

  half = polygon([(-far, -far), (far, -far), (1 - far, far)])
  expect_fair_corners(half, cut, half.cut(cut))
}

fn random_line(edit rng: random.Rng, size: Int) -> Line {
  loop {
    from = (rng.below(size), rng.below(size))
    to = (rng.below(size), rng.below(size))
    if from != to { return line(from, to) }
  }
}

test "a cut of a small shape keeps what it must, or is refused for being thin" (seed: u64) {
  var rng = random.new(seed)
  for size in [4, 8, 16, 32, 48] {
    grid = List.filled_by(size * size, i => Point { x: i % size, y: i / size })
    for _ in 0..10 {
      (shape, cut) = (random_shape(edit rng, size), random_line(edit rng, size))
      ground = grid.filter(point => has(shape, point.x, point.y))
      staying = ground.filter(point => must_stay(shape, cut, point))
      left = shape.cut(cut) catch e {
        expect e is :nothing_left
        expect staying.is_empty() or crossings(shape, cut)
          .any(exact => { not ground.any(point => exact.is_within(2.0 - noise, point)) })
        continue
      }

      expect_fair_corners(shape, cut, left)
      expect staying.all(point => has(left, point.x, point.y))
    }
  }
}

// A storm starts at `origin`, and `heading` is in radians.
data Track { origin: Position, heading: F64 }

fn Track.at(self, ahead: F64, aside: F64) -> (Int, Int) {
  x = @origin.x + ahead * @heading.cos() - aside * @heading.sin()
  y = @origin.y + ahead * @heading.sin() + aside * @heading.cos()
  (x.round().to_int() else panic("it's finite"), y.round().to_int() else panic("it's finite"))
}

test "a fan can be cut again and again, whichever way the storm is heading" (seed: u64) {
  var rng = random.new(seed)
  for step in 0..36 {
    origin = Position { x: (rng.float() - 0.5) * 199e6, y: (rng.float() - 0.5) * 199e6 }
    track = Track { origin, heading: tau * (F64(step) + rng.float()) / 36.0 }
    (back, front) = (F64(4_000 * rng.below(2)), F64(4_000 + rng.below(8_501)))
    var fan = polygon([
      track.at(0.0, -back),
      track.at(40_000.0, -front),
      track.at(40_000.0, front),
      track.at(0.0, back),
    ])

    // Some of these pass within a unit of the corners that the one before left.
    for ahead in [10.0, 10.5, 11.0, 5_000.0, 5_000.7, 20_000.0, 30_000.0, 39_990.0] {
      slant = if 10_000.0 < ahead < 35_000.0 { (rng.float() - 0.5) * 10_000.0 } else { 0.0 }
      cut = line(track.at(ahead + slant, 20_000.0), track.at(ahead - slant, -20_000.0))
      left = fan.cut(cut)
      expect_fair_corners(fan, cut, left)
      (x, y) = track.at(ahead + 6.0, 0.0)
      expect has(left, x, y) or not must_stay(fan, cut, Point { x, y })
      fan = left
    }
  }
}

test "the very tip of a fan can be too thin to cut across" {
  fan = polygon([(0, 0), (40_000, 1_000), (39_000, 9_000)])
  expect fan.cut(line((2, 100), (3, -100))) fails :nothing_left
  expect fan.cut(line((3, 100), (3, -100))) == polygon([(5, 1), (40_000, 1_000), (39_000, 9_000)])
}
