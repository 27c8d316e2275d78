// Shapes for tests.
import ./geometry { Point, Polygon }

pub fn points(pairs: [(Int, Int)]) -> List<Point> { pairs.map(((x, y)) => Point { x, y }) }

pub fn polygon(pairs: [(Int, Int)]) -> Polygon {
  Polygon.from_points(points(pairs)) else panic("a test's shape isn't convex")
}

pub fn box(west: Int, south: Int, east: Int, north: Int) -> Polygon {
  polygon([(west, south), (east, south), (east, north), (west, north)])
}
