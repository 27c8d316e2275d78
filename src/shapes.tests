// Shapes, times and signatures for tests.
import time
import ./geometry { Line, Point, Polygon }
import ./warning { Extent, Signature }

pub fn points(pairs: [(Int, Int)]) -> List<Point> { pairs.map(((x, y)) => Point { x, y }) }

pub fn polygon(pairs: [(Int, Int)]) -> Polygon {
  Polygon.from_points(points(pairs)) else panic("a test's shape isn't convex")
}

pub fn box(west: Int, south: Int, east: Int, north: Int) -> Polygon {
  polygon([(west, south), (east, south), (east, north), (west, north)])
}

// A box from y 0 to 100.
pub fn span(west: Int, east: Int) -> Polygon { box(west, 0, east, 100) }

pub fn line(from: (Int, Int), to: (Int, Int)) -> Line {
  Line { from: Point { x: from.0, y: from.1 }, to: Point { x: to.0, y: to.1 } }
}

// A time such as "10:30" on the day of a scene, which begins just after 09:00.
pub fn at(clock: Str) -> Moment {
  time.parse("2027-03-01T{clock}:00Z") else panic("that's no time")
}

// Returns the "10:30" of a time in RFC 3339.
pub fn clock_in(timestamp: Str) -> Text { copy timestamp[11..16] }

pub fn until(clock: Str, outline: Polygon) -> Extent { Extent { outline, expires: at(clock) } }

// Wes is the forecaster at WEST, and Eve at EAST.
pub fn signed_by(name: Str, clock: Str = "09:00") -> Signature {
  office = if name == "Wes" { "WEST" } else { "EAST" }
  Signature { user_id: name.lower_ascii(), name, office, at: at(clock) }
}
