// The smallest convex shape that has all of some points.
part of geometry

// Returns that shape's corners, counterclockwise from the first of the points that is one. Returns
// none if the points are all on one line.
fn corners_around(points: [Point]) -> List<Point>? {
  if not spans_area(points) { return none }
  first = points.first_where(point => corner_after(points, point) is not none)
    else panic("a shape with some area has an edge")

  var corners: List<Point> = [first]
  loop {
    corner = corner_after(points, corners[corners.size - 1]) else panic("an edge ends at a corner")
    if corner == first { return corners }
    corners.push(corner)
  }
}

fn spans_area(points: [Point]) -> Bool {
  points.any(a => points.any(b => points.any(c => side(a, b, c) != 0)))
}

// Returns the end of the edge that starts at `from`, or none if that isn't a corner.
fn corner_after(points: [Point], from: Point) -> Point? {
  points.first_where(
    to => to != from and points.all(point => {
      side(from, to, point) > 0 or point == from or point == to or is_between(from, to, point)
    })
  )
}
