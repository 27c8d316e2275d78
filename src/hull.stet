// The smallest convex shape that has all of some points.
part of geometry

// Returns that shape's corners, counterclockwise from the first of the points that is one. Returns
// none if the points are all on one line.
fn corners_around(points: [Point]) -> List<Point>? {
  claim (result is none) == is_flat(points)
  claim if result is some(found) {
    (every corner in found { points.has(corner) }) and every edge in 0..found.size {
      are_left_of(points, found[edge], found[next(edge, found.size)])
    }
  }

  if not spans_area(points) { return none }
  first = points.first_where(point => corner_after(points, point) is not none)
    else panic("a shape with some area has an edge")

  var corners: List<Point> = [first]
  loop {
    invariant corners.size >= 1 and corners[0] == first
    invariant every at in 0..corners.size - 1 { are_left_of(points, corners[at], corners[at + 1]) }

    corner = corner_after(points, corners[corners.size - 1]) else panic("an edge ends at a corner")
    if corner == first { return corners }
    corners.push(corner)
  }
}

spec fn are_left_of(points: [Point], from: Point, to: Point) -> Bool {
  opaque
  every point in points { side(from, to, point) >= 0 }
}

fn spans_area(points: [Point]) -> Bool {
  points.any(a => points.any(b => points.any(c => side(a, b, c) != 0)))
}

// Returns the end of the edge that starts at `from`, or none if that isn't a corner.
fn corner_after(points: [Point], from: Point) -> Point? {
  claim if result is some(end) { points.has(end) and are_left_of(points, from, end) }

  points.first_where(
    to => to != from and points.all(point => {
      side(from, to, point) > 0 or point == from or point == to or is_between(from, to, point)
    })
  )
}
