// Why testing a convex polygon's corners is enough to know about all of its points.
part of geometry

// The corner that's farthest to the right of a line, among the first `count`.
spec fn lowest_corner(corners: [Point], count: Int, from: Point, to: Point) -> Int {
  require 1 <= count <= corners.size
  claim 0 <= result < count
  claim every at in 0..count {
    side(from, to, corners[result]) <= side(from, to, corners[at])
  }

  if count == 1 { return 0 }
  best = lowest_corner(corners, count - 1, from, to)
  if side(from, to, corners[count - 1]) < side(from, to, corners[best]) { count - 1 } else { best }
}

// Seen from a corner, any point is a mix of the two edges that meet there. The weights are the
// point's distances from those edges.
proof fn mix_of_edges(
  before: Point,
  corner: Point,
  after: Point,
  from: Point,
  to: Point,
  point: Point,
) {
  claim side(corner, after, before) * (side(from, to, point) - side(from, to, corner))
    == side(before, corner, point) * (side(from, to, after) - side(from, to, corner))
      + side(corner, after, point) * (side(from, to, before) - side(from, to, corner))
}

// So if neither edge leads lower than the corner, no point between the edges is lower.
proof fn wedge_is_above_corner(
  before: Point,
  corner: Point,
  after: Point,
  from: Point,
  to: Point,
  point: Point,
) {
  require side(corner, after, before) > 0
  require side(before, corner, point) >= 0, side(corner, after, point) >= 0
  require side(from, to, before) >= side(from, to, corner),
    side(from, to, after) >= side(from, to, corner)
  claim side(from, to, point) >= side(from, to, corner)

  mix_of_edges(before, corner, after, from, to, point)
}

proof fn point_is_left_if_corners_are(polygon: Polygon, from: Point, to: Point, point: Point) {
  require polygon.covers(point)
  require every corner in polygon.corners { side(from, to, corner) >= 0 }
  claim side(from, to, point) >= 0

  corners = polygon.corners
  at = lowest_corner(corners, corners.size, from, to)
  (before, after) = (previous(at, corners.size), next(at, corners.size))
  prove side_of_edge(corners, at, corners[before]) > 0
  prove side_of_edge(corners, before, point) >= 0 and side_of_edge(corners, at, point) >= 0
  wedge_is_above_corner(corners[before], corners[at], corners[after], from, to, point)
}

proof fn covers_own_corners(polygon: Polygon) {
  claim every corner in polygon.corners { polygon.covers(corner) }
}

proof fn covers_point_if_corners(outer: Polygon, inner: Polygon, point: Point) {
  require inner.covers(point), every corner in inner.corners { outer.covers(corner) }
  claim outer.covers(point)

  corners = outer.corners
  prove every edge in 0..corners.size { side_of_edge(corners, edge, point) >= 0 } by {
    point_is_left_if_corners_are(inner, corners[edge], corners[next(edge, corners.size)], point)
  }
}

proof fn corners_decide_containment(outer: Polygon, inner: Polygon) {
  claim (every corner in inner.corners { outer.covers(corner) }) == every point: Point {
    if inner.covers(point) { outer.covers(point) }
  }

  covers_own_corners(inner)
  if every corner in inner.corners { outer.covers(corner) } {
    prove every point: Point {
      if inner.covers(point) { outer.covers(point) }
    } by {
      covers_point_if_corners(outer, inner, point)
    }
  }
}
