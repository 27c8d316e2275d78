// Why testing a convex polygon's corners is enough to know about all of its points.
part of geometry

// The corner that's farthest to the right of a line, among the first `count`.
spec fn lowest_corner(corners: [Point], count: Int, from: Point, to: Point) -> Int {
  require 1 <= count <= corners.size
  claim 0 <= result < count
  claim every at in 0..count {
    side(from, to, corners[result]) <= side(from, to, corners[at])
  }

  if count == 1 { return 0 }
  best = lowest_corner(corners, count - 1, from, to)
  if side(from, to, corners[count - 1]) < side(from, to, corners[best]) { count - 1 } else { best }
}

// Seen from a corner, any point is a mix of the two edges that meet there. The weights are the
// point's distances from those edges.
proof fn mix_of_edges(
  before: Point,
  corner: Point,
  after: Point,
  from: Point,
  to: Point,
  point: Point,
) {
  claim side(corner, after, before) * (side(from, to, point) - side(from, to, corner))
    == side(before, corner, point) * (side(from, to, after) - side(from, to, corner))
      + side(corner, after, point) * (side(from, to, before) - side(from, to, corner))
}

// So if neither edge leads lower than the corner, no point between the edges is lower.
proof fn wedge_is_above_corner(
  before: Point,
  corner: Point,
  after: Point,
  from: Point,
  to: Point,
  point: Point,
) {
  require side(corner, after, before) > 0
  require side(before, corner, point) >= 0, side(corner, after, point) >= 0
  require side(from, to, before) >= side(from, to, corner)
  require side(from, to, after) >= side(from, to, corner)
  claim side(from, to, point) >= side(from, to, corner)
  claim if from != to and side(before, corner, point) > 0 and side(corner, after, point) > 0 {
    side(from, to, point) > side(from, to, corner)
  }

  // Both weights are at least 0, and so are both rises.
  mix_of_edges(before, corner, after, from, to, point)
  one_edge_is_not_level(before, corner, after, from, to)
}

// Two edges that meet at an angle can't both be parallel to a line.
proof fn one_edge_is_not_level(before: Point, corner: Point, after: Point, from: Point, to: Point) {
  require side(corner, after, before) > 0
  claim from == to
    or side(from, to, before) != side(from, to, corner)
    or side(from, to, after) != side(from, to, corner)
}

proof fn point_is_left_if_corners_are(
  polygon: Polygon,
  from: Point,
  to: Point,
  least: Int,
  point: Point,
) {
  require polygon.covers(point)
  require every corner in polygon.corners { side(from, to, corner) >= least }
  claim side(from, to, point) >= least
  claim if from != to and polygon.surrounds(point) { side(from, to, point) > least }

  corners = polygon.corners
  at = lowest_corner(corners, corners.size, from, to)
  (before, after) = (previous(at, corners.size), next(at, corners.size))
  prove side_of_edge(corners, at, corners[before]) > 0
  prove side_of_edge(corners, before, point) >= 0 and side_of_edge(corners, at, point) >= 0
  wedge_is_above_corner(corners[before], corners[at], corners[after], from, to, point)
}

proof fn covers_own_corners(polygon: Polygon) {
  claim every corner in polygon.corners { polygon.covers(corner) }
}

proof fn covers_point_if_corners(outer: Polygon, inner: Polygon, point: Point) {
  require inner.covers(point), every corner in inner.corners { outer.covers(corner) }
  claim outer.covers(point)

  corners = outer.corners
  prove every edge in 0..corners.size { side_of_edge(corners, edge, point) >= 0 } by {
    point_is_left_if_corners_are(inner, corners[edge], corners[next(edge, corners.size)], 0, point)
  }
}

proof fn corners_decide_containment(outer: Polygon, inner: Polygon) {
  claim (every corner in inner.corners { outer.covers(corner) }) == every point: Point {
    if inner.covers(point) { outer.covers(point) }
  }

  covers_own_corners(inner)
  if every corner in inner.corners { outer.covers(corner) } {
    prove every point: Point {
      if inner.covers(point) { outer.covers(point) }
    } by {
      covers_point_if_corners(outer, inner, point)
    }
  }
}

proof fn point_is_right_if_corners_are(
  polygon: Polygon,
  from: Point,
  to: Point,
  limit: Int,
  point: Point,
) {
  require polygon.covers(point), -1 <= limit <= 0
  require every corner in polygon.corners { side(from, to, corner) <= limit }
  claim side(from, to, point) <= limit
  claim if from != to and polygon.surrounds(point) { side(from, to, point) < limit }

  point_is_left_if_corners_are(polygon, to, from, -limit, point)
}

proof fn shut_out_point(polygon: Polygon, other: Polygon, limit: Int, point: Point) {
  require polygon.covers(point), other.covers(point), -1 <= limit <= 0
  claim if polygon.shuts_out(other, limit) {
    limit == 0 and not polygon.surrounds(point) and not other.surrounds(point)
  }

  corners = polygon.corners
  prove every edge in 0..corners.size {
    if every corner in other.corners { side_of_edge(corners, edge, corner) <= limit } {
      limit == 0 and not polygon.surrounds(point) and not other.surrounds(point)
    }
  } by {
    point_is_right_if_corners_are(
      other,
      corners[edge],
      corners[next(edge, corners.size)],
      limit,
      point,
    )
  }
}

proof fn no_edge_parts_a_shared_point(a: Polygon, b: Polygon) {
  claim every point: Point {
    if a.covers(point) and b.covers(point) {
      not a.shuts_out(b, -1)
        and not b.shuts_out(a, -1)
        and (not b.surrounds(point) or (not a.shuts_out(b, 0) and not b.shuts_out(a, 0)))
    }
  } by {
    shut_out_point(a, b, -1, point)
    shut_out_point(b, a, -1, point)  // The edge may be either polygon's.
    shut_out_point(a, b, 0, point)   // If touching is allowed, the point is on both borders.
    shut_out_point(b, a, 0, point)   // And again for the other polygon's edges.
  }
}
