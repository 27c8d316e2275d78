// Why testing a convex polygon's corners is enough to know about all of its ground.
part of geometry

// The corner that's farthest to the right of a line, among the first `count`.
spec fn lowest_corner(corners: [Point], count: Int, from: Point, to: Point) -> Int {
  require 1 <= count <= corners.size
  claim 0 <= result < count
  claim every at in 0..count {
    side(from, to, corners[result]) <= side(from, to, corners[at])
  }

  if count == 1 { return 0 }
  best = lowest_corner(corners, count - 1, from, to)
  if side(from, to, corners[count - 1]) < side(from, to, corners[best]) { count - 1 } else { best }
}

// Seen from a corner, any place is a mix of the two edges that meet there. The weights are the
// place's distances from those edges.
proof fn mix_of_edges(
  before: Point,
  corner: Point,
  after: Point,
  from: Point,
  to: Point,
  place: Place,
) {
  claim side(corner, after, before) * (place.side(from, to) - place.scale * side(from, to, corner))
    == place.side(before, corner) * (side(from, to, after) - side(from, to, corner))
      + place.side(corner, after) * (side(from, to, before) - side(from, to, corner))
}

// What the signs of a mix's weights and parts say about its own.
proof fn sign_of_mix(factor: Int, mix: Int, weight_a: Int, a: Int, weight_b: Int, b: Int) {
  require factor > 0, weight_a >= 0, weight_b >= 0
  require factor * mix == weight_a * a + weight_b * b
  claim if (a >= 0 or weight_a == 0) and (b >= 0 or weight_b == 0) { mix >= 0 }
  claim if (a <= 0 or weight_a == 0) and (b <= 0 or weight_b == 0) { mix <= 0 }
  claim if a >= 0 and b >= 0 and ((a > 0 and weight_a > 0) or (b > 0 and weight_b > 0)) { mix > 0 }
  claim if a <= 0 and b <= 0 and ((a < 0 and weight_a > 0) or (b < 0 and weight_b > 0)) { mix < 0 }
}

// So if neither edge leads lower than the corner, no place between the edges is lower.
proof fn wedge_is_above_corner(
  before: Point,
  corner: Point,
  after: Point,
  from: Point,
  to: Point,
  place: Place,
) {
  require side(corner, after, before) > 0
  require place.side(before, corner) >= 0, place.side(corner, after) >= 0
  require side(from, to, before) >= side(from, to, corner)
  require side(from, to, after) >= side(from, to, corner)
  claim place.side(from, to) >= place.scale * side(from, to, corner)
  claim if from != to and place.side(before, corner) > 0 and place.side(corner, after) > 0 {
    place.side(from, to) > place.scale * side(from, to, corner)
  }

  // Both weights are at least 0, and so are both rises.
  mix_of_edges(before, corner, after, from, to, place)
  sign_of_mix(
    side(corner, after, before),
    place.side(from, to) - place.scale * side(from, to, corner),
    place.side(before, corner),
    side(from, to, after) - side(from, to, corner),
    place.side(corner, after),
    side(from, to, before) - side(from, to, corner),
  )

  // And one rise is above 0.
  one_edge_is_not_level(before, corner, after, from, to)
}

// Two edges that meet at an angle can't both be parallel to a line.
proof fn one_edge_is_not_level(before: Point, corner: Point, after: Point, from: Point, to: Point) {
  require side(corner, after, before) > 0
  claim from == to
    or side(from, to, before) != side(from, to, corner)
    or side(from, to, after) != side(from, to, corner)
}

proof fn place_is_left_if_corners_are(
  polygon: Polygon,
  from: Point,
  to: Point,
  least: Int,
  place: Place,
) {
  require polygon.has(place), least >= 0
  require every corner in polygon.corners { side(from, to, corner) >= least }
  claim place.side(from, to) >= least
  claim if from != to and polygon.surrounds(place) { place.side(from, to) > least }

  corners = polygon.corners
  at = lowest_corner(corners, corners.size, from, to)
  (before, after) = (previous(at, corners.size), next(at, corners.size))
  prove side_of_edge(corners, at, corners[before]) > 0
  prove polygon.edge_end(before) == corners[at] and polygon.edge_end(at) == corners[after]
  wedge_is_above_corner(corners[before], corners[at], corners[after], from, to, place)
  prove place.scale * side(from, to, corners[at]) >= least
}

proof fn covers_own_corners(polygon: Polygon) {
  claim every corner in polygon.corners { polygon.covers(corner) }
}

proof fn has_place_if_corners(outer: Polygon, inner: Polygon, place: Place) {
  require inner.has(place), every corner in inner.corners { outer.covers(corner) }
  claim outer.has(place)

  corners = outer.corners
  prove every edge in 0..corners.size { place.side(corners[edge], outer.edge_end(edge)) >= 0 } by {
    place_is_left_if_corners_are(inner, corners[edge], outer.edge_end(edge), 0, place)
  }
}

proof fn corners_decide_containment(outer: Polygon, inner: Polygon) {
  claim (every corner in inner.corners { outer.covers(corner) }) == every place: Place {
    if inner.has(place) { outer.has(place) }
  }

  covers_own_corners(inner)
  if inner.corners.first_where(corner => not outer.covers(corner)) is some(outside) {
    // A corner is a place too.
    prove inner.has(outside.place()) and not outer.has(outside.place())
  } else {
    prove every place: Place {
      if inner.has(place) { outer.has(place) }
    } by {
      has_place_if_corners(outer, inner, place)
    }
  }
}

proof fn place_is_right_if_corners_are(
  polygon: Polygon,
  from: Point,
  to: Point,
  limit: Int,
  place: Place,
) {
  require polygon.has(place), -1 <= limit <= 0
  require every corner in polygon.corners { side(from, to, corner) <= limit }
  claim place.side(from, to) <= limit
  claim if from != to and polygon.surrounds(place) { place.side(from, to) < limit }

  place_is_left_if_corners_are(polygon, to, from, -limit, place)
}

proof fn shut_out_place(polygon: Polygon, other: Polygon, limit: Int, place: Place) {
  require polygon.has(place), other.has(place), -1 <= limit <= 0
  claim if polygon.shuts_out(other, limit) {
    limit == 0 and not polygon.surrounds(place) and not other.surrounds(place)
  }

  corners = polygon.corners
  prove every edge in 0..corners.size {
    if every corner in other.corners { side_of_edge(corners, edge, corner) <= limit } {
      limit == 0 and not polygon.surrounds(place) and not other.surrounds(place)
    }
  } by {
    place_is_right_if_corners_are(other, corners[edge], polygon.edge_end(edge), limit, place)
  }
}

proof fn no_edge_parts_a_shared_place(a: Polygon, b: Polygon) {
  claim every place: Place {
    if a.has(place) and b.has(place) {
      not a.shuts_out(b, -1)
        and not b.shuts_out(a, -1)
        and ((not a.surrounds(place) and not b.surrounds(place))
          or (not a.shuts_out(b, 0) and not b.shuts_out(a, 0)))
    }
  } by {
    shut_out_place(a, b, -1, place)
    shut_out_place(b, a, -1, place)  // The edge may be either polygon's.
    shut_out_place(a, b, 0, place)   // If touching is allowed, the place is on both borders.
    shut_out_place(b, a, 0, place)   // And again for the other polygon's edges.
  }
}
