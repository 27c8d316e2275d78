// Why testing corners and crossings is enough to know about all the ground that two polygons share.
//
// Say that a shared place is to the right of some line. Walk from it toward a corner of one polygon
// that's also to the right, as far as the other's border. Then walk along that border, as far as
// the first one's. The walk stays to the right of the line, and ends at a corner or a crossing.
part of geometry

// ## Walking in a straight line

// A weighted average of two places.
spec fn mix(a: Place, weight_a: Int, b: Place, weight_b: Int) -> Place {
  require weight_a > 0, weight_b >= 0

  Place {
    x: weight_a * a.x + weight_b * b.x,
    y: weight_a * a.y + weight_b * b.y,
    scale: weight_a * a.scale + weight_b * b.scale,
  }
}

// `middle` is on any side of this line that both ends are on.
spec fn sides_with(middle: Place, a: Place, b: Place, from: Point, to: Point) -> Bool {
  (here, at_a, at_b) = (middle.side(from, to), a.side(from, to), b.side(from, to))
  (here >= 0 or at_a < 0 or at_b < 0)
    and (here <= 0 or at_a > 0 or at_b > 0)
    and (here < 0 or at_a >= 0 or at_b >= 0)
}

proof fn side_of_mix(a: Place, weight_a: Int, b: Place, weight_b: Int, from: Point, to: Point) {
  require weight_a > 0, weight_b >= 0

  spec mixed = mix(a, weight_a, b, weight_b)
  claim mixed.side(from, to) == weight_a * a.side(from, to) + weight_b * b.side(from, to)
  claim sides_with(mixed, a, b, from, to)
}

// Where a walk from `start` toward `goal` ends, if the polygon's first `count` edges stop it.
spec fn Polygon.walk(self, count: Int, start: Place, goal: Place) -> Place {
  require 0 <= count <= @corners.size

  if count == 0 { return goal }
  end = @walk(count - 1, start, goal)
  (from, to) = (@corners[count - 1], @edge_end(count - 1))
  if end.side(from, to) >= 0 or start.side(from, to) < 0 { return end }
  mix(start, -end.side(from, to), end, start.side(from, to))
}

proof fn walk_is_straight(
  polygon: Polygon,
  count: Int,
  start: Place,
  goal: Place,
  from: Point,
  to: Point,
) {
  require 0 <= count <= polygon.corners.size
  claim sides_with(polygon.walk(count, start, goal), start, goal, from, to)

  if count > 0 {
    walk_is_straight(polygon, count - 1, start, goal, from, to)
    end = polygon.walk(count - 1, start, goal)
    (first, second) = (polygon.corners[count - 1], polygon.edge_end(count - 1))
    if end.side(first, second) < 0 and start.side(first, second) >= 0 {
      side_of_mix(start, -end.side(first, second), end, start.side(first, second), from, to)
    }
  }
}

proof fn walk_stops_at_border(polygon: Polygon, count: Int, start: Place, goal: Place) {
  require 0 <= count <= polygon.corners.size, polygon.has(start)

  spec end = polygon.walk(count, start, goal)
  claim every edge in 0..count { polygon.side_at(edge, end) >= 0 }
  claim end == goal or any edge in 0..count {
    polygon.side_at(edge, end) == 0 and polygon.side_at(edge, goal) < 0
  }

  if count > 0 {
    walk_stops_at_border(polygon, count - 1, start, goal)
    (last, earlier) = (count - 1, polygon.walk(count - 1, start, goal))
    (past, short) = (-polygon.side_at(last, earlier), polygon.side_at(last, start))
    if past > 0 {
      prove end == mix(start, past, earlier, short)
      walk_is_straight(polygon, last, start, goal, polygon.corners[last], polygon.edge_end(last))

      // The mix is on the last edge, and inside the earlier ones because both its ends are.
      prove polygon.side_at(last, end) == 0 and polygon.side_at(last, goal) < 0
      prove every edge in 0..last { polygon.side_at(edge, end) >= 0 } by {
        side_of_mix(start, past, earlier, short, polygon.corners[edge], polygon.edge_end(edge))
      }
    }
  }
}

// The walk toward a corner of `a` that `b` doesn't have. It ends in both, on an edge of `b`.
proof fn walk_toward_corner(a: Polygon, b: Polygon, start: Place, corner: Point) {
  require a.has(start), b.has(start), a.corners.has(corner), not b.covers(corner)

  spec end = b.walk(b.corners.size, start, corner.place())
  claim a.has(end) and b.has(end)
  claim any edge in 0..b.corners.size {
    b.side_at(edge, end) == 0 and b.side_at(edge, corner.place()) < 0
  }

  walk_stops_at_border(b, b.corners.size, start, corner.place())
  covers_own_corners(a)
  prove a.has(corner.place())
  prove every edge in 0..a.corners.size { a.side_at(edge, end) >= 0 } by {
    walk_is_straight(b, b.corners.size, start, corner.place(), a.corners[edge], a.edge_end(edge))
  }
}

// ## Places on an edge

// A place on an edge is a mix of the edge's start and end, with these weights.
spec fn Polygon.weights(self, edge: Int, place: Place) -> (Int, Int) {
  require 0 <= edge < @corners.size

  before = @corners[previous(edge, @corners.size)]
  (place.side(@edge_end(edge), before), place.side(before, @corners[edge]))
}

// The sum of those weights, for a place whose scale is 1.
spec fn Polygon.total_weight(self, edge: Int) -> Int {
  require 0 <= edge < @corners.size

  side(@corners[edge], @edge_end(edge), @corners[previous(edge, @corners.size)])
}

// Any place is a mix of a triangle's corners.
proof fn mix_of_triangle(a: Point, b: Point, c: Point, from: Point, to: Point, place: Place) {
  claim side(a, b, c) * place.side(from, to)
    == place.side(b, c) * side(from, to, a)
      + place.side(c, a) * side(from, to, b)
      + place.side(a, b) * side(from, to, c)
  claim side(a, b, c) * place.scale == place.side(b, c) + place.side(c, a) + place.side(a, b)
}

proof fn mix_of_ends(polygon: Polygon, edge: Int, place: Place, from: Point, to: Point) {
  require 0 <= edge < polygon.corners.size, polygon.has(place), polygon.side_at(edge, place) == 0

  spec weights = polygon.weights(edge, place)
  claim polygon.total_weight(edge) > 0
    and weights.0 >= 0
    and weights.1 >= 0
    and weights.0 + weights.1 > 0
  claim polygon.total_weight(edge) * place.side(from, to)
    == weights.0 * side(from, to, polygon.corners[edge])
      + weights.1 * side(from, to, polygon.edge_end(edge))

  corners = polygon.corners
  (before, after) = (previous(edge, corners.size), next(edge, corners.size))
  (start, end, beyond) = (corners[edge], corners[after], polygon.edge_end(after))
  prove polygon.edge_end(before) == start and polygon.edge_end(edge) == end
  prove side_of_edge(corners, edge, corners[before]) > 0 and side_of_edge(corners, after, start) > 0
  prove polygon.side_at(before, place) >= 0 and polygon.side_at(after, place) >= 0
  mix_of_triangle(start, end, corners[before], from, to, place)
  prove polygon.total_weight(edge) * place.scale > 0  // That's what the weights add up to.

  // The next edge keeps the place from being past this one's end.
  mix_of_triangle(start, end, corners[before], end, beyond, place)
  prove side(end, beyond, end) == 0
  prove place.side(corners[before], start) * side(end, beyond, end) == 0
  prove place.side(start, end) * side(end, beyond, corners[before]) == 0
  prove polygon.total_weight(edge) * place.side(end, beyond) == weights.0 * side(end, beyond, start)
  sign_of_mix(
    side(end, beyond, start),
    weights.0,
    polygon.total_weight(edge),
    place.side(end, beyond),
    0,
    0,
  )
}

// What the ends of an edge say about a place that's on it.
proof fn sides_with_ends(polygon: Polygon, edge: Int, place: Place, from: Point, to: Point) {
  require 0 <= edge < polygon.corners.size, polygon.has(place), polygon.side_at(edge, place) == 0

  spec weights = polygon.weights(edge, place)
  spec at_start = side(from, to, polygon.corners[edge])
  spec at_end = side(from, to, polygon.edge_end(edge))
  claim weights.0 >= 0 and weights.1 >= 0
  claim if at_start >= 0 and at_end >= 0 { place.side(from, to) >= 0 }
  claim if weights.1 == 0 { (place.side(from, to) >= 0) == (at_start >= 0) }
  claim if weights.0 == 0 { (place.side(from, to) >= 0) == (at_end >= 0) }
  claim if weights.0 > 0 and weights.1 > 0 and place.side(from, to) == 0 {
    (at_start > 0) == (at_end < 0) and (at_start < 0) == (at_end > 0)
  }

  mix_of_ends(polygon, edge, place, from, to)
}

// ## Corners and crossings

// No corner of `a` that's in `b` is to the right of the line.
spec fn shared_corners_are_left(a: Polygon, b: Polygon, from: Point, to: Point) -> Bool {
  every corner in a.corners {
    if b.covers(corner) { side(from, to, corner) >= 0 }
  }
}

spec fn edges_cross(a: Polygon, a_edge: Int, b: Polygon, b_edge: Int) -> Bool {
  require 0 <= a_edge < a.corners.size, 0 <= b_edge < b.corners.size

  (start, end) = (a.corners[a_edge], a.edge_end(a_edge))
  (b_start, b_end) = (b.corners[b_edge], b.edge_end(b_edge))
  straddles(b_start, b_end, start, end) and straddles(start, end, b_start, b_end)
}

// Where a segment crosses a line.
spec fn crossing(start: Point, end: Point, line_from: Point, line_to: Point) -> Place {
  require straddles(line_from, line_to, start, end)

  (at_start, at_end) = (side(line_from, line_to, start), side(line_from, line_to, end))
  mix(start.place(), at_end.abs(), end.place(), at_start.abs())
}

spec fn edge_crossing(a: Polygon, a_edge: Int, b: Polygon, b_edge: Int) -> Place {
  require 0 <= a_edge < a.corners.size, 0 <= b_edge < b.corners.size
  require edges_cross(a, a_edge, b, b_edge)

  crossing(a.corners[a_edge], a.edge_end(a_edge), b.corners[b_edge], b.edge_end(b_edge))
}

spec fn crossings_are_left(a: Polygon, b: Polygon, from: Point, to: Point) -> Bool {
  every a_edge in 0..a.corners.size {
    every b_edge in 0..b.corners.size {
      if edges_cross(a, a_edge, b, b_edge) {
        edge_crossing(a, a_edge, b, b_edge).side(from, to) >= 0
      }
    }
  }
}

proof fn side_of_crossing(
  start: Point,
  end: Point,
  line_from: Point,
  line_to: Point,
  from: Point,
  to: Point,
) {
  require straddles(line_from, line_to, start, end)

  spec start_weight = side(line_from, line_to, end).abs()
  spec end_weight = side(line_from, line_to, start).abs()
  spec place = crossing(start, end, line_from, line_to)
  claim place.side(from, to)
    == start_weight * side(from, to, start) + end_weight * side(from, to, end)
  claim if side(from, to, start) >= 0 and side(from, to, end) >= 0 { place.side(from, to) >= 0 }
}

// A shared place that's to the right of the line isn't at a corner, if no shared corner is there.
proof fn is_partway(a: Polygon, b: Polygon, edge: Int, place: Place, from: Point, to: Point) {
  require 0 <= edge < a.corners.size, a.has(place), b.has(place), a.side_at(edge, place) == 0
  require shared_corners_are_left(a, b, from, to), place.side(from, to) < 0
  claim a.weights(edge, place).0 > 0 and a.weights(edge, place).1 > 0

  sides_with_ends(a, edge, place, from, to)
  weights = a.weights(edge, place)
  if weights.0 == 0 or weights.1 == 0 {
    corner = if weights.1 == 0 { a.corners[edge] } else { a.edge_end(edge) }
    prove every b_edge in 0..b.corners.size { side_of_edge(b.corners, b_edge, corner) >= 0 } by {
      sides_with_ends(a, edge, place, b.corners[b_edge], b.edge_end(b_edge))
    }

    prove b.covers(corner) and a.corners.has(corner)
  }
}

// Two mixes whose weights are in the same proportion have the same sign.
proof fn mixes_agree(weight_a: Int, weight_b: Int, other_a: Int, other_b: Int, a: Int, b: Int) {
  require weight_a > 0, other_a > 0, weight_a * other_b == weight_b * other_a
  require other_a * a + other_b * b >= 0
  claim weight_a * a + weight_b * b >= 0
}

// A place that's partway along two edges, which aren't on one line, is their crossing.
proof fn is_crossing(
  a: Polygon,
  a_edge: Int,
  b: Polygon,
  b_edge: Int,
  place: Place,
  from: Point,
  to: Point,
) {
  require 0 <= a_edge < a.corners.size, a.has(place), a.side_at(a_edge, place) == 0
  require 0 <= b_edge < b.corners.size, b.has(place), b.side_at(b_edge, place) == 0
  require a.weights(a_edge, place).0 > 0, a.weights(a_edge, place).1 > 0
  require b.weights(b_edge, place).0 > 0, b.weights(b_edge, place).1 > 0
  require a.side_at(a_edge, b.corners[b_edge].place()) < 0
    or a.side_at(a_edge, b.edge_end(b_edge).place()) < 0
  claim edges_cross(a, a_edge, b, b_edge)
  claim if edges_cross(a, a_edge, b, b_edge)
      and edge_crossing(a, a_edge, b, b_edge).side(from, to) >= 0 {
    place.side(from, to) >= 0
  }

  (start, end) = (a.corners[a_edge], a.edge_end(a_edge))
  (b_start, b_end) = (b.corners[b_edge], b.edge_end(b_edge))
  (at_start, at_end) = (side(b_start, b_end, start), side(b_start, b_end, end))
  sides_with_ends(a, a_edge, place, b_start, b_end)
  sides_with_ends(b, b_edge, place, start, end)
  mix_of_ends(b, b_edge, place, start, end)
  prove side(start, end, b_start) < 0 or side(start, end, b_end) < 0

  weights = a.weights(a_edge, place)
  prove weights.0 * at_start + weights.1 * at_end == 0
  side_of_crossing(start, end, b_start, b_end, from, to)
  if crossing(start, end, b_start, b_end).side(from, to) >= 0 {
    mixes_agree(
      weights.0,
      weights.1,
      at_end.abs(),
      at_start.abs(),
      side(from, to, start),
      side(from, to, end),
    )
    mix_of_ends(a, a_edge, place, from, to)
  }
}

// ## The walk

spec fn overlap_tests_left(a: Polygon, b: Polygon, from: Point, to: Point) -> Bool {
  shared_corners_are_left(a, b, from, to)
    and shared_corners_are_left(b, a, from, to)
    and crossings_are_left(a, b, from, to)
}

// The second part of the walk, along an edge of `b`.
proof fn shared_border_is_left(
  a: Polygon,
  b: Polygon,
  b_edge: Int,
  place: Place,
  from: Point,
  to: Point,
) {
  require overlap_tests_left(a, b, from, to)
  require 0 <= b_edge < b.corners.size, a.has(place), b.has(place), b.side_at(b_edge, place) == 0
  claim place.side(from, to) >= 0

  if place.side(from, to) < 0 {
    (b_start, b_end) = (b.corners[b_edge], b.edge_end(b_edge))
    sides_with_ends(b, b_edge, place, from, to)
    goal = if side(from, to, b_start) < 0 { b_start } else { b_end }
    prove b.corners.has(goal)
      and goal.place().side(from, to) < 0
      and b.side_at(b_edge, goal.place()) == 0
    walk_toward_corner(b, a, place, goal)
    walk_is_straight(a, a.corners.size, place, goal.place(), from, to)
    walk_is_straight(a, a.corners.size, place, goal.place(), b_start, b_end)
    end = a.walk(a.corners.size, place, goal.place())

    // It's still to the right, and now on an edge of each polygon, so it's a corner or a crossing.
    prove end.side(from, to) < 0 and b.side_at(b_edge, end) == 0
    is_partway(b, a, b_edge, end, from, to)
    prove every a_edge in 0..a.corners.size {
      if a.side_at(a_edge, end) == 0 and a.side_at(a_edge, goal.place()) < 0 {
        end.side(from, to) >= 0
      }
    } by {
      is_partway(a, b, a_edge, end, from, to)
      is_crossing(a, a_edge, b, b_edge, end, from, to)
    }
  }
}

proof fn shared_place_is_left(a: Polygon, b: Polygon, place: Place, from: Point, to: Point) {
  require overlap_tests_left(a, b, from, to), a.has(place), b.has(place)
  claim place.side(from, to) >= 0

  if a.corners.first_where(corner => side(from, to, corner) < 0) is some(goal) {
    walk_toward_corner(a, b, place, goal)
    walk_is_straight(b, b.corners.size, place, goal.place(), from, to)
    end = b.walk(b.corners.size, place, goal.place())
    prove goal.place().side(from, to) < 0
    prove every b_edge in 0..b.corners.size {
      if b.side_at(b_edge, end) == 0 { end.side(from, to) >= 0 }
    } by {
      shared_border_is_left(a, b, b_edge, end, from, to)
    }
  } else {
    place_is_left_if_corners_are(a, from, to, 0, place)
  }
}

// A crossing is the same place along either edge, so both polygons have it.
proof fn crossing_is_shared(a: Polygon, a_edge: Int, b: Polygon, b_edge: Int) {
  require 0 <= a_edge < a.corners.size, 0 <= b_edge < b.corners.size
  require edges_cross(a, a_edge, b, b_edge)

  spec place = edge_crossing(a, a_edge, b, b_edge)
  claim a.has(place) and b.has(place)

  (start, end) = (a.corners[a_edge], a.edge_end(a_edge))
  (b_start, b_end) = (b.corners[b_edge], b.edge_end(b_edge))
  crossings_agree(start, end, b_start, b_end)
  edge_has_crossing(a, a_edge, b_start, b_end)  // It's on an edge of each.
  edge_has_crossing(b, b_edge, start, end)
}

proof fn crossings_agree(start: Point, end: Point, from: Point, to: Point) {
  require straddles(from, to, start, end), straddles(start, end, from, to)
  claim crossing(start, end, from, to) == crossing(from, to, start, end)
}

proof fn edge_has_crossing(polygon: Polygon, edge: Int, from: Point, to: Point) {
  require 0 <= edge < polygon.corners.size
  require straddles(from, to, polygon.corners[edge], polygon.edge_end(edge))

  spec place = crossing(polygon.corners[edge], polygon.edge_end(edge), from, to)
  claim polygon.has(place)

  (start, end) = (polygon.corners[edge], polygon.edge_end(edge))
  covers_own_corners(polygon)
  prove polygon.covers(start) and polygon.covers(end)
  prove every other in 0..polygon.corners.size { polygon.side_at(other, place) >= 0 } by {
    side_of_crossing(start, end, from, to, polygon.corners[other], polygon.edge_end(other))
  }
}

spec fn Polygon.has_crossing(self, a: Polygon, a_edge: Int, b: Polygon, b_edge: Int) -> Bool {
  opaque

  require 0 <= a_edge < a.corners.size, 0 <= b_edge < b.corners.size

  not edges_cross(a, a_edge, b, b_edge) or @has(edge_crossing(a, a_edge, b, b_edge))
}

spec fn Polygon.has_crossings(self, a: Polygon, b: Polygon) -> Bool {
  every a_edge in 0..a.corners.size {
    every b_edge in 0..b.corners.size { @has_crossing(a, a_edge, b, b_edge) }
  }
}

spec fn Polygon.has_shared_corners(self, a: Polygon, b: Polygon) -> Bool {
  every corner in a.corners {
    if b.covers(corner) { @covers(corner) }
  }
}

proof fn has_shared_place(outer: Polygon, a: Polygon, b: Polygon, edge: Int, place: Place) {
  require outer.has_shared_corners(a, b), outer.has_shared_corners(b, a), outer.has_crossings(a, b)
  require 0 <= edge < outer.corners.size, a.has(place), b.has(place)
  claim outer.side_at(edge, place) >= 0

  (from, to) = (outer.corners[edge], outer.edge_end(edge))
  prove every corner: Point {
    if outer.covers(corner) { side(from, to, corner) >= 0 }
  }

  prove shared_corners_are_left(a, b, from, to) and shared_corners_are_left(b, a, from, to)
  prove every a_edge in 0..a.corners.size {
    every b_edge in 0..b.corners.size {
      if edges_cross(a, a_edge, b, b_edge) {
        outer.side_at(edge, edge_crossing(a, a_edge, b, b_edge)) >= 0
      }
    }
  } by {
    prove outer.has_crossing(a, a_edge, b, b_edge)
  }

  shared_place_is_left(a, b, place, from, to)
}

proof fn corners_and_crossings_decide(outer: Polygon, a: Polygon, b: Polygon) {
  spec passes =
    outer.has_shared_corners(a, b) and outer.has_shared_corners(b, a) and outer.has_crossings(a, b)
  claim passes == every place: Place {
    if a.has(place) and b.has(place) { outer.has(place) }
  }

  if passes {
    prove every place: Place {
      if a.has(place) and b.has(place) { outer.has(place) }
    } by {
      prove every edge in 0..outer.corners.size { outer.side_at(edge, place) >= 0 } by {
        has_shared_place(outer, a, b, edge, place)
      }
    }
  } else if every place: Place {
    if a.has(place) and b.has(place) { outer.has(place) }
  } {
    covers_own_corners(a)
    covers_own_corners(b)

    prove every a_edge in 0..a.corners.size {
      every b_edge in 0..b.corners.size {
        if edges_cross(a, a_edge, b, b_edge) { outer.has(edge_crossing(a, a_edge, b, b_edge)) }
      }
    } by {
      crossing_is_shared(a, a_edge, b, b_edge)
    }
  }
}

// What `covers_crossing` tests.
proof fn sides_of_crossing(
  polygon: Polygon,
  from: Point,
  to: Point,
  line_from: Point,
  line_to: Point,
) {
  require straddles(line_from, line_to, from, to)
  claim every edge in 0..polygon.corners.size {
    polygon.side_at(edge, crossing(from, to, line_from, line_to))
      == side(line_from, line_to, to).abs() * side_of_edge(polygon.corners, edge, from)
        + side(line_from, line_to, from).abs() * side_of_edge(polygon.corners, edge, to)
  }
}
