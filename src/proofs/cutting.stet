// Why rounding a cut's crossings moves no border by more than 3.
//
// A point that moves by 2 in x and in y moves by less than 3. So no corner that's left is well to
// the right of the line. And each corner of the exact cut is at most that far outside any new edge,
// so all of the exact cut is too, and what's well inside it is inside that edge.
part of geometry

// ## What a cut has to do

// The place is more than 3 to the left of the line. A side is the distance times the scale and the
// length from `from` to `to`.
spec fn Place.is_well_left_of(self, from: Point, to: Point) -> Bool {
  opaque

  (dx, dy, here) = (to.x - from.x, to.y - from.y, @side(from, to))
  here > 0 and here * here > 9 * @scale * @scale * (dx * dx + dy * dy)
}

spec fn Polygon.must_keep(self, line: Line, place: Place) -> Bool {
  place.is_well_left_of(line.from, line.to)
    and every edge in 0..@corners.size { place.is_well_left_of(@corners[edge], @edge_end(edge)) }
}

// The point is within 2 of the place, in x and in y.
spec fn Point.is_near(self, place: Place) -> Bool {
  (@x * place.scale - place.x).abs() <= 2 * place.scale
    and (@y * place.scale - place.y).abs() <= 2 * place.scale
}

// Where the line crosses an edge between its ends, if it does.
spec fn Polygon.crossing_on(self, edge: Int, line: Line) -> Place? {
  opaque

  require 0 <= edge < @corners.size

  (start, end) = (@corners[edge], @edge_end(edge))
  if not straddles(line.from, line.to, start, end) { return none }
  crossing(start, end, line.from, line.to)
}

// The point is a corner on the kept side, or a point of the polygon that's near a crossing.
spec fn Polygon.may_leave(self, line: Line, point: Point) -> Bool {
  @covers(point)
    and ((@corners.has(point) and side(line.from, line.to, point) >= 0)
      or any edge in 0..@corners.size {
        @crossing_on(edge, line) is some(exact) and point.is_near(exact)
      })
}

// No point of the polygon is near some crossing.
spec fn Polygon.is_too_thin_for(self, line: Line) -> Bool {
  any edge in 0..@corners.size {
    @crossing_on(edge, line) is some(exact)
      and every point: Point { not (point.is_near(exact) and @covers(point)) }
  }
}

// The points have each corner that's kept, and one near each crossing.
spec fn Polygon.is_traced_by(self, points: [Point], line: Line) -> Bool {
  every edge in 0..@corners.size { @is_edge_traced_by(points, line, edge) }
}

spec fn Polygon.is_edge_traced_by(self, points: [Point], line: Line, edge: Int) -> Bool {
  require 0 <= edge < @corners.size

  (side(line.from, line.to, @corners[edge]) < 0 or points.has(@corners[edge]))
    and if @crossing_on(edge, line) is some(exact) {
      any point in points { point.is_near(exact) }
    } else {
      true
    }
}

// ## Small moves

// The most that a point's side of this line can change, if it moves by 1 in x and in y.
spec fn sway(from: Point, to: Point) -> Int {
  claim result >= 0 and (result > 0 or from == to)

  (to.x - from.x).abs() + (to.y - from.y).abs()
}

// The place's side of a line that has been moved to the right, as far as rounding can reach.
spec fn Place.clearance(self, from: Point, to: Point) -> Int {
  @side(from, to) + 2 * sway(from, to) * @scale
}

// The distances are in tenths.
spec fn Place.moved(self, east: Int, north: Int) -> Place {
  Place { x: 10 * @x + east * @scale, y: 10 * @y + north * @scale, scale: 10 * @scale }
}

proof fn product_is_limited(a: Int, b: Int, limit: Int) {
  require b.abs() <= limit
  claim -(a.abs() * limit) <= a * b <= a.abs() * limit
}

proof fn sway_limits_gain(from: Point, to: Point, east: Int, north: Int, limit: Int) {
  require east.abs() <= limit, north.abs() <= limit
  claim ((to.x - from.x) * north - (to.y - from.y) * east).abs() <= sway(from, to) * limit

  product_is_limited(to.x - from.x, north, limit)
  product_is_limited(to.y - from.y, east, limit)  // Each product gives one half of the sway.
}

proof fn near_sides(point: Point, place: Place, from: Point, to: Point) {
  require point.is_near(place)
  claim if side(from, to, point) >= 0 { place.clearance(from, to) >= 0 }
  claim if place.side(from, to) >= 0 { side(from, to, point) >= -2 * sway(from, to) }

  (east, north) = (point.x * place.scale - place.x, point.y * place.scale - place.y)
  sway_limits_gain(from, to, east, north, 2 * place.scale)
}

// The diagonal of a square whose sides are 2.1 is less than 3.
proof fn diagonal_is_short(here: Int, a: Int, b: Int) {
  require here > 0, here * here > 9 * (a * a + b * b)
  claim 10 * here > 21 * (a + b)

  prove (a - b) * (a - b) >= 0
}

proof fn well_left_has_margin(place: Place, from: Point, to: Point) {
  require place.is_well_left_of(from, to)
  claim 10 * place.side(from, to) > 21 * sway(from, to) * place.scale

  (dx, dy) = (to.x - from.x, to.y - from.y)
  (a, b) = (dx.abs() * place.scale, dy.abs() * place.scale)
  diagonal_is_short(place.side(from, to), a, b)
}

proof fn stays_left(place: Place, east: Int, north: Int, from: Point, to: Point) {
  require place.is_well_left_of(from, to), east.abs() <= 21, north.abs() <= 21
  claim place.moved(east, north).side(from, to) >= 0

  well_left_has_margin(place, from, to)
  product_is_limited(place.scale, east, 21)
  product_is_limited(place.scale, north, 21)
  sway_limits_gain(from, to, east * place.scale, north * place.scale, 21 * place.scale)
}

// ## Nothing is kept that's well to the right

proof fn is_above_lowest_corner(polygon: Polygon, from: Point, to: Point, place: Place) {
  require polygon.has(place)

  spec corners = polygon.corners
  spec at = lowest_corner(corners, corners.size, from, to)
  claim place.side(from, to) >= place.scale * side(from, to, corners[at])

  (before, after) = (previous(at, corners.size), next(at, corners.size))
  wedge_is_above_corner(corners[before], corners[at], corners[after], from, to, place)
}

proof fn point_is_barely_right(whole: Polygon, line: Line, point: Point) {
  require whole.may_leave(line, point)
  claim side(line.from, line.to, point) >= -2 * sway(line.from, line.to)

  prove every edge in 0..whole.corners.size {
    if whole.crossing_on(edge, line) is some(exact) and point.is_near(exact) {
      side(line.from, line.to, point) >= -2 * sway(line.from, line.to)
    }
  } by {
    (start, end) = (whole.corners[edge], whole.edge_end(edge))
    prove crossing(start, end, line.from, line.to).side(line.from, line.to) == 0
    near_sides(point, crossing(start, end, line.from, line.to), line.from, line.to)
  }
}

proof fn place_is_barely_right(whole: Polygon, line: Line, left: Polygon, place: Place) {
  require left.has(place), every corner in left.corners { whole.may_leave(line, corner) }
  claim not place.is_well_left_of(line.to, line.from)

  lowest = left.corners[lowest_corner(left.corners, left.corners.size, line.from, line.to)]
  is_above_lowest_corner(left, line.from, line.to, place)
  point_is_barely_right(whole, line, lowest)
  if place.is_well_left_of(line.to, line.from) { well_left_has_margin(place, line.to, line.from) }
}

// ## All is kept that's well inside

// If an edge's kept ends and its crossing are clear, so is any mix of its ends on the kept side.
// `a` and `b` are the ends' clearances.
proof fn kept_mix_is_clear(weight_a: Int, weight_b: Int, side_a: Int, side_b: Int, a: Int, b: Int) {
  require weight_a >= 0, weight_b >= 0, weight_a * side_a + weight_b * side_b >= 0
  require side_a < 0 or a >= 0, side_b < 0 or b >= 0
  require side_a.sign() * side_b.sign() >= 0 or side_b.abs() * a + side_a.abs() * b >= 0
  claim weight_a * a + weight_b * b >= 0
}

// A clearance mixes as a side does.
proof fn clearance_of_mix(
  place: Place,
  total: Int,
  weight_a: Int,
  a: Point,
  weight_b: Int,
  b: Point,
  from: Point,
  to: Point,
) {
  require total * place.scale == weight_a + weight_b
  require total * place.side(from, to)
    == weight_a * side(from, to, a) + weight_b * side(from, to, b)
  claim total * place.clearance(from, to)
    == weight_a * (side(from, to, a) + 2 * sway(from, to))
      + weight_b * (side(from, to, b) + 2 * sway(from, to))
}

// The kept corners and the crossings are no farther to the right of a line than rounding can reach.
spec fn Polygon.is_clear_of(self, from: Point, to: Point, line: Line) -> Bool {
  every edge in 0..@corners.size {
    (side(line.from, line.to, @corners[edge]) < 0 or side(from, to, @corners[edge]) >= 0)
      and if @crossing_on(edge, line) is some(exact) {
        exact.clearance(from, to) >= 0
      } else {
        true
      }
  }
}

proof fn kept_border_is_clear(
  whole: Polygon,
  line: Line,
  edge: Int,
  place: Place,
  from: Point,
  to: Point,
) {
  require whole.is_clear_of(from, to, line), 0 <= edge < whole.corners.size
  require whole.has(place), whole.side_at(edge, place) == 0, place.side(line.from, line.to) >= 0
  claim place.clearance(from, to) >= 0

  (start, end) = (whole.corners[edge], whole.edge_end(edge))
  weights = whole.weights(edge, place)
  total = whole.total_weight(edge)
  (at_start, at_end) = (side(line.from, line.to, start), side(line.from, line.to, end))
  (a, b) = (side(from, to, start) + 2 * sway(from, to), side(from, to, end) + 2 * sway(from, to))
  prove (at_start < 0 or a >= 0) and (at_end < 0 or b >= 0)
  prove if straddles(line.from, line.to, start, end) {
    at_end.abs() * a + at_start.abs() * b >= 0
  } by {
    exact = crossing(start, end, line.from, line.to)
    prove whole.crossing_on(edge, line) == exact
    clearance_of_mix(exact, 1, at_end.abs(), start, at_start.abs(), end, from, to)
  }

  prove total > 0
      and weights.0 >= 0
      and weights.1 >= 0
      and weights.0 * at_start + weights.1 * at_end >= 0 by {
    mix_of_ends(whole, edge, place, line.from, line.to)
  }

  prove total * place.clearance(from, to) == weights.0 * a + weights.1 * b by {
    mix_of_ends(whole, edge, place, from, to)
    clearance_of_mix(place, total, weights.0, start, weights.1, end, from, to)
  }

  kept_mix_is_clear(weights.0, weights.1, at_start, at_end, a, b)
}

proof fn mix_is_not_clear(
  a: Place,
  weight_a: Int,
  b: Place,
  weight_b: Int,
  from: Point,
  to: Point,
) {
  require weight_a > 0, weight_b >= 0, a.clearance(from, to) < 0, b.clearance(from, to) < 0
  claim mix(a, weight_a, b, weight_b).clearance(from, to) < 0

  mixed = mix(a, weight_a, b, weight_b).clearance(from, to)
  sign_of_mix(1, mixed, weight_a, a.clearance(from, to), weight_b, b.clearance(from, to))
}

proof fn walk_is_not_clear(
  polygon: Polygon,
  count: Int,
  start: Place,
  goal: Place,
  from: Point,
  to: Point,
) {
  require 0 <= count <= polygon.corners.size
  require start.clearance(from, to) < 0, goal.clearance(from, to) < 0
  claim polygon.walk(count, start, goal).clearance(from, to) < 0

  if count > 0 {
    walk_is_not_clear(polygon, count - 1, start, goal, from, to)
    end = polygon.walk(count - 1, start, goal)
    (first, second) = (polygon.corners[count - 1], polygon.edge_end(count - 1))
    if end.side(first, second) < 0 and start.side(first, second) >= 0 {
      mix_is_not_clear(start, -end.side(first, second), end, start.side(first, second), from, to)
    }
  }
}

spec fn Place.is_on_map(self) -> Bool {
  @x.abs() <= 100_000_000 * @scale and @y.abs() <= 100_000_000 * @scale
}

proof fn ground_is_on_map(polygon: Polygon, place: Place) {
  require polygon.has(place)
  claim place.is_on_map()

  far = 100_000_000
  place_is_left_if_corners_are(polygon, Point { x: far, y: 0 }, Point { x: far, y: 1 }, 0, place)
  place_is_left_if_corners_are(polygon, Point { x: -far, y: 1 }, Point { x: -far, y: 0 }, 0, place)
  place_is_left_if_corners_are(polygon, Point { x: 1, y: far }, Point { x: 0, y: far }, 0, place)
  place_is_left_if_corners_are(polygon, Point { x: 0, y: -far }, Point { x: 1, y: -far }, 0, place)
}

// A place that's far along the cut's direction from this one, and no farther left of another line.
spec fn Place.far_along(self, line: Line, from: Point, to: Point) -> Place {
  opaque

  (dx, dy) = (line.to.x - line.from.x, line.to.y - line.from.y)
  if (to.x - from.x) * dy <= (to.y - from.y) * dx {
    @moved(3_000_000_000 * dx, 3_000_000_000 * dy)
  } else {
    @moved(-3_000_000_000 * dx, -3_000_000_000 * dy)
  }
}

proof fn far_along_is_no_clearer(place: Place, line: Line, from: Point, to: Point) {
  require place.is_on_map(), place.side(line.from, line.to) >= 0, place.clearance(from, to) < 0

  spec goal = place.far_along(line, from, to)
  claim not goal.is_on_map() and goal.side(line.from, line.to) >= 0 and goal.clearance(from, to) < 0

  (dx, dy) = (line.to.x - line.from.x, line.to.y - line.from.y)
  rise = (to.x - from.x) * dy - (to.y - from.y) * dx
  steps = if rise <= 0 { 3_000_000_000 } else { -3_000_000_000 }
  prove goal == place.moved(steps * dx, steps * dy)
  prove (steps * rise) * place.scale <= 0
}

// From a place that wasn't clear, a walk along the cut's direction would end at one on the border.
proof fn kept_place_is_clear(whole: Polygon, line: Line, place: Place, from: Point, to: Point) {
  require whole.is_clear_of(from, to, line), whole.has(place), place.side(line.from, line.to) >= 0
  claim place.clearance(from, to) >= 0

  if place.clearance(from, to) < 0 {
    (count, goal) = (whole.corners.size, place.far_along(line, from, to))
    far_along_is_no_clearer(place, line, from, to)
    if whole.has(goal) { ground_is_on_map(whole, goal) }
    walk_stops_at_border(whole, count, place, goal)
    walk_is_straight(whole, count, place, goal, line.from, line.to)
    walk_is_not_clear(whole, count, place, goal, from, to)
    end = whole.walk(count, place, goal)
    prove every edge in 0..count {
      if whole.side_at(edge, end) == 0 { end.clearance(from, to) >= 0 }
    } by {
      kept_border_is_clear(whole, line, edge, end, from, to)
    }
  }
}

proof fn traced_is_clear(whole: Polygon, line: Line, points: [Point], from: Point, to: Point) {
  require whole.is_traced_by(points, line), every point in points { side(from, to, point) >= 0 }
  claim whole.is_clear_of(from, to, line)

  prove every exact: Place {
    every point in points {
      if point.is_near(exact) { exact.clearance(from, to) >= 0 }
    }
  } by {
    near_sides(point, exact, from, to)
  }
}

// The place can move to the right by 2.1 in x and in y, and still be clear.
proof fn is_left_if_points_are(
  whole: Polygon,
  line: Line,
  points: [Point],
  place: Place,
  from: Point,
  to: Point,
) {
  require whole.is_traced_by(points, line), whole.must_keep(line, place)
  require from != to, every point in points { side(from, to, point) >= 0 }
  claim place.side(from, to) > 0

  east = if to.y >= from.y { 21 } else { -21 }
  north = if to.x >= from.x { -21 } else { 21 }
  moved = place.moved(east, north)
  prove every edge in 0..whole.corners.size { whole.side_at(edge, moved) >= 0 } by {
    stays_left(place, east, north, whole.corners[edge], whole.edge_end(edge))
  }

  stays_left(place, east, north, line.from, line.to)
  traced_is_clear(whole, line, points, from, to)
  kept_place_is_clear(whole, line, moved, from, to)
  prove moved.clearance(from, to) == 10 * place.side(from, to) - sway(from, to) * place.scale
}

// If the points were all on one line, the place would be on both sides of it.
proof fn points_span_area(whole: Polygon, line: Line, points: [Point], place: Place) {
  require whole.is_traced_by(points, line), whole.must_keep(line, place)
  claim not is_flat(points)

  if is_flat(points) {
    a = points.first() else line.from
    b = points.first_where(point => point != a) else Point { x: if a.x == 0 { 1 } else { 0 }, y: 0 }
    is_left_if_points_are(whole, line, points, place, a, b)
    is_left_if_points_are(whole, line, points, place, b, a)
  }
}

spec fn is_flat(points: [Point]) -> Bool {
  every a in points {
    every b in points {
      every c in points { side(a, b, c) == 0 }
    }
  }
}

proof fn some_corner_is_left(whole: Polygon, line: Line, place: Place) {
  require whole.must_keep(line, place)
  claim any corner in whole.corners { side(line.from, line.to, corner) > 0 }

  if every corner in whole.corners { side(line.from, line.to, corner) <= 0 } {
    place_is_right_if_corners_are(whole, line.from, line.to, 0, place)
  }
}

// ## Corners stay

// Nothing else in the whole is as far beyond the line between the corner's two neighbors.
proof fn corner_stays(whole: Polygon, left: Polygon, at: Int) {
  require 0 <= at < whole.corners.size, left.covers(whole.corners[at])
  require every point in left.corners { whole.covers(point) }
  claim left.corners.has(whole.corners[at])

  edge_before = previous(at, whole.corners.size)
  (before, corner, after) = (whole.corners[edge_before], whole.corners[at], whole.edge_end(at))
  farthest = left.corners[lowest_corner(left.corners, left.corners.size, before, after)]
  is_above_lowest_corner(left, before, after, corner.place())
  prove whole.covers(farthest) and whole.edge_end(edge_before) == corner
  prove side_of_edge(whole.corners, at, before) > 0
  prove side_of_edge(whole.corners, edge_before, farthest) >= 0
    and side_of_edge(whole.corners, at, farthest) >= 0
  only_corner_is_farthest(before, corner, after, farthest)
}

proof fn only_corner_is_farthest(before: Point, corner: Point, after: Point, point: Point) {
  require side(corner, after, before) > 0
  require side(before, corner, point) >= 0, side(corner, after, point) >= 0
  require side(before, after, point) <= side(before, after, corner)
  claim point == corner

  // It's on both edges, and they share only the corner.
  prove side(before, corner, point) == 0 and side(corner, after, point) == 0

  one_edge_is_not_level(before, corner, after, corner, point)
}

// ## The whole cut

proof fn shape_around_points_is_cut(whole: Polygon, line: Line, points: [Point], left: Polygon) {
  require whole.is_traced_by(points, line), every point in points { left.covers(point) }
  require every corner in left.corners { whole.may_leave(line, corner) }
  claim left.is_cut_from(whole, line)

  prove whole.contains(left)
  prove every at, corner in whole.corners {
    if side(line.from, line.to, corner) >= 0 { left.corners.has(corner) }
  } by {
    corner_stays(whole, left, at)
  }

  prove every place: Place {
    if left.has(place) { not place.is_well_left_of(line.to, line.from) }
  } by {
    place_is_barely_right(whole, line, left, place)
  }

  prove every place: Place {
    if whole.must_keep(line, place) { left.has(place) }
  } by {
    prove every edge in 0..left.corners.size { left.side_at(edge, place) >= 0 } by {
      (from, to) = (left.corners[edge], left.edge_end(edge))
      if from != to { is_left_if_points_are(whole, line, points, place, from, to) }
    }
  }
}

proof fn uncrossed_is_cut(whole: Polygon, line: Line) {
  require every corner in whole.corners { side(line.from, line.to, corner) >= 0 }
  claim whole.is_cut_from(whole, line)

  covers_own_corners(whole)
  shape_around_points_is_cut(whole, line, whole.corners, whole)
}
