// Convex polygons on a flat map. Coordinates are whole numbers, so every answer here is exact and
// not even a sliver of ground is lost to rounding.
part common_ground
part cutting
part hull
part proofs/common_ground
part proofs/cutting
part proofs/geometry
part proofs/overlap

import json { Json }
import server/store

// In meters, this is several times the size of the Earth.
pub type Coordinate = Int where -100_000_000 <= it <= 100_000_000

pub data Point is Json { x: Coordinate, y: Coordinate }

// Any place on the map, even between the whole-number points. It's at x / scale and y / scale.
// Claims speak of these, since a sliver of ground may be too thin to have a Point in it.
pub spec data Place { x: Int, y: Int, scale: Int } where scale > 0

pub spec fn Point.place(self) -> Place { Place { x: @x, y: @y, scale: 1 } }

pub const max_corners = 64

// The corners go counterclockwise, so the inside is to the left of every edge. Edge i runs from
// corner i to the next.
pub type Polygon { pub readonly corners: List<Point> }
  where corners.size <= max_corners and is_convex(corners)

pub Polygon is store.Row

// Positive if `point` is to the left of the line from `from` to `to`, negative if it's to the
// right, and 0 if it's on the line.
fn side(from: Point, to: Point, point: Point) -> Int {
  (to.x - from.x) * (point.y - from.y) - (to.y - from.y) * (point.x - from.x)
}

fn next(at: Size, count: Size) -> Int {
  if at + 1 == count { 0 } else { at + 1 }
}

fn previous(at: Size, count: Size) -> Int {
  if at == 0 { count - 1 } else { at - 1 }
}

fn side_of_edge(corners: [Point], edge: Size, point: Point) -> Int {
  require edge < corners.size

  side(corners[edge], corners[next(edge, corners.size)], point)
}

// Each edge is tested against all the other corners, since a star also turns left at every corner.
fn is_convex(corners: [Point]) -> Bool {
  corners.size >= 3 and every edge in 0..corners.size {
    every at in 0..corners.size {
      at == edge or at == next(edge, corners.size) or side_of_edge(corners, edge, corners[at]) > 0
    }
  }
}

fn is_between(from: Point, to: Point, point: Point) -> Bool {
  along = (point.x - from.x) * (to.x - point.x) + (point.y - from.y) * (to.y - point.y)
  side(from, to, point) == 0 and along > 0
}

// Drops repeated points, and those that are partway along a straight edge.
fn true_corners(drawn: [Point]) -> List<Point> {
  var points = copy drawn
  points.dedup()
  if points.size > 1 and points.first() == points.last() { _ = points.pop() }

  var corners = List<Point>()
  for at, point in points {
    (before, after) = (points[previous(at, points.size)], points[next(at, points.size)])
    if not is_between(before, after, point) { corners.push(point) }
  }

  corners
}

// Returns the polygon that these points go around, in either direction. Returns none if it has a
// dent, crosses itself, has no area or has too many corners.
pub fn Polygon.from_points(drawn: [Point]) -> Polygon? {
  var corners = true_corners(drawn)
  if not 3 <= corners.size <= max_corners { return none }
  if side(corners[0], corners[1], corners[2]) < 0 { corners.reverse() }
  if is_convex(corners) { Polygon { corners } } else { none }
}

// Positive if the place is to the left of the line from `from` to `to`, negative if it's to the
// right, and 0 if it's on the line.
spec fn Place.side(self, from: Point, to: Point) -> Int {
  (to.x - from.x) * (@y - from.y * @scale) - (to.y - from.y) * (@x - from.x * @scale)
}

spec fn Polygon.edge_end(self, edge: Int) -> Point {
  require 0 <= edge < @corners.size

  @corners[if edge + 1 == @corners.size { 0 } else { edge + 1 }]
}

spec fn Polygon.side_at(self, edge: Int, place: Place) -> Int {
  require 0 <= edge < @corners.size

  place.side(@corners[edge], @edge_end(edge))
}

// What it means for a place to be a polygon's ground. That includes its border.
pub spec fn Polygon.has(self, place: Place) -> Bool {
  every edge in 0..@corners.size { @side_at(edge, place) >= 0 }
}

// The place is inside, and not on the border.
pub spec fn Polygon.surrounds(self, place: Place) -> Bool {
  every edge in 0..@corners.size { @side_at(edge, place) > 0 }
}

pub fn Polygon.covers(self, point: Point) -> Bool {
  claim result == @has(point.place())

  every edge in 0..@corners.size { side_of_edge(@corners, edge, point) >= 0 }
}

// Returns whether `other` has no ground outside this polygon.
pub fn Polygon.contains(self, other: Polygon) -> Bool {
  claim result == every place: Place {
    if other.has(place) { @has(place) }
  }

  proof corners_decide_containment(self, other)
  other.corners.all(corner => @covers(corner))
}

// Two convex polygons are apart just when an edge of one has all of the other on its outer side.
// With a `limit` of 0 the other may touch that edge's line, and with -1 it may not.
fn Polygon.shuts_out(self, other: Polygon, limit: Int) -> Bool {
  any edge in 0..@corners.size {
    other.corners.all(corner => side_of_edge(@corners, edge, corner) <= limit)
  }
}

// Returns whether the two share some area. Touching along a border isn't enough.
pub fn Polygon.overlaps(self, other: Polygon) -> Bool {
  claim every place: Place {
    if (@has(place) and other.surrounds(place)) or (@surrounds(place) and other.has(place)) {
      result
    }
  }

  proof no_edge_parts_a_shared_place(self, other)
  not @shuts_out(other, 0) and not other.shuts_out(self, 0)
}

// Returns whether the two share any point at all, even one on a border.
pub fn Polygon.meets(self, other: Polygon) -> Bool {
  claim every place: Place {
    if @has(place) and other.has(place) { result }
  }

  proof no_edge_parts_a_shared_place(self, other)
  not @shuts_out(other, -1) and not other.shuts_out(self, -1)
}

// Returns whether this polygon has all the ground that `a` and `b` share. That ground is convex,
// and each of its corners is a corner of one that's in the other, or a place where their edges
// cross.
pub fn Polygon.contains_overlap(self, a: Polygon, b: Polygon) -> Bool {
  claim result == every place: Place {
    if a.has(place) and b.has(place) { @has(place) }
  }

  proof corners_and_crossings_decide(self, a, b)
  if a.corners.any(corner => b.covers(corner) and not @covers(corner)) { return false }
  if b.corners.any(corner => a.covers(corner) and not @covers(corner)) { return false }

  for a_edge, from in a.corners {
    invariant every done in 0..a_edge {
      every b_edge in 0..b.corners.size { @has_crossing(a, done, b, b_edge) }
    }

    to = a.corners[next(a_edge, a.corners.size)]
    for b_edge, b_from in b.corners {
      invariant every done in 0..b_edge { @has_crossing(a, a_edge, b, done) }

      b_to = b.corners[next(b_edge, b.corners.size)]
      crosses = straddles(b_from, b_to, from, to) and straddles(from, to, b_from, b_to)
      prove @has_crossing(a, a_edge, b, b_edge)
        == (not crosses or @covers_crossing(from, to, b_from, b_to))
      if crosses and not @covers_crossing(from, to, b_from, b_to) { return false }
    }
  }

  true
}

// Returns whether `first` and `second` are on opposite sides of the line from `from` to `to`.
fn straddles(from: Point, to: Point, first: Point, second: Point) -> Bool {
  side(from, to, first).sign() * side(from, to, second).sign() < 0
}

// The place where a segment crosses a line seldom has whole coordinates. But it's a weighted
// average of the segment's ends, and so is its side of any edge.
fn Polygon.covers_crossing(self, from: Point, to: Point, line_from: Point, line_to: Point) -> Bool {
  claim if straddles(line_from, line_to, from, to) {
    result == @has(crossing(from, to, line_from, line_to))
  }

  proof if straddles(line_from, line_to, from, to) {
    sides_of_crossing(self, from, to, line_from, line_to)
  }

  from_weight = i128(side(line_from, line_to, to).abs())
  to_weight = i128(side(line_from, line_to, from).abs())
  every edge in 0..@corners.size {
    from_weight * side_of_edge(@corners, edge, from) + to_weight * side_of_edge(@corners, edge, to)
      >= 0
  }
}
