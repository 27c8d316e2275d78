import random
import ./plain_geometry { random_shape }
import ./shapes { box, points, polygon }

fn is_refused(pairs: [(Int, Int)]) -> Bool { Polygon.from_points(points(pairs)) is none }

test "an outline may go either way, be closed, and have points along its edges" {
  square = box(0, 0, 4, 4)
  expect polygon([(0, 4), (4, 4), (4, 0), (0, 0)]) == square
  expect polygon([(0, 0), (4, 0), (4, 0), (4, 4), (0, 4), (0, 0)]) == square
  expect polygon([(0, 2), (0, 0), (1, 0), (2, 0), (4, 0), (4, 4), (0, 4)]) == square
}

test "a dent, a crossing, a spike or a shape with no area is refused" {
  expect is_refused([(0, 0), (4, 0), (2, 1), (4, 4), (0, 4)])
  expect is_refused([(0, 0), (4, 4), (4, 0), (0, 4)])
  expect is_refused([(0, 10), (-6, -8), (10, 3), (-10, 3), (6, -8)])   // a star
  expect is_refused([(0, 0), (4, 0), (0, 4), (0, 0), (4, 0), (0, 4)])  // twice around
  expect is_refused([(0, 0), (6, 0), (4, 0), (0, 4)])
  expect is_refused([(0, 0), (1, 1), (2, 2)])
  expect is_refused([(1, 1), (1, 1), (1, 1)])
  expect is_refused([])
}

// Every proof starts from the Polygon, so none would notice if it weren't what was drawn.
test "an outline that's accepted has all that was drawn, and no more" (seed: u64) {
  var rng = random.new(seed)
  for _ in 0..200 {
    var drawn = List<Point>()
    for _ in 0..3 + rng.below(5) { drawn.push(Point { x: rng.below(4), y: rng.below(4) }) }
    shape = Polygon.from_points(drawn) else continue
    expect drawn.all(point => plain_geometry.has(shape, point.x, point.y))
    expect shape.corners.all(corner => drawn.has(corner))
  }
}

test "a convex outline is accepted from any point along it, in either direction" {
  around = [(0, 0), (2, 0), (4, 0), (5, 1), (6, 2), (6, 2), (3, 5), (0, 4), (0, 3), (0, 1)]
  start = each(0..around.size)
  drawn = List.filled_by(around.size, i => around[(start + i) % around.size])
  corners = polygon(if each(false, true) { drawn.reversed() } else { drawn }).corners
  expect corners.map(corner => (corner.x, corner.y)).sorted()
    == [(0, 0), (0, 4), (3, 5), (4, 0), (6, 2)]
}

test "a polygon has at most 64 corners" {
  expect not is_refused(List.filled_by(64, i => (i, i * i)))
  expect is_refused(List.filled_by(65, i => (i, i * i)))
}

test "a polygon covers its inside and its border" (x: i8, y: i8) {
  triangle = polygon([(0, 0), (0, 20), (20, 0)])
  expect triangle.covers(Point { x, y }) == (x >= 0 and y >= 0 and Int(x) + y <= 20)
}

test "a smaller polygon that pokes out isn't contained" {
  expect box(0, 0, 10, 10).contains(box(0, 0, 10, 10))
  expect box(0, 0, 10, 10).contains(polygon([(0, 0), (10, 5), (5, 10)]))
  expect not box(0, 0, 10, 10).contains(box(9, 4, 11, 5))
}

test "the thinnest sliver counts, at the far ends of the map" {
  far = 100_000_000
  outer = polygon([(-far, -far), (far, -far), (far, far - 1)])
  expect outer.contains(polygon([(-far, -far), (far, -far), (far - 1, far - 3)]))
  expect not outer.contains(polygon([(-far, -far), (far, -far), (far - 1, far - 1)]))
  expect not outer.covers(Point { x: 1 - far, y: 1 - far })  // It's 4 nanometers outside.
}

test "polygons that only touch meet, but don't overlap" {
  square = box(0, 0, 4, 4)
  for neighbor in [box(4, 0, 8, 4), box(4, 4, 8, 8), polygon([(8, 0), (8, 8), (0, 8)])] {
    expect square.meets(neighbor) and neighbor.meets(square)
    expect not square.overlaps(neighbor) and not neighbor.overlaps(square)
  }

  apart = polygon([(9, 0), (9, 9), (0, 9)])  // Only this one's edge lies between them.
  expect not square.meets(apart) and not apart.meets(square)
}

test "polygons can overlap with no corner inside the other" {
  expect box(0, 4, 9, 5).overlaps(box(4, 0, 5, 9))
  expect box(0, 0, 1, 1).overlaps(box(0, 0, 1, 1))
}

type Small = Int where 0 <= it <= 6

test "boxes overlap just when their sides do" (
  west: Small,
  south: Small,
  width: Small,
  height: Small,
) {
  (east, north) = (west + width + 1, south + height + 1)
  drawn = box(west, south, east, north)
  expect drawn.overlaps(box(2, 3, 4, 5)) == (west < 4 and 2 < east and south < 5 and 3 < north)
  expect drawn.meets(box(2, 3, 4, 5)) == (west <= 4 and 2 <= east and south <= 5 and 3 <= north)
}

test "an overlap can poke out just where two edges cross" {
  (zone, was) = (box(10, 0, 20, 10), polygon([(0, 0), (14, 5), (0, 10)]))
  expect was.contains_overlap(polygon([(-5, -1), (14, 5), (-5, 11)]), zone)
  expect not was.contains_overlap(polygon([(0, -1), (14, 5), (0, 10)]), zone)
}

test "a crossing is exact at the far ends of the map" {
  far = 100_000_000
  (zone, was) = (box(0, -far, far, far), polygon([(-far, -far), (far, 0), (-far, far - 1)]))
  expect was.contains_overlap(was, zone)
  expect not was.contains_overlap(polygon([(-far, -far), (far, 0), (-far, far)]), zone)
}

test "what two shapes share agrees with solving for every two of their lines" (seed: u64) {
  var rng = random.new(seed)
  for _ in 0..20 {
    (outer, a, b) = (random_shape(edit rng), random_shape(edit rng), random_shape(edit rng))
    expect a.meets(b) == plain_geometry.meet(a, b)
    expect a.overlaps(b) == plain_geometry.overlap(a, b)
    expect outer.contains_overlap(a, b) == plain_geometry.has_all_shared(outer, a, b)
  }
}

test "a line or a point that shapes share counts, unless it's on the zone's border" {
  (left, right) = (box(0, 0, 5, 9), box(5, 0, 9, 9))
  expect box(4, 4, 6, 6).surrounds_ground_of_all([left, right])
  expect not box(5, 4, 7, 6).surrounds_ground_of_all([left, right])
  expect not box(4, 9, 6, 12).surrounds_ground_of_all([left, right])

  // These share only (1/2, 1/2).
  halves = [
    polygon([(0, 0), (1, 1), (0, 1)]),
    polygon([(0, 0), (1, 0), (1, 1)]),
    polygon([(0, 0), (1, 0), (0, 1)]),
    polygon([(1, 0), (1, 1), (0, 1)]),
  ]

  expect box(0, 0, 1, 1).surrounds_ground_of_all(halves)
  expect not polygon([(0, 0), (1, 0), (0, 1)]).surrounds_ground_of_all(halves)
}

test "what many shapes share inside a zone agrees with solving for every two lines" (seed: u64) {
  var rng = random.new(seed)
  for _ in 0..20 {
    zone = random_shape(edit rng, 5)
    var shapes = List<Polygon>()
    for _ in 0..rng.below(5) { shapes.push(random_shape(edit rng, 5)) }
    expected = plain_geometry.share_inside(zone, shapes)
    expect zone.surrounds_ground_of_all(shapes) == expected
    expect stretched(zone).surrounds_ground_of_all(shapes.map(shape => stretched(shape)))
      == expected
  }
}

// Takes a shape whose coordinates are from 0 to 4, and spreads it over the whole map.
fn stretched(shape: Polygon) -> Polygon {
  polygon(shape.corners.map(corner => ((corner.x - 2) * 50_000_000, (corner.y - 2) * 49_999_999)))
}

test "the corners around some points leave out dents, repeats and points along an edge" {
  scattered = points([(2, 1), (4, 0), (0, 4), (2, 0), (0, 0), (4, 4), (4, 0)])
  expect corners_around(scattered) == points([(4, 0), (4, 4), (0, 4), (0, 0)])
  expect corners_around(points([(0, 0), (2, 2), (1, 1), (2, 2)])) is none
  expect corners_around(points([(1, 1)])) is none and corners_around([]) is none
}

test "any points that aren't on one line have a polygon around them" (seed: u64) {
  var rng = random.new(seed)
  for _ in 0..200 {
    var drawn = List<Point>()
    for _ in 0..1 + rng.below(9) { drawn.push(Point { x: rng.below(5), y: rng.below(5) }) }
    corners = corners_around(drawn) else {
      expect drawn.all(a => drawn.all(b => Polygon.from_points([drawn[0], a, b]) is none))
      continue
    }

    expect is_convex(corners) and corners.all(corner => drawn.has(corner))
    expect drawn.all(point => plain_geometry.has(Polygon { corners }, point.x, point.y))
  }
}
