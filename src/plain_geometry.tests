// Slow, plain geometry for tests to compare with. It solves for where lines meet, and calls none
// of the server's own tests on polygons.
import random
import ./geometry { Point, Polygon }

// A point with fractional coordinates, x / scale and y / scale.
data Fractional { x: Int, y: Int, scale: Int }

// A line, on whose inner side a * x + b * y + c is at least 0.
data Line { a: Int, b: Int, c: Int }

fn Line.allows(self, point: Fractional) -> Bool {
  @a * point.x + @b * point.y + @c * point.scale >= 0
}

fn lines(shape: Polygon) -> List<Line> {
  List.filled_by(shape.corners.size, i => {
    (p, q) = (shape.corners[i], shape.corners[(i + 1) % shape.corners.size])
    Line { a: p.y - q.y, b: q.x - p.x, c: p.x * q.y - q.x * p.y }
  })
}

// A plain way to find the corners of the ground that shapes share: solve for every two lines.
fn shared_corners(shapes: [Polygon]) -> List<Fractional> {
  all = shapes.flat_map(shape => lines(shape))
  var found = List<Fractional>()
  for m in all {
    for n in all {
      point = Fractional {
        x: m.b * n.c - n.b * m.c,
        y: n.a * m.c - m.a * n.c,
        scale: m.a * n.b - n.a * m.b,
      }

      if point.scale > 0 and all.all(line => line.allows(point)) { found.push(point) }
    }
  }

  found
}

pub fn has(shape: Polygon, x: Int, y: Int) -> Bool {
  lines(shape).all(line => line.allows(Fractional { x, y, scale: 1 }))
}

pub fn meet(a: Polygon, b: Polygon) -> Bool { not shared_corners([a, b]).is_empty() }

// They overlap unless all that they share is on one edge.
pub fn overlap(a: Polygon, b: Polygon) -> Bool {
  corners = shared_corners([a, b])
  not (lines(a) + lines(b)).any(line => {
    corners.all(corner => Line { a: -line.a, b: -line.b, c: -line.c }.allows(corner))
  })
}

// They share a place inside the zone unless all that they share with it is on one of its edges.
pub fn share_inside(zone: Polygon, shapes: [Polygon]) -> Bool {
  corners = shared_corners(shapes + [zone])
  lines(zone).all(line => {
    corners.any(corner => not Line { a: -line.a, b: -line.b, c: -line.c }.allows(corner))
  })
}

pub fn has_all_shared(outer: Polygon, a: Polygon, b: Polygon) -> Bool {
  shared_corners([a, b]).all(corner => lines(outer).all(line => line.allows(corner)))
}

// Its coordinates are from 0 to `size - 1`.
pub fn random_shape(edit rng: random.Rng, size: Int = 7) -> Polygon {
  loop {
    var drawn = List<Point>()
    for _ in 0..3 + rng.below(3) { drawn.push(Point { x: rng.below(size), y: rng.below(size) }) }
    if Polygon.from_points(drawn) is some(shape) { return shape }
  }
}
