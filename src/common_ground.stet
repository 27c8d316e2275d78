// Whether many polygons have a place in common inside another.
//
// What 500 polygons share may have 32,000 corners, or be just a line or a point, so it's never
// worked out. The search keeps one place that's inside, and moves it onto the edge that it's
// farthest outside, until there's no such edge or no room on it. That usually takes a few moves.
part of geometry

// These bounds follow from `Coordinate`'s, and keep every product here within an i128.
type Weight = Int where -400_000_000_000_000_000 <= it <= 400_000_000_000_000_000
type Scaled = i128 where -(1 << 88) <= it <= 1 << 88

// A place that the search tries, at x / scale and y / scale.
data Probe { x: Scaled, y: Scaled, scale: Weight } where scale > 0

fn Probe.side(self, from: Point, to: Point) -> i128 {
  i128(to.x - from.x) * (@y - i128(from.y) * @scale)
    - i128(to.y - from.y) * (@x - i128(from.x) * @scale)
}

// It allows what's to the left of its line, and unless it's strict, what's on the line too.
data Limit { from: Point, to: Point, is_strict: Bool }

fn Limit.allows(self, probe: Probe) -> Bool {
  probe.side(@from, @to) >= if @is_strict { 1 } else { 0 }
}

fn Polygon.limit(self, edge: Size, is_strict: Bool) -> Limit {
  require edge < @corners.size

  Limit { from: @corners[edge], to: @corners[next(edge, @corners.size)], is_strict }
}

// Returns whether some place inside this polygon, and off its border, is in all of `others`.
pub fn Polygon.surrounds_ground_of_all(self, others: [Polygon]) -> Bool {
  var limits = List.filled_by(@corners.size, edge => @limit(edge, is_strict: true))
  var probe = center_of(@corners[0], @corners[1], @corners[2])
  loop {
    broken = most_broken(others, probe) else return true

    // If any place will do, the way from here to there crosses that line at one that's allowed.
    probe = probe_along(broken.from, broken.to, limits) else return false
    limits.push(broken)
  }
}

fn center_of(a: Point, b: Point, c: Point) -> Probe {
  Probe { x: a.x + b.x + c.x, y: a.y + b.y + c.y, scale: 3 }
}

// Any edge that shuts the probe out would do, but taking the first could mean a move for each one.
fn most_broken(polygons: [Polygon], probe: Probe) -> Limit? {
  var broken: Limit? = none, lowest = i128(0)
  for polygon in polygons {
    for edge in 0..polygon.corners.size {
      limit = polygon.limit(edge, is_strict: false)
      here = probe.side(limit.from, limit.to)
      if here < lowest {
        broken = limit
        lowest = here
      }
    }
  }

  broken
}

// ## Along one line

// How far along a line a place is, as `over / under`. An `under` of 0 is infinitely far.
data Fraction { over: Weight, under: Weight } where under >= 0

// The side of a limit that the places along a line are on: `start` at 0, and `start + rise` at 1.
data Ramp { start: Weight, rise: Weight }

fn Ramp.at(self, along: Fraction) -> i128 { i128(@start) * along.under + i128(@rise) * along.over }

// Returns a place on the line that every limit allows, if there is one.
fn probe_along(from: Point, to: Point, limits: [Limit]) -> Probe? {
  along = middle(limits.map(limit => ramp_along(from, to, limit)))
  probe = Probe {
    x: i128(from.x) * along.under + i128(to.x - from.x) * along.over,
    y: i128(from.y) * along.under + i128(to.y - from.y) * along.over,
    scale: along.under,
  }

  if limits.all(limit => limit.allows(probe)) { probe } else { none }
}

fn ramp_along(from: Point, to: Point, limit: Limit) -> Ramp {
  start = side(limit.from, limit.to, from)
  Ramp { start, rise: side(limit.from, limit.to, to) - start }
}

// Returns a fraction between where the last rising ramp reaches 0 and the first falling one does.
fn middle(ramps: [Ramp]) -> Fraction {
  var low = Fraction { over: -1, under: 0 }, high = Fraction { over: 1, under: 0 }
  for ramp in ramps {
    if ramp.rise > 0 and ramp.at(low) < 0 { low = Fraction { over: -ramp.start, under: ramp.rise } }
    if ramp.rise < 0 and ramp.at(high) < 0 {
      high = Fraction { over: ramp.start, under: -ramp.rise }
    }
  }

  // This mediant is between the two, like their average, but doesn't need larger numbers.
  Fraction { over: low.over + high.over, under: low.under + high.under }
}
