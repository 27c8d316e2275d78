// Whether many polygons have a place in common inside another.
//
// What 500 polygons share may have 32,000 corners, or be just a line or a point, so it's never
// worked out. The search keeps one place that's inside, and moves it onto the edge that it's
// farthest outside, until there's no such edge or no room on it. That usually takes a few moves.
part of geometry

// These bounds follow from `Coordinate`'s, and keep every product here within an i128.
type Weight = Int where -400_000_000_000_000_000 <= it <= 400_000_000_000_000_000
type Scaled = i128 where -(1 << 88) <= it <= 1 << 88

// A place that the search tries, at x / scale and y / scale.
data Probe { x: Scaled, y: Scaled, scale: Weight } where scale > 0

fn Probe.side(self, from: Point, to: Point) -> i128 {
  claim result == @place().side(from, to)

  i128(to.x - from.x) * (@y - i128(from.y) * @scale)
    - i128(to.y - from.y) * (@x - i128(from.x) * @scale)
}

// It allows what's to the left of its line, and unless it's strict, what's on the line too.
data Limit { from: Point, to: Point, is_strict: Bool }

fn Limit.allows(self, probe: Probe) -> Bool {
  probe.side(@from, @to) >= if @is_strict { 1 } else { 0 }
}

fn Polygon.limit(self, edge: Size, is_strict: Bool) -> Limit {
  require edge < @corners.size

  Limit { from: @corners[edge], to: @corners[next(edge, @corners.size)], is_strict }
}

// Returns whether some place inside this polygon, and off its border, is in all of `others`.
pub fn Polygon.surrounds_ground_of_all(self, others: [Polygon]) -> Bool {
  claim result == any place: Place {
    @surrounds(place) and every other in others { other.has(place) }
  }

  var limits = List.filled_by(@corners.size, edge => @limit(edge, is_strict: true))
  var probe = center_of(@corners[0], @corners[1], @corners[2])
  proof center_is_inside(self, probe.place())
  loop {
    invariant all_admit(limits, probe.place())
    invariant limits.size >= @corners.size and every edge in 0..@corners.size {
      limits[edge] == Limit { from: @corners[edge], to: @edge_end(edge), is_strict: true }
    }

    invariant every place: Place {
      if @surrounds(place) and all_have(others, place) { all_admit(limits, place) }
    }

    prove @surrounds(probe.place())
    broken = most_broken(others, probe) else return true

    // If any place will do, the way from here to there crosses that line at one that's allowed.
    prove every inner: Place {
      if @surrounds(inner) and all_have(others, inner) {
        any place: Place {
          place.side(broken.from, broken.to) == 0 and all_admit(limits, place)
        }
      }
    } by {
      crosses_where_allowed(limits, broken, inner, probe.place())
    }

    probe = probe_along(broken.from, broken.to, limits) else return false
    limits.push(broken)
  }
}

fn center_of(a: Point, b: Point, c: Point) -> Probe {
  Probe { x: a.x + b.x + c.x, y: a.y + b.y + c.y, scale: 3 }
}

// Any edge that shuts the probe out would do, but taking the first could mean a move for each one.
fn most_broken(polygons: [Polygon], probe: Probe) -> Limit? {
  claim if result is none { all_have(polygons, probe.place()) }
  claim if result is some(limit) {
    not limit.is_strict
      and probe.place().side(limit.from, limit.to) < 0
      and any polygon in polygons {
        any edge in 0..polygon.corners.size {
          limit.from == polygon.corners[edge] and limit.to == polygon.edge_end(edge)
        }
      }
  }

  var broken: Limit? = none, lowest = i128(0)
  for at, polygon in polygons {
    for edge in 0..polygon.corners.size {
      invariant broken is not none or (lowest == 0 and all_have(polygons[..at], probe.place()))
      invariant broken is not none
        or every done in 0..edge { polygon.side_at(done, probe.place()) >= 0 }

      limit = polygon.limit(edge, is_strict: false)
      here = probe.side(limit.from, limit.to)
      if here < lowest {
        broken = limit
        lowest = here
      }
    }
  }

  broken
}

// ## Along one line

// How far along a line a place is, as `over / under`. An `under` of 0 is infinitely far.
data Fraction { over: Weight, under: Weight } where under >= 0

// The side of a limit that the places along a line are on: `start` at 0, and `start + rise` at 1.
data Ramp { start: Weight, rise: Weight }

fn Ramp.at(self, along: Fraction) -> i128 { i128(@start) * along.under + i128(@rise) * along.over }

// Returns a place on the line that every limit allows, if there is one.
fn probe_along(from: Point, to: Point, limits: [Limit]) -> Probe? {
  claim if result is some(found) {
    found.place().side(from, to) == 0 and all_admit(limits, found.place())
  }

  claim if result is none and from != to {
    every place: Place { place.side(from, to) != 0 or not all_admit(limits, place) }
  }

  ramps = limits.map(limit => ramp_along(from, to, limit))
  along = middle(ramps)
  probe = Probe {
    x: i128(from.x) * along.under + i128(to.x - from.x) * along.over,
    y: i128(from.y) * along.under + i128(to.y - from.y) * along.over,
    scale: along.under,
  }

  prove every place: Place {
    if from != to and place.side(from, to) == 0 and all_admit(limits, place) {
      all_admit(limits, probe.place())
    }
  } by {
    middle_will_do(from, to, limits, ramps, along, place)
  }

  if limits.all(limit => limit.allows(probe)) { probe } else { none }
}

fn ramp_along(from: Point, to: Point, limit: Limit) -> Ramp {
  start = side(limit.from, limit.to, from)
  Ramp { start, rise: side(limit.from, limit.to, to) - start }
}

// Returns a fraction between where the last rising ramp reaches 0 and the first falling one does.
fn middle(ramps: [Ramp]) -> Fraction {
  claim is_clearest(ramps, result)

  var low = Fraction { over: -1, under: 0 }, high = Fraction { over: 1, under: 0 }
  for at, ramp in ramps {
    // Each end is where some ramp reaches 0, and no earlier ramp that slopes that way is below it.
    invariant is_end(ramps, -1, low) and is_end(ramps, 1, high)
    invariant every done in 0..at {
      ramps[done].rise <= 0 or ramps[done].height(low.over, low.under) >= 0
    }

    invariant every done in 0..at {
      ramps[done].rise >= 0 or ramps[done].height(high.over, high.under) >= 0
    }

    if ramp.rise > 0 and ramp.at(low) < 0 {
      prove every done in 0..at {
        if ramps[done].rise > 0 { ramps[done].height(-ramp.start, ramp.rise) >= 0 }
      } by {
        stays_clear(ramps[done], ramp, low)
      }

      low = Fraction { over: -ramp.start, under: ramp.rise }
    }

    if ramp.rise < 0 and ramp.at(high) < 0 {
      prove every done in 0..at {
        if ramps[done].rise < 0 { ramps[done].height(ramp.start, -ramp.rise) >= 0 }
      } by {
        stays_clear(ramps[done], ramp, high)
      }

      high = Fraction { over: ramp.start, under: -ramp.rise }
    }
  }

  // This mediant is between the two, like their average, but doesn't need larger numbers.
  mediant = Fraction { over: low.over + high.over, under: low.under + high.under }
  prove every position: Position {
    every ramp in ramps {
      if all_clear(ramps, position) and mediant.under > 0 {
        ramp.height(mediant.over, mediant.under) > 0
          or (ramp.height(mediant.over, mediant.under) == 0
            and ramp.height(position.over, position.under) == 0)
      }
    }
  } by {
    mediant_is_clear(ramps, low, high, position, ramp)
  }

  mediant
}
