// Why the search in common_ground.stet misses no place.
part of geometry

spec fn Probe.place(self) -> Place { Place { x: @x, y: @y, scale: @scale } }

spec fn Limit.admits(self, place: Place) -> Bool {
  place.side(@from, @to) > 0 or (place.side(@from, @to) == 0 and not @is_strict)
}

spec fn all_admit(limits: [Limit], place: Place) -> Bool {
  every limit in limits { limit.admits(place) }
}

spec fn all_have(polygons: [Polygon], place: Place) -> Bool {
  every polygon in polygons { polygon.has(place) }
}

// Each edge has one of any three corners off it.
proof fn center_is_inside(polygon: Polygon, center: Place) {
  require center.scale == 3
  require center.x == polygon.corners[0].x + polygon.corners[1].x + polygon.corners[2].x
  require center.y == polygon.corners[0].y + polygon.corners[1].y + polygon.corners[2].y
  claim polygon.surrounds(center)
}

// The way from a place that's left of a line to one that's right of it crosses the line.
proof fn crosses_where_allowed(limits: [Limit], line: Limit, inner: Place, outer: Place) {
  require all_admit(limits, inner), all_admit(limits, outer)
  require inner.side(line.from, line.to) >= 0, outer.side(line.from, line.to) < 0
  claim any place: Place {
    place.side(line.from, line.to) == 0 and all_admit(limits, place)
  }

  (past, short) = (-outer.side(line.from, line.to), inner.side(line.from, line.to))
  crossed = mix(inner, past, outer, short)
  side_of_mix(inner, past, outer, short, line.from, line.to)
  prove every limit in limits { limit.admits(crossed) } by {
    side_of_mix(inner, past, outer, short, limit.from, limit.to)
  }
}

// ## Along one line

// A Fraction of any size, which isn't infinite.
spec data Position { over: Int, under: Int } where under > 0

spec fn Ramp.height(self, over: Int, under: Int) -> Int { @start * under + @rise * over }

spec fn all_clear(ramps: [Ramp], position: Position) -> Bool {
  every ramp in ramps { ramp.height(position.over, position.under) >= 0 }
}

// `end` is infinitely far in this direction, or is where a ramp that falls that way reaches 0.
spec fn is_end(ramps: [Ramp], direction: Int, end: Fraction) -> Bool {
  (end.under == 0 and end.over == direction) or any ramp in ramps {
    if direction < 0 {
      ramp.rise > 0 and end.over == -ramp.start and end.under == ramp.rise
    } else {
      ramp.rise < 0 and end.over == ramp.start and end.under == -ramp.rise
    }
  }
}

// How a ramp's heights at two fractions compare.
proof fn heights_differ(ramp: Ramp, over: Int, under: Int, other_over: Int, other_under: Int) {
  require under > 0, other_under >= 0
  require ramp.rise * (other_over * under - over * other_under) >= 0
  require ramp.height(over, under) >= 0
  claim ramp.height(other_over, other_under) >= 0
  claim if ramp.height(over, under) > 0 and other_under > 0 {
    ramp.height(other_over, other_under) > 0
  }

  (here, there) = (ramp.height(over, under), ramp.height(other_over, other_under))
  gain = ramp.rise * (other_over * under - over * other_under)
  prove under * there == other_under * here + 1 * gain
}

// Moving an end inward, to where `next` reaches 0, keeps clear a ramp that slopes the same way.
proof fn stays_clear(ramp: Ramp, next: Ramp, end: Fraction) {
  require (ramp.rise > 0 and next.rise > 0 and (end.under > 0 or end.over < 0))
    or (ramp.rise < 0 and next.rise < 0 and (end.under > 0 or end.over > 0))
  require ramp.height(end.over, end.under) >= 0, next.height(end.over, end.under) < 0
  claim if next.rise > 0 {
    ramp.height(-next.start, next.rise) >= 0
  } else {
    ramp.height(next.start, -next.rise) >= 0
  }

  if next.rise > 0 {
    heights_differ(ramp, end.over, end.under, -next.start, next.rise)
  } else {
    heights_differ(ramp, end.over, end.under, next.start, -next.rise)
  }
}

// Between the two ends, a ramp is at 0 or above, and above it if it is at any clear position.
proof fn mediant_is_clear(
  ramps: [Ramp],
  low: Fraction,
  high: Fraction,
  position: Position,
  ramp: Ramp,
) {
  require is_end(ramps, -1, low), is_end(ramps, 1, high), all_clear(ramps, position)
  require ramp.height(position.over, position.under) >= 0
  require ramp.rise <= 0 or ramp.height(low.over, low.under) >= 0
  require ramp.rise >= 0 or ramp.height(high.over, high.under) >= 0

  spec height = ramp.height(low.over + high.over, low.under + high.under)
  claim height >= 0
  claim if ramp.height(position.over, position.under) > 0 and low.under + high.under > 0 {
    height > 0
  }

  (over, under) = (position.over, position.under)

  // The height is the sum of those at the two ends, and the position is between them.
  prove height == ramp.height(low.over, low.under) + ramp.height(high.over, high.under)
  prove low.over * under - over * low.under <= 0
  prove high.over * under - over * high.under >= 0
  if ramp.rise >= 0 { heights_differ(ramp, over, under, high.over, high.under) }
  if ramp.rise <= 0 { heights_differ(ramp, over, under, low.over, low.under) }
}

// How far a place on a line is along it.
spec fn position_of(place: Place, from: Point, to: Point) -> Position {
  require from != to

  (dx, dy) = (to.x - from.x, to.y - from.y)
  Position {
    over: (place.x - from.x * place.scale) * dx + (place.y - from.y * place.scale) * dy,
    under: place.scale * (dx * dx + dy * dy),
  }
}

proof fn height_is_side(place: Place, from: Point, to: Point, limit: Limit) {
  require from != to, place.side(from, to) == 0

  spec position = position_of(place, from, to)
  spec height = ramp_along(from, to, limit).height(position.over, position.under)
  claim (height > 0) == (place.side(limit.from, limit.to) > 0)
  claim (height < 0) == (place.side(limit.from, limit.to) < 0)

  (dx, dy) = (to.x - from.x, to.y - from.y)
  prove dx * dx + dy * dy > 0
  prove (dx * dx + dy * dy) * place.side(limit.from, limit.to) == height
}

// The place that's this far along a line.
spec fn place_at(from: Point, to: Point, along: Fraction) -> Place {
  require along.under > 0

  Place {
    x: from.x * along.under + (to.x - from.x) * along.over,
    y: from.y * along.under + (to.y - from.y) * along.over,
    scale: along.under,
  }
}

proof fn side_is_height(from: Point, to: Point, along: Fraction, limit: Limit) {
  require along.under > 0
  claim place_at(from, to, along).side(limit.from, limit.to)
    == ramp_along(from, to, limit).height(along.over, along.under)
}

// Wherever all the ramps are clear, each is at least as clear at `along`.
spec fn is_clearest(ramps: [Ramp], along: Fraction) -> Bool {
  every position: Position {
    if all_clear(ramps, position) and along.under > 0 {
      every ramp in ramps {
        ramp.height(along.over, along.under) > 0
          or (ramp.height(along.over, along.under) == 0
            and ramp.height(position.over, position.under) == 0)
      }
    }
  }
}

proof fn middle_will_do(
  from: Point,
  to: Point,
  limits: [Limit],
  ramps: [Ramp],
  along: Fraction,
  place: Place,
) {
  require from != to, place.side(from, to) == 0, all_admit(limits, place)
  require ramps.size == limits.size,
    every at, limit in limits { ramps[at] == ramp_along(from, to, limit) }
  require along.under > 0, is_clearest(ramps, along)
  claim all_admit(limits, place_at(from, to, along))

  position = position_of(place, from, to)
  prove every at in 0..ramps.size { ramps[at].height(position.over, position.under) >= 0 } by {
    height_is_side(place, from, to, limits[at])
  }

  prove every at in 0..limits.size { limits[at].admits(place_at(from, to, along)) } by {
    height_is_side(place, from, to, limits[at])
    side_is_height(from, to, along, limits[at])
  }
}
