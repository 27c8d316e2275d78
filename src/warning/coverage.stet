// Where and until when a warning is in effect.
part of warning

// A place and a time. `zones` are those that have the place: none in unzoned ground, and several
// only on a border.
pub spec data Spot { place: Place, zones: List<ZoneId>, time: Moment }

spec fn Spot.is_home_to(self, office: Text) -> Bool {
  @zones.is_empty() or any zone in @zones { zone.office == office }
}

// What it means for a warning to be in effect. A neighbor's acceptance covers what the version that
// they saw has in common with every version since. So it shrinks with the warning, and never grows
// back. It holds in each zone that it counts for, until they withdraw that zone.
pub spec fn Warning.is_in_effect(self, spot: Spot) -> Bool {
  not @is_canceled()
    and @current().extent.covers(spot)
    and (spot.is_home_to(@office) or any zone in spot.zones { @is_granted_in(zone, spot) })
}

spec fn Warning.is_granted_in(self, zone: ZoneId, spot: Spot) -> Bool {
  any at in 0..@answers.size {
    @holds_in(zone, at, @answers.size) and @has_kept(@answers[at].version, spot)
  }
}

// The answer at this position accepts the zone, and no later one of the first `count` withdraws it.
spec fn Warning.holds_in(self, zone: ZoneId, at: Int, count: Int) -> Bool {
  require 0 <= at < count <= @answers.size

  @answers[at].verdict is :accepted
    and @counts_for(@answers[at], zone)
    and every later in at + 1..count {
      not (@answers[later].verdict is :withdrawn and @counts_for(@answers[later], zone))
    }
}

// Only old data has an answer with no `zones`, and that counts for all of its office's.
spec fn Warning.counts_for(self, answer: Answer, zone: ZoneId) -> Bool {
  answer.signed.office == zone.office and (answer.zones is none or @names(answer, zone.code))
}

// The version with this number has the spot, and so has every version since.
spec fn Warning.has_kept(self, number: Int, spot: Spot) -> Bool {
  every at in 0..@versions.size { at < number - 1 or @versions[at].extent.covers(spot) }
}

// The zone has a standing, and every version that its office may answer about has this spot. If it
// shows as accepted, it grants the spot.
spec fn Warning.accounts_for_spot(self, code: Text, zone: Zone, spot: Spot) -> Bool {
  @standing(zone.office, code) is some(standing)
    and @has_kept(standing.asked_in, spot)
    and (@standings.has(zone.office) or @has_one_spillover(zone.office))
    and (standing.status is not :accepted
      or @is_granted_in(ZoneId { office: zone.office, code }, spot))
}

// If the zone is a neighbor's, they've been asked about all that the warning has inside it.
pub spec fn Warning.accounts_for_zone(self, code: Text, zone: Zone) -> Bool {
  opaque
  zone.office == @office or @is_canceled() or every spot: Spot {
    if zone.outline.surrounds(spot.place) and @current().extent.covers(spot) {
      @accounts_for_spot(code, zone, spot)
    }
  }
}

// People inside a warning's outline go unwarned only if their own zone shows as pending, declined
// or withdrawn. `State.rules` proves `accounts_for_zone` of every live warning and zone.
pub proof fn nobody_is_overlooked(live: Warning, code: Text, zone: Zone, spot: Spot) {
  require live.accounts_for_zone(code, zone), live.is_live(spot.time)
  require live.current().extent.covers(spot), zone.outline.surrounds(spot.place)
  require spot.zones.has(ZoneId { office: zone.office, code })
  claim live.is_in_effect(spot)
    or (live.standing(zone.office, code) is some(standing) and standing.status is not :accepted)

  // So if a spillover shows as accepted, all of it is in effect.
  claim every spillover in live.current().spillovers {
    if spillover.office == zone.office and live.status_of(spillover) == :accepted {
      live.is_in_effect(spot)
    }
  }
}

// Whatever versions and other answers follow a withdrawal, only accepting that zone undoes it.
pub proof fn withdrawal_lasts(withdrawn: Warning, at: Int, zone: ZoneId, spot: Spot) {
  require withdrawn.answers.get(at) is some(answer)
    and answer.verdict is :withdrawn
    and withdrawn.counts_for(answer, zone)
  require spot.zones == [zone], zone.office != withdrawn.office
  claim not withdrawn.is_in_effect(spot) or any later in at + 1..withdrawn.answers.size {
    withdrawn.answers[later].verdict is :accepted
      and withdrawn.counts_for(withdrawn.answers[later], zone)
  }
}

// Returns the latest version whose acceptance holds in the zone.
fn Warning.accepted_in(self, zone: ZoneId) -> Int? {
  claim if result is some(number) { 1 <= number <= @versions.size }
  claim every spot: Spot {
    @is_granted_in(zone, spot) == (result is some(number) and @has_kept(number, spot))
  }

  position = @answered_codes.position(zone.code)
  var latest: Int? = none
  for done, answer in @answers {
    invariant every at in 0..done {
      if @holds_in(zone, at, done) { latest is some(number) and @answers[at].version <= number }
    }

    invariant if latest is some(number) {
      any at in 0..done { @holds_in(zone, at, done) and @answers[at].version == number }
    }

    if answer.signed.office != zone.office { continue }
    if answer.zones is some(zones) and not (position is some(at) and zones.has(at)) { continue }
    match answer.verdict {
      :accepted => latest = max(latest else answer.version, answer.version)
      :declined => {}
      :withdrawn => latest = none
    }
  }

  latest
}

// Returns when this warning ends at a point, or none if it doesn't cover that point. `zones` are
// those that have the point.
pub fn Warning.covered_until(self, point: Point, zones: [ZoneId]) -> Moment? {
  claim every time: Moment {
    (result is some(until) and time < until)
      == @is_in_effect(Spot { place: point.place(), zones, time })
  }

  if @is_canceled() or not @current().extent.outline.covers(point) { return none }
  if zones.is_empty() or zones.any(zone => zone.office == @office) {
    return @current().extent.expires
  }

  since = @versions[(try zones.filter_map(zone => @accepted_in(zone)).max()) - 1..]
  if not since.all(version => version.extent.outline.covers(point)) { return none }
  since.map(version => version.extent.expires).min()
}

// No other zone has a place that's inside this one, by `inside_is_in_one_zone`.
pub spec fn Warning.is_in_effect_inside(
  self,
  code: Text,
  zone: Zone,
  place: Place,
  time: Moment,
) -> Bool {
  zone.outline.surrounds(place)
    and @is_in_effect(Spot { place, zones: [ZoneId { office: zone.office, code }], time })
}

// Returns when this warning ends inside a zone, or none if it covers no place there now. The zone's
// border doesn't count, since that may be covered for a neighboring zone's sake.
pub fn Warning.covered_inside_until(self, code: Text, zone: Zone, now: Moment) -> Moment? {
  claim (result is not none) == any place: Place { @is_in_effect_inside(code, zone, place, now) }
  claim every place: Place {
    if result is some(until) and @is_in_effect_inside(code, zone, place, now) {
      every time: Moment {
        (time < until) == @is_in_effect_inside(code, zone, place, time)
      }
    }
  }

  if @is_canceled() { return none }
  id = ZoneId { office: zone.office, code }
  first = if zone.office == @office { @versions.size } else { try @accepted_in(id) }
  since = @versions[first - 1..]
  until = try since.map(version => version.extent.expires).min()
  if until <= now { return none }

  outlines = since.map(version => version.extent.outline)
  if zone.outline.surrounds_ground_of_all(outlines) { until } else { none }
}
