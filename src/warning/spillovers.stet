// Which of its neighbors' zones a warning asks about, and where each of those stands.
// The `old_` functions that this calls are in old_data.stet.
part of warning

// Collects what `standing_in` says of each zone but `home`'s that the outline reaches into. An
// outline that only touches a zone's border doesn't reach into it.
fn standings_of(
  zones: Zones,
  home: Str,
  outline: Polygon,
  standing_in: pure fn(Text, Zone) -> Standing?,
) -> Standings {
  claim every code, zone in zones {
    if zone.office != home and outline.overlaps(zone.outline) {
      look_up(result, zone.office, code) == standing_in(code, zone)
    }
  }

  claim every office, own in result {
    office != home and every code, standing in own {
      zones.get(code) is some(zone)
        and zone.office == office
        and outline.overlaps(zone.outline)
        and standing_in(code, zone) == standing
    }
  }

  var standings: Standings = Map()
  for code, zone in zones {
    invariant every office: Text {
      every left: Text {
        not _rest.has(left) or look_up(standings, office, left) is none
      }
    }

    invariant every done, earlier in zones {
      if not _rest.has(done) and earlier.office != home and outline.overlaps(earlier.outline) {
        look_up(standings, earlier.office, done) == standing_in(done, earlier)
      }
    }

    if zone.office == home or not outline.overlaps(zone.outline) { continue }
    standing = standing_in(code, zone) else continue
    spec before = standings
    standings.get_or_insert(zone.office, Map())[code] = standing
    prove look_up(standings, zone.office, code) == standing
    prove every office: Text {
      every other: Text {
        other == code or look_up(standings, office, other) == look_up(before, office, other)
      }
    }
  }

  standings
}

spec fn look_up(standings: Standings, office: Text, code: Text) -> Standing? {
  (try standings.get(office)).get(code)
}

// Each office has a spillover, whose `asked_in` is the highest of its zones'.
spec fn sum_up(spillovers: [Spillover], standings: Standings) -> Bool {
  (every office, _ in standings {
    any spillover in spillovers { spillover.office == office }
  })
    and every spillover in spillovers {
      standings.get(spillover.office) is some(own)
        and (every _, standing in own { standing.asked_in <= spillover.asked_in })
        and any _, standing in own { standing.asked_in == spillover.asked_in }
    }
}

spec fn Warning.sums_up_zones(self) -> Bool { sum_up(@current().spillovers, @standings) }

fn spillovers_of(standings: Standings) -> List<Spillover> {
  claim sum_up(result, standings)

  standings.map((office, zones) => {
    highest = zones.values().map(standing => standing.asked_in).max()
    Spillover { office, asked_in: highest else panic("an office has a standing for some zone") }
  })
}

// Returns the standings of a next version that has this extent. A zone is asked about again only if
// that adds ground or time in it.
fn Warning.standings_for(self, extent: Extent, zones: Zones) -> Standings {
  claim every code, zone in zones {
    if zone.office != @office and extent.outline.overlaps(zone.outline) {
      @is_next(look_up(result, zone.office, code), extent, code, zone)
    }
  }

  claim every office, own in result {
    office != @office and every _, standing in own { standing.asked_in <= @versions.size + 1 }
  }

  claim every office, own in result {
    if @current().extent.contains(extent) and @has_spillover_into(office) {
      every _, standing in own { standing.asked_in <= @versions.size }
    }
  }

  was = @current().extent
  adds_ground = not was.outline.contains(extent.outline)
  standings_of(zones, @office, extent.outline, (code, zone) => {
    is_added_to = extent.expires > was.expires
      or (adds_ground and not was.outline.contains_overlap(extent.outline, zone.outline))
    if not is_added_to and @has_spillover_into(zone.office) { return @standing(zone.office, code) }
    Standing { asked_in: @versions.size + 1, status: :pending }
  })
}

// Only old data has a spillover with no standings.
fn Warning.has_spillover_into(self, office: Str) -> Bool {
  @standings.has(office) or @spillover_into(office) is not none
}

fn Warning.spillover_into(self, office: Str) -> read Spillover? {
  @current().spillovers.first_where(spillover => spillover.office == office)
}

// The version with this number calls for a new answer from the office.
pub spec fn Warning.asks_office_in_version(self, office: Text, number: Int) -> Bool {
  1 <= number <= @versions.size and any spillover in @versions[number - 1].spillovers {
    spillover.office == office and spillover.asked_in == number
  }
}

// The current version made this zone pending, and says that it asks the zone's office.
spec fn Warning.is_newly_pending(self, office: Text, code: Text) -> Bool {
  @asks_office_in_version(office, @versions.size)
    and @standing(office, code) is some(standing)
    and standing.asked_in == @versions.size
    and standing.status is :pending
}

spec fn Warning.keeps_standing(self, was: Warning, office: Text, code: Text) -> Bool {
  was.standing(office, code) is none or @standing(office, code) == was.standing(office, code)
}

// Returns the standing of a zone that the outline reaches into, or none if it wasn't asked about.
pub fn Warning.standing(self, office: Str, code: Str) -> Standing? {
  own = @standings.get(office) else return @old_standing(office)
  own.get(code)
}

// A zone's standing if it's in the office's spillover. `zone` is what the map has for that code.
pub spec fn Warning.listed(self, office: Text, code: Text, zone: Frozen<Zone>?) -> Standing? {
  if @standings.has(office) { @standing(office, code) } else { @old_listed(office, zone) }
}

// Returns the standing of each zone in the office's spillover, if it has one.
pub fn Warning.standings_in(self, office: Str, zones: Zones) -> Map<Text, Standing> {
  claim every code: Text { result.get(code) == @listed(office, code, zones.get(code)) }

  @standings.get(office) else @old_standings_in(office, zones)
}

pub fn pending_zones(standings: Map<Text, Standing>) -> List<Text> {
  claim every code: Text {
    result.has(code) == (standings.get(code)?.status == :pending)
  }

  standings.filter_map((code, standing) => if standing.status is :pending { code } else { none })
}

// Returns none if the spillover is mixed.
pub fn Warning.status_of(self, spillover: Spillover) -> ZoneStatus? {
  claim if @standings.get(spillover.office) is some(own) and not own.is_empty() {
    if any _, standing in own { standing.status is :pending } {
      result == :pending
    } else {
      every status: ZoneStatus {
        (result == status) == every _, standing in own { standing.status == status }
      }
    }
  }

  claim @standings.has(spillover.office) or result == @old_standing_of(spillover).status

  own = @standings.get(spillover.office) else return @old_standing_of(spillover).status
  if own.any((_, standing) => standing.status is :pending) { return :pending }
  ZoneStatus.all.first_where(status => own.all((_, standing) => standing.status == status))
}
