// How an office issues, updates, extends and cancels its warning.
part of warning

// Who is revising a warning, and why. `based_on` is the version that they were looking at, so that
// they can't undo a colleague's change without having seen it.
pub data Revision { based_on: Int, reason: Reason?, signed: Signature }

pub fn issue(hazard: Name, extent: Extent, signed: Signature, zones: Zones) -> Warning {
  claim succeeds == (signed.at < extent.expires)
  claim if succeeds {
    result.hazard == hazard
      and result.answers.is_empty()
      and result.versions.size == 1
      and result.current().action is :issue
      and result.current().extent == extent
      and result.current().signed == signed
  }

  // The home portion is in effect at once, and nothing else is.
  claim if succeeds {
    every spot: Spot {
      result.is_in_effect(spot) == (extent.covers(spot) and spot.is_home_to(signed.office))
    }
  }

  // Every neighbor's zone that it reaches is asked about, even for the thinnest sliver.
  claim if succeeds {
    every code, zone in zones {
      every place: Place {
        if zone.office != signed.office
            and zone.outline.surrounds(place)
            and extent.outline.has(place) {
          result.is_newly_pending(zone.office, code)
        }
      }
    }
  }

  claim if succeeds { result.sums_up_zones() }
  claim if succeeds {
    every code, zone in zones { result.accounts_for_zone(code, zone) }
  }

  if extent.expires <= signed.at { fail Refusal.expires_in_past }
  asked = Standing { asked_in: 1, status: :pending }
  standings = standings_of(zones, signed.office, extent.outline, (_, _) => some(asked))
  spillovers = spillovers_of(standings)
  first = Version { action: :issue, extent, spillovers, reason: none, signed }
  Warning { office: signed.office, hazard, versions: [first], standings }
}

spec fn Warning.is_open_to(self, revision: Revision) -> Bool {
  revision.signed.office == @office
    and @is_live(revision.signed.at)
    and revision.based_on == @versions.size
}

spec fn Warning.allows(self, revision: Revision, extent: Extent) -> Bool {
  @is_open_to(revision) and revision.signed.at < extent.expires and @versions.size < 500
}

// This warning is `was` with one more version, which records the revision.
spec fn Warning.records(self, was: Warning, action: Action, revision: Revision) -> Bool {
  @office == was.office
    and @hazard == was.hazard
    and @answers == was.answers
    and identical(@answered_codes, was.answered_codes)
    and @versions == was.versions + [@current()]
    and @current().action == action
    and @current().reason == revision.reason
    and @current().signed == revision.signed
}

fn Warning.check_revision(self, revision: Revision) {
  if revision.signed.office != @office { fail Refusal.other_office }
  if not @is_live(revision.signed.at) { fail Refusal.not_live }
  if revision.based_on != @versions.size { fail Refusal.stale_version }
}

fn Warning.check_next_extent(self, extent: Extent, now: Moment) {
  if extent.expires <= now { fail Refusal.expires_in_past }
  if @versions.size >= max_versions { fail Refusal.too_many_versions }
}

pub fn Warning.update(edit self, revision: Revision, extent: Extent, zones: Zones) {
  claim succeeds
    == ((old self).allows(revision, extent) and (old self).current().extent.contains(extent))
  claim if fails { identical(self, old self) }
  claim if succeeds {
    @records(old self, :update, revision) and @current().extent == extent and @sums_up_zones()
  }

  // It takes effect nowhere new, and stays in effect wherever the new extent is.
  claim if succeeds {
    every spot: Spot {
      @is_in_effect(spot) == ((old self).is_in_effect(spot) and extent.covers(spot))
    }
  }

  // It doesn't ask about a zone again, so the answer there stands.
  claim if succeeds {
    every code, zone in zones {
      if extent.outline.overlaps(zone.outline) { @keeps_standing(old self, zone.office, code) }
    }
  }

  // It doesn't ask a neighbor again, even about a zone that's new to them.
  claim if succeeds {
    every spillover in @current().spillovers {
      if (old self).spillover_into(spillover.office) is not none {
        spillover.asked_in < @versions.size
      }
    }
  }

  claim every code, zone in zones {
    if (old self).accounts_for_zone(code, zone) { @accounts_for_zone(code, zone) }
  }

  @check_revision(revision)
  @check_next_extent(extent, revision.signed.at)
  if not @current().extent.outline.contains(extent.outline) { fail Refusal.adds_ground }
  if extent.expires > @current().extent.expires { fail Refusal.adds_time }
  @standings = @standings_for(extent, zones)
  @versions.push(revision.version(:update, extent, spillovers_of(@standings)))
  proof version_accounts_for_zones(old self, self, zones)
}

// Returns the outline that a cut leaves, to give to `update`.
pub fn Warning.outline_after(self, cut: Line, revision: Revision) -> Polygon {
  claim if succeeds {
    @is_open_to(revision) and result.is_cut_from(@current().extent.outline, cut)
  }

  claim if fails and @is_open_to(revision) {
    fails Refusal.nothing_left or fails Refusal.too_many_corners
  }

  claim if fails Refusal.nothing_left { @current().extent.outline.may_refuse(cut) }

  @check_revision(revision)
  @current().extent.outline.cut(cut) catch e {
    match e {
      :nothing_left => fail Refusal.nothing_left
      :too_many_corners => fail Refusal.too_many_corners
    }
  }
}

// An extension may give up some ground as it adds more, to follow a storm that's moving.
pub fn Warning.extend(edit self, revision: Revision, extent: Extent, zones: Zones) {
  claim succeeds
    == ((old self).allows(revision, extent)
      and revision.reason is not none
      and not (old self).current().extent.contains(extent))
  claim if fails { identical(self, old self) }
  claim if succeeds {
    @records(old self, :extension, revision) and @current().extent == extent and @sums_up_zones()
  }

  // At home it takes effect at once. In a neighbor's zones it takes effect nowhere new.
  claim if succeeds {
    every spot: Spot {
      @is_in_effect(spot)
        == (extent.covers(spot) and (spot.is_home_to(@office) or (old self).is_in_effect(spot)))
    }
  }

  // Each neighbor's zone in which it adds any ground or time is asked about, whatever its status.
  spec was = (old self).current().extent
  claim if succeeds {
    every code, zone in zones {
      every spot: Spot {
        if zone.office != @office
            and zone.outline.surrounds(spot.place)
            and extent.covers(spot)
            and not was.covers(spot) {
          @is_newly_pending(zone.office, code)
        }
      }
    }
  }

  // If it adds no time, a zone that gains no ground isn't asked about again.
  claim if succeeds and extent.expires <= was.expires {
    every code, zone in zones {
      if extent.outline.overlaps(zone.outline) and every place: Place {
        if extent.outline.has(place) and zone.outline.has(place) { was.outline.has(place) }
      } {
        @keeps_standing(old self, zone.office, code)
      }
    }
  }

  claim every code, zone in zones {
    if (old self).accounts_for_zone(code, zone) { @accounts_for_zone(code, zone) }
  }

  @check_revision(revision)
  @check_next_extent(extent, revision.signed.at)
  if revision.reason is none { fail Refusal.needs_reason }
  if @current().extent.contains(extent) { fail Refusal.adds_nothing }
  @standings = @standings_for(extent, zones)
  @versions.push(revision.version(:extension, extent, spillovers_of(@standings)))
  proof version_accounts_for_zones(old self, self, zones)
}

pub fn Warning.cancel(edit self, revision: Revision) {
  // Its office can always cancel a live warning, however many versions it has.
  claim succeeds == (old self).is_open_to(revision)
  claim if fails { identical(self, old self) }
  claim if succeeds { @records(old self, :cancellation, revision) }
  claim if succeeds {
    every spot: Spot { not @is_in_effect(spot) }
  }

  @check_revision(revision)
  extent = Extent { outline: @current().extent.outline, expires: revision.signed.at }
  @standings.clear()
  @versions.push(revision.version(:cancellation, extent, []))
}

fn Revision.version(
  self,
  action: Action,
  extent: Extent,
  take spillovers: List<Spillover>,
) -> Version {
  Version { action, extent, spillovers, reason: @reason, signed: @signed }
}
