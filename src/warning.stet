// A warning and its history. Nothing here touches the store, the clock or the network.
import server/store
import ./geometry { Place, Point, Polygon }
import ./names { Name }
import ./zone { gains_no_ground, neighbors_reached, offices_gaining_ground, Zone }

// A later time can be sent, by way of its offset, but can't be shown to readers in RFC 3339.
pub type Expiration = Moment where it.seconds() < 253_402_300_800, "must be before the year 10000"

// Ground and time. It ends at the instant that it expires.
pub data Extent { outline: Polygon, expires: Moment }

pub spec fn Extent.covers(self, spot: Spot) -> Bool {
  @outline.has(spot.place) and spot.time < @expires
}

pub fn Extent.contains(self, other: Extent) -> Bool {
  claim result
    == (other.expires <= @expires and every place: Place {
      if other.outline.has(place) { @outline.has(place) }
    })

  other.expires <= @expires and @outline.contains(other.outline)
}

// Which forecaster did something, and when. It outlasts the forecaster's account.
pub data Signature { user_id: Text, name: Text, office: Text, at: Moment }

pub type Reason = Text
  where not it.is_blank() and it.char_count() <= 500, "must have 1 to 500 characters"

pub type Action = issue | update | extension | cancellation

pub type VersionNumber = Int where it >= 1

// The part of a warning that's in another office's zones. `asked_in` is the version that last added
// to it, and an answer about any earlier version doesn't settle it.
pub data Spillover { office: Text, asked_in: VersionNumber }

pub data Version {
  action: Action,
  extent: Extent,
  spillovers: List<Spillover>,
  reason: Reason?,
  signed: Signature,
}

pub type Verdict = accepted | declined

// What the signer's office said about its part of one version.
pub data Answer { version: Int, verdict: Verdict, signed: Signature }

// Each change saves the whole history again, so it needs some limit.
pub const max_versions = 500

// Versions and answers are only ever added. Version n is `versions[n - 1]`.
pub type Warning {
  pub readonly office: Text,
  pub readonly hazard: Name,
  pub readonly versions: List<Version>,
  pub readonly answers: List<Answer> = [],
} where versions.size >= 1
  // Only the warning's own office has ever revised it.
  claim every version in @versions { version.signed.office == @office }
  // A version adds ground or time just when it's recorded as an extension, and that has a reason.
  claim every at in 1..@versions.size {
    (@versions[at].action is :extension) != @versions[at - 1].extent.contains(@versions[at].extent)
  }
  claim every version in @versions {
    if version.action is :extension { version.reason is not none }
  }
  // Nobody has answered for a version that doesn't exist yet.
  claim every answer in @answers { 1 <= answer.version <= @versions.size }
  // No version asks its own office, or waits for an answer about a version that doesn't exist yet.
  claim every at, version in @versions {
    every spillover in version.spillovers {
      spillover.office != @office and spillover.asked_in <= at + 1
    }
  }
  // It got no version once it had expired or been canceled.
  claim every at in 1..@versions.size {
    @versions[at - 1].action is not :cancellation
      and @versions[at].signed.at < @versions[at - 1].extent.expires
  }

pub Warning is store.Row

pub type Refusal =
  | expires_in_past
  | other_office
  | not_live
  | stale_version
  | too_many_versions
  | adds_ground
  | adds_time
  | adds_nothing
  | needs_reason
  | no_spillover
  | already_answered

// Who is revising a warning, and why. `based_on` is the version that they were looking at, so that
// they can't undo a colleague's change without having seen it.
pub data Revision { based_on: Int, reason: Reason?, signed: Signature }

pub fn issue(hazard: Name, extent: Extent, signed: Signature, zones: [Frozen<Zone>]) -> Warning {
  claim succeeds == (signed.at < extent.expires)
  claim if succeeds {
    result.hazard == hazard
      and result.answers.is_empty()
      and result.versions.size == 1
      and result.current().action is :issue
      and result.current().extent == extent
      and result.current().signed == signed
  }

  // The home portion is in effect at once, and nothing else is.
  claim if succeeds {
    every spot: Spot {
      result.is_in_effect(spot) == (extent.covers(spot) and spot.is_home_to(signed.office))
    }
  }

  // Every neighbor that it reaches is asked, even about the thinnest sliver.
  claim if succeeds {
    every zone in zones {
      every place: Place {
        if zone.office != signed.office
            and zone.outline.surrounds(place)
            and extent.outline.has(place) {
          result.asks(zone.office, 1) and result.is_waiting_for(zone.office)
        }
      }
    }
  }

  claim if succeeds {
    every zone in zones { result.has_asked_about(zone) }
  }

  if extent.expires <= signed.at { fail Refusal.expires_in_past }
  neighbors = neighbors_reached(zones, signed.office, extent.outline)
  spillovers = neighbors.map(office => Spillover { office, asked_in: 1 })
  first = Version { action: :issue, extent, spillovers, reason: none, signed }
  Warning { office: signed.office, hazard, versions: [first] }
}

pub fn Warning.current(self) -> read Version { @versions[@versions.size - 1] }

pub fn Warning.is_canceled(self) -> Bool {
  claim result == any version in @versions { version.action is :cancellation }

  @current().action is :cancellation
}

pub fn Warning.is_live(self, now: Moment) -> Bool {
  claim result
    == (@versions.all(version => version.action is not :cancellation)
      and now < @versions[@versions.size - 1].extent.expires)

  not @is_canceled() and now < @current().extent.expires
}

spec fn Warning.is_open_to(self, revision: Revision) -> Bool {
  revision.signed.office == @office
    and @is_live(revision.signed.at)
    and revision.based_on == @versions.size
}

spec fn Warning.allows(self, revision: Revision, extent: Extent) -> Bool {
  @is_open_to(revision) and revision.signed.at < extent.expires and @versions.size < 500
}

// This warning is `was` with one more version, which records the revision.
spec fn Warning.records(self, was: Warning, action: Action, revision: Revision) -> Bool {
  @office == was.office
    and @hazard == was.hazard
    and @answers == was.answers
    and @versions == was.versions + [@current()]
    and @current().action == action
    and @current().reason == revision.reason
    and @current().signed == revision.signed
}

fn Warning.check_revision(self, revision: Revision) {
  if revision.signed.office != @office { fail Refusal.other_office }
  if not @is_live(revision.signed.at) { fail Refusal.not_live }
  if revision.based_on != @versions.size { fail Refusal.stale_version }
}

fn Warning.check_next_extent(self, extent: Extent, now: Moment) {
  if extent.expires <= now { fail Refusal.expires_in_past }
  if @versions.size >= max_versions { fail Refusal.too_many_versions }
}

pub fn Warning.update(edit self, revision: Revision, extent: Extent, zones: [Frozen<Zone>]) {
  claim succeeds
    == ((old self).allows(revision, extent) and (old self).current().extent.contains(extent))
  claim if fails { identical(self, old self) }
  claim if succeeds {
    @records(old self, :update, revision) and @current().extent == extent
  }

  // It takes effect nowhere new, and stays in effect wherever the new extent is.
  claim if succeeds {
    every spot: Spot {
      @is_in_effect(spot) == ((old self).is_in_effect(spot) and extent.covers(spot))
    }
  }

  // It doesn't ask a neighbor again, so their answer stands.
  claim if succeeds {
    every spillover in @current().spillovers {
      if (old self).spillover_into(spillover.office) is some(earlier) { spillover == earlier }
    }
  }

  claim every zone in zones {
    if (old self).has_asked_about(zone) { @has_asked_about(zone) }
  }

  @check_revision(revision)
  @check_next_extent(extent, revision.signed.at)
  if not @current().extent.outline.contains(extent.outline) { fail Refusal.adds_ground }
  if extent.expires > @current().extent.expires { fail Refusal.adds_time }
  @versions.push(revision.version(:update, extent, @spillovers_for(extent, zones)))
}

// An extension may give up some ground as it adds more, to follow a storm that's moving.
pub fn Warning.extend(edit self, revision: Revision, extent: Extent, zones: [Frozen<Zone>]) {
  claim succeeds
    == ((old self).allows(revision, extent)
      and revision.reason is not none
      and not (old self).current().extent.contains(extent))
  claim if fails { identical(self, old self) }
  claim if succeeds {
    @records(old self, :extension, revision) and @current().extent == extent
  }

  // At home it takes effect at once. In a neighbor's zones it takes effect nowhere new.
  claim if succeeds {
    every spot: Spot {
      @is_in_effect(spot)
        == (extent.covers(spot) and (spot.is_home_to(@office) or (old self).is_in_effect(spot)))
    }
  }

  // Each neighbor in whose zones it adds any ground or time is asked, whatever they said before.
  spec was = (old self).current().extent
  claim if succeeds {
    every zone in zones {
      every spot: Spot {
        if zone.office != @office
            and zone.outline.surrounds(spot.place)
            and extent.covers(spot)
            and not was.covers(spot) {
          @asks(zone.office, @versions.size) and @is_waiting_for(zone.office)
        }
      }
    }
  }

  // If it adds no time, a neighbor who gains no ground isn't asked again, so their answer stands.
  claim if succeeds and extent.expires <= was.expires {
    every spillover in @current().spillovers {
      if gains_no_ground(zones, spillover.office, was.outline, extent.outline)
          and (old self).spillover_into(spillover.office) is some(earlier) {
        spillover == earlier
      }
    }
  }

  claim every zone in zones {
    if (old self).has_asked_about(zone) { @has_asked_about(zone) }
  }

  @check_revision(revision)
  @check_next_extent(extent, revision.signed.at)
  if revision.reason is none { fail Refusal.needs_reason }
  if @current().extent.contains(extent) { fail Refusal.adds_nothing }
  @versions.push(revision.version(:extension, extent, @spillovers_for(extent, zones)))
}

pub fn Warning.cancel(edit self, revision: Revision) {
  // Its office can always cancel a live warning, however many versions it has.
  claim succeeds == (old self).is_open_to(revision)
  claim if fails { identical(self, old self) }
  claim if succeeds { @records(old self, :cancellation, revision) }
  claim if succeeds {
    every spot: Spot { not @is_in_effect(spot) }
  }

  @check_revision(revision)
  extent = Extent { outline: @current().extent.outline, expires: revision.signed.at }
  @versions.push(revision.version(:cancellation, extent, []))
}

fn Revision.version(
  self,
  action: Action,
  extent: Extent,
  take spillovers: List<Spillover>,
) -> Version {
  Version { action, extent, spillovers, reason: @reason, signed: @signed }
}

// ## Spillovers

// Returns the spillovers of a next version that has this extent. A neighbor is asked again only if
// it adds ground or time in their zones.
fn Warning.spillovers_for(self, extent: Extent, zones: [Frozen<Zone>]) -> List<Spillover> {
  was = @current().extent
  gaining = offices_gaining_ground(zones, was.outline, extent.outline)
  neighbors_reached(zones, @office, extent.outline).map(office => {
    is_added_to = extent.expires > was.expires or gaining.has(office)
    if not is_added_to and @spillover_into(office) is some(kept) { return kept }
    Spillover { office, asked_in: @versions.size + 1 }
  })
}

fn Warning.spillover_into(self, office: Str) -> read Spillover? {
  @current().spillovers.first_where(spillover => spillover.office == office)
}

// The version with this number calls for a new answer from the office.
pub spec fn Warning.asks(self, office: Text, number: Int) -> Bool {
  1 <= number <= @versions.size and any spillover in @versions[number - 1].spillovers {
    spillover.office == office and spillover.asked_in == number
  }
}

spec fn Answer.settles(self, spillover: Spillover) -> Bool {
  @signed.office == spillover.office and @version >= spillover.asked_in
}

// Returns none if the spillover is still waiting for its answer.
pub fn Warning.verdict_on(self, spillover: Spillover) -> Verdict? {
  claim (result is none) == every answer in @answers { not answer.settles(spillover) }
  claim if result is some(verdict) {
    any answer in @answers { answer.settles(spillover) and answer.verdict == verdict }
  }

  settling = @answers.last_where(answer => {
    answer.version >= spillover.asked_in and answer.signed.office == spillover.office
  })

  settling?.verdict
}

pub fn Warning.is_waiting_for(self, office: Str) -> Bool {
  @spillover_into(office) is some(spillover) and @verdict_on(spillover) is none
}

// The answer may be about an earlier version, as long as nothing has been added to the spillover
// since. So a neighbor isn't turned away because the warning shrank while they looked at it.
pub fn Warning.answer(edit self, answer: Answer) {
  spec office = answer.signed.office
  spec is_awaited = (old self).is_live(answer.signed.at) and (old self).is_waiting_for(office)
  claim succeeds
    == (is_awaited
      and (old self).spillover_into(office) is some(asked)
      and asked.asked_in <= answer.version <= old @versions.size)
  claim if fails { identical(self, old self) }

  // An office that a live warning is waiting for is never turned away from its latest version.
  claim if is_awaited and answer.version == old @versions.size { succeeds }

  // The answer is recorded, and settles that office's spillover and no other.
  claim if succeeds {
    @answers == old @answers + [answer] and @versions == old @versions
  }

  claim if succeeds {
    every spillover in @current().spillovers {
      if spillover.office != office { @verdict_on(spillover) == (old self).verdict_on(spillover) }
    }
  }

  claim if succeeds {
    @spillover_into(office) is some(settled) and @verdict_on(settled) == answer.verdict
  }

  // No answer takes the warning away from anyone.
  claim every spot: Spot {
    if (old self).is_in_effect(spot) { @is_in_effect(spot) }
  }

  // It takes effect somewhere new only by an acceptance, in the signer's own zones, and within the
  // version that they saw.
  claim every spot: Spot {
    if @is_in_effect(spot) and not (old self).is_in_effect(spot) {
      answer.verdict is :accepted
        and spot.owners.has(answer.signed.office)
        and @versions.get(answer.version - 1) is some(seen)
        and seen.extent.covers(spot)
    }
  }

  // Accepting the current version puts all of it into effect in those zones.
  claim if succeeds and answer.verdict is :accepted and answer.version == @versions.size {
    every spot: Spot {
      if spot.owners.has(answer.signed.office) and @current().extent.covers(spot) {
        @is_in_effect(spot)
      }
    }
  }

  claim every zone: Zone {
    if (old self).has_asked_about(zone) { @has_asked_about(zone) }
  }

  if not @is_live(answer.signed.at) { fail Refusal.not_live }
  spillover = @spillover_into(answer.signed.office) else fail Refusal.no_spillover
  if not spillover.asked_in <= answer.version <= @versions.size { fail Refusal.stale_version }
  if @verdict_on(spillover) is not none { fail Refusal.already_answered }
  @answers.push(answer)
}

// ## Coverage

// A place and a time. `owners` are the offices whose zones have the place: none in unzoned ground,
// and several only on a border.
pub spec data Spot { place: Place, owners: List<Text>, time: Moment }

spec fn Spot.is_home_to(self, office: Text) -> Bool { @owners.is_empty() or @owners.has(office) }

// What it means for a warning to be in effect. A neighbor's acceptance covers what the version that
// they saw has in common with every version since. So it shrinks with the warning, and never grows
// back.
pub spec fn Warning.is_in_effect(self, spot: Spot) -> Bool {
  not @is_canceled()
    and @current().extent.covers(spot)
    and (spot.is_home_to(@office) or any answer in @answers { @is_granted_by(answer, spot) })
}

spec fn Warning.is_granted_by(self, answer: Answer, spot: Spot) -> Bool {
  answer.verdict is :accepted
    and spot.owners.has(answer.signed.office)
    and every at in 0..@versions.size {
      at < answer.version - 1 or @versions[at].extent.covers(spot)
    }
}

// The office has a spillover, and every version that it may answer about has this spot.
spec fn Warning.has_asked(self, office: Text, spot: Spot) -> Bool {
  (any spillover in @current().spillovers { spillover.office == office })
    and every spillover in @current().spillovers {
      every at in 0..@versions.size {
        if spillover.office == office and at >= spillover.asked_in - 1 {
          @versions[at].extent.covers(spot)
        }
      }
    }
}

// If the zone is a neighbor's, they've been asked about all that the warning has inside it.
pub spec fn Warning.has_asked_about(self, zone: Zone) -> Bool {
  opaque
  zone.office == @office or @is_canceled() or every spot: Spot {
    if zone.outline.surrounds(spot.place) and @current().extent.covers(spot) {
      @has_asked(zone.office, spot)
    }
  }
}

// People inside a warning's outline go unwarned only if their own office has declined it, or has it
// waiting for an answer. `State.rules` proves `has_asked_about` of every live warning and zone.
pub proof fn nobody_is_overlooked(live: Warning, zone: Zone, spot: Spot) {
  require live.has_asked_about(zone), live.is_live(spot.time), live.current().extent.covers(spot)
  require zone.outline.surrounds(spot.place), spot.owners.has(zone.office)
  claim live.is_in_effect(spot)
    or live.is_waiting_for(zone.office)
    or (live.spillover_into(zone.office) is some(spillover)
      and live.verdict_on(spillover) == :declined)

  // So if a spillover shows as accepted, all of it is in effect.
  claim every spillover in live.current().spillovers {
    if spillover.office == zone.office and live.verdict_on(spillover) == :accepted {
      live.is_in_effect(spot)
    }
  }
}

// Returns the latest version that any of these offices has accepted.
pub fn Warning.last_accepted_by(self, offices: [Text]) -> Int? {
  accepted = @answers.filter_map(answer => {
    if answer.verdict is :accepted and offices.has(answer.signed.office) {
      answer.version
    } else {
      none
    }
  })

  accepted.max()
}

// Returns when this warning ends at a point, or none if it doesn't cover that point. `owners` are
// the offices whose zones have the point.
pub fn Warning.covered_until(self, point: Point, owners: [Text]) -> Moment? {
  claim every time: Moment {
    (result is some(until) and time < until)
      == @is_in_effect(Spot { place: point.place(), owners, time })
  }

  if @is_canceled() or not @current().extent.outline.covers(point) { return none }
  if owners.is_empty() or owners.has(@office) { return @current().extent.expires }

  since = @versions[(try @last_accepted_by(owners)) - 1..]
  if not since.all(version => version.extent.outline.covers(point)) { return none }
  since.map(version => version.extent.expires).min()
}
