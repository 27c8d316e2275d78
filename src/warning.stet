// A warning and its history. Nothing here touches the store, the clock or the network.
part warning/answers
part warning/coverage
part proofs/warning

import server/store
import ./geometry { Line, Place, Point, Polygon }
import ./names { Name }
import ./zone { Zone, ZoneId, Zones }

// A later time can be sent, by way of its offset, but can't be shown to readers in RFC 3339.
pub type Expiration = Moment where it.seconds() < 253_402_300_800, "must be before the year 10000"

// Ground and time. It ends at the instant that it expires.
pub data Extent { outline: Polygon, expires: Moment }

pub spec fn Extent.covers(self, spot: Spot) -> Bool {
  @outline.has(spot.place) and spot.time < @expires
}

pub fn Extent.contains(self, other: Extent) -> Bool {
  claim result
    == (other.expires <= @expires and every place: Place {
      if other.outline.has(place) { @outline.has(place) }
    })

  other.expires <= @expires and @outline.contains(other.outline)
}

// Which forecaster did something, and when. It outlasts the forecaster's account.
pub data Signature { user_id: Text, name: Text, office: Text, at: Moment }

pub type Reason = Text
  where not it.is_blank() and it.char_count() <= 500, "must have 1 to 500 characters"

pub type Action = issue | update | extension | cancellation

pub type VersionNumber = Int where it >= 1

// The part of a warning that's in another office's zones. `asked_in` is the highest of those
// zones'.
pub data Spillover { office: Text, asked_in: VersionNumber }

pub data Version {
  action: Action,
  extent: Extent,
  spillovers: List<Spillover>,
  reason: Reason?,
  signed: Signature,
}

pub type Verdict = accepted | declined | withdrawn

// What the signer's office said about some of its zones in one version. `zones` has their positions
// in the warning's `answered_codes`. An answer that was saved before zones were asked separately
// has none, and counts for all of them.
pub data Answer {
  version: Int,
  verdict: Verdict,
  signed: Signature,
  zones: Frozen<Set<Int>>? = none,
  reason: Reason? = none,
  is_reversal: Bool = false,  // It accepted some zone that the office had turned down.
}

pub type ZoneStatus = pending | accepted | declined | withdrawn

table Verdict.status(self) -> ZoneStatus {
  :accepted  => :accepted
  :declined  => :declined
  :withdrawn => :withdrawn
}

// Where a neighbor's zone stands. `asked_in` is the version that last added ground or time in it,
// and an answer about any earlier version is refused.
pub data Standing { asked_in: VersionNumber, status: ZoneStatus }

// By office, and then by the zone's code.
pub type Standings = Map<Text, Map<Text, Standing>>

// Each change saves the whole history again, so it needs some limit.
pub const max_versions = 500

// This is for each office. Without it, one could go on answering when nothing has been asked.
pub const max_reversals = 100

// Versions, answers and their codes are only ever added. Version n is `versions[n - 1]`.
pub type Warning {
  pub readonly office: Text,
  pub readonly hazard: Name,
  pub readonly versions: List<Version>,
  pub readonly answers: List<Answer> = [],
  // Each code is saved once, since 500 answers that each had 5,000 would be too large to save.
  pub readonly answered_codes: Set<Text> = Set(),
  // These are for the current version alone, since 5,000 for each of 500 would be too many to save.
  // An office that was asked as a whole has none until it answers or the warning is revised.
  pub readonly standings: Standings = Map(),
} where versions.size >= 1
  // Only the warning's own office has ever revised it.
  claim every version in @versions { version.signed.office == @office }
  // A version adds ground or time just when it's recorded as an extension, and that has a reason.
  claim every at in 1..@versions.size {
    (@versions[at].action is :extension) != @versions[at - 1].extent.contains(@versions[at].extent)
  }
  claim every version in @versions {
    if version.action is :extension { version.reason is not none }
  }
  // Nobody has answered for a version that doesn't exist yet.
  claim every answer in @answers { 1 <= answer.version <= @versions.size }
  claim every answer in @answers {
    if answer.zones is some(zones) {
      every at in zones.value { 0 <= at < @answered_codes.size }
    }
  }
  // No version asks its own office, or waits for an answer about a version that doesn't exist yet.
  claim every at, version in @versions {
    every spillover in version.spillovers {
      spillover.office != @office and spillover.asked_in <= at + 1
    }
  }
  claim every office, zones in @standings {
    office != @office and every _, standing in zones { standing.asked_in <= @versions.size }
  }
  // It got no version once it had expired or been canceled.
  claim every at in 1..@versions.size {
    @versions[at - 1].action is not :cancellation
      and @versions[at].signed.at < @versions[at - 1].extent.expires
  }

pub Warning is store.Row

pub type Refusal =
  | expires_in_past
  | other_office
  | not_live
  | stale_version
  | too_many_versions
  | adds_ground
  | adds_time
  | adds_nothing
  | nothing_left
  | too_many_corners
  | needs_reason
  | no_spillover
  | already_answered
  | too_many_reversals

// Who is revising a warning, and why. `based_on` is the version that they were looking at, so that
// they can't undo a colleague's change without having seen it.
pub data Revision { based_on: Int, reason: Reason?, signed: Signature }

pub fn issue(hazard: Name, extent: Extent, signed: Signature, zones: Zones) -> Warning {
  claim succeeds == (signed.at < extent.expires)
  claim if succeeds {
    result.hazard == hazard
      and result.answers.is_empty()
      and result.versions.size == 1
      and result.current().action is :issue
      and result.current().extent == extent
      and result.current().signed == signed
  }

  // The home portion is in effect at once, and nothing else is.
  claim if succeeds {
    every spot: Spot {
      result.is_in_effect(spot) == (extent.covers(spot) and spot.is_home_to(signed.office))
    }
  }

  // Every neighbor's zone that it reaches is asked about, even for the thinnest sliver.
  claim if succeeds {
    every code, zone in zones {
      every place: Place {
        if zone.office != signed.office
            and zone.outline.surrounds(place)
            and extent.outline.has(place) {
          result.is_newly_pending(zone.office, code)
        }
      }
    }
  }

  claim if succeeds { result.sums_up_zones() }
  claim if succeeds {
    every code, zone in zones { result.accounts_for_zone(code, zone) }
  }

  if extent.expires <= signed.at { fail Refusal.expires_in_past }
  asked = Standing { asked_in: 1, status: :pending }
  standings = standings_of(zones, signed.office, extent.outline, (_, _) => some(asked))
  spillovers = spillovers_of(standings)
  first = Version { action: :issue, extent, spillovers, reason: none, signed }
  Warning { office: signed.office, hazard, versions: [first], standings }
}

pub fn Warning.current(self) -> read Version { @versions[@versions.size - 1] }

pub fn Warning.is_canceled(self) -> Bool {
  claim result == any version in @versions { version.action is :cancellation }

  @current().action is :cancellation
}

pub fn Warning.is_live(self, now: Moment) -> Bool {
  claim result
    == (@versions.all(version => version.action is not :cancellation)
      and now < @versions[@versions.size - 1].extent.expires)

  not @is_canceled() and now < @current().extent.expires
}

spec fn Warning.is_open_to(self, revision: Revision) -> Bool {
  revision.signed.office == @office
    and @is_live(revision.signed.at)
    and revision.based_on == @versions.size
}

spec fn Warning.allows(self, revision: Revision, extent: Extent) -> Bool {
  @is_open_to(revision) and revision.signed.at < extent.expires and @versions.size < 500
}

// This warning is `was` with one more version, which records the revision.
spec fn Warning.records(self, was: Warning, action: Action, revision: Revision) -> Bool {
  @office == was.office
    and @hazard == was.hazard
    and @answers == was.answers
    and identical(@answered_codes, was.answered_codes)
    and @versions == was.versions + [@current()]
    and @current().action == action
    and @current().reason == revision.reason
    and @current().signed == revision.signed
}

fn Warning.check_revision(self, revision: Revision) {
  if revision.signed.office != @office { fail Refusal.other_office }
  if not @is_live(revision.signed.at) { fail Refusal.not_live }
  if revision.based_on != @versions.size { fail Refusal.stale_version }
}

fn Warning.check_next_extent(self, extent: Extent, now: Moment) {
  if extent.expires <= now { fail Refusal.expires_in_past }
  if @versions.size >= max_versions { fail Refusal.too_many_versions }
}

pub fn Warning.update(edit self, revision: Revision, extent: Extent, zones: Zones) {
  claim succeeds
    == ((old self).allows(revision, extent) and (old self).current().extent.contains(extent))
  claim if fails { identical(self, old self) }
  claim if succeeds {
    @records(old self, :update, revision) and @current().extent == extent and @sums_up_zones()
  }

  // It takes effect nowhere new, and stays in effect wherever the new extent is.
  claim if succeeds {
    every spot: Spot {
      @is_in_effect(spot) == ((old self).is_in_effect(spot) and extent.covers(spot))
    }
  }

  // It doesn't ask about a zone again, so the answer there stands.
  claim if succeeds {
    every code, zone in zones {
      if extent.outline.overlaps(zone.outline) { @keeps_standing(old self, zone.office, code) }
    }
  }

  // It doesn't ask a neighbor again, even about a zone that's new to them.
  claim if succeeds {
    every spillover in @current().spillovers {
      if (old self).spillover_into(spillover.office) is not none {
        spillover.asked_in < @versions.size
      }
    }
  }

  claim every code, zone in zones {
    if (old self).accounts_for_zone(code, zone) { @accounts_for_zone(code, zone) }
  }

  @check_revision(revision)
  @check_next_extent(extent, revision.signed.at)
  if not @current().extent.outline.contains(extent.outline) { fail Refusal.adds_ground }
  if extent.expires > @current().extent.expires { fail Refusal.adds_time }
  @standings = @standings_for(extent, zones)
  @versions.push(revision.version(:update, extent, spillovers_of(@standings)))
  proof version_accounts_for_zones(old self, self, zones)
}

// Returns the outline that a cut leaves, to give to `update`.
pub fn Warning.outline_after(self, cut: Line, revision: Revision) -> Polygon {
  claim if succeeds {
    @is_open_to(revision) and result.is_cut_from(@current().extent.outline, cut)
  }

  claim if fails and @is_open_to(revision) {
    fails Refusal.nothing_left or fails Refusal.too_many_corners
  }

  claim if fails Refusal.nothing_left { @current().extent.outline.may_refuse(cut) }

  @check_revision(revision)
  @current().extent.outline.cut(cut) catch e {
    match e {
      :nothing_left => fail Refusal.nothing_left
      :too_many_corners => fail Refusal.too_many_corners
    }
  }
}

// An extension may give up some ground as it adds more, to follow a storm that's moving.
pub fn Warning.extend(edit self, revision: Revision, extent: Extent, zones: Zones) {
  claim succeeds
    == ((old self).allows(revision, extent)
      and revision.reason is not none
      and not (old self).current().extent.contains(extent))
  claim if fails { identical(self, old self) }
  claim if succeeds {
    @records(old self, :extension, revision) and @current().extent == extent and @sums_up_zones()
  }

  // At home it takes effect at once. In a neighbor's zones it takes effect nowhere new.
  claim if succeeds {
    every spot: Spot {
      @is_in_effect(spot)
        == (extent.covers(spot) and (spot.is_home_to(@office) or (old self).is_in_effect(spot)))
    }
  }

  // Each neighbor's zone in which it adds any ground or time is asked about, whatever its status.
  spec was = (old self).current().extent
  claim if succeeds {
    every code, zone in zones {
      every spot: Spot {
        if zone.office != @office
            and zone.outline.surrounds(spot.place)
            and extent.covers(spot)
            and not was.covers(spot) {
          @is_newly_pending(zone.office, code)
        }
      }
    }
  }

  // If it adds no time, a zone that gains no ground isn't asked about again.
  claim if succeeds and extent.expires <= was.expires {
    every code, zone in zones {
      if extent.outline.overlaps(zone.outline) and every place: Place {
        if extent.outline.has(place) and zone.outline.has(place) { was.outline.has(place) }
      } {
        @keeps_standing(old self, zone.office, code)
      }
    }
  }

  claim every code, zone in zones {
    if (old self).accounts_for_zone(code, zone) { @accounts_for_zone(code, zone) }
  }

  @check_revision(revision)
  @check_next_extent(extent, revision.signed.at)
  if revision.reason is none { fail Refusal.needs_reason }
  if @current().extent.contains(extent) { fail Refusal.adds_nothing }
  @standings = @standings_for(extent, zones)
  @versions.push(revision.version(:extension, extent, spillovers_of(@standings)))
  proof version_accounts_for_zones(old self, self, zones)
}

pub fn Warning.cancel(edit self, revision: Revision) {
  // Its office can always cancel a live warning, however many versions it has.
  claim succeeds == (old self).is_open_to(revision)
  claim if fails { identical(self, old self) }
  claim if succeeds { @records(old self, :cancellation, revision) }
  claim if succeeds {
    every spot: Spot { not @is_in_effect(spot) }
  }

  @check_revision(revision)
  extent = Extent { outline: @current().extent.outline, expires: revision.signed.at }
  @standings.clear()
  @versions.push(revision.version(:cancellation, extent, []))
}

fn Revision.version(
  self,
  action: Action,
  extent: Extent,
  take spillovers: List<Spillover>,
) -> Version {
  Version { action, extent, spillovers, reason: @reason, signed: @signed }
}

// ## Spillovers

// Collects what `standing_in` says of each zone but `home`'s that the outline reaches into. An
// outline that only touches a zone's border doesn't reach into it.
fn standings_of(
  zones: Zones,
  home: Str,
  outline: Polygon,
  standing_in: pure fn(Text, Zone) -> Standing?,
) -> Standings {
  claim every code, zone in zones {
    if zone.office != home and outline.overlaps(zone.outline) {
      look_up(result, zone.office, code) == standing_in(code, zone)
    }
  }

  claim every office, own in result {
    office != home and every code, standing in own {
      zones.get(code) is some(zone)
        and zone.office == office
        and outline.overlaps(zone.outline)
        and standing_in(code, zone) == standing
    }
  }

  var standings: Standings = Map()
  for code, zone in zones {
    invariant every office: Text {
      every left: Text {
        not _rest.has(left) or look_up(standings, office, left) is none
      }
    }

    invariant every done, earlier in zones {
      if not _rest.has(done) and earlier.office != home and outline.overlaps(earlier.outline) {
        look_up(standings, earlier.office, done) == standing_in(done, earlier)
      }
    }

    if zone.office == home or not outline.overlaps(zone.outline) { continue }
    standing = standing_in(code, zone) else continue
    spec before = standings
    standings.get_or_insert(zone.office, Map())[code] = standing
    prove look_up(standings, zone.office, code) == standing
    prove every office: Text {
      every other: Text {
        other == code or look_up(standings, office, other) == look_up(before, office, other)
      }
    }
  }

  standings
}

spec fn look_up(standings: Standings, office: Text, code: Text) -> Standing? {
  (try standings.get(office)).get(code)
}

// Each office has a spillover, whose `asked_in` is the highest of its zones'.
spec fn sum_up(spillovers: [Spillover], standings: Standings) -> Bool {
  (every office, _ in standings {
    any spillover in spillovers { spillover.office == office }
  })
    and every spillover in spillovers {
      standings.get(spillover.office) is some(own)
        and (every _, standing in own { standing.asked_in <= spillover.asked_in })
        and any _, standing in own { standing.asked_in == spillover.asked_in }
    }
}

spec fn Warning.sums_up_zones(self) -> Bool { sum_up(@current().spillovers, @standings) }

fn spillovers_of(standings: Standings) -> List<Spillover> {
  claim sum_up(result, standings)

  standings.map((office, zones) => {
    highest = zones.values().map(standing => standing.asked_in).max()
    Spillover { office, asked_in: highest else panic("an office has a standing for some zone") }
  })
}

// Returns the standings of a next version that has this extent. A zone is asked about again only if
// that adds ground or time in it.
fn Warning.standings_for(self, extent: Extent, zones: Zones) -> Standings {
  claim every code, zone in zones {
    if zone.office != @office and extent.outline.overlaps(zone.outline) {
      @is_next(look_up(result, zone.office, code), extent, code, zone)
    }
  }

  claim every office, own in result {
    office != @office and every _, standing in own { standing.asked_in <= @versions.size + 1 }
  }

  claim every office, own in result {
    if @current().extent.contains(extent) and @has_spillover_into(office) {
      every _, standing in own { standing.asked_in <= @versions.size }
    }
  }

  was = @current().extent
  adds_ground = not was.outline.contains(extent.outline)
  standings_of(zones, @office, extent.outline, (code, zone) => {
    is_added_to = extent.expires > was.expires
      or (adds_ground and not was.outline.contains_overlap(extent.outline, zone.outline))
    if not is_added_to and @has_spillover_into(zone.office) { return @standing(zone.office, code) }
    Standing { asked_in: @versions.size + 1, status: :pending }
  })
}

fn Warning.has_spillover_into(self, office: Str) -> Bool {
  @standings.has(office) or @spillover_into(office) is not none
}

fn Warning.spillover_into(self, office: Str) -> read Spillover? {
  @current().spillovers.first_where(spillover => spillover.office == office)
}

// The version with this number calls for a new answer from the office.
pub spec fn Warning.asks_office_in_version(self, office: Text, number: Int) -> Bool {
  1 <= number <= @versions.size and any spillover in @versions[number - 1].spillovers {
    spillover.office == office and spillover.asked_in == number
  }
}

// The current version made this zone pending, and says that it asks the zone's office.
spec fn Warning.is_newly_pending(self, office: Text, code: Text) -> Bool {
  @asks_office_in_version(office, @versions.size)
    and @standing(office, code) is some(standing)
    and standing.asked_in == @versions.size
    and standing.status is :pending
}

spec fn Warning.keeps_standing(self, was: Warning, office: Text, code: Text) -> Bool {
  was.standing(office, code) is none or @standing(office, code) == was.standing(office, code)
}

spec fn Answer.settles(self, spillover: Spillover) -> Bool {
  @signed.office == spillover.office and @version >= spillover.asked_in
}

// Returns the standing of a spillover that was saved before zones were asked separately.
fn Warning.standing_as_a_whole(self, spillover: Spillover) -> Standing {
  claim result.asked_in == spillover.asked_in
  claim (result.status is :pending) == every answer in @answers { not answer.settles(spillover) }
  claim result.status is :pending or any answer in @answers {
    answer.settles(spillover) and answer.verdict.name == result.status.name
  }

  settling = @answers.last_where(answer => {
    answer.version >= spillover.asked_in and answer.signed.office == spillover.office
  })

  Standing { asked_in: spillover.asked_in, status: settling?.verdict.status() else :pending }
}

// Returns the standing of a zone that the outline reaches into, or none if it wasn't asked about.
pub fn Warning.standing(self, office: Str, code: Str) -> Standing? {
  if @standings.get(office) is some(own) { return own.get(code) }
  @standing_as_a_whole(try @spillover_into(office))
}

// A zone's standing if it's in the office's spillover. `zone` is what the map has for that code.
pub spec fn Warning.listed(self, office: Text, code: Text, zone: Frozen<Zone>?) -> Standing? {
  is_reached =
    zone is some(own) and own.office == office and @current().extent.outline.overlaps(own.outline)
  if @standings.has(office) or is_reached { @standing(office, code) } else { none }
}

// Returns the standing of each zone in the office's spillover, if it has one.
pub fn Warning.standings_in(self, office: Str, zones: Zones) -> Map<Text, Standing> {
  claim every code: Text { result.get(code) == @listed(office, code, zones.get(code)) }

  if @standings.get(office) is some(own) { return own }
  whole = @standing_as_a_whole(@spillover_into(office) else return Map())
  var standings = Map<Text, Standing>()
  for code, zone in zones {
    if zone.office == office and @current().extent.outline.overlaps(zone.outline) {
      standings[code] = whole
    }
  }

  standings
}

pub fn pending_zones(standings: Map<Text, Standing>) -> List<Text> {
  claim every code: Text {
    result.has(code) == (standings.get(code)?.status == :pending)
  }

  standings.filter_map((code, standing) => if standing.status is :pending { code } else { none })
}

// Returns none if the spillover is mixed.
pub fn Warning.status_of(self, spillover: Spillover) -> ZoneStatus? {
  claim if @standings.get(spillover.office) is some(own) and not own.is_empty() {
    if any _, standing in own { standing.status is :pending } {
      result == :pending
    } else {
      every status: ZoneStatus {
        (result == status) == every _, standing in own { standing.status == status }
      }
    }
  }

  claim @standings.has(spillover.office) or result == @standing_as_a_whole(spillover).status

  own = @standings.get(spillover.office) else return @standing_as_a_whole(spillover).status
  if own.any((_, standing) => standing.status is :pending) { return :pending }
  ZoneStatus.all.first_where(status => own.all((_, standing) => standing.status == status))
}
