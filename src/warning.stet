// A warning and its history, as they're saved. Its parts have the rules for what's done with it.
// Nothing in this module touches the store, the clock or the network.
part warning/answers
part warning/coverage
part warning/old_data
part warning/revisions
part warning/spillovers
part proofs/warning

import server/store
import ./geometry { Line, Place, Point, Polygon }
import ./names { Name }
import ./zone { Zone, ZoneId, Zones }

// A later time can be sent, by way of its offset, but can't be shown to readers in RFC 3339.
pub type Expiration = Moment where it.seconds() < 253_402_300_800, "must be before the year 10000"

// Ground and time. It ends at the instant that it expires.
pub data Extent { outline: Polygon, expires: Moment }

pub spec fn Extent.covers(self, spot: Spot) -> Bool {
  @outline.has(spot.place) and spot.time < @expires
}

pub fn Extent.contains(self, other: Extent) -> Bool {
  claim result
    == (other.expires <= @expires and every place: Place {
      if other.outline.has(place) { @outline.has(place) }
    })

  other.expires <= @expires and @outline.contains(other.outline)
}

// Which forecaster did something, and when. It outlasts the forecaster's account.
pub data Signature { user_id: Text, name: Text, office: Text, at: Moment }

pub type Reason = Text
  where not it.is_blank() and it.char_count() <= 500, "must have 1 to 500 characters"

pub type Action = issue | update | extension | cancellation

pub type VersionNumber = Int where it >= 1

// The part of a warning that's in another office's zones. `asked_in` is the highest of those
// zones'.
pub data Spillover { office: Text, asked_in: VersionNumber }

pub data Version {
  action: Action,
  extent: Extent,
  spillovers: List<Spillover>,
  reason: Reason?,
  signed: Signature,
}

pub type Verdict = accepted | declined | withdrawn

// What the signer's office said about some of its zones in one version. `zones` has their positions
// in the warning's `answered_codes`. An answer that was saved before zones were asked separately
// has none, and counts for all of them.
pub data Answer {
  version: Int,
  verdict: Verdict,
  signed: Signature,
  zones: Frozen<Set<Int>>? = none,
  reason: Reason? = none,
  is_reversal: Bool = false,  // It accepted some zone that the office had turned down.
}

pub type ZoneStatus = pending | accepted | declined | withdrawn

table Verdict.status(self) -> ZoneStatus {
  :accepted  => :accepted
  :declined  => :declined
  :withdrawn => :withdrawn
}

// Where a neighbor's zone stands. `asked_in` is the version that last added ground or time in it,
// and an answer about any earlier version is refused.
pub data Standing { asked_in: VersionNumber, status: ZoneStatus }

// By office, and then by the zone's code.
pub type Standings = Map<Text, Map<Text, Standing>>

// Each change saves the whole history again, so it needs some limit.
pub const max_versions = 500

// This is for each office. Without it, one could go on answering when nothing has been asked.
pub const max_reversals = 100

// Versions, answers and their codes are only ever added. Version n is `versions[n - 1]`.
pub type Warning {
  pub readonly office: Text,
  pub readonly hazard: Name,
  pub readonly versions: List<Version>,
  pub readonly answers: List<Answer> = [],
  // Each code is saved once, since 500 answers that each had 5,000 would be too large to save.
  pub readonly answered_codes: Set<Text> = Set(),
  // These are for the current version alone, since 5,000 for each of 500 would be too many to save.
  // In old data, an office may have none (warning/old_data.stet).
  pub readonly standings: Standings = Map(),
} where versions.size >= 1
  // Only the warning's own office has ever revised it.
  claim every version in @versions { version.signed.office == @office }
  // A version adds ground or time just when it's recorded as an extension, and that has a reason.
  claim every at in 1..@versions.size {
    (@versions[at].action is :extension) != @versions[at - 1].extent.contains(@versions[at].extent)
  }
  claim every version in @versions {
    if version.action is :extension { version.reason is not none }
  }
  // Nobody has answered for a version that doesn't exist yet.
  claim every answer in @answers { 1 <= answer.version <= @versions.size }
  claim every answer in @answers {
    if answer.zones is some(zones) {
      every at in zones.value { 0 <= at < @answered_codes.size }
    }
  }
  // No version asks its own office, or waits for an answer about a version that doesn't exist yet.
  claim every at, version in @versions {
    every spillover in version.spillovers {
      spillover.office != @office and spillover.asked_in <= at + 1
    }
  }
  claim every office, zones in @standings {
    office != @office and every _, standing in zones { standing.asked_in <= @versions.size }
  }
  // It got no version once it had expired or been canceled.
  claim every at in 1..@versions.size {
    @versions[at - 1].action is not :cancellation
      and @versions[at].signed.at < @versions[at - 1].extent.expires
  }

pub Warning is store.Row

pub type Refusal =
  | expires_in_past
  | other_office
  | not_live
  | stale_version
  | too_many_versions
  | adds_ground
  | adds_time
  | adds_nothing
  | nothing_left
  | too_many_corners
  | needs_reason
  | no_spillover
  | already_answered
  | too_many_reversals

pub fn Warning.current(self) -> read Version { @versions[@versions.size - 1] }

pub fn Warning.is_canceled(self) -> Bool {
  claim result == any version in @versions { version.action is :cancellation }

  @current().action is :cancellation
}

pub fn Warning.is_live(self, now: Moment) -> Bool {
  claim result
    == (@versions.all(version => version.action is not :cancellation)
      and now < @versions[@versions.size - 1].extent.expires)

  not @is_canceled() and now < @current().extent.expires
}
