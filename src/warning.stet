// A warning and its history. Nothing here touches the store, the clock or the network.
import server/store
import ./geometry { Point, Polygon }
import ./names { Name }

// Ground and time. It ends at the instant that it expires.
pub data Extent { outline: Polygon, expires: Moment }

pub fn Extent.contains(self, other: Extent) -> Bool {
  claim result
    == (other.expires <= @expires and every point: Point {
      if other.outline.covers(point) { @outline.covers(point) }
    })

  other.expires <= @expires and @outline.contains(other.outline)
}

// Which forecaster did something, and when. It outlasts the forecaster's account.
pub data Signature { user_id: Text, name: Text, office: Text, at: Moment }

pub type Reason = Text
  where not it.is_blank() and it.char_count() <= 500, "must have 1 to 500 characters"

pub type Action = issue | update | cancellation

pub data Version { action: Action, extent: Extent, reason: Reason?, signed: Signature }

// Each change saves the whole history again, so it needs some limit.
pub const max_versions = 500

// Versions are numbered from 1.
pub type Warning {
  pub readonly office: Text,
  pub readonly hazard: Name,
  pub readonly versions: List<Version>,
} where versions.size >= 1
  // Only the warning's own office has ever revised it.
  claim every version in @versions { version.signed.office == @office }
  // No version adds ground or time to the one before.
  claim every at in 1..@versions.size { @versions[at - 1].extent.contains(@versions[at].extent) }

pub Warning is store.Row

pub type Refusal =
  | expires_in_past
  | other_office
  | not_live
  | stale_version
  | too_many_versions
  | adds_ground
  | adds_time

// Who is revising a warning, and why. `based_on` is the version that they were looking at, so that
// they can't undo a colleague's change without having seen it.
pub data Revision { based_on: Int, reason: Reason?, signed: Signature }

pub fn issue(hazard: Name, extent: Extent, signed: Signature) -> Warning {
  if extent.expires <= signed.at { fail Refusal.expires_in_past }
  first = Version { action: :issue, extent, reason: none, signed }
  Warning { office: signed.office, hazard, versions: [first] }
}

pub fn Warning.current(self) -> read Version { @versions[@versions.size - 1] }

pub fn Warning.is_canceled(self) -> Bool { @current().action is :cancellation }

pub fn Warning.is_live(self, now: Moment) -> Bool {
  not @is_canceled() and now < @current().extent.expires
}

fn Warning.check_revision(self, revision: Revision) {
  if revision.signed.office != @office { fail Refusal.other_office }
  if not @is_live(revision.signed.at) { fail Refusal.not_live }
  if revision.based_on != @versions.size { fail Refusal.stale_version }
}

pub fn Warning.update(edit self, revision: Revision, extent: Extent) {
  @check_revision(revision)
  if extent.expires <= revision.signed.at { fail Refusal.expires_in_past }
  if @versions.size >= max_versions { fail Refusal.too_many_versions }
  if not @current().extent.outline.contains(extent.outline) { fail Refusal.adds_ground }
  if extent.expires > @current().extent.expires { fail Refusal.adds_time }
  @versions.push(Version {
    action: :update,
    extent,
    reason: revision.reason,
    signed: revision.signed,
  })
}

pub fn Warning.cancel(edit self, revision: Revision) {
  @check_revision(revision)
  extent = Extent { outline: @current().extent.outline, expires: revision.signed.at }
  @versions.push(Version {
    action: :cancellation,
    extent,
    reason: revision.reason,
    signed: revision.signed,
  })
}

// Returns when this warning ends at a point, or none if it doesn't cover that point. `owners` are
// the offices whose zones have the point: none in unzoned ground, and several only on a border.
pub fn Warning.covered_until(self, point: Point, owners: [Text]) -> Moment? {
  extent = @current().extent
  if @is_canceled() or not extent.outline.covers(point) { return none }
  if owners.is_empty() or owners.has(@office) { extent.expires } else { none }
}
