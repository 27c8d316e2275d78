// A warning and its history. Nothing here touches the store, the clock or the network.
import server/store
import ./geometry { Point, Polygon }
import ./names { Name }

// Ground and time. It ends at the instant that it expires.
pub data Extent { outline: Polygon, expires: Moment }

// Which forecaster did something, and when. It outlasts the forecaster's account.
pub data Signature { user_id: Text, name: Text, office: Text, at: Moment }

pub type Action = issue

pub data Version { action: Action, extent: Extent, signed: Signature }

// Versions are numbered from 1.
pub type Warning {
  pub readonly office: Text,
  pub readonly hazard: Name,
  pub readonly versions: List<Version>,
} where versions.size >= 1

pub Warning is store.Row

pub type Refusal = expires_in_past

pub fn issue(hazard: Name, extent: Extent, signed: Signature) -> Warning {
  if extent.expires <= signed.at { fail Refusal.expires_in_past }
  Warning { office: signed.office, hazard, versions: [Version { action: :issue, extent, signed }] }
}

pub fn Warning.current(self) -> read Version { @versions[@versions.size - 1] }

pub fn Warning.is_live(self, now: Moment) -> Bool { now < @current().extent.expires }

// Returns when this warning ends at a point, or none if it doesn't cover that point. `owners` are
// the offices whose zones have the point: none in unzoned ground, and several only on a border.
pub fn Warning.covered_until(self, point: Point, owners: [Text]) -> Moment? {
  extent = @current().extent
  if not extent.outline.covers(point) { return none }
  if owners.is_empty() or owners.has(@office) { extent.expires } else { none }
}
