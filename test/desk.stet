// The offices, zones, warnings and request bodies that scripts use.
import json { Json }
import web
import ./driver { Reply, admin, ask, check, client, expect_status, send }

// ## Outlines

pub data Point is Json { x: Int, y: Int }

pub fn box(west: Int, east: Int) -> List<Point> {
  [(west, 0), (east, 0), (east, 100), (west, 100)].map(((x, y)) => Point { x, y })
}

// It has 64 corners, and the first is at (x, 0).
pub fn arc(x: Int) -> List<Point> {
  List.filled_by(64, n => Point { x: x + 10 * n, y: 10 * n * n })
}

// A bowl with 64 corners, the most there can be, whose lowest is at (x, y).
pub fn bowl(x: Int, y: Int, scale: Int) -> List<Point> {
  List.filled_by(64, i => Point { x: x + (i - 32) * scale, y: y + (i - 32) * (i - 32) * scale })
}

// ## Offices and zones

pub fn add_office(office: Int) {
  new = json.object().put("code", "O{office}").put("name", "Office")
  expect_status(send(admin(), "/offices", new.finish()), 201, "adding an office")
}

pub fn forecaster(office: Int) -> web.Client {
  user = json.object().put("name", "F{office}").put("role", "forecaster").put("office", "O{office}")
  added = send(admin(), "/users", user.finish())
  expect_status(added, 201, "adding a forecaster")
  client(json.parse(added.body).at("token").text())
}

// It's as long as a code can be.
pub fn zone_code(zone: Int) -> Text { "Z{zone.zero_pad(31)}" }

pub fn assign_zone(code: Str, office: Int, outline: [Point]) -> Reply {
  sent = json.object().put("office", "O{office}").put("outline", outline)
  send(admin(), "/zones/{code}", sent.finish(), method: "PUT")
}

pub fn assign_box(code: Str, office: Int, west: Int, east: Int) {
  check(assign_zone(code, office, box(west, east)).status is 200 | 201, "assigning a box")
}

// Office n gets the zone Zn, from x 100n to 100 past that. Returns a forecaster of each.
pub fn set_up_row(count: Int) -> List<web.Client> {
  List.filled_by(count, office => {
    add_office(office)
    assign_box("Z{office}", office, 100 * office, 100 * office + 100)
    forecaster(office)
  })
}

// On the other map that scripts use, each zone is a bowl in a cell that's 100 wide and 2,000 high.
fn cell_bottom(zone: Int) -> Point { Point { x: zone % 100 * 100, y: zone / 100 * 2_000 } }

pub fn cell_bowl(zone: Int) -> List<Point> { bowl(cell_bottom(zone).x, cell_bottom(zone).y, 1) }

pub fn assign_cell(zone: Int, office: Int) {
  assigned = assign_zone(zone_code(zone), office, cell_bowl(zone))
  check(assigned.status is 200 | 201, "assigning a cell")
}

// The path that asks what covers a point in that zone.
pub fn cell_coverage(zone: Int) -> Url {
  "/coverage?x={cell_bottom(zone).x}&y={cell_bottom(zone).y}"
}

pub fn over_every_cell() -> List<Point> { bowl(0, -1_000_000, 10_000) }

// ## Warnings

pub fn issue(api: web.Client, outline: [Point], lasts: Duration = 24h) -> Reply {
  new = json.object().put("hazard", "Tornado").put("outline", outline)
  send(api, "/warnings", new.put("expires", Clock.now() + lasts).finish())
}

// Revises, cancels or answers a warning, and expects that to work.
pub fn change(api: web.Client, id: Str, verb: Literal, body: Str) {
  expect_status(send(api, "/warnings/{id}/{verb}", body), 200, verb)
}

pub fn add_time(api: web.Client, id: Str, version: Int) {
  later = json.object().put("based_on", version).put("expires", Clock.now() + 24h + 1m * version)
  change(api, id, "extend", later.put("reason", "It has stalled").finish())
}

// Adds time to a new warning until it has `version_count` versions. Each of the `accepting` accepts
// every version but the last, with the longest reason.
pub fn build_history(api: web.Client, id: Str, version_count: Int, accepting: [web.Client] = []) {
  for version in 1..version_count {
    for neighbor in accepting {
      change(neighbor, id, "accept", based_on(version, longest_reason))
    }

    add_time(api, id, version)
  }
}

// Returns how many zones in a warning's list have an `until`.
pub fn count_warned(api: web.Client, id: Str) -> Int {
  listed = ask(api, "/warnings/{id}/zones")
  expect_status(listed, 200, "the zone list")
  zones = json.parse(listed.body)
  zones.at("zones").items().filter(zone => zone.at("until").opt_text() is not none).size
}

// ## Bodies

pub const longest_reason: Text = "🌪".repeat(500)

// The body of a cancellation, or of an answer about the pending zones.
pub fn based_on(version: Int, reason: Str? = "It has passed") -> Text {
  var sent = json.object().put("based_on", version)
  if reason is some(why) { sent = sent.put("reason", why) }
  sent.finish()
}

// The body of an answer that names its zones.
pub fn about_zones(version: Int, codes: [Text], reason: Str = "Radar") -> Text {
  json.object().put("based_on", version).put("zones", codes).put("reason", reason).finish()
}

// The same for the cells from `first` up to `end`, with the longest reason.
pub fn about_cells(version: Int, first: Int, end: Int) -> Text {
  about_zones(version, List.filled_by(end - first, i => zone_code(first + i)), longest_reason)
}

// The body of an update or an extension, with the longest reason.
pub fn revision(version: Int, outline: [Point]) -> Text {
  sent = json.object().put("based_on", version).put("outline", outline)
  sent.put("reason", longest_reason).finish()
}

// The body of a cut that keeps what's east of about `x`, by a slanted line as long as the map.
pub fn cut(version: Int, x: Int) -> Text {
  (from, to) = (Point { x, y: 100_000_000 }, Point { x: x - 7, y: -100_000_000 })
  line = json.object().put("from", from).put("to", to)
  sent = json.object().put("based_on", version).object("cut", line)
  sent.put("reason", longest_reason).finish()
}
