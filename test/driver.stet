// Helpers for scripts that run the built server. A script starts in an empty folder, with the
// program's path in PROGRAM, a free port in PORT, and its address in URL.
import error
import exec
import json { Json }
import settings
import web

const admin_token = "a-long-token-for-the-administrator"

pub data Point is Json { x: Int, y: Int }

pub fn check(holds: Bool, what: Literal) {
  if not holds { panic("wrong: {what}") }
}

// Returns whether the server refuses this request with that status.
pub fn is_refused(
  status: Int,
  request: fn() fails error.Error | json.Error | settings.Invalid,
) -> Bool {
  request() catch error.Error(e) { return e.source is :peer and e.code == "{status}" }
  false
}

// Calls `step` with each number below `count`, and prints how long that took.
pub fn timed<E>(what: Str, count: Int, step: fn(Int) fails E) {
  began = Clock.monotonic()
  for i in 0..count { step(i) }
  Console.print("{what}: {(Clock.monotonic() - began) / count} each")
}

// Starts the server, and waits until it says that it's ready.
pub fn start(extra_env: [exec.Variable] = [], log: exec.Stdio = :default) -> exec.Child {
  program = settings.program("PROGRAM") else panic("PROGRAM isn't set")
  options = exec.Start {
    output: :pipe,
    error: log,
    env: [exec.Variable { name: "ADMIN_TOKENS", value: "root:{admin_token}" }] + extra_env,
    overrides: exec.any_environment(),
  }

  :started(server) = exec.start(program, options) else panic("the server didn't start")
  if Exec.stream(server, :output)?.next() is none { panic("the server didn't start") }
  server
}

fn client(token: Str) -> web.Client {
  url = settings.url("URL") else panic("URL isn't set")
  web.Client { site: web.site(url), auth: web.bearer_from_secret(copy token, url) }
}

pub fn admin() -> web.Client { client(admin_token) }

pub fn post(api: web.Client, path: Url, body: Str) -> json.Tree {
  api.post_json<json.Tree>(path, body)
}

pub fn add_office(office: Int) {
  _ = post(
    admin(),
    "/offices",
    json.object().put("code", "O{office}").put("name", "Office").finish(),
  )
}

pub fn forecaster(office: Int) -> web.Client {
  user = json.object().put("name", "F{office}").put("role", "forecaster").put("office", "O{office}")
  client(post(admin(), "/users", user.finish()).at("token").text())
}

// A bowl with 64 corners, the most there can be, whose lowest is at (x, y).
pub fn bowl(x: Int, y: Int, scale: Int) -> List<Point> {
  List.filled_by(64, i => Point { x: x + (i - 32) * scale, y: y + (i - 32) * (i - 32) * scale })
}

// Each zone has a cell that's 100 wide and 2,000 high.
fn zone_bottom(zone: Int) -> Point { Point { x: zone % 100 * 100, y: zone / 100 * 2_000 } }

// It's as long as a code can be.
pub fn zone_code(zone: Int) -> Text { "Z{zone.zero_pad(31)}" }

pub fn assign_zone(zone: Int, office: Int) {
  outline = bowl(zone_bottom(zone).x, zone_bottom(zone).y, 1)
  sent = json.object().put("office", "O{office}").put("outline", outline)
  _ = admin()
    .request("/zones/{zone_code(zone)}", web.Request { method: "PUT", body: :json(sent.finish()) })
}

// Returns the new warning's id.
pub fn issue(api: web.Client, outline: [Point]) -> Text {
  new = json.object().put("hazard", "Blizzard").put("outline", outline)
  post(api, "/warnings", new.put("expires", Clock.now() + 1h).finish()).at("id").text()
}

// The body of an update or an extension, with the longest reason there can be.
pub fn revision(based_on: Int, outline: [Point]) -> Text {
  sent = json.object().put("based_on", based_on).put("outline", outline)
  sent.put("reason", "🌪".repeat(500)).finish()
}

// The body of a cut that keeps what's east of about `x`, by a slanted line as long as the map.
pub fn cut(based_on: Int, x: Int) -> Text {
  (from, to) = (Point { x, y: 100_000_000 }, Point { x: x - 7, y: -100_000_000 })
  line = json.object().put("from", from).put("to", to)
  sent = json.object().put("based_on", based_on).object("cut", line)
  sent.put("reason", "🌪".repeat(500)).finish()
}

// The body of an answer about the zones from `first` up to `end`, with the longest reason.
pub fn answer(based_on: Int, first: Int, end: Int) -> Text {
  codes = List.filled_by(end - first, i => zone_code(first + i))
  sent = json.object().put("based_on", based_on).put("zones", codes)
  sent.put("reason", "🌪".repeat(500)).finish()
}

// Returns how many zones in a warning's list have an `until`.
pub fn count_warned(api: web.Client, id: Str) -> Int {
  listed = api.get_json<json.Tree>("/warnings/{id}/zones").at("zones")
  listed.items().filter(zone => zone.at("until").opt_text() is not none).size
}

pub fn count_covering(api: web.Client, zone: Int) -> Int {
  point = zone_bottom(zone)
  api.get_json<json.Tree>("/coverage?x={point.x}&y={point.y}").at("warnings").items().count()
}
