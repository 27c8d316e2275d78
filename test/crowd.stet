// Helpers for scripts that fill the built server's memory. A scene can't do that, since it has no
// memory limit.
import error
import exec
import json
import tasks
import web
import ./driver { add_office, admin, check, forecaster, Point, start }

// How many requests are under way at once.
pub const at_once = 8

pub fn start_with(memory: Str, folder: Str, log: exec.Stdio = :default) -> exec.Child {
  env = [
    exec.Variable { name: "STET_MEMORY", value: memory },
    exec.Variable { name: "DATA", value: folder },
  ]

  start(env, log)
}

pub fn stop(server: exec.Child) {
  check(exec.stop(server, :term, 30s) is :exited(0), "a clean stop")
}

pub fn box(west: Int, east: Int) -> List<Point> {
  [(west, 0), (east, 0), (east, 100), (west, 100)].map(((x, y)) => Point { x, y })
}

// It has 64 corners, and the first is at (x, 0).
pub fn arc(x: Int) -> List<Point> {
  List.filled_by(64, n => Point { x: x + 10 * n, y: 10 * n * n })
}

pub fn assign_box(code: Str, office: Int, west: Int, east: Int) {
  sent = json.object().put("office", "O{office}").put("outline", box(west, east))
  _ = admin().request("/zones/{code}", web.Request { method: "PUT", body: :json(sent.finish()) })
}

// Office n gets the zone Zn, from x 100n to 100 past that. Returns a forecaster of each.
pub fn set_up_row(count: Int) -> List<web.Client> {
  List.filled_by(count, office => {
    add_office(office)
    assign_box("Z{office}", office, 100 * office, 100 * office + 100)
    forecaster(office)
  })
}

// `body` is empty if the request was refused.
pub data Reply { status: Int, body: Text }

fn call(api: web.Client, path: Url, request: web.Request) -> Reply {
  response = api.request(path, request) catch error.Error(e) {
    if e.source is not :peer { fail e }
    return Reply { status: e.code.to_int() else panic("it has a status"), body: "" }
  }

  Reply { status: response.status, body: response.full_body().utf8_lossy() }
}

pub fn send(api: web.Client, path: Url, body: Str) -> Reply {
  call(api, path, web.Request { method: "POST", body: :json(body) })
}

pub fn with_key(api: web.Client, key: Str) -> web.Client {
  web.Client { ..api, headers: [("idempotency-key", key)] }
}

pub fn ask(api: web.Client, path: Url) -> Reply {
  call(api, path, web.Request { max_body: 1 << 30 })
}

pub fn Reply.id(self) -> Text { json.parse(@body).at("id").text() }

// Counts the warnings in a reply from /coverage or /spillovers.
pub fn Reply.count(self) -> Int {
  expect_status(self, 200, "a read")
  json.parse(@body).at("warnings").items().count()
}

pub fn expect_status(reply: Reply, status: Int, what: Literal) {
  if reply.status != status { panic("wrong: {what} got {reply.status}") }
}

pub fn try_issue(api: web.Client, outline: [Point], lasts: Duration = 24h) -> Reply {
  new = json.object().put("hazard", "Tornado").put("outline", outline)
  send(api, "/warnings", new.put("expires", Clock.now() + lasts).finish())
}

pub fn try_extend(api: web.Client, id: Str, based_on: Int) -> Reply {
  later = json.object().put("based_on", based_on).put("expires", Clock.now() + 24h + 1m * based_on)
  send(api, "/warnings/{id}/extend", later.put("reason", "It has stalled").finish())
}

pub fn based_on(version: Int) -> Text {
  json.object().put("based_on", version).put("reason", "It has passed").finish()
}

pub fn about_zone(version: Int, code: Str) -> Text {
  json.object().put("based_on", version).put("zones", [code]).put("reason", "Radar").finish()
}

// Issues warnings until there's no room for another, and returns their ids.
pub fn flood(api: web.Client, outline: [Point], lasts: Duration = 24h) -> List<Text> {
  lists = tasks.map([0; at_once], _ => {
    var ids = List<Text>()
    while ids.size < 100_000 {
      began = Clock.now()
      reply = try_issue(api, outline, lasts)
      if reply.status == 507 { return ids }

      // It expired on the way.
      if reply.status == 400 and Clock.now() >= began + lasts { continue }
      expect_status(reply, 201, "an issue")
      ids.push(reply.id())
    }

    panic("the memory never filled")
  })

  lists.flat_map(ids => copy ids).sorted()
}

// Fills the desk with warnings that have expired, west of every zone. Each round ends with some
// that are live, and the room that's kept for those comes free when they expire.
pub fn fill_with_expired(api: web.Client) {
  lasts = 300ms
  while flood(api, box(-50, -10), lasts).size > 2 * at_once { _ = tasks.sleep(lasts) }
}
