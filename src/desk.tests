// Helpers for scenes, which run the real server on a simulated network, disk and clock.
import json
import server/scenarios { Reply, TestClient, as_user }
import ./geometry { Line, Point, Polygon }
import ./main
import ./shapes { box, clock_in, span }

const admin_token = "a-long-token-for-the-administrator"

pub fn with_server(scene: fn()) { with_files([], scene) }

pub fn with_files(files: [(Str, [u8])], scene: fn()) {
  scenarios.run(main.main, settings: ["ADMIN_TOKENS=root:{admin_token}"], files: files, scene)
}

pub fn admin() -> TestClient {
  as_user("root").with_header("authorization", "Bearer {admin_token}")
}

pub fn with_key(client: TestClient, key: Str) -> TestClient {
  client.with_header("idempotency-key", key)
}

pub fn add_office(code: Str) -> Reply {
  admin().post("/offices", json.object().put("code", code).put("name", "Office {code}").finish())
}

pub fn add_forecaster(name: Str, office: Str) -> Reply {
  user = json.object().put("name", name).put("role", "forecaster").put("office", office)
  admin().post("/users", user.finish())
}

pub fn forecaster(name: Str, office: Str) -> TestClient {
  as_user(name).with_login(add_forecaster(name, office))
}

pub fn reader(name: Str) -> TestClient {
  user = json.object().put("name", name).put("role", "reader")
  as_user(name).with_login(admin().post("/users", user.finish()))
}

pub fn assign_zone(code: Str, office: Str, outline: Polygon) -> Reply {
  zone = json.object().put("office", office).put("outline", outline.corners)
  admin().put("/zones/{code}", zone.finish())
}

// Wes, Eve and Nora are forecasters at WEST, EAST and NORTH, and Rae is a reader.
pub data Staff { wes: TestClient, eve: TestClient, nora: TestClient, rae: TestClient }

fn set_up(zones: [(Str, Str, Polygon)]) -> Staff {
  for code in ["WEST", "EAST", "NORTH"] { expect add_office(code).status() == 201 }
  for (code, office, outline) in zones { expect assign_zone(code, office, outline).status() == 201 }
  Staff {
    wes: forecaster("Wes", "WEST"),
    eve: forecaster("Eve", "EAST"),
    nora: forecaster("Nora", "NORTH"),
    rae: reader("Rae"),
  }
}

// Sets up this map. The rest of it is in no zone.
//
//     20 +-------------+
//        |    NORTH    |
//     10 +------+------+
//        | WEST | EAST |
//      0 +------+------+
//        0      10     20
pub fn set_up_desk() -> Staff {
  set_up([
    ("W1", "WEST", box(0, 0, 10, 10)),
    ("E1", "EAST", box(10, 0, 20, 10)),
    ("N1", "NORTH", box(0, 10, 20, 20)),
  ])
}

// Sets up a map with room for cuts, on which EAST has two zones and NORTH has none.
//
//    100 +------+------+------+
//        |  W1  |  E1  |  E2  |
//      0 +------+------+------+
//        0     100    200    300
pub fn set_up_row() -> Staff {
  set_up([
    ("W1", "WEST", span(0, 100)),
    ("E1", "EAST", span(100, 200)),
    ("E2", "EAST", span(200, 300)),
  ])
}

pub fn issue(client: TestClient, outline: Polygon, expires: Moment) -> Reply {
  new = json.object().put("hazard", "Tornado").put("outline", outline.corners)
  client.post("/warnings", new.put("expires", expires).finish())
}

pub data Change is json.Json {
  based_on: Int,
  outline: List<Point>?,
  cut: Line? = none,
  expires: Moment?,
  reason: Text?,
}

pub fn change(based_on: Int, outline: Polygon? = none, expires: Moment? = none) -> Change {
  Change { based_on, outline: outline?.corners, expires, reason: "The storm has turned." }
}

pub fn cut(based_on: Int, line: Line) -> Change {
  Change { based_on, outline: none, cut: line, expires: none, reason: none }
}

pub fn revise(client: TestClient, id: Str, action: Str, sent: Change) -> Reply {
  client.post("/warnings/{id}/{action}", json.encode(sent))
}

pub const a_reason = "We looked at the radar."

data Answer is json.Json { based_on: Int, zones: List<Text>?, reason: Text? }

// `verb` is "accept", "decline" or "withdraw", and `zones` has codes with spaces between them.
pub fn answer(
  client: TestClient,
  id: Str,
  verb: Str,
  based_on: Int,
  zones: Str? = none,
  reason: Str? = none,
) -> Reply {
  codes = zones.map(text => text.words().map(code => copy code))
  client.post("/warnings/{id}/{verb}", json.encode(Answer { based_on, zones: codes, reason }))
}

// Returns a warning's answers, as in ["accepted E1 E2"].
pub fn answers_of(client: TestClient, id: Str) -> List<Text> {
  history = client.get("/warnings/{id}/history")
  List.filled_by(history.int_at("answers.size"), i => {
    "{history.text_at("answers.{i}.verdict")} {codes_at(history, "answers.{i}.zones")}"
  })
}

// Returns a warning's spillovers, as in ["EAST pending"].
pub fn spillovers_of(reply: Reply) -> List<Text> {
  List.filled_by(reply.int_at("spillovers.size"), i => {
    "{reply.text_at("spillovers.{i}.office")} {reply.text_at("spillovers.{i}.status")}"
  })
}

// Returns the zones that are waiting for this forecaster, as in ["E1 E2"], for each warning.
pub fn waiting(client: TestClient) -> List<Text> {
  reply = client.get("/spillovers")
  List.filled_by(reply.int_at("warnings.size"), i => codes_at(reply, "warnings.{i}.waiting"))
}

data ListedZone { code: Text, status: Text, asked_in: Int?, until: Text? }
data ZoneList is json.Json { zones: List<ListedZone> }

// Returns a warning's zone list, as in ["E1 pending 2", "W1 home 10:00"], where 2 is `asked_in`.
pub fn zones_of(client: TestClient, id: Str) -> List<Text> {
  listed = json.try_decode<ZoneList>(client.get("/warnings/{id}/zones").body) else panic("no list")
  listed.zones.map(zone => {
    asked_in = zone.asked_in.map(number => " {number}") else ""
    until = zone.until.map(moment => " {clock_in(moment)}") else ""
    "{zone.code} {zone.status}{asked_in}{until}"
  })
}

fn codes_at(reply: Reply, path: Str) -> Text {
  List.filled_by(reply.int_at("{path}.size"), i => reply.text_at("{path}.{i}")).join(" ")
}

// Returns when each warning that covers the point ends there, as in ["09:30", "10:00"].
pub fn covered_until(client: TestClient, x: Int, y: Int) -> List<Text> {
  reply = client.get("/coverage?x={x}&y={y}")
  List.filled_by(reply.int_at("warnings.size"), i => clock_in(reply.text_at("warnings.{i}.until")))
}

// Returns the status and the error's code, as in "409 code_taken".
pub fn refusal(reply: Reply) -> Text { "{reply.status()} {reply.text_at("error")}" }
