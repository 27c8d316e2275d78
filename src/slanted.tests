// Compares the server with a plain model on a map whose zones and warnings have edges at any angle.
// The model in model.tests has only upright boxes, so it can't add a sliver or ask about a border.
import json
import random
import server/scenarios { TestClient }
import ./desk {
  add_office, assign_zone, change, covered_until, forecaster, issue, respond, revise, spillovers_of,
  with_server,
}
import ./geometry { Point, Polygon }
import ./plain_geometry { has, has_all_shared, overlap, random_shape }
import ./shapes { at, polygon }

const map_size = 13

// EAST has two zones, and one is a strip that a warning can cross with no corner inside it. Some of
// the map is in no zone.
const zones: List<(Text, Polygon)> = [
  ("WEST", polygon([(0, 0), (4, 0), (6, 9), (0, 7)])),
  ("EAST", polygon([(4, 0), (5, 0), (7, 9), (6, 9)])),
  ("EAST", polygon([(8, 0), (12, 0), (12, 7), (9, 5)])),
  ("NORTH", polygon([(0, 7), (12, 11), (3, 12)])),
]

const neighbors: List<Text> = ["EAST", "NORTH"]

data Drawing { outline: Polygon, ends: Int }  // `ends` is in minutes after 09:00.

fn Drawing.ends_at(self, x: Int, y: Int) -> Int {
  if has(@outline, x, y) { @ends } else { 0 }
}

fn Drawing.expires(self) -> Moment { at("09:00") + 1m * @ends }

data Standing { status: Text, asked_in: Int }

type Model {
  drawings: List<Drawing> = [],
  standings: Map<Text, Standing> = Map(),
  granted: Map<(Text, Int, Int), Int> = Map(),  // until when an office has allowed a point
}

fn Model.latest(self) -> Drawing { @drawings[@drawings.size - 1] }

fn Model.adds_time(self, next: Drawing) -> Bool {
  @drawings.last() is some(was) and next.ends > was.ends
}

fn Model.adds_ground(self, next: Drawing, within: Polygon) -> Bool {
  @drawings.last() is some(was) and not has_all_shared(was.outline, next.outline, within)
}

// Returns the neighbors that this asks.
fn Model.redraw(edit self, next: Drawing) -> List<Text> {
  var asked = List<Text>()
  for office in neighbors {
    reached = zones.filter(((owner, zone)) => owner == office and overlap(next.outline, zone))
    if reached.is_empty() {
      _ = @standings.swap_remove(office)
    } else if @drawings.is_empty()
        or @adds_time(next)
        or reached.any(((_, zone)) => @adds_ground(next, zone)) {
      @standings[office] = Standing { status: "pending", asked_in: @drawings.size + 1 }
      asked.push(office)
    }
  }

  for key in @granted.keys() {
    @granted[key] = min(@granted[key], next.ends_at(key.1, key.2))
  }

  @drawings.push(next)
  asked
}

// Returns whether the server should allow it.
fn Model.respond(edit self, office: Text, accepts: Bool, seen: Int) -> Bool {
  edit standing = @standings.get(office) else return false
  if standing.status != "pending" or seen < standing.asked_in { return false }
  standing.status = if accepts { "accepted" } else { "declined" }
  if not accepts { return true }
  for x in 0..map_size {
    for y in 0..map_size {
      ends = @drawings[seen - 1..].map(drawing => drawing.ends_at(x, y))
      @granted[(office, x, y)] = ends.min() else panic("it saw some version")
    }
  }

  true
}

fn Model.covered_until(self, x: Int, y: Int) -> List<Text> {
  owners = zones.filter(((_, zone)) => has(zone, x, y)).map(((office, _)) => office)
  allowed = owners.map(office => {
    if office == "WEST" { @latest().ends_at(x, y) } else { @granted.get((office, x, y)) else 0 }
  })

  ends = allowed.max() else @latest().ends_at(x, y)
  if ends == 0 { [] } else { [copy "{at("09:00") + 1m * ends}"[11..16]] }
}

// Usually moves one corner by one step, which adds or gives up a sliver.
fn redrawn(edit rng: random.Rng, was: Drawing) -> Drawing {
  match rng.below(10) {
    0 => Drawing { ..was, outline: random_shape(edit rng, map_size) }
    1 => Drawing { ..was, ends: was.ends + 5 * (rng.below(3) - 1) }
    else => {
      var corners = copy was.outline.corners
      edit moved = corners[rng.below(corners.size)]
      moved = Point {
        x: (moved.x + rng.below(3) - 1).clamp(0, map_size - 1),
        y: (moved.y + rng.below(3) - 1).clamp(0, map_size - 1),
      }

      Drawing { ..was, outline: Polygon.from_points(corners) else was.outline }
    }
  }
}

fn revise_both(edit model: Model, next: Drawing, wes: TestClient, id: Str) {
  version = model.drawings.size
  (adds_ground, adds_time) = (model.adds_ground(next, next.outline), model.adds_time(next))
  (right, wrong) = if adds_ground or adds_time {
    ("extend", "update")
  } else {
    ("update", "extend")
  }

  sent = change(version, next.outline, next.expires())
  expect revise(wes, id, wrong, sent).status() == 409
  expect revise(wes, id, right, sent).status() == 200

  asked = model.redraw(next)
  history = wes.get("/warnings/{id}/history")
  expect history.json_at("versions.{version}.adds_ground") == "{adds_ground}"
  expect history.json_at("versions.{version}.adds_time") == "{adds_time}"
  expect history.json_at("versions.{version}.asks") == json.encode(asked)
}

test "the server agrees with the model of a slanted map after every step" with scenarios {
  set_time_limit(120s)
  var rng = random.new(each(0..20))
  with_server(() => {
    for office in ["WEST", "EAST", "NORTH"] { _ = add_office(office) }
    for i, (office, zone) in zones { expect assign_zone("Z{i}", office, zone).status() == 201 }
    wes = forecaster("Wes", "WEST")
    clients = neighbors.map(office => forecaster(office, office))

    first = Drawing { outline: random_shape(edit rng, map_size), ends: 300 }
    id = issue(wes, first.outline, first.expires()).text_at("id")
    var model = Model {}
    _ = model.redraw(first)
    for _ in 0..30 {
      if rng.below(2) == 0 {
        revise_both(edit model, redrawn(edit rng, model.latest()), wes, id)
      } else {
        (who, accepts, seen) = (rng.below(2), rng.below(4) > 0, model.drawings.size - rng.below(2))
        reply = respond(clients[who], id, if accepts { "accept" } else { "decline" }, seen)
        expect (reply.status() == 200) == model.respond(neighbors[who], accepts, seen)
      }

      expect spillovers_of(wes.get("/warnings/{id}"))
        == model.standings.map((office, standing) => "{office} {standing.status}").sorted()
      for who, office in neighbors {
        is_waiting = model.standings.get(office)?.status == "pending"
        expect clients[who].get("/spillovers").contains(id) == is_waiting
      }

      // One row of the map each time keeps this quick.
      y = rng.below(map_size)
      for x in 0..map_size { expect covered_until(wes, x, y) == model.covered_until(x, y) }
    }
  })
}
