// Compares the server with a plain model on a map whose zones and warnings have edges at any angle.
// The model in model.tests has only upright boxes, so it can't add a sliver or ask about a border.
import json
import random
import server/scenarios { TestClient }
import ./desk {
  a_reason, add_office, answer, assign_zone, change, covered_until, cut, forecaster, issue, refusal,
  revise, spillovers_of, waiting, with_server, zones_of,
}
import ./geometry { Point, Polygon }
import ./plain_geometry { has, has_all_shared, overlap, random_shape, share_inside }
import ./shapes { at, clock_in, line, polygon }

const map_size = 13

// EAST has two zones, and one is a strip that a warning can cross with no corner inside it. Some of
// the map is in no zone.
const zones: List<(Text, Polygon)> = [
  ("WEST", polygon([(0, 0), (4, 0), (6, 9), (0, 7)])),
  ("EAST", polygon([(4, 0), (5, 0), (7, 9), (6, 9)])),
  ("EAST", polygon([(8, 0), (12, 0), (12, 7), (9, 5)])),
  ("NORTH", polygon([(0, 7), (12, 11), (3, 12)])),
]

const neighbors: List<Text> = ["EAST", "NORTH"]

data Drawing { outline: Polygon, ends: Int }  // `ends` is in minutes after 09:00.

fn Drawing.ends_at(self, x: Int, y: Int) -> Int {
  if has(@outline, x, y) { @ends } else { 0 }
}

fn Drawing.expires(self) -> Moment { at("09:00") + 1m * @ends }

data Standing { status: Text, asked_in: Int }

type Model {
  drawings: List<Drawing> = [],
  kept: Map<Int, List<Drawing>> = Map(),       // what a zone has accepted, and each drawing since
  standings: Map<Int, Standing> = Map(),       // by the zone's position in `zones`
  granted: Map<(Int, Int, Int), Int> = Map(),  // until when a zone has allowed a point
}

fn Model.latest(self) -> Drawing { @drawings[@drawings.size - 1] }

fn Model.adds_time(self, next: Drawing) -> Bool {
  @drawings.last() is some(was) and next.ends > was.ends
}

fn Model.adds_ground(self, next: Drawing, within: Polygon) -> Bool {
  @drawings.last() is some(was) and not has_all_shared(was.outline, next.outline, within)
}

// Returns the neighbors that this asks.
fn Model.redraw(edit self, next: Drawing) -> List<Text> {
  var asked = List<Text>()
  for i, (office, zone) in zones {
    if office == "WEST" or not overlap(next.outline, zone) {
      _ = @standings.swap_remove(i)
    } else if @drawings.is_empty() or @adds_time(next) or @adds_ground(next, zone) {
      @standings[i] = Standing { status: "pending", asked_in: @drawings.size + 1 }
      asked.push_unique(office)
    }
  }

  for key in @granted.keys() {
    @granted[key] = min(@granted[key], next.ends_at(key.1, key.2))
  }

  for i in @kept.keys() { @kept[i].push(next) }
  @drawings.push(next)
  asked
}

fn Model.zones_of(self, office: Text) -> List<Int> {
  @standings.keys().filter(i => zones[i].0 == office).sorted()
}

fn Model.pending(self, office: Text) -> List<Int> {
  @zones_of(office).filter(i => @standings[i].status == "pending")
}

// As in "EAST mixed 3", where the number is its `asked_in`.
fn Model.spillover(self, office: Text) -> Text? {
  own = @zones_of(office).map(i => @standings[i])
  asked_in = try own.map(standing => standing.asked_in).max()
  status = if not @pending(office).is_empty() {
    "pending"
  } else if own.all(standing => standing.status == own[0].status) {
    own[0].status
  } else {
    "mixed"
  }

  "{office} {status} {asked_in}"
}

// Returns whether the server should allow it.
fn Model.respond(edit self, office: Text, verb: Str, seen: Int, named: List<Int>?) -> Bool {
  answered = named else @pending(office)
  (takes, becomes) = match verb {
    "accept" => ("pending declined withdrawn", "accepted")
    "decline" => ("pending", "declined")
    else => ("pending accepted declined", "withdrawn")
  }

  if verb == "withdraw" and named is none { return false }
  if answered.is_empty() or not answered.all(i => @zones_of(office).has(i)) { return false }
  if not answered.all(i => takes.contains(@standings[i].status)) { return false }
  if answered.any(i => seen < @standings[i].asked_in) { return false }
  for i in answered {
    @standings[i].status = copy becomes
    if verb == "accept" { @grant(i, seen) }
    if verb == "withdraw" {
      @granted.retain((key, _) => key.0 != i)
      _ = @kept.swap_remove(i)
    }
  }

  true
}

fn Model.grant(edit self, zone: Int, seen: Int) {
  @kept[zone] = copy @drawings[seen - 1..]
  for x in 0..map_size {
    for y in 0..map_size {
      ends = @drawings[seen - 1..].map(drawing => drawing.ends_at(x, y))
      @granted[(zone, x, y)] = ends.min() else panic("it saw some version")
    }
  }
}

fn Model.covered_until(self, x: Int, y: Int) -> List<Text> {
  var allowed = List<Int>()
  for i, (office, zone) in zones {
    if not has(zone, x, y) { continue }
    allowed.push(
      if office == "WEST" { @latest().ends_at(x, y) } else { @granted.get((i, x, y)) else 0 }
    )
  }

  ends = allowed.max() else @latest().ends_at(x, y)
  if ends == 0 { [] } else { [clock(ends)] }
}

fn clock(minutes: Int) -> Text { clock_in("{at("09:00") + 1m * minutes}") }

// Returns the zone's line in the zone list, if it has one.
fn Model.listed(self, i: Int) -> Text? {
  (office, zone) = zones[i]
  if not overlap(@latest().outline, zone) { return none }
  if office == "WEST" { return "Z{i} home {clock(@latest().ends)}" }

  line = "Z{i} {@standings[i].status} {@standings[i].asked_in}"
  kept = @kept.get(i) else return line
  if not share_inside(zone, kept.map(drawing => drawing.outline)) { return line }
  "{line} {clock(try kept.map(drawing => drawing.ends).min())}"
}

// Usually moves one corner by one step, which adds or gives up a sliver.
fn redrawn(edit rng: random.Rng, was: Drawing) -> Drawing {
  match rng.below(10) {
    0 => Drawing { ..was, outline: random_shape(edit rng, map_size) }
    1 => Drawing { ..was, ends: was.ends + 5 * (rng.below(3) - 1) }
    else => {
      var corners = copy was.outline.corners
      edit moved = corners[rng.below(corners.size)]
      moved = Point {
        x: (moved.x + rng.below(3) - 1).clamp(0, map_size - 1),
        y: (moved.y + rng.below(3) - 1).clamp(0, map_size - 1),
      }

      Drawing { ..was, outline: Polygon.from_points(corners) else was.outline }
    }
  }
}

fn revise_both(edit model: Model, next: Drawing, wes: TestClient, id: Str) {
  version = model.drawings.size
  (adds_ground, adds_time) = (model.adds_ground(next, next.outline), model.adds_time(next))
  (right, wrong) = if adds_ground or adds_time {
    ("extend", "update")
  } else {
    ("update", "extend")
  }

  sent = change(version, next.outline, next.expires())
  expect revise(wes, id, wrong, sent).status() == 409
  expect revise(wes, id, right, sent).status() == 200

  asked = model.redraw(next)
  history = wes.get("/warnings/{id}/history")
  expect history.json_at("versions.{version}.adds_ground") == "{adds_ground}"
  expect history.json_at("versions.{version}.adds_time") == "{adds_time}"
  expect history.json_at("versions.{version}.asks") == json.encode(asked)
}

// The model doesn't round crossings. It takes the server's outline, which cut_shapes.tests judges.
fn cut_both(edit model: Model, edit rng: random.Rng, wes: TestClient, id: Str) {
  across = line((rng.below(8), map_size), (rng.below(8), -1))
  reply = revise(wes, id, "update", cut(model.drawings.size, across))
  if reply.status() != 200 {
    expect refusal(reply) == "409 nothing_left"
    expect model.latest().outline.cut(across) fails :nothing_left
    return
  }

  corners = json.try_decode<List<Point>>(reply.json_at("outline")) else panic("no outline")
  next = Drawing { ..model.latest(), outline: polygon(corners.map(corner => (corner.x, corner.y))) }
  expect not model.adds_ground(next, next.outline)
  expect model.redraw(next) == []
}

// Which zones each neighbor may name. The last of each has one that isn't theirs.
const choices: List<List<List<Int>?>> = [
  [none, none, some([1]), some([1]), some([2]), some([2]), some([2, 1]), some([1, 3])],
  [none, none, some([3]), some([3]), some([3]), some([0, 3])],
]

fn answer_both(edit model: Model, edit rng: random.Rng, clients: [TestClient], id: Str) {
  (who, seen) = (rng.below(2), model.drawings.size - rng.below(2))
  verb = ["accept", "accept", "accept", "decline", "withdraw"][rng.below(5)]
  named = choices[who][rng.below(choices[who].size)]
  codes = named.map(list => list.map(i => "Z{i}").join(" "))
  reply = answer(clients[who], id, verb, seen, codes, a_reason)
  expect (reply.status() == 200) == model.respond(neighbors[who], verb, seen, named)
}

fn expect_same_statuses(model: Model, clients: [TestClient], id: Str) {
  shown = clients[0].get("/warnings/{id}")
  spillovers = List.filled_by(shown.int_at("spillovers.size"), i => {
    "{spillovers_of(shown)[i]} {shown.int_at("spillovers.{i}.asked_in")}"
  })

  expect spillovers == neighbors.filter_map(office => model.spillover(office))
  expect zones_of(clients[0], id) == [0, 1, 2, 3].filter_map(i => model.listed(i))
  for who, office in neighbors {
    codes = model.pending(office).map(i => "Z{i}").join(" ")
    expected: List<Text> = if codes.is_empty() { [] } else { [codes] }
    expect waiting(clients[who]) == expected
  }
}

test "the server agrees with the model of a slanted map after every step" with scenarios {
  set_time_limit(120s)
  seed = each(0..26)
  var rng = random.new(seed)
  with_server(() => {
    for office in ["WEST", "EAST", "NORTH"] { _ = add_office(office) }
    for i, (office, zone) in zones { expect assign_zone("Z{i}", office, zone).status() == 201 }
    wes = forecaster("Wes", "WEST")
    clients = neighbors.map(office => forecaster(office, office))

    first = Drawing { outline: random_shape(edit rng, map_size), ends: 300 }
    id = issue(wes, first.outline, first.expires()).text_at("id")
    var model = Model {}
    _ = model.redraw(first)
    for step in 0..30 {
      if seed >= 20 and step % 5 == 4 {
        cut_both(edit model, edit rng, wes, id)
      } else if rng.below(2) == 0 {
        revise_both(edit model, redrawn(edit rng, model.latest()), wes, id)
      } else {
        answer_both(edit model, edit rng, clients, id)
      }

      expect_same_statuses(model, clients, id)

      // One row of the map each time keeps this quick.
      y = rng.below(map_size)
      for x in 0..map_size { expect covered_until(wes, x, y) == model.covered_until(x, y) }
    }
  })
}
