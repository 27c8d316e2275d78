// Compares the server with a plain model, written from SPEC.md and NOTES.md. The model has no
// polygons and no history. It keeps the time until which each square of the map is covered.
import random
import server/scenarios { TestClient, move_clock }
import ./desk {
  Staff, answer, change, covered_until, issue, revise, set_up_desk, spillovers_of, with_server,
}
import ./geometry
import ./shapes { at, box, clock_in }

// Squares are 2 wide, so their centers are on no border. These are all of a test's warnings'
// squares.
const squares: List<(Int, Int)> = List.filled_by(20, i => (7 + 2 * (i % 5), 7 + 2 * (i / 5)))

data Area { west: Int, south: Int, east: Int, north: Int, ends: Int }  // `ends` is in minutes.

fn Area.has(self, square: (Int, Int)) -> Bool {
  @west < square.0 < @east and @south < square.1 < @north
}

fn owner(square: (Int, Int)) -> Str {
  if square.1 > 10 { "NORTH" } else if square.0 > 10 { "EAST" } else { "WEST" }
}

type Model {
  area: Area,
  version: Int = 1,
  now: Int = 0,
  is_canceled: Bool = false,
  covered: Map<(Int, Int), Int> = Map(),
  statuses: Map<Text, Text> = Map(),
  asked_in: Map<Text, Int> = Map(),
}

fn Model.is_live(self) -> Bool { not @is_canceled and @now < @area.ends }

fn Model.is_added_by(self, area: Area, square: (Int, Int)) -> Bool {
  area.has(square) and (not @area.has(square) or area.ends > @area.ends)
}

fn Model.redraw(edit self, area: Area) {
  @statuses.retain(
    (office, _) => squares.any(square => area.has(square) and owner(square) == office)
  )
  for square in squares {
    office = owner(square)
    if office != "WEST" and @is_added_by(area, square) {
      @statuses[office] = "pending"
      @asked_in[office] = @version + 1
    }

    until = if office == "WEST" { area.ends } else { min(@covered.get(square) else 0, area.ends) }
    @covered[square] = if area.has(square) { until } else { 0 }
  }

  @area = area
  @version += 1
}

// These two return whether the server should allow it.
fn Model.revise(edit self, area: Area, is_extension: Bool) -> Bool {
  adds = squares.any(square => @is_added_by(area, square))
  if not @is_live() or area.ends <= @now or adds != is_extension { return false }
  @redraw(area)
  true
}

fn Model.respond(edit self, office: Str, accepts: Bool, seen: Int) -> Bool {
  if not @is_live() or @statuses.get(office) != "pending" { return false }
  if seen < @asked_in[office] { return false }
  @statuses[office] = if accepts { "accepted" } else { "declined" }
  for square in squares {
    if accepts and owner(square) == office and @area.has(square) { @covered[square] = @area.ends }
  }

  true
}

fn moment(minutes: Int) -> Moment { at("09:00") + 1m * minutes }

fn random_area(edit rng: random.Rng, now: Int) -> Area {
  (west, south) = (6 + 2 * rng.below(4), 6 + 2 * rng.below(3))
  east = west + 2 + 2 * rng.below((16 - west) / 2)
  north = south + 2 + 2 * rng.below((14 - south) / 2)
  Area { west, south, east, north, ends: now + 10 + 10 * rng.below(6) }
}

// Moves one side of the area, or its end, so that about half of these are shrinks.
fn nudged(edit rng: random.Rng, area: Area) -> Area {
  step = if rng.below(2) == 0 { -2 } else { 2 }
  match rng.below(5) {
    0 => Area { ..area, west: (area.west + step).clamp(6, area.east - 2) }
    1 => Area { ..area, east: (area.east + step).clamp(area.west + 2, 16) }
    2 => Area { ..area, south: (area.south + step).clamp(6, area.north - 2) }
    3 => Area { ..area, north: (area.north + step).clamp(area.south + 2, 14) }
    else => Area { ..area, ends: area.ends + 5 * step }
  }
}

fn Area.outline(self) -> geometry.Polygon { box(@west, @south, @east, @north) }

fn take_step(edit model: Model, edit rng: random.Rng, staff: Staff, id: Str) {
  version = model.version
  match rng.below(40) {
    0..=24 => {
      area = if rng.below(4) == 0 {
        random_area(edit rng, model.now)
      } else {
        nudged(edit rng, model.area)
      }

      action = if rng.below(2) == 0 { "extend" } else { "update" }
      reply = revise(staff.wes, id, action, change(version, area.outline(), moment(area.ends)))
      expect (reply.status() == 200) == model.revise(area, action == "extend")
    }
    25..=35 => {
      (office, client) = if rng.below(2) == 0 { ("EAST", staff.eve) } else { ("NORTH", staff.nora) }
      (accepts, seen) = (rng.below(3) > 0, version - rng.below(2))
      reply = answer(client, id, if accepts { "accept" } else { "decline" }, seen)
      expect (reply.status() == 200) == model.respond(office, accepts, seen)
    }
    36..=38 => {
      move_clock(10m)
      model.now += 10
    }
    else => {
      expect (revise(staff.wes, id, "cancel", change(version)).status() == 200) == model.is_live()
      if model.is_live() {
        model = Model { area: model.area, version: version + 1, now: model.now, is_canceled: true }
      }
    }
  }
}

fn expect_agreement(model: Model, client: TestClient, id: Str) {
  shown = client.get("/warnings/{id}")
  expect shown.int_at("version") == model.version
  expect spillovers_of(shown)
    == model.statuses.map((office, status) => "{office} {status}").sorted()
  for square in squares {
    until = model.covered.get(square) else 0
    expected: List<Text> = if model.now < until { [clock_in("{moment(until)}")] } else { [] }
    expect covered_until(client, square.0, square.1) == expected
  }
}

// Read a version at a time, the history has every entry of the whole one once, in the same order.
fn expect_whole_history_in_parts(client: TestClient, id: Str, version_count: Int) {
  whole = client.get("/warnings/{id}/history")
  var unread = List.filled_by(whole.int_at("answers.size"), at => at)
  for number in 1..=version_count {
    part = client.get("/warnings/{id}/history?version={number}")
    expect part.json_at("versions") == "[{whole.json_at("versions.{number - 1}")}]"
    own = unread.filter(at => whole.int_at("answers.{at}.based_on") == number)
    expect part.json_at("answers") == "[{own.map(at => whole.json_at("answers.{at}")).join(",")}]"
    unread.retain(at => not own.has(at))
  }

  expect unread.is_empty() and whole.int_at("versions.size") == version_count
}

test "the server agrees with the model after every step" with scenarios {
  set_time_limit(120s)
  var rng = random.new(each(0..40))
  with_server(() => {
    staff = set_up_desk()
    area = random_area(edit rng, 30)
    id = issue(staff.wes, area.outline(), moment(area.ends)).text_at("id")
    var model = Model { area: Area { west: 0, south: 0, east: 0, north: 0, ends: 0 }, version: 0 }
    model.redraw(area)
    for _ in 0..30 {
      expect_agreement(model, staff.rae, id)
      take_step(edit model, edit rng, staff, id)
    }

    expect_agreement(model, staff.rae, id)
    expect_whole_history_in_parts(staff.rae, id, model.version)
  })
}
