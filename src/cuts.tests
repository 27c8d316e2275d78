// Cuts that are sent to the server. cut_shapes.tests measures what a cut leaves of more shapes.
import json
import tasks
import server/scenarios { Reply, kill, start }
import ./desk {
  Change, Staff, answer, change, cut, forecaster, refusal, revise, set_up_desk, set_up_row,
  spillovers_of, waiting, with_server,
}
import ./geometry { Polygon }
import ./shapes { at, box, line, polygon, span }
import ./storm { Storm }

with scenarios

fn shows(reply: Reply, version: Int, outline: Polygon) -> Bool {
  reply.int_at("version") == version and reply.json_at("outline") == json.encode(outline.corners)
}

fn clear_the_ground_behind(storm: Storm) {
  expect answer(storm.eve, storm.id, "accept", 1).status() == 200
  expect shows(storm.update(cut(1, line((80, 100), (80, 0)))), 2, span(80, 250))
  expect storm.points([70, 80, 150, 220]) == "- 10:00 10:00 10:00"
  expect storm.history().text_at("versions.1.action") == "update"
  expect storm.history().json_at("versions.1.outline") == json.encode(span(80, 250).corners)
  expect spillovers_of(storm.shown()) == ["EAST accepted"]
}

fn cut_time_too_and_restart(storm: Storm) {
  sent = Change { ..cut(2, line((200, 10), (200, 20))), expires: at("09:50"), reason: "Weakening" }
  expect shows(storm.update(sent), 3, span(80, 200))
  for _ in 0..2 {
    expect shows(storm.shown(), 3, span(80, 200))
    expect storm.history().text_at("versions.2.reason") == "Weakening"
    expect storm.zones() == ["E1 accepted 1 09:50", "W1 home 09:50"]
    expect storm.points([220]) == "-"
    kill()
    start([])
  }
}

fn take_nothing_or_everything(storm: Storm) {
  expect shows(storm.update(cut(3, line((0, 100), (0, 0)))), 4, span(80, 200))
  expect refusal(storm.update(cut(4, line((0, 0), (0, 100))))) == "409 nothing_left"

  along_edge = line((200, 100), (200, 0))
  expect refusal(storm.update(cut(4, along_edge))) == "409 nothing_left"
  expect refusal(storm.update(cut(3, along_edge))) == "409 stale_version"
  expect refusal(revise(storm.eve, storm.id, "update", cut(4, along_edge))) == "403 other_office"
  expect shows(storm.shown(), 4, span(80, 200)) and storm.shown().text_at("status") == "live"
}

fn send_bad_cuts(storm: Storm) {
  for body in [
    `{"based_on":4,"cut":{"from":{"x":90,"y":0},"to":{"x":90,"y":0}}}`,
    `{"based_on":4,"cut":{"from":{"x":90,"y":100000001},"to":{"x":90,"y":0}}}`,
    `{"based_on":4,"cut":{"from":{"x":90,"y":100}}}`,
  ] {
    expect storm.wes.post("/warnings/{storm.id}/update", body).status() == 400
  }

  fair = line((90, 100), (90, 0))
  expect storm.update(Change { ..change(4, span(90, 200)), cut: fair }).status() == 400
  longer = Change { ..change(4, expires: at("10:00")), cut: fair }
  expect revise(storm.wes, storm.id, "extend", longer).status() == 400
  expect shows(storm.shown(), 4, span(80, 200))
}

fn cut_off_a_spillover(storm: Storm) {
  expect waiting(storm.eve) == ["E1"]
  reply = storm.update(cut(1, line((100, 0), (100, 100))))
  expect shows(reply, 2, polygon([(0, 0), (100, 0), (100, 50), (0, 100)]))
  expect spillovers_of(reply) == [] and waiting(storm.eve) == []

  triangle = polygon([(0, 0), (100, 50), (0, 100)])
  expect shows(storm.update(cut(2, line((0, 0), (100, 50)))), 3, triangle)
}

fn run_out_of_corners(staff: Staff) {
  bowl = List.filled_by(64, n => (10 * n, 10 * n * n))
  storm = Storm(staff, polygon(bowl))
  expect refusal(storm.update(cut(1, line((5, 100), (5, 0))))) == "409 too_many_corners"
  expect shows(storm.update(cut(1, line((10, 100), (10, 0)))), 2, polygon(bowl[1..] + [(10, 630)]))
}

test "a forecaster cuts three warnings along lines" {
  with_server(() => {
    staff = set_up_row()
    storm = Storm(staff, span(50, 250))
    clear_the_ground_behind(storm)
    cut_time_too_and_restart(storm)
    take_nothing_or_everything(storm)
    send_bad_cuts(storm)

    cut_off_a_spillover(Storm(staff, polygon([(0, 0), (200, 0), (0, 100)])))
    run_out_of_corners(staff)
  })
}

test "a cut follows an update's other rules" {
  with_server(() => {
    storm = Storm(set_up_desk(), box(2, 2, 8, 8))
    (fair, too_far) = (line((5, 1), (5, 0)), line((9, 1), (9, 0)))
    expect refusal(storm.update(Change { ..cut(1, fair), expires: at("10:01") })) == "409 adds_time"
    past = Change { ..cut(1, fair), expires: at("08:00") }
    expect refusal(storm.update(past)) == "400 expires_in_past"
    expect refusal(storm.update(Change { ..past, cut: too_far })) == "409 nothing_left"
    expect shows(storm.shown(), 1, box(2, 2, 8, 8))

    _ = revise(storm.wes, storm.id, "cancel", change(1))
    expect refusal(storm.update(cut(2, too_far))) == "409 not_live"
  })
}

test "no route but the update takes a cut" {
  with_server(() => {
    staff = set_up_desk()
    storm = Storm(staff, box(2, 2, 15, 8))
    fair = line((5, 1), (5, 0))
    expect revise(staff.wes, storm.id, "cancel", cut(1, fair)).status() == 400
    for verb in ["accept", "decline", "withdraw"] {
      sent = json.object().put("based_on", 1).put("zones", ["E1"]).put("reason", "Radar")
      reply = staff.eve.post("/warnings/{storm.id}/{verb}", sent.put("cut", fair).finish())
      expect reply.status() == 400
    }

    new = json.object().put("hazard", "Hail").put("outline", span(0, 9).corners).put("cut", fair)
    expect staff.wes.post("/warnings", new.put("expires", at("10:00")).finish()).status() == 400
  })
}

test "when two forecasters cut the same version at once, one is told to look again" {
  with_server(() => {
    storm = Storm(set_up_desk(), box(2, 2, 8, 8))
    colleague = forecaster("Will", "WEST")
    (left, right) = simulate(
      only: [],
      () => tasks.all(
        () => storm.update(cut(1, line((5, 0), (5, 1)))),
        () => revise(colleague, storm.id, "update", cut(1, line((5, 1), (5, 0)))),
      ),
    )

    (won, lost) = if left.status() == 200 { (left, right) } else { (right, left) }
    expect refusal(lost) == "409 stale_version" and storm.shown().body == won.body
  })
}
