// Details that a client could come to rely on: which of two faults a request is refused for, what a
// repeat gets, and where pages and lengths end. They run in order on the map of `set_up_row`.
import json
import time
import server/scenarios { Reply }
import ./desk {
  Change, Staff, add_office, change, issue, refusal, revise, set_up_row, spillovers_of, with_key,
  with_server,
}
import ./shapes { points, span }
import ./storm { Storm }

with scenarios

fn new_year(year: Int) -> Moment {
  time.parse("{year}-01-01T00:00:00Z") else panic("it's a year")
}

fn bare(based_on: Int) -> Change { Change { ..change(based_on), reason: none } }

fn is_bad_field(reply: Reply, field: Str) -> Bool {
  reply.status() == 400 and reply.text_at("field") == field
}

fn revise_with_two_faults(storm: Storm) {
  wider = span(50, 260)
  expect refusal(storm.update(change(1, wider, new_year(2099) + 24h))) == "409 adds_ground"
  expect refusal(storm.update(change(1, wider, new_year(2001)))) == "400 expires_in_past"
  bad_twice = `{"based_on":1,"reason":" ","cut":{}}`
  expect is_bad_field(storm.wes.post("/warnings/{storm.id}/update", bad_twice), "reason")

  expect refusal(revise(storm.wes, storm.id, "extend", bare(1))) == "400 needs_reason"
  expect refusal(revise(storm.wes, storm.id, "extend", bare(2))) == "409 stale_version"
  past = Change { ..bare(1), expires: new_year(2001) }
  expect refusal(revise(storm.wes, storm.id, "extend", past)) == "400 expires_in_past"
}

// The outline is read after the caller and the warning are found, but before the office is checked.
fn send_a_dented_outline(staff: Staff, id: Str) {
  dented = Change { ..change(1), outline: points([(0, 0), (40, 0), (20, 10), (40, 40), (0, 40)]) }
  for action in ["update", "extend"] {
    expect refusal(revise(staff.rae, "none", action, dented)) == "403 not_a_forecaster"
    expect revise(staff.wes, "none", action, dented).status() == 404
    expect is_bad_field(revise(staff.eve, id, action, dented), "outline")
  }
}

fn accept_and_withdraw(storm: Storm) {
  issued = storm.shown()
  expect issued.json_at("spillovers.0") == `{"office":"EAST","status":"pending","asked_in":1}`
  expect storm.answer("accept", "E1", reason: none).json_at("spillovers.0")
    == `{"office":"EAST","status":"pending","asked_in":1,"last_accepted":1}`

  updated = storm.update(bare(1))
  expect updated.int_at("version") == 2
  for field in ["outline", "expires"] { expect updated.json_at(field) == issued.json_at(field) }

  expect storm.answer("accept", reason: none).status() == 200
  expect storm.answer("withdraw", "E1 E2").json_at("spillovers.0")
    == `{"office":"EAST","status":"withdrawn","asked_in":1,"last_accepted":2}`
}

fn cancel_and_repeat(storm: Storm) {
  (keyed, sent) = (with_key(storm.wes, "cancel"), Change { ..bare(2), reason: "It has passed" })
  canceled = revise(keyed, storm.id, "cancel", sent)
  expect canceled.int_at("version") == 3 and spillovers_of(canceled) == []
  expect canceled.json_at("outline") == json.encode(span(50, 250).corners)

  repeat = revise(keyed, storm.id, "cancel", sent)
  expect repeat.status() == 200 and repeat.body == canceled.body
  expect refusal(revise(keyed, storm.id, "cancel", change(2))) == "409 key_reused"
  expect refusal(revise(storm.wes, storm.id, "cancel", sent)) == "409 not_live"

  third = storm.wes.get("/warnings/{storm.id}/history?version=03")
  expect third.text_at("versions.0.action") == "cancellation"
  expect third.text_at("versions.0.reason") == "It has passed"
  expect third.text_at("versions.0.expires") == third.text_at("versions.0.at")
}

fn ids_in(page: Reply) -> List<Text> {
  List.filled_by(page.int_at("items.size"), i => page.text_at("items.{i}.id"))
}

fn page_through_warnings(staff: Staff, oldest: Text) {
  issued = List.filled_by(50, _ => issue(staff.wes, span(10, 20), new_year(2099)).text_at("id"))
  first = staff.rae.get("/warnings")
  expect ids_in(first) == issued.reversed()

  last = staff.rae.get("/warnings?from={first.text_at("next")}")
  expect ids_in(last) == [oldest] and not last.body.contains(`"next"`)
  expect ids_in(staff.rae.get("/warnings?limit=200")) == issued.reversed() + [oldest]
  for limit in [0, 201] {
    expect is_bad_field(staff.rae.get("/warnings?limit={limit}"), "limit")
  }
}

fn send_the_longest_names(staff: Staff) {
  for (length, status) in [(100, 201), (101, 400)] {
    new = json.object().put("hazard", "é".repeat(length)).put("outline", span(10, 20).corners)
    expect staff.wes.post("/warnings", new.put("expires", new_year(2099)).finish()).status()
      == status
  }

  expect add_office("A".repeat(32)).status() == 201 and add_office("A".repeat(33)).status() == 400
}

test "refusals come in their order, repeats get their first reply, and limits are exact" {
  with_server(() => {
    staff = set_up_row()
    id = issue(staff.wes, span(50, 250), new_year(2099)).text_at("id")
    storm = Storm { wes: staff.wes, eve: staff.eve, id }
    revise_with_two_faults(storm)
    send_a_dented_outline(staff, id)
    accept_and_withdraw(storm)
    cancel_and_repeat(storm)
    page_through_warnings(staff, id)
    send_the_longest_names(staff)
  })
}
