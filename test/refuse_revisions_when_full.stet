// A desk with no room refuses an update or an extension, but only one that it would otherwise take.
// It still takes an answer and a cancellation.
import json
import time
import web
import ./crowd { flood }
import ./desk { assign_box, based_on, box, change, issue, revision, set_up_row }
import ./driver { Reply, check, send, start, stop }

fn refusal(reply: Reply) -> Text { "{reply.status} {json.parse(reply.body).at("error").text()}" }

fn update(west: web.Client, id: Str, version: Int, from_x: Int) -> Text {
  refusal(send(west, "/warnings/{id}/update", revision(version, box(from_x, 150))))
}

fn main() {
  var server = start("48M")
  [west, east] = set_up_row(2) else panic("there are two offices")
  assign_box("Z2", 1, 200, 300)
  expires = time.parse("2099-01-01T00:00:00Z") else panic("it's a time")
  id = issue(west, box(50, 150), lasts: expires - Clock.now()).id()
  _ = flood(west, box(10, 20), lasts: expires - Clock.now())
  stop(server)

  server = start("36M")
  check(update(west, id, 1, from_x: 60) == "507 memory", "a fair update")
  later = json.object().put("based_on", 1).put("expires", expires + 24h).put("reason", "Stalled")
  extended = send(west, "/warnings/{id}/extend", later.finish())
  check(refusal(extended) == "507 memory", "a fair extension")
  check(update(west, id, 1, from_x: 40) == "409 adds_ground", "an update that adds ground")
  check(update(west, id, 2, from_x: 60) == "409 stale_version", "a stale update")

  change(east, id, "accept", based_on(1))
  change(west, id, "cancel", based_on(1))
  stop(server)
}
