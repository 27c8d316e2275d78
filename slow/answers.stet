// Runs the built server with one neighbor that has all 5,000 zones, and gives the largest answers
// that it can. It takes about four minutes.
import exec
import json
import web
import ../test/driver {
  add_office, answer, assign_zone, bowl, check, count_warned, forecaster, is_refused, issue, post,
  revision, start, timed,
}

const zone_count = 5_000
const version_count = 500

// About as many codes as fit in a body.
const most_named = 1_800

fn reverse_to_the_limit(home: web.Client, neighbor: web.Client) {
  id = issue(home, bowl(0, -1_000_000, 10_000))
  _ = post(neighbor, "/warnings/{id}/decline", `{"based_on":1}`)
  sent = answer(1, 0, most_named)
  timed("reverse and withdraw", 100, _ => {
    _ = post(neighbor, "/warnings/{id}/accept", sent)
    _ = post(neighbor, "/warnings/{id}/withdraw", sent)
  })

  check(is_refused(409, () => { _ = post(neighbor, "/warnings/{id}/accept", sent) }), "the 101st")
  check(count_warned(home, id) == 0, "after the withdrawals")
}

// Every version has to be looked at for every zone.
fn drift_after_one_acceptance(home: web.Client, neighbor: web.Client) {
  id = issue(home, bowl(0, -1_000_000, 10_000))
  _ = post(neighbor, "/warnings/{id}/accept", `{"based_on":1}`)
  timed("drift", version_count - 1, i => {
    sent = json.object().put("based_on", i + 1).put("outline", bowl(i, -1_000_000, 10_000))
    later = sent.put("expires", Clock.now() + 2h).put("reason", "Drifting")
    _ = post(home, "/warnings/{id}/extend", later.finish())
  })

  timed("list its zones", 1, _ => check(count_warned(home, id) == zone_count, "after drifting"))
}

// Returns the warning's id.
fn accept_every_version(home: web.Client, neighbor: web.Client) -> Text {
  id = issue(home, bowl(0, -1_000_000, 10_000))
  timed("add time and accept it", version_count - 1, i => {
    later = json.object().put("based_on", i + 1).put("expires", Clock.now() + 2h)
    _ = post(home, "/warnings/{id}/extend", later.put("reason", "Stalled").finish())
    _ = post(neighbor, "/warnings/{id}/accept", json.object().put("based_on", i + 2).finish())
  })

  id
}

fn main() {
  var server = start()
  for office in 0..2 { add_office(office) }
  for zone in 0..zone_count { assign_zone(zone, 1) }
  (home, neighbor) = (forecaster(0), forecaster(1))
  reverse_to_the_limit(home, neighbor)
  drift_after_one_acceptance(home, neighbor)
  id = accept_every_version(home, neighbor)

  _ = exec.stop(server, :kill, 0s)
  timed("restart", 1, _ => { server = start() })
  timed("withdraw", 1, _ => {
    _ = post(neighbor, "/warnings/{id}/withdraw", answer(version_count, 0, most_named))
  })

  check(count_warned(home, id) == zone_count - most_named, "after the withdrawal")
  timed("read the history", 1, _ => {
    _ = home.request("/warnings/{id}/history", web.Request { max_body: 100_000_000 })
  })

  _ = post(home, "/warnings/{id}/cancel", json.object().put("based_on", version_count).finish())
  check(exec.stop(server, :term, 10s) is :exited(0), "a clean stop")
}
