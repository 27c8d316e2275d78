// Runs the built server at its limits: 500 offices, 5,000 zones of 64 corners each, and a warning
// that reaches all of them and has 500 versions. Then it kills the server and reads that back. It
// takes about a minute and writes about 1 GB.
import exec
import json
import ../test/driver {
  add_office, admin, assign_zone, bowl, check, count_covering, forecaster, is_refused, issue, post,
  count_warned, cut, revision, start, timed,
}

const office_count = 500
const zone_count = 5_000
const version_count = 500
const small_warning_count = 10_000

fn main() {
  var server = start()
  timed("add an office", office_count, i => add_office(i))
  timed("assign a zone", zone_count, i => assign_zone(i, i % office_count))
  check(is_refused(409, () => assign_zone(zone_count, 0)), "one zone too many")
  assign_zone(0, 0)  // A zone that's already there may still be sent.
  (home, neighbor) = (forecaster(0), forecaster(1))

  // An extension is slowest if it adds no ground in any zone, since each has to be ruled out.
  id = issue(home, bowl(0, -1_000_000, 10_000))
  _ = post(neighbor, "/warnings/{id}/accept", `{"based_on":1}`)
  timed("extend over every zone", 3, i => {
    _ = post(home, "/warnings/{id}/extend", revision(i + 1, bowl(0, -1_000_001 - i, 10_000)))
  })

  timed("update over every zone", version_count - 24, i => {
    _ = post(home, "/warnings/{id}/update", revision(i + 4, bowl(0, -1_000_003, 10_000)))
  })

  timed("cut over every zone", 20, i => {
    _ = post(home, "/warnings/{id}/update", cut(version_count - 20 + i, -305_000 + 10 * i))
  })

  one_more = revision(version_count, bowl(0, -1_000_003, 10_000))
  check(
    is_refused(409, () => { _ = post(home, "/warnings/{id}/update", one_more) }),
    "one version too many",
  )

  timed("issue a small warning", small_warning_count, _ => { _ = issue(home, bowl(200, 0, 1)) })

  _ = exec.stop(server, :kill, 0s)
  timed("restart", 1, _ => { server = start() })
  timed("ask about a point", 20, _ => check(count_covering(neighbor, 1) == 1, "an accepted zone"))
  check(count_covering(neighbor, 2) == 0, "a pending zone")
  timed("list what's pending", 1, _ => {
    pending = forecaster(2).get_json<json.Tree>("/spillovers").at("warnings")
    check(pending.items().count() == small_warning_count + 1, "what's pending")
  })

  timed("list its zones", 1, _ => check(count_warned(neighbor, id) == 20, "two offices' zones"))
  timed("read the history", 1, _ => {
    history = neighbor.get_json<json.Tree>("/warnings/{id}/history")
    check(history.at("versions").items().count() == version_count, "the history")
  })

  for list in ["offices", "zones", "users", "warnings"] { _ = admin().get("/{list}?limit=200") }
  _ = post(home, "/warnings/{id}/cancel", json.object().put("based_on", version_count).finish())
  check(count_covering(neighbor, 1) == 0, "a canceled warning")
  check(exec.stop(server, :term, 10s) is :exited(0), "a clean stop")
}
