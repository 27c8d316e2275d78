// Fills the built server's memory with warnings, and then answers and cancels some of them. A scene
// can't do this, since it has no memory limit.
import exec
import json
import web
import ./driver {
  add_office, assign_zone, bowl, check, count_covering, forecaster, is_refused, issue, post, start,
  zone_code,
}

// A warning that reaches this many offices is large, so a few hundred fill the memory.
const office_count = 200

// The office that accepts has this many more zones.
const extra_count = 300

fn issue_everywhere(home: web.Client) -> Text { issue(home, bowl(0, -1_000_000, 10_000)) }

// Issues warnings until there's no room for another.
fn fill(home: web.Client) {
  for _ in 0..20_000 {
    if is_refused(507, () => { _ = issue_everywhere(home) }) { return }
  }

  panic("the memory never filled")
}

// The server frees a little memory now and then, so this fills it again first.
fn works_when_full(
  home: web.Client,
  client: web.Client,
  path: Url,
  body: Str = `{"based_on":1}`,
) -> Bool {
  fill(home)
  not is_refused(507, () => { _ = post(client, path, body) })
}

fn main() {
  var server = start([exec.Variable { name: "STET_MEMORY", value: "48M" }])
  for i in 0..office_count {
    add_office(i)
    assign_zone(i, i)
  }

  for i in 0..extra_count { assign_zone(office_count + i, 1) }
  longest = json.object().put("based_on", 1).put("reason", "🌪".repeat(500))
  cancellation = (copy longest).finish()
  first_zone = longest.put("zones", [zone_code(1)]).finish()

  (home, accepting, declining) = (forecaster(0), forecaster(1), forecaster(2))
  ids = List.filled_by(10, _ => issue_everywhere(home))
  for id in ids {
    check(works_when_full(home, accepting, "/warnings/{id}/accept"), "accepting")
    check(works_when_full(home, declining, "/warnings/{id}/decline"), "declining")
    check(count_covering(home, 1) == 1 and count_covering(home, 2) == 0, "after the answers")
    check(works_when_full(home, accepting, "/warnings/{id}/withdraw", first_zone), "withdrawing")
    check(count_covering(home, 1) == 0, "after the withdrawal")
    check(works_when_full(home, accepting, "/warnings/{id}/accept", first_zone), "reversing")
    check(count_covering(home, 1) == 1, "after the reversal")
    check(works_when_full(home, home, "/warnings/{id}/cancel", cancellation), "canceling")
    check(count_covering(home, 1) == 0, "after the cancellation")
  }

  check(exec.stop(server, :term, 10s) is :exited(0), "a clean stop")
}
