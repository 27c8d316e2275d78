// Runs the built server with one neighbor that has all 5,000 zones, and gives the largest answers
// that it can. It takes about four minutes.
import json
import web
import ../test/desk {
  about_cells, add_office, add_time, assign_cell, based_on, bowl, change, count_warned, forecaster,
  issue, over_every_cell,
}
import ../test/driver { ask, check, expect_status, kill, send, start, stop, timed }

const zone_count = 5_000
const version_count = 500

// About as many codes as fit in a body.
const most_named = 1_800

fn reverse_to_the_limit(home: web.Client, neighbor: web.Client) {
  id = issue(home, over_every_cell()).id()
  change(neighbor, id, "decline", based_on(1, none))
  sent = about_cells(1, 0, most_named)
  timed("reverse and withdraw", 100, _ => {
    change(neighbor, id, "accept", sent)
    change(neighbor, id, "withdraw", sent)
  })

  expect_status(send(neighbor, "/warnings/{id}/accept", sent), 409, "the 101st")
  check(count_warned(home, id) == 0, "after the withdrawals")
}

// Every version has to be looked at for every zone.
fn drift_after_one_acceptance(home: web.Client, neighbor: web.Client) {
  id = issue(home, over_every_cell(), lasts: 1h).id()
  change(neighbor, id, "accept", based_on(1, none))
  timed("drift", version_count - 1, i => {
    sent = json.object().put("based_on", i + 1).put("outline", bowl(i, -1_000_000, 10_000))
    later = sent.put("expires", Clock.now() + 2h).put("reason", "Drifting")
    change(home, id, "extend", later.finish())
  })

  timed("list its zones", 1, _ => check(count_warned(home, id) == zone_count, "after drifting"))
}

// Returns the warning's id.
fn accept_every_version(home: web.Client, neighbor: web.Client) -> Text {
  id = issue(home, over_every_cell()).id()
  timed("add time and accept it", version_count - 1, i => {
    add_time(home, id, i + 1)
    change(neighbor, id, "accept", based_on(i + 2, none))
  })

  id
}

fn main() {
  var server = start()
  for office in 0..2 { add_office(office) }
  for zone in 0..zone_count { assign_cell(zone, 1) }
  (home, neighbor) = (forecaster(0), forecaster(1))
  reverse_to_the_limit(home, neighbor)
  drift_after_one_acceptance(home, neighbor)
  id = accept_every_version(home, neighbor)

  kill(server)
  timed("restart", 1, _ => { server = start() })
  timed("withdraw", 1, _ => {
    change(neighbor, id, "withdraw", about_cells(version_count, 0, most_named))
  })

  check(count_warned(home, id) == zone_count - most_named, "after the withdrawal")
  timed("read the history", 1, _ => {
    expect_status(ask(home, "/warnings/{id}/history"), 200, "the history")
  })

  change(home, id, "cancel", based_on(version_count, none))
  stop(server, 10s)
}
