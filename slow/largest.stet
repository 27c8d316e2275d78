// Runs the built server at its limits: 500 offices, 5,000 zones of 64 corners each, and a warning
// that reaches all of them and has 500 versions. Then it kills the server and reads that back. It
// takes about a minute and writes about 1 GB.
import ../test/desk {
  add_office, assign_cell, assign_zone, based_on, bowl, cell_bowl, cell_coverage, change,
  count_warned, cut, forecaster, issue, over_every_cell, revision, zone_code,
}
import ../test/driver { admin, ask, check, expect_status, kill, send, start, stop, timed }

const office_count = 500
const zone_count = 5_000
const version_count = 500
const small_warning_count = 10_000

fn main() {
  var server = start()
  timed("add an office", office_count, i => add_office(i))
  timed("assign a zone", zone_count, i => assign_cell(i, i % office_count))
  one_too_many = assign_zone(zone_code(zone_count), 0, cell_bowl(zone_count))
  expect_status(one_too_many, 409, "one zone too many")
  assign_cell(0, 0)  // A zone that's already there may still be sent.
  (home, neighbor) = (forecaster(0), forecaster(1))

  // An extension is slowest if it adds no ground in any zone, since each has to be ruled out.
  id = issue(home, over_every_cell()).id()
  change(neighbor, id, "accept", based_on(1, none))
  timed("extend over every zone", 3, i => {
    change(home, id, "extend", revision(i + 1, bowl(0, -1_000_001 - i, 10_000)))
  })

  timed("update over every zone", version_count - 24, i => {
    change(home, id, "update", revision(i + 4, bowl(0, -1_000_003, 10_000)))
  })

  timed("cut over every zone", 20, i => {
    change(home, id, "update", cut(version_count - 20 + i, -305_000 + 10 * i))
  })

  one_more = revision(version_count, bowl(0, -1_000_003, 10_000))
  expect_status(send(home, "/warnings/{id}/update", one_more), 409, "one version too many")

  timed("issue a small warning", small_warning_count, _ => { _ = issue(home, cell_bowl(2)).id() })

  kill(server)
  timed("restart", 1, _ => { server = start() })
  timed("ask about a point", 20, _ => {
    check(ask(neighbor, cell_coverage(1)).count() == 1, "an accepted zone")
  })

  check(ask(neighbor, cell_coverage(2)).count() == 0, "a pending zone")
  timed("list what's pending", 1, _ => {
    check(ask(forecaster(2), "/spillovers").count() == small_warning_count + 1, "what's pending")
  })

  timed("list its zones", 1, _ => check(count_warned(neighbor, id) == 20, "two offices' zones"))
  timed("read the history", 1, _ => {
    check(ask(neighbor, "/warnings/{id}/history").count("versions") == version_count, "the history")
  })

  for list in ["offices", "zones", "users", "warnings"] {
    expect_status(ask(admin(), "/{list}?limit=200"), 200, "the largest page")
  }

  change(home, id, "cancel", based_on(version_count, none))
  check(ask(neighbor, cell_coverage(1)).count() == 0, "a canceled warning")
  stop(server, 10s)
}
