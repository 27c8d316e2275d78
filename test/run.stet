// Takes a warning through its life on the built server, with the largest requests that it allows,
// and a kill in the middle.
import ./desk {
  add_office, assign_cell, based_on, bowl, cell_coverage, change, cut, forecaster, issue, revision,
}
import ./driver { ask, check, kill, send, start, stop }

fn main() {
  var server = start()
  for i in 0..3 {
    add_office(i)
    assign_cell(i, i)
  }

  (home, neighbor) = (forecaster(0), forecaster(1))
  id = issue(home, bowl(0, 0, 1)).id()
  change(home, id, "extend", revision(1, bowl(0, -1_000_001, 10_000)))
  change(home, id, "update", revision(2, bowl(0, -1_000_001, 10_000)))
  check(ask(home, cell_coverage(0)).count() == 1, "the home zone")
  check(ask(home, cell_coverage(1)).count() == 0, "before the acceptance")
  change(neighbor, id, "accept", based_on(3, none))
  left = send(home, "/warnings/{id}/update", cut(3, -305_000))
  check(left.count("outline") == 64, "two corners cut off, and two new ones")

  kill(server)
  server = start()
  check(ask(home, cell_coverage(1)).count() == 1, "the accepted zone, after the restart")
  check(ask(home, cell_coverage(2)).count() == 0, "the pending zone, after the restart")
  stop(server, 10s)
}
