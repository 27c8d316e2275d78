// Takes a warning through its life on the built server, with the largest requests that it allows,
// and a kill in the middle.
import exec
import ./driver {
  add_office, assign_zone, bowl, check, count_covering, cut, forecaster, issue, post, revision,
  start,
}

fn main() {
  var server = start()
  for i in 0..3 {
    add_office(i)
    assign_zone(i, i)
  }

  (home, neighbor) = (forecaster(0), forecaster(1))
  id = issue(home, bowl(0, 0, 1))
  _ = post(home, "/warnings/{id}/extend", revision(1, bowl(0, -1_000_001, 10_000)))
  _ = post(home, "/warnings/{id}/update", revision(2, bowl(0, -1_000_001, 10_000)))
  check(count_covering(home, 0) == 1 and count_covering(home, 1) == 0, "before the acceptance")
  _ = post(neighbor, "/warnings/{id}/accept", `{"based_on":3}`)
  left = post(home, "/warnings/{id}/update", cut(3, -305_000))
  check(left.at("outline").items().count() == 64, "two corners cut off, and two new ones")

  _ = exec.stop(server, :kill, 0s)
  server = start()
  check(count_covering(home, 1) == 1 and count_covering(home, 2) == 0, "after the restart")
  check(exec.stop(server, :term, 10s) is :exited(0), "a clean stop")
}
