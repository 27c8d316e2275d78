// Runs the scripts of a crowded desk at full size. It takes about two minutes.
import ../test/cancel_a_flood_with_keys
import ../test/desk { assign_box, box, issue, set_up_row, zone_code }
import ../test/driver { ask, check, expect_status, start, stop }
import ../test/read_far_from_a_flood
import ../test/stop_a_long_history

// This reply has 93 MB, and is about the largest that a request's 256 MB can make.
fn send_the_most() {
  server = start("2G", "most")
  [home, neighbor] = set_up_row(2) else panic("there are two offices")
  for zone in 2..5_000 { assign_box(zone_code(zone), 1, 100 * zone, 100 * zone + 100) }
  for _ in 0..560 { expect_status(issue(home, box(0, 500_000)), 201, "an issue") }

  check(ask(neighbor, "/spillovers").count() == 560, "a desk with room sends it all")
  stop(server)
}

fn main() {
  for restarts in [false, true] {
    stop_a_long_history.run("256M", office_count: 500, version_count: 500, restarts: restarts)
  }

  read_far_from_a_flood.run("256M", less_memory: "180M")
  held = cancel_a_flood_with_keys.run("256M", cancel_count: 3_000)
  check(held >= 60_000, "it holds 60,000 with 64 corners")
  send_the_most()
}
