// Asks about a point under a flood of warnings, and then about one that's far from it.
import ./crowd { flood }
import ./desk { arc, box, issue, set_up_row }
import ./driver { ask, check, expect_status, start, stop }

// The desk is filled with `memory`, and read with `less_memory`. That leaves it as crowded as an
// earlier release could have.
pub fn run(memory: Str, less_memory: Str) {
  var server = start(memory, "flooded")
  [west, east, third] = set_up_row(3) else panic("there are three offices")
  for _ in 0..20 { expect_status(issue(west, box(50, 150)), 201, "an issue") }

  count = flood(third, arc(1_000)).size
  check(ask(east, "/coverage?x=1010&y=20").count() == count, "the flood, while there's room")
  stop(server)

  server = start(less_memory, "flooded")
  for _ in 0..50 {
    flooded = ask(east, "/coverage?x=1010&y=20")
    (far, waiting) = (ask(east, "/coverage?x=60&y=20"), ask(east, "/spillovers"))
    expect_status(far, 200, "the distant point")
    expect_status(waiting, 200, "the other office's spillovers")
    check(far.count() == 20 and waiting.count() == 20, "the 20 warnings")
    check(flooded.status == 507 or flooded.count() == count, "the flood is whole or refused")
  }

  stop(server)
}

fn main() { run("128M", "88M") }
