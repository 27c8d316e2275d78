// Answers and cancels a warning with a long history, on a desk that small ones have filled.
import ./crowd { fill_with_expired }
import ./desk { about_zones, based_on, box, build_history, change, issue, set_up_row }
import ./driver { ask, check, start, stop }

pub fn run(memory: Str, office_count: Int, version_count: Int, restarts: Bool) {
  folder = "large-{restarts}"
  var server = start(memory, folder)
  [home, first, second, ..] = set_up_row(office_count) else panic("it needs three offices")
  id = issue(home, box(50, 100 * office_count)).id()
  build_history(home, id, version_count)
  latest = based_on(version_count)
  change(first, id, "accept", latest)
  fill_with_expired(home)
  if restarts {
    stop(server)
    server = start(memory, folder)
  }

  change(first, id, "withdraw", about_zones(version_count, ["Z1"]))
  check(ask(home, "/coverage?x=150&y=5").count() == 0, "the withdrawn zone")
  check(ask(home, "/coverage?x=250&y=5").count() == 0, "before the second acceptance")
  change(second, id, "accept", latest)
  check(ask(home, "/coverage?x=250&y=5").count() == 1, "after the second acceptance")
  change(home, id, "cancel", latest)
  check(ask(home, "/coverage?x=250&y=5").count() == 0, "after the cancellation")
  stop(server)
}

fn main() {
  run("64M", office_count: 300, version_count: 200, restarts: true)
}
