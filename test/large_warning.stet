// Answers and cancels a warning with a long history, on a desk that small ones have filled.
import ./crowd {
  about_zone, ask, based_on, box, expect_status, fill_with_expired, send, set_up_row, start_with,
  stop, try_extend, try_issue,
}
import ./driver { check }

pub fn run(memory: Str, office_count: Int, version_count: Int, restarts: Bool) {
  folder = "large-{restarts}"
  var server = start_with(memory, folder)
  [home, first, second, ..] = set_up_row(office_count) else panic("it needs three offices")
  id = try_issue(home, box(50, 100 * office_count)).id()
  for version in 1..version_count {
    expect_status(try_extend(home, id, version), 200, "extending")
  }

  latest = based_on(version_count)
  expect_status(send(first, "/warnings/{id}/accept", latest), 200, "the first acceptance")
  fill_with_expired(home)
  if restarts {
    stop(server)
    server = start_with(memory, folder)
  }

  withdrawal = about_zone(version_count, "Z1")
  expect_status(send(first, "/warnings/{id}/withdraw", withdrawal), 200, "the withdrawal")
  check(ask(home, "/coverage?x=150&y=5").count() == 0, "the withdrawn zone")
  check(ask(home, "/coverage?x=250&y=5").count() == 0, "before the second acceptance")
  expect_status(send(second, "/warnings/{id}/accept", latest), 200, "the second acceptance")
  check(ask(home, "/coverage?x=250&y=5").count() == 1, "after the second acceptance")
  expect_status(send(home, "/warnings/{id}/cancel", latest), 200, "the cancellation")
  check(ask(home, "/coverage?x=250&y=5").count() == 0, "after the cancellation")
  stop(server)
}

fn main() {
  run("64M", office_count: 300, version_count: 200, restarts: true)
}
