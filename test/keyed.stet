// Cancels warnings on a full desk, each time with a new Idempotency-Key.
import json
import ./crowd {
  arc, ask, based_on, expect_status, flood, send, set_up_row, start_with, stop, with_key,
}
import ./driver { check }

// Returns how many warnings the desk took.
pub fn run(memory: Str, cancel_count: Int) -> Int {
  server = start_with(memory, "keyed")
  [_, west] = set_up_row(2) else panic("there are two offices")
  ids = flood(west, arc(0))
  for id in ids[..cancel_count] {
    reply = send(with_key(west, id), "/warnings/{id}/cancel", based_on(1))
    expect_status(reply, 200, "a cancellation with a key")
  }

  last = ids[cancel_count - 1]
  repeat = send(with_key(west, last), "/warnings/{last}/cancel", based_on(1))
  check(repeat.status is 200 | 409, "its repeat")
  versions = json.parse(ask(west, "/warnings/{last}/history").body).at("versions").items().count()
  check(versions == 2, "it's canceled once")
  stop(server)
  ids.size
}

fn main() { _ = run("48M", 6_000) }
