// Cancels warnings on a full desk, each time with a new Idempotency-Key.
import ./crowd { flood }
import ./desk { arc, based_on, change, set_up_row }
import ./driver { ask, check, send, start, stop, with_key }

// Returns how many warnings the desk took.
pub fn run(memory: Str, cancel_count: Int) -> Int {
  server = start(memory, "keyed")
  [_, west] = set_up_row(2) else panic("there are two offices")
  ids = flood(west, arc(0))
  for id in ids[..cancel_count] { change(with_key(west, id), id, "cancel", based_on(1)) }

  last = ids[cancel_count - 1]
  repeat = send(with_key(west, last), "/warnings/{last}/cancel", based_on(1))
  check(repeat.status is 200 | 409, "its repeat")
  check(ask(west, "/warnings/{last}/history").count("versions") == 2, "it's canceled once")
  stop(server)
  ids.size
}

fn main() { _ = run("48M", 6_000) }
