// Starts the server on data that takes more of its memory than when it was saved, as after an
// upgrade. Its warnings have to be stoppable, as it is or with the setting that it asks for.
import exec
import io
import tasks
import ./crowd {
  arc, at_once, based_on, box, expect_status, fill_with_expired, flood, send, set_up_row,
  start_with, stop, try_extend, try_issue,
}
import ./driver { check }

// Returns the server, and the STET_MEMORY that it asked for as it started, if it did.
fn start_and_listen(memory: Str, folder: Str) -> (exec.Child, Text?) {
  server = start_with(memory, folder, :file("log", :truncate))
  (_, rest) = io.read_text("log").cut_text("STET_MEMORY=")
  (server, rest.map(text => copy (text.words().first() else "")))
}

fn start_as_advised(memory: Str, folder: Str) -> exec.Child {
  (server, advice) = start_and_listen(memory, folder)
  enough = advice else return server
  stop(server)
  (advised, more) = start_and_listen(enough, folder)
  check(more is none, "it asks for nothing once it has enough")
  advised
}

fn after_many_expired() {
  var server = start_with("96M", "expired")
  [west, east] = set_up_row(2) else panic("there are two offices")
  ids = List.filled_by(20, _ => try_issue(west, box(50, 150)).id())
  fill_with_expired(west)
  stop(server)

  server = start_as_advised("72M", "expired")
  expect_status(send(west, "/warnings/{ids[0]}/cancel", based_on(1)), 200, "the cancellation")
  expect_status(send(east, "/warnings/{ids[1]}/accept", based_on(1)), 200, "the acceptance")
  expect_status(send(east, "/warnings/{ids[2]}/decline", based_on(1)), 200, "the decline")
  stop(server)
}

// The data fits, but there's no room to cancel it all.
fn under_a_flood() {
  var server = start_with("48M", "flood")
  [home] = set_up_row(1) else panic("there's one office")
  ids = flood(home, arc(0))
  stop(server)

  server = start_as_advised("34M", "flood")
  _ = tasks.map(ids, at_once, id => {
    expect_status(send(home, "/warnings/{id}/cancel", based_on(1)), 200, "canceling the flood")
  })

  stop(server)
}

// The data fits, but there's no room to change its largest warning.
fn with_a_long_history() {
  var server = start_with("64M", "long")
  home = set_up_row(300)[0]
  id = try_issue(home, box(50, 30_000)).id()
  for version in 1..200 {
    expect_status(try_extend(home, id, version), 200, "extending")
  }

  fill_with_expired(home)
  stop(server)

  server = start_as_advised("34M", "long")
  expect_status(send(home, "/warnings/{id}/cancel", based_on(200)), 200, "canceling the long one")
  stop(server)
}

fn main() {
  after_many_expired()
  under_a_flood()
  with_a_long_history()
}
