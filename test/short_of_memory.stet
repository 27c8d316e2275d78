// Starts the server on data that takes more of its memory than when it was saved, as after an
// upgrade. Its warnings have to be stoppable, as it is or with the setting that it asks for.
import exec
import io
import ./crowd {
  based_on, box, expect_status, fill_with_expired, send, set_up_row, start_with, stop, try_issue,
}

// Returns the server, and the STET_MEMORY that it asked for as it started, if it did.
fn start_and_listen(memory: Str, folder: Str) -> (exec.Child, Text?) {
  server = start_with(memory, folder, :file("log", :truncate))
  (_, rest) = io.read_text("log").cut_text("STET_MEMORY=")
  (server, rest.map(text => copy (text.words().first() else "")))
}

fn start_as_advised(memory: Str, folder: Str) -> exec.Child {
  (server, advice) = start_and_listen(memory, folder)
  enough = advice else return server
  stop(server)
  start_with(enough, folder)
}

fn after_many_expired() {
  var server = start_with("96M", "expired")
  [west, east] = set_up_row(2) else panic("there are two offices")
  ids = List.filled_by(20, _ => try_issue(west, box(50, 150)).id())
  fill_with_expired(west)
  stop(server)

  server = start_as_advised("72M", "expired")
  expect_status(send(west, "/warnings/{ids[0]}/cancel", based_on(1)), 200, "the cancellation")
  expect_status(send(east, "/warnings/{ids[1]}/accept", based_on(1)), 200, "the acceptance")
  expect_status(send(east, "/warnings/{ids[2]}/decline", based_on(1)), 200, "the decline")
  stop(server)
}

fn main() { after_many_expired() }
