// Starts the server on data that takes more of its memory than when it was saved, as after an
// upgrade. Its warnings have to be stoppable, as it is or with the setting that it asks for.
import exec
import io
import tasks
import ./crowd { at_once, fill_with_expired, flood }
import ./desk { arc, based_on, box, build_history, change, issue, set_up_row }
import ./driver { check, start, stop }

// Returns the server, and the STET_MEMORY that it asked for as it started, if it did.
fn start_and_listen(memory: Str, folder: Str) -> (exec.Child, Text?) {
  server = start(memory, folder, :file("log", :truncate))
  (_, rest) = io.read_text("log").cut_text("STET_MEMORY=")
  (server, rest.map(text => copy (text.words().first() else "")))
}

fn start_as_advised(memory: Str, folder: Str) -> exec.Child {
  (server, advice) = start_and_listen(memory, folder)
  enough = advice else return server
  stop(server)
  (advised, more) = start_and_listen(enough, folder)
  check(more is none, "it asks for nothing once it has enough")
  advised
}

fn after_many_expired() {
  var server = start("96M", "expired")
  [west, east] = set_up_row(2) else panic("there are two offices")
  ids = List.filled_by(20, _ => issue(west, box(50, 150)).id())
  fill_with_expired(west)
  stop(server)

  server = start_as_advised("72M", "expired")
  change(west, ids[0], "cancel", based_on(1))
  change(east, ids[1], "accept", based_on(1))
  change(east, ids[2], "decline", based_on(1))
  stop(server)
}

// The data fits, but there's no room to cancel it all.
fn under_a_flood() {
  var server = start("48M", "flood")
  [home] = set_up_row(1) else panic("there's one office")
  ids = flood(home, arc(0))
  stop(server)

  server = start_as_advised("34M", "flood")
  _ = tasks.map(ids, at_once, id => change(home, id, "cancel", based_on(1)))
  stop(server)
}

// The data fits, but there's no room to change its largest warning.
fn with_a_long_history() {
  var server = start("64M", "long")
  home = set_up_row(300)[0]
  id = issue(home, box(50, 30_000)).id()
  build_history(home, id, 200)
  fill_with_expired(home)
  stop(server)

  server = start_as_advised("34M", "long")
  change(home, id, "cancel", based_on(200))
  stop(server)
}

fn main() {
  after_many_expired()
  under_a_flood()
  with_a_long_history()
}
