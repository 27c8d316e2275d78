// Gives each kind of answer, and then cancels, with the longest reason. The memory is filled to the
// brim with live warnings just before each one.
import web
import ./crowd { flood }
import ./desk {
  about_cells, add_office, assign_cell, based_on, cell_coverage, change, forecaster, issue,
  longest_reason, over_every_cell,
}
import ./driver { ask, check, start, stop }

// A warning that reaches this many offices is large, so a few hundred fill the memory.
const office_count = 200

// The office that accepts has this many more zones.
const extra_count = 300

// The server frees a little memory now and then, so this fills it again first.
fn change_when_full(home: web.Client, sender: web.Client, id: Str, verb: Literal, body: Str) {
  _ = flood(home, over_every_cell())
  change(sender, id, verb, body)
}

fn main() {
  server = start("48M")
  for i in 0..office_count {
    add_office(i)
    assign_cell(i, i)
  }

  for i in 0..extra_count { assign_cell(office_count + i, 1) }
  (pending, first_zone) = (based_on(1, none), about_cells(1, 1, 2))
  cancellation = based_on(1, longest_reason)

  (home, accepting, declining) = (forecaster(0), forecaster(1), forecaster(2))
  ids = List.filled_by(10, _ => issue(home, over_every_cell()).id())
  for id in ids {
    change_when_full(home, accepting, id, "accept", pending)
    change_when_full(home, declining, id, "decline", pending)
    check(ask(home, cell_coverage(1)).count() == 1, "after the acceptance")
    check(ask(home, cell_coverage(2)).count() == 0, "after the decline")
    change_when_full(home, accepting, id, "withdraw", first_zone)
    check(ask(home, cell_coverage(1)).count() == 0, "after the withdrawal")
    change_when_full(home, accepting, id, "accept", first_zone)
    check(ask(home, cell_coverage(1)).count() == 1, "after the reversal")
    change_when_full(home, home, id, "cancel", cancellation)
    check(ask(home, cell_coverage(1)).count() == 0, "after the cancellation")
  }

  stop(server, 10s)
}
