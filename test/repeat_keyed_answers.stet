// An Idempotency-Key never gets an answer or a cancellation refused, and a repeat is never done
// again, however crowded the desk is and however many keys its sender has used.
import tasks
import web
import ./crowd { at_once, fill_with_expired }
import ./desk { about_zones, based_on, box, issue, longest_reason, set_up_row }
import ./driver { ask, check, expect_status, send, start, stop, with_key }

// The store treats a caller differently from 1,000 keys, and by default stops them at 100,000.
const many_keys = 1_100
const most_keys = 100_000

fn send_keyed(api: web.Client, id: Str, verb: Literal, key: Str, body: Str) -> Int {
  send(with_key(api, "{id}-{key}"), "/warnings/{id}/{verb}", body).status
}

// Without its key, each of the two repeats would undo the answer that came after it.
fn answer_and_cancel(home: web.Client, neighbor: web.Client, id: Str) {
  zone = about_zones(1, ["Z1"])
  check(send_keyed(neighbor, id, "decline", "1", zone) == 200, "a decline")
  check(send_keyed(neighbor, id, "accept", "2", zone) == 200, "a reversal")
  check(send_keyed(neighbor, id, "withdraw", "3", zone) == 200, "a withdrawal")
  check(send_keyed(neighbor, id, "accept", "2", zone) is 200 | 409, "the reversal's repeat")
  check(send_keyed(neighbor, id, "accept", "4", zone) == 200, "another reversal")
  check(send_keyed(neighbor, id, "withdraw", "3", zone) is 200 | 409, "the withdrawal's repeat")
  check(send_keyed(home, id, "cancel", "5", based_on(1)) == 200, "a cancellation")
  check(send_keyed(home, id, "cancel", "5", based_on(1)) is 200 | 409, "its repeat")

  history = ask(home, "/warnings/{id}/history")
  check(history.count("versions") == 2, "it's canceled once")
  check(history.count("answers") == 4, "each answer is recorded once")
}

// Gives long answers until one is refused. From then on, the store takes only small changes.
fn use_up_room(neighbor: web.Client, ids: [Text]) {
  long = about_zones(1, ["Z1"], longest_reason)
  for round in 0..100 {
    for id in ids {
      verb: Literal = if round % 2 == 0 { "withdraw" } else { "accept" }
      reply = send(neighbor, "/warnings/{id}/{verb}", long)
      if reply.status == 507 { return }
      expect_status(reply, 200, "a long answer")
    }
  }

  panic("the room never ran out")
}

fn on_a_full_desk() {
  server = start("48M", "full")
  [home, neighbor] = set_up_row(2) else panic("there are two offices")
  others = List.filled_by(many_keys, n => issue(with_key(home, "{n}"), box(50, 150)).id())
  for id in others {
    check(send_keyed(neighbor, id, "accept", "1", based_on(1)) == 200, "with room")
  }

  ids = List.filled_by(20, _ => issue(home, box(50, 150)).id())
  fill_with_expired(home)
  use_up_room(neighbor, others)
  _ = tasks.map(ids, at_once, id => answer_and_cancel(home, neighbor, id))
  stop(server)
}

fn after_many_keys() {
  server = start("1G", "many")
  [home, neighbor] = set_up_row(2) else panic("there are two offices")
  id = issue(home, box(50, 150)).id()
  _ = tasks.map(List.filled_by(most_keys, n => n), 4 * at_once, n => {
    expect_status(issue(with_key(home, "{n}"), box(-50, -10)), 201, "an issue with a key")
  })

  answer_and_cancel(home, neighbor, id)
  stop(server)
}

fn main() {
  on_a_full_desk()
  after_many_keys()
}
