// Whatever kind of warning fills the desk, every one that's live can be answered or canceled.
import tasks
import web
import ./crowd { at_once, fill_with_expired, flood }
import ./desk {
  about_zones, arc, assign_box, based_on, box, build_history, change, issue, set_up_row, zone_code,
}
import ./driver { ask, check, expect_status, send, start, stop }

// `extra_zones` are the first neighbor's. If `is_wordy`, each neighbor accepts each version but the
// last, with the longest reason.
table Shape | offices: Int | extra_zones: Int | versions: Int | is_wordy: Bool | most: Int {
  long      | 300          | 0                | 150           | false          | 1
  wordy     | 20           | 0                | 40            | true           | 1
  several   | 100          | 0                | 50            | false          | 12
  wide      | 3            | 1_000            | 1             | false          | 1_000
}

// Returns the warning's id, or none if there's no room to issue it.
fn build(shape: Shape, staff: [web.Client]) -> Text? {
  issued = issue(staff[0], box(50, 100 * (shape.offices + shape.extra_zones)))
  if issued.status == 507 { return none }
  id = issued.id()
  build_history(staff[0], id, shape.versions, if shape.is_wordy { staff[1..] } else { [] })
  id
}

fn answer_and_cancel_all(shape: Shape) {
  server = start("48M", shape.name)
  staff = set_up_row(shape.offices)
  for i in 0..shape.extra_zones {
    west = 100 * (shape.offices + i)
    assign_box(zone_code(i), 1, west, west + 100)
  }

  var ids = List<Text>()
  while ids.size < shape.most { ids.push(build(shape, staff) else break) }
  fill_with_expired(staff[0])

  latest = based_on(shape.versions)
  answers = ids.flat_map(id => staff[1..min(staff.size, 1 + at_once)].map(by => (copy id, copy by)))
  _ = tasks.map(answers, at_once, ((id, neighbor)) => change(neighbor, id, "accept", latest))
  check(ask(staff[0], "/coverage?x=150&y=5").count() == ids.size, "after the acceptances")
  _ = tasks.map(ids, at_once, id => {
    change(staff[1], id, "withdraw", about_zones(shape.versions, ["Z1"]))
    change(staff[0], id, "cancel", latest)
  })

  check(ask(staff[0], "/coverage?x=60&y=5").count() == 0, "after the cancellations")
  stop(server)
}

// The store writes out every warning now and then, in whichever request comes next. So one that
// has ended still needs room.
fn outlast_a_long_one() {
  server = start("48M", "ended")
  staff = set_up_row(Shape.long.offices)
  (home, latest) = (staff[0], based_on(Shape.long.versions))
  ended = build(:long, staff) else panic("the desk is empty")
  change(home, ended, "cancel", latest)
  small = issue(home, box(50, 150)).id()
  fill_with_expired(home)
  expect_status(send(home, "/warnings/{ended}/cancel", latest), 409, "canceling it again")
  change(home, small, "cancel", based_on(1))
  stop(server)
}

// A cancellation repeats the outline, so these take the most room to cancel.
fn cancel_a_flood() {
  server = start("48M", "flood")
  [home] = set_up_row(1) else panic("there's one office")
  _ = tasks.map(flood(home, arc(0)), at_once, id => change(home, id, "cancel", based_on(1)))
  check(ask(home, "/coverage?x=10&y=20").count() == 0, "after the flood")
  stop(server)
}

fn main() {
  for shape in Shape.all { answer_and_cancel_all(shape) }
  outlast_a_long_one()
  cancel_a_flood()
}
