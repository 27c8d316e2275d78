// Tests of the whole server: crashes and bad disks, who may use each route, and generated requests.
import tasks
import server/access_test { Customer }
import server/request_search
import server/scenarios { Reply, as_user, wait }
import ./desk {
  Staff, a_reason, add_forecaster, add_office, admin, answer, answers_of, assign_zone, change,
  covered_until, cut, forecaster, issue, reader, refusal, revise, set_up_desk, spillovers_of,
  with_key, with_server,
}
import ./shapes { at, box, line }

with scenarios

// Each of these has its own key, so that it can be sent again.
fn issue_accept_and_extend(staff: Staff, id: Str) -> List<Reply> {
  [
    issue(with_key(staff.wes, "issue"), box(0, 0, 1, 1), at("10:00")),
    answer(with_key(staff.eve, "accept"), id, "accept", 1),
    revise(with_key(staff.wes, "extend"), id, "extend", change(1, box(2, 2, 13, 8))),
  ]
}

test "whatever fails, what was acknowledged is kept, and a retry doesn't do it twice" {
  with_server(() => {
    staff = set_up_desk()
    id = issue(staff.wes, box(5, 2, 13, 8), at("10:00")).text_at("id")
    replies = simulate(() => issue_accept_and_extend(staff, id))

    // A call that was cut off has no status, so these match on how it ended.
    if replies[0].end is :status(201) { expect covered_until(staff.rae, 0, 0) == ["10:00"] }
    if replies[1].end is :status(200) { expect covered_until(staff.rae, 12, 5) == ["10:00"] }
    if replies[2].end is :status(200) { expect covered_until(staff.rae, 2, 5) == ["10:00"] }

    expect issue_accept_and_extend(staff, id).map(reply => reply.status()) == [201, 200, 200]
    history = staff.rae.get("/warnings/{id}/history")
    expect history.int_at("versions.size") == 2 and history.int_at("answers.size") == 1
    expect staff.rae.get("/warnings").int_at("items.size") == 2
  })
}

fn withdraw_e1(staff: Staff, id: Str) -> Reply {
  answer(with_key(staff.eve, "withdraw"), id, "withdraw", 1, "E1", a_reason)
}

test "whatever fails, a withdrawal that was acknowledged is kept, and is recorded once" {
  with_server(() => {
    staff = set_up_desk()
    id = issue(staff.wes, box(5, 2, 13, 8), at("10:00")).text_at("id")
    _ = answer(staff.eve, id, "accept", 1)
    reply = simulate(() => withdraw_e1(staff, id))
    if reply.end is :status(200) { expect covered_until(staff.rae, 12, 5) == [] }

    expect withdraw_e1(staff, id).status() == 200
    expect answers_of(staff.rae, id) == ["accepted E1", "withdrawn E1"]
  })
}

test "an idempotency key lasts for a day" {
  with_server(() => {
    wes = with_key(set_up_desk().wes, "issue")
    (area, expires) = (box(2, 2, 8, 8), at("10:00") + 48h)
    id = issue(wes, area, expires).text_at("id")
    wait(23h, jumps: 2)
    expect issue(wes, area, expires).text_at("id") == id
    wait(2h, jumps: 2)
    expect issue(wes, area, expires).text_at("id") != id
  })
}

test "a zone that's given away as a warning is issued is either refused or asked" {
  with_server(() => {
    staff = set_up_desk()
    (issued, given) = simulate(
      only: [],
      () => tasks.all(
        () => issue(staff.wes, box(2, 2, 8, 8), at("10:00")),
        () => assign_zone("W1", "EAST", box(0, 0, 10, 10)),
      ),
    )

    if given.status() == 200 {
      expect spillovers_of(issued) == ["EAST pending"] and covered_until(staff.rae, 5, 5) == []
    } else {
      expect refusal(given) == "409 zone_in_use" and covered_until(staff.rae, 5, 5) == ["10:00"]
    }
  })
}

// Sets up two neighboring offices, and sends each route a request that works.
fn set_up_region(name: Str) -> Customer {
  // The codes leave out `name`, which marks a text as private. Any warning may name any office.
  region = access_test.names.find(name) else panic("it's one of the test's names")
  (home, neighbor, south) = ("HOME-{region}", "NEXT-{region}", 20 * region)
  for code in [home, neighbor] { _ = add_office(code) }
  _ = assign_zone(home, home, box(0, south, 10, south + 10))
  _ = assign_zone(neighbor, neighbor, box(10, south, 14, south + 10))
  _ = assign_zone("FAR-{region}", neighbor, box(14, south, 20, south + 10))
  (issuer, answerer) = (forecaster("{name} issuer", home), forecaster("{name} answerer", neighbor))
  watcher = reader("{name} reader")
  added = add_forecaster("{name} spare", home)
  spare = as_user("{name} spare").with_login(added)

  (narrow, wide) = (box(2, south, 12, south + 8), box(2, south, 15, south + 8))
  ids = List.filled_by(3, _ => issue(issuer, wide, at("23:00")).text_at("id"))
  _ = covered_until(watcher, 5, south + 5)
  _ = answer(answerer, ids[0], "accept", 1)
  _ = revise(issuer, ids[0], "update", change(1, narrow, at("22:00")))
  _ = revise(issuer, ids[0], "extend", change(2, wide, at("23:00")))
  _ = answer(answerer, ids[0], "decline", 3)
  for verb in ["withdraw", "accept"] {
    _ = answer(answerer, ids[0], verb, 3, "{neighbor} FAR-{region}", a_reason)
  }

  _ = answer(answerer, ids[0], "withdraw", 3, neighbor, a_reason)
  _ = revise(issuer, ids[1], "update", cut(1, line((4, south + 9), (3, south))))
  _ = revise(issuer, ids[1], "cancel", change(2))

  Customer {
    people: [issuer, answerer, watcher],
    staff: [admin()],
    staff_only: ["/users/*", "POST /offices", "/zones/:code"],
    refused: [(watcher, "POST PUT DELETE /*")],
    leavers: [(spare, admin().new_request("DELETE", "/users/{added.text_at("id")}", ""))],
  }
}

test "nobody can change the warnings of a region that isn't theirs" {
  set_time_limit(5m)
  access_test.run(with_server, set_up_region, [
    :shared("GET /offices"),
    :shared("GET /zones"),
    :shared("GET /warnings/*"),
    :shared("GET /coverage"),
    :shared_reply("GET /spillovers"),  // One region's warning may be drawn into another's zones.
  ])
}

test "no sequence of requests breaks a rule" (seed: request_search.Seed) {
  set_time_limit(5m)
  request_search.run(with_server, seed, set_up_region)
}
