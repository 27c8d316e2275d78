// Scenes in which the machine's clock is set back. That revives a warning that had expired, perhaps
// on a map that has changed since.
import server/scenarios { move_clock, wait }
import ./desk {
  a_reason, answer, assign_zone, change, covered_until, issue, refusal, revise, set_up_desk,
  spillovers_of, with_server, zones_of,
}
import ./shapes { at, box }

with scenarios

test "a canceled warning covers nothing, even if the clock is set back" {
  with_server(() => {
    staff = set_up_desk()
    id = issue(staff.wes, box(2, 2, 8, 8), at("10:00")).text_at("id")
    expect revise(staff.wes, id, "cancel", change(1)).text_at("status") == "canceled"
    expect covered_until(staff.rae, 5, 5) == []

    move_clock(-1h)
    expect covered_until(staff.rae, 5, 5) == []
    expect refusal(revise(staff.wes, id, "update", change(2))) == "409 not_live"
  })
}

// The proof that every neighbor is asked stops here, since it supposes that time goes forward.
test "a warning that a clock change revives asks a zone's new office at its next revision" {
  with_server(() => {
    staff = set_up_desk()
    id = issue(staff.wes, box(2, 2, 8, 8), at("10:00")).text_at("id")
    move_clock(2h)
    expect assign_zone("W1", "EAST", box(0, 0, 10, 10)).status() == 200

    move_clock(-2h)
    expect staff.rae.get("/warnings/{id}").text_at("status") == "live"
    expect covered_until(staff.rae, 5, 5) == []
    expect spillovers_of(revise(staff.wes, id, "update", change(1))) == ["EAST pending"]
  })
}

test "a revived warning doesn't ask again an office that had answered, until it's extended there" {
  with_server(() => {
    staff = set_up_desk()
    id = issue(staff.wes, box(8, 2, 15, 8), at("10:00")).text_at("id")
    _ = answer(staff.eve, id, "accept", 1)
    _ = revise(staff.wes, id, "extend", change(1, box(2, 2, 15, 8)))
    move_clock(2h)
    expect assign_zone("W1", "EAST", box(0, 0, 10, 10)).status() == 200

    move_clock(-2h)
    expect spillovers_of(revise(staff.wes, id, "update", change(2))) == ["EAST accepted"]
    expect covered_until(staff.rae, 3, 5) == []

    _ = revise(staff.wes, id, "extend", change(3, expires: at("10:01")))
    expect answer(staff.eve, id, "accept", 4).status() == 200
    expect covered_until(staff.rae, 3, 5) == ["10:01"]
  })
}

test "a revived warning covers declined ground that has since become its own office's" {
  with_server(() => {
    staff = set_up_desk()
    id = issue(staff.wes, box(2, 2, 15, 8), at("10:00")).text_at("id")
    _ = answer(staff.eve, id, "decline", 1)
    move_clock(2h)
    expect assign_zone("E1", "WEST", box(10, 0, 20, 10)).status() == 200

    move_clock(-2h)
    expect covered_until(staff.rae, 12, 5) == ["10:00"]
  })
}

test "a zone that a revived warning hasn't asked about is pending, and can't be answered" {
  with_server(() => {
    staff = set_up_desk()
    id = issue(staff.wes, box(5, 2, 15, 8), at("10:00")).text_at("id")
    _ = answer(staff.eve, id, "accept", 1)
    move_clock(2h)
    _ = assign_zone("W1", "EAST", box(0, 0, 10, 10))
    _ = assign_zone("E1", "NORTH", box(10, 0, 20, 10))

    move_clock(-2h)
    expect zones_of(staff.rae, id) == ["E1 pending", "W1 pending"]
    expect refusal(answer(staff.eve, id, "accept", 1, "W1", a_reason)) == "403 no_spillover"

    _ = revise(staff.wes, id, "extend", change(1, expires: at("10:01")))
    expect zones_of(staff.rae, id) == ["E1 pending 2", "W1 pending 2"]
  })
}

// The store's time stands still through so small a step, but reads go by the machine's clock.
test "a clock that steps back under a minute revives a warning only for readers" {
  with_server(() => {
    staff = set_up_desk()
    id = issue(staff.wes, box(2, 2, 15, 8), at("10:00")).text_at("id")
    move_clock(1h + 10s)
    _ = issue(staff.nora, box(2, 12, 8, 18), at("11:00"))  // So the store has seen that time.

    move_clock(-40s)
    expect covered_until(staff.rae, 5, 5) == ["10:00"]
    expect refusal(answer(staff.eve, id, "accept", 1)) == "409 not_live"
    expect refusal(revise(staff.wes, id, "cancel", change(1))) == "409 not_live"

    wait(40s)
    expect covered_until(staff.rae, 5, 5) == []
  })
}
