import tasks
import server/scenarios { wait }
import ./desk {
  Change, Staff, answer, assign_zone, change, covered_until, issue, refusal, revise, set_up_desk,
  spillovers_of, waiting, with_server,
}
import ./shapes { at, box, polygon }

with scenarios

// Issues a warning until 10:00 that reaches from WEST to x = 13, and has EAST accept it.
fn accepted_warning(staff: Staff) -> Text {
  id = issue(staff.wes, box(5, 2, 13, 8), at("10:00")).text_at("id")
  expect answer(staff.eve, id, "accept", 1).status() == 200
  id
}

test "an extension adds ground and time at home at once" {
  with_server(() => {
    staff = set_up_desk()
    id = issue(staff.wes, box(2, 2, 5, 5), at("10:00")).text_at("id")
    expect revise(staff.wes, id, "extend", change(1, box(3, 2, 8, 5), at("11:00"))).status() == 200
    expect covered_until(staff.rae, 8, 5) == ["11:00"] and covered_until(staff.rae, 2, 5) == []
  })
}

test "an extension needs a reason, something to add, the warning's office and a live warning" {
  with_server(() => {
    staff = set_up_desk()
    id = issue(staff.wes, box(2, 2, 5, 5), at("10:00")).text_at("id")
    longer = change(1, expires: at("11:00"))
    for reason in [none, some(" ")] {
      expect revise(staff.wes, id, "extend", Change { ..longer, reason }).status() == 400
    }

    expect refusal(revise(staff.wes, id, "extend", change(1, box(3, 3, 5, 5))))
      == "409 adds_nothing"
    expect refusal(revise(staff.eve, id, "extend", longer)) == "403 other_office"

    wait(1h, jumps: 2)
    expect refusal(revise(staff.wes, id, "extend", longer)) == "409 not_live"
  })
}

test "an acceptance stays in effect, but doesn't cover ground that's added later" {
  with_server(() => {
    staff = set_up_desk()
    id = accepted_warning(staff)
    extended = revise(staff.wes, id, "extend", change(1, box(5, 2, 16, 8)))
    expect spillovers_of(extended) == ["EAST pending"]
    expect extended.int_at("spillovers.0.last_accepted") == 1
    expect covered_until(staff.rae, 13, 5) == ["10:00"] and covered_until(staff.rae, 14, 5) == []

    expect refusal(answer(staff.eve, id, "accept", 1)) == "409 stale_version"
    expect answer(staff.eve, id, "decline", 2).status() == 200
    expect covered_until(staff.rae, 13, 5) == ["10:00"] and covered_until(staff.rae, 14, 5) == []
  })
}

test "ground that's given up and added again needs a new acceptance" {
  with_server(() => {
    staff = set_up_desk()
    id = accepted_warning(staff)
    _ = revise(staff.wes, id, "update", change(1, box(5, 2, 11, 8)))
    expect spillovers_of(revise(staff.wes, id, "extend", change(2, box(5, 2, 13, 8))))
      == ["EAST pending"]
    expect covered_until(staff.rae, 11, 5) == ["10:00"] and covered_until(staff.rae, 12, 5) == []

    _ = answer(staff.eve, id, "accept", 3)
    expect covered_until(staff.rae, 12, 5) == ["10:00"]
  })
}

test "`last_accepted` still names a version whose ground has all been given up since" {
  with_server(() => {
    staff = set_up_desk()
    id = accepted_warning(staff)
    _ = revise(staff.wes, id, "update", change(1, box(5, 2, 9, 8)))
    extended = revise(staff.wes, id, "extend", change(2, box(5, 2, 13, 8)))
    expect spillovers_of(extended) == ["EAST pending"]
    expect extended.int_at("spillovers.0.last_accepted") == 1
    expect covered_until(staff.rae, 11, 5) == []
  })
}

test "an acceptance ends when the version that was accepted would have" {
  with_server(() => {
    staff = set_up_desk()
    id = accepted_warning(staff)
    expect spillovers_of(revise(staff.wes, id, "extend", change(1, expires: at("11:00"))))
      == ["EAST pending"]
    expect covered_until(staff.rae, 12, 5) == ["10:00"]
      and covered_until(staff.rae, 6, 5) == ["11:00"]

    wait(1h, jumps: 2)
    expect covered_until(staff.rae, 12, 5) == []
    _ = answer(staff.eve, id, "accept", 2)
    expect covered_until(staff.rae, 12, 5) == ["11:00"]
  })
}

test "a neighbor isn't asked again about an extension that adds nothing in their zones" {
  with_server(() => {
    staff = set_up_desk()
    id = accepted_warning(staff)
    expect spillovers_of(revise(staff.wes, id, "extend", change(1, box(1, 2, 13, 8))))
      == ["EAST accepted"]
    expect covered_until(staff.rae, 13, 8) == ["10:00"]
  })
}

test "an extension asks again only about the zones that it adds to" {
  with_server(() => {
    staff = set_up_desk()
    _ = assign_zone("E2", "EAST", box(20, 0, 30, 10))
    id = issue(staff.wes, box(5, 2, 25, 8), at("10:00")).text_at("id")
    expect waiting(staff.eve) == ["E1 E2"]
    _ = answer(staff.eve, id, "decline", 1)

    _ = revise(staff.wes, id, "extend", change(1, box(5, 2, 28, 8)))
    expect waiting(staff.eve) == ["E2"]
    accepted = answer(staff.eve, id, "accept", 2)
    expect spillovers_of(accepted) == ["EAST mixed"]
      and accepted.int_at("spillovers.0.asked_in") == 2
    expect covered_until(staff.rae, 15, 5) == [] and covered_until(staff.rae, 20, 5) == ["10:00"]
    expect waiting(staff.eve) == []

    // A spillover goes by the zones that it has left.
    updated = revise(staff.wes, id, "update", change(2, box(5, 2, 18, 8)))
    expect spillovers_of(updated) == ["EAST declined"]
      and updated.int_at("spillovers.0.asked_in") == 1
  })
}

test "a neighbor is asked again about a sliver between two slanted edges" {
  with_server(() => {
    staff = set_up_desk()
    id = issue(staff.wes, polygon([(2, 2), (11, 5), (2, 8)]), at("10:00")).text_at("id")
    _ = answer(staff.eve, id, "accept", 1)

    // The corner that moves is at home, and EAST gains no whole-number point.
    wider = polygon([(2, 1), (11, 5), (2, 8)])
    expect spillovers_of(revise(staff.wes, id, "extend", change(1, wider))) == ["EAST pending"]
    expect staff.eve.get("/spillovers").text_at("warnings.0.id") == id
    expect spillovers_of(answer(staff.eve, id, "accept", 2)) == ["EAST accepted"]
  })
}

test "an acceptance that races with an extension never covers the new ground" {
  with_server(() => {
    staff = set_up_desk()
    id = issue(staff.wes, box(5, 2, 13, 8), at("10:00")).text_at("id")
    (accepted, extended) = simulate(
      only: [],
      () => tasks.all(
        () => answer(staff.eve, id, "accept", 1),
        () => revise(staff.wes, id, "extend", change(1, box(5, 2, 16, 8))),
      ),
    )

    expect extended.status() == 200 and covered_until(staff.rae, 14, 5) == []
    if accepted.status() == 200 {
      expect covered_until(staff.rae, 12, 5) == ["10:00"]
    } else {
      expect refusal(accepted) == "409 stale_version" and covered_until(staff.rae, 12, 5) == []
    }
  })
}
