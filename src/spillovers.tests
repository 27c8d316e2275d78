import tasks
import server/scenarios { wait }
import ./desk {
  answer, assign_zone, change, covered_until, forecaster, issue, refusal, revise, set_up_desk,
  spillovers_of, with_server,
}
import ./shapes { at, box, polygon }

with scenarios

test "a spillover takes effect only in the zones of the office that accepts it" {
  with_server(() => {
    staff = set_up_desk()
    issued = issue(staff.wes, box(5, 5, 15, 15), at("10:00"))
    id = issued.text_at("id")
    expect spillovers_of(issued) == ["EAST pending", "NORTH pending"]
    expect covered_until(staff.rae, 12, 7) == []

    expect spillovers_of(answer(staff.eve, id, "accept", 1)) == ["EAST accepted", "NORTH pending"]
    expect covered_until(staff.rae, 12, 7) == ["10:00"]
    expect covered_until(staff.rae, 16, 7) == [] and covered_until(staff.rae, 12, 12) == []

    expect spillovers_of(answer(staff.nora, id, "decline", 1))
      == ["EAST accepted", "NORTH declined"]
    expect covered_until(staff.rae, 12, 12) == [] and covered_until(staff.rae, 7, 7) == ["10:00"]
  })
}

test "touching a border is no spillover, and an office with two zones is asked once" {
  with_server(() => {
    staff = set_up_desk()
    _ = assign_zone("E2", "EAST", box(20, 0, 30, 10))
    expect spillovers_of(issue(staff.wes, box(0, 0, 10, 10), at("10:00"))) == []
    expect spillovers_of(issue(staff.wes, box(5, 2, 25, 8), at("10:00"))) == ["EAST pending"]
  })
}

test "a sliver with no whole-number point inside it is a spillover" {
  with_server(() => {
    staff = set_up_desk()

    // It cuts the corner of EAST from (19.5, 0) to (20, 0.33), and has no other ground in a zone.
    sliver = polygon([(18, -1), (21, -1), (21, 1)])
    expect spillovers_of(issue(staff.wes, sliver, at("10:00"))) == ["EAST pending"]
  })
}

test "only the neighbor answers, once, about a version that exists, while it's live" {
  with_server(() => {
    staff = set_up_desk()
    id = issue(staff.wes, box(5, 2, 15, 8), at("10:00")).text_at("id")
    late = issue(staff.wes, box(5, 2, 15, 8), at("09:30")).text_at("id")
    expect refusal(answer(staff.wes, id, "accept", 1)) == "403 no_spillover"
    expect refusal(answer(staff.nora, id, "accept", 1)) == "403 no_spillover"
    expect refusal(answer(staff.rae, id, "accept", 1)) == "403 not_a_forecaster"
    expect answer(staff.eve, "none", "accept", 1).status() == 404
    for version in [0, 2] {
      expect refusal(answer(staff.eve, id, "accept", version)) == "409 stale_version"
    }

    expect answer(staff.eve, id, "decline", 1).status() == 200
    expect refusal(answer(staff.eve, id, "accept", 1)) == "409 already_answered"

    wait(30m, jumps: 2)
    expect refusal(answer(staff.eve, late, "accept", 1)) == "409 not_live"
  })
}

test "an update keeps the answers, shrinks what was accepted, and withdraws what it leaves" {
  with_server(() => {
    staff = set_up_desk()
    id = issue(staff.wes, box(5, 5, 15, 15), at("10:00")).text_at("id")
    _ = revise(staff.wes, id, "update", change(1, box(5, 5, 14, 15)))

    // Version 2 has nothing that Eve didn't see in version 1.
    expect answer(staff.eve, id, "accept", 1).status() == 200
    updated = revise(staff.wes, id, "update", change(2, box(5, 5, 12, 10), at("09:45")))
    expect spillovers_of(updated) == ["EAST accepted"]
    expect covered_until(staff.rae, 12, 7) == ["09:45"] and covered_until(staff.rae, 13, 7) == []
    expect refusal(answer(staff.nora, id, "accept", 3)) == "403 no_spillover"

    _ = revise(staff.wes, id, "cancel", change(3))
    expect covered_until(staff.rae, 12, 7) == []
  })
}

test "a forecaster sees the live warnings that are waiting for their office" {
  with_server(() => {
    staff = set_up_desk()
    ids = ["11:00", "09:30", "10:00", "10:00", "10:30"].map(clock => {
      issue(staff.wes, box(5, 2, 15, 8), at(clock)).text_at("id")
    })

    _ = answer(staff.eve, ids[2], "accept", 1)
    _ = revise(staff.wes, ids[3], "cancel", change(1))
    wait(30m, jumps: 2)
    pending = staff.eve.get("/spillovers")
    expect pending.int_at("warnings.size") == 2
    expect pending.text_at("warnings.0.id") == ids[4] and pending.text_at("warnings.1.id") == ids[0]
    expect staff.nora.get("/spillovers").int_at("warnings.size") == 0
    expect staff.rae.get("/spillovers").status() == 403
  })
}

test "when two forecasters answer at once, only one answer counts" {
  with_server(() => {
    staff = set_up_desk()
    id = issue(staff.wes, box(5, 2, 15, 8), at("10:00")).text_at("id")
    colleague = forecaster("Ed", "EAST")
    (yes, no) = simulate(
      only: [],
      () => tasks.all(
        () => answer(staff.eve, id, "accept", 1),
        () => answer(colleague, id, "decline", 1),
      ),
    )

    is_accepted = yes.status() == 200
    expect refusal(if is_accepted { no } else { yes }) == "409 already_answered"
    expect covered_until(staff.rae, 12, 5).is_empty() != is_accepted
  })
}
