import tasks
import server/scenarios { wait }
import ./desk {
  change, covered_until, forecaster, issue, refusal, revise, set_up_desk, with_server,
}
import ./shapes { at, box, polygon }

with scenarios

test "an update shrinks a warning's ground, its time or both" {
  with_server(() => {
    staff = set_up_desk()
    id = issue(staff.wes, box(2, 2, 8, 8), at("11:00")).text_at("id")
    expect revise(staff.wes, id, "update", change(1, box(2, 2, 5, 8))).int_at("version") == 2
    expect covered_until(staff.rae, 5, 5) == ["11:00"] and covered_until(staff.rae, 6, 5) == []

    colleague = forecaster("Will", "WEST")
    expect revise(colleague, id, "update", change(2, expires: at("10:00"))).status() == 200
    expect covered_until(staff.rae, 5, 5) == ["10:00"] and covered_until(staff.rae, 6, 5) == []
  })
}

test "an update that adds ground or time is refused, even if the area gets smaller" {
  with_server(() => {
    staff = set_up_desk()
    issued = issue(staff.wes, box(2, 2, 8, 8), at("10:00"))
    id = issued.text_at("id")
    tiny = polygon([(7, 4), (9, 5), (7, 6)])
    expect refusal(revise(staff.wes, id, "update", change(1, tiny))) == "409 adds_ground"

    later = change(1, box(3, 3, 4, 4), at("10:00") + 1us)
    expect refusal(revise(staff.wes, id, "update", later)) == "409 adds_time"
    expect staff.rae.get("/warnings/{id}").body == issued.body

    // Nor can ground that was given up be taken back.
    expect revise(staff.wes, id, "update", change(1, box(2, 2, 5, 8))).status() == 200
    expect refusal(revise(staff.wes, id, "update", change(2, box(2, 2, 8, 8)))) == "409 adds_ground"
  })
}

test "only the warning's office revises it, and only while it's live" {
  with_server(() => {
    staff = set_up_desk()
    id = issue(staff.wes, box(2, 2, 15, 8), at("10:00")).text_at("id")
    expect refusal(revise(staff.wes, id, "update", change(1, expires: at("08:00"))))
      == "400 expires_in_past"
    for action in ["update", "cancel"] {
      expect refusal(revise(staff.eve, id, action, change(1))) == "403 other_office"
      expect refusal(revise(staff.rae, id, action, change(1))) == "403 not_a_forecaster"
      expect revise(staff.wes, "none", action, change(1)).status() == 404
    }

    wait(1h, jumps: 2)
    for action in ["update", "cancel"] {
      expect refusal(revise(staff.wes, id, action, change(1))) == "409 not_live"
    }
  })
}

test "a cancellation that's refused changes nothing" {
  with_server(() => {
    staff = set_up_desk()
    id = issue(staff.wes, box(2, 2, 15, 8), at("10:00")).text_at("id")
    _ = revise(staff.wes, id, "update", change(1, box(2, 2, 14, 8)))
    history = staff.rae.get("/warnings/{id}/history").body
    for based_on in [1, 3] {
      expect refusal(revise(staff.wes, id, "cancel", change(based_on))) == "409 stale_version"
    }

    expect refusal(revise(staff.eve, id, "cancel", change(2))) == "403 other_office"
    expect staff.rae.get("/warnings/{id}/history").body == history
    expect covered_until(staff.rae, 5, 5) == ["10:00"]
  })
}

test "when two forecasters revise the same version at once, one is told to look again" {
  with_server(() => {
    staff = set_up_desk()
    id = issue(staff.wes, box(2, 2, 8, 8), at("10:00")).text_at("id")
    colleague = forecaster("Will", "WEST")
    (left, right) = simulate(
      only: [],
      () => tasks.all(
        () => revise(staff.wes, id, "update", change(1, box(2, 2, 5, 8))),
        () => revise(colleague, id, "update", change(1, box(5, 2, 8, 8))),
      ),
    )

    (won, lost) = if left.status() == 200 { (left, right) } else { (right, left) }
    expect refusal(lost) == "409 stale_version"
    expect staff.rae.get("/warnings/{id}").body == won.body
  })
}
