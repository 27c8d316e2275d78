import server/scenarios { Reply, anonymous, kill, start }
import ./desk {
  Staff, a_reason, admin, answer, assign_zone, change, issue, revise, set_up_desk, with_server,
}
import ./shapes { at, box }

with scenarios

test "a reader sees who extended a warning, why, what that added and who answered" {
  with_server(() => {
    staff = set_up_desk()
    id = issue(staff.wes, box(2, 2, 8, 8), at("10:00")).text_at("id")
    _ = revise(staff.wes, id, "extend", change(1, box(2, 2, 13, 8)))
    _ = answer(staff.eve, id, "accept", 2)
    _ = revise(staff.wes, id, "extend", change(2, expires: at("11:00")))
    _ = revise(staff.wes, id, "update", change(3, box(2, 2, 12, 8)))
    _ = revise(staff.wes, id, "cancel", change(4))

    record = staff.rae.get("/warnings/{id}/history")
    summaries = List.filled_by(record.int_at("versions.size"), i => {
      fields = ["version", "action", "by.name", "adds_ground", "adds_time", "asks"]
      fields.map(field => record.json_at("versions.{i}.{field}")).join(" ")
    })

    expect summaries == [
      `1 "issue" "Wes" false false []`,
      `2 "extension" "Wes" true false ["EAST"]`,
      `3 "extension" "Wes" false true ["EAST"]`,
      `4 "update" "Wes" false false []`,
      `5 "cancellation" "Wes" false false []`,
    ]
    expect record.text_at("versions.1.reason") == "The storm has turned."
    expect record.int_at("answers.size") == 1 and record.int_at("answers.0.based_on") == 2
    expect record.text_at("answers.0.verdict") == "accepted"
    expect record.text_at("answers.0.by.office") == "EAST"

    expect anonymous().get("/warnings/{id}/history").status() == 401
    expect staff.rae.get("/warnings/none/history").status() == 404
  })
}

test "a past version reads the same after answers, revisions, its author's removal and a crash" {
  with_server(() => {
    staff = set_up_desk()
    id = issue(staff.wes, box(2, 2, 13, 8), at("10:00")).text_at("id")
    path = "/warnings/{id}/history"
    first = staff.rae.get(path)
    expect first.json_at("versions.0.outline") == json.encode(box(2, 2, 13, 8).corners)

    _ = answer(staff.eve, id, "decline", 1)
    _ = revise(staff.wes, id, "update", change(1, box(2, 2, 8, 8), at("09:30")))
    expect admin().delete("/users/{first.text_at("versions.0.by.id")}").status() == 204
    kill()
    start([])

    later = staff.rae.get(path)
    expect later.int_at("versions.size") == 2
    expect later.json_at("versions.0") == first.json_at("versions.0")
  })
}

// Returns the id of a warning with three versions and three answers.
fn issue_and_answer(staff: Staff) -> Text {
  expect assign_zone("E2", "EAST", box(20, 0, 30, 10)).status() == 201
  id = issue(staff.wes, box(5, 0, 25, 10), at("10:00")).text_at("id")
  replies = [
    answer(staff.eve, id, "accept", 1, "E1", a_reason),
    revise(staff.wes, id, "update", change(1, box(6, 0, 25, 10))),
    answer(staff.eve, id, "accept", 1, "E2", a_reason),
    revise(staff.wes, id, "extend", change(2, box(6, 0, 28, 10))),
    answer(staff.eve, id, "decline", 3),
  ]

  expect replies.all(reply => reply.status() == 200)
  id
}

// Returns a history's versions and then its answers, as in [`1 "issue"`, `"accepted" ["E1"]`].
fn entries(history: Reply) -> List<Text> {
  versions = List.filled_by(history.int_at("versions.size"), i => {
    "{history.json_at("versions.{i}.version")} {history.json_at("versions.{i}.action")}"
  })

  versions + List.filled_by(history.int_at("answers.size"), i => {
    "{history.json_at("answers.{i}.verdict")} {history.json_at("answers.{i}.zones")}"
  })
}

test "one version's history has just that version, and the answers that were based on it" {
  with_server(() => {
    staff = set_up_desk()
    path = "/warnings/{issue_and_answer(staff)}/history"
    expect entries(staff.rae.get("{path}?version=1"))
      == [`1 "issue"`, `"accepted" ["E1"]`, `"accepted" ["E2"]`]
    expect entries(staff.rae.get("{path}?version=2")) == [`2 "update"`]

    third = staff.rae.get("{path}?version=3")
    expect entries(third) == [`3 "extension"`, `"declined" ["E2"]`]
    expect ["adds_ground", "adds_time", "asks"].map(field => third.json_at("versions.0.{field}"))
      == ["true", "false", `["EAST"]`]

    whole = staff.rae.get(path)
    expect whole.int_at("versions.size") == 3 and whole.int_at("answers.size") == 3
  })
}

test "a version has to be a whole number from 1 that the warning has reached" {
  with_server(() => {
    staff = set_up_desk()
    id = issue_and_answer(staff)
    path = "/warnings/{id}/history"
    for number in ["4", "99999999999999999999"] {
      expect staff.rae.get("{path}?version={number}").status() == 404
    }

    for word in ["0", "00", "two", "", "-1", "1.5", "1e0", "1&version=2"] {
      expect staff.rae.get("{path}?version={word}").status() == 400
    }

    expect anonymous().get("{path}?version=1").status() == 401
    expect staff.rae.get("/warnings/none/history?version=1").status() == 404

    _ = revise(staff.wes, id, "cancel", change(3))
    expect entries(staff.rae.get("{path}?version=4")) == [`4 "cancellation"`]
    kill()
    start([])
    expect entries(staff.rae.get("{path}?version=4")) == [`4 "cancellation"`]
  })
}
