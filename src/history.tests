import server/scenarios { anonymous, kill, start }
import ./desk { admin, change, issue, respond, revise, set_up_desk, with_server }
import ./shapes { at, box }

with scenarios

test "a reader sees who extended a warning, why, what that added and who answered" {
  with_server(() => {
    staff = set_up_desk()
    id = issue(staff.wes, box(2, 2, 8, 8), at("10:00")).text_at("id")
    _ = revise(staff.wes, id, "extend", change(1, box(2, 2, 13, 8)))
    _ = respond(staff.eve, id, "accept", 2)
    _ = revise(staff.wes, id, "extend", change(2, expires: at("11:00")))
    _ = revise(staff.wes, id, "update", change(3, box(2, 2, 12, 8)))
    _ = revise(staff.wes, id, "cancel", change(4))

    record = staff.rae.get("/warnings/{id}/history")
    summaries = List.filled_by(record.int_at("versions.size"), i => {
      fields = ["version", "action", "by.name", "adds_ground", "adds_time", "asks"]
      fields.map(field => record.json_at("versions.{i}.{field}")).join(" ")
    })

    expect summaries == [
      `1 "issue" "Wes" false false []`,
      `2 "extension" "Wes" true false ["EAST"]`,
      `3 "extension" "Wes" false true ["EAST"]`,
      `4 "update" "Wes" false false []`,
      `5 "cancellation" "Wes" false false []`,
    ]
    expect record.text_at("versions.1.reason") == "The storm has turned."
    expect record.int_at("answers.size") == 1 and record.int_at("answers.0.based_on") == 2
    expect record.text_at("answers.0.verdict") == "accepted"
    expect record.text_at("answers.0.by.office") == "EAST"

    expect anonymous().get("/warnings/{id}/history").status() == 401
    expect staff.rae.get("/warnings/none/history").status() == 404
  })
}

test "a past version reads the same after answers, revisions, its author's removal and a crash" {
  with_server(() => {
    staff = set_up_desk()
    id = issue(staff.wes, box(2, 2, 13, 8), at("10:00")).text_at("id")
    path = "/warnings/{id}/history"
    first = staff.rae.get(path)
    expect first.json_at("versions.0.outline") == json.encode(box(2, 2, 13, 8).corners)

    _ = respond(staff.eve, id, "decline", 1)
    _ = revise(staff.wes, id, "update", change(1, box(2, 2, 8, 8), at("09:30")))
    expect admin().delete("/users/{first.text_at("versions.0.by.id")}").status() == 204
    kill()
    start([])

    later = staff.rae.get(path)
    expect later.int_at("versions.size") == 2
    expect later.json_at("versions.0") == first.json_at("versions.0")
  })
}
