import server/scenarios { anonymous, kill, start, wait }
import ./desk { admin, issue, refusal, set_up_desk, with_server }
import ./shapes { at, box }

with scenarios

test "a warning is live until it expires, and survives a crash" {
  with_server(() => {
    staff = set_up_desk()
    issued = issue(staff.wes, box(2, 2, 8, 8), at("10:00"))
    expect issued.status() == 201 and issued.text_at("status") == "live"
    expect issued.text_at("office") == "WEST" and issued.int_at("version") == 1
    expect issued.json_at("outline") == json.encode(box(2, 2, 8, 8).corners)
    expect issued.text_at("expires") == "2027-03-01T10:00:00.000Z"

    kill()
    start([])
    path = "/warnings/{issued.text_at("id")}"
    expect staff.rae.get(path).body == issued.body

    wait(1h, jumps: 2)
    expect staff.rae.get(path).text_at("status") == "expired"
  })
}

test "only a forecaster issues a warning, and only for the future" {
  with_server(() => {
    staff = set_up_desk()
    area = box(2, 2, 8, 8)
    expect issue(anonymous(), area, at("10:00")).status() == 401
    expect refusal(issue(staff.rae, area, at("10:00"))) == "403 not_a_forecaster"
    expect refusal(issue(admin(), area, at("10:00"))) == "403 not_a_forecaster"
    expect refusal(issue(staff.wes, area, at("08:59"))) == "400 expires_in_past"
    expect staff.rae.get("/warnings").int_at("items.size") == 0
  })
}

test "anyone who's signed in can list warnings, newest first" {
  with_server(() => {
    staff = set_up_desk()
    first = issue(staff.wes, box(2, 2, 8, 8), at("10:00"))
    second = issue(staff.eve, box(12, 2, 18, 8), at("09:30"))
    listed = staff.rae.get("/warnings")
    expect listed.json_at("items.0") == second.body and listed.json_at("items.1") == first.body
    expect anonymous().get("/warnings").status() == 401
    expect staff.rae.get("/warnings/none").status() == 404
  })
}

test "an expiration that readers couldn't parse is refused" {
  with_server(() => {
    staff = set_up_desk()
    new = json.object().put("hazard", "Tornado").put("outline", box(2, 2, 8, 8).corners)
    too_late = "9999-12-31T23:00:00-01:00"
    expect staff.wes.post("/warnings", (copy new).put("expires", too_late).finish()).status() == 400

    issued = staff.wes.post("/warnings", new.put("expires", "9999-12-31T23:59:59Z").finish())
    expect issued.text_at("expires") == "9999-12-31T23:59:59.000Z"

    extension =
      json.object().put("based_on", 1).put("reason", "Still going").put("expires", too_late)
    expect staff.wes.post("/warnings/{issued.text_at("id")}/extend", extension.finish()).status()
      == 400
  })
}
