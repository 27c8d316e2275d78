import server/scenarios { anonymous, wait }
import ./desk { covered_until, issue, set_up_desk, with_server }
import ./shapes { at, box }

with scenarios

test "the home portion is covered at once, up to its border, until it expires" {
  with_server(() => {
    staff = set_up_desk()
    id = issue(staff.wes, box(2, 2, 15, 8), at("10:00")).text_at("id")
    cover = json.object().put("id", id).put("office", "WEST").put("hazard", "Tornado")
    expect staff.rae.get("/coverage?x=5&y=5").json_at("warnings.0")
      == cover.put("version", 1).put("until", at("10:00")).finish()
    expect covered_until(staff.rae, 2, 2) == ["10:00"]
    expect covered_until(staff.rae, 10, 5) == ["10:00"]  // the border with EAST
    expect covered_until(staff.rae, 1, 2) == []
    expect covered_until(staff.rae, 11, 5) == []

    wait(1h, jumps: 2)
    expect covered_until(staff.rae, 5, 5) == []
  })
}

test "ground in no zone is covered at once, and every warning at a point is listed" {
  with_server(() => {
    staff = set_up_desk()
    _ = issue(staff.wes, box(5, -5, 12, 5), at("10:00"))
    _ = issue(staff.eve, box(8, -5, 15, 5), at("09:30"))
    expect covered_until(staff.rae, 11, -1) == ["09:30", "10:00"]
    expect covered_until(staff.rae, 11, 0) == ["09:30"]  // EAST's border is EAST's.
  })
}

test "a reader has to be signed in, and name a point on the map" {
  with_server(() => {
    staff = set_up_desk()
    expect anonymous().get("/coverage?x=5&y=5").status() == 401
    for query in ["x=5", "x=5&y=0.5", "x=5&y=100000001"] {
      expect staff.rae.get("/coverage?{query}").status() == 400
    }
  })
}
