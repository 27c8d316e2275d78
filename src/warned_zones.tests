import server/scenarios { anonymous, wait }
import ./desk { answer, change, issue, revise, set_up_desk, with_server, zones_of }
import ./shapes { at, box, polygon }

with scenarios

test "a reader sees each zone that a live warning reaches into, in order" {
  with_server(() => {
    staff = set_up_desk()
    id = issue(staff.wes, box(5, -5, 15, 10), at("10:00")).text_at("id")  // It only touches N1.
    path = "/warnings/{id}/zones"
    expect staff.rae.get(path).body
      == `{"version":1,"zones":[{"code":"E1","office":"EAST","status":"pending","asked_in":1},`
        + `{"code":"W1","office":"WEST","status":"home","until":"2027-03-01T10:00:00.000Z"}]}`
    expect anonymous().get(path).status() == 401
    expect staff.rae.get("/warnings/none/zones").status() == 404

    wait(1h, jumps: 2)
    expect staff.rae.get(path).body == `{"version":1,"zones":[]}`
  })
}

test "a zone loses its `until` when what was accepted there runs out" {
  with_server(() => {
    staff = set_up_desk()
    id = issue(staff.wes, box(5, 2, 15, 8), at("10:00")).text_at("id")
    _ = answer(staff.eve, id, "accept", 1)
    _ = revise(staff.wes, id, "update", change(1, expires: at("09:30")))
    _ = revise(staff.wes, id, "extend", change(2, expires: at("11:00")))
    expect zones_of(staff.rae, id) == ["E1 pending 3 09:30", "W1 home 11:00"]

    wait(30m, jumps: 2)
    expect zones_of(staff.rae, id) == ["E1 pending 3", "W1 home 11:00"]
  })
}

test "what's left of an acceptance gives no `until` if it's all on the zone's border" {
  with_server(() => {
    staff = set_up_desk()
    id = issue(staff.wes, box(5, 2, 15, 8), at("10:00")).text_at("id")
    _ = answer(staff.eve, id, "accept", 1)
    _ = revise(staff.wes, id, "update", change(1, box(5, 2, 10, 8)))
    _ = revise(staff.wes, id, "extend", change(2, box(5, 2, 15, 8)))
    expect zones_of(staff.rae, id) == ["E1 pending 3", "W1 home 10:00"]
  })
}

test "a sliver with no whole-number point inside it has an `until`" {
  with_server(() => {
    staff = set_up_desk()
    id = issue(staff.wes, polygon([(18, -1), (21, -1), (21, 1)]), at("10:00")).text_at("id")
    _ = answer(staff.eve, id, "accept", 1)
    expect zones_of(staff.rae, id) == ["E1 accepted 1 10:00"]
  })
}
