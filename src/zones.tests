import server/scenarios { wait }
import ./desk {
  add_office, admin, assign_zone, forecaster, issue, reader, refusal, set_up_desk, with_server,
}
import ./shapes { at, box, points, polygon }

with scenarios

test "a zone can be assigned, redrawn, given away and removed" {
  with_server(() => {
    for code in ["WEST", "EAST"] { _ = add_office(code) }
    expect assign_zone("Z1", "WEST", box(0, 0, 10, 10)).status() == 201
    expect assign_zone("Z1", "EAST", box(5, 0, 15, 10)).status() == 200

    rae = reader("Rae")
    listed = rae.get("/zones")
    expect listed.int_at("items.size") == 1 and listed.text_at("items.0.office") == "EAST"
    expect listed.json_at("items.0.outline") == json.encode(box(5, 0, 15, 10).corners)

    expect admin().delete("/zones/Z1").status() == 204
    expect admin().delete("/zones/Z1").status() == 404
    expect rae.get("/zones").int_at("items.size") == 0
  })
}

test "zones may share a border, but no ground" {
  with_server(() => {
    _ = add_office("WEST")
    expect assign_zone("Z1", "WEST", box(0, 0, 10, 10)).status() == 201
    expect refusal(assign_zone("Z2", "WEST", box(9, 0, 20, 10))) == "409 zones_overlap"
    expect assign_zone("Z2", "WEST", box(10, 0, 20, 10)).status() == 201
    expect refusal(assign_zone("Z1", "WEST", box(0, 0, 11, 10))) == "409 zones_overlap"

    // This cuts a corner of Z2 that has no whole-number point inside it.
    sliver = polygon([(18, -1), (21, -1), (21, 1)])
    expect refusal(assign_zone("Z3", "WEST", sliver)) == "409 zones_overlap"
  })
}

test "a zone needs an office that exists, and a convex outline on the map" {
  with_server(() => {
    _ = add_office("WEST")
    expect refusal(assign_zone("Z1", "EAST", box(0, 0, 10, 10))) == "400 unknown_office"

    dented = json.encode(points([(0, 0), (4, 0), (2, 1), (4, 4), (0, 4)]))
    off_the_map = `[{"x":0,"y":0},{"x":100000001,"y":0},{"x":0,"y":9}]`
    for outline in [dented, off_the_map] {
      reply = admin().put("/zones/Z1", "\{\"office\":\"WEST\",\"outline\":{outline}}")
      expect reply.status() == 400 and reply.text_at("field").starts_with("outline")
    }
  })
}

test "a forecaster can't assign or remove a zone" {
  with_server(() => {
    _ = add_office("WEST")
    _ = assign_zone("Z1", "WEST", box(0, 0, 10, 10))
    wes = forecaster("Wes", "WEST")
    zone = json.object().put("office", "WEST").put("outline", box(0, 0, 20, 20).corners)
    expect wes.put("/zones/Z1", zone.finish()).status() == 403
    expect wes.delete("/zones/Z1").status() == 403
  })
}

test "a zone can't change under a live warning, which would extend or cut it with no record" {
  with_server(() => {
    staff = set_up_desk()
    _ = issue(staff.wes, box(5, -5, 15, 5), at("10:00"))
    expect refusal(assign_zone("E1", "WEST", box(10, 0, 20, 10))) == "409 zone_in_use"
    expect refusal(assign_zone("E1", "EAST", box(16, 0, 20, 10))) == "409 zone_in_use"
    expect refusal(assign_zone("S1", "EAST", box(0, -9, 20, -5))) == "409 zone_in_use"
    expect refusal(admin().delete("/zones/E1")) == "409 zone_in_use"

    expect assign_zone("E1", "EAST", box(10, 0, 20, 10)).status() == 200  // It's as it was.
    expect assign_zone("N1", "EAST", box(0, 10, 20, 20)).status() == 200

    wait(1h, jumps: 2)
    expect assign_zone("E1", "WEST", box(10, 0, 20, 10)).status() == 200
  })
}
