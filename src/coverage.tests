import server/scenarios { anonymous, move_clock, wait }
import ./desk {
  admin, answer, assign_zone, change, covered_until, issue, refusal, revise, set_up_desk,
  spillovers_of, with_server,
}
import ./shapes { at, box }

with scenarios

test "the home portion is covered at once, up to its border, until it expires" {
  with_server(() => {
    staff = set_up_desk()
    id = issue(staff.wes, box(2, 2, 15, 8), at("10:00")).text_at("id")
    cover = json.object().put("id", id).put("office", "WEST").put("hazard", "Tornado")
    expect staff.rae.get("/coverage?x=5&y=5").json_at("warnings.0")
      == cover.put("version", 1).put("until", at("10:00")).finish()
    expect covered_until(staff.rae, 2, 2) == ["10:00"]
    expect covered_until(staff.rae, 10, 5) == ["10:00"]  // the border with EAST
    expect covered_until(staff.rae, 1, 2) == []
    expect covered_until(staff.rae, 11, 5) == []

    wait(1h, jumps: 2)
    expect covered_until(staff.rae, 5, 5) == []
  })
}

test "ground in no zone is covered at once, and every warning at a point is listed" {
  with_server(() => {
    staff = set_up_desk()
    _ = issue(staff.wes, box(5, -5, 12, 5), at("10:00"))
    _ = issue(staff.eve, box(8, -5, 15, 5), at("09:30"))
    expect covered_until(staff.rae, 11, -1) == ["09:30", "10:00"]
    expect covered_until(staff.rae, 11, 0) == ["09:30"]  // EAST's border is EAST's.
  })
}

test "a reader has to be signed in, and name a point on the map" {
  with_server(() => {
    staff = set_up_desk()
    expect anonymous().get("/coverage?x=5&y=5").status() == 401
    for query in ["x=5", "x=5&y=0.5", "x=5&y=100000001"] {
      expect staff.rae.get("/coverage?{query}").status() == 400
    }
  })
}

test "a zone can't change under a live warning, which would extend or cut it with no record" {
  with_server(() => {
    staff = set_up_desk()
    _ = issue(staff.wes, box(5, -5, 15, 5), at("10:00"))
    expect refusal(assign_zone("E1", "WEST", box(10, 0, 20, 10))) == "409 zone_in_use"
    expect refusal(assign_zone("E1", "EAST", box(16, 0, 20, 10))) == "409 zone_in_use"
    expect refusal(assign_zone("S1", "EAST", box(0, -9, 20, -5))) == "409 zone_in_use"
    expect refusal(admin().delete("/zones/E1")) == "409 zone_in_use"

    expect assign_zone("E1", "EAST", box(10, 0, 20, 10)).status() == 200  // It's as it was.
    expect assign_zone("N1", "EAST", box(0, 10, 20, 20)).status() == 200

    wait(1h, jumps: 2)
    expect assign_zone("E1", "WEST", box(10, 0, 20, 10)).status() == 200
  })
}

// The proof that every neighbor is asked stops here, since it supposes that time goes forward.
test "a warning that a clock change revives asks a zone's new office at its next revision" {
  with_server(() => {
    staff = set_up_desk()
    id = issue(staff.wes, box(2, 2, 8, 8), at("10:00")).text_at("id")
    move_clock(2h)
    expect assign_zone("W1", "EAST", box(0, 0, 10, 10)).status() == 200

    move_clock(-2h)
    expect staff.rae.get("/warnings/{id}").text_at("status") == "live"
    expect covered_until(staff.rae, 5, 5) == []
    expect spillovers_of(revise(staff.wes, id, "update", change(1))) == ["EAST pending"]
  })
}

test "a revived warning doesn't ask again an office that had answered, until it's extended there" {
  with_server(() => {
    staff = set_up_desk()
    id = issue(staff.wes, box(8, 2, 15, 8), at("10:00")).text_at("id")
    _ = answer(staff.eve, id, "accept", 1)
    _ = revise(staff.wes, id, "extend", change(1, box(2, 2, 15, 8)))
    move_clock(2h)
    expect assign_zone("W1", "EAST", box(0, 0, 10, 10)).status() == 200

    move_clock(-2h)
    expect spillovers_of(revise(staff.wes, id, "update", change(2))) == ["EAST accepted"]
    expect covered_until(staff.rae, 3, 5) == []

    _ = revise(staff.wes, id, "extend", change(3, expires: at("10:01")))
    expect answer(staff.eve, id, "accept", 4).status() == 200
    expect covered_until(staff.rae, 3, 5) == ["10:01"]
  })
}

test "a revived warning covers declined ground that has since become its own office's" {
  with_server(() => {
    staff = set_up_desk()
    id = issue(staff.wes, box(2, 2, 15, 8), at("10:00")).text_at("id")
    _ = answer(staff.eve, id, "decline", 1)
    move_clock(2h)
    expect assign_zone("E1", "WEST", box(10, 0, 20, 10)).status() == 200

    move_clock(-2h)
    expect covered_until(staff.rae, 12, 5) == ["10:00"]
  })
}

// The store's time stands still through so small a step, but reads go by the machine's clock.
test "a clock that steps back under a minute revives a warning only for readers" {
  with_server(() => {
    staff = set_up_desk()
    id = issue(staff.wes, box(2, 2, 15, 8), at("10:00")).text_at("id")
    move_clock(1h + 10s)
    _ = issue(staff.nora, box(2, 12, 8, 18), at("11:00"))  // So the store has seen that time.

    move_clock(-40s)
    expect covered_until(staff.rae, 5, 5) == ["10:00"]
    expect refusal(answer(staff.eve, id, "accept", 1)) == "409 not_live"
    expect refusal(revise(staff.wes, id, "cancel", change(1))) == "409 not_live"

    wait(40s)
    expect covered_until(staff.rae, 5, 5) == []
  })
}
