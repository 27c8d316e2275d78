import server/scenarios { main_host, wait }
import ./desk {
  a_reason, answer, change, covered_until, issue, revise, set_up_desk, with_key, with_server,
}
import ./geometry { Point, Polygon }
import ./shapes { at }

with scenarios

test "a full disk refuses new warnings, but not an answer or a cancellation that has a key" {
  with_server(() => {
    staff = set_up_desk()
    corners = List.filled_by(64, n => Point { x: 10 * n, y: 10 * n * n })
    outline = Polygon.from_points(corners) else panic("it's convex")
    id = issue(staff.wes, outline, at("10:00")).text_at("id")
    wait(5s)
    main_host().edit_disk(disk => disk.free_bytes = 0)

    expect issue(staff.wes, outline, at("10:00")).status() == 507
    (wes, nora) = (with_key(staff.wes, "a"), with_key(staff.nora, "b"))
    expect answer(nora, id, "accept", 1, "N1", a_reason).status() == 200
    expect answer(nora, id, "accept", 1, "N1", a_reason).text_at("error") == "already_done"
    expect revise(wes, id, "cancel", change(1)).status() == 200
    expect covered_until(staff.rae, 0, 0) == []
  })
}
