// A helper for scenes that follow one warning through many steps.
import server/scenarios { Reply, TestClient }
import ./desk { Change, Staff, answer, change, covered_until, issue, revise, zones_of }
import ./geometry { Polygon }
import ./shapes { at }

// A warning that Wes issued until 10:00. He revises it, and Eve answers it.
pub data Storm { wes: TestClient, eve: TestClient, id: Text }

pub fn Storm.new(staff: Staff, outline: Polygon) -> Storm {
  Storm { wes: staff.wes, eve: staff.eve, id: issue(staff.wes, outline, at("10:00")).text_at("id") }
}

pub fn Storm.shown(self) -> Reply { @wes.get("/warnings/{@id}") }
pub fn Storm.history(self) -> Reply { @wes.get("/warnings/{@id}/history") }
pub fn Storm.zones(self) -> List<Text> { zones_of(@wes, @id) }

// Returns until when each of these points is covered at y 50, with "-" for one that isn't.
pub fn Storm.points(self, xs: [Int]) -> Text {
  xs.map(x => covered_until(@wes, x, 50).first() else "-").join(" ")
}

pub fn Storm.update(self, sent: Change) -> Reply { revise(@wes, @id, "update", sent) }

// Revises the latest version, and expects that to work.
pub fn Storm.revise(self, action: Str, outline: Polygon? = none, expires: Moment? = none) {
  sent = change(@shown().int_at("version"), outline, expires)
  expect revise(@wes, @id, action, sent).status() == 200
}

// Answers about the latest version.
pub fn Storm.answer(self, verb: Str, zones: Str? = none, reason: Str? = "It's moving.") -> Reply {
  answer(@eve, @id, verb, @shown().int_at("version"), zones, reason)
}
