// These tests break each rule in `State.rules` on purpose. The routes never do, so nothing else
// would notice if a rule were weakened or removed.
import ./shapes { at, box, signed_by, until }

fn zone_of(office: Str, outline: Polygon) -> Frozen<Zone> { Frozen.of(Zone { office, outline }) }

fn east_zones() -> Map<Text, Frozen<Zone>> {
  Map.of_pairs([("E1", zone_of("EAST", box(10, 0, 20, 10)))])
}

// A warning that reaches into EAST.
fn tornado(signed: Signature, east: Int = 15) -> Frozen<Warning> {
  Frozen.of(warning.issue("Tornado", until("10:00", box(2, -2, east, 8)), signed, east_zones()))
}

fn answered_tornado(verdict: warning.Verdict) -> Frozen<Warning> {
  var answered = copy tornado(signed_by("Wes")).value
  answered.answer(warning.Decision { based_on: 1, verdict, signed: signed_by("Eve") }, east_zones())
  Frozen.of(answered)
}

fn canceled(live: Frozen<Warning>) -> Frozen<Warning> {
  var ended = copy live.value
  ended.cancel(warning.Revision { based_on: 1, reason: none, signed: signed_by("Wes") })
  Frozen.of(ended)
}

fn sample() -> State {
  var state = State {}
  state.offices.put("WEST", Office { name: "West" })
  state.zones.put("W1", zone_of("WEST", box(0, 0, 10, 10)))
  state.users.put("wes", User { name: "Wes", role: :forecaster("WEST"), token_hash: "wes" })
  state.users.put("eve", User { name: "Eve", role: :forecaster("EAST"), token_hash: "eve" })
  state.warnings.put("1", tornado(signed_by("Wes")))
  state.warnings.put("declined", answered_tornado(:declined))
  state.warnings.put("canceled", canceled(tornado(signed_by("Wes"))))
  state
}

// Returns the rule that the user would break by making this edit to the sample, or else "".
fn broken_rule(
  user_id: Str,
  make_edit: fn(edit State) fails warning.Refusal,
  clock: Str = "09:00",
) -> Text {
  before = sample()
  role = if user_id == "root" { admin_role } else { user_role }
  var after = copy before, tx = saved_state.fake_tx(user_id, at(clock), role: role)
  make_edit(edit after)
  saved_state.run_rules(before, after, edit tx)
  tx.broken_rule.map(rule => "{rule.text()}") else ""
}

const admin_rule = "only an administrator sets up the desk"

test "only an administrator adds an office" {
  office = Office { name: "North" }
  expect broken_rule("root", state => state.offices.put("NORTH", office)) == ""
  expect broken_rule("wes", state => state.offices.put("NORTH", office)) == admin_rule
}

test "a user can't make themselves a forecaster" {
  user = User { name: "Rae", role: :forecaster("WEST"), token_hash: "rae" }
  expect broken_rule("root", state => state.users.put("rae", user)) == ""
  expect broken_rule("rae", state => state.users.put("rae", user)) == admin_rule
}

test "only an administrator assigns a zone, and never over another" {
  beside = zone_of("WEST", box(0, 10, 10, 20))
  over = zone_of("WEST", box(0, 9, 10, 20))
  expect broken_rule("root", state => state.zones.put("W2", beside)) == ""
  expect broken_rule("wes", state => state.zones.put("W2", beside)) == admin_rule
  expect broken_rule("root", state => state.zones.put("W2", over)) == "zones never overlap"
}

test "a warning can't be removed or rewritten" {
  rule = "past versions and answers never change"
  expect broken_rule("wes", state => state.warnings.remove("1")) == rule
  expect broken_rule("wes", state => state.warnings.put("1", tornado(signed_by("Wes"), 7))) == rule
}

test "a signature can't be forged or backdated" {
  rule = "a version or an answer is signed by the forecaster who made it"
  wes = signed_by("Wes")
  expect broken_rule("wes", state => state.warnings.put("2", tornado(wes))) == ""
  expect broken_rule("eve", state => state.warnings.put("2", tornado(wes))) == rule
  expect broken_rule("root", state => state.warnings.put("2", tornado(wes))) == rule
  for forged in [Signature { ..wes, office: "EAST" }, Signature { ..wes, at: at("08:00") }] {
    expect broken_rule("wes", state => state.warnings.put("2", tornado(forged))) == rule
  }
}

test "a zone can't be given away, removed or added under a live warning" {
  rule = "a zone never changes under a live warning"
  given = zone_of("EAST", box(0, 0, 10, 10))
  added = zone_of("EAST", box(0, -10, 10, 0))
  expect broken_rule("root", state => state.zones.put("W1", given)) == rule
  expect broken_rule("root", state => state.zones.remove("W1")) == rule
  expect broken_rule("root", state => state.zones.put("S1", added)) == rule
}

test "an answer can't be forged or rewritten" {
  accepted = answered_tornado(:accepted)
  expect broken_rule("eve", state => state.warnings.put("1", accepted)) == ""
  expect broken_rule("wes", state => state.warnings.put("1", accepted))
    == "a version or an answer is signed by the forecaster who made it"
  expect broken_rule("eve", state => state.warnings.put("declined", accepted))
    == "past versions and answers never change"
}

test "an answer can't be moved to another zone" {
  zones: Map<Text, Frozen<Zone>> = Map.of_pairs([("E2", zone_of("EAST", box(10, 0, 20, 10)))])
  var moved = warning.issue("Tornado", until("10:00", box(2, -2, 15, 8)), signed_by("Wes"), zones)
  moved.answer(
    warning.Decision { based_on: 1, verdict: :declined, signed: signed_by("Eve") },
    zones,
  )
  expect broken_rule("eve", state => state.warnings.put("declined", Frozen.of(moved)))
    == "past versions and answers never change"
}

test "a warning gets no version or answer once it has expired or been canceled" {
  rule = "a warning that has ended never changes"
  (accepted, ended) = (answered_tornado(:accepted), canceled(tornado(signed_by("Wes"))))
  expect broken_rule("wes", state => state.warnings.put("1", ended)) == ""
  expect broken_rule("wes", state => state.warnings.put("1", ended), clock: "10:00") == rule
  expect broken_rule("eve", state => state.warnings.put("1", accepted), clock: "10:00") == rule

  // A history doesn't show whether an answer came before the cancellation, so only this rule does.
  expect broken_rule("eve", state => state.warnings.put("canceled", canceled(accepted))) == rule
}
