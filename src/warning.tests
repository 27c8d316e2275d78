import ./shapes { at, box, signed_by, until }

fn by_wes(based_on: Int, clock: Str = "09:00") -> Revision {
  Revision { based_on, reason: "The storm has turned.", signed: signed_by("Wes", clock) }
}

test "a warning ends at the instant that it expires" {
  extent = until("10:00", box(0, 0, 9, 9))
  expect issue("Tornado", extent, signed_by("Wes", "10:00"), Map()) fails :expires_in_past

  var tornado = issue("Tornado", extent, signed_by("Wes"), Map())
  expect tornado.is_live(at("10:00") - 1us) and not tornado.is_live(at("10:00"))
  expect tornado.update(by_wes(1, "10:00"), extent, Map()) fails :not_live
}

test "a warning that has run out of versions can still be answered and canceled" {
  extent = until("10:00", box(0, 0, 9, 9))
  zones: Zones =
    Map.of_pairs([("E1", Frozen.of(Zone { office: "EAST", outline: box(5, 0, 15, 9) }))])
  var tornado = issue("Tornado", extent, signed_by("Wes"), zones)
  for number in 1..500 { tornado.update(by_wes(number), extent, zones) }
  expect tornado.update(by_wes(500), extent, zones) fails :too_many_versions

  tornado.answer(Decision { based_on: 500, verdict: :accepted, signed: signed_by("Eve") }, zones)
  tornado.cancel(by_wes(500))
  expect not tornado.is_live(at("09:00"))
}
