import ./shapes { at, box, signed_by, until }

fn by_wes(based_on: Int, clock: Str = "09:00") -> Revision {
  Revision { based_on, reason: "The storm has turned.", signed: signed_by("Wes", clock) }
}

test "a warning ends at the instant that it expires" {
  extent = until("10:00", box(0, 0, 9, 9))
  expect issue("Tornado", extent, signed_by("Wes", "10:00"), Map()) fails :expires_in_past

  var tornado = issue("Tornado", extent, signed_by("Wes"), Map())
  expect tornado.is_live(at("10:00") - 1us) and not tornado.is_live(at("10:00"))
  expect tornado.update(by_wes(1, "10:00"), extent, Map()) fails :not_live
}

test "a warning that has run out of versions can still be answered and canceled" {
  extent = until("10:00", box(0, 0, 9, 9))
  zones: Zones =
    Map.of_pairs([("E1", Frozen.of(Zone { office: "EAST", outline: box(5, 0, 15, 9) }))])
  var tornado = issue("Tornado", extent, signed_by("Wes"), zones)
  for number in 1..500 { tornado.update(by_wes(number), extent, zones) }
  expect tornado.update(by_wes(500), extent, zones) fails :too_many_versions

  tornado.answer(Decision { based_on: 500, verdict: :accepted, signed: signed_by("Eve") }, zones)
  tornado.cancel(by_wes(500))
  expect not tornado.is_live(at("09:00"))
}

fn answer_as(office: Str, edit tornado: Warning, verdict: Verdict, codes: [Text]) {
  signed = Signature { ..signed_by("Eve"), office }
  decision = Decision { based_on: 1, verdict, zones: Set.of(codes), reason: "A mistake.", signed }
  tornado.answer(decision, Map())
}

test "each office gets 100 reversals, however many zones each one names" {
  zones = Map.of(List.filled_by(300, i => i), i => {
    (
      "Z{i}",
      Frozen.of(Zone {
        office: if i < 299 { "EAST" } else { "NORTH" },
        outline: box(i, 0, i + 1, 9),
      }),
    )
  })

  var tornado = issue("Tornado", until("10:00", box(0, 0, 300, 9)), signed_by("Wes"), zones)
  answer_as("EAST", edit tornado, :declined, List.filled_by(250, i => "Z{i}"))
  answer_as("NORTH", edit tornado, :declined, ["Z299"])
  for i in 0..100 {
    answer_as("EAST", edit tornado, :accepted, ["Z{i}", "Z{i + 100}"])
  }

  expect answer_as("EAST", edit tornado, :accepted, ["Z200", "Z250"]) fails :too_many_reversals
  answer_as("EAST", edit tornado, :accepted, ["Z250"])  // It's still pending.
  answer_as("NORTH", edit tornado, :accepted, ["Z299"])
}
