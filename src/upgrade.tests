// Runs the server on upgrade.journal, which the last release to ask whole offices wrote.
//
// WEST has W1 (x 0 to 100). EAST has E1 (100 to 200), E2 (200 to 300) and E4 (500 to 600), all from
// y 0 to 100, and E3 (300 to 400) from y 100 to 200. WEST issued each warning, until 10:00.
import server/scenarios { TestClient, kill, start }
import ./desk {
  a_reason, admin, answer, change, forecaster, revise, spillovers_of, waiting, with_files, zones_of,
}
import ./shapes { box }

with scenarios

const journal: [u8] = embed "upgrade.journal"

const accepted = "06646378c3221085828ea33e25eab39b"  // x 50 to 250
const declined = "06646378c32dc84fe9a9a3dd753e90c9"  // x 50 to 250
const extended = "06646378c3359840c642b21f9921b181"  // accepted to 250, and then extended to 280

// x 250 to 350, along E3's border, and accepted
const touching = "06646378c34538ab7d2494ea1db3297c"
const expired = "06646378c34d08a633f68641075fc543"  // accepted in E4, and expired a month ago

fn with_old_data(scene: fn()) { with_files([("data/state.1", journal)], scene) }

fn covers(client: TestClient, id: Str, x: Int, y: Int = 50) -> Bool {
  client.get("/coverage?x={x}&y={y}").contains(id)
}

test "saved warnings keep their coverage and statuses" {
  with_old_data(() => {
    eve = forecaster("Eve", "EAST")
    expect [accepted, declined, extended, touching, expired].flat_map(id => {
      spillovers_of(eve.get("/warnings/{id}"))
    }) == ["EAST accepted", "EAST declined", "EAST pending", "EAST accepted", "EAST accepted"]

    expect covers(eve, accepted, 150) and covers(eve, accepted, 220)
    expect covers(eve, declined, 100) and not covers(eve, declined, 150)
    expect covers(eve, extended, 220) and not covers(eve, extended, 270)
    expect covers(eve, touching, 320, 100)
  })
}

test "each zone of a saved warning starts with its office's status" {
  with_old_data(() => {
    (wes, eve) = (forecaster("Wes", "WEST"), forecaster("Eve", "EAST"))
    expect waiting(eve) == ["E1 E2"]
    expect answer(eve, extended, "accept", 1).text_at("error") == "stale_version"
    expect spillovers_of(answer(eve, extended, "decline", 2)) == ["EAST declined"]
    expect covers(eve, extended, 150) and covers(eve, extended, 220)

    _ = revise(wes, declined, "extend", change(1, box(50, 0, 280, 100)))
    expect waiting(eve) == ["E2"]
    expect spillovers_of(answer(eve, declined, "accept", 2)) == ["EAST mixed"]
    expect covers(eve, declined, 270) and not covers(eve, declined, 150)
  })
}

test "a saved warning that has ended keeps its status when its zone is gone" {
  with_old_data(() => {
    expect admin().delete("/zones/E4").status() == 204
    expect spillovers_of(admin().get("/warnings/{expired}")) == ["EAST accepted"]
  })
}

test "a saved acceptance counts for each zone, and one can be withdrawn" {
  with_old_data(() => {
    eve = forecaster("Eve", "EAST")
    expect zones_of(eve, accepted)
      == ["E1 accepted 1 10:00", "E2 accepted 1 10:00", "W1 home 10:00"]
    expect zones_of(eve, extended) == ["E1 pending 2 10:00", "E2 pending 2 10:00", "W1 home 10:00"]
    expect spillovers_of(answer(eve, accepted, "withdraw", 1, "E1", a_reason)) == ["EAST mixed"]

    kill()
    start([])
    expect not covers(eve, accepted, 150) and covers(eve, accepted, 220)
    expect zones_of(eve, accepted) == ["E1 withdrawn 1", "E2 accepted 1 10:00", "W1 home 10:00"]
    expect eve.get("/warnings/{accepted}/history").json_at("answers.0")
      == `{"based_on":1,"verdict":"accepted","at":"2027-01-06T09:37:30.859Z",`
        + `"by":{"id":"06646378c31e28ae0805f29ea20f2b3a","name":"Eve","office":"EAST"}}`
  })
}

test "a saved decline can be reversed in one zone, and only in those that the outline reaches" {
  with_old_data(() => {
    eve = forecaster("Eve", "EAST")
    expect answer(eve, declined, "accept", 1, "E3", a_reason).text_at("error") == "no_spillover"
    expect answer(eve, declined, "accept", 1, "E2").text_at("error") == "needs_reason"
    expect spillovers_of(answer(eve, declined, "accept", 1, "E2", a_reason)) == ["EAST mixed"]
    expect covers(eve, declined, 220) and not covers(eve, declined, 150)
  })
}
