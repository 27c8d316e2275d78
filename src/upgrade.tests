// Runs the server on upgrade.journal, which the last release to ask whole offices wrote.
//
// WEST has W1 (x 0 to 100). EAST has E1 (100 to 200), E2 (200 to 300) and E4 (500 to 600), all from
// y 0 to 100, and E3 (300 to 400) from y 100 to 200. WEST issued each warning, until 10:00.
import server/scenarios { TestClient }
import ./desk { forecaster, spillovers_of, with_files }

with scenarios

const journal: [u8] = embed "upgrade.journal"

const accepted = "06646378c3221085828ea33e25eab39b"  // x 50 to 250
const declined = "06646378c32dc84fe9a9a3dd753e90c9"  // x 50 to 250
const extended = "06646378c3359840c642b21f9921b181"  // accepted to 250, and then extended to 280

// x 250 to 350, along E3's border, and accepted
const touching = "06646378c34538ab7d2494ea1db3297c"
const expired = "06646378c34d08a633f68641075fc543"  // accepted in E4, and expired a month ago

fn with_old_data(scene: fn()) { with_files([("data/state.1", journal)], scene) }

fn covers(client: TestClient, id: Str, x: Int, y: Int = 50) -> Bool {
  client.get("/coverage?x={x}&y={y}").contains(id)
}

test "saved warnings keep their coverage and statuses" {
  with_old_data(() => {
    eve = forecaster("Eve", "EAST")
    expect [accepted, declined, extended, touching, expired].flat_map(id => {
      spillovers_of(eve.get("/warnings/{id}"))
    }) == ["EAST accepted", "EAST declined", "EAST pending", "EAST accepted", "EAST accepted"]

    expect covers(eve, accepted, 150) and covers(eve, accepted, 220)
    expect covers(eve, declined, 100) and not covers(eve, declined, 150)
    expect covers(eve, extended, 220) and not covers(eve, extended, 270)
    expect covers(eve, touching, 320, 100)
  })
}
