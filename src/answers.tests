// Answers that name their zones.
import tasks
import server/scenarios { wait }
import ./desk {
  Staff, a_reason, answer, answers_of, assign_zone, change, covered_until, forecaster, issue,
  refusal, revise, set_up_desk, spillovers_of, waiting, with_server,
}
import ./shapes { at, box }

with scenarios

// Gives EAST a second zone from x 20 to 30, and runs the scene with a warning from x 5 to 25.
fn with_warning(scene: fn(Staff, Str)) {
  with_server(() => {
    staff = set_up_desk()
    _ = assign_zone("E2", "EAST", box(20, 0, 30, 10))
    scene(staff, issue(staff.wes, box(5, 2, 25, 8), at("10:00")).text_at("id"))
  })
}

test "an office can take one zone and leave another" {
  with_warning((staff, id) => {
    expect spillovers_of(answer(staff.eve, id, "accept", 1, "E2")) == ["EAST pending"]
    expect waiting(staff.eve) == ["E1"]
    expect spillovers_of(answer(staff.eve, id, "decline", 1, "E1", a_reason)) == ["EAST mixed"]
    expect covered_until(staff.rae, 19, 5) == [] and covered_until(staff.rae, 20, 5) == ["10:00"]
  })
}

test "an answer that's refused for one zone changes none" {
  with_warning((staff, id) => {
    _ = answer(staff.eve, id, "accept", 1, "E1", a_reason)
    _ = revise(staff.wes, id, "extend", change(1, box(5, 2, 28, 12)))
    _ = answer(staff.eve, id, "accept", 2, "E1", a_reason)
    shown = staff.rae.get("/warnings/{id}").body
    for zones in ["", "E2 E2"] {
      refused = answer(staff.eve, id, "decline", 2, zones, a_reason)
      expect refused.status() == 400 and refused.text_at("field") == "zones"
    }

    for reason in [" ", "x".repeat(501)] {
      expect answer(staff.eve, id, "decline", 2, "E2", reason).status() == 400
    }

    for other in ["W1", "N1", "E9", "e1"] {
      expect refusal(answer(staff.eve, id, "decline", 2, "E2 {other}", a_reason))
        == "403 no_spillover"
    }

    expect refusal(answer(staff.eve, id, "decline", 2, "E2 E1", a_reason)) == "409 already_answered"
    for based_on in [1, 3] {
      expect refusal(answer(staff.eve, id, "decline", based_on, "E2", a_reason))
        == "409 stale_version"
    }

    expect staff.rae.get("/warnings/{id}").body == shown and waiting(staff.eve) == ["E2"]
    expect answers_of(staff.rae, id).size == 2
  })
}

test "an answer is stale only if something has been added in a zone that it answers" {
  with_warning((staff, id) => {
    _ = revise(staff.wes, id, "extend", change(1, box(5, 2, 28, 8)))
    expect refusal(answer(staff.eve, id, "accept", 1)) == "409 stale_version"
    expect answer(staff.eve, id, "accept", 1, "E1", a_reason).status() == 200
    expect covered_until(staff.rae, 15, 5) == ["10:00"] and covered_until(staff.rae, 22, 5) == []
  })
}

test "a zone that the outline only touches can't be answered, and allows nothing" {
  with_warning((staff, _) => {
    _ = assign_zone("E3", "EAST", box(28, 10, 40, 20))
    id = issue(staff.wes, box(27, 5, 35, 10), at("10:00")).text_at("id")
    expect refusal(answer(staff.eve, id, "accept", 1, "E3", a_reason)) == "403 no_spillover"
    expect spillovers_of(answer(staff.eve, id, "accept", 1)) == ["EAST accepted"]
    expect covered_until(staff.rae, 30, 10) == ["10:00"] and covered_until(staff.rae, 31, 10) == []
  })
}

test "a decline can be reversed, by naming the zone and giving a reason" {
  with_warning((staff, id) => {
    _ = answer(staff.eve, id, "decline", 1, "E1", a_reason)
    expect refusal(answer(staff.eve, id, "accept", 1, "E1 E2")) == "400 needs_reason"
    expect waiting(staff.eve) == ["E2"]

    expect spillovers_of(answer(staff.eve, id, "accept", 1, "E1 E2", a_reason)) == ["EAST accepted"]
    expect covered_until(staff.rae, 15, 5) == ["10:00"]
    for verb in ["accept", "decline"] {
      expect refusal(answer(staff.eve, id, verb, 1, "E1", a_reason)) == "409 already_answered"
    }
  })
}

test "a withdrawal ends all that was accepted in a zone, until it's accepted again" {
  with_warning((staff, id) => {
    _ = answer(staff.eve, id, "accept", 1)
    _ = revise(staff.wes, id, "extend", change(1, expires: at("11:00")))
    expect spillovers_of(answer(staff.eve, id, "withdraw", 2, "E1", a_reason)) == ["EAST pending"]
    expect covered_until(staff.rae, 15, 5) == []
    expect covered_until(staff.rae, 10, 5) == ["11:00"]
      and covered_until(staff.rae, 20, 5) == ["10:00"]

    // Neither leaving the zone, asking again nor a decline brings back the first acceptance.
    _ = revise(staff.wes, id, "update", change(2, box(20, 2, 25, 8)))
    _ = revise(staff.wes, id, "extend", change(3, box(5, 2, 25, 8)))
    _ = answer(staff.eve, id, "decline", 4, "E1", a_reason)
    expect spillovers_of(answer(staff.eve, id, "withdraw", 4, "E1 E2", a_reason))
      == ["EAST withdrawn"]
    expect covered_until(staff.rae, 15, 5) == [] and covered_until(staff.rae, 20, 5) == []

    expect refusal(answer(staff.eve, id, "accept", 4, "E1")) == "400 needs_reason"
    _ = answer(staff.eve, id, "accept", 4, "E1", a_reason)
    expect covered_until(staff.rae, 15, 5) == ["11:00"] and covered_until(staff.rae, 22, 5) == []
    expect staff.rae.get("/warnings/{id}").int_at("version") == 4
  })
}

test "a withdrawal needs zones, a reason, the neighbor and a live warning" {
  with_warning((staff, id) => {
    expect answer(staff.eve, id, "withdraw", 1, none, a_reason).text_at("field") == "zones"
    expect refusal(answer(staff.eve, id, "withdraw", 1, "E1")) == "400 needs_reason"
    expect refusal(answer(staff.wes, id, "withdraw", 1, "W1", a_reason)) == "403 no_spillover"
    expect refusal(answer(staff.nora, id, "withdraw", 1, "E1", a_reason)) == "403 no_spillover"
    expect refusal(answer(staff.rae, id, "withdraw", 1, "E1", a_reason)) == "403 not_a_forecaster"

    expect answer(staff.eve, id, "withdraw", 1, "E1", a_reason).status() == 200
    for verb in ["withdraw", "decline"] {
      expect refusal(answer(staff.eve, id, verb, 1, "E1 E2", a_reason)) == "409 already_answered"
    }

    wait(1h, jumps: 2)
    expect refusal(answer(staff.eve, id, "withdraw", 1, "E2", a_reason)) == "409 not_live"
  })
}

test "when a withdrawal races with an acceptance and an extension, coverage follows the history" {
  with_warning((staff, id) => {
    colleague = forecaster("Ed", "EAST")
    _ = simulate(
      only: [],
      () => tasks.all(
        () => answer(staff.eve, id, "accept", 1, "E1", a_reason),
        () => answer(colleague, id, "withdraw", 1, "E1", a_reason),
        () => revise(staff.wes, id, "extend", change(1, box(5, 2, 28, 8))),
      ),
    )

    answers = answers_of(staff.rae, id)
    expect answers.sorted() == ["accepted E1", "withdrawn E1"] and waiting(staff.eve) == ["E2"]
    expect covered_until(staff.rae, 15, 5).is_empty() == (answers[1] == "withdrawn E1")
  })
}

test "the history shows an answer's reason, and its zones in order" {
  with_warning((staff, id) => {
    _ = answer(staff.eve, id, "decline", 1, "E2 E1", "It's dry here.")
    _ = revise(staff.wes, id, "extend", change(1, expires: at("11:00")))
    _ = answer(staff.eve, id, "accept", 2)
    expect answers_of(staff.rae, id) == ["declined E1 E2", "accepted E1 E2"]

    history = staff.rae.get("/warnings/{id}/history")
    expect history.text_at("answers.0.reason") == "It's dry here."
    expect not history.json_at("answers.1").contains("reason")
  })
}

test "two forecasters can answer different zones at once" {
  with_warning((staff, id) => {
    colleague = forecaster("Ed", "EAST")
    _ = simulate(
      only: [],
      () => tasks.all(
        () => answer(staff.eve, id, "accept", 1, "E1", a_reason),
        () => answer(colleague, id, "decline", 1, "E2", a_reason),
      ),
    )

    expect answers_of(staff.rae, id).sorted() == ["accepted E1", "declined E2"]
    expect spillovers_of(staff.rae.get("/warnings/{id}")) == ["EAST mixed"]
  })
}
