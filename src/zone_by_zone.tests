// One storm after another on the map of `set_up_row`, with a neighbor who answers zone by zone.
import server/scenarios { kill, start }
import ./desk {
  a_reason, answer, answers_of, refusal, set_up_row, spillovers_of, waiting, with_server,
}
import ./shapes { at, box, polygon, span }
import ./storm { Storm }

with scenarios

fn take_one_zone_and_leave_another(storm: Storm) {
  expect storm.zones() == ["E1 pending 1", "E2 pending 1", "W1 home 10:00"]
  expect waiting(storm.eve) == ["E1 E2"]

  expect spillovers_of(storm.answer("accept", "E1")) == ["EAST pending"]
  expect storm.points([150, 200, 220]) == "10:00 10:00 -" and waiting(storm.eve) == ["E2"]

  expect spillovers_of(storm.answer("decline")) == ["EAST mixed"]
  expect storm.zones() == ["E1 accepted 1 10:00", "E2 declined 1", "W1 home 10:00"]
  expect waiting(storm.eve) == []
}

fn reverse_a_decline(storm: Storm) {
  expect refusal(storm.answer("accept")) == "409 already_answered"
  expect refusal(storm.answer("decline", "E1")) == "409 already_answered"
  expect refusal(storm.answer("accept", "E2", reason: none)) == "400 needs_reason"
  expect refusal(storm.answer("accept", "E2 W1")) == "403 no_spillover"
  expect storm.points([220]) == "-"

  expect spillovers_of(storm.answer("accept", "E2")) == ["EAST accepted"]
  expect storm.points([220]) == "10:00"
}

fn add_ground_and_withdraw(storm: Storm) {
  storm.revise("extend", span(50, 280))
  expect storm.zones() == ["E1 accepted 1 10:00", "E2 pending 2 10:00", "W1 home 10:00"]
  expect storm.points([220, 270]) == "10:00 -"

  expect refusal(answer(storm.eve, storm.id, "withdraw", 1, "E2", a_reason)) == "409 stale_version"
  expect answer(storm.eve, storm.id, "withdraw", 1, "E1", a_reason).status() == 200
  expect storm.zones()[0] == "E1 withdrawn 1" and storm.points([100, 150, 200]) == "10:00 - 10:00"
  expect refusal(storm.answer("withdraw", "E1")) == "409 already_answered"
}

fn add_time_and_restart(storm: Storm) {
  storm.revise("extend", expires: at("10:30"))
  expect storm.zones() == ["E1 pending 3", "E2 pending 3 10:00", "W1 home 10:30"]
  expect storm.points([150]) == "-"
  expect storm.answer("decline", "E2").status() == 200 and storm.points([220]) == "10:00"
  expect storm.answer("accept", reason: none).status() == 200

  for _ in 0..2 {
    expect storm.points([150, 220]) == "10:30 10:00"
    expect storm.zones() == ["E1 accepted 3 10:30", "E2 declined 3 10:00", "W1 home 10:30"]
    expect answers_of(storm.wes, storm.id)
      == ["accepted E1", "declined E2", "accepted E2", "withdrawn E1", "declined E2", "accepted E1"]
    kill()
    start([])
  }
}

fn shrink_grow_and_cancel(storm: Storm) {
  storm.revise("update", span(250, 280))
  expect storm.zones() == ["E2 declined 3 10:00"] and storm.points([250]) == "10:00"
  storm.revise("update", span(260, 280))
  expect storm.zones() == ["E2 declined 3"]

  storm.revise("extend", span(50, 280))
  expect storm.zones() == ["E1 pending 6", "E2 pending 6", "W1 home 10:30"]
  expect storm.points([150, 220]) == "- -"

  storm.revise("cancel")
  expect storm.zones() == [] and refusal(storm.answer("withdraw", "E1")) == "409 not_live"
}

fn keep_only_ground_at_home(storm: Storm) {
  _ = storm.answer("accept")
  expect storm.zones()[0] == "E1 accepted 1 10:00"
  storm.revise("extend", box(50, 60, 150, 100))
  expect storm.zones()[0] == "E1 pending 2"
}

fn run_out_of_reversals(storm: Storm) {
  expect storm.answer("accept").status() == 200
  for _ in 0..100 {
    for verb in ["withdraw", "accept"] { expect storm.answer(verb, "E1").status() == 200 }
  }

  expect storm.answer("withdraw", "E1").status() == 200
  expect refusal(storm.answer("accept", "E1")) == "409 too_many_reversals"

  storm.revise("extend", expires: at("10:30"))
  expect storm.answer("accept", "E1").status() == 200 and storm.points([120]) == "10:30"
}

test "a neighbor answers three storms zone by zone, and changes their answers" {
  with_server(() => {
    staff = set_up_row()
    storm = Storm(staff, span(50, 250))
    take_one_zone_and_leave_another(storm)
    reverse_a_decline(storm)
    add_ground_and_withdraw(storm)
    add_time_and_restart(storm)
    shrink_grow_and_cancel(storm)

    keep_only_ground_at_home(Storm(staff, polygon([(50, 0), (150, 0), (50, 100)])))
    run_out_of_reversals(Storm(staff, span(50, 150)))
  })
}
