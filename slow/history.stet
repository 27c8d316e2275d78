// Builds a history that's too large to send whole, and reads it a version at a time. It takes about
// three minutes, and 10 GB of disk.
import json
import ../test/desk {
  about_cells, add_office, add_time, assign_cell, based_on, change, forecaster, issue,
  over_every_cell,
}
import ../test/driver { ask, check, expect_status, kill, start, stop, timed }

const zone_count = 5_000
const version_count = 300

fn main() {
  var server = start()
  for office in 0..2 { add_office(office) }
  for zone in 0..zone_count { assign_cell(zone, 1) }
  (home, neighbor) = (forecaster(0), forecaster(1))
  id = issue(home, over_every_cell()).id()
  for version in 1..=version_count {
    change(neighbor, id, "accept", based_on(version, none))
    for third in 0..3 {
      withdrawal = about_cells(version, third * zone_count / 3, (third + 1) * zone_count / 3)
      change(neighbor, id, "withdraw", withdrawal)
    }

    if version < version_count { add_time(home, id, version) }
  }

  kill(server)
  timed("restart", 1, _ => { server = start() })
  timed("read a version", version_count, at => {
    reply = ask(home, "/warnings/{id}/history?version={at + 1}")
    expect_status(reply, 200, "one version")
    history = json.parse(reply.body)
    versions = history.at("versions").items().map(version => version.at("version").int())
    answers = history.at("answers").items().map(each => {
      "{each.at("verdict").text()} {each.at("zones").items().count()}"
    })

    check(versions == [at + 1], "just that version")
    check(
      answers == ["accepted 5000", "withdrawn 1666", "withdrawn 1667", "withdrawn 1667"],
      "its answers",
    )
  })

  stop(server)
}
