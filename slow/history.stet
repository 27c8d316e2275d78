// Builds a history that's too large to send whole, and reads it a version at a time. It takes about
// three minutes, and 10 GB of disk.
import exec
import json
import ../test/crowd { ask, expect_status, send, stop, try_extend }
import ../test/driver {
  add_office, answer, assign_zone, bowl, check, forecaster, issue, start, timed,
}

const zone_count = 5_000
const version_count = 300

fn main() {
  var server = start()
  for office in 0..2 { add_office(office) }
  for zone in 0..zone_count { assign_zone(zone, 1) }
  (home, neighbor) = (forecaster(0), forecaster(1))
  id = issue(home, bowl(0, -1_000_000, 10_000))
  for version in 1..=version_count {
    acceptance = json.object().put("based_on", version).finish()
    expect_status(send(neighbor, "/warnings/{id}/accept", acceptance), 200, "accepting")
    for third in 0..3 {
      withdrawal = answer(version, third * zone_count / 3, (third + 1) * zone_count / 3)
      expect_status(send(neighbor, "/warnings/{id}/withdraw", withdrawal), 200, "withdrawing")
    }

    if version < version_count {
      expect_status(try_extend(home, id, version), 200, "extending")
    }
  }

  _ = exec.stop(server, :kill, 0s)
  timed("restart", 1, _ => { server = start() })
  timed("read a version", version_count, at => {
    reply = ask(home, "/warnings/{id}/history?version={at + 1}")
    expect_status(reply, 200, "one version")
    history = json.parse(reply.body)
    versions = history.at("versions").items().map(version => version.at("version").int())
    answers = history.at("answers").items().map(each => {
      "{each.at("verdict").text()} {each.at("zones").items().count()}"
    })

    check(versions == [at + 1], "just that version")
    check(
      answers == ["accepted 5000", "withdrawn 1666", "withdrawn 1667", "withdrawn 1667"],
      "its answers",
    )
  })

  stop(server)
}
