import codec
import sha256
import tasks
import server/scenarios { as_user, checkpoint, count_writes_containing, wait }
import ./desk {
  add_forecaster, add_office, admin, answer, change, forecaster, issue, reader, refusal, revise,
  set_up_desk, with_server,
}
import ./shapes { at, box }

with scenarios

test "a token works until it's revoked, and is never saved or listed" {
  with_server(() => {
    _ = add_office("OUN")
    added = add_forecaster("Ann", "OUN")
    (id, token) = (added.text_at("id"), added.text_at("token"))
    ann = as_user("ann").with_login(added)
    expect ann.get("/offices").status() == 200
    expect count_writes_containing(token) == 0 and count_writes_containing(id) > 0

    listed = json.object().put("id", id).put("name", "Ann").put("role", "forecaster")
    expect admin().get("/users").json_at("items.0") == listed.put("office", "OUN").finish()

    expect admin().delete("/users/{id}").status() == 204
    expect ann.get("/offices").status() == 401
    expect admin().delete("/users/{id}").status() == 404
  })
}

test "a token that's revoked while its request is arriving saves nothing" {
  // If the request takes long enough, the library turns it away before `check_caller` can. A retry
  // then gets 401.
  (arrival, expected) = each((1s, "401 token_revoked"), (10s, "503 unavailable"))
  with_server(() => {
    _ = add_office("OUN")
    added = add_forecaster("Ann", "OUN")
    ann = as_user("ann").with_login(added)
    (issued, removed) = tasks.all(
      () => issue(ann.with_slow_body(arrival), box(2, 2, 8, 8), at("10:00")),
      () => {
        wait(arrival / 2)
        admin().delete("/users/{added.text_at("id")}")
      },
    )

    expect removed.status() == 204 and refusal(issued) == expected
    expect issue(ann, box(2, 2, 8, 8), at("10:00")).status() == 401
    expect admin().get("/warnings").int_at("items.size") == 0
  })
}

test "no later reply or log line has a forecaster's token or its hash" {
  with_server(() => {
    staff = set_up_desk()
    since = checkpoint()
    added = add_forecaster("Ann", "WEST")
    (ann, token) = (as_user("ann").with_login(added), added.text_at("token"))
    hash = codec.hex(sha256.sha256(token))
    expect count_writes_containing(hash) > 0  // So this is the hash that the server keeps.

    issued = issue(ann, box(2, 2, 15, 8), at("10:00"))
    id = issued.text_at("id")
    var replies: List<scenarios.Reply> = [
      issued,
      answer(ann, id, "accept", 1),
      revise(ann, id, "update", change(2)),
      revise(ann, id, "extend", change(1, expires: at("11:00"))),
      revise(staff.eve, id, "cancel", change(2)),
      ann.delete("/users/{added.text_at("id")}"),
    ]

    lists = ["/users", "/offices", "/zones", "/warnings", "/spillovers", "/coverage?x=5&y=5"]
    for client in [admin(), ann, staff.eve, staff.rae] {
      for path in lists { replies.push(client.get(path)) }
      for rest in ["", "/history"] { replies.push(client.get("/warnings/{id}{rest}")) }
    }

    for secret in [token, hash] {
      expect not replies.any(reply => reply.contains(secret)) and not since.was_logged(secret)
    }
  })
}

test "a forecaster needs an office that exists, and a reader has none" {
  with_server(() => {
    _ = add_office("OUN")
    expect refusal(add_forecaster("Ann", "TSA")) == "400 unknown_office"
    expect admin().post("/users", `{"name":"Ann","role":"forecaster"}`).status() == 400
    expect admin().post("/users", `{"name":"Rae","role":"reader","office":"OUN"}`).status() == 400
    expect admin().post("/users", `{"name":"Rae","role":"admin"}`).status() == 400
  })
}

test "only an administrator manages users and offices" {
  with_server(() => {
    _ = add_office("OUN")
    id = add_forecaster("Bo", "OUN").text_at("id")
    for client in [forecaster("Ann", "OUN"), reader("Rae")] {
      expect client.get("/users").status() == 403
      expect client.post("/users", `{"name":"Sam","role":"reader"}`).status() == 403
      expect client.delete("/users/{id}").status() == 403
      expect client.post("/offices", `{"code":"TSA","name":"Tulsa"}`).status() == 403
    }
  })
}
