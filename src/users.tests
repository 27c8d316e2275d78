import server/scenarios { as_user, count_writes_containing }
import ./desk { add_forecaster, add_office, admin, forecaster, reader, refusal, with_server }

with scenarios

test "a token works until it's revoked, and is never saved or listed" {
  with_server(() => {
    _ = add_office("OUN")
    added = add_forecaster("Ann", "OUN")
    (id, token) = (added.text_at("id"), added.text_at("token"))
    ann = as_user("ann").with_login(added)
    expect ann.get("/offices").status() == 200
    expect count_writes_containing(token) == 0 and count_writes_containing(id) > 0

    listed = json.object().put("id", id).put("name", "Ann").put("role", "forecaster")
    expect admin().get("/users").json_at("items.0") == listed.put("office", "OUN").finish()

    expect admin().delete("/users/{id}").status() == 204
    expect ann.get("/offices").status() == 401
    expect admin().delete("/users/{id}").status() == 404
  })
}

test "a forecaster needs an office that exists, and a reader has none" {
  with_server(() => {
    _ = add_office("OUN")
    expect refusal(add_forecaster("Ann", "TSA")) == "400 unknown_office"
    expect admin().post("/users", `{"name":"Ann","role":"forecaster"}`).status() == 400
    expect admin().post("/users", `{"name":"Rae","role":"reader","office":"OUN"}`).status() == 400
    expect admin().post("/users", `{"name":"Rae","role":"admin"}`).status() == 400
  })
}

test "only an administrator manages users and offices" {
  with_server(() => {
    _ = add_office("OUN")
    id = add_forecaster("Bo", "OUN").text_at("id")
    for client in [forecaster("Ann", "OUN"), reader("Rae")] {
      expect client.get("/users").status() == 403
      expect client.post("/users", `{"name":"Sam","role":"reader"}`).status() == 403
      expect client.delete("/users/{id}").status() == 403
      expect client.post("/offices", `{"code":"TSA","name":"Tulsa"}`).status() == 403
    }
  })
}
