// Helpers for scenes, which run the real server on a simulated network, disk and clock.
import json
import server/scenarios { Reply, TestClient, as_user }
import ./geometry { Polygon }
import ./main

const admin_token = "a-long-token-for-the-administrator"

pub fn with_server(scene: fn()) {
  scenarios.run(main.main, settings: ["ADMIN_TOKENS=root:{admin_token}"], scene)
}

pub fn admin() -> TestClient {
  as_user("root").with_header("authorization", "Bearer {admin_token}")
}

pub fn add_office(code: Str) -> Reply {
  admin().post("/offices", json.object().put("code", code).put("name", "Office {code}").finish())
}

pub fn add_forecaster(name: Str, office: Str) -> Reply {
  user = json.object().put("name", name).put("role", "forecaster").put("office", office)
  admin().post("/users", user.finish())
}

pub fn forecaster(name: Str, office: Str) -> TestClient {
  as_user(name).with_login(add_forecaster(name, office))
}

pub fn reader(name: Str) -> TestClient {
  user = json.object().put("name", name).put("role", "reader")
  as_user(name).with_login(admin().post("/users", user.finish()))
}

pub fn assign_zone(code: Str, office: Str, outline: Polygon) -> Reply {
  zone = json.object().put("office", office).put("outline", outline.corners)
  admin().put("/zones/{code}", zone.finish())
}

// Returns the status and the error's code, as in "409 code_taken".
pub fn refusal(reply: Reply) -> Text { "{reply.status()} {reply.text_at("error")}" }
