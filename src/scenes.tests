// Helpers for the tests that run the real server on a simulated network, disk and clock.
import json
import server/scenarios { Reply, TestClient, anonymous, as_user }
import ./main

pub fn with_server(scene: fn()) {
  scenarios.run(main.main, settings: ["RABBI_NAME=rabbi", "RABBI_PASSWORD=rabbi password"], scene)
}

pub fn log_in(name: Str) -> TestClient {
  form = json.object().put("name", name).put("password", "{name} password").finish()
  as_user(name).with_login(anonymous().post("/login", form))
}

pub fn invite(rabbi: TestClient) -> Text { rabbi.post("/invitations", "").text_at("code") }

pub fn join(name: Str, code: Str) -> Reply {
  form = json.object().put("name", name).put("password", "{name} password").put("invitation", code)
  anonymous().post("/join", form.finish())
}

pub fn sign_up(rabbi: TestClient, name: Str) -> TestClient {
  as_user(name).with_login(join(name, invite(rabbi)))
}

// Returns the new group's id.
pub fn add_group(rabbi: TestClient, name: Str, is_private: Bool, members: List<Text>) -> Text {
  group = json.object().put("name", name).put("private", is_private).put("members", members)
  rabbi.post("/groups", group.finish()).text_at("id")
}
