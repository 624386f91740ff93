// Helpers for the tests that run the real server on a simulated network, disk and clock. Each scene
// starts on Monday 2027-03-01, just after 09:00 UTC.
import json
import server/scenarios { Reply, TestClient, as_user }
import ./main

const admin_token = "an-admin-token-for-tests"

pub fn with_server(scene: fn()) {
  scenarios.run(main.main, settings: ["ADMIN_TOKENS=root:{admin_token}"], scene)
}

pub fn admin() -> TestClient {
  as_user("admin").with_header("authorization", "Bearer {admin_token}")
}

pub fn issue_key(role: Str) -> Reply {
  admin().post("/keys", json.object().put("name", role).put("role", role).finish())
}

pub fn holder_of(key: Reply) -> TestClient {
  as_user(key.text_at("name")).with_header("authorization", "Bearer {key.text_at("token")}")
}
