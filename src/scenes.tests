// Helpers for the tests that run the real server on a simulated network, disk and clock.
import json
import server/scenarios { TestClient, anonymous, as_user }
import ./main

pub fn with_server(scene: fn()) {
  settings = ["ADMIN_EMAIL=admin@example.com", "ADMIN_PASSWORD=admin password"]
  scenarios.run(main.main, settings: settings, scene)
}

pub fn log_in(name: Str) -> TestClient {
  login = json.object().put("name", "{name}@example.com").put("password", "{name} password")
  as_user(name).with_login(anonymous().post("/login", login.finish()))
}
