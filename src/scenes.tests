// Helpers for the tests that run the real server on a simulated network, disk and clock.
import json
import server/scenarios { TestClient, anonymous, as_user }
import ./main

pub fn with_server(scene: fn()) {
  settings = ["ADMIN_EMAIL=admin@example.com", "ADMIN_PASSWORD=admin password"]
  scenarios.run(main.main, settings: settings, scene)
}

pub fn log_in(name: Str) -> TestClient {
  login = json.object().put("name", "{name}@example.com").put("password", "{name} password")
  as_user(name).with_login(anonymous().post("/login", login.finish()))
}

pub data Person { id: Text, client: TestClient }

// Adds an operator who is off duty, and logs them in.
pub fn add_operator(admin: TestClient, name: Str) -> Person {
  body = json.object().put("email", "{name}@example.com").put("password", "{name} password")
  id = admin.post("/operators", body.finish()).text_at("id")
  Person { id, client: log_in(name) }
}

pub fn Person.set_duty(self, on_duty: Bool) {
  body = json.object().put("on_duty", on_duty).finish()
  expect @client.put("/operators/{@id}/duty", body).status() == 200
}

// Adds a tunnel from Oslo to Bergen, and returns its id.
pub fn add_tunnel(admin: TestClient, name: Str) -> Text {
  body = json.object().put("name", name).put("site_a", "Oslo").put("site_b", "Bergen")
  admin.post("/tunnels", body.finish()).text_at("id")
}
