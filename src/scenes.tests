// Helpers for the tests that run the real server on a simulated network, disk and clock.
import json
import server/scenarios {
  Behavior, Checkpoint, OutgoingCall, Reply, TestClient, anonymous, as_user, checkpoint,
  last_as_reply, mail_relay_address, set_peer_behavior, wait,
}
import ./main

pub fn with_server(scene: fn()) { with_grace_period(60s, scene) }

pub fn with_grace_period(grace: Duration, scene: fn()) {
  scenarios.run(main.main, settings: settings_for(grace, mail_relay_address("smtp")), scene)
}

pub fn settings_for(grace: Duration, relay: Str) -> List<Text> {
  [
    "ADMIN_EMAIL=admin@example.com",
    "ADMIN_PASSWORD=admin password",
    "GRACE_PERIOD={grace.seconds()}s",
    "MAIL_FROM=watch@example.com",
    "SMTP={relay}",
  ]
}

pub fn log_in(name: Str) -> TestClient {
  login = json.object().put("name", "{name}@example.com").put("password", "{name} password")
  as_user(name).with_login(anonymous().post("/login", login.finish()))
}

pub data Person { id: Text, client: TestClient }

// Adds an operator who is off duty, and logs them in.
pub fn add_operator(admin: TestClient, name: Str) -> Person {
  body = json.object().put("email", "{name}@example.com").put("password", "{name} password")
  id = admin.post("/operators", body.finish()).text_at("id")
  Person { id, client: log_in(name) }
}

// Logs in an operator who has already been added.
pub fn find_operator(name: Str) -> Person {
  client = log_in(name)
  list = client.get("/operators")
  for at in 0..list.int_at("operators.size") {
    if list.text_at("operators.{at}.email") == "{name}@example.com" {
      return Person { id: list.text_at("operators.{at}.id"), client }
    }
  }

  panic("whoever can log in is an operator")
}

pub fn Person.set_duty(self, on_duty: Bool) {
  body = json.object().put("on_duty", on_duty).finish()
  expect @client.put("/operators/{@id}/duty", body).status() == 200
}

// Adds a tunnel from Oslo to Bergen, and returns its id.
pub fn add_tunnel(admin: TestClient, name: Str) -> Text {
  body = json.object().put("name", name).put("site_a", "Oslo").put("site_b", "Bergen")
  admin.post("/tunnels", body.finish()).text_at("id")
}

// Issues a key for one end, and returns a client that sends it.
pub fn key_for(admin: TestClient, id: Str, side: Str) -> TestClient {
  key = admin.post("/tunnels/{id}/ends/{side}/key", "").text_at("key")
  as_user("end {side}").with_header("authorization", "Bearer {key}")
}

pub fn report(end: TestClient, event: Str, generation: Int) -> Reply {
  end.post("/reports", json.object().put("event", event).put("generation", generation).finish())
}

pub fn heartbeat(end: TestClient, event: Str, generation: Int) -> Reply {
  end.post("/heartbeats", json.object().put("event", event).put("generation", generation).finish())
}

pub data Ends { id: Text, a: TestClient, b: TestClient }

// Adds a tunnel whose ends have keys, and haven't reported.
fn keyed_tunnel(admin: TestClient, name: Str) -> Ends {
  id = add_tunnel(admin, name)
  Ends { id, a: key_for(admin, id, "a"), b: key_for(admin, id, "b") }
}

// Adds a tunnel whose ends are both established.
pub fn established_tunnel(admin: TestClient, name: Str, generation: Int = 5) -> Ends {
  ends = keyed_tunnel(admin, name)
  for end in [ends.a, ends.b] {
    expect report(end, "established", generation).status() == 200
  }

  ends
}

// Adds a tunnel whose end a is established on generation 1, and whose end b hasn't reported.
pub fn broken_tunnel(admin: TestClient, name: Str) -> Ends {
  ends = keyed_tunnel(admin, name)
  expect report(ends.a, "established", 1).status() == 200
  ends
}

// The page and both routes have to say the same.
pub fn is_refused(viewer: TestClient, tunnel: Ends) -> Bool {
  refused = viewer.get("/tunnels/{tunnel.id}").json_at("disagreement.refused")
  expect viewer.get("/tunnels").json_at("tunnels.0.disagreement.refused") == refused
  board = viewer.get("/board")
  expect board.contains("Alert refused") == (refused == "true")
  expect board.contains("Alerted") == (refused == "false")
  refused == "true"
}

pub fn set_limit(admin: TestClient, id: Str, seconds: Int) -> Reply {
  admin.put("/tunnels/{id}/silence_limit", json.object().put("seconds", seconds).finish())
}

// The relay answers this operator's address with the code, until the next `set_peer`.
pub fn refuse(name: Str, code: Int) {
  behavior = Behavior { response: :status(code), path: "{name}@example.com" }
  set_peer_behavior("smtp", behavior, optional: true)
}

// ## What an operator has been sent

pub fn emails_to(since: Checkpoint, name: Str) -> List<OutgoingCall> {
  since.outgoing_calls("MAIL {name}@example.com")
}

pub fn last_email_to(since: Checkpoint, name: Str) -> Reply {
  last_as_reply(emails_to(since, name))
}

// The first word of each email's subject.
pub fn news_in(emails: [OutgoingCall]) -> List<Text> {
  emails.map(email => copy email.header("subject").cut(':').0)
}

pub fn news_for(since: Checkpoint, name: Str) -> List<Text> { news_in(emails_to(since, name)) }

// Their emails about one tunnel, without repeats. SMTP can't rule out a second copy, but that has
// the same Message-ID, so mailboxes hide it. It counts if it comes after the tunnel's next email.
pub fn distinct_emails_to(
  since: Checkpoint,
  name: Str,
  tunnel: Str = "north",
) -> List<OutgoingCall> {
  var emails = emails_to(since, name).filter(email => email.header("subject").contains(tunnel))
  emails.dedup_by(email => email.header("message-id"))
  emails
}

// ## The usual start

// Ann is on duty, Bo and the admin aren't, and there's one tunnel. The methods count time from
// `began`, and emails from `mail`.
pub data Scene {
  admin: TestClient,
  ann: Person,
  bo: Person,
  north: Ends,
  began: Moment,
  mail: Checkpoint,
}

fn Scene.with_tunnel(add_north: fn(TestClient) -> Ends) -> Scene {
  admin = log_in("admin")
  (ann, bo) = (add_operator(admin, "ann"), add_operator(admin, "bo"))
  ann.set_duty(true)
  north = add_north(admin)
  Scene { admin, ann, bo, north, began: Clock.now(), mail: checkpoint() }
}

// North's ends agree.
pub fn Scene.established(generation: Int = 5) -> Scene {
  Scene.with_tunnel(admin => established_tunnel(admin, "north", generation))
}

// North has just begun to disagree, as `broken_tunnel` has it.
pub fn Scene.broken() -> Scene { Scene.with_tunnel(admin => broken_tunnel(admin, "north")) }

pub fn Scene.from_now(self) -> Scene { Scene { ..self, began: Clock.now(), mail: checkpoint() } }

pub fn Scene.until(self, second: Int) { wait(max(@began + 1s * second - Clock.now(), 0s)) }

pub fn Scene.news(self, name: Str) -> List<Text> { news_for(@mail, name) }

pub fn Scene.last_email(self, name: Str) -> Reply { last_email_to(@mail, name) }

pub fn Scene.is_refused(self) -> Bool { is_refused(@admin, @north) }
