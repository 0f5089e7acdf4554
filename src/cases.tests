// Whole stories that the owner has confirmed. The grace period is a minute.
import json
import server/scenarios { anonymous, set_disk_fault, wait }
import ./fake_relay { FakeRelay, Quirk, Relay, accepted_for, with_relay }
import ./scenes { Scene, log_in, news_for, report, with_server }

with scenarios, Relay = FakeRelay {}

test "names that differ in a capital or a space are different names" {
  with_server(() => {
    admin = log_in("admin")
    for (name, status) in [("north", 201), ("North", 201), (" north", 201), ("north", 409)] {
      body = json.object().put("name", name).put("site_a", "Oslo").put("site_b", "Bergen")
      expect admin.post("/tunnels", body.finish()).status() == status
    }
  })
}

test "an unfinished rekey raises no alert until one end gives up the old key" {
  with_server(() => {
    Scene { admin, north, mail, .. } = Scene.established(generation: 7)
    _ = report(north.a, "draining", 8)
    wait(1h)
    expect admin.get("/tunnels/{north.id}").json_at("disagreement") == "null"
    expect mail.outgoing_calls("MAIL").is_empty()
    _ = report(north.a, "established", 8)
    wait(1m + 1s)
    expect news_for(mail, "ann") == ["ALERT"]
  })
}

test "a tunnel that keeps breaking for less than the grace period is never alerted" {
  with_server(() => {
    Scene { north, mail, .. } = Scene.established(generation: 7)
    for _ in 0..5 {
      _ = report(north.a, "closed", 7)
      wait(54s)
      _ = report(north.a, "established", 7)
      wait(6s)
    }

    wait(2m)
    expect mail.outgoing_calls("MAIL").is_empty()
  })
}

const warning = "Reports can't be saved."

test "a full disk brings the warning only once a report is turned away" {
  with_server(() => {
    Scene { admin, north, .. } = Scene.established(generation: 7)
    set_disk_fault(:full)
    wait(5m)
    expect anonymous().get("/healthz").body == "ok" and not admin.get("/").contains(warning)

    expect report(north.a, "closed", 7).status() == 507
    wait(5s)
    expect anonymous().get("/healthz").status() == 503 and admin.get("/").contains(warning)

    set_disk_fault(:ok)
    expect report(north.a, "closed", 7).status() == 200
    expect admin.get("/").contains("<th>north</th>") and admin.get("/").contains(warning)
    wait(1m)
    expect anonymous().get("/healthz").body == "ok" and not admin.get("/").contains(warning)
  })
}

test "an alert that gets a 530 for every address reaches them all once the relay recovers" {
  with_relay(() => {
    scene = Scene.broken()
    Relay.set_quirks([Quirk { stage: :recipient, answer: :code(530) }])
    wait(1m + 21m)
    expect scene.is_refused() and scene.admin.get("/board").contains("3 emails waiting")
    Relay.set_quirks([])
    wait(4m)
    for name in ["ann", "bo", "admin"] { expect accepted_for(name) == ["ALERT"] }
    expect not scene.is_refused()
  })
}

test "copies that get no answer repeat, are passed on, and hold up their resolution" {
  with_relay(() => {
    scene = Scene.broken()
    Relay.set_quirks([Quirk { stage: :final_dot, answer: :hang_up, name: "ann" }])
    wait(1m + 14m)
    expect Relay.tries_for("ann").size > 2
    for name in ["bo", "admin"] { expect Relay.tries_for(name).is_empty() }
    wait(7m)
    for name in ["bo", "admin"] { expect accepted_for(name) == ["ALERT"] }

    wait(4m)
    _ = report(scene.north.b, "established", 1)
    wait(2m)
    for name in ["bo", "admin"] { expect accepted_for(name) == ["ALERT", "RESOLVED"] }
    copies = Relay.tries_for("ann")
    expect copies.all(it => it.header("Message-ID") == copies[0].header("Message-ID"))
    expect copies.all(it => it.header("Subject").starts_with("ALERT"))
    expect scene.admin.get("/board").contains("2 emails waiting")
  })
}
