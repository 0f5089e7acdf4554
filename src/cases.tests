// Whole stories that the owner has confirmed. In each, the grace period is a minute, and only Ann
// is on duty.
import json
import server/scenarios { TestClient, anonymous, checkpoint, set_disk_fault, wait }
import ./fake_relay { FakeRelay, Quirk, Relay, accepted_for, with_relay }
import ./scenes {
  Ends, broken_tunnel, established_tunnel, is_refused, news_for, only_ann_on_duty, report,
  with_server,
}

with scenarios, Relay = FakeRelay {}

fn established_on_7(admin: TestClient) -> Ends {
  north = established_tunnel(admin, "north")
  for end in [north.a, north.b] { _ = report(end, "established", 7) }
  north
}

test "names that differ in a capital or a space are different names" {
  with_server(() => {
    admin = only_ann_on_duty().admin
    for (name, status) in [("north", 201), ("North", 201), (" north", 201), ("north", 409)] {
      body = json.object().put("name", name).put("site_a", "Oslo").put("site_b", "Bergen")
      expect admin.post("/tunnels", body.finish()).status() == status
    }
  })
}

test "an unfinished rekey raises no alert until one end gives up the old key" {
  with_server(() => {
    admin = only_ann_on_duty().admin
    (north, since) = (established_on_7(admin), checkpoint())
    _ = report(north.a, "draining", 8)
    wait(1h)
    expect admin.get("/tunnels/{north.id}").json_at("disagreement") == "null"
    expect since.outgoing_calls("MAIL").is_empty()
    _ = report(north.a, "established", 8)
    wait(1m + 1s)
    expect news_for(since, "ann") == ["ALERT"]
  })
}

test "a tunnel that keeps breaking for less than the grace period is never alerted" {
  with_server(() => {
    (north, since) = (established_on_7(only_ann_on_duty().admin), checkpoint())
    for _ in 0..5 {
      _ = report(north.a, "closed", 7)
      wait(54s)
      _ = report(north.a, "established", 7)
      wait(6s)
    }

    wait(2m)
    expect since.outgoing_calls("MAIL").is_empty()
  })
}

const warning = "Reports can't be saved."

test "a full disk brings the warning only once a report is turned away" {
  with_server(() => {
    admin = only_ann_on_duty().admin
    north = established_on_7(admin)
    set_disk_fault(:full)
    wait(5m)
    expect anonymous().get("/healthz").body == "ok" and not admin.get("/").contains(warning)

    expect report(north.a, "closed", 7).status() == 507
    wait(5s)
    expect anonymous().get("/healthz").status() == 503 and admin.get("/").contains(warning)

    set_disk_fault(:ok)
    expect report(north.a, "closed", 7).status() == 200
    expect admin.get("/").contains("<th>north</th>") and admin.get("/").contains(warning)
    wait(1m)
    expect anonymous().get("/healthz").body == "ok" and not admin.get("/").contains(warning)
  })
}

test "an alert that gets a 530 for every address reaches them all once the relay recovers" {
  with_relay(() => {
    admin = only_ann_on_duty().admin
    Relay.set_quirks([Quirk { stage: :recipient, answer: :code(530) }])
    north = broken_tunnel(admin, "north")
    wait(1m + 21m)
    expect is_refused(admin, north) and admin.get("/board").contains("3 emails waiting")
    Relay.set_quirks([])
    wait(4m)
    for name in ["ann", "bo", "admin"] { expect accepted_for(name) == ["ALERT"] }
    expect not is_refused(admin, north)
  })
}

test "copies that get no answer repeat, are passed on, and hold up their resolution" {
  with_relay(() => {
    admin = only_ann_on_duty().admin
    Relay.set_quirks([Quirk { stage: :final_dot, answer: :hang_up, name: "ann" }])
    north = broken_tunnel(admin, "north")
    wait(1m + 14m)
    expect Relay.tries_for("ann").size > 2
    for name in ["bo", "admin"] { expect Relay.tries_for(name).is_empty() }
    wait(7m)
    for name in ["bo", "admin"] { expect accepted_for(name) == ["ALERT"] }

    wait(4m)
    _ = report(north.b, "established", 1)
    wait(2m)
    for name in ["bo", "admin"] { expect accepted_for(name) == ["ALERT", "RESOLVED"] }
    copies = Relay.tries_for("ann")
    expect copies.all(it => it.header("Message-ID") == copies[0].header("Message-ID"))
    expect copies.all(it => it.header("Subject").starts_with("ALERT"))
    expect admin.get("/board").contains("2 emails waiting")
  })
}
