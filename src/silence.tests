// Ends that go silent, on the whole server. Times are in seconds from the setting of the limit.
import tasks
import time
import server/scenarios {
  TestClient, checkpoint, day, kill, power_loss, set_disk_fault, start, wait,
}
import ./scenes {
  Scene, add_tunnel, established_tunnel, heartbeat, log_in, report, set_limit, with_grace_period,
}
import ./watch { Side }
import ./wording

with scenarios

// The grace period is 100, both ends are established on 7, and the limit is 60.
fn with_limit(run: fn(Scene)) {
  with_grace_period(100s, () => {
    scene = Scene.established(generation: 7)
    expect set_limit(scene.admin, scene.north.id, 60).status() == 200
    run(scene.from_now())
  })
}

fn Scene.end(self, side: Side) -> TestClient {
  if side is :a { @north.a } else { @north.b }
}

fn Scene.beat(self, side: Side, event: Str = "established", generation: Int = 7) {
  expect heartbeat(@end(side), event, generation).json_at("current") == "true"
}

// Waits until that second, while these ends send a heartbeat at each multiple of 20.
fn Scene.beat_until(self, second: Int, beating: [Side]) {
  for at in (Clock.now() - @began).seconds() + 1..=second {
    if at % 20 != 0 { continue }
    @until(at)
    for side in beating { @beat(side) }
  }

  @until(second)
}

fn Scene.time_at(self, path: Str) -> Moment {
  time.parse(@admin.get("/tunnels/{@north.id}").text_at(path)) else panic("it's a time")
}

fn Scene.second_at(self, path: Str) -> Int { (@time_at(path) - @began + 500ms).seconds() }

fn Scene.is_null(self, path: Str) -> Bool {
  @admin.get("/tunnels/{@north.id}").json_at(path) == "null"
}

fn Scene.are_both_silent_since(self, second: Int) -> Bool {
  Side.all.all(side => @second_at("{side}.silent_since") == second)
}

test "an end that stops beating goes silent, which brings an alert unless it's back in time" {
  with_limit(scene => {
    scene.beat_until(20, [:a, :b])
    scene.beat_until(79, [:a])
    expect scene.is_null("disagreement")
    scene.beat_until(81, [:a])
    expect scene.second_at("b.silent_since") == 80 and scene.is_null("a.silent_since")
    expect scene.time_at("disagreement.since") == scene.time_at("b.silent_since")
    since = wording.when(scene.time_at("b.silent_since"))
    status = "established on generation 7, silent since {since}"
    expect scene.admin.get("/board").contains("<b>Bergen</b> {status}</td>")

    scene.beat_until(170, [:a])
    if each(true, false) {
      scene.beat(:b)
      scene.beat_until(400, [:a, :b])
      expect scene.news("ann") == [] and scene.is_null("disagreement")
      return
    }

    scene.beat_until(179, [:a])
    expect scene.news("ann") == []
    scene.beat_until(181, [:a])
    expect scene.news("ann") == ["ALERT"]
    expect scene.last_email("ann")
      .contains("(Oslo): established on generation 7\nEnd B (Bergen): {status}")

    scene.beat_until(200, [:a])
    scene.beat(:b)
    scene.beat_until(400, [:a, :b])
    expect scene.news("ann") == ["ALERT", "RESOLVED"] and scene.is_null("b.silent_since")
    expect not scene.last_email("ann").contains("admin")
      and not scene.last_email("ann").contains("silent")
  })
}

test "with no limit, nothing happens in a day" {
  with_grace_period(100s, () => {
    admin = log_in("admin")
    north = established_tunnel(admin, "north")
    (since, before) = (checkpoint(), admin.get("/tunnels/{north.id}").body)
    wait(day)
    expect admin.get("/tunnels/{north.id}").body == before
    expect since.outgoing_calls("MAIL").is_empty()
  })
}

test "only a different limit starts the clocks again, and only taking it off ends a silence" {
  with_limit(scene => {
    scene.until(30)
    _ = set_limit(scene.admin, scene.north.id, 60)
    scene.until(70)
    expect scene.are_both_silent_since(60)
    _ = set_limit(scene.admin, scene.north.id, 600)
    scene.until(159)
    expect scene.are_both_silent_since(60) and scene.news("ann") == []
    scene.until(161)
    expect scene.news("ann") == ["ALERT"]

    scene.until(200)
    reply = scene.admin.delete("/tunnels/{scene.north.id}/silence_limit")
    expect reply.json_at("a.silent_since") == "null" and reply.json_at("disagreement") == "null"
    scene.until(2_000)
    expect scene.news("ann") == ["ALERT", "RESOLVED"] and scene.is_null("disagreement")
    email = scene.last_email("ann")
    expect email.header("subject") == "RESOLVED: the ends of tunnel north agree again"
    expect email.contains("an admin's change ended it")
  })
}

test "a shorter limit counts from when it's set" {
  with_limit(scene => {
    scene.until(30)
    _ = set_limit(scene.admin, scene.north.id, 10)
    scene.until(39)
    expect scene.is_null("disagreement")
    scene.until(41)
    expect scene.are_both_silent_since(40)
  })
}

test "a disagreement lasts until neither end is silent and the reports agree" {
  with_limit(scene => {
    scene.until(159)
    expect scene.are_both_silent_since(60) and scene.news("ann") == []
    scene.until(170)
    expect scene.news("ann") == ["ALERT"]
    scene.beat(:a)
    scene.until(180)
    _ = report(scene.north.b, "closed", 7)
    scene.until(190)
    expect scene.is_null("a.silent_since") and scene.is_null("b.silent_since")
    expect scene.second_at("disagreement.since") == 60 and scene.news("ann") == ["ALERT"]

    _ = report(scene.north.a, "closed", 7)
    scene.until(239)
    expect scene.news("ann") == ["ALERT", "RESOLVED"] and scene.is_null("disagreement")
    scene.until(341)
    expect scene.second_at("b.silent_since") == 240 and scene.second_at("a.silent_since") == 250
    expect scene.second_at("disagreement.since") == 240
    expect scene.news("ann") == ["ALERT", "RESOLVED", "ALERT"]
  })
}

test "neither a heartbeat that isn't current nor a retried report is heard" {
  with_limit(scene => {
    first = scene.north.a.with_header("idempotency-key", "first")
    _ = report(first, "established", 7)
    for second in [20, 40] {
      scene.beat_until(second, [:b])
      for (event, generation) in [("established", 8), ("established", 6), ("closed", 7)] {
        expect heartbeat(scene.north.a, event, generation).json_at("current") == "false"
      }
    }

    expect report(first, "established", 7).status() == 200
    scene.beat_until(61, [:b])
    expect scene.second_at("a.silent_since") == 60 and scene.is_null("b.silent_since")
    expect scene.admin.get("/tunnels/{scene.north.id}").json_at("a.report")
      == `{"event":"established","generation":7}`
  })
}

test "every heartbeat is heard, though they all have one idempotency key" {
  with_limit(scene => {
    for second in 50..=200 by 50 {
      scene.until(second)
      for side in Side.all {
        _ = heartbeat(scene.end(side).with_header("idempotency-key", "same"), "established", 7)
      }

      expect scene.is_null("disagreement")
    }
  })
}

test "the server's downtime isn't silence, and a restart doesn't end one" {
  with_limit(scene => {
    scene.until(30)
    kill()
    scene.until(1_000)
    start([])
    scene.until(1_059)
    expect scene.is_null("disagreement")
    scene.until(1_100)
    power_loss()
    start([])
    expect scene.are_both_silent_since(1_060)
    scene.until(1_159)
    expect scene.news("ann") == []
    scene.until(1_161)
    expect scene.news("ann") == ["ALERT"]
    scene.until(5_000)
    expect scene.are_both_silent_since(1_060) and scene.mail.outgoing_calls("MAIL").size == 1
  })
}

test "an end that has never reported goes silent too, and a removed tunnel's doesn't" {
  with_limit(scene => {
    _ = set_limit(scene.admin, add_tunnel(scene.admin, "south"), 60)
    expect scene.admin.delete("/tunnels/{scene.north.id}").status() == 204
    scene.until(161)
    expect scene.news("ann") == ["ALERT"] and not scene.mail.was_logged("panic")
    expect scene.last_email("ann")
      .contains("End A (Oslo): has not reported, silent since 2027-03-01")
  })
}

test "a heartbeat refreshes the page only if it ends a silence" {
  with_limit(scene => {
    live = scene.admin.stream("/board/events")
    expect live.read_for(1s).size == 1
    scene.beat_until(58, [:a])
    expect live.read_for(1s).is_empty()
    expect live.read_for(2s).size == 1

    scene.beat(:a)
    _ = heartbeat(scene.north.b, "closed", 7)
    expect live.read_for(2s).is_empty()
    scene.beat(:b)
    expect live.read_for(2s).size == 1
  })
}

test "while the disk is full, a silence still shows, and an end that beats isn't called silent" {
  with_limit(scene => {
    if each(false, true) {
      kill()
      set_disk_fault(:full)
      start([])
    } else {
      set_disk_fault(:full)
    }

    scene.beat_until(400, [:a])
    expect scene.second_at("b.silent_since") == 60 and scene.is_null("a.silent_since")
    expect scene.admin.get("/tunnels").json_at("tunnels.0.disagreement") != "null"
    for path in ["/", "/board"] { expect scene.admin.get(path).body.count("silent since") == 1 }

    set_disk_fault(:ok)
    scene.beat_until(499, [:a])
    expect scene.news("ann") == []
    scene.beat_until(600, [:a])
    expect scene.second_at("disagreement.since") == 60 and scene.is_null("a.silent_since")
    expect scene.news("ann") == ["ALERT"]
  })
}

test "a jump of the server's clock brings no email for ends that go on beating" {
  with_limit(scene => {
    scenarios.move_clock(1h)
    for _ in 0..10 {
      wait(20s)
      for side in Side.all { scene.beat(side) }
    }

    expect scene.is_null("disagreement") and scene.news("ann") == []
  })
}

test "heartbeats that race with the timer and an admin leave just the other end silent" {
  with_limit(scene => {
    wait(scene.began + 60s - each(20ms, 5ms, 0s) - Clock.now())
    _ = simulate(only: [], () => tasks.map_index(4, i => {
      if i == 0 { _ = scene.reset(:b) } else { scene.beat(:a) }
    }))

    scene.beat_until(400, [:a])
    expect scene.is_null("a.silent_since") and scene.second_at("b.silent_since") == 60
    expect scene.news("ann") == ["ALERT"]
  })
}

test "whatever fails as the ends go silent, there's one alert and one resolution" {
  set_time_limit(5m)
  with_limit(scene => {
    scene.until(59)
    simulate(() => wait(3s))
    wait(10m, jumps: 20)
    for side in Side.all { scene.beat(side) }
    wait(30s)
    expect scene.news("ann") == ["ALERT", "RESOLVED"]
  })
}

// ## Resets

fn Scene.reset(self, side: Side) -> scenarios.Reply {
  reply = @admin.post("/tunnels/{@north.id}/ends/{side}/reset", "")
  expect reply.status() == 200 and reply.json_at("{side}.report") == "null"
  reply
}

test "ends that reboot and count from 1 go silent, and are heard again once they're reset" {
  with_limit(scene => {
    for second in 10..=170 by 20 {
      scene.until(second)
      expect scene.news("ann").size == if second < 160 { 0 } else { 1 }
      for side in Side.all {
        expect heartbeat(scene.end(side), "established", 1).json_at("current") == "false"
        expect report(scene.end(side), "established", 1).json_at("applied") == "false"
      }
    }

    scene.until(175)
    for side in Side.all { _ = scene.reset(side) }
    scene.until(190)
    expect scene.are_both_silent_since(60) and scene.news("ann") == ["ALERT"]
    for side in Side.all {
      expect report(scene.end(side), "established", 1).json_at("applied") == "true"
    }

    scene.until(200)
    expect scene.news("ann") == ["ALERT", "RESOLVED"]
      and not scene.last_email("ann").contains("admin")
  })
}

test "a reset opens a disagreement, which the end's next report ends" {
  with_limit(scene => {
    _ = scene.admin.delete("/tunnels/{scene.north.id}/silence_limit")
    scene.until(10)
    expect scene.reset(:a).int_at("b.report.generation") == 7
    expect scene.second_at("disagreement.since") == 10
    expect heartbeat(scene.north.a, "established", 7).json_at("current") == "false"
    scene.until(20)
    _ = report(scene.north.a, "established", 7)
    scene.until(400)
    expect scene.is_null("disagreement") and scene.news("ann") == []
  })
}

test "a reset leaves the end's clock running, and a retry from before it isn't applied" {
  with_limit(scene => {
    first = scene.north.a.with_header("idempotency-key", "first")
    _ = report(first, "established", 7)
    scene.until(30)
    _ = scene.reset(:a)
    expect report(first, "established", 7).status() == 200 and scene.is_null("a.report")
    scene.until(61)
    expect scene.are_both_silent_since(60) and scene.second_at("disagreement.since") == 30
  })
}

test "a reset that ends a disagreement is news only after the grace period" {
  with_limit(scene => {
    _ = set_limit(scene.admin, scene.north.id, 600)
    _ = report(scene.north.a, "closed", 7)
    second = each(99, 101)
    scene.until(second)
    expect scene.reset(:b).json_at("disagreement") == "null"
    scene.until(300)
    if second < 100 {
      expect scene.news("ann") == []
    } else {
      expect scene.news("ann") == ["ALERT", "RESOLVED"]
      email = scene.last_email("ann")
      expect email.header("subject") == "RESOLVED: the ends of tunnel north agree again"
      expect email.contains("an admin's change ended it")
    }
  })
}

test "only an admin resets an end, and only a known one" {
  with_limit(scene => {
    path = "/tunnels/{scene.north.id}/ends/a/reset"
    expect log_in("ann").post(path, "").status() == 403
    for side in Side.all { expect scene.end(side).post(path, "").status() == 401 }
    expect scene.admin.post("/tunnels/other/ends/a/reset", "").status() == 404
    expect scene.admin.post("/tunnels/{scene.north.id}/ends/c/reset", "").status() == 404
    expect not scene.is_null("a.report")
  })
}
