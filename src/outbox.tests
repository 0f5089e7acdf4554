import tasks
import server/scenarios { checkpoint, day, kill, move_clock, power_loss, set_peer, start, wait }
import ./scenes { Scene, distinct_emails_to, last_email_to, news_for, news_in, report, with_server }

with scenarios

test "whoever is on duty gets one alert after the grace period, and one resolution" {
  with_server(() => {
    north = Scene.established().north
    since = checkpoint()
    _ = report(north.a, "closed", 5)
    wait(59s)
    expect since.outgoing_calls("MAIL").is_empty()
    wait(3s)
    alert = last_email_to(since, "ann")
    expect alert.header("subject") == "ALERT: the ends of tunnel north disagree"
    expect alert.contains("End A (Oslo): closed at generation 5")
    expect alert.contains("End B (Bergen): established on generation 5")

    _ = report(north.b, "rekeyed", 6)
    kill()
    start([])
    wait(day)
    expect news_for(since, "ann") == ["ALERT"]
    _ = report(north.b, "closed", 6)
    wait(day)
    expect news_for(since, "ann") == ["ALERT", "RESOLVED"] and news_for(since, "admin") == []
  })
}

test "a slow rekey and a short disagreement send nothing" {
  with_server(() => {
    north = Scene.established().north
    since = checkpoint()
    for event in ["rekeyed", "draining", "established"] {
      for end in [north.a, north.b] {
        _ = report(end, event, 6)
        wait(2m)
      }
    }

    _ = report(north.a, "closed", 6)
    wait(59s)
    _ = report(north.b, "closed", 6)
    wait(1h)
    expect since.outgoing_calls("MAIL").is_empty()
  })
}

test "emails outlast a long outage and a power failure, and arrive in order" {
  with_server(() => {
    north = Scene.established().north
    since = checkpoint()
    set_peer("smtp", :down)
    for event in ["closed", "established", "closed", "established", "closed"] {
      _ = report(north.a, event, 5)
      wait(2m)
    }

    wait(day * 5)
    power_loss()
    start([])
    set_peer("smtp", :ok)
    wait(5m)
    expect news_for(since, "ann") == ["ALERT", "RESOLVED", "ALERT", "RESOLVED", "ALERT"]
  })
}

test "once its disagreement has ended, an email refused for an hour holds up no other" {
  with_server(() => {
    north = Scene.established().north
    refused_for = each(30m, 2h)
    set_peer("smtp", :status(550))
    _ = report(north.a, "closed", 5)
    wait(refused_for)
    _ = report(north.b, "closed", 5)
    wait(2m)
    since = checkpoint()
    set_peer("smtp", :ok)
    wait(5m)
    expected: List<Text> = if refused_for < 1h { ["ALERT", "RESOLVED"] } else { ["RESOLVED"] }
    expect news_for(since, "ann") == expected
  })
}

test "an alert survives a sending limit that follows a long outage" {
  with_server(() => {
    north = Scene.established().north
    set_peer("smtp", :down)
    _ = report(north.a, "closed", 5)
    wait(2h)
    set_peer("smtp", :status(550))
    wait(5m)
    since = checkpoint()
    set_peer("smtp", :ok)
    wait(10m)
    expect news_for(since, "ann") == ["ALERT"]
  })
}

// `set_peer` can't refuse just one of Ann's emails, so this looks at whether the line has moved.
test "however an email is refused, it holds up the tunnel's next one for about a day at most" {
  set_time_limit(5m)
  with_server(() => {
    Scene { ann, north, .. } = Scene.established()
    code = each(451, 550, 554)
    set_peer("smtp", :status(code))
    _ = report(north.a, "closed", 5)
    wait(2m)
    _ = report(north.b, "closed", 5)
    wait(23h, jumps: 300)
    expect ann.client.get("/board").contains("2 emails waiting") == (code != 550)
    wait(2h)
    expect not ann.client.get("/board").contains("2 emails waiting")

    // The newest holds up nothing, so it's kept unless the relay has said that it's bad.
    wait(26h, jumps: 320)
    since = checkpoint()
    set_peer("smtp", :ok)
    wait(10m)
    expected: List<Text> = if code == 550 { [] } else { ["RESOLVED"] }
    expect news_for(since, "ann") == expected
  })
}

type Outage = relay_down | relay_defers | server_down | clock_jumps
type Hours = Int where 0 <= it <= 3
type Minutes = Int where 0 <= it <= 10

data Trouble { outage: Outage, hours: Hours, then_refuses_for: Minutes }
type Troubles = List<Trouble> where it.size <= 4

test "well under an hour of refusals loses no email, whatever comes between" (troubles: Troubles) {
  set_time_limit(5m)
  with_server(() => {
    north = Scene.established().north
    set_peer("smtp", :down)
    _ = report(north.a, "closed", 5)
    wait(2m)
    _ = report(north.b, "closed", 5)
    for trouble in troubles {
      length = 1h * trouble.hours
      match trouble.outage {
        :relay_down | :relay_defers => {
          set_peer(
            "smtp",
            if trouble.outage is :relay_down { :down } else { :status(451) },
            optional: true,
          )
          wait(length, jumps: 10)
        }
        :server_down => {
          kill()
          wait(length)
          start([])
        }
        :clock_jumps => move_clock(length)
      }

      set_peer("smtp", :status(550), optional: true)
      wait(1m * trouble.then_refuses_for)
    }

    since = checkpoint()
    set_peer("smtp", :ok)
    wait(10m)
    expect news_for(since, "ann") == ["ALERT", "RESOLVED"]
  })
}

test "a removed operator isn't sent what was waiting for them" {
  with_server(() => {
    Scene { admin, ann, north, .. } = Scene.established()
    since = checkpoint()
    set_peer("smtp", :down)
    _ = report(north.a, "closed", 5)
    wait(2m)
    expect admin.delete("/operators/{ann.id}").status() == 204
    set_peer("smtp", :ok)
    expect admin.delete("/tunnels/{north.id}").status() == 204
    wait(5m)
    expect news_for(since, "ann") == [] and news_for(since, "admin") == ["ALERT", "RESOLVED"]
  })
}

test "an alert that was waiting only for a removed operator goes to someone else" {
  with_server(() => {
    Scene { admin, ann, north, .. } = Scene.established()
    since = checkpoint()
    set_peer("smtp", :down)
    _ = report(north.a, "closed", 5)
    wait(2m)
    expect admin.delete("/operators/{ann.id}").status() == 204
    set_peer("smtp", :ok)
    wait(5m)
    expect news_for(since, "admin") == ["ALERT"]
  })
}

test "a removal that races with the ends' agreeing brings both emails or neither" {
  with_server(() => {
    Scene { admin, ann, north, .. } = Scene.established()
    since = checkpoint()
    set_peer("smtp", :down)
    _ = report(north.a, "closed", 5)
    wait(2m)
    (removed, reported) = simulate(only: [], () => {
      tasks.all(() => admin.delete("/operators/{ann.id}"), () => report(north.b, "closed", 5))
    })

    expect removed.status() == 204 and reported.status() == 200
    set_peer("smtp", :ok)
    wait(5m)
    news = news_for(since, "admin")
    expect news == ["ALERT", "RESOLVED"] or news == []
  })
}

test "whatever fails, an episode brings one alert and then one resolution" {
  set_time_limit(5m)
  with_server(() => {
    north = Scene.established().north
    since = checkpoint()
    _ = report(north.a, "closed", 5)
    wait(59s)
    simulate(() => {
      wait(3s)
      _ = report(north.b, "closed", 5)
      wait(1s)
    })

    expect report(north.b, "closed", 5).status() == 200  // The first may have been cut off.
    wait(20m, jumps: 40)
    expect news_in(distinct_emails_to(since, "ann")) == ["ALERT", "RESOLVED"]
  })
}
