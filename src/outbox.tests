import tasks
import server/scenarios { checkpoint, day, kill, power_loss, set_peer, start, wait }
import ./scenes { Scene, distinct_emails_to, last_email_to, news_for, news_in, report, with_server }

with scenarios

test "whoever is on duty gets one alert after the grace period, and one resolution" {
  with_server(() => {
    north = Scene.established().north
    since = checkpoint()
    _ = report(north.a, "closed", 5)
    wait(59s)
    expect since.outgoing_calls("MAIL").is_empty()
    wait(3s)
    alert = last_email_to(since, "ann")
    expect alert.header("subject") == "ALERT: the ends of tunnel north disagree"
    expect alert.contains("End A (Oslo): closed at generation 5")
    expect alert.contains("End B (Bergen): established on generation 5")

    _ = report(north.b, "rekeyed", 6)
    kill()
    start([])
    wait(day)
    expect news_for(since, "ann") == ["ALERT"]
    _ = report(north.b, "closed", 6)
    wait(day)
    expect news_for(since, "ann") == ["ALERT", "RESOLVED"] and news_for(since, "admin") == []
  })
}

test "a slow rekey and a short disagreement send nothing" {
  with_server(() => {
    north = Scene.established().north
    since = checkpoint()
    for event in ["rekeyed", "draining", "established"] {
      for end in [north.a, north.b] {
        _ = report(end, event, 6)
        wait(2m)
      }
    }

    _ = report(north.a, "closed", 6)
    wait(59s)
    _ = report(north.b, "closed", 6)
    wait(1h)
    expect since.outgoing_calls("MAIL").is_empty()
  })
}

test "emails outlast a long outage and a power failure, and arrive in order" {
  with_server(() => {
    north = Scene.established().north
    since = checkpoint()
    set_peer("smtp", :down)
    for event in ["closed", "established", "closed", "established", "closed"] {
      _ = report(north.a, event, 5)
      wait(2m)
    }

    wait(day * 5)
    power_loss()
    start([])
    set_peer("smtp", :ok)
    wait(5m)
    expect news_for(since, "ann") == ["ALERT", "RESOLVED", "ALERT", "RESOLVED", "ALERT"]
  })
}

test "a removed operator isn't sent what was waiting for them" {
  with_server(() => {
    Scene { admin, ann, north, .. } = Scene.established()
    since = checkpoint()
    set_peer("smtp", :down)
    _ = report(north.a, "closed", 5)
    wait(2m)
    expect admin.delete("/operators/{ann.id}").status() == 204
    set_peer("smtp", :ok)
    expect admin.delete("/tunnels/{north.id}").status() == 204
    wait(5m)
    expect news_for(since, "ann") == [] and news_for(since, "admin") == ["ALERT", "RESOLVED"]
  })
}

test "an alert that was waiting only for a removed operator goes to someone else" {
  with_server(() => {
    Scene { admin, ann, north, .. } = Scene.established()
    since = checkpoint()
    set_peer("smtp", :down)
    _ = report(north.a, "closed", 5)
    wait(2m)
    expect admin.delete("/operators/{ann.id}").status() == 204
    set_peer("smtp", :ok)
    wait(5m)
    expect news_for(since, "admin") == ["ALERT"]
  })
}

test "a removal that races with the ends' agreeing brings both emails or neither" {
  with_server(() => {
    Scene { admin, ann, north, .. } = Scene.established()
    since = checkpoint()
    set_peer("smtp", :down)
    _ = report(north.a, "closed", 5)
    wait(2m)
    (removed, reported) = simulate(only: [], () => {
      tasks.all(() => admin.delete("/operators/{ann.id}"), () => report(north.b, "closed", 5))
    })

    expect removed.status() == 204 and reported.status() == 200
    set_peer("smtp", :ok)
    wait(5m)
    news = news_for(since, "admin")
    expect news == ["ALERT", "RESOLVED"] or news == []
  })
}

test "whatever fails, an episode brings one alert and then one resolution" {
  set_time_limit(5m)
  with_server(() => {
    north = Scene.established().north
    since = checkpoint()
    _ = report(north.a, "closed", 5)
    wait(59s)
    simulate(() => {
      wait(3s)
      _ = report(north.b, "closed", 5)
      wait(1s)
    })

    expect report(north.b, "closed", 5).status() == 200  // The first may have been cut off.
    wait(20m, jumps: 40)
    expect news_in(distinct_emails_to(since, "ann")) == ["ALERT", "RESOLVED"]
  })
}
