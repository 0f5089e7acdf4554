// When a refused email is dropped, and what doesn't count toward that.
import server/scenarios { checkpoint, kill, move_clock, set_peer, start, wait }
import ./scenes { Scene, news_for, report, with_server }

with scenarios

test "once its disagreement has ended, an email refused for an hour holds up no other" {
  with_server(() => {
    north = Scene.established().north
    refused_for = each(30m, 2h)
    set_peer("smtp", :status(550))
    _ = report(north.a, "closed", 5)
    wait(refused_for)
    _ = report(north.b, "closed", 5)
    wait(2m)
    since = checkpoint()
    set_peer("smtp", :ok)
    wait(5m)
    expected: List<Text> = if refused_for < 1h { ["ALERT", "RESOLVED"] } else { ["RESOLVED"] }
    expect news_for(since, "ann") == expected
  })
}

test "an alert survives a sending limit that follows a long outage" {
  with_server(() => {
    north = Scene.established().north
    set_peer("smtp", :down)
    _ = report(north.a, "closed", 5)
    wait(2h)
    set_peer("smtp", :status(550))
    wait(5m)
    since = checkpoint()
    set_peer("smtp", :ok)
    wait(10m)
    expect news_for(since, "ann") == ["ALERT"]
  })
}

// `set_peer` can't refuse just one of Ann's emails, so this looks at whether the line has moved.
test "however an email is refused, it holds up the tunnel's next one for about a day at most" {
  set_time_limit(5m)
  with_server(() => {
    Scene { ann, north, .. } = Scene.established()
    code = each(451, 550, 554)
    set_peer("smtp", :status(code))
    _ = report(north.a, "closed", 5)
    wait(2m)
    _ = report(north.b, "closed", 5)
    wait(23h, jumps: 300)
    expect ann.client.get("/board").contains("2 emails waiting") == (code != 550)
    wait(2h)
    expect not ann.client.get("/board").contains("2 emails waiting")

    // The newest holds up nothing, so it's kept unless the relay has said that it's bad.
    wait(26h, jumps: 320)
    since = checkpoint()
    set_peer("smtp", :ok)
    wait(10m)
    expected: List<Text> = if code == 550 { [] } else { ["RESOLVED"] }
    expect news_for(since, "ann") == expected
  })
}

type Outage = relay_down | relay_defers | server_down | clock_jumps
type Hours = Int where 0 <= it <= 3
type Minutes = Int where 0 <= it <= 10

data Trouble { outage: Outage, hours: Hours, then_refuses_for: Minutes }
type Troubles = List<Trouble> where it.size <= 4

test "well under an hour of refusals loses no email, whatever comes between" (troubles: Troubles) {
  set_time_limit(5m)
  with_server(() => {
    north = Scene.established().north
    set_peer("smtp", :down)
    _ = report(north.a, "closed", 5)
    wait(2m)
    _ = report(north.b, "closed", 5)
    for trouble in troubles {
      length = 1h * trouble.hours
      match trouble.outage {
        :relay_down | :relay_defers => {
          set_peer(
            "smtp",
            if trouble.outage is :relay_down { :down } else { :status(451) },
            optional: true,
          )
          wait(length, jumps: 10)
        }
        :server_down => {
          kill()
          wait(length)
          start([])
        }
        :clock_jumps => move_clock(length)
      }

      set_peer("smtp", :status(550), optional: true)
      wait(1m * trouble.then_refuses_for)
    }

    since = checkpoint()
    set_peer("smtp", :ok)
    wait(10m)
    expect news_for(since, "ann") == ["ALERT", "RESOLVED"]
  })
}
