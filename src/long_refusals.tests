// Alerts that the relay refuses for hours. Times are in minutes from when north's is raised.
import server/scenarios { checkpoint, kill, power_loss, set_peer, start, wait }
import ./scenes {
  Roster, broken_tunnel, emails_to, is_refused, last_email_to, news_for, only_ann_on_duty, refuse,
  report, with_server,
}

with scenarios

test "an alert that's refused for everyone for 79 minutes then reaches them all" {
  with_server(() => {
    admin = only_ann_on_duty().admin
    set_peer("smtp", :status(550))
    (north, since) = (broken_tunnel(admin, "north"), checkpoint())
    wait(1m + 21m)
    expect is_refused(admin, north)
    wait(49m)
    if each(false, true) {
      kill()
      start([])
    }

    wait(9m)
    set_peer("smtp", :ok)
    wait(6m)
    for name in ["ann", "bo", "admin"] { expect news_for(since, name) == ["ALERT"] }
    expect not is_refused(admin, north)
    wait(5m)
    _ = report(north.b, "established", 1)
    wait(1m)
    for name in ["ann", "bo", "admin"] { expect news_for(since, name) == ["ALERT", "RESOLVED"] }
  })
}

// Ann gets her alert. At 1 Bo takes over from her, and his address is refused.
fn change_shift(roster: Roster) {
  refuse("bo", 550)
  wait(1m + 1m)
  roster.bo.set_duty(true)
  roster.ann.set_duty(false)
}

test "the copy for someone who came on duty outlasts two hours of refusals" {
  with_server(() => {
    roster = only_ann_on_duty()
    since = checkpoint()
    _ = broken_tunnel(roster.admin, "north")
    change_shift(roster)
    wait(57m)
    if each(false, true) {
      for on_duty in [false, true] { roster.bo.set_duty(on_duty) }
    }

    wait(72m)
    set_peer("smtp", :ok)
    wait(6m)
    expect news_for(since, "bo") == ["ALERT"]
    expect last_email_to(since, "bo").contains("you came on duty")
    expect news_for(since, "ann") == ["ALERT"] and news_for(since, "admin") == []
  })
}

test "once the ends agree, that copy is dropped, counting its refusals so far" {
  with_server(() => {
    roster = only_ann_on_duty()
    north = broken_tunnel(roster.admin, "north")
    change_shift(roster)
    agrees_at = each(10m, 70m)
    wait(agrees_at - 1m)
    _ = report(north.b, "established", 1)
    wait(1s)  // for Ann's resolution
    expect roster.admin.get("/board").contains("2 emails waiting")
    wait(72m - agrees_at)
    expect roster.admin.get("/board").contains("1 email waiting")
    wait(68m)
    expect not roster.admin.get("/board").contains("waiting")
  })
}

table Spell | code: Int | length: Duration {
  brief     | 550       | 20m
  closed    | 550       | 70m
  too_large | 552       | 70m
  bad_name  | 553       | 70m
  deferred  | 451       | 70m
  filtered  | 554       | 70m
}

type Happening = nothing | bo_comes_on_duty | disagree_anew | lose_power
data Step { happening: Happening, spell: Spell }
type Steps = List<Step> where it.size <= 4

test "however an open disagreement's alert was refused, all who are on duty get it in the end" (
  steps: Steps,
) {
  set_time_limit(5m)
  with_server(() => {
    roster = only_ann_on_duty()
    (north, since) = (broken_tunnel(roster.admin, "north"), checkpoint())
    var on_duty = Set<Text>(), generation = 1
    on_duty.add("ann")
    for step in steps {
      set_peer("smtp", :status(step.spell.code), optional: true)
      match step.happening {
        :nothing => {}
        :bo_comes_on_duty => {
          roster.bo.set_duty(true)
          on_duty.add("bo")
        }
        :disagree_anew => {
          _ = report(north.b, "established", generation)
          generation += 1
          _ = report(north.a, "established", generation)
        }
        :lose_power => {
          power_loss()
          start([])
        }
      }

      wait(step.spell.length, jumps: 20)
    }

    set_peer("smtp", :ok)
    wait(3m)
    for name in on_duty {
      alerts = emails_to(since, name)
        .count(call => call.contains("(Oslo): established on generation {generation}"))
      expect alerts == 1
    }
  })
}
