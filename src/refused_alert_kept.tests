// An open disagreement's alert is kept, however long it's refused. Times are in minutes from when
// north's is raised.
import server/scenarios { kill, power_loss, set_peer, start, wait }
import ./scenes { Scene, emails_to, refuse, report, with_server }

with scenarios

test "an alert that's refused for everyone for 79 minutes then reaches them all" {
  with_server(() => {
    scene = Scene.broken()
    set_peer("smtp", :status(550))
    wait(1m + 21m)
    expect scene.is_refused()
    wait(49m)
    if each(false, true) {
      kill()
      start([])
    }

    wait(9m)
    set_peer("smtp", :ok)
    wait(6m)
    for name in ["ann", "bo", "admin"] { expect scene.news(name) == ["ALERT"] }
    expect not scene.is_refused()
    wait(5m)
    _ = report(scene.north.b, "established", 1)
    wait(1m)
    for name in ["ann", "bo", "admin"] { expect scene.news(name) == ["ALERT", "RESOLVED"] }
  })
}

// Ann gets her alert. At 1 Bo takes over from her, and his address is refused.
fn change_shift(scene: Scene) {
  refuse("bo", 550)
  wait(1m + 1m)
  scene.bo.set_duty(true)
  scene.ann.set_duty(false)
}

test "the copy for someone who came on duty outlasts two hours of refusals" {
  with_server(() => {
    scene = Scene.broken()
    change_shift(scene)
    wait(57m)
    if each(false, true) {
      for on_duty in [false, true] { scene.bo.set_duty(on_duty) }
    }

    wait(72m)
    set_peer("smtp", :ok)
    wait(6m)
    expect scene.news("bo") == ["ALERT"]
    expect scene.last_email("bo").contains("you came on duty")
    expect scene.news("ann") == ["ALERT"] and scene.news("admin") == []
  })
}

test "once the ends agree, that copy is dropped, counting its refusals so far" {
  with_server(() => {
    scene = Scene.broken()
    change_shift(scene)
    agrees_at = each(10m, 70m)
    wait(agrees_at - 1m)
    _ = report(scene.north.b, "established", 1)
    wait(1s)  // for Ann's resolution
    expect scene.admin.get("/board").contains("2 emails waiting")
    wait(72m - agrees_at)
    expect scene.admin.get("/board").contains("1 email waiting")
    wait(68m)
    expect not scene.admin.get("/board").contains("waiting")
  })
}

table Spell | code: Int | length: Duration {
  brief     | 550       | 20m
  closed    | 550       | 70m
  too_large | 552       | 70m
  bad_name  | 553       | 70m
  deferred  | 451       | 70m
  filtered  | 554       | 70m
}

type Happening = nothing | bo_comes_on_duty | disagree_anew | lose_power
data Step { happening: Happening, spell: Spell }
type Steps = List<Step> where it.size <= 4

test "however an open disagreement's alert was refused, all who are on duty get it in the end" (
  steps: Steps,
) {
  set_time_limit(5m)
  with_server(() => {
    scene = Scene.broken()
    var on_duty = Set<Text>(), generation = 1
    on_duty.add("ann")
    for step in steps {
      set_peer("smtp", :status(step.spell.code), optional: true)
      match step.happening {
        :nothing => {}
        :bo_comes_on_duty => {
          scene.bo.set_duty(true)
          on_duty.add("bo")
        }
        :disagree_anew => {
          _ = report(scene.north.b, "established", generation)
          generation += 1
          _ = report(scene.north.a, "established", generation)
        }
        :lose_power => {
          power_loss()
          start([])
        }
      }

      wait(step.spell.length, jumps: 20)
    }

    set_peer("smtp", :ok)
    wait(3m)
    for name in on_duty {
      alerts = emails_to(scene.mail, name)
        .count(call => call.contains("(Oslo): established on generation {generation}"))
      expect alerts == 1
    }
  })
}
