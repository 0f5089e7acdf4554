// A relay that takes every email, but slowly. The grace period is a minute.
import server/scenarios { wait }
import ./fake_relay { FakeRelay, Quirk, Relay, Stage, accepted_for, with_relay }
import ./scenes { Scene, report }

with scenarios, Relay = FakeRelay {}

fn delays(stages: [Stage], delay: Duration) -> List<Quirk> {
  stages.map(stage => Quirk { stage, answer: :after(delay) })
}

fn check_that_ann_gets_each_email_once(quirks: List<Quirk>, minutes: Int) {
  scene = Scene.broken()
  Relay.set_quirks(quirks)
  wait(1m)
  for _ in 0..minutes {
    wait(1m)
    expect not scene.is_refused()
  }

  expect accepted_for("ann") == ["ALERT"]
  wait(25m, jumps: 25)
  expect not scene.is_refused()
  _ = report(scene.north.b, "established", 1)
  for _ in 0..minutes { wait(1m) }
  expect accepted_for("ann") == ["ALERT", "RESOLVED"]
  expect accepted_for("bo") == [] and accepted_for("admin") == []
}

test "a slow relay is given the alert once, and that's no refusal" {
  (quirks, minutes) = each(
    (delays([:greeting], 25s), 2),
    (delays([:recipient], 25s), 2),
    (delays(Stage.all, 10s), 2),
    (delays(Stage.all, 115s), 20),
    (delays([:final_dot], 400s), 20),
  )

  with_relay(
    pipelines: each(false, true),
    () => check_that_ann_gets_each_email_once(quirks, minutes),
  )
}

type ReplySeconds = Int where 0 <= it <= 120
type FinalSeconds = Int where 0 <= it <= 600

test "any relay that gives each reply within two minutes gets every email once" (
  replies: [ReplySeconds; 7],
  final_reply: FinalSeconds,
  pipelines: Bool,
) {
  set_time_limit(5m)
  quirks = Stage.all.map(stage => {
    seconds: Int = if stage is :final_dot { final_reply } else { replies[Int(stage)] }
    Quirk { stage, answer: :after(1s * seconds) }
  })

  with_relay(pipelines, () => check_that_ann_gets_each_email_once(quirks, minutes: 17))
}

test "so does the slowest such relay" {
  quirks = delays([:final_dot], 10m) + delays(Stage.all, 2m)
  with_relay(
    pipelines: each(false, true),
    () => check_that_ann_gets_each_email_once(quirks, minutes: 17),
  )
}

test "an operator who is removed during a slow try isn't sent that email" {
  with_relay(() => {
    Scene { admin, ann, .. } = Scene.broken()
    Relay.set_quirks(delays(Stage.all, 1m))
    wait(1m + 5m)
    expect admin.delete("/operators/{ann.id}").status() == 204
    wait(10m)
    expect accepted_for("ann") == [] and accepted_for("bo") == ["ALERT"]
  })
}
