// Which faults at each step of SMTP are refusals, and which are outages. The grace period is a
// minute.
import server/scenarios { wait }
import ./fake_relay { Answer, FakeRelay, Quirk, Relay, Stage, accepted_for, with_relay }
import ./scenes { Scene, add_operator, broken_tunnel, log_in, report }

with scenarios, Relay = FakeRelay {}

test "a 530 before the recipient's address, or a refused login, is an outage" {
  (stage, code) = each(
    (Stage.greeting, 530),
    (Stage.hello, 530),
    (Stage.start_tls, 530),
    (Stage.login, 530),
    (Stage.login, 535),
    (Stage.sender, 530),
  )

  with_relay(pipelines: each(false, true), () => {
    scene = Scene.broken()

    // A relay that wants a login says so again for each command that was sent with the first.
    later = [Stage.recipient, Stage.data].map(it => Quirk { stage: it, answer: :code(530) })
    Relay.set_quirks(later + [Quirk { stage, answer: :code(code) }])
    wait(1m)
    for _ in 0..6 {
      wait(5m)
      expect not scene.is_refused()
    }

    Relay.set_quirks([])
    wait(2m)
    expect accepted_for("ann") == ["ALERT"]
      and accepted_for("bo") == []
      and accepted_for("admin") == []
  })
}

// Ann and Bo are on duty, and the relay treats only her emails in this way.
fn check_that_bo_is_not_held_up(stage: Stage, answer: Answer, tunnels: Int) {
  Scene { admin, bo, .. } = Scene.established()
  bo.set_duty(true)
  Relay.set_quirks([Quirk { stage, answer, name: "ann" }])
  for number in 0..tunnels { _ = broken_tunnel(admin, "{number}") }
  wait(2m)
  expect accepted_for("bo").size == tunnels
  wait(3m)
  _ = broken_tunnel(admin, "another")
  wait(1m + 10s)
  expect accepted_for("bo").size == tunnels + 1
}

// Ann alone is on duty, and the relay treats only her emails in this way.
fn check_that_it_is_passed_on(stage: Stage, answer: Answer, deadline: Duration) {
  scene = Scene.broken()
  Relay.set_quirks([Quirk { stage, answer, name: "ann" }])
  wait(1m + 14m)
  for name in ["ann", "bo", "admin"] { expect accepted_for(name) == [] }
  wait(deadline - 14m)
  for name in ["bo", "admin"] { expect accepted_for(name) == ["ALERT"] }
  wait(5m)
  _ = report(scene.north.b, "established", 1)
  wait(10s)
  for name in ["bo", "admin"] { expect accepted_for(name) == ["ALERT", "RESOLVED"] }
}

test "a 530 for Ann's address holds up none of Bo's 100 alerts" {
  with_relay(() => check_that_bo_is_not_held_up(:recipient, :code(530), tunnels: 100))
}

test "an alert is passed on if its only recipient's address gets a 530" {
  with_relay(() => check_that_it_is_passed_on(:recipient, :code(530), deadline: 21m))
}

// At these steps the relay knows whose email it is.
const personal_stages: [Stage] = [:recipient, :data, :final_dot]

const bad_answers: [Answer] = [
  :code(421),
  :code(451),
  :code(530),
  :code(550),
  :code(554),
  :hang,
  :hang_up,
]

// The alert fails only if every one of these operators' copies counts as refused.
test "once the relay has the address, every code from 400 to 599 is a refusal" {
  set_time_limit(5m)
  stage = each(personal_stages)
  with_relay(pipelines: each(false, true), () => {
    admin = log_in("admin")
    codes = List.filled_by(200, i => 400 + i)
    for code in codes { add_operator(admin, "op{code}").set_duty(true) }
    Relay.set_quirks(codes.map(code => Quirk { stage, answer: :code(code), name: "op{code}" }))
    _ = broken_tunnel(admin, "north")
    for _ in 0..2 { wait(9m) }  // One long wait would move the clock in jumps, and skip tries.
    expect accepted_for("admin") == ["ALERT"]
  })
}

test "whatever the relay does with Ann's emails, Bo's aren't held up" {
  set_time_limit(5m)
  answer = each(bad_answers)
  with_relay(() => check_that_bo_is_not_held_up(each(personal_stages), answer, tunnels: 20))
}

test "an alert is passed on if the relay hangs up, or hangs, at the end of its text" {
  (answer, deadline) = each((Answer.hang_up, 21m), (Answer.hang, 45m))
  with_relay(() => {
    check_that_it_is_passed_on(:final_dot, answer, deadline)

    // That covers the Message-ID and the Date.
    tries = Relay.tries_for("ann")
    expect tries.size > 1 and tries.all(it => it.lines == tries[0].lines)
    expect not tries[0].header("Message-ID").is_empty()
  })
}

test "whatever the relay does with Ann's alert, it's passed on" {
  set_time_limit(5m)
  answer = each(bad_answers)
  stage = each(personal_stages)
  deadline = if stage is :final_dot and answer is :hang { 45m } else { 21m }
  with_relay(() => check_that_it_is_passed_on(stage, answer, deadline))
}

test "a hundred alerts for a bad address are passed on as soon as one is" {
  set_time_limit(5m)
  (stage, answer, deadline) = each(
    (Stage.recipient, Answer.code(530), 21m),
    (Stage.recipient, Answer.hang, 21m),
    (Stage.final_dot, Answer.hang_up, 21m),
    (Stage.final_dot, Answer.hang, 45m),
  )
  with_relay(() => {
    admin = Scene.established().admin
    Relay.set_quirks([Quirk { stage, answer, name: "ann" }])
    for number in 0..100 { _ = broken_tunnel(admin, "{number}") }
    wait(1m + 14m)
    expect accepted_for("bo") == []
    wait(deadline - 14m)
    expect accepted_for("bo").size == 100
  })
}

test "an alert that's raised while the relay is hanging still has its own 15 minutes" {
  with_relay(() => {
    admin = Scene.established().admin
    Relay.set_quirks([Quirk { stage: :recipient, answer: :hang, name: "ann" }])
    for number in 0..10 { _ = broken_tunnel(admin, "{number}") }
    wait(6m)
    _ = broken_tunnel(admin, "later")
    wait(1m + 14m)
    expect accepted_for("bo").size == 10
    wait(7m)
    expect accepted_for("bo").size == 11
  })
}

test "a dozen addresses that hang hold up nobody else" {
  stage = each(personal_stages)
  with_relay(() => {
    admin = Scene.established().admin
    names = List.filled_by(12, number => "op{number}")
    for name in names { add_operator(admin, name).set_duty(true) }
    Relay.set_quirks(names.map(name => Quirk { stage, answer: :hang, name }))
    for number in 1..=8 {
      _ = broken_tunnel(admin, "{number}")
      wait(1m + 10s)
      expect accepted_for("ann").size == number
    }
  })
}
