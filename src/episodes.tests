import settings
import server/saved_state
import ./alerts
import ./clocks
import ./deliveries
import ./duty
import ./merge { Event }
import ./refusals { Refusals }
import ./roster
import ./state { News, Operator }
import ./watch { Grace }

with settings.Given = settings.give(Grace { period: 60s })

fn tx_at(second: Int) -> Tx { saved_state.fake_tx("", Moment.epoch() + 1s * second) }

fn hear(edit state: State, side: Side, event: Event, generation: u8, at: Int) {
  var tx = tx_at(at)
  _ = record_report(edit state, edit tx, "t", side, Report { event, generation })
}

fn run_timer(edit state: State, at: Int) {
  var tx = tx_at(at)
  alerts.end_grace_period(edit state, edit tx, "t")
}

fn set_duty(edit state: State, name: Str, is_on_duty: Bool) {
  state.operators.put(name, Operator { email: "{name}@example.com", is_on_duty })
}

fn queued_for(state: State, name: Str) -> List<News> {
  state.outbox.all().under(name).values().map(email => email.news)
}

// Ann is on duty and Bo isn't. Only end A is up, and has been since second 0.
fn disagreeing() -> State {
  var state = State {}
  set_duty(edit state, "ann", true)
  set_duty(edit state, "bo", false)
  state.tunnels.insert("t", Tunnel { name: "north", site_a: "Oslo", site_b: "Bergen" })
  hear(edit state, :a, :established, 1, at: 0)
  state
}

test "the resolution goes to whoever got the alert, though the shift has changed" {
  var state = disagreeing()
  run_timer(edit state, at: 60)
  set_duty(edit state, "ann", false)
  set_duty(edit state, "bo", true)
  hear(edit state, :b, :established, 1, at: 70)
  expect queued_for(state, "ann") == [:alert, :agreed] and queued_for(state, "bo") == []
}

test "with nobody on duty, everyone is alerted" {
  var state = disagreeing()
  set_duty(edit state, "ann", false)
  run_timer(edit state, at: 60)
  expect queued_for(state, "ann") == [:alert] and queued_for(state, "bo") == [:alert]
}

test "if all who were alerted have left, someone else gets the resolution" {
  var state = disagreeing()
  run_timer(edit state, at: 60)
  state.operators.remove("ann")
  hear(edit state, :b, :established, 1, at: 70)
  expect queued_for(state, "bo") == [:agreed]
}

test "an alert is raised again only if it was waiting for the last of its recipients" {
  was_sent = each(false, true)
  var state = disagreeing(), tx = tx_at(61)
  set_duty(edit state, "bo", true)
  set_duty(edit state, "cy", false)
  run_timer(edit state, at: 60)
  if was_sent { state.outbox.clear() }

  roster.withdraw(edit state, edit tx, "ann")
  run_timer(edit state, at: 62)
  expect queued_for(state, "cy") == [] and queued_for(state, "bo").size <= 1

  roster.withdraw(edit state, edit tx, "bo")
  run_timer(edit state, at: 63)
  expected: List<News> = if was_sent { [] } else { [:alert] }
  expect queued_for(state, "cy") == expected
}

fn refuse_for(edit state: State, name: Str, length: Duration) {
  state.alert_refusals.put(("t", name), Refusals { last_at: Moment.epoch(), in_all: length })
  deliveries.note_refusal(edit state, "t")
}

test "an alert fails as the last recipient whose copy wasn't being refused is removed" {
  var state = disagreeing(), tx = tx_at(61)
  set_duty(edit state, "bo", true)
  set_duty(edit state, "cy", false)
  run_timer(edit state, at: 60)
  refuse_for(edit state, "ann", 15m)
  refuse_for(edit state, "bo", 15m - 1ms)
  expect not state.is_alert_refused("t")

  roster.withdraw(edit state, edit tx, "bo")
  expect state.is_alert_refused("t")
  alerts.pass_on(edit state, edit tx, "t")
  expect queued_for(state, "ann") == [:alert] and queued_for(state, "cy") == [:passed_on]

  remove_tunnel(edit state, edit tx, "t")
  expect queued_for(state, "cy") == [:passed_on, :removed]
  expect state.deliveries.size() == 0 and state.alert_refusals.size() == 0
}

test "a report that beats a late timer still brings both emails" {
  var state = disagreeing()
  hear(edit state, :b, :established, 1, at: 60)
  expect queued_for(state, "ann") == [:alert, :agreed]
  expect state.outbox.all().values().map(email => email.tunnel.watch.b is none) == [true, false]
}

test "coming on duty ahead of a late timer brings what it would have had the timer been on time" {
  (at, ann_is_on_duty) = (each(59, 60), each(false, true))
  var state = disagreeing(), tx = tx_at(at)
  set_duty(edit state, "ann", ann_is_on_duty)
  if each(false, true) { run_timer(edit state, at) }
  duty.come_on_duty(edit state, edit tx, "bo")
  (for_ann, for_bo): (List<News>, List<News>) = if at < 60 {
    ([], [])
  } else if ann_is_on_duty {
    ([:alert], [:handed_over])
  } else {
    ([:alert], [:alert])
  }

  expect queued_for(state, "ann") == for_ann and queued_for(state, "bo") == for_bo
}

test "removing a tunnel is news only after the grace period" {
  at = each(59, 60)
  expected: List<News> = if at < 60 { [] } else { [:alert, :removed] }
  var state = disagreeing(), tx = tx_at(at)
  remove_tunnel(edit state, edit tx, "t")
  expect queued_for(state, "ann") == expected and state.alerted.size() == 0
}

// The ends have disagreed since second 0, and both clocks run out at 100.
fn alerted_with_limit() -> State {
  var state = disagreeing(), tx = tx_at(0)
  hear(edit state, :b, :closed, 1, at: 0)
  set_silence_limit(edit state, edit tx, "t", 100)
  run_timer(edit state, at: 60)
  state
}

type LateChange = report | reset | new_limit

test "a change that beats a late timer neither ends the disagreement nor escapes the silence" {
  var state = alerted_with_limit(), tx = tx_at(100)
  match each(LateChange.all) {
    :report => hear(edit state, :a, :closed, 1, at: 100)
    :reset => record_reset(edit state, edit tx, "t", :a)
    :new_limit => set_silence_limit(edit state, edit tx, "t", 600)
  }

  expect state.tunnels.get("t")?.watch.silent_since.b == tx.now
  expect queued_for(state, "ann") == [:alert]
}

test "an alert that's handed over shows a silence that the timer hasn't saved yet" {
  var state = alerted_with_limit(), tx = tx_at(100)
  duty.come_on_duty(edit state, edit tx, "bo")
  expect state.outbox.all().under("bo").values().map(email => email.tunnel.watch.silent_since)
    == [watch.Times { a: tx.now, b: tx.now }]
}

test "a heartbeat that beats a late timer doesn't end the disagreement while the other is silent" {
  var state = alerted_with_limit(), tx = tx_at(170)
  hear(edit state, :b, :established, 1, at: 70)
  clocks.go_silent(edit state, Moment.epoch() + 100s, "t")
  expect record_heartbeat(edit state, edit tx, "t", :a, Report {
    event: :established,
    generation: 1,
  })

  expect state.tunnels.get("t")?.watch.silent_since == watch.Times { b: tx.now }
  expect queued_for(state, "ann") == [:alert, :agreed, :alert]
}

// ## A slow model, written from the spec

const model_grace = 3  // in seconds

type SmallGeneration = Int where 0 <= it <= 3
type Pause = Int where 0 <= it <= 4

data Step { pause: Pause, timer_runs: Bool, side: Side, event: Event, generation: SmallGeneration }
data ModelEnd { highest: Int = -1, keys: List<Int> = [] }

fn model_agrees(a: ModelEnd, b: ModelEnd) -> Bool {
  if a.keys.is_empty() and b.keys.is_empty() { return true }
  a.keys.any(key => b.keys.has(key)) and (a.highest - b.highest).abs() <= 1
}

// Lives through the steps a second at a time, and returns the emails that they should bring.
fn model_news(steps: [Step]) -> List<News> {
  var ends = [ModelEnd {}, ModelEnd {}], seconds_apart = 0, news = List<News>()
  for step in steps {
    for _ in 0..step.pause {
      if model_agrees(ends[0], ends[1]) { continue }
      seconds_apart += 1
      if seconds_apart == model_grace { news.push(:alert) }
    }

    if step.generation < ends[Int(step.side)].highest { continue }
    keys: List<Int> = match step.event {
      :established => [step.generation]
      :rekeyed | :draining => [step.generation - 1, step.generation]
      :closed => []
    }

    ends[Int(step.side)] = ModelEnd { highest: step.generation, keys }
    if model_agrees(ends[0], ends[1]) {
      if seconds_apart >= model_grace { news.push(:agreed) }
      seconds_apart = 0
    }
  }

  news
}

test "any reports bring the model's emails, however late the timer is" (steps: List<Step>) {
  var state = State {}, tx = saved_state.fake_tx("", Moment.epoch())
  state.operators.insert("ann", Operator { email: "ann@example.com", is_on_duty: true })
  state.tunnels.insert("t", Tunnel { name: "north", site_a: "Oslo", site_b: "Bergen" })
  var sent = List<News>()
  for step in steps {
    tx = saved_state.fake_tx("", tx.now + 1s * step.pause)
    if step.timer_runs { alerts.end_grace_period(edit state, edit tx, "t") }
    report = Report { event: step.event, generation: step.generation }
    with settings.Given = settings.give(Grace { period: 1s * model_grace }) {
      _ = record_report(edit state, edit tx, "t", step.side, report)
    }

    sent.append(state.outbox.all().values().map(email => email.news))
    state.outbox.clear()
  }

  alerts.end_grace_period(edit state, edit tx, "t")
  sent.append(state.outbox.all().values().map(email => email.news))
  expect sent == model_news(steps)
}
