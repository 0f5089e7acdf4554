// These tests break each rule in `State.rules` on purpose. The routes never do, so nothing else
// would notice if a rule were weakened or removed. The rules in owed.stet never run, so that
// file has proofs of what they rule out instead.

with settings.Given = settings.give(Grace { period: 60s })

fn second(n: Int) -> Moment { Moment.epoch() + 1s * n }

fn unreported() -> Tunnel { Tunnel { name: "north", site_a: "Oslo", site_b: "Bergen" } }

// Only end A is up, and the grace period ends at second 60.
fn disagreeing(generation: u8 = 5, since: Int = 0, grace: Duration = 60s) -> Tunnel {
  var tunnel = unreported()
  with settings.Given = settings.give(Grace { period: grace }) {
    _ = tunnel.watch.apply(:a, Report { event: :established, generation }, second(since))
  }

  tunnel
}

fn alerted() -> Tunnel {
  var tunnel = disagreeing()
  _ = tunnel.watch.raise_alert_if_due(second(60))
  tunnel
}

fn agreeing() -> Tunnel {
  var tunnel = disagreeing()
  _ = tunnel.watch.apply(:b, Report { event: :established, generation: 5 }, second(1))
  tunnel
}

fn first_broken_rule(before: State, take tx: Tx, make_edit: fn(edit State)) -> Text? {
  var after = copy before
  make_edit(edit after)
  saved_state.run_rules(before, after, edit tx)
  tx.broken_rule.map(rule => "{rule.text()}")
}

const key_rule = "only its own key reports for an end"

// A fake change can't have a key, so this leaves out the rule that asks for one, which runs last.
fn passes_rules(before: State, take tx: Tx, make_edit: fn(edit State)) -> Bool {
  (first_broken_rule(before, tx, make_edit) else key_rule) == key_rule
}

// Whether Ann, who isn't an admin, may make this edit to a State that has one tunnel.
fn is_allowed(tunnel: Tunnel, at: Int, make_edit: fn(edit State)) -> Bool {
  var before = State {}
  before.tunnels.put("t", tunnel)
  passes_rules(before, saved_state.fake_tx("ann", second(at)), make_edit)
}

fn may_become(was: Tunnel, later: Tunnel, at: Int, news: News? = none) -> Bool {
  is_allowed(was, at, state => {
    state.tunnels.put("t", later)
    if news is some(told) {
      email = Email { news: told, at: second(at), since: second(0), tunnel: later }
      state.outbox.put(("ann", "t", "1"), email)
    }
  })
}

test "an end's generation never goes down" {
  expect may_become(disagreeing(), disagreeing(generation: 6), at: 1)
  expect not may_become(disagreeing(), disagreeing(generation: 4), at: 1)
}

test "only an admin has a report forgotten, and can't lower it" {
  var before = State {}
  before.tunnels.put("t", disagreeing())
  for later in [unreported(), disagreeing(generation: 4)] {
    admin = saved_state.fake_tx("admin", second(1), admin_role)
    broken = first_broken_rule(before, admin, state => state.tunnels.put("t", later))
    expect broken
      == if later == unreported() { none } else { "only a reset lowers an end's generation" }
  }

  expect not may_become(disagreeing(), unreported(), at: 1)
}

test "an episode is alerted once, after its grace" {
  expect may_become(disagreeing(), alerted(), at: 60)
  expect not may_become(disagreeing(), alerted(), at: 59)
  expect not may_become(alerted(), disagreeing(), at: 61)
  expect not may_become(disagreeing(), disagreeing(since: 30), at: 30)
}

test "a new episode gets the grace period, from now" {
  expect may_become(unreported(), disagreeing(since: 30), at: 30)
  expect not may_become(unreported(), disagreeing(grace: 90s), at: 30)
  expect not may_become(unreported(), disagreeing(since: 31, grace: 59s), at: 30)
  expect not may_become(unreported(), disagreeing(since: 20, grace: 70s), at: 30)
  expect not may_become(unreported(), disagreeing(since: 30, grace: each(0s, 59s, 61s)), at: 30)
}

test "an episode that a silence opens dates from it, and still gets the grace period from now" {
  var limited = agreeing()
  _ = limited.watch.set_limit(10, second(1))
  for noticed in [20, 30] {
    var silent = copy limited
    silent.watch.note_silence(Times { b: second(20) }, second(noticed))
    expect may_become(limited, silent, at: 30) == (noticed == 30)
  }
}

test "an alert is queued only as the grace period ends" {
  expect may_become(disagreeing(), alerted(), at: 60, news: :alert)
  expect not may_become(disagreeing(), agreeing(), at: 59, news: :alert)
  expect not may_become(disagreeing(), disagreeing(), at: 60, news: :alert)
  expect not may_become(alerted(), alerted(), at: 61, news: :alert)
}

test "an alert is passed on only while its episode is open and alerted" {
  expect may_become(alerted(), alerted(), at: 61, news: :passed_on)
  expect not may_become(disagreeing(), alerted(), at: 60, news: :passed_on)
  expect not may_become(alerted(), agreeing(), at: 61, news: :passed_on)
}

test "an alert is handed over only while its episode is open and overdue" {
  expect may_become(alerted(), alerted(), at: 61, news: :handed_over)
  expect may_become(disagreeing(), alerted(), at: 60, news: :handed_over)
  expect not may_become(disagreeing(), disagreeing(), at: each(59, 60), news: :handed_over)
  expect not may_become(alerted(), agreeing(), at: 61, news: :handed_over)
  expect not may_become(agreeing(), agreeing(), at: 61, news: :handed_over)
}

test "a resolution is queued only as an overdue episode ends" {
  expect may_become(alerted(), agreeing(), at: 61, news: :agreed)
  expect not may_become(disagreeing(), agreeing(), at: 59, news: :agreed)
  expect not may_become(alerted(), alerted(), at: 61, news: :agreed)
  expect not may_become(agreeing(), agreeing(), at: 61, news: :agreed)
}

test "an email tells of its own episode" {
  at = second(61)
  email = Email { news: :agreed, at, since: second(0), tunnel: agreeing() }
  wrong = each(
    Email { ..email, news: :removed },
    Email { ..email, since: second(1) },
    Email { ..email, tunnel: Tunnel { ..agreeing(), name: "south" } },
  )

  for queued in [email, wrong] {
    expect (queued == email) == is_allowed(alerted(), 61, state => {
      state.tunnels.put("t", agreeing())
      state.outbox.put(("ann", "t", "1"), queued)
    })
  }
}

// Whether an admin with this id may make the edit, while an alert is waiting for Bo.
fn is_allowed_with_backlog(caller_id: Str, make_edit: fn(edit State)) -> Bool {
  var before = State {}
  before.tunnels.put("t", alerted())
  for name in ["ann", "bo"] {
    before.operators.put(name, Operator { email: "{name}@example.com" })
  }

  alert = Email { news: :alert, at: second(60), since: second(0), tunnel: alerted() }
  before.outbox.put(("bo", "t", "1"), alert)
  passes_rules(before, saved_state.fake_tx(caller_id, second(61), admin_role), make_edit)
}

test "a waiting email stays until it's sent or its operator is removed" {
  key: (Text, Text, Text) = ("bo", "t", "1")
  expect is_allowed_with_backlog("", state => state.outbox.remove(key))
  expect not is_allowed_with_backlog("ann", state => state.outbox.remove(key))
  expect is_allowed_with_backlog("ann", state => {
    state.operators.remove("bo")
    state.outbox.remove(key)
  })

  // The resolution is due here, but mustn't take the alert's place.
  expect not is_allowed_with_backlog("ann", state => {
    state.tunnels.put("t", agreeing())
    _ = state.outbox.update(key, email => { email.news = :agreed })
  })
}

test "an admin is left, and so an operator to alert" {
  expect is_allowed_with_backlog("bo", state => state.operators.remove("ann"))
  expect not is_allowed_with_backlog("ann", state => state.operators.remove("ann"))
  expect not is_allowed_with_backlog("ann", state => {
    for name in ["ann", "bo"] { state.operators.remove(name) }
  })
}

test "only an admin removes a tunnel or changes another operator" {
  operator = Operator { email: "someone@example.com" }
  expect is_allowed(agreeing(), 0, state => state.operators.put("ann", operator))
  expect not is_allowed(agreeing(), 0, state => state.operators.put("bo", operator))
  expect not is_allowed(agreeing(), 0, state => state.tunnels.remove("t"))
}

test "only an admin changes a silence limit" {
  var limited = agreeing()
  _ = limited.watch.set_limit(60, second(1))
  expect not may_become(agreeing(), limited, at: 1) and not may_become(limited, agreeing(), at: 1)
}

test "nobody reports for an end without its key" {
  var before = State {}
  before.tunnels.put("t", disagreeing())
  tx = saved_state.fake_tx(each("", "admin", "key:unknown"), second(0), admin_role)
  (id, later) = each(("t", agreeing()), ("t", disagreeing(generation: 6)), ("new", disagreeing()))
  expect first_broken_rule(before, tx, state => state.tunnels.put(id, later)) == key_rule
}
