// The changes that open, alert and end a stored tunnel's disagreements. Each email goes into the
// outbox in the change that causes it, so a crash can't lose one or add a second.
import error
import server/http
import server/jobs
import server/rules
import server/saved_state { Tx }
import ./clocks
import ./deliveries
import ./handover
import ./merge { Report }
import ./outbox
import ./owed { Change, is_listed, is_on_call, is_on_duty, is_operator }
import ./state { Email, News, Operator, State, Tunnel, database }
import ./unheard { has_been_heard, is_due_to_be_silent, is_left_alone, silent_since }
import ./watch { Episode, Side, SilenceLimit, Watch }

pub fn add_timers(edit router: http.Router<Text>) {
  router.background(() => {
    jobs.when_due(database, state => state.tunnels.times(it => it.alerts), end_grace_period)
  })

  router.background(() => {
    jobs.when_due(database, state => state.deliveries.times(it => it.failures), pass_on_alert)
  })

  router.background(() => {
    jobs.when_due(
      database,
      state => state.clocks.times(it => it.runs_out),
      (state, tx, id) => { go_silent(edit state, tx.now, id) },
    )
  })
}

fn go_silent(edit state: State, now: Moment, id: Str) {
  claim every side: Side {
    (silent_since(state, id, side) is not none) == is_due_to_be_silent(old state, id, side, now)
  }

  var tunnel = state.tunnels.get(id) else panic("a tunnel's clocks go as it's removed")
  clocks.note_silence(edit state, id, edit tunnel.watch, now)
  state.tunnels.put(id, tunnel)
}

fn end_grace_period(edit state: State, edit tx: Tx, id: Str) {
  // The store's rules then require its emails.
  claim if (old state).tunnels.row(id)?.watch.episode is some(open) and open.grace_ends <= tx.now {
    state.tunnels.row(id)?.watch.episode == Episode { ..open, is_alerted: true }
  }

  var tunnel = state.tunnels.get(id) else panic("a row that's due is there")
  alert_if_due(edit state, edit tx, id, edit tunnel)
  state.tunnels.put(id, tunnel)
}

fn pass_on_alert(edit state: State, edit tx: Tx, id: Str) {
  // The store's rules then require its emails.
  claim state.deliveries.row(id) == :passed_on

  if state.deliveries.get(id) is not some(:failed) { panic("only a failed alert is due") }
  tunnel = state.tunnels.get(id) else panic("an alert is forgotten as its tunnel is removed")
  episode = tunnel.watch.episode else panic("an alert is forgotten as it's resolved")
  if not episode.is_alerted { panic("an alert is forgotten as it's taken back") }
  alerted = state.alerted.get(id) else panic("every alert saves its recipients")
  already_sent = Set.of(alerted)
  others = state.operators.keys_in(:all).filter(operator => not already_sent.has(operator))
  prove every operator: Text {
    (alerted + others).has(operator) == (alerted.has(operator) or is_operator(state, operator))
  }

  email = Email { news: :passed_on, at: tx.now, since: episode.since, tunnel }
  outbox.add(edit state, edit tx, Set.of(others), id, email)
  state.alerted.put(id, alerted + others)
  state.deliveries.put(id, :passed_on)
}

// Returns false if the report is stale, and then changes nothing.
pub fn record_report(edit state: State, edit tx: Tx, id: Str, side: Side, report: Report) -> Bool {
  spec is_lower =
    last_report(old state, id, side) is some(last) and report.generation < last.generation
  claim result == not is_lower
  claim if is_lower {
    identical(state, old state)
  } else {
    hears_just(old state, state, id, side, tx.now)
  }

  // A report is saved for its own end, and no other end of any tunnel changes.
  claim every tunnel_id: Text, end: Side {
    last_report(state, tunnel_id, end)
      == if tunnel_id == id and end == side and not is_lower {
        some(report)
      } else {
        last_report(old state, tunnel_id, end)
      }
  }

  tunnel = state.tunnels.get(id) else panic("a tunnel's keys are revoked as it's removed")
  if tunnel.watch.is_stale(side, report) { return false }

  clocks.restart(edit state, id, side, tunnel.watch.silence_limit, tx.now)
  change_watch(edit state, edit tx, id, tunnel, :agreed, (watch, now) => {
    watch.apply(side, report, now)
  })

  true
}

// Returns false if the heartbeat isn't current, and then changes nothing.
pub fn record_heartbeat(edit state: State, edit tx: Tx, id: Str, side: Side, beat: Report) -> Bool {
  claim result == (last_report(old state, id, side) == beat)
  claim if result {
    hears_just(old state, state, id, side, tx.now)
  } else {
    identical(state, old state)
  }

  // The harm: a heartbeat never changes a report.
  claim every tunnel_id: Text, end: Side {
    last_report(state, tunnel_id, end) == last_report(old state, tunnel_id, end)
  }

  tunnel = state.tunnels.get(id) else panic("a tunnel's keys are revoked as it's removed")
  if tunnel.watch.end(side) != beat { return false }
  clocks.restart(edit state, id, side, tunnel.watch.silence_limit, tx.now)
  if tunnel.watch.is_silent(side) {
    change_watch(edit state, edit tx, id, tunnel, :agreed, (watch, now) => {
      watch.end_silence(side, now)
    })
  }

  true
}

pub fn reset_end(edit state: State, edit tx: Tx, id: Str, side: Side) {
  claim fails == ((old state).tunnels.row(id) is none)
  claim every tunnel_id: Text, end: Side {
    is_left_alone(old state, state, tunnel_id, end, tx.now)
      and last_report(state, tunnel_id, end)
        == if tunnel_id == id and end == side {
          none
        } else {
          last_report(old state, tunnel_id, end)
        }
  }

  tunnel = error.found(state.tunnels.get(id))
  change_watch(edit state, edit tx, id, tunnel, :ended_by_admin, (watch, now) => {
    watch.forget_report(side, now)
  })
}

spec fn hears_just(before: State, after: State, id: Str, side: Side, now: Moment) -> Bool {
  has_been_heard(after, id, side, now) and every tunnel_id: Text, end: Side {
    (tunnel_id == id and end == side) or is_left_alone(before, after, tunnel_id, end, now)
  }
}

spec fn last_report(state: State, id: Str, side: Side) -> Report? {
  tunnel = try state.tunnels.row(id)
  if side is :a { tunnel.watch.a } else { tunnel.watch.b }
}

pub fn set_silence_limit(edit state: State, edit tx: Tx, id: Str, limit: SilenceLimit?) {
  claim if succeeds { state.tunnels.row(id)?.watch.silence_limit == limit }
  claim if (old state).tunnels.row(id)?.watch.silence_limit == limit { identical(state, old state) }

  // Only taking the limit off ends a silence, and a new one comes too late for a clock that has run
  // out.
  claim every side: Side {
    if limit is not none and is_due_to_be_silent(old state, id, side, tx.now) {
      is_due_to_be_silent(state, id, side, tx.now)
    }
  }

  tunnel = error.found(state.tunnels.get(id))
  if limit == tunnel.watch.silence_limit { return }
  if limit is none { state.clocks.remove(id) }
  change_watch(edit state, edit tx, id, tunnel, :ended_by_admin, (watch, now) => {
    watch.set_limit(limit, now)
  })

  for side in Side.all { clocks.restart(edit state, id, side, limit, tx.now) }
}

// Removing a tunnel ends its disagreement, so whoever was alerted is told.
pub fn remove_tunnel(edit state: State, edit tx: Tx, id: Str) {
  var tunnel = error.found(state.tunnels.get(id))
  alert_if_due(edit state, edit tx, id, edit tunnel)
  if tunnel.watch.is_alerted() { resolve(edit state, edit tx, id, :removed, tunnel) }
  state.tunnels.remove(id)
  state.clocks.remove(id)
}

pub fn add_operator(edit state: State, operator_id: Str, operator: Operator) {
  state.operators.insert(operator_id, operator)
  deliveries.note_new_operator(edit state)
}

// This helps the timer to catch up. Otherwise `hand_over_alerts` could have more alerts to raise
// than one change can hold, as after a restart.
pub fn raise_overdue_alerts() {
  while first_overdue(database.state(), Clock.now()) is not none {
    database.change(rules.no_caller(), (state, tx) => {
      if first_overdue(state, tx.now) is some(id) { end_grace_period(edit state, edit tx, id) }
    })
  }
}

fn first_overdue(state: State, now: Moment) -> Text? {
  state.tunnels.all_by(it => it.alerts.index).through(now).limit(1).keys().first()
}

// An alert for which the timer is late is raised first, so it goes to those who were on call.
pub fn come_on_duty(edit state: State, edit tx: Tx, operator_id: Str) {
  proved require is_operator(state, operator_id) and not is_on_duty(state, operator_id)
  claim state.operators.differs_only_at((old state).operators, operator_id)
    and is_on_duty(state, operator_id)
  claim handover.of(old state, state, tx.now, operator_id).marks_overdue_episodes(_ => true)
  claim Change { before: old state, after: state, now: tx.now }.queues_all_that_is_owed()
  claim Change { before: old state, after: state, now: tx.now }.queues_only_what_is_owed()
  claim Change { before: old state, after: state, now: tx.now }.queues_nothing_twice()
  claim Change { before: old state, after: state, now: tx.now }.remembers_who_was_alerted()
  claim Change { before: old state, after: state, now: tx.now }.remembers_whose_copy_was_dropped()
  claim Change { before: old state, after: state, now: tx.now }.overlooks_no_failure()
  claim handover.adds_only_true_alerts(Change { before: old state, after: state, now: tx.now })

  var operator = state.operators.get(operator_id) else panic("the caller has found them")
  hand_over_alerts(edit state, edit tx, operator_id)
  spec done = handover.of(old state, state, tx.now, operator_id)
  operator.is_on_duty = true
  state.operators.put(operator_id, operator)
  proof handover.keeps_the_rules(done, operator_id, state)
}

fn hand_over_alerts(edit state: State, edit tx: Tx, operator_id: Str) {
  claim handover.of(old state, state, tx.now, operator_id).covers(_ => true)

  tunnel_ids = Set.of(state.tunnels.keys_in(:all))
  for id in tunnel_ids {
    invariant handover.of(old state, state, tx.now, operator_id)
      .marks_overdue_episodes(it => not _rest.has(it))
    invariant handover.of(old state, state, tx.now, operator_id)
      .leaves_the_rest(it => not _rest.has(it))
    invariant handover.of(old state, state, tx.now, operator_id)
      .lists_recipients(it => not _rest.has(it))
    invariant handover.of(old state, state, tx.now, operator_id)
      .adds_only_copies(it => not _rest.has(it))
    invariant handover.of(old state, state, tx.now, operator_id)
      .misses_no_alert(it => not _rest.has(it))
    invariant handover.of(old state, state, tx.now, operator_id)
      .misses_no_copy(it => not _rest.has(it))
    invariant handover.of(old state, state, tx.now, operator_id).repeats_nothing()

    hand_over(edit state, edit tx, id, operator_id)
  }
}

fn hand_over(edit state: State, edit tx: Tx, id: Str, operator_id: Str) {
  claim handover.of(old state, state, tx.now, operator_id).covers(it => it == id)

  raise_if_overdue(edit state, edit tx, id)
  spec raised = state
  queue_copy(edit state, edit tx, id, operator_id)
  proof handover.raises_then_copies(old state, raised, state, tx.now, operator_id, id)
}

fn raise_if_overdue(edit state: State, edit tx: Tx, id: Str) {
  claim handover.of(old state, state, tx.now, none).marks_overdue_episodes(it => it == id)
  claim handover.of(old state, state, tx.now, none).leaves_the_rest(it => it == id)
  claim handover.of(old state, state, tx.now, none).lists_recipients(it => it == id)
  claim handover.of(old state, state, tx.now, none).adds_only_copies(it => it == id)
  claim handover.of(old state, state, tx.now, none).misses_no_alert(it => it == id)
  claim handover.of(old state, state, tx.now, none).repeats_nothing()

  if state.tunnels.get(id)?.watch.alert_time() is some(due) and due <= tx.now {
    end_grace_period(edit state, edit tx, id)
  }
}

fn queue_copy(edit state: State, edit tx: Tx, id: Str, operator_id: Str) {
  proved require not handover.of(state, state, tx.now, none).raises(id)
  claim handover.of(old state, state, tx.now, operator_id).marks_overdue_episodes(it => it == id)
  claim handover.of(old state, state, tx.now, operator_id).leaves_the_rest(it => it == id)
  claim handover.of(old state, state, tx.now, operator_id).lists_recipients(it => it == id)
  claim handover.of(old state, state, tx.now, operator_id).adds_only_copies(it => it == id)
  claim handover.of(old state, state, tx.now, operator_id).misses_no_alert(it => it == id)
  claim handover.of(old state, state, tx.now, operator_id).misses_no_copy(it => it == id)
  claim handover.of(old state, state, tx.now, operator_id).repeats_nothing()

  tunnel = clocks.as_of(state, id, tx.now) else panic("a row that's listed is there")
  episode = tunnel.watch.episode else return
  if not episode.is_alerted or deliveries.has_copy(state, operator_id, id) { return }

  email = Email { news: :handed_over, at: tx.now, since: episode.since, tunnel }
  prove email.tunnel.name == state.tunnels.row(id)?.name
  prove email.since == owed.episode_of(state, id)?.since
  prove handover.of(state, state, tx.now, operator_id).hands_over(operator_id, id)
  outbox.add(edit state, edit tx, Set.of([operator_id]), id, email)
  deliveries.note_new_copy(edit state, operator_id, id)
}

// Their waiting emails go with them. If an alert then reaches nobody, the timer raises it again.
pub fn remove_operator(edit state: State, edit tx: Tx, operator_id: Str) {
  stranded = state.alerted.keys_in(:all).filter(id => waits_only_for(state, id, operator_id))
  prove every id: Text { stranded.has(id) == waits_only_for(state, id, operator_id) }
  take_back_alerts(edit state, Set.of(stranded))
  state.operators.remove(operator_id)
  outbox.remove_for(edit state, edit tx, operator_id)
  deliveries.note_removed_operator(edit state)
}

fn waits_only_for(state: State, tunnel_id: Str, operator_id: Str) -> Bool {
  claim result
    == (is_listed(state, operator_id, tunnel_id)
      and (any id: Text { state.outbox.row((operator_id, tunnel_id, id)) is not none })
      and every other: Text {
        if is_listed(state, other, tunnel_id) and is_operator(state, other) { other == operator_id }
      })

  if state.outbox.count_under((operator_id, tunnel_id)) == 0 { return false }
  alerted = state.alerted.get(tunnel_id) else return false
  alerted.has(operator_id) and alerted.all(id => id == operator_id or not state.operators.has(id))
}

fn take_back_alerts(edit state: State, tunnel_ids: Set<Text>) {
  claim has_taken_back(old state, state, id => tunnel_ids.has(id))

  for id in tunnel_ids {
    invariant has_taken_back(old state, state, it => tunnel_ids.has(it) and not _rest.has(it))

    var tunnel =
      state.tunnels.get(id) else panic("a tunnel's recipients are forgotten as it's removed")
    tunnel.watch.take_back_alert()
    state.tunnels.put(id, tunnel)
    deliveries.forget(edit state, id)
  }
}

spec fn has_taken_back(before: State, after: State, is_chosen: fn(Text) -> Bool) -> Bool {
  every id: Text {
    if is_chosen(id) {
      before.tunnels.row(id) is some(was)
        and after.tunnels.row(id) is some(later)
        and later.watch.a == was.watch.a
        and later.watch.b == was.watch.b
        and later.watch.silence_limit == was.watch.silence_limit
        and later.watch.silent_since == was.watch.silent_since
        and later.watch.episode
          == was.watch.episode.map(open => Episode { ..open, is_alerted: false })
        and after.alerted.row(id) is none
        and after.dropped.row(id) is none
        and after.deliveries.row(id) is none
    } else {
      identical(after.tunnels.row(id), before.tunnels.row(id))
        and identical(after.alerted.row(id), before.alerted.row(id))
        and identical(after.dropped.row(id), before.dropped.row(id))
        and after.deliveries.row(id) == before.deliveries.row(id)
    }
  }
    and every id: Text, operator: Text {
      after.alert_refusals.row((id, operator))
        == if is_chosen(id) { none } else { before.alert_refusals.row((id, operator)) }
    }
}

// Makes the change and saves the tunnel. If `change` returns true, it has ended an alerted episode,
// whose recipients are sent the `resolution`.
inline fn change_watch(
  edit state: State,
  edit tx: Tx,
  id: Str,
  take tunnel: Tunnel,
  resolution: News,
  change: fn(edit Watch, Moment) -> Bool,
) {
  // The timers may be late, as they are just after a restart, so first do what's due.
  alert_if_due(edit state, edit tx, id, edit tunnel)
  clocks.note_silence(edit state, id, edit tunnel.watch, tx.now)

  if change(edit tunnel.watch, tx.now) { resolve(edit state, edit tx, id, resolution, tunnel) }
  state.tunnels.put(id, tunnel)
}

fn alert_if_due(edit state: State, edit tx: Tx, id: Str, edit tunnel: Tunnel) {
  episode = tunnel.watch.episode else return
  if not tunnel.watch.raise_alert_if_due(tx.now) { return }
  recipients = whom_to_alert(state)
  email = Email { news: :alert, at: tx.now, since: episode.since, tunnel }
  outbox.add(edit state, edit tx, Set.of(recipients), id, email)
  state.alerted.put(id, recipients)
}

// Call this before the tunnel is saved, while its row still has the episode.
fn resolve(edit state: State, edit tx: Tx, id: Str, news: News, tunnel: Tunnel) {
  ended = state.tunnels.get(id)?.watch.episode else panic("only a saved episode is alerted")
  email = Email { news, at: tx.now, since: ended.since, tunnel }
  outbox.add(edit state, edit tx, Set.of(whom_to_follow_up(state, id)), id, email)
  deliveries.forget(edit state, id)
}

// A resolution goes to those who got the alert, even if their shift has ended.
fn whom_to_follow_up(state: State, tunnel_id: Str) -> List<Text> {
  claim if any other: Text {
    is_operator(state, other) and is_listed(state, other, tunnel_id)
  } {
    every id: Text {
      result.has(id) == (is_operator(state, id) and is_listed(state, id, tunnel_id))
    }
  } else {
    every id: Text { result.has(id) == is_on_call(state, id) }
  }

  alerted = state.alerted.get(tunnel_id) else panic("every alert saves its recipients")
  remaining = alerted.filter(id => state.operators.has(id))
  if remaining.is_empty() { whom_to_alert(state) } else { remaining }
}

fn whom_to_alert(state: State) -> List<Text> {
  claim every id: Text { result.has(id) == is_on_call(state, id) }

  // The harm: a gap in the roster doesn't make an alert vanish.
  claim result.is_empty() == (state.operators.size() == 0)

  everyone = state.operators.keys_in(:all)
  on_duty = everyone.filter(id => state.operators.get(id)?.is_on_duty == true)
  prove every id: Text { on_duty.has(id) == is_on_duty(state, id) }
  if on_duty.is_empty() { everyone } else { on_duty }
}
