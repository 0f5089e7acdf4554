// What a report, a heartbeat, a reset, a new limit or a removal does to a stored tunnel and its
// disagreement.
import error
import server/saved_state { Tx }
import ./alerts
import ./clocks
import ./deliveries
import ./handover
import ./merge { Report }
import ./outbox
import ./owed { Change, is_on_duty, is_operator }
import ./state { Email, News, State, Tunnel }
import ./unheard { has_been_heard, is_due_to_be_silent, is_left_alone }
import ./watch { Side, SilenceLimit, Watch }

// Returns false if the report is stale, and then changes nothing.
pub fn record_report(edit state: State, edit tx: Tx, id: Str, side: Side, report: Report) -> Bool {
  spec is_lower =
    last_report(old state, id, side) is some(last) and report.generation < last.generation
  claim result == not is_lower
  claim if is_lower {
    identical(state, old state)
  } else {
    hears_just(old state, state, id, side, tx.now)
  }

  // A report is saved for its own end, and no other end of any tunnel changes.
  claim every tunnel_id: Text, end: Side {
    last_report(state, tunnel_id, end)
      == if tunnel_id == id and end == side and not is_lower {
        some(report)
      } else {
        last_report(old state, tunnel_id, end)
      }
  }

  tunnel = state.tunnels.get(id) else panic("a tunnel's keys are revoked as it's removed")
  if tunnel.watch.is_stale(side, report) { return false }

  clocks.restart(edit state, id, side, tunnel.watch.silence_limit, tx.now)
  change_watch(edit state, edit tx, id, tunnel, :agreed, (watch, now) => {
    watch.apply(side, report, now)
  })

  true
}

// Returns false if the heartbeat isn't current, and then changes nothing.
pub fn record_heartbeat(edit state: State, edit tx: Tx, id: Str, side: Side, beat: Report) -> Bool {
  claim result == (last_report(old state, id, side) == beat)
  claim if result {
    hears_just(old state, state, id, side, tx.now)
  } else {
    identical(state, old state)
  }

  // The harm: a heartbeat never changes a report.
  claim every tunnel_id: Text, end: Side {
    last_report(state, tunnel_id, end) == last_report(old state, tunnel_id, end)
  }

  tunnel = state.tunnels.get(id) else panic("a tunnel's keys are revoked as it's removed")
  if tunnel.watch.end(side) != beat { return false }
  clocks.restart(edit state, id, side, tunnel.watch.silence_limit, tx.now)
  if tunnel.watch.is_silent(side) {
    change_watch(edit state, edit tx, id, tunnel, :agreed, (watch, now) => {
      watch.end_silence(side, now)
    })
  }

  true
}

pub fn record_reset(edit state: State, edit tx: Tx, id: Str, side: Side) {
  claim fails == ((old state).tunnels.row(id) is none)
  claim every tunnel_id: Text, end: Side {
    is_left_alone(old state, state, tunnel_id, end, tx.now)
      and last_report(state, tunnel_id, end)
        == if tunnel_id == id and end == side {
          none
        } else {
          last_report(old state, tunnel_id, end)
        }
  }

  tunnel = error.found(state.tunnels.get(id))
  change_watch(edit state, edit tx, id, tunnel, :ended_by_admin, (watch, now) => {
    watch.forget_report(side, now)
  })
}

pub fn set_silence_limit(edit state: State, edit tx: Tx, id: Str, limit: SilenceLimit?) {
  claim if succeeds { state.tunnels.row(id)?.watch.silence_limit == limit }
  claim if (old state).tunnels.row(id)?.watch.silence_limit == limit { identical(state, old state) }

  // Only taking the limit off ends a silence, and a new one comes too late for a clock that has run
  // out.
  claim every side: Side {
    if limit is not none and is_due_to_be_silent(old state, id, side, tx.now) {
      is_due_to_be_silent(state, id, side, tx.now)
    }
  }

  tunnel = error.found(state.tunnels.get(id))
  if limit == tunnel.watch.silence_limit { return }
  if limit is none { state.clocks.remove(id) }
  change_watch(edit state, edit tx, id, tunnel, :ended_by_admin, (watch, now) => {
    watch.set_limit(limit, now)
  })

  for side in Side.all { clocks.restart(edit state, id, side, limit, tx.now) }
}

// Removing a tunnel ends its disagreement, so whoever was alerted is told.
pub fn remove_tunnel(edit state: State, edit tx: Tx, id: Str) {
  var tunnel = error.found(state.tunnels.get(id))
  alerts.raise_if_due(edit state, edit tx, id, edit tunnel)
  if tunnel.watch.is_alerted() { alerts.resolve(edit state, edit tx, id, :removed, tunnel) }
  state.tunnels.remove(id)
  state.clocks.remove(id)
}

// An alert for which the timer is late is raised first, so it goes to those who were on call.
pub fn come_on_duty(edit state: State, edit tx: Tx, operator_id: Str) {
  proved require is_operator(state, operator_id) and not is_on_duty(state, operator_id)
  claim state.operators.differs_only_at((old state).operators, operator_id)
    and is_on_duty(state, operator_id)
  claim handover.of(old state, state, tx.now, operator_id).marks_overdue_episodes(_ => true)
  claim Change { before: old state, after: state, now: tx.now }.queues_all_that_is_owed()
  claim Change { before: old state, after: state, now: tx.now }.queues_only_what_is_owed()
  claim Change { before: old state, after: state, now: tx.now }.queues_nothing_twice()
  claim Change { before: old state, after: state, now: tx.now }.remembers_who_was_alerted()
  claim Change { before: old state, after: state, now: tx.now }.remembers_whose_copy_was_dropped()
  claim Change { before: old state, after: state, now: tx.now }.overlooks_no_failure()
  claim handover.adds_only_true_alerts(Change { before: old state, after: state, now: tx.now })

  var operator = state.operators.get(operator_id) else panic("the caller has found them")
  hand_over_alerts(edit state, edit tx, operator_id)
  spec done = handover.of(old state, state, tx.now, operator_id)
  operator.is_on_duty = true
  state.operators.put(operator_id, operator)
  proof handover.keeps_the_rules(done, operator_id, state)
}

fn hand_over_alerts(edit state: State, edit tx: Tx, operator_id: Str) {
  claim handover.of(old state, state, tx.now, operator_id).covers(_ => true)

  tunnel_ids = Set.of(state.tunnels.keys_in(:all))
  for id in tunnel_ids {
    invariant handover.of(old state, state, tx.now, operator_id)
      .marks_overdue_episodes(it => not _rest.has(it))
    invariant handover.of(old state, state, tx.now, operator_id)
      .leaves_the_rest(it => not _rest.has(it))
    invariant handover.of(old state, state, tx.now, operator_id)
      .lists_recipients(it => not _rest.has(it))
    invariant handover.of(old state, state, tx.now, operator_id)
      .adds_only_copies(it => not _rest.has(it))
    invariant handover.of(old state, state, tx.now, operator_id)
      .misses_no_alert(it => not _rest.has(it))
    invariant handover.of(old state, state, tx.now, operator_id)
      .misses_no_copy(it => not _rest.has(it))
    invariant handover.of(old state, state, tx.now, operator_id).repeats_nothing()

    hand_over(edit state, edit tx, id, operator_id)
  }
}

fn hand_over(edit state: State, edit tx: Tx, id: Str, operator_id: Str) {
  claim handover.of(old state, state, tx.now, operator_id).covers(it => it == id)

  raise_if_overdue(edit state, edit tx, id)
  spec raised = state
  queue_copy(edit state, edit tx, id, operator_id)
  proof handover.raises_then_copies(old state, raised, state, tx.now, operator_id, id)
}

fn raise_if_overdue(edit state: State, edit tx: Tx, id: Str) {
  claim handover.of(old state, state, tx.now, none).marks_overdue_episodes(it => it == id)
  claim handover.of(old state, state, tx.now, none).leaves_the_rest(it => it == id)
  claim handover.of(old state, state, tx.now, none).lists_recipients(it => it == id)
  claim handover.of(old state, state, tx.now, none).adds_only_copies(it => it == id)
  claim handover.of(old state, state, tx.now, none).misses_no_alert(it => it == id)
  claim handover.of(old state, state, tx.now, none).repeats_nothing()

  if state.tunnels.get(id)?.watch.alert_time() is some(due) and due <= tx.now {
    alerts.end_grace_period(edit state, edit tx, id)
  }
}

fn queue_copy(edit state: State, edit tx: Tx, id: Str, operator_id: Str) {
  proved require not handover.of(state, state, tx.now, none).raises(id)
  claim handover.of(old state, state, tx.now, operator_id).marks_overdue_episodes(it => it == id)
  claim handover.of(old state, state, tx.now, operator_id).leaves_the_rest(it => it == id)
  claim handover.of(old state, state, tx.now, operator_id).lists_recipients(it => it == id)
  claim handover.of(old state, state, tx.now, operator_id).adds_only_copies(it => it == id)
  claim handover.of(old state, state, tx.now, operator_id).misses_no_alert(it => it == id)
  claim handover.of(old state, state, tx.now, operator_id).misses_no_copy(it => it == id)
  claim handover.of(old state, state, tx.now, operator_id).repeats_nothing()

  tunnel = clocks.as_of(state, id, tx.now) else panic("a row that's listed is there")
  episode = tunnel.watch.episode else return
  if not episode.is_alerted or deliveries.has_copy(state, operator_id, id) { return }

  email = Email { news: :handed_over, at: tx.now, since: episode.since, tunnel }
  prove email.tunnel.name == state.tunnels.row(id)?.name
  prove email.since == owed.episode_of(state, id)?.since
  prove handover.of(state, state, tx.now, operator_id).hands_over(operator_id, id)
  outbox.add(edit state, edit tx, Set.of([operator_id]), id, email)
  deliveries.note_new_copy(edit state, operator_id, id)
}

// Makes the change and saves the tunnel. If `change` returns true, it has ended an alerted episode,
// whose recipients are sent the `resolution`.
inline fn change_watch(
  edit state: State,
  edit tx: Tx,
  id: Str,
  take tunnel: Tunnel,
  resolution: News,
  change: fn(edit Watch, Moment) -> Bool,
) {
  // The timers may be late, as they are just after a restart, so first do what's due.
  alerts.raise_if_due(edit state, edit tx, id, edit tunnel)
  clocks.note_silence(edit state, id, edit tunnel.watch, tx.now)

  if change(edit tunnel.watch, tx.now) {
    alerts.resolve(edit state, edit tx, id, resolution, tunnel)
  }

  state.tunnels.put(id, tunnel)
}

// ## Terms

spec fn hears_just(before: State, after: State, id: Str, side: Side, now: Moment) -> Bool {
  has_been_heard(after, id, side, now) and every tunnel_id: Text, end: Side {
    (tunnel_id == id and end == side) or is_left_alone(before, after, tunnel_id, end, now)
  }
}

spec fn last_report(state: State, id: Str, side: Side) -> Report? {
  tunnel = try state.tunnels.row(id)
  if side is :a { tunnel.watch.a } else { tunnel.watch.b }
}
