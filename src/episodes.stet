// What a report, a heartbeat, a reset, a new limit or a removal does to a stored tunnel and its
// disagreement.
import error
import server/saved_state { Tx }
import ./alerts
import ./clocks
import ./merge { Report }
import ./owed { Change, episode_of, is_new }
import ./state { News, State, Tunnel }
import ./unheard { has_been_heard, is_due_to_be_silent, is_left_alone, silent_since }
import ./watch { Side, SilenceLimit, Watch }

// Returns false if the report's generation is lower than the end's last, and then changes nothing.
pub fn record_report(edit state: State, edit tx: Tx, id: Str, side: Side, report: Report) -> Bool {
  spec is_lower =
    last_report(old state, id, side) is some(last) and report.generation < last.generation

  // The store's rules ask this of every change, but the route's proof needs it said here.
  claim Change { before: old state, after: state, now: tx.now }.queues_all_that_is_owed()
  claim Change { before: old state, after: state, now: tx.now }.queues_only_what_is_owed()
  claim Change { before: old state, after: state, now: tx.now }.queues_nothing_twice()

  claim result == not is_lower
  claim if is_lower {
    identical(state, old state)
  } else {
    hears_just(old state, state, id, side, tx.now)
  }

  // A report is saved for its own end, and no other end of any tunnel changes.
  claim every tunnel_id: Text, end: Side {
    last_report(state, tunnel_id, end)
      == if tunnel_id == id and end == side and not is_lower {
        some(report)
      } else {
        last_report(old state, tunnel_id, end)
      }
  }

  tunnel = state.tunnels.get(id) else panic("a tunnel's keys are revoked as it's removed")
  if tunnel.watch.lowers_generation(side, report) { return false }

  clocks.restart(edit state, id, side, tunnel.watch.silence_limit, tx.now)
  change_watch(edit state, edit tx, id, tunnel, :agreed, (watch, now) => {
    watch.apply(side, report, now)
  })

  true
}

// Returns false if the heartbeat isn't current, and then changes nothing.
pub fn record_heartbeat(edit state: State, edit tx: Tx, id: Str, side: Side, beat: Report) -> Bool {
  claim result == (last_report(old state, id, side) == beat)
  claim if result {
    hears_just(old state, state, id, side, tx.now)
  } else {
    identical(state, old state)
  }

  // The harm: a heartbeat never changes a report.
  claim every tunnel_id: Text, end: Side {
    last_report(state, tunnel_id, end) == last_report(old state, tunnel_id, end)
  }

  tunnel = state.tunnels.get(id) else panic("a tunnel's keys are revoked as it's removed")
  if tunnel.watch.end(side) != beat { return false }
  clocks.restart(edit state, id, side, tunnel.watch.silence_limit, tx.now)
  if tunnel.watch.is_silent(side) {
    change_watch(edit state, edit tx, id, tunnel, :agreed, (watch, now) => {
      watch.end_silence(side, now)
    })

    // These two steps spare the prover a long search.
    prove has_been_heard(state, id, side, tx.now)
    prove every end: Side {
      end == side or is_left_alone(old state, state, id, end, tx.now)
    }
  }

  true
}

pub fn record_reset(edit state: State, edit tx: Tx, id: Str, side: Side) {
  claim fails == ((old state).tunnels.row(id) is none)
  claim every tunnel_id: Text, end: Side {
    is_left_alone(old state, state, tunnel_id, end, tx.now)
      and last_report(state, tunnel_id, end)
        == if tunnel_id == id and end == side {
          none
        } else {
          last_report(old state, tunnel_id, end)
        }
  }

  tunnel = error.found(state.tunnels.get(id))
  change_watch(edit state, edit tx, id, tunnel, :ended_by_admin, (watch, now) => {
    watch.forget_report(side, now)
  })
}

pub fn set_silence_limit(edit state: State, edit tx: Tx, id: Str, limit: SilenceLimit?) {
  claim if succeeds { state.tunnels.row(id)?.watch.silence_limit == limit }
  claim if (old state).tunnels.row(id)?.watch.silence_limit == limit { identical(state, old state) }

  // Only taking the limit off ends a silence, and a new one comes too late for a clock that has run
  // out.
  claim every side: Side {
    if limit is not none and is_due_to_be_silent(old state, id, side, tx.now) {
      is_due_to_be_silent(state, id, side, tx.now)
    }
  }

  tunnel = error.found(state.tunnels.get(id))
  if limit == tunnel.watch.silence_limit { return }
  if limit is none { state.clocks.remove(id) }
  change_watch(edit state, edit tx, id, tunnel, :ended_by_admin, (watch, now) => {
    watch.set_limit(limit, now)
  })

  prove every side: Side {
    if limit is not none and is_due_to_be_silent(old state, id, side, tx.now) {
      silent_since(state, id, side) is not none
    }
  }

  for side in Side.all { clocks.restart(edit state, id, side, limit, tx.now) }
}

// Removing a tunnel ends its disagreement, so whoever was alerted is told.
pub fn remove_tunnel(edit state: State, edit tx: Tx, id: Str) {
  var tunnel = error.found(state.tunnels.get(id))
  alerts.raise_if_due(edit state, edit tx, id, edit tunnel)
  if tunnel.watch.is_alerted() { alerts.resolve(edit state, edit tx, id, :removed, tunnel) }
  state.tunnels.remove(id)
  state.clocks.remove(id)
}

// ## What those changes share

// Makes the change and saves the tunnel. If `change` returns true, it has ended an alerted episode,
// whose recipients are sent the `resolution`.
inline fn change_watch(
  edit state: State,
  edit tx: Tx,
  id: Str,
  take tunnel: Tunnel,
  resolution: News,
  change: fn(edit Watch, Moment) -> Bool,
) {
  // The timers may be late, as they are just after a restart, so the watch first catches up.
  var watch = copy tunnel.watch
  _ = watch.raise_alert_if_due(tx.now)
  clocks.note_silence(edit state, id, edit watch, tx.now)

  resolves = change(edit watch, tx.now)
  save(edit state, edit tx, id, tunnel, watch, if resolves { resolution } else { none })
}

// Saves the tunnel with its new watch. It first queues any alert that was overdue, which shows the
// ends as they were, and then any resolution. This takes no closure, so that its claims are proved
// once for every kind of change.
fn save(
  edit state: State,
  edit tx: Tx,
  id: Str,
  take tunnel: Tunnel,
  take watch: Watch,
  resolution: News?,
) {
  proved require episode_of(state, id) == tunnel.watch.episode
  proved require resolution is none | some(:agreed | :ended_by_admin)

  // An overdue episode is either alerted or resolved, and no other is.
  proved require if tunnel.watch.episode is some(was)
      and (was.is_alerted or was.grace_ends <= tx.now) {
    if resolution is none { watch.is_alerted() } else { watch.episode is none }
  } else {
    resolution is none and not watch.is_alerted()
  }

  claim Change { before: old state, after: state, now: tx.now }.queues_all_that_is_owed()
  claim Change { before: old state, after: state, now: tx.now }.queues_only_what_is_owed()
  claim Change { before: old state, after: state, now: tx.now }.queues_nothing_twice()

  alerts.raise_if_due(edit state, edit tx, id, edit tunnel)
  spec raised = state
  tunnel.watch = watch
  if resolution is some(news) { alerts.resolve(edit state, edit tx, id, news, tunnel) }
  state.tunnels.put(id, tunnel)

  spec change = Change { before: old state, after: state, now: tx.now }
  prove every to: Text, at: Text, email: Text {
    change.queues(to, at, email, :alert) == is_new(old state, raised, to, at, email)
  }

  prove every to: Text, at: Text, email: Text {
    change.queues(to, at, email, :resolution) == is_new(raised, state, to, at, email)
  }

  prove every to: Text, at: Text, email: Text {
    not change.queues(to, at, email, :passed_on) and not change.queues(to, at, email, :handed_over)
  }

  prove every to: Text, at: Text {
    not change.owes(to, at, :passed_on) and not change.owes(to, at, :handed_over)
  }

  prove every to: Text, at: Text {
    change.owes(to, at, :alert) == (any email: Text { is_new(old state, raised, to, at, email) })
  }

  prove every to: Text, at: Text {
    change.owes(to, at, :resolution) == (any email: Text { is_new(raised, state, to, at, email) })
  }
}

// ## Terms

spec fn hears_just(before: State, after: State, id: Str, side: Side, now: Moment) -> Bool {
  has_been_heard(after, id, side, now) and every tunnel_id: Text, end: Side {
    (tunnel_id == id and end == side) or is_left_alone(before, after, tunnel_id, end, now)
  }
}

spec fn last_report(state: State, id: Str, side: Side) -> Report? {
  tunnel = try state.tunnels.row(id)
  if side is :a { tunnel.watch.a } else { tunnel.watch.b }
}
