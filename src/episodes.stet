// The changes that open, alert and end a stored tunnel's disagreements. Each email goes into the
// outbox in the change that causes it, so a crash can't lose one or add a second.
import error
import server/http
import server/jobs
import server/saved_state { Tx }
import ./merge { Report }
import ./outbox
import ./owed { is_listed, is_on_call, is_on_duty, is_operator }
import ./state { Email, State, Tunnel, database }
import ./watch { Episode, Side }

pub fn add_timer(edit router: http.Router<Text>) {
  router.background(() => {
    jobs.when_due(database, state => state.tunnels.times(it => it.alerts), end_grace_period)
  })
}

fn end_grace_period(edit state: State, edit tx: Tx, id: Str) {
  // The store's rules then require its emails.
  claim if (old state).tunnels.row(id)?.watch.episode is some(open) and open.grace_ends <= tx.now {
    state.tunnels.row(id)?.watch.episode == Episode { ..open, is_alerted: true }
  }

  var tunnel = state.tunnels.get(id) else panic("a row that's due is there")
  alert_if_due(edit state, edit tx, id, edit tunnel)
  state.tunnels.put(id, tunnel)
}

// Returns false if the report is stale, and then changes nothing.
pub fn record_report(
  edit state: State,
  edit tx: Tx,
  id: Str,
  side: Side,
  report: Report,
  grace: Duration,
) -> Bool {
  spec is_lower =
    last_report(old state, id, side) is some(last) and report.generation < last.generation
  claim result == not is_lower
  claim if is_lower { identical(state, old state) }

  // A report is saved for its own end, and no other end of any tunnel changes.
  claim every tunnel_id: Text, end: Side {
    last_report(state, tunnel_id, end)
      == if tunnel_id == id and end == side and not is_lower {
        some(report)
      } else {
        last_report(old state, tunnel_id, end)
      }
  }

  var tunnel = state.tunnels.get(id) else panic("a tunnel's keys are revoked as it's removed")
  if tunnel.watch.is_stale(side, report) { return false }

  // The timer may be late, as it is just after a restart.
  alert_if_due(edit state, edit tx, id, edit tunnel)
  episode = tunnel.watch.episode
  if tunnel.watch.apply(side, report, tx.now, grace) and episode is some(ended) {
    resolve(edit state, edit tx, id, Email {
      news: :agreed,
      at: tx.now,
      since: ended.since,
      tunnel,
    })
  }

  state.tunnels.put(id, tunnel)
  true
}

spec fn last_report(state: State, id: Str, side: Side) -> Report? {
  tunnel = try state.tunnels.row(id)
  if side is :a { tunnel.watch.a } else { tunnel.watch.b }
}

// Removing a tunnel ends its disagreement, so whoever was alerted is told.
pub fn remove_tunnel(edit state: State, edit tx: Tx, id: Str) {
  var tunnel = error.found(state.tunnels.get(id))
  alert_if_due(edit state, edit tx, id, edit tunnel)
  if tunnel.watch.episode is some(ended) and ended.is_alerted {
    resolve(edit state, edit tx, id, Email {
      news: :removed,
      at: tx.now,
      since: ended.since,
      tunnel,
    })
  }

  state.tunnels.remove(id)
}

fn alert_if_due(edit state: State, edit tx: Tx, id: Str, edit tunnel: Tunnel) {
  episode = tunnel.watch.episode else return
  if not tunnel.watch.raise_alert_if_due(tx.now) { return }
  recipients = whom_to_alert(state)
  email = Email { news: :alert, at: tx.now, since: episode.since, tunnel }
  outbox.add(edit state, edit tx, Set.of(recipients), id, email)
  state.alerted.put(id, recipients)
}

fn resolve(edit state: State, edit tx: Tx, id: Str, email: Email) {
  outbox.add(edit state, edit tx, Set.of(whom_to_follow_up(state, id)), id, email)
  state.alerted.remove(id)
}

// A resolution goes to those who got the alert, even if their shift has ended.
fn whom_to_follow_up(state: State, tunnel_id: Str) -> List<Text> {
  claim if any other: Text {
    is_operator(state, other) and is_listed(state, other, tunnel_id)
  } {
    every id: Text {
      result.has(id) == (is_operator(state, id) and is_listed(state, id, tunnel_id))
    }
  } else {
    every id: Text { result.has(id) == is_on_call(state, id) }
  }

  alerted = state.alerted.get(tunnel_id) else panic("every alert saves its recipients")
  remaining = alerted.filter(id => state.operators.has(id))
  if remaining.is_empty() { whom_to_alert(state) } else { remaining }
}

fn whom_to_alert(state: State) -> List<Text> {
  claim every id: Text { result.has(id) == is_on_call(state, id) }

  // The harm: a gap in the roster doesn't make an alert vanish.
  claim result.is_empty() == (state.operators.size() == 0)

  everyone = state.operators.keys_in(:all)
  on_duty = everyone.filter(id => state.operators.get(id)?.is_on_duty == true)
  prove every id: Text { on_duty.has(id) == is_on_duty(state, id) }
  if on_duty.is_empty() { everyone } else { on_duty }
}
