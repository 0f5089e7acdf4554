// Raises, passes on, takes back and resolves a stored tunnel's alert. Each email goes into the
// outbox in the change that causes it, so a crash can't lose one or add a second.
import server/saved_state { Tx }
import ./deliveries
import ./outbox
import ./owed { is_operator }
import ./recipients { whom_to_alert, whom_to_follow_up }
import ./state { Email, News, State, Tunnel }
import ./watch { Episode }

pub fn end_grace_period(edit state: State, edit tx: Tx, id: Str) {
  // The store's rules then require its emails.
  claim if (old state).tunnels.row(id)?.watch.episode is some(open) and open.grace_ends <= tx.now {
    state.tunnels.row(id)?.watch.episode == Episode { ..open, is_alerted: true }
  }

  var tunnel = state.tunnels.get(id) else panic("a row that's due is there")
  raise_if_due(edit state, edit tx, id, edit tunnel)
  state.tunnels.put(id, tunnel)
}

// The caller saves the tunnel.
pub fn raise_if_due(edit state: State, edit tx: Tx, id: Str, edit tunnel: Tunnel) {
  episode = tunnel.watch.episode else return
  if not tunnel.watch.raise_alert_if_due(tx.now) { return }
  recipients = whom_to_alert(state)
  email = Email { news: :alert, at: tx.now, since: episode.since, tunnel }
  outbox.add(edit state, edit tx, Set.of(recipients), id, email)
  state.alerted.put(id, recipients)
}

// Sends a failed alert to every operator who hasn't been sent it.
pub fn pass_on(edit state: State, edit tx: Tx, id: Str) {
  // The store's rules then require its emails.
  claim state.deliveries.row(id) == :passed_on

  if state.deliveries.get(id) is not some(:failed) { panic("only a failed alert is due") }
  tunnel = state.tunnels.get(id) else panic("an alert is forgotten as its tunnel is removed")
  episode = tunnel.watch.episode else panic("an alert is forgotten as it's resolved")
  if not episode.is_alerted { panic("an alert is forgotten as it's taken back") }
  alerted = state.alerted.get(id) else panic("every alert saves its recipients")
  already_sent = Set.of(alerted)
  others = state.operators.keys_in(:all).filter(operator => not already_sent.has(operator))
  prove every operator: Text {
    (alerted + others).has(operator) == (alerted.has(operator) or is_operator(state, operator))
  }

  email = Email { news: :passed_on, at: tx.now, since: episode.since, tunnel }
  outbox.add(edit state, edit tx, Set.of(others), id, email)
  state.alerted.put(id, alerted + others)
  state.deliveries.put(id, :passed_on)
}

// Call this before the tunnel is saved, while its row still has the episode.
pub fn resolve(edit state: State, edit tx: Tx, id: Str, news: News, tunnel: Tunnel) {
  ended = state.tunnels.get(id)?.watch.episode else panic("only a saved episode is alerted")
  email = Email { news, at: tx.now, since: ended.since, tunnel }
  outbox.add(edit state, edit tx, Set.of(whom_to_follow_up(state, id)), id, email)
  deliveries.forget(edit state, id)
}

// Each is then due again.
pub fn take_back(edit state: State, tunnel_ids: Set<Text>) {
  claim has_taken_back(old state, state, id => tunnel_ids.has(id))

  for id in tunnel_ids {
    invariant has_taken_back(old state, state, it => tunnel_ids.has(it) and not _rest.has(it))

    var tunnel =
      state.tunnels.get(id) else panic("a tunnel's recipients are forgotten as it's removed")
    tunnel.watch.take_back_alert()
    state.tunnels.put(id, tunnel)
    deliveries.forget(edit state, id)
  }
}

spec fn has_taken_back(before: State, after: State, is_chosen: fn(Text) -> Bool) -> Bool {
  every id: Text {
    if is_chosen(id) {
      before.tunnels.row(id) is some(was)
        and after.tunnels.row(id) is some(later)
        and later.watch.a == was.watch.a
        and later.watch.b == was.watch.b
        and later.watch.silence_limit == was.watch.silence_limit
        and later.watch.silent_since == was.watch.silent_since
        and later.watch.episode
          == was.watch.episode.map(open => Episode { ..open, is_alerted: false })
        and after.alerted.row(id) is none
        and after.legacy_drops.row(id) is none
        and after.deliveries.row(id) is none
    } else {
      identical(after.tunnels.row(id), before.tunnels.row(id))
        and identical(after.alerted.row(id), before.alerted.row(id))
        and identical(after.legacy_drops.row(id), before.legacy_drops.row(id))
        and after.deliveries.row(id) == before.deliveries.row(id)
    }
  }
    and every id: Text, operator: Text {
      after.alert_refusals.row((id, operator))
        == if is_chosen(id) { none } else { before.alert_refusals.row((id, operator)) }
    }
}
