// Follows what the relay does with each open disagreement's alert, and decides when it has failed.
// A timer in timers.stet then passes it on.
import ./owed { is_legacy_drop, is_listed, is_refused_for_all }
import ./refusals { patience_with_alert }
import ./state { Delivery, State }

// Call this after counting a refusal of one of the alert's copies.
pub fn note_refusal(edit state: State, tunnel_id: Str) {
  if has_just_failed(state, tunnel_id) { state.deliveries.put(tunnel_id, :failed) }
}

// Whether they were sent the tunnel's open alert, and it has neither been accepted nor failed.
pub fn awaits_outcome(state: State, operator_id: Str, tunnel_id: Str) -> Bool {
  not state.deliveries.has(tunnel_id) and was_alerted(state, operator_id, tunnel_id)
}

// The relay has accepted the last email in this operator's line for the tunnel.
pub fn note_acceptance(edit state: State, operator_id: Str, tunnel_id: Str) {
  if was_alerted(state, operator_id, tunnel_id) { state.deliveries.put(tunnel_id, :accepted) }
}

// Whether they've had the alert of the tunnel's open disagreement, or it's waiting for them.
pub fn has_copy(state: State, operator_id: Str, tunnel_id: Str) -> Bool {
  claim result
    == (is_listed(state, operator_id, tunnel_id)
      and not is_legacy_drop(state, operator_id, tunnel_id))

  was_alerted(state, operator_id, tunnel_id)
    and not (state.legacy_drops.get(tunnel_id) is some(dropped) and dropped.has(operator_id))
}

// It has its own 15 minutes, even if it replaces one that an earlier release dropped.
pub fn note_new_copy(edit state: State, operator_id: Str, tunnel_id: Str) {
  claim every operator: Text, id: Text {
    is_theirs = operator == operator_id and id == tunnel_id
    is_listed(state, operator, id) == (is_listed(old state, operator, id) or is_theirs)
      and is_legacy_drop(state, operator, id)
        == (is_legacy_drop(old state, operator, id) and not is_theirs)
  }

  claim state.alerted.differs_only_at((old state).alerted, tunnel_id)
    and state.legacy_drops.differs_only_at((old state).legacy_drops, tunnel_id)
  claim every id: Text, operator: Text {
    state.alert_refusals.row((id, operator))
      == if id == tunnel_id and operator == operator_id {
        none
      } else {
        (old state).alert_refusals.row((id, operator))
      }
  }

  alerted = state.alerted.get(tunnel_id) else panic("every alert saves its recipients")
  if not alerted.has(operator_id) { state.alerted.put(tunnel_id, alerted + [operator_id]) }
  if state.legacy_drops.get(tunnel_id) is some(dropped) {
    state.legacy_drops.put(tunnel_id, dropped.filter(id => id != operator_id))
  }

  state.alert_refusals.remove((tunnel_id, operator_id))
}

// The operator who has gone may have had the only copy that wasn't being refused.
pub fn note_removed_operator(edit state: State) {
  claim every id: Text {
    was = (old state).deliveries.row(id)
    state.deliveries.row(id)
      == if was is none and is_refused_for_all(old state, id) { some(Delivery.failed) } else { was }
  }

  failed = state.alerted.keys_in(:all).filter(id => has_just_failed(state, id))
  mark_as_failed(edit state, failed)
}

// The new operator hasn't been sent the alerts that the relay is still refusing.
pub fn note_new_operator(edit state: State) {
  refused = state.deliveries.keys_in(:all).filter(id => state.deliveries.get(id) == :passed_on)
  mark_as_failed(edit state, refused)
}

fn mark_as_failed(edit state: State, tunnel_ids: [Text]) {
  claim every id: Text {
    state.deliveries.row(id)
      == if tunnel_ids.has(id) { some(Delivery.failed) } else { (old state).deliveries.row(id) }
  }

  for tunnel_id in tunnel_ids { state.deliveries.put(tunnel_id, :failed) }
}

// Call this as the alert is resolved or taken back.
pub fn forget(edit state: State, tunnel_id: Str) {
  claim every id: Text, operator: Text {
    state.alert_refusals.row((id, operator))
      == if id == tunnel_id { none } else { (old state).alert_refusals.row((id, operator)) }
  }

  state.alerted.remove(tunnel_id)
  state.legacy_drops.remove(tunnel_id)
  state.deliveries.remove(tunnel_id)
  _ = state.alert_refusals.remove_range(:under(tunnel_id))
}

pub fn was_alerted(state: State, operator_id: Str, tunnel_id: Str) -> Bool {
  state.alerted.get(tunnel_id) is some(alerted) and alerted.has(operator_id)
}

fn has_just_failed(state: State, tunnel_id: Str) -> Bool {
  claim result == (state.deliveries.row(tunnel_id) is none and is_refused_for_all(state, tunnel_id))

  if state.deliveries.has(tunnel_id) { return false }
  alerted = state.alerted.get(tunnel_id) else return false
  remaining = alerted.filter(id => state.operators.has(id))
  not remaining.is_empty() and remaining.all(id => {
    state.alert_refusals.get((tunnel_id, id)) is some(counted)
      and counted.in_all >= patience_with_alert
  })
}
