// What an operator's arrival or removal does to the alerts. operators.stet has the routes.
import server/saved_state { Tx }
import ./alerts
import ./deliveries
import ./outbox
import ./owed { is_listed, is_operator }
import ./state { Operator, State }

pub fn enroll(edit state: State, operator_id: Str, operator: Operator) {
  state.operators.insert(operator_id, operator)
  deliveries.note_new_operator(edit state)
}

// Their waiting emails go with them. If an alert then reaches nobody, the timer raises it again.
pub fn withdraw(edit state: State, edit tx: Tx, operator_id: Str) {
  stranded = state.alerted.keys_in(:all).filter(id => waits_only_for(state, id, operator_id))
  prove every id: Text { stranded.has(id) == waits_only_for(state, id, operator_id) }
  alerts.take_back(edit state, Set.of(stranded))
  state.operators.remove(operator_id)
  outbox.remove_for(edit state, edit tx, operator_id)
  deliveries.note_removed_operator(edit state)
}

fn waits_only_for(state: State, tunnel_id: Str, operator_id: Str) -> Bool {
  claim result
    == (is_listed(state, operator_id, tunnel_id)
      and (any id: Text { state.outbox.row((operator_id, tunnel_id, id)) is not none })
      and every other: Text {
        if is_listed(state, other, tunnel_id) and is_operator(state, other) { other == operator_id }
      })

  if state.outbox.count_under((operator_id, tunnel_id)) == 0 { return false }
  alerted = state.alerted.get(tunnel_id) else return false
  alerted.has(operator_id) and alerted.all(id => id == operator_id or not state.operators.has(id))
}
