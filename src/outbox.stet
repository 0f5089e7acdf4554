// The emails that are waiting to be sent.
import server/saved_state { Tx }
import ./state { Email, State }

pub fn add(edit state: State, edit tx: Tx, operator_id: Str, tunnel_id: Str, email: Email) {
  state.outbox.insert((operator_id, tunnel_id, tx.new_id()), email)
}

pub fn remove_for(edit state: State, operator_id: Str) {
  _ = state.outbox.remove_range(:under(operator_id))
}
