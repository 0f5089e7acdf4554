// Chooses the operators who are sent an alert as it's raised, and those who are sent its
// resolution.
import ./owed { is_listed, is_on_call, is_on_duty, is_operator }
import ./state { State }

pub fn whom_to_alert(state: State) -> List<Text> {
  claim every id: Text { result.has(id) == is_on_call(state, id) }

  // The harm: a gap in the roster doesn't make an alert vanish.
  claim result.is_empty() == (state.operators.size() == 0)

  everyone = state.operators.keys_in(:all)
  on_duty = everyone.filter(id => state.operators.get(id)?.is_on_duty == true)
  prove every id: Text { on_duty.has(id) == is_on_duty(state, id) }
  if on_duty.is_empty() { everyone } else { on_duty }
}

// A resolution goes to those who got the alert, even if their shift has ended.
pub fn whom_to_follow_up(state: State, tunnel_id: Str) -> List<Text> {
  claim if any other: Text {
    is_operator(state, other) and is_listed(state, other, tunnel_id)
  } {
    every id: Text {
      result.has(id) == (is_operator(state, id) and is_listed(state, id, tunnel_id))
    }
  } else {
    every id: Text { result.has(id) == is_on_call(state, id) }
  }

  alerted = state.alerted.get(tunnel_id) else panic("every alert saves its recipients")
  remaining = alerted.filter(id => state.operators.has(id))
  if remaining.is_empty() { whom_to_alert(state) } else { remaining }
}
