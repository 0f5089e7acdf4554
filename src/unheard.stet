// When a change may touch an end's silence or its clock, written from NOTES.md and kept apart from
// the code that does it. `State.rules` has every route and job prove these, so they never run.
import ./owed { Change }
import ./state { State }
import ./watch { Side }

// The harm: an end that's heard in time isn't called silent. Nor does a silence's time move.
pub spec fn silences_only_when_run_out(change: Change) -> Bool {
  Change { before, after, now } = change
  every id: Text, side: Side {
    if silent_since(after, id, side) is some(since) {
      if silent_since(before, id, side) is some(earlier) {
        since == earlier
      } else {
        clock(before, id, side) == since and since <= now
      }
    }
  }
}

// A clock that starts gets a whole limit, and a different limit starts both.
pub spec fn starts_clocks_in_full(change: Change) -> Bool {
  Change { before, after, now } = change
  every id: Text, side: Side {
    starts = limit(after, id) != limit(before, id)
      or (clock(after, id, side) is not none and clock(after, id, side) != clock(before, id, side))
    if starts { has_just_started(after, id, side, now) }
  }
}

// The harm: no end with a limit is left with nothing to notice its silence.
pub spec fn loses_no_clock(change: Change) -> Bool {
  Change { before, after, .. } = change
  every id: Text, side: Side {
    if is_watched(before, id, side) { is_watched(after, id, side) }
  }
}

// The harm: a late timer doesn't split one disagreement in two, with two alerts.
pub spec fn ends_no_episode_past_a_clock(change: Change) -> Bool {
  Change { before, after, now } = change
  every id: Text, side: Side {
    if before.tunnels.row(id)?.watch.episode is not none and looks_well(after, id) {
      limit(after, id) is none or not has_run_out(after, id, side, now)
    }
  }
}

// ## Terms

pub spec fn has_been_heard(state: State, id: Text, side: Side, now: Moment) -> Bool {
  silent_since(state, id, side) is none and has_just_started(state, id, side, now)
}

// All that has happened to the end is that its silence may have been noticed.
pub spec fn is_left_alone(before: State, after: State, id: Text, side: Side, now: Moment) -> Bool {
  (clock(after, id, side) == clock(before, id, side)
      or (clock(after, id, side) is none and has_run_out(before, id, side, now)))
    and (silent_since(before, id, side) is none
      or silent_since(after, id, side) == silent_since(before, id, side))
}

pub spec fn has_just_started(state: State, id: Text, side: Side, now: Moment) -> Bool {
  if limit(state, id) is some(seconds) { clock(state, id, side) == now + 1s * seconds }
}

pub spec fn is_due_to_be_silent(state: State, id: Text, side: Side, now: Moment) -> Bool {
  silent_since(state, id, side) is not none
    or (limit(state, id) is not none and has_run_out(state, id, side, now))
}

spec fn is_watched(state: State, id: Text, side: Side) -> Bool {
  limit(state, id) is none
    or clock(state, id, side) is not none
    or silent_since(state, id, side) is not none
}

spec fn has_run_out(state: State, id: Text, side: Side, now: Moment) -> Bool {
  clock(state, id, side) is some(runs_out) and runs_out <= now
}

spec fn looks_well(state: State, id: Text) -> Bool {
  state.tunnels.row(id) is some(tunnel) and tunnel.watch.episode is none
}

spec fn limit(state: State, id: Text) -> Int? { state.tunnels.row(id)?.watch.silence_limit }

spec fn clock(state: State, id: Text, side: Side) -> Moment? {
  clocks = try state.clocks.row(id)
  if side is :a { clocks.a } else { clocks.b }
}

pub spec fn silent_since(state: State, id: Text, side: Side) -> Moment? {
  tunnel = try state.tunnels.row(id)
  if side is :a { tunnel.watch.silent_since.a } else { tunnel.watch.silent_since.b }
}
