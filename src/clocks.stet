// Each end's clock, which runs out a whole silence limit after it was last started. Clocks aren't
// saved, so a heartbeat that's in time writes nothing to the disk.
import ./state { State, Tunnel }
import ./unheard { has_just_started, is_due_to_be_silent, silent_since }
import ./watch { Side, SilenceLimit, Times, Watch }

pub fn restart(edit state: State, id: Str, side: Side, limit: SilenceLimit?, now: Moment) {
  seconds = limit else return
  var runs_out = state.clocks.get(id) else Times {}
  runs_out.set(side, now + 1s * seconds)
  state.clocks.put(id, runs_out)
}

// The server's own downtime isn't an end's silence, so main calls this at each start.
pub fn restart_all(edit state: State, now: Moment) {
  claim every id: Text, side: Side { has_just_started(state, id, side, now) }

  for id, tunnel in state.tunnels.all().to_map() {
    for side in Side.all {
      restart(edit state, id, side, tunnel.watch.silence_limit, now)
    }
  }
}

// The timer calls this as one of the tunnel's clocks runs out.
pub fn go_silent(edit state: State, now: Moment, id: Str) {
  claim every side: Side {
    (silent_since(state, id, side) is not none) == is_due_to_be_silent(old state, id, side, now)
  }

  var tunnel = state.tunnels.get(id) else panic("a tunnel's clocks go as it's removed")
  note_silence(edit state, id, edit tunnel.watch, now)
  state.tunnels.put(id, tunnel)
}

// Marks each end whose clock has run out as silent, and stops that clock.
pub fn note_silence(edit state: State, id: Str, edit watch: Watch, now: Moment) {
  var runs_out = state.clocks.get(id) else return
  watch.note_silence(runs_out, now)
  for side in Side.all {
    if runs_out.has_come(side, now) { runs_out.set(side, none) }
  }

  state.clocks.put(id, runs_out)
}

// The tunnel as operators should see it. Its row may not have a silence yet, since the timer can be
// late, and saves nothing while the disk is full.
pub fn as_of(state: State, id: Str, now: Moment) -> Tunnel? {
  claim (result is none) == (state.tunnels.row(id) is none)

  claim if result is some(shown) and state.tunnels.row(id) is some(saved) {
    shown.name == saved.name
      and if saved.watch.episode is none {
        shown.watch.episode?.is_alerted != true
      } else {
        shown.watch.episode == saved.watch.episode
      }
  }

  // The harm: it never looks well once a clock has run out, and no other end is called silent.
  claim every side: Side {
    if result is some(shown) {
      shown.watch.is_silent(side) == is_due_to_be_silent(state, id, side, now)
        and (shown.watch.episode is not none or not shown.watch.is_silent(side))
    }
  }

  var tunnel = try state.tunnels.get(id)
  if state.clocks.get(id) is some(runs_out) { tunnel.watch.note_silence(runs_out, now) }
  tunnel
}

// Those that are in disagreement by that reckoning, with the oldest first.
pub fn disagreeing(state: State, now: Moment) -> List<(Text, Tunnel)> {
  var ids = Set.of(state.tunnels.all_by(it => it.disagreeing_since).keys())
  ids.extend(state.clocks.all_by(it => it.runs_out.index).through(now).keys())
  var found = ids.map(id => {
    (copy id, as_of(state, id, now) else panic("a tunnel's clocks go as it's removed"))
  })

  found.sort_by(((_, tunnel)) => tunnel.watch.episode?.since else now)
  found
}
