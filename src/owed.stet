// Exactly which emails a change has to queue, written from NOTES.md and kept apart from the code
// that queues them. `State.rules` has every route and job prove these, so they never run.
import ./state { State }
import ./watch { Episode }

pub spec data Change { before: State, after: State, now: Moment }

// Each operator gets one email of each kind about an episode.
pub type Kind = alert | resolution

pub spec fn Change.queues_all_that_is_owed(self) -> Bool {
  every operator: Text, tunnel: Text, kind: Kind {
    if @owes(operator, tunnel, kind) {
      any id: Text { @queues(operator, tunnel, id, kind) }
    }
  }
}

pub spec fn Change.queues_only_what_is_owed(self) -> Bool {
  every operator: Text, tunnel: Text, id: Text, kind: Kind {
    if @queues(operator, tunnel, id, kind) { @owes(operator, tunnel, kind) }
  }
}

pub spec fn Change.queues_nothing_twice(self) -> Bool {
  every operator: Text, tunnel: Text, id: Text, other: Text, kind: Kind {
    if @queues(operator, tunnel, id, kind) and @queues(operator, tunnel, other, kind) {
      id == other
    }
  }
}

// A later change reads this list to find who is owed the resolution.
pub spec fn Change.remembers_who_was_alerted(self) -> Bool {
  every operator: Text, tunnel: Text {
    if episode_of(@after, tunnel)?.is_alerted == true {
      is_listed(@after, operator, tunnel) == @has_had_alert(operator, tunnel)
    }
  }
}

// An episode whose alert will now reach nobody is no longer marked, so it's owed another.
pub spec fn Change.takes_back_just_the_stranded_alerts(self) -> Bool {
  every tunnel: Text {
    if episode_of(@before, tunnel)?.is_alerted == true
        and episode_of(@after, tunnel) is some(open) {
      open.is_alerted != @strands_alert(tunnel)
    }
  }
}

// ## The harms, which the rules above have to leave no room for

// An episode isn't marked as alerted, and an overdue one doesn't end, without somebody being told.
pub proof fn no_episode_passes_in_silence(change: Change, tunnel: Text, somebody: Text) {
  require change.queues_all_that_is_owed() and is_operator(change.after, somebody)

  spec was = episode_of(change.before, tunnel)
  spec later = episode_of(change.after, tunnel)
  claim if was?.is_alerted == false and later?.is_alerted == true {
    any operator: Text, id: Text { change.queues(operator, tunnel, id, :alert) }
  }

  claim if was is some(open) and open.grace_ends <= change.now and later is none {
    any operator: Text, id: Text { change.queues(operator, tunnel, id, :resolution) }
  }
}

// Nobody is told that an episode is over when its alert was never raised.
pub proof fn no_resolution_lacks_its_alert(change: Change, operator: Text, tunnel: Text, id: Text) {
  require change.queues_all_that_is_owed() and change.queues_only_what_is_owed()
  require change.queues(operator, tunnel, id, :resolution)
  claim episode_of(change.before, tunnel)?.is_alerted == true
    or any alert_id: Text { change.queues(operator, tunnel, alert_id, :alert) }
}

// ## Terms

spec fn Change.queues(self, operator: Text, tunnel: Text, id: Text, kind: Kind) -> Bool {
  is_new(@before, @after, operator, tunnel, id)
    and @after.outbox.row((operator, tunnel, id)) is some(email)
    and (email.news is :alert) == (kind is :alert)
}

spec fn Change.owes(self, operator: Text, tunnel: Text, kind: Kind) -> Bool {
  match kind {
    :alert => @raises_alert(tunnel) and is_on_call(@after, operator)
    :resolution => @resolves(tunnel) and @follows_up(operator, tunnel)
  }
}

// An overdue episode that ends before the timer has reached it is owed its alert too.
spec fn Change.raises_alert(self, tunnel: Text) -> Bool {
  was = episode_of(@before, tunnel) else return false
  not was.is_alerted and (episode_of(@after, tunnel)?.is_alerted == true or @resolves(tunnel))
}

spec fn Change.resolves(self, tunnel: Text) -> Bool {
  was = episode_of(@before, tunnel) else return false
  (was.is_alerted or was.grace_ends <= @now) and episode_of(@after, tunnel) is none
}

// It removes the last of those who were alerted, while an email about the tunnel waits for them.
// Each operator's emails go in order, so the alert is then waiting too.
spec fn Change.strands_alert(self, tunnel: Text) -> Bool {
  none_is_left = every other: Text {
    not (is_operator(@after, other) and is_listed(@before, other, tunnel))
  }

  none_is_left and any operator: Text, id: Text {
    is_operator(@before, operator)
      and is_listed(@before, operator, tunnel)
      and @before.outbox.row((operator, tunnel, id)) is not none
  }
}

spec fn Change.has_had_alert(self, operator: Text, tunnel: Text) -> Bool {
  if @raises_alert(tunnel) {
    is_on_call(@after, operator)
  } else {
    is_listed(@before, operator, tunnel)
  }
}

// The resolution goes to those who got the alert, unless they've all been removed.
spec fn Change.follows_up(self, operator: Text, tunnel: Text) -> Bool {
  if any other: Text { is_operator(@after, other) and @has_had_alert(other, tunnel) } {
    is_operator(@after, operator) and @has_had_alert(operator, tunnel)
  } else {
    is_on_call(@after, operator)
  }
}

// On duty, or any operator if nobody is.
pub spec fn is_on_call(state: State, operator: Text) -> Bool {
  is_on_duty(state, operator)
    or (is_operator(state, operator) and every other: Text { not is_on_duty(state, other) })
}

pub spec fn is_new(before: State, after: State, operator: Text, tunnel: Text, id: Text) -> Bool {
  before.outbox.row((operator, tunnel, id)) is none
    and after.outbox.row((operator, tunnel, id)) is not none
}

pub spec fn is_operator(state: State, id: Text) -> Bool { state.operators.row(id) is not none }

pub spec fn is_on_duty(state: State, id: Text) -> Bool {
  state.operators.row(id)?.is_on_duty == true
}

pub spec fn is_listed(state: State, operator: Text, tunnel: Text) -> Bool {
  state.alerted.row(tunnel) is some(listed) and listed.has(operator)
}

spec fn episode_of(state: State, tunnel: Text) -> Episode? {
  state.tunnels.row(tunnel)?.watch.episode
}
