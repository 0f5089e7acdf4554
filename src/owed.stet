// Exactly which emails a change has to queue, written from NOTES.md and kept apart from the code
// that queues them. `State.rules` has every route and job prove these, so they never run.
import ./state { News, State }
import ./watch { Episode }

pub spec data Change { before: State, after: State, now: Moment }

// An operator gets one alert about an episode, as it's raised or passed on or as they come on duty,
// and one resolution.
pub type Kind = alert | passed_on | handed_over | resolution

pub spec fn Change.queues_all_that_is_owed(self) -> Bool {
  every operator: Text, tunnel: Text, kind: Kind {
    if @owes(operator, tunnel, kind) {
      any id: Text { @queues(operator, tunnel, id, kind) }
    }
  }
}

pub spec fn Change.queues_only_what_is_owed(self) -> Bool {
  every operator: Text, tunnel: Text, id: Text, kind: Kind {
    if @queues(operator, tunnel, id, kind) { @owes(operator, tunnel, kind) }
  }
}

pub spec fn Change.queues_nothing_twice(self) -> Bool {
  every operator: Text, tunnel: Text, id: Text, other: Text, kind: Kind {
    if @queues(operator, tunnel, id, kind) and @queues(operator, tunnel, other, kind) {
      id == other
    }
  }
}

// A later change reads this list to find who is owed the resolution.
pub spec fn Change.remembers_who_was_alerted(self) -> Bool {
  every operator: Text, tunnel: Text {
    if episode_of(@after, tunnel)?.is_alerted == true {
      is_listed(@after, operator, tunnel) == @has_had_alert(operator, tunnel)
    }
  }
}

// An alert goes to those who were on call as the change began, so that change can't add or remove
// an operator.
pub spec fn Change.keeps_operators_as_it_alerts(self) -> Bool {
  every operator: Text, tunnel: Text {
    if @raises_alert(tunnel) {
      is_operator(@after, operator) == is_operator(@before, operator)
    }
  }
}

// However late the timer is, nobody comes on duty to an overdue episode that isn't alerted.
pub spec fn Change.catches_up_for_new_duty(self) -> Bool {
  every operator: Text, tunnel: Text {
    if @comes_on_duty(operator) and @has_outlasted_grace(tunnel) { is_alerted(@after, tunnel) }
  }
}

// Only an earlier release dropped an open episode's alert. That's remembered until it's replaced.
pub spec fn Change.remembers_legacy_drops(self) -> Bool {
  every operator: Text, tunnel: Text {
    match (is_legacy_drop(@before, operator, tunnel), is_legacy_drop(@after, operator, tunnel)) {
      (false, false) => true
      (false, true) => false
      (true, true) => not @hands_over(operator, tunnel)
      (true, false) => @hands_over(operator, tunnel) or not is_alerted(@after, tunnel)
    }
  }
}

// An episode whose alert will now reach nobody is no longer marked, so it's owed another.
pub spec fn Change.takes_back_just_the_stranded_alerts(self) -> Bool {
  every tunnel: Text {
    if episode_of(@before, tunnel)?.is_alerted == true
        and episode_of(@after, tunnel) is some(open) {
      open.is_alerted != @strands_alert(tunnel)
    }
  }
}

// An alert fails only when it has been refused for everyone, and never once a copy is accepted. It
// then stays refused until a copy leaves the outbox, or the alert is resolved or taken back.
pub spec fn Change.fails_only_refused_alerts(self) -> Bool {
  every tunnel: Text {
    match (@before.deliveries.row(tunnel), @after.deliveries.row(tunnel)) {
      (none, none) | (some(:accepted), some(:accepted)) => true
      (some(:failed | :passed_on), some(:failed | :passed_on)) => true
      (none, some(:failed)) => is_refused_for_all(@after, tunnel)
      (_, some(:accepted)) => @finishes_a_copy(tunnel)
      (_, none) => not is_alerted(@after, tunnel)
      else => false
    }
  }
}

// The library never gives a new operator a removed one's id, but the prover doesn't know that.
pub spec fn Change.overlooks_no_failure(self) -> Bool {
  every tunnel: Text {
    reuses_an_id = any operator: Text {
      is_recipient(@after, operator, tunnel) and not is_operator(@before, operator)
    }

    if is_looked_after(@before, tunnel) and not reuses_an_id { is_looked_after(@after, tunnel) }
  }
}

// An alert that's refused for everyone is marked, and is then due until every operator is sent it.
spec fn is_looked_after(state: State, tunnel: Text) -> Bool {
  if not is_alerted(state, tunnel) {
    return state.deliveries.row(tunnel) is none
      and state.alerted.row(tunnel) is none
      and state.legacy_drops.row(tunnel) is none
      and every operator: Text { state.alert_refusals.row((tunnel, operator)) is none }
  }

  match state.deliveries.row(tunnel) {
    none => not is_refused_for_all(state, tunnel)
    some(:passed_on) => every operator: Text {
      if is_operator(state, operator) { is_listed(state, operator, tunnel) }
    }
    some(:failed | :accepted) => true
  }
}

pub proof fn a_new_server_has_overlooked_nothing(tunnel: Text) {
  claim is_looked_after(State {}, tunnel)
}

// ## The harms, which the rules above have to leave no room for

// An episode isn't marked as alerted, and an overdue one doesn't end, without somebody being told.
pub proof fn no_episode_passes_in_silence(change: Change, tunnel: Text, somebody: Text) {
  require change.queues_all_that_is_owed() and is_operator(change.after, somebody)
  require change.keeps_operators_as_it_alerts()

  spec was = episode_of(change.before, tunnel)
  spec later = episode_of(change.after, tunnel)
  claim if was?.is_alerted == false and later?.is_alerted == true {
    any operator: Text, id: Text { change.queues(operator, tunnel, id, :alert) }
  }

  claim if was is some(open) and open.grace_ends <= change.now and later is none {
    any operator: Text, id: Text { change.queues(operator, tunnel, id, :resolution) }
  }
}

// Nobody is told that an episode is over when its alert was never raised.
pub proof fn no_resolution_lacks_its_alert(change: Change, operator: Text, tunnel: Text, id: Text) {
  require change.queues_all_that_is_owed() and change.queues_only_what_is_owed()
  require change.keeps_operators_as_it_alerts()
  require change.queues(operator, tunnel, id, :resolution)
  claim episode_of(change.before, tunnel)?.is_alerted == true
    or any alert_id: Text { change.queues(operator, tunnel, alert_id, :alert) }
}

// Nobody who has been sent an open episode's alert is sent another, unless they come on duty after
// an earlier release dropped it. Whoever is sent one is remembered.
pub proof fn no_operator_is_alerted_twice(change: Change, operator: Text, tunnel: Text, id: Text) {
  require change.queues_only_what_is_owed() and change.remembers_who_was_alerted()
  require change.queues(operator, tunnel, id, :alert)
    or change.queues(operator, tunnel, id, :passed_on)
    or change.queues(operator, tunnel, id, :handed_over)
  claim if is_alerted(change.before, tunnel) and is_listed(change.before, operator, tunnel) {
    is_legacy_drop(change.before, operator, tunnel) and change.comes_on_duty(operator)
  }

  claim if is_alerted(change.after, tunnel) { is_listed(change.after, operator, tunnel) }
}

// Whoever comes on duty has each overdue episode's alert, or has it waiting, and will be sent its
// resolution.
pub proof fn nobody_comes_on_duty_untold(change: Change, operator: Text, tunnel: Text) {
  require change.queues_all_that_is_owed() and change.remembers_who_was_alerted()
  require change.catches_up_for_new_duty()
  require not is_on_duty(change.before, operator) and is_on_duty(change.after, operator)
  require episode_of(change.before, tunnel) is some(open) and open.grace_ends <= change.now

  spec had_it = is_alerted(change.before, tunnel)
    and is_listed(change.before, operator, tunnel)
    and not is_legacy_drop(change.before, operator, tunnel)
  claim had_it or any kind: Kind, id: Text {
    kind is not :resolution and change.queues(operator, tunnel, id, kind)
  }

  claim is_alerted(change.after, tunnel) and is_listed(change.after, operator, tunnel)
}

// ## Terms

pub spec fn Change.queues(self, operator: Text, tunnel: Text, id: Text, kind: Kind) -> Bool {
  is_new(@before, @after, operator, tunnel, id)
    and @after.outbox.row((operator, tunnel, id)) is some(email)
    and kind_of(email.news) == kind
}

spec fn kind_of(news: News) -> Kind {
  match news {
    :alert => :alert
    :passed_on => :passed_on
    :handed_over => :handed_over
    :agreed | :removed | :ended_by_admin => :resolution
  }
}

pub spec fn Change.owes(self, operator: Text, tunnel: Text, kind: Kind) -> Bool {
  match kind {
    :alert => @raises_alert(tunnel) and is_on_call(@before, operator)
    :passed_on => @passes_on(tunnel)
      and is_operator(@after, operator)
      and not is_listed(@before, operator, tunnel)
    :handed_over => @hands_over(operator, tunnel)
    :resolution => @resolves(tunnel) and @follows_up(operator, tunnel)
  }
}

// An overdue episode that ends before the timer has reached it is owed its alert too.
pub spec fn Change.raises_alert(self, tunnel: Text) -> Bool {
  was = episode_of(@before, tunnel) else return false
  not was.is_alerted and (episode_of(@after, tunnel)?.is_alerted == true or @resolves(tunnel))
}

spec fn Change.passes_on(self, tunnel: Text) -> Bool {
  is_alerted(@before, tunnel)
    and @before.deliveries.row(tunnel) == :failed
    and @after.deliveries.row(tunnel) == :passed_on
}

pub spec fn Change.hands_over(self, operator: Text, tunnel: Text) -> Bool {
  @comes_on_duty(operator)
    and @has_outlasted_grace(tunnel)
    and episode_of(@after, tunnel) is not none
    and (not @has_had_earlier_copy(operator, tunnel) or is_legacy_drop(@before, operator, tunnel))
}

spec fn Change.comes_on_duty(self, operator: Text) -> Bool {
  is_on_duty(@after, operator) and not is_on_duty(@before, operator)
}

// A recipient's copy is the last of their emails about the tunnel.
spec fn Change.finishes_a_copy(self, tunnel: Text) -> Bool {
  any operator: Text {
    is_listed(@before, operator, tunnel)
      and every id: Text { @after.outbox.row((operator, tunnel, id)) is none }
  }
}

spec fn Change.resolves(self, tunnel: Text) -> Bool {
  @has_outlasted_grace(tunnel) and episode_of(@after, tunnel) is none
}

spec fn Change.has_outlasted_grace(self, tunnel: Text) -> Bool {
  episode_of(@before, tunnel) is some(was) and (was.is_alerted or was.grace_ends <= @now)
}

// It removes the last of those who were alerted, while an email about the tunnel waits for them.
// Each operator's emails go in order, so the alert is then waiting too.
spec fn Change.strands_alert(self, tunnel: Text) -> Bool {
  none_is_left = every other: Text {
    not (is_operator(@after, other) and is_listed(@before, other, tunnel))
  }

  none_is_left and any operator: Text, id: Text {
    is_operator(@before, operator)
      and is_listed(@before, operator, tunnel)
      and @before.outbox.row((operator, tunnel, id)) is not none
  }
}

spec fn Change.has_had_alert(self, operator: Text, tunnel: Text) -> Bool {
  @has_had_earlier_copy(operator, tunnel) or @hands_over(operator, tunnel)
}

spec fn Change.has_had_earlier_copy(self, operator: Text, tunnel: Text) -> Bool {
  if @raises_alert(tunnel) {
    is_on_call(@before, operator)
  } else {
    is_listed(@before, operator, tunnel) or (@passes_on(tunnel) and is_operator(@after, operator))
  }
}

// The resolution goes to those who got the alert, unless they've all been removed.
spec fn Change.follows_up(self, operator: Text, tunnel: Text) -> Bool {
  if any other: Text { is_operator(@after, other) and @has_had_alert(other, tunnel) } {
    is_operator(@after, operator) and @has_had_alert(operator, tunnel)
  } else {
    is_on_call(@after, operator)
  }
}

// The relay has been refusing the copy of each remaining recipient for 15 minutes.
pub spec fn is_refused_for_all(state: State, tunnel: Text) -> Bool {
  some_are_left = any operator: Text { is_recipient(state, operator, tunnel) }
  some_are_left and every operator: Text {
    if is_recipient(state, operator, tunnel) {
      state.alert_refusals.row((tunnel, operator)) is some(refusals) and refusals.in_all >= 15m
    }
  }
}

spec fn is_recipient(state: State, operator: Text, tunnel: Text) -> Bool {
  is_operator(state, operator) and is_listed(state, operator, tunnel)
}

// On duty, or any operator if nobody is.
pub spec fn is_on_call(state: State, operator: Text) -> Bool {
  is_on_duty(state, operator)
    or (is_operator(state, operator) and every other: Text { not is_on_duty(state, other) })
}

pub spec fn is_new(before: State, after: State, operator: Text, tunnel: Text, id: Text) -> Bool {
  before.outbox.row((operator, tunnel, id)) is none
    and after.outbox.row((operator, tunnel, id)) is not none
}

pub spec fn is_operator(state: State, id: Text) -> Bool { state.operators.row(id) is not none }

pub spec fn is_on_duty(state: State, id: Text) -> Bool {
  state.operators.row(id)?.is_on_duty == true
}

pub spec fn is_listed(state: State, operator: Text, tunnel: Text) -> Bool {
  state.alerted.row(tunnel) is some(listed) and listed.has(operator)
}

pub spec fn is_legacy_drop(state: State, operator: Text, tunnel: Text) -> Bool {
  state.legacy_drops.row(tunnel) is some(dropped) and dropped.has(operator)
}

pub spec fn is_alerted(state: State, tunnel: Text) -> Bool {
  episode_of(state, tunnel)?.is_alerted == true
}

pub spec fn episode_of(state: State, tunnel: Text) -> Episode? {
  state.tunnels.row(tunnel)?.watch.episode
}
