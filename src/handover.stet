// What duty.come_on_duty has done to the tunnels that its loop has reached. It's a step in the
// proof that coming on duty keeps the rules in owed.stet, and never runs.
import ./owed {
  Change, Kind, is_on_duty, is_operator, is_refused_for_all, episode_of, is_alerted, is_legacy_drop,
  is_listed, is_new, is_on_call,
}
import ./state { State }
import ./watch { Episode }

// All that the store's rules need to know of the whole change.
pub spec fn is_complete(change: Change) -> Bool {
  of(change.before, change.after, change.now, none).marks_overdue_episodes(_ => true)
    and change.queues_all_that_is_owed()
    and change.queues_only_what_is_owed()
    and change.queues_nothing_twice()
    and change.remembers_who_was_alerted()
    and change.remembers_legacy_drops()
    and change.overlooks_no_failure()
    and adds_only_true_alerts(change)
}

// With no operator, it has only raised the alerts that were overdue.
pub spec data Handover { before: State, after: State, now: Moment, operator_id: Text? }

pub spec fn of(before: State, after: State, now: Moment, operator_id: Text?) -> Handover {
  Handover { before, after, now, operator_id }
}

pub spec fn Handover.covers(self, is_reached: fn(Text) -> Bool) -> Bool {
  @marks_overdue_episodes(is_reached)
    and @leaves_the_rest(is_reached)
    and @lists_recipients(is_reached)
    and @adds_only_copies(is_reached)
    and @misses_no_alert(is_reached)
    and @misses_no_copy(is_reached)
    and @repeats_nothing()
}

pub spec fn Handover.marks_overdue_episodes(self, is_reached: fn(Text) -> Bool) -> Bool {
  every id: Text {
    if is_reached(id) and @raises(id) {
      @is_marked(id)
    } else {
      identical(@after.tunnels.row(id), @before.tunnels.row(id))
    }
  }
}

pub spec fn Handover.leaves_the_rest(self, is_reached: fn(Text) -> Bool) -> Bool {
  every id: Text {
    if not (is_reached(id) and @is_overdue(id)) {
      identical(@after.alerted.row(id), @before.alerted.row(id))
        and identical(@after.legacy_drops.row(id), @before.legacy_drops.row(id))
    }
  }
}

pub spec fn Handover.lists_recipients(self, is_reached: fn(Text) -> Bool) -> Bool {
  every to: Text, id: Text {
    is_handed = is_reached(id) and @hands_over(to, id)
    was_listed = if is_reached(id) { @was_listed(to, id) } else { is_listed(@before, to, id) }
    is_listed(@after, to, id) == (was_listed or is_handed)
      and is_legacy_drop(@after, to, id) == (is_legacy_drop(@before, to, id) and not is_handed)
      and @after.alert_refusals.row((id, to))
        == if is_handed { none } else { @before.alert_refusals.row((id, to)) }
  }
}

pub spec fn Handover.adds_only_copies(self, is_reached: fn(Text) -> Bool) -> Bool {
  every to: Text, id: Text, email_id: Text {
    identical(@after.outbox.row((to, id, email_id)), @before.outbox.row((to, id, email_id)))
      or (is_reached(id) and @is_new_copy(to, id, email_id))
  }
}

pub spec fn Handover.misses_no_alert(self, is_reached: fn(Text) -> Bool) -> Bool {
  every to: Text, id: Text {
    if is_reached(id) and @alerts(to, id) {
      any email_id: Text { @queues(to, id, email_id, is_handed: false) }
    }
  }
}

pub spec fn Handover.misses_no_copy(self, is_reached: fn(Text) -> Bool) -> Bool {
  every to: Text, id: Text {
    if is_reached(id) and @hands_over(to, id) {
      any email_id: Text { @queues(to, id, email_id, is_handed: true) }
    }
  }
}

pub spec fn Handover.repeats_nothing(self) -> Bool {
  every to: Text, id: Text, one: Text, other: Text, is_handed: Bool {
    if @queues(to, id, one, is_handed) and @queues(to, id, other, is_handed) { one == other }
  }
}

pub proof fn raises_then_copies(
  before: State,
  raised: State,
  after: State,
  now: Moment,
  operator_id: Text,
  id: Text,
) {
  require id.size <= Size.max_items() and operator_id.size <= Size.max_items()
  require of(before, raised, now, none).covers(it => it == id)
  require of(raised, after, now, operator_id).covers(it => it == id)

  spec both = of(before, after, now, operator_id)
  claim both.marks_overdue_episodes(it => it == id)
  claim both.leaves_the_rest(it => it == id)
  claim both.lists_recipients(it => it == id)
  claim both.adds_only_copies(it => it == id)
  claim both.misses_no_alert(it => it == id)
  claim both.misses_no_copy(it => it == id)
  claim both.repeats_nothing()

  spec first = of(before, raised, now, none)
  spec second = of(raised, after, now, operator_id)
  prove not second.raises(id) and second.is_overdue(id) == both.is_overdue(id)
  prove every to: Text { second.hands_over(to, id) == both.hands_over(to, id) }
  prove every to: Text, tunnel: Text, email_id: Text {
    both.queues(to, tunnel, email_id, is_handed: false)
      == first.queues(to, tunnel, email_id, is_handed: false)
  }

  prove every to: Text, tunnel: Text, email_id: Text {
    both.queues(to, tunnel, email_id, is_handed: true)
      == second.queues(to, tunnel, email_id, is_handed: true)
  }
}

// `after` is what one more turn of the loop leaves.
pub proof fn reaches_one_more(
  so_far: Handover,
  is_reached: fn(Text) -> Bool,
  id: Text,
  after: State,
) {
  require so_far.covers(is_reached) and not is_reached(id)
  require identical(so_far.after.operators, so_far.before.operators)
  require of(so_far.after, after, so_far.now, so_far.operator_id).covers(it => it == id)

  spec both = of(so_far.before, after, so_far.now, so_far.operator_id)
  claim both.marks_overdue_episodes(it => is_reached(it) or it == id)
  claim both.leaves_the_rest(it => is_reached(it) or it == id)
  claim both.lists_recipients(it => is_reached(it) or it == id)
  claim both.adds_only_copies(it => is_reached(it) or it == id)
  claim both.misses_no_alert(it => is_reached(it) or it == id)
  claim both.misses_no_copy(it => is_reached(it) or it == id)
  claim both.repeats_nothing()
}

// `after` has the operator on duty too.
pub proof fn keeps_the_rules(done: Handover, operator_id: Text, after: State) {
  require done.covers(_ => true) and done.operator_id == operator_id
  require identical(after.tunnels, done.after.tunnels)
    and identical(after.alerted, done.after.alerted)
    and identical(after.legacy_drops, done.after.legacy_drops)
    and identical(after.alert_refusals, done.after.alert_refusals)
    and identical(after.outbox, done.after.outbox)
    and identical(after.deliveries, done.before.deliveries)
  require every id: Text {
    is_operator(after, id) == is_operator(done.before, id)
      and is_on_duty(after, id) == (is_on_duty(done.before, id) or id == operator_id)
  }

  require is_operator(done.before, operator_id) and not is_on_duty(done.before, operator_id)

  spec change = Change { before: done.before, after, now: done.now }
  claim change.queues_all_that_is_owed()
  claim change.queues_only_what_is_owed()
  claim change.queues_nothing_twice()
  claim change.remembers_who_was_alerted()
  claim change.remembers_legacy_drops()
  claim adds_only_true_alerts(change)
  claim change.overlooks_no_failure()

  prove every id: Text { change.raises_alert(id) == done.raises(id) }
  prove every to: Text, id: Text {
    if change.hands_over(to, id) { done.hands_over(to, id) }
  }

  prove every to: Text, id: Text {
    if done.hands_over(to, id) { change.hands_over(to, id) }
  }

  prove every to: Text, id: Text, email_id: Text {
    change.queues(to, id, email_id, :alert) == done.queues(to, id, email_id, is_handed: false)
  }

  prove every to: Text, id: Text, email_id: Text {
    change.queues(to, id, email_id, :handed_over) == done.queues(to, id, email_id, is_handed: true)
  }

  prove every to: Text, id: Text, email_id: Text, kind: Kind {
    if change.queues(to, id, email_id, kind) { done.queues(to, id, email_id, kind is :handed_over) }
  }

  prove every to: Text, id: Text {
    if change.owes(to, id, :alert) {
      any email_id: Text { change.queues(to, id, email_id, :alert) }
    }
  }

  prove every to: Text, id: Text {
    if change.owes(to, id, :handed_over) {
      any email_id: Text { change.queues(to, id, email_id, :handed_over) }
    }
  }

  prove every id: Text {
    if done.hands_over(operator_id, id) { not is_refused_for_all(after, id) }
  }

  prove every id: Text {
    if not done.raises(id) and is_refused_for_all(after, id) { is_refused_for_all(done.before, id) }
  }
}

// ## Terms

pub spec fn adds_only_true_alerts(change: Change) -> Bool {
  Change { before, after, .. } = change
  every key: (Text, Text, Text) {
    identical(after.outbox.row(key), before.outbox.row(key))
      or (before.outbox.row(key) is none
        and after.outbox.row(key) is some(email)
        and before.tunnels.row(key.1) is some(tunnel)
        and email.tunnel.name == tunnel.name
        and email.since == tunnel.watch.episode?.since
        and tunnel.watch.episode is some(was)
        and (was.is_alerted or was.grace_ends <= change.now)
        and (email.news is :handed_over or (email.news is :alert and not was.is_alerted))
        and is_alerted(after, key.1))
  }
}

pub spec fn Handover.raises(self, id: Text) -> Bool {
  episode_of(@before, id) is some(open) and not open.is_alerted and open.grace_ends <= @now
}

spec fn Handover.is_overdue(self, id: Text) -> Bool { @raises(id) or is_alerted(@before, id) }

spec fn Handover.alerts(self, to: Text, id: Text) -> Bool {
  @raises(id) and is_on_call(@before, to)
}

spec fn Handover.was_listed(self, to: Text, id: Text) -> Bool {
  if @raises(id) { is_on_call(@before, to) } else { is_listed(@before, to, id) }
}

pub spec fn Handover.hands_over(self, to: Text, id: Text) -> Bool {
  to == @operator_id
    and @is_overdue(id)
    and (not @was_listed(to, id) or is_legacy_drop(@before, to, id))
}

spec fn Handover.is_marked(self, id: Text) -> Bool {
  @before.tunnels.row(id) is some(was)
    and @after.tunnels.row(id) is some(later)
    and was.watch.episode is some(open)
    and later.watch.episode == Episode { ..open, is_alerted: true }
    and later.name == was.name
    and later.watch.a == was.watch.a
    and later.watch.b == was.watch.b
    and later.watch.silence_limit == was.watch.silence_limit
    and later.watch.silent_since == was.watch.silent_since
}

spec fn Handover.is_new_copy(self, to: Text, id: Text, email_id: Text) -> Bool {
  @before.outbox.row((to, id, email_id)) is none
    and @after.outbox.row((to, id, email_id)) is some(email)
    and email.tunnel.name == @before.tunnels.row(id)?.name
    and email.since == episode_of(@before, id)?.since
    and ((email.news is :alert and @alerts(to, id))
      or (email.news is :handed_over and @hands_over(to, id)))
}

pub spec fn Handover.queues(self, to: Text, id: Text, email_id: Text, is_handed: Bool) -> Bool {
  is_new(@before, @after, to, id, email_id)
    and @after.outbox.row((to, id, email_id)) is some(email)
    and (email.news is :handed_over) == is_handed
}
