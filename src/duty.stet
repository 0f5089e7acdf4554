// Coming on duty, which sends an operator the alert of each open disagreement that's overdue.
// handover.stet has the terms and the lemmas that show that this keeps the rules in owed.stet.
import server/rules
import server/saved_state { Tx }
import ./alerts
import ./clocks
import ./deliveries
import ./handover
import ./outbox
import ./owed { Change, episode_of, is_on_duty, is_operator }
import ./state { Email, State, database }

// Call this first, to help the timer catch up. Otherwise `come_on_duty` could have more alerts to
// raise than one change can hold, as after a restart.
pub fn raise_overdue_alerts() {
  while first_overdue(database.state(), Clock.now()) is not none {
    database.change(rules.no_caller(), (state, tx) => {
      if first_overdue(state, tx.now) is some(id) {
        alerts.end_grace_period(edit state, edit tx, id)
      }
    })
  }
}

fn first_overdue(state: State, now: Moment) -> Text? {
  state.tunnels.all_by(it => it.alerts.index).through(now).limit(1).keys().first()
}

pub fn come_on_duty(edit state: State, edit tx: Tx, operator_id: Str) {
  proved require is_operator(state, operator_id) and not is_on_duty(state, operator_id)
  claim state.operators.differs_only_at((old state).operators, operator_id)
    and is_on_duty(state, operator_id)
  claim handover.is_complete(Change { before: old state, after: state, now: tx.now })

  var operator = state.operators.get(operator_id) else panic("the caller has found them")
  tunnel_ids = Set.of(state.tunnels.keys_in(:all))
  for id in tunnel_ids {
    invariant handover.of(old state, state, tx.now, operator_id).covers(it => not _rest.has(it))

    spec so_far = handover.of(old state, state, tx.now, operator_id)
    hand_over(edit state, edit tx, id, operator_id)
    proof handover.reaches_one_more(so_far, it => it != id and not _rest.has(it), id, state)
  }

  spec done = handover.of(old state, state, tx.now, operator_id)
  operator.is_on_duty = true
  state.operators.put(operator_id, operator)
  proof handover.keeps_the_rules(done, operator_id, state)
}

// An alert for which the timer is late is raised first, so it goes to those who were on call.
fn hand_over(edit state: State, edit tx: Tx, id: Str, operator_id: Str) {
  claim handover.of(old state, state, tx.now, operator_id).covers(it => it == id)

  raise_if_overdue(edit state, edit tx, id)
  spec raised = state
  queue_copy(edit state, edit tx, id, operator_id)
  proof handover.raises_then_copies(old state, raised, state, tx.now, operator_id, id)
}

fn raise_if_overdue(edit state: State, edit tx: Tx, id: Str) {
  claim handover.of(old state, state, tx.now, none).covers(it => it == id)

  if state.tunnels.get(id)?.watch.alert_time() is some(due) and due <= tx.now {
    alerts.end_grace_period(edit state, edit tx, id)
  }

  spec done = handover.of(old state, state, tx.now, none)
  prove done.marks_overdue_episodes(it => it == id)
  prove done.lists_recipients(it => it == id)
  prove done.adds_only_copies(it => it == id)
  prove done.misses_no_alert(it => it == id)
}

fn queue_copy(edit state: State, edit tx: Tx, id: Str, operator_id: Str) {
  proved require not handover.of(state, state, tx.now, none).raises(id)
  claim handover.of(old state, state, tx.now, operator_id).covers(it => it == id)

  tunnel = clocks.as_of(state, id, tx.now) else panic("a row that's listed is there")
  episode = tunnel.watch.episode else return
  if not episode.is_alerted or deliveries.has_copy(state, operator_id, id) { return }

  email = Email { news: :handed_over, at: tx.now, since: episode.since, tunnel }
  prove email.tunnel.name == state.tunnels.row(id)?.name
  prove email.since == episode_of(state, id)?.since
  prove handover.of(state, state, tx.now, operator_id).hands_over(operator_id, id)
  outbox.add(edit state, edit tx, Set.of([operator_id]), id, email)
  deliveries.note_new_copy(edit state, operator_id, id)
}
