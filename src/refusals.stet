// What the relay's refusal of an email counts toward, and when an email is dropped.
//
// Each refusal adds the time since the one before to two counts:
// - The email's own, in `State.refusals`. `fate` says from this whether to drop the email.
// - That of the operator's copy of the tunnel's open alert, in `State.alert_refusals`. The copy is
//   the last email in their line, so it's either the one that was refused or is held up by it. The
//   alert fails once every recipient's count reaches `patience_with_alert`.
//
// A slow refusal also counts toward that operator's alerts about other tunnels.
import server/rules
import ./deliveries
import ./outbox { Slot }
import ./owed { is_listed }
import ./state { State, database }

pub const patience_with_alert = 15m

// Some relays word a sending limit as an outright refusal, so one isn't believed at once.
const patience_with_outright = 1h

// This outlasts a daily sending limit.
const patience_with_unclear = 24h

// A try that's refused after longer than this is a slow refusal.
const longest_prompt_try = 1m

// An outage between two refusals counts for no more than this.
const longest_counted_gap = 5m

// An outright refusal says that the address or the text is bad. Any other may be about this email
// too, or about a sending limit or a setting.
pub type Refusal = outright | unclear

// How long the relay has been refusing one email.
pub data Refusals { last_at: Moment, in_all: Duration = 0s, outright: Duration = 0s }

fn Refusals.and_another(self, refusal: Refusal, now: Moment) -> Refusals {
  claim result.last_at == now
  claim if @last_at <= now and now <= @last_at + 5m { result.in_all == @in_all + (now - @last_at) }

  // The harm: however long the relay or the server was down, one refusal counts for little.
  claim result.in_all <= @in_all + 5m
  claim result.outright <= @outright + if refusal is :outright { 5m } else { 0s }

  waited = min(max(now - @last_at, 0s), longest_counted_gap)
  outright = if refusal is :outright { @outright + waited } else { @outright }
  Refusals { last_at: now, in_all: @in_all + waited, outright }
}

pub type Fate = keep | drop

// Saves a refusal that came at the end of a try that `took` this long. The caller drops the email
// if that's its fate.
pub fn record(slot: Slot, refusal: Refusal, took: Duration) -> Fate {
  claim if succeeds {
    count(slot: slot, refusal: refusal) returned _ and fate(_, slot, refusal) returned result
  }

  if took > longest_prompt_try {
    count_for_held_up_alerts(slot.operator_id, Clock.now() - took)
  }

  database.change(rules.no_caller(), (state, tx) => {
    count(edit state, tx.now, slot, refusal)
    fate(state, slot, refusal)
  })
}

// ## When an email is dropped

// The latest refusal has already been counted.
fn fate(state: State, slot: Slot, latest: Refusal) -> Fate {
  // The harm: an email isn't lost to a short spell of refusals, nor a tunnel's latest to a limit.
  claim if result is :drop {
    state.refusals.row(slot.key()) is some(counted) and match latest {
      :outright => counted.outright >= 1h
      :unclear =>
        counted.in_all >= 24h and state.outbox.count_under((slot.operator_id, slot.tunnel_id)) > 1
    }
  }

  // The harm: whoever was alerted to an open disagreement keeps their copy, which is the last in
  // their line.
  claim if result is :drop and is_listed(state, slot.operator_id, slot.tunnel_id) {
    state.outbox.count_under((slot.operator_id, slot.tunnel_id)) > 1
  }

  counted = state.refusals.get(slot.key()) else return :keep  // The operator has just been removed.
  is_hopeless = match latest {
    :outright => counted.outright >= patience_with_outright and not is_open_alert(state, slot)
    :unclear => counted.in_all >= patience_with_unclear and holds_up_another(state, slot)
  }

  if is_hopeless { :drop } else { :keep }
}

fn holds_up_another(state: State, slot: Slot) -> Bool {
  state.outbox.count_under((slot.operator_id, slot.tunnel_id)) > 1
}

fn is_open_alert(state: State, slot: Slot) -> Bool {
  not holds_up_another(state, slot)
    and deliveries.was_alerted(state, slot.operator_id, slot.tunnel_id)
}

// ## What a refusal counts toward

fn count(edit state: State, now: Moment, slot: Slot, refusal: Refusal) {
  claim if state.refusals.row(slot.key()) is some(later) {
    was = (old state).refusals.row(slot.key())
    later.in_all <= (was?.in_all else 0s) + 5m and later.outright <= (was?.outright else 0s) + 5m
  }

  if not state.outbox.has(slot.key()) { return }  // The operator has just been removed.
  if deliveries.awaits_outcome(state, slot.operator_id, slot.tunnel_id) {
    adopt_legacy_count(edit state, slot)
    count_for_alert(edit state, now, slot.operator_id, slot.tunnel_id, refusal, began: now)
  }

  earlier = state.refusals.get(slot.key()) else Refusals { last_at: now }
  state.refusals.put(slot.key(), earlier.and_another(refusal, now))
}

// A release from before `alert_refusals` kept only the email's own count.
fn adopt_legacy_count(edit state: State, slot: Slot) {
  if state.alert_refusals.has((slot.tunnel_id, slot.operator_id)) { return }
  if state.refusals.get(slot.key()) is some(own) and not holds_up_another(state, slot) {
    state.alert_refusals.put((slot.tunnel_id, slot.operator_id), own)
  }
}

// The alert has to be awaiting its outcome. If this is the copy's first refusal, its count runs
// from `began`.
fn count_for_alert(
  edit state: State,
  now: Moment,
  operator_id: Str,
  tunnel_id: Str,
  refusal: Refusal,
  began: Moment,
) {
  earlier = state.alert_refusals.get((tunnel_id, operator_id)) else Refusals { last_at: began }
  state.alert_refusals.put((tunnel_id, operator_id), earlier.and_another(refusal, now))
  deliveries.note_refusal(edit state, tunnel_id)
}

// A slow refusal keeps the operator's other emails from being tried, so its time counts for all of
// their alerts. Otherwise a hundred for an address that hangs would take hours to be passed on.
fn count_for_held_up_alerts(operator_id: Str, try_began: Moment) {
  // An open alert's copy is the last in its line, and wasn't held up until it was queued.
  var held_up = Map<Text, Moment>()
  for row in database.state().outbox.all().under(operator_id) {
    held_up[row.key().1] = max(try_began, row.value().at)
  }

  for tunnel_id, began in held_up {
    if not deliveries.awaits_outcome(database.state(), operator_id, tunnel_id) { continue }
    database.change(rules.no_caller(), (state, tx) => {
      if deliveries.awaits_outcome(state, operator_id, tunnel_id) {
        count_for_alert(edit state, tx.now, operator_id, tunnel_id, :unclear, began)
      }
    })
  }
}
