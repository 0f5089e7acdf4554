// The emails that are waiting for sender.stet. Those for one operator about one tunnel form a line,
// and only the first in each line has a job. So after an outage, no resolution overtakes its alert,
// or arrives after the next one.
import json { Json }
import server/jobs
import server/saved_state { Tx }
import ./deliveries
import ./owed { is_listed, is_new }
import ./state { Email, State }

// An email's key in the outbox.
pub data Slot { operator_id: Text, tunnel_id: Text, email_id: Text }
pub Slot is Json { is_saved = true }

pub fn Slot.key(self) -> (Text, Text, Text) { (@operator_id, @tunnel_id, @email_id) }

pub data Sends {}

pub Sends is jobs.Queue {
  name = "emails"
  Value = Slot
}

// Queues one copy of the email for each recipient.
pub fn add(edit state: State, edit tx: Tx, recipients: Set<Text>, tunnel_id: Str, email: Email) {
  claim has_one_more_each(old state, state, tunnel_id, email, to => recipients.has(to))

  for operator_id in recipients {
    invariant has_one_more_each(
      old state,
      state,
      tunnel_id,
      email,
      to => recipients.has(to) and not _rest.has(to),
    )

    slot = Slot { operator_id, tunnel_id, email_id: tx.new_id() }
    is_first = state.outbox.count_under((operator_id, tunnel_id)) == 0
    state.outbox.insert(slot.key(), email)
    prove is_new(old state, state, operator_id, tunnel_id, slot.email_id)
    if is_first { Sends {}.add(edit tx, operator_id, slot) }
  }
}

// The outbox has gained a copy of the email for each recipient, and is otherwise as it was.
spec fn has_one_more_each(
  before: State,
  after: State,
  tunnel_id: Str,
  email: Email,
  is_recipient: fn(Text) -> Bool,
) -> Bool {
  adds_only_copies = every key: (Text, Text, Text) {
    identical(after.outbox.row(key), before.outbox.row(key))
      or (before.outbox.row(key) is none
        and identical(after.outbox.row(key), some(email))
        and is_recipient(key.0)
        and key.1 == tunnel_id)
  }

  misses_nobody = every to: Text {
    if is_recipient(to) {
      any id: Text { is_new(before, after, to, tunnel_id, id) }
    }
  }

  repeats_nobody = every to: Text, id: Text, other: Text {
    if is_new(before, after, to, tunnel_id, id) and is_new(before, after, to, tunnel_id, other) {
      id == other
    }
  }

  adds_only_copies and misses_nobody and repeats_nobody
}

pub fn remove_for(edit state: State, edit tx: Tx, operator_id: Str) {
  _ = state.outbox.remove_range(:under(operator_id))
  _ = state.refusals.remove_range(:under(operator_id))
  Sends {}.remove_for(edit tx, operator_id)
}

// How an email's job ended.
pub type Outcome = accepted | dropped | operator_removed

// Takes the email out of its line, and gives the next one a job.
pub fn finish(edit state: State, edit tx: Tx, sent: Slot, outcome: Outcome) {
  claim state.outbox.differs_only_at((old state).outbox, sent.key())
    and state.outbox.row(sent.key()) is none
  claim if outcome is not :accepted { identical(state.deliveries, (old state).deliveries) }

  claim identical(state.deliveries, (old state).deliveries)
    or (is_listed(old state, sent.operator_id, sent.tunnel_id) and every id: Text {
      state.outbox.row((sent.operator_id, sent.tunnel_id, id)) is none
    })

  state.outbox.remove(sent.key())
  state.refusals.remove(sent.key())
  line = state.outbox.all().under((sent.operator_id, sent.tunnel_id)).limit(1).keys()
  if line.first() is some((_, _, email_id)) {
    prove state.outbox.row((sent.operator_id, sent.tunnel_id, email_id)) is not none
    Sends {}.add(edit tx, sent.operator_id, Slot { ..sent, email_id })
  } else if outcome is :accepted {
    deliveries.note_acceptance(edit state, sent.operator_id, sent.tunnel_id)
  }
}
