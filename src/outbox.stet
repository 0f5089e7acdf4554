// Sends the emails that are waiting. Those for one operator about one tunnel form a line, and only
// the first in each line has a job. So after an outage, no resolution overtakes its alert, or
// arrives after the next one.
import error
import json { Json }
import logging
import settings
import smtp
import server/http
import server/jobs
import server/mail
import server/saved_state { Tx }
import ./deliveries
import ./owed { is_listed, is_new }
import ./refusals { Refusal }
import ./state { Email, State, database }
import ./wording

pub type Mailer { relay: mail.Relay, sender: smtp.Address }

pub fn Mailer.from_settings() -> Mailer {
  sender = settings.parsed("MAIL_FROM", text => smtp.Address.parse(text), "an email address")
    else fail settings.invalid("MAIL_FROM", "it isn't set")
  var relay = mail.relay("SMTP")
  if settings.has("SMTP_LOGIN") { relay = relay.with_login_from_env("SMTP_LOGIN") }
  Mailer { relay, sender }
}

// An email's key in the outbox.
pub data Slot { operator_id: Text, tunnel_id: Text, email_id: Text }
pub Slot is Json { is_saved = true }

pub fn Slot.key(self) -> (Text, Text, Text) { (@operator_id, @tunnel_id, @email_id) }

data Sends {}

Sends is jobs.Queue {
  name = "emails"
  Value = Slot
}

// Queues one copy of the email for each recipient.
pub fn add(edit state: State, edit tx: Tx, recipients: Set<Text>, tunnel_id: Str, email: Email) {
  claim has_one_more_each(old state, state, tunnel_id, email, to => recipients.has(to))

  for operator_id in recipients {
    invariant has_one_more_each(
      old state,
      state,
      tunnel_id,
      email,
      to => recipients.has(to) and not _rest.has(to),
    )

    slot = Slot { operator_id, tunnel_id, email_id: tx.new_id() }
    is_first = state.outbox.count_under((operator_id, tunnel_id)) == 0
    state.outbox.insert(slot.key(), email)
    prove is_new(old state, state, operator_id, tunnel_id, slot.email_id)
    if is_first { Sends {}.add(edit tx, operator_id, slot) }
  }
}

// The outbox has gained a copy of the email for each recipient, and is otherwise as it was.
spec fn has_one_more_each(
  before: State,
  after: State,
  tunnel_id: Str,
  email: Email,
  is_recipient: fn(Text) -> Bool,
) -> Bool {
  adds_only_copies = every key: (Text, Text, Text) {
    identical(after.outbox.row(key), before.outbox.row(key))
      or (before.outbox.row(key) is none
        and identical(after.outbox.row(key), some(email))
        and is_recipient(key.0)
        and key.1 == tunnel_id)
  }

  misses_nobody = every to: Text {
    if is_recipient(to) {
      any id: Text { is_new(before, after, to, tunnel_id, id) }
    }
  }

  repeats_nobody = every to: Text, id: Text, other: Text {
    if is_new(before, after, to, tunnel_id, id) and is_new(before, after, to, tunnel_id, other) {
      id == other
    }
  }

  adds_only_copies and misses_nobody and repeats_nobody
}

pub fn remove_for(edit state: State, edit tx: Tx, operator_id: Str) {
  _ = state.outbox.remove_range(:under(operator_id))
  _ = state.refusals.remove_range(:under(operator_id))
  Sends {}.remove_for(edit tx, operator_id)
}

const longest_retry_wait = 1m

// The queue mustn't give up on a job, since its line would then never move again. It's paced
// for each operator apart, so that tries which hang for some can't use up the turns of others.
pub fn add_sender(edit router: http.Router<Text>, mailer: Mailer) {
  from mailer

  router.background(() => {
    options = jobs.Options {
      waits: jobs.doubling(1s, longest_retry_wait),
      give_up: :not_ever,
      try_timeout: forever,
    }

    Sends {}.run(database, :peer_per_owner, job => send(mailer, job), send_next, options)
  })
}

// A relay may take two minutes over each reply, and ten over the last. If it offers pipelining, the
// limit for a command has to cover three replies. The TLS handshake can't be given over 25 s.
const time_limits = mail.Options {
  connect_timeout: 25s,
  command_timeout: 2m * 3 + 5s,
  final_reply_timeout: 10m + 5s,
}

type Outcome = accepted | dropped

// If this succeeds, the email leaves the outbox. Otherwise it's tried again.
fn send(mailer: Mailer, job: jobs.Job<Slot>) -> Outcome {
  claim before mail.try_send_smtp_if(_, key, message, _, _, _) {
    key == job.idempotency_key
      and last look_up(job.value) returned some((email, to))
      and message.subject == wording.subject(email)
      and message.to is [only]
      and only.address == to
  }

  claim mail.try_send_smtp_if.calls.size <= 1

  // The harm: an email isn't given up because the relay is down, busy or slow.
  claim if succeeds {
    look_up returned none
      or mail.try_send_smtp_if returned :done(_)
      or (mail.try_send_smtp_if returned :give_up(_, _)
        and refusals.record(job.value, :outright) returned :drop)
      or (mail.try_send_smtp_if returned :retry(_) | :outcome_unknown(_)
        and refusals.record(job.value, :unclear) returned :drop)
      or (came_after_address returned true and refusals.record(job.value, :unclear) returned :drop)
  }

  // The harm: unless the relay is down, no try fails without counting toward the alert's failure.
  claim after mail.try_send_smtp_if returned answer {
    answer is :done(_) | :busy(_) or refusals.record(job.value) called
  }

  // The harm: an alert that was dropped doesn't count as having reached anyone.
  claim if succeeds {
    (result is :accepted) == (mail.try_send_smtp_if returned :done(_))
  }

  (email, to) = look_up(job.value) else return :dropped  // The operator has just been removed.
  message = smtp.Mail {
    sender: smtp.Mailbox { name: "Tunnel watch", address: mailer.sender },
    to: [smtp.Mailbox { name: "", address: to }],
    subject: wording.subject(email),
    text: wording.body(email),
  }

  began = Clock.monotonic()
  verdict = mail.try_send_smtp_if(
    mailer.relay,
    job.idempotency_key,
    message,
    time_limits,
    email.at,
    () => {
      database.state().outbox.has(job.value.key())  // The operator may have been removed meanwhile.
    },
  )

  took = Clock.monotonic() - began
  (refusal, failure): (Refusal, error.Error) = match verdict {
    :done(_) => return :accepted
    :busy(why) if not came_after_address(why) => fail why  // An outage counts toward nothing.
    :give_up(why, _) => (:outright, error.other("the relay refused an email: {why}"))
    :retry(why) => (:unclear, why)
    :busy(why) | :outcome_unknown(why) => (:unclear, as_deferral(why))
  }

  if refusals.record(job.value, refusal, took) is :keep { fail failure }
  logging.error("dropped an email that the relay kept refusing", [
    ("operator", "{job.value.operator_id}"),
    ("tunnel", "{job.value.tunnel_id}"),
  ])
  :dropped
}

// The library takes any 530 for an outage, and says at which step it came only in these words.
// `mail.send` returns the step itself, but can't keep an email's Date the same at every try.
fn came_after_address(why: error.Error) -> Bool {
  reason: Text = "{why.reason}"
  ["recipients", "data", "body", "end_of_data"].any(step => reason.contains("(530 at {step}"))
}

// As with a 451, the queue then delays only this email, and doesn't pause for the others.
fn as_deferral(take why: error.Error) -> error.Error {
  error.with_server_kind(error.with_retry_after(why, longest_retry_wait), :deferred)
}

fn look_up(slot: Slot) -> (Email, smtp.Address)? {
  // `send` gives up on an email that isn't found, so one that's waiting has to be.
  claim last saved_state.Database<State>.state returned seen
    and (result is none)
      == (seen.outbox.row((slot.operator_id, slot.tunnel_id, slot.email_id)) is none)

  state = database.state()
  email = try state.outbox.get(slot.key())
  operator = state.operators.get(slot.operator_id) else panic("emails leave with their operator")
  (email, smtp.Address.parse(operator.email) else panic("an address is checked as it's added"))
}

fn send_next(edit state: State, edit tx: Tx, sent: Slot, outcome: Outcome) {
  claim state.outbox.differs_only_at((old state).outbox, sent.key())
    and state.outbox.row(sent.key()) is none
  claim if outcome is :dropped { identical(state.deliveries, (old state).deliveries) }

  claim identical(state.deliveries, (old state).deliveries)
    or (is_listed(old state, sent.operator_id, sent.tunnel_id) and every id: Text {
      state.outbox.row((sent.operator_id, sent.tunnel_id, id)) is none
    })

  state.outbox.remove(sent.key())
  state.refusals.remove(sent.key())
  line = state.outbox.all().under((sent.operator_id, sent.tunnel_id)).limit(1).keys()
  if line.first() is some((_, _, email_id)) {
    prove state.outbox.row((sent.operator_id, sent.tunnel_id, email_id)) is not none
    Sends {}.add(edit tx, sent.operator_id, Slot { ..sent, email_id })
  } else if outcome is :accepted {
    deliveries.note_acceptance(edit state, sent.operator_id, sent.tunnel_id)
  }
}
