// Gives the outbox's emails to the mail relay, and tells a refusal from an outage. refusals.stet
// says what follows from a refusal.
import error
import logging
import settings
import smtp
import server/http
import server/jobs { Queue }
import server/mail
import server/saved_state
import ./outbox { Outcome, Sends, Slot }
import ./refusals { Refusal }
import ./state { Email, State, database }
import ./wording

pub type Mailer { relay: mail.Relay, sender: smtp.Address }

pub fn Mailer.from_settings() -> Mailer {
  sender = settings.parsed("MAIL_FROM", text => smtp.Address.parse(text), "an email address")
    else fail settings.invalid("MAIL_FROM", "it isn't set")
  var relay = mail.relay("SMTP")
  if settings.has("SMTP_LOGIN") { relay = relay.with_login_from_env("SMTP_LOGIN") }
  Mailer { relay, sender }
}

const longest_retry_wait = 1m

// The queue mustn't give up on a job, since its line would then never move again. It's paced
// for each operator apart, so that tries which hang for some can't use up the turns of others.
pub fn add_job(edit router: http.Router<Text>, mailer: Mailer) {
  from mailer

  router.background(() => {
    options = jobs.Options {
      waits: jobs.doubling(1s, longest_retry_wait),
      give_up: :not_ever,
      try_timeout: forever,
    }

    Sends {}.run(database, :peer_per_owner, job => send(mailer, job), outbox.finish, options)
  })
}

// A relay may take two minutes over each reply, and ten over the last. If it offers pipelining, the
// limit for a command has to cover three replies. The TLS handshake can't be given over 25 s.
const time_limits = mail.Options {
  connect_timeout: 25s,
  command_timeout: 2m * 3 + 5s,
  final_reply_timeout: 10m + 5s,
}

// If this succeeds, the email leaves the outbox. Otherwise it's tried again.
fn send(mailer: Mailer, job: jobs.Job<Slot>) -> Outcome {
  claim before mail.try_send_smtp_if(_, key, message, _, _, _) {
    key == job.idempotency_key
      and last look_up(job.value) returned some((email, to))
      and message.subject == wording.subject(email)
      and message.to is [only]
      and only.address == to
  }

  claim mail.try_send_smtp_if.calls.size <= 1

  // The harm: an email isn't given up because the relay is down, busy or slow.
  claim if succeeds {
    look_up returned none
      or mail.try_send_smtp_if returned :done(_)
      or (mail.try_send_smtp_if returned :give_up(_, _)
        and refusals.record(job.value, :outright) returned :drop)
      or (mail.try_send_smtp_if returned :retry(_) | :outcome_unknown(_)
        and refusals.record(job.value, :unclear) returned :drop)
      or (came_after_address returned true and refusals.record(job.value, :unclear) returned :drop)
  }

  // The harm: unless the relay is down, no try fails without counting toward the alert's failure.
  claim after mail.try_send_smtp_if returned answer {
    answer is :done(_) | :busy(_) or refusals.record(job.value) called
  }

  // The harm: an email that the relay didn't take doesn't count as having reached anyone.
  claim if succeeds {
    (result is :accepted) == (mail.try_send_smtp_if returned :done(_))
  }

  (email, to) = look_up(job.value) else return :operator_removed
  message = smtp.Mail {
    sender: smtp.Mailbox { name: "Tunnel watch", address: mailer.sender },
    to: [smtp.Mailbox { name: "", address: to }],
    subject: wording.subject(email),
    text: wording.body(email),
  }

  began = Clock.monotonic()
  verdict = mail.try_send_smtp_if(
    mailer.relay,
    job.idempotency_key,
    message,
    time_limits,
    email.at,
    () => {
      database.state().outbox.has(job.value.key())  // The operator may have been removed meanwhile.
    },
  )

  took = Clock.monotonic() - began
  (refusal, failure): (Refusal, error.Error) = match verdict {
    :done(_) => return :accepted
    :busy(why) if not came_after_address(why) => fail why  // An outage counts toward nothing.
    :give_up(why, _) => (:outright, error.other("the relay refused an email: {why}"))
    :retry(why) => (:unclear, why)
    :busy(why) | :outcome_unknown(why) => (:unclear, as_deferral(why))
  }

  if refusals.record(job.value, refusal, took) is :keep { fail failure }
  logging.error("dropped an email that the relay kept refusing", [
    ("operator", "{job.value.operator_id}"),
    ("tunnel", "{job.value.tunnel_id}"),
  ])
  :dropped
}

// The library takes any 530 for an outage, and says at which step it came only in these words.
// `mail.send` returns the step itself, but can't keep an email's Date the same at every try.
fn came_after_address(why: error.Error) -> Bool {
  reason: Text = "{why.reason}"
  ["recipients", "data", "body", "end_of_data"].any(step => reason.contains("(530 at {step}"))
}

// As with a 451, the queue then delays only this email, and doesn't pause for the others.
fn as_deferral(take why: error.Error) -> error.Error {
  error.with_server_kind(error.with_retry_after(why, longest_retry_wait), :deferred)
}

fn look_up(slot: Slot) -> (Email, smtp.Address)? {
  // `send` gives up on an email that isn't found, so one that's waiting has to be.
  claim last saved_state.Database<State>.state returned seen
    and (result is none)
      == (seen.outbox.row((slot.operator_id, slot.tunnel_id, slot.email_id)) is none)

  state = database.state()
  email = try state.outbox.get(slot.key())
  operator = state.operators.get(slot.operator_id) else panic("emails leave with their operator")
  (email, smtp.Address.parse(operator.email) else panic("an address is checked as it's added"))
}
