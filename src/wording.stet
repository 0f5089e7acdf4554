// The words that operators read.
import time
import ./merge { Report }
import ./state { Email }
import ./watch { Side, Watch }

pub fn end_status(watch: Watch, side: Side) -> Text {
  report = last_report(watch.end(side))
  since = watch.silent_since.at(side) else return report
  "{report}, silent since {when(since)}"
}

fn last_report(end: Report?) -> Text {
  Report { event, generation } = end else return "has not reported"
  match event {
    :established => "established on generation {generation}"
    :rekeyed => "rekeyed to generation {generation}"
    :draining => "on generation {generation}, draining the old key"
    :closed => "closed at generation {generation}"
  }
}

pub fn when(moment: Moment) -> Text { "{time.format(moment).cut('.').0.replace("T", " ")} UTC" }

expect when(Moment.epoch() + 90s) == "1970-01-01 00:01:30 UTC"
expect when(Moment.epoch() + 1999ms) == "1970-01-01 00:00:01 UTC"

pub fn subject(email: Email) -> Text {
  match email.news {
    :alert | :passed_on | :handed_over => "ALERT: the ends of tunnel {email.tunnel.name} disagree"
    :agreed | :ended_by_admin => "RESOLVED: the ends of tunnel {email.tunnel.name} agree again"
    :removed => "RESOLVED: tunnel {email.tunnel.name} was removed"
  }
}

pub fn body(email: Email) -> Text {
  (tunnel, since, at) = (email.tunnel, when(email.since), when(email.at))
  summary: Text = match email.news {
    :alert | :passed_on | :handed_over =>
      "have disagreed since {since}, and the grace period has passed"
    :agreed => "disagreed from {since} until {at}"
    :removed => "disagreed from {since} until an admin removed the tunnel"
    :ended_by_admin => "disagreed from {since} until {at}, when an admin's change ended it"
  }

  reason = if email.news is :passed_on {
    "\n\nYou are getting this alert because the mail relay is refusing the first recipients' copies."
  } else if email.news is :handed_over {
    "\n\nYou're getting this because you came on duty while this disagreement was open."
  } else {
    ""
  }

  """
    The ends of tunnel {tunnel.name} {summary}.{reason}

    Their last reports, as of {at}:
    End A ({tunnel.site_a}): {end_status(tunnel.watch, :a)}
    End B ({tunnel.site_b}): {end_status(tunnel.watch, :b)}

    """
}
