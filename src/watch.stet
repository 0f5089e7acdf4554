// One tunnel's life: the last report of each end, and any disagreement between them. This decides
// when an alert or a resolution is due, and uses no clock, store or mail.
import json { Json }
import server/store
import ./merge { Report, ends_agree }

pub type Side = a | b
pub Side is Json

// An unbroken stretch of disagreement, however the reports change during it.
pub data Episode { since: Moment, grace_ends: Moment, is_alerted: Bool = false }

// How many seconds an end may go unheard.
pub type SilenceLimit = Int where 1 <= it <= 86_400

pub type Watch {
  pub readonly a: Report? = none,
  pub readonly b: Report? = none,
  pub readonly episode: Episode? = none,
  pub readonly silence_limit: SilenceLimit? = none,
}
  claim (@episode is none) == ends_agree(@a, @b)

pub Watch is Equal
pub Watch is store.Row

pub fn Watch.new() -> Watch { Watch {} }

pub fn Watch.end(self, side: Side) -> Report? {
  match side {
    :a => @a
    :b => @b
  }
}

pub fn Watch.is_alerted(self) -> Bool { @episode is some(episode) and episode.is_alerted }

// When the alert is due, if there's one still to raise.
pub fn Watch.alert_time(self) -> Moment? {
  episode = try @episode
  if episode.is_alerted { none } else { episode.grace_ends }
}

// Returns true if this raises the episode's alert.
pub fn Watch.raise_alert_if_due(edit self, now: Moment) -> Bool {
  claim result == (old @episode is some(open) and not open.is_alerted and open.grace_ends <= now)
  claim @a == old @a and @b == old @b
  claim if result {
    old @episode is some(open) and @episode == Episode { ..open, is_alerted: true }
  } else {
    @episode == old @episode
  }

  episode = @episode else return false
  if episode.is_alerted or now < episode.grace_ends { return false }
  @episode = Episode { ..episode, is_alerted: true }
  true
}

// The alert is then due again.
pub fn Watch.take_back_alert(edit self) {
  claim @a == old @a and @b == old @b
  claim if old @episode is some(open) {
    @episode == Episode { ..open, is_alerted: false }
  } else {
    @episode is none
  }

  if @episode is some(open) { @episode = Episode { ..open, is_alerted: false } }
}

pub fn Watch.is_stale(self, side: Side, report: Report) -> Bool {
  @end(side) is some(last) and report.generation < last.generation
}

// Returns true if this resolves an episode whose alert was raised.
pub fn Watch.apply(edit self, side: Side, report: Report, now: Moment, grace: Duration) -> Bool {
  // An alert that's due has to be raised first, or its episode could end unnoticed.
  proved require if @episode is some(open) { open.is_alerted or now < open.grace_ends }

  spec last = if side is :a { old @a } else { old @b }
  claim if last is some(earlier) and report.generation < earlier.generation {
    identical(self, old self)
  } else if side is :a {
    @a == report and @b == old @b
  } else {
    @b == report and @a == old @a
  }

  // The grace period starts with the disagreement, and no later report extends it.
  claim if @episode is some(open) {
    open == (old @episode else Episode { since: now, grace_ends: now + grace })
  }

  claim result == (old @episode is some(open) and open.is_alerted and @episode is none)

  if @is_stale(side, report) { return false }
  was_alerted = @is_alerted()
  match side {
    :a => @a = report
    :b => @b = report
  }

  if ends_agree(@a, @b) {
    @episode = none
    return was_alerted
  }

  if @episode is none { @episode = Episode { since: now, grace_ends: now + grace } }
  false
}

pub fn Watch.set_limit(edit self, limit: SilenceLimit?) { @silence_limit = limit }
