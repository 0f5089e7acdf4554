// One tunnel's life: the last report of each end, its silence, and any disagreement between them.
// This decides when an alert or a resolution is due, and uses no clock, store or mail.
import json { Json }
import settings
import server/store
import ./merge { Report, ends_agree }

pub type Side = a | b
pub Side is Json

// An unbroken stretch of disagreement, however the reports or the silences change during it.
pub data Episode { since: Moment, grace_ends: Moment, is_alerted: Bool = false }

// The setting GRACE_PERIOD, which main gives to `new_episode` and to the store's rules.
pub data Grace { period: Duration }

// How many seconds an end may go unheard.
pub type SilenceLimit = Int where 1 <= it <= 86_400

// A time for each end that has one.
pub data Times { a: Moment? = none, b: Moment? = none }

pub fn Times.at(self, side: Side) -> Moment? {
  if side is :a { @a } else { @b }
}

pub fn Times.set(edit self, side: Side, time: Moment?) {
  if side is :a { @a = time } else { @b = time }
}

pub fn Times.has_come(self, side: Side, now: Moment) -> Bool {
  @at(side) is some(time) and time <= now
}

pub fn Times.earliest(self) -> Moment? {
  (some(a), some(b)) = (@a, @b) else return @a else @b
  min(a, b)
}

pub type Watch {
  pub readonly a: Report? = none,
  pub readonly b: Report? = none,
  pub readonly episode: Episode? = none,
  pub readonly silence_limit: SilenceLimit? = none,
  pub readonly silent_since: Times = Times {},
}
  claim (@episode is none) == (ends_agree(@a, @b) and @silent_since == Times {})
  claim if @silence_limit is none { @silent_since == Times {} }

pub Watch is Equal
pub Watch is store.Row

pub fn Watch.new() -> Watch { Watch {} }

pub fn Watch.end(self, side: Side) -> Report? {
  match side {
    :a => @a
    :b => @b
  }
}

pub fn Watch.is_alerted(self) -> Bool { @episode is some(episode) and episode.is_alerted }

pub fn Watch.is_silent(self, side: Side) -> Bool { @silent_since.at(side) is not none }

// When the alert is due, if there's one still to raise.
pub fn Watch.alert_time(self) -> Moment? {
  episode = try @episode
  if episode.is_alerted { none } else { episode.grace_ends }
}

// Returns true if this raises the episode's alert.
pub fn Watch.raise_alert_if_due(edit self, now: Moment) -> Bool {
  claim result == (old @episode is some(open) and not open.is_alerted and open.grace_ends <= now)
  claim @a == old @a and @b == old @b
  claim if result {
    old @episode is some(open) and @episode == Episode { ..open, is_alerted: true }
  } else {
    @episode == old @episode
  }

  episode = @episode else return false
  if episode.is_alerted or now < episode.grace_ends { return false }
  @episode = Episode { ..episode, is_alerted: true }
  true
}

// The alert is then due again.
pub fn Watch.take_back_alert(edit self) {
  claim @a == old @a and @b == old @b
  claim if old @episode is some(open) {
    @episode == Episode { ..open, is_alerted: false }
  } else {
    @episode is none
  }

  if @episode is some(open) { @episode = Episode { ..open, is_alerted: false } }
}

pub fn Watch.lowers_generation(self, side: Side, report: Report) -> Bool {
  @end(side) is some(last) and report.generation < last.generation
}

// ## Changes to the ends
// Those that can end an episode finish by calling `settle`, and return its answer.

pub fn Watch.apply(edit self, side: Side, report: Report, now: Moment) -> Bool {
  // An alert that's due has to be raised first, or its episode could end unnoticed.
  // It can't end while the other end is silent.
  proved require if @episode is some(open) {
    open.is_alerted or now < open.grace_ends or @is_silent(if side is :a { :b } else { :a })
  }

  spec last = if side is :a { old @a } else { old @b }
  claim if last is some(earlier) and report.generation < earlier.generation {
    identical(self, old self)
  } else if side is :a {
    @a == report and @b == old @b
  } else {
    @b == report and @a == old @a
  }

  // The grace period starts with the disagreement, and no later report extends it.
  claim if @episode is some(open) {
    if old @episode is some(was) {
      open == was
    } else {
      any settings.Given<Grace>.get returned grace {
        open == Episode { since: now, grace_ends: now + grace.period }
      }
    }
  }

  claim result == (old @episode is some(open) and open.is_alerted and @episode is none)

  if @lowers_generation(side, report) { return false }
  if side is :a { @a = report } else { @b = report }
  @silent_since.set(side, none)
  settle(edit @episode, @a, @b, @silent_since, now)
}

// The end is then as if it had never reported, but stays silent if it was.
pub fn Watch.forget_report(edit self, side: Side, now: Moment) -> Bool {
  if side is :a { @a = none } else { @b = none }
  settle(edit @episode, @a, @b, @silent_since, now)
}

// An end is silent from the time that its clock ran out.
pub fn Watch.note_silence(edit self, runs_out: Times, now: Moment) {
  if @silence_limit is none { return }
  var silent_since = @silent_since
  for side in Side.all {
    if runs_out.has_come(side, now) and not @is_silent(side) {
      silent_since.set(side, runs_out.at(side))
    }
  }

  since = silent_since.earliest() else return
  @silent_since = silent_since
  if @episode is none { @episode = new_episode(since, now) }
}

pub fn Watch.end_silence(edit self, side: Side, now: Moment) -> Bool {
  @silent_since.set(side, none)
  settle(edit @episode, @a, @b, @silent_since, now)
}

pub fn Watch.set_limit(edit self, limit: SilenceLimit?, now: Moment) -> Bool {
  @silence_limit = limit
  if limit is none { @silent_since = Times {} }
  settle(edit @episode, @a, @b, @silent_since, now)
}

// Ends the episode if all is well, and otherwise opens one unless it's open already. Returns true
// if this resolves an episode whose alert was raised. It takes the fields and not the Watch, whose
// claims don't hold until it has run.
fn settle(
  edit episode: Episode?,
  a: Report?,
  b: Report?,
  silent_since: Times,
  now: Moment,
) -> Bool {
  if ends_agree(a, b) and silent_since == Times {} {
    was_alerted = episode is some(open) and open.is_alerted
    episode = none
    return was_alerted
  }

  if episode is none { episode = new_episode(since: now, now) }
  false
}

// If a silence is noticed late, the grace period still starts only now, or a pause of the server
// could bring an alert for every tunnel.
fn new_episode(since: Moment, now: Moment) -> Episode {
  Episode { since, grace_ends: now + settings.Given<Grace>.get().period }
}
