// The stored data, and the rules that every change to it has to pass.
import settings
import server/saved_state { Tx }
import server/store
import ./ends { End }
import ./merge { Report }
import ./owed { Change }
import ./refusals { Refusals }
import ./unheard
import ./watch { Episode, Grace, Side, Times, Watch }

pub data Operator { email: Text, is_on_duty: Bool = false }

// A name goes in an email's subject, so it can't have a line break.
pub type Label = Text
  where not it.is_blank()
      and it.char_count() <= 100
      and not it.char_list().any(c => c.is_unsafe_to_print()),
    "has to be one line of up to 100 characters"

pub data Tunnel { name: Label, site_a: Label, site_b: Label, watch: Watch = Watch.new() }

pub data TunnelIndexes {
  name: store.Index<Text>,
  alerts: store.Due,
  disagreeing_since: store.Index<Moment>,
}

pub TunnelIndexes is store.Indexes<Text, Tunnel> {
  fn add_keys(edit self, _id: Text, tunnel: Tunnel) {
    // The timer finds each alert that's still to be raised, and the page finds each disagreement.
    claim if tunnel.watch.episode is some(open) {
      @disagreeing_since.has(open.since) and (open.is_alerted or @alerts.index.has(open.grace_ends))
    }

    @name.add_unique(tunnel.name)
    @alerts.add(tunnel.watch.alert_time())
    if tunnel.watch.episode is some(episode) { @disagreeing_since.add(episode.since) }
  }
}

// What has become of an open disagreement's alert. It's `accepted` once the relay has taken any
// copy. One that has `failed` is owed to each operator who hasn't been sent it, and is then
// `passed_on`.
pub type Delivery = accepted | failed | passed_on

pub data DeliveryIndexes { failures: store.Due }

pub DeliveryIndexes is store.Indexes<Text, Delivery> {
  fn add_keys(edit self, _id: Text, delivery: Delivery) {
    claim if delivery is :failed { @failures.index.has(Moment.epoch()) }

    // It's due at once, even if the clock is set back.
    if delivery is :failed { @failures.add(Moment.epoch()) }
  }
}

pub data ClockIndexes { runs_out: store.Due }

pub ClockIndexes is store.Indexes<Text, Times> {
  fn add_keys(edit self, _id: Text, clocks: Times) {
    // The timer and the page find a tunnel by the time that either of its clocks runs out.
    claim every side: Side {
      if clocks.at(side) is some(time) {
        clocks.earliest() is some(first) and first <= time and @runs_out.index.has(first)
      }
    }

    @runs_out.add(clocks.earliest())
  }
}

// An alert, one of the three ways in which it's resolved, or a later copy of an alert: `passed_on`
// since it has failed, or `handed_over` to an operator who has come on duty.
pub type News = alert | agreed | removed | passed_on | ended_by_admin | handed_over

// It has the tunnel as it was `at` that time, so that every try sends the same text. The
// disagreement began at `since`.
pub data Email { news: News, at: Moment, since: Moment, tunnel: Tunnel }

pub type State {
  pub tunnels: store.Table<Text, Tunnel, store.InMemory, TunnelIndexes> = store.Table(),
  // By tunnel, for those that have a silence limit: when each end's clock runs out.
  pub clocks: store.Table<Text, Times, store.Unsaved, ClockIndexes> = store.Table(),
  pub operators: store.Table<Text, Operator> = store.Table(),  // by member id
  // The operators who were alerted to each tunnel's open disagreement.
  pub alerted: store.Table<Text, List<Text>> = store.Table(),
  // Those of them whose copy an earlier release dropped. This one never adds to the table, and
  // reads it only to replace such a copy as its operator comes on duty.
  pub legacy_drops: store.Table<Text, List<Text>> = store.Table(),
  // By tunnel. An alert has no row until it has been accepted or has failed.
  pub deliveries: store.Table<Text, Delivery, store.InMemory, DeliveryIndexes> = store.Table(),
  // By tunnel and operator, for each copy of such an alert. Unlike `refusals`, this also counts the
  // time that the copy spent waiting behind other refused emails.
  pub alert_refusals: store.Table<(Text, Text), Refusals> = store.Table(),
  // By operator, tunnel, and an id that keeps them in order.
  pub outbox: store.Table<(Text, Text, Text), Email> = store.Table(),
  // For each email in the outbox that the relay has refused, under the same key.
  pub refusals: store.Table<(Text, Text, Text), Refusals> = store.Table(),
  // It's in a row, since a change to a plain field would wake every stream.
  pub revisions: store.Table<Text, Int> = store.Table(),
  // What saving.stet writes for a moment, to see whether it can.
  pub trials: store.Table<Text, Text> = store.Table(),
}

pub State is store.Tables { legacy_drops as "dropped" }

// A number that rises with each change to what the operators' page shows.
pub fn State.revision(self) -> Int { @revisions.get("board") else 0 }

// From the failure of the tunnel's alert until the relay accepts some copy.
pub fn State.is_alert_refused(self, tunnel_id: Str) -> Bool {
  @deliveries.get(tunnel_id) is some(:failed | :passed_on)
}

pub const database = saved_state.Database<State>.new()

pub const admin_role = 1

pub State is saved_state.Stored {
  keeps_members = true
  keeps_jobs = true

  fn add_to_change(before: State, edit after: State, edit _tx: Tx) {
    if not shows_the_same(before, after) { after.revisions.put("board", before.revision() + 1) }
  }

  fn rules(before: State, after: State, edit tx: Tx) {
    // A new table won't compile until it's listed here.
    State {
      tunnels,
      clocks: _,
      operators,
      alerted: _,
      legacy_drops: _,
      deliveries: _,
      alert_refusals: _,
      outbox,
      refusals: _,
      revisions: _,
      trials: _,
    } = after

    may_add_or_remove = tunnels.all_changes(before.tunnels, (_, was, is_now) => {
      tx.role >= admin_role or (was is not none and is_now is not none)
    })

    tx.guard_rule("only an admin adds or removes a tunnel", may_add_or_remove)
    tx.guard_rule(
      "there are at most 10,000 tunnels",
      tunnels.size() <= 10_000,
      message: "There are too many tunnels.",
    )

    may_change_limits = tunnels.all_changes(before.tunnels, (_, was, is_now) => {
      tx.role >= admin_role or is_now?.watch.silence_limit == was?.watch.silence_limit
    })

    tx.guard_rule("only an admin changes a silence limit", may_change_limits)

    never_goes_back = tunnels.all_changes(before.tunnels, (_, was, is_now) => {
      (some(earlier), some(later)) = (was, is_now) else return true
      Side.all.all(side => {
        is_no_older(later.watch.end(side), earlier.watch.end(side)) or is_reset(later, side, tx)
      })
    })

    kept_generations = tx.keeps_rule("only a reset lowers an end's generation", never_goes_back)
    proved require kept_generations

    removes_operator = operators.size() < before.operators.size()
    episodes_in_order = tunnels.all_changes(before.tunnels, (_, was, is_now) => {
      may_follow(is_now?.watch.episode, was?.watch.episode, tx.now, removes_operator)
    })

    kept_episodes = tx.keeps_rule("an episode is alerted once, after its grace", episodes_in_order)
    proved require kept_episodes

    grace = settings.Given<Grace>.get().period
    grace_is_whole = tunnels.all_changes(before.tunnels, (_, was, is_now) => {
      (none, some(opened)) = (was?.watch.episode, is_now?.watch.episode) else return true
      opened.since == (is_now?.watch.silent_since.earliest() else tx.now)
        and opened.since <= tx.now
        and opened.grace_ends == tx.now + grace
    })

    kept_grace = tx.keeps_rule("a new episode gets the grace period, from now", grace_is_whole)
    proved require kept_grace

    emails_are_due = outbox.all_changes(before.outbox, ((_, id, _), _, queued) => {
      email = queued else return true
      episode = before.tunnels.get(id)?.watch.episode else return false
      is_due(email.news, episode, tunnels.get(id)?.watch.episode, tx.now)
    })

    kept_emails = tx.keeps_rule("an email is queued only as it falls due", emails_are_due)
    proved require kept_emails

    emails_are_true = outbox.all_changes(before.outbox, ((_, id, _), was, queued) => {
      email = queued else return true
      tunnel = before.tunnels.get(id) else return false
      was is none
        and email.tunnel.name == tunnel.name
        and email.since == tunnel.watch.episode?.since
        and (email.news is :alert | :passed_on | :handed_over
          or (email.news is :removed) != tunnels.has(id))
    })

    kept_words =
      tx.keeps_rule("an email tells of its own episode, and is never edited", emails_are_true)
    proved require kept_words

    // The job that sends an email has no caller.
    emails_wait = outbox.all_changes(before.outbox, ((operator_id, _, _), _, is_now) => {
      is_now is not none or tx.caller_id == "" or not operators.has(operator_id)
    })

    tx.guard_rule("a caller drops a waiting email only with its operator", emails_wait)

    // These would be slow to test in each change, so they're only proved.
    if not tx.skips_proof {
      spec change = Change { before, after, now: tx.now }
      proved require change.queues_all_that_is_owed()
      proved require change.queues_only_what_is_owed()
      proved require change.queues_nothing_twice()
      proved require change.remembers_who_was_alerted()
      proved require change.remembers_legacy_drops()
      proved require change.keeps_operators_as_it_alerts()
      proved require change.catches_up_for_new_duty()
      proved require change.takes_back_just_the_stranded_alerts()
      proved require change.fails_only_refused_alerts()
      proved require change.overlooks_no_failure()
      proved require unheard.silences_only_when_run_out(change)
      proved require unheard.starts_clocks_in_full(change)
      proved require unheard.loses_no_clock(change)
      proved require unheard.ends_no_episode_past_a_clock(change)
    }

    may_change_operators = operators.all_changes(before.operators, (id, _, _) => {
      tx.role >= admin_role or id == tx.user_id
    })

    tx.guard_rule("only an admin changes another operator", may_change_operators)
    tx.guard_rule(
      "the admin who removes an operator is left",
      not removes_operator or (tx.role >= admin_role and operators.has(tx.user_id)),
    )
    tx.guard_rule(
      "an operator is left to alert",
      operators.size() > 0 or before.operators.size() == 0,
    )
    tx.guard_rule(
      "there are at most 1,000 operators",
      operators.size() <= 1_000,
      message: "There are too many operators.",
    )

    // Keep this rule last. A fake change has no key, so state.tests sees only the rules above it.
    reports_are_own = tunnels.all_changes(before.tunnels, (id, was, is_now) => {
      later = is_now else return true
      Side.all.all(side => {
        later.watch.end(side) == was?.watch.end(side)
          or is_reset(later, side, tx)
          or End { tunnel_id: id, side }.is_caller(tx)
      })
    })

    tx.guard_rule("only its own key reports for an end", reports_are_own)
  }
}

// Most reports come from tunnels that agree, which the page doesn't list.
fn shows_the_same(before: State, after: State) -> Bool {
  after.tunnels.size() == before.tunnels.size()
    and after.outbox.size() == before.outbox.size()
    and after.operators.all_changes(before.operators, (_, was, is_now) => was == is_now)
    and after.deliveries.all_changes(before.deliveries, (id, _, _) => {
      after.is_alert_refused(id) == before.is_alert_refused(id)
    })
    and after.tunnels.all_changes(before.tunnels, (_, was, is_now) => {
      was == is_now or (was?.watch.episode is none and is_now?.watch.episode is none)
    })
}

// An admin can have an end's report forgotten, but can't put another in its place.
fn is_reset(later: Tunnel, side: Side, tx: Tx) -> Bool {
  later.watch.end(side) is none and tx.role >= admin_role
}

fn is_no_older(later: Report?, earlier: Report?) -> Bool {
  last = earlier else return true
  later is some(report) and report.generation >= last.generation
}

// An episode opens unalerted, keeps its times, and is alerted once its grace period has ended.
// Only an operator's removal can take the alert back, and owed.stet says just when it does.
fn may_follow(later: Episode?, earlier: Episode?, now: Moment, removes_operator: Bool) -> Bool {
  episode = later else return true
  was = earlier else return not episode.is_alerted
  episode == was
    or (was.grace_ends <= now and episode == Episode { ..was, is_alerted: true })
    or (removes_operator and episode == Episode { ..was, is_alerted: false })
}

// Whether a change that takes a tunnel from the episode `was` to `later` may queue this news.
fn is_due(news: News, was: Episode, later: Episode?, now: Moment) -> Bool {
  match news {
    :alert => not was.is_alerted and was.grace_ends <= now and later?.is_alerted != false
    :passed_on => was.is_alerted and later == was
    :handed_over => (was.is_alerted or was.grace_ends <= now) and later?.is_alerted == true
    :agreed | :removed | :ended_by_admin =>
      (was.is_alerted or was.grace_ends <= now) and later is none
  }
}
