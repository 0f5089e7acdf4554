// The background jobs that act as a grace period ends, an alert fails or a clock runs out.
import server/http
import server/jobs
import server/rules
import ./alerts
import ./clocks
import ./state { State, database }

pub fn add_jobs(edit router: http.Router<Text>) {
  router.background(() => {
    jobs.when_due(database, state => state.tunnels.times(it => it.alerts), alerts.end_grace_period)
  })

  router.background(() => {
    jobs.when_due(database, state => state.deliveries.times(it => it.failures), alerts.pass_on)
  })

  router.background(() => {
    jobs.when_due(
      database,
      state => state.clocks.times(it => it.runs_out),
      (state, tx, id) => { clocks.go_silent(edit state, tx.now, id) },
    )
  })
}

// This helps the timer to catch up. Otherwise `hand_over_alerts` could have more alerts to raise
// than one change can hold, as after a restart.
pub fn raise_overdue_alerts() {
  while first_overdue(database.state(), Clock.now()) is not none {
    database.change(rules.no_caller(), (state, tx) => {
      if first_overdue(state, tx.now) is some(id) {
        alerts.end_grace_period(edit state, edit tx, id)
      }
    })
  }
}

fn first_overdue(state: State, now: Moment) -> Text? {
  state.tunnels.all_by(it => it.alerts.index).through(now).limit(1).keys().first()
}
