// The background jobs that act as a grace period ends, an alert fails or a clock runs out.
import server/http
import server/jobs
import ./alerts
import ./clocks
import ./state { database }

pub fn add_jobs(edit router: http.Router<Text>) {
  router.background(() => {
    jobs.when_due(database, state => state.tunnels.times(it => it.alerts), alerts.end_grace_period)
  })

  router.background(() => {
    jobs.when_due(database, state => state.deliveries.times(it => it.failures), alerts.pass_on)
  })

  router.background(() => {
    jobs.when_due(
      database,
      state => state.clocks.times(it => it.runs_out),
      (state, tx, id) => { clocks.go_silent(edit state, tx.now, id) },
    )
  })
}
