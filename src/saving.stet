// Whether reports can be saved. That's kept outside the store, since it matters when the store
// takes no changes.
import error
import tasks
import server/http
import server/rules
import ./state { database }

// `revision` rises as saving starts or stops failing.
pub data Status { failed_at: MonotonicTime? = none, revision: Int = 0 }

pub locked port Saving = Status { status, note_failure, note_recovery }

pub fn Status.status(self) -> Status { self }

pub fn Status.note_failure(edit self, now: MonotonicTime) {
  if @failed_at is none { @revision += 1 }
  @failed_at = now
}

// A trial says nothing of a failure that came after it began.
pub fn Status.note_recovery(edit self, failed_at: MonotonicTime) {
  if @failed_at == failed_at { self = Status { revision: @revision + 1 } }
}

pub fn is_failing() -> Bool { Saving.status().failed_at is not none }

// Any failure to save a report is the server's own, unless it's a 4xx.
pub fn note_turned_away(why: error.Error) {
  if why.status >= 500 { Saving.note_failure(Clock.monotonic()) }
}

// A restart forgets that a report was turned away, and the server does start on a full disk.
pub fn check_at_start() {
  if not passes_trial() { Saving.note_failure(Clock.monotonic()) }
}

// The warning stays this long after a failure, so it doesn't flicker if only some reports fail.
const shortest_warning = 20s

pub fn add_recovery_check(edit router: http.Router<Text>) {
  router.background(() => {
    while tasks.sleep(5s) is :woke {
      failed_at = Saving.status().failed_at else continue
      if Clock.monotonic() - failed_at >= shortest_warning and passes_trial() {
        Saving.note_recovery(failed_at)
      }
    }
  })
}

fn passes_trial() -> Bool {
  save_filler() catch _ { return false }
  true
}

// Saves about as much as the largest report, which queues two emails for each operator, and then
// removes it. Something smaller could fit where a report doesn't.
fn save_filler() {
  database.change(rules.no_caller(), (state, tx) => {
    state.trials.insert(tx.new_id(), "x".repeat(4_096 * (state.operators.size() + 1)))
  })

  database.change(rules.no_caller(), (state, _) => { _ = state.trials.remove_range(:all) })
}
