// What happens when the relay refuses an alert.
import server/scenarios { Checkpoint, TestClient, checkpoint, kill, start, wait }
import ./scenes {
  Ends, Person, add_operator, established_tunnel, log_in, news_for, refuse, report, with_server,
}

with scenarios

data Team { admin: TestClient, ann: Person, bo: Person, north: Ends }

// Only Ann is on duty, and the tunnel's ends agree.
fn set_up() -> Team {
  admin = log_in("admin")
  (ann, bo) = (add_operator(admin, "ann"), add_operator(admin, "bo"))
  ann.set_duty(true)
  Team { admin, ann, bo, north: established_tunnel(admin, "north") }
}

// Returns at minute 0, which is when the alert is raised.
fn Team.disagree(self) -> Checkpoint {
  since = checkpoint()
  _ = report(@north.a, "closed", 5)
  wait(1m)
  since
}

fn Team.agree(self) { _ = report(@north.a, "established", 5) }

test "an alert that's refused for 15 minutes goes to the others, and so does its resolution" {
  set_time_limit(5m)
  with_server(() => {
    team = set_up()
    refuse("ann", each(550, 450, 554))
    since = team.disagree()
    wait(10m)
    if each(false, true) {
      kill()
      start([])
    }

    wait(4m)
    expect since.outgoing_calls("MAIL").is_empty()
    wait(7m)
    for name in ["bo", "admin"] { expect news_for(since, name) == ["ALERT"] }
    wait(9m)
    team.agree()
    wait(1m)
    for name in ["bo", "admin"] { expect news_for(since, name) == ["ALERT", "RESOLVED"] }
  })
}
