// What happens when the relay refuses an alert.
import server/scenarios {
  Checkpoint, TestClient, checkpoint, kill, last_as_reply, power_loss, set_peer, start, wait,
}
import ./scenes {
  Ends, Person, add_operator, established_tunnel, log_in, news_for, refuse, report, with_server,
}

with scenarios

data Team { admin: TestClient, ann: Person, bo: Person, north: Ends }

// Only Ann is on duty, and the tunnel's ends agree.
fn set_up() -> Team {
  admin = log_in("admin")
  (ann, bo) = (add_operator(admin, "ann"), add_operator(admin, "bo"))
  ann.set_duty(true)
  Team { admin, ann, bo, north: established_tunnel(admin, "north") }
}

// Returns at minute 0, which is when the alert is raised.
fn Team.disagree(self) -> Checkpoint {
  since = checkpoint()
  _ = report(@north.a, "closed", 5)
  wait(1m)
  since
}

fn Team.agree(self) { _ = report(@north.a, "established", 5) }

test "an alert that's refused for 15 minutes goes to the others, and so does its resolution" {
  set_time_limit(5m)
  with_server(() => {
    team = set_up()
    refuse("ann", each(550, 450, 554))
    since = team.disagree()
    wait(10m)
    if each(false, true) {
      kill()
      start([])
    }

    wait(4m)
    expect since.outgoing_calls("MAIL").is_empty()
    wait(7m)
    for name in ["bo", "admin"] { expect news_for(since, name) == ["ALERT"] }
    alert = last_as_reply(since.outgoing_calls("MAIL bo@example.com"))
    expect alert.header("subject") == "ALERT: the ends of tunnel north disagree"
    expect alert.contains("relay is refusing the first recipients' copies")
    wait(9m)
    team.agree()
    wait(1m)
    for name in ["bo", "admin"] { expect news_for(since, name) == ["ALERT", "RESOLVED"] }
  })
}

test "nothing is passed on after the disagreement, and a copy behind a refused email is refused" {
  with_server(() => {
    team = set_up()
    refuse("ann", 554)
    since = team.disagree()
    wait(5m)
    team.agree()
    wait(34m)
    _ = team.disagree()
    wait(14m)  // The refusals before minute 40 weren't of this alert.
    expect since.outgoing_calls("MAIL").is_empty()
    wait(11m)
    for name in ["bo", "admin"] {
      expect news_for(since, name) == ["ALERT"]
      expect last_as_reply(since.outgoing_calls("MAIL {name}@example.com"))
        .contains("disagreed since 2027-03-01 09:40")
    }
  })
}

test "the time behind a refused email still counts once that email is dropped" {
  with_server(() => {
    team = set_up()
    refuse("ann", 550)
    _ = team.disagree()
    team.agree()
    wait(49m)
    since = team.disagree()
    wait(17m)
    expect since.was_logged("dropped an email") and news_for(since, "bo") == ["ALERT"]
  })
}

// ## The harms, whichever addresses are bad and whatever else happens

type Who = admin | ann | bo | cy

table Mailbox | refusal: Int? {
  open        | none
  full        | 450
  closed      | 550
  filtered    | 554
}

type Happening =
  | nothing
  | ann_goes_off_duty
  | bo_goes_on_duty
  | ann_leaves
  | bo_leaves
  | cy_joins
  | disagree_anew
  | outage
  | lose_power

table Pause | length: Duration {
  brief     | 2m
  long      | 20m
  past_drop | 70m
}

data Step { happening: Happening, pause: Pause }
type Steps = List<Step> where it.size <= 5

fn refuse_bad_addresses(mailboxes: [Mailbox; 4]) {
  set_peer("smtp", :ok, optional: true)
  for who in Who.all {
    if mailboxes[Int(who)].refusal is some(code) { refuse(who.name, code) }
  }
}

// Each disagreement has a generation of its own. A repeat with the same Message-ID doesn't count.
fn copies_sent(since: Checkpoint, who: Who, news: Str, generation: Int) -> Int {
  calls = since.outgoing_calls("MAIL {who}@example.com").filter(call => {
    call.header("subject").starts_with(news) and call.contains("generation {generation}\nEnd B")
  })

  Set.of(calls.map(call => copy call.header("message-id"))).size
}

fn check_that_somebody_is_told(mailboxes: [Mailbox; 4], steps: [Step]) {
  with_server(() => {
    team = set_up()
    refuse_bad_addresses(mailboxes)
    since = team.disagree()
    var operators: List<Who> = [:admin, :ann, :bo], generation = 5
    for step in steps {
      match step.happening {
        :nothing => {}
        :ann_goes_off_duty => if operators.has(:ann) { team.ann.set_duty(false) }
        :bo_goes_on_duty => if operators.has(:bo) { team.bo.set_duty(true) }
        :ann_leaves | :bo_leaves => {
          (who, id) = if step.happening is :ann_leaves {
            (Who.ann, team.ann.id)
          } else {
            (Who.bo, team.bo.id)
          }

          _ = team.admin.delete("/operators/{id}")
          operators.retain(it => it != who)
        }
        :cy_joins => if not operators.has(:cy) {
          _ = add_operator(team.admin, "cy")
          operators.push(:cy)
        }
        :disagree_anew => {
          _ = report(team.north.a, "established", generation)
          generation += 1
          _ = report(team.north.b, "established", generation)
          _ = report(team.north.a, "closed", generation)
        }
        :outage => set_peer("smtp", :down, optional: true)
        :lose_power => {
          power_loss()
          start([])
        }
      }

      wait(step.pause.length)
      refuse_bad_addresses(mailboxes)
    }

    wait(25m)
    reachable = operators.filter(who => mailboxes[Int(who)] is :open)
    is_told = Who.all.any(who => copies_sent(since, who, "ALERT", generation) > 0)
    expect is_told or reachable.is_empty()

    _ = report(team.north.a, "established", generation)
    wait(2m)
    for who in reachable {
      for episode in 5..=generation {
        alerts = copies_sent(since, who, "ALERT", episode)
        expect alerts <= copies_sent(since, who, "RESOLVED", episode) <= 1
      }
    }
  })
}

test "if anyone can be reached, somebody is told, and nobody twice or without the resolution" (
  mailboxes: [Mailbox; 4],
  steps: Steps,
) {
  set_time_limit(5m)
  check_that_somebody_is_told(mailboxes, steps)
}
