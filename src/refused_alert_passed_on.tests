// When a refused alert fails, and is passed on to the other operators.
import server/scenarios { Checkpoint, checkpoint, kill, power_loss, set_peer, start, wait }
import ./scenes {
  Scene, add_operator, distinct_emails_to, established_tunnel, is_refused, last_email_to, log_in,
  news_for, refuse, report, with_server,
}

with scenarios

// Returns at minute 0, which is when the alert is raised.
fn Scene.disagree(self) -> Checkpoint {
  since = checkpoint()
  _ = report(@north.a, "closed", 5)
  wait(1m)
  since
}

fn Scene.agree(self) { _ = report(@north.a, "established", 5) }

fn Scene.wait_unrefused(self, minutes: Int) {
  for _ in 0..minutes {
    wait(1m)
    expect not @is_refused()
  }
}

test "an alert that's refused for 15 minutes goes to the others, and so does its resolution" {
  set_time_limit(5m)
  with_server(() => {
    scene = Scene.established()
    refuse("ann", each(550, 450, 554))
    since = scene.disagree()
    wait(10m)
    if each(false, true) {
      kill()
      start([])
    }

    wait(4m)
    expect since.outgoing_calls("MAIL").is_empty() and not scene.is_refused()
    wait(7m)
    expect not scene.is_refused()
    for name in ["bo", "admin"] { expect news_for(since, name) == ["ALERT"] }
    alert = last_email_to(since, "bo")
    expect alert.header("subject") == "ALERT: the ends of tunnel north disagree"
    expect alert.contains("relay is refusing the first recipients' copies")
    wait(9m)
    scene.agree()
    wait(1m)
    for name in ["bo", "admin"] { expect news_for(since, name) == ["ALERT", "RESOLVED"] }
  })
}

test "an alert that one recipient has had never fails, even if they're then removed" {
  with_server(() => {
    scene = Scene.established()
    scene.bo.set_duty(true)
    refuse("ann", 550)
    since = scene.disagree()
    wait(2s)
    expect news_for(since, "bo") == ["ALERT"]
    if each(false, true) {
      expect scene.admin.delete("/operators/{scene.bo.id}").status() == 204
    }

    scene.wait_unrefused(minutes: 120)
    expect news_for(since, "admin") == []
  })
}

test "an alert is shown as refused until the relay accepts a copy" {
  with_server(() => {
    scene = Scene.established()
    set_peer("smtp", :status(451))
    since = scene.disagree()
    wait(25m)
    expect scene.is_refused() and scene.admin.get("/board").contains("3 emails waiting")
    wait(15m)
    set_peer("smtp", :ok)
    wait(10m)
    expect not scene.is_refused()
    for name in ["ann", "bo", "admin"] { expect news_for(since, name) == ["ALERT"] }
    expect not last_email_to(since, "ann").contains("refusing")
  })
}

test "an outage isn't a refusal" {
  with_server(() => {
    scene = Scene.established()
    set_peer("smtp", :down)
    since = scene.disagree()
    scene.wait_unrefused(minutes: 120)
    set_peer("smtp", :ok)
    scene.wait_unrefused(minutes: 20)
    expect news_for(since, "ann") == ["ALERT"] and since.outgoing_calls("MAIL").size == 1
  })
}

test "an alert with nobody to go to is shown as refused, and goes to the next operator" {
  with_server(() => {
    admin = log_in("admin")
    north = established_tunnel(admin, "north")
    refuse("admin", 550)
    since = checkpoint()
    _ = report(north.a, "closed", 5)
    wait(15m)
    live = admin.stream("/board/events")
    expect live.read_for(2s).size == 1 and not is_refused(admin, north)
    expect live.read_for(3m).size == 1 and is_refused(admin, north)
    live.close()
    wait(2h)
    expect not since.was_logged("dropped an email") and is_refused(admin, north)

    _ = add_operator(admin, "cy")
    wait(1m)
    expect news_for(since, "cy") == ["ALERT"] and not is_refused(admin, north)
    _ = add_operator(admin, "di")
    _ = report(north.b, "closed", 5)
    wait(2m)
    expect news_for(since, "cy") == ["ALERT", "RESOLVED"] and news_for(since, "di") == []
  })
}

test "nothing is passed on after the disagreement, and a copy behind a refused email is refused" {
  with_server(() => {
    scene = Scene.established()
    refuse("ann", 554)
    since = scene.disagree()
    wait(5m)
    scene.agree()
    wait(34m)
    _ = scene.disagree()
    wait(14m)  // The refusals before minute 40 weren't of this alert.
    expect since.outgoing_calls("MAIL").is_empty()
    wait(11m)
    for name in ["bo", "admin"] {
      expect news_for(since, name) == ["ALERT"]
      expect last_email_to(since, name).contains("disagreed since 2027-03-01 09:40")
    }
  })
}

test "the time behind a refused email still counts once that email is dropped" {
  with_server(() => {
    scene = Scene.established()
    refuse("ann", 550)
    _ = scene.disagree()
    scene.agree()
    wait(49m)
    since = scene.disagree()
    wait(17m)
    expect since.was_logged("dropped an email") and news_for(since, "bo") == ["ALERT"]
  })
}

// ## The harms, whichever addresses are bad and whatever else happens

type Who = admin | ann | bo | cy

table Mailbox | refusal: Int? {
  open        | none
  full        | 450
  closed      | 550
  filtered    | 554
}

type Happening =
  | nothing
  | ann_goes_off_duty
  | bo_goes_on_duty
  | ann_comes_back
  | ann_leaves
  | bo_leaves
  | cy_joins
  | disagree_anew
  | outage
  | lose_power

table Pause    | length: Duration {
  brief        | 2m
  long         | 20m
  over_an_hour | 70m
}

data Step { happening: Happening, pause: Pause }
type Steps = List<Step> where it.size <= 5

fn refuse_bad_addresses(mailboxes: [Mailbox; 4]) {
  set_peer("smtp", :ok, optional: true)
  for who in Who.all {
    if mailboxes[Int(who)].refusal is some(code) { refuse(who.name, code) }
  }
}

// Each disagreement has a generation of its own.
fn copies_sent(since: Checkpoint, who: Who, news: Str, generation: Int) -> Int {
  distinct_emails_to(since, who.name).count(email => {
    email.header("subject").starts_with(news) and email.contains("generation {generation}\nEnd B")
  })
}

fn check_that_somebody_is_told(mailboxes: [Mailbox; 4], steps: [Step]) {
  with_server(() => {
    scene = Scene.established()
    refuse_bad_addresses(mailboxes)
    since = scene.disagree()
    var operators: List<Who> = [:admin, :ann, :bo], generation = 5
    for step in steps {
      match step.happening {
        :nothing => {}
        :ann_goes_off_duty => if operators.has(:ann) { scene.ann.set_duty(false) }
        :bo_goes_on_duty => if operators.has(:bo) { scene.bo.set_duty(true) }
        :ann_comes_back => if operators.has(:ann) {
          for on_duty in [false, true] { scene.ann.set_duty(on_duty) }
        }
        :ann_leaves | :bo_leaves => {
          (who, id) = if step.happening is :ann_leaves {
            (Who.ann, scene.ann.id)
          } else {
            (Who.bo, scene.bo.id)
          }

          _ = scene.admin.delete("/operators/{id}")
          operators.retain(it => it != who)
        }
        :cy_joins => if not operators.has(:cy) {
          _ = add_operator(scene.admin, "cy")
          operators.push(:cy)
        }
        :disagree_anew => {
          _ = report(scene.north.a, "established", generation)
          generation += 1
          _ = report(scene.north.b, "established", generation)
          _ = report(scene.north.a, "closed", generation)
        }
        :outage => set_peer("smtp", :down, optional: true)
        :lose_power => {
          power_loss()
          start([])
        }
      }

      wait(step.pause.length)
      refuse_bad_addresses(mailboxes)
    }

    wait(25m)
    reachable = operators.filter(who => mailboxes[Int(who)] is :open)
    is_told = Who.all.any(who => copies_sent(since, who, "ALERT", generation) > 0)
    expect is_told or reachable.is_empty()

    _ = report(scene.north.a, "established", generation)
    wait(2m)
    for who in reachable {
      for episode in 5..=generation {
        alerts = copies_sent(since, who, "ALERT", episode)
        expect alerts <= copies_sent(since, who, "RESOLVED", episode) <= 1
      }
    }
  })
}

test "if anyone can be reached, somebody is told, and nobody twice or without the resolution" (
  mailboxes: [Mailbox; 4],
  steps: Steps,
) {
  set_time_limit(5m)
  check_that_somebody_is_told(mailboxes, steps)
}

test "whatever fails as an alert is passed on, the others get it once, and then its resolution" {
  set_time_limit(5m)
  with_server(() => {
    scene = Scene.established()
    refuse("ann", 550)
    since = scene.disagree()
    wait(14m + 50s, jumps: 15)
    simulate(() => wait(80s))
    wait(10m, jumps: 20)
    scene.agree()
    wait(2m)
    for who in [Who.bo, Who.admin] {
      for news in ["ALERT", "RESOLVED"] { expect copies_sent(since, who, news, 5) == 1 }
    }
  })
}
