// What an operator is sent as they come on duty. Times are in seconds from north's disagreement.
import tasks
import server/scenarios {
  Checkpoint, Reply, TestClient, checkpoint, kill, power_loss, set_peer, start, wait,
}
import ./scenes {
  Ends, Person, add_operator, distinct_emails_to, emails_to, established_tunnel, last_email_to,
  log_in, news_for, news_in, refuse, report, set_limit, with_grace_period,
}
import ./wording

with scenarios

const new_line = "You're getting this because you came on duty while this disagreement was open."

data Shift {
  admin: TestClient,
  ann: Person,
  bo: Person,
  cy: Person,
  north: Ends,
  began: Moment,
  mail: Checkpoint,
}

// Ann alone is on duty. North's end a is closed and b is established, so its alert is due at 100.
fn with_disagreement(run: fn(Shift)) {
  with_grace_period(100s, () => {
    admin = log_in("admin")
    (ann, bo, cy) =
      (add_operator(admin, "ann"), add_operator(admin, "bo"), add_operator(admin, "cy"))
    ann.set_duty(true)
    north = established_tunnel(admin, "north")
    _ = report(north.a, "closed", 7)
    began = Clock.now()
    _ = report(north.b, "established", 7)
    run(Shift { admin, ann, bo, cy, north, began, mail: checkpoint() })
  })
}

fn Shift.until(self, second: Int) { wait(@began + 1s * second - Clock.now()) }

fn Shift.when(self, second: Int) -> Text { wording.when(@began + 1s * second) }

fn Shift.news(self, name: Str) -> List<Text> { news_for(@mail, name) }

fn Shift.last_email(self, name: Str) -> Reply { last_email_to(@mail, name) }

// The tunnel of each alert that this operator has been sent, in order of name.
fn Shift.alerts(self, name: Str, has_new_line: Bool) -> List<Text> {
  emails_to(@mail, name)
    .filter(call => call.contains("ALERT") and call.contains(new_line) == has_new_line)
    .map(
      call => call.header("subject")
        .replace("ALERT: the ends of tunnel ", "")
        .replace(" disagree", "")
    )
    .sorted()
}

fn Shift.disagreement(self) -> Text { @admin.get("/tunnels/{@north.id}").json_at("disagreement") }

test "whoever comes on duty is sent the open alert, and then its resolution" {
  with_disagreement(shift => {
    shift.until(150)
    before = shift.disagreement()
    reply = shift.bo.client.put("/operators/{shift.bo.id}/duty", `{"on_duty":true}`)
    expect reply.body == "\{\"id\":\"{shift.bo.id}\",\"email\":\"bo@example.com\",\"on_duty\":true}"
    shift.until(151)
    email = shift.last_email("bo")
    expect email.header("subject") == "ALERT: the ends of tunnel north disagree"
    expect email.contains("have disagreed since {shift.when(0)}")
    expect email.contains("\n{new_line}\n")
    shift.until(2_000)
    expect shift.news("bo") == ["ALERT"] and shift.news("ann") == ["ALERT"]
    expect shift.news("cy") == [] and shift.disagreement() == before

    shift.bo.set_duty(false)
    _ = report(shift.north.b, "closed", 7)
    wait(1s)
    for name in ["ann", "bo"] { expect shift.news(name) == ["ALERT", "RESOLVED"] }
    expect not shift.last_email("bo").contains(new_line)
  })
}

test "the email shows the ends as they are when an admin puts the operator on duty" {
  with_disagreement(shift => {
    shift.until(110)
    _ = report(shift.north.b, "established", 9)
    shift.until(120)
    _ = set_limit(shift.admin, shift.north.id, 10)
    shift.until(150)
    Person { ..shift.bo, client: shift.admin }.set_duty(true)
    shift.until(151)
    email = shift.last_email("bo")
    expect email.contains("have disagreed since {shift.when(0)}")
    expect email.contains("(Oslo): closed at generation 7, silent since {shift.when(130)}")
    expect email.contains("(Bergen): established on generation 9, silent since {shift.when(130)}")
    expect shift.alerts("bo", has_new_line: true) == ["north"] and shift.news("admin") == []
  })
}

test "a disagreement that's within its grace period is alerted as usual, or not at all" {
  with_disagreement(shift => {
    shift.until(50)
    shift.bo.set_duty(true)
    shift.until(90)
    ends_in_time = each(false, true)
    if ends_in_time { _ = report(shift.north.b, "closed", 7) }
    shift.until(99)
    expect shift.mail.outgoing_calls("MAIL").is_empty()
    shift.until(101)
    expect shift.mail.outgoing_calls("MAIL").size == if ends_in_time { 0 } else { 2 }
    for name in ["ann", "bo"] {
      expect ends_in_time or shift.alerts(name, has_new_line: false) == ["north"]
    }
  })
}

test "a disagreement that has ended brings nothing, even while its emails are waiting" {
  with_disagreement(shift => {
    set_peer("smtp", each(:ok, :down))
    shift.until(140)
    _ = report(shift.north.b, "closed", 7)
    shift.until(150)
    shift.bo.set_duty(true)
    set_peer("smtp", :ok)
    shift.until(400)
    expect shift.news("ann") == ["ALERT", "RESOLVED"] and shift.news("bo") == []
  })
}

test "each overdue tunnel has its own email" {
  with_disagreement(shift => {
    south = established_tunnel(shift.admin, "south")
    east = established_tunnel(shift.admin, "east")
    _ = established_tunnel(shift.admin, "west")
    for (second, tunnel) in [(10, south), (80, east)] {
      shift.until(second)
      _ = report(tunnel.a, "closed", 5)
    }

    shift.until(150)
    shift.bo.set_duty(true)
    shift.until(179)
    expect shift.alerts("bo", has_new_line: true) == ["north", "south"]
    expect shift.news("bo").size == 2 and shift.news("ann").size == 2
    shift.until(181)
    expect shift.alerts("bo", has_new_line: false) == ["east"] and shift.news("bo").size == 3
    expect shift.alerts("ann", has_new_line: false) == ["east", "north", "south"]
  })
}

test "the email outlasts an outage, the end of the shift and a crash" {
  with_disagreement(shift => {
    shift.until(120)
    set_peer("smtp", :down)
    shift.until(150)
    shift.bo.set_duty(true)
    expect shift.admin.get("/board").contains("1 email waiting")
    shift.until(160)
    shift.bo.set_duty(false)
    shift.until(200)
    if each(false, true) { power_loss() } else { kill() }
    start([])
    shift.until(300)
    set_peer("smtp", :ok)
    shift.until(400)
    expect shift.alerts("bo", has_new_line: true) == ["north"] and shift.news("bo").size == 1
    expect shift.last_email("bo").contains("as of {shift.when(150)}")
  })
}

test "once that copy is accepted, the alert doesn't fail" {
  with_disagreement(shift => {
    refuse("ann", 550)
    shift.until(400)
    shift.bo.set_duty(true)
    shift.until(1_200)
    board = shift.admin.get("/board")
    expect board.contains("Alerted") and not board.contains("Alert refused")
    expect shift.news("bo") == ["ALERT"] and shift.mail.outgoing_calls("MAIL").size == 1
  })
}

test "if that copy is refused too, the alert fails after its 15 minutes" {
  with_disagreement(shift => {
    for name in ["ann", "bo"] { refuse(name, 550) }
    shift.until(400)
    shift.bo.set_duty(true)
    shift.until(1_290)
    expect shift.mail.outgoing_calls("MAIL").is_empty()
    shift.until(1_450)
    for name in ["cy", "admin"] { expect shift.alerts(name, has_new_line: false) == ["north"] }
  })
}

test "nothing is sent unless the operator goes from off duty to on" {
  with_disagreement(shift => {
    shift.until(150)
    expect shift.cy.client.put("/operators/{shift.bo.id}/duty", `{"on_duty":true}`).status() == 403
    shift.bo.set_duty(false)
    shift.ann.set_duty(true)
    kill()
    start([])
    shift.until(400)
    expect shift.news("ann") == ["ALERT"] and shift.mail.outgoing_calls("MAIL").size == 1
  })
}

test "nobody who has the alert, or has it waiting, is sent another as they come on duty" {
  with_disagreement(shift => {
    if each(false, true) { shift.ann.set_duty(false) }  // Everyone is then alerted at 100.
    set_peer("smtp", each(:ok, :down))
    shift.until(150)
    for on_duty in [false, true, false, true] {
      for person in [shift.ann, shift.bo] { person.set_duty(on_duty) }
    }

    _ = report(shift.north.b, "closed", 7)
    set_peer("smtp", :ok)
    shift.until(400)
    for name in ["ann", "bo"] { expect shift.news(name) == ["ALERT", "RESOLVED"] }
  })
}

test "an alert that fell due while the server was down goes to both shifts" {
  with_disagreement(shift => {
    kill()
    shift.until(150)
    start([])
    for on_duty in [true, false] { shift.bo.set_duty(on_duty) }
    shift.until(400)
    expect shift.alerts("ann", has_new_line: false) == ["north"] and shift.news("ann").size == 1
    expect shift.alerts("bo", has_new_line: true) == ["north"] and shift.news("bo").size == 1
  })
}

test "an earlier disagreement's dropped emails don't bring a second alert of this one" {
  with_disagreement(shift => {
    refuse("ann", 550)
    wait(each(30m, 70m), jumps: 70)  // The first alert's hour ends after the ends agree, or before.
    for event in ["closed", "established"] { _ = report(shift.north.b, event, 7) }
    wait(40m, jumps: 40)
    set_peer("smtp", :ok)
    wait(5m)
    for on_duty in [false, true] { shift.ann.set_duty(on_duty) }
    wait(1m)
    expect shift.news("ann") == ["RESOLVED", "ALERT"]
  })
}

test "coming on duty twice at once, as the grace period ends, brings one alert" {
  with_disagreement(shift => {
    wait(shift.began + 100s - each(20ms, 5ms, 0s) - Clock.now())
    people = [shift.bo, Person { ..shift.bo, client: shift.admin }, shift.cy]
    _ = simulate(only: [], () => tasks.map_index(3, i => people[i].set_duty(true)))
    shift.until(400)
    for name in ["ann", "bo", "cy"] { expect shift.news(name) == ["ALERT"] }
  })
}

test "coming on duty as the ends agree brings both emails or neither" {
  with_disagreement(shift => {
    shift.until(150)
    _ = simulate(only: [], () => {
      tasks.all(() => shift.bo.set_duty(true), () => report(shift.north.b, "closed", 7))
    })

    shift.until(400)
    expect shift.news("bo") == ["ALERT", "RESOLVED"] or shift.news("bo") == []
    expect shift.news("ann") == ["ALERT", "RESOLVED"]
  })
}

test "whatever fails as an operator comes on duty, they get one alert and then its resolution" {
  set_time_limit(5m)
  with_disagreement(shift => {
    shift.until(150)
    simulate(() => {
      _ = shift.bo.client.put("/operators/{shift.bo.id}/duty", `{"on_duty":true}`)
      wait(1s)
    })

    shift.bo.set_duty(true)  // The first may have been cut off.
    _ = report(shift.north.b, "closed", 7)
    wait(20m, jumps: 40)
    expect news_in(distinct_emails_to(shift.mail, "bo")) == ["ALERT", "RESOLVED"]
  })
}
