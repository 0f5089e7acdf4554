// What an operator is sent as they come on duty. Times are in seconds from north's disagreement.
import tasks
import server/scenarios { kill, power_loss, set_peer, start, wait }
import ./scenes {
  Person, Scene, add_operator, distinct_emails_to, emails_to, established_tunnel, find_operator,
  news_in, refuse, report, set_limit, with_grace_period,
}
import ./wording

with scenarios

const new_line = "You're getting this because you came on duty while this disagreement was open."

// Cy is off duty too. North's end a is closed and b is established, so its alert is due at 100.
fn with_disagreement(run: fn(Scene)) {
  with_grace_period(100s, () => {
    agreeing = Scene.established()
    _ = add_operator(agreeing.admin, "cy")
    _ = report(agreeing.north.a, "closed", 7)
    scene = agreeing.from_now()
    _ = report(scene.north.b, "established", 7)
    run(scene)
  })
}

fn Scene.when(self, second: Int) -> Text { wording.when(@began + 1s * second) }

// The tunnel of each alert that this operator has been sent, in order of name.
fn Scene.alerts(self, name: Str, has_new_line: Bool) -> List<Text> {
  emails_to(@mail, name)
    .filter(call => call.contains("ALERT") and call.contains(new_line) == has_new_line)
    .map(
      call => call.header("subject")
        .replace("ALERT: the ends of tunnel ", "")
        .replace(" disagree", "")
    )
    .sorted()
}

fn Scene.disagreement(self) -> Text { @admin.get("/tunnels/{@north.id}").json_at("disagreement") }

test "whoever comes on duty is sent the open alert, and then its resolution" {
  with_disagreement(scene => {
    scene.until(150)
    before = scene.disagreement()
    reply = scene.bo.client.put("/operators/{scene.bo.id}/duty", `{"on_duty":true}`)
    expect reply.body == "\{\"id\":\"{scene.bo.id}\",\"email\":\"bo@example.com\",\"on_duty\":true}"
    scene.until(151)
    email = scene.last_email("bo")
    expect email.header("subject") == "ALERT: the ends of tunnel north disagree"
    expect email.contains("have disagreed since {scene.when(0)}")
    expect email.contains("\n{new_line}\n")
    scene.until(2_000)
    expect scene.news("bo") == ["ALERT"] and scene.news("ann") == ["ALERT"]
    expect scene.news("cy") == [] and scene.disagreement() == before

    scene.bo.set_duty(false)
    _ = report(scene.north.b, "closed", 7)
    wait(1s)
    for name in ["ann", "bo"] { expect scene.news(name) == ["ALERT", "RESOLVED"] }
    expect not scene.last_email("bo").contains(new_line)
  })
}

test "the email shows the ends as they are when an admin puts the operator on duty" {
  with_disagreement(scene => {
    scene.until(110)
    _ = report(scene.north.b, "established", 9)
    scene.until(120)
    _ = set_limit(scene.admin, scene.north.id, 10)
    scene.until(150)
    Person { ..scene.bo, client: scene.admin }.set_duty(true)
    scene.until(151)
    email = scene.last_email("bo")
    expect email.contains("have disagreed since {scene.when(0)}")
    expect email.contains("(Oslo): closed at generation 7, silent since {scene.when(130)}")
    expect email.contains("(Bergen): established on generation 9, silent since {scene.when(130)}")
    expect scene.alerts("bo", has_new_line: true) == ["north"] and scene.news("admin") == []
  })
}

test "a disagreement that's within its grace period is alerted as usual, or not at all" {
  with_disagreement(scene => {
    scene.until(50)
    scene.bo.set_duty(true)
    scene.until(90)
    ends_in_time = each(false, true)
    if ends_in_time { _ = report(scene.north.b, "closed", 7) }
    scene.until(99)
    expect scene.mail.outgoing_calls("MAIL").is_empty()
    scene.until(101)
    expect scene.mail.outgoing_calls("MAIL").size == if ends_in_time { 0 } else { 2 }
    for name in ["ann", "bo"] {
      expect ends_in_time or scene.alerts(name, has_new_line: false) == ["north"]
    }
  })
}

test "a disagreement that has ended brings nothing, even while its emails are waiting" {
  with_disagreement(scene => {
    set_peer("smtp", each(:ok, :down))
    scene.until(140)
    _ = report(scene.north.b, "closed", 7)
    scene.until(150)
    scene.bo.set_duty(true)
    set_peer("smtp", :ok)
    scene.until(400)
    expect scene.news("ann") == ["ALERT", "RESOLVED"] and scene.news("bo") == []
  })
}

test "each overdue tunnel has its own email" {
  with_disagreement(scene => {
    south = established_tunnel(scene.admin, "south")
    east = established_tunnel(scene.admin, "east")
    _ = established_tunnel(scene.admin, "west")
    for (second, tunnel) in [(10, south), (80, east)] {
      scene.until(second)
      _ = report(tunnel.a, "closed", 5)
    }

    scene.until(150)
    scene.bo.set_duty(true)
    scene.until(179)
    expect scene.alerts("bo", has_new_line: true) == ["north", "south"]
    expect scene.news("bo").size == 2 and scene.news("ann").size == 2
    scene.until(181)
    expect scene.alerts("bo", has_new_line: false) == ["east"] and scene.news("bo").size == 3
    expect scene.alerts("ann", has_new_line: false) == ["east", "north", "south"]
  })
}

test "the email outlasts an outage, the end of the shift and a crash" {
  with_disagreement(scene => {
    scene.until(120)
    set_peer("smtp", :down)
    scene.until(150)
    scene.bo.set_duty(true)
    expect scene.admin.get("/board").contains("1 email waiting")
    scene.until(160)
    scene.bo.set_duty(false)
    scene.until(200)
    if each(false, true) { power_loss() } else { kill() }
    start([])
    scene.until(300)
    set_peer("smtp", :ok)
    scene.until(400)
    expect scene.alerts("bo", has_new_line: true) == ["north"] and scene.news("bo").size == 1
    expect scene.last_email("bo").contains("as of {scene.when(150)}")
  })
}

test "once that copy is accepted, the alert doesn't fail" {
  with_disagreement(scene => {
    refuse("ann", 550)
    scene.until(400)
    scene.bo.set_duty(true)
    scene.until(1_200)
    board = scene.admin.get("/board")
    expect board.contains("Alerted") and not board.contains("Alert refused")
    expect scene.news("bo") == ["ALERT"] and scene.mail.outgoing_calls("MAIL").size == 1
  })
}

test "if that copy is refused too, the alert fails after its 15 minutes" {
  with_disagreement(scene => {
    for name in ["ann", "bo"] { refuse(name, 550) }
    scene.until(400)
    scene.bo.set_duty(true)
    scene.until(1_290)
    expect scene.mail.outgoing_calls("MAIL").is_empty()
    scene.until(1_450)
    for name in ["cy", "admin"] { expect scene.alerts(name, has_new_line: false) == ["north"] }
  })
}

test "nothing is sent unless the operator goes from off duty to on" {
  with_disagreement(scene => {
    cy = find_operator("cy")
    scene.until(150)
    expect cy.client.put("/operators/{scene.bo.id}/duty", `{"on_duty":true}`).status() == 403
    scene.bo.set_duty(false)
    scene.ann.set_duty(true)
    kill()
    start([])
    scene.until(400)
    expect scene.news("ann") == ["ALERT"] and scene.mail.outgoing_calls("MAIL").size == 1
  })
}

test "nobody who has the alert, or has it waiting, is sent another as they come on duty" {
  with_disagreement(scene => {
    if each(false, true) { scene.ann.set_duty(false) }  // Everyone is then alerted at 100.
    set_peer("smtp", each(:ok, :down))
    scene.until(150)
    for on_duty in [false, true, false, true] {
      for person in [scene.ann, scene.bo] { person.set_duty(on_duty) }
    }

    _ = report(scene.north.b, "closed", 7)
    set_peer("smtp", :ok)
    scene.until(400)
    for name in ["ann", "bo"] { expect scene.news(name) == ["ALERT", "RESOLVED"] }
  })
}

test "an alert that fell due while the server was down goes to both shifts" {
  with_disagreement(scene => {
    kill()
    scene.until(150)
    start([])
    for on_duty in [true, false] { scene.bo.set_duty(on_duty) }
    scene.until(400)
    expect scene.alerts("ann", has_new_line: false) == ["north"] and scene.news("ann").size == 1
    expect scene.alerts("bo", has_new_line: true) == ["north"] and scene.news("bo").size == 1
  })
}

test "an earlier disagreement's dropped emails don't bring a second alert of this one" {
  with_disagreement(scene => {
    refuse("ann", 550)
    wait(each(30m, 70m), jumps: 70)  // The first alert's hour ends after the ends agree, or before.
    for event in ["closed", "established"] { _ = report(scene.north.b, event, 7) }
    wait(40m, jumps: 40)
    set_peer("smtp", :ok)
    wait(5m)
    for on_duty in [false, true] { scene.ann.set_duty(on_duty) }
    wait(1m)
    expect scene.news("ann") == ["RESOLVED", "ALERT"]
  })
}

test "coming on duty twice at once, as the grace period ends, brings one alert" {
  with_disagreement(scene => {
    cy = find_operator("cy")
    wait(scene.began + 100s - each(20ms, 5ms, 0s) - Clock.now())
    people = [scene.bo, Person { ..scene.bo, client: scene.admin }, cy]
    _ = simulate(only: [], () => tasks.map_index(3, i => people[i].set_duty(true)))
    scene.until(400)
    for name in ["ann", "bo", "cy"] { expect scene.news(name) == ["ALERT"] }
  })
}

test "coming on duty as the ends agree brings both emails or neither" {
  with_disagreement(scene => {
    scene.until(150)
    _ = simulate(only: [], () => {
      tasks.all(() => scene.bo.set_duty(true), () => report(scene.north.b, "closed", 7))
    })

    scene.until(400)
    expect scene.news("bo") == ["ALERT", "RESOLVED"] or scene.news("bo") == []
    expect scene.news("ann") == ["ALERT", "RESOLVED"]
  })
}

test "whatever fails as an operator comes on duty, they get one alert and then its resolution" {
  set_time_limit(5m)
  with_disagreement(scene => {
    scene.until(150)
    simulate(() => {
      _ = scene.bo.client.put("/operators/{scene.bo.id}/duty", `{"on_duty":true}`)
      wait(1s)
    })

    scene.bo.set_duty(true)  // The first may have been cut off.
    _ = report(scene.north.b, "closed", 7)
    wait(20m, jumps: 40)
    expect news_in(distinct_emails_to(scene.mail, "bo")) == ["ALERT", "RESOLVED"]
  })
}
