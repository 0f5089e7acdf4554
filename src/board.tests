import server/scenarios { anonymous, set_peer, wait }
import ./scenes { add_operator, established_tunnel, log_in, report, with_server }

with scenarios

test "the page is told as a disagreement opens, is alerted and closes" {
  with_server(() => {
    admin = log_in("admin")
    north = established_tunnel(admin, "north")
    live = admin.stream("/board/events")
    expect live.read_for(2s).size == 1
    expect admin.get("/").contains("Disagreements: 0 of 1 tunnel")

    _ = report(north.a, "rekeyed", 6)
    expect live.read_for(2s).is_empty()

    _ = report(north.a, "closed", 6)
    expect live.read_for(2s).size == 1
    shown = admin.get("/board")
    expect shown.contains("closed at generation 6") and shown.contains("Due 2027-03-01 09:01")

    set_peer("smtp", :down)
    expect live.read_for(60s).size == 1
    shown_later = admin.get("/board")
    expect shown_later.contains("Alerted") and shown_later.contains("1 email waiting")

    _ = report(north.b, "closed", 5)
    expect live.read_for(2s).size == 1
    expect not admin.get("/board").contains("north")
  })
}

test "the oldest disagreement comes first, and names aren't markup" {
  with_server(() => {
    admin = log_in("admin")
    (newer, older) = (established_tunnel(admin, "<i>newer"), established_tunnel(admin, "older"))
    _ = report(older.a, "closed", 5)
    wait(1s)
    _ = report(newer.a, "closed", 5)
    body = admin.get("/board").body
    expect body.cut_text("older").1 is some(rest) and rest.contains("&lt;i&gt;newer")
  })
}

test "the page shows who is on duty" {
  with_server(() => {
    ann = add_operator(log_in("admin"), "ann")
    live = ann.client.stream("/board/events")
    _ = live.read_for(2s)
    expect ann.client.get("/board").contains("On duty: nobody")
    ann.set_duty(true)
    expect live.read_for(2s).size == 1
    expect ann.client.get("/board").contains("On duty: ann@example.com")
  })
}

test "a stranger or a removed operator gets only the login form, and an end gets nothing" {
  with_server(() => {
    admin = log_in("admin")
    north = established_tunnel(admin, "north")
    _ = report(north.a, "closed", 5)
    ann = add_operator(admin, "ann")
    expect admin.delete("/operators/{ann.id}").status() == 204
    for client in [anonymous(), ann.client] {
      expect client.get("/").contains("Log in") and not client.get("/").contains("north")
    }

    expect north.a.get("/").status() == 401
    for client in [anonymous(), ann.client, north.a] {
      expect client.get("/board").status() == 401
      expect client.stream("/board/events").response.status() == 401
    }
  })
}

type SessionEnd = removal | logout | new_password

test "once a session has ended, its open stream says nothing of a later disagreement" {
  with_server(() => {
    admin = log_in("admin")
    north = established_tunnel(admin, "north")
    ann = add_operator(admin, "ann")
    live = ann.client.stream("/board/events")
    expect live.read_for(2s).size == 1

    change = `{"password":"ann password","new_password":"known only to ann"}`
    ended = match each(SessionEnd.all) {
      :removal => admin.delete("/operators/{ann.id}")
      :logout => ann.client.post("/logout", "")
      :new_password => log_in("ann").post("/password", change)
    }

    expect ended.status() == 204
    _ = report(north.a, "closed", 5)
    expect live.next(1m).end is :truncated
  })
}
