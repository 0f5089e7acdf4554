import tasks
import server/scenarios { anonymous, checkpoint, kill, set_peer, start, wait }
import ./scenes {
  Person, add_operator, add_tunnel, established_tunnel, find_operator, key_for, log_in, news_for,
  refuse, report, with_server,
}

with scenarios

test "the admin is added once, and only an operator sees the list" {
  with_server(() => {
    admin = log_in("admin")
    kill()
    start([])
    expect admin.get("/operators").int_at("operators.size") == 1
    expect admin.get("/operators").text_at("operators.0.email") == "admin@example.com"
    expect anonymous().get("/operators").status() == 401

    expect admin.post("/logout", "").status() == 204
    expect admin.get("/operators").status() == 401
  })
}

test "only an admin adds an operator, whose address has to be new and usable" {
  with_server(() => {
    admin = log_in("admin")
    ann = add_operator(admin, "ann")
    add = `{"password":"a long password","email":`
    expect ann.client.post("/operators", add + `"bo@example.com"}`).status() == 403
    expect admin.post("/operators", add + `"ANN@example.com"}`).status() == 409
    expect admin.post("/operators", add + `"bo"}`).status() == 400
    expect admin.post("/operators", add + `"bo%evil.test@example.com"}`).status() == 400
    expect admin.get("/operators").int_at("operators.size") == 2
  })
}

test "an operator sets their own duty, and an admin anyone's" {
  with_server(() => {
    admin = log_in("admin")
    (ann, bo) = (add_operator(admin, "ann"), add_operator(admin, "bo"))
    ann.set_duty(true)
    expect bo.client.put("/operators/{ann.id}/duty", `{"on_duty":false}`).status() == 403
    expect admin.get("/operators").json_at("operators.1.on_duty") == "true"
    expect admin.put("/operators/{ann.id}/duty", `{"on_duty":false}`).status() == 200
    expect admin.get("/operators").json_at("operators.1.on_duty") == "false"
  })
}

test "a removed operator is logged out, and the admin can't be removed" {
  with_server(() => {
    admin = log_in("admin")
    ann = add_operator(admin, "ann")
    admin_id = admin.get("/operators").text_at("operators.0.id")
    expect ann.client.delete("/operators/{admin_id}").status() == 403
    expect admin.delete("/operators/{admin_id}").status() == 403
    expect admin.delete("/operators/{ann.id}").status() == 204
    expect ann.client.get("/operators").status() == 401
    expect admin.get("/operators").int_at("operators.size") == 1
  })
}

test "an operator replaces the password that the admin chose" {
  with_server(() => {
    ann = add_operator(log_in("admin"), "ann")
    change = `{"password":"ann password","new_password":"known only to ann"}`
    expect ann.client.post("/password", change).status() == 204
    login = `{"name":"ann@example.com","password":`
    expect anonymous().post("/login", login + `"ann password"}`).status() == 401
    expect anonymous().post("/login", login + `"known only to ann"}`).status() == 200
  })
}

// ## Replacing an admin

fn start_with_admin(name: Str) {
  start(["ADMIN_EMAIL={name}@example.com", "ADMIN_PASSWORD={name} password"])
}

// Restarts the server with this admin named, and logs them in.
fn add_admin_named(name: Str) -> Person {
  start_with_admin(name)
  find_operator(name)
}

fn Person.remove(self, other: Person) -> Int { @client.delete("/operators/{other.id}").status() }

fn can_log_in(name: Str, password: Str) -> Bool {
  login = json.object().put("name", "{name}@example.com").put("password", password)
  anonymous().post("/login", login.finish()).status() == 200
}

test "the named admin removes the old one for good, and the ends' keys go on working" {
  with_server(() => {
    former = find_operator("admin")
    north = add_tunnel(former.client, "north")
    end = key_for(former.client, north, "a")
    named = add_admin_named("successor")
    live = former.client.stream("/board/events")
    expect live.read_for(2s).size == 1
    expect former.remove(named) == 403 and named.remove(named) == 403
    expect named.remove(former) == 204
    expect former.client.get("/tunnels").status() == 401
    expect former.client.delete("/tunnels/{north}").status() == 401
    expect not can_log_in("admin", "admin password")
    expect report(end, "established", 1).json_at("applied") == "true"
    expect live.next(1m).end is :truncated

    spelling = each("admin", "ADMIN")
    start_with_admin(spelling)
    expect not can_log_in("admin", "{spelling} password")
    _ = add_tunnel(named.client, "south")
    expect named.client.get("/operators").int_at("operators.size") == 1
  })
}

test "whatever the setting names, just that admin can remove another" {
  with_server(() => {
    first = find_operator("admin")
    ann = add_operator(first.client, "ann")
    (second, third) = (add_admin_named("second"), add_admin_named("third"))
    (setting, named) = each(
      ("admin@example.com", first.id),
      ("Second@Example.COM", second.id),
      ("ann@example.com", ""),
      ("", ""),
    )

    start(["ADMIN_EMAIL={setting}", "ADMIN_PASSWORD=another password"])
    expect can_log_in("admin", "admin password") and can_log_in("ann", "ann password")
    for caller in [first, second, third, ann] {
      for target in [first, second, third] {
        if caller.id != named or target.id == named { expect caller.remove(target) == 403 }
      }
    }

    expect third.remove(ann) == 204
    for caller in [first, second] {
      if caller.id == named { expect caller.remove(third) == 204 }
    }
  })
}

test "a removed admin who's added again is an ordinary operator, even if they're named" {
  with_server(() => {
    former = find_operator("admin")
    named = add_admin_named("successor")
    expect named.remove(former) == 204
    again = add_operator(named.client, "admin")
    start_with_admin("admin")
    expect again.remove(named) == 403 and former.remove(named) == 401
  })
}

test "an alert that was waiting only for a removed admin goes to the new one" {
  with_server(() => {
    former = find_operator("admin")
    north = established_tunnel(former.client, "north")
    since = checkpoint()
    refuse("admin", 554)
    _ = report(north.a, "closed", 5)
    wait(each(2m, 30m))  // The second is after the alert has failed.
    expect add_admin_named("successor").remove(former) == 204
    set_peer("smtp", :ok)
    wait(10m)
    expect news_for(since, "successor") == ["ALERT"] and news_for(since, "admin") == []
  })
}

test "admins who remove each other at once leave the named one" {
  with_server(() => {
    former = find_operator("admin")
    named = add_admin_named("successor")
    (removal, answer, own) = simulate(only: [], () => {
      tasks.all(() => named.remove(former), () => former.remove(named), () => named.remove(named))
    })

    expect removal == 204 and (answer == 401 or answer == 403) and own == 403
    expect named.client.get("/operators").int_at("operators.size") == 1
  })
}
