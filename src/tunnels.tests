import server/scenarios { anonymous, power_loss, start }
import ./scenes { add_operator, add_tunnel, established_tunnel, log_in, set_limit, with_server }

with scenarios

test "an admin adds and removes a tunnel, which any operator can see" {
  with_server(() => {
    admin = log_in("admin")
    ann = add_operator(admin, "ann").client
    path = "/tunnels/{add_tunnel(admin, "north")}"
    expect ann.get(path).json_at("a") == `{"site":"Oslo","report":null,"silent_since":null}`
    expect ann.get(path).json_at("disagreement") == "null"
    expect anonymous().get(path).status() == 401

    expect ann.post("/tunnels", `{"name":"x","site_a":"a","site_b":"b"}`).status() == 403
    expect ann.delete(path).status() == 403
    expect admin.delete(path).status() == 204
    expect ann.get(path).status() == 404
  })
}

test "a tunnel's name is its own, and is one visible line" {
  with_server(() => {
    admin = log_in("admin")
    _ = add_tunnel(admin, "north")
    for (name, status) in [("north", 409), (" ", 400), ("x\r\nBcc: eve@example.com", 400)] {
      body = json.object().put("name", name).put("site_a", "a").put("site_b", "b")
      expect admin.post("/tunnels", body.finish()).status() == status
    }
  })
}

test "tunnels are listed a page at a time" {
  with_server(() => {
    admin = log_in("admin")
    for name in ["north", "south", "east"] { _ = add_tunnel(admin, name) }
    first = admin.get("/tunnels?limit=2")
    expect first.int_at("tunnels.size") == 2
    last = admin.get("/tunnels?limit=2&from={first.text_at("next")}")
    expect last.text_at("tunnels.0.name") == "east" and last.json_at("next") == "null"
  })
}

test "a tunnel has no silence limit until an admin sets one, which is kept until it's taken off" {
  with_server(() => {
    admin = log_in("admin")
    id = add_tunnel(admin, "north")
    expect admin.get("/tunnels/{id}").json_at("silence_limit") == "null"
    for seconds in [1, 86_400] {
      set = set_limit(admin, id, seconds)
      expect set.status() == 200 and set.int_at("silence_limit") == seconds
    }

    power_loss()
    start([])
    expect admin.get("/tunnels").int_at("tunnels.0.silence_limit") == 86_400
    for _ in 0..2 {
      removed = admin.delete("/tunnels/{id}/silence_limit")
      expect removed.status() == 200 and removed.json_at("silence_limit") == "null"
    }
  })
}

test "a limit is refused unless it's an admin's, for a known tunnel, and whole seconds up to a day" {
  with_server(() => {
    admin = log_in("admin")
    north = established_tunnel(admin, "north")
    path = "/tunnels/{north.id}/silence_limit"
    _ = set_limit(admin, north.id, 60)
    for seconds in ["0", "86401", "1.5", "-1", "null", `"30"`] {
      expect admin.put(path, `{"seconds":` + seconds + "}").status() == 400
    }

    for (client, status) in [(add_operator(admin, "ann").client, 403), (north.a, 401)] {
      expect set_limit(client, north.id, 30).status() == status
      expect client.delete(path).status() == status
    }

    expect set_limit(admin, "other", 30).status() == 404
    expect admin.delete("/tunnels/other/silence_limit").status() == 404
    expect admin.get("/tunnels/{north.id}").int_at("silence_limit") == 60
  })
}
