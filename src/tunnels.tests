import server/scenarios { anonymous }
import ./scenes { add_operator, add_tunnel, log_in, with_server }

with scenarios

test "an admin adds and removes a tunnel, which any operator can see" {
  with_server(() => {
    admin = log_in("admin")
    ann = add_operator(admin, "ann").client
    path = "/tunnels/{add_tunnel(admin, "north")}"
    expect ann.get(path).json_at("a") == `{"site":"Oslo","report":null}`
    expect ann.get(path).json_at("disagreement") == "null"
    expect anonymous().get(path).status() == 401

    expect ann.post("/tunnels", `{"name":"x","site_a":"a","site_b":"b"}`).status() == 403
    expect ann.delete(path).status() == 403
    expect admin.delete(path).status() == 204
    expect ann.get(path).status() == 404
  })
}

test "a tunnel's name is its own, and is one visible line" {
  with_server(() => {
    admin = log_in("admin")
    _ = add_tunnel(admin, "north")
    for (name, status) in [("north", 409), (" ", 400), ("x\r\nBcc: eve@example.com", 400)] {
      body = json.object().put("name", name).put("site_a", "a").put("site_b", "b")
      expect admin.post("/tunnels", body.finish()).status() == status
    }
  })
}

test "tunnels are listed a page at a time" {
  with_server(() => {
    admin = log_in("admin")
    for name in ["north", "south", "east"] { _ = add_tunnel(admin, name) }
    first = admin.get("/tunnels?limit=2")
    expect first.int_at("tunnels.size") == 2
    last = admin.get("/tunnels?limit=2&from={first.text_at("next")}")
    expect last.text_at("tunnels.0.name") == "east" and last.json_at("next") == "null"
  })
}
