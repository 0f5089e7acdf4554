// These tests find each route by themselves, including any that's added later.
import json
import server/access_test { Customer }
import server/request_search
import server/scenarios { anonymous, wait }
import server/two_worlds
import ./scenes {
  add_operator, established_tunnel, heartbeat, log_in, report, set_limit, with_server,
}

// To these tests, a customer is one tunnel's two ends, and the operators are staff. A stranger is
// listed with the ends because `GET /` refuses a key, and a route that works for nobody is skipped.
fn set_up_tunnel(name: Str) -> Customer {
  admin = log_in("admin")
  (operator, spare) = (add_operator(admin, name), add_operator(admin, "{name}-spare"))
  operator.set_duty(true)
  ends = established_tunnel(admin, name)
  _ = set_limit(admin, ends.id, 1)
  wait(2s)
  _ = set_limit(admin, ends.id, 3_600)
  _ = heartbeat(ends.b, "established", 5)
  _ = report(ends.a, "closed", 5)
  change = json.object().put("password", "{name} password").put("new_password", "{name} passphrase")
  on_duty = operator.client.with_login(operator.client.post("/password", change.finish()))
  Customer {
    people: [ends.a, ends.b, anonymous()],
    staff: [admin, on_duty],
    staff_only: ["/tunnels/*", "/operators/*", "/board/*", "/password", "/logout"],
    refused: [(on_duty, "POST PUT DELETE /tunnels/*"), (on_duty, "POST DELETE /operators/*")],
    leavers: [(spare.client, admin.new_request("DELETE", "/operators/{spare.id}", ""))],
  }
}

test "no route lets an end see or change another tunnel" with scenarios {
  set_time_limit(5m)

  access_test.run(with_server, set_up_tunnel, [:shared("GET /board.css"), :shared("GET /board.js")])
}

test "no sequence of requests breaks a rule" (seed: request_search.Seed) with scenarios {
  set_time_limit(5m)
  request_search.run(with_server, seed, set_up_tunnel)
}

test "only operators can tell that a tunnel disagrees, and not even its other end can"
    with scenarios {
  set_time_limit(5m)
  two_worlds.run(with_server, worlds => {
    admin = log_in("admin")
    (north, south) = (established_tunnel(admin, "north"), established_tunnel(admin, "south"))
    removed = add_operator(admin, "ann")
    expect admin.delete("/operators/{removed.id}").status() == 204
    _ = worlds.secretly(
      owner: admin,
      outsiders: [anonymous(), removed.client, north.b, south.a],
      () => report(north.a, "established", 9),
    )

    for generation in [4, 5, 9] {
      _ = heartbeat(north.b, "established", generation)
      _ = report(north.b, "draining", generation)
    }
  })
}
