// These tests find each route by themselves, including any that's added later.
import json
import server/access_test { Customer }
import server/request_search
import server/scenarios
import ./scenes { add_operator, established_tunnel, log_in, report, with_server }

// To these tests, a customer is one tunnel's two ends, and the operators are staff.
fn set_up_tunnel(name: Str) -> Customer {
  admin = log_in("admin")
  (operator, spare) = (add_operator(admin, name), add_operator(admin, "{name}-spare"))
  operator.set_duty(true)
  ends = established_tunnel(admin, name)
  _ = report(ends.a, "closed", 5)
  change = json.object().put("password", "{name} password").put("new_password", "{name} passphrase")
  on_duty = operator.client.with_login(operator.client.post("/password", change.finish()))
  Customer {
    people: [ends.a, ends.b],
    staff: [admin, on_duty],
    staff_only: ["/tunnels/*", "/operators/*", "/board/*", "/password", "/logout"],
    refused: [(on_duty, "POST DELETE /tunnels/*"), (on_duty, "POST DELETE /operators/*")],
    leavers: [(spare.client, admin.new_request("DELETE", "/operators/{spare.id}", ""))],
  }
}

test "no route lets an end see or change another tunnel" with scenarios {
  set_time_limit(5m)

  // An end's key gets 401 from the page, so board.tests covers who sees it.
  access_test.run(with_server, set_up_tunnel, [
    :untested("GET /"),
    :shared("GET /board.css"),
    :shared("GET /board.js"),
  ])
}

test "no sequence of requests breaks a rule" (seed: request_search.Seed) with scenarios {
  set_time_limit(5m)
  request_search.run(with_server, seed, set_up_tunnel)
}
