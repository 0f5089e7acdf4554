import tasks
import server/scenarios { TestClient, anonymous, day, move_clock, power_loss, start, wait }
import ./merge { Event }
import ./scenes {
  add_operator, add_tunnel, established_tunnel, heartbeat, key_for, log_in, report, with_server,
}

with scenarios

test "a key reports for its own end of its own tunnel, and the report is kept" {
  with_server(() => {
    admin = log_in("admin")
    (north, south) = (established_tunnel(admin, "north"), established_tunnel(admin, "south"))
    expect report(north.b, "closed", 5).json_at("applied") == "true"
    power_loss()
    start([])

    shown = admin.get("/tunnels/{north.id}")
    expect shown.json_at("a.report") == `{"event":"established","generation":5}`
    expect shown.json_at("b.report") == `{"event":"closed","generation":5}`
    expect shown.is_time_near("disagreement.grace_ends", 60s)
    expect admin.get("/tunnels/{south.id}").text_at("b.report.event") == "established"
  })
}

test "a report with a lower generation is acknowledged, and changes nothing" {
  with_server(() => {
    admin = log_in("admin")
    north = established_tunnel(admin, "north")
    before = admin.get("/tunnels/{north.id}").body
    expect report(north.a, "closed", 4).json_at("applied") == "false"
    expect admin.get("/tunnels/{north.id}").body == before
  })
}

test "of reports that race, each end keeps its highest generation" {
  with_server(() => {
    admin = log_in("admin")
    north = established_tunnel(admin, "north")
    _ = simulate(only: [], () => tasks.map_index(6, i => {
      report(if i % 2 == 0 { north.a } else { north.b }, "established", 6 + i / 2).status()
    }))

    shown = admin.get("/tunnels/{north.id}")
    expect shown.int_at("a.report.generation") == 8 and shown.int_at("b.report.generation") == 8
    expect shown.json_at("disagreement") == "null"
  })
}

test "a report that races with its tunnel's removal is applied or refused" {
  with_server(() => {
    admin = log_in("admin")
    north = established_tunnel(admin, "north")
    (removed, reported) = simulate(only: [], () => {
      tasks.all(() => admin.delete("/tunnels/{north.id}"), () => report(north.a, "closed", 5))
    })

    expect removed.status() == 204 and reported.status() is 200 | 401
    expect admin.get("/tunnels").int_at("tunnels.size") == 0
  })
}

test "a malformed report is refused" {
  with_server(() => {
    north = established_tunnel(log_in("admin"), "north")
    expect report(north.a, "established", -1).status() == 400
    expect report(north.a, "exploded", 6).status() == 400
    expect north.a.post("/reports", `{"event":"closed"}`).status() == 400
    expect north.a.post("/reports", `{"event":"closed","generation":6,"side":"b"}`).status() == 400
  })
}

test "only a key reports, and a key does nothing else" {
  with_server(() => {
    admin = log_in("admin")
    north = established_tunnel(admin, "north")
    for client in [admin, anonymous()] { expect report(client, "closed", 5).status() == 401 }
    expect north.a.get("/tunnels/{north.id}").status() == 401
    expect north.a.post("/tunnels/{north.id}/ends/b/key", "").status() == 401
  })
}

test "a key stops working once it's replaced or revoked, or its tunnel is removed" {
  with_server(() => {
    admin = log_in("admin")
    north = established_tunnel(admin, "north")
    new_a = key_for(admin, north.id, "a")
    expect report(north.a, "closed", 5).status() == 401
    expect report(new_a, "closed", 5).status() == 200

    expect admin.delete("/tunnels/{north.id}/ends/a/key").status() == 204
    expect report(new_a, "closed", 5).status() == 401
    expect report(north.b, "closed", 5).status() == 200

    expect admin.delete("/tunnels/{north.id}").status() == 204
    expect report(north.b, "closed", 5).status() == 401
  })
}

test "a heartbeat is current only if it repeats its own end's last report, and changes none" {
  with_server(() => {
    admin = log_in("admin")
    north = established_tunnel(admin, "north")
    _ = report(north.b, "rekeyed", 6)
    before = admin.get("/tunnels/{north.id}").body

    // One idempotency key for them all makes no difference.
    end = north.a.with_header("idempotency-key", "same")
    for event in Event.all {
      for generation in 4..=6 {
        is_current = event is :established and generation == 5
        expect heartbeat(end, event.name, generation).body == "\{\"current\":{is_current}}"
      }
    }

    expect heartbeat(end, "established", -1).status() == 400
    expect admin.get("/tunnels/{north.id}").body == before

    unreported = key_for(admin, add_tunnel(admin, "south"), "a")
    expect heartbeat(unreported, "closed", 0).json_at("current") == "false"
  })
}

test "only a key that still works sends a heartbeat" {
  with_server(() => {
    admin = log_in("admin")
    north = established_tunnel(admin, "north")
    expect admin.delete("/tunnels/{north.id}/ends/a/key").status() == 204
    for client in [north.a, admin, anonymous()] {
      expect heartbeat(client, "established", 5).status() == 401
    }

    (removed, beat) = simulate(only: [], () => {
      tasks.all(
        () => admin.delete("/tunnels/{north.id}"),
        () => heartbeat(north.b, "established", 5),
      )
    })

    expect removed.status() == 204 and beat.status() is 200 | 401
  })
}

test "of keys that are issued at once, just one works" {
  with_server(() => {
    admin = log_in("admin")
    id = add_tunnel(admin, "north")
    ends = simulate(only: [], () => tasks.map_index(3, _ => key_for(admin, id, "a")))
    expect ends.map(end => report(end, "closed", 5).status()).sorted() == [200, 401, 401]
  })
}

test "only an admin issues a key, and an old session needs the password" {
  with_server(() => {
    admin = log_in("admin")
    id = add_tunnel(admin, "north")
    path = "/tunnels/{id}/ends/a/key"
    expect add_operator(admin, "ann").client.post(path, "").status() == 403
    expect admin.post("/tunnels/{id}/ends/c/key", "").status() == 404
    expect admin.post("/tunnels/other/ends/a/key", "").status() == 404

    wait(day)
    expect admin.post(path, "").status() == 403
    expect admin.post(path, `{"password":"admin password"}`).status() == 201
  })
}

test "a retry doesn't undo a newer report, though the end has a new key" {
  with_server(() => {
    admin = log_in("admin")
    north = established_tunnel(admin, "north")
    _ = report(north.a.with_header("idempotency-key", "first"), "established", 5)
    _ = report(north.a.with_header("idempotency-key", "second"), "closed", 5)

    retry = key_for(admin, north.id, "a").with_header("idempotency-key", "first")
    expect report(retry, "established", 5).status() == 200
    expect admin.get("/tunnels/{north.id}").text_at("a.report.event") == "closed"
  })
}

type ReportNumber = Int where 0 <= it <= 3

type Happening =
  | send(Event)
  | retry(ReportNumber)
  | replace_key
  | revoke_then_issue
  | lose_power
  | set_clock_back

type Happenings = List<Happening> where it.size <= 12

test "whatever happens to an end's key, its state is its newest report" (happenings: Happenings) {
  set_time_limit(5m)
  with_server(() => {
    admin = log_in("admin")
    id = add_tunnel(admin, "north")
    var end = key_for(admin, id, "a"), sent: List<Event> = [:draining, :rekeyed]
    for number, event in sent { send_numbered(end, number, event) }
    for happening in happenings {
      match happening {
        :send(event) => {
          send_numbered(end, sent.size, event)
          sent.push(event)
        }
        :retry(which) => send_numbered(end, which % sent.size, sent[which % sent.size])
        :replace_key | :revoke_then_issue => {
          if happening is :revoke_then_issue {
            expect admin.delete("/tunnels/{id}/ends/a/key").status() == 204
          }

          ended = replace(edit end, key_for(admin, id, "a"))
          expect report(ended, "closed", 5).status() == 401
        }
        :lose_power => {
          power_loss()
          start([])
        }
        :set_clock_back => move_clock(-1m)
      }

      expect admin.get("/tunnels/{id}").text_at("a.report.event") == sent[sent.size - 1].name
    }
  })
}

fn send_numbered(end: TestClient, number: Int, event: Event) {
  expect report(end.with_header("idempotency-key", "{number}"), event.name, 5).status() == 200
}
