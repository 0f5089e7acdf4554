// What operators and monitors see while reports can't be saved.
import tasks
import server/scenarios {
  DiskFault, TestClient, anonymous, checkpoint, kill, main_host, program_is_running, set_disk_fault,
  start, stored_rows, wait,
}
import ./scenes { Scene, broken_tunnel, established_tunnel, heartbeat, log_in, report, with_server }

with scenarios

const warning = "Reports can't be saved. What you see may be out of date."
const all_clear = "No tunnel's ends disagree."

// The page, its refresh and /healthz have to say the same.
fn is_warning(viewer: TestClient) -> Bool {
  health = anonymous().get("/healthz")
  is_unwell = health.status() == 503
  expect if is_unwell { not health.contains("north") } else { health.body == "ok" }
  for path in ["/", "/board"] {
    page = viewer.get(path)
    expect page.contains(warning) == is_unwell
    expect page.contains(all_clear) == (not is_unwell and not page.contains("<table>"))
  }

  is_unwell
}

test "the page and /healthz warn from when a report can't be saved until there's room" {
  with_server(() => {
    scene = Scene.established(generation: 7)
    (ann, north) = (scene.ann.client, scene.north)
    live = ann.stream("/board/events")
    expect live.read_for(2s).size == 1 and not is_warning(ann)

    set_disk_fault(:full)
    expect report(north.a, "closed", 7).status() == 507
    expect live.read_for(1m).size == 1 and is_warning(ann)
    expect live.read_for(10m).is_empty() and is_warning(ann)

    set_disk_fault(:ok)
    expect live.read_for(1m).size == 1 and not is_warning(ann)
    expect report(north.a, "closed", 7).status() == 200
    expect ann.get("/board").contains("north")
  })
}

test "the page keeps its rows while it warns of a disk that fails" {
  with_server(() => {
    admin = log_in("admin")
    north = broken_tunnel(admin, "north")
    set_disk_fault(:error)
    expect report(north.b, "established", 1).status() >= 500
    wait(1m)
    expect is_warning(admin) and admin.get("/board").contains("<th>north</th>")
  })
}

test "a server that starts on a full disk warns at once, and until there's room" {
  with_server(() => {
    admin = log_in("admin")
    _ = established_tunnel(admin, "north")
    kill()
    set_disk_fault(:full)
    start([])
    expect is_warning(admin)
    wait(10m)
    expect is_warning(admin)
    set_disk_fault(:ok)
    wait(1m)
    expect not is_warning(admin) and stored_rows("trials").is_empty()
  })
}

test "a report that's refused for any other reason brings no warning" {
  with_server(() => {
    admin = log_in("admin")
    north = established_tunnel(admin, "north")
    with_one_key = north.a.with_header("idempotency-key", "the-same-key-for-two-reports")
    expect report(with_one_key, "rekeyed", 6).status() == 200

    expect report(with_one_key, "closed", 6).status() == 409
    expect report(anonymous().with_header("authorization", "Bearer wrong"), "closed", 6).status()
      == 401
    expect report(north.a, "exploded", 6).status() == 400
    expect report(north.a, "closed", 4).json_at("applied") == "false"
    for pause in [0s, 1s, 1m] {
      wait(pause)
      expect not is_warning(admin)
    }
  })
}

type Happening =
  | disk_fills
  | disk_fails
  | disk_mends
  | new_report
  | lower_report
  | heartbeat
  | restart

data Step { happening: Happening, then_pauses: Bool }
type Steps = List<Step> where it.size <= 10

fn check_warnings(steps: [Step]) {
  with_server(() => {
    admin = log_in("admin")
    north = established_tunnel(admin, "north")
    var fault: DiskFault = :ok, has_turned_away = false
    for number, step in steps {
      match step.happening {
        :disk_fills => fault = :full
        :disk_fails => fault = :error
        :disk_mends => fault = :ok
        :new_report => {
          end = north.a.with_header("idempotency-key", "the-key-of-report-number-{number}")
          if report(end, "rekeyed", 6).status() != 200 { has_turned_away = true }
        }
        :lower_report => _ = report(north.a, "closed", 4)
        :heartbeat => _ = heartbeat(north.b, "established", 5)
        :restart => {
          kill()
          since = checkpoint()
          start([])

          // It exits if the store can't repair a write that failed, and so doesn't look well.
          if not program_is_running() {
            expect fault is not :ok and since.exit_codes() == [1]
            return
          }
        }
      }

      set_disk_fault(fault, optional: true)
      wait(if step.then_pauses { 1m } else { 1s })
      if fault is :ok {
        has_turned_away = false
        expect not step.then_pauses or not is_warning(admin)
      } else {
        expect not has_turned_away or is_warning(admin)
      }
    }
  })
}

test "once a report is turned away, the warning lasts just as long as saving fails" (steps: Steps) {
  set_time_limit(5m)
  opening: [Happening] = [:disk_fills, :new_report]
  check_warnings(opening.map(happening => Step { happening, then_pauses: false }) + steps)
}

type Room = Int where 0 <= it <= 50_000

test "a disk with a little room, but not enough for the report, doesn't end the warning" (
  room: Room,
) {
  set_time_limit(5m)
  with_server(() => {
    admin = log_in("admin")
    north = established_tunnel(admin, "north")
    main_host().edit_disk(disk => { disk.free_bytes = room })
    var generation = 6
    while report(north.a, "established", generation).status() == 200 { generation += 1 }
    wait(1m)
    expect is_warning(admin) or report(north.a, "established", generation).status() == 200
  })
}

test "ends that are turned away together, around a trial on a slow disk, leave the warning on" {
  set_time_limit(5m)
  with_server(() => {
    admin = log_in("admin")
    north = established_tunnel(admin, "north")
    set_disk_fault(:full)
    expect report(north.a, "closed", 5).status() == 507
    set_disk_fault(:slow(1s), optional: true)
    wait(1s * each(24..29))
    set_disk_fault(:full)
    replies =
      simulate(only: [], () => tasks.map([north.a, north.b], end => report(end, "closed", 5)))
    expect replies.all(reply => reply.status() == 507)
    for pause in [1s, 1m] {
      wait(pause)
      expect is_warning(admin)
    }
  })
}
