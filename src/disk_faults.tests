// What operators and monitors see while reports can't be saved.
import server/scenarios { TestClient, anonymous, set_disk_fault, wait }
import ./scenes { broken_tunnel, established_tunnel, log_in, only_ann_on_duty, report, with_server }

with scenarios

const warning = "Reports can't be saved. What you see may be out of date."
const all_clear = "No tunnel's ends disagree."

// The page, its refresh and /healthz have to say the same.
fn is_warning(viewer: TestClient) -> Bool {
  health = anonymous().get("/healthz")
  is_unwell = health.status() == 503
  expect if is_unwell { not health.contains("north") } else { health.body == "ok" }
  for path in ["/", "/board"] {
    page = viewer.get(path)
    expect page.contains(warning) == is_unwell
    expect page.contains(all_clear) == (not is_unwell and not page.contains("<table>"))
  }

  is_unwell
}

test "the page and /healthz warn from when a report can't be saved until there's room" {
  with_server(() => {
    roster = only_ann_on_duty()
    (ann, north) = (roster.ann.client, established_tunnel(roster.admin, "north"))
    for end in [north.a, north.b] { _ = report(end, "established", 7) }
    live = ann.stream("/board/events")
    expect live.read_for(2s).size == 1 and not is_warning(ann)

    set_disk_fault(:full)
    expect report(north.a, "closed", 7).status() == 507
    expect live.read_for(1m).size == 1 and is_warning(ann)
    expect live.read_for(10m).is_empty() and is_warning(ann)

    set_disk_fault(:ok)
    expect live.read_for(1m).size == 1 and not is_warning(ann)
    expect report(north.a, "closed", 7).status() == 200
    expect ann.get("/board").contains("north")
  })
}

test "the page keeps its rows while it warns of a disk that fails" {
  with_server(() => {
    admin = log_in("admin")
    north = broken_tunnel(admin, "north")
    set_disk_fault(:error)
    expect report(north.b, "established", 1).status() >= 500
    wait(1m)
    expect is_warning(admin) and admin.get("/board").contains("<th>north</th>")
  })
}

test "a report that's refused for any other reason brings no warning" {
  with_server(() => {
    admin = log_in("admin")
    north = established_tunnel(admin, "north")
    with_one_key = north.a.with_header("idempotency-key", "the-same-key-for-two-reports")
    expect report(with_one_key, "rekeyed", 6).status() == 200

    expect report(with_one_key, "closed", 6).status() == 409
    expect report(anonymous().with_header("authorization", "Bearer wrong"), "closed", 6).status()
      == 401
    expect report(north.a, "exploded", 6).status() == 400
    expect report(north.a, "closed", 4).json_at("applied") == "false"
    for pause in [0s, 1s, 1m] {
      wait(pause)
      expect not is_warning(admin)
    }
  })
}
