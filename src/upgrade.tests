// Data that only an earlier release could have written.
import settings
import server/rules
import server/saved_state
import server/scenarios { mail_relay_address, power_loss, set_peer, start, wait }
import ./main as this_release
import ./outbox
import ./scenes { Scene, refuse, report }
import ./state { database }
import ./watch { Grace }

with scenarios

// Each start first drops the alerts that are waiting, as an earlier release did after an hour.
fn main() -> u8 {
  with settings.Given = settings.give(Grace { period: 1m }) {
    with saved_state.Store = database.open(this_release.store_options) {
      database.change(rules.no_caller(), (state, tx) => {
        for (operator_id, tunnel_id, _) in state.outbox.keys_in(:all) {
          outbox.remove_for(edit state, edit tx, operator_id)
          dropped = state.legacy_drops.get(tunnel_id) else []
          state.legacy_drops.put(tunnel_id, dropped + [operator_id])
        }
      })

      database.close()
    }
  }

  this_release.main()
}

test "a copy that an earlier release dropped is replaced as its operator comes on duty, and only once" {
  variables = scenes.settings_for(1m, mail_relay_address("smtp"))
  scenarios.run(main, settings: variables, () => {
    scene = Scene.broken()
    for name in each(["ann"], ["ann", "bo", "admin"]) { refuse(name, 550) }
    wait(90m, jumps: 90)
    power_loss()
    start([])
    set_peer("smtp", :ok)
    scene.ann.set_duty(true)
    wait(2m)
    expect scene.news("ann") == []
    for on_duty in [false, true, false, true] {
      scene.ann.set_duty(on_duty)
      wait(1s)
    }

    expect scene.news("ann") == ["ALERT"] and not scene.is_refused()
    expect scene.last_email("ann").contains("you came on duty")
    _ = report(scene.north.b, "established", 1)
    wait(1s)
    expect scene.news("ann") == ["ALERT", "RESOLVED"]
  })
}
