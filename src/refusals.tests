import ./state { Email, Operator, Tunnel }

test "refusals that an earlier release counted go toward an alert's failure" {
  var state = State {}
  (slot, now) = (Slot { operator_id: "ann", tunnel_id: "t", email_id: "1" }, Moment.epoch())
  tunnel = Tunnel { name: "north", site_a: "Oslo", site_b: "Bergen" }
  state.operators.put("ann", Operator { email: "ann@example.com" })
  state.alerted.put("t", ["ann"])
  state.outbox.put(slot.key(), Email { news: :alert, at: now, since: now, tunnel })
  state.refusals.put(slot.key(), Refusals { last_at: now, in_all: 59m, outright: 59m })
  count(edit state, now + 1m, slot, :outright)
  expect fate(state, slot, :outright) is :keep and state.is_alert_refused("t")
}
