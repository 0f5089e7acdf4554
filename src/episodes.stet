// The changes that open and end a stored tunnel's disagreements.
import server/saved_state { Tx }
import ./merge { Report }
import ./state { State }
import ./watch { Side }

pub data Grace { period: Duration }

// Returns false if the report is stale, and then changes nothing.
pub fn record_report(
  edit state: State,
  edit tx: Tx,
  id: Str,
  side: Side,
  report: Report,
  grace: Duration,
) -> Bool {
  var tunnel = state.tunnels.get(id) else panic("a tunnel's keys are revoked as it's removed")
  if tunnel.watch.is_stale(side, report) { return false }
  _ = tunnel.watch.raise_alert_if_due(tx.now)
  _ = tunnel.watch.apply(side, report, tx.now, grace)
  state.tunnels.put(id, tunnel)
  true
}
