// Which end of which tunnel a key belongs to. To server/api_keys, each end is a team.
import server/api_keys
import server/saved_state { Tx }
import ./watch { Side }

pub data End { tunnel_id: Text, side: Side }

pub fn End.team(self) -> Text { "{@tunnel_id}/{@side.name}" }

pub fn End.from_team(team: Str) -> End? {
  claim if result is some(end) { end.team() == team }

  (tunnel_id, side) = team.cut_last('/')
  End { tunnel_id, side: try Side.from_name(try side) }
}

// The harm: no key belongs to two ends, whatever the tunnels' ids are.
pub proof fn no_two_ends_share_a_team(one: End, other: End) {
  claim if one.team() == other.team() { one == other }
}

// Whether this change is being made with the end's key.
pub fn End.is_caller(self, tx: Tx) -> Bool {
  api_keys.list(tx.members, :team(@team()))
    .any(key => not key.revoked and tx.caller_id == "key:{key.id}")
}
