// Each end of a tunnel has one API key, and posts its reports and heartbeats with it. The key alone
// says which end is reporting, so a report can't name another.
import error
import json { Json }
import server/account
import server/api_keys
import server/auth
import server/http { Created, Reply, Request, Response, SignedIn, Staff }
import server/members
import server/saved_state { Tx }
import server/verbs { Verbs }
import ./ends { End }
import ./episodes
import ./merge { Report }
import ./saving
import ./state { database }
import ./watch { Side }

pub fn add_routes(edit router: http.Router<Text>) {
  router.with(members.slow, group => group.write("POST /tunnels/:id/ends/:side/key", issue_key))
  router.write("DELETE /tunnels/:id/ends/:side/key", revoke_key)
}

pub fn add_key_routes(edit router: http.Router<Text>) {
  claim never uses saved_state.Store except [post_report, post_heartbeat]

  // Each counts even if its sender hangs up on a busy server.
  for_keys = http.Options { caller_kinds: ["team_key"], slow: :finish }
  router.with(for_keys, group => {
    group.write("POST /reports", post_report)
    group.write("POST /heartbeats", post_heartbeat)
  })
}

// Call this in the change that removes the tunnel.
pub fn revoke_keys(edit tx: Tx, tunnel_id: Str) {
  for side in Side.all {
    api_keys.revoke_team_keys(edit tx, End { tunnel_id, side }.team())
  }
}

// The newest key and the one that it replaced. Older ones are forgotten.
const listed_keys_per_end = 2

data KeyReply is Json { tunnel: Text, side: Side }

// The new key replaces the end's old one. It outlasts the session that asks for it, so ten minutes
// after logging in, the admin has to send their password too.
fn issue_key(admin: Staff<Text>, request: Request, id: Str, side: Side) -> Response {
  claim before api_keys.add(rights: rights) {
    rights is :team(team) and team == End { tunnel_id: id, side }.team()
  }

  caller = http.caller_of_staff(admin)
  password = account.password_if_sent(request)
  members.confirm_caller(request, caller, password, database, grace: 10m)
  token = auth.new_prefixed_token("tunnel_")
  response = database.write(request, admin, (state, tx) => {
    if not state.tunnels.has(id) { fail error.not_found() }
    team = End { tunnel_id: id, side }.team()

    // A key takes over the idempotency keys of the one that it replaces, so a retry stays a retry.
    keys = api_keys.list(tx.members, :team(team))
    replaces = keys.last().map(key => auth.Replaces { id: key.id })
    _ = api_keys.add(edit tx, caller, team, token, :team(team), listed_keys_per_end, replaces)
    Created(KeyReply { tunnel: id, side }).respond()
  })

  response.with_token("key", token)
}

fn revoke_key(admin: Staff<Text>, request: Request, id: Str, side: Side) -> Response {
  database.write(request, admin, (state, tx) => {
    if not state.tunnels.has(id) { fail error.not_found() }
    team = End { tunnel_id: id, side }.team()
    for key in api_keys.list(tx.members, :team(team)) {
      // It stays listed so that the end's next key can replace it.
      if not key.revoked {
        api_keys.revoke(edit tx, :team(team), key.id, keep_listed: true)
      }
    }

    http.empty(204)
  })
}

data ReportReply is Json { applied: Bool }

// A report with a lower generation gets 200 too, since sending it again wouldn't help.
fn post_report(key: SignedIn<Text>, request: Request, report: Report) -> Response {
  claim never uses saved_state.Store except [saved_state.Database.write]
  claim saved_state.Database.write.calls.size <= 1

  // What was sent is recorded for the end that the caller's key belongs to.
  claim before episodes.record_report(_, _, tunnel_id, side, recorded) {
    recorded == report and any api_keys.team_of(_, caller) returned some(team) {
      caller.id == key.id and team == End { tunnel_id, side }.team()
    }
  }

  database.write(request, key, (state, tx) => {
    // The reply says only whether it was applied, which depends on that end's own reports alone.
    claim if succeeds {
      any episodes.record_report returned applied {
        identical(result, http.json_of(200, ReportReply { applied }))
      }
    }

    // It's refused only if the key has just been revoked, so a refusal gives nothing away either.
    claim fails == (api_keys.team_of returned none)

    team = api_keys.team_of(tx.members, key) else fail error.new(401)
    end = End.from_team(team) else panic("every key is issued for an end")
    applied = episodes.record_report(edit state, edit tx, end.tunnel_id, end.side, report)
    http.json_of(200, ReportReply { applied })
  }) catch why {
    saving.note_turned_away(why)
    fail why
  }
}

data HeartbeatReply is Json { current: Bool }

// Unlike `write`, `change` ignores an idempotency key, so every heartbeat counts.
fn post_heartbeat(key: SignedIn<Text>, beat: Report) -> HeartbeatReply {
  claim never uses saved_state.Store except [saved_state.Database.change]
  claim saved_state.Database.change.calls.size <= 1

  claim before episodes.record_heartbeat(id: tunnel_id, side: side, beat: recorded) {
    recorded == beat and any api_keys.team_of(_, caller) returned some(team) {
      caller.id == key.id and team == End { tunnel_id, side }.team()
    }
  }

  database.change(key, (state, tx) => {
    // As with a report, neither the reply nor a refusal says anything of the other end.
    claim if succeeds {
      any episodes.record_heartbeat returned current { result.current == current }
    }

    claim fails == (api_keys.team_of returned none)

    team = api_keys.team_of(tx.members, key) else fail error.new(401)
    end = End.from_team(team) else panic("every key is issued for an end")
    current = episodes.record_heartbeat(edit state, edit tx, end.tunnel_id, end.side, beat)
    HeartbeatReply { current }
  })
}
