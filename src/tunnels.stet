// The routes that register tunnels and show what their ends have reported.
import error
import json { Json }
import server/http { Created, Reply, Request, Response, SignedIn, Staff }
import server/verbs { Verbs }
import ./clocks
import ./endpoints
import ./episodes
import ./merge { Report }
import ./state { Label, State, Tunnel, database }
import ./watch { Side, SilenceLimit }

pub fn add_routes(edit router: http.Router<Text>) {
  router.read("GET /tunnels", list)
  router.read("GET /tunnels/:id", show)
  router.write("POST /tunnels", add)
  router.write("DELETE /tunnels/:id", remove)
  router.write("PUT /tunnels/:id/silence_limit", put_limit)
  router.write("DELETE /tunnels/:id/silence_limit", remove_limit)
  router.write("POST /tunnels/:id/ends/:side/reset", reset_end)
}

data EndReply { site: Text, report: Report?, silent_since: Moment? }
data DisagreementReply { since: Moment, grace_ends: Moment, alerted: Bool, refused: Bool }

data TunnelReply {
  id: Text,
  name: Text,
  a: EndReply,
  b: EndReply,
  silence_limit: SilenceLimit?,
  disagreement: DisagreementReply?,
}

data TunnelsReply { tunnels: List<TunnelReply>, next: Text? }
EndReply is Json { writes_null = true }
TunnelReply is Json { writes_null = true }
TunnelsReply is Json { writes_null = true }

fn reply_for(state: State, id: Str, now: Moment) -> TunnelReply {
  tunnel = error.found(clocks.as_of(state, id, now))
  silent_since = tunnel.watch.silent_since
  TunnelReply {
    id,
    name: tunnel.name,
    a: EndReply { site: tunnel.site_a, report: tunnel.watch.a, silent_since: silent_since.a },
    b: EndReply { site: tunnel.site_b, report: tunnel.watch.b, silent_since: silent_since.b },
    silence_limit: tunnel.watch.silence_limit,
    disagreement: tunnel.watch.episode.map(episode => DisagreementReply {
      since: episode.since,
      grace_ends: episode.grace_ends,
      alerted: episode.is_alerted,
      refused: state.is_alert_refused(id),
    }),
  }
}

type PageSize = Int where 1 <= it <= 1_000
data Wanted is http.Query { from: Text = "", limit: PageSize = 200 }

fn list(_: SignedIn<Text>, request: Request, wanted: Wanted) -> TunnelsReply {
  now = Clock.now()
  database.read(request, state => {
    page = state.tunnels.all().page(wanted.from, wanted.limit, (id, _) => reply_for(state, id, now))
    TunnelsReply { tunnels: page.items, next: page.next }
  })
}

fn show(_: SignedIn<Text>, id: Str) -> TunnelReply {
  now = Clock.now()
  reply_for(database.state(), id, now)
}

data NewTunnel is Json { name: Label, site_a: Label, site_b: Label }

fn add(admin: Staff<Text>, request: Request, new: NewTunnel) -> Response {
  database.write(request, admin, (state, tx) => {
    id = tx.new_id()
    tunnel = Tunnel { name: new.name, site_a: new.site_a, site_b: new.site_b }
    if state.tunnels.has_conflict(id, tunnel) {
      fail error.conflict("another tunnel has that name", code: "taken")
    }

    state.tunnels.insert(id, tunnel)
    Created(reply_for(state, id, tx.now)).respond()
  })
}

fn remove(admin: Staff<Text>, request: Request, id: Str) -> Response {
  database.write(request, admin, (state, tx) => {
    episodes.remove_tunnel(edit state, edit tx, id)
    endpoints.revoke_keys(edit tx, id)
    http.empty(204)
  })
}

data NewLimit is Json { seconds: SilenceLimit }

fn put_limit(admin: Staff<Text>, request: Request, id: Str, new: NewLimit) -> Response {
  change_limit(admin, request, id, new.seconds)
}

fn remove_limit(admin: Staff<Text>, request: Request, id: Str) -> Response {
  change_limit(admin, request, id, none)
}

fn change_limit(admin: Staff<Text>, request: Request, id: Str, limit: SilenceLimit?) -> Response {
  database.write(request, admin, (state, tx) => {
    episodes.set_silence_limit(edit state, edit tx, id, limit)
    http.json_of(200, reply_for(state, id, tx.now))
  })
}

fn reset_end(admin: Staff<Text>, request: Request, id: Str, side: Side) -> Response {
  database.write(request, admin, (state, tx) => {
    episodes.record_reset(edit state, edit tx, id, side)
    http.json_of(200, reply_for(state, id, tx.now))
  })
}
