// Watches both ends of each tunnel, and emails the operators when they disagree for too long.
// NOTES.md lists the rules that must always hold.

import cores
import settings
import system
import server/api_keys
import server/auth
import server/config
import server/http
import server/members
import server/rules
import server/saved_state
import ./accounts
import ./board
import ./clocks
import ./endpoints
import ./episodes
import ./operators { NamedAdmin }
import ./saving { Saving }
import ./sender { Mailer }
import ./state { admin_role, database }
import ./timers
import ./tunnels
import ./watch { Grace }

// The claims on these functions cover every report, silence and key, since there's no way round
// them.
claim never uses watch.Watch.apply except [episodes.record_report]
claim never uses episodes.record_report except [endpoints.post_report]
claim never uses episodes.record_heartbeat except [endpoints.post_heartbeat]
claim never uses watch.Watch.forget_report except [episodes.record_reset]
claim never uses episodes.record_reset except [tunnels.reset_end]
claim never uses watch.Watch.end_silence except [episodes.record_heartbeat]
claim never uses watch.Watch.set_limit except [episodes.set_silence_limit]

claim never uses clocks.restart except [
  episodes.record_report,
  episodes.record_heartbeat,
  episodes.set_silence_limit,
  clocks.restart_all,
]

claim never uses api_keys.add except [endpoints.issue_key]
claim never uses api_keys.create

fn add_routes(edit router: http.Router<Text>, mailer: Mailer) {
  from mailer

  // A new route goes with the operators'. Each of the others claims how little it shows.
  claim never uses http.Router.adds except [
    add_operator_routes,
    accounts.add_login_route,
    board.add_public_routes,
    endpoints.add_key_routes,
    add_health_check,
  ]
  claim never uses http.Router.with except [
    add_operator_routes,
    accounts.add_login_route,
    endpoints.add_key_routes,
  ]

  add_operator_routes(edit router)
  accounts.add_login_route(edit router)
  board.add_public_routes(edit router)
  endpoints.add_key_routes(edit router)
  add_health_check(edit router)
  timers.add_jobs(edit router)
  sender.add_job(edit router, mailer)
  saving.add_recovery_check(edit router)
}

fn add_operator_routes(edit router: http.Router<Text>) {
  // Each needs a session, since an end's key is let in only where its kind is listed.
  claim before http.Router.adds(_, route, _) { route.entry is :credential | :staff }
  claim before http.Router.with(_, options, _) { options.caller_kinds.is_empty() }

  accounts.add_routes(edit router)
  board.add_routes(edit router)
  operators.add_routes(edit router)
  tunnels.add_routes(edit router)
  endpoints.add_routes(edit router)
}

fn add_health_check(edit router: http.Router<Text>) {
  claim never uses saved_state.Store

  router.health("/healthz", () => not saving.is_failing())
}

fn sign_in(request: http.SignInRequest) -> auth.SignIn<Text> {
  members.identify_caller(request, database.members())
}

// Operators use a browser, so their sessions are cookies.
pub const store_options: saved_state.Options = saved_state.Options {
  members: members.Options { token_transport: :cookie, names: :emails },
  // Coming on duty may rewrite 10,000 lists of up to 1,000 recipients.
  max_change_bytes: 512 << 20,
}

fn main() {
  system.private_file_modes()  // so that this machine's other users can't read what it saves
  host = settings.host("HOST") else "127.0.0.1"
  port = settings.port("PORT") else 8080
  grace = Grace { period: settings.duration("GRACE_PERIOD") else 5m }
  named_admin = NamedAdmin { email: settings.text("ADMIN_EMAIL").map(email => "{email}") }
  http_config = http.Config { max_body: 65_536, staff_role: admin_role, logged_params: ["id"] }

  // Check the settings first, since opening the data may upgrade it, and that can't be undone.
  http_config.validate(host)
  _ = Mailer.from_settings()
  with settings.Given = settings.give(grace), settings.Given = settings.give(named_admin) {
    with saved_state.Store = database.open(store_options), Saving = saving.Status {} {
      operators.add_admin()
      database.change(rules.no_caller(), (state, tx) => clocks.restart_all(edit state, tx.now))
      saving.check_at_start()
      cores.each(config.core_count(port), _ => {
        mailer = Mailer.from_settings()
        http.serve(
          host,
          port,
          http_config,
          sign_in,
          http.coded_errors,
          router => add_routes(edit router, mailer),
          store: database.upkeep(),
        )
      })
    }
  }
}
