// The operators' live page of tunnels whose ends disagree. board.js asks for the board again
// whenever /board/events says that it has changed.
import error
import markup
import server/http { Anyone, IfSignedIn, Request, Response, SignedIn }
import server/page
import server/rules
import server/saved_state
import server/updates
import server/verbs { Verbs }
import ./clocks
import ./saving { Saving }
import ./state { State, Tunnel, database }
import ./wording

const script: Literal = embed "board.js"
const style: Literal = embed "board.css"

pub fn add_routes(edit router: http.Router<Text>) {
  router.read("GET /board", board)
  router.stream("GET /board/events", events)
}

pub fn add_public_routes(edit router: http.Router<Text>) {
  claim never uses saved_state.Store except [home]

  router.read("GET /", home)
  router.read("GET /board.js", (_: Anyone) => http.asset("text/javascript; charset=utf-8", script))
  router.read("GET /board.css", (_: Anyone) => http.asset("text/css; charset=utf-8", style))
}

fn home(visitor: IfSignedIn<Text>, request: Request) -> Response {
  // A stranger's reply is made without reading anything that's stored.
  claim never uses saved_state.Store except [saved_state.Database.read]
  claim before saved_state.Database.read(_, _, _) { visitor.caller is not none }

  caller = visitor.caller else return page.html(200, layout(login_form))
  (now, cannot_save) = (Clock.now(), saving.is_failing())
  content = database.read(request, state => draw_board(state, caller.id, now, cannot_save))
  page.html(200, layout("<main id='board'>{content}</main>"))
}

fn board(caller: SignedIn<Text>, request: Request) -> Response {
  (now, cannot_save) = (Clock.now(), saving.is_failing())
  page.html(200, database.read(request, state => draw_board(state, caller.id, now, cannot_save)))
}

fn events(caller: SignedIn<Text>, edit out: http.Stream, request: Request) {
  updates.notify_on_change(request, caller.id, edit out, () => {
    // The server would take up to 30 s to notice that the session has ended. It's read last, so
    // that nothing saved after its end is announced.
    revision = database.state().revision() + Saving.status().revision
    sessions = database.members().list_sessions(rules.caller(caller))
    if sessions.any(session => session.is_current) { revision } else { none }
  })
}

fn layout(content: Html) -> Html {
  """
    <!doctype html>
    <html lang="en">
    <meta charset="utf-8">
    <meta name="viewport" content="width=device-width, initial-scale=1">
    <title>Tunnel watch</title>
    <link rel="stylesheet" href="/board.css">
    <script type="module" src="/board.js"></script>
    <h1>Tunnel watch</h1>
    <p id="offline" role="alert" hidden>Not connected. What you see may be out of date.</p>
    <p id="problem" role="alert" hidden></p>
    {content}
    </html>
    """
}

const login_form: Html = """
  <form id="login" method="post" action="/login">
    <label>Email <input name="name" type="email" autocomplete="username" required></label>
    <label>Password <input name="password" type="password" autocomplete="current-password" required></label>
    <button>Log in</button>
  </form>
  """

// board.js refreshes only the parts that have an id.
fn draw_board(state: State, viewer_id: Str, now: Moment, cannot_save: Bool) -> Html {
  rows = clocks.disagreeing(state, now)
    .map(((id, tunnel)) => draw_row(tunnel, state.is_alert_refused(id)))
  listing: Html = if rows.is_empty() {
    ""
  } else {
    """
      <table>
      <tr><th>Tunnel</th><th>End A</th><th>End B</th><th>Since</th><th>Alert</th></tr>
      {rows}
      </table>
      """
  }

  notice: Html = if cannot_save {
    "<p role='alert'>Reports can't be saved. What you see may be out of date.</p>"
  } else if rows.is_empty() {
    "<p class='calm'>No tunnel's ends disagree.</p>"
  } else {
    ""
  }

  waiting = state.outbox.size()
  backlog: Html = if waiting == 0 {
    ""
  } else {
    "<p class='warning'>{waiting.with_noun("email", "emails")} waiting to be sent</p>"
  }

  """
    {draw_duty(state, viewer_id)}
    <div id="status">{backlog}
    <h2>Disagreements: {rows.size} of {state.tunnels.size().with_noun("tunnel", "tunnels")}</h2>
    {notice}{listing}
    </div>
    """
}

fn draw_duty(state: State, viewer_id: Str) -> Html {
  viewer = error.found(state.operators.get(viewer_id))
  names = state.operators.all().values().filter(it => it.is_on_duty).map(it => it.email)
  roster: Text = if names.is_empty() {
    "nobody, so every operator is alerted"
  } else {
    names.join(", ")
  }

  toggle: Html = if viewer.is_on_duty {
    "<button id='duty' data-action='off-duty'>Go off duty</button>"
  } else {
    "<button id='duty' data-action='on-duty'>Go on duty</button>"
  }

  """
    <nav id="controls" data-operator="{markup.attribute_text(viewer_id)}">
    <span id="roster">On duty: {roster}</span>
    {toggle}
    <button data-action="log-out">Log out</button>
    </nav>
    """
}

fn draw_row(tunnel: Tunnel, is_refused: Bool) -> Html {
  episode = tunnel.watch.episode else panic("only tunnels that disagree are listed")
  alert: Html = if is_refused {
    "<td class='refused'>Alert refused</td>"
  } else if episode.is_alerted {
    "<td class='alerted'>Alerted</td>"
  } else {
    "<td class='warning'>Due {wording.when(episode.grace_ends)}</td>"
  }

  """
    <tr><th>{tunnel.name}</th>
    <td><b>{tunnel.site_a}</b> {wording.end_status(tunnel.watch, :a)}</td>
    <td><b>{tunnel.site_b}</b> {wording.end_status(tunnel.watch, :b)}</td>
    <td>{wording.when(episode.since)}</td>{alert}</tr>
    """
}
