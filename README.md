# Tunnel Lifecycle Disagreement Watch

An HTTP service to which both ends of each tunnel report that they've established, rekeyed, are draining the old key, or have closed. Operators see a live page of the tunnels whose ends disagree or have gone silent. If a disagreement outlasts a grace period, those on duty get one alert by email, and one more email when it's resolved. So does whoever comes on duty while it's open. NOTES.md has the finer rules, and the questions that the spec leaves open.

## Running it
    stet build
    ADMIN_EMAIL=admin@example.com ADMIN_PASSWORD='a long password' \
      MAIL_FROM=watch@example.com SMTP=log GRACE_PERIOD=10s tmp/main

The page is at http://127.0.0.1:8080. To cause an alert, add a tunnel and have just one end report:

    curl -c tmp/cookies 127.0.0.1:8080/login --json '{"name": "admin@example.com", "password": "a long password"}'
    curl -b tmp/cookies 127.0.0.1:8080/tunnels --json '{"name": "north", "site_a": "Oslo", "site_b": "Bergen"}'
    curl -b tmp/cookies -X POST 127.0.0.1:8080/tunnels/ID/ends/a/key
    curl -H 'Authorization: Bearer KEY' 127.0.0.1:8080/reports --json '{"event": "established", "generation": 1}'

ID and KEY come from the replies before them. Ten seconds later, the alert is printed in the log.

| Setting | Meaning |
|-|-|
| `ADMIN_EMAIL`, `ADMIN_PASSWORD` | Adds an admin, who is also an operator. Each address is added only once. The admin whom it names may remove the others |
| `SMTP` | Required. The mail relay's HOST:PORT, which has to offer TLS, or `log` to print emails instead |
| `SMTP_LOGIN` | `user:password@HOST`, if the relay needs a login |
| `MAIL_FROM` | Required. The sender's address |
| `GRACE_PERIOD` | How long ends may disagree without an alert. The default is `5m` |
| `HOST`, `PORT`, `DATA` | The defaults are 127.0.0.1, 8080 and the folder `data` |
| `HOSTS`, `STET_BEHIND_PROXY` | To serve other machines, put it behind a TLS proxy, and set these to its host names and `https` |

### Replacing an admin
1. Restart with a new `ADMIN_EMAIL` and `ADMIN_PASSWORD`. The address can't be an operator's, or one that an admin has ever had. If the admin can't be added, as with a very common password, the server logs a warning and starts without them.
2. Log in as the new admin, and find the old one's `id` in `GET /operators`.
3. Send `DELETE /operators/ID`. The old admin is logged out at once, and no later start brings them back.

If another admin already exists, restart with their address instead. The ends' keys keep working, and the old admin may still know them, and any first password that an operator hasn't changed.

## Reports
An end sends `POST /reports` with its own key, which says which end it is. `generation` counts from 0 or more, goes up by one at each rekey, and is always the end's **newest** key, even while it drains the one before.

| `event`, with generation 8 | Keys in use |
|-|-|
| `established` | 8. Send it again once the old key has drained |
| `rekeyed`, `draining` | 7 and 8 |
| `closed`, or no report yet | None |

The ends agree if they share a key, or if neither has one. The reply is `{"applied": true}`, or `false` if the generation is lower than that of this end's last report. Give each report a random `idempotency-key` header, and send the same one with its retries. Then for a day, a late retry can't undo a newer report of the same generation, even if the end has a new key.

**An end has to retry a report that gets a 5xx or no reply,** until it gets 200, and before it sends the next. The server doesn't keep a report that it turned away.

### When reports can't be saved
A report gets 507 if there's no room to save it, and 503 if the disk fails or the data's files have been replaced. From then on, and also if the server can't save as it starts:
- The page, even one that's already open, warns "Reports can't be saved. What you see may be out of date." It keeps its rows, but never says "No tunnel's ends disagree."
- `GET /healthz`, which anyone may call, answers 503 in place of `ok`, with nothing about any tunnel.

Both last while saving fails, and end within a minute of its working again, even if no report comes. A report that's refused for any other reason causes neither. No alert can be raised meanwhile, so have a monitor watch `/healthz`.

## Heartbeats and silence
An end that loses power never reports `closed`. To hear of that, give its tunnel a silence limit, from 1 to 86,400 seconds. A tunnel has none at first, and its ends then never go silent.

    curl -b tmp/cookies -X PUT 127.0.0.1:8080/tunnels/ID/silence_limit --json '{"seconds": 60}'
    curl -H 'Authorization: Bearer KEY' 127.0.0.1:8080/heartbeats --json '{"event": "established", "generation": 1}'

Each end sends `POST /heartbeats` with its key and a report's body, several times within the limit, even while it's closed. It needs no `idempotency-key`. The reply is `{"current": true}` if that's the end's last report. Otherwise it's `false`, nothing changes, and the end should send a report.

An end is *heard* when its heartbeat is current or its report is applied. If a whole limit passes without that, it's *silent* until it's heard or the limit is taken off. Its `silent_since`, the page and the emails say since when. A tunnel with a silent end is in disagreement, whatever the reports say, with the usual grace period and emails. An end's clock also starts again when the limit is set to a different value, and when the server starts.

- **A server that restarts more often than a tunnel's limit won't notice its silence.**
- **A cut in the server's own network looks like every end going silent.** So can a pause of the server, a jump forward of its clock, or a disk that fails, since heartbeats then get 503. A disk that's only full doesn't stop a heartbeat that's in time.

### Resetting an end
An end that reboots and counts from 1 has all its reports ignored, and so goes silent if there's a limit. An admin then sends `POST /tunnels/ID/ends/a/reset`, or the same for `b`. That forgets the end's last report, so its next is applied whatever its generation. That has to be a new report, since a retry with the same `idempotency-key` gets its first answer.

The end keeps its key, its clock and any silence. Until it reports, it has no keys in use, so it disagrees with an end that has. If a reset, or taking the limit off, ends a disagreement that has outlasted its grace period, the resolution says that an admin's change ended it.

## Coming on duty
When an operator's `on_duty` goes from false to true, whether they set it or an admin does, they're sent the alert of each open disagreement that has outlasted its grace period. Each tunnel has its own email, which shows the ends as they are then, and has one more line: "You're getting this because you came on duty while this disagreement was open."

It waits for the relay like any other copy, even if they go off duty, and they get the resolution too. A disagreement that's still within its grace period is alerted as usual when that ends. Starting the server sends nothing to those who are already on duty.

- **Nobody gets two alerts for one disagreement.** So an operator who comes back on duty isn't sent one that they've had, or that's waiting for them. If an earlier release dropped their copy, they're sent a new one.
- If the server is behind with its alerts, as just after a restart, it raises them before it answers. With 10,000 overdue for ten operators, that takes about six seconds. If it takes over 30, the request fails, the operator stays off duty, and they can try again.

## When an alert is refused
If the relay has accepted no copy of an alert, and has refused each recipient's for 15 minutes, it's passed on to all the other operators. Until the relay accepts a copy, the page says "Alert refused", and the tunnel's `disagreement` has `"refused": true`.

Once the relay has the recipient's address, any failure is a refusal, including a 530, a hang-up or no answer. A 530 before that, or a refused login, is an outage, and emails just wait. A slow relay is neither: it may take two minutes over each reply, and ten at the end of the text. Its TLS handshake gets 25 seconds.

No copy of an alert is dropped while its disagreement is open. Once that has ended, its emails are dropped after an hour of being refused as a bad address, counting the refusals so far.

- **A relay's sending limit can look the same as a bad address,** and the server doesn't try to tell them apart. So a limit that lasts 15 minutes can bring the alert to everyone, on duty or not. One that's worded as a bad address and lasts an hour loses the emails about disagreements that have ended.
- Each operator's refused emails are tried about eight a second. With over about 2,400 waiting for one, the 15 minutes take longer to count, and with 10,000 they take over an hour.
- The server waits six minutes for a relay that has stopped answering, or ten at the end of the text, before it tries again. Such an alert is passed on after about 20 minutes, or 35.
- **Copies may repeat** if the relay hangs up, or hangs, at the end of an email's text. The server can't know whether it was delivered, so it counts a refusal, and goes on trying up to once a minute with the same Message-ID.
- Only the relay's own answer counts. An email that it accepts and later bounces isn't noticed.

## Limits
- A relay that limits its connections can slow alerts. The server opens up to eight for each operator, and 512 in all.
- Changing the server's clock changes a grace period. Setting it back delays an alert, and setting it forward brings one early.
- A tunnel that keeps breaking briefly is never alerted, since each disagreement has its own grace period.
- An end may send 100,000 reports with an `idempotency-key` in a day. Any more get 429.

## Other routes
Bodies are JSON, and these routes use the cookie from `POST /login`.

| Route | Who | What |
|-|-|-|
| `GET /` | Operators | The live page, or a login form |
| `POST /logout`, `POST /password` | Operators | The second takes `password` and `new_password` |
| `GET /tunnels`, `GET /tunnels/:id` | Operators | Each end's last report and `silent_since`, the `silence_limit`, and any disagreement. The list takes `limit`, and its `next` as `from` |
| `POST /tunnels`, `DELETE /tunnels/:id` | Admins | The first takes `name`, `site_a` and `site_b` |
| `POST`, `DELETE /tunnels/:id/ends/:side/key` | Admins | Issues or revokes the key of end `a` or `b`. To issue one over ten minutes after logging in, send `password` |
| `PUT`, `DELETE /tunnels/:id/silence_limit` | Admins | The first takes `seconds`. Both answer with the tunnel |
| `POST /tunnels/:id/ends/:side/reset` | Admins | Forgets that end's last report, and answers with the tunnel |
| `GET /operators` | Operators | Who is on duty |
| `POST /operators`, `DELETE /operators/:id` | Admins | The first takes `email` and `password`. Only the admin whom `ADMIN_EMAIL` names can remove an admin, and never themselves |
| `PUT /operators/:id/duty` | That operator, or an admin | Takes `on_duty`. Coming on duty sends the open alerts |

## What's proved and what's tested
**Proved,** for every route and background job. The proofs assume that the server library stores rows and identifies callers as it says, and never reuses an operator's id. They don't rule out a panic, which saves nothing.

Three things that these rules depend on are only tested:
- **That the timers run on time.** What's proved is that each clock, and each alert that's still to be raised or passed on, is scheduled, and what its timer then does.
- **That a queued email is sent,** in order and with the right words. To *queue* an email is to save it for sending. An operator counts as *alerted* once their copy is queued, even if it never arrives.
- **That a reset, a new limit or a change of duty is made as the request asks,** for the right tunnel, end or operator. What's proved is the effect of making it.

*Agreement and reports*
- Two ends agree exactly when they share a key and their newest generations are at most one apart, or when neither has a key. A tunnel has an open disagreement exactly when its ends don't agree or one is silent.
- A report with a lower generation than its end's last changes no tunnel and queues no email. Any other is recorded. Nothing lowers an end's generation, but an admin can have its report forgotten.
- A reset forgets just that end's report. It starts no clock and ends no silence.

*Silence*
- A heartbeat is current exactly when it equals its end's last report. It never changes a report, and one that isn't current changes nothing.
- A current heartbeat or an applied report ends that end's silence and restarts its clock. It does neither for any other end.
- A different limit restarts both clocks, and the same limit changes nothing. Neither ends a silence.
- An end goes silent only once its clock has run out. Its silence dates from then, and that time never moves. No end is silent without a limit.
- An end that has a limit keeps a running clock until it goes silent, and the timer marks it as silent once that runs out. That starting the server sets the clocks going is only tested.
- Even if the timer is late, an end whose clock has run out keeps an open disagreement from ending, until it's heard or its limit or its tunnel is removed.
- Even if the timer is late, such an end is already silent, and its tunnel in disagreement, in the data from which replies and the page are made. What they then show, and that the page lists each such tunnel, are only tested.

*Emails*
- A disagreement's deadline is one grace period after the server records it, and nothing moves it. No email about it is queued before then.
- Raising its alert queues exactly one copy for each operator on duty, or for every operator if nobody is. It can't end after its deadline without its alert being raised.
- The alert is raised again exactly when the last of its recipients is removed with an email about the tunnel still waiting.
- An alert fails exactly when 15 minutes of refusals have been counted for each remaining recipient, and no copy is recorded as accepted. It stays failed until one is, or until it's resolved or raised again. Counting those minutes is only tested.
- While its disagreement is open, a failed alert is passed on, with exactly one copy for each operator who hasn't been alerted.
- An operator who comes on duty has exactly one alert queued for each open disagreement that's past its deadline, unless they've already been alerted and their copy isn't recorded as dropped. Nothing is queued about one that has ended or is within its grace period.
- The sender treats every failed try as a refusal, unless the mail library calls it an outage. Telling a 530 for one address from an outage is only tested.
- Dropping an email never records an acceptance. That an accepted copy of an alert is recorded is only tested.
- When a disagreement ends after its deadline, exactly one resolution is queued for each operator who was alerted. If they've all been removed, it's queued for those whom a new alert would go to.
- No other email is ever queued.
- A queued email has its own tunnel's name and its disagreement's start, and is never edited. A resolution records whether the tunnel was removed.
- The sender never gives up the last email waiting for an operator about a tunnel whose open disagreement they were alerted to. That this email is their copy of the alert is only tested.
- The sender drops any other email only once it has counted an hour of outright refusals, or a day of any refusals while another email waits behind it. Each refusal adds five minutes at most, however long an outage came before it. That a real hour or day has passed, and that a refused email is dropped in the end, are only tested.

*Access*
- A report is recorded as it was sent, for the end that its key was issued for, and changes no other end's report. A heartbeat is checked as it was sent, for that end too.
- The code that records a report or checks a heartbeat answers only whether it was applied or current, or that the key has been revoked.
- Every other route that can read the tunnels needs a login session, which a key isn't. `GET /` reads nothing stored unless it has one. That only operators have sessions, and which of them may use each route, is only tested.

**Checked each time anything is saved,** and not proved:
- An end's report changes only in a request made with that end's key, or by being forgotten in an admin's request.
- Only an admin adds or removes a tunnel, changes its silence limit, or changes another operator. An admin who removes an operator isn't removed with them, so there's always an admin left, and someone to alert.
- A signed-in caller drops a waiting email only by removing its operator.
- The limits on tunnels and operators.

**Only tested:**
- That queued emails are sent, to the right address and in order, through crashes, power failures and relay outages. The whole server is compared with a slow model. If it stops just as the relay accepts an email, that's sent again with the same Message-ID.
- That somebody is told whenever any operator's address works, for drawn mailboxes, removals and outages.
- That a slow relay gets each email once, for drawn delays, and that an address which is refused, cut off or left hanging at any step holds up nobody else.
- That the page and `/healthz` warn while reports can't be saved, and stop afterward, for drawn disk faults and restarts.
- What each email says: the ends' reports and silences, whether it's called an alert or a resolution, and why the disagreement ended.
- Reading `GRACE_PERIOD`.
- That a key stops working once it's replaced or revoked, and a session and its open stream once its operator is removed.
- That only the named admin can remove an admin, and that a start neither changes an operator nor brings back a removed admin.
- That a retried report isn't applied again, and doesn't count as being heard.
- That a silence outlasts a restart, and still shows while the disk is full.
- That no status or refusal tells a stranger, a removed operator or another end about a disagreement. Timing isn't compared.
- What the page shows, and when it's told to refresh.
- That the page's script refreshes it without replacing its buttons, warns within 40 seconds if the server can't be reached, and recovers. test/page.js runs it against the built server with a stand-in for the browser, and needs Node.js 20 or later as `nodejs`. No test renders the page.
- 10,000 tunnels that all disagree at once, removing the operator whom their alerts wait for, and coming on duty to them, on the built program. slow/silence.py has them all beat and then go silent, and slow/overdue.py has an operator come on duty while all their alerts are overdue. Those take four minutes and one, so `stet test` doesn't run them.
