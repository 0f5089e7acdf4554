# Tunnel Lifecycle Disagreement Watch

This is an HTTP service for a team that runs encrypted tunnels between sites. Both ends of each tunnel report to it as they establish, rekey, drain an old key or close. It tells the team when the two ends disagree, as when one has closed and the other is still sending.

Operators see the tunnels that disagree on a live page. If a disagreement outlasts a grace period, the operators on duty get one alert by email, or all of them do if nobody is on duty. They get one more email when it's resolved. NOTES.md has the finer rules.

## From a report to an alert and its resolution
Paste this into bash in the project's folder. It needs `curl` and `jq`. The server prints its emails in tmp/demo.log instead of sending them, and its grace period is five seconds.

```sh
stet build
DATA=$(mktemp -d) ADMIN_EMAIL=admin@example.com ADMIN_PASSWORD='a long password' \
  MAIL_FROM=watch@example.com SMTP=log GRACE_PERIOD=5s tmp/main > tmp/demo.log 2>&1 &
url=http://127.0.0.1:8080
curl -fs --retry 10 --retry-connrefused $url/healthz

# Log in, add a tunnel, and issue a key for each of its ends.
curl -s -c tmp/cookies $url/login --json '{"name": "admin@example.com", "password": "a long password"}'
id=$(curl -s -b tmp/cookies $url/tunnels --json '{"name": "north", "site_a": "Oslo", "site_b": "Bergen"}' | jq -r .id)
key_a=$(curl -s -b tmp/cookies -X POST $url/tunnels/$id/ends/a/key | jq -r .key)
key_b=$(curl -s -b tmp/cookies -X POST $url/tunnels/$id/ends/b/key | jq -r .key)

# Only end a comes up, so the alert is sent once the grace period has passed.
curl -s -H "Authorization: Bearer $key_a" $url/reports --json '{"event": "established", "generation": 1}'
sleep 7

# End b comes up too, so the resolution is sent.
curl -s -H "Authorization: Bearer $key_b" $url/reports --json '{"event": "established", "generation": 1}'
sleep 2
echo; grep -E 'ALERT|RESOLVED' tmp/demo.log
```

The last command prints the subjects of the two emails: "ALERT: the ends of tunnel north disagree" and "RESOLVED: the ends of tunnel north agree again". To see the page, open http://127.0.0.1:8080 and log in as the admin. Stop the server with `kill $!`.

## Reports
An end sends `POST /reports` with its own key, which says which end it is. `generation` starts at 0 or more and goes up by one at each rekey. It's always the end's **newest** key, even while the end drains the one before.

| `event`, with generation 8 | Keys in use |
|-|-|
| `established` | 8. Send it again once the old key has drained |
| `rekeyed`, `draining` | 7 and 8 |
| `closed`, or no report yet | None |

The ends agree if they share a key, or if neither has one. The reply is `{"applied": true}`, or `false` if the generation is lower than that of this end's last report.

**An end has to send one report at a time, and retry one that gets a 5xx or no reply** until it gets 200. The server doesn't keep a report that it turned away. Give each report a random `idempotency-key` header, and send the same one with its retries. Then for a day, a late retry can't undo a newer report of the same generation, even if the end has a new key.

### Heartbeats and silence
An end that loses power never reports `closed`. To hear of that, give its tunnel a silence limit. A tunnel has none at first, and its ends then never go silent. These lines go on from the example above:

```sh
curl -s -b tmp/cookies -X PUT $url/tunnels/$id/silence_limit --json '{"seconds": 60}'
curl -s -H "Authorization: Bearer $key_a" $url/heartbeats --json '{"event": "established", "generation": 1}'
```

Each end sends `POST /heartbeats` with its key and its last report, several times within the limit, even while it's closed. The reply is `{"current": true}` if that is the end's last report. Otherwise it's `false`, nothing changes, and the end should send a report. Each heartbeat writes a line of about 110 bytes to the log.

An end is *heard* when its heartbeat is current or its report is applied. If a whole limit passes without that, it's *silent* until it's heard or the limit is taken off. Its `silent_since`, the page and the emails say since when. A tunnel with a silent end is in disagreement, whatever the reports say, with the usual grace period and emails. An end's clock also starts again when the limit is set to a different value, and when the server starts.

### Resetting an end
An end that reboots and counts from 1 has all its reports ignored, and so goes silent if there's a limit. An admin then sends `POST /tunnels/:id/ends/a/reset`, or the same for `b`. That forgets the end's last report, so its next is applied whatever its generation. That has to be a new report, since a retry with the same `idempotency-key` gets its first answer.

The end keeps its key, its clock and any silence. Until it reports, it has no keys in use, so it disagrees with an end that has. If a reset, or taking the limit off, ends a disagreement that has outlasted its grace period, the resolution says that an admin's change ended it.

### When reports can't be saved
A report gets 507 if there's no room to save it, and 503 if the disk fails or the data's files have been replaced. From then on, and also if the server can't save as it starts, there are two warnings:
- The page, even one that's already open, says "Reports can't be saved. What you see may be out of date." It keeps its rows, but never says "No tunnel's ends disagree."
- `GET /healthz`, which anyone may call, answers 503 in place of `ok`, with nothing about any tunnel.

Both last while saving fails, and end within a minute of its working again, even if no report comes. A report that's refused for any other reason causes neither. No alert can be raised meanwhile, so have a monitor watch `/healthz`.

## Emails
Each operator gets a tunnel's emails in order. They wait on disk for as long as the mail relay is down, and the page shows how many are waiting.

### Coming on duty
An operator comes on duty when their `on_duty` goes from false to true, whether they set it or an admin does. They're then sent the alert of each open disagreement that has outlasted its grace period, unless they've had it or it's waiting for them. Each tunnel has its own email, which shows the ends as they are then, and says why it was sent. It's a copy like any other, so going off duty doesn't cancel it, and the resolution follows it. Starting the server sends nothing to those who are already on duty.

### When an alert is refused
If the relay has accepted no copy of an alert, and has refused each recipient's for 15 minutes, the alert is passed on to all the other operators, with a line that says why. Until the relay accepts a copy, the page says "Alert refused" in place of "Alerted", and the tunnel's `disagreement` has `"refused": true`.

Once the relay has the recipient's address, any failure is a refusal, including a 530, a hang-up or no answer. A 530 before that, or a refused login, is an outage, and emails just wait. A slow relay is neither, if it keeps to the times under Limits.

No copy of an alert is dropped while its disagreement is open. Once that has ended, each of its emails is dropped after an hour of being refused for a bad address or text, counting the refusals so far.

## Settings
| Setting | Meaning |
|-|-|
| `ADMIN_EMAIL`, `ADMIN_PASSWORD` | These add an admin, who is also an operator. Each address is added only once |
| `SMTP` | Required. The mail relay's HOST:PORT, which has to offer TLS, or `log` to print emails instead |
| `SMTP_LOGIN` | `user:password@HOST`, if the relay needs a login |
| `MAIL_FROM` | Required. The sender's address |
| `GRACE_PERIOD` | How long ends may disagree without an alert. The default is `5m` |
| `HOST`, `PORT`, `DATA` | The defaults are 127.0.0.1, 8080 and the folder `data` |
| `HOSTS`, `STET_BEHIND_PROXY` | To serve other machines, put it behind a TLS proxy, and set these to its host names and `https` |

## Routes for operators
Bodies are JSON, and these routes use the cookie from `POST /login`.

| Route | Who | What |
|-|-|-|
| `GET /` | Operators | The live page, or a login form |
| `POST /logout`, `POST /password` | Operators | The second takes `password` and `new_password` |
| `GET /tunnels`, `GET /tunnels/:id` | Operators | Each end's last report and `silent_since`, the `silence_limit`, and any disagreement. The list takes `limit`, and its `next` as `from` |
| `POST /tunnels`, `DELETE /tunnels/:id` | Admins | The first takes `name`, `site_a` and `site_b`. The second also revokes the tunnel's keys |
| `POST`, `DELETE /tunnels/:id/ends/:side/key` | Admins | Issues or revokes the key of end `a` or `b`. A new key is shown only once, and ends the old one at once. To issue one over ten minutes after logging in, send `password` |
| `PUT`, `DELETE /tunnels/:id/silence_limit` | Admins | The first takes `seconds`. Both answer with the tunnel |
| `POST /tunnels/:id/ends/:side/reset` | Admins | Forgets that end's last report, and answers with the tunnel |
| `GET /operators` | Operators | Who is on duty |
| `POST /operators`, `DELETE /operators/:id` | Admins | The first takes `email` and a first `password` |
| `PUT /operators/:id/duty` | That operator, or an admin | Takes `on_duty` |

### Replacing an admin
Only the admin whom `ADMIN_EMAIL` names at the current start can remove another admin, and nobody can remove that one.

1. Restart with a new `ADMIN_EMAIL` and `ADMIN_PASSWORD`. The address can't be an operator's, or one that an admin has ever had. If the admin can't be added, as with a very common password, the server logs a warning and starts without them.
2. Log in as the new admin, and find the old one's `id` in `GET /operators`.
3. Send `DELETE /operators/:id`. The old admin is logged out at once, and no later start brings them back.

If another admin already exists, restart with their address instead. The ends' keys keep working, and the old admin may still know them, and any first password that an operator hasn't changed.

## Limits
**Sizes**
- There can be 10,000 tunnels and 1,000 operators. A tunnel's name, or a site's, is one line of up to 100 characters.
- A silence limit is from 1 to 86,400 seconds.
- An end may send 100,000 reports with an `idempotency-key` in a day. Any more get 429.
- If the server is behind with its alerts, as just after a restart, it raises them before it puts anyone on duty. With 10,000 overdue for ten operators, that takes about six seconds. If it takes over 30, the request fails, the operator stays off duty, and they can try again.

**What can be missed or mistaken**
- A tunnel that keeps breaking briefly is never alerted, since each disagreement has its own grace period.
- A server that restarts more often than a tunnel's silence limit won't notice its silence.
- A cut in the server's own network looks like every end going silent. So can a pause of the server, a jump forward of its clock, or a disk that fails, since heartbeats then get 503. A disk that's only full doesn't stop a heartbeat that's in time.
- Setting the server's clock back delays an alert or a silence, and setting it forward brings an alert early.

**The mail relay**
- The relay may take two minutes over each reply, and ten at the end of the text. Its TLS handshake gets 25 seconds.
- The server waits six minutes for a relay that has stopped answering, or ten at the end of the text, before it tries again. Such an alert is passed on after about 20 minutes, or 35.
- The server opens up to eight connections for each operator, and 512 in all. A relay that allows fewer can slow alerts.
- Each operator's refused emails are tried about eight a second. With over about 2,400 waiting for one, the 15 minutes take longer to count, and with 10,000 they take over an hour.
- A relay's sending limit can look the same as a bad address. So a limit that lasts 15 minutes can bring the alert to everyone, on duty or not. One that's worded as a bad address and lasts an hour loses the emails about disagreements that have ended.
- Copies may repeat, with the same Message-ID, if the relay hangs up or hangs at the end of an email's text. The server can't know whether it was delivered, so it counts a refusal, and goes on trying up to once a minute. A copy also repeats if the server stops just as the relay accepts it.
- An email that the relay accepts and later bounces isn't noticed.

## What's proved and what's tested
**Proved,** for every route and background job. The proofs assume that the server library stores rows and identifies callers as it says, and never reuses an operator's id. They don't rule out a panic, which saves nothing. To *queue* an email is to save it for sending, and an operator counts as *alerted* once their copy is queued.
- Two ends agree exactly when they share a key and are at most one generation apart, or when neither has a key. A tunnel has an open disagreement exactly when its ends don't agree or one is silent.
- A report is recorded as it was sent, for the end that its key was issued for. One with a lower generation changes no tunnel and queues no email, and a heartbeat never changes a report.
- An end goes silent only once its clock has run out, and being heard restarts that end's clock alone.
- A disagreement's deadline never moves, and no email about it is queued before then. It can't end after its deadline without its alert being raised.
- An alert is queued once for each operator on duty, or for all if nobody is. It's also queued once for anyone who hasn't been alerted, as they come on duty or as it's passed on. When the disagreement ends, one resolution is queued for each remaining operator who was alerted.
- The only other emails that are queued stand in for recipients who were removed, or for a copy that an earlier release dropped.
- An alert is marked to be passed on exactly when 15 minutes of refusals have been counted for each remaining recipient, and no copy is recorded as accepted.
- The sender never drops an alerted operator's last email about a tunnel whose disagreement is open. It drops any other only once it has counted an hour of refusals of its address or text, or a day of any refusals while another email waits behind it.
- The code that records a report or a heartbeat answers only whether it was applied or current, or that its key is revoked. Every other route that can read the tunnels needs a login session.

**Checked each time anything is saved,** and not proved:
- Only an end's own key changes its report, apart from an admin's reset.
- Only an admin adds or removes a tunnel, changes its silence limit, or changes another operator. There's always an admin left.
- A signed-in caller drops a waiting email only by removing its operator.
- There are no more tunnels or operators than the limits allow.

**Everything else is only tested.** These are the parts that the proved rules depend on most:
- The timers run on time, and a start sets the clocks going.
- Queued emails are sent to the right address, in order and with the right words, through crashes, power failures and a relay that's down, slow or refusing. The whole server is compared with a slow model.
- Refusals are told from outages and counted in real time, an accepted copy is recorded, and an operator's last email about an open disagreement is its alert.
- Each request changes the tunnel, end or operator that it names. Only operators have sessions, each may use just their own routes, a revoked key stops working, and a retried report isn't applied again.
- The page and the replies show what's stored, and the page and `/healthz` warn while reports can't be saved. No test renders the page in a browser.

`stet prove --thorough` runs the proofs, and `stet test --thorough --scripts` runs the tests, for which it needs Python 3, and Node.js 20 or later as `nodejs`. They include 10,000 tunnels on the built program. The two scripts in slow/ take minutes, so they're run by hand.
