# Reviews

## 2027-01-07, at 19e5011
One bug, which needs a relay that answers 530 for only some addresses.

### Bug: a 530 for one operator's address slows everyone's alerts to three a minute
**Input.** `GRACE_PERIOD=1s`, and no `SMTP_LOGIN`. Ann and Bo are on duty. The relay takes Bo's mail at once, but answers `RCPT TO` for Ann with `530 SMTP authentication is required.`, as one may that wants a login only for outside addresses. End a of each of 100 tunnels reports `established` 1, and end b reports nothing.

**Right answer.** Bo gets his 100 alerts within seconds. Rule 7 in NOTES.md says that while the relay would take some operator's email, one bad address never leaves an open disagreement untold. NOTES.md says that a 530 doesn't count toward an alert's failure, but not that it holds up other people's copies. When Ann's address got a 550, 450 or 421 instead, Bo had 500 alerts in under 15 seconds.

**What it did.** Bo got three a minute. After 20 minutes he had 60, and nobody had been told of the other 40 tunnels. With 20 tunnels, his last came after six minutes. With one email already waiting for Ann, each new alert took 40 seconds to reach him, in place of one.

### For the owner to decide
Each of these follows README.md or NOTES.md, but could hurt. All were seen on the built program.

1. **Should an alert be passed on when just one address gets a 530?** Ann alone is on duty, with the relay above. After 30 minutes nobody had the alert, though the relay would have taken Bo's, and the tunnel was still `"alerted": true, "refused": false`.
2. **Should an alert be passed on when the new shift's copy is refused?** Ann gets the alert. Bo comes on duty, Ann goes off, and Bo's address gets 550 for 64 minutes. His copy is dropped, and isn't sent once his address works. Nobody on duty has been told, the tunnel still shows as alerted, and only the log says otherwise. Rule 11 promises more than this.
3. **Should an alert be sent again once every copy has been dropped?** Every address gets 550 for 79 minutes, and then the relay recovers. Nobody gets the alert of the open disagreement. The tunnel does show as refused.
4. **Should coming back on duty give a waiting copy a new hour?** Ann's copy has had 550 for 58 minutes when she goes off duty and on again. It's dropped within five minutes, her address works from minute 64, and all that she ever gets is the resolution. Had she come back just after the drop, she'd have been owed a new copy.
5. **Should someone else be told when the only alerted operator is removed?** If Ann has had the alert, the disagreement stays open and alerted, and nobody who's left has had an email. If it ended while the relay was down, removing her discards both emails, and nobody ever hears of it.
6. **Should an ignored report show anywhere?** Both ends are on generation 7, with no silence limit, which is the default. End a reboots, and reports `closed` 0 and `established` 1. The tunnel looks well. It also does while one end stays at `rekeyed` 8 and the other at `established` 7.
7. **Should a tunnel that keeps breaking be alerted?** One that was broken for 90% of each grace period, five times running, brought no email.
8. **Should the server's downtime count toward a grace period?** A disagreement opened just before a stop that outlasted the grace period. The end reported agreement as soon as the server was back, and both emails were sent. The other way round, restarts every 3 seconds hid the silence of a tunnel with a 4-second limit.
9. **Is a refused backlog passed on soon enough?** With 2,400 alerts refused for the only operator on duty, the first reached Bo after 26 minutes, and the last nine hadn't after 38.
10. **May coming on duty fail while the server is behind?** With 9,999 alerts overdue for 120 operators, it got 500 after 30 seconds. The retry worked in 8, and heartbeats were answered within 0.1 s throughout.

### Tried, with nothing wrong
On the built program, with a stand-in relay that speaks SMTP over TLS, in real time:
- 17 other ways of refusing, hanging on or cutting off an email. Each failed the alert after about 15 minutes, and one bad address among good ones held up nobody.
- Six callers at once making random reports, resets, limits and changes of duty, through kills and relay outages. In all 566 emails, each operator's alerts and resolutions for a tunnel alternated.
- Strangers, keys, plain operators and cross-site requests on the tunnels' and operators' routes, replacing an admin, and a retried report through six new keys and a kill.
- Odd names, addresses, generations, JSON and values of `GRACE_PERIOD`, paging, and the page's event stream.
- 10,000 silent tunnels with the longest names (the page took 0.2 s), and 1,000 operators with 500 tunnels and a million waiting emails.
- A second server on the same data, and a journal cut short. Both refuse to start.

In a simulation: replacing keys, and the order of emails, while the clock is set back.

Not tried: the page in a real browser, a full disk, `SMTP_LOGIN`, and dropping an email after a day.

## 2027-01-07, at 86e5aa8
The code is as in the review above, so that one's bug and questions are still open. There are two more bugs, and each leaves a disagreement untold.

### Bug: an alert is never passed on if the relay hangs up, or hangs, at the end of its text
**Input.** `GRACE_PERIOD=1s`. Ann is on duty, and Bo and the admin aren't. The relay takes their mail at once. For Ann's, it reads the text up to the final dot, discards it, and closes the connection with no reply. End a of north reports `established` 1, and end b does the same 30 minutes later.

**Right answer.** Bo and the admin get the alert after about 15 minutes, and then the resolution. Rule 7 in NOTES.md says that while the relay would take some operator's email, one bad address never leaves an open disagreement untold. This is neither an outage nor a 530, which are the exceptions that it gives. When the relay answered that dot with 451, or hung up one step earlier, at `DATA`, Bo had the alert after 15 minutes.

**What it did.** Nobody got any email. After 30 minutes the tunnel still had `"alerted": true, "refused": false`. It was the same when the relay kept the connection open and never answered the dot. When the relay delivered Ann's email before hanging up, she got the alert 38 times in 33 minutes, all with one Message-ID, and no resolution.

### Bug: a relay that works, but slowly, is never given any email
**Input.** Ann is on duty, and one tunnel's alert is raised. The relay takes every email, but waits 25 seconds before its greeting, as one may whose lookup of the caller times out. Or it takes 25 seconds to answer `RCPT TO`, or 10 seconds over each of its replies.

**Right answer.** Ann gets the alert within a minute or two, by rule 3. SMTP has a sender wait five minutes for the greeting and for `RCPT TO` (RFC 5321, 4.5.3.2), and README.md asks only that the relay offer TLS. Python's smtplib sent through the same three relays in 25, 25 and 80 seconds.

**What it did.** In all three, nobody had an email after 25 minutes and over 20 tries. With the slow greeting, the tunnel still had `"alerted": true, "refused": false`. With the other two it had `"refused": true`, though the relay had refused nothing. A greeting after 19 seconds worked, and so did 5 seconds over each reply.

### For the owner to decide
1. **Should the page or `/healthz` say when nothing can be saved?** With the disk full, an end's `closed` got 507 for five minutes. The page then said "No tunnel's ends disagree.", with no warning, and `/healthz` said `ok`. It also said `ok` once the journal had been replaced under the server, and reports got 503.
2. **Should a full disk hold up alerts, and count toward a grace period?** An alert that fell due meanwhile wasn't sent until there was room. Another tunnel's ends agreed within its grace period, but that report got 507 until then, so both emails were sent.
3. **Should a change of the server's clock change a grace period?** In a simulation with a grace period of a minute, setting the clock back two hours delayed an open disagreement's alert by two hours. Setting it forward brought both emails for one that lasted five seconds. README.md and NOTES.md warn of this only for silence.
4. **Should a relay's limit on connections slow alerts to three a minute?** The relay allows three connections at once, and answers any more with 554 at the greeting, or 454 at the login. Of 200 alerts, 27 had arrived after nine minutes. With 421 at the greeting, all had in 18 seconds. It looks like the first review's bug, but needs no bad address.
5. **Should an end be shut out after 100,000 reports in a day?** Its next report with an `idempotency-key` got 429, even after a reset and a new key. That was a `closed`, and the tunnel looked well. An end could get there by following README.md, if it has rebooted, beats twice a second, and sends a report after each heartbeat that isn't current.
6. **Should heartbeats survive a limit on file size, as they do a full disk?** Under such a limit, with ten reports a second being refused, 301 of 734 heartbeats got 507 though they were in time. All ten healthy tunnels were at some time shown as silent.

### Tried, with nothing wrong
On the built program, with a stand-in relay that speaks SMTP over TLS, in real time:
- A full disk, made by failing the server's writes with ENOSPC. Heartbeats all worked, even beside 500 silent tunnels, and 20 waiting emails each arrived once.
- `SMTP_LOGIN` with an odd password, and with a wrong one that was then put right.
- Upgrading data from the close of each of the last three tickets, with alerts sent, waiting and not yet due, and then coming on duty. A release from before silence limits refuses data that has one.
- Requests that were half sent as their admin was removed or their key revoked, weak passwords, a stranger guessing an operator's password, capitals in `ADMIN_EMAIL`, and the settings for a proxy.
- Retries of ignored and unchanged reports across a kill and a reset, and both ends using one `idempotency-key`.
- Up to three addresses that hang beside a good one on duty, 1,500 ends keeping their connections with 1,024 open files allowed, and `DATA` as a link.
- With 9,999 open alerts and names full of markup: 64 loads of the board, seven operators coming on duty at once, and nine removals at once. A tunnel with a 3-second limit stayed well through those changes.

In a simulation: dropping an email after a day of 451.

Not tried: the page in a real browser.
