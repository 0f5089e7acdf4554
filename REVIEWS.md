# Reviews

## 2027-01-07, at 19e5011
One bug, which needs a relay that answers 530 for only some addresses.

### Bug: a 530 for one operator's address slows everyone's alerts to three a minute
**Input.** `GRACE_PERIOD=1s`, and no `SMTP_LOGIN`. Ann and Bo are on duty. The relay takes Bo's mail at once, but answers `RCPT TO` for Ann with `530 SMTP authentication is required.`, as one may that wants a login only for outside addresses. End a of each of 100 tunnels reports `established` 1, and end b reports nothing.

**Right answer.** Bo gets his 100 alerts within seconds. Rule 7 in NOTES.md says that while the relay would take some operator's email, one bad address never leaves an open disagreement untold. NOTES.md says that a 530 doesn't count toward an alert's failure, but not that it holds up other people's copies. When Ann's address got a 550, 450 or 421 instead, Bo had 500 alerts in under 15 seconds.

**What it did.** Bo got three a minute. After 20 minutes he had 60, and nobody had been told of the other 40 tunnels. With 20 tunnels, his last came after six minutes. With one email already waiting for Ann, each new alert took 40 seconds to reach him, in place of one.

### For the owner to decide
Each of these follows README.md or NOTES.md, but could hurt. All were seen on the built program.

1. **Should an alert be passed on when just one address gets a 530?** Ann alone is on duty, with the relay above. After 30 minutes nobody had the alert, though the relay would have taken Bo's, and the tunnel was still `"alerted": true, "refused": false`.
2. **Should an alert be passed on when the new shift's copy is refused?** Ann gets the alert. Bo comes on duty, Ann goes off, and Bo's address gets 550 for 64 minutes. His copy is dropped, and isn't sent once his address works. Nobody on duty has been told, the tunnel still shows as alerted, and only the log says otherwise. Rule 11 promises more than this.
3. **Should an alert be sent again once every copy has been dropped?** Every address gets 550 for 79 minutes, and then the relay recovers. Nobody gets the alert of the open disagreement. The tunnel does show as refused.
4. **Should coming back on duty give a waiting copy a new hour?** Ann's copy has had 550 for 58 minutes when she goes off duty and on again. It's dropped within five minutes, her address works from minute 64, and all that she ever gets is the resolution. Had she come back just after the drop, she'd have been owed a new copy.
5. **Should someone else be told when the only alerted operator is removed?** If Ann has had the alert, the disagreement stays open and alerted, and nobody who's left has had an email. If it ended while the relay was down, removing her discards both emails, and nobody ever hears of it.
6. **Should an ignored report show anywhere?** Both ends are on generation 7, with no silence limit, which is the default. End a reboots, and reports `closed` 0 and `established` 1. The tunnel looks well. It also does while one end stays at `rekeyed` 8 and the other at `established` 7.
7. **Should a tunnel that keeps breaking be alerted?** One that was broken for 90% of each grace period, five times running, brought no email.
8. **Should the server's downtime count toward a grace period?** A disagreement opened just before a stop that outlasted the grace period. The end reported agreement as soon as the server was back, and both emails were sent. The other way round, restarts every 3 seconds hid the silence of a tunnel with a 4-second limit.
9. **Is a refused backlog passed on soon enough?** With 2,400 alerts refused for the only operator on duty, the first reached Bo after 26 minutes, and the last nine hadn't after 38.
10. **May coming on duty fail while the server is behind?** With 9,999 alerts overdue for 120 operators, it got 500 after 30 seconds. The retry worked in 8, and heartbeats were answered within 0.1 s throughout.

### Tried, with nothing wrong
On the built program, with a stand-in relay that speaks SMTP over TLS, in real time:
- 17 other ways of refusing, hanging on or cutting off an email. Each failed the alert after about 15 minutes, and one bad address among good ones held up nobody.
- Six callers at once making random reports, resets, limits and changes of duty, through kills and relay outages. In all 566 emails, each operator's alerts and resolutions for a tunnel alternated.
- Strangers, keys, plain operators and cross-site requests on the tunnels' and operators' routes, replacing an admin, and a retried report through six new keys and a kill.
- Odd names, addresses, generations, JSON and values of `GRACE_PERIOD`, paging, and the page's event stream.
- 10,000 silent tunnels with the longest names (the page took 0.2 s), and 1,000 operators with 500 tunnels and a million waiting emails.
- A second server on the same data, and a journal cut short. Both refuse to start.

In a simulation: replacing keys, and the order of emails, while the clock is set back.

Not tried: the page in a real browser, a full disk, `SMTP_LOGIN`, and dropping an email after a day.
