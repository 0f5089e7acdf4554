# Notes

## Rules that must always hold
1. A normal rekey is never called a disagreement unless an end is silent, and ends that share no key always are, unless neither has one.
2. Nobody is emailed about a disagreement that's resolved within the grace period. Coming on duty moves no deadline, and brings no email about a disagreement that has ended.
3. A disagreement that outlasts the grace period brings each recipient just one alert, and then one resolution unless they're removed. Whoever comes on duty while it's open is a recipient too. For as long as it's open, each gets the alert once the relay will take their mail, and one bad address never leaves it untold while the relay would take another operator's. All of this holds through restarts and relay outages, whatever mix of silence, reports and resets keeps it open.
4. One operator's bad address never holds up another's emails.
5. A report with a lower generation than the end's last report never changes the tunnel's state, and a heartbeat never changes a report. Only an admin's reset makes the server forget that last report.
6. A tunnel with a silence limit never looks well once an end's clock has run out, and an end that's always heard in time is never called silent.
7. Once the server has turned a report away or found at a start that it can't save, the page never goes on looking well while reports can't be saved.
8. A key can report only for its own end of its own tunnel, and only operators can see the tunnels.
9. A removed admin can do and see nothing, and there's always an admin left.

## Other rules
These are the ones that neither SPEC.md nor README.md gives.

### Reports and disagreements
- A disagreement keeps its deadline until neither end is silent and the reports agree, however they change meanwhile.
- Times are the server's, as each report arrives. One that arrives exactly as the grace period ends is too late, and the period keeps running while the server is down.
- A new `GRACE_PERIOD` applies only to disagreements that open afterward.
- A rekey has no time limit. An end's last report stands until its next or a reset, so an unfinished rekey raises no alert.
- Of two reports with the same generation, the one that arrives last wins.
- An end can't start counting generations again by itself, even after `closed` or a report that was too high by mistake. The page shows its ignored reports only as silence.

### Silence
- An end goes silent even if it's closed or has never reported. Neither a new limit nor a restart ends a silence.
- If the server is late to save a silence, as when its disk is full, it's paused, or its clock jumps forward, the end is silent and the disagreement open since the end's clock ran out. But the grace period starts as that's saved, so a silence that ends before then brings no email.
- A heartbeat's `idempotency-key` is ignored, so each one counts. A heartbeat refreshes the page only if it ends a silence.

### Who is emailed
- The resolution goes to those who were sent the alert, even if they're now off duty. If they've all been removed, it goes to those whom a new alert would. It has the usual subject even if an admin's change ended the disagreement.
- Removing a tunnel sends the resolution if its disagreement has outlasted the grace period.
- An alert that's overdue as someone comes on duty, as just after a restart, is first raised for those who were on duty until then, or for every operator if nobody was.
- A removed operator isn't sent what was waiting for them. If that includes the alert of an open disagreement, and nobody else who was alerted is left, it's raised again, as a new alert with its own 15 minutes. Nobody gets their emails about disagreements that have ended.
- Earlier releases dropped refused alerts of open disagreements. An operator whose copy was dropped is sent a new one as they next come on duty, with its own 15 minutes. A copy that was dropped before the server kept a record of drops counts as sent.

### Refusals
- A copy that waits behind a refused email is being refused too.
- A gap between two refusals, such as an outage, counts as five minutes at most.
- A refusal that takes over a minute, as when the relay hangs, counts from the start of that try, and for every alert that's waiting for that operator.
- Only the recipients who are still operators count toward passing an alert on. It's then sent to an operator who's added later too, for as long as the relay has accepted no copy. Nothing is passed on once the disagreement has ended.
- The row says "Alert refused" even if there's nobody to pass the alert to.
- An email that the relay has turned away for a day without calling its address or text bad, as with a 451, a 530, a 554 or a hang-up, is dropped only if a newer one about the same tunnel is waiting behind it. Each drop logs an error.

### A disk that can't be written
- A full disk brings the warning only once a report is turned away, or at a start. Until then an alert that falls due waits for room, with its row still saying "Due".
- The warning ends when a trial save works, at least 20 seconds after the last failure. A trial needs 4 KB for each operator, and 4 KB more.

### Operators, tunnels and the page
- A new operator is off duty, and a removed one is logged out. If an operator forgets their password, remove them and add them again.
- A start never changes an operator's role or password.
- Tunnels have unique names, which are compared exactly, so "north" and "North" differ.
- A refresh of the page leaves its buttons in place, so that it can't take away the keyboard's focus or a click.
