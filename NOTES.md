# Notes

## Open questions
- **Should the page warn of a full disk before any report has been turned away?** The ticket starts the warning at such a report, but rule 15 could be read as asking for more. Here the server tries the disk only as it starts and while it's warning, so that an idle one writes nothing. No report has been lost until then, but an alert that falls due waits for room, with its row still saying "Due".

## Rules that must always hold
1. A normal rekey is never called a disagreement unless an end is silent, and ends that share no key always are, unless neither has one.
2. Nobody is emailed about a disagreement that's resolved within the grace period.
3. A disagreement that outlasts the grace period gets one alert, and one resolution email after it, even if the server restarts or the mail relay is down, and whatever mix of silence, reports and resets keeps it open.
4. A report with a lower generation than the end's last report never changes the tunnel's state. Only an admin's reset makes the server forget that last report.
5. A key can report only for its own end of its own tunnel, and only operators can see the tunnels.
6. A removed admin can do and see nothing, and there's always an admin left.
7. While the relay would take some operator's email, one bad address never leaves an open disagreement untold.
8. No operator gets two alerts for one disagreement, and everyone who's sent its alert is sent its resolution, unless removed.
9. A tunnel with a silence limit never looks well once an end's clock has run out, and an end that's always heard in time is never called silent.
10. A heartbeat never changes a report.
11. Nobody comes on duty and is left without the alert of an open disagreement, even if the server restarts or the relay is down.
12. Coming on duty brings no email about a disagreement that has already ended, and moves no deadline.
13. While a disagreement is open, each operator who's owed its alert gets it once the relay will take their mail.
14. One operator's bad address never holds up another's emails.
15. The page never goes on looking well while reports can't be saved.

## Other rules
- A disagreement lasts until neither end is silent and the reports agree, however they change meanwhile. If it starts again, it's a new one, with a new grace period.
- Times are the server's, as each report arrives. One that arrives exactly as the grace period ends is too late, and the period keeps running while the server is down.
- A new `GRACE_PERIOD` applies only to disagreements that open afterward.
- Two closed ends agree, whatever their generations.
- "Differ by at most one generation" compares each end's newest. So an end on keys 1 and 2 agrees with one on keys 2 and 3.
- A rekey has no time limit. An end's last report stands until its next or a reset, so an unfinished rekey raises no alert, and nor does silence if the tunnel has no limit.
- An end is *heard* when its heartbeat is current or its report is applied. It goes *silent* when its tunnel's whole limit passes without that, even if it's closed or has never reported, and stays so until it's heard or the limit is taken off.
- An end's clock starts again when it's heard, when the limit is set to a different value, and when the server starts. Only the first of those ends a silence. It runs by the server's time, so setting that back can delay a silence.
- A tunnel with a silent end is in disagreement, whatever the reports say. If one is already open, it continues with the deadline that it had.
- If the server is late to save a silence, as when its disk is full, it's paused, or its clock jumps forward, the end is silent and the disagreement open since the end's clock ran out. But the grace period starts as that's saved, so a silence that ends before then brings no email.
- A heartbeat's `idempotency-key` is ignored, so each one counts. A heartbeat refreshes the page only if it ends a silence.
- An end can't start counting generations again by itself, even after `closed`. Its lower reports are ignored, as they are after one that was too high by mistake, and the page shows that only as silence. An admin has to reset the end.
- A reset forgets one end's last report, and leaves its key, silence and clock alone. A retry of a report from before the reset still gets its first answer, and isn't applied.
- If a reset, or taking the limit off, ends a disagreement that has outlasted its grace period, the resolution has the usual subject, and says that an admin's change ended it.
- Of two reports with the same generation, the one that arrives last wins, so an end has to send them one at a time.
- An alert goes to those on duty as it's raised, or to every operator if nobody is.
- An operator *comes on duty* when their `on_duty` goes from false to true, whoever sets it. They're then sent the alert of each open disagreement that has outlasted its grace period, unless they have it already, however long ago that was, or it's waiting for them. It shows the ends as they are then, and has a line that says why it was sent. It's a copy like any other, so it can be refused or accepted, going off duty doesn't cancel it, and the resolution follows it.
- An operator whose copy an earlier release dropped is sent a new one as they next come on duty, with its own 15 minutes. A copy that was dropped before the server kept a record of drops counts as sent.
- An alert that's overdue as someone comes on duty, as just after a restart, is first raised for those who were on duty until then, or for every operator if nobody was.
- An open disagreement's alert has *failed* when the relay has accepted no copy, and has been refusing the copy of each remaining recipient for 15 minutes. Any wording of a refusal counts, and a copy that waits behind a refused email is being refused too. The time is counted as it is for dropping an email, below, so an outage isn't a refusal. Each copy's refusals are counted only as it's tried, so a large backlog takes longer to fail. But a refusal that takes over a minute, as when the relay hangs, counts from the start of that try, and for every alert that's waiting for that operator.
- The relay may take two minutes over each reply, and ten at the end of the text, however long that makes in all. That's no refusal.
- A 530 in answer to the recipient's address, or at any later step, counts as a 451 does. So does a relay that hangs up or stops answering there, even at the end of the text. A 530 before that, or a refused login, is an outage.
- A failed alert is passed on to every operator who hasn't been sent it, on duty or not, with a line that says why. That includes one who's added later, for as long as the relay has accepted no copy. Nothing is passed on once the disagreement has ended.
- From the failure until the relay accepts some copy, the tunnel's row says "Alert refused" in place of "Alerted", and its `disagreement` has `"refused": true`, even if there's nobody to pass it to.
- The resolution goes to those who got the alert, even if they're now off duty. If they've all been removed, it goes to those whom a new alert would.
- Removing a tunnel revokes its keys, and sends the resolution if its disagreement has outlasted the grace period.
- Each operator gets a tunnel's emails in order, over as many as eight connections of their own. They wait in memory and on disk for as long as the relay is down, and the page shows how many are waiting.
- No copy of an alert is dropped while its disagreement is open, but its refusals are counted. Any other email is dropped at a refusal of its address or text, once those have lasted an hour, and an error is logged. So is one that it has turned away for a day in any other way, as with a 451 or a 554, but only if a newer one about the same tunnel is waiting behind it. A gap between two refusals, such as an outage, counts as five minutes at most.
- A new operator is off duty. A removed one is logged out, and isn't sent what was waiting for them. If that includes the alert of an open disagreement, and nobody else who was alerted is left, it's raised again, as a new alert with its own 15 minutes. Nobody gets their emails about disagreements that have ended.
- Only the admin whom `ADMIN_EMAIL` names at the current start may remove another admin, and nobody can remove that one. It works as any operator's removal does, and the ends' keys that the removed admin issued keep working.
- A start never changes an operator's role or password, and never brings back a removed admin.
- The warning that reports can't be saved begins when saving one fails with a 5xx, or when a trial save fails as the server starts. It ends when a trial works, at least 20 seconds after the last failure. A trial needs 4 KB for each operator, and 4 KB more.
- A refresh of the page leaves its buttons in place, so that it can't take away the keyboard's focus or a click.
- The admin chooses an operator's first password, and so knows it until they change it. If it's forgotten, remove the operator and add them again.
- An end has one key, which is shown only once. Issuing another ends the old one at once.
- Tunnels have unique names. A name or a site is one line of up to 100 characters.
- There can be 10,000 tunnels and 1,000 operators.
