# Notes

## Open questions
- **Should someone else be told when an alert bounces?** If the relay says for an hour that the only recipient's address is bad, the alert is dropped, an error is logged, and the page still says "Alerted". It could go to the off-duty operators instead.
- **Should it be possible to remove an admin?** Here it isn't, so one who leaves the team keeps their access, and a forgotten admin password can only be got round by starting with a new `ADMIN_EMAIL`. That setting could instead name the only admin.
- **How long may a refused email hold up the next one about its tunnel?** Here, an hour or a day, as below. A shorter time would lose emails to a relay's sending limit, and not waiting would let them arrive out of order.
- **Should anyone get a removed operator's waiting emails about disagreements that have ended?** Here nobody does, so a disagreement can pass with no email at all if its only recipient is removed before the relay takes them.
- **What does "differ by at most one generation" compare?** Here, the newest generation of each end. So an end on keys 1 and 2 agrees with one on keys 2 and 3, which happens when one rekey follows another.
- **Should a rekey that never finishes raise an alert?** The spec calls the overlap brief, but gives it no limit. Here an end that stays on keys 1 and 2 agrees with one on key 1 for as long as neither reports anything else.
- **May an end start counting generations again, as after a reboot?** The spec says that a lower generation never changes the state, so here it may not, even after `closed`. Its later reports are ignored, with no sign on the page, as they are after one whose generation is too high by mistake. An admin has to remove the tunnel and add it again.
- **Which of two reports with the same generation is newer?** Reports have no sequence number, so the one that arrives last wins. An end has to send its reports one at a time.
- **Should an end that falls silent raise an alert?** The spec has no heartbeat, so an end's last report stands until its next one.

## Rules that must always hold
1. A normal rekey is never called a disagreement, and ends that share no key always are, unless neither has one.
2. Nobody is emailed about a disagreement that's resolved within the grace period.
3. A disagreement that outlasts the grace period gets one alert, and one resolution email after it, even if the server restarts or the mail relay is down.
4. A report with a lower generation than the end's last report never changes the tunnel's state.
5. A key can report only for its own end of its own tunnel, and only operators can see the tunnels.

## Other rules
- A disagreement lasts until the ends agree, however their reports change meanwhile. If it starts again, it's a new one, with a new grace period.
- Times are the server's, as each report arrives. One that arrives exactly as the grace period ends is too late, and the period keeps running while the server is down.
- A new `GRACE_PERIOD` applies only to disagreements that open afterward.
- Two closed ends agree, whatever their generations.
- An alert goes to those on duty as it's raised, or to every operator if nobody is. Whoever comes on duty later sees it only on the page.
- The resolution goes to those who got the alert, even if they're now off duty. If they've all been removed, it goes to those whom a new alert would.
- Removing a tunnel revokes its keys, and sends the resolution if its disagreement has outlasted the grace period.
- Each operator gets a tunnel's emails in order. They wait in memory and on disk for as long as the relay is down, and the page shows how many are waiting.
- If the relay keeps refusing an email's address or text for an hour, it's dropped and an error is logged. So is one that it has turned away for a day in any other way, as with a 451 or a 554, but only if a newer one about the same tunnel is waiting behind it. A gap between two refusals, such as an outage, counts as five minutes at most.
- A new operator is off duty. A removed one is logged out, and isn't sent what was waiting for them. If that includes the alert of an open disagreement, and nobody else who was alerted is left, it's raised again. An admin can't be removed.
- The admin chooses an operator's first password, and so knows it until they change it. If it's forgotten, remove the operator and add them again.
- An end has one key, which is shown only once. Issuing another ends the old one at once.
- Tunnels have unique names. A name or a site is one line of up to 100 characters.
- There can be 10,000 tunnels and 1,000 operators.
