# Notes

## Open questions
- **What does "differ by at most one generation" compare?** Here, the newest generation of each end. So an end on keys 1 and 2 agrees with one on keys 2 and 3, which happens when one rekey follows another.
- **Should a rekey that never finishes raise an alert?** The spec calls the overlap brief, but gives it no limit. Here an end that stays on keys 1 and 2 agrees with one on key 1 for as long as neither reports anything else.
- **May an end start counting generations again, as after a reboot?** The spec says that a lower generation never changes the state, so here it may not, even after `closed`. An admin has to remove the tunnel and add it again.
- **Which of two reports with the same generation is newer?** Reports have no sequence number, so the one that arrives last wins. An end has to send its reports one at a time.
- **Should an end that falls silent raise an alert?** The spec has no heartbeat, so an end's last report stands until its next one.

## Rules that must always hold
1. A normal rekey is never called a disagreement, and ends that share no key always are, unless neither has one.
2. Nobody is emailed about a disagreement that's resolved within the grace period.
3. A disagreement that outlasts the grace period gets one alert, and one resolution email after it, even if the server restarts or the mail relay is down.
4. A report with a lower generation than the end's last report never changes the tunnel's state.
5. A key can report only for its own end of its own tunnel, and only operators can see the tunnels.
