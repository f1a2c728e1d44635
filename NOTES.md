# Notes

## Open questions about the spec
None.

## Rules that must always hold
1. My escort is cleared for every zone that I need, for as long as my visit lasts.
2. No escort serves two visits at once, even across a restart.
3. Nobody who came after me, and needs the same zones, gets an escort while I'm still waiting. A visitor comes when the server reads their `REQUEST`.
4. The same zones name the same queue, in any order and with any repeats, and different zones never do.
5. A change to the roster or to clearances that the server has confirmed survives a restart.
6. I'm not kept waiting while an escort who could take me is free, unless my visit, or the one whose turn it is, can't be saved yet. With `--accept-within`, I may also wait beside one, but only while my own offer is open, that escort is away or has declined me, an earlier visitor with the same zones still waits, or an `ACCEPT` that a change has overtaken is still being saved. Once I've left, no escort is kept for me.
7. Only security changes clearances, and only my kiosk, my escort or security ends my visit.
8. No caller has more connections signed in than the limit, and none is refused as over it while they're under it. A connection ends when the server notices its close, so one that closes during a save counts until that save ends.
9. A save that did nothing never costs me my place in the line.
10. After `ERR unavailable`, nothing was done, except that an `ACCEPT` has started its offer's time again.
11. With `--accept-within`, no visit begins unless its escort accepted the offer of that very visitor.
12. An offer that's declined, lapses or is withdrawn never costs me my place in the line.
13. No escort has two offers at once, or an offer and a visit.
14. My visit keeps its id, and has exactly one escort at every moment of a handover, even if the server is killed partway.
15. Only security hands a visit over.
16. Once a change has its `OK`, nothing that's asked afterwards is served as if it hadn't happened, however busy or broken the disk is. Every later offer, status, listing and choice of visitor and escort counts it.
17. The server never ends, by itself, a visit that my kiosk has been shown.

## Other rules
- A change that's been saved gets its `OK` without waiting for a failing disk to recover.
- A free escort goes to the longest-waiting visitor whom they're cleared for.
- Among the free escorts who could take a visitor, the one with the fewest clearances goes, and then the first by name.
- One kiosk's visitors may have all of the escorts.
- A zone that a visit needs can't be taken away until the visit ends or is handed over.
- An escort may check in again after `OFFDUTY`. To keep someone from working, security removes them.
- An escort who checks out or is taken off duty during a visit finishes it, and gets no other. They can't be removed until it ends or is handed over.
- A visit is only handed to an escort who is on duty, has no other and is cleared for all of its zones. Handing it to the escort who has it changes nothing, and gets `OK` even if they're off duty.
- A handover leaves the old escort as an `END` would, and sends the kiosk nothing.
- Closing a connection doesn't check an escort out, or end a visit that its kiosk was told of. Visits never time out.
- A kiosk that closes only its sending side has canceled too.
- The 64 KB that cancels a wait is all that's behind the `REQUEST` until its reply, even if it came in the same write and an escort was free. That kiosk is sent nothing, none of those requests is carried out, and a visit that was being saved is ended as after a close.
- Without `--accept-within`, when a visit certainly wasn't saved, the server logs that and tries again about once a second. Its kiosk is told nothing yet, and nobody takes its visitor's turn, even with other zones. They stay in `WAITING` with their seconds still counting, until it's saved or a close, the timeout or a shutdown ends the wait.
- A visitor whom no escort is cleared for still waits, since security may change that.
- Waits don't survive a restart, since their connections don't. Kiosks ask again, and are served in their new order.
- Kiosks send no acknowledgment, so a visit may be under way without its kiosk knowing, after a lost reply, a crash, a shutdown or `ERR outcome_unknown`. It stays until someone ends it, despite rule 6. A kiosk that got no clear answer checks `VISITS` before it asks again.
- If a kiosk closes while its visit is being saved, the server ends that visit. While the disk is failing it tries once a second, until the server is stopped. Meanwhile that kiosk's `VISITS` leaves the visit out, though its escort and security see it.
- A visit whose reply can't be sent is ended in the same way, unless its kiosk has already seen it in `VISITS`.
- Someone else's visit gets `ERR no_such_visit`, as an ended one does. Visit ids count up across all kiosks, and none is used again.
- A handheld that's watching gets the latest status, and may skip one that lasted only a moment.
- A run of spaces in a visitor's name becomes one space.
- A blank line, or one that isn't UTF-8, gets `ERR unknown_command`.
- Callers sign in by token, over plain TCP, so whoever can read the network can read the tokens.
- `ERR too_many_connections` doesn't count as a bad token, and the caller's other connections and waits go on.
- A client has 60 s in all to sign in. After that it may stay silent for as long as it likes between requests, and for 60 s partway through one.

### With `--accept-within`
- Of the visitors who need the same zones, only the first can have an offer, and only one at a time. The longest-waiting visitor who can be offered goes first, and the escort is chosen as without the option.
- An escort who has an offer isn't free for anyone else. An offer doesn't move because a better escort comes free.
- A visitor who has an offer stays in `WAITING`, their timeout keeps running, and their kiosk hears nothing yet.
- An offer's id never names another offer, even after a restart.
- An offer can't lapse while its `ACCEPT` is being saved. If that save certainly did nothing, the offer stays open with its time started again, and the server doesn't try again by itself. If the server can't tell, the escort and the kiosk both get `ERR outcome_unknown`, and the wait ends.
- An escort who declines is free for other zones, but isn't offered that visitor again.
- An escort whose offer lapses is away, and gets no offers. Going off duty ends that.
- `CHECKIN` ends being away and forgets that escort's declines, even if they're already on duty. It leaves an open offer as it is.
- An offer is withdrawn when its visitor's wait ends, or its escort goes off duty, is removed, is handed a visit or loses a zone that the visitor needs. It never gets those requests refused, and a withdrawal makes nobody away.
- After a decline, a lapse or a withdrawal, a visitor who still waits is offered at once to the next escort who can take them.
- If a change that withdraws an offer is saved ahead of its `ACCEPT`, the offer is no longer shown. Nobody gets a new offer until that `ACCEPT`'s save has ended, so that its visitor isn't passed over.
- An answer to an offer whose `ACCEPT` is being saved waits for that save. It then gets `ERR no_such_offer`, unless the save did nothing.
- After an `ACCEPT` gets `ERR outcome_unknown`, its escort gets no offer until the saved roster can be read, despite rule 6, since they may have a visit. Their handheld shows `STATUS free` until then.
- A handover begins no visit, so it needs no offer. An escort who is away, or who declined that visitor, can be handed the visit, and stays away if they were.
- If the new escort has accepted an offer, whichever is saved first wins, and the other gets `ERR cannot_take` or `ERR no_such_offer`.
- After a `HANDOVER` gets `ERR outcome_unknown`, the escort that it named may have a visit. So their offer is withdrawn, and they get no other until the saved roster can be read, despite rule 6.
- A `CHECKIN` has to be saved to count, so after `ERR unavailable` its escort is still away, and their declines stand.
- A restart forgets offers, declines and who is away.
