# Notes

## Rules that must always hold
1. My escort is cleared for every zone that I need, for as long as my visit lasts.
2. No escort serves two visits at once, even across a restart. Nor does one have two offers at once, or an offer and a visit.
3. Nobody who came after me, and needs the same zones, gets an escort while I'm still waiting. A visitor comes when the server reads their `REQUEST`.
4. The same zones name the same queue, in any order and with any repeats, and different zones never do.
5. Once a change has its `OK`, it survives a restart, and nothing that's asked afterwards is served as if it hadn't happened, however busy or broken the disk is.
6. I'm not kept waiting while an escort who could take me is free, and once I've left, no escort is kept for me. These are the only exceptions:
   - I wait while my visit, or the one whose turn it is, can't be saved yet.
   - With `--accept-within`, I may wait while my own offer is open, while an earlier visitor with the same zones still waits, or while that escort is away, has declined me or has another offer.
   - If a change that withdraws an offer is saved ahead of its `ACCEPT`, nobody gets a new offer until that `ACCEPT`'s save has ended, so that its visitor isn't passed over.
   - After an `ACCEPT` or a `HANDOVER` gets `ERR outcome_unknown`, its escort may have a visit. So they lose any offer, and get no other until the saved roster can be read. Their handheld doesn't show that visit until then.
   - If my kiosk closes while my visit is being saved, my escort is kept until the server has ended that visit. While the disk is failing it tries once a second, until it's stopped.
   - Kiosks send no acknowledgment, so my visit may be under way without my kiosk knowing, after a lost reply, a crash, a shutdown or a save whose outcome is unknown. It stays until someone ends it.
7. Only security changes clearances or hands a visit over, and only my kiosk, my escort or security ends my visit.
8. No caller has more connections signed in than the limit, and none is refused as over it while they're under it. A connection ends when the server notices its close, so one that closes during a save counts until that save ends.
9. I never lose my place in the line because a save did nothing, or because an offer was declined, lapsed or was withdrawn.
10. After `ERR unavailable`, nothing was done, except that an `ACCEPT` has started its offer's time again.
11. With `--accept-within`, no visit begins unless its escort accepted the offer of that very visitor.
12. My visit keeps its id, and has exactly one escort at every moment of a handover, even if the server is killed partway.
13. The server never ends, by itself, a visit that my kiosk has been shown.

## Other rules
- A free escort goes to the longest-waiting visitor whom they're cleared for. Among the free escorts who could take a visitor, the one with the fewest clearances goes, and then the first by name.
- A visitor whom no escort is cleared for still waits, and one kiosk's visitors may have all of the escorts.
- An escort who checks out or is taken off duty during a visit finishes it, and gets no other. They may check in again after `OFFDUTY`, so to keep someone from working, security removes them.
- A handover leaves the old escort as an `END` would. One to the escort who has the visit gets `OK` even if they're off duty.
- Closing a connection doesn't check an escort out, or end a visit that its kiosk was told of. Visits never time out.
- Visit ids count up across all kiosks, and none is used again.
- A kiosk that closes only its sending side has canceled too.
- The 64 KB that cancels a wait is all that's behind the `REQUEST` until its reply, even if it came in the same write and an escort was free. That kiosk is sent nothing, and none of those requests is carried out.
- The server ends a visit whose kiosk canceled while it was being saved. It also ends one whose reply can't be sent, unless the kiosk has already seen it in `VISITS`. Its escort and security see it until it has ended.
- A change that's been saved gets its `OK` without waiting for a failing disk to recover.
- Without `--accept-within`, when a visit certainly wasn't saved, the server logs that and tries again about once a second. Nobody takes its visitor's turn, even with other zones. They stay in `WAITING` with their seconds still counting, until it's saved or a close, the timeout or a shutdown ends the wait.
- A restart forgets waits, offers, declines and who is away. Kiosks ask again, and are served in their new order.
- A handheld that's watching gets the latest status, and may skip one that lasted only a moment.
- A run of spaces in a visitor's name becomes one space.
- `ERR too_many_connections` doesn't count as a bad token, and the caller's other connections and waits go on.
- A client has 60 s in all to sign in. After that it may stay silent for as long as it likes between requests, and for 60 s partway through one.

### With `--accept-within`
- Of the visitors who need the same zones, only the first can have an offer, and only one at a time. The longest-waiting visitor who can be offered goes first, and an offer doesn't move because a better escort comes free.
- A visitor who has an offer stays in `WAITING`, their timeout keeps running, and their kiosk hears nothing yet.
- An offer's id never names another offer, even after a restart.
- An escort who declines is free for other zones, but isn't offered that visitor again.
- `CHECKIN` ends being away and forgets that escort's declines, even if they're already on duty, and so does going off duty. A `CHECKIN` leaves an open offer as it is.
- An offer is withdrawn when its visitor's wait ends, or its escort goes off duty, is removed, is handed a visit or loses a zone that the visitor needs. It's then no longer shown, even if it had been accepted. It never gets those requests refused, and a withdrawal makes nobody away.
- After a decline, a lapse or a withdrawal, a visitor who still waits is offered at once to the next escort who can take them.
- While an `ACCEPT` is being saved, its offer can't lapse, and another answer to it waits. If that save certainly did nothing, the offer stays open, and the server doesn't try again by itself. Otherwise the other answer gets `ERR no_such_offer`.
- If the server can't tell whether an `ACCEPT` was saved, the escort and the kiosk both get `ERR outcome_unknown`, and the wait ends.
- An escort who is away, or who declined a visitor, can still be handed that visit, and stays away if they were.
- If a handover's new escort has accepted an offer, whichever is saved first wins, and the other gets `ERR cannot_take` or `ERR no_such_offer`.
