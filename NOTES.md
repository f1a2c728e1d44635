# Notes

## Open questions about the spec
- **What if security takes away a zone that an escort's current visitor needs?** The spec lets them change clearances, and also says that an assigned escort always covers the visit. The change is refused until the visit has ended. If it's urgent, security takes the escort off duty, ends the visit, and then makes the change.
- **May an escort whom security took off duty check in again?** Yes, since the spec gives no other way back. To keep someone from working, security removes them from the roster.
- **How does the server know who is security?** The spec doesn't say. Each kiosk, escort and member of security signs in with a token of their own. TCP is plain, as the spec asks, so whoever can read the network can read the tokens.
- **Who goes first among visitors who need different zones?** The spec only orders those with the same zones. A free escort goes to the longest-waiting visitor whom they're cleared for.

## Rules that must always hold
1. My escort is cleared for every zone that I need, for as long as my visit lasts.
2. No escort serves two visits at once, even across a restart.
3. Nobody who came after me, and needs the same zones, gets an escort while I'm still waiting.
4. The same zones name the same queue, in any order and with any repeats, and different zones never do.
5. A change to the roster or to clearances that the server has confirmed survives a restart.
6. I'm not kept waiting while an escort who could take me is free, and once I've left, no escort is kept for me.
7. Only security changes clearances, and only my kiosk, my escort or security ends my visit.

## Other rules
- Among the free escorts who could take a visitor, the one with the fewest clearances goes, and then the first by name.
- An escort who checks out or is taken off duty during a visit finishes it, and gets no other. They can't be removed until it ends.
- Closing a connection doesn't check an escort out, or end a visit that its kiosk was told of. Visits never time out.
- A kiosk that closes only its sending side has canceled too.
- A visitor whom no escort is cleared for still waits, since security may change that.
- Waits don't survive a restart, since their connections don't. Kiosks ask again, and are served in their new order.
- If the server crashes or its disk fails just as a visit begins, or the reply is lost, the visit may be under way without its kiosk knowing. It stays until it's ended, so a kiosk that got no clear answer should check `VISITS` before it asks again.
- If a visit can't be saved, its request fails, and the visitor loses their place.
- Someone else's visit gets `ERR no_such_visit`, as an ended one does. A visit's id is never used again. Ids count up across all kiosks, so they show how many visits there have been.
- A handheld that's watching gets the latest status, and may skip one that lasted only a moment.
- A run of spaces in a visitor's name becomes one space.
- A client has 60 s to sign in, and after that may stay silent for as long as it likes.
