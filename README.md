# Lobby escort dispatch

A TCP server where lobby kiosks wait for an escort who is cleared for every zone that a visitor needs. Escorts check in and out from handhelds, and security keeps the roster. The roster, who is on duty and the visits under way survive a restart.

## Running it

    stet build
    export TOKENS=security/sam:sams-secret-token,escort/ann:anns-secret-token,kiosk/north:norths-secret-token
    tmp/main --listen 127.0.0.1:7000

- `TOKENS` has a `ROLE/NAME:TOKEN` for each kiosk, escort and member of security. Use random tokens of 16 bytes or more. They're read at startup, so a new one needs a restart.
- `--data DIR` is where the roster is saved, `data` by default.
- `--max-wait 15m` is how long a visitor waits before the request times out.
- `--accept-within 30s` has each visitor offered to an escort first, who has that long to answer. Without it, a visit begins as soon as an escort is free.
- `--max-per-caller 200` is how many connections each kiosk, escort and member of security may have signed in at once, whether they're idle, waiting or watching. A caller is a role and a name. A further `AUTH` gets `ERR too_many_connections`, until one of their connections ends. Raise it for a busy kiosk. Several faulty callers together can still fill the server.
- Each waiting visitor takes a connection, so a full lobby needs `ulimit -Hn` to be 3,000 or so. With 1,024, the server is full at about 700.

Stop it with SIGTERM before you install a new build, which won't start on the log that a killed one left.

Here are three connections to it, from `nc 127.0.0.1 7000` or the like. The kiosk's reply comes when Ann checks in.

    sam>   AUTH sams-secret-token              OK security sam
    sam>   CLEARANCES ann servers,labs,suite   OK
    north> AUTH norths-secret-token            OK kiosk north
    north> REQUEST servers,labs,labs Lee Park
    sam>   WAITING                             OK 1
                                               4 north labs,servers Lee Park
    ann>   AUTH anns-secret-token              OK escort ann
    ann>   CHECKIN                             OK
    north>                                     OK 1 ann
    ann>   WATCH                               OK
                                               STATUS visit 1 north labs,servers Lee Park
    ann>   END 1                               OK
                                               STATUS free

## The protocol
A request is one line of words, and the first has to be `AUTH token`. The token is the rest of that line, without the spaces around it, and any inside it count exactly. Each request gets one reply, in order, which is `OK …` or `ERR reason`. A listing is `OK n` and then n lines.

| Who | Request | Reply |
|-|-|-|
| Kiosk | `REQUEST zones visitor's name` | `OK visit escort`, once there is one. Close the connection to cancel. To have several visitors waiting, open a connection for each. |
| The visit's kiosk or escort, or security | `END visit` | `OK`, and the escort is free |
| Escort | `CHECKIN`, `CHECKOUT` | `OK` |
| Escort | `WATCH` | `OK`. Then, at once and between replies whenever it changes, `STATUS off`, `STATUS free`, `STATUS away`, `STATUS offer id kiosk zones name` or `STATUS visit id kiosk zones name` |
| The offer's escort | `ACCEPT id` | `OK visit`, once it's saved, and the kiosk gets its reply |
| The offer's escort | `DECLINE id` | `OK`, and the visitor is offered to the next escort |
| Security | `CLEARANCES escort zones` | `OK`. It replaces their clearances, or adds a new escort, who is off duty |
| Security | `OFFDUTY escort`, `REMOVE escort` | `OK` |
| Security | `HANDOVER visit escort` | `OK`, once it's saved, and that escort has the visit. Or else the first that applies of `ERR no_such_visit`, `ERR no_such_escort` and `ERR cannot_take` |
| Security | `WAITING` | Lines of `seconds kiosk zones name`, longest wait first |
| Security | `ROSTER` | Lines of `escort on zones`, `escort away zones` or `escort off zones`, by name |
| Anyone | `VISITS` | Lines of `visit escort kiosk zones name`, oldest first. A kiosk or an escort sees only their own, and a kiosk doesn't see one that the server is ending because it closed |
| Anyone | `OFFERS` | Lines of `id escort kiosk zones name`, oldest first. A kiosk or an escort sees only their own |

There are only offers with `--accept-within`. An escort who doesn't answer one in time is away, and gets no more until they send `CHECKIN`. An offer's id is one word, and any but that of the escort's own open offer gets `ERR no_such_offer`. NOTES.md has the rules for offers.

A visit that's handed over keeps its id, kiosk, zones and name. Neither escort is asked, and the kiosk is sent nothing. The new escort has to be on duty, be cleared for the visit and have no other, and any offer that they have is withdrawn. Naming the escort who already has the visit changes nothing, so it's safe to send again.

To remove a busy escort, or take away a zone that their visit needs, send `OFFDUTY` first. Then end the visit or hand it over. Otherwise they may be given the next visitor at once, and the change gets `ERR on_visit` again.

A visitor comes when the server reads their `REQUEST`, and a connection ends when the server notices its close. A busy server may read different connections out of order. Once a visitor is in `WAITING`, nobody who then asks for the same zones goes first.

`zones` is names with commas between them, or `-` for none. Replies give them sorted and without repeats, which is also the key of their queue. A zone's, an escort's or a kiosk's name is 1 to 32 of `a-z`, `0-9`, `_` and `-`, and doesn't begin with `-`. A visitor's name is up to 200 bytes of UTF-8 with no control characters. There's room for 100 zones in a list, 1,000 escorts, 1,000 waiting visitors and 8 KB in a line.

A kiosk that sends 64 KB (65,536 bytes) or more while its visitor is waiting has canceled. The visitor leaves the line, and the connection is closed. Less than that is answered in order, after the `REQUEST`.

src/refusal.stet explains most reasons. The others are `line_too_long`, `server_full`, and two for a failing disk: after `unavailable` nothing was done, and after `outcome_unknown` it may have been. A `REQUEST` never gets `unavailable`: its visitor keeps their place, and waits for the disk. An `ACCEPT` that gets it can be sent again. The server closes the connection after a failed sign-in, `unknown_command`, `line_too_long` and `server_full`.

## What's proved
**The roster,** for every command that's saved:
- An escort on a visit is cleared for every one of its zones.
- A visit only begins with, or is handed to, an escort who is on duty and has no other. It lasts until its kiosk, its escort or security ends it by its id, and any of those can.
- While a visit lasts, it keeps its id, kiosk, zones and name, and has exactly one escort. That escort only changes by a handover of that visit.
- A handover moves the visit and changes nothing else, or nothing at all if that escort already has it. It's refused just when the visit isn't under way, the escort isn't on the roster or they can't take it, and for the first of those reasons.
- An escort's clearances, duty and place on the roster only change by a command that says so. A command that's accepted has been carried out, and one that's refused has changed nothing.
- Each visit's id is higher than all before it.

These stop at the roster in memory. Getting a command to it and bringing it back after a restart are only tested.

**Who may do what,** for whoever signed in on a connection:
- Only security changes clearances, removes an escort, hands a visit over, or lists the roster or the line. Only an escort checks themselves in, and only they or security take them off duty.
- A request for an escort comes from a kiosk, and is made in that kiosk's name. An `END` is made in its sender's name.
- Only an escort accepts or declines an offer, and only their own.
- A kiosk's or an escort's list of visits or of offers has all of their own and no others, leaving out an offer that a change has ended, and for a kiosk, a visit that has just ended or that the server is ending. Only an escort can `WATCH`, and they only see their own status.
- Ending someone else's visit gets the same refusal as ending one that doesn't exist.
- The only change that the server makes unasked is to end a visit in a kiosk's name. It keeps trying until that's done or it has to stop. It first marks the visit, and a kiosk's `VISITS` leaves out marked ones. It doesn't begin if `VISITS` has shown the visit while its reply was being sent. That the mark lasts until the visit has ended, that `VISITS` waits for a save that's just ending, that the server only ends a visit whose kiosk closed before its reply, and that it doesn't stop too soon, are only tested.

These don't cover which caller a token belongs to, reading a request's words, wording its reply, or handing each answer from the log back to whoever asked. Nor do they say that a request which is allowed gets through.

**Connections:**
- No caller is counted as having more than the limit, and a sign-in is refused as over it just when their own count is at it.
- Requests are only served on a connection that was added to its caller's count. Adding or removing one leaves the others as they were.

That the limit is the one that was set, and that a connection is taken off the count when it ends and no sooner, are only tested.

**The line and offers** work from a copy of the roster, so "free", "on duty" and "cleared" in the next two lists mean as that copy shows them. The copy is read in the same save as each change. It's proved that a change is only answered if that read worked, and that the line takes the roster that it's given. That the line is given it before the `OK` is sent, so that whatever is asked afterwards counts the change, is only tested.

**The line.** With `--accept-within`, the rules for offers take the place of those about turns:
- The turn never goes to a visitor while an earlier one needs the same zones, or could be taken by a free escort. It's somebody's turn whenever a free escort could take anybody.
- A visit only begins at its visitor's turn. Of the escorts who can take them, it goes to the one with the fewest clearances, and then the first by name.
- A save that did nothing never ends a wait with an error, or moves the visitor back in the line. That the server does try again, and doesn't time them out early, is only tested.
- A visit isn't tried again once it has been saved, or may have been.
- Whenever a visitor leaves or the copy changes, the line signals the queue of the visitor whose turn it is. That the signal reaches their kiosk is only tested.

**Offers,** with `--accept-within`:
- A visit only begins with an escort who has accepted an offer of that visitor. Only that escort's `ACCEPT`, with that offer's id, accepts it.
- Making, declining, lapsing or withdrawing an offer leaves the line as it was. An `ACCEPT` takes only its own visitor out of the line, and only if their visit began or may have.
- No escort and no visitor has two offers. Each is of a visitor who is waiting, and is the first with their zones.
- Until it's accepted, an offer's escort is on duty, is cleared for it and has no visit. No offer is listed for, or shown to, an escort who is off duty, isn't cleared for it or has a visit.
- A handover with an unknown outcome withdraws the new escort's offer, unless they've already accepted it. The line isn't told of a change that was refused or did nothing. That the offers then stay as they were is only tested.
- No offer is made to an escort who is away or has declined that visitor. That being away and declines last until a `CHECKIN` or going off duty, and then end, is only tested.
- Only a lapse makes anyone away, and an offer doesn't lapse before its deadline or while it's being saved.
- A visitor who is first with their zones has an offer, unless every free escort who could take them has another, is away, has declined them or is held back, or an `ACCEPT` whose offer has ended is still being saved.

An escort who may have been given a visit, by a save with an unknown outcome, is held back from offers until the roster can be read. That they're held back for just that long is only tested. So are:
- which visitor and which escort go first, and that an offer doesn't move to another escort without cause
- that an offer lapses after the time that was set
- that no offer's id comes twice
- what the escort is told.

**Zones:**
- A list that's accepted has exactly the zones that were written.
- Two lists have the same key exactly when they have the same members.

## What's checked at run time
A saved roster is checked as it's loaded: its names are valid, each escort on a visit is cleared for it, and no id names two visits or is ahead of the counter.

## What's only tested
The rest is tested, mostly by running the whole server on a simulated network, disk and clock:
- Reading requests, writing replies and signing in, and that no token is logged or saved.
- That each client is told just what a plain model of this page and NOTES.md says, through generated changes, cancels, timeouts, restarts and a full disk. With offers, those runs have answers and lapses in place of timeouts.
- That kiosks are served in those turns without delay, that the line's copy of the roster keeps up, even with a change that's saved late, and that a wait ends on a close, a timeout or a shutdown.
- That on a busy disk, the offers, statuses and choices straight after each kind of change are the model's, and that a removal counts whichever sync is the first to fail.
- That a kiosk which closes while its visit is being saved doesn't keep the escort, even if the disk is full for a while, and that whenever it closes and looks, it's shown the visit just if that stays.
- That a kiosk has canceled just if it sends 64 KB or more, at each stage of its wait.
- That an `ACCEPT` gets the right reply on a slow, full or failing disk, and when it meets another answer, a change of the roster, a close, a timeout or a shutdown.
- That a visit has one escort after a kill, a power failure or a bad disk during its handover, and that nobody who has been told of a handover is then shown an offer to its new escort.
- That nothing was done after `ERR unavailable`, for each kind of change, on a full disk and when syncs fail.
- That confirmed changes survive a kill, a power failure and a bad disk, and that a visit's id isn't given again after one.
- That kiosks, escorts and security acting at once get replies that some sequential order explains, with cancels, timeouts, changes of duty, removals and handovers among them. No two kiosks are ever holding the same escort, and a burst of such events leaves nobody waiting beside a free one.

test/run.stet runs the built server with a full roster and a full lobby, with and without offers, which takes about 40 s. It also checks that each kind of change is quick while 1,000 escorts are free and about as many visitors wait for a zone that they lack, and that a visitor leaves the line when their kiosk's close is stuck behind 210 KB. test/leaky_kiosk.stet checks that a kiosk which never closes its connections locks nobody else out of a server with 1,024 file descriptors.
