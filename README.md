# Lobby escort dispatch

This server finds an escort for each visitor to an office building. A lobby kiosk tells it which zones a visitor will enter, and waits until an escort who is cleared for all of them is free. Escorts check in and out from handhelds, and security keeps the roster of escorts and their clearances. They all talk to the server in lines of text over TCP. The roster, who is on duty and the visits under way survive a restart.

## Try it
Build the server, give each caller a token, and start it:

    stet build
    export TOKENS=security/sam:sams-secret-token,kiosk/north:norths-secret-token,escort/ann:anns-secret-token,escort/bob:bobs-secret-token
    tmp/main --listen 127.0.0.1:7000

Run `nc 127.0.0.1 7000` in a terminal for each of Sam, north and Ann. Below, the left side is what each one types, and the right side is what they get back. The kiosk's reply only comes when Ann checks in.

    sam>   AUTH sams-secret-token          OK security sam
    sam>   CLEARANCES ann labs,servers     OK
    north> AUTH norths-secret-token        OK kiosk north
    north> REQUEST servers,labs Lee Park
    ann>   AUTH anns-secret-token          OK escort ann
    ann>   CHECKIN                         OK
    north>                                 OK 1 ann
    ann>   WATCH                           OK
                                           STATUS visit 1 north labs,servers Lee Park
    ann>   END 1                           OK
                                           STATUS free

The server can also offer each visitor to an escort first. Stop it with Ctrl-C, and start it again on the same data:

    tmp/main --listen 127.0.0.1:7000 --accept-within 5m

Connect again, with one more terminal for Bob. Ann accepts an offer, and Sam then hands her visit over to Bob. An offer's id is different each time, so use the one that Ann is shown.

    ann>   AUTH anns-secret-token          OK escort ann
    ann>   WATCH                           OK
                                           STATUS free
    north> AUTH norths-secret-token        OK kiosk north
    north> REQUEST labs Kim Ito
    ann>                                   STATUS offer 5f0c9a1be27d4836-1 north labs Kim Ito
    ann>   ACCEPT 5f0c9a1be27d4836-1       OK 2
                                           STATUS visit 2 north labs Kim Ito
    north>                                 OK 2 ann
    sam>   AUTH sams-secret-token          OK security sam
    sam>   CLEARANCES bob labs             OK
    bob>   AUTH bobs-secret-token          OK escort bob
    bob>   CHECKIN                         OK
    sam>   HANDOVER 2 bob                  OK
    ann>                                   STATUS free
    sam>   VISITS                          OK 1
                                           2 bob north labs Kim Ito

## Settings
- `TOKENS` has a `ROLE/NAME:TOKEN` for each kiosk, escort and member of security. Use random tokens of 16 bytes or more. A token has to fit in the 8 KB line that signs in with it, and the server doesn't check that when it starts. Tokens are read at startup, so a new one needs a restart. They travel as plain text, so whoever can read the network can read them.
- `--data DIR` is where the roster is saved, and is `data` by default.
- `--max-wait` is how long a visitor waits before the request times out, and is `15m` by default.
- `--accept-within` turns offers on, and is how long an escort has to answer one. Without it, a visit begins as soon as an escort is free.
- `--max-per-caller` is how many connections each kiosk, escort and member of security may have signed in at once, and is 200 by default. Raise it for a busy kiosk. Several faulty callers together can still fill the server.

Each waiting visitor takes a connection, so a full lobby needs `ulimit -Hn` to be 3,000 or so. With 1,024, the server is full at about 700.

Stop the server with SIGTERM before you install a new build, which won't start on the data that a killed one left. It exits with 2 for a bad setting, 3 if another server is using the data, and 4 if the data is damaged.

## The protocol
A request is one line of words, and the first has to be `AUTH token`. The token is the rest of that line, without the spaces around it. Each request gets one reply, in order, which is `OK …` or `ERR reason`. A listing is `OK n` and then n lines.

| Who | Request | Reply |
|-|-|-|
| Kiosk | `REQUEST zones visitor's name` | `OK visit escort`, once there is one. Close the connection to cancel. To have several visitors waiting, open a connection for each. |
| The visit's kiosk or escort, or security | `END visit` | `OK`, and the escort is free. |
| Escort | `CHECKIN`, `CHECKOUT` | `OK` |
| Escort | `WATCH` | `OK`, and then the escort's status, at once and whenever it changes. That's `STATUS off`, `STATUS free`, `STATUS away`, `STATUS offer id kiosk zones name` or `STATUS visit id kiosk zones name`. |
| The offer's escort | `ACCEPT id` | `OK visit`, and the kiosk gets its reply. |
| The offer's escort | `DECLINE id` | `OK`, and the visitor is offered to the next escort. |
| Security | `CLEARANCES escort zones` | `OK`. It replaces their clearances, or adds a new escort, who is off duty. |
| Security | `OFFDUTY escort`, `REMOVE escort` | `OK` |
| Security | `HANDOVER visit escort` | `OK`, and that escort has the visit. |
| Security | `WAITING` | Lines of `seconds kiosk zones name`, longest wait first. |
| Security | `ROSTER` | Lines of `escort on zones`, `escort away zones` or `escort off zones`, by name. |
| Anyone | `VISITS` | Lines of `visit escort kiosk zones name`, oldest first. A kiosk or an escort sees only their own, and a kiosk doesn't see one that the server is ending because it closed. |
| Anyone | `OFFERS` | Lines of `id escort kiosk zones name`, oldest first. A kiosk or an escort sees only their own. |

`zones` is names with commas between them, or `-` for none, and replies give them sorted and without repeats. The name of a zone, an escort or a kiosk is 1 to 32 of `a-z`, `0-9`, `_` and `-`, and doesn't begin with `-`. A visitor's name is up to 200 bytes of UTF-8 with no control characters. A list can have 100 different zones.

An escort who doesn't answer an offer in time is away, and gets no more until they send `CHECKIN`.

A visit that's handed over keeps its id, kiosk, zones and name. Neither escort is asked, and the kiosk is sent nothing. Naming the escort who already has the visit changes nothing, so a handover is safe to send again.

To remove a busy escort, or take away a zone that their visit needs, send `OFFDUTY` first, and then end the visit or hand it over. Otherwise they may be given the next visitor at once.

A visitor comes when the server reads their `REQUEST`, and a busy server may read different connections out of order. Once a visitor is in `WAITING`, nobody who then asks for the same zones goes first.

A kiosk that sends 64 KB (65,536 bytes) or more while its visitor is waiting has canceled, and its connection is closed. Less than that is answered in order, after the `REQUEST`. A kiosk that gets no clear answer should check `VISITS` before it asks again, since the visit may have begun.

[NOTES.md](NOTES.md) has the finer rules, such as who goes first.

### What each `ERR` means
The server closes the connection after these:

| Reason | Meaning |
|-|-|
| `sign_in_first` | The first line wasn't `AUTH` and a token. |
| `bad_token` | The token isn't in `TOKENS`. |
| `too_many_tries` | Too many bad tokens have come from this address, so try again later. |
| `too_many_connections` | This caller already has as many connections as `--max-per-caller` allows. |
| `server_full` | The server has no room for this connection. |
| `line_too_long` | The line is over 8 KB. |
| `unknown_command` | The line isn't a request. That includes a blank line, and one that isn't UTF-8. |

It stays open after these. A `HANDOVER` gets the first that applies.

| Reason | Meaning |
|-|-|
| `bad_arguments` | An argument is missing, extra or malformed. |
| `forbidden` | The caller's role may not make this request. |
| `no_such_visit` | The visit isn't under way, or is someone else's. |
| `no_such_escort` | The escort isn't on the roster. |
| `cannot_take` | The escort who was to be handed a visit is off duty, has another or isn't cleared for it. |
| `on_visit` | The escort can't be removed, or lose a zone that their visit needs, until it ends or is handed over. |
| `no_such_offer` | The id isn't that of this escort's open offer. |
| `lobby_full` | 1,000 visitors are already waiting. |
| `roster_full` | The roster already has 1,000 escorts. |
| `timed_out` | The visitor got no escort within `--max-wait`. |
| `shutting_down` | The server is stopping, so the wait is over. |
| `unavailable` | The disk is full or failing, and nothing was done, so the request can be sent again. A `REQUEST` never gets this, since its visitor waits for the disk. |
| `outcome_unknown` | The disk is failing, and the change may or may not have been saved. Check a listing once it works again. |

## What's proved
`stet prove` checks these for every input. They're about the server's decisions, between reading a request and wording its reply, and they take Stet's own libraries on trust. Choices of visitor and escort go by the roster as it was last saved and read.

**The roster**
- An escort on a visit is cleared for all of its zones. A visit only begins with, or is handed to, an escort who is on duty and has no other.
- A visit has one escort, and an id higher than any before it. Only a handover changes its escort, and it lasts until its kiosk, its escort or security ends it.
- Clearances, duty and who is on the roster only change by a request that says so. A refused request changes nothing.
- A change only gets `OK` once the saved data has taken it, and the part that chooses escorts has been given the new roster. Each answer from the saved data goes back to whoever asked.

**Who may do what**
- Only security changes clearances, removes an escort, hands a visit over, or lists the roster or who is waiting.
- Only an escort checks themselves in, watches their own status or answers their own offer. Only they or security take them off duty.
- Only a kiosk asks for an escort, in its own name. Kiosks and escorts only see their own visits and offers.
- A sign-in is refused as over the limit just when that caller's count of connections is at it.
- The only change that the server makes unasked is to end a visit in its kiosk's name.

**Who goes next**
- Two lists have the same sorted form, which names their queue, just when they have the same zones.
- Without offers, a visit only begins for the longest-waiting visitor whom a free escort can take. It goes to the able escort with the fewest clearances, and then the first by name.
- A save that did nothing doesn't cost a visitor their place, and a visit that may have been saved isn't asked for again.

**Offers**
- A visit only begins with an escort who has accepted an offer of that visitor.
- No escort or visitor has two offers, and only the first visitor with the same zones has one.
- An escort is only shown an offer while they're on duty, cleared for it and have no visit. None is made to an escort who is away or has declined that visitor.
- The first visitor with the same zones has an offer whenever a free escort could take them, apart from the exceptions in rule 6 of NOTES.md.
- No offer lapses before its deadline or while its `ACCEPT` is being saved. A decline, a lapse or a withdrawal costs nobody their place.
- A handover that did nothing leaves the offers as they were, so long as the server has already caught up with every earlier change.

## What's only tested
- Signing in, reading requests and wording replies work as this page says, and a request that's allowed gets through. No token is logged or saved.
- A change that got `OK` survives a kill, a power failure or a bad disk, and nothing was done after `ERR unavailable`. The server also checks the saved roster's rules each time that it loads it.
- Kiosks and handhelds are told promptly, and a wait ends on a close, a timeout, a shutdown or 64 KB of input.
- The server ends a visit whose kiosk left during its save, and never one that the kiosk was told of or shown.
- A connection counts against its caller until it ends, and no longer.
- Offers go to the right visitor and escort first, lapse on time and never share an id. Declines, being away and the other reasons for getting no offer last just as long as NOTES.md says.
- Callers who act at the same time get replies that some one-at-a-time order explains.
- Every client is told just what a plain model of these pages says, through random requests, restarts and a full or busy disk.
- The built server stays quick with 1,000 escorts and 1,000 waiting visitors, and a kiosk that never closes its connections locks nobody out.

`stet test --scripts` runs the tests. Most are in src/scenes/, in files that are named for their rules, and run the whole server on a simulated network, disk and clock. The scripts in test/ run the built server.
