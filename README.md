# Lobby escort dispatch

A TCP server where lobby kiosks wait for an escort who is cleared for every zone that a visitor needs. Escorts check in and out from handhelds, and security keeps the roster. The roster, who is on duty and the visits under way survive a restart.

## Running it

    stet build
    export TOKENS=security/sam:sams-secret-token,escort/ann:anns-secret-token,kiosk/north:norths-secret-token
    tmp/main --listen 127.0.0.1:7000

- `TOKENS` has a `ROLE/NAME:TOKEN` for each kiosk, escort and member of security. Use random tokens of 16 bytes or more. They're read at startup, so a new one needs a restart.
- `--data DIR` is where the roster is saved, `data` by default.
- `--max-wait 15m` is how long a visitor waits before the request times out.

Stop it with SIGTERM before you install a new build, which won't start on the log that a killed one left.

Here are three connections to it, from `nc 127.0.0.1 7000` or the like. The kiosk's reply comes when Ann checks in.

    sam>   AUTH sams-secret-token              OK security sam
    sam>   CLEARANCES ann servers,labs,suite   OK
    north> AUTH norths-secret-token            OK kiosk north
    north> REQUEST servers,labs,labs Lee Park
    sam>   WAITING                             OK 1
                                               4 north labs,servers Lee Park
    ann>   AUTH anns-secret-token              OK escort ann
    ann>   CHECKIN                             OK
    north>                                     OK 1 ann
    ann>   WATCH                               OK
                                               STATUS visit 1 north labs,servers Lee Park
    ann>   END 1                               OK
                                               STATUS free

## The protocol
A request is one line of words, and the first has to be `AUTH token`. Each gets one reply, in order, which is `OK …` or `ERR reason`. A listing is `OK n` and then n lines.

| Who | Request | Reply |
|-|-|-|
| Kiosk | `REQUEST zones visitor's name` | `OK visit escort`, once there is one. Close the connection to cancel. To have several visitors waiting, open a connection for each. |
| The visit's kiosk or escort, or security | `END visit` | `OK`, and the escort is free |
| Escort | `CHECKIN`, `CHECKOUT` | `OK` |
| Escort | `WATCH` | `OK`. Then, at once and between replies whenever it changes, `STATUS off`, `STATUS free` or `STATUS visit id kiosk zones name` |
| Security | `CLEARANCES escort zones` | `OK`. It replaces their clearances, or adds a new escort, who is off duty |
| Security | `OFFDUTY escort`, `REMOVE escort` | `OK` |
| Security | `WAITING` | Lines of `seconds kiosk zones name`, longest wait first |
| Security | `ROSTER` | Lines of `escort on zones` or `escort off zones`, by name |
| Anyone | `VISITS` | Lines of `visit escort kiosk zones name`, oldest first. A kiosk or an escort sees only their own |

`zones` is names with commas between them, or `-` for none. Replies give them sorted and without repeats, which is also the key of their queue. A zone's, an escort's or a kiosk's name is 1 to 32 of `a-z`, `0-9`, `_` and `-`, and doesn't begin with `-`. A visitor's name is up to 200 bytes of UTF-8 with no control characters. There's room for 100 zones in a list, 1,000 escorts, 1,000 waiting visitors and 8 KB in a line.

src/refusal.stet explains most reasons. The others are `line_too_long`, `server_full`, and two for a failing disk: after `unavailable` nothing was done, and after `outcome_unknown` it may have been. The server closes the connection after a failed sign-in, `unknown_command`, `line_too_long` and `server_full`.

## What's proved
- An escort on a visit is cleared for every one of its zones, whatever is done to the roster.
- A visit only begins with an escort who is on duty and has no other. They keep it until its kiosk, they or security end it by its id.
- Among the visitors in line, the turn never goes to one while an earlier one needs the same zones, or could be taken by a free escort. It's somebody's turn whenever a free escort could take anybody. This goes by the line's copy of the roster.
- Two lists of zones have the same key exactly when they have the same members.

## What's only tested
The rest is tested, mostly by running the whole server on a simulated network, disk and clock:
- Reading requests and writing replies, signing in, and which role may make which request.
- That kiosks are woken and served in those turns, that the line's copy of the roster keeps up, and that a wait ends on a close, a timeout or a shutdown.
- That confirmed changes survive a kill, a power failure and a bad disk.
- That kiosks, escorts and security acting at once get replies that some sequential order explains, and that no two kiosks are ever holding the same escort.

test/run.stet runs the built server with a full roster and a full lobby, which takes a few seconds. Finding whose turn it is compares waiting visitors with free escorts. In the worst case that the limits allow, when 1,000 of each differ only in the last of 100 zones, that takes 0.6 s for each change to the roster.
