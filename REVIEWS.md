# Reviews

## 2027-01-07, at d39c986
One bug, a minor one. Nothing that I tried broke SPEC.md's four rules, or lost a confirmed change from intact files.

### Bugs
**1. While other changes are being saved, a request is served as if a confirmed change hadn't happened.** A later visitor can take the escort of one who has waited longer.

Use a disk whose syncs take 200 ms, as under `strace -f -e trace=fdatasync -e inject=fdatasync:delay_enter=200000 tmp/main …`.
1. Ann is on duty and cleared for labs. Kim sends `REQUEST servers Kim`, and waits.
2. Another member of security sends ten lines in one write, `CLEARANCES new0 labs` to `CLEARANCES new9 labs`.
3. 100 ms later, Sam sends `CLEARANCES ann labs,servers`, and gets `OK`.
4. 50 ms after that `OK`, Lee sends `REQUEST labs Lee`.

Kim should get Ann. NOTES.md says that a free escort goes to the longest-waiting visitor whom they're cleared for, and Ann was cleared for Kim before Lee arrived. But Lee got `OK 1 ann` and Kim stayed in `WAITING`, in all 7 runs. With `--accept-within 30s`, Ann was offered Lee in 6 of 7. On an ordinary disk, with three connections repeating `CHECKOUT` for another escort and Lee asking straight after the `OK`, Lee went first in 39 of 300 rounds, in each mode. With nothing else being saved, he never did.

README.md says that the line's copy of the roster may be a moment behind, but NOTES.md's rules make no exception for that, and these choices last. With the same step 2, I also saw:
- Ann (labs) gets `OK` to `CHECKIN`, and Bob (labs,suite) is free. Lee then asks for labs. He should get Ann, who has fewer clearances, but got `OK 1 bob`.
- With offers, Sam gets `OK` to `REMOVE ann`, `OFFDUTY ann` or `CLEARANCES ann suite`. Lee then asks for labs. Ann should get no offer, but her handheld and `OFFERS` both showed one, with Lee's name. Her `ACCEPT` was rightly refused.
- Sam gets `OK` to `HANDOVER 1 bob`, and Ann then sends `WATCH`. The ticket says that she can no longer see the visit, but she got `STATUS visit 1 north labs Lee` before `STATUS free`.

### For the owner to decide
These look deliberate, and most are in README.md or NOTES.md. I saw each, and each could hurt someone.
- **A visitor whom everyone declines holds up their queue.** Ann and Bob both declined Lee. Kim, behind him for labs, got no offer though both were free. That lasts until Lee leaves or times out, or an escort checks in again.
- **A crash can leave an escort on a visit that no kiosk knows of.** I killed the server during Lee's save. After the restart Ann had visit 1, and Lee's second `REQUEST` waited for her. Visits never time out, so someone has to notice and end it.
- **A few faulty kiosks can still shut everyone out.** With 1,024 file descriptors, four kiosks within their limits got security `ERR server_full`. Five filled the line, and a visitor whom a free escort could take got `ERR lobby_full`.
- **`OFFDUTY` doesn't keep an escort off.** Ann checked in straight after it, and took the next visitor.
- **A new build won't start after a kill.** It exits with 2, and its message says what to do.
- **A killed server's log that's later cut short still opens,** as after an incomplete copy. One cut lost a confirmed handover and a confirmed loss of a clearance, with nothing logged. A cut snapshot or a changed byte is refused, with exit code 4.

### What else I tried
- Odd names, zones and ids, each limit and one past it, partial and pipelined lines, half-closed connections, and very short and long durations.
- Eight 30 s runs of about 25 clients at once, with and without offers, on a normal, slow, failing and full disk. No escort was listed twice, each visit made from an offer had been accepted, handhelds ended up right, and a kill then changed nothing.
- 1,000 escorts, visits and waiting visitors with 100 zones each, with a kill, a shutdown and every kiosk closing at once. The slowest was 1,000 visits asked for together, at 5 s.
- 900 strangers who never sign in, a second server on the same data, and data that's reached through a link or replaced while in use.

## 2027-01-07, second review, at 256a631
The code is the same as above, so that review's bug is still open. I found four more. Each needs unlucky timing, and the last two are minor. Nothing that I tried lost a confirmed change, or saved a visit with an escort who was uncleared or already had one.

### Bugs
**1. A kiosk that recovers as NOTES.md tells it to is shown a visit, which the server then ends.** Its visitor is left with no escort and no place in the line, and nobody is told.

Use a disk whose syncs take 200 ms, as above. Ann is free, and cleared for labs.
1. North sends `REQUEST labs Lee`, and then south sends `REQUEST labs Kim`.
2. 70 ms after its request, north's connection closes, with no reply yet.
3. NOTES.md says "A kiosk that got no clear answer checks `VISITS` before it asks again". So north connects again 30 ms later, and sends `VISITS`.

North should get an answer that it can act on: either `OK 0`, so that it asks again, or a visit that lasts. It got `OK 1` and `1 ann north labs Lee`, which tells it not to ask again. The server then ended that visit, and Kim got `OK 2 ann`. Lee was in neither `VISITS` nor `WAITING`, and nothing was logged. If north has told Lee to expect Ann, two visitors now expect her.

That happened in 5 of 5 runs. It did in 5 of 5 with `--accept-within 30s` too, with the close 50 ms after Ann's `ACCEPT`: she got `OK 1`, and was then offered Kim. On an ordinary disk, a kiosk that asked, closed and checked with no pauses was shown such a visit in 296 of 300 rounds. NOTES.md does say that the server ends this visit, but a kiosk can't tell it from one whose reply was lost, which stays.

**2. If the disk starts failing just after a `REMOVE`, the removed escort is offered visitors for the whole outage.** This is a lasting form of the bug above, where README.md only allows "a moment".

Use `--accept-within 30s`, with escorts e0 to e59 on duty, and each cleared for their own zone, z0 to z59.
1. Make syncs fail from about the tenth on, by attaching `strace -f -e trace=fdatasync,fsync -e inject=fdatasync,fsync:error=EIO:when=10+ -p PID`. I varied the 10 from run to run.
2. Two other escorts each send 100 lines of `CHECKOUT` in one write.
3. Sam sends `REMOVE e0`, `REMOVE e1` and so on, until one isn't `OK`. Say that the last `OK` was for e10.
4. e10 sends `WATCH`. A minute later, north sends `REQUEST z10 Lee`.

e10 should see `STATUS off` and get no offer, since their removal was confirmed. In 9 of 24 runs, they still weren't shown as off after 2 s. I followed two of those for the minute, and both times the removed escort was sent the offer, as `STATUS offer … north z10 Lee`, and was listed in `OFFERS`. So someone whom security has removed learns a new visitor's name, kiosk and zones. Their `ACCEPT` got `ERR unavailable`, and they saw `STATUS off` once the disk worked again.

**3. While the server is busy, a later visitor with the same zones can go first.**
1. Ann is free, and cleared for labs. 999 other escorts are off duty, each with the same 99 zones of 32 bytes. 900 visitors wait, each for those 99 and one more of their own, which sorts last.
2. The 999 all send `CHECKIN`, which keeps the server busy for 1 to 2 s.
3. 100 ms later, Bob's handheld connects and sends `AUTH`.
4. 50 ms after that, north, which is already signed in, sends `REQUEST labs Kim`.
5. 400 ms after that, south connects, and sends its `AUTH` and `REQUEST labs Lee` in one write.

Kim should get Ann, by SPEC.md and by rule 3 in NOTES.md. But Lee got `OK 1 ann` and Kim stayed in `WAITING`, in 5 of 5 runs. With offers, Ann was offered Lee in 5 of 5. A quicker way to see it is SIGSTOP in place of the crowd, and SIGCONT after step 5 (3 of 3). On an idle server, 150 new connections that each asked in that way, one straight after another, were listed up to 143 places out of order. They kept their order when they were 1 ms apart, and so did connections that were all signed in beforehand. If "came after me" only means the order in which the server reads requests, rule 3 should say so.

**4. A caller who is under the limit can get `ERR too_many_connections`.** In bug 3's crowd, another kiosk has 200 idle connections signed in. It closes one at step 4, and connects and sends `AUTH` at step 5. It should get `OK`, by rule 8, since it has 199 and the closed one was saving nothing. It was refused in 10 of 10 runs, and a later try worked. With `--max-per-caller 1` and no crowd, closing and signing straight back in was refused once in 4,200 rounds.

### For the owner to decide
I saw each of these, and they look deliberate.
- **In a busy lobby, ending a visit isn't enough to take a clearance away.** `CLEARANCES ann suite` got `ERR on_visit`, so Sam ended her visit. She got the next labs visitor at once, and `CLEARANCES` and `REMOVE` were refused again. Sending `OFFDUTY` first works, but no page says to.
- **A second `REQUEST` on a waiting connection has no place in the line, and gets no error.** North sent `REQUEST suite Lee` and `REQUEST labs Kim` together. Kim wasn't in `WAITING` and didn't get Ann, who was free, and a later visitor for labs did. README.md does say to open a connection for each.
- **A token with a space in it is accepted at startup, but can never sign in.** Its `AUTH` gets `ERR sign_in_first`.

### What else I tried
- The 60 s limits on the real clock, for silent, dripping and watching clients, and waits and offers that outlast them.
- Data from the builds at 73f3c44 and 2f62a77, after a stop and after a kill, and going back to them. It all came through, except that they rightly refuse a killed server's log with a handover in it.
- A missing or emptied data file, a start on a full disk, and 25 kills among about 170,000 large changes.
- SIGTERM during a save of up to 6 s and on a full or failing disk, a sync that hangs for 70 s, and 20 s of failing syncs with a line waiting.
- Tokens and names that look like HTTP or like replies, and names with joiners and direction marks.
- One kiosk flooding `END`, `VISITS` and `OFFERS` on 190 connections, with a full roster and lobby. Security's replies stayed quick.
- 300 handovers to the escort who already had the visit, each racing its `END`. None disturbed the next offer.
