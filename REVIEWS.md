# Reviews

## 2027-01-07, at d39c986
One bug, a minor one. Nothing that I tried broke SPEC.md's four rules, or lost a confirmed change from intact files.

### Bugs
**1. While other changes are being saved, a request is served as if a confirmed change hadn't happened.** A later visitor can take the escort of one who has waited longer.

Use a disk whose syncs take 200 ms, as under `strace -f -e trace=fdatasync -e inject=fdatasync:delay_enter=200000 tmp/main …`.
1. Ann is on duty and cleared for labs. Kim sends `REQUEST servers Kim`, and waits.
2. Another member of security sends ten lines in one write, `CLEARANCES new0 labs` to `CLEARANCES new9 labs`.
3. 100 ms later, Sam sends `CLEARANCES ann labs,servers`, and gets `OK`.
4. 50 ms after that `OK`, Lee sends `REQUEST labs Lee`.

Kim should get Ann. NOTES.md says that a free escort goes to the longest-waiting visitor whom they're cleared for, and Ann was cleared for Kim before Lee arrived. But Lee got `OK 1 ann` and Kim stayed in `WAITING`, in all 7 runs. With `--accept-within 30s`, Ann was offered Lee in 6 of 7. On an ordinary disk, with three connections repeating `CHECKOUT` for another escort and Lee asking straight after the `OK`, Lee went first in 39 of 300 rounds, in each mode. With nothing else being saved, he never did.

README.md says that the line's copy of the roster may be a moment behind, but NOTES.md's rules make no exception for that, and these choices last. With the same step 2, I also saw:
- Ann (labs) gets `OK` to `CHECKIN`, and Bob (labs,suite) is free. Lee then asks for labs. He should get Ann, who has fewer clearances, but got `OK 1 bob`.
- With offers, Sam gets `OK` to `REMOVE ann`, `OFFDUTY ann` or `CLEARANCES ann suite`. Lee then asks for labs. Ann should get no offer, but her handheld and `OFFERS` both showed one, with Lee's name. Her `ACCEPT` was rightly refused.
- Sam gets `OK` to `HANDOVER 1 bob`, and Ann then sends `WATCH`. The ticket says that she can no longer see the visit, but she got `STATUS visit 1 north labs Lee` before `STATUS free`.

### For the owner to decide
These look deliberate, and most are in README.md or NOTES.md. I saw each, and each could hurt someone.
- **A visitor whom everyone declines holds up their queue.** Ann and Bob both declined Lee. Kim, behind him for labs, got no offer though both were free. That lasts until Lee leaves or times out, or an escort checks in again.
- **A crash can leave an escort on a visit that no kiosk knows of.** I killed the server during Lee's save. After the restart Ann had visit 1, and Lee's second `REQUEST` waited for her. Visits never time out, so someone has to notice and end it.
- **A few faulty kiosks can still shut everyone out.** With 1,024 file descriptors, four kiosks within their limits got security `ERR server_full`. Five filled the line, and a visitor whom a free escort could take got `ERR lobby_full`.
- **`OFFDUTY` doesn't keep an escort off.** Ann checked in straight after it, and took the next visitor.
- **A new build won't start after a kill.** It exits with 2, and its message says what to do.
- **A killed server's log that's later cut short still opens,** as after an incomplete copy. One cut lost a confirmed handover and a confirmed loss of a clearance, with nothing logged. A cut snapshot or a changed byte is refused, with exit code 4.

### What else I tried
- Odd names, zones and ids, each limit and one past it, partial and pipelined lines, half-closed connections, and very short and long durations.
- Eight 30 s runs of about 25 clients at once, with and without offers, on a normal, slow, failing and full disk. No escort was listed twice, each visit made from an offer had been accepted, handhelds ended up right, and a kill then changed nothing.
- 1,000 escorts, visits and waiting visitors with 100 zones each, with a kill, a shutdown and every kiosk closing at once. The slowest was 1,000 visits asked for together, at 5 s.
- 900 strangers who never sign in, a second server on the same data, and data that's reached through a link or replaced while in use.
