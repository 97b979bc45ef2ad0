# Reviews

## 2027-01-07, at fd2f158

**No bug found.**

### What I tried
All of it on the built program and a real Postgres, with one or two copies of the server.
- README.md's example, and 27 routes as a stranger, another family's guardian, staff and another leader.
- 100 random histories of 300 steps, against a separate model of NOTES.md's rules. They had shared slots,
  merges, moves, closed accounts, ended guardianships, ratios, approvals and cancellations on two trips.
- Odd times (before the year 1, after 9999, leap seconds, fractions, extreme offsets), odd text, huge ids
  and ratios, bad JSON, paging by one, and writes repeated under one `Idempotency-Key`.
- 1,000 guardians consenting 100 at a time, 20 leaders planning at once, and four moves of a trip at once.
- A trip of 1,000 pupils and 1,000 slots, built through the routes and moved while others wrote. Killing
  the server partway through a move changed nothing.

### For the owner to decide
These are gaps that README.md or NOTES.md names, or that follow from one. I saw each. The worst is first.
1. **An administrator can lift a guardian's refusal in their name.** I issued a new token for a guardian
   who had refused an approved trip, and consented with it. The trip was approved again at once, and the
   past answers show only the guardian.
2. **A trip is approved with pupils left alone.** Slots at 09:00 to 10:00 and 15:00 to 16:00 are ready,
   with the five hours in `gaps`. A second subgroup whose only slot is 11:00 to 12:00 has no gap at all,
   so nothing points out its hours before and after.
3. **A pupil can be on two trips at the same time.** Both were approved, and neither said so.
4. **Another leader's draft stops an approved trip.** Assigning its adult to an overlapping slot is
   enough, even for a subgroup with no pupils. The draft's own readiness shows no clash.
5. **A closed account can count on a date that it never worked** (NOTES.md's open question). I closed the
   only adult of a trip on 1 June 2026, and moved it to 1 September 2026. With new consent it was approved.
6. **No route gives a closed account's name.** A standing refusal, or a past slot that kept its adult,
   shows just an id, and `GET /accounts` leaves it out.
7. **The slowest move holds up other trips too.** While 1,000 slots of one subgroup moved, with the
   longest texts (11 to 17 s), answers and changes on an unrelated trip waited up to 14 s. With 20 of the
   moved trip's own guardians each answering every second, one of two moves got 503 after 29 s and
   changed nothing, and two answers got 503.
8. **A guardian whose 1,000th answer is a refusal can never lift it.** Consent gets 409
   `too_many_answers`.

I didn't try filling the disk, which README.md says that anyone with a token could do.

## 2027-01-07, second review, at 1bd907e

**No bug found.** The nearest thing to one is gap 13, which takes a school that nobody would have.

### What I tried
I looked where the review above didn't. All of it was on the built program and a real Postgres.
- Ten leaders, 300 guardians and an administrator at once, on two copies, for a minute. Then the same with
  about 900 database connections cut, many just after a commit, and each 503 retried under its key. No
  answer was lost, no subgroup was added twice, and nothing got 500.
- 150 races: two trips moved onto one adult's time, canceling against closing and approving, and
  approving against the end of a refusing guardianship.
- Upgrading databases that the builds at 59a0a60 and d9bdb83 had written, with three copies starting at
  once. Then a dump and a restore, after which plans, consents, approvals and past answers were the same.
- A database role with another time zone and date style, and odd values of `ADMIN_TOKEN`.
- Altered and swapped `after` cursors, ids smuggled in a query or a body, odd paths and methods, repeated
  JSON names, and one `Idempotency-Key` across callers and routes.
- The other bulk changes: removing a subgroup with 500 slots, deleting a slot with 5,000 adults, and
  closing an adult who is on ten of the largest trips. Each took under a second.
- Moves in a school with 7,000 ordinary trips, which were no slower than in an empty one.

### For the owner to decide
These follow from README.md or NOTES.md, and add to the eight above. I saw each. The worst is first.

9. **Making a trip again gets around a refusal.** One of a pupil's two guardians refused. The trip was
   canceled and made again with the same day, and the other guardian consented. It was approved, and its
   readiness showed nothing of the refusal.
10. **Closing a guardian's account changes what a past trip shows.** I closed the only guardian of a pupil
    on an approved trip in 2020, as a school would when a family leaves. It's now not approved, with the
    pupil `unanswered`, and no route says that it ever was approved.
11. **A leader can rewrite who supervised a past slot.** On an approved trip in 2020, the leader took the
    adult off and put themselves on. The revision rose and the approval went, but no route shows who had
    been there.
12. **A guardian can't tell whether a trip is approved, or that their child was taken off it.** They're
    shown no approval, and after a removal the trip gives them 404, as one that never existed does.
13. **Very many separate clashes make a trip fail with 500.** One trip had 1,000 slots of an hour, with
    five adults. 100 others had 1,000 slots of 15 seconds each, with the same adults, all inside the first
    trip's slots and none touching another. The first trip's readiness, its approval and the three small
    changes that I tried each got 500, for needing over 2 s of CPU time. Moving it away from the clashes
    worked. With 60 such trips its readiness took 2.4 s, and a trip of 15 slots among all 100 took 0.15 s.
    So README.md's "about 2 s when 100 of the largest trips all clash" doesn't hold for every such clash.
14. **The slowest move can take twice as long as README.md says.** With 95 other trips of 1,000 slots in
    the school, and no clash, it took 29 s of the 30 s that a request has, and 23 s with short texts. It
    varies: with 85 such trips it took 7 s, and with 70 it took 23 s. None failed.

For 13 and 14, and the other large trips, I loaded the rows by SQL, within the limits in NOTES.md.
