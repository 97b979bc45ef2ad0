# Reviews

## 2027-01-07, at fd2f158

**No bug found.**

### What I tried
All of it on the built program and a real Postgres, with one or two copies of the server.
- README.md's example, and 27 routes as a stranger, another family's guardian, staff and another leader.
- 100 random histories of 300 steps, against a separate model of NOTES.md's rules. They had shared slots,
  merges, moves, closed accounts, ended guardianships, ratios, approvals and cancellations on two trips.
- Odd times (before the year 1, after 9999, leap seconds, fractions, extreme offsets), odd text, huge ids
  and ratios, bad JSON, paging by one, and writes repeated under one `Idempotency-Key`.
- 1,000 guardians consenting 100 at a time, 20 leaders planning at once, and four moves of a trip at once.
- A trip of 1,000 pupils and 1,000 slots, built through the routes and moved while others wrote. Killing
  the server partway through a move changed nothing.

### For the owner to decide
These are gaps that README.md or NOTES.md names, or that follow from one. I saw each. The worst is first.
1. **An administrator can lift a guardian's refusal in their name.** I issued a new token for a guardian
   who had refused an approved trip, and consented with it. The trip was approved again at once, and the
   past answers show only the guardian.
2. **A trip is approved with pupils left alone.** Slots at 09:00 to 10:00 and 15:00 to 16:00 are ready,
   with the five hours in `gaps`. A second subgroup whose only slot is 11:00 to 12:00 has no gap at all,
   so nothing points out its hours before and after.
3. **A pupil can be on two trips at the same time.** Both were approved, and neither said so.
4. **Another leader's draft stops an approved trip.** Assigning its adult to an overlapping slot is
   enough, even for a subgroup with no pupils. The draft's own readiness shows no clash.
5. **A closed account can count on a date that it never worked** (NOTES.md's open question). I closed the
   only adult of a trip on 1 June 2026, and moved it to 1 September 2026. With new consent it was approved.
6. **No route gives a closed account's name.** A standing refusal, or a past slot that kept its adult,
   shows just an id, and `GET /accounts` leaves it out.
7. **The slowest move holds up other trips too.** While 1,000 slots of one subgroup moved, with the
   longest texts (11 to 17 s), answers and changes on an unrelated trip waited up to 14 s. With 20 of the
   moved trip's own guardians each answering every second, one of two moves got 503 after 29 s and
   changed nothing, and two answers got 503.
8. **A guardian whose 1,000th answer is a refusal can never lift it.** Consent gets 409
   `too_many_answers`.

I didn't try filling the disk, which README.md says that anyone with a token could do.
