# Notes

## Open questions
None.

## Rules that must always hold
1. Nobody from another family can see my child, or answer for them.
2. My consent covers only the day that I was shown. If my child's day changes, I'm asked again.
3. I'm not asked again for a change that leaves my child's day as it was.
4. A trip is never called ready or approved while a pupil lacks consent, or while a subgroup is
   short of adults in any slot.
5. No adult is counted in two places at once.
6. An answer that I gave is never altered or lost.
7. My refusal stands until I lift it or the school ends my guardianship, and in that second case the
   trip needs a new approval.
8. Closing an account never changes who supervised a slot that has ended.
9. A closed account is never counted in a slot that ends after it closed.
10. A shared slot is covered only if its adults, each counted once, can supervise all of its pupils
    together.
11. Changing a shared slot's activity voids consent for every child in it. A merge, or another subgroup
    joining or leaving, never voids mine.
12. No subgroup is ever in two slots at once.
13. Moving a trip keeps each slot's length, and the time between any two slots.
14. Either every slot of a trip moves, or nothing changes.
15. While a trip runs, any time that a pupil with a slot spends in no slot is in `gaps`.
16. Closing a guardian's account never takes away valid consent for a day that had ended.
17. A closed account's consent never covers a day that ends after it closed.

## Other rules
- A pupil's day is the times, kind, title and place of every slot of their subgroup, on all of the
  trip's dates. Changing staff, ratios or companions voids nothing, and nor does a move to a subgroup
  with the same day.
- Undoing a change doesn't bring a voided consent back. A pupil who rejoins a trip needs new consent.
- One guardian's consent is enough, but any guardian's refusal outweighs it, and outlasts changes to
  the itinerary.
- Consent to a `day_version` that isn't the current one gets 409. A refusal needs no version.
- Repeating one's last answer for the same day records nothing new.
- Once someone is no longer a pupil's guardian, their consent or refusal doesn't count, though it's
  kept. It counts again if they're made a guardian again.
- A closed account's consent counts only while it's to the pupil's current `day_version`, and only if
  that day has a slot and all of its slots had ended when the account closed. Its other consents are as
  if never given, so a pupil with no other answer is `unanswered`, and not `voided`.
- A closed account's refusal stands until an administrator ends that guardianship, which also ends its
  consent. It can't be made a guardian again.
- `GET /pupils` lists only open accounts as guardians, even if a closed one's refusal stands. An
  administrator finds who refused in the pupil's past answers for the trip, and their name at
  `GET /accounts/:id`.
- Ending a guardianship removes the approval of each trip that the pupil is on where that guardian's
  latest answer for them is a refusal. The `revision` stays.
- A guardian sees their child's overall consent, but not the other guardians' answers.
- A member of staff who is also a parent needs a second account, as a guardian.
- Any open account but a guardian's can supervise. A leader counts only in slots they're assigned to.
- A closed account stays in each slot that had ended when it closed, canceled trips included, and counts
  there. It drops out of every other, even one under way. Only a trip that loses it is revised, and a
  canceled one never is.
- It also drops out of a slot that's replaced with another start or end, even a past one. A leader can
  take it off a slot, but can never assign it. Only a merge passes it to another slot.
- When a whole trip is moved, a closed account drops out of each slot that would then end after it
  closed, and stays in the others. Moving the trip back doesn't return it.
- A closed account's double-booking lasts if both slots had ended when it closed. If one was still under
  way, the adult drops out of it, and so starts to count in the one that had ended.
- An account that was closed before closing times were recorded has no slots or guardianships.
- The first administrator's account can't be closed.
- Once a token is replaced or its account closed, a request that was still arriving is refused too.
- A slot has one or more of its trip's subgroups, and is part of each one's day. Sharing it doesn't make
  an adult double-booked, and nothing that a guardian is shown says who shares it.
- Joining a slot, or replacing one, gets 409 `overlap` if that would put any subgroup in two at once.
  Joining twice changes nothing. Replacing or deleting a slot applies to all of its subgroups.
- Any subgroup can leave a slot, and the adults stay. The last gets 409 `last_subgroup`, and one that
  isn't in it gets 404. Removing a subgroup removes only the slots that it had alone.
- A subgroup that joins a slot while it's in another with the same start, end, kind, title and place
  leaves that other in the same change. That's a merge. If the old slot is left with no subgroup, it's
  removed, and its adults pass to the joined one, including closed accounts that it had kept. Otherwise
  they stay where they are.
- Adding or replacing a slot gets 400 if its start or end is outside the years 0001 to 9999, in UTC, even
  if it had those times already. The error names that field, or `starts_at` if both are. A slot that an
  older build stored with such a time can still be read, replaced and deleted.
- A trip's start is that of its earliest slot, even one whose subgroups have no pupils. Moving it to the
  start that it has changes nothing, even if a slot is in the year 0000. Any other move gets 400 if it
  would leave a slot's start or end outside the years 0001 to 9999, in UTC.
- Moving a trip with no slots gets 409 `no_slots`, unless it's canceled. An adult who is due on another
  trip at the new times doesn't stop a move.
- A double-booked adult counts in neither slot, even if they overlap only in part. That holds across
  trips, so one leader's draft can stop another's trip from being ready. A short slot gives the ids of
  those other trips, and nothing else about them. An adult needs no time to get from one slot to the next.
- A subgroup with no pupils or no slot has no gaps. A gap doesn't stop readiness or approval.
- An empty trip isn't ready. It needs a pupil, and every pupil needs at least one slot.
- A subgroup with no pupils needs no adults. One that has pupils can't be removed.
- A new ratio applies at once to every trip, including approved and past ones.
- Any change to the plan, even of staff, needs a new approval. If a trip stops being ready for another
  reason, such as a refusal, its approval returns when it's ready again, except as rule 7 says.
- Canceling is final. The trip can't be changed or consented to, and its adults are free for other
  trips. Its own readiness still lists what it would lack if it went ahead.
- Only closing an account depends on the time, by the database's clock. A past trip can still be
  changed and answered for.
- A trip has at most 100 subgroups, 1,000 pupils, 1,000 slots and 5,000 assignments of an adult to a
  slot. A shared slot counts once for each of its subgroups toward the slots, and its adults count just
  once toward the assignments. Names, titles and places have at most 200 characters. After 1,000 answers
  for one child on one trip, a guardian can only refuse.
