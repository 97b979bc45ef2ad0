# Notes

## Open questions
None.

## Rules that must always hold
1. Nobody from another family can see my child, or answer for them.
2. My consent covers only the day that I was shown. If my child's day changes, even in a slot that's
   shared with others, I'm asked again.
3. I'm not asked again for a change that leaves my child's day as it was, such as a merge, or another
   subgroup's joining or leaving.
4. An answer that I gave is never altered or lost.
5. My refusal stands until I lift it or the school ends my guardianship, and in that second case the
   trip needs a new approval.
6. A trip is never called ready or approved while a pupil lacks consent, or while any slot has too few
   adults, each counted once, for the pupils of all its subgroups together.
7. No adult is counted in two places at once.
8. No subgroup is ever in two slots at once.
9. While a trip runs, any time that a pupil with a slot spends in no slot is in `gaps`.
10. Moving a trip moves every slot or changes nothing. It keeps each slot's length, and the time between
    any two slots.
11. Closing an account never changes who supervised a slot that had ended, or takes away valid consent
    for a day that had ended. A closed account is never counted in a slot that ends after it closed, and
    its consent never covers a day that does.

## Other rules

### Consent
- A pupil's day is the times, kind, title and place of every slot of their subgroup, on all of the
  trip's dates. Staff, ratios, companions and which subgroup it is are no part of it.
- Undoing a change doesn't bring a voided consent back. A pupil who rejoins a trip needs new consent.
- One guardian's consent is enough, but any guardian's refusal outweighs it.
- Consent to a `day_version` that isn't the current one gets 409.
- Repeating one's last answer for the same day records nothing new.
- After 1,000 answers for one child on one trip, a guardian can only refuse. So if the last of those was
  a refusal, they can never lift it.
- Once someone is no longer a pupil's guardian, their consent or refusal doesn't count. It counts again
  if they're made a guardian again.
- A guardian sees their child's overall consent, but not the other guardians' answers or who shares a slot.

### Slots
- Adding, joining or replacing a slot gets 409 `overlap` if that would break rule 8. Joining twice changes
  nothing.
- Any subgroup can leave a slot, and the adults stay. The last gets 409 `last_subgroup`, and one that
  isn't in it gets 404.
- A subgroup that has pupils can't be removed. Removing one removes only the slots that it had alone.
- A merge needs a copy with the same start, end, kind, title and place. If it leaves the copy with no
  subgroup, the copy is removed and its adults pass to the joined slot. Otherwise they stay where they are.
- Adding or replacing a slot with a time outside the allowed years gets 400, even if the slot had that time
  already. The error names the field, or `starts_at` if both are outside. A slot that an older build stored
  with such a time can still be read, replaced and deleted.
- A trip's start is that of its earliest slot, even one whose subgroups have no pupils. Moving it to the
  start that it has changes nothing, even if a slot is in the year 0000. Any other move gets 400 if it
  would leave a slot's start or end outside the allowed years.
- Moving a trip with no slots gets 409 `no_slots`, unless it's canceled.

### Adults
- Any open account but a guardian's can supervise, so a member of staff who is also a parent needs two
  accounts. A leader counts only in slots that they're assigned to.
- An adult can be double-booked, by an assignment or by a move. They then count in neither slot, even if
  the two overlap only in part or are on different trips. An adult needs no time to get from one slot to
  the next, and isn't double-booked by a slot's being shared.
- A subgroup with no pupils needs no adults.
- A new ratio applies at once to every trip, including approved and past ones.

### Approving and canceling
- Any change to the plan, even of staff, needs a new approval. If a trip stops being ready for another
  reason, such as a refusal, its approval returns when it's ready again, except as rule 5 says.
- Rule 5 takes the approval from each trip that the pupil is on, and on which that guardian's latest answer
  for them is a refusal. The `revision` stays.
- Canceling is final. The trip can't be changed or consented to, and its adults are free for other
  trips. Its own readiness still lists what it would lack if it went ahead.
- A past trip can still be changed and answered for. Only closing an account depends on the time, which
  is the database's.

### Closed accounts
- The first administrator's account can't be closed. Any other that's closed can't be assigned or made a
  guardian again, and `GET /pupils` doesn't list it as a guardian, even if its refusal stands.
- Once an account is closed or its token replaced, a request that was still arriving is refused too.
- Closing takes an adult out of each slot that hasn't ended, even one under way, on canceled trips too. Only
  a trip that loses the adult is revised, and a canceled one never is. In the other slots the adult still
  counts, and is still double-booked where two of those overlap, but no longer by a slot that they left.
- A leader can take a closed account off a slot that kept it, and only a merge passes it to another.
  Replacing the slot with any other start or end, even a past one, drops it. Moving the whole trip drops
  it only from the slots that would then end after it closed. Changing the times back doesn't return it.
- A closed account's consent counts only while it's to the pupil's current `day_version`, and only if
  that day has a slot and all of its slots had ended when the account closed. Its other consents are as
  if never given, so a pupil with no other answer is `unanswered`, and not `voided`.
- An account that was closed before closing times were recorded keeps no slots and no consent.

### Sizes
- A trip has at most 100 subgroups, 1,000 pupils, 1,000 slots and 5,000 assignments of an adult to a
  slot. A shared slot counts once for each of its subgroups toward the slots, and its adults count just
  once toward the assignments.
- Names, titles and places have at most 200 characters, and a kind has at most 50.
- A page of a list has at most 100 items, or 10 if they're past answers.
