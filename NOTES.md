# Notes

## Open questions
The spec leaves these open. Each says what the service does until the owner decides otherwise.

- **What if two guardians disagree?** One guardian's consent is enough, but any guardian's refusal
  outweighs it. A refusal stands, whatever happens to the itinerary, until that guardian lifts it.
- **Where does a double-booked adult count?** In neither slot, since nobody knows where they will
  be. That holds across trips, so one leader's draft can stop another's trip from being ready.
- **Who supervises between slots?** Only slots are checked, and an adult needs no time to get from
  one to the next. So travel and breaks have to be scheduled as slots.
- **Is an empty trip ready?** No. It needs a pupil, and every pupil needs at least one slot.
- **May a pupil be on two trips at once?** Nothing checks that. Each trip asks for its own consent.

## Rules that must always hold
1. Nobody from another family can see my child, or answer for them.
2. My consent covers only the day that I was shown. If my child's day changes, I'm asked again.
3. I'm not asked again for a change that leaves my child's day as it was.
4. A trip is never called ready or approved while a pupil lacks consent, or while a subgroup is
   short of adults in any slot.
5. No adult is counted in two places at once.
6. An answer that I gave is never altered or lost.
