# Notes

## Open questions
None.

## What must always hold
1. A history gives exactly the same cycles whether it arrives whole or in pieces, in any order, and
   however often a piece is sent.
2. No swing is charged twice, or left out, even if it's still open at year's end: the days and the
   years add up to what the whole history costs.
3. Life that was used is never given back: no day, and no plan, costs less than nothing.
4. A plan is judged together with the real history before it and its tank's schedule, and costs just
   what the tank is charged for its own moves if they're all followed. For a revision, that schedule
   leaves out the plan that it replaces.
5. A plan that would take a year over its allowance, together with the schedule, is refused,
   whichever move crosses New Year, and whether the sensor reports all through that move or is
   silent during it.
6. A plan spends nothing, and nor does booking or withdrawing one. Only real readings do.
7. Only a tank's own sensor or an engineer can change its history, and only an engineer its table
   or its allowance.
8. Someone whose account is disabled can change nothing, by a login or by a key recorded as theirs.
9. Only an engineer can put back a reading that was removed.
10. No booking is accepted that has the schedule spend beyond a year's allowance, even when several
    are made at once.
11. While readings follow the schedule through every point, life only moves from reserved to used:
    their total over all years stays the same.
12. Only an operator or above can book or withdraw a plan.
13. Booking a revision books it and withdraws the old plan, or does neither, even in a crash.
14. Of several revisions of one plan that are booked at once, at most one is accepted.
15. A sensor can add nothing before a reading that its tank already has and that's at least 72 hours
    old.
16. A replaced plan can be neither booked nor withdrawn, even by a call that races its revision's
    booking.
17. A booking that's refused for its allowance names the first year that doesn't fit.

## Other rules
These are the ones that neither SPEC.md nor README.md gives.

### Readings
- A tank has one sensor, since mixing the readings of several would make swings that never happened.
  Register each measuring point as a tank.
- A temperature is from -100 to 1,000 °C, with at most two decimal places. Small swings aren't
  filtered out, so to ignore a sensor's noise, give the table a first band that costs 0.
- A reading is from 2000 or later, and at most five minutes ahead of the service's clock.
- Whether a sensor's reading is `too_late` goes by the readings that the tank had before the batch,
  and the message gives the reading's time. A key has no quota, so whoever has one can fill its last
  72 hours, and any gap that runs into them, up to each day's limit.
- A reading that's sent again is ignored, however old. Another temperature for the same time gets
  409, and a batch with any bad reading saves nothing.
- A sensor's resend of a removed reading is known by its time and temperature. It's ignored however
  old, and whatever an engineer has since imported for that time. Removals made by an earlier
  release aren't remembered.

### Tables, allowances and reports
- A table's bands have to rise, and a larger swing can't cost less. Its prices have at most three
  decimal places, and nothing is interpolated.
- A new table prices the whole history again, past years too. A plan keeps the verdict that it was
  given.
- An allowance is 1 to 1,000,000 ppm, for one tank and one year, and what's left isn't carried over.
  A null `warn_at_percent` gets 400.
- A reading's cost goes to its own day, even after a gap. A late or removed reading can change what
  later days cost. The costliest days leave out those that cost nothing.
- A year's report shows what's reserved even if a year has no allowance.

### Plans
- A plan's points are in order of time. It gets 409, and no verdict, unless it begins today or later
  and after the last reading, and its tank has a table and an allowance for each year that it's
  judged for. The schedule's points needn't be from today or later.
- A plan isn't refused because the sensor has been silent. The verdict gives the time of the last
  reading that it knew of. A tank with no readings is judged by the plan alone.
- A plan that costs nothing is only refused if the schedule doesn't fit with it, so an overspent
  tank can still be held steady once its bookings are withdrawn.
- A plan's `largest_cycle_closed` covers just the moves that lead to its own points.
- Over New Year, a point that's added in one of README.md's four ways is on the move's straight
  line, at the old year's last moment. A year that has ended gets none. A plan or a schedule gets
  the worst verdict of any year in any way, and is shown, and the plan saved, in a way that gives
  that verdict. For a refusal, that's a way that refuses the first year that doesn't fit. Where ways
  tie, it's the first of: every move's points, none, the odd moves' and the even moves'.

### Bookings and revisions
- The schedule has a plan's points as they were sent. For overlaps, a booked plan keeps its whole
  span, even where its points have left the schedule.
- The schedule is shown as one plan, so in its own `years` all of it is `cost_ppm`, and
  `reserved_ppm` is 0. An empty one is shown even for a tank with no table.
- Booking a booked plan gets 200 and changes nothing. If readings have since put the schedule
  through a year with no allowance, that reply has the schedule's `cost_ppm` and `plans`, but a null
  `verdict` and no `years`, while `GET /tanks/:tank/schedule` gets 409 `no_allowance`.
- Any operator may withdraw any booked plan, even if the rest then doesn't fit. Only that, or
  booking a revision of it, ends a booking. Unless it's replaced, a plan that isn't booked can be
  booked again, and withdrawing it gets 204 and changes nothing.
- A `replaces` that's an unknown id, or another tank's, gets 404, and a null one is the same as
  none. A booked plan can be revised even if it's a revision, or if all its points have passed.
- Withdrawing a revision doesn't bring the old plan back.

### Accounts
- A sensor key that has ended gets 401. The keys of accounts that an earlier release disabled end
  when the service starts.
- Asking for a key without the password that it needs gets 403 `bad_password`, and ends no key.
- An admin can't disable their own account. Someone who forgets their password, or changes role,
  gets a new account.
