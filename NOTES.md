# Notes

## Open questions
None.

## What must always hold
1. A history gives exactly the same cycles whether it arrives whole or in pieces, in any order, and
   however often a piece is sent.
2. No swing is charged twice, or left out, even if it's still open at year's end: the days and the
   years add up to what the whole history costs.
3. Life that was used is never given back: no day, and no plan, costs less than nothing.
4. A plan is judged together with the real history before it and its tank's schedule, and costs just
   what the tank is charged for its own moves if they're all followed. For a revision, that schedule
   leaves out the plan that it replaces.
5. A plan that would take a year over its allowance, together with the schedule, is refused,
   whichever move crosses New Year, and whether the sensor reports all through that move or is
   silent during it.
6. A plan spends nothing, and nor does booking or withdrawing one. Only real readings do.
7. Only a tank's own sensor or an engineer can change its history, and only an engineer its table
   or its allowance.
8. Someone whose account is disabled can change nothing, by a login or by a key recorded as theirs.
9. Only an engineer can put back a reading that was removed.
10. No booking is accepted that has the schedule spend beyond a year's allowance, even when several
    are made at once.
11. While readings follow the schedule through every point, life only moves from reserved to used:
    their total over all years stays the same.
12. Only an operator or above can book or withdraw a plan.
13. Booking a revision books it and withdraws the old plan, or does neither, even in a crash.
14. Of several revisions of one plan that are booked at once, at most one is accepted.
15. A sensor can add nothing before a reading that its tank already has and that's at least 72 hours
    old.
16. A replaced plan can be neither booked nor withdrawn, even by a call that races its revision's
    booking.
17. A booking that's refused for its allowance names the first year that doesn't fit.

## Other rules
- Days and years end at UTC's midnight, which is Morocco's since September 2026.
- A tank has one sensor, since mixing the readings of several would make swings that never happened.
  Register each measuring point as a tank.
- A temperature is from -100 to 1,000 °C, with at most two decimal places. Small swings aren't
  filtered out, so to ignore a sensor's noise, give the table a first band that costs 0.
- A reading is from 2000 or later, and at most five minutes ahead of the service's clock.
- A sensor may add a reading only if it's at most 72 hours old, or later than the last of its tank's
  readings that are at least 72 hours old. That goes by the readings that the tank had before the
  batch, and a tank with none so old has only the 72 hours. Otherwise the batch gets 409 `too_late`,
  whose message gives the reading's time. An engineer's import has no such limit.
- A sensor's key has no quota, and nothing enforces how often it calls. So whoever has a key can
  fill its last 72 hours, and any gap that runs into them, with up to 100,000 readings a day.
- A reading that's sent again is ignored, however old. Another temperature for the same time gets
  409, and a batch with any bad reading saves nothing.
- If a sensor sends the time and temperature of a reading that was removed from its tank, that's
  ignored too, however old, and whatever an engineer has since imported for that time. Removals made
  by an earlier release aren't remembered.
- A reading's cost goes to its own day, even after a gap. A late or removed reading can change what
  later days cost.
- A table's bands have to rise, and a larger swing can't cost less. Its prices have at most three
  decimal places, and nothing is interpolated.
- A swing that's still open is charged as half a cycle, while it grows. When it closes, only the
  rest is charged.
- A new table prices the whole history again, past years too. A plan keeps the verdict that it was
  given.
- An allowance is 1 to 1,000,000 ppm, for one tank and one year. What's left isn't carried over.
- An allowance that's set without `warn_at_percent` keeps the share that its tank has for that year,
  or gets 80 if that year had no allowance. A null share gets 400.
- A plan's points are in order of time. It begins today or later, and after the last reading, and
  the move to its first point is part of its cost. That move is from the schedule's point before it,
  or else from the last reading.
- A plan is warned when a year would be past a share of its allowance, 80% unless the engineer sets
  another. A plan that costs nothing is only refused if the schedule doesn't fit with it, so an
  overspent tank can still be held steady once its bookings are withdrawn.
- Only a booked plan reserves allowance. Submitting books nothing.
- A plan isn't refused because the sensor has been silent. The verdict gives the time of the last
  reading that it knew of. A tank with no readings is judged by the plan alone.
- A plan runs in a straight line from the last reading to its first point, and from point to point.
  For each year's end that it runs past, it's judged and saved with one more point on that line, at
  the old year's last moment. But if it gets a worse verdict without those points, or is refused for
  an earlier year, it's saved as it was sent, with that verdict. A year that has already ended gets
  no point, and is never charged.
- A plan gets 409, and no verdict, until its tank has a table and each year from its first point to
  its last, added points included, has an allowance. It's judged for each year, and gets the worst
  verdict.
- A plan with several moves over New Year is also judged with only every other move's points, since
  a year pays most if the sensor is silent on the way in and reports on the way out.
- A year doesn't fit if any of those ways refuses it. A refused plan or schedule is shown, and the
  plan saved, in a way that refuses the first such year. Where ways tie, it's the first of: every
  move's points, none, the odd moves' and the even moves'.
- A tank's schedule is the points of its booked plans, as they were sent, in order of time. It
  leaves out those at or before the last reading, and those in years that have ended. So a silent
  sensor frees nothing within the year, and removing readings can bring points back.
- A new plan may come before, between or after booked ones. It gets 409 `overlaps_booking` if its
  span shares a moment with a booked plan's, counting points that the schedule leaves out.
- A new plan's points are merged with the schedule's, and get the verdict and years that they would
  as one plan, by all the rules above. Only the new plan has to begin today or later. Its costs,
  `largest_cycle_closed` and saved points cover just the moves that lead to its own points, and each
  year's `reserved_ppm` is what the other moves cost there.
- Booking judges a plan again as if it were submitted now, whatever its saved verdict. If it would
  be refused, that's 409 `over_allowance`, whose message names the first year that doesn't fit. A
  plan that an earlier release saved gets 409 `submit_again`.
- Booking a booked plan gets 200 and changes nothing. If readings have since put the schedule through
  a year with no allowance, that reply has the schedule's `cost_ppm` and `plans`, but a null
  `verdict` and no `years`, while `GET /tanks/:tank/schedule` gets 409 `no_allowance`.
- Any operator may withdraw any booked plan, even if the rest then doesn't fit. Only that, or booking
  a revision of it, ends a booking: not readings, a table, an allowance, a restart or a disabled
  account. Unless it's replaced, a plan that isn't booked can be booked again, and withdrawing it
  gets 204 and changes nothing.
- A plan that gives `replaces` is a revision of that booked plan, and may cover other times. It's
  judged, and checked for overlaps, as if the old plan were withdrawn. An unknown id, or another
  tank's, gets 404, and a plan that isn't booked gets 409 `not_booked`. A null `replaces` is the same
  as none. A booked plan can be revised even if it's a revision, or if all its points have passed.
- Booking a revision withdraws the old plan, with the same `by` and `at`, or gets 409 `not_booked` if
  that isn't booked at that moment. Booking's other rules apply with the old plan left out, so the
  revision has the use of all that the old plan had reserved.
- The schedule has to fit with any revision, even one that costs no more than the old plan. Otherwise
  booking it gets 409 `over_allowance`, and the old plan stays booked. It can still be withdrawn.
- Withdrawing a revision doesn't bring the old plan back, though that's then no longer replaced.
- Where an earlier release booked both a plan and its revision, both stay booked, and either can be
  withdrawn. Submitting a revision of a replaced plan gets `not_booked`.
- The schedule is shown as one plan, so in its own `years` all of it is `cost_ppm`, and
  `reserved_ppm` is 0. An empty one is shown even for a tank with no table.
- A year's report reserves what the schedule costs that year with all of its added points, even if
  a year has no allowance. Its other figures come from readings alone.
- The costliest days leave out those that cost nothing, and of two that tie the earlier comes first.
- Disabling an account ends the sensor keys that it issued, which then get 401. The keys of accounts
  that an earlier release disabled end when the service starts.
- An admin can't disable their own account. Someone who forgets their password, or changes role,
  gets a new account.
- The limits are 1,000 tanks, 200 bands in a table, 100,000 readings in a batch or in a tank's day,
  and 10,000 points in a plan. A batch also gets 413 if the days that it adds to already hold
  several million readings in all, and then has to be sent in parts.
  A removal gets 413 once about two million different readings have been removed from that one day.
  A booking gets 409 `schedule_full` if the schedule would pass 50,000 points, not counting added
  ones. It can get 422 for taking too long if thousands of plans are booked on a tank that has left
  some 100,000 swings open.
