# Notes

## Open questions
Each line gives the answer that the program takes today.

1. **Should a sensor's key have a quota?** It has none, and nothing enforces how often it calls. So
   whoever has a key can fill its last 72 hours, and any gap since its last reading, with up to
   100,000 readings a day.
2. **Should a plan with several moves over New Year be judged for a sensor that's silent during just
   some of them?** It is, since rule 5 would otherwise fail for the year between two such moves. The
   alternative is to judge it only with all of the added points and with none.

## What must always hold
1. A history gives exactly the same cycles whether it arrives whole or in pieces, in any order, and
   however often a piece is sent.
2. No swing is charged twice, or left out, even if it's still open at year's end: the days and the
   years add up to what the whole history costs.
3. Life that was used is never given back: no day, and no plan, costs less than nothing.
4. A plan is judged together with the real history before it, and costs just what the tank is
   charged if it's followed.
5. A plan that would take a year over its allowance is refused, whichever of its moves crosses New
   Year, and whether the sensor reports all through that move or is silent during it.
6. A plan spends nothing. Only real readings do.
7. Only a tank's own sensor or an engineer can change its history, and only an engineer its table
   or its allowance.
8. Someone whose account is disabled can change nothing, by a login or by a key recorded as theirs.
9. Only an engineer can put back a reading that was removed.

## Other rules
- Days and years end at UTC's midnight, which is Morocco's since September 2026.
- A tank has one sensor, since mixing the readings of several would make swings that never happened.
  Register each measuring point as a tank.
- A temperature is from -100 to 1,000 °C, with at most two decimal places. Small swings aren't
  filtered out, so to ignore a sensor's noise, give the table a first band that costs 0.
- A reading is from 2000 or later, and at most five minutes ahead of the service's clock.
- A sensor may add a reading only if it's at most 72 hours old, or later than the last reading that
  its tank had before that batch. A tank with no readings has only the 72 hours. Otherwise the batch
  gets 409 `too_late`, whose message gives the reading's time. An engineer's import has no such
  limit.
- A reading that's sent again is ignored, however old. Another temperature for the same time gets
  409, and a batch with any bad reading saves nothing.
- If a sensor sends the time and temperature of a reading that was removed from its tank, that's
  ignored too, however old, and whatever an engineer has since imported for that time. Removals made
  by an earlier release aren't remembered.
- A reading's cost goes to its own day, even after a gap. A late or removed reading can change what
  later days cost.
- A table's bands have to rise, and a larger swing can't cost less. Its prices have at most three
  decimal places, and nothing is interpolated.
- A swing that's still open is charged as half a cycle, while it grows. When it closes, only the
  rest is charged.
- A new table prices the whole history again, past years too. A plan keeps the verdict that it was
  given.
- An allowance is 1 to 1,000,000 ppm, for one tank and one year. What's left isn't carried over.
- A plan's points are in order of time. It begins today or later, and after the last reading, and
  the move from that reading to its first point is part of its cost.
- A plan is warned when a year would be past a share of its allowance, 80% unless the engineer sets
  another. A plan that costs nothing is never refused, so an overspent tank can still be held
  steady.
- A cleared plan reserves no allowance. Each plan is judged against real readings alone.
- A plan isn't refused because the sensor has been silent. The verdict gives the time of the last
  reading that it knew of. A tank with no readings is judged by the plan alone.
- A plan runs in a straight line from the last reading to its first point, and from point to point.
  For each year's end that it runs past, it's judged and saved with one more point on that line, at
  the old year's last moment. But if it gets a worse verdict without those points, it's saved as it
  was sent, with that verdict. A year that has already ended gets no point, and is never charged.
- A plan gets 409, and no verdict, until its tank has a table and each year from its first point to
  its last, added points included, has an allowance. It's judged for each year, and gets the worst
  verdict.
- A plan with several moves over New Year is also judged with only every other move's points, since
  a year pays most if the sensor is silent on the way in and reports on the way out.
- The costliest days leave out those that cost nothing, and of two that tie the earlier comes first.
- Disabling an account ends the sensor keys that it issued, which then get 401. The keys of accounts
  that an earlier release disabled end when the service starts.
- An admin can't disable their own account. Someone who forgets their password, or changes role,
  gets a new account.
- The limits are 1,000 tanks, 200 bands in a table, 100,000 readings in a batch or in a tank's day,
  and 10,000 points in a plan. A batch also gets 413 if the days that it adds to already hold
  several million readings in all, and then has to be sent in parts.
  A removal gets 413 once about two million different readings have been removed from that one day.
