# Reviews

## 2027-01-07, of a1dde61

One small bug was found, in an error's message. No verdict, cost or booking broke a rule in NOTES.md.

The cases use README.md's table, and times are UTC. Unless one says otherwise, it's 2027-01-07 and
the tank's only reading is 565 at 11:00. A daily plan is 290 at 04:00 and 565 at 16:00, and costs 40.

### Bug: `over_allowance` can name a later year than the first that doesn't fit

- **Input:** The allowances are 100 for 2027, 19 for 2028 and 19 for 2029. Submit and book a plan of
  565 at 2027-12-31 18:00, 290 at 2028-01-01 06:00, 290 at 2029-06-01 00:00 and 565 at 2029-06-02
  00:00.
- **Right answer:** 409 `over_allowance`, naming 2028. NOTES.md says that the message "names the
  first year that doesn't fit", and 2028 pays 20 if the sensor is silent during the first cooling.
- **What it did:** The 409 names 2029, and the plan shows 2028 as `cleared`. With 2029's allowance
  raised to 100, and nothing else changed, the same booking gets a 409 that names 2028.

The booking is rightly refused both times. It was only seen with plans over two or more New Years.

### For the owner to decide

Each was tried, and follows README.md and NOTES.md, but could hurt a user.

1. **A cheaper revision can be refused, though the ticket says that it needs no further allowance.**
   Book the daily plans for January 8 and 9, and lower the allowance to 45. Revising the 8th to 400
   and 565 would cut what's reserved from 80 to 50, but gets 409 `over_allowance`, so the dearer plan
   stays booked. A revision that makes a later plan too dear, or moves its cost to a year with no
   room, gets that too. This is NOTES.md's open question.
2. **A tank that runs late loses its reservation.** With an allowance of 40, book 290 at 12:00 and
   565 at 23:00 today. A reading of 565 at 12:00 takes what's reserved from 40 to 0, and the daily
   plan for the 9th can be booked. The tank cools an hour late, and has 20 used and 60 reserved.
3. **While the sensor is silent, a plan that was already followed can be revised away.** With an
   allowance of 40 and a last reading of 565 at 01:00, book today's daily plan. At 21:00, revise it
   to the daily plan for the 9th, which is accepted. The sensor catches up, and the year has 40 used
   and 40 reserved. Withdrawing would free it too.
4. **An outage over New Year frees some of the new year's allowance.** The last reading is 565 at
   2027-12-31 18:00, and 2028 allows 40. Book 290 at 23:00 and 565 at 16:00 the next day, which
   reserves 20 in 2028. The daily plan for January 2 is refused, but at 01:00 on January 1 nothing is
   reserved, and it can be booked. The sensor then sends its 290, and 2028 has 60 reserved, though
   the tank kept to the schedule.
5. **A refused plan can show `cleared` for a year that doesn't fit.** With 4 for 2027 and 19 for
   2028, the bug's first two points show 2027 as refused and 2028 as cleared. Raise 2027's allowance,
   and the same plan is refused for 2028.
6. **If a removal's reply is lost, so is its undo.** Repeating the `DELETE` returns no readings, no
   route shows the removed ones, and the sensor's resend of them is ignored.
7. **A sensor can still move cost into last year.** With a last reading of 565 on December 30, its
   290 for December 31 is accepted on January 7, and 2026 pays the 20.
8. **A tank with no readings pays nothing for a plan's first move.** A plan whose only point is 565
   is cleared at a cost of 0, and booked, however cold the tank really is.

### What was tried

All but item 4 above, which needed a test's clock, was run against the built server.

- 700 random tanks with 45 steps each, of readings, removals, allowances, plans, revisions, bookings
  and withdrawals over four New Years, with restarts. Verdicts, costs, schedules and years' reports
  were compared with a separate ASTM E1049 model, which tries every choice of silent moves.
- Eight bookings at once, six of them revisions of one plan, 60 times. 25 kills during a stream of
  revisions. A second server on the same data and a journal that's cut short, which are both refused,
  and data that's reached through a link.
- A stranger, a sensor's key and each role on 15 routes. A key after its issuer changes password or
  is disabled. Odd times, numbers, ids and names, paging across restarts, and README.md's example.
- 27 years of noisy readings, one every ten seconds. Lists of 200 plans with 10,000 points each.
  4,000 booked plans with 110,000 swings open. No plan, booking or report took half a second.

## 2027-01-07, second review, of 687faa9

This one looked where the first didn't. It found one small bug, which takes months of a very noisy
sensor, and no wrong cost or verdict. The first review's bug is still open, since the code hasn't
changed. The cases start as the first review's do.

### Bug: a year's report fails once a noisy sensor has reported for most of that year

- **Input:** Import a reading for each second from 2026-01-01, one day to a batch. Each is 565 plus
  normal noise with a standard deviation of 20 °C, to two places. Every batch gets 200. After 287
  days, ask for `GET /tanks/:tank/years/2026`.
- **Right answer:** 200, with the life used and the costliest days. The readings are within every
  limit in NOTES.md, and this is the only route that shows managers what a year or a day cost.
- **What it did:** 507 `over_memory`, "ask for less at a time", on an idle server and after a restart.
  A report can't be asked for in parts. Plans for that tank are still judged.

Readings that are random from 290 to 565 do it in 194 days, and from -100 to 1,000 in 154, where
`?top=1` fails too. A whole year was reported with a deviation of 15 °C, and with random readings
every ten seconds. README.md says that the proofs don't rule out a limit on memory, but NOTES.md's
limits don't have this one.

### For the owner to decide

Each was tried, and follows the rules as they're written, but could hurt a user.

1. **One fresh reading shuts out a sensor's backlog, and plans are then cleared without it.** The
   last reading is 565 on December 31, and the allowance is 130. During an outage, the tank follows
   the daily plan on January 1, 2 and 3. If the sensor sends that first, 120 is used and the daily
   plan for the 8th is refused. If it first sends today's 565, or an engineer imports one, the backlog
   gets 409 `too_late` and 0 is used. That plan is then cleared and booked, and shows a last reading
   from today. Only the sensor is told. Rule 1's "in any order" holds only for what's accepted.
2. **Changing an allowance resets its warning share.** Set 100, with `warn_at_percent` 30, and a daily
   plan is warned. Lower it with `{"life_ppm":90}`, and the share is back at 80, so the same plan is
   cleared. The reply does show the 80.
3. **A call about a plan that has just been revised succeeds without saying so.** Book the 8th, and
   revise it. An operator who withdraws the 8th, to cancel that day, gets 204, but the revision stays
   booked. If the revision is for the 9th, a late retry of the 8th's booking books both, reserving 80.
4. **A plan for next year can be refused for this year's allowance.** With 1 for 2027 and 100 for
   2028, the daily plan for 2028-01-02 is refused. The tank is taken to cool steadily from today, so
   2027 pays 20.
5. **Removing a false reading can overbook a year.** With an allowance of 40 and a last reading of 565
   at 01:00, book today's daily plan. A false 565 at 20:00 frees its 40, and the 8th can be booked.
   Removing that reading leaves 80 reserved, and its reply doesn't say so.
6. **Plans that run from midnight to midnight can't be booked for two days in a row.** They share a
   moment, so the second gets 409 `overlaps_booking`, even if both give 565 there.
7. **A plan that's within its 10,000 points can get 413.** With microseconds and `+00:00` in its times,
   and an indent of four, it passes a limit of 1 MB that neither README.md nor NOTES.md gives.

The first review's item 6 has a way round: a removal that's repeated with the same `idempotency-key`
header gets its reply again. That worked for 20,000 readings, but 86,400 got 409 `already_done`.

### What was tried

The clock and the full disk were a test's. The rest was run against the built server.

- Data that was written by four earlier builds (f2c2d13, 1cae483, 032b337 and 4a72606), each killed
  and then upgraded, with old keys, removals, plans and a booking. Going back to each build afterward,
  which is refused where it would drop data.
- A sensor that reports each second and calls each minute, for a day, with overlaps and seven kills.
  Its cycles were those of the same day imported whole. Years of such readings, with up to 32 callers
  asking for reports at once.
- A sensor that fills the server's memory, after which another tank, withdrawals, removals, ending
  its key and a restart all worked. A full disk, on which a revision's booking, a withdrawal and even
  ending a key got 507, and the old plan stayed booked.
- Two admins who disable each other at once, 40 times. Disabling the issuer of 1,000 keys. Replacing a
  key 150 times. A key after its issuer's logout and two silent years. Names in French and Arabic.
- A clock that's a year fast and then put right. A reading from that time empties the schedule, and
  tomorrow's plan then gets 409 `overlaps_history`, which names that reading.
- Idempotency keys, times with nanoseconds or a leap second, the years 0 and 9999, repeated or
  misspelled fields, another tank's page cursor, and tables at their limits.
