# Reviews

## 2027-01-07, of a1dde61

One small bug was found, in an error's message. No verdict, cost or booking broke a rule in NOTES.md.

The cases use README.md's table, and times are UTC. Unless one says otherwise, it's 2027-01-07 and
the tank's only reading is 565 at 11:00. A daily plan is 290 at 04:00 and 565 at 16:00, and costs 40.

### Bug: `over_allowance` can name a later year than the first that doesn't fit

- **Input:** The allowances are 100 for 2027, 19 for 2028 and 19 for 2029. Submit and book a plan of
  565 at 2027-12-31 18:00, 290 at 2028-01-01 06:00, 290 at 2029-06-01 00:00 and 565 at 2029-06-02
  00:00.
- **Right answer:** 409 `over_allowance`, naming 2028. NOTES.md says that the message "names the
  first year that doesn't fit", and 2028 pays 20 if the sensor is silent during the first cooling.
- **What it did:** The 409 names 2029, and the plan shows 2028 as `cleared`. With 2029's allowance
  raised to 100, and nothing else changed, the same booking gets a 409 that names 2028.

The booking is rightly refused both times. It was only seen with plans over two or more New Years.

### For the owner to decide

Each was tried, and follows README.md and NOTES.md, but could hurt a user.

1. **A cheaper revision can be refused, though the ticket says that it needs no further allowance.**
   Book the daily plans for January 8 and 9, and lower the allowance to 45. Revising the 8th to 400
   and 565 would cut what's reserved from 80 to 50, but gets 409 `over_allowance`, so the dearer plan
   stays booked. A revision that makes a later plan too dear, or moves its cost to a year with no
   room, gets that too. This is NOTES.md's open question.
2. **A tank that runs late loses its reservation.** With an allowance of 40, book 290 at 12:00 and
   565 at 23:00 today. A reading of 565 at 12:00 takes what's reserved from 40 to 0, and the daily
   plan for the 9th can be booked. The tank cools an hour late, and has 20 used and 60 reserved.
3. **While the sensor is silent, a plan that was already followed can be revised away.** With an
   allowance of 40 and a last reading of 565 at 01:00, book today's daily plan. At 21:00, revise it
   to the daily plan for the 9th, which is accepted. The sensor catches up, and the year has 40 used
   and 40 reserved. Withdrawing would free it too.
4. **An outage over New Year frees some of the new year's allowance.** The last reading is 565 at
   2027-12-31 18:00, and 2028 allows 40. Book 290 at 23:00 and 565 at 16:00 the next day, which
   reserves 20 in 2028. The daily plan for January 2 is refused, but at 01:00 on January 1 nothing is
   reserved, and it can be booked. The sensor then sends its 290, and 2028 has 60 reserved, though
   the tank kept to the schedule.
5. **A refused plan can show `cleared` for a year that doesn't fit.** With 4 for 2027 and 19 for
   2028, the bug's first two points show 2027 as refused and 2028 as cleared. Raise 2027's allowance,
   and the same plan is refused for 2028.
6. **If a removal's reply is lost, so is its undo.** Repeating the `DELETE` returns no readings, no
   route shows the removed ones, and the sensor's resend of them is ignored.
7. **A sensor can still move cost into last year.** With a last reading of 565 on December 30, its
   290 for December 31 is accepted on January 7, and 2026 pays the 20.
8. **A tank with no readings pays nothing for a plan's first move.** A plan whose only point is 565
   is cleared at a cost of 0, and booked, however cold the tank really is.

### What was tried

All but item 4 above, which needed a test's clock, was run against the built server.

- 700 random tanks with 45 steps each, of readings, removals, allowances, plans, revisions, bookings
  and withdrawals over four New Years, with restarts. Verdicts, costs, schedules and years' reports
  were compared with a separate ASTM E1049 model, which tries every choice of silent moves.
- Eight bookings at once, six of them revisions of one plan, 60 times. 25 kills during a stream of
  revisions. A second server on the same data and a journal that's cut short, which are both refused,
  and data that's reached through a link.
- A stranger, a sensor's key and each role on 15 routes. A key after its issuer changes password or
  is disabled. Odd times, numbers, ids and names, paging across restarts, and README.md's example.
- 27 years of noisy readings, one every ten seconds. Lists of 200 plans with 10,000 points each.
  4,000 booked plans with 110,000 swings open. No plan, booking or report took half a second.
