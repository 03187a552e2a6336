# Salt Tank Fatigue Allowance

An HTTP service that turns a molten salt tank's temperature swings into spent fatigue life, and
judges operating plans against the year's allowance. A plan that's booked reserves its share of it.

Rainflow counting pairs the readings' peaks and valleys into cycles, and an engineer's table prices
each by its swing. A closed cycle costs its full price, and a swing that's still open costs half. A
day, a year or a plan is charged what it adds to the cost of the whole history. Life is counted in
ppm, or millionths of the tank's life, so a swing that the steel survives 25,000 times costs 40.

## Running it

    stet build
    ADMIN_NAME=admin ADMIN_PASSWORD='a long password' tmp/main

It listens on `HOST` (127.0.0.1) and `PORT` (8080), and keeps its data in the folder `DATA` (data).
The two `ADMIN_` settings make the first account. In another shell:

```sh
TOKEN=$(curl -s 127.0.0.1:8080/login --json '{"name":"admin","password":"a long password"}' |
  sed 's/.*"token":"\([^"]*\)".*/\1/')
api() { curl -s -w '\n' -H "Authorization: Bearer $TOKEN" "127.0.0.1:8080$@"; }
YEAR=$(date -u +%Y) TODAY=$(date -u +%F) TOMORROW=$(date -u -d tomorrow +%F)

api /tanks --json '{"name":"hot"}'
api /tanks/hot/table -X PUT --json '{"beyond_ppm":500,"bands":[
  {"up_to":50,"life_ppm":0},{"up_to":200,"life_ppm":10},{"up_to":300,"life_ppm":40}]}'
api /tanks/hot/years/$YEAR/allowance -X PUT --json '{"life_ppm":200,"warn_at_percent":80}'
api /tanks/hot/readings --json '{"readings":[
  {"at":"2026-12-31T18:00:00Z","celsius":565},{"at":"'$TODAY'T00:00:00Z","celsius":290}]}'

# Heating back to 565 is cleared.
api /tanks/hot/plans --json '{"points":[{"at":"'$TOMORROW'T16:00:00Z","celsius":565}]}'

# Cooling by just 30 degrees more is refused, since that makes a swing of 305 from December's peak.
api /tanks/hot/plans --json '{"points":[{"at":"'$TOMORROW'T04:00:00Z","celsius":260}]}'

# Booking a plan reserves what it costs, and later plans are judged together with it.
PLAN=$(api /tanks/hot/plans --json '{"points":[{"at":"'$TOMORROW'T16:00:00Z","celsius":565}]}' |
  sed 's/.*"id":"\([^"]*\)".*/\1/')
api /tanks/hot/plans/$PLAN/booking -X PUT --json '{}'

# A revision is judged without the plan that it replaces, and booking it withdraws that plan.
REVISION=$(api /tanks/hot/plans --json '{"replaces":"'$PLAN'",
  "points":[{"at":"'$TOMORROW'T16:00:00Z","celsius":480}]}' | sed 's/.*"id":"\([^"]*\)".*/\1/')
api /tanks/hot/plans/$REVISION/booking -X PUT --json '{}'

api /tanks/hot/years/$YEAR
```

## Routes

The roles are manager, operator, engineer and admin, and each may also do what those before it may.
Bodies are JSON, times are RFC 3339, and days and years are in UTC. A refused request gets
`{"error": code, "message": text}`.

| Route | Who | What it does |
|-|-|-|
| `POST /login` | anyone | Gives a bearer `token` for a `name` and `password` |
| `POST /logout` | manager | Ends the session |
| `PUT /me/password` | manager | Changes `old_password` to `new_password` |
| `GET /staff` | manager | Lists the accounts |
| `POST /staff` | admin | Makes an account from a `name`, `password` and `role` |
| `DELETE /staff/:id` | admin | Disables an account, and ends the sensor keys that it issued |
| `GET /tanks` | manager | Lists the tanks, with each one's `last_reading_at`, `has_sensor_key` and `key_issued_by` |
| `POST /tanks` | engineer | Adds a tank, whose `name` is 1 to 40 of a-z, 0-9 and - |
| `PUT /tanks/:tank/table` | engineer | Puts a new revision of the table in force |
| `GET /tanks/:tank/table?revision=` | manager | Shows the table in force, or an earlier one |
| `PUT /tanks/:tank/years/:year/allowance` | engineer | Sets `life_ppm`, and optionally `warn_at_percent`, which is 80 at first and otherwise stays as it was. Shows both |
| `POST /tanks/:tank/sensor-key` | engineer | Gives the sensor's bearer `key`, once, and ends the old one. Send `{}`, or your `password` if you logged in over ten minutes ago |
| `DELETE /tanks/:tank/sensor-key` | engineer | Ends the key |
| `POST /readings` | a sensor | Adds `readings` to its own tank, in any order |
| `POST /tanks/:tank/readings` | engineer | The same, to import a history from as far back as 2000 |
| `DELETE /tanks/:tank/readings?from=&through=` | engineer | Removes false readings within one day. A sensor that resends them is ignored. Importing its reply puts them back |
| `GET /tanks/:tank/readings/:date` | manager | Shows a day's readings |
| `GET /tanks/:tank/cycles?from=&through=` | manager | Shows the cycles that closed on those dates, and the swings left open |
| `GET /tanks/:tank/years/:year?top=` | manager | Shows the life used, reserved and left, and the costliest days, 10 by default |
| `POST /tanks/:tank/plans` | operator | Judges `points` together with the schedule, and saves them. The `verdict` is `cleared`, `warned` or `refused`, and the status is 201 for all three. To revise a booked plan, give its id as `replaces` |
| `GET /tanks/:tank/plans?from=&limit=` | manager | Lists plans, newest first. Pass a page's `next` as `from` |
| `GET /tanks/:tank/plans/:id` | manager | Shows a plan, with its points. Each plan's `replaces` is null unless it's a revision. Its `booking` is null, or the latest change's `status`, `by` and `at` |
| `PUT /tanks/:tank/plans/:id/booking` | operator | Judges the plan again, books it unless it's refused, and shows the schedule. Booking a revision withdraws the old plan. Send `{}` |
| `DELETE /tanks/:tank/plans/:id/booking` | operator | Withdraws the plan, unless it's replaced |
| `GET /tanks/:tank/schedule` | manager | Judges the booked plans as one. Shows its `verdict`, `cost_ppm` and `years`, and what each of its `plans` now costs |
| `GET /healthz` | anyone | Says that the service is up |

A swing costs the `life_ppm` of the first band whose `up_to` covers it, or else `beyond_ppm`.
[NOTES.md](NOTES.md) has the smaller rules and the limits.

## Bookings

A tank's schedule is the points of its booked plans that come after its last reading, in years that
haven't ended. A new plan may come before, between or after those plans, and gets the verdict that
the whole would. Its `cost_ppm` covers the moves that lead to its own points, and each year's
`reserved_ppm` covers the rest. As readings follow the schedule, life moves from reserved to used. A
year's `remaining_ppm` comes from readings alone, so it includes what's reserved.

A silent sensor frees nothing within the year, so withdraw a plan that won't be followed. If the
tank strays, the schedule may no longer fit, and then even a plan that costs nothing is refused.

A refused plan or schedule shows the first year that doesn't fit as refused, and booking names that
year. **A later year may not fit either, though it's shown as cleared or warned,** since which year
pays for a move over New Year depends on when the sensor reports.

To change a booked plan without letting go of its allowance, submit a revision, whose `replaces` is
that plan's id. It may cover other times, and is judged as if the old plan were withdrawn. Booking it
withdraws the old plan in the same step, and if that fails, the old plan stays booked. **The schedule
has to fit with a revision, even one that costs no more than the old plan.** Such a revision is
refused if it makes a later plan too dear, moves cost to a year with no room, or leaves a schedule
that had stopped fitting still over.

A plan is replaced while it isn't booked and a revision of it is, whether directly or through further
revisions. It can then be neither booked nor withdrawn, so to cancel its day, withdraw the revision.

| 409 | When |
|-|-|
| `replaced` | A replaced plan is booked or withdrawn. This comes ahead of the others, and the message gives the booked revision's id |
| `not_booked` | A revision is submitted or booked, and the plan that it replaces isn't booked |
| `overlaps_booking` | A plan that's submitted or booked shares a moment with a booked one that it doesn't replace |
| `over_allowance` | The plan would now be refused. The message names the first year that doesn't fit |
| `schedule_full` | The schedule would pass 50,000 points |
| `submit_again` | The plan was saved before plans could be booked |

## Sensors

A sensor should call about once a minute at most, with any number of readings up to 100,000. Nothing
enforces that, but each call saves its whole day again, so one every second would write some 45 GB a
day for each tank.

A sensor may add a reading that's at most 72 hours old. So that it can catch up after an outage, it
may also add one that's later than the last of its tank's readings that are at least 72 hours old.
**After a fresh reading, a backlog has to follow within 72 hours, oldest batch first.** Those hours
run from the fresh reading's own time. Any other new reading gets 409 `too_late`, and is for an
engineer to import. **A false reading inside these bounds is believed.** So early in January, or
after an outage over New Year, one can still move cost into the old year.

`key_issued_by` is the id of the account that issued a tank's key, so look there to see which
sensors will stop before you disable someone. It's null if the tank has no working key, or if its
key's issuer was never recorded. Such a key keeps working whoever is disabled, so replace it.

## What's proved

Of counting and charging, for every history and every table:

- Counting a history in pieces and joining them gives exactly the cycles and open swings that
  counting it whole does.
- Each stretch of time is charged what it adds to the cost of the whole history, and the charges add
  up to that cost. So no swing is charged twice or left out, wherever a day or a year ends.
- No day, year or plan costs less than nothing.

Of what's stored:

- After any route, each stored day's count is the count of that day's stored readings.
- A batch that's accepted adds just its own readings, to just one tank. It's refused for a
  disagreement only if one of its readings has one. A removal takes just that tank's readings in its
  span, and returns them.
- A removal remembers just the readings that it takes, and a sensor's batch adds none that are
  remembered. The rest of that batch is refused as `too_late` exactly when it has a new reading
  that's over 72 hours old, unless the tank has readings that are at least 72 hours old and that one
  is later than all of those. So a sensor adds nothing before such a reading.
- The cycles of any period depend only on which readings the tank has, and not on how they were cut
  into batches, in what order they came, or how often.
- No route saves, books or withdraws a plan along with a change to a history. Spotting such a change
  is only tested.

Of the reports:

- The cycles that are shown for a period are those that close in it when all of that tank's readings
  are counted in one go, and the open swings are those at its end.
- A year's life used and left come from all of that tank's readings up to its end, its latest table
  and its allowance for that year.
- A year reserves what it would be charged if the tank went on from its readings to follow the
  schedule, and the sensor reported at each year's end. A silent sensor can leave a year more to pay.
- Each of the costliest days is shown with what it used, in order. A day that used anything is left
  out only if the list is full of days that cost more, or the same and are earlier.

Of the schedule:

- It has just those points of that tank's booked plans that are after its last reading and in years
  that haven't ended. That they're in order of time is checked on every call.
- A booking is accepted only if the schedule then fits: by that tank's readings and latest table, it
  takes no year past its allowance, or further past it, in any of the four ways below. That's checked
  on every call, by judging the new schedule. It holds at the moment of booking, and a later reading,
  removal, withdrawal, table, allowance or New Year can leave a schedule that doesn't fit.
- The first year that it shows as refused is the first that doesn't fit in one or more of those
  ways. That booking's message names this year is only tested.

Of a plan that's submitted:

- It does get a verdict if it begins today or later and after the last reading, overlaps no booked
  plan, and its tank has a table and an allowance for each year that's needed. Those are the years
  that the plan and the schedule run through, counting the move from the last reading, except any
  that have ended.
- If it gets a verdict, it comes after all of its tank's readings and overlaps no booked plan. It's
  saved with just the points on its own moves. None is before today, so no year that has ended pays.
- It's priced together with all of those readings and the whole schedule, by that tank's latest
  table. It costs what its saved points add after the moves before them, in all and in each year.
- Unless it's refused, it and the schedule fit together, in all four ways. Otherwise the first year
  that it shows as refused is the first that doesn't fit in one or more of them.
- Its verdict is right for the one way that it's saved with. There, it's refused exactly when it and
  the schedule don't fit, and cleared exactly when each of their years stays within its warning
  share. That it's warned when only another way passes that share is only tested.
- If the points that it was judged with become the tank's next readings, with none between them, and
  nothing else changes, each year is charged just the plan's cost and what it showed as reserved.
  With no schedule, nothing is reserved. Unless the plan was refused, no year is taken past its
  allowance, or further past it.

Of a revision:

- It gets a verdict only if the old plan is one of that tank's, and is booked. The list above then
  holds as if the old plan were withdrawn.
- No route books it unless the old plan is booked at that moment, and is withdrawn in the same
  change, with the same `by` and `at`.
- Booking a plan changes no booking of that tank's but its own and that of the plan that it replaces.
  So one booking never gives way to two revisions.

**The four ways.** Which year pays for a move over New Year depends on whether the sensor reports
during it. So a plan or a schedule is judged with a point added at the year's end on every such move,
on none, on the odd ones and on the even ones. The proofs take those added points as given. That
they're all there, at the right time and temperature, and that these four ways cover the worst that
a silent sensor can do to a year, is only tested.

### Where the proofs stop

- They begin at the functions that the routes call. Reading a request, passing on what it says and
  who sent it, and writing the reply are only tested. So is that the points which a booking reserves
  are the ones that the plan was submitted with.
- They take Stet's word for its store and its calendar. They cover calls that finish, so they don't
  rule out a 500 from an overflow or a limit on time or memory.
- They start from an empty store, and follow each change. Nothing recounts stored days at startup,
  so they say nothing of data that another program wrote.
- They can't tell where a date cuts a range of the store's rows. That's checked each time a period
  is read, and the request gets 500 if it's wrong.

## What's checked on every change

The store refuses a change to a tank, table or allowance that isn't an engineer's, and one to a
history's readings or counts that's neither an engineer's nor that tank's sensor's. A key whose
issuer is disabled doesn't count as a sensor's, and only an engineer may make a removal or put a
removed reading back. It also refuses a plan, a booking or a withdrawal from a role below operator,
or along with a change to a history, to change a replaced plan's booking, and to edit a saved table
or plan. Tests try each rule, and the sensors' through a deliberately careless route.

## What's only tested

- That the counting is the standard's. It's compared with a separate version of ASTM E1049's method.
- The running service as a whole, against that same version: while readings around New Year arrive
  late, repeat and are removed, and with three tanks whose histories span 27 years.
- That a plan over one New Year is refused just if following it could overspend a year, when the
  sensor also reports on the way to its points. Over up to three New Years, that's tested for a
  sensor that either reports all through each move or is silent during it.
- Submitting, booking, revising, withdrawing and the schedule as a whole, against a plain model, over
  three New Years. That covers what the schedule shows, that a booking which fits is accepted, and
  that life only moves from reserved to used while readings follow the schedule.
- That submitting a revision changes no booking, that one whose booking fails or meets a crash makes
  both changes or neither, and that just one of two that race is accepted.
- Finding which plans are replaced, against the same model, and that a call which races a revision's
  booking comes wholly before it or gets `replaced`.
- That a booking outlasts crashes, a new table or allowance and a disabled account, what a plan's
  `booking` shows, and that bookings which race don't overspend. A plan from an earlier release is
  only tried on the functions that book and withdraw.
- That disabling an account ends its logins and just its own keys, and what `GET /tanks` shows of
  keys. A key whose issuer was never recorded is only tried on the function that picks them.
- That a year keeps its warning share when its allowance is changed without one.
- That a time with an offset goes to its day and year in UTC.
- A batch's `added` and `ignored`, the other limits on a reading's time, a report's percentages, the
  order of its cycles, a plan's `largest_cycle_closed`, whether a year that isn't refused is shown as
  cleared or warned, and which way is shown when several tie.
- That an acknowledged reading survives crashes and disk faults, that a removal is remembered after
  a restart, that a refused batch saves nothing, and that racing requests lose no reading.
- Sign-in, which role may call which route, and that no reply gives away a password, or one tank's
  key or readings to a stranger or to another tank's sensor.
- The limits on a batch, a day, a table, a plan, a schedule and the number of tanks, and that a
  valid batch is accepted.
- That the reports stay quick when a history has left very many swings open, and that a year with a
  noisy reading each second gets its report.
