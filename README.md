# Salt Tank Fatigue Allowance

A solar plant stores heat in steel tanks of molten salt, which wear a little with every heating and
cooling. This HTTP service works out how much of a tank's fatigue life its temperature swings have
used, and tells an operator whether tomorrow's plan fits in the year's allowance.

Sensors report the temperatures. Rainflow counting pairs their peaks and valleys into cycles, and an
engineer's table prices each cycle by its swing. A closed cycle costs its full price, and a swing
that's still open costs half. A day, a year or a plan is charged what it adds to the cost of the
whole history. Life is counted in ppm, or millionths of the tank's life, so a swing that the steel
survives 25,000 times costs 40.

A plan is a list of times and temperatures. It's **refused** if it would spend beyond a year's
allowance, **warned** if a year would be past its warning share of that allowance, and otherwise
**cleared**. Submitting a plan reserves nothing. Booking it reserves what it costs, and adds it to
the tank's schedule, which later plans have to fit with.

## Running it

Build the service and start it. The two `ADMIN_` settings make the first account.

    stet build
    ADMIN_NAME=admin ADMIN_PASSWORD='a long password' tmp/main

It listens on `HOST` (127.0.0.1) and `PORT` (8080), and keeps its data in the folder `DATA` (data).

Run the rest of this section in another shell, which needs curl and GNU date. Each `#>` line is what
the command above it prints. First log in, and give a tank its table, its allowance and two
readings.

```sh
TOKEN=$(curl -s 127.0.0.1:8080/login --json '{"name":"admin","password":"a long password"}' |
  sed 's/.*"token":"\([^"]*\)".*/\1/')
api() { curl -s -w '\n' -H "Authorization: Bearer $TOKEN" "127.0.0.1:8080$@"; }
YEAR=$(date -u +%Y) TODAY=$(date -u +%F) TOMORROW=$(date -u -d tomorrow +%F)

api /tanks --json '{"name":"hot"}'
#> {"name":"hot"}

api /tanks/hot/table -X PUT --json '{"beyond_ppm":500,"bands":[
  {"up_to":50,"life_ppm":0},{"up_to":200,"life_ppm":10},{"up_to":300,"life_ppm":40}]}' |
  grep -o '"revision":[0-9]*'
#> "revision":1

api /tanks/hot/years/$YEAR/allowance -X PUT --json '{"life_ppm":70,"warn_at_percent":80}'
#> {"life_ppm":70.0000,"warn_at_percent":80}

# The tank has cooled from 565 to 290. That's half a cycle of 275 degrees, so it has used 20.
api /tanks/hot/readings --json '{"readings":[
  {"at":"2026-12-31T18:00:00Z","celsius":565},{"at":"'$TODAY'T00:00:00Z","celsius":290}]}'
#> {"added":2,"ignored":0}
```

Then ask about some plans for tomorrow. A reply also has figures for each year, so `verdict` picks
out the two that matter here. On December 31, these need an allowance for the next year too.

```sh
verdict() { grep -o '"verdict":"[a-z]*","cost_ppm":[0-9.]*'; }
plan_id() { sed 's/.*"id":"\([^"]*\)".*/\1/'; }

# Heating back to 565 costs the other half of that cycle.
api /tanks/hot/plans --json '{"points":[{"at":"'$TOMORROW'T16:00:00Z","celsius":565}]}' | verdict
#> "verdict":"cleared","cost_ppm":20.0000

# Cooling again after that would take the year to 60, which is past 80% of its 70.
api /tanks/hot/plans --json '{"points":[{"at":"'$TOMORROW'T16:00:00Z","celsius":565},
  {"at":"'$TOMORROW'T23:00:00Z","celsius":290}]}' | verdict
#> "verdict":"warned","cost_ppm":40.0000

# Cooling by just 30 degrees more makes a swing of 305 from the peak in 2026.
api /tanks/hot/plans --json '{"points":[{"at":"'$TOMORROW'T04:00:00Z","celsius":260}]}' | verdict
#> "verdict":"refused","cost_ppm":230.0000

# Booking a plan gives the verdict and the cost of the whole schedule.
PLAN=$(api /tanks/hot/plans --json '{"points":[{"at":"'$TOMORROW'T16:00:00Z","celsius":565}]}' |
  plan_id)
api /tanks/hot/plans/$PLAN/booking -X PUT --json '{}' | verdict
#> "verdict":"cleared","cost_ppm":20.0000

# A revision is judged without the plan that it replaces, and booking it withdraws that plan.
REVISION=$(api /tanks/hot/plans --json '{"replaces":"'$PLAN'",
  "points":[{"at":"'$TOMORROW'T16:00:00Z","celsius":480}]}' | plan_id)
api /tanks/hot/plans/$REVISION/booking -X PUT --json '{}' | verdict
#> "verdict":"cleared","cost_ppm":5.0000

# The year's report shows what's used, what's reserved and what the readings have left.
api /tanks/hot/years/$YEAR | grep -o '"used_ppm":[0-9.]*,"reserved.*"remaining_ppm":[0-9.]*'
#> "used_ppm":20.0000,"reserved_ppm":5.0000,"remaining_ppm":50.0000
```

## Routes

The roles are manager, operator, engineer and admin, and each may also do what those before it may.
Bodies are JSON, times are RFC 3339, and days and years are in UTC, which has been Morocco's time
since September 2026. A refused request gets `{"error": code, "message": text}`.

| Route | Who | What it does |
|-|-|-|
| `POST /login` | anyone | Gives a bearer `token` for a `name` and `password` |
| `POST /logout` | manager | Ends that session, and no other |
| `PUT /me/password` | manager | Changes `old_password` to `new_password` |
| `GET /staff` | manager | Lists the accounts |
| `POST /staff` | admin | Makes an account from a `name`, `password` and `role` |
| `DELETE /staff/:id` | admin | Disables an account, and ends the sensor keys that it issued |
| `GET /tanks` | manager | Lists the tanks, with each one's `last_reading_at`, `has_sensor_key` and `key_issued_by` |
| `POST /tanks` | engineer | Adds a tank, whose `name` is 1 to 40 of a-z, 0-9 and - |
| `PUT /tanks/:tank/table` | engineer | Puts a new revision of the table in force |
| `GET /tanks/:tank/table?revision=` | manager | Shows the table in force, or an earlier one |
| `PUT /tanks/:tank/years/:year/allowance` | engineer | Sets `life_ppm`, and optionally `warn_at_percent`, which is 80 at first and otherwise stays as it was. Shows both |
| `POST /tanks/:tank/sensor-key` | engineer | Gives the sensor's bearer `key`, once, and ends the old one. Send `{}`, or your `password` if you logged in over ten minutes ago |
| `DELETE /tanks/:tank/sensor-key` | engineer | Ends the key |
| `POST /readings` | a sensor | Adds `readings` to its own tank, in any order |
| `POST /tanks/:tank/readings` | engineer | The same, to import a history from as far back as 2000 |
| `DELETE /tanks/:tank/readings?from=&through=` | engineer | Removes false readings within one day. A sensor that resends them is ignored. Importing its reply puts them back |
| `GET /tanks/:tank/readings/:date` | manager | Shows a day's readings |
| `GET /tanks/:tank/cycles?from=&through=` | manager | Shows the cycles that closed on those dates, largest first, and the swings left open |
| `GET /tanks/:tank/years/:year?top=` | manager | Shows the life used, reserved and left, and the 1 to 366 costliest days, 10 by default. The tank needs a table |
| `POST /tanks/:tank/plans` | operator | Judges `points` together with the schedule, and saves them. The `verdict` is `cleared`, `warned` or `refused`, and the status is 201 for all three. To revise a booked plan, give its id as `replaces` |
| `GET /tanks/:tank/plans?from=&limit=` | manager | Lists plans, newest first, 1 to 200 at a time and 50 by default. Pass a page's `next` as `from` |
| `GET /tanks/:tank/plans/:id` | manager | Shows a plan, with its points. Each plan's `replaces` is null unless it's a revision. Its `booking` is null, or the latest change's `status`, `by` and `at` |
| `PUT /tanks/:tank/plans/:id/booking` | operator | Judges the plan again as if it were submitted now, books it unless it's refused, and shows the schedule. Booking a revision withdraws the old plan. Send `{}` |
| `DELETE /tanks/:tank/plans/:id/booking` | operator | Withdraws the plan, unless it's replaced |
| `GET /tanks/:tank/schedule` | manager | Judges the booked plans as one. Shows its `verdict`, `cost_ppm` and `years`, and what each of its `plans` now costs |
| `GET /healthz` | anyone | Says that the service is up |

A swing costs the `life_ppm` of the first band whose `up_to` covers it, or else `beyond_ppm`.
[NOTES.md](NOTES.md) has the smaller rules.

## Bookings

A tank's schedule is the points of its booked plans that come after its last reading, in years that
haven't ended. A new plan may come before, between or after those plans, and gets the verdict that
the whole would. Its `cost_ppm` covers the moves that lead to its own points, and each year's
`reserved_ppm` covers the rest. As readings follow the schedule, life moves from reserved to used.
The other figures in a year's report come from readings alone, so its `remaining_ppm` includes
what's reserved.

A silent sensor frees nothing within the year, so withdraw a plan that won't be followed. If the
tank strays, the schedule may no longer fit, and then even a plan that costs nothing is refused.

**A year can end up overbooked,** with more used and reserved than its allowance, if life that was
still needed is freed and another plan is booked with it. That can happen in these ways:

- The tank runs late. A reading takes the points up to its time out of the schedule, even if the
  tank has yet to make those moves.
- A plan that was followed is revised or withdrawn while the sensor is silent. Its cost is charged
  anyway once the sensor catches up.
- An outage runs over New Year. The old year's points then leave the schedule, and the new year can
  reserve too little until the sensor reports them.
- A false reading is removed. The points that it had passed come back into the schedule, and the
  removal's reply doesn't say so.

**A plan for next year can be refused for this year's part of its first move.** The tank is taken to
move steadily from its last reading, or from the booked point before the plan, so this year pays for
the part of that move that comes before New Year.

A refused plan or schedule shows the first year that doesn't fit as refused, and booking names that
year. **A later year may not fit either, though it's shown as cleared or warned,** since which year
pays for a move over New Year depends on when the sensor reports.

To change a booked plan without letting go of its allowance, submit a revision, whose `replaces` is
that plan's id. It may cover other times, and is judged as if the old plan were withdrawn. Booking
it withdraws the old plan in the same step, and if that fails, the old plan stays booked. **The
schedule has to fit with a revision, even one that costs no more than the old plan.** Such a
revision is refused if it makes a later plan too dear, moves cost to a year with no room, or leaves
a schedule that had stopped fitting still over.

A plan is replaced while it isn't booked and a revision of it is, whether directly or through
further revisions. It can then be neither booked nor withdrawn, so to cancel its day, withdraw the
revision.

| 409 | When |
|-|-|
| `replaced` | A replaced plan is booked or withdrawn. This comes ahead of the others, and the message gives the booked revision's id |
| `not_booked` | A revision is submitted or booked, and the plan that it replaces isn't booked |
| `overlaps_booking` | A plan that's submitted or booked shares a moment with a booked one that it doesn't replace |
| `over_allowance` | The plan would now be refused. The message names the first year that doesn't fit |
| `schedule_full` | The schedule would pass 50,000 points |
| `submit_again` | The plan was saved before plans could be booked |

## Sensors

A sensor should call about once a minute at most, with any number of readings up to 100,000. Nothing
enforces that, but each call saves its whole day again, so one every second would write some 45 GB a
day for each tank.

A sensor may add a reading that's at most 72 hours old. So that it can catch up after an outage, it
may also add one that's later than the last of its tank's readings that are at least 72 hours old.
**After a fresh reading, a backlog has to follow within 72 hours, oldest batch first.** Those hours
run from the fresh reading's own time. Any other new reading gets 409 `too_late`, and is for an
engineer to import. **A false reading inside these bounds is believed.** So early in January, or
after an outage over New Year, one can still move cost into the old year.

**Keep the reply to a removal,** since importing it is the way to undo one, and no route shows
removed readings. If you send the removal with an `idempotency-key` header, the same request with
the same key gets that reply again for a day. That doesn't work for a very large reply, of more than
about 20,000 readings, whose repeat gets 409 `already_done`. Without a key, a repeat gets no
readings.

`key_issued_by` is the id of the account that issued a tank's key, so look there to see which
sensors will stop before you disable someone. It's null if the tank has no working key, or if its
key's issuer was never recorded. Such a key keeps working whoever is disabled, so replace it.

## Limits

| What | At most | Beyond that |
|-|-|-|
| The body of a plan | 1,000,000 bytes | 413 `too_large` |
| The body of a batch of readings | 10,000,000 bytes | 413 `too_large` |
| The body of a table, or of any other request | 65,536 bytes | 413 `too_large` |
| The points in a plan | 10,000 | 400 |
| The readings in a batch | 100,000 | 400 |
| The bands in a table | 200 | 400 |
| The readings in a tank's day | 100,000 | 409 `day_is_full` |
| The points in a schedule, without any added at a year's end | 50,000 | 409 `schedule_full` |
| The tanks | 1,000 | 409 `too_many_tanks` |

Spaces count toward a body's size, so a plan with long times and deep indents can be too large with
fewer than 10,000 points. A batch also gets 413 if the days that it adds to already hold several
million readings in all, and then has to be sent in parts. A removal gets 413 once about two million
different readings have been removed from that one day. A booking can get 422 for taking too long if
thousands of plans are booked on a tank that has left some 100,000 swings open.

## How far you can rely on it

Some of this service is proved, which means that a program has checked its logic for every possible
history, table and plan. The rest is tested, which means that it gave the right answers on many
examples.

It's proved that the same readings give the same cycles however they arrive, and that no swing is
charged twice or left out, even over New Year. It's also proved that a plan is priced together with
the tank's whole stored history, and is only let through if it and the booked plans spend nothing
beyond any year's allowance. That holds at the moment when the plan is judged or booked, and for the
temperatures that it gives. Nothing can prove that a sensor is right, or that the tank will keep to
its plan.

It's only tested that the counting agrees with ASTM E1049, and that the four ways of judging a move
over New Year cover all that a silent sensor can do. Signing in, reading requests, writing replies
and keeping data through a crash are only tested too.

The rest of this page gives the details. `stet prove --thorough` checks the proofs, and
`stet test --thorough --scripts` runs the tests.

### What's proved

These hold of **counting and charging,** for every history and every table:

- Counting a history in pieces and joining them gives exactly the cycles and open swings that
  counting it whole does.
- Each stretch of time is charged what it adds to the cost of the whole history, and the charges add
  up to that cost. So no swing is charged twice or left out, wherever a day or a year ends.
- No day, year or plan costs less than nothing.

These hold of **what's stored:**

- After any route, each stored day's count is the count of that day's stored readings.
- A batch that's accepted adds just its own readings, to just one tank. It's refused for a
  disagreement only if one of its readings has one. A removal takes just that tank's readings in its
  span, and returns them.
- A removal remembers just the readings that it takes, and a sensor's batch adds none that are
  remembered. The rest of that batch is refused as `too_late` exactly when it has a new reading
  that's over 72 hours old, unless the tank has readings that are at least 72 hours old and that one
  is later than all of those. So a sensor adds nothing before such a reading.
- The cycles of any period depend only on which readings the tank has, and not on how they were cut
  into batches, in what order they came, or how often.
- No route saves, books or withdraws a plan along with a change to a history. Spotting such a change
  is only tested.

These hold of **the reports:**

- The cycles that are shown for a period are those that close in it when all of that tank's readings
  are counted in one go, and the open swings are those at its end.
- A year's life used and left come from all of that tank's readings up to its end, its latest table
  and its allowance for that year.
- A year reserves what it would be charged if the tank went on from its readings to follow the
  schedule, and the sensor reported at each year's end. A silent sensor can leave a year more to
  pay.
- Each of the costliest days is shown with what it used, in order. A day that used anything is left
  out only if the list is full of days that cost more, or the same and are earlier.

These hold of **the schedule:**

- It has just those points of that tank's booked plans that are after its last reading and in years
  that haven't ended. That they're in order of time is checked on every call.
- A booking is accepted only if the schedule then fits: by that tank's readings and latest table, it
  takes no year past its allowance, or further past it, in any of the four ways below. That's
  checked on every call, by judging the new schedule. It holds at the moment of booking, and a later
  reading, removal, withdrawal, table, allowance or New Year can leave a schedule that doesn't fit.
- The first year that it shows as refused is the first that doesn't fit in one or more of those
  ways. That booking's message names this year is only tested.

These hold of **a plan that's submitted:**

- It does get a verdict if it begins today or later and after the last reading, overlaps no booked
  plan, and its tank has a table and an allowance for each year that's needed. Those are the years
  that the plan and the schedule run through, counting the move from the last reading, except any
  that have ended.
- If it gets a verdict, it comes after all of its tank's readings and overlaps no booked plan. It's
  saved with just the points on its own moves. None is before today, so no year that has ended pays.
- It's priced together with all of those readings and the whole schedule, by that tank's latest
  table. It costs what its saved points add after the moves before them, in all and in each year.
- Unless it's refused, it and the schedule fit together, in all four ways. Otherwise the first year
  that it shows as refused is the first that doesn't fit in one or more of them.
- Its verdict is right for the one way that it's saved with. There, it's refused exactly when it and
  the schedule don't fit, and cleared exactly when each of their years stays within its warning
  share. That it's warned when only another way passes that share is only tested.
- If the points that it was judged with become the tank's next readings, with none between them, and
  nothing else changes, each year is charged just the plan's cost and what it showed as reserved.
  With no schedule, nothing is reserved. Unless the plan was refused, no year is taken past its
  allowance, or further past it.

These hold of **a revision:**

- It gets a verdict only if the old plan is one of that tank's, and is booked. The list above then
  holds as if the old plan were withdrawn.
- No route books it unless the old plan is booked at that moment, and is withdrawn in the same
  change, with the same `by` and `at`.
- Booking a plan changes no booking of that tank's but its own and that of the plan that it
  replaces. So one booking never gives way to two revisions.

**The four ways.** Which year pays for a move over New Year depends on whether the sensor reports
during it. So a plan or a schedule is judged with a point added at the year's end on every such
move, on none, on the odd ones and on the even ones. The proofs take those added points as given.
That they're all there, at the right time and temperature, and that these four ways cover the worst
that a silent sensor can do to a year, is only tested.

### Where the proofs stop

- They begin at the functions that the routes call. Reading a request, passing on what it says and
  who sent it, and writing the reply are only tested. So is that the points which a booking reserves
  are the ones that the plan was submitted with.
- They take Stet's word for its store and its calendar. They cover calls that finish, so they don't
  rule out a 500 from an overflow or a limit on time or memory.
- They start from an empty store, and follow each change. Nothing recounts stored days at startup,
  so they say nothing of data that another program wrote.
- They can't tell where a date cuts a range of the store's rows. That's checked each time a period
  is read, and the request gets 500 if it's wrong.

### What's checked on every change

The store refuses a change to a tank, table or allowance that isn't an engineer's, and one to a
history's readings or counts that's neither an engineer's nor that tank's sensor's. A key whose
issuer is disabled doesn't count as a sensor's, and only an engineer may make a removal or put a
removed reading back. It also refuses a plan, a booking or a withdrawal from a role below operator,
or along with a change to a history, to change a replaced plan's booking, and to edit a saved table
or plan. Tests try each rule, and the sensors' through a deliberately careless route.

### What's only tested

- The counting is compared with a separate version of ASTM E1049's method.
- The running service as a whole is compared with that same version, while readings around New Year
  arrive late, repeat and are removed, and with three tanks whose histories span 27 years.
- A plan over one New Year is refused just if following it could overspend a year, when the sensor
  also reports on the way to its points. Over up to three New Years, that's tested for a sensor that
  either reports all through each move or is silent during it.
- Submitting, booking, revising, withdrawing and the schedule as a whole are compared with a plain
  model, over three New Years. That covers what the schedule shows, that a booking which fits is
  accepted, and that life only moves from reserved to used while readings follow the schedule.
- Submitting a revision changes no booking. One whose booking fails or meets a crash makes both
  changes or neither, and just one of two that race is accepted.
- Finding which plans are replaced is compared with the same model. A call that races a revision's
  booking comes wholly before it or gets `replaced`.
- A booking outlasts crashes, a new table or allowance and a disabled account, a plan's `booking`
  shows its latest change, and bookings that race don't overspend. A plan from an earlier release is
  only tried on the functions that book and withdraw.
- Disabling an account ends its logins and just its own keys, and `GET /tanks` shows who issued each
  key. A key whose issuer was never recorded is only tried on the function that picks them.
- A year keeps its warning share when its allowance is changed without one.
- A time with an offset goes to its day and year in UTC.
- Only tests check a batch's `added` and `ignored`, the other limits on a reading's time, a report's
  percentages, the order of its cycles, the pages of plans, a plan's `largest_cycle_closed`, whether
  a year that isn't refused is shown as cleared or warned, and which way is shown when several tie.
- An acknowledged reading survives crashes and disk faults, a refused batch saves nothing, and
  racing requests lose no reading. A removal is remembered after a restart, and its reply can be had
  again.
- Only tests check signing in and out, and which role may call which route. They also check that no
  reply gives away a password, or one tank's key or readings to a stranger or another tank's sensor.
- Each limit in the table above is enforced, and a valid batch is accepted.
- The reports stay quick when a history has left very many swings open, and a year with a noisy
  reading each second gets its report.
