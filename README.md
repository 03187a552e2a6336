# Salt Tank Fatigue Allowance

An HTTP service that turns a molten salt tank's temperature swings into spent fatigue life, and
judges operating plans against the year's allowance.

Rainflow counting pairs the readings' peaks and valleys into cycles, and an engineer's table prices
each by its swing. A closed cycle costs its full price, and a swing that's still open costs half. A
day, a year or a plan is charged what it adds to the cost of the whole history. Life is counted in
ppm, or millionths of the tank's life, so a swing that the steel survives 25,000 times costs 40.

## Running it

    stet build
    ADMIN_NAME=admin ADMIN_PASSWORD='a long password' tmp/main

It listens on `HOST` (127.0.0.1) and `PORT` (8080), and keeps its data in the folder `DATA` (data).
The two `ADMIN_` settings make the first account. In another shell:

```sh
TOKEN=$(curl -s 127.0.0.1:8080/login --json '{"name":"admin","password":"a long password"}' |
  sed 's/.*"token":"\([^"]*\)".*/\1/')
api() { curl -s -w '\n' -H "Authorization: Bearer $TOKEN" "127.0.0.1:8080$@"; }
YEAR=$(date -u +%Y) TODAY=$(date -u +%F) TOMORROW=$(date -u -d tomorrow +%F)

api /tanks --json '{"name":"hot"}'
api /tanks/hot/table -X PUT --json '{"beyond_ppm":500,"bands":[
  {"up_to":50,"life_ppm":0},{"up_to":200,"life_ppm":10},{"up_to":300,"life_ppm":40}]}'
api /tanks/hot/years/$YEAR/allowance -X PUT --json '{"life_ppm":200,"warn_at_percent":80}'
api /tanks/hot/readings --json '{"readings":[
  {"at":"2026-12-31T18:00:00Z","celsius":565},{"at":"'$TODAY'T00:00:00Z","celsius":290}]}'

# Heating back to 565 is cleared.
api /tanks/hot/plans --json '{"points":[{"at":"'$TOMORROW'T16:00:00Z","celsius":565}]}'

# Cooling by just 30 degrees more is refused, since that makes a swing of 305 from December's peak.
api /tanks/hot/plans --json '{"points":[{"at":"'$TOMORROW'T04:00:00Z","celsius":260}]}'

api /tanks/hot/years/$YEAR
```

## Routes

The roles are manager, operator, engineer and admin, and each may also do what those before it may.
Bodies are JSON, times are RFC 3339, and days and years are in UTC. A refused request gets
`{"error": code, "message": text}`.

| Route | Who | What it does |
|-|-|-|
| `POST /login` | anyone | Gives a bearer `token` for a `name` and `password` |
| `POST /logout` | manager | Ends the session |
| `PUT /me/password` | manager | Changes `old_password` to `new_password` |
| `GET /staff` | manager | Lists the accounts |
| `POST /staff` | admin | Makes an account from a `name`, `password` and `role` |
| `DELETE /staff/:id` | admin | Disables an account |
| `GET /tanks` | manager | Lists the tanks, with the time of each one's last reading |
| `POST /tanks` | engineer | Adds a tank, whose `name` is 1 to 40 of a-z, 0-9 and - |
| `PUT /tanks/:tank/table` | engineer | Puts a new revision of the table in force |
| `GET /tanks/:tank/table?revision=` | manager | Shows the table in force, or an earlier one |
| `PUT /tanks/:tank/years/:year/allowance` | engineer | Sets `life_ppm`, and optionally `warn_at_percent` |
| `POST /tanks/:tank/sensor-key` | engineer | Gives the sensor's bearer `key`, once, and ends the old one. Send `{}`, or your `password` if you logged in over ten minutes ago |
| `DELETE /tanks/:tank/sensor-key` | engineer | Ends the key |
| `POST /readings` | a sensor | Adds `readings` to its own tank, in any order |
| `POST /tanks/:tank/readings` | engineer | The same, to import a history |
| `DELETE /tanks/:tank/readings?from=&through=` | engineer | Removes false readings within one day. Posting its reply puts them back |
| `GET /tanks/:tank/readings/:date` | manager | Shows a day's readings |
| `GET /tanks/:tank/cycles?from=&through=` | manager | Shows the cycles that closed on those dates, and the swings left open |
| `GET /tanks/:tank/years/:year?top=` | manager | Shows the life used and left, and the costliest days, 10 by default |
| `POST /tanks/:tank/plans` | operator | Judges `points` and saves them. The `verdict` is `cleared`, `warned` or `refused`, and the status is 201 for all three |
| `GET /tanks/:tank/plans?from=&limit=` | manager | Lists plans, newest first. Pass a page's `next` as `from` |
| `GET /tanks/:tank/plans/:id` | manager | Shows a plan, with its points |
| `GET /healthz` | anyone | Says that the service is up |

A swing costs the `life_ppm` of the first band whose `up_to` covers it, or else `beyond_ppm`.
[NOTES.md](NOTES.md) has the open questions, the smaller rules and the limits.

## What's proved

These hold for every history and every table, of the functions that count, charge and judge:

- Counting a history in pieces and joining them gives exactly the cycles and open swings that
  counting it whole does.
- Each stretch of time is charged what it adds to the cost of the whole history, and the charges add
  up to that cost. So no swing is charged twice or left out, wherever a day or a year ends.
- No day and no plan costs less than nothing.
- A plan costs what the history and the plan cost together, less what the history had cost.
- Given what each year has used, a plan is refused exactly when it would spend beyond a year's
  allowance, and cleared exactly when every year stays within its warning share.
- Merging readings into a day loses none, invents none and keeps them in order of time. It fails only
  if two disagree about one time, and then leaves the day as it was.

## What's checked on every change

The store refuses a change to a tank, table or allowance that isn't an engineer's, and one to a
history's counts that's neither an engineer's nor that tank's sensor's. It also refuses to edit a
saved table or plan, or to save a plan along with a change to a history's counts.

## What's only tested

- That the counting is the standard's. It's compared with a separate version of ASTM E1049's method.
- Sorting readings and plans into days and years, fetching the right days, table and allowance for a
  report or a verdict, and ranking the days. The running service is compared with that same version,
  while readings around New Year arrive late, repeat and are removed.
- That an acknowledged reading survives crashes and disk faults, and that racing requests lose none.
- Sign-in, which role may call which route, and the largest batch, day, table and plan.
