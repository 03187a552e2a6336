// Sends the built server the largest inputs that it allows, and kills it to see that they're saved.
// The scenes share the server, but each has tanks of its own.
import exec
import json { Json }
import settings
import time { Year }
import web
import ./driver { check, crash, Degrees, log_in, Point, start, stop }

data Issued is Json { key: Text }
data Saved is Json { id: Text }
data Schedule is Json { plans: List<Saved> }
data Band is Json { up_to: Int, life_ppm: Int }
data Named is Json { name: Text }
data Tanks is Json { tanks: List<Named> }

const earliest = time.Date { year: 2000, month: 1, day: 1 }.start_of_day()

fn start_of(year: Year) -> Moment { time.Date { year, month: 1, day: 1 }.start_of_day() }

// A year for plans to begin in. It's still to come, even if the script runs over New Year.
fn coming_year() -> Year { time.date(Clock.now() + 366 * 24h).year }

// A curve that goes from 290 to 565 and back, so each point after the first is half a cycle.
fn sawtooth_points(first: Moment, step: Duration, size: Size) -> List<Point> {
  List.filled_by(size, at => Point {
    at: first + step * at,
    celsius: if at % 2 == 0 { 290 } else { 565 },
  })
}

fn sawtooth(field: Str, first: Moment, step: Duration, size: Size) -> Text {
  json.object().put(field, sawtooth_points(first, step, size)).finish()
}

// Each swing is a hundredth of a degree smaller than the last, so none of them ever closes.
fn dying_swing(first: Moment, size: Size) -> Text {
  readings = List.filled_by(size, at => Point {
    at: first + 500ms * at,
    celsius: Degrees.units(if at % 2 == 0 { at / 2 } else { 100_000 - at / 2 }),
  })

  json.object().put("readings", readings).finish()
}

fn add_tank(api: web.Client, name: Str) {
  check(api, "POST", "/tanks", json.encode(Named { name }), 201, name)

  // A cycle of 275 degrees uses 54 ppm.
  bands = List.filled_by(200, at => Band { up_to: 5 * (at + 1), life_ppm: at })
  life_table = json.object().put("bands", bands).put("beyond_ppm", 999).finish()
  check(api, "PUT", "/tanks/{name}/table", life_table, 200, `"revision":1`)
}

// Submits a plan, and returns the path of its booking.
fn submit(api: web.Client, tank: Str, plan: Str) -> Url {
  "/tanks/{tank}/plans/{api.post_json<Saved>("/tanks/{tank}/plans", plan).id}/booking"
}

// Almost 23 years, in one batch. It ends at 565.
fn longest_history() -> Text { sawtooth("readings", earliest, 2h, 100_000) }

fn add_tank_with_longest_history(api: web.Client, name: Str) {
  add_tank(api, name)
  check(api, "POST", "/tanks/{name}/readings", longest_history(), 200, `"added":100000`)
}

// Sets the allowance of each year from the present one through `last`.
fn allow_through(api: web.Client, tank: Str, last: Int, life_ppm: Int) {
  allowance = json.object().put("life_ppm", life_ppm).finish()
  for year in time.date(Clock.now()).year..=last {
    check(api, "PUT", "/tanks/{tank}/years/{year}/allowance", allowance, 200, "{life_ppm}")
  }
}

fn install_sensor(api: web.Client, url: Url, tank: Str) -> web.Client {
  issued = api.post_json<Issued>("/tanks/{tank}/sensor-key", `{}`)
  web.Client { site: web.site(url), auth: web.bearer_from_secret(copy issued.key, url) }
}

fn check_fullest_day(api: web.Client, edit server: exec.Child) {
  add_tank(api, "busy")
  path: Url = "/tanks/busy/readings"
  check(api, "POST", path, sawtooth("readings", earliest, 500ms, 100_001), 400, "100,000")
  check(api, "POST", path, sawtooth("readings", earliest, 500ms, 100_000), 200, `"added":100000`)
  check(api, "POST", path, sawtooth("readings", earliest + 23h, 1s, 1), 409, "day_is_full")

  crash(edit server)
  check(api, "GET", "/tanks/busy/readings/2000-01-01", "", 200, "2000-01-01T13:53:19.500Z")
  check(api, "GET", "/tanks/busy/years/2000", "", 200, `"used_ppm":2699973.0000`)
}

fn check_longest_history(api: web.Client, edit server: exec.Child) {
  add_tank_with_longest_history(api, "old")
  crash(edit server)
  check(api, "GET", "/tanks/old/cycles", "", 200, `{"swing":275.00,"cycles":49999}`)
  check(api, "GET", "/tanks/old/years/2021?top=366", "", 200, `"used_ppm":118260.0000`)
}

fn check_longest_plan(api: web.Client) {
  add_tank_with_longest_history(api, "planned")
  year = coming_year()
  allow_through(api, "planned", year, 269_999)
  path: Url = "/tanks/planned/plans"
  longest = sawtooth("points", start_of(year), 1m, 10_000)
  check(api, "POST", path, longest, 201, `"verdict":"refused","cost_ppm":270000.0000`)

  // It isn't too long when it gains a point at the end of the year.
  check(api, "PUT", "/tanks/planned/years/{year + 1}/allowance", `{"life_ppm":270000}`, 200, "")
  two_years = sawtooth("points", start_of(year), 1h, 10_000)
  check(api, "POST", path, two_years, 201, `"cost_ppm":270000.0000`)

  check(api, "POST", path, sawtooth("points", start_of(year), 1m, 10_001), 400, "10,000")
}

// Adds a tank, and books a point for each of 50,000 half hours from the start of `year`. Those run
// over two New Years, so they're judged in all four ways. Returns the first half hour that's free.
fn add_tank_with_fullest_schedule(api: web.Client, name: Str, year: Year) -> Moment {
  add_tank_with_longest_history(api, name)
  allow_through(api, name, year + 2, 1_000_000)
  for number in 0..5 {
    part = sawtooth("points", start_of(year) + 30m * 10_000 * number, 30m, 10_000)
    check(api, "PUT", submit(api, name, part), `{}`, 200, `"verdict":"cleared"`)
  }

  start_of(year) + 30m * 50_000
}

fn check_fullest_schedule(api: web.Client) {
  year = coming_year()
  free_from = add_tank_with_fullest_schedule(api, "booked", year)
  one_more = submit(api, "booked", sawtooth("points", free_from, 1s, 1))
  check(api, "PUT", one_more, `{}`, 409, "schedule_full")

  longest = sawtooth("points", free_from, 1s, 10_000)
  cleared = `"verdict":"cleared","cost_ppm":270000.0000`
  check(api, "POST", "/tanks/booked/plans", longest, 201, cleared)
  check(api, "GET", "/tanks/booked/schedule", "", 200, `"cost_ppm":1350000.0000`)
  reserved = 27 * ((start_of(year + 1) - start_of(year)).seconds() / 1_800)
  check(api, "GET", "/tanks/booked/years/{year}", "", 200, "\"reserved_ppm\":{reserved}.0000")
}

// It has room in the fullest schedule, since the old plan's points are left out.
fn check_longest_revision(api: web.Client) {
  free_from = add_tank_with_fullest_schedule(api, "revised", coming_year())
  old_id = api.get_json<Schedule>("/tanks/revised/schedule").plans[0].id
  points = sawtooth_points(free_from, 1s, 10_000)
  revision = json.object().put("points", points).put("replaces", old_id).finish()
  check(api, "PUT", submit(api, "revised", revision), `{}`, 200, `"cost_ppm":1350000.0000`)
  check(api, "GET", "/tanks/revised/plans/{old_id}", "", 200, `"status":"withdrawn"`)
}

// A full batch of swings that stay open, and then a year with a reading on each day.
fn check_most_open_swings(api: web.Client) {
  add_tank(api, "ringing")
  path: Url = "/tanks/ringing/readings"
  check(api, "POST", path, dying_swing(earliest, 100_000), 200, "100000")
  steady = List.filled_by(365, day => Point { at: start_of(2001) + 24h * day, celsius: 500 })
  check(api, "POST", path, json.object().put("readings", steady).finish(), 200, "365")

  asked_at = Clock.monotonic()
  check(api, "GET", "/tanks/ringing/years/2001", "", 200, `"used_ppm":0.0000`)
  took = Clock.monotonic() - asked_at
  if took > 3s { panic("a year's report took {took}") }
}

// A sensor's fullest day is removed, and resent after a crash.
fn check_largest_removal(api: web.Client, url: Url, edit server: exec.Child) {
  add_tank(api, "faulty")
  sensor = install_sensor(api, url, "faulty")
  yesterday = time.date(Clock.now() - 24h).start_of_day()
  false_day = sawtooth("readings", yesterday, 500ms, 100_000)
  check(sensor, "POST", "/readings", false_day, 200, `"added":100000`)
  whole_day: Url = "/tanks/faulty/readings?from={yesterday}&through={yesterday + 23h}"
  check(api, "DELETE", whole_day, "", 200, "T13:53:19.500Z")

  crash(edit server)
  check(sensor, "POST", "/readings", false_day, 200, `"ignored":100000`)
  check(api, "GET", "/tanks", "", 200, `"name":"faulty","has_sensor_key":true`)
}

// A sensor can't send the longest history, until an engineer has imported it.
fn check_longest_backlog(api: web.Client, url: Url) {
  add_tank(api, "behind")
  (sensor, backlog) = (install_sensor(api, url, "behind"), longest_history())
  check(sensor, "POST", "/readings", backlog, 409, "too_late")
  check(api, "POST", "/tanks/behind/readings", backlog, 200, `"added":100000`)
  check(sensor, "POST", "/readings", backlog, 200, `"ignored":100000`)
}

// A valid body that's padded to `limit` bytes gets `status`, and one more byte is too many.
fn check_size_limit(api: web.Client, method: Str, path: Url, body: Str, limit: Size, status: Int) {
  check(api, method, path, body.pad_end(limit), status, "")
  check(api, method, path, body.pad_end(limit + 1), 413, "too_large")
}

fn check_largest_bodies(api: web.Client) {
  add_tank(api, "padded")
  year = coming_year()
  allow_through(api, "padded", year, 100)
  (plan, batch) = (sawtooth("points", start_of(year), 1h, 2), sawtooth("readings", earliest, 1h, 2))
  check_size_limit(api, "POST", "/tanks/padded/plans", plan, 1_000_000, 201)
  check_size_limit(api, "POST", "/tanks/padded/readings", batch, 10_000_000, 200)
  check_size_limit(api, "PUT", "/tanks/padded/table", `{"bands":[],"beyond_ppm":7}`, 65_536, 200)
}

// This fills whatever room is left, so no scene that adds a tank can follow it.
fn check_most_tanks(api: web.Client, url: Url) {
  for number in api.get_json<Tanks>("/tanks").tanks.size + 1..=1_000 {
    check(api, "POST", "/tanks", json.encode(Named { name: "tank-{number}" }), 201, "tank")
  }

  check(api, "POST", "/tanks", `{"name":"one-more"}`, 409, "too_many_tanks")
  _ = install_sensor(api, url, "tank-1000")
  check(api, "GET", "/tanks", "", 200, `"name":"tank-1000","has_sensor_key":true`)
}

fn main() {
  url = settings.url("URL") else panic("URL isn't set")
  var server = start()
  api = log_in(url)
  check_fullest_day(api, edit server)
  check_longest_history(api, edit server)
  check_longest_plan(api)
  check_fullest_schedule(api)
  check_longest_revision(api)
  check_most_open_swings(api)
  check_largest_removal(api, url, edit server)
  check_longest_backlog(api, url)
  check_largest_bodies(api)
  check_most_tanks(api, url)
  stop(server)
}
