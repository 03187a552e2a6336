// Sends the built server the largest inputs that it allows, and kills it to see that they're saved.
import exec
import json { Json }
import settings
import time
import web
import ./driver { check, Degrees, log_in, Point, start }

data Issued is Json { key: Text }
data Saved is Json { id: Text }
data Schedule is Json { plans: List<Saved> }
data Band is Json { up_to: Int, life_ppm: Int }

// A curve that goes from 290 to 565 and back, so each point after the first is half a cycle.
fn sawtooth_points(first: Moment, step: Duration, size: Size) -> List<Point> {
  List.filled_by(size, at => Point {
    at: first + step * at,
    celsius: if at % 2 == 0 { 290 } else { 565 },
  })
}

fn sawtooth(field: Str, first: Moment, step: Duration, size: Size) -> Text {
  json.object().put(field, sawtooth_points(first, step, size)).finish()
}

// Each swing is a hundredth of a degree smaller than the last, so none of them ever closes.
fn dying_swing(first: Moment, size: Size) -> Text {
  readings = List.filled_by(size, at => Point {
    at: first + 500ms * at,
    celsius: Degrees.units(if at % 2 == 0 { at / 2 } else { 100_000 - at / 2 }),
  })

  json.object().put("readings", readings).finish()
}

fn add_tank(api: web.Client, name: Str) {
  check(api, "POST", "/tanks", json.object().put("name", name).finish(), 201, name)

  // A cycle of 275 degrees uses 54 ppm.
  bands = List.filled_by(200, at => Band { up_to: 5 * (at + 1), life_ppm: at })
  life_table = json.object().put("bands", bands).put("beyond_ppm", 999).finish()
  check(api, "PUT", "/tanks/{name}/table", life_table, 200, `"revision":1`)
}

// Submits a plan, and returns the path of its booking.
fn submit(api: web.Client, tank: Str, plan: Str) -> Url {
  "/tanks/{tank}/plans/{api.post_json<Saved>("/tanks/{tank}/plans", plan).id}/booking"
}

fn main() {
  url = settings.url("URL") else panic("URL isn't set")
  var server = start()
  api = log_in(url)
  earliest = time.Date { year: 2000, month: 1, day: 1 }.start_of_day()

  // The fullest day.
  add_tank(api, "busy")
  check(
    api,
    "POST",
    "/tanks/busy/readings",
    sawtooth("readings", earliest, 500ms, 100_001),
    400,
    "100,000",
  )
  check(
    api,
    "POST",
    "/tanks/busy/readings",
    sawtooth("readings", earliest, 500ms, 100_000),
    200,
    `"added":100000`,
  )
  check(
    api,
    "POST",
    "/tanks/busy/readings",
    sawtooth("readings", earliest + 23h, 1s, 1),
    409,
    "day_is_full",
  )

  // The longest history, of almost 23 years, in one batch.
  add_tank(api, "old")
  check(
    api,
    "POST",
    "/tanks/old/readings",
    sawtooth("readings", earliest, 2h, 100_000),
    200,
    `"added":100000`,
  )

  _ = exec.stop(server, :kill, 0s)
  server = start()
  check(api, "GET", "/tanks/busy/readings/2000-01-01", "", 200, "2000-01-01T13:53:19.500Z")
  check(api, "GET", "/tanks/busy/years/2000", "", 200, `"used_ppm":2699973.0000`)
  check(api, "GET", "/tanks/old/cycles", "", 200, `{"swing":275.00,"cycles":49999}`)
  check(api, "GET", "/tanks/old/years/2021?top=366", "", 200, `"used_ppm":118260.0000`)

  // The longest plan.
  next_year = time.date(Clock.now() + 366 * 24h).year
  for year in time.date(Clock.now()).year..=next_year {
    check(api, "PUT", "/tanks/old/years/{year}/allowance", `{"life_ppm":269999}`, 200, "269999")
  }

  new_year = time.Date { year: next_year, month: 1, day: 1 }.start_of_day()
  plan = sawtooth("points", new_year, 1m, 10_000)
  check(api, "POST", "/tanks/old/plans", plan, 201, `"verdict":"refused","cost_ppm":270000.0000`)

  // It still fits when it gains a point at the end of the year.
  check(api, "PUT", "/tanks/old/years/{next_year + 1}/allowance", `{"life_ppm":270000}`, 200, "")
  two_years = sawtooth("points", new_year, 1h, 10_000)
  check(api, "POST", "/tanks/old/plans", two_years, 201, `"cost_ppm":270000.0000`)

  check(api, "POST", "/tanks/old/plans", sawtooth("points", new_year, 1m, 10_001), 400, "10,000")

  // The fullest schedule. It runs over two New Years, so it's judged in all four ways.
  for year in next_year..=next_year + 2 {
    check(api, "PUT", "/tanks/old/years/{year}/allowance", `{"life_ppm":1000000}`, 200, "")
  }

  for number in 0..5 {
    part = sawtooth("points", new_year + 30m * 10_000 * number, 30m, 10_000)
    check(api, "PUT", submit(api, "old", part), `{}`, 200, `"verdict":"cleared"`)
  }

  at_the_end = new_year + 30m * 50_000
  one_more = submit(api, "old", sawtooth("points", at_the_end, 1s, 1))
  check(api, "PUT", one_more, `{}`, 409, "schedule_full")
  longest = sawtooth("points", at_the_end, 1s, 10_000)
  check(api, "POST", "/tanks/old/plans", longest, 201, `"verdict":"cleared","cost_ppm":270000.0000`)
  check(api, "GET", "/tanks/old/schedule", "", 200, `"cost_ppm":1350000.0000`)
  next_new_year = time.Date { year: next_year + 1, month: 1, day: 1 }.start_of_day()
  reserved = 27 * ((next_new_year - new_year).seconds() / 1_800)
  check(api, "GET", "/tanks/old/years/{next_year}", "", 200, "\"reserved_ppm\":{reserved}.0000")

  // The longest revision has room there, since the old plan's points are left out.
  old_id = api.get_json<Schedule>("/tanks/old/schedule").plans[0].id
  revision =
    json.object().put("points", sawtooth_points(at_the_end, 1s, 10_000)).put("replaces", old_id)
  check(api, "PUT", submit(api, "old", revision.finish()), `{}`, 200, `"cost_ppm":1350000.0000`)
  check(api, "GET", "/tanks/old/plans/{old_id}", "", 200, `"status":"withdrawn"`)

  // A full batch of swings that stay open, and then a year with a reading on each day.
  add_tank(api, "ringing")
  check(api, "POST", "/tanks/ringing/readings", dying_swing(earliest, 100_000), 200, "100000")
  steady = List.filled_by(365, day => Point { at: earliest + 24h * (366 + day), celsius: 500 })
  check(
    api,
    "POST",
    "/tanks/ringing/readings",
    json.object().put("readings", steady).finish(),
    200,
    "365",
  )
  asked_at = Clock.monotonic()
  check(api, "GET", "/tanks/ringing/years/2001", "", 200, `"used_ppm":0.0000`)
  took = Clock.monotonic() - asked_at
  if took > 3s { panic("a year's report took {took}") }

  // A sensor's fullest day is removed, and resent after a crash.
  add_tank(api, "faulty")
  issued = api.post_json<Issued>("/tanks/faulty/sensor-key", `{}`)
  sensor = web.Client { site: web.site(url), auth: web.bearer_from_secret(copy issued.key, url) }
  yesterday = time.date(Clock.now() - 24h).start_of_day()
  false_day = sawtooth("readings", yesterday, 500ms, 100_000)
  check(sensor, "POST", "/readings", false_day, 200, `"added":100000`)
  check(
    api,
    "DELETE",
    "/tanks/faulty/readings?from={yesterday}&through={yesterday + 23h}",
    "",
    200,
    "T13:53:19.500Z",
  )
  _ = exec.stop(server, :kill, 0s)
  server = start()
  check(sensor, "POST", "/readings", false_day, 200, `"ignored":100000`)

  // It can't send the longest history, until an engineer has imported it.
  long_history = sawtooth("readings", earliest, 2h, 100_000)
  check(sensor, "POST", "/readings", long_history, 409, "too_late")
  check(api, "POST", "/tanks/faulty/readings", long_history, 200, `"added":100000`)
  check(sensor, "POST", "/readings", long_history, 200, `"ignored":100000`)

  // The most tanks.
  for number in 5..=1_000 {
    check(api, "POST", "/tanks", json.object().put("name", "tank-{number}").finish(), 201, "tank")
  }

  check(api, "POST", "/tanks", `{"name":"one-more"}`, 409, "too_many_tanks")
  check(api, "GET", "/tanks", "", 200, `"has_sensor_key":true`)

  if exec.stop(server, :term, 10s) is not :exited(0) { panic("the server didn't stop cleanly") }
}
