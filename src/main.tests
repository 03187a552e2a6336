// These tests run the real server on a simulated network, disk and clock. Each begins on
// 2027-03-01, just after 09:00, unless it sets the clock.
import error
import json
import tasks
import server/access_test { Customer }
import server/request_search
import server/scenarios { Reply, TestClient, anonymous, as_user, kill, move_clock, start, wait }
import server/two_worlds
import server/verbs { Verbs }
import ./life { Band, LifeTable, Ppm }
import ./models {
  astm_half_cycles, astm_wear, celsius, every_sensor, Level, first_overspent, reported,
  sample_table, start_of,
}
import ./readings { Reading }
import ./schedule_model { Model, ModelPlan, Outcome }
import ./scenes/steps {
  add_tank, admin_settings, allow, batch, book, curve, dip_on, empty_schedule, hire, id_of,
  in_january, install_sensor, is_conflict, is_over_in, log_in, moment, path_of, plan_body, ppm_at,
  remove_at, schedule, send, set_up_tank, spiked, submit, upload, with_server, with_server_at,
  withdraw,
}

with scenarios

data Readings is json.Json { readings: List<Reading> }

// The mistake that the store's rule is there for: it believes the path, whoever is calling.
fn record_for_anyone(
  caller: http.SignedIn<Text>,
  request: http.Request,
  tank: Str,
  sent: Readings,
) -> http.Response {
  database.write(request, caller, (state, _) => {
    _ = state.history.record(tank, sent.readings) catch _ { fail error.conflict() }
    http.empty(204)
  })
}

fn disable_and_leave_keys(admin: access.Admin, request: http.Request, id: Str) -> http.Response {
  database.write(request, admin, (_, tx) => {
    members.disable(edit tx, id, members.allowed_by_app(), database)
    http.empty(204)
  })
}

fn add_careless_routes(edit router: http.Router<Text>) {
  add_routes(edit router)
  router.with(http.Options { caller_kinds: ["_", "team_key"] }, group => {
    group.write("POST /careless/:tank", record_for_anyone)
  })

  router.write("DELETE /careless/:id", disable_and_leave_keys)
}

fn serve_carelessly() {
  with saved_state.Store = saved_state_disk.open(database) {
    members.add_admin_from_env("ADMIN_NAME", "ADMIN_PASSWORD", database, Role.admin.rank)
    http_config = http.Config { staff_role: Role.admin.rank }
    http.serve(
      "127.0.0.1",
      8090,
      http_config,
      sign_in,
      http.coded_errors,
      add_careless_routes,
      store: database.upkeep(),
    )
  }
}

// With any argument, this runs the real server.
fn careless_main() -> u8 {
  if not Env.args().is_empty() { return main() }
  serve_carelessly() catch _ { return 1 }
  0
}

test "even through a careless route, the store lets a sensor change only its own tank" {
  scenarios.run(careless_main, settings: admin_settings, () => {
    engineer = set_up_tank()
    add_tank(engineer, "hot-2", life_table: none)
    (own, other) = (install_sensor(engineer, "hot"), install_sensor(engineer, "hot-2"))
    ramp = batch(curve([("2027-02-01T06:00", 290), ("2027-02-01T18:00", 565)]))
    on_the_ramp = batch(curve([("2027-02-01T12:00", 400)]))  // This one changes no count.

    for readings in [ramp, on_the_ramp] {
      had = engineer.get("/tanks/hot/readings/2027-02-01").body
      expect other.post("/careless/hot", readings).status() == 500
      expect own.post("/careless/hot-2", readings).status() == 500
      expect engineer.get("/tanks/hot/readings/2027-02-01").body == had
      expect own.post("/careless/hot", readings).status() == 204
    }

    expect engineer.get("/tanks/hot/readings/2027-02-01").int_at("readings.size") == 3
    expect engineer.get("/tanks/hot-2/readings/2027-02-01").int_at("readings.size") == 0
    expect hire(:operator).post("/careless/hot-2", ramp).status() == 500
    expect engineer.post("/careless/hot-2", ramp).status() == 204
  })
}

test "even through a careless route, the store lets only an engineer put back a removed reading" {
  scenarios.run(careless_main, settings: admin_settings, () => {
    engineer = set_up_tank()
    sensor = install_sensor(engineer, "hot")
    _ = upload(engineer, spiked)
    removed = remove_at(engineer, "2027-01-07T01:01")
    expect sensor.post("/careless/hot", removed.body).status() == 500
    expect engineer.post("/careless/hot", removed.body).status() == 204

    // A reading that the engineer put back doesn't stand in the sensor's way.
    expect sensor.post("/careless/hot", batch(curve([("2027-01-07T01:03", 565)]))).status() == 204
  })
}

test "a key that outlasted its issuer's account changes nothing, and ends at the next start" {
  scenarios.run(careless_main, settings: admin_settings, () => {
    (admin, engineer) = (log_in("admin"), set_up_tank())
    add_tank(engineer, "cold", life_table: none)
    (left_over, other) = (install_sensor(engineer, "hot"), install_sensor(admin, "cold"))
    expect admin.delete("/careless/{id_of(admin, "engineer")}").status() == 204
    readings = batch(curve([("2027-03-01T09:00", 290)]))
    expect left_over.post("/readings", readings).status() == 500

    kill()
    start(["real"])
    expect left_over.post("/readings", readings).status() == 401
    expect other.post("/readings", readings).int_at("added") == 1
  })
}

// Four times around each of the New Years of 2028, 2029 and 2030.
type Slot = Int where 0 <= it < 12

fn near_new_year(slot: Slot) -> Moment { start_of(2028 + slot / 4) + [-6h, -3h, 0s, 6h][slot % 4] }

// Most of these are just what a few swings cost, or a little less.
const tight_allowances: [Ppm; 8] = [20, 25, 39, 45, 260, 520, 1_000, 5_000]
type Pick = Int where 0 <= it < 8

type ScheduleStep =
  | submit(first: Slot, level: Level, more: [Level?; 2])
  | revise(Pick, first: Slot?, level: Level, more: [Level?; 2])
  | book(Pick)
  | withdraw(Pick)
  | follow
  | stray(Level)
  | fall_silent
  | remove_last_reading

fn points_from(first: Slot, level: Level, more: [Level?]) -> List<Reading> {
  var points: List<Reading> = [Reading { at: near_new_year(first), celsius: celsius(level) }]
  for offset, other in more {
    slot = Slot.of(first + offset + 1) else break
    points.push(Reading { at: near_new_year(slot), celsius: celsius(other else continue) })
  }

  points
}

// The service and the model, which are taken through the same steps.
data Twins { staff: TestClient, model: Model }

fn check_outcome(shown: Reply, expected: Outcome) {
  expect shown.text_at("verdict") == expected.verdict
  expect ppm_at(shown, "cost_ppm") == expected.years.sum(share => share.cost)
  expect shown.int_at("years.size") == expected.years.size
  for at, share in expected.years {
    expect shown.int_at("years.{at}.year") == share.year
    expect ppm_at(shown, "years.{at}.cost_ppm") == share.cost
    expect ppm_at(shown, "years.{at}.reserved_ppm") == share.reserved
  }
}

fn Twins.check_schedule(self, shown: Reply) {
  points = @model.schedule_with([])
  if points.is_empty() {
    expect shown.body == empty_schedule
    return
  }

  check_outcome(shown, @model.judge(points, points))
  listed = @model.listed()
  expect shown.int_at("plans.size") == listed.size
  for at, (id, cost) in listed {
    expect shown.text_at("plans.{at}.id") == id and ppm_at(shown, "plans.{at}.cost_ppm") == cost
  }
}

// Checks what each year reserves, and returns all the life that's used or reserved.
fn Twins.check_years(self) -> Ppm {
  [2027, 2028, 2029, 2030].sum(year => {
    report = @staff.get("/tanks/hot/years/{year}")
    expect ppm_at(report, "reserved_ppm") == @model.reserved(year)
    ppm_at(report, "used_ppm") + ppm_at(report, "reserved_ppm")
  })
}

// Submits a plan, and tries to book it.
fn Twins.submit(edit self, points: List<Reading>, replaces: Text? = none) {
  plan = @staff.post("/tanks/hot/plans", plan_body(points, replaces))
  if @model.fault(points, replaces) is some(code) {
    expect is_conflict(plan, code)
    return
  }

  expected = @model.judge(@model.without(replaces).schedule_with(points), points)
  check_outcome(plan, expected)
  expect @staff.get(path_of(plan)).json_at("points") == json.encode(expected.saved)
  @model.plans.push(ModelPlan { id: plan.text_at("id"), points, replaces })
  @book(@model.plans.size - 1)
}

// If the plan is replaced, the reply has to say by what.
fn Twins.tells_of_revision(self, plan: ModelPlan, reply: Reply) -> Bool {
  revisions = @model.replacements(plan)
  if revisions.is_empty() { return false }
  expect is_conflict(reply, "replaced")
  expect revisions.any(id => reply.text_at("message").contains(id))
  true
}

fn Twins.book(edit self, number: Int) {
  plan = @model.plans.get(number) else return
  ModelPlan { id, points, replaces, is_booked } = plan
  reply = @staff.put("/tanks/hot/plans/{id}/booking", `{}`)
  if @tells_of_revision(plan, reply) { return }
  if is_booked { return @check_schedule(reply) }
  if @model.fault(points, replaces) is some(code) {
    expect is_conflict(reply, code)
    return
  }

  // It's refused for the first year that any sensor could have the schedule overspend.
  Model { past, allowed, now, .. } = @model
  whole = @model.without(replaces).schedule_with(points)
  sensors = every_sensor(past, whole, now)
  over = sensors.filter_map(sensor => first_overspent(past, reported(past, whole, sensor), allowed))
  if over.min() is some(year) {
    expect is_over_in(reply, year)
    return
  }

  @model = @model.without(replaces)
  @model.plans[number].is_booked = true
  @check_schedule(reply)
}

fn Twins.withdraw(edit self, number: Int) {
  plan = @model.plans.get(number) else return
  reply = @staff.delete("/tanks/hot/plans/{plan.id}/booking")
  if @tells_of_revision(plan, reply) { return }
  expect reply.status() == 204
  @model.plans[number].is_booked = false
}

fn Twins.wait_until(edit self, at: Moment) {
  if at <= @model.now { return }
  move_clock(at - Clock.now())
  @model.now = at
  @staff = log_in("engineer")
}

fn Twins.report(edit self, reading: Reading) {
  @wait_until(reading.at)
  expect @staff.post("/tanks/hot/readings", batch([reading])).int_at("added") == 1
  @model.past.push(reading)
}

// The sensor reports halfway to the schedule's next point, and then at that point.
fn Twins.follow(edit self) {
  next = @model.schedule_with([]).first() else return
  total = @check_years()
  halfway = @model.past.last_items(1).map(last => last.at + (next.at - last.at) / 2)
  for reading in reported(@model.past, [next], halfway) {
    @report(reading)
    expect @check_years() == total
  }
}

fn Twins.take_step(edit self, step: ScheduleStep) {
  times = List.filled_by(12, near_new_year)
  next_time = times.first_where(at => @model.now < at)
  match step {
    :submit(first, level, more) => @submit(points_from(first, level, more))
    :revise(number, first, level, more) => {
      if @model.plans.is_empty() { return }
      old_plan = @model.plans[number % @model.plans.size]
      same_start = times.find(old_plan.points[0].at) else panic("each point is at one of the times")
      @submit(points_from(first else same_start, level, more), replaces: old_plan.id)
    }
    :book(number) => @book(number)
    :withdraw(number) => @withdraw(number)
    :follow => @follow()
    :stray(level) => @report(Reading { at: next_time else return, celsius: celsius(level) })
    :fall_silent => @wait_until(next_time else return)
    :remove_last_reading => {
      last = @model.past.pop() else return
      expect @staff.delete("/tanks/hot/readings?from={last.at}&through={last.at}").status() == 200
    }
  }
}

test "whatever is booked, withdrawn or reported, plans and schedules are as the model says" (
  first_reading: Level?,
  room: [Pick; 4],
  first_plans: [(Slot, Level, [Level?; 2]); 4],
  steps: [ScheduleStep; 14],
) {
  set_time_limit(5m)
  with_server_at("2027-12-31T12:00", () => {
    allowed = room.map(pick => tight_allowances[pick])
    model = Model { now: moment("2027-12-31T12:00"), allowed }
    var twins = Twins { staff: set_up_tank(), model }
    for at, life_ppm in allowed { allow(twins.staff, 2027 + at, life_ppm) }
    if first_reading is some(level) {
      twins.report(Reading { at: model.now, celsius: celsius(level) })
    }

    for step in first_plans.map(((first, level, more)) => ScheduleStep.submit(first, level, more))
        + steps {
      twins.take_step(step)
      twins.check_schedule(schedule(twins.staff))
      _ = twins.check_years()
    }
  })
}

// Each plan has a day of its own, and room to spare. So long lines of revisions get booked, and
// nothing else stands in an old plan's way.
test "however plans are revised, just those that are replaced can't be booked or withdrawn" (
  steps: [(Pick, Pick, Bool); 8],
) {
  set_time_limit(5m)
  in_january(allowed: 1_000, (_, operator) => {
    now = moment("2027-01-07T12:00")
    past = curve([("2027-01-07T11:00", 565)])
    var twins = Twins { staff: operator, model: Model { now, allowed: [1_000], past } }
    for at, (revised, called, is_withdrawal) in steps {
      booked = twins.model.plans.filter(plan => plan.is_booked)
      twins.submit(dip_on(8 + at, 290), replaces: booked.get(revised / 3)?.id)
      number = called % twins.model.plans.size
      if is_withdrawal { twins.withdraw(number) } else { twins.book(number) }
      twins.check_schedule(schedule(operator))
    }
  })
}

// The plant is the only customer, so the two that these tests set up are teams that share its
// tanks.
fn set_up_team(name: Str) -> Customer {
  admin = log_in("admin")
  engineer = hire(:engineer, "{name}-engineer")
  (operator, manager) = (hire(:operator, "{name}-operator"), hire(:manager, "{name}-manager"))
  tank = "/tanks/{name}"
  readings = batch(curve([("2027-02-28T06:00", 290), ("2027-02-28T18:00", 565)]))
  add_tank(engineer, name)
  allow(engineer, 2027, 50, tank: name)
  _ = engineer.post("{tank}/readings", readings)
  _ = engineer.delete("{tank}/readings?from=2027-02-28T18:00:00Z&through=2027-02-28T19:00:00Z")
  _ = engineer.delete("{tank}/sensor-key")
  sensor = install_sensor(engineer, name)
  _ = sensor.post("/readings", readings)
  plan = submit(operator, [("2027-12-01T06:00", 290)], tank: name)
  booking = "{tank}/plans/{plan.text_at("id")}/booking"
  _ = operator.delete(booking)
  _ = operator.put(booking, `{}`)
  milder = plan_body(curve([("2027-12-01T06:00", 300)]), replaces: plan.text_at("id"))
  revision = operator.post("{tank}/plans", milder)
  _ = operator.put("{tank}/plans/{revision.text_at("id")}/booking", `{}`)
  _ = manager.get("{tank}/schedule")
  _ = manager.get("{tank}/readings/2027-02-28")
  _ = manager.get("{tank}/years/2027")
  change = json.object()
    .put("old_password", "{name}-newcomer password")
    .put("new_password", "only I know this")
  _ = hire(:manager, "{name}-newcomer").put("/me/password", change.finish())

  Customer {
    people: [admin, engineer, operator, manager, sensor],
    refused: [
      (engineer, "POST PUT DELETE /staff/*"),
      (operator, "POST PUT DELETE /* except /tanks/:tank/plans/* /login /logout /me/*"),
      (manager, "POST PUT DELETE /* except /login /logout /me/*"),
      (sensor, "/* except /readings /login /healthz"),
    ],
  }
}

test "each route refuses strangers, and roles that may not use it" {
  set_time_limit(5m)
  access_test.run(with_server, set_up_team, [:shared("/*")])
}

test "no sequence of requests breaks a rule or gets a 500" (seed: request_search.Seed) {
  set_time_limit(5m)
  request_search.run(with_server, seed, set_up_team)
}

test "short of guessing it at login, nobody can tell which password someone chose" {
  set_time_limit(120s)
  two_worlds.run(
    with_server,
    worlds => {
      (engineer, operator) = (set_up_tank(), hire(:operator))
      outsiders = [log_in("admin"), engineer, install_sensor(engineer, "hot"), anonymous()]
      _ = worlds.secretly_either(
        owner: operator,
        outsiders,
        () => operator.put(
          "/me/password",
          `{"old_password":"operator password","new_password":"only I know this"}`,
        ),
        () => operator.put(
          "/me/password",
          `{"old_password":"operator password","new_password":"a longer one than that"}`,
        ),
      )

      // Each world gets one login that works, since later ids show how many changes there have
      // been.
      for password in ["only+I+know+this", "a+longer+one+than+that"] {
        _ = operator.post("/login", "name=operator&password={password}", :form)
      }

      for outsider in outsiders { _ = submit(outsider, [("2027-03-02T06:00", 290)]) }
    },
    except: ["POST /login"],
  )
}

test "a stranger or another tank's sensor learns nothing of a tank's key or readings" {
  set_time_limit(120s)
  two_worlds.run(with_server, worlds => {
    engineer = set_up_tank()
    add_tank(engineer, "hot-2", life_table: none)
    other = install_sensor(engineer, "hot-2")
    _ = worlds.secretly(owner: engineer, outsiders: [other, anonymous()], () => {
      send(install_sensor(engineer, "hot"), [("2027-02-28T06:00", 565)])
    })

    _ = send(other, [("2027-02-28T06:00", 290)])
    for outsider in [other, anonymous()] { _ = submit(outsider, [("2027-03-02T06:00", 290)]) }
  })
}
