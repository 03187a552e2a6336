// These tests run the real server on a simulated network, disk and clock. Each begins on
// 2027-03-01, just after 09:00, unless it sets the clock.
import error
import json
import tasks
import time
import server/access_test { Customer }
import server/request_search
import server/scenarios { Reply, TestClient, anonymous, as_user, kill, move_clock, start, wait }
import server/two_worlds
import server/verbs { Verbs }
import ./life { Band, LifeTable, Ppm }
import ./models {
  astm_half_cycles, astm_wear, celsius, every_sensor, Level, first_overspent, reported,
  sample_table, start_of,
}
import ./rainflow { Celsius, Degrees }
import ./readings { Reading }
import ./schedule_model { Model, ModelPlan, Outcome }
import ./scenes/steps {
  add_tank, admin_settings, allow, batch, book, crash, curve, degrees_at, dip_on, empty_schedule,
  hire, id_of, in_january, install_sensor, is_conflict, is_over_in, log_in, moment, path_of,
  plan_body, ppm_at, remove_at, schedule, send, set_up_tank, spiked, submit, upload, with_server,
  with_server_at, withdraw,
}

with scenarios

data Readings is json.Json { readings: List<Reading> }

// The mistake that the store's rule is there for: it believes the path, whoever is calling.
fn record_for_anyone(
  caller: http.SignedIn<Text>,
  request: http.Request,
  tank: Str,
  sent: Readings,
) -> http.Response {
  database.write(request, caller, (state, _) => {
    _ = state.history.record(tank, sent.readings) catch _ { fail error.conflict() }
    http.empty(204)
  })
}

fn disable_and_leave_keys(admin: access.Admin, request: http.Request, id: Str) -> http.Response {
  database.write(request, admin, (_, tx) => {
    members.disable(edit tx, id, members.allowed_by_app(), database)
    http.empty(204)
  })
}

fn add_careless_routes(edit router: http.Router<Text>) {
  add_routes(edit router)
  router.with(http.Options { caller_kinds: ["_", "team_key"] }, group => {
    group.write("POST /careless/:tank", record_for_anyone)
  })

  router.write("DELETE /careless/:id", disable_and_leave_keys)
}

fn serve_carelessly() {
  with saved_state.Store = saved_state_disk.open(database) {
    members.add_admin_from_env("ADMIN_NAME", "ADMIN_PASSWORD", database, Role.admin.rank)
    http_config = http.Config { staff_role: Role.admin.rank }
    http.serve(
      "127.0.0.1",
      8090,
      http_config,
      sign_in,
      http.coded_errors,
      add_careless_routes,
      store: database.upkeep(),
    )
  }
}

// With any argument, this runs the real server.
fn careless_main() -> u8 {
  if not Env.args().is_empty() { return main() }
  serve_carelessly() catch _ { return 1 }
  0
}

test "even through a careless route, the store lets a sensor change only its own tank" {
  scenarios.run(careless_main, settings: admin_settings, () => {
    engineer = set_up_tank()
    add_tank(engineer, "hot-2", life_table: none)
    (own, other) = (install_sensor(engineer, "hot"), install_sensor(engineer, "hot-2"))
    ramp = batch(curve([("2027-02-01T06:00", 290), ("2027-02-01T18:00", 565)]))
    on_the_ramp = batch(curve([("2027-02-01T12:00", 400)]))  // This one changes no count.

    for readings in [ramp, on_the_ramp] {
      had = engineer.get("/tanks/hot/readings/2027-02-01").body
      expect other.post("/careless/hot", readings).status() == 500
      expect own.post("/careless/hot-2", readings).status() == 500
      expect engineer.get("/tanks/hot/readings/2027-02-01").body == had
      expect own.post("/careless/hot", readings).status() == 204
    }

    expect engineer.get("/tanks/hot/readings/2027-02-01").int_at("readings.size") == 3
    expect engineer.get("/tanks/hot-2/readings/2027-02-01").int_at("readings.size") == 0
    expect hire(:operator).post("/careless/hot-2", ramp).status() == 500
    expect engineer.post("/careless/hot-2", ramp).status() == 204
  })
}

test "even through a careless route, the store lets only an engineer put back a removed reading" {
  scenarios.run(careless_main, settings: admin_settings, () => {
    engineer = set_up_tank()
    sensor = install_sensor(engineer, "hot")
    _ = upload(engineer, spiked)
    removed = remove_at(engineer, "2027-01-07T01:01")
    expect sensor.post("/careless/hot", removed.body).status() == 500
    expect engineer.post("/careless/hot", removed.body).status() == 204

    // A reading that the engineer put back doesn't stand in the sensor's way.
    expect sensor.post("/careless/hot", batch(curve([("2027-01-07T01:03", 565)]))).status() == 204
  })
}

test "a key that outlasted its issuer's account changes nothing, and ends at the next start" {
  scenarios.run(careless_main, settings: admin_settings, () => {
    (admin, engineer) = (log_in("admin"), set_up_tank())
    add_tank(engineer, "cold", life_table: none)
    (left_over, other) = (install_sensor(engineer, "hot"), install_sensor(admin, "cold"))
    expect admin.delete("/careless/{id_of(admin, "engineer")}").status() == 204
    readings = batch(curve([("2027-03-01T09:00", 290)]))
    expect left_over.post("/readings", readings).status() == 500

    kill()
    start(["real"])
    expect left_over.post("/readings", readings).status() == 401
    expect other.post("/readings", readings).int_at("added") == 1
  })
}

// Three times a day, from 2026-12-30 through 2027-01-02.
type Slot = Int where 0 <= it < 12

fn slot_time(slot: Slot) -> Moment {
  time.Date { year: 2026, month: 12, day: 30 }.start_of_day() + 8h * slot
}

type Action = add(List<Slot>) | remove(Slot) | crash
type Actions = List<Action> where it.size <= 8
type PlanLevels = List<Level> where 1 <= it.size <= 6

// What the readings that are known cost, up to but not including the slot `end`.
fn wear_before(levels: [Level], known: Set<Int>, end: Int) -> Ppm {
  var history = List<Celsius>()
  for slot in 0..end {
    if known.has(slot) { history.push(celsius(levels[slot])) }
  }

  astm_wear(history)
}

fn check_year(engineer: TestClient, year: Int, first_slot: Slot, levels: [Level], known: Set<Int>) {
  wear = [0, 3, 6].map(offset => wear_before(levels, known, first_slot + offset))
  days = [
    (slot_time(first_slot), wear[1] - wear[0]),
    (slot_time(first_slot) + 24h, wear[2] - wear[1]),
  ]
  costliest = days.filter(((_, cost)) => cost > 0).sorted_by(((_, cost)) => -cost.units)

  report = engineer.get("/tanks/hot/years/{year}")
  expect ppm_at(report, "used_in_earlier_years_ppm") == wear[0]
  expect ppm_at(report, "used_ppm") == wear[2] - wear[0]
  expect report.int_at("costliest_days.size") == costliest.size
  for at, (start_of_day, cost) in costliest {
    expect report.text_at("costliest_days.{at}.date") == "{time.date(start_of_day)}"
    expect ppm_at(report, "costliest_days.{at}.used_ppm") == cost
  }
}

test "however readings arrive, days, years and plans cost what the standard's count says" (
  levels: [Level; 12],
  actions: Actions,
  planned: PlanLevels,
) {
  set_time_limit(120s)
  with_server(() => {
    engineer = set_up_tank()
    var known = Set<Int>()
    for action in actions {
      match action {
        :add(slots) => {
          readings =
            slots.map(slot => Reading { at: slot_time(slot), celsius: celsius(levels[slot]) })
          had = known.size
          for slot in slots { known.add(slot) }
          reply = engineer.post("/tanks/hot/readings", batch(readings))
          expect reply.int_at("added") == known.size - had
        }
        :remove(slot) => {
          at = slot_time(slot)
          expect engineer.delete("/tanks/hot/readings?from={at}&through={at}").status() == 200
          known.retain(other => other != slot)
        }
        :crash => crash()
      }

      check_year(engineer, 2026, 0, levels, known)
      check_year(engineer, 2027, 6, levels, known)
    }

    // The tank then follows a plan to the letter.
    sensor = install_sensor(engineer, "hot")
    allow(engineer, 2027, 300)
    now = Clock.now().round_up(1m)
    points = List.filled_by(planned.size, at => Reading {
      at: now + 1m * at,
      celsius: celsius(planned[at]),
    })

    plan = engineer.post("/tanks/hot/plans", plan_body(points))
    wait(10m)
    expect sensor.post("/readings", batch(points)).int_at("added") == points.size

    used = ppm_at(engineer.get("/tanks/hot/years/2027"), "used_ppm")
    cost = used - (wear_before(levels, known, 12) - wear_before(levels, known, 6))
    expect ppm_at(plan, "cost_ppm") == cost
    expect plan.text_at("verdict")
      == if used > 300 and cost > 0 { "refused" } else if used > 240 { "warned" } else { "cleared" }
  })
}

// Times on both sides of some midnights and New Years, with long silences between them.
const far_apart: [Str; 10] = [
  "2000-01-01T00:00:00Z",
  "2008-02-29T23:59:59.999999Z",
  "2008-03-01T00:00:00Z",
  "2008-12-31T12:00:00Z",
  "2025-12-31T23:59:59.999999Z",
  "2026-01-01T00:00:00Z",
  "2026-12-31T23:30:00Z",
  "2027-01-01T00:30:00Z",
  "2027-01-01T23:59:00Z",
  "2027-02-28T12:00:00Z",
]

// A level for each of those times, or none if there's no reading then.
type Sparse = [Level?; 10]

// What the model knows of a tank. If it has no `flat_ppm`, it has the sample table.
data ModelTank { name: Text, flat_ppm: Ppm?, allowed_ppm: Ppm, levels: Sparse }

// The temperatures whose times sort before `end`, such as "2027" or "2027-01-01T24".
fn ModelTank.before(self, end: Str) -> List<Celsius> {
  var history = List<Celsius>()
  for at, time_text in far_apart {
    if time_text < end and @levels[at] is some(level) { history.push(celsius(level)) }
  }

  history
}

fn ModelTank.wear(self, history: [Celsius]) -> Ppm {
  flat_ppm = @flat_ppm else return astm_wear(history)
  Ppm.units(flat_ppm.units / 2 * astm_half_cycles(history).size)
}

fn ModelTank.used(self, start: Str, end: Str) -> Ppm { @wear(@before(end)) - @wear(@before(start)) }

// Each year has another allowance, so that taking the wrong year's shows.
fn ModelTank.allowance(self, year: Int) -> Ppm { @allowed_ppm + Ppm(year - 2000) }

const sparse_years = [2000, 2008, 2025, 2026, 2027, 2028]

fn ModelTank.set_up(self, engineer: TestClient) {
  add_tank(engineer, @name)
  if @flat_ppm is some(flat_ppm) {
    flat = `{"bands":[],"beyond_ppm":` + "{flat_ppm.text().without_trailing_zeros()}}"
    expect engineer.put("/tanks/{@name}/table", flat).int_at("revision") == 2
  }

  for year in sparse_years { allow(engineer, year, @allowance(year), tank: @name) }

  var readings = List<Reading>()
  for at, time_text in far_apart {
    level = @levels[at] else continue
    readings.push(Reading {
      at: time.parse(time_text) else panic("that's a time"),
      celsius: celsius(level),
    })
  }

  expect engineer.post("/tanks/{@name}/readings", batch(readings)).status() == 200
}

fn ModelTank.check_year(self, staff: TestClient, year: Int) {
  var dates = far_apart.filter(at => at.starts_with("{year}")).map(at => copy at[..10])
  dates.dedup()
  days = dates.map(date => (copy date, @used(date, "{date}T24")))
  costliest = days.filter(((_, cost)) => cost > 0).sorted_by(((_, cost)) => -cost.units)
  used = @used("{year}", "{year + 1}")

  report = staff.get("/tanks/{@name}/years/{year}")
  expect report.int_at("table_revision") == if @flat_ppm is none { 1 } else { 2 }
  expect ppm_at(report, "used_in_earlier_years_ppm") == @wear(@before("{year}"))
  expect ppm_at(report, "used_ppm") == used
  expect ppm_at(report, "remaining_ppm") == @allowance(year) - used
  expect report.int_at("costliest_days.size") == costliest.size
  for at, (date, cost) in costliest {
    expect report.text_at("costliest_days.{at}.date") == date
    expect ppm_at(report, "costliest_days.{at}.used_ppm") == cost
  }
}

// The cycles that closed in each period and the swings left open at the end are the standard's.
fn ModelTank.check_cycles(self, staff: TestClient) {
  periods = ["through=2008-02-29", "from=2008-03-01&through=2026-01-01", "from=2026-01-02"]
  var halves = List<Degrees>()
  for at, period in periods {
    reply = staff.get("/tanks/{@name}/cycles?{period}")
    for row in 0..reply.int_at("closed.size") {
      halves.grow_by(
        2 * reply.int_at("closed.{row}.cycles"),
        degrees_at(reply, "closed.{row}.swing"),
      )
    }

    if at < periods.size - 1 { continue }
    for row in 0..reply.int_at("open.size") {
      halves.push((degrees_at(reply, "open.{row}.to") - degrees_at(reply, "open.{row}.from")).abs())
    }
  }

  expect halves.sorted() == astm_half_cycles(@before("2028"))
}

const verdicts = ["cleared", "warned", "refused"]

// `rank` is its verdict's place in `verdicts`.
data ModelYear { year: Int, used: Ppm, cost: Ppm, rank: Int }

// The years of a plan that goes through these levels in 2027, and then those in 2028.
fn ModelTank.judge(self, in_2027: [Level], in_2028: [Level]) -> List<ModelYear> {
  var history = @before("2028"), years = List<ModelYear>()
  for (year, part) in [(2027, in_2027), (2028, in_2028)] {
    if part.is_empty() { continue }
    (used, was) = (@used("{year}", "{year + 1}"), @wear(history))
    history += part.map(celsius)
    (cost, allowed) = (@wear(history) - was, @allowance(year))
    rank = if used + cost > allowed and cost > 0 {
      2
    } else if (used + cost) * 5 > allowed * 4 {
      1
    } else {
      0
    }

    years.push(ModelYear { year, used, cost, rank })
  }

  years
}

fn worst_rank(years: [ModelYear]) -> Int {
  years.map(year => year.rank).max() else panic("a plan has a point")
}

// The plan's first `this_year` points are in 2027, and the rest in 2028.
fn ModelTank.check_plan(self, operator: TestClient, planned: [Level], this_year: Int) {
  new_year = start_of(2028)
  points = List.filled_by(planned.size, at => Reading {
    at: new_year + 1m * (at - this_year),
    celsius: celsius(planned[at]),
  })

  // The move that ends at midnight is 2027's, unless the verdict is worse if it's 2028's.
  var years = @judge(planned[..this_year], planned[this_year..])
  if this_year < planned.size and (this_year > 0 or not @before("2028").is_empty()) {
    early = @judge(planned[..this_year + 1], planned[this_year..])
    if worst_rank(early) >= worst_rank(years) { years = early }
  }

  plan = operator.post("/tanks/{@name}/plans", plan_body(points))
  expect plan.text_at("verdict") == verdicts[worst_rank(years)]
  expect plan.int_at("years.size") == years.size
  for at, ModelYear { year, used, cost, .. } in years {
    path = "years.{at}"
    expect plan.int_at("{path}.year") == year and ppm_at(plan, "{path}.cost_ppm") == cost
    expect ppm_at(plan, "{path}.used_ppm") == used
    expect ppm_at(plan, "{path}.allowance.life_ppm") == @allowance(year)
  }
}

test "each tank is charged for its own 27 years, by its own table and allowances" (
  levels: [Sparse; 3],
  planned: PlanLevels,
  this_year: u8,
) {
  set_time_limit(120s)
  with_server(() => {
    // Their rows are neighbors in the store, and each name begins with the one before it.
    models = [
      ModelTank { name: "ho", flat_ppm: 6, allowed_ppm: 1, levels: levels[0] },
      ModelTank { name: "hot", flat_ppm: none, allowed_ppm: 260, levels: levels[1] },
      ModelTank { name: "hot-2", flat_ppm: 14, allowed_ppm: 10, levels: levels[2] },
    ]

    engineer = hire(:engineer)
    for model in models { model.set_up(engineer) }
    for model in models {
      model.check_plan(engineer, planned, Int(this_year) % (planned.size + 1))
      model.check_cycles(engineer)
      for year in sparse_years { model.check_year(engineer, year) }
    }
  })
}

// Four times around each of the New Years of 2028, 2029 and 2030.
fn near_new_year(slot: Slot) -> Moment { start_of(2028 + slot / 4) + [-6h, -3h, 0s, 6h][slot % 4] }

// Most of these are just what a few swings cost, or a little less.
const tight_allowances: [Ppm; 8] = [20, 25, 39, 45, 260, 520, 1_000, 5_000]
type Pick = Int where 0 <= it < 8

type ScheduleStep =
  | submit(first: Slot, level: Level, more: [Level?; 2])
  | revise(Pick, first: Slot?, level: Level, more: [Level?; 2])
  | book(Pick)
  | withdraw(Pick)
  | follow
  | stray(Level)
  | fall_silent
  | remove_last_reading

fn points_from(first: Slot, level: Level, more: [Level?]) -> List<Reading> {
  var points: List<Reading> = [Reading { at: near_new_year(first), celsius: celsius(level) }]
  for offset, other in more {
    slot = Slot.of(first + offset + 1) else break
    points.push(Reading { at: near_new_year(slot), celsius: celsius(other else continue) })
  }

  points
}

// The service and the model, which are taken through the same steps.
data Twins { staff: TestClient, model: Model }

fn check_outcome(shown: Reply, expected: Outcome) {
  expect shown.text_at("verdict") == expected.verdict
  expect ppm_at(shown, "cost_ppm") == expected.years.sum(share => share.cost)
  expect shown.int_at("years.size") == expected.years.size
  for at, share in expected.years {
    expect shown.int_at("years.{at}.year") == share.year
    expect ppm_at(shown, "years.{at}.cost_ppm") == share.cost
    expect ppm_at(shown, "years.{at}.reserved_ppm") == share.reserved
  }
}

fn Twins.check_schedule(self, shown: Reply) {
  points = @model.schedule_with([])
  if points.is_empty() {
    expect shown.body == empty_schedule
    return
  }

  check_outcome(shown, @model.judge(points, points))
  listed = @model.listed()
  expect shown.int_at("plans.size") == listed.size
  for at, (id, cost) in listed {
    expect shown.text_at("plans.{at}.id") == id and ppm_at(shown, "plans.{at}.cost_ppm") == cost
  }
}

// Checks what each year reserves, and returns all the life that's used or reserved.
fn Twins.check_years(self) -> Ppm {
  [2027, 2028, 2029, 2030].sum(year => {
    report = @staff.get("/tanks/hot/years/{year}")
    expect ppm_at(report, "reserved_ppm") == @model.reserved(year)
    ppm_at(report, "used_ppm") + ppm_at(report, "reserved_ppm")
  })
}

// Submits a plan, and tries to book it.
fn Twins.submit(edit self, points: List<Reading>, replaces: Text? = none) {
  plan = @staff.post("/tanks/hot/plans", plan_body(points, replaces))
  if @model.fault(points, replaces) is some(code) {
    expect is_conflict(plan, code)
    return
  }

  expected = @model.judge(@model.without(replaces).schedule_with(points), points)
  check_outcome(plan, expected)
  expect @staff.get(path_of(plan)).json_at("points") == json.encode(expected.saved)
  @model.plans.push(ModelPlan { id: plan.text_at("id"), points, replaces })
  @book(@model.plans.size - 1)
}

// If the plan is replaced, the reply has to say by what.
fn Twins.tells_of_revision(self, plan: ModelPlan, reply: Reply) -> Bool {
  revisions = @model.replacements(plan)
  if revisions.is_empty() { return false }
  expect is_conflict(reply, "replaced")
  expect revisions.any(id => reply.text_at("message").contains(id))
  true
}

fn Twins.book(edit self, number: Int) {
  plan = @model.plans.get(number) else return
  ModelPlan { id, points, replaces, is_booked } = plan
  reply = @staff.put("/tanks/hot/plans/{id}/booking", `{}`)
  if @tells_of_revision(plan, reply) { return }
  if is_booked { return @check_schedule(reply) }
  if @model.fault(points, replaces) is some(code) {
    expect is_conflict(reply, code)
    return
  }

  // It's refused for the first year that any sensor could have the schedule overspend.
  Model { past, allowed, now, .. } = @model
  whole = @model.without(replaces).schedule_with(points)
  sensors = every_sensor(past, whole, now)
  over = sensors.filter_map(sensor => first_overspent(past, reported(past, whole, sensor), allowed))
  if over.min() is some(year) {
    expect is_over_in(reply, year)
    return
  }

  @model = @model.without(replaces)
  @model.plans[number].is_booked = true
  @check_schedule(reply)
}

fn Twins.withdraw(edit self, number: Int) {
  plan = @model.plans.get(number) else return
  reply = @staff.delete("/tanks/hot/plans/{plan.id}/booking")
  if @tells_of_revision(plan, reply) { return }
  expect reply.status() == 204
  @model.plans[number].is_booked = false
}

fn Twins.wait_until(edit self, at: Moment) {
  if at <= @model.now { return }
  move_clock(at - Clock.now())
  @model.now = at
  @staff = log_in("engineer")
}

fn Twins.report(edit self, reading: Reading) {
  @wait_until(reading.at)
  expect @staff.post("/tanks/hot/readings", batch([reading])).int_at("added") == 1
  @model.past.push(reading)
}

// The sensor reports halfway to the schedule's next point, and then at that point.
fn Twins.follow(edit self) {
  next = @model.schedule_with([]).first() else return
  total = @check_years()
  halfway = @model.past.last_items(1).map(last => last.at + (next.at - last.at) / 2)
  for reading in reported(@model.past, [next], halfway) {
    @report(reading)
    expect @check_years() == total
  }
}

fn Twins.take_step(edit self, step: ScheduleStep) {
  times = List.filled_by(12, near_new_year)
  next_time = times.first_where(at => @model.now < at)
  match step {
    :submit(first, level, more) => @submit(points_from(first, level, more))
    :revise(number, first, level, more) => {
      if @model.plans.is_empty() { return }
      old_plan = @model.plans[number % @model.plans.size]
      same_start = times.find(old_plan.points[0].at) else panic("each point is at one of the times")
      @submit(points_from(first else same_start, level, more), replaces: old_plan.id)
    }
    :book(number) => @book(number)
    :withdraw(number) => @withdraw(number)
    :follow => @follow()
    :stray(level) => @report(Reading { at: next_time else return, celsius: celsius(level) })
    :fall_silent => @wait_until(next_time else return)
    :remove_last_reading => {
      last = @model.past.pop() else return
      expect @staff.delete("/tanks/hot/readings?from={last.at}&through={last.at}").status() == 200
    }
  }
}

test "whatever is booked, withdrawn or reported, plans and schedules are as the model says" (
  first_reading: Level?,
  room: [Pick; 4],
  first_plans: [(Slot, Level, [Level?; 2]); 4],
  steps: [ScheduleStep; 14],
) {
  set_time_limit(5m)
  with_server_at("2027-12-31T12:00", () => {
    allowed = room.map(pick => tight_allowances[pick])
    model = Model { now: moment("2027-12-31T12:00"), allowed }
    var twins = Twins { staff: set_up_tank(), model }
    for at, life_ppm in allowed { allow(twins.staff, 2027 + at, life_ppm) }
    if first_reading is some(level) {
      twins.report(Reading { at: model.now, celsius: celsius(level) })
    }

    for step in first_plans.map(((first, level, more)) => ScheduleStep.submit(first, level, more))
        + steps {
      twins.take_step(step)
      twins.check_schedule(schedule(twins.staff))
      _ = twins.check_years()
    }
  })
}

// Each plan has a day of its own, and room to spare. So long lines of revisions get booked, and
// nothing else stands in an old plan's way.
test "however plans are revised, just those that are replaced can't be booked or withdrawn" (
  steps: [(Pick, Pick, Bool); 8],
) {
  set_time_limit(5m)
  in_january(allowed: 1_000, (_, operator) => {
    now = moment("2027-01-07T12:00")
    past = curve([("2027-01-07T11:00", 565)])
    var twins = Twins { staff: operator, model: Model { now, allowed: [1_000], past } }
    for at, (revised, called, is_withdrawal) in steps {
      booked = twins.model.plans.filter(plan => plan.is_booked)
      twins.submit(dip_on(8 + at, 290), replaces: booked.get(revised / 3)?.id)
      number = called % twins.model.plans.size
      if is_withdrawal { twins.withdraw(number) } else { twins.book(number) }
      twins.check_schedule(schedule(operator))
    }
  })
}

// The plant is the only customer, so the two that these tests set up are teams that share its
// tanks.
fn set_up_team(name: Str) -> Customer {
  admin = log_in("admin")
  engineer = hire(:engineer, "{name}-engineer")
  (operator, manager) = (hire(:operator, "{name}-operator"), hire(:manager, "{name}-manager"))
  tank = "/tanks/{name}"
  readings = batch(curve([("2027-02-28T06:00", 290), ("2027-02-28T18:00", 565)]))
  add_tank(engineer, name)
  allow(engineer, 2027, 50, tank: name)
  _ = engineer.post("{tank}/readings", readings)
  _ = engineer.delete("{tank}/readings?from=2027-02-28T18:00:00Z&through=2027-02-28T19:00:00Z")
  _ = engineer.delete("{tank}/sensor-key")
  sensor = install_sensor(engineer, name)
  _ = sensor.post("/readings", readings)
  plan = submit(operator, [("2027-12-01T06:00", 290)], tank: name)
  booking = "{tank}/plans/{plan.text_at("id")}/booking"
  _ = operator.delete(booking)
  _ = operator.put(booking, `{}`)
  milder = plan_body(curve([("2027-12-01T06:00", 300)]), replaces: plan.text_at("id"))
  revision = operator.post("{tank}/plans", milder)
  _ = operator.put("{tank}/plans/{revision.text_at("id")}/booking", `{}`)
  _ = manager.get("{tank}/schedule")
  _ = manager.get("{tank}/readings/2027-02-28")
  _ = manager.get("{tank}/years/2027")
  change = json.object()
    .put("old_password", "{name}-newcomer password")
    .put("new_password", "only I know this")
  _ = hire(:manager, "{name}-newcomer").put("/me/password", change.finish())

  Customer {
    people: [admin, engineer, operator, manager, sensor],
    refused: [
      (engineer, "POST PUT DELETE /staff/*"),
      (operator, "POST PUT DELETE /* except /tanks/:tank/plans/* /login /logout /me/*"),
      (manager, "POST PUT DELETE /* except /login /logout /me/*"),
      (sensor, "/* except /readings /login /healthz"),
    ],
  }
}

test "each route refuses strangers, and roles that may not use it" {
  set_time_limit(5m)
  access_test.run(with_server, set_up_team, [:shared("/*")])
}

test "no sequence of requests breaks a rule or gets a 500" (seed: request_search.Seed) {
  set_time_limit(5m)
  request_search.run(with_server, seed, set_up_team)
}

test "short of guessing it at login, nobody can tell which password someone chose" {
  set_time_limit(120s)
  two_worlds.run(
    with_server,
    worlds => {
      (engineer, operator) = (set_up_tank(), hire(:operator))
      outsiders = [log_in("admin"), engineer, install_sensor(engineer, "hot"), anonymous()]
      _ = worlds.secretly_either(
        owner: operator,
        outsiders,
        () => operator.put(
          "/me/password",
          `{"old_password":"operator password","new_password":"only I know this"}`,
        ),
        () => operator.put(
          "/me/password",
          `{"old_password":"operator password","new_password":"a longer one than that"}`,
        ),
      )

      // Each world gets one login that works, since later ids show how many changes there have
      // been.
      for password in ["only+I+know+this", "a+longer+one+than+that"] {
        _ = operator.post("/login", "name=operator&password={password}", :form)
      }

      for outsider in outsiders { _ = submit(outsider, [("2027-03-02T06:00", 290)]) }
    },
    except: ["POST /login"],
  )
}

test "a stranger or another tank's sensor learns nothing of a tank's key or readings" {
  set_time_limit(120s)
  two_worlds.run(with_server, worlds => {
    engineer = set_up_tank()
    add_tank(engineer, "hot-2", life_table: none)
    other = install_sensor(engineer, "hot-2")
    _ = worlds.secretly(owner: engineer, outsiders: [other, anonymous()], () => {
      send(install_sensor(engineer, "hot"), [("2027-02-28T06:00", 565)])
    })

    _ = send(other, [("2027-02-28T06:00", 290)])
    for outsider in [other, anonymous()] { _ = submit(outsider, [("2027-03-02T06:00", 290)]) }
  })
}
