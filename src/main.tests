// These tests run the real server on a simulated network, disk and clock. Each begins on
// 2027-03-01, just after 09:00, unless it sets the clock.
import error
import json
import tasks
import time
import server/access_test { Customer }
import server/request_search
import server/scenarios { Reply, TestClient, anonymous, as_user, kill, move_clock, start, wait }
import server/two_worlds
import server/verbs { Verbs }
import ./life { Band, LifeTable, Ppm }
import ./models {
  astm_half_cycles, astm_wear, celsius, every_sensor, Level, first_overspent, reported,
  sample_table, start_of,
}
import ./rainflow { Celsius, Degrees }
import ./readings { Reading }
import ./schedule_model { Model, ModelPlan, Outcome }
import ./scenes/steps {
  add_tank, admin_settings, allow, batch, book, check_listed, crash, curve, degrees_at, dip_on,
  empty_schedule, hire, id_of, in_january, install_sensor, is_conflict, is_over_in, log_in, moment,
  outcome, path_of, plan_body, ppm_at, readme_table, remove_at, reserved, schedule, send, set_clock,
  set_up_tank, spiked, submit, submit_daily, upload, used_in_2027, with_server, with_server_at,
  with_two_days_booked, withdraw,
}

with scenarios

data Readings is json.Json { readings: List<Reading> }

// The mistake that the store's rule is there for: it believes the path, whoever is calling.
fn record_for_anyone(
  caller: http.SignedIn<Text>,
  request: http.Request,
  tank: Str,
  sent: Readings,
) -> http.Response {
  database.write(request, caller, (state, _) => {
    _ = state.history.record(tank, sent.readings) catch _ { fail error.conflict() }
    http.empty(204)
  })
}

fn disable_and_leave_keys(admin: access.Admin, request: http.Request, id: Str) -> http.Response {
  database.write(request, admin, (_, tx) => {
    members.disable(edit tx, id, members.allowed_by_app(), database)
    http.empty(204)
  })
}

fn add_careless_routes(edit router: http.Router<Text>) {
  add_routes(edit router)
  router.with(http.Options { caller_kinds: ["_", "team_key"] }, group => {
    group.write("POST /careless/:tank", record_for_anyone)
  })

  router.write("DELETE /careless/:id", disable_and_leave_keys)
}

fn serve_carelessly() {
  with saved_state.Store = saved_state_disk.open(database) {
    members.add_admin_from_env("ADMIN_NAME", "ADMIN_PASSWORD", database, Role.admin.rank)
    http_config = http.Config { staff_role: Role.admin.rank }
    http.serve(
      "127.0.0.1",
      8090,
      http_config,
      sign_in,
      http.coded_errors,
      add_careless_routes,
      store: database.upkeep(),
    )
  }
}

// With any argument, this runs the real server.
fn careless_main() -> u8 {
  if not Env.args().is_empty() { return main() }
  serve_carelessly() catch _ { return 1 }
  0
}

test "even through a careless route, the store lets a sensor change only its own tank" {
  scenarios.run(careless_main, settings: admin_settings, () => {
    engineer = set_up_tank()
    add_tank(engineer, "hot-2", life_table: none)
    (own, other) = (install_sensor(engineer, "hot"), install_sensor(engineer, "hot-2"))
    ramp = batch(curve([("2027-02-01T06:00", 290), ("2027-02-01T18:00", 565)]))
    on_the_ramp = batch(curve([("2027-02-01T12:00", 400)]))  // This one changes no count.

    for readings in [ramp, on_the_ramp] {
      had = engineer.get("/tanks/hot/readings/2027-02-01").body
      expect other.post("/careless/hot", readings).status() == 500
      expect own.post("/careless/hot-2", readings).status() == 500
      expect engineer.get("/tanks/hot/readings/2027-02-01").body == had
      expect own.post("/careless/hot", readings).status() == 204
    }

    expect engineer.get("/tanks/hot/readings/2027-02-01").int_at("readings.size") == 3
    expect engineer.get("/tanks/hot-2/readings/2027-02-01").int_at("readings.size") == 0
    expect hire(:operator).post("/careless/hot-2", ramp).status() == 500
    expect engineer.post("/careless/hot-2", ramp).status() == 204
  })
}

test "even through a careless route, the store lets only an engineer put back a removed reading" {
  scenarios.run(careless_main, settings: admin_settings, () => {
    engineer = set_up_tank()
    sensor = install_sensor(engineer, "hot")
    _ = upload(engineer, spiked)
    removed = remove_at(engineer, "2027-01-07T01:01")
    expect sensor.post("/careless/hot", removed.body).status() == 500
    expect engineer.post("/careless/hot", removed.body).status() == 204

    // A reading that the engineer put back doesn't stand in the sensor's way.
    expect sensor.post("/careless/hot", batch(curve([("2027-01-07T01:03", 565)]))).status() == 204
  })
}

test "a key that outlasted its issuer's account changes nothing, and ends at the next start" {
  scenarios.run(careless_main, settings: admin_settings, () => {
    (admin, engineer) = (log_in("admin"), set_up_tank())
    add_tank(engineer, "cold", life_table: none)
    (left_over, other) = (install_sensor(engineer, "hot"), install_sensor(admin, "cold"))
    expect admin.delete("/careless/{id_of(admin, "engineer")}").status() == 204
    readings = batch(curve([("2027-03-01T09:00", 290)]))
    expect left_over.post("/readings", readings).status() == 500

    kill()
    start(["real"])
    expect left_over.post("/readings", readings).status() == 401
    expect other.post("/readings", readings).int_at("added") == 1
  })
}

// Three times a day, from 2026-12-30 through 2027-01-02.
type Slot = Int where 0 <= it < 12

fn slot_time(slot: Slot) -> Moment {
  time.Date { year: 2026, month: 12, day: 30 }.start_of_day() + 8h * slot
}

type Action = add(List<Slot>) | remove(Slot) | crash
type Actions = List<Action> where it.size <= 8
type PlanLevels = List<Level> where 1 <= it.size <= 6

// What the readings that are known cost, up to but not including the slot `end`.
fn wear_before(levels: [Level], known: Set<Int>, end: Int) -> Ppm {
  var history = List<Celsius>()
  for slot in 0..end {
    if known.has(slot) { history.push(celsius(levels[slot])) }
  }

  astm_wear(history)
}

fn check_year(engineer: TestClient, year: Int, first_slot: Slot, levels: [Level], known: Set<Int>) {
  wear = [0, 3, 6].map(offset => wear_before(levels, known, first_slot + offset))
  days = [
    (slot_time(first_slot), wear[1] - wear[0]),
    (slot_time(first_slot) + 24h, wear[2] - wear[1]),
  ]
  costliest = days.filter(((_, cost)) => cost > 0).sorted_by(((_, cost)) => -cost.units)

  report = engineer.get("/tanks/hot/years/{year}")
  expect ppm_at(report, "used_in_earlier_years_ppm") == wear[0]
  expect ppm_at(report, "used_ppm") == wear[2] - wear[0]
  expect report.int_at("costliest_days.size") == costliest.size
  for at, (start_of_day, cost) in costliest {
    expect report.text_at("costliest_days.{at}.date") == "{time.date(start_of_day)}"
    expect ppm_at(report, "costliest_days.{at}.used_ppm") == cost
  }
}

test "however readings arrive, days, years and plans cost what the standard's count says" (
  levels: [Level; 12],
  actions: Actions,
  planned: PlanLevels,
) {
  set_time_limit(120s)
  with_server(() => {
    engineer = set_up_tank()
    var known = Set<Int>()
    for action in actions {
      match action {
        :add(slots) => {
          readings =
            slots.map(slot => Reading { at: slot_time(slot), celsius: celsius(levels[slot]) })
          had = known.size
          for slot in slots { known.add(slot) }
          reply = engineer.post("/tanks/hot/readings", batch(readings))
          expect reply.int_at("added") == known.size - had
        }
        :remove(slot) => {
          at = slot_time(slot)
          expect engineer.delete("/tanks/hot/readings?from={at}&through={at}").status() == 200
          known.retain(other => other != slot)
        }
        :crash => crash()
      }

      check_year(engineer, 2026, 0, levels, known)
      check_year(engineer, 2027, 6, levels, known)
    }

    // The tank then follows a plan to the letter.
    sensor = install_sensor(engineer, "hot")
    allow(engineer, 2027, 300)
    now = Clock.now().round_up(1m)
    points = List.filled_by(planned.size, at => Reading {
      at: now + 1m * at,
      celsius: celsius(planned[at]),
    })

    plan = engineer.post("/tanks/hot/plans", plan_body(points))
    wait(10m)
    expect sensor.post("/readings", batch(points)).int_at("added") == points.size

    used = ppm_at(engineer.get("/tanks/hot/years/2027"), "used_ppm")
    cost = used - (wear_before(levels, known, 12) - wear_before(levels, known, 6))
    expect ppm_at(plan, "cost_ppm") == cost
    expect plan.text_at("verdict")
      == if used > 300 and cost > 0 { "refused" } else if used > 240 { "warned" } else { "cleared" }
  })
}

// Times on both sides of some midnights and New Years, with long silences between them.
const far_apart: [Str; 10] = [
  "2000-01-01T00:00:00Z",
  "2008-02-29T23:59:59.999999Z",
  "2008-03-01T00:00:00Z",
  "2008-12-31T12:00:00Z",
  "2025-12-31T23:59:59.999999Z",
  "2026-01-01T00:00:00Z",
  "2026-12-31T23:30:00Z",
  "2027-01-01T00:30:00Z",
  "2027-01-01T23:59:00Z",
  "2027-02-28T12:00:00Z",
]

// A level for each of those times, or none if there's no reading then.
type Sparse = [Level?; 10]

// What the model knows of a tank. If it has no `flat_ppm`, it has the sample table.
data ModelTank { name: Text, flat_ppm: Ppm?, allowed_ppm: Ppm, levels: Sparse }

// The temperatures whose times sort before `end`, such as "2027" or "2027-01-01T24".
fn ModelTank.before(self, end: Str) -> List<Celsius> {
  var history = List<Celsius>()
  for at, time_text in far_apart {
    if time_text < end and @levels[at] is some(level) { history.push(celsius(level)) }
  }

  history
}

fn ModelTank.wear(self, history: [Celsius]) -> Ppm {
  flat_ppm = @flat_ppm else return astm_wear(history)
  Ppm.units(flat_ppm.units / 2 * astm_half_cycles(history).size)
}

fn ModelTank.used(self, start: Str, end: Str) -> Ppm { @wear(@before(end)) - @wear(@before(start)) }

// Each year has another allowance, so that taking the wrong year's shows.
fn ModelTank.allowance(self, year: Int) -> Ppm { @allowed_ppm + Ppm(year - 2000) }

const sparse_years = [2000, 2008, 2025, 2026, 2027, 2028]

fn ModelTank.set_up(self, engineer: TestClient) {
  add_tank(engineer, @name)
  if @flat_ppm is some(flat_ppm) {
    flat = `{"bands":[],"beyond_ppm":` + "{flat_ppm.text().without_trailing_zeros()}}"
    expect engineer.put("/tanks/{@name}/table", flat).int_at("revision") == 2
  }

  for year in sparse_years { allow(engineer, year, @allowance(year), tank: @name) }

  var readings = List<Reading>()
  for at, time_text in far_apart {
    level = @levels[at] else continue
    readings.push(Reading {
      at: time.parse(time_text) else panic("that's a time"),
      celsius: celsius(level),
    })
  }

  expect engineer.post("/tanks/{@name}/readings", batch(readings)).status() == 200
}

fn ModelTank.check_year(self, staff: TestClient, year: Int) {
  var dates = far_apart.filter(at => at.starts_with("{year}")).map(at => copy at[..10])
  dates.dedup()
  days = dates.map(date => (copy date, @used(date, "{date}T24")))
  costliest = days.filter(((_, cost)) => cost > 0).sorted_by(((_, cost)) => -cost.units)
  used = @used("{year}", "{year + 1}")

  report = staff.get("/tanks/{@name}/years/{year}")
  expect report.int_at("table_revision") == if @flat_ppm is none { 1 } else { 2 }
  expect ppm_at(report, "used_in_earlier_years_ppm") == @wear(@before("{year}"))
  expect ppm_at(report, "used_ppm") == used
  expect ppm_at(report, "remaining_ppm") == @allowance(year) - used
  expect report.int_at("costliest_days.size") == costliest.size
  for at, (date, cost) in costliest {
    expect report.text_at("costliest_days.{at}.date") == date
    expect ppm_at(report, "costliest_days.{at}.used_ppm") == cost
  }
}

// The cycles that closed in each period and the swings left open at the end are the standard's.
fn ModelTank.check_cycles(self, staff: TestClient) {
  periods = ["through=2008-02-29", "from=2008-03-01&through=2026-01-01", "from=2026-01-02"]
  var halves = List<Degrees>()
  for at, period in periods {
    reply = staff.get("/tanks/{@name}/cycles?{period}")
    for row in 0..reply.int_at("closed.size") {
      halves.grow_by(
        2 * reply.int_at("closed.{row}.cycles"),
        degrees_at(reply, "closed.{row}.swing"),
      )
    }

    if at < periods.size - 1 { continue }
    for row in 0..reply.int_at("open.size") {
      halves.push((degrees_at(reply, "open.{row}.to") - degrees_at(reply, "open.{row}.from")).abs())
    }
  }

  expect halves.sorted() == astm_half_cycles(@before("2028"))
}

const verdicts = ["cleared", "warned", "refused"]

// `rank` is its verdict's place in `verdicts`.
data ModelYear { year: Int, used: Ppm, cost: Ppm, rank: Int }

// The years of a plan that goes through these levels in 2027, and then those in 2028.
fn ModelTank.judge(self, in_2027: [Level], in_2028: [Level]) -> List<ModelYear> {
  var history = @before("2028"), years = List<ModelYear>()
  for (year, part) in [(2027, in_2027), (2028, in_2028)] {
    if part.is_empty() { continue }
    (used, was) = (@used("{year}", "{year + 1}"), @wear(history))
    history += part.map(celsius)
    (cost, allowed) = (@wear(history) - was, @allowance(year))
    rank = if used + cost > allowed and cost > 0 {
      2
    } else if (used + cost) * 5 > allowed * 4 {
      1
    } else {
      0
    }

    years.push(ModelYear { year, used, cost, rank })
  }

  years
}

fn worst_rank(years: [ModelYear]) -> Int {
  years.map(year => year.rank).max() else panic("a plan has a point")
}

// The plan's first `this_year` points are in 2027, and the rest in 2028.
fn ModelTank.check_plan(self, operator: TestClient, planned: [Level], this_year: Int) {
  new_year = start_of(2028)
  points = List.filled_by(planned.size, at => Reading {
    at: new_year + 1m * (at - this_year),
    celsius: celsius(planned[at]),
  })

  // The move that ends at midnight is 2027's, unless the verdict is worse if it's 2028's.
  var years = @judge(planned[..this_year], planned[this_year..])
  if this_year < planned.size and (this_year > 0 or not @before("2028").is_empty()) {
    early = @judge(planned[..this_year + 1], planned[this_year..])
    if worst_rank(early) >= worst_rank(years) { years = early }
  }

  plan = operator.post("/tanks/{@name}/plans", plan_body(points))
  expect plan.text_at("verdict") == verdicts[worst_rank(years)]
  expect plan.int_at("years.size") == years.size
  for at, ModelYear { year, used, cost, .. } in years {
    path = "years.{at}"
    expect plan.int_at("{path}.year") == year and ppm_at(plan, "{path}.cost_ppm") == cost
    expect ppm_at(plan, "{path}.used_ppm") == used
    expect ppm_at(plan, "{path}.allowance.life_ppm") == @allowance(year)
  }
}

test "each tank is charged for its own 27 years, by its own table and allowances" (
  levels: [Sparse; 3],
  planned: PlanLevels,
  this_year: u8,
) {
  set_time_limit(120s)
  with_server(() => {
    // Their rows are neighbors in the store, and each name begins with the one before it.
    models = [
      ModelTank { name: "ho", flat_ppm: 6, allowed_ppm: 1, levels: levels[0] },
      ModelTank { name: "hot", flat_ppm: none, allowed_ppm: 260, levels: levels[1] },
      ModelTank { name: "hot-2", flat_ppm: 14, allowed_ppm: 10, levels: levels[2] },
    ]

    engineer = hire(:engineer)
    for model in models { model.set_up(engineer) }
    for model in models {
      model.check_plan(engineer, planned, Int(this_year) % (planned.size + 1))
      model.check_cycles(engineer)
      for year in sparse_years { model.check_year(engineer, year) }
    }
  })
}

fn revise(client: TestClient, old_plan: Reply, points: List<Reading>) -> Reply {
  client.post("/tanks/hot/plans", plan_body(points, replaces: old_plan.text_at("id")))
}

test "a revision is judged without the old plan, and submitting it changes no booking" {
  with_two_days_booked((_, operator, daily) => {
    expect is_conflict(submit_daily(operator, 8, low: 400), "overlaps_booking")
    mild = revise(operator, daily[0], dip_on(8, 400))
    expect mild.status() == 201 and outcome(mild) == "cleared, 10 and 40 reserved in 2027"
    expect ppm_at(mild, "cost_ppm") == 10 and mild.json_at("booking") == "null"
    expect reserved(operator, 2027) == 80
    check_listed(schedule(operator), [(daily[0], 40), (daily[1], 40)])

    (old_id, listed) = (daily[0].text_at("id"), operator.get("/tanks/hot/plans"))
    expect mild.text_at("replaces") == old_id and daily[0].json_at("replaces") == "null"
    expect operator.get(path_of(mild)).text_at("replaces") == old_id
    expect operator.get(path_of(daily[0])).json_at("replaces") == "null"
    expect listed.text_at("plans.0.replaces") == old_id
    expect listed.json_at("plans.1.replaces") == "null"
  })
}

test "a revision has to replace one of its tank's booked plans, and overlap no other" {
  with_two_days_booked((engineer, operator, daily) => {
    add_tank(engineer, "hot-2", readme_table)
    allow(engineer, 2027, 100, tank: "hot-2")
    ordinary = `{"points":[{"at":"2027-01-08T04:00:00Z","celsius":290}],"replaces":null}`
    foreign_id = operator.post("/tanks/hot-2/plans", ordinary).text_at("id")
    expect operator.put("/tanks/hot-2/plans/{foreign_id}/booking", `{}`).status() == 200

    on_the_9th = revise(operator, daily[0], curve([("2027-01-09T04:00", 565)]))
    expect is_conflict(on_the_9th, "overlaps_booking")
    mild = dip_on(10, 400)
    for id in [foreign_id, "nothing", "", "\0", "x".repeat(100_000)] {
      expect operator.post("/tanks/hot/plans", plan_body(mild, replaces: id)).status() == 404
    }

    _ = withdraw(operator, daily[1])
    for plan in daily[1..] {
      expect is_conflict(revise(operator, plan, mild), "not_booked")
    }

    expect operator.get("/tanks/hot/plans").int_at("plans.size") == 3
  })
}

fn booking_of(staff: TestClient, plan: Reply) -> Text {
  staff.get(path_of(plan)).json_at("booking")
}

// The revision is booked, and the old plan was withdrawn by the same person at the same time.
fn check_replaced(staff: TestClient, old_plan: Reply, revision: Reply) {
  expect staff.get(path_of(revision)).text_at("booking.status") == "booked"
  expect booking_of(staff, old_plan) == booking_of(staff, revision).replace("booked", "withdrawn")
}

// The call gets that 409, and changes no plan's booking.
fn check_turned_down(staff: TestClient, code: Str, naming: Str = "", call: fn() -> Reply) {
  listed = staff.get("/tanks/hot/plans").json_at("plans")
  expect is_conflict(call(), code, naming)
  expect staff.get("/tanks/hot/plans").json_at("plans") == listed
}

test "booking a revision withdraws the old plan, and withdrawing it doesn't bring that back" {
  with_two_days_booked((_, operator, daily) => {
    (second, mild) = (hire(:operator, "second"), revise(operator, daily[0], dip_on(8, 400)))
    wait(1m)
    booked = book(second, mild)
    expect outcome(booked) == "cleared, 50 in 2027"
    check_listed(booked, [(mild, 10), (daily[1], 40)])
    check_replaced(operator, daily[0], mild)
    expect operator.get(path_of(daily[0])).text_at("booking.by") == id_of(operator, "second")
    expect book(operator, mild).body == booked.body and reserved(operator, 2027) == 50
    check_replaced(operator, daily[0], mild)

    expect withdraw(operator, mild).status() == 204 and reserved(operator, 2027) == 40
    expect operator.get(path_of(daily[0])).text_at("booking.status") == "withdrawn"
    check_turned_down(operator, "not_booked", () => book(operator, mild))

    expect book(operator, daily[0]).status() == 200
    crash()
    expect book(operator, mild).status() == 200 and reserved(operator, 2027) == 50
    check_replaced(operator, daily[0], mild)
  })
}

test "a revision for another day takes over the old plan's share of a full allowance" {
  with_two_days_booked((engineer, operator, daily) => {
    allow(engineer, 2027, 80)
    moved = revise(operator, daily[0], dip_on(10, 290))
    expect outcome(moved) == "warned, 40 and 40 reserved in 2027"
    check_listed(book(operator, moved), [(daily[1], 40), (moved, 40)])
  })
}

test "a dearer revision has to fit, or the old plan stays booked" {
  with_two_days_booked((engineer, operator, daily) => {
    evening = curve([("2027-01-09T20:00", 400), ("2027-01-09T23:00", 565)])
    longer = revise(operator, daily[1], dip_on(9, 290) + evening)
    expect outcome(longer) == "warned, 50 and 40 reserved in 2027"

    allow(engineer, 2027, 89)
    check_turned_down(operator, "over_allowance", () => book(operator, longer))
    expect reserved(operator, 2027) == 80
    allow(engineer, 2027, 90)
    expect book(operator, longer).status() == 200 and reserved(operator, 2027) == 90
  })
}

test "the rest of a plan that's under way can be revised" {
  with_two_days_booked((engineer, _, daily) => {
    sensor = install_sensor(engineer, "hot")
    set_clock("2027-01-08T05:00")
    operator = log_in("operator")
    too_late = revise(operator, daily[0], dip_on(8, 400))
    _ = send(sensor, [("2027-01-08T04:00", 290)])
    check_turned_down(operator, "overlaps_history", () => book(operator, too_late))

    rest = revise(operator, daily[0], curve([("2027-01-08T18:00", 565)]))
    expect outcome(rest) == "cleared, 20 and 40 reserved in 2027"
    expect ppm_at(rest, "years.0.used_ppm") == 20
    check_listed(book(operator, rest), [(rest, 20), (daily[1], 40)])
    expect used_in_2027(operator) == 20 and reserved(operator, 2027) == 60
  })
}

test "a revision can be revised, and a repeated booking of it changes nothing" {
  with_two_days_booked((_, operator, daily) => {
    first = revise(operator, daily[0], dip_on(10, 400))
    _ = book(operator, first)
    (back, onward) =
      (revise(operator, first, dip_on(8, 400)), revise(operator, first, dip_on(11, 400)))

    newcomer = submit_daily(operator, 8)
    expect book(operator, newcomer).status() == 200
    check_listed(book(operator, first), [(newcomer, 40), (daily[1], 40), (first, 10)])
    check_turned_down(operator, "overlaps_booking", () => book(operator, back))
    check_listed(book(operator, onward), [(newcomer, 40), (daily[1], 40), (onward, 10)])
    check_replaced(operator, first, onward)

    // The first plan now overlaps another too, and the plan that `first` replaces isn't booked.
    onward_id = onward.text_at("id")
    for plan in [daily[0], first] {
      check_turned_down(operator, "replaced", naming: onward_id, () => withdraw(operator, plan))
      check_turned_down(operator, "replaced", naming: onward_id, () => book(operator, plan))
    }
  })
}

test "a plan can be neither booked nor withdrawn just while it's replaced" {
  in_january((_, operator) => {
    eighth = submit_daily(operator, 8)
    _ = book(operator, eighth)
    ninth = revise(operator, eighth, dip_on(9, 400))
    _ = book(operator, ninth)
    ninth_id = ninth.text_at("id")
    check_turned_down(operator, "replaced", naming: ninth_id, () => withdraw(operator, eighth))
    check_turned_down(operator, "replaced", naming: ninth_id, () => book(operator, eighth))
    expect reserved(operator, 2027) == 10
    expect is_conflict(revise(operator, eighth, dip_on(10, 400)), "not_booked")

    tenth = revise(operator, ninth, dip_on(10, 400))
    _ = book(operator, tenth)
    crash()
    (manager, tenth_id) = (hire(:manager), tenth.text_at("id"))
    for plan in [eighth, ninth] {
      check_turned_down(operator, "replaced", naming: tenth_id, () => withdraw(operator, plan))
      check_turned_down(operator, "replaced", naming: tenth_id, () => book(operator, plan))
      expect book(manager, plan).status() == 403 and withdraw(manager, plan).status() == 403
    }

    expect withdraw(operator, tenth).status() == 204 and withdraw(operator, eighth).status() == 204
    expect book(operator, eighth).status() == 200 and reserved(operator, 2027) == 40

    // Another revision of the same plan doesn't replace this one.
    mild = [11, 12].map(day => revise(operator, eighth, dip_on(day, 400)))
    expect book(operator, mild[0]).status() == 200
    check_turned_down(operator, "not_booked", () => book(operator, mild[1]))
    expect withdraw(operator, mild[1]).status() == 204 and reserved(operator, 2027) == 10
  })
}

test "a call that races a revision's booking comes wholly before it, or is told of it" {
  in_january((_, operator) => {
    is_withdrawal = each(false, true)
    plan = submit_daily(operator, 8)
    _ = book(operator, plan)
    moved = revise(operator, plan, dip_on(9, 400))
    replies = simulate(only: [], () => tasks.map_index(2, at => {
      if at == 0 { return book(operator, moved) }
      if is_withdrawal { withdraw(operator, plan) } else { book(operator, plan) }
    }))

    if replies[1].status() == 204 {
      expect is_conflict(replies[0], "not_booked") and schedule(operator).body == empty_schedule
      return
    }

    if not is_conflict(replies[1], "replaced", naming: moved.text_at("id")) {
      check_listed(replies[1], [(plan, 40)])
    }

    check_listed(schedule(operator), [(moved, 10)])
  })
}

test "a revision that costs no more is refused if it makes a later plan too dear" {
  in_january(reading: 400, allowed: 19, (_, operator) => {
    steady = submit(operator, [("2027-01-09T12:00", 400)])
    later = submit(operator, [("2027-01-10T12:00", 600)])
    _ = book(operator, steady)
    check_listed(book(operator, later), [(steady, 0), (later, 5)])

    cooler = revise(operator, steady, curve([("2027-01-09T12:00", 350)]))
    expect outcome(cooler) == "refused, 0 and 20 reserved in 2027"
    check_turned_down(operator, "over_allowance", () => book(operator, cooler))
  })
}

test "a revision that costs no more is refused if it moves its cost to a year with no room" {
  with_two_days_booked((engineer, operator, daily) => {
    allow(engineer, 2028, 39)
    next_year = curve([("2028-01-09T04:00", 290), ("2028-01-09T16:00", 565)])
    put_off = revise(operator, daily[1], next_year)
    expect outcome(put_off) == "refused, 0 and 40 reserved in 2027, 40 in 2028"
    check_turned_down(operator, "over_allowance", () => book(operator, put_off))
  })
}

test "while a schedule doesn't fit, a cheaper revision is booked only if that makes it fit" {
  with_two_days_booked((engineer, operator, daily) => {
    allow(engineer, 2027, 49)
    mild = revise(operator, daily[0], dip_on(8, 400))
    expect outcome(mild) == "refused, 10 and 40 reserved in 2027"
    check_turned_down(operator, "over_allowance", () => book(operator, mild))

    allow(engineer, 2027, 50)
    expect outcome(schedule(operator)) == "refused, 80 in 2027"
    expect outcome(book(operator, mild)) == "warned, 50 in 2027"
  })
}

test "of two revisions of one plan that are booked at once, just one is accepted" {
  with_two_days_booked((_, operator, daily) => {
    operators = [operator, hire(:operator, "second")]
    mild = [10, 11].map(day => revise(operator, daily[0], dip_on(day, 400)))
    replies = simulate(only: [], () => tasks.map_index(2, at => book(operators[at], mild[at])))
    expect replies.count(reply => reply.status() == 200) == 1
    expect replies.count(reply => is_conflict(reply, "not_booked")) == 1
    expect reserved(operator, 2027) == 50
  })
}

test "whatever fails, booking a revision makes both changes or neither" {
  set_time_limit(5m)
  with_two_days_booked((_, operator, daily) => {
    as_it_was = booking_of(operator, daily[0])
    mild = [10, 11].map(day => revise(operator, daily[0], dip_on(day, 400)))
    replies = simulate(() => tasks.map_index(2, at => book(operator, mild[at])))
    for at, reply in replies {
      if reply.end is :status(200) { check_replaced(operator, daily[0], mild[at]) }
    }

    if mild.first_where(plan => booking_of(operator, plan) != "null") is some(accepted) {
      check_replaced(operator, daily[0], accepted)
      check_listed(schedule(operator), [(daily[1], 40), (accepted, 10)])
    } else {
      expect booking_of(operator, daily[0]) == as_it_was and reserved(operator, 2027) == 80
    }
  })
}

// Four times around each of the New Years of 2028, 2029 and 2030.
fn near_new_year(slot: Slot) -> Moment { start_of(2028 + slot / 4) + [-6h, -3h, 0s, 6h][slot % 4] }

// Most of these are just what a few swings cost, or a little less.
const tight_allowances: [Ppm; 8] = [20, 25, 39, 45, 260, 520, 1_000, 5_000]
type Pick = Int where 0 <= it < 8

type ScheduleStep =
  | submit(first: Slot, level: Level, more: [Level?; 2])
  | revise(Pick, first: Slot?, level: Level, more: [Level?; 2])
  | book(Pick)
  | withdraw(Pick)
  | follow
  | stray(Level)
  | fall_silent
  | remove_last_reading

fn points_from(first: Slot, level: Level, more: [Level?]) -> List<Reading> {
  var points: List<Reading> = [Reading { at: near_new_year(first), celsius: celsius(level) }]
  for offset, other in more {
    slot = Slot.of(first + offset + 1) else break
    points.push(Reading { at: near_new_year(slot), celsius: celsius(other else continue) })
  }

  points
}

// The service and the model, which are taken through the same steps.
data Twins { staff: TestClient, model: Model }

fn check_outcome(shown: Reply, expected: Outcome) {
  expect shown.text_at("verdict") == expected.verdict
  expect ppm_at(shown, "cost_ppm") == expected.years.sum(share => share.cost)
  expect shown.int_at("years.size") == expected.years.size
  for at, share in expected.years {
    expect shown.int_at("years.{at}.year") == share.year
    expect ppm_at(shown, "years.{at}.cost_ppm") == share.cost
    expect ppm_at(shown, "years.{at}.reserved_ppm") == share.reserved
  }
}

fn Twins.check_schedule(self, shown: Reply) {
  points = @model.schedule_with([])
  if points.is_empty() {
    expect shown.body == empty_schedule
    return
  }

  check_outcome(shown, @model.judge(points, points))
  listed = @model.listed()
  expect shown.int_at("plans.size") == listed.size
  for at, (id, cost) in listed {
    expect shown.text_at("plans.{at}.id") == id and ppm_at(shown, "plans.{at}.cost_ppm") == cost
  }
}

// Checks what each year reserves, and returns all the life that's used or reserved.
fn Twins.check_years(self) -> Ppm {
  [2027, 2028, 2029, 2030].sum(year => {
    report = @staff.get("/tanks/hot/years/{year}")
    expect ppm_at(report, "reserved_ppm") == @model.reserved(year)
    ppm_at(report, "used_ppm") + ppm_at(report, "reserved_ppm")
  })
}

// Submits a plan, and tries to book it.
fn Twins.submit(edit self, points: List<Reading>, replaces: Text? = none) {
  plan = @staff.post("/tanks/hot/plans", plan_body(points, replaces))
  if @model.fault(points, replaces) is some(code) {
    expect is_conflict(plan, code)
    return
  }

  expected = @model.judge(@model.without(replaces).schedule_with(points), points)
  check_outcome(plan, expected)
  expect @staff.get(path_of(plan)).json_at("points") == json.encode(expected.saved)
  @model.plans.push(ModelPlan { id: plan.text_at("id"), points, replaces })
  @book(@model.plans.size - 1)
}

// If the plan is replaced, the reply has to say by what.
fn Twins.tells_of_revision(self, plan: ModelPlan, reply: Reply) -> Bool {
  revisions = @model.replacements(plan)
  if revisions.is_empty() { return false }
  expect is_conflict(reply, "replaced")
  expect revisions.any(id => reply.text_at("message").contains(id))
  true
}

fn Twins.book(edit self, number: Int) {
  plan = @model.plans.get(number) else return
  ModelPlan { id, points, replaces, is_booked } = plan
  reply = @staff.put("/tanks/hot/plans/{id}/booking", `{}`)
  if @tells_of_revision(plan, reply) { return }
  if is_booked { return @check_schedule(reply) }
  if @model.fault(points, replaces) is some(code) {
    expect is_conflict(reply, code)
    return
  }

  // It's refused for the first year that any sensor could have the schedule overspend.
  Model { past, allowed, now, .. } = @model
  whole = @model.without(replaces).schedule_with(points)
  sensors = every_sensor(past, whole, now)
  over = sensors.filter_map(sensor => first_overspent(past, reported(past, whole, sensor), allowed))
  if over.min() is some(year) {
    expect is_over_in(reply, year)
    return
  }

  @model = @model.without(replaces)
  @model.plans[number].is_booked = true
  @check_schedule(reply)
}

fn Twins.withdraw(edit self, number: Int) {
  plan = @model.plans.get(number) else return
  reply = @staff.delete("/tanks/hot/plans/{plan.id}/booking")
  if @tells_of_revision(plan, reply) { return }
  expect reply.status() == 204
  @model.plans[number].is_booked = false
}

fn Twins.wait_until(edit self, at: Moment) {
  if at <= @model.now { return }
  move_clock(at - Clock.now())
  @model.now = at
  @staff = log_in("engineer")
}

fn Twins.report(edit self, reading: Reading) {
  @wait_until(reading.at)
  expect @staff.post("/tanks/hot/readings", batch([reading])).int_at("added") == 1
  @model.past.push(reading)
}

// The sensor reports halfway to the schedule's next point, and then at that point.
fn Twins.follow(edit self) {
  next = @model.schedule_with([]).first() else return
  total = @check_years()
  halfway = @model.past.last_items(1).map(last => last.at + (next.at - last.at) / 2)
  for reading in reported(@model.past, [next], halfway) {
    @report(reading)
    expect @check_years() == total
  }
}

fn Twins.take_step(edit self, step: ScheduleStep) {
  times = List.filled_by(12, near_new_year)
  next_time = times.first_where(at => @model.now < at)
  match step {
    :submit(first, level, more) => @submit(points_from(first, level, more))
    :revise(number, first, level, more) => {
      if @model.plans.is_empty() { return }
      old_plan = @model.plans[number % @model.plans.size]
      same_start = times.find(old_plan.points[0].at) else panic("each point is at one of the times")
      @submit(points_from(first else same_start, level, more), replaces: old_plan.id)
    }
    :book(number) => @book(number)
    :withdraw(number) => @withdraw(number)
    :follow => @follow()
    :stray(level) => @report(Reading { at: next_time else return, celsius: celsius(level) })
    :fall_silent => @wait_until(next_time else return)
    :remove_last_reading => {
      last = @model.past.pop() else return
      expect @staff.delete("/tanks/hot/readings?from={last.at}&through={last.at}").status() == 200
    }
  }
}

test "whatever is booked, withdrawn or reported, plans and schedules are as the model says" (
  first_reading: Level?,
  room: [Pick; 4],
  first_plans: [(Slot, Level, [Level?; 2]); 4],
  steps: [ScheduleStep; 14],
) {
  set_time_limit(5m)
  with_server_at("2027-12-31T12:00", () => {
    allowed = room.map(pick => tight_allowances[pick])
    model = Model { now: moment("2027-12-31T12:00"), allowed }
    var twins = Twins { staff: set_up_tank(), model }
    for at, life_ppm in allowed { allow(twins.staff, 2027 + at, life_ppm) }
    if first_reading is some(level) {
      twins.report(Reading { at: model.now, celsius: celsius(level) })
    }

    for step in first_plans.map(((first, level, more)) => ScheduleStep.submit(first, level, more))
        + steps {
      twins.take_step(step)
      twins.check_schedule(schedule(twins.staff))
      _ = twins.check_years()
    }
  })
}

// Each plan has a day of its own, and room to spare. So long lines of revisions get booked, and
// nothing else stands in an old plan's way.
test "however plans are revised, just those that are replaced can't be booked or withdrawn" (
  steps: [(Pick, Pick, Bool); 8],
) {
  set_time_limit(5m)
  in_january(allowed: 1_000, (_, operator) => {
    now = moment("2027-01-07T12:00")
    past = curve([("2027-01-07T11:00", 565)])
    var twins = Twins { staff: operator, model: Model { now, allowed: [1_000], past } }
    for at, (revised, called, is_withdrawal) in steps {
      booked = twins.model.plans.filter(plan => plan.is_booked)
      twins.submit(dip_on(8 + at, 290), replaces: booked.get(revised / 3)?.id)
      number = called % twins.model.plans.size
      if is_withdrawal { twins.withdraw(number) } else { twins.book(number) }
      twins.check_schedule(schedule(operator))
    }
  })
}

// The plant is the only customer, so the two that these tests set up are teams that share its
// tanks.
fn set_up_team(name: Str) -> Customer {
  admin = log_in("admin")
  engineer = hire(:engineer, "{name}-engineer")
  (operator, manager) = (hire(:operator, "{name}-operator"), hire(:manager, "{name}-manager"))
  tank = "/tanks/{name}"
  readings = batch(curve([("2027-02-28T06:00", 290), ("2027-02-28T18:00", 565)]))
  add_tank(engineer, name)
  allow(engineer, 2027, 50, tank: name)
  _ = engineer.post("{tank}/readings", readings)
  _ = engineer.delete("{tank}/readings?from=2027-02-28T18:00:00Z&through=2027-02-28T19:00:00Z")
  _ = engineer.delete("{tank}/sensor-key")
  sensor = install_sensor(engineer, name)
  _ = sensor.post("/readings", readings)
  plan = submit(operator, [("2027-12-01T06:00", 290)], tank: name)
  booking = "{tank}/plans/{plan.text_at("id")}/booking"
  _ = operator.delete(booking)
  _ = operator.put(booking, `{}`)
  milder = plan_body(curve([("2027-12-01T06:00", 300)]), replaces: plan.text_at("id"))
  revision = operator.post("{tank}/plans", milder)
  _ = operator.put("{tank}/plans/{revision.text_at("id")}/booking", `{}`)
  _ = manager.get("{tank}/schedule")
  _ = manager.get("{tank}/readings/2027-02-28")
  _ = manager.get("{tank}/years/2027")
  change = json.object()
    .put("old_password", "{name}-newcomer password")
    .put("new_password", "only I know this")
  _ = hire(:manager, "{name}-newcomer").put("/me/password", change.finish())

  Customer {
    people: [admin, engineer, operator, manager, sensor],
    refused: [
      (engineer, "POST PUT DELETE /staff/*"),
      (operator, "POST PUT DELETE /* except /tanks/:tank/plans/* /login /logout /me/*"),
      (manager, "POST PUT DELETE /* except /login /logout /me/*"),
      (sensor, "/* except /readings /login /healthz"),
    ],
  }
}

test "each route refuses strangers, and roles that may not use it" {
  set_time_limit(5m)
  access_test.run(with_server, set_up_team, [:shared("/*")])
}

test "no sequence of requests breaks a rule or gets a 500" (seed: request_search.Seed) {
  set_time_limit(5m)
  request_search.run(with_server, seed, set_up_team)
}

test "short of guessing it at login, nobody can tell which password someone chose" {
  set_time_limit(120s)
  two_worlds.run(
    with_server,
    worlds => {
      (engineer, operator) = (set_up_tank(), hire(:operator))
      outsiders = [log_in("admin"), engineer, install_sensor(engineer, "hot"), anonymous()]
      _ = worlds.secretly_either(
        owner: operator,
        outsiders,
        () => operator.put(
          "/me/password",
          `{"old_password":"operator password","new_password":"only I know this"}`,
        ),
        () => operator.put(
          "/me/password",
          `{"old_password":"operator password","new_password":"a longer one than that"}`,
        ),
      )

      // Each world gets one login that works, since later ids show how many changes there have
      // been.
      for password in ["only+I+know+this", "a+longer+one+than+that"] {
        _ = operator.post("/login", "name=operator&password={password}", :form)
      }

      for outsider in outsiders { _ = submit(outsider, [("2027-03-02T06:00", 290)]) }
    },
    except: ["POST /login"],
  )
}

test "a stranger or another tank's sensor learns nothing of a tank's key or readings" {
  set_time_limit(120s)
  two_worlds.run(with_server, worlds => {
    engineer = set_up_tank()
    add_tank(engineer, "hot-2", life_table: none)
    other = install_sensor(engineer, "hot-2")
    _ = worlds.secretly(owner: engineer, outsiders: [other, anonymous()], () => {
      send(install_sensor(engineer, "hot"), [("2027-02-28T06:00", 565)])
    })

    _ = send(other, [("2027-02-28T06:00", 290)])
    for outsider in [other, anonymous()] { _ = submit(outsider, [("2027-03-02T06:00", 290)]) }
  })
}
