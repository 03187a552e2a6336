// Drawn histories, whose costs are compared with the standard's count in models.tests.
import time
import server/scenarios { TestClient, wait }
import ../life { Ppm }
import ../models { astm_half_cycles, astm_wear, celsius, Level, start_of }
import ../rainflow { Celsius, Degrees }
import ../readings { Reading }
import ./steps {
  add_tank, allow, batch, crash, degrees_at, hire, install_sensor, plan_body, ppm_at, set_up_tank,
  with_server,
}

with scenarios

type PlanLevels = List<Level> where 1 <= it.size <= 6

// ## Four days around New Year

// Three times a day, from 2026-12-30 through 2027-01-02.
type Slot = Int where 0 <= it < 12

fn slot_time(slot: Slot) -> Moment {
  time.Date { year: 2026, month: 12, day: 30 }.start_of_day() + 8h * slot
}

type Action = add(List<Slot>) | remove(Slot) | crash
type Actions = List<Action> where it.size <= 8

// What the readings that are known cost, up to but not including the slot `end`.
fn wear_before(levels: [Level], known: Set<Int>, end: Int) -> Ppm {
  var history = List<Celsius>()
  for slot in 0..end {
    if known.has(slot) { history.push(celsius(levels[slot])) }
  }

  astm_wear(history)
}

fn check_year(engineer: TestClient, year: Int, first_slot: Slot, levels: [Level], known: Set<Int>) {
  wear = [0, 3, 6].map(offset => wear_before(levels, known, first_slot + offset))
  days = [
    (slot_time(first_slot), wear[1] - wear[0]),
    (slot_time(first_slot) + 24h, wear[2] - wear[1]),
  ]
  costliest = days.filter(((_, cost)) => cost > 0).sorted_by(((_, cost)) => -cost.units)

  report = engineer.get("/tanks/hot/years/{year}")
  expect ppm_at(report, "used_in_earlier_years_ppm") == wear[0]
  expect ppm_at(report, "used_ppm") == wear[2] - wear[0]
  expect report.int_at("costliest_days.size") == costliest.size
  for at, (start_of_day, cost) in costliest {
    expect report.text_at("costliest_days.{at}.date") == "{time.date(start_of_day)}"
    expect ppm_at(report, "costliest_days.{at}.used_ppm") == cost
  }
}

test "however readings arrive, days, years and plans cost what the standard's count says" (
  levels: [Level; 12],
  actions: Actions,
  planned: PlanLevels,
) {
  set_time_limit(120s)
  with_server(() => {
    engineer = set_up_tank()
    var known = Set<Int>()
    for action in actions {
      match action {
        :add(slots) => {
          readings =
            slots.map(slot => Reading { at: slot_time(slot), celsius: celsius(levels[slot]) })
          had = known.size
          for slot in slots { known.add(slot) }
          reply = engineer.post("/tanks/hot/readings", batch(readings))
          expect reply.int_at("added") == known.size - had
        }
        :remove(slot) => {
          at = slot_time(slot)
          expect engineer.delete("/tanks/hot/readings?from={at}&through={at}").status() == 200
          known.retain(other => other != slot)
        }
        :crash => crash()
      }

      check_year(engineer, 2026, 0, levels, known)
      check_year(engineer, 2027, 6, levels, known)
    }

    // The tank then follows a plan to the letter.
    sensor = install_sensor(engineer, "hot")
    allow(engineer, 2027, 300)
    now = Clock.now().round_up(1m)
    points = List.filled_by(planned.size, at => Reading {
      at: now + 1m * at,
      celsius: celsius(planned[at]),
    })

    plan = engineer.post("/tanks/hot/plans", plan_body(points))
    wait(10m)
    expect sensor.post("/readings", batch(points)).int_at("added") == points.size

    used = ppm_at(engineer.get("/tanks/hot/years/2027"), "used_ppm")
    cost = used - (wear_before(levels, known, 12) - wear_before(levels, known, 6))
    expect ppm_at(plan, "cost_ppm") == cost
    expect plan.text_at("verdict")
      == if used > 300 and cost > 0 { "refused" } else if used > 240 { "warned" } else { "cleared" }
  })
}

// ## Three tanks over 27 years

// Times on both sides of some midnights and New Years, with long silences between them.
const far_apart: [Str; 10] = [
  "2000-01-01T00:00:00Z",
  "2008-02-29T23:59:59.999999Z",
  "2008-03-01T00:00:00Z",
  "2008-12-31T12:00:00Z",
  "2025-12-31T23:59:59.999999Z",
  "2026-01-01T00:00:00Z",
  "2026-12-31T23:30:00Z",
  "2027-01-01T00:30:00Z",
  "2027-01-01T23:59:00Z",
  "2027-02-28T12:00:00Z",
]

// A level for each of those times, or none if there's no reading then.
type Sparse = [Level?; 10]

// What the model knows of a tank. If it has no `flat_ppm`, it has the sample table.
data ModelTank { name: Text, flat_ppm: Ppm?, allowed_ppm: Ppm, levels: Sparse }

// The temperatures whose times sort before `end`, such as "2027" or "2027-01-01T24".
fn ModelTank.before(self, end: Str) -> List<Celsius> {
  var history = List<Celsius>()
  for at, time_text in far_apart {
    if time_text < end and @levels[at] is some(level) { history.push(celsius(level)) }
  }

  history
}

fn ModelTank.wear(self, history: [Celsius]) -> Ppm {
  flat_ppm = @flat_ppm else return astm_wear(history)
  Ppm.units(flat_ppm.units / 2 * astm_half_cycles(history).size)
}

fn ModelTank.used(self, start: Str, end: Str) -> Ppm { @wear(@before(end)) - @wear(@before(start)) }

// Each year has another allowance, so that taking the wrong year's shows.
fn ModelTank.allowance(self, year: Int) -> Ppm { @allowed_ppm + Ppm(year - 2000) }

const sparse_years = [2000, 2008, 2025, 2026, 2027, 2028]

fn ModelTank.set_up(self, engineer: TestClient) {
  add_tank(engineer, @name)
  if @flat_ppm is some(flat_ppm) {
    flat = `{"bands":[],"beyond_ppm":` + "{flat_ppm.text().without_trailing_zeros()}}"
    expect engineer.put("/tanks/{@name}/table", flat).int_at("revision") == 2
  }

  for year in sparse_years { allow(engineer, year, @allowance(year), tank: @name) }

  var readings = List<Reading>()
  for at, time_text in far_apart {
    level = @levels[at] else continue
    readings.push(Reading {
      at: time.parse(time_text) else panic("that's a time"),
      celsius: celsius(level),
    })
  }

  expect engineer.post("/tanks/{@name}/readings", batch(readings)).status() == 200
}

fn ModelTank.check_year(self, staff: TestClient, year: Int) {
  var dates = far_apart.filter(at => at.starts_with("{year}")).map(at => copy at[..10])
  dates.dedup()
  days = dates.map(date => (copy date, @used(date, "{date}T24")))
  costliest = days.filter(((_, cost)) => cost > 0).sorted_by(((_, cost)) => -cost.units)
  used = @used("{year}", "{year + 1}")

  report = staff.get("/tanks/{@name}/years/{year}")
  expect report.int_at("table_revision") == if @flat_ppm is none { 1 } else { 2 }
  expect ppm_at(report, "used_in_earlier_years_ppm") == @wear(@before("{year}"))
  expect ppm_at(report, "used_ppm") == used
  expect ppm_at(report, "remaining_ppm") == @allowance(year) - used
  expect report.int_at("costliest_days.size") == costliest.size
  for at, (date, cost) in costliest {
    expect report.text_at("costliest_days.{at}.date") == date
    expect ppm_at(report, "costliest_days.{at}.used_ppm") == cost
  }
}

// The cycles that closed in each period and the swings left open at the end are the standard's.
fn ModelTank.check_cycles(self, staff: TestClient) {
  periods = ["through=2008-02-29", "from=2008-03-01&through=2026-01-01", "from=2026-01-02"]
  var halves = List<Degrees>()
  for at, period in periods {
    reply = staff.get("/tanks/{@name}/cycles?{period}")
    for row in 0..reply.int_at("closed.size") {
      halves.grow_by(
        2 * reply.int_at("closed.{row}.cycles"),
        degrees_at(reply, "closed.{row}.swing"),
      )
    }

    if at < periods.size - 1 { continue }
    for row in 0..reply.int_at("open.size") {
      halves.push((degrees_at(reply, "open.{row}.to") - degrees_at(reply, "open.{row}.from")).abs())
    }
  }

  expect halves.sorted() == astm_half_cycles(@before("2028"))
}

const verdicts = ["cleared", "warned", "refused"]

// `rank` is its verdict's place in `verdicts`.
data ModelYear { year: Int, used: Ppm, cost: Ppm, rank: Int }

// The years of a plan that goes through these levels in 2027, and then those in 2028.
fn ModelTank.judge(self, in_2027: [Level], in_2028: [Level]) -> List<ModelYear> {
  var history = @before("2028"), years = List<ModelYear>()
  for (year, part) in [(2027, in_2027), (2028, in_2028)] {
    if part.is_empty() { continue }
    (used, was) = (@used("{year}", "{year + 1}"), @wear(history))
    history += part.map(celsius)
    (cost, allowed) = (@wear(history) - was, @allowance(year))
    rank = if used + cost > allowed and cost > 0 {
      2
    } else if (used + cost) * 5 > allowed * 4 {
      1
    } else {
      0
    }

    years.push(ModelYear { year, used, cost, rank })
  }

  years
}

fn worst_rank(years: [ModelYear]) -> Int {
  years.map(year => year.rank).max() else panic("a plan has a point")
}

// The plan's first `this_year` points are in 2027, and the rest in 2028.
fn ModelTank.check_plan(self, operator: TestClient, planned: [Level], this_year: Int) {
  new_year = start_of(2028)
  points = List.filled_by(planned.size, at => Reading {
    at: new_year + 1m * (at - this_year),
    celsius: celsius(planned[at]),
  })

  // The move that ends at midnight is 2027's, unless the verdict is worse if it's 2028's.
  var years = @judge(planned[..this_year], planned[this_year..])
  if this_year < planned.size and (this_year > 0 or not @before("2028").is_empty()) {
    early = @judge(planned[..this_year + 1], planned[this_year..])
    if worst_rank(early) >= worst_rank(years) { years = early }
  }

  plan = operator.post("/tanks/{@name}/plans", plan_body(points))
  expect plan.text_at("verdict") == verdicts[worst_rank(years)]
  expect plan.int_at("years.size") == years.size
  for at, ModelYear { year, used, cost, .. } in years {
    path = "years.{at}"
    expect plan.int_at("{path}.year") == year and ppm_at(plan, "{path}.cost_ppm") == cost
    expect ppm_at(plan, "{path}.used_ppm") == used
    expect ppm_at(plan, "{path}.allowance.life_ppm") == @allowance(year)
  }
}

test "each tank is charged for its own 27 years, by its own table and allowances" (
  levels: [Sparse; 3],
  planned: PlanLevels,
  this_year: u8,
) {
  set_time_limit(120s)
  with_server(() => {
    // Their rows are neighbors in the store, and each name begins with the one before it.
    models = [
      ModelTank { name: "ho", flat_ppm: 6, allowed_ppm: 1, levels: levels[0] },
      ModelTank { name: "hot", flat_ppm: none, allowed_ppm: 260, levels: levels[1] },
      ModelTank { name: "hot-2", flat_ppm: 14, allowed_ppm: 10, levels: levels[2] },
    ]

    engineer = hire(:engineer)
    for model in models { model.set_up(engineer) }
    for model in models {
      model.check_plan(engineer, planned, Int(this_year) % (planned.size + 1))
      model.check_cycles(engineer)
      for year in sparse_years { model.check_year(engineer, year) }
    }
  })
}
