// Drawn plans, bookings and readings, whose answers are compared with schedule_model.tests.
import json
import server/scenarios { Reply, TestClient, move_clock }
import ../life { Ppm }
import ../models { celsius, every_sensor, first_overspent, Level, reported, start_of }
import ../readings { Reading }
import ../schedule_model { Model, ModelPlan, Outcome }
import ./steps {
  allow, batch, curve, dip_on, empty_schedule, in_january, is_conflict, is_over_in, log_in, moment,
  path_of, plan_body, ppm_at, schedule, set_up_tank, with_server_at,
}

with scenarios

// Four times around each of the New Years of 2028, 2029 and 2030.
type Slot = Int where 0 <= it < 12

fn near_new_year(slot: Slot) -> Moment { start_of(2028 + slot / 4) + [-6h, -3h, 0s, 6h][slot % 4] }

// Most of these are just what a few swings cost, or a little less.
const tight_allowances: [Ppm; 8] = [20, 25, 39, 45, 260, 520, 1_000, 5_000]
type Pick = Int where 0 <= it < 8

type ScheduleStep =
  | submit(first: Slot, level: Level, more: [Level?; 2])
  | revise(Pick, first: Slot?, level: Level, more: [Level?; 2])
  | book(Pick)
  | withdraw(Pick)
  | follow
  | stray(Level)
  | fall_silent
  | remove_last_reading

fn points_from(first: Slot, level: Level, more: [Level?]) -> List<Reading> {
  var points: List<Reading> = [Reading { at: near_new_year(first), celsius: celsius(level) }]
  for offset, other in more {
    slot = Slot.of(first + offset + 1) else break
    points.push(Reading { at: near_new_year(slot), celsius: celsius(other else continue) })
  }

  points
}

// The service and the model, which are taken through the same steps.
data Twins { staff: TestClient, model: Model }

fn check_outcome(shown: Reply, expected: Outcome) {
  expect shown.text_at("verdict") == expected.verdict
  expect ppm_at(shown, "cost_ppm") == expected.years.sum(charged => charged.cost)
  expect shown.int_at("years.size") == expected.years.size
  for at, charged in expected.years {
    expect shown.int_at("years.{at}.year") == charged.year
    expect ppm_at(shown, "years.{at}.cost_ppm") == charged.cost
    expect ppm_at(shown, "years.{at}.reserved_ppm") == charged.reserved
  }
}

fn Twins.check_schedule(self, shown: Reply) {
  points = @model.schedule_with([])
  if points.is_empty() {
    expect shown.body == empty_schedule
    return
  }

  check_outcome(shown, @model.judge(points, points))
  listed = @model.listed()
  expect shown.int_at("plans.size") == listed.size
  for at, (id, cost) in listed {
    expect shown.text_at("plans.{at}.id") == id and ppm_at(shown, "plans.{at}.cost_ppm") == cost
  }
}

// Checks what each year reserves, and returns all the life that's used or reserved.
fn Twins.check_years(self) -> Ppm {
  [2027, 2028, 2029, 2030].sum(year => {
    report = @staff.get("/tanks/hot/years/{year}")
    expect ppm_at(report, "reserved_ppm") == @model.reserved(year)
    ppm_at(report, "used_ppm") + ppm_at(report, "reserved_ppm")
  })
}

// Submits a plan, and tries to book it.
fn Twins.submit(edit self, points: List<Reading>, replaces: Text? = none) {
  plan = @staff.post("/tanks/hot/plans", plan_body(points, replaces))
  if @model.fault(points, replaces) is some(code) {
    expect is_conflict(plan, code)
    return
  }

  expected = @model.judge(@model.without(replaces).schedule_with(points), points)
  check_outcome(plan, expected)
  expect @staff.get(path_of(plan)).json_at("points") == json.encode(expected.saved)
  @model.plans.push(ModelPlan { id: plan.text_at("id"), points, replaces })
  @book(@model.plans.size - 1)
}

// If the plan is replaced, the reply has to say by what.
fn Twins.tells_of_revision(self, plan: ModelPlan, reply: Reply) -> Bool {
  revisions = @model.replacements(plan)
  if revisions.is_empty() { return false }
  expect is_conflict(reply, "replaced")
  expect revisions.any(id => reply.text_at("message").contains(id))
  true
}

fn Twins.book(edit self, number: Int) {
  plan = @model.plans.get(number) else return
  ModelPlan { id, points, replaces, is_booked } = plan
  reply = @staff.put("/tanks/hot/plans/{id}/booking", `{}`)
  if @tells_of_revision(plan, reply) { return }
  if is_booked { return @check_schedule(reply) }
  if @model.fault(points, replaces) is some(code) {
    expect is_conflict(reply, code)
    return
  }

  // It's refused for the first year that any sensor could have the schedule overspend.
  Model { past, allowed, now, .. } = @model
  whole = @model.without(replaces).schedule_with(points)
  sensors = every_sensor(past, whole, now)
  over = sensors.filter_map(sensor => first_overspent(past, reported(past, whole, sensor), allowed))
  if over.min() is some(year) {
    expect is_over_in(reply, year)
    return
  }

  @model = @model.without(replaces)
  @model.plans[number].is_booked = true
  @check_schedule(reply)
}

fn Twins.withdraw(edit self, number: Int) {
  plan = @model.plans.get(number) else return
  reply = @staff.delete("/tanks/hot/plans/{plan.id}/booking")
  if @tells_of_revision(plan, reply) { return }
  expect reply.status() == 204
  @model.plans[number].is_booked = false
}

fn Twins.wait_until(edit self, at: Moment) {
  if at <= @model.now { return }
  move_clock(at - Clock.now())
  @model.now = at
  @staff = log_in("engineer")
}

fn Twins.report(edit self, reading: Reading) {
  @wait_until(reading.at)
  expect @staff.post("/tanks/hot/readings", batch([reading])).int_at("added") == 1
  @model.past.push(reading)
}

// The sensor reports halfway to the schedule's next point, and then at that point.
fn Twins.follow(edit self) {
  next = @model.schedule_with([]).first() else return
  total = @check_years()
  halfway = @model.past.last_items(1).map(last => last.at + (next.at - last.at) / 2)
  for reading in reported(@model.past, [next], halfway) {
    @report(reading)
    expect @check_years() == total
  }
}

fn Twins.take_step(edit self, step: ScheduleStep) {
  times = List.filled_by(12, near_new_year)
  next_time = times.first_where(at => @model.now < at)
  match step {
    :submit(first, level, more) => @submit(points_from(first, level, more))
    :revise(number, first, level, more) => {
      if @model.plans.is_empty() { return }
      old_plan = @model.plans[number % @model.plans.size]
      same_start = times.find(old_plan.points[0].at) else panic("each point is at one of the times")
      @submit(points_from(first else same_start, level, more), replaces: old_plan.id)
    }
    :book(number) => @book(number)
    :withdraw(number) => @withdraw(number)
    :follow => @follow()
    :stray(level) => @report(Reading { at: next_time else return, celsius: celsius(level) })
    :fall_silent => @wait_until(next_time else return)
    :remove_last_reading => {
      last = @model.past.pop() else return
      expect @staff.delete("/tanks/hot/readings?from={last.at}&through={last.at}").status() == 200
    }
  }
}

test "whatever is booked, withdrawn or reported, plans and schedules are as the model says" (
  first_reading: Level?,
  room: [Pick; 4],
  first_plans: [(Slot, Level, [Level?; 2]); 4],
  steps: [ScheduleStep; 14],
) {
  set_time_limit(5m)
  with_server_at("2027-12-31T12:00", () => {
    allowed = room.map(pick => tight_allowances[pick])
    model = Model { now: moment("2027-12-31T12:00"), allowed }
    var twins = Twins { staff: set_up_tank(), model }
    for at, life_ppm in allowed { allow(twins.staff, 2027 + at, life_ppm) }
    if first_reading is some(level) {
      twins.report(Reading { at: model.now, celsius: celsius(level) })
    }

    for step in first_plans.map(((first, level, more)) => ScheduleStep.submit(first, level, more))
        + steps {
      twins.take_step(step)
      twins.check_schedule(schedule(twins.staff))
      _ = twins.check_years()
    }
  })
}

// Each plan has a day of its own, and room to spare. So long lines of revisions get booked, and
// nothing else stands in an old plan's way.
test "however plans are revised, just those that are replaced can't be booked or withdrawn" (
  steps: [(Pick, Pick, Bool); 8],
) {
  set_time_limit(5m)
  in_january(allowed: 1_000, (_, operator) => {
    now = moment("2027-01-07T12:00")
    past = curve([("2027-01-07T11:00", 565)])
    var twins = Twins { staff: operator, model: Model { now, allowed: [1_000], past } }
    for at, (revised, called, is_withdrawal) in steps {
      booked = twins.model.plans.filter(plan => plan.is_booked)
      twins.submit(dip_on(8 + at, 290), replaces: booked.get(revised / 3)?.id)
      number = called % twins.model.plans.size
      if is_withdrawal { twins.withdraw(number) } else { twins.book(number) }
      twins.check_schedule(schedule(operator))
    }
  })
}
