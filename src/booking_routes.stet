// The routes by which operators book and withdraw plans, and anyone looks ahead at a tank's
// schedule.
import error
import json { Json }
import server/http { Request, Response }
import server/verbs { Verbs }
import ./access { AnyStaff, Operator }
import ./bookings { Schedule }
import ./curves { Curve, Reported, with_year_ends }
import ./judging
import ./ledger
import ./life { LifeTable, Ppm }
import ./planning
import ./readings { count_of }
import ./state { database, schedule_is_unique, State }
import ./verdicts { Verdict, YearVerdict }

pub fn add_routes(edit router: http.Router<Text>) {
  router.read("GET /tanks/:tank/schedule", show_schedule)
  router.write("DELETE /tanks/:tank/plans/:id/booking", withdraw)
  router.with(http.Options { cpu: 2s }, group => {
    group.write("PUT /tanks/:tank/plans/:id/booking", book)
  })
}

const max_schedule_points = 50_000

data PlanCost is Json { id: Text, cost_ppm: Ppm }

data ScheduleView {
  verdict: Verdict? = none,
  cost_ppm: Ppm = 0,
  years: List<YearVerdict> = [],
  plans: List<PlanCost> = [],
}

ScheduleView is Json { writes_null = true }

fn show_schedule(_: AnyStaff, request: Request, tank: Str) -> ScheduleView {
  now = Clock.now()
  database.read(request, state => {
    state.check_tank(tank)
    judge_schedule(state, tank, state.schedule(tank, now), now)
  })
}

fn judge_schedule(state: State, tank: Str, schedule: Schedule, now: Moment) -> ScheduleView {
  claim if state.is_valid()
      and state.is_schedule_with(tank, now, [], schedule.points, without: none)
      and not schedule.points.is_empty()
      and succeeds
      and result.verdict != :refused {
    state.schedule_fits(tank, now) and every reported: Reported {
      state.has_room_now(
        tank,
        with_year_ends(state.history.all_readings(tank).last(), schedule.points, now, reported),
      )
    }
  }

  claim if state.is_valid()
      and state.is_schedule_with(tank, now, [], schedule.points, without: none)
      and not schedule.points.is_empty()
      and succeeds {
    every revision: Int, life_table: LifeTable {
      if state.is_in_force(tank, revision, life_table) {
        state.refuses_first_misfit(result.years, tank, life_table, schedule.points, now)
      }
    }
  }

  if schedule.points.is_empty() { return ScheduleView {} }
  proof if state.is_valid()
      and state.is_schedule_with(tank, now, [], schedule.points, without: none) {
    judging.plan_comes_last(state.history, tank, schedule.points)
  }

  worst = judging.judge_each_way(state, tank, state.table_in_force(tank), schedule.points, now)
  ScheduleView {
    ..price_schedule(state, tank, schedule),
    verdict: worst.judgement.verdict,
    years: worst.judgement.years,
  }
}

// Just the costs, which need no allowance. A point that's added on a move's line changes which year
// pays for the move, but not what it costs.
fn price_schedule(state: State, tank: Str, schedule: Schedule) -> ScheduleView {
  stretches = schedule.parts.map(part => count_of(part.points))
  costs = ledger.charge_each(state.table_in_force(tank), state.history.count_all(tank), stretches)
  ScheduleView {
    cost_ppm: costs.sum(),
    plans: List.filled_by(costs.size, at => PlanCost {
      id: schedule.parts[at].id,
      cost_ppm: costs[at],
    }),
  }
}

data NoFields is Json {}

fn book(by: Operator, request: Request, tank: Str, id: Str, _: NoFields) -> Response {
  database.write(request, by.caller, (state, tx) => {
    state.check_plan(tank, id)
    if state.replacement(tank, id) is some(revision) { return replaced_by(revision) }
    if state.bookings.is_booked(tank, id) { return http.json_of(200, confirm(state, tank, tx.now)) }
    http.json_of(200, add_to_schedule(edit state, tank, id, tx.user_id, tx.now))
  })
}

// This has the form of the other refusals, but an error's own message can't hold an id.
fn replaced_by(revision: Str) -> Response {
  message = "This plan is replaced by its revision {revision}, which is booked."
  http.json(409, json.object().put("error", "replaced").put("message", message).finish())
}

// The plan stays booked even if the schedule has since come to run through a year with no
// allowance, so that only leaves the reply without a verdict.
fn confirm(state: State, tank: Str, now: Moment) -> ScheduleView {
  schedule = state.schedule(tank, now)
  judge_schedule(state, tank, schedule, now) catch error.Error { status: 409, .. } {
    price_schedule(state, tank, schedule)
  }
}

// A plan gets the verdict that the schedule would have with it, so this books it and then judges
// the schedule. A revision is judged even if it's the cheaper plan, since it may make a later one
// dearer, or move cost to another year. If this fails, the caller has to drop the change.
fn add_to_schedule(edit state: State, tank: Str, id: Str, by: Str, now: Moment) -> ScheduleView {
  claim if (old state).is_valid() and succeeds {
    state.is_valid() and state.bookings.has_booked(tank, id) and state.schedule_fits(tank, now)
  }

  // It fits whichever of its moves over New Year the sensor reports during.
  claim if (old state).is_valid() and succeeds {
    every points: Curve, reported: Reported {
      if state.is_schedule_with(tank, now, [], points, without: none) {
        state.has_room_now(
          tank,
          with_year_ends(state.history.all_readings(tank).last(), points, now, reported),
        )
      }
    }
  }

  sent = state.bookings.sent.get((tank, id)) else fail error.conflict(
    "This plan was saved before plans could be booked, so submit it again.",
    code: "submit_again",
  )

  if state.plans.get((tank, id))?.replaces is some(old_id) {
    state.check_replaceable(tank, old_id)
    state.bookings.withdraw(tank, old_id, by, now)
  }

  planning.check_place(state, tank, sent.points, now)
  state.bookings.book(tank, id, by, now)
  schedule = state.schedule(tank, now)
  proof if state.is_valid() {
    schedule_is_unique(state, tank, now, [], schedule.points, without: none)
  }

  if schedule.points.size > max_schedule_points {
    fail error.conflict("A schedule can't have more than 50,000 points.", code: "schedule_full")
  }

  view = judge_schedule(state, tank, schedule, now)
  if view.verdict == :refused {
    year = verdicts.first_refused(view.years) else panic("the verdict is that of the worst year")
    fail error.conflict(
      "The schedule would spend beyond the allowance for {year}.",
      code: "over_allowance",
    )
  }

  view
}

// This judges nothing, so that a plan can be withdrawn whatever has become of the schedule.
fn withdraw(by: Operator, request: Request, tank: Str, id: Str) -> Response {
  database.write(request, by.caller, (state, tx) => {
    state.check_plan(tank, id)
    if state.replacement(tank, id) is some(revision) { return replaced_by(revision) }
    state.bookings.withdraw(tank, id, tx.user_id, tx.now)
    http.empty(204)
  })
}
