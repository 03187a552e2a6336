// The routes by which operators book and withdraw plans, and anyone looks ahead at a tank's
// schedule.
import error
import json { Json }
import server/http { Request, Response }
import server/saved_state { Tx }
import server/verbs { Verbs }
import ./access { AnyStaff, Operator }
import ./curves { Reported }
import ./planning
import ./schedules { judge_schedule, price_schedule, schedule_of, ScheduleView }
import ./state { database, State }
import ./verdicts

pub fn add_routes(edit router: http.Router<Text>) {
  router.read("GET /tanks/:tank/schedule", show_schedule)
  router.write("DELETE /tanks/:tank/plans/:id/booking", withdraw)
  router.with(http.Options { cpu: 2s }, group => {
    group.write("PUT /tanks/:tank/plans/:id/booking", book)
  })
}

const max_schedule_points = 50_000

fn show_schedule(_: AnyStaff, request: Request, tank: Str) -> ScheduleView {
  now = Clock.now()
  database.read(request, state => {
    state.check_tank(tank)
    judge_schedule(state, tank, schedule_of(state, tank, now), now)
  })
}

data NoFields is Json {}

fn book(by: Operator, request: Request, tank: Str, id: Str, _: NoFields) -> Response {
  change_booking(by, request, tank, id, (state, tx) => {
    if state.bookings.is_booked(tank, id) {
      return http.json_of(200, view_unchanged_schedule(state, tank, tx.now))
    }

    http.json_of(200, add_to_schedule(edit state, tank, id, tx.user_id, tx.now))
  })
}

// This judges nothing, so that a plan can be withdrawn whatever has become of the schedule.
fn withdraw(by: Operator, request: Request, tank: Str, id: Str) -> Response {
  change_booking(by, request, tank, id, (state, tx) => {
    state.bookings.withdraw(tank, id, tx.user_id, tx.now)
    http.empty(204)
  })
}

// Makes a change to a plan's booking, unless there's no such plan or it's replaced.
fn change_booking(
  by: Operator,
  request: Request,
  tank: Str,
  id: Str,
  change: fn(edit State, Tx) -> Response fails error.Error,
) -> Response {
  database.write(request, by.caller, (state, tx) => {
    state.check_plan(tank, id)
    if state.replacement(tank, id) is some(revision) { return replaced_by(revision) }
    change(edit state, tx)
  })
}

// This has the form of the other refusals, but an error's own message can't hold an id.
fn replaced_by(revision: Str) -> Response {
  message = "This plan is replaced by its revision {revision}, which is booked."
  http.json(409, json.object().put("error", "replaced").put("message", message).finish())
}

// The reply for a plan that's booked already. It stays booked even if the schedule has since come
// to run through a year with no allowance, so that only leaves the reply without a verdict.
fn view_unchanged_schedule(state: State, tank: Str, now: Moment) -> ScheduleView {
  schedule = schedule_of(state, tank, now)
  judge_schedule(state, tank, schedule, now) catch error.Error { code: "no_allowance", .. } {
    price_schedule(state, tank, schedule)
  }
}

// A plan gets the verdict that the schedule would have with it, so this books it and then judges
// the schedule. A revision is judged even if it's the cheaper plan, since it may make a later one
// dearer, or move cost to another year. If this fails, the caller has to drop the change.
fn add_to_schedule(edit state: State, tank: Str, id: Str, by: Str, now: Moment) -> ScheduleView {
  claim if (old state).is_valid() and succeeds {
    state.is_valid() and state.bookings.has_booked(tank, id)
  }

  // It fits whichever of its moves over New Year the sensor reports during.
  claim if (old state).is_valid() and succeeds {
    every reported: Reported { state.schedule_fits(tank, now, reported) }
  }

  sent = state.bookings.sent.get((tank, id)) else fail error.conflict(
    "This plan was saved before plans could be booked, so submit it again.",
    code: "submit_again",
  )

  if state.plans.get((tank, id))?.replaces is some(old_id) {
    state.check_replaceable(tank, old_id)
    state.bookings.withdraw(tank, old_id, by, now)
  }

  planning.check_place(state, tank, sent.points, now)
  state.bookings.book(tank, id, by, now)
  schedule = schedule_of(state, tank, now)
  if schedule.points.size > max_schedule_points {
    fail error.conflict("A schedule can't have more than 50,000 points.", code: "schedule_full")
  }

  view = judge_schedule(state, tank, schedule, now)
  if view.verdict == :refused {
    year = verdicts.first_refused(view.years) else panic("the verdict is that of the worst year")
    fail error.conflict(
      "The schedule would spend beyond the allowance for {year}.",
      code: "over_allowance",
    )
  }

  proof if (old state).is_valid() {
    schedules.unrefused_schedule_fits(state, tank, now, schedule.points, view)
  }

  view
}
