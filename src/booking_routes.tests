import ./curves { Curve }
import ./ledger
import ./readings { Reading }
import ./sample_state { sample_plan, state_with_tank }
import ./state { Plan }

const now = ledger.first_day(2027).start_of_day()

// The service keeps the points of each plan that it saves, so no scene can have such a plan.
test "a plan that an earlier release saved has to be submitted again" {
  var state = state_with_tank(allowed: [100])
  expect add_to_schedule(edit state, "hot", "old", "omar", now) fails error.Error {
    status: 409,
    code: "submit_again",
    ..,
  }

  state.bookings.withdraw("hot", "old", "omar", now)
  expect state.bookings.latest("hot", "old") is none
}

// This books a plan without a check, and leaves the one that it `replaces` as it is.
fn put_booked_plan(edit state: State, id: Str, at: Moment, replaces: Text?) {
  points: Curve = [Reading { at, celsius: 565 }]
  state.plans.insert(("hot", id), Plan { ..sample_plan, points, replaces })
  state.bookings.keep_sent("hot", id, points)
  state.bookings.book("hot", id, "omar", now)
}

test "where an earlier release booked both a plan and its revision, either can be withdrawn" {
  var state = state_with_tank(allowed: [100])
  put_booked_plan(edit state, "old", now + 1h, replaces: none)
  put_booked_plan(edit state, "revision", now + 2h, replaces: "old")
  shown = view_unchanged_schedule(state, "hot", now)
  expect shown.plans.map(plan => plan.id) == ["old", "revision"]
  for id in ["old", "revision"] { expect state.replacement("hot", id) is none }

  state.bookings.withdraw("hot", "old", "omar", now)
  expect state.replacement("hot", "old") == "revision"
}
