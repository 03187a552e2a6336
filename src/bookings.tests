import ./ledger { Allowance }
import ./models { sample_table }
import ./readings { Reading }
import ./state { Plan, TableRevision, Tank, YearAllowance }
import ./verdicts { Judgement }

const now = ledger.first_day(2027).start_of_day()

fn state_with_a_tank() -> State {
  var state = State {}
  (set_by, set_at, allowance) = ("eve", now, Allowance { life_ppm: 100 })
  state.tanks.insert("hot", Tank { added_by: set_by, added_at: set_at })
  state.tables.insert(("hot", 1), TableRevision { life_table: sample_table, set_by, set_at })
  state.allowances.put(("hot", 2027), YearAllowance { allowance, set_by, set_at })
  state
}

// The service keeps the points of each plan that it saves, so no scene can have such a plan.
test "a plan that an earlier release saved has to be submitted again" {
  var state = state_with_a_tank()
  expect add_to_schedule(edit state, "hot", "old", "omar", now) fails error.Error {
    status: 409,
    code: "submit_again",
    ..,
  }

  state.bookings.withdraw("hot", "old", "omar", now)
  expect state.bookings.latest("hot", "old") is none
}

// This books a plan without a check, and leaves the one that it `replaces` as it is.
fn put_booked_plan(edit state: State, id: Str, at: Moment, replaces: Text?) {
  points: Curve = [Reading { at, celsius: 565 }]
  state.plans.insert(("hot", id), Plan {
    points,
    judgement: Judgement { verdict: :cleared, cost_ppm: 0, largest_cycle_closed: none, years: [] },
    table_revision: 1,
    last_reading_at: none,
    submitted_by: "omar",
    submitted_at: now,
    replaces,
  })

  state.bookings.keep_sent("hot", id, points)
  state.bookings.book("hot", id, "omar", now)
}

test "where an earlier release booked both a plan and its revision, either can be withdrawn" {
  var state = state_with_a_tank()
  put_booked_plan(edit state, "old", now + 1h, replaces: none)
  put_booked_plan(edit state, "revision", now + 2h, replaces: "old")
  expect confirm(state, "hot", now).plans.map(plan => plan.id) == ["old", "revision"]
  for id in ["old", "revision"] { expect state.replacement("hot", id) is none }

  state.bookings.withdraw("hot", "old", "omar", now)
  expect state.replacement("hot", "old") == "revision"
}
