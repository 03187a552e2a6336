import ./ledger { Allowance }
import ./models { sample_table }
import ./state { TableRevision, Tank, YearAllowance }

const now = ledger.first_day(2027).start_of_day()

fn state_with_a_tank() -> State {
  var state = State {}
  (set_by, set_at, allowance) = ("eve", now, Allowance { life_ppm: 100 })
  state.tanks.insert("hot", Tank { added_by: set_by, added_at: set_at })
  state.tables.insert(("hot", 1), TableRevision { life_table: sample_table, set_by, set_at })
  state.allowances.put(("hot", 2027), YearAllowance { allowance, set_by, set_at })
  state
}

// The service keeps the points of each plan that it saves, so no scene can have such a plan.
test "a plan that an earlier release saved has to be submitted again" {
  var state = state_with_a_tank()
  expect add_to_schedule(edit state, "hot", "old", "omar", now) fails error.Error {
    status: 409,
    code: "submit_again",
    ..,
  }

  state.bookings.withdraw("hot", "old", "omar", now)
  expect state.bookings.latest("hot", "old") is none
}
