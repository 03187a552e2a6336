// The stored data that tests start from, if they call a module's functions and run no server.
import ./ledger { Allowance }
import ./life { LifeTable, Ppm }
import ./models { sample_table }
import ./readings { Reading }
import ./state { Plan, State, TableRevision, Tank, YearAllowance }
import ./verdicts { Judgement }

// The tank "hot" has been through `past`, and has that much `allowed` in each year from 2027.
pub fn state_with_tank(
  past: [Reading] = [],
  allowed: [Ppm] = [],
  life_table: LifeTable = sample_table,
) -> State {
  var state = State {}
  (set_by, set_at) = ("eve", Moment.epoch())
  state.tanks.insert("hot", Tank { added_by: set_by, added_at: set_at })
  state.tables.insert(("hot", 1), TableRevision { life_table, set_by, set_at })
  for at, life_ppm in allowed {
    allowance = Allowance { life_ppm }
    state.allowances.put(("hot", 2027 + at), YearAllowance { allowance, set_by, set_at })
  }

  _ = state.history.record("hot", past) catch _ { panic("no two are at one time") }
  state
}

// Nothing judged this, so it's for tests that only need a plan to be there.
pub const sample_plan = Plan {
  points: [],
  judgement: Judgement { verdict: :refused, cost_ppm: 1, largest_cycle_closed: none, years: [] },
  table_revision: 1,
  last_reading_at: none,
  submitted_by: "omar",
  submitted_at: Moment.epoch(),
}
