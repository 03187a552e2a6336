// These tests break each rule in `State.rules` on purpose. The routes never do, so nothing else
// would notice if a rule were weakened.
import ./curves { Curve }
import ./models { sample_table }
import ./sample_state { sample_plan, state_with_tank }

const tank = Tank { added_by: "eve", added_at: Moment.epoch() }

const revision = TableRevision { life_table: sample_table, set_by: "eve", set_at: Moment.epoch() }

const ramp_start = Moment.epoch() + 48h

const sent: Curve = [Reading { at: ramp_start + 1h, celsius: 290 }]

const ramp = [
  Reading { at: ramp_start, celsius: 290 },
  Reading { at: ramp_start + 2m, celsius: 500 },
  Reading { at: ramp_start + 3m, celsius: 565 },
]

// The plan "first" isn't booked, and "booked" is a revision of "replaced".
fn state_with_plans() -> State {
  var state = state_with_tank(ramp)
  state.plans.insert(("hot", "first"), sample_plan)
  state.plans.insert(("hot", "booked"), Plan { ..sample_plan, replaces: "replaced" })
  for id in ["first", "replaced", "booked"] { state.bookings.keep_sent("hot", id, sent) }
  state.bookings.book("hot", "booked", "omar", Moment.epoch())
  state
}

fn is_allowed(role: Role, make_edit: fn(edit State)) -> Bool {
  before = state_with_plans()
  var after = copy before, tx = saved_state.fake_tx("someone", Moment.epoch(), role.rank)
  make_edit(edit after)
  saved_state.run_rules(before, after, edit tx)
  tx.broken_rule is none
}

test "only an engineer adds a tank, and it stays" {
  expect is_allowed(:engineer, state => state.tanks.insert("cold", tank))
  expect not is_allowed(:operator, state => state.tanks.insert("cold", tank))
  expect not is_allowed(:admin, state => state.tanks.remove("hot"))
}

test "only an engineer adds a revision of a table, and it stays" {
  expect is_allowed(:engineer, state => state.tables.insert(("hot", 2), revision))
  expect not is_allowed(:operator, state => state.tables.insert(("hot", 2), revision))
  expect not is_allowed(:admin, state => state.tables.remove(("hot", 1)))
}

test "only an engineer changes an allowance" {
  row = YearAllowance {
    allowance: Allowance { life_ppm: 100 },
    set_by: "eve",
    set_at: Moment.epoch(),
  }

  expect is_allowed(:engineer, state => state.allowances.put(("hot", 2027), row))
  expect not is_allowed(:operator, state => state.allowances.put(("hot", 2027), row))
}

fn add_reading(edit state: State, tank_name: Str) {
  _ = state.history.record(tank_name, [Reading { at: Moment.epoch(), celsius: 290 }]) catch _ {
    panic("the day is empty")
  }
}

test "only an engineer or the tank's own sensor changes a history" {
  expect is_allowed(:engineer, state => add_reading(edit state, "hot"))
  expect not is_allowed(:operator, state => add_reading(edit state, "hot"))
}

// This leaves the day's count and the time of its last reading as they were.
fn add_reading_on_a_ramp(edit state: State) {
  _ = state.history.record("hot", [Reading { at: ramp_start + 1m, celsius: 400 }]) catch _ {
    panic("there's no reading at that time")
  }
}

fn remove_reading_on_a_ramp(edit state: State) {
  expect state.history.remove("hot", ramp_start + 2m, ramp_start + 2m).size == 1
}

test "that goes for a reading that changes no count" {
  expect is_allowed(:engineer, add_reading_on_a_ramp)
  expect not is_allowed(:operator, add_reading_on_a_ramp)
  expect is_allowed(:engineer, remove_reading_on_a_ramp)
  expect not is_allowed(:operator, remove_reading_on_a_ramp)
}

// This gives the rule's own test, since any change to a history by an operator breaks another rule.
fn keeps_removals(make_edit: fn(edit State)) -> Bool {
  var before = state_with_plans()
  remove_reading_on_a_ramp(edit before)
  var after = copy before
  make_edit(edit after)
  after.history.keeps_removals(before.history)
}

test "only an engineer removes a reading, or puts one back" {
  expect keeps_removals(add_reading_on_a_ramp)
  expect not keeps_removals(state => _ = state.history.remove("hot", ramp_start, ramp_start))
  expect not keeps_removals(state => {
    _ = state.history.record("hot", [Reading { at: ramp_start + 2m, celsius: 500 }]) catch _ {
      panic("there's no reading at that time")
    }
  })
}

test "only an operator adds a plan, and its verdict stays" {
  expect is_allowed(:operator, state => state.plans.insert(("hot", "second"), sample_plan))
  expect not is_allowed(:manager, state => state.plans.insert(("hot", "second"), sample_plan))
  cleared = Plan {
    ..sample_plan,
    judgement: Judgement { ..sample_plan.judgement, verdict: :cleared },
  }

  expect not is_allowed(:admin, state => state.plans.put(("hot", "first"), cleared))
}

test "a plan spends nothing" {
  expect not is_allowed(:engineer, state => {
    state.plans.insert(("hot", "second"), sample_plan)
    add_reading(edit state, "hot")
  })

  expect not is_allowed(:engineer, state => {
    state.plans.insert(("hot", "second"), sample_plan)
    add_reading_on_a_ramp(edit state)
  })
}

test "only an operator sends a plan's points" {
  expect is_allowed(:operator, state => state.bookings.keep_sent("hot", "second", sent))
  expect not is_allowed(:manager, state => state.bookings.keep_sent("hot", "second", sent))
}

fn change_booking(edit state: State, is_withdrawal: Bool) {
  if is_withdrawal {
    state.bookings.withdraw("hot", "booked", "omar", Moment.epoch())
  } else {
    state.bookings.book("hot", "first", "omar", Moment.epoch())
  }
}

test "only an operator books or withdraws a plan, and neither spends anything" {
  is_withdrawal = each(false, true)
  expect is_allowed(:operator, state => change_booking(edit state, is_withdrawal))
  expect not is_allowed(:manager, state => change_booking(edit state, is_withdrawal))
  expect not is_allowed(:engineer, state => {
    change_booking(edit state, is_withdrawal)
    add_reading_on_a_ramp(edit state)
  })
}

test "a replaced plan is neither booked nor withdrawn" {
  expect not is_allowed(:admin, state => {
    state.bookings.book("hot", "replaced", "omar", Moment.epoch())
  })
}
