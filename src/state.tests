// These tests break each rule in `State.rules` on purpose. The routes never do, so nothing else
// would notice if a rule were weakened.

const tank = Tank { added_by: "eve", added_at: Moment.epoch() }

fn state_with_a_tank() -> State {
  var state = State {}
  state.tanks.insert("hot", tank)
  state
}

fn is_allowed(role: Role, make_edit: fn(edit State)) -> Bool {
  before = state_with_a_tank()
  var after = copy before, tx = saved_state.fake_tx("someone", Moment.epoch(), role.rank)
  make_edit(edit after)
  saved_state.run_rules(before, after, edit tx)
  tx.broken_rule is none
}

test "only an engineer adds a tank, and it stays" {
  expect is_allowed(:engineer, state => state.tanks.insert("cold", tank))
  expect not is_allowed(:operator, state => state.tanks.insert("cold", tank))
  expect not is_allowed(:admin, state => state.tanks.remove("hot"))
}
