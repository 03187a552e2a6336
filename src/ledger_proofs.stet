// The proof that charging counts one after another comes to the wear of the whole history.
part of ledger

import ./rainflow { open_after_all }

pub spec fn cost(life_table: LifeTable, open: [Celsius], stretch: Count) -> Int {
  life_table.closed_price(stretch.closed.entry_list()) + life_table.added_wear(open, stretch.open)
}

pub spec fn open_after_stretches(open: [Celsius], stretches: [Count]) -> [Celsius] {
  last = stretches.last() else return open
  open_after_all(open_after_stretches(open, stretches[..stretches.size - 1]), last.open)
}

pub spec fn are_costs(
  life_table: LifeTable,
  open: [Celsius],
  stretches: [Count],
  charges: [Ppm],
) -> Bool {
  charges.size == stretches.size and every at in 0..charges.size {
    charges[at].units
      == cost(life_table, open_after_stretches(open, stretches[..at]), stretches[at])
  }
}

pub spec fn joined(past: [Celsius], pieces: [List<Celsius>]) -> [Celsius] {
  last = pieces.last() else return past
  joined(past, pieces[..pieces.size - 1]) + last
}

pub spec fn are_counts_of(stretches: [Count], pieces: [List<Celsius>]) -> Bool {
  stretches.size == pieces.size
    and every at in 0..pieces.size { stretches[at].is_count_of(pieces[at]) }
}

// Each charge is what the history costs with that piece, less what it cost before it.
pub spec fn are_added_wear(
  life_table: LifeTable,
  past: [Celsius],
  pieces: [List<Celsius>],
  charges: [Ppm],
) -> Bool {
  charges.size == pieces.size and every at in 0..pieces.size {
    charges[at].units
      == life_table.wear_of(joined(past, pieces[..at + 1]))
        - life_table.wear_of(joined(past, pieces[..at]))
  }
}

pub proof fn cost_is_added_wear(
  life_table: LifeTable,
  open: [Celsius],
  stretch: Count,
  past: [Celsius],
  readings: [Celsius],
) {
  claim if open == open_after_all([], past) and stretch.is_count_of(readings) {
    cost(life_table, open, stretch)
        == life_table.wear_of(past + readings) - life_table.wear_of(past)
      and open_after_all(open, stretch.open) == open_after_all([], past + readings)
  }

  if open != open_after_all([], past) or not stretch.is_count_of(readings) { return }
  rainflow.all_settle([], past)
  rainflow.one_after_another([], past, readings)
  rainflow.piece_stands_in(open, readings, 0)
  life.count_has_the_wear(life_table, stretch, readings)

  in_two_steps = rainflow.closed_by_all(open, stretch.open) + rainflow.closed_by_all([], readings)
  in_one = rainflow.closed_by_all(open, readings)
  prove every swing: rainflow.Swing { in_two_steps.count_of(swing) == in_one.count_of(swing) } by {
    rainflow.piece_stands_in(open, readings, swing)
  }

  permutation_sum(in_two_steps, in_one, swing => life_table.half(swing))
}

proof fn first_costs_add_up(
  life_table: LifeTable,
  before: Count,
  stretches: [Count],
  charges: [Ppm],
  past: [Celsius],
  pieces: [List<Celsius>],
  size: Int,
) {
  require before.is_count_of(past), are_counts_of(stretches, pieces)
  require are_costs(life_table, before.open, stretches, charges), 0 <= size <= pieces.size
  claim open_after_stretches(before.open, stretches[..size])
    == open_after_all([], joined(past, pieces[..size]))
  claim every at in 0..size {
    charges[at].units
      == life_table.wear_of(joined(past, pieces[..at + 1]))
        - life_table.wear_of(joined(past, pieces[..at]))
  }

  claim charges[..size].sum(charged => charged.units)
    == life_table.wear_of(joined(past, pieces[..size])) - life_table.wear_of(past)

  if size == 0 { return }
  last = size - 1
  first_costs_add_up(life_table, before, stretches, charges, past, pieces, last)
  open = open_after_stretches(before.open, stretches[..last])
  cost_is_added_wear(life_table, open, stretches[last], joined(past, pieces[..last]), pieces[last])
}

proof fn costs_add_up(
  life_table: LifeTable,
  before: Count,
  stretches: [Count],
  charges: [Ppm],
  past: [Celsius],
  pieces: [List<Celsius>],
) {
  spec applies = before.is_count_of(past)
    and are_counts_of(stretches, pieces)
    and are_costs(life_table, before.open, stretches, charges)
  claim if applies {
    are_added_wear(life_table, past, pieces, charges)
      and charges.sum(charged => charged.units)
        == life_table.wear_of(joined(past, pieces)) - life_table.wear_of(past)
  }

  if applies {
    first_costs_add_up(life_table, before, stretches, charges, past, pieces, pieces.size)
  }
}
