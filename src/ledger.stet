// Charges life to stretches of time, and sets it against a year's allowance.
//
// A stretch is charged what it adds to the wear of the whole history. So a swing that's still open
// has been charged as half a cycle of its size so far, and later stretches pay only for the rest.
import json { Json }
import time { Date, Year }
import ./life { LifeTable, Ppm }
import ./rainflow { Celsius, Count }

part ledger_proofs

pub type AllowedPpm = Ppm where 1 <= it <= 1_000_000
pub type WholePercent = Int where 0 <= it <= 100

// The life that a tank may use in one year, and the share of it past which plans are warned.
pub data Allowance is Json { life_ppm: AllowedPpm, warn_at_percent: WholePercent = 80 }

pub fn first_day(year: Year) -> Date { Date { year, month: 1, day: 1 } }

pub fn last_day(year: Year) -> Date { Date { year, month: 12, day: 31 } }

// What `stretch` costs, coming after `before`.
pub fn charge(life_table: LifeTable, before: Count, stretch: Count) -> Ppm {
  claim result >= 0
  claim result.units == cost(life_table, before.open, stretch)
  claim every past: List<Celsius>, readings: List<Celsius> {
    if before.is_count_of(past) and stretch.is_count_of(readings) {
      result.units == life_table.wear_of(past + readings) - life_table.wear_of(past)
    }
  } by {
    cost_is_added_wear(life_table, before.open, stretch, past, readings)
  }

  // The cycles that had already closed would be on both sides of the subtraction.
  var count = before.only_open()
  count.append(stretch)
  proof life.join_adds_up(life_table, before.only_open(), stretch, count)
  proof life.wear_never_falls(life_table, before.open, stretch.open)

  // So would the open swings that it left alone, and there can be 200,000 of those.
  kept = max(before.open.common_prefix(count.open).size - 1, 0)
  proof life.open_price_splits(life_table, before.open, kept)
  proof life.open_price_splits(life_table, count.open, kept)
  life_table.closed_wear(count)
    + life_table.open_wear(count.open[kept..])
    - life_table.open_wear(before.open[kept..])
}

// What each of some stretches costs, if they follow `before` one after another.
pub fn charge_each(life_table: LifeTable, before: Count, stretches: [Count]) -> List<Ppm> {
  charge_each_by(life_table, before, stretches, count => count)
}

// The same, but it asks for one stretch's count at a time, since those of a noisy year's days don't
// all fit in a request's memory.
pub fn charge_each_by<T>(
  life_table: LifeTable,
  before: Count,
  stretches: [T],
  count_of: fn(T) -> Count,
) -> List<Ppm> {
  spec counts = stretches.map(count_of)

  claim every charged in result { charged >= 0 }
  claim are_costs(life_table, before.open, counts, result)

  // Each is charged what it adds to the whole history, so together they pay for all of it, once.
  claim every past: List<Celsius>, pieces: List<List<Celsius>> {
    if before.is_count_of(past) and are_counts_of(counts, pieces) {
      are_added_wear(life_table, past, pieces, result)
        and result.sum(charged => charged.units)
          == life_table.wear_of(joined(past, pieces)) - life_table.wear_of(past)
    }
  } by {
    costs_add_up(life_table, before, counts, result, past, pieces)
  }

  var charges = List<Ppm>(), so_far = before.only_open()
  for at, stretch in stretches {
    invariant so_far.open == open_after_stretches(before.open, counts[..at])
    invariant charges.size == at

    // Each stretch so far was priced from the points that those before it left open.
    invariant every done in 0..at {
      charges[done].units
        == cost(life_table, open_after_stretches(before.open, counts[..done]), counts[done])
    }

    count = count_of(stretch)
    charges.push(charge(life_table, so_far, count))
    so_far.append(count)
  }

  charges
}
