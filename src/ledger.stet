// Charges life to stretches of time, and sets it against a year's allowance.
//
// A stretch is charged what it adds to the wear of the whole history. So a swing that's still open
// has been charged as half a cycle of its size so far, and later stretches pay only for the rest.
import json { Json }
import time { Date, Year }
import ./life { LifeTable, Ppm }
import ./rainflow { Count }

pub type AllowedPpm = Ppm where 1 <= it <= 1_000_000
pub type WholePercent = Int where 0 <= it <= 100

// The life that a tank may use in one year, and the share of it past which plans are warned.
pub data Allowance is Json { life_ppm: AllowedPpm, warn_at_percent: WholePercent = 80 }

pub fn first_day(year: Year) -> Date { Date { year, month: 1, day: 1 } }

pub fn last_day(year: Year) -> Date { Date { year, month: 12, day: 31 } }

// What `stretch` costs, coming after `before`.
pub fn charge(life_table: LifeTable, before: Count, stretch: Count) -> Ppm {
  // The cycles that had already closed would be on both sides of the subtraction.
  var count = before.only_open()
  already_charged = life_table.wear(count)
  count.append(stretch)
  life_table.wear(count) - already_charged
}

// What each of some stretches costs, if they follow `before` one after another.
pub fn charge_each(life_table: LifeTable, before: Count, stretches: [Count]) -> List<Ppm> {
  var charges = List<Ppm>(), so_far = before.only_open()
  for stretch in stretches {
    charges.push(charge(life_table, so_far, stretch))
    so_far.append(stretch)
  }

  charges
}
