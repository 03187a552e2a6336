// What a day or a year has used, by the rules alone: it's what the history costs up to its end,
// less what it cost up to its start. The claims on reports and plans are in these terms. Nothing
// here runs, and amounts are in a Ppm's smallest units.
import time { Date, Year }
import ./history { day_number, History }
import ./ledger { first_day, last_day }
import ./life { LifeTable, Ppm }
import ./rainflow { Count }
import ./readings { are_in_order, Reading, temperatures }

part usage_proofs

pub type Unit = day | year

// The number of the day or the year that a reading is in, in UTC.
pub spec fn Unit.of(self, reading: Reading) -> Int {
  date = time.date_of(reading.at)
  if self is :day { day_number(date) } else { date.year }
}

pub spec fn before(readings: [Reading], unit: Unit, number: Int) -> [Reading] {
  readings.filter(reading => unit.of(reading) < number)
}

pub spec fn during(readings: [Reading], unit: Unit, number: Int) -> [Reading] {
  readings.filter(reading => unit.of(reading) == number)
}

pub spec fn wear(life_table: LifeTable, readings: [Reading]) -> Int {
  life_table.wear_of(temperatures(readings))
}

pub spec fn used_in(life_table: LifeTable, readings: [Reading], unit: Unit, number: Int) -> Int {
  wear(life_table, before(readings, unit, number + 1))
    - wear(life_table, before(readings, unit, number))
}

pub spec fn used_on(life_table: LifeTable, readings: [Reading], date: Date) -> Int {
  used_in(life_table, readings, :day, day_number(date))
}

// What a year gains if `points` follow `past`.
pub spec fn added_in(life_table: LifeTable, past: [Reading], points: [Reading], year: Int) -> Int {
  used_in(life_table, past + points, :year, year) - used_in(life_table, past, :year, year)
}
