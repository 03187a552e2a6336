// What a tank's stored history is, and what it means for its days' counts to be right.
part of history

import ./readings { temperatures }

pub spec fn History.readings_on(self, tank: Str, date: Date) -> [Reading] {
  log = @logs.row((tank, date)) else return []
  log.readings
}

pub spec fn History.has_reading(self, tank: Str, reading: Reading) -> Bool {
  @readings_on(tank, time.date_of(reading.at)).has(reading)
}

// A day has a row in `days` just if it has readings, and that row is their count.
spec fn is_day_of(day: Day?, date: Date, readings: [Reading]) -> Bool {
  counted = day else return readings.is_empty()
  counted.count.is_count_of(temperatures(readings))
    and readings.last()?.at == counted.last_reading_at
    and every reading in readings { time.date_of(reading.at) == date }
}

// `State.rules` proves that every change keeps this true.
pub spec fn History.is_in_step(self) -> Bool {
  every tank: Text, date: Date {
    is_day_of(@days.row((tank, date)), date, @readings_on(tank, date))
  }
}
