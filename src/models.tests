// Slow, plain versions for tests to compare with. They call nothing of the program's.
import time { Year }
import ./life { Band, LifeTable, Ppm }
import ./rainflow { Celsius, Degrees }
import ./readings { Reading }

// Generated temperatures take only a few values, so that ties and plateaus are common.
pub type Level = Int where 0 <= it <= 7

pub fn celsius(level: Level) -> Celsius { Degrees(200 + 50 * level) }

fn peaks_and_valleys(history: [Celsius]) -> List<Degrees> {
  var points = List<Degrees>()
  for temperature in history {
    if points.last() != temperature { points.push(temperature) }
  }

  var turns = List<Degrees>()
  for at, point in points {
    is_end = at == 0 or at == points.size - 1
    if is_end or (points[at - 1] < point) == (points[at + 1] < point) { turns.push(point) }
  }

  turns
}

// The three-point method of ASTM E1049, 5.4.4, which sees a whole history at once. It gives a range
// for each half cycle, so two for a full one, smallest first.
pub fn astm_half_cycles(history: [Celsius]) -> List<Degrees> {
  var halves = List<Degrees>(), points = List<Degrees>()
  for point in peaks_and_valleys(history) {
    points.push(point)
    while points.size >= 3 {
      size = points.size
      x = (points[size - 1] - points[size - 2]).abs()
      y = (points[size - 2] - points[size - 3]).abs()
      if x < y { break }

      halves.push(y)
      if size == 3 {
        points.remove(0)  // Y holds the starting point, so it's only half a cycle.
      } else {
        halves.push(y)
        points.remove_range(size - 3, size - 1)
      }
    }
  }

  for at in 1..points.size { halves.push((points[at] - points[at - 1]).abs()) }
  halves.sorted()
}

pub const sample_table = LifeTable {
  bands: [
    Band { up_to: 50, life_ppm: 0 },
    Band { up_to: 100, life_ppm: 2 },
    Band { up_to: 200, life_ppm: 10 },
    Band { up_to: 300, life_ppm: 40 },
  ],
  beyond_ppm: 500,
}

// What half a cycle costs by the sample table.
fn half_price(swing: Degrees) -> Ppm {
  if swing > 300 {
    250
  } else if swing > 200 {
    20
  } else if swing > 100 {
    5
  } else if swing > 50 {
    1
  } else {
    0
  }
}

// What a whole history costs by the sample table.
pub fn astm_wear(history: [Celsius]) -> Ppm { astm_half_cycles(history).sum(half_price) }

pub fn moves(past: [Reading], points: [Reading]) -> List<(Reading, Reading)> {
  line = past.last_items(1) + points
  List.filled_by(line.size - 1, at => (line[at], line[at + 1]))
}

// What a sensor reports if the tank moves steadily from its last reading to each point in turn. It
// catches the points themselves, and whichever other times it `samples`.
pub fn reported(past: [Reading], points: [Reading], samples: [Moment]) -> List<Reading> {
  var readings = copy points
  for (from, to) in moves(past, points) {
    for at in samples {
      if not (from.at < at < to.at) { continue }
      share = (at - from.at).float_seconds() / (to.at - from.at).float_seconds()
      moved = Degrees.from_float(share * F64((to.celsius - from.celsius).units) / 100.0, :half_up)
      readings.push(Reading { at, celsius: from.celsius + (moved else panic("it's finite")) })
    }
  }

  readings.sorted_by(reading => reading.at)
}

pub fn start_of(year: Year) -> Moment { time.Date { year, month: 1, day: 1 }.start_of_day() }

fn wear_before(readings: [Reading], year: Year) -> Ppm {
  astm_wear(readings.filter(reading => reading.at < start_of(year)).map(each => each.celsius))
}

// What a year has used, by the standard's count.
pub fn used_by(readings: [Reading], year: Year) -> Ppm {
  wear_before(readings, year + 1) - wear_before(readings, year)
}

// `allowed` has the allowance of each year from 2027.
pub fn overspends(past: List<Reading>, then: [Reading], allowed: [Ppm]) -> Bool {
  first_overspent(past, then, allowed) is not none
}

pub fn first_overspent(past: List<Reading>, then: [Reading], allowed: [Ppm]) -> Int? {
  for at, life_ppm in allowed {
    used = used_by(past + then, 2027 + at)
    if used > used_by(past, 2027 + at) and used > life_ppm { return 2027 + at }
  }

  none
}

// Every choice of which moves the sensor reports during, as the ends of years that it then catches.
// It's too late to catch one that has gone by.
pub fn every_sensor(past: [Reading], points: [Reading], now: Moment) -> List<List<Moment>> {
  year_ends = [2028, 2029, 2030].map(year => start_of(year) - 1us).filter(at => now < at)
  var sensors: List<List<Moment>> = [[]]
  for (from, to) in moves(past, points) {
    caught = year_ends.filter(at => from.at < at < to.at)
    if not caught.is_empty() { sensors += sensors.map(sensor => sensor + caught) }
  }

  sensors
}
